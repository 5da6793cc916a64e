// Puts the dates and the names on the map.
import random
import ./capsule { Capsule, chain, disc }
import ./coast { Coast }
import ./course
import ./drift { Fate, Voyage }
import ./edition { Edition, short_date }
import ./forecast
import ./gazetteer { Kind, Place }
import ./hex { Cell }
import ./labels { Labels, Subject }
import ./map { Survey }
import ./plane { Point, point }
import ./scale { locate }
import ./svg
import ./track
import ./typeset { Style }

const date_style = Style { size: 12.0, face: :bold, color: svg.red }
const news_style = Style { size: 12.5, face: :bold, color: svg.red, tracking: 0.3 }

// How far each thing's ink reaches from its center. A crab is a little smaller than a palm.
const eye_radius = 11.0
const reef_radius = 20.0
const palm_radius = 13.5
const ship_radius = 12.5
const nut_radius = 19.5
const star_radius = 9.0

table style_for(kind: Kind) -> Style {
  :island               => Style { size: 13.0, face: :bold, tracking: 1.2 }
  :rock                 => Style { size: 11.5, face: :bold }
  :sands or :crab_beach => Style { size: 12.5, face: :bold_italic }
  :reef                 => Style { size: 12.0, face: :italic }
  :eddy                 => Style { size: 12.0, face: :italic, color: svg.blue }
}

table last_word(fate: Fate) -> Str {
  :sprouted => "SPROUTED"
  :eaten    => "EATEN"
  :wrecked  => "WRECKED"
  :lost     => "LOST"
  :adrift   => "OUT OF TIME"
}

// The first labels get the best places. These take no notice of the answer, or they'd betray it.
pub fn lay_out(issue: Edition, survey: Survey) -> Labels {
  var labels = obstacles(issue, survey)
  date_track(edit labels, issue)
  name_places(edit labels, issue, is_crowded: false)
  labels
}

// The same labels, which make room for the answer, and the answer's own.
pub fn lay_out_solution(issue: Edition, survey: Survey) -> Labels {
  var labels = obstacles(issue, survey)
  avoid_answer(edit labels, issue.puzzle.answer, survey.coast)
  date_track(edit labels, issue)
  name_places(edit labels, issue, is_crowded: true)
  date_answer(edit labels, issue, survey.coast)
  labels
}

fn date_track(edit labels: Labels, issue: Edition) {
  voyage = issue.puzzle.track
  stops = ([voyage.path[0]] + voyage.nights).map(cell => locate(cell))
  labels.add("PRESS TIME", news_style, Subject {
    ..one_of(stops, stops.size - 1),
    leader: nut_radius,
  })

  // Where the track coils around the launch, only the date fits. That will do if there's a ship.
  (date, launch) = (short_date(issue.launch_date()), one_of(stops, 0))
  overboard = "Overboard, {date}"
  has_ship = track.berth(issue.puzzle.setup.chart, voyage.path) is not none
  is_bare = has_ship and not labels.has_room(overboard, date_style, launch)
  labels.add(if is_bare { date } else { overboard }, date_style, launch)
  for day in 0..voyage.nights.size - 1 {
    labels.add(short_date(issue.past_date(day)), date_style, one_of(stops, day + 1))
  }

  labels.add("{issue.yards} YARDS!", news_style, Subject {
    own: [track.impact(issue.near_miss())],
    leader: star_radius,
  })
}

// On a crowded chart, two islands' names may be driven on to one line, and mustn't read as one.
fn name_places(edit labels: Labels, issue: Edition, is_crowded: Bool) {
  for place in issue.gazetteer.places {
    words = if place.kind is :island { place.name.upper_ascii() } else { place.name }
    var subject = among(issue.gazetteer.places, place)
    if is_crowded and place.kind is :island { subject.elbow_room = 10.0 }
    labels.add(words, style_for(place.kind), subject)
  }
}

// The answer coils around eddies, so each of its labels is tied to its place by a line.
fn date_answer(edit labels: Labels, issue: Edition, coast: Coast) {
  (answer, coast_cost) = (issue.puzzle.answer, 1500.0)
  var dates = Map<Cell, List<Text>>()
  for day, night in answer.nights {
    dates.get_or_insert(night, []).push(short_date(issue.coming_date(day)))
  }

  stops = dates.keys().map(night => locate(night))
  for i, night in dates.entry_list() {
    subject = Subject {
      ..one_of(stops, i),
      leader: course.ring_radius(answer, night.key),
      is_always_tied: true,
      coast_cost,
    }

    labels.add(night.value.join(", "), Style { ..date_style, color: svg.violet }, subject)
  }

  end = course.finish(answer, coast)
  subject = Subject { own: [end.at], leader: 0.75 * end.reach(), is_always_tied: true, coast_cost }
  labels.add(last_word(issue.fate()), Style { ..news_style, color: svg.violet }, subject)
}

fn avoid_answer(edit labels: Labels, answer: Voyage, coast: Coast) {
  end = course.finish(answer, coast)
  avoid_route(edit labels, answer.path.map(cell => locate(cell)) + [end.tip], course.band_width)
  labels.keep_off(answer.nights.map(night => ring(night, course.ring_radius(answer, night))))
  labels.keep_off(course.bumps(answer, coast).map(bump => disc(bump, star_radius)))
  labels.keep_off([disc(end.at, end.reach() + 1.5)])
}

fn avoid_route(edit labels: Labels, line: [Point], width: F64) {
  labels.keep_off(chain(line, width / 2.0))
  for hop in 1..line.size {
    for part in [0.25, 0.5, 0.75, 1.0] {
      labels.avoid(line[hop - 1].mix(line[hop], part), point(width, width) * 0.5, 20.0)
    }
  }
}

fn ring(night: Cell, radius: F64) -> Capsule { disc(locate(night), radius + 1.0) }

// The shaft, and each side of the head.
fn arrow(at: Point, heading: hex.Heading) -> List<Capsule> {
  ahead = plane.step(heading)
  (neck, barb) = (at + ahead * 1.6, ahead.perpendicular() * 3.7)
  chain([at - ahead * 8.5, neck], 1.2) + chain([neck + barb, at + ahead * 9.8, neck - barb], 0.3)
}

// An island or a rock, by its drawn shore and enough of its inside that no label fits between.
fn land(issue: Edition, coast: Coast, place: Place) -> List<Capsule> {
  shores = coast.outlines.filter(outline => {
    cell = plane.cell_at(outline[0]) else panic("a shore is on the chart")
    issue.gazetteer.nearest(cell, [:island, :rock]).name == place.name
  })

  shores.flat_map(outline => outline.map(at => disc(scale.project(at), 0.75)))
    + place.cells.map(cell => disc(locate(cell), 10.0))
}

fn among(places: [Place], place: Place) -> Subject {
  alike = places.filter(other => other.kind == place.kind and other.name != place.name)
  subject = Subject { own: centers([place]), rivals: centers(alike) }

  // An island's name will go far out to keep off the coast, so it has to keep well away from the
  // next island's.
  reefs = centers(places.filter(other => other.kind is :reef))
  match place.kind {
    :island => Subject { ..subject, reefs, margin: 30.0, coast_cost: 3000.0 }
    :rock => Subject { ..subject, reefs, coast_cost: 800.0 }
    :sands | :crab_beach | :reef | :eddy => subject
  }
}

fn centers(places: [Place]) -> List<Point> {
  places.flat_map(place => place.cells.map(cell => locate(cell)))
}

fn one_of(points: [Point], index: Int) -> Subject {
  rivals = points.filter(other => other != points[index])
  Subject { own: [points[index]], rivals, leader: track.night_radius }
}

fn obstacles(issue: Edition, survey: Survey) -> Labels {
  drawn = issue.puzzle
  var labels = Labels(survey.coast, survey.rose.map(cell => locate(cell)))
  visitors = forecast.visitors(drawn.trials)
  for cell in hex.all_cells() {
    match drawn.setup.chart.at(cell) {
      // An arrow is printed over a label's halo, so the letters can come right up to it.
      :current(heading) => labels.keep_off(arrow(locate(cell), heading), berth: 0.0)
      :eye => labels.keep_off([disc(locate(cell), eye_radius)])
      :reef => labels.keep_off([disc(locate(cell), reef_radius)])
      :sand | :crabs => labels.keep_off([disc(locate(cell), palm_radius)])
      // A label over a headland could hide it altogether.
      :cliff => {
        wet_sides = cell.neighbors().count(next => not drawn.setup.chart.at(next).is_land())
        labels.avoid(
          locate(cell),
          point(15.0, 14.0),
          [0.0, 0.0, 0.1, 0.4, 3.0, 8.0, 10.0][wet_sides],
        )
      }
    }

    darkness = F64(visitors.at(cell)) / F64(drawn.trials.size)
    if darkness > 0.0 {
      labels.avoid(locate(cell), point(17.0, 14.7), 0.6 * darkness.sqrt())
    }
  }

  for place in issue.gazetteer.places {
    if place.kind is :rock { labels.keep_off(land(issue, survey.coast, place)) }
  }

  if track.berth(drawn.setup.chart, drawn.track.path) is some(ship) {
    labels.keep_off([disc(ship, ship_radius)])
  }

  nights = [drawn.track.path[0]] + drawn.track.nights
  labels.keep_off(nights.map(night => ring(night, track.night_radius)))
  labels.keep_off([disc(locate(drawn.track.position()), nut_radius)])
  labels.keep_off([disc(track.impact(issue.near_miss()), star_radius)])
  avoid_route(edit labels, drawn.track.path.map(cell => locate(cell)), track.band_width)
  labels
}

test "the map dates each night of the track, and names each place" {
  set_time_limit(120s)
  var rng = random.new(1)
  issue = Edition(1, edit rng)
  lettering = lay_out(issue, Survey(issue, edit rng)).draw().text()
  for place in issue.gazetteer.places {
    expect lettering.upper_ascii().contains(">{place.name.upper_ascii()}<")
  }

  expect lettering.contains(">Overboard, {short_date(issue.launch_date())}<")
  for days_ago in 2..=issue.puzzle.track.nights.size + 1 {
    expect lettering.contains("{short_date(issue.coming_date(-days_ago))}<")
  }
}
