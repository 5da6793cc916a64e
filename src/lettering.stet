// Puts the dates and the names on the map.
import ./capsule { Capsule, chain, disc }
import ./coast { Coast }
import ./course
import ./drift { Fate, Voyage }
import ./edition { Edition, short_date }
import ./footprint
import ./forecast
import ./gazetteer { Kind, Place }
import ./hex { Cell }
import ./labels { Label, Labels }
import ./map { Survey }
import ./obstacles { Obstacles }
import ./plane { point }
import ./rect { Rect }
import ./rooms { Subject }
import ./scale { locate }
import ./svg
import ./track
import ./typeset { Style }

const date_style = Style { size: 12.0, face: :bold, color: svg.red }
const news_style = Style { size: 12.5, face: :bold, color: svg.red, tracking: 0.3 }
const diamond_berth = 0.2  // Labels and their lines give it this much more room than the rose does.

table style_for(kind: Kind) -> Style {
  :island               => Style { size: 13.0, face: :bold, tracking: 1.2 }
  :rock                 => Style { size: 11.5, face: :bold }
  :sands or :crab_beach => Style { size: 12.5, face: :bold_italic }
  :reef                 => Style { size: 12.0, face: :italic }
  :eddy                 => Style { size: 12.0, face: :italic, color: svg.blue }
}

// A name could be taken for that of any place in its family.
type Family = land | beach | reef | eddy

table family(kind: Kind) -> Family {
  :island or :rock      => :land
  :sands or :crab_beach => :beach
  :reef                 => :reef
  :eddy                 => :eddy
}

table last_word(fate: Fate) -> Str {
  :sprouted => "SPROUTED"
  :eaten    => "EATEN"
  :wrecked  => "WRECKED"
  :lost     => "LOST"
  :adrift   => "OUT OF TIME"
}

// The first labels get the best places. These take no notice of the answer, or they'd betray it.
pub fn lay_out(issue: Edition, survey: Survey) -> Labels {
  dates = date_track(issue, track.rings(issue.puzzle.track))
  names = name_places(issue, survey.coast, elbow_room: 0.0)
  Labels(obstacles_on(issue, survey), dates + names)
}

// The same labels, which make room for the answer and for its own labels.
pub fn lay_out_solution(issue: Edition, survey: Survey) -> Labels {
  var obstacles = obstacles_on(issue, survey)
  answer = issue.puzzle.answer
  add_answer(edit obstacles, answer, survey.coast)
  rings = track.rings(issue.puzzle.track) + answer.nights.map(night => answer_ring(answer, night))
  dates = date_answer(issue, survey.coast, rings) + date_track(issue, rings)

  // The answer may drive two islands' names on to one line, and they mustn't read as one.
  names = name_places(issue, survey.coast, elbow_room: 10.0)
  Labels(obstacles, dates + names)
}

fn answer_ring(answer: Voyage, night: Cell) -> Capsule {
  disc(locate(night), course.ring_radius(answer, night))
}

// `rings` has all of those on the page.
fn date_track(issue: Edition, rings: [Capsule]) -> List<Label> {
  voyage = issue.puzzle.track
  (stops, ships) = (track.rings(voyage), track.ship(issue.puzzle.setup.chart, voyage))
  rivals = rings + ships
  nights = stops[1..].map(ring => ring_among(rivals, ring))

  // Where the track coils around the launch, only the date fits. That will do if there's a ship,
  // which marks the launch as well as its ring does.
  date = short_date(issue.launch_date())
  launch = Subject { ..ring_among(rings, stops[0]), own: [stops[0]] + ships }
  brief: Text? = if ships.is_empty() { none } else { date }
  var dates: List<Label> = [
    Label {
      words: "PRESS TIME",
      style: news_style,
      role: :event,
      subject: nights[nights.size - 1],
    },
    Label { words: "Overboard, {date}", style: date_style, role: :event, subject: launch, brief },
  ]

  for day in 0..nights.size - 1 {
    words = short_date(issue.past_date(day))
    dates.push(Label { words, style: date_style, role: :event, subject: nights[day] })
  }

  near_miss = Subject { own: [burst(issue)] }
  dates
    + [Label { words: "{issue.yards} YARDS!", style: news_style, role: :event, subject: near_miss }]
}

fn burst(issue: Edition) -> Capsule { disc(track.impact(issue.near_miss()), footprint.star_radius) }

// `elbow_room` is for the islands' names.
fn name_places(issue: Edition, coast: Coast, elbow_room: F64) -> List<Label> {
  features =
    issue.gazetteer.places.map(place => Feature { place, discs: drawing(issue, coast, place) })
  features.map(feature => {
    place = feature.place
    is_island = place.kind is :island
    Label {
      words: if is_island { place.name.upper_ascii() } else { place.name },
      style: style_for(place.kind),
      role: :name,
      subject: among(features, feature),
      elbow_room: if is_island { elbow_room } else { 0.0 },
    }
  })
}

// The answer coils around eddies, so each of its labels is tied to its place by a line.
fn date_answer(issue: Edition, coast: Coast, rings: [Capsule]) -> List<Label> {
  answer = issue.puzzle.answer
  var dates = Map<Cell, List<Text>>()
  for day, night in answer.nights {
    dates.get_or_insert(night, []).push(short_date(issue.coming_date(day)))
  }

  nights = dates.map((night, days) => {
    in_violet(days.join(", "), date_style, ring_among(rings, answer_ring(answer, night)))
  })

  end = course.finish(answer, coast)
  diamond = ring_among(rings, disc(end.at, 0.75 * end.radius()))
  [in_violet(last_word(issue.fate()), news_style, diamond)] + nights
}

fn in_violet(take words: Text, style: Style, take subject: Subject) -> Label {
  Label {
    words,
    style: Style { ..style, color: svg.violet },
    role: :event,
    subject: Subject { ..subject, is_always_tied: true },
  }
}

fn add_answer(edit obstacles: Obstacles, answer: Voyage, coast: Coast) {
  end = course.finish(answer, coast)
  route = answer.path.map(cell => locate(cell)) + [end.tip]
  obstacles.add(:band, chain(route, course.band_width / 2.0))
  obstacles.add(
    :mark,
    answer.nights.map(night => answer_ring(answer, night).widened(footprint.ring_rim)),
  )
  obstacles.add(:mark, course.bumps(answer, coast).map(bump => disc(bump, footprint.star_radius)))
  obstacles.add(:mark, [disc(end.at, end.radius() + footprint.diamond_rim + diamond_berth)])
}

// A place, and the discs that cover it on the map.
type Feature { place: Place, discs: List<Capsule> }

fn drawing(issue: Edition, coast: Coast, place: Place) -> List<Capsule> {
  radius = match place.kind {
    :island | :rock => return land(issue, coast, place)
    :sands | :crab_beach => footprint.palm_radius
    :reef => footprint.reef_radius
    :eddy => footprint.eye_radius
  }

  place.cells.map(cell => disc(locate(cell), radius))
}

// An island or a rock, by its drawn shore and enough of its inside that no label fits between.
fn land(issue: Edition, coast: Coast, place: Place) -> List<Capsule> {
  shores = coast.outlines.filter(outline => {
    cell = plane.cell_at(outline[0]) else panic("a shore is on the chart")
    issue.gazetteer.nearest(cell, [:island, :rock]).name == place.name
  })

  shores.flat_map(outline => outline.map(at => disc(scale.project(at), footprint.shore_rim)))
    + place.cells.map(cell => disc(locate(cell), 8.0))
}

fn among(features: [Feature], feature: Feature) -> Subject {
  place = feature.place
  others = features.filter(other => other.place.name != place.name)
  subject = Subject {
    own: feature.discs,
    rivals: discs_of(others, other => family(other.kind) == family(place.kind)),
    off_limits: discs_of(
      others,
      other => family(other.kind) is :land and not other.cells.has(place.cells[0]),
    ),
    margin: scale.cell_width / 2.0,
  }

  if family(place.kind) is not :land { return subject }

  // By its beach, an island's name or its line would seem to be the beach's.
  beaches = discs_of(others, other => family(other.kind) is :beach)
  Subject {
    ..subject,
    own: subject.own.filter(part => not beaches.any(palm => palm.widened(12.0).touches(part))),
    reefs: discs_of(others, other => other.kind is :reef),
    coast_cost: 9000.0,
  }
}

fn discs_of(features: [Feature], matches: fn(Place) -> Bool) -> List<Capsule> {
  features.flat_map(feature => if matches(feature.place) { feature.discs } else { [] })
}

// A date names its own ring, and could be taken for any other's.
fn ring_among(rings: [Capsule], own: Capsule) -> Subject {
  Subject { own: [own], rivals: rings.filter(other => other.from != own.from) }
}

// All that the labels have to make room for on both pages.
fn obstacles_on(issue: Edition, survey: Survey) -> Obstacles {
  drawn = issue.puzzle
  var obstacles = Obstacles(survey.coast, survey.rose.map(cell => locate(cell)))
  visitors = forecast.visitors(drawn.trials)
  for cell in hex.all_cells() {
    match drawn.setup.chart.at(cell) {
      :current(heading) => obstacles.add(:arrow, footprint.arrow(locate(cell), heading))
      :eye | :reef | :sand | :crabs => {}
      // A label over a headland could hide it altogether.
      :cliff => {
        wet_sides = cell.neighbors().count(next => not drawn.setup.chart.at(next).is_land())
        obstacles.charge_rent(
          Rect { center: locate(cell), reach: point(15.0, 14.0) },
          [0.0, 0.0, 0.1, 0.4, 3.0, 8.0, 10.0][wet_sides],
        )
      }
    }

    darkness = F64(visitors.at(cell)) / F64(drawn.trials.size)
    if darkness > 0.0 {
      obstacles.charge_rent(
        Rect { center: locate(cell), reach: point(17.0, 14.7) },
        0.6 * darkness.sqrt(),
      )
    }
  }

  for place in issue.gazetteer.places {
    match place.kind {
      :island => {}
      :rock => obstacles.add(:band, drawing(issue, survey.coast, place))
      :sands | :crab_beach | :reef | :eddy =>
        obstacles.add(:mark, drawing(issue, survey.coast, place))
    }
  }

  obstacles.add(:mark, track.ship(drawn.setup.chart, drawn.track) + [burst(issue)])
  obstacles.add(:mark, track.rings(drawn.track).map(ring => ring.widened(footprint.ring_rim)))
  obstacles.add(:band, chain(drawn.track.path.map(cell => locate(cell)), track.band_width / 2.0))
  obstacles
}
