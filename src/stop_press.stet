// The answer. It's the only part of the front page that looks at the nut's fate.
import random { Rng }
import ./dice { pick }
import ./drift
import ./edition { Edition, long_date, short_date, weekday }
import ./gazetteer { Gazetteer, Kind, Place }
import ./hex { Cell }
import ./plane { point }
import ./svg { Symbol }
import ./typeset { Column, Style }

const padding = 11.0
const offing = 3  // The most hops that a nut can be from a place, and still be off it.

// The day on which the voyage ended, counted from today.
pub fn last_day(issue: Edition) -> Int {
  min(issue.puzzle.answer.nights.size, issue.days_left() - 1)
}

// A beach is also part of an island, but it's the beach that the reader wants to hear of.
fn landmarks(ending: drift.Ending) -> List<Kind> {
  if ending is :sprouted(_) | :eaten(_) { [:sands, :crab_beach] } else { Kind.all }
}

// The place that the stop press names, for a voyage that ended in this cell.
fn landmark(gazetteer: Gazetteer, ending: drift.Ending, cell: Cell) -> Place? {
  // A nut that runs out of time is off a place that's within three hops, and none is nearer.
  claim if ending is :adrift and result is some(named) {
    gazetteer.places.has(named)
      and named.distance(cell) <= 3
      and every place in gazetteer.places { named.distance(cell) <= place.distance(cell) }
  }

  // It's in open sea only if there's no such place, and no other ending is.
  claim if result is none {
    ending is :adrift and every place in gazetteer.places { place.distance(cell) >= 4 }
  }

  nearest = gazetteer.nearest(cell, landmarks(ending))
  if ending is :adrift and nearest.distance(cell) > offing { none } else { nearest }
}

pub fn plume(issue: Edition) -> Text {
  (fork, answer) = (issue.puzzle.setup.fork, issue.puzzle.answer)
  side = fork.side_taken(answer) else panic("the editor insists that the nut passes the fork")
  "The nut took the plume {fork.compass(side)} of {issue.fork_island().name}."
}

pub fn verdict(issue: Edition) -> Text {
  answer = issue.puzzle.answer
  date = issue.coming_date(last_day(issue))
  when = "{weekday(date)}, {long_date(date)}"
  cell = answer.resting_place()
  place = landmark(issue.gazetteer, answer.ending, cell)
    else return "On {when} its time ran out, still afloat in open sea ({cell.reference()})."

  there = "{place.name} ({cell.reference()})"
  match answer.ending {
    :sprouted(_) => "On {when} it came ashore at {there}, and has sprouted."
    :eaten(_) => "On {when} it came ashore at {there}, and was eaten."
    :wrecked(_) => "On {when} it struck {there}, and was wrecked."
    :lost(_) => "On {when} it left the chart from {cell.reference()}, and was lost."
    :adrift => "On {when} its time ran out, still afloat off {there}."
  }
}

table epitaphs(ending: drift.Ending) -> List<Text> {
  :sprouted(_) => [
    "Nut and shoot are both doing well.",
    "It has one root down and does not intend to travel again.",
    "Bells are being rung. First shade is expected in six years.",
  ]
  :eaten(_)    => [
    "The crabs describe it as excellent.",
    "A crab is helping the police with their inquiries.",
    "It was met on the shingle by a large and attentive crowd.",
  ]
  :wrecked(_)  => [
    "The milk was lost with all hands.",
    "Both halves behaved with great courage.",
    "The reef has declined to comment.",
  ]
  :lost(_)     => [
    "Foreign papers, please copy.",
    "It was last seen heading for somebody else’s newspaper.",
    "Our cartographer has apologised.",
  ]
  :adrift      => [
    "It will continue in an honorary capacity.",
    "It is understood to be considering a career as a buoy.",
    "It saw a great deal of the world, and none of it was sand.",
  ]
}

fn working(issue: Edition) -> Text {
  var nights = List<Text>()
  for day, cell in issue.puzzle.answer.nights {
    nights.push(typeset.unbroken("{short_date(issue.coming_date(day))}, {cell.reference()}"))
  }

  "Check your pencil. Each night it lay at: {nights.join("; ")}."
}

pub fn draw(issue: Edition, width: F64, depth: F64, edit rng: Rng) -> Column {
  answer = issue.puzzle.answer
  epitaph = pick(edit rng, epitaphs(answer.ending))

  // Every sad ending has the same picture, so that a glance doesn't give it away.
  picture: Symbol = if answer.ending is :sprouted(_) { :seedling } else { :seascape }
  text = typeset.fit(depth - 2.0 * padding, size => {
    var column = Column(width - 2.0 * padding)
    column.heading("STOP PRESS", Style { size: 27.0, face: :bold, color: svg.red })
    column.rule(svg.red)
    column.paragraph("{plume(issue)} {verdict(issue)} {epitaph}", Style { size, color: svg.red })
    column.add(svg.symbol(picture, point(column.width / 2.0, 66.0)), 126.0)
    column.paragraph(working(issue), Style { size: size * 0.86, color: svg.red })
    column
  })

  boxed = text.depth + 2.0 * padding
  frame = svg.box(point(0.0, 0.0), point(width, boxed), svg.red)
  var column = Column(width)
  column.add(
    """
      <g id='stop-press' transform='rotate(180 {svg.pair(point(width, boxed) * 0.5)})'>
      {frame}{text.placed(point(padding, padding))}</g>

      """,
    boxed,
  )

  column
}
