// Puts the answer into words, for the stop press and for the next morning's story.
import ./drift
import ./edition { Edition, long_date, weekday }
import ./gazetteer { Gazetteer, Kind, Place }
import ./hex { Cell }

const offing = 3  // The most hops that a nut can be from a place, and still be off it.

// A beach is also part of an island, but it's the beach that the reader wants to hear of.
fn landmarks(ending: drift.Ending) -> List<Kind> {
  if ending is :sprouted(_) | :eaten(_) { [:sands, :crab_beach] } else { Kind.all }
}

// The place that the stop press names, for a voyage that ended in this cell.
fn landmark(gazetteer: Gazetteer, ending: drift.Ending, cell: Cell) -> Place? {
  // A nut that runs out of time is off a place that's within three hops, and none is nearer.
  claim if ending is :adrift and result is some(named) {
    gazetteer.places.has(named)
      and named.distance(cell) <= 3
      and every place in gazetteer.places { named.distance(cell) <= place.distance(cell) }
  }

  // It's in open sea only if there's no such place, and no other ending is.
  claim if result is none {
    ending is :adrift and every place in gazetteer.places { place.distance(cell) >= 4 }
  }

  nearest = gazetteer.nearest(cell, landmarks(ending))
  if ending is :adrift and nearest.distance(cell) > offing { none } else { nearest }
}

fn plume(issue: Edition) -> Text {
  (fork, answer) = (issue.puzzle.setup.fork, issue.puzzle.answer)
  side = fork.side_taken(answer) else panic("the editor insists that the nut passes the fork")
  "The nut took the plume {fork.compass(side)} of {issue.fork_island().name}."
}

fn outcome(issue: Edition) -> Text {
  answer = issue.puzzle.answer
  date = issue.coming_date(issue.ending_day())
  when = "{weekday(date)}, {long_date(date)}"
  cell = answer.resting_place()
  place = landmark(issue.gazetteer, answer.ending, cell)
    else return "On {when} its time ran out, still afloat in open sea ({cell.reference()})."

  there = "{place.name} ({cell.reference()})"
  match answer.ending {
    :sprouted(_) => "On {when} it came ashore at {there}, and has sprouted."
    :eaten(_) => "On {when} it came ashore at {there}, and was eaten."
    :wrecked(_) => "On {when} it struck {there}, and was wrecked."
    :lost(_) => "On {when} it left the chart from {cell.reference()}, and was lost."
    :adrift => "On {when} its time ran out, still afloat off {there}."
  }
}

// Which plume the nut took, and how its voyage ended.
pub fn sentences(issue: Edition) -> Text { "{plume(issue)} {outcome(issue)}" }
