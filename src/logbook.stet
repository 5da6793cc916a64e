// The answer, a hop at a time. A Voyage doesn't keep its hops, as the search sails so many.
import ./chart { Chart }
import ./drift { Wind }
import ./hex { Cell, Heading }
import ./puzzle { Puzzle }
import ./rules

pub type Cause = current | wind

pub type Outcome =
  | afloat(Cell)
  | cliff(Cell)  // wasted on this cliff
  | eye          // sat out in an eddy's eye
  | sprouted(Cell)
  | eaten(Cell)
  | wrecked(Cell)
  | lost(Heading)

pub data Hop { cause: Cause, from: Cell, outcome: Outcome }
pub data Day { wind: Wind, hops: List<Hop> }

// Where the nut floats after the hop, or none if that ended the voyage.
pub fn Hop.position(self) -> Cell? {
  match @outcome {
    :afloat(cell) => cell
    :cliff(_) | :eye => @from
    :sprouted(_) | :eaten(_) | :wrecked(_) | :lost(_) => none
  }
}

pub fn Day.night(self) -> Cell? { @hops[@hops.size - 1].position() }

fn attempt(chart: Chart, from: Cell, heading: Heading) -> Outcome {
  next = from.neighbor(heading) else return :lost(heading)
  match chart.at(next) {
    :current(_) | :eye => :afloat(next)
    :cliff => :cliff(next)
    :sand => :sprouted(next)
    :crabs => :eaten(next)
    :reef => :wrecked(next)
  }
}

fn log_day(chart: Chart, morning: Cell, wind: Wind) -> Day {
  claim every line: rules.Line {
    if line.point == morning and line.ending is :adrift {
      rules.is_logged_day(result, chart, line, wind)
    }
  }

  var hops = List<Hop>(), from = morning
  for i in 0..drift.arrows_per_day + wind.force.hops {
    hop = if i >= drift.arrows_per_day {
      Hop { cause: :wind, from, outcome: attempt(chart, from, wind.toward) }
    } else if chart.at(from) is :current(heading) {
      Hop { cause: :current, from, outcome: attempt(chart, from, heading) }
    } else {
      Hop { cause: :current, from, outcome: :eye }
    }

    hops.push(hop)
    from = hop.position() else break
  }

  Day { wind, hops }
}

fn log_voyage(chart: Chart, start: Cell, winds: [Wind]) -> List<Day> {
  claim rules.is_logged(result, chart, start, winds)

  spec luck = rules.no_luck(winds)
  var days = List<Day>(), morning = start
  for done, wind in winds {
    invariant days.size == done
    invariant rules.after(done, chart, start, winds, luck).point == morning
    invariant rules.after(done, chart, start, winds, luck).ending is :adrift
    invariant every i, day in days {
      rules.is_logged_day(day, chart, rules.after(i, chart, start, winds, luck), winds[i])
    }

    days.push(log_day(chart, morning, wind))
    morning = days[done].night() else {
      proof rules.an_ending_is_final(done + 1, winds.size, chart, start, winds, luck)
      break
    }
  }

  days
}

pub fn days(solved: Puzzle) -> List<Day> {
  spec chart = solved.setup.chart
  spec start = solved.track.position()
  spec winds = solved.setup.coming_winds
  claim rules.is_logged(result, chart, start, winds)

  // The log comes to the very answer that the stop press is written from.
  claim rules.after(result.size, chart, start, winds, rules.no_luck(winds))
    == rules.line_of(solved.answer)

  // No hop floats on to land, or skips a hexagon.
  claim every day in result {
    every hop in day.hops {
      if hop.outcome is :afloat(cell) { chart.at(cell).is_water() and hop.from.distance(cell) == 1 }
    }
  }

  log_voyage(solved.setup.chart, solved.track.position(), solved.setup.coming_winds)
}

fn words(outcome: Outcome) -> Text {
  match outcome {
    :afloat(cell) => cell.reference()
    :cliff(_) => "cliff"
    :eye => "eye"
    :sprouted(cell) => "{cell.reference()} sprouted"
    :eaten(cell) => "{cell.reference()} eaten"
    :wrecked(cell) => "{cell.reference()} wrecked"
    :lost(_) => "lost"
  }
}

fn Day.listed(self, cause: Cause) -> Text {
  @hops.filter(hop => hop.cause == cause).map(hop => words(hop.outcome)).join(", ")
}

// The sentences of the day's entry. `is_deadline` says that the nut has no more days after it.
pub fn Day.entry(self, date: Str, is_deadline: Bool) -> List<Text> {
  var sentences: List<Text> = ["{date}.", "Current: {@listed(:current)}."]
  if @hops.any(hop => hop.cause is :wind) { sentences.push("Wind: {@listed(:wind)}.") }
  night = @night() else return sentences
  if @wind.force is :calm { sentences.push("Wind: calm.") }
  sentences.push("Night: {night.reference()}.")
  if is_deadline { sentences.push("Out of time.") }
  sentences
}

pub fn totals(log: [Day]) -> List<Text> {
  hops = log.flat_map(day => day.hops)
  made = hops.filter(hop => hop.outcome is not (:cliff(_) | :eye))
  [
    "Hops by current: {made.count(hop => hop.cause is :current)}.",
    "By wind: {made.count(hop => hop.cause is :wind)}.",
    "Wasted on cliffs: {hops.count(hop => hop.outcome is :cliff(_))}.",
  ]
}
