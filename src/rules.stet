// The rules of "Take a pencil", written out for the prover. drift.stet and logbook.stet are proved
// to follow them. They're kept apart from that code, so that one slip can't change both.
import ./chart { Chart }
import ./drift { Ending, Luck, Voyage, Wind }
import ./hex { Cell, Heading }
import ./logbook { Day, Hop }

// A hop that was wasted on a cliff.
pub spec data Bump { day: Int, from: Cell, cliff: Cell }

// A pencil's line, with its point, the place of each night, its bumps, and how it ended.
pub spec data Line {
  cells: List<Cell>,
  point: Cell,
  nights: List<Cell>,
  bumps: List<Bump>,
  ending: Ending,
}

pub spec fn line_of(voyage: Voyage) -> Line {
  Line {
    cells: voyage.path,
    point: voyage.path[voyage.path.size - 1],
    nights: voyage.nights,
    bumps: voyage.rebuffs.map(miss => Bump { day: miss.day, from: miss.from, cliff: miss.cliff }),
    ending: voyage.ending,
  }
}

// The key: what each thing does to a nut that hops on to it.
pub spec fn hop(chart: Chart, line: Line, heading: Heading) -> Line {
  if line.ending is not :adrift { return line }
  next = line.point.neighbor(heading) else return Line { ..line, ending: :lost(heading) }
  match chart.at(next) {
    :sand => Line { ..line, ending: :sprouted(next) }
    :crabs => Line { ..line, ending: :eaten(next) }
    :reef => Line { ..line, ending: :wrecked(next) }
    :cliff => {
      bump = Bump { day: line.nights.size, from: line.point, cliff: next }
      Line { ..line, bumps: line.bumps + [bump] }
    }
    :current(_) | :eye => Line { ..line, cells: line.cells + [next], point: next }
  }
}

// An eddy's eye has no arrow.
pub spec fn by_arrow(chart: Chart, line: Line) -> Line {
  if chart.at(line.point) is :current(heading) { hop(chart, line, heading) } else { line }
}

// Shelter takes one hop off the wind.
pub spec fn by_wind(chart: Chart, line: Line, wind: Wind, is_sheltered: Bool) -> Line {
  match (wind.force, is_sheltered) {
    (:calm, _) | (:breeze, true) => line
    (:breeze, false) | (:gale, true) => hop(chart, line, wind.toward)
    (:gale, false) => hop(chart, hop(chart, line, wind.toward), wind.toward)
  }
}

// Any stray wave, then two arrows, and then the wind.
pub spec fn by_day(chart: Chart, line: Line, wind: Wind, luck: Luck) -> Line {
  jostled = if luck.wave is some(heading) { hop(chart, line, heading) } else { line }
  by_wind(chart, by_arrow(chart, by_arrow(chart, jostled)), wind, luck.is_sheltered)
}

// The line after this many days, of which each has its own wind and its own luck.
pub spec fn after(days: Int, chart: Chart, start: Cell, winds: [Wind], luck: [Luck]) -> Line {
  if days <= 0 or days > winds.size or days > luck.size {
    return Line { cells: [start], point: start, nights: [], bumps: [], ending: :adrift }
  }

  morning = after(days - 1, chart, start, winds, luck)
  night = by_day(chart, morning, winds[days - 1], luck[days - 1])
  if night.ending is :adrift {
    Line { ..night, nights: night.nights + [night.point] }
  } else {
    night
  }
}

// The voyage is just what the rules give, hop for hop, for a nut with this luck.
pub spec fn are_followed(
  voyage: Voyage,
  chart: Chart,
  start: Cell,
  winds: [Wind],
  luck: [Luck],
) -> Bool {
  luck.size == winds.size and line_of(voyage) == after(winds.size, chart, start, winds, luck)
}

// The same for the real nut, which meets no stray wave and is never sheltered.
pub spec fn are_followed_by_pencil(
  voyage: Voyage,
  chart: Chart,
  start: Cell,
  winds: [Wind],
) -> Bool {
  are_followed(voyage, chart, start, winds, no_luck(winds))
}

pub spec fn no_luck(winds: [Wind]) -> [Luck] {
  winds.map(_ => Luck { wave: none, is_sheltered: false })
}

// A hop in the log says just what the pencil did, to get from one line to the next.
pub spec fn is_logged_hop(logged: Hop, line: Line, next: Line) -> Bool {
  line.ending is :adrift
    and logged.from == line.point
    and next == match logged.outcome {
      :afloat(cell) => Line { ..line, cells: line.cells + [cell], point: cell }
      :cliff(cliff) => {
        Line {
          ..line,
          bumps: line.bumps + [Bump { day: line.nights.size, from: line.point, cliff }],
        }
      }
      :eye => line
      :sprouted(cell) => Line { ..line, ending: :sprouted(cell) }
      :eaten(cell) => Line { ..line, ending: :eaten(cell) }
      :wrecked(cell) => Line { ..line, ending: :wrecked(cell) }
      :lost(heading) => Line { ..line, ending: :lost(heading) }
    }
}

// A day in the log has two arrows and then the wind, and stops short only where the voyage ends.
pub spec fn is_logged_day(day: Day, chart: Chart, morning: Line, wind: Wind) -> Bool {
  first = by_arrow(chart, morning)
  second = by_arrow(chart, first)
  third = hop(chart, second, wind.toward)
  lines = [morning, first, second, third, hop(chart, third, wind.toward)]
  night = by_day(chart, morning, wind, Luck { wave: none, is_sheltered: false })
  day.wind == wind
    and 1 <= day.hops.size <= 2 + wind.force.hops
    and (every i, logged in day.hops {
      (logged.cause is :current) == (i < 2) and is_logged_hop(logged, lines[i], lines[i + 1])
    })
    and lines[day.hops.size] == night
    and (night.ending is not :adrift or day.hops.size == 2 + wind.force.hops)
}

// The log has each day of the voyage, and no later one.
pub spec fn is_logged(days: [Day], chart: Chart, start: Cell, winds: [Wind]) -> Bool {
  luck = no_luck(winds)
  days.size <= winds.size
    and (every i, day in days {
      is_logged_day(day, chart, after(i, chart, start, winds, luck), winds[i])
    })
    and after(days.size, chart, start, winds, luck) == after(winds.size, chart, start, winds, luck)
}

pub proof fn an_ending_is_final(
  days: Int,
  later: Int,
  chart: Chart,
  start: Cell,
  winds: [Wind],
  luck: [Luck],
) {
  require 0 <= days <= later <= winds.size, luck.size == winds.size
  require after(days, chart, start, winds, luck).ending is not :adrift
  claim after(later, chart, start, winds, luck) == after(days, chart, start, winds, luck)

  if days < later {
    an_ending_is_final(days, later - 1, chart, start, winds, luck)
  }
}
