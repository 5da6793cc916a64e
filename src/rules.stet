// The rules of "Take a pencil", written out for the prover. drift.stet is proved to follow them.
// They're kept apart from its code, so that one slip can't change both.
import ./chart { Chart }
import ./drift { Ending, Luck, Voyage, Wind }
import ./hex { Cell, Heading }

// A hop that was wasted on a cliff.
pub spec data Bump { day: Int, from: Cell, cliff: Cell }

// A pencil's line, with its point, the place of each night, its bumps, and how it ended.
pub spec data Line {
  cells: List<Cell>,
  point: Cell,
  nights: List<Cell>,
  bumps: List<Bump>,
  ending: Ending,
}

pub spec fn line_of(voyage: Voyage) -> Line {
  Line {
    cells: voyage.path,
    point: voyage.path[voyage.path.size - 1],
    nights: voyage.nights,
    bumps: voyage.rebuffs.map(miss => Bump { day: miss.day, from: miss.from, cliff: miss.cliff }),
    ending: voyage.ending,
  }
}

// The key: what each thing does to a nut that hops on to it.
pub spec fn hop(chart: Chart, line: Line, heading: Heading) -> Line {
  if line.ending is not :adrift { return line }
  next = line.point.neighbor(heading) else return Line { ..line, ending: :lost(heading) }
  match chart.at(next) {
    :sand => Line { ..line, ending: :sprouted(next) }
    :crabs => Line { ..line, ending: :eaten(next) }
    :reef => Line { ..line, ending: :wrecked(next) }
    :cliff => {
      bump = Bump { day: line.nights.size, from: line.point, cliff: next }
      Line { ..line, bumps: line.bumps + [bump] }
    }
    :current(_) | :eye => Line { ..line, cells: line.cells + [next], point: next }
  }
}

// An eddy's eye has no arrow.
pub spec fn by_arrow(chart: Chart, line: Line) -> Line {
  if chart.at(line.point) is :current(heading) { hop(chart, line, heading) } else { line }
}

// Shelter takes one hop off the wind.
pub spec fn by_wind(chart: Chart, line: Line, wind: Wind, is_sheltered: Bool) -> Line {
  match (wind.force, is_sheltered) {
    (:calm, _) | (:breeze, true) => line
    (:breeze, false) | (:gale, true) => hop(chart, line, wind.toward)
    (:gale, false) => hop(chart, hop(chart, line, wind.toward), wind.toward)
  }
}

// Any stray wave, then two arrows, and then the wind.
pub spec fn by_day(chart: Chart, line: Line, wind: Wind, luck: Luck) -> Line {
  jostled = if luck.wave is some(heading) { hop(chart, line, heading) } else { line }
  by_wind(chart, by_arrow(chart, by_arrow(chart, jostled)), wind, luck.is_sheltered)
}

// The line after this many days, of which each has its own wind and its own luck.
pub spec fn after(days: Int, chart: Chart, start: Cell, winds: [Wind], luck: [Luck]) -> Line {
  if days <= 0 or days > winds.size or days > luck.size {
    return Line { cells: [start], point: start, nights: [], bumps: [], ending: :adrift }
  }

  morning = after(days - 1, chart, start, winds, luck)
  night = by_day(chart, morning, winds[days - 1], luck[days - 1])
  if night.ending is :adrift {
    Line { ..night, nights: night.nights + [night.point] }
  } else {
    night
  }
}

// The voyage is just what the rules give, hop for hop, for a nut with this luck.
pub spec fn are_followed(
  voyage: Voyage,
  chart: Chart,
  start: Cell,
  winds: [Wind],
  luck: [Luck],
) -> Bool {
  luck.size == winds.size and line_of(voyage) == after(winds.size, chart, start, winds, luck)
}

// The same for the real nut, which meets no stray wave and is never sheltered.
pub spec fn are_followed_by_pencil(
  voyage: Voyage,
  chart: Chart,
  start: Cell,
  winds: [Wind],
) -> Bool {
  no_luck = winds.map(_ => Luck { wave: none, is_sheltered: false })
  are_followed(voyage, chart, start, winds, no_luck)
}

pub proof fn an_ending_is_final(
  days: Int,
  later: Int,
  chart: Chart,
  start: Cell,
  winds: [Wind],
  luck: [Luck],
) {
  require 0 <= days <= later <= winds.size, luck.size == winds.size
  require after(days, chart, start, winds, luck).ending is not :adrift
  claim after(later, chart, start, winds, luck) == after(days, chart, start, winds, luck)

  if days < later {
    an_ending_is_final(days, later - 1, chart, start, winds, luck)
  }
}
