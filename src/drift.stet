// How a coconut moves. These are the rules that the page gives its reader, and the track, the
// forecast and the answer all come from `sail_with_luck`.
import ./chart { Chart }
import ./hex { Cell, Heading }
import ./rules { line_of }

pub const arrows_per_day = 2

pub table Force | hops: Int {
  calm          | 0
  breeze        | 1
  gale          | 2
}

// One day's wind. `toward` is where it blows the nut, and not where it comes from.
pub data Wind { toward: Heading, force: Force }

// What sets a simulated nut apart on one day. The real nut has no luck of either kind.
pub data Luck {
  wave: Heading? = none,       // A stray wave moves it one hop before the day starts.
  is_sheltered: Bool = false,  // It lies so low that the wind moves it one hop less.
}

pub type Ending =
  | sprouted(Cell)
  | eaten(Cell)
  | wrecked(Cell)
  | lost(Heading)  // over the edge of the chart
  | adrift         // still afloat when the days ran out

// An ending, without its place.
pub type Fate = sprouted | eaten | wrecked | lost | adrift

pub table fate_of(ending: Ending) -> Fate {
  :sprouted(_) => :sprouted
  :eaten(_)    => :eaten
  :wrecked(_)  => :wrecked
  :lost(_)     => :lost
  :adrift      => :adrift
}

// A hop that a cliff turned back. `day` counts from 0.
pub data Rebuff { day: Size, from: Cell, cliff: Cell }

pub type Voyage {
  pub readonly path: List<Cell>,         // Each cell in which the nut floated, from its start.
  pub readonly nights: List<Cell> = [],  // Where it was after each day that it survived.
  pub readonly rebuffs: List<Rebuff> = [],
  pub readonly ending: Ending = :adrift,
}
  claim @path.size > 0

// The last cell in which the nut floated.
pub fn Voyage.position(self) -> Cell { @path[@path.size - 1] }

// The beach or reef that ended the voyage, or else the last cell in which the nut floated.
pub fn Voyage.resting_place(self) -> Cell {
  match @ending {
    :sprouted(cell) | :eaten(cell) | :wrecked(cell) => cell
    :lost(_) | :adrift => @position()
  }
}

// The nut has only been on water, has never skipped a cell, was turned back only by cliffs that it
// was next to, and ended on what its ending says.
pub spec fn is_seaworthy(chart: Chart, voyage: Voyage) -> Bool {
  (every cell in voyage.path { chart.at(cell) is :current(_) | :eye })
    and (every i in 1..voyage.path.size { voyage.path[i - 1].distance(voyage.path[i]) == 1 })
    and (every rebuff in voyage.rebuffs {
      chart.at(rebuff.cliff) is :cliff
        and rebuff.from.distance(rebuff.cliff) == 1
        and voyage.path.has(rebuff.from)
    })
    and match voyage.ending {
      :sprouted(cell) => chart.at(cell) is :sand and voyage.position().distance(cell) == 1
      :eaten(cell) => chart.at(cell) is :crabs and voyage.position().distance(cell) == 1
      :wrecked(cell) => chart.at(cell) is :reef and voyage.position().distance(cell) == 1
      :lost(_) => voyage.position().margin() == 0
      :adrift => true
    }
}

fn Voyage.hop(edit self, chart: Chart, heading: Heading) {
  claim line_of(self) == rules.hop(chart, line_of(old self), heading)
  claim if is_seaworthy(chart, old self) { is_seaworthy(chart, self) }
  claim @path[0] == old @path[0] and @nights == old @nights

  if @ending is not :adrift { return }
  next = @position().neighbor(heading) else {
    @ending = :lost(heading)
    return
  }

  match chart.at(next) {
    :current(_) | :eye => @path.push(next)
    :cliff => @rebuffs.push(Rebuff { day: @nights.size, from: @position(), cliff: next })
    :sand => @ending = :sprouted(next)
    :crabs => @ending = :eaten(next)
    :reef => @ending = :wrecked(next)
  }
}

fn Voyage.pass_day(edit self, chart: Chart, wind: Wind, luck: Luck) {
  claim line_of(self) == rules.by_day(chart, line_of(old self), wind, luck)
  claim if is_seaworthy(chart, old self) { is_seaworthy(chart, self) }
  claim @path[0] == old @path[0] and @nights == old @nights

  if luck.wave is some(heading) { @hop(chart, heading) }
  for _ in 0..arrows_per_day {
    if chart.at(@position()) is :current(heading) { @hop(chart, heading) }
  }

  gusts = if luck.is_sheltered { wind.force.hops - 1 } else { wind.force.hops }
  for _ in 0..gusts { @hop(chart, wind.toward) }
}

// Drifts a nut for a day in each of these winds, or until its voyage ends.
pub fn sail_with_luck(chart: Chart, start: Cell, winds: [Wind], luck: [Luck]) -> Voyage {
  require chart.at(start).is_water(), luck.size == winds.size
  claim rules.are_followed(result, chart, start, winds, luck)
  claim result.path[0] == start and is_seaworthy(chart, result)

  // A voyage ends within its days, and a nut that's still adrift has used them all.
  claim result.nights.size <= winds.size
  claim (result.ending is :adrift) == (result.nights.size == winds.size)

  var voyage = Voyage { path: [start] }
  for day, wind in winds {
    invariant line_of(voyage) == rules.after(day, chart, start, winds, luck)

    voyage.pass_day(chart, wind, luck[day])
    if voyage.ending is not :adrift {
      proof rules.an_ending_is_final(day + 1, winds.size, chart, start, winds, luck)
      break
    }

    voyage.nights.push(voyage.position())
  }

  voyage
}

// The voyage that a reader works out with a pencil.
pub fn sail(chart: Chart, start: Cell, winds: [Wind]) -> Voyage {
  claim rules.are_followed_by_pencil(result, chart, start, winds)

  sail_with_luck(chart, start, winds, List.filled(winds.size, Luck {}))
}
