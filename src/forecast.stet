// The weather, and the simulated coconuts that are set adrift in it.
import random { Rng }
import ./chart { Chart }
import ./dice { pick }
import ./drift { Fate, Force, Luck, Voyage, Wind }
import ./hex { Cell, Grid, Heading }
import ./rules

const forces: [Force; 9] = [:calm, :calm, :breeze, :breeze, :breeze, :breeze, :breeze, :gale, :gale]
const chance_of_wave = 0.4
const chance_of_shelter = 0.3

// The wind mostly veers or backs a little from one day to the next.
pub fn invent_winds(days: Size, edit rng: Rng) -> List<Wind> {
  var winds = List<Wind>(), toward = pick(edit rng, Heading.all)
  for _ in 0..days {
    toward = toward.turned(pick(edit rng, [-2, -1, -1, 0, 1, 1, 2, 3]))
    winds.push(Wind { toward, force: pick(edit rng, forces) })
  }

  winds
}

// One simulated coconut.
pub data Trial { luck: List<Luck>, voyage: Voyage }

// The trial's voyage is what these currents and winds do to a nut with its luck.
pub spec fn is_trial_of(chart: Chart, start: Cell, winds: [Wind], trial: Trial) -> Bool {
  chart.at(start).is_water()
    and trial.luck.size == winds.size
    and trial.voyage == drift.sail_with_luck(chart, start, winds, trial.luck)
}

pub fn simulate(
  chart: Chart,
  start: Cell,
  winds: [Wind],
  count: Size,
  edit rng: Rng,
) -> List<Trial> {
  require chart.at(start).is_water()
  claim result.size == count
  claim every trial in result { is_trial_of(chart, start, winds, trial) }
  claim every trial in result {
    rules.are_followed(trial.voyage, chart, start, winds, trial.luck)
  }

  claim every trial in result { drift.is_seaworthy(chart, trial.voyage) }

  var trials = List<Trial>()
  for _ in 0..count {
    luck = List.filled_by(winds.size, _ => draw_luck(edit rng))
    voyage = drift.sail_with_luck(chart, start, winds, luck)
    trials.push(Trial { luck, voyage })
  }

  trials
}

fn draw_luck(edit rng: Rng) -> Luck {
  wave = if rng.chance(chance_of_wave) { rng.choice(Heading.all) } else { none }
  Luck { wave, is_sheltered: rng.chance(chance_of_shelter) }
}

// How many of the nuts met this fate.
pub fn count_with(trials: [Trial], fate: Fate) -> Int {
  trials.count(trial => drift.fate_of(trial.voyage.ending) == fate)
}

// How many of the nuts floated in each cell.
pub fn visitors(trials: [Trial]) -> Grid<Int> {
  claim every cell: Cell {
    result.at(cell) == trials.count(trial => trial.voyage.path.has(cell))
  }

  var counts = Grid.filled(0)
  for trial in trials {
    path = trial.voyage.path
    spec before = counts
    for i, cell in path {
      invariant every other: Cell {
        counts.at(other) == before.at(other) + if path[..i].has(other) { 1 } else { 0 }
      }

      if not path[..i].has(cell) { counts.at(cell) += 1 }
    }
  }

  counts
}

test "simulated nuts spread out downwind of their start, and each is counted once in a cell" {
  var rng = random.new(1)
  start = Cell { column: 4, row: 12 }
  winds = [Wind { toward: :east, force: :gale }; 6]
  counts = visitors(simulate(Grid.filled(chart.Mark.eye), start, winds, 500, edit rng))
  expect counts.at(start) == 500
  expect counts.at(Cell { column: 10, row: 10 }) > 0 and counts.at(Cell { column: 10, row: 14 }) > 0
  expect counts.at(Cell { column: 10, row: 12 }) > counts.at(Cell { column: 10, row: 10 })
  expect counts.at(Cell { column: 1, row: 12 }) == 0
}

// The tests' reader is told each nut's luck, so it couldn't notice if the dice were loaded.
test "a stray wave comes on two days in five, from any side, and shelter on three in ten" {
  var rng = random.new(1)
  winds = [Wind { toward: :east, force: :gale }; 10]
  trials = simulate(Grid.filled(chart.Mark.eye), Cell { column: 4, row: 12 }, winds, 3000, edit rng)
  days = trials.flat_map(trial => trial.luck)
  for heading in Heading.all {
    expect 1850 < days.count(luck => luck.wave == heading) < 2150
  }

  expect 8700 < days.count(luck => luck.is_sheltered) < 9300
  expect Set<List<Luck>>.of(trials.map(trial => trial.luck)).size > 2900
}
