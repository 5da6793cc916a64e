// Searches random seas and weathers for a puzzle that the editor will pass. A good future is rarer
// than a good past, so it finds the future first, and then works back to where the nut fell in.
import random { Rng }
import ./archipelago
import ./chart { Chart }
import ./currents
import ./drift { Fate, Wind, fate_of }
import ./editor
import ./forecast
import ./fork { Fork, Side }
import ./hex { Cell }
import ./puzzle { Puzzle, Setup }

pub const trial_count = 5000
const pilot_trial_count = 60
const weathers_per_fork = 200
const pasts_per_future = 20
const guesses_per_day = 1500

// The kind of ending is drawn before the search, or the easiest to find would fill every edition.
table weight(fate: Fate) -> F64 {
  :sprouted => 42.0
  :eaten    => 15.0
  :wrecked  => 17.0
  :lost     => 8.0
  :adrift   => 18.0
}

pub fn set_puzzle(edit rng: Rng) -> Puzzle {
  claim editor.flaw(result) is none and result.trials.size == 5000
  claim editor.keeps_to_the_plumes(result)

  drawn = rng.weighted(Fate.all.map(fate => weight(fate))) else panic("the weights are positive")
  loop {
    var sea = archipelago.invent(edit rng)
    currents.stir(edit sea, edit rng)
    setup = search_sea(sea, Fate.all[drawn], edit rng) else continue
    draft = Puzzle.of(setup, trial_count, edit rng) else continue
    if editor.flaw(draft) is none { return draft }
  }
}

// Proposes a setup that looks good in a small forecast.
fn search_sea(sea: Chart, fate: Fate, edit rng: Rng) -> Setup? {
  islands = chart.islands(sea)
  var positions = archipelago.open_water(sea, reach: 0, margin: 3)
  rng.shuffle(edit positions)
  for nut in positions {
    for ahead in fork.candidates(islands, nut) {
      if not splits_in_a_calm(sea, nut, ahead, edit rng) { continue }
      future = find_future(sea, nut, ahead, fate, edit rng) else continue
      if find_past(future, edit rng) is some(setup) { return setup }
    }
  }

  none
}

// A quick way to pass over the many places where the currents favor one side.
fn splits_in_a_calm(sea: Chart, nut: Cell, ahead: Fork, edit rng: Rng) -> Bool {
  calms = [Wind { toward: :east, force: :calm }; 5]
  trials = forecast.simulate(sea, nut, calms, 20, edit rng)
  Side.all.all(side => ahead.takers(trials, side) >= 3)
}

// Returns a puzzle with no track yet.
fn find_future(sea: Chart, nut: Cell, ahead: Fork, fate: Fate, edit rng: Rng) -> Puzzle? {
  for _ in 0..weathers_per_fork {
    coming_winds = forecast.invent_winds(rng.between(7, 9), edit rng)
    answer = drift.sail(sea, nut, coming_winds)
    if fate_of(answer.ending) != fate { continue }
    setup = Setup { chart: sea, launch: nut, past_winds: [], coming_winds, fork: copy ahead }
    if editor.flaw_in_answer(setup, answer) is not none { continue }
    pilot = Puzzle.of(setup, pilot_trial_count, edit rng) else continue
    if editor.flaw_in_forecast(pilot) is none { return pilot }
  }

  none
}

fn find_past(future: Puzzle, edit rng: Rng) -> Setup? {
  var setup = future.setup
  for _ in 0..pasts_per_future {
    (launch, past_winds) = work_back(setup.chart, future.answer.path, edit rng)
    setup.launch = launch
    setup.past_winds = past_winds
    draft = Puzzle.of(setup, pilot_trial_count, edit rng) else continue
    if editor.flaw_in_track(draft) is none { return setup }
  }

  none
}

// Guesses, a day at a time, at a launch and winds that would bring a nut to the start of `future`,
// by way of a cliff. The guesses are only ever sailed forward.
fn work_back(sea: Chart, future: [Cell], edit rng: Rng) -> (Cell, List<Wind>) {
  var launch = future[0], winds = List<Wind>(), used = copy future
  near_miss_day = rng.below(editor.near_miss_days)
  for days_ago in 0..rng.between(8, 11) {
    days = guess_days(sea, launch, used, days_ago == near_miss_day, edit rng)

    // The guess that starts furthest away makes the track that crosses the most of the chart.
    (wind, path) = days.max_by(((_, cells)) => cells[0].distance(future[0])) else break
    launch = path[0]
    winds.insert(0, wind)
    used.extend(path)
  }

  (launch, winds)
}

// Returns a few winds, each with a day's path that ends at `night` and keeps off the `used` cells.
fn guess_days(
  sea: Chart,
  night: Cell,
  used: [Cell],
  is_near_miss: Bool,
  edit rng: Rng,
) -> List<(Wind, List<Cell>)> {
  var days = List<(Wind, List<Cell>)>()
  for _ in 0..guesses_per_day {
    morning =
      Cell.at(night.column + rng.between(-4, 4), night.row + rng.between(-4, 4)) else continue
    if morning.distance(night) < 2 or not sea.at(morning).is_water() { continue }
    winds = forecast.invent_winds(1, edit rng)
    day = drift.sail(sea, morning, winds)
    if day.nights.first() != night or day.rebuffs.is_empty() == is_near_miss { continue }
    is_clear = day.path[..day.path.size - 1].all(cell => cell.margin() >= 1 and not used.has(cell))
    if is_clear and not editor.has_repeats(day.path) { days.push((winds[0], day.path)) }
    if days.size == 2 { break }
  }

  days
}
