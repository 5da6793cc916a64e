// A voyage that's been stopped at press time, with its forecast and its answer.
import random { Rng }
import ./chart { Chart }
import ./drift { Force, Voyage, Wind }
import ./forecast { Trial }
import ./fork { Fork }
import ./hex { Cell }
import ./plane
import ./rules

// All that a voyage depends on, and the fork that it's thought to be near.
pub data Setup {
  chart: Chart,
  launch: Cell,
  past_winds: List<Wind>,
  coming_winds: List<Wind>,
  fork: Fork,
}

// The page is drawn from this alone, and only `Puzzle.of` makes one.
pub type Puzzle {
  pub readonly setup: Setup,
  pub readonly track: Voyage,
  pub readonly answer: Voyage,
  pub readonly trials: List<Trial>,
}
  // The track, the plumes and the ending all come from the same winds and currents.
  claim @setup.chart.at(@setup.launch).is_water()
  claim @track == drift.sail(@setup.chart, @setup.launch, @setup.past_winds)
  claim @track.ending is :adrift and @setup.chart.at(@track.position()).is_water()
  claim @answer == drift.sail(@setup.chart, @track.position(), @setup.coming_winds)
  claim every trial in @trials {
    forecast.is_trial_of(@setup.chart, @track.position(), @setup.coming_winds, trial)
  }

  // Each of them goes by two arrows and then the wind.
  claim rules.are_followed_by_pencil(@track, @setup.chart, @setup.launch, @setup.past_winds)
  claim rules.are_followed_by_pencil(@answer, @setup.chart, @track.position(), @setup.coming_winds)
  claim every trial in @trials {
    rules.are_followed(
      trial.voyage,
      @setup.chart,
      @track.position(),
      @setup.coming_winds,
      trial.luck,
    )
  }

  // Nothing drifts over land.
  claim drift.is_seaworthy(@setup.chart, @track) and drift.is_seaworthy(@setup.chart, @answer)
  claim every trial in @trials { drift.is_seaworthy(@setup.chart, trial.voyage) }

  // A good beach is in reach: at least one simulated nut in twenty sprouts.
  claim @trials.size > 0
  claim 20 * @trials.count(trial => trial.voyage.ending is :sprouted(_)) >= @trials.size

// Returns none if the nut isn't afloat at press time, or has no good beach in reach.
pub fn Puzzle.of(setup: Setup, trial_count: Size, edit rng: Rng) -> Puzzle? {
  require trial_count > 0
  claim if result is some(made) { made.trials.size == trial_count }

  if not setup.chart.at(setup.launch).is_water() { return none }
  track = drift.sail(setup.chart, setup.launch, setup.past_winds)
  if track.ending is not :adrift { return none }
  answer = drift.sail(setup.chart, track.position(), setup.coming_winds)
  trials =
    forecast.simulate(setup.chart, track.position(), setup.coming_winds, trial_count, edit rng)
  if 20 * forecast.count_with(trials, :sprouted) < trials.size { return none }
  Puzzle { setup, track, answer, trials }
}

test "there's no puzzle unless the nut is afloat and a good beach is in reach" {
  var rng = random.new(1), sea = hex.Grid.filled(chart.Mark.current(:east))
  for row in 0..hex.rows { sea.at(Cell { column: 16, row }) = :sand }
  calm = Wind { toward: :east, force: :calm }
  setup = Setup {
    chart: sea,
    launch: Cell { column: 1, row: 12 },
    past_winds: [calm, calm],
    coming_winds: List.filled(7, calm),
    fork: Fork {
      island: 0,
      land: [],
      middle: plane.point(16.0, 10.0),
      ahead: plane.point(1.0, 0.0),
    },
  }

  expect Puzzle.of(setup, 50, edit rng)?.answer.ending == :sprouted(Cell { column: 16, row: 12 })
  expect Puzzle.of(Setup { ..setup, coming_winds: [calm, calm] }, 50, edit rng) is none
  expect Puzzle.of(Setup { ..setup, past_winds: List.filled(9, calm) }, 50, edit rng) is none
  expect Puzzle.of(Setup { ..setup, launch: Cell { column: 16, row: 1 } }, 50, edit rng) is none
}
