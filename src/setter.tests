import ./drift { Force }

fn puzzle_for(seed: Int) -> Puzzle {
  var rng = random.new(seed)
  set_puzzle(edit rng)
}

test "the search finds every kind of ending" {
  set_time_limit(120s)
  var fates = Set<Fate>()
  for seed in 0..24 { fates.add(fate_of(puzzle_for(seed).answer.ending)) }
  expect fates.size == Fate.all.size
}

test "the editor turns down a good puzzle once it's been spoiled" {
  var rng = random.new(0)
  good = puzzle_for(2)
  setup = good.setup
  expect editor.flaw(good) is none

  trackless = Setup { ..setup, launch: good.track.position(), past_winds: [] }
  expect Puzzle.of(trackless, 2000, edit rng).map(draft => editor.flaw(draft))
    == some(:no_near_miss)

  calms = setup.coming_winds.map(wind => Wind { ..wind, force: Force.calm })
  becalmed = drift.sail(setup.chart, good.track.position(), calms)
  expect editor.flaw_in_answer(setup, becalmed) is not none

  brief = drift.sail(setup.chart, good.track.position(), setup.coming_winds[..2])
  expect editor.flaw_in_answer(setup, brief) == :too_short

  aside = Fork { ..setup.fork, middle: setup.fork.middle + setup.fork.ahead.perpendicular() * 6.0 }
  expect Puzzle.of(Setup { ..setup, fork: aside }, 2000, edit rng)
      .map(draft => editor.flaw_in_forecast(draft))
    == some(:no_fork)
}
