// Decides whether a puzzle is worth printing.
import ./drift { Force, Rebuff, Voyage, Wind }
import ./forecast
import ./fork { Fork }
import ./hex { Cell }
import ./puzzle { Puzzle, Setup }

pub const near_miss_days = 3
const least_days_to_solve = 5
const least_track_days = 7
const least_track_span = 11
pub const plume_percent = 3  // A cell is in a plume if this many of the nuts float in it.
const least_plume_cells = 110

pub type Flaw =
  | too_short
  | no_fork
  | side_is_misnamed
  | weather_is_needless
  | foregone_conclusion
  | answer_outside_plumes
  | plumes_too_small
  | no_near_miss
  | track_too_short
  | track_is_tangled

// The terms below say what a reader is promised. They spell out their own figures, so that the
// constants above can't be eased unnoticed.

// A quarter of the simulated nuts pass on each side, and the real one passes too.
pub spec fn has_a_real_fork(draft: Puzzle) -> Bool {
  (fork, trials) = (draft.setup.fork, draft.trials)
  4 * trials.count(trial => fork.side_taken(trial.voyage) == :left) >= trials.size
    and 4 * trials.count(trial => fork.side_taken(trial.voyage) == :right) >= trials.size
    and fork.side_taken(draft.answer) is not none
}

// If the stop press says that the nut went east of the island, then at some point it's east of it.
pub spec fn goes_where_it_is_said_to(fork: Fork, answer: Voyage) -> Bool {
  fork.side_taken(answer) is some(side) and any cell in answer.path { fork.is_on_side(cell, side) }
}

// Wherever the real nut floats, so do three simulated nuts in a hundred.
pub spec fn keeps_to_the_plumes(draft: Puzzle) -> Bool {
  every cell in draft.answer.path {
    100 * draft.trials.count(trial => trial.voyage.path.has(cell)) >= 3 * draft.trials.size
  }
}

// A reader who skips the weather ends up more than four hexagons out.
pub spec fn needs_the_weather(setup: Setup, answer: Voyage) -> Bool {
  calms = setup.coming_winds.map(wind => Wind { ..wind, force: Force.calm })
  drift.sail(setup.chart, answer.path[0], calms).resting_place().distance(answer.resting_place())
    > 4
}

// The track is a week long, and a cliff has turned the nut back in its last three days.
pub spec fn is_news(track: Voyage) -> Bool {
  track.nights.size >= 7 and any rebuff in track.rebuffs { rebuff.day >= track.nights.size - 3 }
}

// The answer never goes where the track has been.
pub spec fn is_untangled(draft: Puzzle) -> Bool {
  every cell in draft.answer.path[1..] { not draft.track.path.has(cell) }
}

pub fn flaw(draft: Puzzle) -> Flaw? {
  claim if result is none { has_a_real_fork(draft) and keeps_to_the_plumes(draft) }
  claim if result is none { goes_where_it_is_said_to(draft.setup.fork, draft.answer) }
  claim if result is none {
    needs_the_weather(draft.setup, draft.answer) and draft.answer.nights.size >= 4
  }

  claim if result is none { is_news(draft.track) and is_untangled(draft) }

  flaw_in_answer(draft.setup, draft.answer)
    else flaw_in_forecast(draft)
    else flaw_in_track(draft)
    else flaw_in_stop_press(draft.setup.fork, draft.answer)
}

// A nut can draw level with the island on a slant, and turn away before it comes to the side that
// has the name. This is kept out of `flaw_in_answer`, which steers the search, so that only the
// editions with this flaw get another puzzle.
fn flaw_in_stop_press(fork: Fork, answer: Voyage) -> Flaw? {
  side = fork.side_taken(answer) else return :no_fork
  if answer.path.any(cell => fork.is_on_side(cell, side)) { none } else { :side_is_misnamed }
}

pub fn flaw_in_answer(setup: Setup, answer: Voyage) -> Flaw? {
  if answer.nights.size + 1 < least_days_to_solve { return :too_short }
  if setup.fork.side_taken(answer) is none { return :no_fork }
  calms = setup.coming_winds.map(wind => Wind { ..wind, force: Force.calm })
  becalmed = drift.sail(setup.chart, answer.path[0], calms)
  if becalmed.resting_place().distance(answer.resting_place()) <= 4 { return :weather_is_needless }
  if becalmed.ending is :lost(_) and answer.ending is :lost(_) { return :weather_is_needless }
  none
}

pub fn flaw_in_forecast(draft: Puzzle) -> Flaw? {
  trials = draft.trials
  if not draft.setup.fork.splits(trials) { return :no_fork }
  (lost, sprouted) = (forecast.count_with(trials, :lost), forecast.count_with(trials, :sprouted))
  if 2 * max(lost, sprouted) > trials.size { return :foregone_conclusion }
  visitors = forecast.visitors(trials)
  plume = hex.all_cells().filter(cell => 100 * visitors.at(cell) >= plume_percent * trials.size)
  if not draft.answer.path.all(cell => plume.has(cell)) { return :answer_outside_plumes }
  if plume.size < least_plume_cells { return :plumes_too_small }
  none
}

pub fn flaw_in_track(draft: Puzzle) -> Flaw? {
  track = draft.track
  if near_miss(track) is none { return :no_near_miss }
  if track.nights.size < least_track_days { return :track_too_short }
  if track.path[0].distance(track.position()) < least_track_span { return :track_too_short }

  // Where the track is drawn twice, or under the reader's pencil, it's hard to follow.
  if has_repeats(track.path) or has_repeats(track.nights) { return :track_is_tangled }
  if draft.answer.path[1..].any(cell => track.path.has(cell)) { return :track_is_tangled }
  none
}

// The last time that a cliff turned the nut back, if that's recent enough to be news.
pub fn near_miss(track: Voyage) -> Rebuff? {
  last = try track.rebuffs.last()
  if last.day >= track.nights.size - near_miss_days { last } else { none }
}

pub fn has_repeats(cells: [Cell]) -> Bool { Set<Cell>.of(cells).size != cells.size }
