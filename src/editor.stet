// Decides whether a puzzle is worth printing.
import ./drift { Force, Rebuff, Voyage, Wind }
import ./forecast
import ./hex { Cell }
import ./puzzle { Puzzle, Setup }

pub const near_miss_days = 3
const least_days_to_solve = 5
const least_track_days = 7
const least_track_span = 11
const plume_percent = 3  // A cell is in a plume if this many of the nuts float in it.
const least_plume_cells = 110

pub type Flaw =
  | too_short
  | no_fork
  | weather_is_needless
  | foregone_conclusion
  | answer_outside_plumes
  | plumes_too_small
  | no_near_miss
  | track_too_short
  | track_is_tangled

pub fn flaw(draft: Puzzle) -> Flaw? {
  flaw_in_answer(draft.setup, draft.answer) else flaw_in_forecast(draft) else flaw_in_track(draft)
}

pub fn flaw_in_answer(setup: Setup, answer: Voyage) -> Flaw? {
  if answer.nights.size + 1 < least_days_to_solve { return :too_short }
  if setup.fork.side_taken(answer) is none { return :no_fork }
  calms = setup.coming_winds.map(wind => Wind { ..wind, force: Force.calm })
  becalmed = drift.sail(setup.chart, answer.path[0], calms)
  if becalmed.resting_place().distance(answer.resting_place()) <= 4 { return :weather_is_needless }
  if becalmed.ending is :lost(_) and answer.ending is :lost(_) { return :weather_is_needless }
  none
}

pub fn flaw_in_forecast(draft: Puzzle) -> Flaw? {
  trials = draft.trials
  if not draft.setup.fork.splits(trials) { return :no_fork }
  lost = trials.count(trial => trial.voyage.ending is :lost(_))
  if 2 * max(lost, forecast.count_sprouted(trials)) > trials.size { return :foregone_conclusion }
  visitors = forecast.visitors(trials)
  plume = hex.all_cells().filter(cell => 100 * visitors.at(cell) >= plume_percent * trials.size)
  if not draft.answer.path.all(cell => plume.has(cell)) { return :answer_outside_plumes }
  if plume.size < least_plume_cells { return :plumes_too_small }
  none
}

pub fn flaw_in_track(draft: Puzzle) -> Flaw? {
  track = draft.track
  if near_miss(track) is none { return :no_near_miss }
  if track.nights.size < least_track_days { return :track_too_short }
  if track.path[0].distance(track.position()) < least_track_span { return :track_too_short }

  // Where the track is drawn twice, or under the reader's pencil, it's hard to follow.
  route = track.path + draft.answer.path[1..].filter(cell => track.path.has(cell))
  if has_repeats(route) or has_repeats(track.nights) { return :track_is_tangled }
  none
}

// The last time that a cliff turned the nut back, if that's recent enough to be news.
pub fn near_miss(track: Voyage) -> Rebuff? {
  last = try track.rebuffs.last()
  if last.day >= track.nights.size - near_miss_days { last } else { none }
}

pub fn has_repeats(cells: [Cell]) -> Bool { Set<Cell>.of(cells).size != cells.size }
