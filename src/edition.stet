// The facts of one day's paper: its puzzle, and the names and dates that it's told with.
import random { Rng }
import time { Date }
import ./dice { pick }
import ./drift { Fate, Rebuff }
import ./editor
import ./gazetteer { Gazetteer, Place }
import ./puzzle { Puzzle }
import ./setter

const earliest = Date { year: 1904, month: 1, day: 1 }
const days_in_print = 34 * 365
const weekdays = ["Monday", "Tuesday", "Wednesday", "Thursday", "Friday", "Saturday", "Sunday"]

const ships: List<Text> = [
  "Perseverance", "Dowager", "Punctual", "Aunt Maud", "Indifferent", "Marzipan", "Second Thought",
  "Lady Ursula", "Reasonable", "Macaroon",
]

pub type Edition {
  pub readonly number: u64,
  pub readonly puzzle: Puzzle,
  pub readonly gazetteer: Gazetteer,
  pub readonly today: Date,  // The day of the first wind that's still to come.
  pub readonly ship: Text,
  pub readonly yards: Int,  // By how much the nut missed land.
}
  // No other puzzle gets into print.
  claim editor.flaw(@puzzle) is none and @puzzle.trials.size == 5000
  claim editor.keeps_to_the_plumes(@puzzle)

pub fn Edition.new(number: u64, edit rng: Rng) -> Edition {
  found = setter.set_puzzle(edit rng)
  Edition {
    number,
    gazetteer: Gazetteer(found.setup.chart, edit rng),
    puzzle: found,
    today: Date.from_day_number(earliest.day_number() + rng.below(days_in_print)),
    ship: pick(edit rng, ships),
    yards: rng.between(3, 40),
  }
}

// `day` counts the coming winds from 0.
pub fn Edition.coming_date(self, day: Int) -> Date {
  Date.from_day_number(@today.day_number() + day)
}

// `day` counts the past winds from 0.
pub fn Edition.past_date(self, day: Int) -> Date {
  @coming_date(day - @puzzle.setup.past_winds.size)
}

// The nut fell in on the night before its first day's drift.
pub fn Edition.launch_date(self) -> Date { @past_date(-1) }

pub fn Edition.days_left(self) -> Int { @puzzle.setup.coming_winds.size }

// The day on which the voyage ended, counted from today.
pub fn Edition.ending_day(self) -> Int { min(@puzzle.answer.nights.size, @days_left() - 1) }

pub fn Edition.fate(self) -> Fate { drift.fate_of(@puzzle.answer.ending) }

pub fn Edition.near_miss(self) -> Rebuff {
  editor.near_miss(@puzzle.track) else panic("the editor insists on a near miss")
}

pub fn Edition.fork_island(self) -> read Place { @gazetteer.places[@puzzle.setup.fork.island] }

pub fn weekday(date: Date) -> Str { weekdays[date.weekday() - 1] }

pub fn long_date(date: Date) -> Text { "{time.month_names[date.month - 1]} {date.day}" }

pub fn short_date(date: Date) -> Text { "{time.month_names[date.month - 1][..3]} {date.day}" }

test "dates are spelled as the paper spells them" {
  date = Date { year: 1928, month: 2, day: 29 }
  expect "{weekday(date)}, {long_date(date)}, {short_date(date)}"
    == "Wednesday, February 29, Feb 29"
}
