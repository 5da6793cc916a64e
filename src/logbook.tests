import ./chart { Mark }
import ./drift { Force }
import ./hex { Grid }

// A day from C5, in a sea that flows east and has one other mark in that row. The wind is east too.
fn day_with(column: hex.Column, mark: Mark, force: Force) -> Day {
  var sea = Grid.filled(Mark.current(:east))
  sea.at(Cell { column, row: 2 }) = mark
  log_day(sea, Cell { column: 4, row: 2 }, Wind { toward: :east, force })
}

fn written(day: Day, is_deadline: Bool = false) -> Text {
  day.entry("May 4", is_deadline).join(" ")
}

test "an entry has each hop, and then the night" {
  expect written(day_with(0, :eye, :calm)) == "May 4. Current: C6, C7. Wind: calm. Night: C7."
  expect written(day_with(8, :cliff, :gale))
    == "May 4. Current: C6, C7. Wind: C8, cliff. Night: C8."
  expect written(day_with(5, :eye, :breeze)) == "May 4. Current: C6, eye. Wind: C7. Night: C7."
  expect written(day_with(4, :eye, :calm), is_deadline: true)
    == "May 4. Current: eye, eye. Wind: calm. Night: C5. Out of time."
}

test "only the full stop follows the hop that ends a voyage, even on the last day" {
  (force, is_deadline) = (each(Force.all), each(false, true))
  expect written(day_with(5, :crabs, force), is_deadline) == "May 4. Current: C6 eaten."
  expect written(day_with(6, :reef, force), is_deadline) == "May 4. Current: C6, C7 wrecked."
  expect written(day_with(7, :sand, :gale), is_deadline)
    == "May 4. Current: C6, C7. Wind: C8 sprouted."

  sea = Grid.filled(Mark.current(:east))
  lost = log_day(sea, Cell { column: 30, row: 2 }, Wind { toward: :west, force })
  expect written(lost, is_deadline) == "May 4. Current: C32, lost."
}

test "the last hop counts, a cliff counts only as wasted, and an eye not at all" {
  log = [day_with(5, :eye, :calm), day_with(7, :cliff, :gale), day_with(7, :sand, :gale)]
  expect totals(log).join(" ") == "Hops by current: 5. By wind: 1. Wasted on cliffs: 2."
}
