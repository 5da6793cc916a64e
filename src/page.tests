// The front page holds all that's needed to work out the answer.
import ./pressroom { solve }
import ./reader/printed { between }
import ./reader/reader
import ./reader/rulebook

// setter.tests shows that these editions have every kind of ending between them.
test "a reader with only the page gets the answer in the stop press" {
  set_time_limit(120s)
  solve(u64(each(0..24)))
}

test "the page says what becomes of a nut in half a hexagon at the chart's side" {
  set_time_limit(120s)
  page = print(44)
  sheet = reader.read_map(page)
  pencil = sheet.follow(sheet.start(), reader.coming_winds(page))
  exit = pencil.exit else panic("this nut is lost")
  expect sheet.is_in_frame(sheet.hexagons[pencil.point()].at.moved(exit, sheet.spacing))
  expect sheet.rules.half_hexagon == :lost
}

test "the page says which numbers a row goes by" {
  set_time_limit(120s)
  expect reader.rows_by_numbers(print(7)).1.has("P")
}

test "each past wind is whole on a line with its date" {
  set_time_limit(120s)
  lines = printed.labels(between(print(7), "THE WEATHER", "STOP PRESS")).map(line => line.words)
  for day in [
    "Apr 5, no hop",
    "Apr 6, 1 hop south-east",
    "Apr 7, 1 hop south-west",
    "Apr 8, 1 hop south-west",
    "Apr 9, 2 hops south-west",
    "Apr 10, 1 hop south-east",
    "Apr 11, 1 hop north-west",
    "Apr 12, no hop",
  ] {
    expect lines.has(day)
  }
}

test "the reader goes by the printed instructions and key, and not by habit" {
  set_time_limit(120s)
  page = print(2)
  winds = reader.coming_winds(page)
  sheet = reader.read_map(page)
  expect sheet.follow(sheet.start(), winds).fate == :sprouted

  // The palm and the crab change places, in the key alone.
  (chart, some(key)) = page.cut_text("TAKE A PENCIL") else panic("no instructions")
  swapped = key.replace("#sand", "#palm").replace("#crabs", "#sand").replace("#palm", "#crabs")
  misprint = reader.read_map("{chart}TAKE A PENCIL{swapped}")
  expect misprint.follow(misprint.start(), winds).fate == :eaten

  expect rulebook.read(
    page.replace("Then hop once", "Then hop twice")
  ) fails rulebook.NotUnderstood { .. }
}
