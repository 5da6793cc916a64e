import codec
import random
import sha256
import ./edition { Edition }
import ./hex
import ./pressroom { solve }
import ./reader/compass
import ./reader/inscriptions
import ./reader/printed { between, glyphs, prose }
import ./reader/reader
import ./reader/rulebook
import ./scale

// setter.tests shows that these editions have every kind of ending between them.
test "a reader with only the page gets the answer in the stop press" {
  set_time_limit(120s)
  solve(u64(each(0..24)))
}

test "no dot falls in a creek that's too narrow for the coastline to show" {
  set_time_limit(120s)
  solve(108)
}

test "a nut that passes an island on a slant isn't said to have gone east of it" {
  set_time_limit(120s)
  solve(each(117, 2741))
}

test "the fork's figures hold when hexagons are exactly level with the island's middle" {
  set_time_limit(120s)
  solve(86)
}

test "a rock's name isn't put against another rock, nor a date halfway between two nights" {
  set_time_limit(120s)
  solve(each(405, 588, 883))
}

test "the launch's date isn't put nearer to another night" {
  set_time_limit(120s)
  solve(each(1044, 1596))
}

test "the ship isn't aground when the nut falls in at the head of a creek" {
  set_time_limit(120s)
  solve(239)
}

test "a launch with no room for the ship is marked Overboard, however crowded it is" {
  set_time_limit(120s)
  number = u64(each(239, 12124))
  solve(number)
  page = print(number)
  expect not page.contains("#ship") and page.contains(">Overboard")
}

test "a long bar in the odds stops short of its figure" {
  set_time_limit(120s)
  solve(550)
}

test "the page says what becomes of a nut in half a hexagon at the chart's side" {
  set_time_limit(120s)
  page = print(44)
  sheet = reader.read_map(page)
  pencil = sheet.follow(sheet.start(), reader.coming_winds(page))
  exit = pencil.exit else panic("this nut is lost")
  expect sheet.is_in_frame(sheet.hexagons[pencil.point()].at.moved(exit, sheet.spacing))
  expect sheet.rules.half_hexagon == :lost
}

test "the page says which numbers a row goes by" {
  set_time_limit(120s)
  expect reader.rows_by_numbers(print(7)).1.has("P")
}

test "each past wind is whole on a line with its date" {
  set_time_limit(120s)
  lines = printed.labels(between(print(7), "THE WEATHER", "STOP PRESS")).map(line => line.words)
  for day in [
    "Apr 5, no hop",
    "Apr 6, 1 hop south-east",
    "Apr 7, 1 hop south-west",
    "Apr 8, 1 hop south-west",
    "Apr 9, 2 hops south-west",
    "Apr 10, 1 hop south-east",
    "Apr 11, 1 hop north-west",
    "Apr 12, no hop",
  ] {
    expect lines.has(day)
  }
}

test "no dot shows between the letters of a name in a plume" {
  set_time_limit(120s)
  page = print(7)
  patches = printed.rectangles(between(page, "<g id='halftone'>", "<g id='track'>"))
  for name in ["Dudgeon Ledge", "the Teacup"] {
    letters = inscriptions.label(page, name).ink()
    under = printed.dots(page).filter(dot => letters.gap(dot.at) < 2.0)
    expect not under.is_empty()
    expect under.count(dot => not patches.any(patch => patch.has(dot.at))) == 0
  }
}

test "an island's name doesn't rub out its coast" {
  set_time_limit(120s)
  page = print(7)
  expect not reader.read_map(page).has_coast_under(inscriptions.label(page, "Isle of Fluster"))
}

test "an island's name doesn't touch a reef" {
  set_time_limit(120s)
  solve(78)
}

table sentence_in_stop_press(number: Int) -> Str {
  506  => "north of St. Tarry. On Wednesday, May 4 its time ran out, still afloat in open sea (A30)."
  8    => "On Sunday, February 21 its time ran out, still afloat in open sea (H1)."
  119  => "On Tuesday, March 23 its time ran out, still afloat off St. Tantrum (T21)."
  16   => "On Friday, August 31 its time ran out, still afloat off the Waltzer (S9)."
  7    => "On Tuesday, April 18 it struck Dudgeon Ledge (P27), and was wrecked."
  else => panic("no sentence")
}

// These nuts end eight, four, three, one and no hops from the nearest place.
test "the stop press names a place only if the nut ends within three hops of it" {
  set_time_limit(120s)
  number = each(506, 8, 119, 16, 7)
  answer = prose(between(print(u64(number)), "<g id='stop-press'", "</svg>"))
  expect answer.contains(sentence_in_stop_press(number))
}

test "the reader finds the place that a nut is said to be off, or none near one in open sea" {
  set_time_limit(120s)
  solve(each(119, 506))
}

// `points` has the rose's letters for some dates' winds, and `current` is the bearing of the four
// arrows that stand around the rose.
data RoseCase { points: List<(Text, Text)>, current: F64? = none, verdict: Text }

table rose_case(number: Int) -> RoseCase {
  1    => RoseCase {
    points: [("NW", "Nov 8")],
    current: 180.0,
    verdict: "On Friday, November 14 it struck Hubbub Shoal (H4), and was wrecked.",
  }
  5    => RoseCase {
    points: [("SW", "Mar 10")],
    current: 300.0,
    verdict: "at Fluster Beach (K23), and has sprouted.",
  }
  42   => RoseCase {
    points: [("SE", "Feb 17"), ("NE", "Feb 18")],
    verdict: "at Scruple Strand (Q20), and has sprouted.",
  }
  else => panic("no case")
}

test "the rose is on X30, and its points are parallel to the weather column's arrows" {
  set_time_limit(120s)
  number = each(1, 5, 42)
  (page, known) = (print(u64(number)), rose_case(number))
  sheet = reader.read_map(page)
  compass.check(page, sheet)
  compass.check_on_x30(page, sheet)
  for (letters, date) in known.points {
    arrow = glyphs(between(between(page, "THE WEATHER", "were:"), ">{date}<", "</g>"))[0]
    expect compass.point_lettered(page, letters).degrees == arrow.degrees
  }

  around = sheet.hexagons.filter(hexagon => ["V30", "X28", "X32", "Z30"].has(hexagon.name))
  if known.current is not none {
    expect around.map(hexagon => hexagon.arrow) == List.filled(4, known.current)
  }

  expect prose(between(page, "<g id='stop-press'", "</svg>")).contains(known.verdict)
}

// On X30 it would hide the answer in 384, the track in 28, a plume in 51, land in 13, the edge of a
// reef in 7, and a night's ring in 11.
test "the rose leaves X30 if it would hide something there" {
  set_time_limit(120s)
  number = u64(each(384, 28, 51, 13, 7, 11))
  solve(number)
  expect compass.center(reader.read_map(print(number))).name != "X30"
}

test "the reader goes by the printed instructions and key, and not by habit" {
  set_time_limit(120s)
  page = print(2)
  winds = reader.coming_winds(page)
  sheet = reader.read_map(page)
  expect sheet.follow(sheet.start(), winds).fate == :sprouted

  // The palm and the crab change places, in the key alone.
  (chart, some(key)) = page.cut_text("TAKE A PENCIL") else panic("no instructions")
  swapped = key.replace("#sand", "#palm").replace("#crabs", "#sand").replace("#palm", "#crabs")
  misprint = reader.read_map("{chart}TAKE A PENCIL{swapped}")
  expect misprint.follow(misprint.start(), winds).fate == :eaten

  expect rulebook.read(
    page.replace("Then hop once", "Then hop twice")
  ) fails rulebook.NotUnderstood { .. }
}

// The slightest change to the search gives many editions another puzzle, so even a tidying can
// break the promise that a number always prints the same page. If a page has to change, say so in
// the commit that changes its fingerprint.
table fingerprint(number: Int) -> Str {
  0    => "46209efe1f93daca"
  2    => "1881f066ccd6fe58"
  4    => "95a0e7fe7629f452"
  else => panic("no fingerprint")
}

test "an edition is the page that it has been before" {
  set_time_limit(120s)
  number = each(0, 2, 4)
  page = print(u64(number))
  expect codec.hex(sha256.sha256(page)[..8]) == fingerprint(number)

  // It's also the page that the tests above solve.
  expect page == pressroom.front(u64(number)).svg
}

// The words and the drawing may be improved, but these change only if a page was untrue.
table puzzle_fingerprint(number: Int) -> Str {
  1    => "484f8c37cb6187fa"
  7    => "41f2815539870837"
  506  => "e0c231d00bdebe25"
  else => panic("no fingerprint")
}

test "an edition keeps its chart, track, forecast, winds, dates and names" {
  set_time_limit(120s)
  number = each(1, 7, 506)
  page = print(u64(number))

  // The page has all of the chart's marks but the seven arrows whose place the rose takes.
  var rng = random.new(u64(number))
  chart = Edition(u64(number), edit rng).puzzle.setup.chart
  marks =
    Html.join(hex.all_cells().filter_map(cell => map.mark(chart.at(cell), scale.locate(cell))))
  plate = reader.read_plate(page)
  expect glyphs(between(page, "<g id='marks'>", "</g>"))
    == glyphs(marks.text()).filter(mark => mark.name != "current" or plate.gap(mark.at) > 0.0)

  drawn = ["track", "halftone"].map(id => "{between(page, "<g id='{id}'>", "</g>")}")
  winds = printed.each_between(page, "<g class='wind'>", "</g>").map(row => prose(row))
  lettering = printed.labels(inscriptions.svg(page))
  names = lettering.map(label => label.words.replace("Overboard, ", "")).sorted()
  facts = "\n{marks.text()}" + drawn.join("") + winds.join(" ") + names.join(" ")
  expect codec.hex(sha256.sha256(facts)[..8]) == puzzle_fingerprint(number)
}
