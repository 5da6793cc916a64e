import random
import ./chart { Mark }
import ./drift { Wind }
import ./page
import ./pressroom { compare, solve }
import ./reader/compass
import ./reader/daybook
import ./reader/printed { between, glyphs, prose }
import ./reader/reader

const calm = Wind { toward: :east, force: :calm }

fn named(reference: Str) -> Cell {
  hex.all_cells().first_where(cell => cell.reference() == reference) else panic("no such hexagon")
}

fn open_sea() -> Chart { Grid.filled(Mark.current(:west)) }

fn voyage_from(start: Str, days: Size = 0) -> Voyage {
  drift.sail(open_sea(), named(start), List.filled(days, calm))
}

// A forecast of a hundred nuts, of which some float in this hexagon and the rest in mid-ocean.
fn forecast_with(nuts: Int, at: Str) -> List<Trial> {
  List.filled_by(100, i => Trial {
    luck: [],
    voyage: voyage_from(if i < nuts { at } else { "M16" }),
  })
}

fn place(chart: Chart, past: Voyage, trials: [Trial]) -> Text {
  var rng = random.new(0)
  find_room(chart, past, trials, Coast(chart, edit rng)).map(cell => cell.reference())
    else "nowhere"
}

fn place_with(mark: Mark, references: [Str]) -> Text {
  var chart = open_sea()
  for reference in references { chart.at(named(reference)) = mark }
  place(chart, voyage_from("M16"), forecast_with(0, "M16"))
}

test "on an empty sea the rose is centered on X30" { expect place_with(:eye, []) == "X30" }

test "the rose gives way to any other mark, the track or a single nut in one of its hexagons" {
  at = each("W30", "W31", "X29", "X30", "X31", "Y30", "Y31")
  for mark in [Mark.eye, :reef, :cliff, :sand, :crabs] { expect place_with(mark, [at]) != "X30" }
  expect place(open_sea(), voyage_from(at), forecast_with(0, "M16")) != "X30"
  expect place(open_sea(), voyage_from("M16"), forecast_with(1, at)) != "X30"
}

// V30 is due north of X30, and nearer than X28 and V29, though each is two hops away.
test "the rose gives way to what its rim would cut, and to nothing else" {
  (far_track, far_plume) = (voyage_from("M16"), forecast_with(0, "M16"))
  expect place_with(:reef, ["V30"]) != "X30" and place_with(:reef, ["X28"]) == "X30"
  expect place_with(:cliff, ["V30"]) != "X30" and place_with(:cliff, ["X27"]) == "X30"
  expect place_with(:eye, ["V30"]) == "X30"
  expect place(open_sea(), far_track, forecast_with(3, "V30")) != "X30"
  expect place(open_sea(), far_track, forecast_with(2, "V30")) == "X30"
  expect place(open_sea(), far_track, forecast_with(50, "X28")) == "X30"

  // The first track spends a night in V30, and the second only passes through.
  expect place(open_sea(), voyage_from("V32", days: 1), far_plume) != "X30"
  expect place(open_sea(), voyage_from("V31", days: 1), far_plume) == "X30"

  // With a reef to its north, the ship lies south of the launch.
  var chart = open_sea()
  expect place(chart, voyage_from("V29"), far_plume) == "X30"
  chart.at(named("U29")) = :reef
  expect place(chart, voyage_from("V29"), far_plume) != "X30"
}

test "the rose shifts a little in its own corner before it goes to another" {
  expect place_with(:eye, ["X31"]) == "X29"
  expect ["C3", "C30"].has(place_with(:eye, ["X30", "V30", "X28"]))
  expect place_with(:eye, ["X30", "V30", "X28", "C3", "C30"]) == "X3"
}

test "a chart with no room has no rose" {
  expect place(Grid.filled(Mark.eye), voyage_from("M16"), forecast_with(0, "M16")) == "nowhere"
}

// `points` has the rose's letters for some dates' winds, and `current` is the bearing of the four
// arrows that stand around the rose.
data RoseCase { points: List<(Text, Text)>, current: F64? = none, verdict: Text }

table rose_case(number: Int) -> RoseCase {
  1    => RoseCase {
    points: [("NW", "Nov 8")],
    current: 180.0,
    verdict: "On Friday, November 14 it struck Hubbub Shoal (H4), and was wrecked.",
  }
  5    => RoseCase {
    points: [("SW", "Mar 10")],
    current: 300.0,
    verdict: "at Fluster Beach (K23), and has sprouted.",
  }
  42   => RoseCase {
    points: [("SE", "Feb 17"), ("NE", "Feb 18")],
    verdict: "at Scruple Strand (Q20), and has sprouted.",
  }
  else => panic("no case")
}

test "the rose is on X30, and its points are parallel to the weather column's arrows" {
  set_time_limit(120s)
  number = each(1, 5, 42)
  (svg, known) = (page.print(u64(number)), rose_case(number))
  sheet = reader.read_map(svg)
  compass.check(svg, sheet)
  compass.check_on_x30(svg, sheet)
  for (letters, date) in known.points {
    arrow = glyphs(between(between(svg, "THE WEATHER", "were:"), ">{date}<", "</g>"))[0]
    expect compass.point_lettered(svg, letters).degrees == arrow.degrees
  }

  around = sheet.hexagons.filter(hexagon => ["V30", "X28", "X32", "Z30"].has(hexagon.name))
  if known.current is not none {
    expect around.map(hexagon => hexagon.arrow) == List.filled(4, known.current)
  }

  expect prose(between(svg, "<g id='stop-press'", "</svg>")).contains(known.verdict)
}

// On X30 it would hide the answer in 384, the track in 28, a plume in 51, land in 13, the edge of a
// reef in 7, and a night's ring in 11.
test "the rose leaves X30 if it would hide something there" {
  set_time_limit(120s)
  number = u64(each(384, 28, 51, 13, 7, 11))
  solve(number)
  expect compass.center(reader.read_map(page.print(number))).name != "X30"
}

test "a solution has one rose, on X30, and its close-ups have none" {
  set_time_limit(120s)
  (number, days, words) = each(
    (1, 7, "Nov 14. Current: H6, H5. Wind: H4 wrecked. Hops by current: "),
    (49, 9, "Hops by current: 18. By wind: 7. Wasted on cliffs: 0."),
  )

  next = compare(u64(number))
  compass.check_on_x30(next, reader.read_map(page.print(u64(number))))
  expect daybook.panels(next).size == days and daybook.log_in(next).contains(words)

  // The close-ups reuse the chart's ground, so the rose mustn't be part of that.
  expect not between(next, "<g id='ground'>", "<g id='signs'>").contains("id='rose'")
  expect not next.contains("#rose")
}

test "the rose keeps off an answer that goes by X30" {
  set_time_limit(120s)
  _ = compare(each(384, 476))
}
