import random
import ./chart { Mark }
import ./drift { Wind }

const calm = Wind { toward: :east, force: :calm }

fn named(reference: Str) -> Cell {
  hex.all_cells().first_where(cell => cell.reference() == reference) else panic("no such hexagon")
}

fn open_sea() -> Chart { Grid.filled(Mark.current(:west)) }

fn voyage_from(start: Str, days: Size = 0) -> Voyage {
  drift.sail(open_sea(), named(start), List.filled(days, calm))
}

// A forecast of a hundred nuts, of which some float in this hexagon and the rest in mid-ocean.
fn forecast_with(nuts: Int, at: Str) -> List<Trial> {
  List.filled_by(100, i => Trial {
    luck: [],
    voyage: voyage_from(if i < nuts { at } else { "M16" }),
  })
}

fn place(chart: Chart, past: Voyage, trials: [Trial]) -> Text {
  var rng = random.new(0)
  find_room(chart, past, trials, Coast(chart, edit rng)).map(cell => cell.reference())
    else "nowhere"
}

fn place_with(mark: Mark, references: [Str]) -> Text {
  var chart = open_sea()
  for reference in references { chart.at(named(reference)) = mark }
  place(chart, voyage_from("M16"), forecast_with(0, "M16"))
}

test "on an empty sea the rose is centered on X30" { expect place_with(:eye, []) == "X30" }

test "the rose gives way to any other mark, the track or a single nut in one of its hexagons" {
  at = each("W30", "W31", "X29", "X30", "X31", "Y30", "Y31")
  for mark in [Mark.eye, :reef, :cliff, :sand, :crabs] { expect place_with(mark, [at]) != "X30" }
  expect place(open_sea(), voyage_from(at), forecast_with(0, "M16")) != "X30"
  expect place(open_sea(), voyage_from("M16"), forecast_with(1, at)) != "X30"
}

// V30 is due north of X30, and nearer than X28 and V29, though each is two hops away.
test "the rose gives way to what its rim would cut, and to nothing else" {
  (far_track, far_plume) = (voyage_from("M16"), forecast_with(0, "M16"))
  expect place_with(:reef, ["V30"]) != "X30" and place_with(:reef, ["X28"]) == "X30"
  expect place_with(:cliff, ["V30"]) != "X30" and place_with(:cliff, ["X27"]) == "X30"
  expect place_with(:eye, ["V30"]) == "X30"
  expect place(open_sea(), far_track, forecast_with(3, "V30")) != "X30"
  expect place(open_sea(), far_track, forecast_with(2, "V30")) == "X30"
  expect place(open_sea(), far_track, forecast_with(50, "X28")) == "X30"

  // The first track spends a night in V30, and the second only passes through.
  expect place(open_sea(), voyage_from("V32", days: 1), far_plume) != "X30"
  expect place(open_sea(), voyage_from("V31", days: 1), far_plume) == "X30"

  // With a reef to its north, the ship lies south of the launch.
  var chart = open_sea()
  expect place(chart, voyage_from("V29"), far_plume) == "X30"
  chart.at(named("U29")) = :reef
  expect place(chart, voyage_from("V29"), far_plume) != "X30"
}

test "the rose shifts a little in its own corner before it goes to another" {
  expect place_with(:eye, ["X31"]) == "X29"
  expect ["C3", "C30"].has(place_with(:eye, ["X30", "V30", "X28"]))
  expect place_with(:eye, ["X30", "V30", "X28", "C3", "C30"]) == "X3"
}

test "a chart with no room has no rose" {
  expect place(Grid.filled(Mark.eye), voyage_from("M16"), forecast_with(0, "M16")) == "nowhere"
}
