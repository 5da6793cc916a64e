import ./chart { Mark }
import ./hex { Grid }

const start = Cell { column: 4, row: 2 }  // C5
const calm = Wind { toward: :west, force: :calm }

// A sea that flows east, with one other mark in the start's row.
fn sea_with(column: hex.Column, mark: Mark) -> Chart {
  var sea = Grid.filled(Mark.current(:east))
  sea.at(Cell { column, row: 2 }) = mark
  sea
}

fn route(voyage: Voyage) -> Text { voyage.path.map(cell => cell.reference()).join(" ") }

test "a day is two arrows and then the wind" {
  gale = Wind { toward: :south_west, force: :gale }
  voyage = sail(sea_with(5, :current(:north_east)), start, [gale, calm])
  expect route(voyage) == "C5 C6 B6 C6 D5 D6 D7"
  expect voyage.nights.map(cell => cell.reference()) == ["D5", "D7"]
  expect voyage.ending == :adrift
}

test "a beach or a reef ends the voyage at once" {
  there = Cell { column: 7, row: 2 }
  expect sail(sea_with(7, :sand), start, [calm; 5]).ending == :sprouted(there)
  expect sail(sea_with(7, :crabs), start, [calm; 5]).ending == :eaten(there)
  voyage = sail(sea_with(7, :reef), start, [calm, Wind { toward: :west, force: :gale }])
  expect voyage.ending == :wrecked(there) and route(voyage) == "C5 C6 C7"
}

test "the last hop of the last day counts, and a beach one hop further doesn't" {
  breeze = Wind { toward: :east, force: :breeze }
  expect sail(sea_with(7, :sand), start, [breeze]).ending is :sprouted(_)
  expect sail(sea_with(8, :sand), start, [breeze]).ending is :adrift
}

test "even a gale can't blow a nut over a cliff" {
  voyage = sail(sea_with(7, :cliff), start, [Wind { toward: :east, force: :gale }])
  expect route(voyage) == "C5 C6 C7"
  expect voyage.rebuffs
    == [Rebuff { day: 0, from: voyage.position(), cliff: Cell { column: 7, row: 2 } }; 2]
}

test "only the wind moves a nut out of an eddy's eye" {
  breeze = Wind { toward: :south_east, force: :breeze }
  expect route(sail(sea_with(5, :eye), start, [calm, calm, breeze])) == "C5 C6 D6"
}

test "a nut that leaves the chart is lost" {
  expect sail(sea_with(0, :eye), start, [calm; 14]).ending == :lost(:east)
}

test "a simulated nut can be jostled, or sheltered from the wind" {
  gale = Wind { toward: :south_east, force: :gale }
  luck = Luck { wave: :north_east, is_sheltered: true }
  expect route(sail_with_luck(sea_with(0, :eye), start, [gale], [luck])) == "C5 B5 B6 B7 C8"
}
