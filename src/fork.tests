import ./chart
import ./drift { Wind }
import ./hex { Grid, Heading }
import ./pressroom { solve }

const nut = Cell { column: 10, row: 12 }
const island = hex.all_cells().filter(cell => cell.distance(Cell { column: 14, row: 12 }) <= 1)

// A nut that's blown two hops each way in turn, over still water.
fn blown(headings: [Heading]) -> Trial {
  winds = headings.map(toward => Wind { toward, force: :gale })
  Trial { luck: [], voyage: drift.sail(Grid.filled(chart.Mark.eye), nut, winds) }
}

test "an island is a candidate only if it's large enough, and neither too near nor too far" {
  expect candidates([island], nut).size == 1
  expect candidates([copy island[..5]], nut).is_empty()
  expect candidates([island], Cell { column: 12, row: 12 }).is_empty()
  expect candidates([island], Cell { column: 8, row: 12 }).is_empty()
}

test "a fork needs a good share of the nuts on each side" {
  fork = candidates([island], nut)[0]
  north = blown([:north_east, :east, :east])
  south = blown([:south_east, :east, :east])
  expect fork.side_taken(north.voyage) == :left and fork.compass(:left) == "north"
  expect fork.side_taken(south.voyage) == :right and fork.compass(:right) == "south"
  expect fork.side_taken(blown([:west]).voyage) is none
  both = blown([:north_east, :east, :east, :west, :south_west, :south_east, :east])
  expect fork.side_taken(both.voyage) is none
  expect fork.splits([north, north, north, south])
  expect not fork.splits([north, north, north, north, south])
}

test "a cell is on a side only if the island is straight behind it" {
  fork = candidates([island], nut)[0]
  north = hex.all_cells().filter(cell => cell.row >= 9 and fork.is_on_side(cell, :left))
  expect north.filter(cell => not island.has(cell)).map(cell => cell.reference())
    == ["J13", "J14", "J15", "J16", "K14", "K15", "K16", "L13", "L16"]
  expect not north.any(cell => fork.is_on_side(cell, :right))
}

test "a nut that passes an island on a slant isn't said to have gone east of it" {
  set_time_limit(120s)
  solve(each(117, 2741))
}

test "the fork's figures hold when hexagons are exactly level with the island's middle" {
  set_time_limit(120s)
  solve(86)
}
