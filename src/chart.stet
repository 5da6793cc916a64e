// What's in each cell of the archipelago. The page prints one mark for each.
import ./hex { Cell, Grid, Heading }

pub type Mark =
  | current(Heading)
  | eye  // the still water at the center of an eddy
  | reef
  | cliff  // any land that isn't a beach
  | sand   // a good beach
  | crabs  // a bad one

pub type Chart = Grid<Mark>

// In cells. Any smaller piece of land is a rock, which has no beach and makes no fork.
pub const least_island_size = 6

pub fn Mark.is_water(self) -> Bool { self is :current(_) | :eye }

pub fn Mark.is_land(self) -> Bool { self is :cliff | :sand | :crabs }

// Returns each connected patch of the cells whose marks match, such as each island.
pub fn patches(chart: Chart, matches: fn(Mark) -> Bool) -> List<List<Cell>> {
  var found = List<List<Cell>>(), is_seen = Grid.filled(false)
  for first in hex.all_cells() {
    if is_seen.at(first) or not matches(chart.at(first)) { continue }
    is_seen.at(first) = true
    var patch: List<Cell> = [first], next = 0
    while next < patch.size {
      for cell in patch[next].neighbors() {
        if is_seen.at(cell) or not matches(chart.at(cell)) { continue }
        is_seen.at(cell) = true
        patch.push(cell)
      }

      next += 1
    }

    found.push(patch)
  }

  found
}

// Every piece of land, including the rocks.
pub fn islands(chart: Chart) -> List<List<Cell>> { patches(chart, mark => mark.is_land()) }

test "cliffs and beaches that touch are one island" {
  var chart = Grid.filled(Mark.eye)
  chart.at(Cell { column: 2, row: 2 }) = :cliff
  chart.at(Cell { column: 2, row: 3 }) = :sand
  chart.at(Cell { column: 3, row: 3 }) = :reef
  chart.at(Cell { column: 4, row: 3 }) = :crabs
  expect islands(chart).map(island => island.size) == [2, 1]
}
