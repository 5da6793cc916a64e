// The chart's grid of hexagons. Odd rows sit half a cell to the east of even ones. Two neighbors
// always share a whole side, so no move can slip between two pieces of land at a corner.

pub const columns = 32
pub const rows = 26  // One for each letter.
const cell_count = columns * rows

pub type Column = Int where 0 <= it < columns
pub type Row = Int where 0 <= it < rows
pub data Cell { column: Column, row: Row }

// The direction in which something moves. `across` is in half cells, and `degrees` is clockwise
// from the east.
pub table Heading | across: Int | down: Int | degrees: Int | title: Str {
  east            | 2           | 0         | 0            | "east"
  south_east      | 1           | 1         | 60           | "south-east"
  south_west      | -1          | 1         | 120          | "south-west"
  west            | -2          | 0         | 180          | "west"
  north_west      | -1          | -1        | 240          | "north-west"
  north_east      | 1           | -1        | 300          | "north-east"
}

// Turns clockwise by this many sixths of a circle.
pub fn Heading.turned(self, sixths: Int) -> Heading {
  Heading.all[(Int(self) + sixths).floor_mod(6)]
}

pub fn Cell.at(column: Int, row: Int) -> Cell? {
  Cell { column: try Column.of(column), row: try Row.of(row) }
}

pub fn all_cells() -> List<Cell> {
  claim every cell: Cell { result.has(cell) }

  var cells = List<Cell>()
  for row in 0..rows {
    invariant every cell: Cell {
      if cell.row < row { cells.has(cell) }
    }

    for column in 0..columns { cells.push(Cell { column, row }) }
  }

  cells
}

// The distance from the western edge, in half cells.
pub fn Cell.across(self) -> Int { 2 * @column + @row % 2 }

// The least number of hops between two cells.
pub fn Cell.distance(self, other: Cell) -> Int {
  down = (@row - other.row).abs()
  down + max((@across() - other.across()).abs() - down, 0) / 2
}

// No hop gains more than one, and short of the goal there's always a hop that gains one.
pub proof fn distance_counts_hops(cell: Cell, goal: Cell) {
  claim cell.distance(goal) >= 0 and (cell.distance(goal) == 0) == (cell == goal)
  claim every heading: Heading {
    if cell.neighbor(heading) is some(next) { next.distance(goal) >= cell.distance(goal) - 1 }
  }

  claim cell == goal or any heading in Heading.all {
    cell.neighbor(heading) is some(next) and next.distance(goal) == cell.distance(goal) - 1
  }
}

// Returns none if the hop leaves the chart.
pub fn Cell.neighbor(self, heading: Heading) -> Cell? {
  claim if result is some(next) { @distance(next) == 1 }

  // The hop goes just where its heading says, if the chart has a cell there.
  claim every cell: Cell {
    (result == cell)
      == (cell.across() == @across() + heading.across and cell.row == @row + heading.down)
  }

  Cell.at((@across() + heading.across).floor_div(2), @row + heading.down)
}

pub fn Cell.neighbors(self) -> List<Cell> { Heading.all.filter_map(heading => @neighbor(heading)) }

// How many cells lie between this one and the nearest edge of the chart.
pub fn Cell.margin(self) -> Int {
  min(min(@column, columns - 1 - @column), min(@row, rows - 1 - @row))
}

pub fn row_letter(row: Row) -> Text { "{Char(u8(Int('A') + row))}" }

// The reference that a reader finds from the chart's border, such as C12.
pub fn Cell.reference(self) -> Text { "{row_letter(@row)}{@column + 1}" }

// One value for each cell.
pub type Grid<T> { values: [T; cell_count] }

pub fn Grid.filled<T: Plain>(value: T) -> Grid<T> { Grid { values: [value; cell_count] } }

pub fn Grid.at(self, cell: Cell) -> edit T { @values[cell.row * columns + cell.column] }

test "a hop and its opposite cancel out" (cell: Cell, heading: Heading) {
  if cell.neighbor(heading) is some(next) {
    expect next.neighbor(heading.turned(3)) == cell
  } else {
    expect cell.margin() == 0
  }
}

expect Cell { column: 4, row: 2 }.neighbors().map(cell => cell.reference())
  == ["C6", "D5", "D4", "C4", "B4", "B5"]

expect Cell { column: 0, row: 0 }.distance(Cell { column: 3, row: 4 }) == 5
