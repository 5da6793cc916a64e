// A place where the plume splits around an island.
import ./chart { least_island_size }
import ./drift { Voyage }
import ./forecast { Trial }
import ./hex { Cell }
import ./plane { Point }

const least_branch_percent = 25
const branch_width = 7.0  // A nut that passes further than this from the island's middle missed it.
const line_of_sight = 0.53  // Just over half a cell, so that it can't slip between two of land.

const compass_points = [
  "east", "south-east", "south", "south-west", "west", "north-west", "north", "north-east",
]

// As the nut sees it.
pub type Side = left | right

// `ahead` is the direction from the nut to the island's middle.
pub data Fork { island: Size, land: List<Cell>, middle: Point, ahead: Point }

// The islands that a nut here is just short of: within two days' drift, but not yet alongside.
pub fn candidates(islands: [List<Cell>], nut: Cell) -> List<Fork> {
  var forks = List<Fork>()
  for island, cells in islands {
    if cells.size < least_island_size { continue }
    if cells.map(cell => cell.distance(nut)).min() is not some(2..=4) { continue }
    middle = plane.middle(cells)
    ahead = (middle - plane.center(nut)).normalize_or_zero()
    forks.push(Fork { island, land: cells, middle, ahead })
  }

  forks
}

// Which side of the island the nut is on when it draws level. It's none if the nut never does, or
// if it's blown back and then tries the other side, since a reader couldn't say which it took.
pub fn Fork.side_taken(self, voyage: Voyage) -> Side? {
  var taken: Side? = none, was_level = false
  for cell in voyage.path {
    from_middle = plane.center(cell) - @middle
    is_level = from_middle.dot(@ahead) >= 0.0
    if is_level and not was_level {
      offset = @ahead.cross(from_middle)
      side: Side = if offset > 0.0 { :right } else { :left }
      if offset.abs() > branch_width or (taken is some(earlier) and earlier != side) { return none }
      taken = side
    }

    was_level = is_level
  }

  taken
}

pub fn Fork.takers(self, trials: [Trial], side: Side) -> Int {
  trials.count(trial => @side_taken(trial.voyage) == side)
}

pub fn Fork.splits(self, trials: [Trial]) -> Bool {
  Side.all.all(side => 100 * @takers(trials, side) >= least_branch_percent * trials.size)
}

// The nearest point of the compass to that side of the island, in eighths of a turn from the east.
// With only four points, a side on a slant would often get a name that the nuts never came near.
fn Fork.eighths(self, side: Side) -> Int {
  out = @ahead.perpendicular() * if side is :right { 1.0 } else { -1.0 }
  plane.floor(out.y.atan2(out.x).to_degrees() / 45.0 + 0.5).floor_mod(8)
}

pub fn Fork.compass(self, side: Side) -> Str { compass_points[@eighths(side)] }

// Whether the cell is where that side's name says. A cell that's east of the island has some of it
// due west, and none of it due east.
pub fn Fork.is_on_side(self, cell: Cell, side: Side) -> Bool {
  out = plane.direction((45.0 * F64(@eighths(side))).to_radians())
  in_line = @land
    .map(land => plane.center(cell) - plane.center(land))
    .filter(offset => out.cross(offset).abs() < line_of_sight)
  not in_line.is_empty() and in_line.all(offset => out.dot(offset) > 0.0)
}
