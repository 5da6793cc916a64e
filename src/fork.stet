// A place where the plume splits around an island.
import ./drift { Voyage }
import ./forecast { Trial }
import ./hex { Cell }
import ./plane { Point }

const least_island_size = 6
const least_branch_percent = 25
const branch_width = 7.0  // A nut that passes further than this from the island's middle missed it.

const compass_points = [
  "east", "south-east", "south", "south-west", "west", "north-west", "north", "north-east",
]

// As the nut sees it.
pub type Side = left | right

// `ahead` is the direction from the nut to the island's middle.
pub data Fork { island: Size, middle: Point, ahead: Point }

// The islands that a nut here is just short of: within two days' drift, but not yet alongside.
pub fn candidates(islands: [List<Cell>], nut: Cell) -> List<Fork> {
  var forks = List<Fork>()
  for island, cells in islands {
    if cells.size < least_island_size { continue }
    if cells.map(cell => cell.distance(nut)).min() is not some(2..=4) { continue }
    middle = plane.middle(cells)
    forks.push(Fork { island, middle, ahead: (middle - plane.center(nut)).normalize_or_zero() })
  }

  forks
}

// Which side of the island the nut is on when it draws level. It's none if the nut never does, or
// if it's blown back and then tries the other side, since a reader couldn't say which it took.
pub fn Fork.side_taken(self, voyage: Voyage) -> Side? {
  var taken: Side? = none, was_level = false
  for cell in voyage.path {
    from_middle = plane.center(cell) - @middle
    is_level = from_middle.dot(@ahead) >= 0.0
    if is_level and not was_level {
      offset = @ahead.cross(from_middle)
      side: Side = if offset > 0.0 { :right } else { :left }
      if offset.abs() > branch_width or (taken is some(earlier) and earlier != side) { return none }
      taken = side
    }

    was_level = is_level
  }

  taken
}

pub fn Fork.takers(self, trials: [Trial], side: Side) -> Int {
  trials.count(trial => @side_taken(trial.voyage) == side)
}

pub fn Fork.splits(self, trials: [Trial]) -> Bool {
  Side.all.all(side => 100 * @takers(trials, side) >= least_branch_percent * trials.size)
}

// The nearest point of the compass to that side of the island. With only four points, a nut that
// passed on a slant could be said to go by a side that it never came near.
pub fn Fork.compass(self, side: Side) -> Str {
  out = @ahead.perpendicular() * if side is :right { 1.0 } else { -1.0 }
  eighths = plane.floor(out.y.atan2(out.x).to_degrees() / 45.0 + 0.5)
  compass_points[eighths.floor_mod(8)]
}
