// All that's in the way of a label on the map, and what each kind of thing forbids.
import ./capsule { Capsule }
import ./coast { Coast }
import ./plane { Point, point }
import ./rect { Rect }
import ./rose
import ./scale

pub const halo = 2.0  // A label rubs out the ground this far around its letters.
const rose_berth = 3.0
const coast_berth = point(halo, 4.0)

// What it costs for a label's line to cross an obstacle.
pub type Crossing =
  | free
  | by_length  // It pays for each stretch that's on or beside the obstacle.
  | fault      // It's the last resort, where there's no clear way.

// A label's letters stay `berth` away from every obstacle. A line crosses one if it comes within
// `line_berth`, which is never the larger.
pub table Kind | berth: F64 | line_berth: F64 | crossing: Crossing {
  // Any mark but an arrow, and a ring, an emblem, a sign or a label's line.
  mark         | halo       | 0.0             | :fault
  // An arrow is printed over a label's halo, so the letters can come right up to it.
  arrow        | 0.0        | 0.0             | :fault
  // The track, the answer, a rock, or land that isn't the label's own.
  band         | halo       | 0.0             | :by_length
  // It also mustn't come between another label and what that names.
  label        | halo + 1.0 | halo            | :fault
  // These are empty, and have to stay so: the ends of a label, and the way to what it names.
  elbow_room   | halo + 1.0 | 0.0             | :free
  sight_line   | halo       | 0.0             | :free
}

pub data Obstacle { kind: Kind, shape: Capsule }

// Ground that a label may cover, at this cost for each unit of area.
pub data Rent { area: Rect, cost: F64 }

pub type Obstacles {
  coast: Coast,
  pub readonly shore: List<Point>,  // The drawn coastline's points, which are a few units apart.
  pub readonly rose: Capsule?,      // No label or line touches this, at any cost.
  pub readonly all: List<Obstacle> = [],
  pub readonly rents: List<Rent> = [],
}

pub fn Obstacles.new(coast: Coast, rose_at: Point? = none) -> Obstacles {
  Obstacles {
    coast,
    shore: coast.outlines.flat_map(outline => outline.map(at => scale.project(at))),
    rose: rose_at.map(at => capsule.disc(at, rose.radius + rose_berth)),
  }
}

pub fn Obstacles.add(edit self, kind: Kind, shapes: [Capsule]) {
  for shape in shapes { @all.push(Obstacle { kind, shape }) }
}

pub fn Obstacles.charge_rent(edit self, area: Rect, cost: F64) { @rents.push(Rent { area, cost }) }

// Whether a label here would rub out any of the shore.
pub fn is_astride(box: Rect, shore: [Point]) -> Bool {
  Rect { center, reach } = box.widened(coast_berth)
  shore.any(at => (at.x - center.x).abs() < reach.x and (at.y - center.y).abs() < reach.y)
}

// Whether a label here is wholly on land.
pub fn Obstacles.is_inland(self, box: Rect) -> Bool {
  not is_astride(box, @shore) and not @coast.is_offshore(scale.unproject(box.center))
}

expect Kind.all.all(kind => kind.line_berth <= kind.berth)
