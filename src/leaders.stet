// The thin lines that can tie a label to what it names.
import ./capsule { Capsule }
import ./plane { Point, point }
import ./rect { Rect }

pub const berth = 1.5  // From the middle of a line to any other ink.
const pitch = 6.5      // Between the places where a line may meet a label's long side.
const beside = 4.0     // Any nearer to a route or a coast, a line is lost against it.

// Where a line from this point could meet a box, with the nearest first. None is so flat that it
// would underline the label.
fn landings(from: Point, box: Rect) -> List<Point> {
  nearest = box.nearest(from)
  steps = plane.floor(box.reach.x / pitch)
  var ends = List.filled_by(2 * steps + 1, step => {
    point(box.center.x + F64(step - steps) * pitch, nearest.y)
  })

  ends.retain(to => (to.x - from.x).abs() < 2.0 * (to.y - from.y).abs())
  if (nearest.x - from.x).abs() > (box.center.y - from.y).abs() {
    ends.push(point(nearest.x, box.center.y))
  }

  [nearest] + ends.sorted_by(to => (to - from).length())
}

// Lines from the edge of a disc to a box, from the plainest on. Those that leave the disc on a
// slant can slip between two rows of arrows.
pub fn ways_to(disc: Capsule, box: Rect) -> List<Capsule> {
  ends = landings(disc.from, box)
  [0.0, 0.6, -0.6, 1.7, -1.7].flat_map(slant => {
    ends.map(to => {
      out = (to - disc.from) + (to - disc.from).perpendicular() * slant
      Capsule { from: disc.from + out.normalize_or_zero() * disc.radius, to, radius: berth }
    })
  })
}

// How much of a line runs on or beside the shapes, where it's hard to follow.
pub fn length_along(shapes: [Capsule], line: Capsule) -> F64 {
  near = shapes.filter(shape => shape.touches(line.widened(beside)))
  steps = plane.floor(line.length() / 3.0)
  var length = 0.0
  for step in 1..=steps {
    part = capsule.disc(line.from.mix(line.to, F64(step) / F64(steps)), line.radius + beside)
    if near.any(shape => shape.touches(part)) { length += 3.0 }
  }

  length
}
