// The one shape that ink is measured by, to keep labels and marks apart.
import ./plane { Point, point }

// All that's within `radius` of a straight line, as a round pen would draw it.
pub data Capsule { from: Point, to: Point, radius: F64 }

pub fn disc(at: Point, radius: F64) -> Capsule { Capsule { from: at, to: at, radius } }

// One for each stretch of a line through the points.
pub fn chain(points: [Point], radius: F64) -> List<Capsule> {
  List.filled_by(points.size - 1, i => Capsule { from: points[i], to: points[i + 1], radius })
}

pub fn Capsule.length(self) -> F64 { (@to - @from).length() }

pub fn Capsule.widened(self, by: F64) -> Capsule { Capsule { ..self, radius: @radius + by } }

// How far a point is from the line down the middle.
fn Capsule.offset(self, at: Point) -> F64 {
  way = @to - @from
  part = if @from == @to { 0.0 } else { (at - @from).dot(way) / way.length_squared() }
  (@from + way * part.clamp(0.0, 1.0) - at).length()
}

// Whether the other's ends are on opposite sides of this one's line.
fn Capsule.divides(self, other: Capsule) -> Bool {
  way = @to - @from
  way.cross(other.from - @from) * way.cross(other.to - @from) < 0.0
}

// A quick test that rules out most pairs, since the boxes around them don't meet.
pub fn Capsule.is_near(self, other: Capsule) -> Bool {
  reach = @radius + other.radius
  min(@from.y, @to.y) - reach < max(other.from.y, other.to.y)
    and min(other.from.y, other.to.y) - reach < max(@from.y, @to.y)
    and min(@from.x, @to.x) - reach < max(other.from.x, other.to.x)
    and min(other.from.x, other.to.x) - reach < max(@from.x, @to.x)
}

pub fn Capsule.touches(self, other: Capsule) -> Bool {
  if not @is_near(other) { return false }
  if @divides(other) and other.divides(self) { return true }
  min(min(@offset(other.from), @offset(other.to)), min(other.offset(@from), other.offset(@to)))
    < @radius + other.radius
}

fn drawn_from(numbers: [u8; 5]) -> Capsule {
  [x, y, u, v, radius] = numbers.map(number => F64(number) / 4.0)[..] else panic("there are five")
  Capsule { from: point(x, y), to: point(u, v), radius: 0.5 + radius / 4.0 }
}

test "two capsules touch if a pen on each comes within their radii" (one: [u8; 5], other: [u8; 5]) {
  (a, b) = (drawn_from(one), drawn_from(other))
  var least = F64.infinity()
  for i in 0..=100 {
    for j in 0..=100 {
      apart = a.from.mix(a.to, F64(i) / 100.0) - b.from.mix(b.to, F64(j) / 100.0)
      least = min(least, apart.length() - a.radius - b.radius)
    }
  }

  // The pens move less than a unit at a time.
  if least < -0.001 { expect a.touches(b) }
  if least > 1.0 { expect not a.touches(b) }
}
