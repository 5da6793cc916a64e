// An upright box, such as the place that a label takes up.
import ./capsule { Capsule }
import ./plane { Point, point }

// `reach` is half of its width and height.
pub data Rect { center: Point, reach: Point }

// The smallest box that holds both points.
pub fn spanning(a: Point, b: Point) -> Rect {
  Rect { center: a.mix(b, 0.5), reach: (b - a).abs() * 0.5 }
}

// The box that holds only this point.
pub fn only(at: Point) -> Rect { Rect { center: at, reach: point(0.0, 0.0) } }

pub fn Rect.least(self) -> Point { @center - @reach }

pub fn Rect.most(self) -> Point { @center + @reach }

pub fn Rect.widened(self, by: Point) -> Rect { Rect { center: @center, reach: @reach + by } }

// The point of the box that's nearest to `at`.
pub fn Rect.nearest(self, at: Point) -> Point { at.max(@least()).min(@most()) }

// How far the point is outside the box.
pub fn Rect.gap(self, at: Point) -> F64 {
  ((@center - at).abs() - @reach).max(point(0.0, 0.0)).length()
}

// The distance to the edge of a disc, which is 0 if they overlap.
pub fn Rect.clearance(self, disc: Capsule) -> F64 { max(@gap(disc.from) - disc.radius, 0.0) }

// The same for the nearest of the discs. It's infinite if there are none.
pub fn Rect.least_clearance(self, discs: [Capsule]) -> F64 {
  var least = F64.infinity()
  for disc in discs { least = min(least, @clearance(disc)) }
  least
}

pub fn Rect.shared_area(self, other: Rect) -> F64 {
  shared = @most().min(other.most()) - @least().max(other.least())
  max(shared.x, 0.0) * max(shared.y, 0.0)
}

// A quick test of whether the box around the shape comes within `margin` of this one.
pub fn Rect.is_near(self, shape: Capsule, margin: F64) -> Bool {
  // Capsules are compared by the boxes around them, and the box around the diagonal is this one.
  shape.is_near(Capsule { from: @least(), to: @most(), radius: margin })
}

test "a box measures from its sides and its corners" {
  box = spanning(point(14.0, 22.0), point(6.0, 18.0))
  expect box == Rect { center: point(10.0, 20.0), reach: point(4.0, 2.0) }
  expect box.gap(point(7.0, 21.0)) == 0.0 and box.gap(point(17.0, 26.0)) == 5.0
  expect box.nearest(point(17.0, 19.0)) == point(14.0, 19.0)
  expect box.shared_area(spanning(point(11.0, 0.0), point(30.0, 20.0))) == 6.0

  coin = capsule.disc(point(10.0, 28.0), 2.0)
  expect box.clearance(coin) == 4.0 and box.is_near(coin, 4.5) and not box.is_near(coin, 3.5)
}
