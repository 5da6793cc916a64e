// Points on the chart, measured in cells: neighbors' centers are 1 apart. The first cell's center
// is the origin, and y grows to the south.
import math { tau }
import random { Rng }
import shading
import vectors { Vec2, vec2 }
import ./hex { Cell, Heading }

pub type Point = Vec2<F64>

pub const row_height = F64(0.75).sqrt()
pub const corner_distance = 0.5 / row_height

pub fn point(x: F64, y: F64) -> Point { vec2(x, y) }

pub fn floor(x: F64) -> Int { x.floor().to_int() else panic("a coordinate is finite") }

pub fn center(cell: Cell) -> Point { point(F64(cell.across()) / 2.0, F64(cell.row) * row_height) }

// The cell that holds the point, or none if it's off the chart.
pub fn cell_at(at: Point) -> Cell? {
  (column, row) = (floor(at.x), floor(at.y / row_height))
  near = [(0, 0), (0, 1), (1, 0), (1, 1)].filter_map(((x, y)) => Cell.at(column + x, row + y))
  nearest = try near.min_by(cell => (center(cell) - at).length_squared())
  if (center(nearest) - at).length() <= corner_distance { nearest } else { none }
}

pub fn middle(cells: [Cell]) -> Point {
  require cells.size > 0

  var total = point(0.0, 0.0)
  for cell in cells { total += center(cell) }
  total * (1.0 / F64(cells.size))
}

// The step from a cell's center to its neighbor's.
pub fn step(heading: Heading) -> Point {
  point(F64(heading.across) / 2.0, F64(heading.down) * row_height)
}

pub fn direction(radians: F64) -> Point { point(radians.cos(), radians.sin()) }

pub fn any_direction(edit rng: Rng) -> Point { direction(rng.float() * tau) }

// A smooth random function of position.
pub type Noise { origin: Point }

pub fn Noise.new(edit rng: Rng) -> Noise {
  Noise { origin: point(rng.float(), rng.float()) * 500.0 }
}

// Returns a number from -1 to 1, with bumps about `wavelength` apart.
pub fn Noise.at(self, at: Point, wavelength: F64) -> F64 {
  2.0 * F64(shading.noise((@origin + at * (1.0 / wavelength)).to_f32())) - 1.0
}

test "a step leads to the neighbor's center" (cell: Cell, heading: Heading) {
  if cell.neighbor(heading) is some(next) {
    expect (center(cell) + step(heading) - center(next)).length() < 1e-9
    expect (direction(F64(heading.degrees).to_radians()) - step(heading)).length() < 1e-9
  }
}

test "a point belongs to the cell whose side it hasn't crossed" (cell: Cell, heading: Heading) {
  expect cell_at(center(cell) + step(heading) * 0.49) == cell
  if cell.neighbor(heading) is some(next) {
    expect cell_at(center(cell) + step(heading) * 0.51) == next
  }
}
