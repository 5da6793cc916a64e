// Turns the land's hexagons into a ragged coastline. However ragged, it encloses the center of
// every land cell, and keeps clear of the line between any two neighboring cells of sea.
import random { Rng }
import ./chart { Chart }
import ./hex { Cell }
import ./plane { Noise, Point }

const samples_per_cell = 11

pub type Coast {
  chart: Chart,
  noise: Noise,
  pub readonly outlines: List<List<Point>> = [],  // The shores, as they're drawn.
}

pub fn Coast.new(chart: Chart, edit rng: Rng) -> Coast {
  var coast = Coast { chart, noise: Noise(edit rng) }
  coast.outlines = coast.trace_outlines()
  coast
}

// Land is above 0. The noise moves the shore by less than a third of a cell from halfway.
pub fn Coast.elevation(self, at: Point) -> F64 {
  share = @land_share(at)
  if share == 0.0 { return -0.5 }
  bumps = 1.7 * @noise.at(at, 1.1) + 0.9 * @noise.at(at, 0.43) + 0.5 * @noise.at(at, 0.19)
  share - 0.53 + 0.26 * bumps / (1.0 + bumps * bumps).sqrt()
}

pub fn Coast.is_land(self, at: Point) -> Bool { @elevation(at) > 0.0 }

// Blends the three cells whose centers surround the point, counting land as 1 and sea as 0.
fn Coast.land_share(self, at: Point) -> F64 {
  down = at.y / plane.row_height
  along = at.x - down / 2.0
  (row, step) = (plane.floor(down), plane.floor(along))
  (v, u) = (down - F64(row), along - F64(step))
  (east, south) = (@land_at(step + 1, row), @land_at(step, row + 1))
  if u + v < 1.0 {
    u * east + v * south + (1.0 - u - v) * @land_at(step, row)
  } else {
    (1.0 - v) * east + (1.0 - u) * south + (u + v - 1.0) * @land_at(step + 1, row + 1)
  }
}

// `step` counts cells to the east of the line that runs south-east from the origin.
fn Coast.land_at(self, step: Int, row: Int) -> F64 {
  cell = Cell.at(step + row.floor_div(2), row) else return 0.0
  if @chart.at(cell).is_land() { 1.0 } else { 0.0 }
}

type Sample = (Int, Int)

// The shore passes between these two neighboring samples.
type Crossing { land: Sample, sea: Sample }

fn square(x: Int, y: Int) -> [Sample; 4] { [(x, y), (x + 1, y), (x + 1, y + 1), (x, y + 1)] }

fn position(sample: Sample) -> Point {
  plane.point(F64(sample.0), F64(sample.1)) * (1.0 / F64(samples_per_cell))
}

// Whether the point is outside the traced outlines, which cut off any creek that's narrower than
// the samples are apart.
pub fn Coast.is_offshore(self, at: Point) -> Bool {
  in_samples = at * F64(samples_per_cell)
  square(plane.floor(in_samples.x), plane.floor(in_samples.y))
    .all(corner => not @is_land(position(corner)))
}

// Where the way from one point to another first meets an outline.
pub fn Coast.first_crossing(self, from: Point, to: Point) -> Point? {
  way = to - from
  var parts = List<F64>()
  for outline in @outlines {
    for i, a in outline {
      b = outline[(i + 1) % outline.size]
      if (way.cross(a - from) > 0.0) == (way.cross(b - from) > 0.0) { continue }
      part = (a - from).cross(b - a) / way.cross(b - a)
      if 0.0 <= part <= 1.0 { parts.push(part) }
    }
  }

  from.mix(to, try parts.min_by(part => part))
}

// Traces each shore by marching squares, clockwise around the land.
fn Coast.trace_outlines(self) -> List<List<Point>> {
  var following = @link_crossings(), outlines = List<List<Point>>()
  for first in following.keys() {
    var outline = List<Point>(), crossing = first
    while following.swap_remove(crossing) is some(next) {
      (land, sea) = (position(crossing.land), position(crossing.sea))
      outline.push(land.mix(sea, @elevation(land) / (@elevation(land) - @elevation(sea))))
      crossing = next
    }

    if not outline.is_empty() { outlines.push(outline) }
  }

  outlines
}

// For each place where the shore enters a square of samples, finds where it leaves.
fn Coast.link_crossings(self) -> Map<Crossing, Crossing> {
  var following = Map<Crossing, Crossing>()
  for y in 0..hex.rows * samples_per_cell {
    for x in 0..hex.columns * samples_per_cell {
      if @land_share(position((x, y))) == 0.0 { continue }  // No shore comes this far out.
      corners = square(x, y)
      is_land = corners.map(corner => @is_land(position(corner)))
      for entry in 0..4 {
        if not is_land[entry] or is_land[(entry + 1) % 4] { continue }
        var exit = (entry + 1) % 4
        while not is_land[(exit + 1) % 4] { exit = (exit + 1) % 4 }
        following[Crossing { land: corners[entry], sea: corners[(entry + 1) % 4] }] = Crossing {
          land: corners[(exit + 1) % 4],
          sea: corners[exit],
        }
      }
    }
  }

  following
}
