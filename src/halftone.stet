// The forecast as a screen of dots, each of which counts the simulated nuts that drifted through
// it.
import markup
import random { Rng }
import ./coast { Coast }
import ./drift { Voyage }
import ./forecast { Trial }
import ./plane { Point, point }
import ./scale
import ./svg

// The screen is at 45 degrees, as a newspaper's is: odd rows sit half a dot to the right.
const pitch = 7.0
const columns = plane.floor(scale.width / pitch) + 1
const rows = plane.floor(2.0 * scale.height / pitch) + 1
const samples_per_hop = 12
const greatest_wander = 0.8  // in cells

// A dot's width in tenths of a unit, at which the darkest dots just run together.
const widest_dot = 58
const half_inked = 190  // The count at which a dot has half of the greatest area.

// Ink grows with the count, but ever more slowly, so that a thin plume shows beside a thick one.
pub fn dot_width(nuts: Size) -> Int {
  claim (result == 0) == (nuts == 0)

  (widest_dot * widest_dot * nuts / (nuts + half_inked)).isqrt()
}

pub proof fn more_nuts_never_shrink_a_dot(fewer: Size, more: Size) {
  require fewer <= more
  claim dot_width(fewer) <= dot_width(more)
}

// `last_nut` is the number of the latest nut that it counted. They're numbered from 1.
type Dot { is_wet: Bool, nuts: Size = 0, last_nut: Size = 0 }

pub type Screen { dots: List<Dot>, nuts: Size = 0 }
  // Only a dot on the water counts any nuts, and none counts more than there have been.
  claim every dot in @dots { dot.is_wet or dot.nuts == 0 }
  claim every dot in @dots { dot.nuts <= dot.last_nut <= @nuts }

// In the page's units.
fn dot_center(index: Int) -> Point {
  (row, column) = (index / columns, index % columns)
  point(F64(column) + F64(row % 2) / 2.0, F64(row) / 2.0) * pitch
}

fn dot_under(at: Point) -> Int? {
  on_page = scale.project(at) * (1.0 / pitch)
  (u, v) = (plane.floor(on_page.x + on_page.y + 0.5), plane.floor(on_page.y - on_page.x + 0.5))
  (row, column) = (u + v, (u - v).floor_div(2))
  if 0 <= row < rows and 0 <= column < columns { row * columns + column } else { none }
}

pub fn Screen.expose(trials: [Trial], coast: Coast, edit rng: Rng) -> Screen {
  claim result.nuts == trials.size

  var screen = Screen {
    dots: List.filled_by(rows * columns, index => {
      Dot { is_wet: coast.is_offshore(scale.unproject(dot_center(index))) }
    }),
  }

  for trial in trials {
    screen.count_nut(screen.wake(course(trial.voyage), edit rng))
  }

  screen
}

// The centers of the cells that a nut floated in, and then the shore or the edge that it came to.
pub fn course(voyage: Voyage) -> List<Point> {
  last = plane.center(voyage.position())
  end = match voyage.ending {
    :sprouted(cell) | :eaten(cell) | :wrecked(cell) => last.mix(plane.center(cell), 0.6)
    :lost(heading) => last + plane.step(heading)
    :adrift => last
  }

  voyage.path.map(cell => plane.center(cell)) + [end]
}

// The dots that one nut drifts through, with repeats. Nuts don't pass through a cell's exact
// center. Each wanders a little way from its course, which turns the hexagons into smoke.
fn Screen.wake(self, points: [Point], edit rng: Rng) -> List<Int> {
  claim every index in result { @is_wet(index) }

  var wake = List<Int>(), here = gust(edit rng) * 0.15
  for hop in 1..points.size {
    var after = here * 0.85 + gust(edit rng) * 0.17
    if after.length() > greatest_wander { after = after * (greatest_wander / after.length()) }
    for sample in 0..samples_per_hop {
      part = F64(sample) / F64(samples_per_hop)
      on_course = points[hop - 1].mix(points[hop], part)
      wander = rounded(points, hop, part) - on_course + here.mix(after, part)
      if @dot_reached(on_course, wander) is some(index) { wake.push(index) }
    }

    here = after
  }

  wake
}

fn gust(edit rng: Rng) -> Point { point(rng.normal(), rng.normal()) }

// A point on the B-spline through the course, `part` of the way along one hop.
fn rounded(points: [Point], hop: Int, part: F64) -> Point {
  (before, after) = (points[max(hop - 2, 0)], points[min(hop + 1, points.size - 1)])
  (rest, from, to) = (1.0 - part, points[hop - 1], points[hop])
  from.mix(to, part)
    + (before - from * 2.0 + to) * (rest * rest * rest / 6.0)
    + (after - to * 2.0 + from) * (part * part * part / 6.0)
}

// A nut wanders from its course only as far as the first land, so it hugs the coast and can't turn
// up on the far side.
fn Screen.dot_reached(self, on_course: Point, wander: Point) -> Int? {
  claim if result is some(index) { @is_wet(index) }

  var reached: Int? = none
  for share in [0.0, 0.2, 0.4, 0.6, 0.8, 1.0] {
    index = dot_under(on_course + wander * share) else return none
    if not @dots[index].is_wet { break }
    reached = index
  }

  reached
}

spec fn Screen.is_wet(self, index: Int) -> Bool { 0 <= index < @dots.size and @dots[index].is_wet }

fn Screen.count_nut(edit self, wake: [Int]) {
  proved require every index in wake { @is_wet(index) }
  claim @nuts == old @nuts + 1 and @dots.size == old @dots.size

  // Each dot of the wake gains just one nut, however often it's passed, and no other gains any.
  claim every i, dot in @dots {
    dot.nuts == (old @dots)[i].nuts + if wake.has(i) { 1 } else { 0 }
  }

  @nuts += 1
  for done, index in wake {
    invariant every i, dot in @dots {
      dot
        == if wake[..done].has(i) {
          Dot { is_wet: true, nuts: (old @dots)[i].nuts + 1, last_nut: @nuts }
        } else {
          (old @dots)[i]
        }
    }

    edit dot = @dots[index]
    if dot.last_nut != @nuts { dot.nuts += 1 }
    dot.last_nut = @nuts
  }
}

// Each size of dot is one path of round-ended strokes with no length, which keeps the file small.
pub fn Screen.draw(self) -> Html {
  var paths: List<Text> = List.filled(widest_dot + 1, "")
  for index, dot in @dots {
    if dot.nuts > 0 {
      paths[dot_width(dot.nuts)].add("M{svg.pair(dot_center(index))}h0")
    }
  }

  var inked = List<Html>()
  for width, path in paths {
    if not path.is_empty() { inked.push(svg.stroke(path, svg.black, F64(width) / 10.0)) }
  }

  "<g id='halftone'>\n{inked}</g>\n"
}
