// Draws the answer on the solution's chart, from press time to the end of the voyage.
import markup
import ./coast { Coast }
import ./drift { Voyage }
import ./footprint
import ./hex { Cell, Heading }
import ./map { Overlay }
import ./plane { Point, point }
import ./scale { locate }
import ./svg

pub const band_width = 11.0

// Any nearer to a beach's center, the diamond would be under its mark.
const beach_berth = footprint.palm_radius + 2.5
const border_berth = 3.5  // This keeps the diamond off the border's letters and numbers.

// Where a hop toward this land meets the drawn shore.
pub fn landfall(coast: Coast, from: Point, land: Point) -> Point {
  shore = coast.first_crossing(scale.unproject(from), scale.unproject(land))
  scale.project(shore else panic("a shore lies between the sea and the land"))
}

// Where a hop off the chart meets the frame.
fn brink(from: Cell, heading: Heading) -> Point {
  var last = locate(from)
  for step in 1..=200 {
    at = locate(from) + plane.step(heading) * (scale.cell_width * F64(step) / 200.0)
    if not (0.0 <= at.x <= scale.width and 0.0 <= at.y <= scale.height) { break }
    last = at
  }

  last
}

// The line's tip, and where its diamond is. That's large and hollow if it has to hold a hexagon's
// mark.
pub data Finish { tip: Point, at: Point, is_around_mark: Bool = false }

pub fn Finish.radius(self) -> F64 {
  if @is_around_mark { footprint.large_diamond_radius } else { footprint.small_diamond_radius }
}

pub fn finish(answer: Voyage, coast: Coast) -> Finish {
  last = answer.position()
  match answer.ending {
    :sprouted(beach) | :eaten(beach) => {
      tip = landfall(coast, locate(last), locate(beach))
      back = max((tip - locate(beach)).length(), beach_berth)
      Finish { tip, at: locate(beach).mix(locate(last), back / scale.cell_width) }
    }
    :lost(heading) => {
      tip = brink(last, heading)
      Finish { tip, at: tip - plane.step(heading) * border_berth }
    }
    :wrecked(reef) => Finish { tip: locate(reef), at: locate(reef), is_around_mark: true }
    :adrift => Finish { tip: locate(last), at: locate(last), is_around_mark: true }
  }
}

// Where each wasted hop met its cliff.
pub fn bumps(answer: Voyage, coast: Coast) -> List<Point> {
  answer.rebuffs.map(miss => landfall(coast, locate(miss.from), locate(miss.cliff)))
}

// If the nut spends a night where it was at press time, the ring has to go around its picture.
pub fn ring_radius(answer: Voyage, night: Cell) -> F64 {
  if night == answer.path[0] { footprint.nut_radius + 3.5 } else { footprint.ring_radius }
}

pub fn ring(at: Point, radius: F64) -> Html {
  "{svg.disc(at, radius + 0.9, svg.violet)}{svg.disc(at, radius - 0.9, svg.pale_violet)}"
}

fn corners(at: Point, reach: F64) -> List<Point> {
  [point(reach, 0.0), point(0.0, reach), point(-reach, 0.0), point(0.0, -reach)].map(
    out => at + out
  )
}

fn diamond(at: Point, reach: F64, fill: Str, edge: Str) -> Html {
  "<path class='finish' d='{svg.lines(corners(at, reach))}Z' fill='{fill}' stroke='{edge}' stroke-width='{svg.number(reach / 8.0)}'/>\n"
}

// Like the track, it's pale enough for the marks to be read on it. That shows in a dark plume, and
// its dark edges show on the open sea.
pub fn draw(answer: Voyage, coast: Coast) -> Overlay {
  end = finish(answer, coast)
  line = svg.lines(answer.path.map(cell => locate(cell)) + [end.tip])
  var band: List<Html> = [
    svg.polygon(corners(end.at, end.radius() + 5.0), svg.paper),  // A clearing for the diamond.
    svg.stroke(line, svg.violet, band_width),
    svg.stroke(line, svg.pale_violet, band_width - 2.6),
  ]

  var signs = List<Html>()
  for i, bump in bumps(answer, coast) {
    band.push(svg.stroke(svg.lines([locate(answer.rebuffs[i].from), bump]), svg.pale_violet, 5.0))
    signs.push(svg.symbol(:bump, bump))
  }

  for night in answer.nights { band.push(ring(locate(night), ring_radius(answer, night))) }
  (fill, edge) = if end.is_around_mark { ("none", svg.violet) } else { (svg.violet, svg.paper) }
  signs.push(diamond(end.at, end.radius(), fill, edge))
  Overlay { at_sea: "<g id='answer'>\n{band}</g>\n", on_top: "<g id='signs'>\n{signs}</g>\n" }
}
