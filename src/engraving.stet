// Draws the land: its cliffs, beaches and hills, and the reefs around it.
import markup
import random { Rng }
import ./chart { Chart }
import ./coast { Coast }
import ./hex
import ./plane { Point, point }
import ./scale { locate, project }
import ./svg

// Far enough to color a beach cell's whole shore, and no other cell's.
const beach_radius = 0.74 * scale.cell_width

pub data Land { shallows: Html, ground: Html }

pub fn draw(chart: Chart, coast: Coast, edit rng: Rng) -> Land {
  outlines = coast.outlines
  shore = outlines.map(outline => svg.lines(outline.map(at => project(at))) + "Z").join("")
  cliffs = outlines.map(outline => hachures(chart, outline, edit rng)).join("")
  Land {
    // Wide strokes, each hiding the middle of the last, leave ripples around the shore.
    shallows: """
      <defs><path id='shore' d='{shore}'/><clipPath id='land'><use href='#shore'/></clipPath></defs>
      <g fill='none'>
      <use href='#shore' stroke='#b4c5bf' stroke-width='17'/><use href='#shore' stroke='{svg.sea}' stroke-width='15.6'/>
      <use href='#shore' stroke='#8ba6a7' stroke-width='8'/><use href='#shore' stroke='{svg.sea}' stroke-width='6.5'/>
      </g>

      """,
    ground: """
      {reefs(chart, edit rng)}<use href='#shore' fill='{svg.land}'/>
      <g clip-path='url(#land)'>
      {svg.stroke(cliffs, "#3d3222", 1.0)}{beaches(chart, edit rng)}{hills(chart, edit rng)}</g>
      <use href='#shore' fill='none' stroke='{svg.black}' stroke-width='1.5'/>

      """,
  }
}

// Short strokes that run inland from the shore, and are longest on the side away from the light.
fn hachures(chart: Chart, outline: [Point], edit rng: Rng) -> Text {
  var strokes = ""
  for i, at in outline {
    if plane.cell_at(at) is some(cell) and chart.at(cell) is :sand | :crabs { continue }
    along = outline[(i + 2) % outline.size] - outline[(i - 2).floor_mod(outline.size)]
    inland = along.normalize_or_zero().perpendicular()
    length = 4.5 + 2.5 * rng.float() - 1.5 * (inland.x + inland.y)
    strokes.add(svg.lines([project(at), project(at) + inland * length]))
  }

  strokes
}

fn beaches(chart: Chart, edit rng: Rng) -> List<Html> {
  var patches = List<Html>(), grains = ""
  for cell in hex.all_cells() {
    if chart.at(cell) is not (:sand | :crabs) { continue }
    color = if chart.at(cell) is :sand { svg.yellow } else { svg.shingle }
    patches.push(svg.disc(locate(cell), beach_radius, color))
    for _ in 0..50 {
      grain = locate(cell) + plane.any_direction(edit rng) * (beach_radius * rng.float().sqrt())
      grains.add("M{svg.pair(grain)}h0")
    }
  }

  patches.push(svg.stroke(grains, "#7a6230", 1.0))
  patches
}

// Each reef is a heap of discs. Their fills hide all of the dotted outlines but the outermost.
fn reefs(chart: Chart, edit rng: Rng) -> Html {
  var discs = List<Html>()
  for cell in hex.all_cells() {
    if chart.at(cell) is not :reef { continue }
    discs.push(svg.disc(locate(cell), 12.0, svg.coral))
    for side in 0..9 {
      lump = plane.direction(0.7 * F64(side)) * (7.0 + 5.0 * rng.float())
      discs.push(svg.disc(locate(cell) + lump, 6.5, svg.coral))
    }
  }

  "<g stroke='{svg.black}' stroke-width='3' stroke-dasharray='0 4'>{discs}</g>{discs}"
}

// Hills are only scenery. They're drawn from the north, so that the nearer ones stand in front.
fn hills(chart: Chart, edit rng: Rng) -> List<Html> {
  var drawn = List<Html>()
  for cell in hex.all_cells() {
    around = cell.neighbors().count(next => chart.at(next) is :cliff)
    if chart.at(cell) is not :cliff or around < 3 { continue }
    wobble = plane.any_direction(edit rng) * F64(around - 2)
    size = 0.2 * F64(around) - 0.1 + 0.3 * rng.float()
    if around == 6 {
      drawn.push(svg.symbol(:hill, locate(cell) + point(14.0, -9.0), scale: 0.9))
    }

    drawn.push(svg.symbol(:hill, locate(cell) + wobble, scale: size))
  }

  drawn
}
