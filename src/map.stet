// Draws the chart, in the page's units, with its top left corner at the origin.
import markup
import random { Rng }
import ./chart { Chart, Mark }
import ./coast { Coast }
import ./edition { Edition }
import ./engraving
import ./footprint
import ./halftone { Screen }
import ./hex { Cell }
import ./labels { Labels }
import ./plane { Point, point }
import ./rose
import ./scale { height, locate, project, width }
import ./svg
import ./track

pub const border_width = 16.0

// All that chance decides in the drawing of an edition's sea. `rose` is the compass rose's center.
pub data Survey { coast: Coast, land: engraving.Land, plumes: Html, rose: Cell? }

pub fn Survey.new(issue: Edition, edit rng: Rng) -> Survey {
  chart = issue.puzzle.setup.chart
  coast = Coast(chart, edit rng)
  land = engraving.draw(chart, coast, edit rng)
  plumes = Screen.expose(issue.puzzle.trials, coast, edit rng).draw()
  Survey { coast, land, plumes, rose: rose.site(issue, coast) }
}

// What the solution adds. What's at sea goes under the nut and the land, so it can't stray ashore.
pub data Overlay { at_sea: Html = "", on_top: Html = "" }

pub fn draw(issue: Edition, survey: Survey, labels: Labels, overlay: Overlay = Overlay {}) -> Html {
  (chart, land) = (issue.puzzle.setup.chart, survey.land)
  shown = hex.all_cells().filter(cell => {
    not (survey.rose is some(center) and rose.covers(center, cell))
  })

  compass: Html = survey.rose.map(center => rose.draw(center)) else ""
  """
    <clipPath id='frame'><rect width='{width}' height='{svg.number(height)}'/></clipPath>
    <g clip-path='url(#frame)'>
    <rect width='{width}' height='{svg.number(height)}' fill='{svg.sea}'/>
    {land.shallows}{survey.plumes}{mesh()}{clearings(chart, shown)}{labels.clearings}
    {track.draw(issue.puzzle)}{overlay.at_sea}{track.nut(issue.puzzle)}<g id='ground'>{land.ground}</g></g>
    {overlay.on_top}{track.emblems(issue.puzzle)}{labels.ink}<g id='marks'>
    {marks(chart, shown)}</g>
    {compass}{border()}
    """
}

// The hexagons' sides. Each cell draws three, and its neighbors draw the rest.
fn mesh() -> Html {
  var sides = ""
  for row in -1..=hex.rows {
    for column in -1..=hex.columns {
      center = point(F64(column) + F64(row.floor_mod(2)) / 2.0, F64(row) * plane.row_height)
      corners = [-30.0, 30.0, 90.0, 150.0].map(degrees => {
        project(center + plane.direction(F64.to_radians(degrees)) * plane.corner_distance)
      })

      sides.add(svg.lines(corners))
    }
  }

  // They're printed over the plumes. The pale margin shows in a dark one, and the line in a thin
  // one.
  """
    <defs><path id='mesh' d='{sides}' fill='none'/></defs>
    <use href='#mesh' stroke='{svg.sea}' stroke-width='2.4'/><use href='#mesh' stroke='{svg.mesh}' stroke-width='0.8'/>

    """
}

// Wipes the halftone from around each mark on the water, so that it can be read in a dark plume.
fn clearings(chart: Chart, cells: [Cell]) -> List<Html> {
  cells.filter_map(cell => clearing(chart, cell))
}

fn clearing(chart: Chart, cell: Cell) -> Html? {
  match chart.at(cell) {
    :current(heading) => svg.symbol(:clearing, locate(cell), heading.degrees)
    :eye => svg.disc(locate(cell), footprint.eye_radius, svg.sea)
    :reef | :cliff | :sand | :crabs => none
  }
}

// These are drawn over the plumes, the track and the labels, which would otherwise hide some from
// the reader.
fn marks(chart: Chart, cells: [Cell]) -> List<Html> {
  cells.filter_map(cell => mark(chart.at(cell), locate(cell)))
}

pub fn mark(which: Mark, at: Point, size: F64 = 1.0) -> Html? {
  match which {
    :current(heading) => svg.symbol(:current, at, heading.degrees, size)
    :eye => svg.symbol(:eye, at, scale: size)
    :reef => svg.symbol(:reef, at, scale: size)
    :sand => svg.symbol(:sand, at, scale: size)
    :crabs => svg.symbol(:crabs, at, scale: size)
    :cliff => none
  }
}

// The frame, with a letter for each row and a number for each column.
fn border() -> Html {
  var labels = List<Html>()
  for row in 0..hex.rows {
    y = svg.number(locate(Cell { column: 0, row }).y + 3.5)
    for x in [-8.0, width + 8.0] {
      labels.push("<text x='{x}' y='{y}'>{hex.row_letter(row)}</text>\n")
    }
  }

  for column in 0..hex.columns {
    for (row, y) in [(hex.Row(0), -4.5), (hex.Row(hex.rows - 1), height + 11.5)] {
      x = locate(Cell { column, row }).x
      labels.push("<text x='{x}' y='{svg.number(y)}'>{column + 1}</text>\n")
    }
  }

  """
    <g fill='none' stroke='{svg.black}' stroke-linejoin='miter'>
    <rect width='{width}' height='{svg.number(height)}'/>
    <rect x='{-border_width}' y='{-border_width}' width='{width + 2.0 * border_width}' height='{svg.number(height + 2.0 * border_width)}' stroke-width='2'/>
    </g>
    <g id='references' font-size='10' text-anchor='middle'>
    {labels}</g>

    """
}

// Why the border's two sets of numbers don't line up, and which to use.
pub fn note_on_rows() -> Text {
  "The rows are staggered: {every_other_row(0)} go by the top numbers, and {every_other_row(1)} by the bottom ones."
}

fn every_other_row(first: hex.Row) -> Text {
  var letters = List<Text>()
  for row in first..hex.rows by 2 { letters.push(hex.row_letter(row)) }
  "{letters[..letters.size - 1].join(", ")} and {letters[letters.size - 1]}"
}

test "each cell but a cliff gets one mark, and an arrow points at the next cell" {
  var chart = hex.Grid.filled(chart.Mark.cliff)
  chart.at(Cell { column: 1, row: 1 }) = :current(:south_west)
  chart.at(Cell { column: 0, row: 0 }) = :sand
  expect Html.join(marks(chart, hex.all_cells())).text() == """
    <use href='#sand' transform='translate(17 17)'/>
    <use href='#current' transform='translate(68 46.4) rotate(120)'/>

    """
}
