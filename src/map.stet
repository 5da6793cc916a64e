// Draws the chart, in the page's units, with its top left corner at the origin.
import markup
import random { Rng }
import ./coast { Coast }
import ./hex { Cell }
import ./plane { Point, point }
import ./puzzle { Puzzle }
import ./svg

pub const cell_width = 34.0
pub const width = cell_width * (F64(hex.columns) + 0.5)
pub const height = cell_width * (F64(hex.rows - 1) * plane.row_height + 1.0)

pub fn project(at: Point) -> Point { (at + point(0.5, 0.5)) * cell_width }

pub fn draw(story: Puzzle, edit rng: Rng) -> Html {
  coast = Coast(story.setup.chart, edit rng)
  shores = coast.outlines().map(outline => svg.lines(outline.map(at => project(at))) + "Z")
  "<path d='{shores.join("")}' fill='#e2d3a9' stroke='{svg.black}'/>\n"
}
