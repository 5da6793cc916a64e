// Makes up the front page.
import markup
import random
import ./aids
import ./edition { Edition }
import ./map
import ./masthead
import ./plane { point }
import ./scale
import ./stop_press
import ./svg
import ./typeset

const width = 1200.0
const height = 1697.0  // The shape of an A4 sheet.
const measure = scale.width + 2.0 * map.border_width
const margin = (width - measure) / 2.0
const map_top = 298.0
const columns_top = 1142.0
const column_depth = height - margin - columns_top
const gutter = 18.0
const column_width = (measure - 4.0 * gutter) / 5.0

pub fn print(number: u64) -> Text {
  var rng = random.new(number)
  issue = Edition(number, edit rng)
  chart = map.draw(issue, edit rng)
  parts = [
    svg.moved(point(margin, margin), masthead.draw(issue, measure, edit rng)),
    svg.moved(point(margin + map.border_width, map_top + map.border_width), chart),
    column(2, typeset.fit(column_depth, size => aids.instructions(issue, column_width, size))),
    column(3, typeset.fit(column_depth, size => aids.weather(issue, column_width, size))),
    column(4, stop_press.draw(issue, column_width, column_depth, edit rng)),
  ]

  page: Html = """
    <svg xmlns='http://www.w3.org/2000/svg' viewBox='0 0 {width} {height}' font-family='{typeset.font_family}' stroke-linecap='round' stroke-linejoin='round'>
    <title>Coconut Still at Sea, No. {number}</title>
    <defs>
    {svg.symbols}</defs>
    <rect width='{width}' height='{height}' fill='{svg.paper}'/>
    {parts}</svg>

    """
  page.xml()
}

fn column_left(index: Int) -> F64 { margin + F64(index) * (column_width + gutter) }

// One of the five columns under the map, with a rule on its left unless it's the first.
fn column(index: Int, content: typeset.Column) -> Html {
  corner = point(column_left(index), columns_top)
  rule = "M{svg.pair(corner - point(gutter / 2.0, 0.0))}v{column_depth}"
  if index == 0 {
    content.placed(corner)
  } else {
    "{svg.stroke(rule, svg.black, 0.7)}{content.placed(corner)}"
  }
}
