// Makes up the front page.
import markup
import random
import ./map
import ./plane { point }
import ./edition { Edition }
import ./typeset
import ./svg

const width = 1200
const height = 1697  // The shape of an A4 sheet.

pub fn print(number: u64) -> Text {
  var rng = random.new(number)
  issue = Edition(number, edit rng)
  chart = svg.moved(point(47.5, 340.0), map.draw(issue, edit rng))
  page: Html = """
    <svg xmlns='http://www.w3.org/2000/svg' viewBox='0 0 {width} {height}' font-family='{typeset.font_family}' stroke-linecap='round' stroke-linejoin='round'>
    <defs>
    {svg.symbols}</defs>
    <rect width='{width}' height='{height}' fill='{svg.paper}'/>
    {chart}</svg>

    """
  page.xml()
}
