// Makes up the front page.
import markup
import random
import ./map
import ./plane { point }
import ./setter
import ./svg

const width = 1200
const height = 1697  // The shape of an A4 sheet.

pub fn print(number: u64) -> Text {
  var rng = random.new(number)
  story = setter.set_puzzle(edit rng)
  chart = svg.moved(point(47.5, 340.0), map.draw(story, edit rng))
  page: Html = """
    <svg xmlns='http://www.w3.org/2000/svg' viewBox='0 0 {width} {height}' stroke-linecap='round' stroke-linejoin='round'>
    <defs>
    {svg.symbols}</defs>
    <rect width='{width}' height='{height}' fill='{svg.paper}'/>
    {chart}</svg>

    """
  page.xml()
}
