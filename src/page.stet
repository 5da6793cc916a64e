// Makes up the front page.
import markup
import random { Rng }
import ./advertisements { Advertisement }
import ./aids
import ./edition { Edition }
import ./map
import ./masthead
import ./plane { point }
import ./reporter
import ./scale
import ./stop_press
import ./svg
import ./typeset { Column, Style }

const width = 1200.0
const height = 1697.0  // The shape of an A4 sheet.
const measure = scale.width + 2.0 * map.border_width
const margin = (width - measure) / 2.0
const map_top = 298.0
const columns_top = 1159.0
const column_depth = height - margin - columns_top
const gutter = 18.0
const column_width = (measure - 4.0 * gutter) / 5.0
const deck_style = Style { size: 28.0, face: :bold_italic }
const caption_style = Style { size: 15.5, face: :italic }

// It can't read a clock, a file or the system's random numbers, so the number decides the page.
pub fn print(number: u64) -> Text uses nothing {
  var rng = random.new(number)
  issue = Edition(number, edit rng)
  make_up(issue, edit rng)
}

fn make_up(issue: Edition, edit rng: Rng) -> Text {
  chart = map.draw(issue, edit rng)
  (lead, analysis) = (reporter.lead(issue, edit rng), reporter.analysis(issue, edit rng))
  var answer = stop_press.draw(issue, column_width, column_depth, edit rng)
  var forecast = typeset.fit(column_depth, size => {
    var text = analysis.set(column_width, size)
    reporter.add_odds(edit text, issue.puzzle.trials, size)
    text
  })

  sold = rng.sample(Advertisement.all, 6)
  advertisements.fill(edit forecast, column_depth, sold[..3])
  advertisements.fill(edit answer, column_depth, sold[3..])
  parts = [
    svg.moved(point(margin, margin), masthead.draw(issue, measure, edit rng)),
    deck_style.centered(
      reporter.deck(issue, edit rng),
      point(width / 2.0, map_top - 17.0),
      measure,
    ),
    svg.moved(point(margin + map.border_width, map_top + map.border_width), chart),
    caption_style.centered(
      reporter.caption(issue),
      point(width / 2.0, columns_top - 38.0),
      measure,
    ),
    caption_style.centered(map.note_on_rows(), point(width / 2.0, columns_top - 20.0), measure),
    svg.stroke("M{margin} {columns_top - 11.0}h{measure}", svg.black, 2.0),
    column(0, size => lead.set(column_width, size)),
    place(1, forecast),
    column(2, size => aids.instructions(issue, column_width, size)),
    column(3, size => aids.weather(issue, column_width, size)),
    place(4, answer),
  ]

  page: Html = """
    <svg xmlns='http://www.w3.org/2000/svg' viewBox='0 0 {width} {height}' font-family='{typeset.font_family}' stroke-linecap='round' stroke-linejoin='round'>
    <title>Coconut Still at Sea, No. {issue.number}</title>
    <defs>
    {svg.symbols}</defs>
    <rect width='{width}' height='{height}' fill='{svg.paper}'/>
    {parts}</svg>

    """
  page.xml()
}

fn column_left(index: Int) -> F64 { margin + F64(index) * (column_width + gutter) }

fn column(index: Int, set: fn(F64) -> Column) -> Html {
  place(index, typeset.fit(column_depth, set))
}

// One of the five columns under the map, with a rule on its left unless it's the first.
fn place(index: Int, content: Column) -> Html {
  corner = point(column_left(index), columns_top)
  rule = "M{svg.pair(corner - point(gutter / 2.0, 0.0))}v{column_depth}"
  if index == 0 {
    content.placed(corner)
  } else {
    "{svg.stroke(rule, svg.black, 0.7)}{content.placed(corner)}"
  }
}
