// Makes up the front page.
import markup
import ./advertisements
import ./aids
import ./contents { Contents }
import ./lettering
import ./map
import ./masthead { Dateline }
import ./plane { point }
import ./reporter
import ./scale
import ./stop_press
import ./svg
import ./typeset { Column, Style }

const width = 1200.0
pub const height = 1697.0  // The shape of an A4 sheet.
pub const measure = scale.width + 2.0 * map.border_width
pub const margin = (width - measure) / 2.0
const map_top = 298.0
const columns_top = 1159.0
const column_depth = height - margin - columns_top
const gutter = 18.0
const column_width = (measure - 4.0 * gutter) / 5.0
const deck_style = Style { size: 28.0, face: :bold_italic }
pub const caption_style = Style { size: 15.5, face: :italic }

pub fn print(number: u64) -> Text uses nothing { make_up(Contents(number)) }

pub fn make_up(contents: Contents) -> Text {
  (issue, survey) = (contents.issue, contents.survey)
  dateline = Dateline {
    number: issue.number,
    date: issue.today,
    notice: "{issue.days_left()} DAYS LEFT",
    small_print: "Coconut still at sea. Can you say how it ends?",
  }

  chart = map.draw(issue, survey, lettering.lay_out(issue, survey))
  parts = [
    svg.moved(point(margin, margin), masthead.draw(contents.nameplate, dateline, measure)),
    banner("COCONUT MISSES LAND BY YARDS", 104.0, baseline: 209.0),
    deck_style.centered(contents.deck, point(width / 2.0, map_top - 17.0), measure),
    svg.moved(point(margin + map.border_width, map_top + map.border_width), chart),
    caption_style.centered(
      reporter.caption(issue),
      point(width / 2.0, columns_top - 38.0),
      measure,
    ),
    caption_style.centered(map.note_on_rows(), point(width / 2.0, columns_top - 20.0), measure),
    svg.stroke("M{margin} {columns_top - 11.0}h{measure}", svg.black, 2.0),
    columns(contents),
  ]

  sheet("Coconut Still at Sea, No. {issue.number}", parts)
}

// `baseline` is measured from the top of the masthead.
pub fn banner(words: Str, size: F64, baseline: F64) -> Html {
  line = Style { size, face: :bold }.centered(words, point(measure / 2.0, baseline), measure)
  svg.moved(point(margin, margin), line)
}

pub fn sheet(title: Str, parts: [Html]) -> Text {
  page: Html = """
    <svg xmlns='http://www.w3.org/2000/svg' viewBox='0 0 {width} {height}' font-family='{typeset.font_family}' stroke-linecap='round' stroke-linejoin='round'>
    <title>{title}</title>
    <defs>
    {svg.symbols}</defs>
    <rect width='{width}' height='{height}' fill='{svg.paper}'/>
    {parts}</svg>

    """
  page.xml()
}

// The lead story, the forecast, the instructions, the weather and the stop press.
fn columns(contents: Contents) -> Html {
  issue = contents.issue
  var forecast = typeset.fit(column_depth, size => {
    var text = contents.analysis.set(column_width, size)
    reporter.add_odds(edit text, issue.puzzle.trials, size)
    text
  })

  var answer = stop_press.draw(issue, contents.epitaph, column_width, column_depth)
  advertisements.fill(edit forecast, column_depth, contents.sold[..3])
  advertisements.fill(edit answer, column_depth, contents.sold[3..])
  Html.join([
    column(0, size => contents.lead.set(column_width, size)),
    place(1, forecast),
    column(2, size => aids.instructions(issue, column_width, size)),
    column(3, size => aids.weather(issue, column_width, size)),
    place(4, answer),
  ])
}

fn column_left(index: Int) -> F64 { margin + F64(index) * (column_width + gutter) }

fn column(index: Int, set: fn(F64) -> Column) -> Html {
  place(index, typeset.fit(column_depth, set))
}

// One of the five columns under the map, with a rule on its left unless it's the first.
fn place(index: Int, content: Column) -> Html {
  corner = point(column_left(index), columns_top)
  rule = "M{svg.pair(corner - point(gutter / 2.0, 0.0))}v{column_depth}"
  if index == 0 {
    content.placed(corner)
  } else {
    "{svg.stroke(rule, svg.black, 0.7)}{content.placed(corner)}"
  }
}
