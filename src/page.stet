// Makes up the front page.
import markup
import random { Rng }
import ./advertisements { Advertisement }
import ./aids
import ./edition { Edition }
import ./lettering
import ./map { Survey }
import ./masthead { Dateline, Nameplate }
import ./plane { point }
import ./reporter { Story }
import ./scale
import ./stop_press
import ./svg
import ./typeset { Column, Style }

const width = 1200.0
pub const height = 1697.0  // The shape of an A4 sheet.
pub const measure = scale.width + 2.0 * map.border_width
pub const margin = (width - measure) / 2.0
const map_top = 298.0
const columns_top = 1159.0
const column_depth = height - margin - columns_top
const gutter = 18.0
const column_width = (measure - 4.0 * gutter) / 5.0
const deck_style = Style { size: 28.0, face: :bold_italic }
pub const caption_style = Style { size: 15.5, face: :italic }

// It can't read a clock, a file or the system's random numbers, so the number decides the page.
pub fn print(number: u64) -> Text uses nothing {
  var rng = random.new(number)
  issue = Edition(number, edit rng)
  make_up(issue, edit rng)
}

// All that chance decides on the front page, once it has its puzzle.
pub type Contents {
  pub readonly survey: Survey,
  pub readonly nameplate: Nameplate,
  deck: Text,
  lead: Story,
  forecast: Column,
  answer: Column,
}

// If the dice were thrown in another order, each number's paper would have another name.
pub fn Contents.new(issue: Edition, edit rng: Rng) -> Contents {
  survey = Survey(issue, edit rng)
  (lead, analysis) = (reporter.lead(issue, edit rng), reporter.analysis(issue, edit rng))
  var answer = stop_press.draw(issue, column_width, column_depth, edit rng)
  var forecast = typeset.fit(column_depth, size => {
    var text = analysis.set(column_width, size)
    reporter.add_odds(edit text, issue.puzzle.trials, size)
    text
  })

  sold = rng.sample(Advertisement.all, 6)
  advertisements.fill(edit forecast, column_depth, sold[..3])
  advertisements.fill(edit answer, column_depth, sold[3..])
  nameplate = Nameplate(edit rng)
  Contents { survey, nameplate, deck: reporter.deck(issue, edit rng), lead, forecast, answer }
}

fn make_up(issue: Edition, edit rng: Rng) -> Text {
  Contents { survey, nameplate, deck, lead, forecast, answer } = Contents(issue, edit rng)
  dateline = Dateline {
    number: issue.number,
    date: issue.today,
    notice: "{issue.days_left()} DAYS LEFT",
    small_print: "Coconut still at sea. Can you say how it ends?",
  }

  chart = map.draw(issue, survey, lettering.lay_out(issue, survey))
  parts = [
    svg.moved(point(margin, margin), masthead.draw(nameplate, dateline, measure)),
    banner("COCONUT MISSES LAND BY YARDS", 104.0, baseline: 209.0),
    deck_style.centered(deck, point(width / 2.0, map_top - 17.0), measure),
    svg.moved(point(margin + map.border_width, map_top + map.border_width), chart),
    caption_style.centered(
      reporter.caption(issue),
      point(width / 2.0, columns_top - 38.0),
      measure,
    ),
    caption_style.centered(map.note_on_rows(), point(width / 2.0, columns_top - 20.0), measure),
    svg.stroke("M{margin} {columns_top - 11.0}h{measure}", svg.black, 2.0),
    column(0, size => lead.set(column_width, size)),
    place(1, forecast),
    column(2, size => aids.instructions(issue, column_width, size)),
    column(3, size => aids.weather(issue, column_width, size)),
    place(4, answer),
  ]

  sheet("Coconut Still at Sea, No. {issue.number}", parts)
}

// `baseline` is measured from the top of the masthead.
pub fn banner(words: Str, size: F64, baseline: F64) -> Html {
  line = Style { size, face: :bold }.centered(words, point(measure / 2.0, baseline), measure)
  svg.moved(point(margin, margin), line)
}

pub fn sheet(title: Str, parts: [Html]) -> Text {
  page: Html = """
    <svg xmlns='http://www.w3.org/2000/svg' viewBox='0 0 {width} {height}' font-family='{typeset.font_family}' stroke-linecap='round' stroke-linejoin='round'>
    <title>{title}</title>
    <defs>
    {svg.symbols}</defs>
    <rect width='{width}' height='{height}' fill='{svg.paper}'/>
    {parts}</svg>

    """
  page.xml()
}

fn column_left(index: Int) -> F64 { margin + F64(index) * (column_width + gutter) }

fn column(index: Int, set: fn(F64) -> Column) -> Html {
  place(index, typeset.fit(column_depth, set))
}

// One of the five columns under the map, with a rule on its left unless it's the first.
fn place(index: Int, content: Column) -> Html {
  corner = point(column_left(index), columns_top)
  rule = "M{svg.pair(corner - point(gutter / 2.0, 0.0))}v{column_depth}"
  if index == 0 {
    content.placed(corner)
  } else {
    "{svg.stroke(rule, svg.black, 0.7)}{content.placed(corner)}"
  }
}
