// Makes up the front page.
import markup
import ./advertisements
import ./aids
import ./broadsheet { Layout, Page, margin, measure }
import ./contents { Contents }
import ./lettering
import ./map
import ./masthead { Dateline }
import ./plane { point }
import ./reporter
import ./stop_press
import ./svg
import ./typeset { Column, Style }

const columns_top = 1159.0
const column_depth = broadsheet.bottom - columns_top
const gutter = 18.0
const column_width = (measure - 4.0 * gutter) / 5.0
const deck_style = Style { size: 28.0, face: :bold_italic }

const layout = Layout {
  banner_size: 104.0,
  banner_baseline: 209.0,
  chart_top: 298.0,
  caption_baseline: columns_top - 38.0,
  note_baseline: columns_top - 20.0,
  rule: columns_top - 11.0,
}

pub fn print(number: u64) -> Text uses nothing { make_up(Contents(number)) }

pub fn make_up(contents: Contents) -> Text {
  (issue, survey) = (contents.issue, contents.survey)
  deck_at = point(broadsheet.middle, layout.chart_top - 17.0)
  page = Page {
    title: "Coconut Still at Sea, No. {issue.number}",
    nameplate: contents.nameplate,
    dateline: Dateline {
      number: issue.number,
      date: issue.today,
      notice: "{issue.days_left()} DAYS LEFT",
      small_print: "Coconut still at sea. Can you say how it ends?",
    },
    banner: "COCONUT MISSES LAND BY YARDS",
    news: deck_style.centered(contents.deck, deck_at, measure),
    chart: map.draw(issue, survey, lettering.lay_out(issue, survey)),
    caption: reporter.caption(issue),
    foot: columns(contents),
  }

  broadsheet.print(page, layout)
}

// The lead story, the forecast, the instructions, the weather and the stop press.
fn columns(contents: Contents) -> Html {
  issue = contents.issue
  var forecast = typeset.fit(column_depth, size => {
    var text = contents.analysis.set(column_width, size)
    reporter.add_odds(edit text, issue.puzzle.trials, size)
    text
  })

  var answer = stop_press.draw(issue, contents.epitaph, column_width, column_depth)
  advertisements.fill(edit forecast, column_depth, contents.sold[..3])
  advertisements.fill(edit answer, column_depth, contents.sold[3..])
  Html.join([
    column(0, size => contents.lead.set(column_width, size)),
    place(1, forecast),
    column(2, size => aids.instructions(issue, column_width, size)),
    column(3, size => aids.weather(issue, column_width, size)),
    place(4, answer),
  ])
}

fn column_left(index: Int) -> F64 { margin + F64(index) * (column_width + gutter) }

fn column(index: Int, set: fn(F64) -> Column) -> Html {
  place(index, typeset.fit(column_depth, set))
}

// One of the five columns under the map, with a rule on its left unless it's the first.
fn place(index: Int, content: Column) -> Html {
  corner = point(column_left(index), columns_top)
  rule = "M{svg.pair(corner - point(gutter / 2.0, 0.0))}v{column_depth}"
  if index == 0 {
    content.placed(corner)
  } else {
    "{svg.stroke(rule, svg.black, 0.7)}{content.placed(corner)}"
  }
}
