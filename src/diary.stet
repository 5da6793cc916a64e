// The foot of the solution: a panel for each day of the voyage, and one for the totals and key.
import markup
import ./advertisements { Advertisement }
import ./aids
import ./close_up
import ./coast { Coast }
import ./edition { Edition, short_date }
import ./logbook { Day }
import ./plane { Point, point }
import ./signs
import ./svg
import ./typeset { Column, Style }

const gutter = point(12.0, 5.0)
const heading_depth = 22.0
const entry_depth = 33.0
const entry_style = Style { size: 12.2 }

pub fn draw(issue: Edition, coast: Coast, room: Point) -> Html {
  log = logbook.days(issue.puzzle)
  across = (log.size + 1).ceil_div(2)
  pitch = point((room.x + gutter.x) / F64(across), (room.y + gutter.y) / 2.0)
  size = pitch - gutter
  var panels = List.filled_by(log.size, day => ("day", day_panel(issue, coast, log, day, size)))
  panels.push(("totals", last_panel(log, size)))
  if panels.size < 2 * across {
    var spare = Column(size.x)
    advertisements.fill(edit spare, size.y, [Advertisement.pencils, Advertisement.cruises])
    panels.push(("advertisements", spare))
  }

  var parts = List<Html>()
  for i, (class, panel) in panels {
    corner = point(F64(i % across) * pitch.x, F64(i / across) * pitch.y)
    parts.push("<g class='{class}'>\n{panel.placed(corner)}</g>\n")
  }

  Html.join(parts)
}

fn day_panel(issue: Edition, coast: Coast, log: [Day], index: Int, size: Point) -> Column {
  day = log[index]
  date = short_date(issue.coming_date(index))
  (wind, style) =
    ("{day.wind.force.name}, {aids.hops(day.wind)}", Style { size: 13.0, face: :italic })
  heading = [
    Style { size: 16.0, face: :bold }.left(date, point(0.0, 15.0)),
    aids.vane(day.wind, point(size.x - style.width(wind) - 15.0, 9.5)),
    style.right(wind, point(size.x, 15.0)),
  ]

  var panel = Column(size.x)
  panel.add(Html.join(heading), heading_depth)
  picture = size - point(0.0, heading_depth + entry_depth)
  panel.add(close_up.draw(log, index, issue.puzzle.setup.chart, coast, picture), picture.y + 1.5)
  add_sentences(edit panel, day.entry(date, index == issue.days_left() - 1), entry_style)
  panel
}

// No line breaks inside a sentence.
fn add_sentences(edit panel: Column, sentences: [Text], style: Style) {
  text = sentences.map(sentence => typeset.unbroken(sentence)).join(" ")
  for line in style.wrap(text, panel.width) {
    panel.add("<g class='log'>{style.left(line, point(0.0, style.size))}</g>", style.size * 1.14)
  }
}

fn last_panel(log: [Day], size: Point) -> Column {
  var panel = Column(size.x)
  add_sentences(edit panel, logbook.totals(log), Style { size: 14.0, face: :bold })
  panel.skip(4.0)
  panel.rule()
  signs.add_key(edit panel)
  panel
}

test "the longest entry takes two lines of the narrowest panel" {
  var panel = Column(217.8)
  entry: List<Text> = [
    "May 28.", "Current: W28, W29.", "Wind: W30, W31.", "Night: W31.", "Out of time.",
  ]
  add_sentences(edit panel, entry, entry_style)
  expect panel.depth < 2.5 * entry_style.size
}
