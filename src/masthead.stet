// The top of the page, from the paper's name down to its date.
import markup
import random { Rng }
import time { Date }
import ./dice { pick }
import ./edition { long_date, weekday }
import ./plane { point }
import ./svg
import ./typeset { Column, Style }

const ear_width = 170.0

const titles: List<Text> = [
  "The Daily Drift", "The Leeward Herald", "The Flotsam Times", "The Evening Tide",
  "The Doldrum Post", "The Morning Swell",
]

const mottoes: List<Text> = [
  "“All the news that’s fit to float”",
  "“First with the flotsam”",
  "“Without fear, favour or rudder”",
  "“Largest circulation of any current”",
]

pub data Nameplate { name: Text, motto: Text }

pub fn Nameplate.new(edit rng: Rng) -> Nameplate {
  Nameplate { name: pick(edit rng, titles), motto: pick(edit rng, mottoes) }
}

// What sets one day's masthead apart from the next's. The notice goes in the red box.
pub data Dateline { number: u64, date: Date, notice: Text, small_print: Text }

pub fn draw(plate: Nameplate, line: Dateline, width: F64) -> Html {
  middle = width / 2.0
  (large, small) =
    (Style { size: 84.0, face: :bold }, Style { size: 14.0, face: :bold, tracking: 0.6 })
  date = "{weekday(line.date)}, {long_date(line.date)}, {line.date.year}".upper_ascii()
  parts = [
    large.centered(plate.name, point(middle, 70.0), width - 2.3 * ear_width),
    ear("LATE SEA EDITION", plate.motto, svg.black, 0.0),
    ear(line.notice, line.small_print, svg.red, width - ear_width),
    svg.stroke("M0 97h{width}", svg.black, 3.0),
    small.left("No. {line.number}", point(0.0, 115.0)),
    small.centered(date, point(middle, 115.0)),
    small.right("ONE PENNY", point(width, 115.0)),
    svg.stroke("M0 123h{width}", svg.black, 1.0),
  ]

  Html.join(parts)
}

// One of the boxes on either side of the paper's name.
fn ear(title: Str, text: Str, color: Str, x: F64) -> Html {
  style = Style { size: 15.0, face: :italic }
  var column = Column(ear_width - 16.0)
  column.heading(title, Style { size: 19.0, face: :bold, color })
  column.rule(color)
  for line in style.wrap(text, column.width) { column.heading(line, style) }
  "{svg.box(point(x, 2.0), point(ear_width, 82.0), color)}{column.placed(point(x + 8.0, 11.0))}"
}
