// The top of the page, from the paper's name down to the banner.
import markup
import random { Rng }
import ./dice { pick }
import ./edition { Edition, long_date, weekday }
import ./plane { point }
import ./svg
import ./typeset { Column, Style }

const ear_width = 170.0

const titles: List<Text> = [
  "The Daily Drift", "The Leeward Herald", "The Flotsam Times", "The Evening Tide",
  "The Doldrum Post", "The Morning Swell",
]

const mottoes: List<Text> = [
  "“All the news that’s fit to float”",
  "“First with the flotsam”",
  "“Without fear, favour or rudder”",
  "“Largest circulation of any current”",
]

pub fn draw(issue: Edition, width: F64, edit rng: Rng) -> Html {
  middle = width / 2.0
  small = Style { size: 14.0, face: :bold, tracking: 0.6 }
  date = "{weekday(issue.today)}, {long_date(issue.today)}, {issue.today.year}".upper_ascii()
  name = pick(edit rng, titles)
  parts = [
    Style { size: 84.0, face: :bold }.centered(name, point(middle, 70.0), width - 2.3 * ear_width),
    ear("LATE SEA EDITION", pick(edit rng, mottoes), svg.black, 0.0),
    ear(
      "{issue.days_left()} DAYS LEFT",
      "Coconut still at sea. Can you say how it ends?",
      svg.red,
      width - ear_width,
    ),
    svg.stroke("M0 97h{width}", svg.black, 3.0),
    small.left("No. {issue.number}", point(0.0, 115.0)),
    small.centered(date, point(middle, 115.0)),
    small.right("ONE PENNY", point(width, 115.0)),
    svg.stroke("M0 123h{width}", svg.black, 1.0),
    Style { size: 104.0, face: :bold }.centered(
      "COCONUT MISSES LAND BY YARDS",
      point(middle, 209.0),
      width,
    ),
  ]

  Html.join(parts)
}

// One of the boxes on either side of the paper's name.
fn ear(title: Str, text: Str, color: Str, x: F64) -> Html {
  style = Style { size: 15.0, face: :italic }
  var column = Column(ear_width - 16.0)
  column.heading(title, Style { size: 19.0, face: :bold, color })
  column.rule(color)
  for line in style.wrap(text, column.width) { column.heading(line, style) }
  "{svg.box(point(x, 2.0), point(ear_width, 82.0), color)}{column.placed(point(x + 8.0, 11.0))}"
}
