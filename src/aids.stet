// The two columns that the reader solves the puzzle with. `size` is that of their body type.
import markup
import ./drift { Wind }
import ./edition { Edition, short_date, weekday }
import ./plane { Point, point }
import ./svg { Symbol }
import ./typeset { Column, Style }

const title_style = Style { size: 21.0, face: :bold }

// These have to say what drift.stet does.
const steps = [
  "First the current. Hop to the next hexagon, the way your arrow points. Then hop once more, by the arrow you find there.",
  "Then the wind. Ignore the arrows, and hop as the weather column says.",
]

table Hazard | symbol: Symbol | ground: Str | meaning: Str {
  sand       | :sand          | svg.yellow  | "Good beach. Hop on to it, and the nut sprouts."
  crabs      | :crabs         | svg.shingle | "Crab beach. Hop on to it, and the nut is eaten."
  reef       | :reef          | svg.coral   | "Reef. Hop on to it, and the nut is wrecked."
  cliff      | :cliff         | svg.sea     | "All other land is cliff. The hop is wasted and the nut stays put."
  eye        | :eye           | svg.sea     | "Eye of an eddy. No current: only the wind can shift it."
}

pub fn instructions(issue: Edition, width: F64, size: F64) -> Column {
  body = Style { size }
  var column = Column(width)
  column.heading("TAKE A PENCIL", title_style)
  column.rule()
  start = issue.puzzle.track.position().reference()
  column.paragraph("Start at the nut, in hexagon {start}, and do two things each day.", body)
  for i, step in steps {
    column.skip(size * 0.35)
    column.add(Style { size: size * 1.7, face: :bold }.left("{i + 1}", point(2.0, size * 1.5)), 0.0)
    column.paragraph(step, body, margin: 22.0)
  }

  for hazard in Hazard.all {
    column.skip(size * 0.45)
    at = point(14.0, size * 1.1)
    column.add("{svg.disc(at, 14.0, hazard.ground)}{svg.symbol(hazard.symbol, at)}", 0.0)
    column.paragraph(hazard.meaning, body, margin: 35.0)
  }

  column.skip(size * 0.45)
  column.paragraph(
    "A nut that hops off the chart, or into half a hexagon at its side, is lost. One still afloat after the last day’s wind is too late.",
    body,
  )

  column
}

pub fn hops(wind: Wind) -> Text {
  if wind.force is :calm { return "no hop" }
  "{wind.force.hops.with_noun("hop", "hops")} {wind.toward.title}"
}

pub fn weather(issue: Edition, width: F64, size: F64) -> Column {
  var column = Column(width)
  column.heading("THE WEATHER", title_style)
  column.rule()
  column.paragraph("Winds are given the way they push.", Style { size: size * 0.95, face: :italic })
  column.skip(size * 0.3)
  for day, wind in issue.puzzle.setup.coming_winds {
    column.add(forecast_row(issue, day, wind, width, size), size * 2.55)
  }

  column.rule()
  small = Style { size: size * 0.86 }
  column.paragraph("To practise on the red track, the winds so far were:", small)
  for day, wind in issue.puzzle.setup.past_winds {
    column.paragraph("{short_date(issue.past_date(day))}, {hops(wind)}", small, margin: 12.0)
  }

  column
}

fn forecast_row(issue: Edition, day: Int, wind: Wind, width: F64, size: F64) -> Html {
  date = issue.coming_date(day)
  is_last = day == issue.days_left() - 1
  name = if day == 0 { "Today" } else if is_last { "Last day" } else { weekday(date) }
  (plain, bold) = (Style { size: size * 0.9, face: :italic }, Style { size, face: :bold })
  (upper, lower) = (size * 1.1, size * 2.1)
  var parts: List<Html> = [
    svg.stroke("M0 0h{width}", "#b9b09a", 0.7),
    plain.left(name, point(0.0, upper)),
    bold.left(short_date(date), point(0.0, lower)),
    plain.right(wind.force.name, point(width, upper)),
    bold.right(hops(wind), point(width, lower)),
    vane(wind, point(width * 0.37, size * 1.3)),
  ]

  "<g class='wind'>\n{parts}</g>\n"
}

// An arrow for each hop, or a ring for a calm. A gale's two fly abreast, to keep off the words.
pub fn vane(wind: Wind, at: Point) -> Html {
  if wind.force is :calm {
    return "{svg.disc(at, 5.0, svg.black)}{svg.disc(at, 3.6, svg.paper)}"
  }

  Html.join(List.filled_by(wind.force.hops, gust => {
    aside = plane.step(wind.toward).perpendicular() * 5.0 * F64(2 * gust + 1 - wind.force.hops)
    svg.symbol(:gust, at + aside, wind.toward.degrees, 0.9)
  }))
}

expect hops(Wind { toward: :south_west, force: :gale }) == "2 hops south-west"
expect hops(Wind { toward: :east, force: :breeze }) == "1 hop east"
expect hops(Wind { toward: :east, force: :calm }) == "no hop"
