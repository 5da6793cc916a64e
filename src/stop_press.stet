// The answer. It's the only part of the front page that looks at the nut's fate.
import random { Rng }
import ./dice { pick }
import ./drift
import ./edition { Edition, short_date }
import ./plane { point }
import ./svg { Symbol }
import ./typeset { Column, Style }
import ./verdict

const padding = 11.0

table epitaphs(ending: drift.Ending) -> List<Text> {
  :sprouted(_) => [
    "Nut and shoot are both doing well.",
    "It has one root down and does not intend to travel again.",
    "Bells are being rung. First shade is expected in six years.",
  ]
  :eaten(_)    => [
    "The crabs describe it as excellent.",
    "A crab is helping the police with their inquiries.",
    "It was met on the shingle by a large and attentive crowd.",
  ]
  :wrecked(_)  => [
    "The milk was lost with all hands.",
    "Both halves behaved with great courage.",
    "The reef has declined to comment.",
  ]
  :lost(_)     => [
    "Foreign papers, please copy.",
    "It was last seen heading for somebody else’s newspaper.",
    "Our cartographer has apologised.",
  ]
  :adrift      => [
    "It will continue in an honorary capacity.",
    "It is understood to be considering a career as a buoy.",
    "It saw a great deal of the world, and none of it was sand.",
  ]
}

pub fn epitaph(issue: Edition, edit rng: Rng) -> Text {
  pick(edit rng, epitaphs(issue.puzzle.answer.ending))
}

fn working(issue: Edition) -> Text {
  var nights = List<Text>()
  for day, cell in issue.puzzle.answer.nights {
    nights.push(typeset.unbroken("{short_date(issue.coming_date(day))}, {cell.reference()}"))
  }

  "Check your pencil. Each night it lay at: {nights.join("; ")}."
}

pub fn draw(issue: Edition, epitaph: Str, width: F64, depth: F64) -> Column {
  // Every sad ending has the same picture, so that a glance doesn't give it away.
  picture: Symbol = if issue.fate() is :sprouted { :seedling } else { :seascape }
  text = typeset.fit(depth - 2.0 * padding, size => {
    var column = Column(width - 2.0 * padding)
    column.heading("STOP PRESS", Style { size: 27.0, face: :bold, color: svg.red })
    column.rule(svg.red)
    column.paragraph("{verdict.sentences(issue)} {epitaph}", Style { size, color: svg.red })
    column.add(svg.symbol(picture, point(column.width / 2.0, 66.0)), 126.0)
    column.paragraph(working(issue), Style { size: size * 0.86, color: svg.red })
    column
  })

  boxed = text.depth + 2.0 * padding
  frame = svg.box(point(0.0, 0.0), point(width, boxed), svg.red)
  var column = Column(width)
  column.add(
    """
      <g id='stop-press' transform='rotate(180 {svg.pair(point(width, boxed) * 0.5)})'>
      {frame}{text.placed(point(padding, padding))}</g>

      """,
    boxed,
  )

  column
}
