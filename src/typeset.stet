// Sets type. Every line is given its length, so a substitute font can't run into the next column.
import markup
import ./plane { Point, point }
import ./svg

pub const font_family = "'Times New Roman', 'Liberation Serif', Tinos, Times, serif"

// The widths of Times from the space to the z, in thousandths of its size.
const roman_widths = [
  250, 333, 408, 500, 500, 833, 778, 180, 333, 333, 500, 564, 250, 333, 250, 278, 500, 500, 500,
  500, 500, 500, 500, 500, 500, 500, 278, 278, 564, 564, 564, 444, 921, 722, 667, 667, 722, 611,
  556, 722, 722, 333, 389, 722, 611, 889, 722, 722, 556, 722, 667, 556, 611, 722, 722, 944, 722,
  722, 611, 333, 278, 333, 469, 500, 333, 444, 500, 444, 500, 444, 333, 500, 500, 278, 278, 500,
  278, 778, 500, 500, 500, 500, 333, 389, 278, 500, 500, 722, 500, 500, 444,
]

// `stretch` is how much wider than the roman the face is, on average.
pub table Face | weight: Str | slant: Str | stretch: F64 {
  roman        | "normal"    | "normal"   | 1.0
  italic       | "normal"    | "italic"   | 1.0
  bold         | "bold"      | "normal"   | 1.07
  bold_italic  | "bold"      | "italic"   | 1.04
}

// `tracking` is extra room after each letter.
pub data Style { size: F64, face: Face = :roman, color: Str = svg.black, tracking: F64 = 0.0 }

fn letter_width(letter: Char) -> Int {
  match letter {
    ' '..='z' => roman_widths[Int(letter) - Int(' ')]
    '’' | '‘' => 333
    '—' => 1000
    else => 450
  }
}

pub fn Style.width(self, text: Str) -> F64 {
  letters = text.char_list()
  F64(letters.sum(letter => letter_width(letter))) / 1000.0 * @size * @face.stretch
    + F64(letters.size) * @tracking
}

// A line is spread by spacing its letters, and condensed by narrowing them.
fn Style.element(self, text: Str, at: Point, length: F64) -> Html {
  (x, y) = (svg.number(at.x), svg.number(at.y))
  fit: Literal = if @tracking > 0.0 or length > @width(text) {
    "spacing"
  } else {
    "spacingAndGlyphs"
  }

  "<text x='{x}' y='{y}' font-size='{svg.number(@size)}' font-weight='{@face.weight}' font-style='{@face.slant}' fill='{@color}' textLength='{svg.number(length)}' lengthAdjust='{fit}'>{text}</text>\n"
}

// In each of these, `at` is on the baseline.
pub fn Style.left(self, text: Str, at: Point) -> Html { @element(text, at, @width(text)) }

pub fn Style.right(self, text: Str, at: Point) -> Html {
  @left(text, at - point(@width(text), 0.0))
}

// Condenses the line if it's wider than `room`.
pub fn Style.centered(self, text: Str, at: Point, room: F64 = F64.infinity()) -> Html {
  length = min(@width(text), room)
  @element(text, at - point(length / 2.0, 0.0), length)
}

// Whether any of the letters goes below the line.
pub fn descends(text: Str) -> Bool { text.chars.any(letter => "fgjpqyJQ,".chars.has(letter)) }

// `at` is the middle of the line's ink.
pub fn Style.around(self, text: Str, at: Point) -> Html {
  @centered(text, at + point(0.0, @size * if descends(text) { 0.24 } else { 0.34 }))
}

const tie = "\u{a0}"  // A space at which no line breaks.

// Words that `wrap` keeps on one line.
pub fn unbroken(words: Str) -> Text { words.replace(" ", tie) }

// Breaks a paragraph into lines, of which the first is shorter by `indent`.
pub fn Style.wrap(self, text: Str, room: F64, indent: F64 = 0.0) -> List<Text> {
  var lines = List<Text>(), line = ""
  for tied in text.words() {
    word = tied.replace(tie, " ")
    longer: Text = if line.is_empty() { word } else { "{line} {word}" }
    if line.is_empty() or @width(longer) <= room - if lines.is_empty() { indent } else { 0.0 } {
      line = longer
    } else {
      lines.push(replace(edit line, word))
    }
  }

  if not line.is_empty() { lines.push(line) }
  lines
}

// A column that's filled from the top down. Its top left corner is the origin.
pub type Column { pub readonly width: F64, pub readonly depth: F64 = 0.0, content: Html = "" }

pub fn Column.new(width: F64) -> Column { Column { width } }

pub fn Column.skip(edit self, depth: F64) { @depth += depth }

// Adds something that's drawn from its own top left corner.
pub fn Column.add(edit self, block: Html, depth: F64) {
  @content.add(svg.moved(point(0.0, @depth), block))
  @depth += depth
}

pub fn Column.rule(edit self, color: Str = svg.black) {
  @add(svg.stroke("M0 4h{svg.number(@width)}", color, 0.8), 8.0)
}

pub fn Column.heading(edit self, text: Str, style: Style) {
  @add(style.centered(text, point(@width / 2.0, style.size * 0.85), @width), style.size * 1.2)
}

// `margin` leaves room on the left of every line, and `indent` on the first.
pub fn Column.paragraph(edit self, text: Str, style: Style, indent: F64 = 0.0, margin: F64 = 0.0) {
  lines = style.wrap(text, @width - margin, indent)
  for i, line in lines {
    at = point(margin + if i == 0 { indent } else { 0.0 }, @depth + style.size * 0.85)

    // A line that would gape if it were justified is left ragged.
    slack = @width - at.x - style.width(line)
    is_ragged = i == lines.size - 1 or slack > 0.11 * style.size * F64(line.size)
    @content.add(
      if is_ragged { style.left(line, at) } else { style.element(line, at, @width - at.x) }
    )
    @depth += style.size * 1.14
  }
}

pub fn Column.placed(self, at: Point) -> Html { svg.moved(at, @content) }

// Sets a column in the largest type that doesn't make it deeper than `depth`.
pub fn fit(depth: F64, set: fn(F64) -> Column) -> Column {
  claim result.depth <= depth

  for tenths in reverse 80..=156 {
    column = set(F64(tenths) / 10.0)
    if column.depth <= depth { return column }
  }

  panic("every column's text fits in small type")
}

table Word | text: Str {
  short    | "a"
  middling | "nut’s"
  long     | "archipelago,"
}

test "wrapping keeps every word, and no line is too long" (words: List<Word>) {
  text = words.map(word => word.text).join(" ")
  style = Style { size: 10.0 }
  lines = style.wrap(text, 80.0, indent: 20.0)
  expect lines.join(" ") == text
  for i, line in lines {
    expect style.width(line) <= if i == 0 { 60.0 } else { 80.0 }
  }
}

expect Style { size: 10.0 }.wrap("at {unbroken("May 4, A30")}", 50.0) == ["at", "May 4, A30"]
expect Style { size: 1000.0 }.width("Az ") == 1416.0
expect Style { size: 10.0 }.left("a < b", point(0.0, 0.0)).text().contains(">a &lt; b<")
