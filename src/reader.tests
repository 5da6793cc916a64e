// A reader with a pencil. It knows the printed instructions and the SVG, and nothing of the
// program: it finds the marks by where they're drawn, and the weather by what the column says.

pub data Spot { x: F64, y: F64 }

pub fn Spot.distance(self, other: Spot) -> F64 { (@x - other.x).hypot(@y - other.y) }

pub data Glyph { name: Text, at: Spot, degrees: F64 }
pub data Gust { date: Text, hops: Int, degrees: F64 }

pub fn between(text: Str, before: Str, after: Str) -> Str {
  (_, some(rest)) = text.cut_text(before) else panic("the page has no {before}")
  rest.cut_text(after).0
}

pub fn each_between(text: Str, before: Str, after: Str) -> List<Str> {
  text.split_text(before)[1..].map(piece => piece.cut_text(after).0)
}

fn number(text: Str) -> F64 { text.to_float() else panic("{text} isn't a number") }

pub fn spots(path: Str) -> List<Spot> {
  numbers =
    path.trim_prefix("M").trim_suffix("Z").trim_suffix("h0").words().map(word => number(word))
  List.filled_by(numbers.size / 2, i => Spot { x: numbers[2 * i], y: numbers[2 * i + 1] })
}

pub fn glyphs(svg: Str) -> List<Glyph> {
  each_between(svg, "<use href='#", "/>").map(use => {
    Glyph {
      name: use.cut('\'').0,
      at: spots(between(use, "translate(", ")"))[0],
      degrees: if use.contains("rotate(") { number(between(use, "rotate(", ")")) } else { 0.0 },
    }
  })
}

pub data Dot { at: Spot, width: F64 }

pub fn dots(svg: Str) -> List<Dot> {
  each_between(between(svg, "<g id='halftone'>", "</g>"), "<path ", "/>").flat_map(path => {
    width = number(between(path, "stroke-width='", "'"))
    each_between(between(path, "d='", "'"), "M", "h0").map(dot => Dot { at: spots(dot)[0], width })
  })
}

// The words of all the text, in order.
pub fn prose(svg: Str) -> Text {
  each_between(svg, "<text ", "</text>").map(element => between(element, ">", "<")).join(" ")
}

table bearing(word: Str) -> F64 {
  "east"       => 0.0
  "south-east" => 60.0
  "south-west" => 120.0
  "west"       => 180.0
  "north-west" => 240.0
  "north-east" => 300.0
  else         => panic("not a direction")
}

// Reads words such as "Mar 3 gale 2 hops west" or "Mar 3, no hop".
fn gust(date: [Str], push: [Str]) -> Gust {
  if push.last() == "hop" { return Gust { date: date.join(" "), hops: 0, degrees: 0.0 } }
  hops = push[push.size - 3].to_int() else panic("no number of hops")
  Gust { date: date.join(" "), hops, degrees: bearing(push[push.size - 1]) }
}

pub fn coming_winds(page: Str) -> List<Gust> {
  each_between(page, "<g class='wind'>", "</g>").map(row => {
    text = prose(row).replace("Last day", "Last")
    words = text.words().list()
    wind = gust(words[1..3], words[3..])
    expect glyphs(row).map(arrow => arrow.degrees) == List.filled(wind.hops, wind.degrees)
    wind
  })
}

pub fn past_winds(page: Str) -> List<Gust> {
  text = prose(page)
  between(text, "the winds so far were: ", ".")
    .split_text("; ")
    .map(day => { gust(day.cut(',').0.words().list(), day.words().list()) })
}

pub data Sheet { marks: List<Glyph>, shores: List<List<Spot>>, spacing: F64 }

pub fn read_map(page: Str) -> Sheet {
  marks = glyphs(between(page, "<g id='marks'>", "</g>"))
  shores = between(page, "<path id='shore' d='", "Z'").split_text("Z").map(path => spots(path))
  Sheet { shores, spacing: marks[0].at.distance(marks[1].at), marks }
}

// Counts the shores that a ray to the east would cross.
pub fn Sheet.is_land(self, at: Spot) -> Bool {
  var is_inside = false
  for shore in @shores {
    var a = shore[shore.size - 1]
    for b in shore {
      if (a.y > at.y) != (b.y > at.y) and at.x < a.x + (b.x - a.x) * (at.y - a.y) / (b.y - a.y) {
        is_inside = not is_inside
      }

      a = b
    }
  }

  is_inside
}

pub fn Sheet.mark_at(self, at: Spot) -> Glyph? {
  @marks.first_where(mark => mark.at.distance(at) < 2.0)
}

// Reads the row's letter from the border, and counts along the row.
pub fn Sheet.reference(self, page: Str, at: Spot) -> Text {
  labels = each_between(between(page, "<g id='references'", "</g>"), "<text ", "</text>")
  row = labels.min_by(label => (number(between(label, "y='", "'")) - at.y).abs())
    else panic("no rows")
  "{between(row, ">", "<")}{((at.x + 1.0) / @spacing - 0.5).floor() + 1.0}"
}

// `fate` is the mark that ended the voyage, or "lost", or "afloat".
pub data Pencil { line: List<Spot>, nights: List<Spot> = [], fate: Text = "afloat", bumps: Int = 0 }

pub fn Pencil.point(self) -> Spot { @line[@line.size - 1] }

fn Pencil.hop(edit self, map: Sheet, degrees: F64) {
  if @fate != "afloat" { return }
  next = Spot {
    x: @point().x + map.spacing * degrees.to_radians().cos(),
    y: @point().y + map.spacing * degrees.to_radians().sin(),
  }

  if map.mark_at(next) is some(mark) {
    @line.push(mark.at)
    if mark.name != "current" and mark.name != "eye" { @fate = mark.name }
  } else if map.is_land(next) {
    @bumps += 1
  } else {
    @fate = "lost"
  }
}

pub fn Sheet.follow(self, start: Spot, winds: [Gust]) -> Pencil {
  var pencil = Pencil { line: [start] }
  for wind in winds {
    for _ in 0..2 {
      mark = @mark_at(pencil.point()) else panic("the pencil is on no mark")
      if mark.name == "current" { pencil.hop(self, mark.degrees) }
    }

    for _ in 0..wind.hops { pencil.hop(self, wind.degrees) }
    if pencil.fate != "afloat" { break }
    pencil.nights.push(pencil.point())
  }

  pencil
}
