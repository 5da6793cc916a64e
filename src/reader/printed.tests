// Picks the words, symbols and shapes out of a page's SVG, for the tests' reader.

pub data Spot { x: F64, y: F64 }

pub fn Spot.distance(self, other: Spot) -> F64 { (@x - other.x).hypot(@y - other.y) }

// `degrees` is clockwise from the east.
pub fn Spot.moved(self, degrees: F64, distance: F64) -> Spot {
  Spot {
    x: @x + distance * degrees.to_radians().cos(),
    y: @y + distance * degrees.to_radians().sin(),
  }
}

pub fn Spot.toward(self, other: Spot, part: F64) -> Spot {
  Spot { x: @x + (other.x - @x) * part, y: @y + (other.y - @y) * part }
}

pub fn Spot.bearing(self, to: Spot) -> F64 { (to.y - @y).atan2(to.x - @x).to_degrees() }

pub data Offset { ahead: F64, right: F64 }

// Where the other spot is, to someone who stands here and faces this way.
pub fn Spot.offset(self, other: Spot, degrees: F64) -> Offset {
  (x, y) = (other.x - @x, other.y - @y)
  (cos, sin) = (degrees.to_radians().cos(), degrees.to_radians().sin())
  Offset { ahead: x * cos + y * sin, right: y * cos - x * sin }
}

pub fn between(text: Str, before: Str, after: Str) -> Str {
  (_, some(rest)) = text.cut_text(before) else panic("the page has no {before}")
  rest.cut_text(after).0
}

pub fn each_between(text: Str, before: Str, after: Str) -> List<Str> {
  text.split_text(before)[1..].map(piece => piece.cut_text(after).0)
}

pub fn number(text: Str) -> F64 { text.to_float() else panic("{text} isn't a number") }

pub fn attribute(element: Str, name: Str) -> F64 { number(between(" {element}", " {name}='", "'")) }

pub fn spots(path: Str) -> List<Spot> {
  numbers =
    path.trim_prefix("M").trim_suffix("Z").trim_suffix("h0").words().map(word => number(word))
  List.filled_by(numbers.size / 2, i => Spot { x: numbers[2 * i], y: numbers[2 * i + 1] })
}

pub data Glyph { name: Text, at: Spot, degrees: F64 }

pub fn glyphs(svg: Str) -> List<Glyph> {
  each_between(svg, "<use href='#", "/>").map(use => {
    Glyph {
      name: use.cut('\'').0,
      at: spots(between(use, "translate(", ")"))[0],
      degrees: if use.contains("rotate(") { number(between(use, "rotate(", ")")) } else { 0.0 },
    }
  })
}

// A circle that's drawn, or one that covers some ink.
pub data Disc { at: Spot, radius: F64 }

// How far the spot is outside it.
pub fn Disc.gap(self, spot: Spot) -> F64 { @at.distance(spot) - @radius }

pub fn circle(element: Str) -> Disc {
  at = Spot { x: attribute(element, "cx"), y: attribute(element, "cy") }
  Disc { at, radius: attribute(element, "r") }
}

pub fn circles(svg: Str) -> List<Disc> {
  each_between(svg, "<circle ", "/>").map(element => circle(element))
}

pub data Dot { at: Spot, width: F64 }

pub fn dots(svg: Str) -> List<Dot> {
  each_between(between(svg, "<g id='halftone'>", "</g>"), "<path ", "/>").flat_map(path => {
    width = attribute(path, "stroke-width")
    each_between(between(path, "d='", "'"), "M", "h0").map(dot => Dot { at: spots(dot)[0], width })
  })
}

pub data Bounds { least: Spot, most: Spot }

pub fn Bounds.has(self, at: Spot) -> Bool {
  @least.x <= at.x <= @most.x and @least.y <= at.y <= @most.y
}

pub fn Bounds.nearest(self, at: Spot) -> Spot {
  Spot { x: at.x.clamp(@least.x, @most.x), y: at.y.clamp(@least.y, @most.y) }
}

// How far the spot is outside it.
pub fn Bounds.gap(self, at: Spot) -> F64 { at.distance(@nearest(at)) }

// The least distance between the two, which is 0 if they overlap.
pub fn Bounds.distance(self, other: Bounds) -> F64 {
  across = max(@least.x - other.most.x, other.least.x - @most.x)
  down = max(@least.y - other.most.y, other.least.y - @most.y)
  max(across, 0.0).hypot(max(down, 0.0))
}

pub fn rectangles(svg: Str) -> List<Bounds> {
  each_between(svg, "<rect ", "/>").map(element => {
    (x, y) = (attribute(element, "x"), attribute(element, "y"))
    Bounds {
      least: Spot { x, y },
      most: Spot { x: x + attribute(element, "width"), y: y + attribute(element, "height") },
    }
  })
}

// A line of type. `at` is the middle of its baseline, and `face` is such as "bold italic".
pub data Label { words: Text, at: Spot, length: F64, size: F64, face: Text, color: Text }

// The box that its ink fills. In Times, these letters go below the line.
pub fn Label.ink(self) -> Bounds {
  depth = if @words.chars.any(letter => "fgjpqyJQ,".chars.has(letter)) { 0.21 } else { 0.01 }
  Bounds {
    least: Spot { x: @at.x - @length / 2.0, y: @at.y - 0.69 * @size },
    most: Spot { x: @at.x + @length / 2.0, y: @at.y + depth * @size },
  }
}

// The text of an attribute, which is empty if the element leaves it to its group.
fn setting(element: Str, name: Str) -> Str {
  element.cut_text(" {name}='").1.map(rest => rest.cut('\'').0) else ""
}

pub fn labels(svg: Str) -> List<Label> {
  each_between(svg, "<text ", "</text>").map(element => {
    length = if element.contains("textLength") { attribute(element, "textLength") } else { 0.0 }
    at = Spot { x: attribute(element, "x") + length / 2.0, y: attribute(element, "y") }
    size = if element.contains("font-size") { attribute(element, "font-size") } else { 0.0 }
    face = "{setting(element, "font-weight")} {setting(element, "font-style")}"
    color = setting(element, "fill")
    Label { words: between(element, ">", "<"), at, length, size, face, color }
  })
}

// The words of all the text, in order.
pub fn prose(svg: Str) -> Text { labels(svg).map(label => label.words).join(" ") }
