// The signs that the close-ups are drawn with, and their key.
import markup
import ./capsule { Capsule, disc }
import ./course
import ./footprint
import ./logbook { Cause }
import ./plane { Point, point }
import ./svg
import ./typeset { Column, Style }

pub const badge_radius = 6.5
const head_length = 7.0
const number_style = Style { size: 11.5, face: :bold }

// The shapes differ as well as the inks, for a page that's printed in black.
data Pen { ink: Str, tint: Str, dashes: Str, rounding: F64 }

table pen(cause: Cause) -> Pen {
  :current => Pen { ink: svg.violet, tint: svg.pale_violet, dashes: "none", rounding: badge_radius }
  :wind    => Pen { ink: "#a84400", tint: "#ffd9a0", dashes: "3 2", rounding: 0.0 }
}

// `room` is what a close-up's names have to leave for it.
pub data Sign { drawing: Html, room: List<Capsule> }

fn room_for_number(at: Point) -> Capsule { disc(at, badge_radius + 4.0) }

// It widens toward the head. The number covers the middle.
fn room_for_line(from: Point, to: Point) -> List<Capsule> {
  [0.1, 0.3, 0.7, 0.9].map(part => disc(from.mix(to, part), 3.0 + 4.0 * part))
}

// In a small close-up the number fills most of the hop, so the head is printed over its box.
fn numbered(number: Int, at: Point, nib: Pen, lines: Html, head: Html = "") -> Html {
  corner = at - point(badge_radius, badge_radius)
  (x, y, side) = (svg.number(corner.x), svg.number(corner.y), 2.0 * badge_radius)
  figure = number_style.centered("{number}", at + point(0.0, 3.9))
  "<g class='hop'>\n{lines}<rect x='{x}' y='{y}' width='{side}' height='{side}' rx='{nib.rounding}' fill='{nib.tint}' stroke='{nib.ink}' stroke-width='1.2'/>{head}{figure}</g>\n"
}

fn shaft(from: Point, to: Point, nib: Pen) -> Html {
  "<path d='{svg.lines([from, to])}' stroke='{nib.ink}' stroke-width='2.6' stroke-linecap='butt' stroke-dasharray='{nib.dashes}'/>\n"
}

pub fn arrow(cause: Cause, number: Int, from: Point, to: Point) -> Sign {
  (ahead, nib) = ((to - from).normalize_or_zero(), pen(cause))
  (neck, barb) = (to - ahead * head_length, ahead.perpendicular() * 5.0)
  head = svg.polygon([to, neck + barb, neck - barb], nib.ink)
  badge = from.mix(neck, 0.5)
  Sign {
    drawing: numbered(number, badge, nib, shaft(from, neck, nib), head),
    room: [room_for_number(badge)] + room_for_line(from, to),
  }
}

// The line stops at the shore, and its number stands behind that, on the cliff.
pub fn wasted(cause: Cause, number: Int, from: Point, shore: Point, ahead: Point) -> Sign {
  lines: Html = "{shaft(from, shore, pen(cause))}{svg.symbol(:bump, shore)}"
  badge = shore + ahead * 16.0
  Sign {
    drawing: numbered(number, badge, pen(cause), lines),
    room: [room_for_number(badge), disc(shore, footprint.star_radius)] + room_for_line(from, shore),
  }
}

pub fn sat_out(number: Int, at: Point) -> Html {
  numbered(number, at, Pen { ..pen(:current), ink: svg.blue, tint: "#c4e4f0" }, "")
}

pub fn morning(at: Point, radius: F64) -> Html {
  "<circle class='morning' cx='{svg.number(at.x)}' cy='{svg.number(at.y)}' r='{svg.number(radius)}' fill='none' stroke='{svg.violet}' stroke-width='1.6' stroke-dasharray='0 3.2'/>\n"
}

// `width` is from side to side.
pub fn hexagon(at: Point, width: F64) -> List<Point> {
  List.filled_by(6, corner => {
    at + plane.direction((30.0 + 60.0 * F64(corner)).to_radians()) * (width * plane.corner_distance)
  })
}

pub fn last_hexagon(at: Point, width: F64) -> Html {
  "<g class='end'>{svg.stroke(svg.lines(hexagon(at, width)) + "Z", svg.violet, 3.0)}</g>\n"
}

pub fn add_key(edit column: Column) {
  (left, middle, right) = (point(1.0, 11.0), point(22.0, 11.0), point(43.0, 11.0))
  rows: List<(Html, Text)> = [
    (morning(middle, 8.5), "Where the nut began the day"),
    (arrow(:current, 1, left, right).drawing, "Hop 1, by the current"),
    (sat_out(2, middle), "Hop 2, sat out in an eddy’s eye"),
    (arrow(:wind, 3, left, right).drawing, "Hop 3, by the wind"),
    (
      wasted(:wind, 4, left, point(20.0, 11.0), point(1.0, 0.0)).drawing,
      "Hop 4, wasted on a cliff",
    ),
    (course.ring(middle, 8.5), "Where it spent the night"),
    (last_hexagon(middle, 16.0), "Where the voyage ended"),
  ]

  column.heading("KEY TO THE CLOSE-UPS", Style { size: 15.0, face: :bold })
  for (sign, meaning) in rows {
    column.add("{sign}{Style { size: 13.0 }.left(meaning, point(51.0, 15.0))}", 24.5)
  }
}
