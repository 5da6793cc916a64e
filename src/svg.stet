// The inks, and the few SVG shapes that the page is made of.
import markup
import ./plane { Point }
import ./rect { Rect }

pub const paper = "#f3ecd9"
pub const black = "#1d1a17"
pub const red = "#c0281c"
pub const pale_red = "#f3907e"
pub const violet = "#5a1e9e"
pub const pale_violet = "#d9b6ff"
pub const blue = "#17455f"
pub const yellow = "#f7c93e"
pub const sea = "#e3e8d9"
pub const mesh = "#93aaa6"
pub const coral = "#eec3ae"
pub const shingle = "#b9b4ab"
pub const land = "#e0d2a6"

// Each is drawn around the origin, in symbols.svg, or in pictures.svg if only the solution has it.
// footprint.stet says how much room the chart's marks take up.
pub type Symbol =
  | current
  | clearing
  | eye
  | reef
  | sand
  | crabs
  | hill
  | ship
  | nut
  | burst
  | gust
  | compass_point
  | lily
  | cliff
  | seedling
  | seascape
  | banquet
  | wreck
  | brink
  | hourglass
  | bump

pub const symbols: Html = embed "symbols.svg"
pub const pictures: Html = embed "pictures.svg"

// A tenth of a unit is finer than any press.
pub fn number(x: F64) -> Text { x.to_fixed(1).without_trailing_zeros() }

pub fn pair(at: Point) -> Text { "{number(at.x)} {number(at.y)}" }

// Path data for straight lines through the points.
pub fn lines(points: [Point]) -> Text { "M" + points.map(at => pair(at)).join(" ") }

pub fn stroke(path: Str, color: Str, width: F64) -> Html {
  "<path d='{path}' fill='none' stroke='{color}' stroke-width='{width}'/>\n"
}

pub fn box(corner: Point, size: Point, color: Str) -> Html {
  stroke("M{pair(corner)}h{number(size.x)}v{number(size.y)}h{number(-size.x)}Z", color, 1.5)
}

pub fn moved(to: Point, content: Html) -> Html {
  "<g transform='translate({pair(to)})'>\n{content}</g>\n"
}

pub fn symbol(which: Symbol, at: Point, degrees: Int = 0, scale: F64 = 1.0) -> Html {
  var transform = "translate({pair(at)})"
  if degrees != 0 { transform.add(" rotate({degrees})") }
  if scale != 1.0 { transform.add(" scale({number(scale)})") }
  "<use href='#{which}' transform='{transform}'/>\n"
}

pub fn disc(at: Point, radius: F64, color: Str) -> Html {
  "<circle cx='{number(at.x)}' cy='{number(at.y)}' r='{number(radius)}' fill='{color}'/>\n"
}

pub fn polygon(corners: [Point], color: Str) -> Html {
  "<polygon points='{corners.map(at => pair(at)).join(" ")}' fill='{color}'/>\n"
}

// A box with round corners.
pub fn plate(area: Rect, color: Str) -> Html {
  (corner, size) = (area.least(), area.reach * 2.0)
  "<rect x='{number(corner.x)}' y='{number(corner.y)}' width='{number(size.x)}' height='{number(size.y)}' rx='5' fill='{color}'/>\n"
}

expect lines([plane.point(1.0, 2.26), plane.point(-30.0, 100.0)]) == "M1 2.3 -30 100"
