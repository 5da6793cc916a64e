// Draws the nut's track, up to press time.
import markup
import ./chart { Chart }
import ./drift { Rebuff }
import ./editor
import ./hex { Cell, Heading }
import ./plane { Point, point }
import ./puzzle { Puzzle }
import ./scale { locate }
import ./svg

const band_width = 9.0
pub const night_radius = 12.0
const ship_scale = 0.7

// The map's marks are printed over this, so it's a pale band and rings, in which they can be read.
// The land is too, so that the band's width never puts it ashore.
pub fn draw(drawn: Puzzle) -> Html {
  track = drawn.track
  line = svg.lines(track.path.map(cell => locate(cell)))
  var parts: List<Html> = [svg.stroke(line, svg.pale_red, band_width)]
  for night in [track.path[0]] + track.nights {
    parts.push(svg.disc(locate(night), night_radius + 0.8, svg.red))
    parts.push(svg.disc(locate(night), night_radius - 0.8, svg.pale_red))
  }

  "<g id='track'>\n{parts}</g>\n"
}

// The ship, the near miss and the nut, which has a clearing for its cell's mark.
pub fn emblems(drawn: Puzzle) -> Html {
  track = drawn.track
  var parts: List<Html> = [
    svg.symbol(:ship, berth(drawn.setup.chart, track.path), scale: ship_scale),
  ]
  if editor.near_miss(track) is some(miss) { parts.push(svg.symbol(:burst, impact(miss))) }
  nut = locate(track.position())
  parts.push(svg.symbol(:nut, nut))
  parts.push(match drawn.setup.chart.at(track.position()) {
    :current(heading) => svg.symbol(:clearing, nut, heading.degrees)
    else => svg.disc(nut, 10.0, svg.sea)
  })

  "<g id='emblems'>\n{parts}</g>\n"
}

// The ship lies just north or south of the launch, between two rows of arrows. It takes the side
// with less land and less track.
pub fn berth(chart: Chart, path: [Cell]) -> Point {
  launch = path[0]
  (_, down) = [
    ([Heading.north_west, :north_east], -17.0),
    ([:south_west, :south_east], 19.0),
  ].min_by(((headings, _)) => {
    cells = headings.filter_map(heading => launch.neighbor(heading))
    2 * cells.count(cell => not chart.at(cell).is_water()) + cells.count(cell => path.has(cell))
  }) else panic("there are two sides")

  locate(launch) + point(0.0, down)
}

pub fn impact(miss: Rebuff) -> Point { locate(miss.from).mix(locate(miss.cliff), 0.6) }
