// Draws the nut's track, up to press time.
import markup
import ./capsule { Capsule, disc }
import ./chart { Chart }
import ./drift { Rebuff, Voyage }
import ./editor
import ./footprint
import ./hex { Cell, Heading }
import ./plane { Point, point }
import ./puzzle { Puzzle }
import ./scale { locate }
import ./svg

pub const band_width = 9.0
const ship_scale = 0.7

// The launch, and then each night.
fn stops(track: Voyage) -> List<Cell> { [track.path[0]] + track.nights }

// The ring at each stop. The last is hidden by the nut, so it has the nut's size.
pub fn rings(track: Voyage) -> List<Capsule> {
  stops(track).map(cell => {
    is_nut = cell == track.position()
    disc(locate(cell), if is_nut { footprint.nut_radius } else { footprint.ring_radius })
  })
}

// The map's marks are printed over this, so it's a pale band and rings, in which they can be read.
// The land is too, so that the band's width never puts it ashore.
pub fn draw(drawn: Puzzle) -> Html {
  track = drawn.track
  line = svg.lines(track.path.map(cell => locate(cell)))
  var parts: List<Html> = [svg.stroke(line, svg.pale_red, band_width)]
  for night in stops(track) {
    parts.push(svg.disc(locate(night), footprint.ring_radius + 0.8, svg.red))
    parts.push(svg.disc(locate(night), footprint.ring_radius - 0.8, svg.pale_red))
  }

  "<g id='track'>\n{parts}</g>\n"
}

// The ship and the near miss.
pub fn emblems(drawn: Puzzle) -> Html {
  track = drawn.track
  var parts = List<Html>()
  if berth(drawn.setup.chart, track.path) is some(at) {
    parts.push(svg.symbol(:ship, at, scale: ship_scale))
  }

  if editor.near_miss(track) is some(miss) { parts.push(svg.symbol(:burst, impact(miss))) }
  "<g id='emblems'>\n{parts}</g>\n"
}

// The nut is turned so that its three eyes are beside its cell's arrow, which gets a thin pale
// margin. Like the track, it goes under the land.
pub fn nut(drawn: Puzzle) -> Html {
  at = locate(drawn.track.position())
  parts: Html = match drawn.setup.chart.at(drawn.track.position()) {
    :current(heading) => {
      husk = svg.symbol(:nut, at, (heading.degrees + 60) % 180 - 60)
      "{husk}<g stroke='{svg.paper}' stroke-width='2.8'>{svg.symbol(:current, at, heading.degrees)}</g>"
    }
    else => "{svg.symbol(:nut, at)}{svg.disc(at, footprint.eye_radius - 1.0, svg.sea)}"
  }

  "<g id='press-time'>\n{parts}</g>\n"
}

// The ship lies just north or south of the launch, between two arrows of the next row.
table Berth | between: [Heading; 2]      | down: F64 {
  north     | [:north_west, :north_east] | -17.0
  south     | [:south_west, :south_east] | 19.0
}

fn Berth.cells(self, launch: Cell) -> List<Cell> {
  @between.filter_map(heading => launch.neighbor(heading))
}

// The open side with less track. If neither side is open, the ship has sailed on and isn't drawn.
fn berth(chart: Chart, path: [Cell]) -> Point? {
  launch = path[0]
  open = Berth.all.filter(side => side.cells(launch).all(cell => chart.at(cell).is_water()))
  best = try open.min_by(side => side.cells(launch).count(cell => path.has(cell)))
  locate(launch) + point(0.0, best.down)
}

// The disc that covers the ship, unless it has sailed on.
pub fn ship(chart: Chart, track: Voyage) -> List<Capsule> {
  at = berth(chart, track.path) else return []
  [disc(at, footprint.ship_radius)]
}

pub fn impact(miss: Rebuff) -> Point { locate(miss.from).mix(locate(miss.cliff), 0.6) }
