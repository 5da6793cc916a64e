// Draws one day's hops on an enlarged piece of the chart.
import markup
import ./capsule { Capsule, disc }
import ./chart { Chart }
import ./coast { Coast }
import ./course
import ./footprint
import ./hex
import ./logbook { Day, Hop }
import ./map
import ./plane { Point, point }
import ./rect { Rect }
import ./scale { locate }
import ./signs
import ./svg
import ./typeset { Style }

const greatest_zoom = 2.0
const lane_width = 16.0
const shortest_line = 6.0
const shortest_leader = 5.0
const ring_gap = 3.0  // Between a morning's ring and a night's, if one goes around the other.

// The room that's left around these things, for the names and numbers that come later.
const ring_berth = 1.5
const box_berth = 2.0
const leader_berth = 3.0

const side_berth = 2.0    // A name's middle is this far inside its hexagon, or else it's tied.
const leader_start = 2.5  // How far outside a ring a name's line starts.

// The costs of a box's place, where going one unit deep into something costs 1.
const stray_cost = 0.3    // For each unit that it's beyond `stray_limit`.
const coast_cost = 0.6    // For each corner that's across a coast from its hexagon's center.
const stray_limit = 0.38  // From that center, in widths of a hexagon.

const spotlight = "#fdfbf3"
const name_style = Style { size: 10.5 }

// A hexagon that the nut was in or tried, with its center on the chart.
data Stop { name: Text, at: Point }

fn stop_at(cell: hex.Cell) -> Stop { Stop { name: cell.reference(), at: locate(cell) } }

fn aim(hop: Hop) -> Stop {
  match hop.outcome {
    :afloat(cell) | :cliff(cell) | :sprouted(cell) | :eaten(cell) | :wrecked(cell) => stop_at(cell)
    :eye => stop_at(hop.from)
    :lost(heading) => Stop {
      name: "lost",
      at: locate(hop.from) + plane.step(heading) * scale.cell_width,
    }
  }
}

// `origin` is where the chart's top left corner would fall. `taken` has discs that cover what's
// been drawn so far.
type View { coast: Coast, size: Point, origin: Point, zoom: F64, taken: List<Capsule> = [] }

// The closest view that has the whole of each hexagon.
fn View.new(coast: Coast, stops: [Stop], size: Point) -> View {
  var least = stops[0].at, most = stops[0].at
  for stop in stops {
    least = least.min(stop.at)
    most = most.max(stop.at)
  }

  span = most - least + point(1.0, 2.0 * plane.corner_distance) * scale.cell_width
  fit = min(min((size.x - 4.0) / span.x, (size.y - 4.0) / span.y), greatest_zoom)
  zoom = (fit * 100.0).floor() / 100.0
  View { coast, size, origin: size * 0.5 - least.mix(most, 0.5) * zoom, zoom }
}

fn View.show(self, on_chart: Point) -> Point { @origin + on_chart * @zoom }

fn View.is_land(self, at: Point) -> Bool {
  @coast.is_land(scale.unproject((at - @origin) * (1.0 / @zoom)))
}

fn View.holds(self, box: Rect) -> Bool {
  Rect { center: at, reach } = box
  reach.x < at.x < @size.x - reach.x and reach.y < at.y < @size.y - reach.y
}

// The marks grow less than the hexagons, which leaves room between them for the hops.
fn View.mark_scale(self) -> F64 { max(0.7 * @zoom, 0.9) }

fn View.ring_radius(self) -> F64 { footprint.ring_radius * @mark_scale() }

// How deep a box goes into the things that it has to keep off.
fn View.overlap(self, box: Rect) -> F64 {
  @taken.sum(thing => max(thing.radius - box.gap(thing.from), 0.0))
}

// What a box would cost here, by what it covers, and by straying from its hexagon or over a coast.
fn View.cost(self, box: Rect, hexagon: Point) -> F64 {
  Rect { center: at, reach } = box
  corners = [reach, reach * -1.0, point(reach.x, -reach.y), point(-reach.x, reach.y)]
  @overlap(box)
    + stray_cost * max((at - hexagon).length() - stray_limit * scale.cell_width * @zoom, 0.0)
    + coast_cost * F64(corners.count(corner => @is_land(at + corner * 1.3) != @is_land(hexagon)))
}

// The places in view for a box by a hexagon's mark, at these shares of a ring's radius from its
// center. Above and below come first, as no hop goes that way.
fn View.around(self, center: Point, reach: Point, shares: [F64]) -> List<Rect> {
  places = shares.flat_map(share => {
    [270, 90, 300, 240, 60, 120, 330, 210, 30, 150, 0, 180].map(degrees => {
      out = plane.direction(F64(degrees).to_radians())
      away = share * @ring_radius() + box_berth + reach.dot(out.abs())
      Rect { center: center + out * away, reach }
    })
  })

  places.filter(box => @holds(box))
}

fn View.occupy(edit self, box: Rect) {
  Rect { center: at, reach } = box
  for side in [-1.0, 0.0, 1.0] {
    @taken.push(disc(at + point(side * (reach.x - reach.y), 0.0), reach.y + box_berth))
  }
}

// Finds room for a box by a hexagon's mark.
fn View.beside(edit self, center: Point, reach: Point) -> Point {
  best = @around(center, reach, [1.0, 0.75, 0.5]).min_by(box => @cost(box, center))
    else panic("some place by a hexagon is inside the frame")

  @occupy(best)
  best.center
}

// How far to one side a hop is drawn, so that those between the same two hexagons lie abreast.
fn lane(hops: [Hop], index: Int) -> Point {
  ends = hops.map(hop => (locate(hop.from), aim(hop).at))
  (from, to) = ends[index]
  abreast = ends.filter(pair => pair == (from, to) or pair == (to, from))
  place = ends[..index].count(pair => abreast.has(pair))
  right = (abreast[0].1 - abreast[0].0).normalize_or_zero().perpendicular()
  right * (lane_width * (F64(abreast.size - 1) / 2.0 - F64(place)))
}

// The sign for a hop that went somewhere, or tried to.
fn View.draw_hop(edit self, hops: [Hop], index: Int) -> Html? {
  hop = hops[index]
  if hop.outcome is :eye { return none }
  aside = lane(hops, index) * (1.0 / @zoom)
  (from, to) = (locate(hop.from) + aside, aim(hop).at + aside)
  ahead = (to - from).normalize_or_zero()
  clear = footprint.hop_berth * @mark_scale()
  is_wasted = hop.outcome is :cliff(_)
  end = if is_wasted { @show(course.landfall(@coast, from, to)) } else { @show(to) - ahead * clear }

  // A cliff may come right up to the mark, and the line still has to start at sea.
  start = @show(from) + ahead * min(clear, (end - @show(from)).length() - shortest_line)
  sign = if is_wasted {
    signs.wasted(hop.cause, index + 1, start, end, ahead)
  } else {
    signs.arrow(hop.cause, index + 1, start, end)
  }

  @taken += sign.room
  sign.drawing
}

fn View.draw_hops(edit self, hops: [Hop]) -> List<Html> {
  // A hop that's sat out is only a number, which goes wherever the others leave room.
  moves = List.filled_by(hops.size, i => @draw_hop(hops, i))
  reach = point(signs.badge_radius, signs.badge_radius)
  List.filled_by(hops.size, i => {
    moves[i] else signs.sat_out(i + 1, @beside(@show(locate(hops[i].from)), reach))
  })
}

// A mark that the frame would cut is left out. No stop's is so near to it.
fn View.draw_marks(edit self, chart: Chart) -> List<Html> {
  var marks = List<Html>()
  radius = @ring_radius()
  for cell in hex.all_cells() {
    at = @show(locate(cell))
    if not @holds(Rect { center: at, reach: point(radius, radius) }) { continue }
    mark = map.mark(chart.at(cell), at, @mark_scale()) else continue
    marks.push(mark)
    @taken += footprint.in_close_up(chart.at(cell), at, radius)
  }

  marks
}

fn View.draw_rings(edit self, day: Day, is_last: Bool) -> List<Html> {
  (morning, night) = (@show(locate(day.hops[0].from)), day.night().map(cell => @show(locate(cell))))

  // If the nut ends the day where it began, one ring goes around the other.
  radius = @ring_radius() + if night == morning { ring_gap } else { 0.0 }
  var rings: List<Html> = [signs.morning(morning, radius)]
  @taken.push(disc(morning, radius + ring_berth))
  if night is some(at) {
    rings.push("<g class='night'>{course.ring(at, @ring_radius())}</g>\n")
    @taken.push(disc(at, @ring_radius() + ring_berth))
  }

  if is_last {
    end = night else @show(aim(day.hops[day.hops.size - 1]).at)
    rings.push(signs.last_hexagon(end, scale.cell_width * @zoom))
  }

  rings
}

// Whether a point is well inside the hexagon that has this center.
fn View.is_within(self, at: Point, center: Point) -> Bool {
  hex.Heading.all.all(side => {
    (at - center).dot(plane.step(side)) < scale.cell_width * @zoom / 2.0 - side_berth
  })
}

// The line that ties a name to its hexagon's mark, unless the name's middle is in the hexagon.
fn View.leader(self, name: Rect, center: Point) -> Capsule? {
  if @is_within(name.center, center) { return none }
  to = name.widened(point(1.0, 1.0)).nearest(center)
  from = center
    + (to - center).normalize_or_zero() * min(@ring_radius() + leader_start, (to - center).length())
  Capsule { from, to, radius: 0.5 }
}

// A name shouldn't touch anything, and nor should its line, which has to be long enough to show.
fn View.count_faults(self, box: Rect, center: Point) -> Int {
  covered = if @overlap(box) > 0.0 { 1 } else { 0 }
  line = @leader(box, center) else return covered
  covered
    + (if line.length() < shortest_leader { 1 } else { 0 })
    + @taken.count(thing => thing.from != center and line.touches(thing))
}

fn View.draw_name(edit self, stop: Stop) -> Html {
  center = @show(stop.at)
  reach =
    point(name_style.width(stop.name) / 2.0, if typeset.descends(stop.name) { 4.8 } else { 4.0 })
  box = @around(center, reach, [1.0, 0.75, 0.5, 1.25, 1.5, 1.75, 2.0, 2.5, 3.0]).min_by(place => {
    (@count_faults(place, center), not @is_within(place.center, center), @cost(place, center))
  }) else panic("some place by a hexagon is inside the frame")

  var tie: Html = ""
  if @leader(box, center) is some(line) {
    tie = svg.stroke(svg.lines([line.from, line.to]), svg.black, 0.8)
    for part in [0.0, 0.25, 0.5, 0.75] {
      @taken.push(disc(line.from.mix(line.to, part), leader_berth))
    }
  }

  @occupy(box)
  name = name_style.around(stop.name, box.center)
  "<g stroke='{spotlight}' stroke-width='3'>{name}</g>{tie}{name}"
}

// The mesh and the land are the chart's own, which has to be on the same page.
fn View.draw_ground(self, stops: [Stop]) -> Html {
  hexagons = stops.map(stop => signs.hexagon(stop.at, scale.cell_width))
  outlines = hexagons.map(corners => svg.lines(corners) + "Z").join("")
  """
    <g class='ground' transform='translate({svg.pair(@origin)}) scale({@zoom})'>
    <g clip-path='url(#frame)'><rect width='{scale.width}' height='{svg.number(scale.height)}' fill='{svg.sea}'/>
    {hexagons.map(corners => svg.polygon(corners, spotlight))}<use href='#mesh' stroke='{svg.mesh}' stroke-width='0.5'/><use href='#ground'/></g>
    {svg.stroke(outlines, "#5f7773", 0.7)}{svg.box(point(0.0, 0.0), point(scale.width, scale.height), svg.black)}</g>

    """
}

// `index` is the day's place in the log.
pub fn draw(log: [Day], index: Int, chart: Chart, coast: Coast, size: Point) -> Html {
  day = log[index]
  var stops: List<Stop> = [stop_at(day.hops[0].from)]
  for hop in day.hops { stops.push_unique(aim(hop)) }
  var view = View(coast, stops, size)
  rings = view.draw_rings(day, is_last: index == log.size - 1)
  marks = view.draw_marks(chart)
  hops = view.draw_hops(day.hops)
  names = stops.map(stop => view.draw_name(stop))
  """
    <clipPath id='close-up-{index}'><rect width='{svg.number(size.x)}' height='{svg.number(size.y)}'/></clipPath>
    <g clip-path='url(#close-up-{index})'>
    {view.draw_ground(stops)}</g>
    {svg.box(point(0.0, 0.0), size, svg.black)}{rings}<g class='names'>
    {names}</g>
    {hops}<g class='marks'>
    {marks}</g>

    """
}
