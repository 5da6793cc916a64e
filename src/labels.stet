// Finds room on the map for each label, near what it names and off all other ink.
import markup
import ./capsule { Capsule }
import ./coast { Coast }
import ./plane { Point, point }
import ./rose
import ./scale
import ./svg
import ./typeset { Style }

// What a label may cover at a price. `reach` is half of the width and height, and
// `cost` is for each unit of area that a label covers.
type Obstacle { center: Point, reach: Point, cost: F64 }

// The points that a label names, and those of other things that it could be taken to name.
pub data Subject {
  own: List<Point>,
  rivals: List<Point> = [],
  margin: F64 = 10.0,  // The label should be this much nearer to its subject than to any rival.
  coast_cost: F64 = 300.0,  // The cost of lying across a coast, and so rubbing some of it out.
  reefs: List<Point> = [],  // Those that it would seem to name, if it came close.
  elbow_room: F64 = 0.0,  // Later labels keep this much further from its ends.
  leader: F64? = none,  // If a line ties the label to its one point, it starts this far from that.
  is_always_tied: Bool = false,  // Otherwise it has the line only where it needs one.
}

pub const halo = 2.0                  // A label rubs out the ground this far around its letters.
const crowded_cost = 1500.0           // About the cost of standing two and a half hexagons away.
const fault_cost = 30000.0            // About the cost of standing eleven hexagons away.
const reef_berth = 30.0               // From a reef's center. Its coral reaches up to 20.
const reef_cost = 300.0               // For each unit that a label comes inside that.
const rose_berth = rose.radius + 3.0  // From its center.
const arms_length = 17.0              // A label is next to what's within this.
const leader_cost = 1000.0
const shortest_leader = 6.0
const leader_reach = point(2.0, 2.0)

// Every fourth row of places is halfway between two rows of arrows, where a label just fits.
const search_step = point(6.5, scale.cell_width * plane.row_height / 4.0)

pub type Labels {
  coast: Coast,
  shore: List<Point>,  // The drawn coastline's points, which are a few units apart.
  rose: Point?,        // The compass rose's center.
  obstacles: List<Obstacle> = [],
  ink: List<Capsule> = [],  // No label touches this.
  // These wipe the halftone from behind the labels. They go under the track and the land.
  pub readonly clearings: List<Html> = [],
  drawn: List<Html> = [],
}

pub fn Labels.new(coast: Coast, rose_at: Point? = none) -> Labels {
  shore = coast.outlines.flat_map(outline => outline.map(at => scale.project(at)))
  Labels { coast, shore, rose: rose_at }
}

pub fn Labels.avoid(edit self, center: Point, reach: Point, cost: F64) {
  @obstacles.push(Obstacle { center, reach, cost })
}

// `berth` is the room to leave around it.
pub fn Labels.keep_off(edit self, shapes: [Capsule], berth: F64 = halo) {
  for shape in shapes { @ink.push(shape.widened(berth)) }
}

fn Obstacle.overlap(self, center: Point, reach: Point) -> F64 {
  shared = (@center + @reach).min(center + reach) - (@center - @reach).max(center - reach)
  max(shared.x, 0.0) * max(shared.y, 0.0)
}

// The distance from a box to the nearest of the points.
pub fn gap(center: Point, reach: Point, points: [Point]) -> F64 {
  var least = F64.infinity()
  for at in points {
    least = min(least, ((center - at).abs() - reach).max(point(0.0, 0.0)).length())
  }

  least
}

// Whether any of the shore is under a label, or under its halo.
fn is_astride(center: Point, reach: Point, shore: [Point]) -> Bool {
  shore.any(
    at => (at.x - center.x).abs() < reach.x + halo and (at.y - center.y).abs() < reach.y + 4.0
  )
}

fn cost_under(obstacles: [Obstacle], center: Point, reach: Point) -> F64 {
  obstacles.sum(obstacle => obstacle.cost * obstacle.overlap(center, reach))
}

// How much nearer to its subject a label would have to be, to be clearly nearer than to any rival.
fn doubt(subject: Subject, center: Point, reach: Point) -> F64 {
  max(gap(center, reach, subject.own) + subject.margin - gap(center, reach, subject.rivals), 0.0)
}

fn needs_leader(subject: Subject, center: Point, reach: Point) -> Bool {
  subject.is_always_tied
    or doubt(subject, center, reach) > 0.0
    or (subject.leader is some(start) and gap(center, reach, subject.own) > start + arms_length)
}

// Points along the line from a subject to the nearest of its label, if it has one that would show.
fn leader(subject: Subject, center: Point, reach: Point) -> List<Point> {
  start = subject.leader else return []
  if not needs_leader(subject, center, reach) { return [] }
  anchor = subject.own[0]
  end = anchor.max(center - reach).min(center + reach)
  length = (end - anchor).length() - start
  if length < shortest_leader { return [] }
  first = anchor + (end - anchor).normalize_or_zero() * start
  steps = plane.floor(length / (2.0 * leader_reach.x)) + 1
  List.filled_by(steps + 1, step => first.mix(end, F64(step) / F64(steps)))
}

// Whether the compass rose would hide any of a label, or of its leader.
fn Labels.is_under_rose(self, center: Point, reach: Point, line: [Point]) -> Bool {
  at = @rose else return false
  gap(center, reach, [at]) < rose_berth or line.any(part => (part - at).length() < rose_berth)
}

// The shape of a label's letters. Its round ends stand a little beyond them.
fn body(center: Point, reach: Point) -> Capsule {
  half = point(reach.x - halo, 0.0)
  Capsule { from: center - half, to: center + half, radius: reach.y }
}

type Room { center: Point, cost: F64 }

// The places for a box inside the map that are within `range` of the anchor, but not within
// `searched`. Each costs what its distance does, and the cheapest is first.
fn rooms_around(anchor: Point, reach: Point, searched: F64, range: F64) -> List<Room> {
  (least, most) = (reach + point(2.0, 2.0), point(scale.width - 2.0, scale.height - 2.0) - reach)
  origin = point(anchor.x, scale.cell_width / 2.0)
  span = reach + point(range, range)
  first = ((anchor - span).max(least) - origin).over(search_step)
  last = ((anchor + span).min(most) - origin).over(search_step)
  var rooms = List<Room>()
  for down in -plane.floor(-first.y)..=plane.floor(last.y) {
    for across in -plane.floor(-first.x)..=plane.floor(last.x) {
      center = origin + point(F64(across), F64(down)).times(search_step)
      away = gap(center, reach, [anchor])
      if searched <= away < range {
        rooms.push(Room { center, cost: distance_cost(away) + (center - anchor).length() })
      }
    }
  }

  rooms.sorted_by(room => room.cost)
}

fn distance_cost(away: F64) -> F64 { away * away / 5.0 }

// The part of the map that's within a box, which is quicker to search than the whole.
type Patch { ink: List<Capsule>, obstacles: List<Obstacle>, shore: List<Point> }

fn Labels.patch(self, center: Point, reach: Point) -> Patch {
  box = Capsule { from: center - reach, to: center + reach, radius: 2.0 * halo }
  Patch {
    ink: @ink.filter(shape => shape.is_near(box)),
    obstacles: @obstacles.filter(obstacle => obstacle.overlap(center, reach) > 0.0),
    shore: @shore.filter(at => is_astride(center, reach, [at])),
  }
}

// What a label would cost here, apart from its distance, or none if it can't stand here.
fn Labels.price(self, patch: Patch, subject: Subject, center: Point, reach: Point) -> F64? {
  letters = body(center, reach)
  if patch.ink.any(shape => shape.touches(letters)) { return none }
  line = leader(subject, center, reach)
  if @is_under_rose(center, reach, line) { return none }
  is_in_doubt = line.is_empty() and needs_leader(subject, center, reach)
  crossed = patch.obstacles.filter(obstacle => obstacle.center != subject.own[0])
  (if is_in_doubt { fault_cost } else { 0.0 })
    + (if line.is_empty() { 0.0 } else { leader_cost })
    + 20.0 * doubt(subject, center, reach)
    + line.sum(at => cost_under(crossed, at, leader_reach))
    + reef_cost * max(reef_berth - gap(center, reach, subject.reefs), 0.0)
    + (if is_astride(center, reach, patch.shore) { subject.coast_cost } else { 0.0 })
    + cost_under(patch.obstacles, center, reach)
}

// Returns the cheapest place for a box. The search widens until nowhere further could be cheaper.
fn Labels.find_room(self, subject: Subject, reach: Point) -> Room {
  var anchor = point(0.0, 0.0)
  for at in subject.own { anchor += at * (1.0 / F64(subject.own.size)) }
  var best: Room? = none, searched = 0.0
  for range in [50.0, 100.0, 200.0, 400.0, 2.0 * scale.width] {
    if best is some(found) and found.cost <= distance_cost(searched) { break }
    patch = @patch(anchor, reach * 2.0 + point(range, range))
    for room in rooms_around(anchor, reach, searched, range) {
      least = best?.cost else F64.infinity()
      if least <= room.cost { break }
      price = @price(patch, subject, room.center, reach) else continue
      if room.cost + price < least { best = Room { ..room, cost: room.cost + price } }
    }

    searched = range
  }

  best else panic("the labels fill only a small part of the map")
}

fn reach_of(text: Str, style: Style) -> Point {
  point(style.width(text) / 2.0 + halo, style.size * 0.45)
}

// Whether these words could go clearly by their subject, and hide little.
pub fn Labels.has_room(self, text: Str, style: Style, subject: Subject) -> Bool {
  @find_room(subject, reach_of(text, style)).cost <= crowded_cost
}

pub fn Labels.add(edit self, text: Str, style: Style, subject: Subject) {
  reach = reach_of(text, style)
  center = @find_room(subject, reach).center
  @keep_off([body(center, reach + point(subject.elbow_room, 0.0))])
  @avoid(center, reach, 50.0)
  @clearings.push(svg.plate(center, reach + point(1.5, 2.5), svg.sea))

  line = leader(subject, center, reach)
  for at in line { @avoid(at, leader_reach, 50.0) }
  if not line.is_empty() {
    path = svg.lines([line[0], line[line.size - 1]])
    @clearings.push(svg.stroke(path, svg.sea, 5.0))
    @drawn.push(svg.stroke(path, style.color, 1.3))
  }

  // A halo clears the ink around each letter. It's the color of land only if it's all on land.
  is_inland =
    not is_astride(center, reach, @shore) and not @coast.is_offshore(scale.unproject(center))
  ground = if is_inland { svg.land } else { svg.sea }

  // The letters' ink is centered, and some of them go below the line.
  drop = if text.chars.any(letter => "fgjpqyJQ,".chars.has(letter)) { 0.24 } else { 0.34 }
  lettering = style.centered(text, center + point(0.0, style.size * drop))
  @drawn.push("<g stroke='{ground}' stroke-width='{2.0 * halo}'>{lettering}</g>{lettering}")
}

pub fn Labels.draw(self) -> Html { Html.join(@drawn) }
