// Finds room on the map for each label, near what it names and off all other ink.
import markup
import ./capsule { Capsule }
import ./coast { Coast }
import ./footprint
import ./leaders
import ./plane { Point, point }
import ./rect { Rect }
import ./rose
import ./scale
import ./svg
import ./typeset { Style }

// What a label may cover at a price. `cost` is for each unit of area that a label covers.
type Obstacle { area: Rect, cost: F64 }

// The discs that make up what a label names, and the other things that it could be taken to name.
pub data Subject {
  own: List<Capsule>,
  rivals: List<Capsule> = [],
  off_limits: List<Capsule> = [],  // The label doesn't touch these, though its line may.
  margin: F64 = 10.0,  // With no line, it's this much nearer to its subject than to any rival.
  coast_cost: F64 = 1500.0,  // The cost of lying across a coast, and so rubbing some of it out.
  reefs: List<Capsule> = [],  // The centers of those that it would seem to name, if it came close.
  elbow_room: F64 = 0.0,  // Later labels keep this much further from its ends.
  is_always_tied: Bool = false,  // Otherwise it has a line only where it needs one.
}

const halo = 2.0  // A label rubs out the ground this far around its letters.
const arms_length = 17.0  // A label is next to what's within this.
const rival_berth = 8.0  // Even a label with a line keeps this far from a rival.
const reef_berth = footprint.reef_radius + 10.0  // From its center.
const rose_berth = rose.radius + 3.0  // From its center.
const shortest_leader = 6.0
const most_tries = 6

const leader_cost = 1000.0   // About the cost of standing two hexagons away.
const crowded_cost = 2500.0  // About three.
const far_cost = 10000.0     // About six.
const fault_cost = 30000.0   // About eleven. A line pays this for each thing that it runs through.

// These are for each unit of distance.
const crossing_cost = 70.0       // That a line runs along what it may cross.
const rival_cost = 150.0         // That a label with a line stands too close to a rival.
const reef_cost = 300.0          // That a label comes inside a reef's berth.
const false_start_cost = 1000.0  // That a line starts inside a rival's.

// Every fourth row of places is halfway between two rows of arrows, where a label just fits.
const search_step = point(6.5, scale.cell_width * plane.row_height / 4.0)

pub type Labels {
  coast: Coast,
  shore: List<Point>,  // The drawn coastline's points, which are a few units apart.
  rose: Point?,        // The compass rose's center.
  obstacles: List<Obstacle> = [],
  no_labels: List<Capsule> = [],
  no_lines: List<Capsule> = [],
  crossable: List<Capsule> = [],
  bodies: List<Capsule> = [],  // Those of the labels so far.
  // These wipe the halftone from behind the labels. They go under the track and the land.
  pub readonly clearings: List<Html> = [],
  drawn: List<Html> = [],
}

pub fn Labels.new(coast: Coast, rose_at: Point? = none) -> Labels {
  shore = coast.outlines.flat_map(outline => outline.map(at => scale.project(at)))
  Labels { coast, shore, rose: rose_at }
}

pub fn Labels.avoid(edit self, area: Rect, cost: F64) { @obstacles.push(Obstacle { area, cost }) }

// Keeps the labels and their lines off these shapes. `berth` is the room that a label leaves.
pub fn Labels.keep_off(edit self, shapes: [Capsule], berth: F64 = halo) {
  for shape in shapes { @no_labels.push(shape.widened(berth)) }
  @no_lines.extend(shapes)
}

// A line may cross these, but pays for each stretch that's on or beside them.
pub fn Labels.keep_labels_off(edit self, shapes: [Capsule]) {
  for shape in shapes { @no_labels.push(shape.widened(halo)) }
  @crossable.extend(shapes)
}

// Whether any of the shore is under a label, or under its halo.
fn is_astride(box: Rect, shore: [Point]) -> Bool {
  Rect { center, reach } = box.widened(point(halo, 4.0))
  shore.any(at => (at.x - center.x).abs() < reach.x and (at.y - center.y).abs() < reach.y)
}

fn cost_under(obstacles: [Obstacle], box: Rect) -> F64 {
  obstacles.sum(obstacle => obstacle.cost * obstacle.area.shared_area(box))
}

// The shape of a label's letters. Its round ends stand a little beyond them.
fn body(box: Rect) -> Capsule {
  half = point(box.reach.x - halo, 0.0)
  Capsule { from: box.center - half, to: box.center + half, radius: box.reach.y }
}

// `way` leads from the subject to the label, and is drawn if the label is tied.
type Room { box: Rect, cost: F64, way: Capsule? = none, is_tied: Bool = false }

// The places for a box inside the map that are within `range` of the anchor, but not within
// `searched`. Each costs what its distance does, and the cheapest is first.
fn rooms_around(anchor: Point, reach: Point, searched: F64, range: F64) -> List<Room> {
  (least, most) = (reach + point(2.0, 2.0), point(scale.width - 2.0, scale.height - 2.0) - reach)
  origin = point(anchor.x, scale.cell_width / 2.0)
  span = reach + point(range, range)
  first = ((anchor - span).max(least) - origin).over(search_step)
  last = ((anchor + span).min(most) - origin).over(search_step)
  var rooms = List<Room>()
  for down in -plane.floor(-first.y)..=plane.floor(last.y) {
    for across in -plane.floor(-first.x)..=plane.floor(last.x) {
      center = origin + point(F64(across), F64(down)).times(search_step)
      box = Rect { center, reach }
      away = box.gap(anchor)
      if searched <= away < range {
        rooms.push(Room { box, cost: distance_cost(away) + (center - anchor).length() })
      }
    }
  }

  rooms.sorted_by(room => room.cost)
}

fn distance_cost(away: F64) -> F64 { away * away / 5.0 }

// The part of the map that's around a subject, which is quicker to search than the whole.
type Patch {
  subject: Subject,
  rose: Capsule?,
  obstacles: List<Obstacle>,
  shore: List<Point>,
  no_labels: Map<Int, List<Capsule>>,  // For each row of places, those that are level with it.
  no_lines: List<Capsule>,
  crossable: List<Capsule>,
  bodies: List<Capsule>,
}

fn row_at(y: F64) -> Int { plane.floor(y / search_step.y) }

fn by_row(shapes: [Capsule], reach: Point) -> Map<Int, List<Capsule>> {
  var rows = Map<Int, List<Capsule>>()
  for shape in shapes {
    (top, bottom) = (min(shape.from.y, shape.to.y), max(shape.from.y, shape.to.y))
    for row in row_at(top - shape.radius - reach.y)..=row_at(bottom + shape.radius + reach.y) {
      rows.get_or_insert(row, []).push(shape)
    }
  }

  rows
}

// It has all that could matter to a label that's centered within `span` of the anchor.
fn Labels.patch(self, subject: Subject, anchor: Point, span: Point, reach: Point) -> Patch {
  var room = span + reach
  for disc in subject.own {
    room = room.max((disc.from - anchor).abs() + point(disc.radius, disc.radius))
  }

  (area, margin) = (Rect { center: anchor, reach: room }, 2.0 * halo)
  sight = margin + (reach.x + arms_length + subject.margin)
  rivals = subject.rivals.filter(disc => area.is_near(disc, sight))
  foreign = subject.off_limits.filter(shape => area.is_near(shape, margin))
  barred = @no_labels.filter(shape => area.is_near(shape, margin))
    + foreign.map(shape => shape.widened(halo))
  Patch {
    subject: Subject { ..subject, rivals },
    rose: @rose.map(at => capsule.disc(at, rose_berth)),
    obstacles: @obstacles.filter(obstacle => obstacle.area.shared_area(area) > 0.0),
    shore: @shore.filter(at => is_astride(area, [at])),
    no_labels: by_row(barred, reach),
    no_lines: @no_lines.filter(shape => area.is_near(shape, margin)) + rivals,
    crossable: @crossable.filter(shape => area.is_near(shape, margin)) + foreign,
    bodies: @bodies,
  }
}

fn Patch.is_under_rose(self, shape: Capsule) -> Bool { @rose is some(rim) and rim.touches(shape) }

// Ties a label here to this part of its subject, by the first line that crosses nothing, or else by
// the plainest. It may cross whatever is centered on the part, such as the diamond around a ring,
// and may graze what overlaps it.
fn Patch.tie(self, room: Room, part: Capsule) -> Room? {
  if room.box.clearance(part) < shortest_leader { return none }
  span = rect.spanning(part.from.min(room.box.least()), part.from.max(room.box.most()))
  near = @no_lines
    .filter(shape => span.is_near(shape, part.radius + leaders.berth) and shape.from != part.from)
    .map(shape => if shape.touches(part) { shape.widened(-leaders.berth / 2.0) } else { shape })
  ways = leaders.ways_to(part, room.box).filter(way => not @is_under_rose(way))
  line = try (ways.first_where(way => not near.any(shape => shape.touches(way))) else ways.first())
  rival = rect.only(line.from).least_clearance(@subject.rivals)
  cost = leader_cost
    + fault_cost * F64(near.count(shape => shape.touches(line)))
    + (distance_cost(line.length()) - distance_cost(ways[0].length()))
    + false_start_cost * max(rival_berth - rival, 0.0)
    + crossing_cost * leaders.length_along(@crossable, line)
  Room { ..room, cost: room.cost + cost, way: line, is_tied: true }
}

// Whether a label's middle is nearest to its subject too, and no other label comes between them.
fn Patch.is_in_plain_sight(self, center: Point, way: Capsule) -> Bool {
  own = rect.only(center).least_clearance(@subject.own)
  rect.only(center).least_clearance(@subject.rivals) > own + rival_berth
    and not @bodies.any(other => other.touches(way))
}

// Adds the other costs of a place to that of its distance, and a line if the label needs one there.
// Returns none if it can't stand there for less than `budget`.
fn Patch.appraise(self, room: Room, budget: F64) -> Room? {
  (box, letters) = (room.box, body(room.box))
  is_barred = @no_labels.get(row_at(box.center.y)) is some(level)
    and level.any(shape => shape.touches(letters))
  if is_barred or @is_under_rose(letters) { return none }
  rival = box.least_clearance(@subject.rivals)
  if rival < rival_berth { return none }

  part = @subject.own.min_by(disc => box.clearance(disc)) else panic("no subject")
  away = box.clearance(part)
  doubt = max(away + @subject.margin - rival, 0.0)
  cost = room.cost
    + 20.0 * doubt
    + rival_cost * min(doubt, max(2.5 * @subject.margin - rival, 0.0))
    + reef_cost * max(reef_berth - box.least_clearance(@subject.reefs), 0.0)
    + (if is_astride(box, @shore) { @subject.coast_cost } else { 0.0 })
    + cost_under(@obstacles, box)
  if cost >= budget { return none }

  way = Capsule { from: part.from, to: box.nearest(part.from), radius: 0.0 }
  is_plain = away <= arms_length and doubt == 0.0 and @is_in_plain_sight(box.center, way)
  if is_plain and not @subject.is_always_tied { return Room { box, cost, way } }
  if cost + leader_cost >= budget { return none }
  tied = try @tie(Room { box, cost }, part)
  if tied.cost < budget { tied } else { none }
}

// Returns the cheapest place for a box. The search widens until nowhere further could be cheaper.
fn Labels.find_room(self, subject: Subject, reach: Point) -> Room {
  var anchor = point(0.0, 0.0)
  for disc in subject.own { anchor += disc.from * (1.0 / F64(subject.own.size)) }
  var best: Room? = none, searched = 0.0
  for range in [50.0, 100.0, 200.0, 400.0, 2.0 * scale.width] {
    if best is some(found) and found.cost <= distance_cost(searched) { break }
    patch = @patch(subject, anchor, reach + point(range, range), reach)
    for room in rooms_around(anchor, reach, searched, range) {
      least = best?.cost else F64.infinity()
      if least <= room.cost { break }
      if patch.appraise(room, least) is some(found) { best = found }
    }

    searched = range
  }

  best else panic("the labels fill only a small part of the map")
}

fn reach_of(text: Str, style: Style) -> Point {
  point(style.width(text) / 2.0 + halo, style.size * 0.45)
}

// `brief` is printed instead if there's little room for the words.
pub data Label { words: Text, style: Style, subject: Subject, brief: Text? = none }

// Places the labels in order. If one is left with a bad place, it tries again with that one first.
pub fn Labels.arrange(self, wanted: [Label]) -> Labels {
  var order = copy wanted, tries = List<(F64, Labels)>()
  for _ in 0..most_tries {
    var placed = self
    costs = order.map(label => placed.add(label))
    tries.push((costs.sum(), placed))
    worst = costs.find_max_by(cost => cost) else break
    if worst == 0 or costs[worst] < far_cost { break }
    order.insert(0, order.remove(worst))
  }

  tries.min_by(attempt => attempt.0)?.1 else panic("there's a first try")
}

// A name's line is black and finer than a date's, so that it doesn't look like an arrow's shaft.
fn Labels.add_leader(edit self, line: Capsule, style: Style) {
  @keep_off([line])
  path = svg.lines([line.from, line.to])
  @clearings.push(svg.stroke(path, svg.sea, 5.0))
  is_name = style.color == svg.black or style.color == svg.blue
  @drawn.push(
    if is_name { svg.stroke(path, svg.black, 1.0) } else { svg.stroke(path, style.color, 1.3) }
  )
}

// Returns what the label's place cost.
fn Labels.add(edit self, label: Label) -> F64 {
  (text, style, subject) = (label.words, label.style, label.subject)
  Room { box, cost, way, is_tied } = @find_room(subject, reach_of(text, style))
  if label.brief is some(words) and cost > crowded_cost {
    return @add(Label { words, style, subject: copy subject })
  }

  @no_labels.push(body(box.widened(point(subject.elbow_room, 0.0))).widened(halo + 1.0))
  @no_lines.push(body(box).widened(halo))
  @clearings.push(svg.plate(box.widened(point(1.5, 2.5)), svg.sea))
  @bodies.push(body(box))
  if way is some(line) {
    if is_tied { @add_leader(line, style) } else { @no_labels.push(line.widened(halo)) }
  }

  // A halo clears the ink around each letter. It's the color of land only if it's all on land.
  is_inland = not is_astride(box, @shore) and not @coast.is_offshore(scale.unproject(box.center))
  ground = if is_inland { svg.land } else { svg.sea }
  lettering = style.around(text, box.center)
  @drawn.push("<g stroke='{ground}' stroke-width='{2.0 * halo}'>{lettering}</g>{lettering}")
  cost
}

pub fn Labels.draw(self) -> Html { Html.join(@drawn) }
