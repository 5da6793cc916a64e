// Finds room on the map for each label, near what it names and off all other ink.
import markup
import ./capsule { Capsule }
import ./leaders
import ./obstacles { Obstacle, Obstacles, Rent, halo, is_astride }
import ./plane { Point, point }
import ./rect { Rect }
import ./scale
import ./svg
import ./typeset { Style }

// The discs that make up what a label names, and the other things that it could be taken to name.
pub data Subject {
  own: List<Capsule>,
  rivals: List<Capsule> = [],
  off_limits: List<Capsule> = [],  // The label doesn't touch these, though its line may.
  margin: F64 = 10.0,  // With no line, it's this much nearer to its subject than to any rival.
  coast_cost: F64 = 1500.0,  // The cost of lying across a coast, and so rubbing some of it out.
  reefs: List<Capsule> = [],  // Those that it would seem to name, if it came close.
  is_always_tied: Bool = false,  // Otherwise it has a line only where it needs one.
}

const arms_length = 17.0  // A label is next to what's within this.
const rival_berth = 8.0   // Even a label with a line keeps this far from a rival.
const reef_berth = 10.0   // From a reef's coral.
const shortest_leader = 6.0
const patch_margin = 2.0 * halo
const clearing_margin = point(1.5, 2.5)
const most_tries = 6

const leader_cost = 1000.0   // About the cost of standing two hexagons away.
const crowded_cost = 2500.0  // About three.
const far_cost = 10000.0     // About six.
const fault_cost = 30000.0   // About eleven. A line pays this for each thing that it runs through.

// These are for each unit of distance.
const crossing_cost = 70.0       // That a line runs along what it may cross.
const rival_cost = 150.0         // That a label with a line stands too close to a rival.
const reef_cost = 300.0          // That a label comes inside a reef's berth.
const false_start_cost = 1000.0  // That a line starts inside a rival's.

// Every fourth row of places is halfway between two rows of arrows, where a label just fits.
const search_step = point(6.5, scale.cell_width * plane.row_height / 4.0)

// The shape of a label's letters. Its round ends stand a little beyond them.
fn body(box: Rect) -> Capsule {
  half = point(box.reach.x - halo, 0.0)
  Capsule { from: box.center - half, to: box.center + half, radius: box.reach.y }
}

// `way` leads from the subject to the label, and is drawn if the label is tied.
type Room { box: Rect, cost: F64, way: Capsule? = none, is_tied: Bool = false }

// The places for a box inside the map that are within `range` of the anchor, but not within
// `searched`. Each costs what its distance does, and the cheapest is first.
fn rooms_around(anchor: Point, reach: Point, searched: F64, range: F64) -> List<Room> {
  (least, most) = (reach + point(2.0, 2.0), point(scale.width - 2.0, scale.height - 2.0) - reach)
  origin = point(anchor.x, scale.cell_width / 2.0)
  span = reach + point(range, range)
  first = ((anchor - span).max(least) - origin).over(search_step)
  last = ((anchor + span).min(most) - origin).over(search_step)
  var rooms = List<Room>()
  for down in -plane.floor(-first.y)..=plane.floor(last.y) {
    for across in -plane.floor(-first.x)..=plane.floor(last.x) {
      center = origin + point(F64(across), F64(down)).times(search_step)
      box = Rect { center, reach }
      away = box.gap(anchor)
      if searched <= away < range {
        rooms.push(Room { box, cost: distance_cost(away) + (center - anchor).length() })
      }
    }
  }

  rooms.sorted_by(room => room.cost)
}

fn distance_cost(away: F64) -> F64 { away * away / 5.0 }

// The part of the map that's around a subject, which is quicker to search than the whole. Its
// obstacles are sorted by what they forbid.
type Patch {
  subject: Subject,
  rose: Capsule?,
  rents: List<Rent>,
  shore: List<Point>,
  no_letters: Map<Int, List<Capsule>> = Map(),  // For each row of places, those level with it.
  no_lines: List<Capsule>,                      // A line that crosses one has a fault.
  crossable: List<Capsule> = [],                // A line pays by the length to cross these.
  labels: List<Capsule> = [],                   // These block a line of sight.
}

fn row_at(y: F64) -> Int { plane.floor(y / search_step.y) }

// Adds the obstacle if it could matter to a label with this reach, somewhere in the area.
fn Patch.add(edit self, obstacle: Obstacle, area: Rect, reach: Point) {
  Obstacle { kind, shape } = obstacle
  barred = shape.widened(kind.berth)
  if not area.is_near(barred, patch_margin) { return }
  (top, bottom) = (min(shape.from.y, shape.to.y), max(shape.from.y, shape.to.y))
  for row in row_at(top - barred.radius - reach.y)..=row_at(bottom + barred.radius + reach.y) {
    @no_letters.get_or_insert(row, []).push(barred)
  }

  if kind is :label { @labels.push(shape) }
  crossed = shape.widened(kind.line_berth)
  if not area.is_near(crossed, patch_margin) { return }
  match kind.crossing {
    :free => {}
    :by_length => @crossable.push(crossed)
    :fault => @no_lines.push(crossed)
  }
}

// It has all that could matter to a label with this reach, within `range` of the anchor.
fn Patch.new(
  obstacles: Obstacles,
  subject: Subject,
  anchor: Point,
  range: F64,
  reach: Point,
) -> Patch {
  var span = reach + point(range, range) + reach
  for disc in subject.own {
    span = span.max((disc.from - anchor).abs() + point(disc.radius, disc.radius))
  }

  area = Rect { center: anchor, reach: span }
  sight = patch_margin + (reach.x + arms_length + subject.margin)
  rivals = subject.rivals.filter(disc => area.is_near(disc, sight))
  var patch = Patch {
    subject: Subject { ..subject, rivals },
    rose: obstacles.rose,
    rents: obstacles.rents.filter(rent => rent.area.shared_area(area) > 0.0),
    shore: obstacles.shore.filter(at => is_astride(area, [at])),
    no_lines: rivals,
  }

  for obstacle in obstacles.all { patch.add(obstacle, area, reach) }
  for shape in subject.off_limits {
    if area.is_near(shape, patch_margin) { patch.add(Obstacle { kind: :band, shape }, area, reach) }
  }

  patch
}

fn Patch.is_under_rose(self, shape: Capsule) -> Bool { @rose is some(rim) and rim.touches(shape) }

// Ties a label here to this part of its subject, by the first line that crosses nothing, or else by
// the plainest. It may cross whatever is centered on the part, such as the diamond around a ring,
// and may graze what overlaps it.
fn Patch.tie(self, room: Room, part: Capsule) -> Room? {
  if room.box.clearance(part) < shortest_leader { return none }
  span = rect.spanning(part.from.min(room.box.least()), part.from.max(room.box.most()))
  near = @no_lines
    .filter(shape => span.is_near(shape, part.radius + leaders.berth) and shape.from != part.from)
    .map(shape => if shape.touches(part) { shape.widened(-leaders.berth / 2.0) } else { shape })
  ways = leaders.ways_to(part, room.box).filter(way => not @is_under_rose(way))
  line = try (ways.first_where(way => not near.any(shape => shape.touches(way))) else ways.first())
  rival = rect.only(line.from).least_clearance(@subject.rivals)
  cost = leader_cost
    + fault_cost * F64(near.count(shape => shape.touches(line)))
    + (distance_cost(line.length()) - distance_cost(ways[0].length()))
    + false_start_cost * max(rival_berth - rival, 0.0)
    + crossing_cost * leaders.length_along(@crossable, line)
  Room { ..room, cost: room.cost + cost, way: line, is_tied: true }
}

// Whether a label's middle is nearest to its subject too, and no other label comes between them.
fn Patch.is_in_plain_sight(self, center: Point, way: Capsule) -> Bool {
  own = rect.only(center).least_clearance(@subject.own)
  rect.only(center).least_clearance(@subject.rivals) > own + rival_berth
    and not @labels.any(other => other.touches(way))
}

// Adds the other costs of a place to that of its distance, and a line if the label needs one there.
// Returns none if it can't stand there for less than `budget`.
fn Patch.appraise(self, room: Room, budget: F64) -> Room? {
  (box, letters) = (room.box, body(room.box))
  is_barred = @no_letters.get(row_at(box.center.y)) is some(level)
    and level.any(shape => shape.touches(letters))
  if is_barred or @is_under_rose(letters) { return none }
  rival = box.least_clearance(@subject.rivals)
  if rival < rival_berth { return none }

  part = @subject.own.min_by(disc => box.clearance(disc)) else panic("no subject")
  away = box.clearance(part)
  doubt = max(away + @subject.margin - rival, 0.0)
  cost = room.cost
    + 20.0 * doubt
    + rival_cost * min(doubt, max(2.5 * @subject.margin - rival, 0.0))
    + reef_cost * max(reef_berth - box.least_clearance(@subject.reefs), 0.0)
    + (if is_astride(box, @shore) { @subject.coast_cost } else { 0.0 })
    + @rents.sum(rent => rent.cost * rent.area.shared_area(box))
  if cost >= budget { return none }

  way = Capsule { from: part.from, to: box.nearest(part.from), radius: 0.0 }
  is_plain = away <= arms_length and doubt == 0.0 and @is_in_plain_sight(box.center, way)
  if is_plain and not @subject.is_always_tied { return Room { box, cost, way } }
  if cost + leader_cost >= budget { return none }
  tied = try @tie(Room { box, cost }, part)
  if tied.cost < budget { tied } else { none }
}

// Returns the cheapest place for a box. The search widens until nowhere further could be cheaper.
fn find_room(obstacles: Obstacles, subject: Subject, reach: Point) -> Room {
  var anchor = point(0.0, 0.0)
  for disc in subject.own { anchor += disc.from * (1.0 / F64(subject.own.size)) }
  var best: Room? = none, searched = 0.0
  for range in [50.0, 100.0, 200.0, 400.0, 2.0 * scale.width] {
    if best is some(found) and found.cost <= distance_cost(searched) { break }
    patch = Patch(obstacles, subject, anchor, range, reach)
    for room in rooms_around(anchor, reach, searched, range) {
      least = best?.cost else F64.infinity()
      if least <= room.cost { break }
      if patch.appraise(room, least) is some(found) { best = found }
    }

    searched = range
  }

  best else panic("the labels fill only a small part of the map")
}

fn reach_of(text: Str, style: Style) -> Point {
  point(style.width(text) / 2.0 + halo, style.size * 0.45)
}

// A place's name, or the date or news of something that happened.
pub type Role = name | event

pub data Label {
  words: Text,
  style: Style,
  role: Role,
  subject: Subject,
  brief: Text? = none,    // This is printed instead if there's little room for the words.
  elbow_room: F64 = 0.0,  // Later labels keep this much further from its ends.
}

// The words that a label is printed with, and where.
type Placed { label: read Label, words: Str, room: Room }

fn place(obstacles: Obstacles, label: Label) -> Placed {
  from label

  room = find_room(obstacles, label.subject, reach_of(label.words, label.style))
  if label.brief is some(words) and room.cost > crowded_cost {
    return Placed {
      label,
      words,
      room: find_room(obstacles, label.subject, reach_of(words, label.style)),
    }
  }

  Placed { label, words: label.words, room }
}

// Keeps the later labels out of this one's way.
fn reserve(edit obstacles: Obstacles, placed: Placed) {
  (room, elbow_room) = (placed.room, placed.label.elbow_room)
  obstacles.add(:label, [body(room.box)])
  if elbow_room > 0.0 {
    obstacles.add(:elbow_room, [body(room.box.widened(point(elbow_room, 0.0)))])
  }

  if room.way is some(line) {
    obstacles.add(if room.is_tied { :mark } else { :sight_line }, [line])
  }
}

// Places the labels in order. If one is left with a bad place, it tries again with that one first.
fn arrange(obstacles: Obstacles, wanted: [Label]) -> List<Placed> {
  var order = List.filled_by(wanted.size, i => i), tries = List<List<Placed>>()
  for _ in 0..most_tries {
    var crowded = obstacles, attempt = List<Placed>()
    for i in order {
      placed = place(crowded, wanted[i])
      reserve(edit crowded, placed)
      attempt.push(placed)
    }

    tries.push(attempt)
    worst = attempt.find_max_by(placed => placed.room.cost) else break
    if worst == 0 or attempt[worst].room.cost < far_cost { break }
    order.insert(0, order.remove(worst))
  }

  tries.min_by(attempt => attempt.sum(placed => placed.room.cost)) else panic("there's a first try")
}

// The clearings wipe the halftone from behind the labels, and go under the track and the land.
pub data Labels { clearings: List<Html> = [], ink: List<Html> = [] }

// A name's line is black and finer than a date's, so that it doesn't look like an arrow's shaft.
fn Labels.draw_leader(edit self, line: Capsule, label: Label) {
  path = svg.lines([line.from, line.to])
  @clearings.push(svg.stroke(path, svg.sea, 5.0))
  @ink.push(match label.role {
    :name => svg.stroke(path, svg.black, 1.0)
    :event => svg.stroke(path, label.style.color, 1.3)
  })
}

fn Labels.draw(edit self, placed: Placed, is_inland: Bool) {
  (label, room) = (placed.label, placed.room)
  @clearings.push(svg.plate(room.box.widened(clearing_margin), svg.sea))
  if room.is_tied and room.way is some(line) { @draw_leader(line, label) }

  // A halo clears the ink around each letter. It's the color of land only if it's all on land.
  ground = if is_inland { svg.land } else { svg.sea }
  lettering = label.style.around(placed.words, room.box.center)
  @ink.push("<g stroke='{ground}' stroke-width='{2.0 * halo}'>{lettering}</g>{lettering}")
}

// The first labels get the best places.
pub fn Labels.new(obstacles: Obstacles, wanted: [Label]) -> Labels {
  var labels = Labels {}
  for placed in arrange(obstacles, wanted) {
    labels.draw(placed, obstacles.is_inland(placed.room.box))
  }

  labels
}
