// Finds room on the map for each label, near what it names and off whatever matters most.
import markup
import ./coast { Coast }
import ./plane { Point, point }
import ./rose
import ./scale
import ./svg
import ./typeset { Style }

// `reach` is half of the width and height. `cost` is for each unit of area that a label covers.
type Obstacle { center: Point, reach: Point, cost: F64 }

// The points that a label names, and those of other things that it could be taken to name.
pub data Subject {
  own: List<Point>,
  rivals: List<Point> = [],
  range: Point = point(80.0, 60.0),  // How far from its middle to look for room.
  margin: F64 = 10.0,  // The label should be this much nearer to its subject than to any rival.
  coast_cost: F64 = 300.0,  // The cost of lying across a coast, and so rubbing some of it out.
  reefs: List<Point> = [],  // Those that it would seem to name, if it came close.
  elbow_room: F64 = 4.0,  // Later labels keep this far from its ends.
  leader: F64? = none,  // If a line ties the label to its one point, it starts this far from that.
}

const crowded_cost = 1500.0           // About the cost of lying across the track.
const reef_berth = 30.0               // From a reef's center. Its coral reaches up to 20.
const reef_cost = 300.0               // For each unit that a label comes inside that.
const rose_berth = rose.radius + 3.0  // From its center.
const shortest_leader = 6.0
const leader_reach = point(2.0, 2.0)
const search_step = point(6.5, scale.cell_width * plane.row_height / 4.0)

pub type Labels {
  coast: Coast,
  shore: List<Point>,  // The drawn coastline's points, which are a few units apart.
  rose: Point?,        // The compass rose's center.
  obstacles: List<Obstacle> = [],
  // These wipe the halftone from behind the labels. They go under the track and the land.
  pub readonly clearings: List<Html> = [],
  drawn: List<Html> = [],
}

pub fn Labels.new(coast: Coast, rose_at: Point? = none) -> Labels {
  shore = coast.outlines.flat_map(outline => outline.map(at => scale.project(at)))
  Labels { coast, shore, rose: rose_at }
}

pub fn Labels.avoid(edit self, center: Point, reach: Point, cost: F64) {
  @obstacles.push(Obstacle { center, reach, cost })
}

fn Obstacle.overlap(self, center: Point, reach: Point) -> F64 {
  shared = (@center + @reach).min(center + reach) - (@center - @reach).max(center - reach)
  max(shared.x, 0.0) * max(shared.y, 0.0)
}

// The distance from a box to the nearest of the points.
pub fn gap(center: Point, reach: Point, points: [Point]) -> F64 {
  var least = F64.infinity()
  for at in points {
    least = min(least, ((center - at).abs() - reach).max(point(0.0, 0.0)).length())
  }

  least
}

// Whether any of the shore is under a label, or under its halo.
fn is_astride(center: Point, reach: Point, shore: [Point]) -> Bool {
  shore.any(
    at => (at.x - center.x).abs() < reach.x + 2.0 and (at.y - center.y).abs() < reach.y + 4.0
  )
}

fn cost_under(obstacles: [Obstacle], center: Point, reach: Point) -> F64 {
  obstacles.sum(obstacle => obstacle.cost * obstacle.overlap(center, reach))
}

// Points along the line from a subject to the nearest of its label, if it has one that would show.
fn leader(subject: Subject, center: Point, reach: Point) -> List<Point> {
  start = subject.leader else return []
  anchor = subject.own[0]
  end = anchor.max(center - reach).min(center + reach)
  length = (end - anchor).length() - start
  if length < shortest_leader { return [] }
  first = anchor + (end - anchor).normalize_or_zero() * start
  steps = plane.floor(length / (2.0 * leader_reach.x)) + 1
  List.filled_by(steps + 1, step => first.mix(end, F64(step) / F64(steps)))
}

// Whether the compass rose would hide any of a label, or of its leader.
fn Labels.is_under_rose(self, center: Point, reach: Point, line: [Point]) -> Bool {
  at = @rose else return false
  gap(center, reach, [at]) < rose_berth or line.any(part => (part - at).length() < rose_berth)
}

// A place for a label. It's in doubt unless it has a leader, or is clearly nearer to the subject
// than to any rival.
type Room { center: Point, is_hidden: Bool, is_in_doubt: Bool, cost: F64 }

// Returns the best place for a box, which is kept inside the map. Of those that the rose doesn't
// hide, a place that leaves no doubt wins, whatever it costs.
fn Labels.find_room(self, subject: Subject, reach: Point) -> Room {
  var anchor = point(0.0, 0.0)
  for at in subject.own { anchor += at * (1.0 / F64(subject.own.size)) }
  range = subject.range
  (columns, rows) = (plane.floor(range.x / search_step.x), plane.floor(range.y / search_step.y))
  rivals = subject.rivals.filter(at => gap(anchor, reach + range, [at]) < 140.0)
  reefs = subject.reefs.filter(at => gap(anchor, reach + range, [at]) < reef_berth)
  near = @obstacles.filter(obstacle => obstacle.overlap(anchor, reach + range) > 0.0)
  crossed = near.filter(obstacle => obstacle.center != anchor)
  near_shore = @shore.filter(at => is_astride(anchor, reach + range, [at]))
  (least, most) = (reach + point(2.0, 2.0), point(scale.width - 2.0, scale.height - 2.0) - reach)
  var rooms = List<Room>()
  for down in -rows..=rows {
    // Few of the obstacles, and little of the shore, are level with any one row of places.
    row = (anchor + point(0.0, F64(down) * search_step.y)).max(least).min(most)
    row_reach = reach + point(range.x, 0.0)
    obstacles = near.filter(obstacle => obstacle.overlap(row, row_reach) > 0.0)
    shore = near_shore.filter(at => is_astride(row, row_reach, [at]))
    for across in -columns..=columns {
      center = point(anchor.x + F64(across) * search_step.x, row.y).max(least).min(most)
      away = gap(center, reach, [anchor])
      doubt = gap(center, reach, subject.own) + subject.margin - gap(center, reach, rivals)
      line = leader(subject, center, reach)
      cost = away * away / 5.0
        + (if subject.leader is none { 200.0 } else { 20.0 }) * max(doubt, 0.0)
        + line.sum(at => cost_under(crossed, at, leader_reach))
        + reef_cost * max(reef_berth - gap(center, reach, reefs), 0.0)
        + (center - anchor).length()
        + (if is_astride(center, reach, shore) { subject.coast_cost } else { 0.0 })
        + cost_under(obstacles, center, reach)
      is_in_doubt = if subject.leader is none { doubt > 0.0 } else { line.is_empty() }
      is_hidden = @is_under_rose(center, reach, line)
      rooms.push(Room { center, is_hidden, is_in_doubt, cost })
    }
  }

  rooms.min_by(room => (room.is_hidden, room.is_in_doubt, room.cost))
    else panic("there's always a place to try")
}

fn reach_of(text: Str, style: Style) -> Point {
  point(style.width(text) / 2.0 + 2.0, style.size * 0.45)
}

// Whether these words could go clearly by their subject, and hide little.
pub fn Labels.has_room(self, text: Str, style: Style, subject: Subject) -> Bool {
  room = @find_room(subject, reach_of(text, style))
  not room.is_hidden and not room.is_in_doubt and room.cost <= crowded_cost
}

pub fn Labels.add(edit self, text: Str, style: Style, subject: Subject) {
  reach = reach_of(text, style)
  center = @find_room(subject, reach).center
  @avoid(center, reach + point(subject.elbow_room, 2.0), 50.0)
  @clearings.push(svg.plate(center, reach + point(1.5, 2.5), svg.sea))

  line = leader(subject, center, reach)
  for at in line { @avoid(at, leader_reach, 50.0) }
  if not line.is_empty() {
    path = svg.lines([line[0], line[line.size - 1]])
    @clearings.push(svg.stroke(path, svg.sea, 5.0))
    @drawn.push(svg.stroke(path, style.color, 1.3))
  }

  // A halo clears the ink around each letter. It's the color of land only if it's all on land.
  is_inland =
    not is_astride(center, reach, @shore) and not @coast.is_offshore(scale.unproject(center))
  halo = if is_inland { svg.land } else { svg.sea }
  lettering = style.centered(text, center + point(0.0, style.size * 0.32))
  @drawn.push("<g stroke='{halo}' stroke-width='4'>{lettering}</g>{lettering}")
}

pub fn Labels.draw(self) -> Html { Html.join(@drawn) }
