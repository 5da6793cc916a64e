// Searches the map for the best room for one label: near what it names, and off all other ink.
import ./capsule { Capsule }
import ./leaders
import ./obstacles { Obstacle, Obstacles, Rent, halo, is_astride }
import ./plane { Point, point }
import ./rect { Rect }
import ./scale

// The discs that make up what a label names, and the other things that it could be taken to name.
pub data Subject {
  own: List<Capsule>,
  rivals: List<Capsule> = [],
  off_limits: List<Capsule> = [],  // The label doesn't touch these, though its line may.
  margin: F64 = 10.0,  // With no line, it's this much nearer to its subject than to any rival.
  coast_cost: F64 = 1500.0,  // The cost of lying across a coast, and so rubbing some of it out.
  reefs: List<Capsule> = [],  // Those that it would seem to name, if it came close.
  is_always_tied: Bool = false,  // Otherwise it has a line only where it needs one.
}

const arms_length = 17.0  // A label is next to what's within this.
const rival_berth = 8.0   // Even a label with a line keeps this far from a rival.
const reef_berth = 10.0   // From a reef's coral.
const shortest_leader = 6.0
const patch_margin = 2.0 * halo  // A label's letters reach up to this far beyond its box.
const doubt_range = 2.5  // In a subject's margins. Within this of a rival, doubt costs more.

const leader_cost = 1000.0  // About the cost of standing two hexagons away.
const fault_cost = 30000.0  // About eleven. A line pays this for each thing that it runs through.

// These are for each unit of distance.
const doubt_cost = 20.0          // That a label falls short of its margin over the nearest rival.
const rival_cost = 150.0         // More for the same, as far as it's within `doubt_range`.
const crossing_cost = 70.0       // That a line runs along what it may cross.
const reef_cost = 300.0          // That a label comes inside a reef's berth.
const false_start_cost = 1000.0  // That a line starts inside a rival's.

// Every fourth row of places is halfway between two rows of arrows, where a label just fits.
const search_step = point(6.5, scale.cell_width * plane.row_height / 4.0)

// The shape of a label's letters. Its round ends stand a little beyond them.
pub fn letters_in(box: Rect) -> Capsule {
  half = point(box.reach.x - halo, 0.0)
  Capsule { from: box.center - half, to: box.center + half, radius: box.reach.y }
}

// What joins a label to its subject. Each leads from the subject to the label.
pub type Link =
  | leader(Capsule)      // A line that's drawn.
  | sight_line(Capsule)  // The way that the eye takes, where the label is plainly next to it.

pub data Room { box: Rect, link: Link, cost: F64 }

// A place that's being tried, with what it has cost so far.
type Site { box: Rect, cost: F64 }

// The places for a box inside the map that are within `range` of the anchor, but not within
// `searched`. Each costs what its distance does, and the cheapest is first.
fn sites_around(anchor: Point, reach: Point, searched: F64, range: F64) -> List<Site> {
  (least, most) = (reach + point(2.0, 2.0), point(scale.width - 2.0, scale.height - 2.0) - reach)
  origin = point(anchor.x, scale.cell_width / 2.0)
  span = reach + point(range, range)
  first = ((anchor - span).max(least) - origin).over(search_step)
  last = ((anchor + span).min(most) - origin).over(search_step)
  var sites = List<Site>()
  for down in -plane.floor(-first.y)..=plane.floor(last.y) {
    for across in -plane.floor(-first.x)..=plane.floor(last.x) {
      center = origin + point(F64(across), F64(down)).times(search_step)
      box = Rect { center, reach }
      away = box.gap(anchor)
      if searched <= away < range {
        sites.push(Site { box, cost: distance_cost(away) + (center - anchor).length() })
      }
    }
  }

  sites.sorted_by(site => site.cost)
}

fn distance_cost(away: F64) -> F64 { away * away / 5.0 }

// The part of the map that's around a subject, which is quicker to search than the whole. Its
// obstacles are sorted by what they forbid.
type Patch {
  subject: Subject,
  rose: Capsule?,
  rents: List<Rent>,
  shore: List<Point>,
  no_letters: Map<Int, List<Capsule>> = Map(),  // For each row of places, those level with it.
  no_lines: List<Capsule>,                      // A line that crosses one has a fault.
  crossable: List<Capsule> = [],                // A line pays by the length to cross these.
  labels: List<Capsule> = [],                   // These block a line of sight.
}

fn row_at(y: F64) -> Int { plane.floor(y / search_step.y) }

// Adds the obstacle if it could matter to a label with this reach, somewhere in the area.
fn Patch.add(edit self, obstacle: Obstacle, area: Rect, reach: Point) {
  Obstacle { kind, shape } = obstacle
  barred = shape.widened(kind.berth)
  if not area.is_near(barred, patch_margin) { return }
  (top, bottom) = (min(shape.from.y, shape.to.y), max(shape.from.y, shape.to.y))
  for row in row_at(top - barred.radius - reach.y)..=row_at(bottom + barred.radius + reach.y) {
    @no_letters.get_or_insert(row, []).push(barred)
  }

  if kind is :label { @labels.push(shape) }
  crossed = shape.widened(kind.line_berth)
  if not area.is_near(crossed, patch_margin) { return }
  match kind.crossing {
    :free => {}
    :by_length => @crossable.push(crossed)
    :fault => @no_lines.push(crossed)
  }
}

// It has all that could matter to a label with this reach, within `range` of the anchor.
fn Patch.new(
  obstacles: Obstacles,
  subject: Subject,
  anchor: Point,
  range: F64,
  reach: Point,
) -> Patch {
  var span = reach + point(range, range) + reach
  for disc in subject.own {
    span = span.max((disc.from - anchor).abs() + point(disc.radius, disc.radius))
  }

  area = Rect { center: anchor, reach: span }
  sight = patch_margin + (reach.x + arms_length + subject.margin)
  rivals = subject.rivals.filter(disc => area.is_near(disc, sight))
  var patch = Patch {
    subject: Subject { ..subject, rivals },
    rose: obstacles.rose,
    rents: obstacles.rents.filter(rent => rent.area.shared_area(area) > 0.0),
    shore: obstacles.shore.filter(at => is_astride(area, [at])),
    no_lines: rivals,
  }

  for obstacle in obstacles.all { patch.add(obstacle, area, reach) }
  for shape in subject.off_limits {
    if area.is_near(shape, patch_margin) { patch.add(Obstacle { kind: :band, shape }, area, reach) }
  }

  patch
}

fn Patch.is_under_rose(self, shape: Capsule) -> Bool { @rose is some(rim) and rim.touches(shape) }

// Ties a label here to this part of its subject, by the first line that crosses nothing, or else by
// the plainest. It may cross whatever is centered on the part, such as the diamond around a ring,
// and may graze what overlaps it.
fn Patch.tie(self, site: Site, part: Capsule) -> Room? {
  if site.box.clearance(part) < shortest_leader { return none }
  span = rect.spanning(part.from.min(site.box.least()), part.from.max(site.box.most()))
  near = @no_lines
    .filter(shape => span.is_near(shape, part.radius + leaders.berth) and shape.from != part.from)
    .map(shape => if shape.touches(part) { shape.widened(-leaders.berth / 2.0) } else { shape })
  ways = leaders.ways_to(part, site.box).filter(way => not @is_under_rose(way))
  line = try (ways.first_where(way => not near.any(shape => shape.touches(way))) else ways.first())
  rival = rect.only(line.from).least_clearance(@subject.rivals)
  cost = leader_cost
    + fault_cost * F64(near.count(shape => shape.touches(line)))
    + (distance_cost(line.length()) - distance_cost(ways[0].length()))
    + false_start_cost * max(rival_berth - rival, 0.0)
    + crossing_cost * leaders.length_along(@crossable, line)
  Room { box: site.box, link: :leader(line), cost: site.cost + cost }
}

// Whether a label's middle is nearest to its subject too, and no other label comes between them.
fn Patch.is_in_plain_sight(self, center: Point, way: Capsule) -> Bool {
  own = rect.only(center).least_clearance(@subject.own)
  rect.only(center).least_clearance(@subject.rivals) > own + rival_berth
    and not @labels.any(other => other.touches(way))
}

// Adds the other costs of a place to that of its distance, and a line if the label needs one there.
// Returns none if it can't stand there for less than `budget`.
fn Patch.appraise(self, site: Site, budget: F64) -> Room? {
  (box, letters) = (site.box, letters_in(site.box))
  is_barred = @no_letters.get(row_at(box.center.y)) is some(level)
    and level.any(shape => shape.touches(letters))
  if is_barred or @is_under_rose(letters) { return none }
  rival = box.least_clearance(@subject.rivals)
  if rival < rival_berth { return none }

  part = @subject.own.min_by(disc => box.clearance(disc)) else panic("no subject")
  away = box.clearance(part)
  doubt = max(away + @subject.margin - rival, 0.0)
  cost = site.cost
    + doubt_cost * doubt
    + rival_cost * min(doubt, max(doubt_range * @subject.margin - rival, 0.0))
    + reef_cost * max(reef_berth - box.least_clearance(@subject.reefs), 0.0)
    + (if is_astride(box, @shore) { @subject.coast_cost } else { 0.0 })
    + @rents.sum(rent => rent.cost * rent.area.shared_area(box))
  if cost >= budget { return none }

  way = Capsule { from: part.from, to: box.nearest(part.from), radius: 0.0 }
  is_plain = away <= arms_length and doubt == 0.0 and @is_in_plain_sight(box.center, way)
  if is_plain and not @subject.is_always_tied { return Room { box, link: :sight_line(way), cost } }
  if cost + leader_cost >= budget { return none }
  tied = try @tie(Site { box, cost }, part)
  if tied.cost < budget { tied } else { none }
}

// Returns the cheapest place for a box. The search widens until nowhere further could be cheaper.
pub fn find_room(obstacles: Obstacles, subject: Subject, reach: Point) -> Room {
  var anchor = point(0.0, 0.0)
  for disc in subject.own { anchor += disc.from * (1.0 / F64(subject.own.size)) }
  var best: Room? = none, searched = 0.0
  for range in [50.0, 100.0, 200.0, 400.0, 2.0 * scale.width] {
    if best is some(found) and found.cost <= distance_cost(searched) { break }
    patch = Patch(obstacles, subject, anchor, range, reach)
    for site in sites_around(anchor, reach, searched, range) {
      least = best?.cost else F64.infinity()
      if least <= site.cost { break }
      if patch.appraise(site, least) is some(found) { best = found }
    }

    searched = range
  }

  best else panic("the labels fill only a small part of the map")
}
