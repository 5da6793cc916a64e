// Finds room on the map for each label, near what it names and off whatever matters most.
import markup
import ./plane { Point, point }
import ./scale
import ./svg
import ./typeset { Style }
import ./hex

// `reach` is half of the width and height. `cost` is for each unit of area that a label covers.
type Obstacle { center: Point, reach: Point, cost: F64 }

// The points that a label names, and those of other things that it could be taken to name.
pub data Subject { own: List<Point>, rivals: List<Point> = [] }

const clear_margin = 10.0    // A label should be this much nearer to its subject than to any rival.
const crowded_cost = 1500.0  // About the cost of lying across the track.

pub type Labels {
  obstacles: List<Obstacle> = [],
  // These wipe the halftone from behind the labels. They go under the track and the land.
  pub readonly clearings: List<Html> = [],
  drawn: List<Html> = [],
}

pub fn Labels.new() -> Labels { Labels {} }

pub fn Labels.avoid(edit self, center: Point, reach: Point, cost: F64) {
  @obstacles.push(Obstacle { center, reach, cost })
}

fn Obstacle.overlap(self, center: Point, reach: Point) -> F64 {
  shared = (@center + @reach).min(center + reach) - (@center - @reach).max(center - reach)
  max(shared.x, 0.0) * max(shared.y, 0.0)
}

// The distance from a box to the nearest of the points.
fn gap(center: Point, reach: Point, points: [Point]) -> F64 {
  var least = F64.infinity()
  for at in points {
    least = min(least, ((center - at).abs() - reach).max(point(0.0, 0.0)).length())
  }

  least
}

// A place for a label. It's in doubt unless it's clearly nearer to the subject than to any rival.
type Room { center: Point, is_in_doubt: Bool, cost: F64 }

// Returns the best place for a box, which is kept inside the map. A place that leaves no doubt
// wins, whatever it costs.
fn Labels.find_room(self, subject: Subject, reach: Point) -> Room {
  var anchor = point(0.0, 0.0)
  for at in subject.own { anchor += at * (1.0 / F64(subject.own.size)) }
  rivals = subject.rivals.filter(at => gap(anchor, reach, [at]) < 200.0)
  near = @obstacles.filter(obstacle => obstacle.overlap(anchor, reach + point(80.0, 60.0)) > 0.0)
  (least, most) = (reach + point(2.0, 2.0), point(scale.width - 2.0, scale.height - 2.0) - reach)
  var places = List<Point>()
  for down in -8..=8 {
    for across in -12..=12 {
      offset = point(6.5 * F64(across), F64(down) * scale.cell_width * plane.row_height / 4.0)
      places.push((anchor + offset).max(least).min(most))
    }
  }

  rooms = places.map(center => {
    away = gap(center, reach, [anchor])
    doubt = gap(center, reach, subject.own) + clear_margin - gap(center, reach, rivals)
    cost = away * away / 5.0
      + 200.0 * max(doubt, 0.0)
      + (center - anchor).length()
      + near.sum(obstacle => obstacle.cost * obstacle.overlap(center, reach))
    Room { center, is_in_doubt: doubt > 0.0, cost }
  })

  rooms.min_by(room => (room.is_in_doubt, room.cost)) else panic("there's always a place to try")
}

fn reach_of(text: Str, style: Style) -> Point {
  point(style.width(text) / 2.0 + 2.0, style.size * 0.45)
}

// Whether these words could go clearly by their subject, and hide little.
pub fn Labels.has_room(self, text: Str, style: Style, subject: Subject) -> Bool {
  room = @find_room(subject, reach_of(text, style))
  not room.is_in_doubt and room.cost <= crowded_cost
}

// `halo` is the color of a margin that clears the ink around each letter.
pub fn Labels.add(edit self, text: Str, style: Style, subject: Subject, halo: Str = svg.sea) {
  reach = reach_of(text, style)
  center = @find_room(subject, reach).center
  @avoid(center, reach + point(4.0, 2.0), 50.0)
  @clearings.push(svg.plate(center, reach + point(1.5, 2.5), svg.sea))
  lettering = style.centered(text, center + point(0.0, style.size * 0.32))
  @drawn.push("<g stroke='{halo}' stroke-width='4'>{lettering}</g>{lettering}")
}

pub fn Labels.draw(self) -> Html { Html.join(@drawn) }

test "labels for the same spot keep apart, and stay on the map" {
  anchor = each(point(0.0, 0.0), point(500.0, 400.0), point(scale.width, scale.height))
  var labels = Labels()
  for _ in 0..3 {
    labels.add("Great Umbrage", Style { size: 12.0 }, Subject { own: [anchor] })
  }

  for i, label in labels.obstacles {
    reach = label.reach - point(4.0, 2.0)
    expect labels.obstacles[..i].all(other => other.overlap(label.center, reach) < 1.0)
    expect reach.x <= label.center.x <= scale.width - reach.x
    expect reach.y <= label.center.y <= scale.height - reach.y
  }
}

test "however crowded the map, a label is clearly nearer its subject than its rival" (
  toward: hex.Heading,
  is_next_door: Bool,
  costs: [u8; 9],
) {
  own = point(500.0, 400.0)
  rival = own + plane.step(toward) * scale.cell_width * if is_next_door { 1.0 } else { 2.0 }
  var labels = Labels()
  for i, cost in costs {
    offset = point(F64(i % 3 - 1) * 100.0, F64(i / 3 - 1) * 50.0)
    labels.avoid(own + offset, point(50.0, 25.0), F64(cost))
  }

  reach = point(50.0, 5.4)
  center = labels.find_room(Subject { own: [own], rivals: [rival] }, reach).center
  expect gap(center, reach, [own]) + 9.0 < gap(center, reach, [rival])
}
