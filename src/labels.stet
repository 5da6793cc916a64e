// Arranges the labels on the map, so that each has room, and draws them.
import markup
import ./capsule { Capsule }
import ./obstacles { Obstacles, halo }
import ./plane { Point, point }
import ./rooms { Room, Subject, find_room, letters_in }
import ./svg
import ./typeset { Style }

const clearing_margin = point(1.5, 2.5)
const most_tries = 6

// In the units of rooms.stet, which has the costs that make these up.
const crowded_cost = 2500.0  // About the cost of standing three hexagons away.
const far_cost = 10000.0     // About six.

fn reach_of(text: Str, style: Style) -> Point {
  point(style.width(text) / 2.0 + halo, style.size * 0.45)
}

// A place's name, or the date or news of something that happened.
pub type Role = name | event

pub data Label {
  words: Text,
  style: Style,
  role: Role,
  subject: Subject,
  brief: Text? = none,    // This is printed instead if there's little room for the words.
  elbow_room: F64 = 0.0,  // Later labels keep this much further from its ends.
}

// The words that a label is printed with, and where.
type Placed { label: read Label, words: Str, room: Room }

fn place(obstacles: Obstacles, label: Label) -> Placed {
  from label

  room = find_room(obstacles, label.subject, reach_of(label.words, label.style))
  if label.brief is some(words) and room.cost > crowded_cost {
    return Placed {
      label,
      words,
      room: find_room(obstacles, label.subject, reach_of(words, label.style)),
    }
  }

  Placed { label, words: label.words, room }
}

// Keeps the later labels out of this one's way.
fn reserve(edit obstacles: Obstacles, placed: Placed) {
  (room, elbow_room) = (placed.room, placed.label.elbow_room)
  obstacles.add(:label, [letters_in(room.box)])
  if elbow_room > 0.0 {
    obstacles.add(:elbow_room, [letters_in(room.box.widened(point(elbow_room, 0.0)))])
  }

  match room.link {
    :leader(line) => obstacles.add(:mark, [line])
    :sight_line(way) => obstacles.add(:sight_line, [way])
  }
}

// Places the labels in order. If one is left with a bad place, it tries again with that one first.
fn arrange(obstacles: Obstacles, wanted: [Label]) -> List<Placed> {
  var order = List.filled_by(wanted.size, i => i), tries = List<List<Placed>>()
  for _ in 0..most_tries {
    var crowded = obstacles, attempt = List<Placed>()
    for i in order {
      placed = place(crowded, wanted[i])
      reserve(edit crowded, placed)
      attempt.push(placed)
    }

    tries.push(attempt)
    worst = attempt.find_max_by(placed => placed.room.cost) else break
    if worst == 0 or attempt[worst].room.cost < far_cost { break }
    order.insert(0, order.remove(worst))
  }

  tries.min_by(attempt => attempt.sum(placed => placed.room.cost)) else panic("there's a first try")
}

// The clearings wipe the halftone from behind the labels, and go under the track and the land.
pub data Labels { clearings: List<Html> = [], ink: List<Html> = [] }

// A name's line is black and finer than a date's, so that it doesn't look like an arrow's shaft.
fn Labels.draw_leader(edit self, line: Capsule, label: Label) {
  path = svg.lines([line.from, line.to])
  @clearings.push(svg.stroke(path, svg.sea, 5.0))
  @ink.push(match label.role {
    :name => svg.stroke(path, svg.black, 1.0)
    :event => svg.stroke(path, label.style.color, 1.3)
  })
}

fn Labels.draw(edit self, placed: Placed, is_inland: Bool) {
  (label, room) = (placed.label, placed.room)
  @clearings.push(svg.plate(room.box.widened(clearing_margin), svg.sea))
  if room.link is :leader(line) { @draw_leader(line, label) }

  // A halo clears the ink around each letter. It's the color of land only if it's all on land.
  ground = if is_inland { svg.land } else { svg.sea }
  lettering = label.style.around(placed.words, room.box.center)
  @ink.push("<g stroke='{ground}' stroke-width='{2.0 * halo}'>{lettering}</g>{lettering}")
}

// The first labels get the best places.
pub fn Labels.new(obstacles: Obstacles, wanted: [Label]) -> Labels {
  var labels = Labels {}
  for placed in arrange(obstacles, wanted) {
    labels.draw(placed, obstacles.is_inland(placed.room.box))
  }

  labels
}
