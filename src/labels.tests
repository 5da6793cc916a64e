import random
import ./capsule { disc }
import ./chart { Mark }
import ./coast { Coast }
import ./hex { Grid }
import ./rose

fn open_sea() -> Coast {
  var rng = random.new(0)
  Coast(Grid.filled(Mark.eye), edit rng)
}

test "labels for the same spot keep apart, and stay on the map" {
  anchor = each(point(0.0, 0.0), point(500.0, 400.0), point(scale.width, scale.height))
  subject = Subject { own: [disc(anchor, 0.0)] }
  name = Label { words: "Great Umbrage", style: Style { size: 12.0 }, role: :name, subject }
  bodies = arrange(Obstacles(open_sea()), [name, name, name]).map(placed => body(placed.room.box))
  expect bodies.size == 3
  for i, label in bodies {
    expect bodies[..i].all(other => not other.touches(label))
    expect 0.0 <= label.from.x and label.to.x <= scale.width
    expect label.radius <= label.from.y <= scale.height - label.radius
  }
}

test "however crowded the map, a label is clearly nearer its subject than its rival, or tied" (
  toward: hex.Heading,
  is_next_door: Bool,
  costs: [u8; 9],
) {
  own = point(500.0, 400.0)
  rival = own + plane.step(toward) * scale.cell_width * if is_next_door { 1.0 } else { 2.0 }
  var obstacles = Obstacles(open_sea())
  for i, cost in costs {
    offset = point(F64(i % 3 - 1) * 100.0, F64(i / 3 - 1) * 50.0)
    obstacles.charge_rent(Rect { center: own + offset, reach: point(50.0, 25.0) }, F64(cost))
  }

  reach = point(50.0, 5.4)
  room = find_room(obstacles, Subject { own: [disc(own, 0.0)], rivals: [disc(rival, 0.0)] }, reach)
  if room.is_tied {
    line = room.way else panic("a tied label has a line")
    expect line.from == own and room.box.gap(line.to) < 0.001
  } else {
    expect room.box.gap(own) + 9.0 < room.box.gap(rival)
  }
}

test "a label keeps off the rose, even if that's the only empty place" (toward: hex.Heading) {
  middle = point(500.0, 400.0)
  own = middle + plane.step(toward) * 2.0 * scale.cell_width
  var obstacles = Obstacles(open_sea(), middle)
  obstacles.charge_rent(
    Rect { center: own + plane.step(toward) * 100.0, reach: point(110.0, 110.0) },
    1000.0,
  )
  reach = point(30.0, 5.4)
  subject = Subject {
    own: [disc(own, 0.0)],
    rivals: [disc(own + plane.step(toward) * scale.cell_width, 0.0)],
  }

  expect find_room(obstacles, subject, reach).box.gap(middle) > rose.radius
}
