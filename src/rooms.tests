import random
import ./capsule { disc }
import ./chart { Mark }
import ./coast { Coast }
import ./hex { Grid }
import ./rose

fn open_sea() -> Coast {
  var rng = random.new(0)
  Coast(Grid.filled(Mark.eye), edit rng)
}

test "however crowded the map, a label is clearly nearer its subject than its rival, or tied" (
  toward: hex.Heading,
  is_next_door: Bool,
  costs: [u8; 9],
) {
  own = point(500.0, 400.0)
  rival = own + plane.step(toward) * scale.cell_width * if is_next_door { 1.0 } else { 2.0 }
  var obstacles = Obstacles(open_sea())
  for i, cost in costs {
    offset = point(F64(i % 3 - 1) * 100.0, F64(i / 3 - 1) * 50.0)
    obstacles.charge_rent(Rect { center: own + offset, reach: point(50.0, 25.0) }, F64(cost))
  }

  reach = point(50.0, 5.4)
  room = find_room(obstacles, Subject { own: [disc(own, 0.0)], rivals: [disc(rival, 0.0)] }, reach)
  match room.link {
    :leader(line) => expect line.from == own and room.box.gap(line.to) < 0.001
    :sight_line(_) => expect room.box.gap(own) + 9.0 < room.box.gap(rival)
  }
}

test "a label keeps off the rose, even if that's the only empty place" (toward: hex.Heading) {
  middle = point(500.0, 400.0)
  own = middle + plane.step(toward) * 2.0 * scale.cell_width
  var obstacles = Obstacles(open_sea(), middle)
  obstacles.charge_rent(
    Rect { center: own + plane.step(toward) * 100.0, reach: point(110.0, 110.0) },
    1000.0,
  )
  reach = point(30.0, 5.4)
  subject = Subject {
    own: [disc(own, 0.0)],
    rivals: [disc(own + plane.step(toward) * scale.cell_width, 0.0)],
  }

  expect find_room(obstacles, subject, reach).box.gap(middle) > rose.radius
}
