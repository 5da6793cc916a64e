import random
import ./chart { Mark }
import ./hex { Grid }

fn open_sea() -> Coast {
  var rng = random.new(0)
  Coast(Grid.filled(Mark.eye), edit rng)
}

test "labels for the same spot keep apart, and stay on the map" {
  anchor = each(point(0.0, 0.0), point(500.0, 400.0), point(scale.width, scale.height))
  var labels = Labels(open_sea())
  for _ in 0..3 {
    labels.add("Great Umbrage", Style { size: 12.0 }, Subject { own: [anchor] })
  }

  for i, label in labels.obstacles {
    reach = label.reach
    expect labels.obstacles[..i].all(other => other.overlap(label.center, reach) == 0.0)
    expect reach.x <= label.center.x <= scale.width - reach.x
    expect reach.y <= label.center.y <= scale.height - reach.y
  }
}

test "however crowded the map, a label is clearly nearer its subject than its rival" (
  toward: hex.Heading,
  is_next_door: Bool,
  costs: [u8; 9],
) {
  own = point(500.0, 400.0)
  rival = own + plane.step(toward) * scale.cell_width * if is_next_door { 1.0 } else { 2.0 }
  var labels = Labels(open_sea())
  for i, cost in costs {
    offset = point(F64(i % 3 - 1) * 100.0, F64(i / 3 - 1) * 50.0)
    labels.avoid(own + offset, point(50.0, 25.0), F64(cost))
  }

  reach = point(50.0, 5.4)
  center = labels.find_room(Subject { own: [own], rivals: [rival] }, reach).center
  expect gap(center, reach, [own]) + 9.0 < gap(center, reach, [rival])
}

test "a label keeps off the rose, even if that's the only empty place" (toward: hex.Heading) {
  middle = point(500.0, 400.0)
  own = middle + plane.step(toward) * 2.0 * scale.cell_width
  var labels = Labels(open_sea(), middle)
  labels.avoid(own + plane.step(toward) * 100.0, point(110.0, 110.0), 1000.0)
  reach = point(30.0, 5.4)
  subject = Subject { own: [own], rivals: [own + plane.step(toward) * scale.cell_width] }
  expect gap(labels.find_room(subject, reach).center, reach, [middle]) > rose.radius
}
