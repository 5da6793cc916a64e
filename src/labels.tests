import random
import ./capsule { disc }
import ./chart { Mark }
import ./coast { Coast }
import ./hex { Grid }
import ./scale

test "labels for the same spot keep apart, and stay on the map" {
  anchor = each(point(0.0, 0.0), point(500.0, 400.0), point(scale.width, scale.height))
  subject = Subject { own: [disc(anchor, 0.0)] }
  name = Label { words: "Great Umbrage", style: Style { size: 12.0 }, role: :name, subject }
  var rng = random.new(0)
  coast = Coast(Grid.filled(Mark.eye), edit rng)
  bodies = arrange(Obstacles(coast), [name, name, name]).map(placed => letters_in(placed.room.box))
  expect bodies.size == 3
  for i, label in bodies {
    expect bodies[..i].all(other => not other.touches(label))
    expect 0.0 <= label.from.x and label.to.x <= scale.width
    expect label.radius <= label.from.y <= scale.height - label.radius
  }
}
