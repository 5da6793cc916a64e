import random
import ./chart { Mark }
import ./coast { Coast }
import ./hex { Grid }
import ./pressroom { solve }

test "the ship is afloat, whatever lies around the launch" (around: [Mark; 6], seed: u64) {
  var sea = Grid.filled(Mark.cliff), rng = random.new(seed)
  launch = Cell { column: 9, row: 9 }
  sea.at(launch) = :eye
  for i, cell in launch.neighbors() { sea.at(cell) = around[i] }
  coast = Coast(sea, edit rng)

  at = berth(sea, [launch]) else return

  // The corners of its hull, as symbols.svg has them.
  for corner in [point(-15.0, 1.0), point(16.0, 1.0), point(11.0, 8.0), point(-13.0, 8.0)] {
    expect not coast.is_land(scale.unproject(at + corner * ship_scale))
  }
}

test "the ship isn't aground when the nut falls in at the head of a creek" {
  set_time_limit(120s)
  solve(239)
}
