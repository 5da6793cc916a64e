import ./chart { Mark }
import ./drift { Wind }
import ./hex { Cell, Grid }
import ./pressroom { solve }
import ./reader/printed

test "a dot's own center falls in it" {
  for index in 0..rows * columns {
    expect dot_under(scale.unproject(dot_center(index))) == index
  }
}

expect [0, 1, 20, 200, 5000].map(nuts => dot_width(nuts)) == [0, 4, 17, 41, 56]

test "nuts that are blown against a long, thin island ink nothing on it or beyond it" {
  var rng = random.new(each(0..3)), sea = Grid.filled(Mark.current(:east))
  shore = each(Mark.cliff, Mark.sand)
  for column in 0..hex.columns { sea.at(Cell { column, row: 10 }) = shore }
  winds = [Wind { toward: :north_east, force: :gale }; 5]
  trials = forecast.simulate(sea, Cell { column: 3, row: 13 }, winds, 2000, edit rng)
  coast = Coast(sea, edit rng)
  screen = Screen.expose(trials, coast, edit rng)
  expect screen.dots.count(dot => dot.nuts > 0) > 100
  for index, dot in screen.dots {
    if dot.nuts == 0 { continue }
    at = scale.unproject(dot_center(index))
    expect not coast.is_land(at) and at.y > 10.0 * plane.row_height
  }
}

test "a nut that circles an eddy is counted once in each dot" {
  var rng = random.new(1), sea = Grid.filled(Mark.eye)
  eye = Cell { column: 9, row: 9 }
  for side in hex.Heading.all {
    sea.at(eye.neighbor(side) else panic("it's on the chart")) = :current(side.turned(2))
  }

  calms = [Wind { toward: :east, force: :calm }; 30]
  trial = Trial { luck: [], voyage: drift.sail(sea, Cell { column: 10, row: 9 }, calms) }
  screen = Screen.expose([trial], Coast(sea, edit rng), edit rng)
  expect screen.dots.map(dot => dot.nuts).max() == 1
}

test "each dot is printed once, in its own place, at the width for its count" {
  // Dot n has counted n nuts.
  var screen = Screen { dots: List.filled(5001, Dot { is_wet: true }) }
  for first in 1..=5000 {
    screen.count_nut(List.filled_by(5001 - first, i => first + i))
  }

  inked = printed.dots(screen.draw().text()).sorted_by(dot => (dot.at.y, dot.at.x))
  expect inked.size == 5000
  for i, dot in inked {
    expect point(dot.at.x, dot.at.y) == dot_center(i + 1)
    expect dot.width == F64(dot_width(i + 1)) / 10.0
    if i > 0 { expect dot.width >= inked[i - 1].width }
  }
}

test "no dot falls in a creek that's too narrow for the coastline to show" {
  set_time_limit(120s)
  solve(108)
}
