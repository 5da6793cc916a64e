import ./archipelago

fn coast_for(seed: Int) -> Coast {
  var rng = random.new(seed)
  sea = archipelago.invent(edit rng)
  Coast(sea, edit rng)
}

test "the coast covers each land cell, and no hop between two cells of sea" {
  coast = coast_for(each(0..4))
  for cell in hex.all_cells() {
    expect coast.is_land(plane.center(cell)) == coast.chart.at(cell).is_land()
    for next in cell.neighbors() {
      if coast.chart.at(cell).is_land() or coast.chart.at(next).is_land() { continue }
      for tenth in 0..10 {
        expect not coast.is_land(plane.center(cell).mix(plane.center(next), F64(tenth) / 10.0))
      }
    }
  }
}

test "each outline closes, and runs along the shore" {
  coast = coast_for(each(0..4))
  outlines = coast.outlines
  expect outlines.size >= chart.islands(coast.chart).size
  for outline in outlines {
    for i, at in outline {
      expect (outline[(i + 1) % outline.size] - at).length() < 0.13
      expect coast.elevation(at).abs() < 0.15
    }
  }
}

test "a way over an island first crosses its near shore, and one at sea crosses none" {
  var sea = hex.Grid.filled(chart.Mark.eye), rng = random.new(each(0..4))
  rock = Cell { column: 5, row: 4 }
  sea.at(rock) = :cliff
  (coast, middle) = (Coast(sea, edit rng), plane.center(rock))
  step = plane.step(each(hex.Heading.all))
  shore = coast.first_crossing(middle - step, middle + step) else panic("no shore")
  expect -0.8 < (shore - middle).dot(step) < -0.2 and coast.elevation(shore).abs() < 0.15
  expect coast.first_crossing(middle + step, middle + step * 2.0) is none
}
