// Fills the sea with currents. They follow the contours of a stream function, which is level along
// each island's shore, so that the water parts around land as real water does.
import math { tau }
import random { Rng }
import ./archipelago
import ./chart { Chart }
import ./hex { Cell, Grid, Heading }
import ./plane { Point }

const eddy_count = 4
const meander_count = 4
const relaxation_passes = 80

// `spin` is 1 for clockwise and -1 for counterclockwise.
type Eddy { eye: Cell, spin: Int }

pub fn stir(edit sea: Chart, edit rng: Rng) {
  eddies = place_eddies(sea, edit rng)
  stream = bend_around_islands(sea, open_stream(eddies, edit rng))
  for cell in hex.all_cells() {
    if not sea.at(cell).is_water() { continue }
    if best_heading(sea, cell, flow(stream, cell)) is some(heading) {
      sea.at(cell) = :current(heading)
    }
  }

  // Rounding to six headings would break most of the rings, so each is drawn in by hand.
  for eddy in eddies {
    sea.at(eddy.eye) = :eye
    for side in Heading.all {
      cell = eddy.eye.neighbor(side) else panic("an eddy is in open water")
      sea.at(cell) = :current(side.turned(2 * eddy.spin))
    }
  }
}

fn place_eddies(sea: Chart, edit rng: Rng) -> List<Eddy> {
  var room = archipelago.open_water(sea, reach: 2, margin: 3), eddies = List<Eddy>()
  while eddies.size < eddy_count and rng.choice(room) is some(eye) {
    eddies.push(Eddy { eye, spin: if rng.chance(0.5) { 1 } else { -1 } })
    room.retain(cell => cell.distance(eye) > 7)
  }

  eddies
}

// The stream function with no land in the way: a trade current, its meanders and the eddies.
fn open_stream(eddies: [Eddy], edit rng: Rng) -> Grid<F64> {
  tilt = rng.float() - 0.5
  trade = plane.direction(tilt) * if rng.chance(0.5) { 1.0 } else { -1.0 }

  // Each meander is a long wave, with its own direction, length and phase.
  meanders = List.filled_by(meander_count, _ => {
    (plane.any_direction(edit rng) * (0.26 + 0.2 * rng.float()), tau * rng.float())
  })

  var stream = Grid.filled(0.0)
  for cell in hex.all_cells() {
    at = plane.center(cell)
    stream.at(cell) = trade.cross(at)
    for (wave, phase) in meanders { stream.at(cell) += 2.6 * (wave.dot(at) + phase).sin() }
    for eddy in eddies {
      squared = (at - plane.center(eddy.eye)).length_squared()
      stream.at(cell) += 3.5 * F64(eddy.spin) * (-squared / 6.0).exp()
    }
  }

  stream
}

// Levels the stream function on each island, and spreads that change smoothly over the water.
fn bend_around_islands(sea: Chart, take stream: Grid<F64>) -> Grid<F64> {
  var change = Grid.filled(0.0)
  for island in chart.islands(sea) {
    level = island.sum(cell => stream.at(cell)) / F64(island.size)
    for cell in island { change.at(cell) = level - stream.at(cell) }
  }

  open = hex.all_cells().filter(cell => cell.margin() > 0 and not sea.at(cell).is_land())
  around = open.map(cell => cell.neighbors())
  for _ in 0..relaxation_passes {
    for i, cell in open {
      change.at(cell) = around[i].sum(next => change.at(next)) / 6.0
    }
  }

  for cell in hex.all_cells() { stream.at(cell) += change.at(cell) }
  stream
}

// The water flows with the higher values on its right.
fn flow(stream: Grid<F64>, cell: Cell) -> Point {
  var uphill = plane.point(0.0, 0.0)
  for heading in Heading.all {
    // At the edge, the slope on the other side stands in for the one that's missing.
    rise = match (cell.neighbor(heading), cell.neighbor(heading.turned(3))) {
      (some(ahead), _) => stream.at(ahead) - stream.at(cell)
      (none, some(behind)) => stream.at(cell) - stream.at(behind)
      (none, none) => 0.0
    }

    uphill += plane.step(heading) * rise
  }

  plane.point(uphill.y, -uphill.x)
}

// The heading closest to the flow, apart from those that lead into a cliff or an opposite arrow.
fn best_heading(sea: Chart, cell: Cell, toward: Point) -> Heading? {
  open = Heading.all.filter(heading => {
    next = cell.neighbor(heading) else return true
    sea.at(next) != :cliff and sea.at(next) != :current(heading.turned(3))
  })

  open.max_by(heading => plane.step(heading).dot(toward))
}

test "no current runs into a cliff, and there's an eddy that holds a nut" {
  var rng = random.new(each(0..20))
  var sea = archipelago.invent(edit rng)
  stir(edit sea, edit rng)
  for cell in hex.all_cells() {
    if sea.at(cell) is :current(heading) and cell.neighbor(heading) is some(next) {
      expect sea.at(next) != :cliff
    }
  }

  expect hex.all_cells().any(eye => {
    sea.at(eye) is :eye and eye.neighbors().all(cell => {
      sea.at(cell) is :current(heading) and cell.neighbor(heading)?.distance(eye) == 1
    })
  })
}

test "a current parts around an island" {
  var sea = Grid.filled(chart.Mark.eye), eastward = Grid.filled(0.0)
  for cell in hex.all_cells() {
    eastward.at(cell) = plane.center(cell).y
    if cell.distance(Cell { column: 15, row: 12 }) <= 3 { sea.at(cell) = :cliff }
  }

  stream = bend_around_islands(sea, eastward)
  expect flow(stream, Cell { column: 11, row: 11 }).y < 0.0
  expect flow(stream, Cell { column: 11, row: 13 }).y > 0.0
  expect best_heading(sea, Cell { column: 0, row: 0 }, flow(stream, Cell { column: 0, row: 0 }))
    == :east
}
