// Invents the islands, beaches and reefs. The water is left still, for the currents to fill.
import random { Rng }
import ./chart { Chart, Mark, least_island_size }
import ./dice { pick }
import ./hex { Cell, Grid, Heading }
import ./plane { Noise }

// The least and most cells for each island. The large ones go first, while there's room.
const island_sizes = [
  (26, 40),
  (16, 26),
  (12, 20),
  (9, 15),
  (8, 12),
  (6, 9),
  (3, 5),
  (2, 4),
  (1, 2),
  (1, 1),
  (1, 1),
]

const beaches: [Mark; 5] = [:sand, :crabs, :sand, :sand, :crabs]
const reef_count = 5

pub fn invent(edit rng: Rng) -> Chart {
  var sea = Grid.filled(Mark.eye)
  for (least, most) in island_sizes {
    size = rng.between(least, most)
    raise_island(edit sea, size, edit rng)
  }

  fill_lakes(edit sea)
  add_beaches(edit sea, edit rng)
  for _ in 0..reef_count { add_reef(edit sea, edit rng) }
  sea
}

// The cells that have nothing but water within `reach` hops, and are at least `margin` from the
// edge.
pub fn open_water(sea: Chart, reach: Int, margin: Int) -> List<Cell> {
  solid = hex.all_cells().filter(cell => not sea.at(cell).is_water())
  hex.all_cells().filter(cell => {
    cell.margin() >= margin and solid.all(other => other.distance(cell) > reach)
  })
}

// Grows a ragged oval, which leaves a channel two cells wide around every other island.
fn raise_island(edit sea: Chart, size: Int, edit rng: Rng) {
  var is_free = Grid.filled(false)
  for cell in open_water(sea, reach: 2, margin: 1) { is_free.at(cell) = true }
  reach = if size >= least_island_size { 5 } else { 2 }
  first = rng.choice(open_water(sea, reach, margin: 3)) else return
  axis = plane.any_direction(edit rng)
  narrowness = 1.2 + rng.float()
  noise = Noise(edit rng)

  var shore: List<Cell> = [first]
  for _ in 0..size {
    next = shore.find_min_by(cell => {
      offset = plane.center(cell) - plane.center(first)
      plane.point(offset.dot(axis), offset.cross(axis) * narrowness).length()
        + 2.4 * noise.at(plane.center(cell), 2.0)
    }) else return

    cell = shore.swap_remove(next)
    sea.at(cell) = :cliff
    for neighbor in cell.neighbors() {
      if is_free.at(neighbor) and sea.at(neighbor).is_water() { shore.push_unique(neighbor) }
    }
  }
}

fn fill_lakes(edit sea: Chart) {
  for water in chart.patches(sea, mark => mark.is_water()) {
    if water.any(cell => cell.margin() == 0) { continue }
    for cell in water { sea.at(cell) = :cliff }
  }
}

fn faces_the_sea(sea: Chart, cell: Cell) -> Bool {
  cell.neighbors().count(neighbor => sea.at(neighbor).is_water()) >= 2
}

// A beach is two cells long, and no island has more than one.
fn add_beaches(edit sea: Chart, edit rng: Rng) {
  hosts = chart.islands(sea).filter(island => island.size >= least_island_size)
  for i, island in rng.sample(hosts, beaches.size) {
    coast = island.filter(cell => faces_the_sea(sea, cell))
    first = pick(edit rng, coast)
    sea.at(first) = beaches[i]
    if rng.choice(coast.filter(cell => cell.distance(first) == 1)) is some(second) {
      sea.at(second) = beaches[i]
    }
  }
}

// A reef is a short, bent chain of cells that touches nothing else.
fn add_reef(edit sea: Chart, edit rng: Rng) {
  room = open_water(sea, reach: 1, margin: 1)
  var cell = rng.choice(room) else return
  var heading = pick(edit rng, Heading.all)
  for _ in 0..rng.between(3, 5) {
    sea.at(cell) = :reef
    cell = cell.neighbor(heading) else return
    if not room.has(cell) { return }
    if rng.chance(0.4) { heading = heading.turned(1) }
  }
}

test "an archipelago has islands, reefs and both kinds of beach, with water all around" {
  var rng = random.new(each(0..20))
  sea = invent(edit rng)
  expect chart.islands(sea).size >= 7
  expect chart.patches(sea, mark => mark is :reef).size == reef_count
  expect 1 <= chart.patches(sea, mark => mark is :sand).size <= 3
  expect 1 <= chart.patches(sea, mark => mark is :crabs).size <= 2
  for cell in hex.all_cells() {
    if cell.margin() == 0 { expect sea.at(cell).is_water() }
    if sea.at(cell) is :sand | :crabs { expect faces_the_sea(sea, cell) }
  }
}
