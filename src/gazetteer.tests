import ./archipelago
import ./currents

test "every landmark has a name of its own" {
  var rng = random.new(each(0..20))
  var sea = archipelago.invent(edit rng)
  currents.stir(edit sea, edit rng)
  gazetteer = Gazetteer(sea, edit rng)
  expect Set<Text>.of(gazetteer.places.map(place => place.name)).size == gazetteer.places.size
  for cell in hex.all_cells() {
    if sea.at(cell) is :current(_) { continue }
    expect gazetteer.nearest(cell, Kind.all).cells.has(cell)
  }
}
