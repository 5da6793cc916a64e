// Names the islands, beaches, reefs and eddies. No two on a chart share a name.
import random { Rng }
import ./chart { Chart }
import ./dice { pick }
import ./hex { Cell }

pub type Kind = island | rock | sands | crab_beach | reef | eddy
pub data Place { kind: Kind, name: Text, cells: List<Cell> }

// The fewest hops to any of its cells.
pub fn Place.distance(self, cell: Cell) -> Int {
  claim any own in @cells { own.distance(cell) == result }
  claim every own in @cells { own.distance(cell) >= result }

  @cells.map(other => other.distance(cell)).min() else panic("a place has a cell")
}

const roots: List<Text> = [
  "Umbrage", "Dither", "Mercy", "Tiffin", "Qualm", "Dudgeon", "Fathom", "Bother", "Solace",
  "Gumption", "Pother", "Tarry", "Hiatus", "Languor", "Folly", "Remorse", "Ado", "Mizzen",
  "Wherry", "Penance", "Dawdle", "Caprice", "Muddle", "Sundry", "Tantrum", "Vesper", "Chagrin",
  "Bombast", "Scruple", "Quibble", "Lull", "Fluster", "Hubbub", "Amity", "Torpor", "Jetsam",
  "Prudence", "Kerfuffle", "Brouhaha", "Ennui", "Pique", "Gusto", "Aplomb", "Malarkey",
]

// A * stands for one of the roots.
table patterns(kind: Kind) -> List<Text> {
  :island     => ["Great *", "St. *", "* Island", "Isle of *", "New *", "Old *", "Upper *", "Far *"]
  :rock       => ["* Rock", "Little *", "* Stack", "* Key"]
  :sands      => ["* Sands", "* Strand", "* Beach"]
  :crab_beach => ["Nipper Cove", "Pincer Bay", "Claw Shingle", "Supper Cove", "Scuttle Bay"]
  :reef       => ["* Reef", "* Shoal", "* Ledge", "the Graters", "the Molars", "the Nutcrackers"]
  :eddy       => ["* Eddy", "* Whirl", "the Plughole", "the Waltzer", "the Teacup", "the Mangle"]
}

pub type Gazetteer { pub readonly places: List<Place> = [] }

// The islands come first, in the order of `chart.islands`.
pub fn Gazetteer.new(sea: Chart, edit rng: Rng) -> Gazetteer {
  var found = chart.islands(sea).map(cells => {
    (if cells.size >= chart.least_island_size { Kind.island } else { Kind.rock }, cells)
  })

  for (kind, mark) in [
    (Kind.sands, chart.Mark.sand),
    (:crab_beach, :crabs),
    (:reef, :reef),
    (:eddy, :eye),
  ] {
    for cells in chart.patches(sea, other => other == mark) { found.push((kind, cells)) }
  }

  var gazetteer = Gazetteer {}
  for (kind, cells) in take found {
    name = gazetteer.unused_name(kind, edit rng)
    gazetteer.places.push(Place { kind, name, cells })
  }

  gazetteer
}

// A chart has far fewer places than there are roots, and fewer crab beaches than names for them.
fn Gazetteer.unused_name(self, kind: Kind, edit rng: Rng) -> Text {
  root = pick(edit rng, roots.filter(word => @places.all(place => not place.name.contains(word))))
  names = patterns(kind).map(pattern => pattern.replace("*", root))
  pick(edit rng, names.filter(name => @places.all(place => place.name != name)))
}

pub fn Gazetteer.nearest(self, cell: Cell, kinds: [Kind]) -> Place {
  candidates = @places.filter(place => kinds.has(place.kind))
  candidates.min_by(place => place.distance(cell)) else panic("the chart has a place of that kind")
}
