// Says which place a stranger would take a name on the chart for, if he could be sure of one.
import ./inscriptions { Leader }
import ./landmarks { Landmark, Sort }
import ./printed { Bounds, Disc, Label, Spot, between }
import ./proofreader
import ./reader { Place, Sheet, Shore }

const next_to = 21.0  // From a name's letters to the edge of its place.
const plainly = 8.0   // How much further off any other place has to be.

// Islands and rocks are lettered alike, and so are both sorts of beach.
table look_alikes(sort: Sort) -> List<Sort> {
  :sands or :crab_beach => [:sands, :crab_beach]
  :land                 => [:land]
  :reef                 => [:reef]
  :eddy                 => [:eddy]
}

// `edge` is the shore of an island, and the marks of any other place.
data Feature { landmark: Landmark, edge: List<Disc>, shores: List<Shore> = [] }

pub type Atlas { sheet: Sheet, features: List<Feature>, labels: List<Label>, leaders: List<Leader> }

pub fn read(page: Str, sheet: Sheet) -> Atlas {
  var features = List<Feature>()
  for landmark in landmarks.of_sort(sheet, :land) {
    shores = sheet.shores.filter(shore => landmark.distance(shore.points[0]) < sheet.spacing)
    edge = shores.flat_map(shore => shore.points.map(at => Disc { at, radius: 0.0 }))
    features.push(Feature { landmark, edge, shores })
  }

  for (sort, radius) in [(Sort.sands, 13.5), (:crab_beach, 13.5), (:reef, 20.0), (:eddy, 11.0)] {
    for landmark in landmarks.of_sort(sheet, sort) {
      features.push(Feature { landmark, edge: landmark.centers.map(at => Disc { at, radius }) })
    }
  }

  Atlas { sheet, features, labels: inscriptions.labels(page), leaders: inscriptions.leaders(page) }
}

fn Feature.nearest(self, box: Bounds) -> Disc {
  @edge.min_by(blot => box.gap(blot.at)) else panic("a place has an edge")
}

fn Feature.gap(self, box: Bounds) -> F64 {
  if @shores.any(shore => shore.encloses(box.least.toward(box.most, 0.5))) { return 0.0 }
  blot = @nearest(box)
  max(box.gap(blot.at) - blot.radius, 0.0)
}

fn only(at: Spot) -> Bounds { Bounds { least: at, most: at } }

// Whether the name stands next to the place, with nothing like it as near and no label between.
fn Atlas.is_by(self, name: Label, place: Feature, others: [Feature]) -> Bool {
  ink = name.ink()
  middle = only(ink.least.toward(ink.most, 0.5))
  edge = place.nearest(ink).at
  way = proofreader.along(edge, ink.nearest(edge))
  place.gap(ink) < next_to
    and others.all(other => other.gap(ink) > place.gap(ink) + plainly)
    and others.all(other => other.gap(middle) > place.gap(middle))
    and (place.gap(ink) == 0.0
      or @labels.all(label => label == name or not way.any(at => label.ink().has(at))))
}

// Whether the line starts at the place, and touches nothing like it. Nor may the name.
fn is_tied(name: Label, line: Leader, place: Feature, others: [Feature]) -> Bool {
  path = proofreader.along(line.from, line.to)
  place.gap(only(line.from)) < 3.0
    and others.all(other => other.gap(name.ink()) > plainly - 1.0)
    and others.all(other => {
      other.gap(only(line.from)) > line.from.distance(line.to)
        or path.all(at => other.gap(only(at)) > 0.5)
    })
}

// The place that a name stands by or is tied to. It's none if that's in doubt, or isn't the sort of
// place that the words suggest, or if the name lies on land that isn't or doesn't hold its place.
fn Atlas.meaning(self, name: Label) -> Landmark? {
  sort = landmarks.sort_named(name.words)
  alike = @features.filter(feature => look_alikes(sort).has(feature.landmark.sort))
  line = @leaders.first_where(found => found.reaches(name))
  pointer = line.map(found => only(found.from)) else name.ink()
  place = try alike.min_by(feature => feature.gap(pointer))
  landmark = place.landmark
  others = alike.filter(other => other.landmark != landmark)
  is_plain = line.map(found => is_tied(name, found, place, others)) else @is_by(name, place, others)
  is_astray = @features.any(land => {
    not land.landmark.centers.has(landmark.centers[0])
      and land.shores.any(shore => proofreader.touches_land(name, shore))
  })

  // Only the islands are named in capitals.
  is_apt =
    landmark.sort == sort and landmark.is_island() == (name.words == name.words.upper_ascii())
  if is_plain and is_apt and not is_astray { landmark } else { none }
}

pub fn Atlas.place_named(self, words: Str) -> Landmark {
  name = @labels.first_where(label => label.words.upper_ascii() == words.upper_ascii())
    else panic("the chart has no {words}")
  @meaning(name) else panic("a reader can't tell which place is {words}")
}

// The names of that place's hexagons, in order.
pub fn Atlas.hexagons_named(self, words: Str) -> List<Text> {
  centers = @place_named(words).centers
  @sheet.hexagons.filter(hexagon => centers.has(hexagon.at)).map(hexagon => hexagon.name).sorted()
}

// Each name on the chart, in capitals, with the hexagons that it would be taken for.
pub type Index = Map<Text, List<Text>>

pub fn Atlas.index(self) -> Index {
  names = @labels.filter(label => [inscriptions.black, inscriptions.blue].has(label.color))
  index = Map.of(names, name => (name.words.upper_ascii(), @hexagons_named(name.words)))
  expect index.size == names.size
  index
}

// Each island and rock has its name, in upright bold black, wholly on it or wholly at sea, and
// clear of the reefs, whose coral reaches 20 from their centers.
pub fn Atlas.check_names_of_land(self) {
  names = @labels.filter(label => label.color == inscriptions.black and label.face == "bold normal")
  reefs = @sheet.hexagons.filter(hexagon => hexagon.effect == :ends(:wrecked))
  var named = List<Landmark>()
  for name in names {
    expect not @sheet.has_coast_under(name)
    expect reefs.all(reef => name.ink().gap(reef.at) > 28.0)
    land = @place_named(name.words)
    expect land.sort is :land
    if @sheet.is_land(name.at) { expect land.distance(name.at) < @sheet.spacing }
    named.push_unique(land)
  }

  expect named.size == @features.count(feature => feature.landmark.sort is :land)
}

// A nut that's still afloat is off a nearest place if that's within three hops, or else in open
// sea.
pub fn Atlas.check_whereabouts(self, nut: Place, verdict: Str) {
  least =
    landmarks.hops_to(@sheet, nut, hexagon => hexagon.arrow is none and hexagon.effect != :unknown)
  words = between(verdict, "still afloat ", " (")
  if least >= 4 {
    expect words == "in open sea"
  } else {
    expect words.starts_with("off ")
    named = @place_named(words.trim_prefix("off "))
    expect landmarks.hops_to(@sheet, nut, hexagon => named.centers.has(hexagon.at)) == least
  }
}
