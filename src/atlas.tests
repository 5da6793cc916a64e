// Says which place a stranger would take a name on the chart for, if he could be sure of one.
import ./inscriptions { Leader }
import ./landmarks { Sort }
import ./printed { Bounds, Disc, Label, Spot }
import ./proofreader
import ./reader { Sheet, Shore }

const next_to = 21.0  // From a name's letters to the edge of its place.
const plainly = 8.0   // How much further off any other place has to be.

// Islands and rocks are lettered alike, and so are both sorts of beach.
table look_alikes(sort: Sort) -> List<Sort> {
  :sands or :crab_beach => [:sands, :crab_beach]
  :land                 => [:land]
  :reef                 => [:reef]
  :eddy                 => [:eddy]
}

// `edge` is the shore of an island, and the marks of any other place.
data Feature { sort: Sort, centers: List<Spot>, edge: List<Disc>, shores: List<Shore> = [] }

pub type Atlas { features: List<Feature>, labels: List<Label>, leaders: List<Leader> }

pub fn read(page: Str, sheet: Sheet) -> Atlas {
  var features = List<Feature>()
  for island in landmarks.places(sheet, :land) {
    shores = sheet.shores.filter(shore => island.distance(shore.points[0]) < sheet.spacing)
    edge = shores.flat_map(shore => shore.points.map(at => Disc { at, radius: 0.0 }))
    features.push(Feature { sort: :land, centers: island.land, edge, shores })
  }

  for (sort, radius) in [(Sort.sands, 13.5), (:crab_beach, 13.5), (:reef, 20.0), (:eddy, 11.0)] {
    for place in landmarks.places(sheet, sort) {
      edge = place.land.map(at => Disc { at, radius })
      features.push(Feature { sort, centers: place.land, edge })
    }
  }

  Atlas { features, labels: inscriptions.labels(page), leaders: inscriptions.leaders(page) }
}

fn Feature.nearest(self, box: Bounds) -> Disc {
  @edge.min_by(blot => box.gap(blot.at)) else panic("a place has an edge")
}

fn Feature.gap(self, box: Bounds) -> F64 {
  if @shores.any(shore => shore.encloses(box.least.toward(box.most, 0.5))) { return 0.0 }
  blot = @nearest(box)
  max(box.gap(blot.at) - blot.radius, 0.0)
}

fn only(at: Spot) -> Bounds { Bounds { least: at, most: at } }

// Whether the name stands next to the place, with nothing like it as near and no label between.
fn Atlas.is_by(self, name: Label, place: Feature, others: [Feature]) -> Bool {
  ink = name.ink()
  middle = only(ink.least.toward(ink.most, 0.5))
  edge = place.nearest(ink).at
  way = proofreader.along(edge, ink.nearest(edge))
  place.gap(ink) < next_to
    and others.all(other => other.gap(ink) > place.gap(ink) + plainly)
    and others.all(other => other.gap(middle) > place.gap(middle))
    and (place.gap(ink) == 0.0
      or @labels.all(label => label == name or not way.any(at => label.ink().has(at))))
}

// Whether the line starts at the place, and touches nothing like it. Nor may the name.
fn is_tied(name: Label, line: Leader, place: Feature, others: [Feature]) -> Bool {
  path = proofreader.along(line.from, line.to)
  place.gap(only(line.from)) < 3.0
    and others.all(other => other.gap(name.ink()) > plainly - 1.0)
    and others.all(other => {
      other.gap(only(line.from)) > line.from.distance(line.to)
        or path.all(at => other.gap(only(at)) > 0.5)
    })
}

// The names of that place's hexagons, in order. There are none if the name is in doubt, or lies on
// an island that isn't or doesn't hold its place.
pub fn Atlas.hexagons_named(self, sheet: Sheet, words: Str) -> List<Text> {
  name = @labels.first_where(label => label.words.upper_ascii() == words.upper_ascii())
    else panic("the chart has no {words}")
  alike = @features.filter(feature => look_alikes(landmarks.sort_named(words)).has(feature.sort))
  line = @leaders.first_where(found => found.reaches(name))
  pointer = line.map(found => only(found.from)) else name.ink()
  place = alike.min_by(feature => feature.gap(pointer)) else return []
  others = alike.filter(other => other.centers != place.centers)
  is_plain = line.map(found => is_tied(name, found, place, others)) else @is_by(name, place, others)
  is_astray = @features.any(land => {
    not land.centers.has(place.centers[0])
      and land.shores.any(shore => proofreader.touches_land(name, shore))
  })

  if is_astray or not is_plain { return [] }
  sheet.hexagons
    .filter(hexagon => place.centers.has(hexagon.at))
    .map(hexagon => hexagon.name)
    .sorted()
}

// Each name on the chart, in capitals and in order, with the hexagons that it would be taken for.
pub fn index(page: Str, sheet: Sheet) -> List<(Text, List<Text>)> {
  atlas = read(page, sheet)
  [inscriptions.black, inscriptions.blue]
    .flat_map(color => inscriptions.in_color(page, color))
    .map(name => (name.words.upper_ascii(), atlas.hexagons_named(sheet, name.words)))
    .sorted()
}
