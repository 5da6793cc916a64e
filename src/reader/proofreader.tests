// Looks over the lettering of a printed chart, as a reader would who has only the SVG.
import ./inscriptions { Leader }
import ./printed {
  Disc, Glyph, Label, Spot, attribute, between, circles, each_between, glyphs, spots,
}
import ./reader { Sheet, Shore }

const halo = 2.0      // A label rubs out the ground this far around its letters.
const leading = 2.95  // Between two labels. It's 3, less a little for the rounding of their places.

// Discs that cover a mark's ink. A reef's is its coral, and an arrow's go round its outline.
pub fn blots(mark: Glyph, size: F64 = 1.0) -> List<Disc> {
  radius = match mark.name {
    "current" => return arrow(mark, size)
    "eye" => 11.0
    "crabs" => 12.0
    "sand" => 13.5
    "reef" => 20.0
    "nut" => 19.0
    "ship" => 12.0
    "burst" | "bump" => 9.0
    else => panic("no such mark")
  }

  [Disc { at: mark.at, radius: radius * size }]
}

fn arrow(mark: Glyph, size: F64) -> List<Disc> {
  [-1.0, 1.0].flat_map(side => {
    [tail, neck, barb, tip] = [(-8.5, 0.8), (2.6, 0.8), (1.6, 3.7), (9.8, 0.0)].map(
      ((ahead, right)) => {
        mark.at.moved(mark.degrees, size * ahead).moved(mark.degrees + 90.0, size * side * right)
      }
    )[..] else panic("an arrow has four corners a side")
    (along(tail, neck) + along(barb, tip)).map(at => Disc { at, radius: 0.1 })
  })
}

// Spots a unit apart or less, from one end to the other.
pub fn along(from: Spot, to: Spot) -> List<Spot> {
  steps = from.distance(to).floor().to_int() else panic("no length")
  List.filled_by(steps + 2, step => from.toward(to, F64(step) / F64(steps + 1)))
}

pub fn touches_mark(label: Label, mark: Glyph) -> Bool {
  ink = label.ink()
  ink.gap(mark.at) < 30.0 and blots(mark).any(blot => ink.gap(blot.at) < blot.radius)
}

// Whether the label is on the land inside this shore, or rubs out any of the shore itself.
pub fn touches_land(label: Label, shore: Shore) -> Bool {
  ink = label.ink()
  shore.encloses(label.at) or shore.points.any(at => ink.gap(at) < halo)
}

pub fn shore_around(sheet: Sheet, at: Spot) -> Shore {
  sheet.shores.first_where(shore => shore.encloses(at)) else panic("that's at sea")
}

pub fn marks(page: Str) -> List<Glyph> { glyphs(between(page, "<g id='marks'>", "</g>")) }

// The drawings with these ids. The front page has no answer, nor its signs.
fn groups(page: Str, ids: [Text]) -> List<Text> {
  ids.flat_map(id => each_between(page, "<g id='{id}'>", "</g>").map(group => "{group}"))
}

// The nut, the ship and the stars.
fn emblems(page: Str) -> List<Glyph> {
  groups(page, ["press-time", "emblems", "signs"]).flat_map(group => glyphs(group))
}

fn rings(page: Str) -> List<Disc> {
  groups(page, ["track", "answer"]).flat_map(route => circles(route))
}

// Discs that cover the stroke of the first path.
pub fn stroke(svg: Str) -> List<Disc> {
  (outline, radius) = (between(svg, " d='", "'"), attribute(svg, "stroke-width") / 2.0)
  var corners = spots(outline)
  if outline.ends_with("Z") { corners.push(corners[0]) }
  List
    .filled_by(corners.size - 1, i => along(corners[i], corners[i + 1]))
    .flat_map(side => side.map(at => Disc { at, radius }))
}

fn rocks(sheet: Sheet) -> List<Shore> {
  sheet.shores.filter(shore => 0 < sheet.hexagons.count(hexagon => shore.encloses(hexagon.at)) < 6)
}

// No label touches another, nor a mark, a rock, an emblem, a ring, the diamond, the track or the
// answer.
pub fn check_marks(page: Str, sheet: Sheet) {
  symbols = marks(page) + emblems(page)
  routes = rings(page)
    + groups(page, ["track", "answer"]).flat_map(route => stroke(route))
    + each_between(page, "<path class='finish'", "/>").flat_map(diamond => stroke(diamond))
  (stones, lettering) = (rocks(sheet), inscriptions.labels(page))
  var spoiled = List<Text>()
  for i, label in lettering {
    ink = label.ink()
    is_spoiled = symbols.any(mark => touches_mark(label, mark))
      or stones.any(rock => touches_land(label, rock))
      or routes.any(blot => ink.gap(blot.at) < blot.radius + halo)
      or lettering[..i].any(other => ink.distance(other.ink()) < leading)
    if is_spoiled { spoiled.push(label.words) }
  }

  expect spoiled == []
}

fn Leader.spots(self) -> List<Spot> { along(@from, @to) }

// Whether the line comes within `room` of the disc.
pub fn passes(line: Leader, blot: Disc, room: F64) -> Bool {
  offset = line.from.offset(blot.at, line.from.bearing(line.to))
  beyond = max(max(-offset.ahead, offset.ahead - line.from.distance(line.to)), 0.0)
  beyond.hypot(offset.right) < blot.radius + room
}

// The labels and the marks that a line runs through, on its way to its own label.
pub fn in_the_way(page: Str, line: Leader) -> List<Text> {
  (path, length) = (line.spots(), line.from.distance(line.to))
  others = inscriptions.labels(page).filter(label => not line.reaches(label))
  symbols = marks(page).filter(mark => 21.0 < mark.at.distance(line.from) < length + 21.0)
  others.filter(label => path.any(at => label.ink().gap(at) < halo + 0.5)).map(label => label.words)
    + symbols
      .filter(mark => blots(mark).any(blot => passes(line, blot, 0.5)))
      .map(mark => mark.name)
}

// A line may start inside the ring, the diamond or the emblem that it leads to.
fn is_whole(page: Str, line: Leader, round_things: [Disc]) -> Bool {
  path = line.spots()
  own = round_things.filter(thing => thing.at.distance(line.from) < thing.radius + 4.0)
  in_the_way(page, line).is_empty()
    and not round_things.any(thing => not own.has(thing) and passes(line, thing, 0.5))
    and inscriptions.leaders(page).all(other => {
      other == line or not path.any(at => passes(other, Disc { at, radius: 1.0 }, 1.0))
    })
}

// Each line is thin, comes to one label of its own, and crosses no other label or line, nor a mark,
// an emblem or a ring.
pub fn check_lines(page: Str) {
  for path in each_between(inscriptions.svg(page), "<path ", "/>") {
    expect attribute(path, "stroke-width") <= 1.3 and spots(between(path, "d='", "'")).size == 2
    expect not path.contains(inscriptions.blue)  // The arrows' ink.
  }

  round_things = rings(page) + emblems(page).flat_map(mark => blots(mark))
  var tied = List<Text>(), broken = List<Text>()
  for line in inscriptions.leaders(page) {
    [label] = inscriptions.labels(page).filter(found => line.reaches(found))[..]
      else panic("a line doesn't come to one label")
    expect not tied.has(label.words) and line.from.distance(line.to) > 5.5
    tied.push(label.words)
    if not is_whole(page, line, round_things) { broken.push(label.words) }
  }

  expect broken == []
}

// The center of the ring that a date is tied to or plainly next to, or none if that's in doubt. The
// ship counts as part of the launch's ring.
pub fn night_of(page: Str, date: Label) -> Spot? {
  var things = rings(page).map(ring => (ring, ring.at))
  for emblem in emblems(page) {
    if emblem.name == "nut" { things.push((blots(emblem)[0], emblem.at)) }
    if emblem.name == "ship" { things.push((blots(emblem)[0], things[0].1)) }
  }

  end = inscriptions.leader_of(page, date)?.from
  gaps = things.map(((thing, night)) => {
    ((end.map(at => at.distance(thing.at)) else date.ink().gap(thing.at)) - thing.radius, night)
  })

  (least, night) = try gaps.min_by(pair => pair.0)
  is_plain = gaps.all(((away, other)) => other == night or away > least + 5.0)
  if is_plain and least < (if end is none { 21.0 } else { 1.0 }) { night } else { none }
}

pub fn red_nights(page: Str) -> List<(Text, Spot?)> {
  inscriptions.in_color(page, inscriptions.red)
    .filter(label => not label.words.ends_with("YARDS!"))
    .map(label => (label.words.replace("Overboard, ", ""), night_of(page, label)))
    .sorted_by(pair => pair.0[..])
}

// Each of the answer's labels is tied to its place, and stands clear of the other nights' rings.
pub fn check_violet_labels(page: Str) {
  for label in inscriptions.in_color(page, inscriptions.violet) {
    end = inscriptions.leader_of(page, label)?.from else panic("{label.words} has no line")
    others = rings(page).filter(ring => ring.at.distance(end) > ring.radius + 4.0)
    expect others.all(ring => label.ink().gap(ring.at) > ring.radius + 7.0)
  }
}
