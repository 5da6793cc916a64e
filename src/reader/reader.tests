// A reader with a pencil. It knows the SVG, and nothing of the program: it takes its rules from the
// instructions, finds the marks by where they're drawn, and the weather by what the column says.
import ./printed {
  Disc, Glyph, Spot, attribute, between, each_between, glyphs, labels, prose, spots,
}
import ./rulebook { Effect, Fate, Rules }

pub data Gust { date: Text, hops: Int, degrees: F64 }

pub table wind_bearing(word: Str) -> F64 {
  "east"       => 0.0
  "south-east" => 60.0
  "south-west" => 120.0
  "west"       => 180.0
  "north-west" => 240.0
  "north-east" => 300.0
  else         => panic("not a direction")
}

// Reads words such as "Mar 3 gale 2 hops west" or "Mar 3, no hop".
fn gust(date: [Str], push: [Str]) -> Gust {
  if push.last() == "hop" { return Gust { date: date.join(" "), hops: 0, degrees: 0.0 } }
  hops = push[push.size - 3].to_int() else panic("no number of hops")
  Gust { date: date.join(" "), hops, degrees: wind_bearing(push[push.size - 1]) }
}

pub fn coming_winds(page: Str) -> List<Gust> {
  expect prose(between(page, "THE WEATHER</text>", "<g class='wind'>"))
    == "Winds are given the way they push."
  each_between(page, "<g class='wind'>", "</g>").map(row => {
    text = prose(row).replace("Last day", "Last")
    words = text.words().list()
    wind = gust(words[1..3], words[3..])
    expect glyphs(row).map(arrow => arrow.degrees) == List.filled(wind.hops, wind.degrees)
    wind
  })
}

// Each line has to be one date and the whole of its wind.
pub fn past_winds(page: Str) -> List<Gust> {
  column = between(page, "THE WEATHER", "<g id='stop-press'")
  expect prose(column).contains("To practise on the red track, the winds so far were: ")
  labels(between(column, "were:", "<g id='stop-press'")).map(line => {
    (date, some(push)) = line.words.cut_text(", ") else panic("a line has no date")
    expect date.words().count() == 2 and (push == "no hop" or push.words().count() == 3)
    gust(date.words().list(), push.words().list())
  })
}

// One closed coastline, with the least and the greatest y that it reaches.
pub data Shore { points: List<Spot>, north: F64, south: F64 }

fn read_shore(path: Str) -> Shore {
  points = spots(path)
  ys = points.map(at => at.y).sorted_by(y => y)
  Shore { north: ys[0], south: ys[ys.size - 1], points }
}

// Counts the times that a ray to the east would cross it.
pub fn Shore.encloses(self, at: Spot) -> Bool {
  if at.y < @north or at.y > @south { return false }
  var is_inside = false, a = @points[@points.size - 1]
  for b in @points {
    if (a.y > at.y) != (b.y > at.y) and at.x < a.x + (b.x - a.x) * (at.y - a.y) / (b.y - a.y) {
      is_inside = not is_inside
    }

    a = b
  }

  is_inside
}

// The compass rose's, as far as the outside of its rim.
pub fn read_plate(page: Str) -> Disc { printed.circles(between(page, "<g id='rose'>", "</g>"))[0] }

// A hexagon's place in the sheet's list.
pub type Place = Int

pub data Hexagon {
  name: Text,
  at: Spot,
  effect: Effect,
  arrow: F64? = none,
  around: List<Place?> = [],  // at each 60 degrees, or none where the chart ends
}

pub data Sheet {
  rules: Rules,
  shores: List<Shore>,
  plate: Disc,
  spacing: F64,
  corner: Spot,  // The frame runs from the origin to here.
  hexagons: List<Hexagon> = [],
}

pub fn read_map(page: Str) -> Sheet {
  marks = glyphs(between(page, "<g id='marks'>", "</g>"))
  shores = between(page, "<path id='shore' d='", "Z'").split_text("Z").map(path => read_shore(path))
  frame = between(page, "<clipPath id='frame'><rect", "/>")
  var sheet = Sheet {
    rules: rulebook.read(page),
    shores,
    plate: read_plate(page),
    spacing: marks[0].at.distance(marks[1].at),
    corner: Spot { x: attribute(frame, "width"), y: attribute(frame, "height") },
  }

  for (name, near) in references(page) {
    here =
      marks.filter(mark => (mark.at.x - near.x).abs() < 1.0 and (mark.at.y - near.y).abs() < 2.0)
    expect here.size <= 1
    sheet.hexagons.push(sheet.read_hexagon(name, near, here.first()))
  }

  // The border names every hexagon that has a mark.
  expect sheet.hexagons.count(hexagon => hexagon.effect is :floats | :ends(_)) == marks.size
  for place in 0..sheet.hexagons.size {
    at = sheet.hexagons[place].at
    sheet.hexagons[place].around =
      List.filled_by(6, side => sheet.place_at(at.moved(60.0 * F64(side), sheet.spacing)))
  }

  sheet
}

// The letters of the rows that the page says go by the top numbers, and by the bottom ones.
pub fn rows_by_numbers(page: Str) -> (List<Text>, List<Text>) {
  words = between(prose(page), "The rows are staggered: ", " by the bottom ones.")
  (top, some(bottom)) = words.cut_text(" go by the top numbers, and ") else panic("no top numbers")
  (listed(top), listed(bottom))
}

fn listed(words: Str) -> List<Text> {
  words.replace(" and ", ", ").split_text(", ").map(word => "{word}")
}

// Each hexagon's name and center, by the border.
fn references(page: Str) -> List<(Text, Spot)> {
  border = labels(between(page, "<g id='references'", "</g>"))
  letters = border.filter(label => label.words.to_int() is none)
  numbers = border.filter(label => label.words.to_int() is not none)
  (left, right) = (letters.filter(row => row.at.x < 0.0), letters.filter(row => row.at.x > 0.0))
  expect left.map(row => (row.words, row.at.y)) == right.map(row => (row.words, row.at.y))

  (top, bottom) = rows_by_numbers(page)
  var found = List<(Text, Spot)>()
  for row in left {
    expect top.has(row.words) != bottom.has(row.words)
    for column in numbers.filter(column => (column.at.y < 0.0) == top.has(row.words)) {
      found.push(("{row.words}{column.words}", Spot { x: column.at.x, y: row.at.y - 3.5 }))
    }
  }

  expect Set<Text>.of(found.map(entry => entry.0)).size == found.size
  found
}

fn Sheet.read_hexagon(self, name: Str, near: Spot, mark: Glyph?) -> Hexagon {
  if @plate.gap(near) < 0.0 {
    expect mark is none and not @is_land(near)
    return Hexagon { name, at: near, effect: :unknown }
  }

  some(glyph) = mark else {
    expect @is_land(near)
    return Hexagon { name, at: near, effect: @rules.other_land else panic("no rule for land") }
  }

  if glyph.name == "current" {
    return Hexagon { name, at: glyph.at, effect: :floats, arrow: glyph.degrees }
  }

  effect = @rules.key.get(glyph.name) else panic("the key has no {glyph.name}")
  Hexagon { name, at: glyph.at, effect }
}

pub fn Sheet.is_land(self, at: Spot) -> Bool { @shores.count(shore => shore.encloses(at)) % 2 == 1 }

// The line may end on the shore, but no sooner.
pub fn Sheet.expect_at_sea(self, line: [Spot]) {
  for hop in 1..line.size {
    for step in 0..20 {
      expect not @is_land(line[hop - 1].toward(line[hop], 0.045 * F64(step)))
    }
  }
}

// Whether the label rubs out any of a coast, or all but does.
pub fn Sheet.has_coast_under(self, label: printed.Label) -> Bool {
  ink = label.ink()
  @shores.any(shore => shore.points.any(at => ink.gap(at) < 3.0))
}

// A spot on the frame itself counts.
pub fn Sheet.is_in_frame(self, at: Spot) -> Bool {
  -1.0 < at.x < @corner.x + 1.0 and -1.0 < at.y < @corner.y + 1.0
}

pub fn Sheet.place_at(self, at: Spot) -> Place? {
  @hexagons.find_where(
    hexagon => (hexagon.at.y - at.y).abs() < 2.0 and (hexagon.at.x - at.x).abs() < 2.0
  )
}

// Where the instructions say to start.
pub fn Sheet.start(self) -> Place {
  @hexagons.find_where(hexagon => hexagon.name == @rules.start) else panic("no such hexagon")
}

pub fn Sheet.center_of(self, name: Str) -> Spot {
  @hexagons.first_where(hexagon => hexagon.name == name)?.at else panic("no hexagon {name}")
}

pub fn Sheet.centers(self, places: [Place]) -> List<Spot> {
  places.map(place => @hexagons[place].at)
}

// One hop that the pencil made or tried. It has no bearing if there was no arrow to follow.
pub data Stroke { day: Int, move: rulebook.Move, from: Place, degrees: F64? }

// `line` includes any beach or reef that ended the voyage, and `bumps` has each cliff's day.
pub data Pencil {
  line: List<Place>,
  nights: List<Place> = [],
  bumps: List<(Int, Place)> = [],
  strokes: List<Stroke> = [],
  fate: Fate? = none,
  exit: F64? = none,  // the bearing on which it left the chart
}

pub fn Pencil.point(self) -> Place { @line[@line.size - 1] }

// The centers of the hexagons in which the nut floated.
pub fn Sheet.afloat(self, pencil: Pencil) -> List<Spot> {
  @centers(pencil.line.filter(place => @hexagons[place].effect == :floats))
}

fn Pencil.hop(edit self, sheet: Sheet, degrees: F64) {
  if @fate is not none { return }
  side = (degrees / 60.0).to_int() else panic("no angle")
  if 60.0 * F64(side) != degrees { panic("an arrow points between two hexagons") }
  next = sheet.hexagons[@point()].around[side] else {
    to = sheet.hexagons[@point()].at.moved(degrees, sheet.spacing)
    @fate = if sheet.is_in_frame(to) {
      sheet.rules.half_hexagon else panic("no rule for a hexagon that's in the frame with no mark")
    } else {
      sheet.rules.off_chart else panic("no rule for the edge")
    }

    @exit = degrees
    return
  }

  match sheet.hexagons[next].effect {
    :floats => @line.push(next)
    :turns_back => @bumps.push((@nights.size, next))
    :ends(fate) => {
      @line.push(next)
      @fate = fate
    }
    :unknown => panic("the pencil has come to the compass rose")
  }
}

fn Pencil.stroke(edit self, sheet: Sheet, move: rulebook.Move, degrees: F64?) {
  if @fate is not none { return }
  @strokes.push(Stroke { day: @nights.size, move, from: @point(), degrees })
  if degrees is some(way) { @hop(sheet, way) }
}

// What the clerks did to a paper nut on one day. The page doesn't print it, so it's the one thing
// that the reader is told.
pub data Nudge { wave: F64? = none, is_sheltered: Bool = false }

pub fn Sheet.follow(self, start: Place, winds: [Gust]) -> Pencil {
  @follow_paper_nut(start, winds, List.filled(winds.size, Nudge {}))
}

pub fn Sheet.follow_paper_nut(self, start: Place, winds: [Gust], nudges: [Nudge]) -> Pencil {
  expect nudges.size == winds.size
  var pencil = Pencil { line: [start] }
  for day, wind in winds {
    if nudges[day].wave is some(degrees) { pencil.hop(self, degrees) }
    gusts = wind.hops - if nudges[day].is_sheltered { 1 } else { 0 }
    for move in @rules.day {
      match move {
        :arrow => pencil.stroke(self, move, @hexagons[pencil.point()].arrow)
        :wind => for _ in 0..gusts { pencil.stroke(self, move, wind.degrees) }
      }
    }

    if pencil.fate is not none { return pencil }
    pencil.nights.push(pencil.point())
  }

  pencil.fate = @rules.after_last_day else panic("no rule for the last day")
  pencil
}
