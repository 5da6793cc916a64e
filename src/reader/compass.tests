// Checks the compass rose on a printed chart, against its hexagons and its winds.
import ./inscriptions
import ./printed { Disc, Glyph, Spot, between, circles, each_between, glyphs, labels, spots }
import ./reader { Hexagon, Sheet }

table wind_for(letters: Str) -> Str {
  "E"  => "east"
  "SE" => "south-east"
  "SW" => "south-west"
  "W"  => "west"
  "NW" => "north-west"
  "NE" => "north-east"
  else => panic("no wind has those letters")
}

fn drawing(page: Str) -> Str { between(page, "<g id='rose'>", "</g>") }

fn middle_of(page: Str, letters: Str) -> Spot {
  label = labels(drawing(page)).first_where(found => found.words == letters)
    else panic("the rose has no {letters}")
  label.at.moved(270.0, 3.3)
}

// The point whose tip is nearest to these letters.
pub fn point_lettered(page: Str, letters: Str) -> Glyph {
  // Like a wind's arrow, the shape aims east until it's turned.
  tip = spots(between(between(page, "<g id=\"compass_point\"", "</g>"), " d=\"", "Z"))[0]
  expect tip.x > 20.0 and tip.y == 0.0
  points = glyphs(drawing(page)).filter(glyph => glyph.name == "compass_point")
  expect points.size == 6
  points.min_by(point => point.at.moved(point.degrees, tip.x).distance(middle_of(page, letters)))
    else panic("the rose has points")
}

// The hexagon whose center the point aims at.
pub fn aim(page: Str, sheet: Sheet, letters: Str) -> Text {
  point = point_lettered(page, letters)
  target = point.at.moved(point.degrees, sheet.spacing)
  sheet.hexagons.first_where(hexagon => hexagon.at.distance(target) < 0.2)?.name
    else panic("the point aims at no hexagon's center")
}

pub fn center(sheet: Sheet) -> Hexagon {
  sheet.hexagons[sheet.place_at(sheet.plate.at) else panic("the rose is on no hexagon")]
}

fn check_points(page: Str, sheet: Sheet) {
  plate = sheet.plate
  lettering = labels(drawing(page)).map(label => label.words).sorted()
  expect lettering == ["E", "N", "NE", "NW", "SE", "SW", "W"]
  for letters in lettering.filter(letters => letters != "N") {
    point = point_lettered(page, letters)

    // The pencil goes by the same bearing when the weather column names this wind.
    expect point.at == plate.at and point.degrees == reader.wind_bearing(wind_for(letters))
    expect plate.at.offset(middle_of(page, letters), point.degrees).right.abs() < 0.2
    expect aim(page, sheet, letters) != center(sheet).name
  }

  [ornament] = glyphs(drawing(page)).filter(glyph => glyph.name != "compass_point")[..]
    else panic("north has no ornament")
  for at in [ornament.at, middle_of(page, "N")] {
    expect (at.x - plate.at.x).abs() < 0.2 and 20.0 < plate.at.y - at.y < plate.radius - 5.0
  }
}

// Nothing but dots and the hexagons' sides comes up to the rim.
fn check_room(page: Str, sheet: Sheet) {
  plate = sheet.plate
  expect sheet.shores.all(shore => shore.points.all(at => plate.gap(at) > 2.0))
  for mark in glyphs(between(page, "<g id='marks'>", "</g>")) {
    expect plate.gap(mark.at) > if mark.name == "reef" { 20.0 } else { 11.0 }
  }

  for emblem in glyphs(between(page, "<g id='emblems'>", "</g>")) {
    expect plate.gap(emblem.at) > if emblem.name == "ship" { 12.5 } else { 9.5 }
  }

  for id in ["track", "answer"].filter(id => page.contains("<g id='{id}'>")) {
    for ring in circles(between(page, "<g id='{id}'>", "</g>")) {
      expect plate.gap(ring.at) > ring.radius
    }
  }

  for diamond in each_between(page, "<path class='finish' d='", "'") {
    expect spots(diamond).all(corner => plate.gap(corner) > 1.0)
  }
}

// No label comes up to the rim, and nor does a line that ties one to its place.
fn check_labels(page: Str, plate: Disc) {
  for label in inscriptions.labels(page) { expect label.ink().gap(plate.at) > plate.radius + 2.9 }
  for line in inscriptions.leaders(page) {
    for step in 0..=20 {
      expect plate.gap(line.from.toward(line.to, F64(step) / 20.0)) > 1.0
    }
  }
}

// `sheet` is read from the front page, so a solution's rose has to be in the same place.
pub fn check(page: Str, sheet: Sheet) {
  plate = sheet.plate
  expect page.count("<g id='rose'>") == 1 and page.count("#compass_point") == 6
  expect reader.read_plate(page) == plate and 2.7 < 2.0 * plate.radius / sheet.spacing < 3.0
  expect center(sheet).at.distance(plate.at) < 0.2
  expect sheet.hexagons.count(hexagon => hexagon.effect == :unknown) == 7
  for side in 0..4 {
    expect sheet.is_in_frame(plate.at.moved(90.0 * F64(side), plate.radius))
  }

  // It's in or near a corner.
  expect min(plate.at.x, sheet.corner.x - plate.at.x) < sheet.corner.x / 3.0
  expect min(plate.at.y, sheet.corner.y - plate.at.y) < sheet.corner.y / 3.0
  check_points(page, sheet)
  check_room(page, sheet)
  check_labels(page, plate)
}

// The rose is on X30, with each point aimed at the neighbor of its name.
pub fn check_on_x30(page: Str, sheet: Sheet) {
  expect center(sheet).name == "X30"
  expect sheet.hexagons.filter(hexagon => hexagon.effect == :unknown).map(hexagon => hexagon.name)
    == ["W30", "W31", "X29", "X30", "X31", "Y30", "Y31"]
  expect ["E", "SE", "SW", "W", "NW", "NE"].map(letters => aim(page, sheet, letters))
    == ["X31", "Y31", "Y30", "X29", "W30", "W31"]
}
