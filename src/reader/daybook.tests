// Checks each day's panel in a solution against a pencil's strokes on the front page.
import ./inscriptions
import ./printed {
  Disc, Spot, attribute, between, circle, each_between, glyphs, labels, prose, spots,
}
import ./proofreader
import ./reader { Hexagon, Pencil, Sheet, Stroke }
import ./rulebook { Move }
import ./tracing { path_in }

// The hexagon that a stroke was aimed at, unless that's off the chart or it had no aim.
fn target(sheet: Sheet, stroke: Stroke) -> Hexagon? {
  at = sheet.hexagons[stroke.from].at.moved(try stroke.degrees, sheet.spacing)
  sheet.hexagons[try sheet.place_at(at)]
}

fn word(sheet: Sheet, stroke: Stroke) -> Text {
  if stroke.degrees is none { return "eye" }
  hexagon = target(sheet, stroke) else return "lost"
  match hexagon.effect {
    :floats => hexagon.name
    :turns_back => "cliff"
    :ends(fate) => "{hexagon.name} {fate.name}"
    :unknown => panic("no stroke comes to the compass rose")
  }
}

fn words(sheet: Sheet, strokes: [Stroke], move: Move) -> List<Text> {
  strokes.filter(stroke => stroke.move == move).map(stroke => word(sheet, stroke))
}

fn entry(sheet: Sheet, pencil: Pencil, day: Int) -> Text {
  strokes = pencil.strokes.filter(stroke => stroke.day == day)
  (current, wind) =
    (words(sheet, strokes, :arrow).join(", "), words(sheet, strokes, :wind).join(", "))
  night = pencil.nights.get(day)
    else return if wind == "" { "Current: {current}." } else { "Current: {current}. Wind: {wind}." }

  late = if pencil.fate == :out_of_time and day == pencil.nights.size - 1 {
    " Out of time."
  } else {
    ""
  }

  blown: Text = if wind == "" { "calm" } else { wind }
  "Current: {current}. Wind: {blown}. Night: {sheet.hexagons[night].name}.{late}"
}

pub fn log_in(svg: Str) -> Text { prose(each_between(svg, "<g class='log'>", "</g>").join("")) }

pub fn panels(next: Str) -> List<Str> {
  each_between(next, "<g class='day'>", "<g class='totals'>")
}

pub fn check_log(front: Str, next: Str, sheet: Sheet, pencil: Pencil) {
  expect panels(next).size == pencil.strokes[pencil.strokes.size - 1].day + 1
  weather = each_between(front, "<g class='wind'>", "</g>")
  for day, panel in panels(next) {
    [_, date, force, push] =
      labels(weather[day]).map(label => label.words)[..] else panic("no wind")
    heading = panel.cut_text("</g>").0
    expect prose(heading) == "{date} {force}, {push}"
    expect glyphs(heading).map(gust => gust.degrees)
      == glyphs(weather[day]).map(gust => gust.degrees)
    expect log_in(panel) == "{date}. {entry(sheet, pencil, day)}"
  }

  made = Move.all.map(
    move => words(sheet, pencil.strokes, move).count(hop => hop != "eye" and hop != "cliff")
  )
  expect log_in(between(next, "<g class='totals'>", "</svg>"))
    == "Hops by current: {made[0]}. By wind: {made[1]}. Wasted on cliffs: {pencil.bumps.size}."
}

// How a close-up is moved and enlarged from the chart.
data Lens { origin: Spot, zoom: F64 }

fn Lens.on_chart(self, at: Spot) -> Spot {
  Spot { x: (at.x - @origin.x) / @zoom, y: (at.y - @origin.y) / @zoom }
}

fn lens_of(panel: Str) -> Lens {
  ground = between(panel, "<g class='ground'", ">")
  Lens {
    origin: spots(between(ground, "translate(", ")"))[0],
    zoom: printed.number(between(ground, "scale(", ")")),
  }
}

fn names_in(panel: Str) -> Str { between(panel, "<g class='names'>", "<g class='hop'>") }

// Whether the name's middle is inside the hexagon that has this center, or a short line leads
// there.
pub fn is_named(panel: Str, words: Str, center: Spot) -> Bool {
  name = labels(names_in(panel)).first_where(label => label.words == words) else return false
  line = inscriptions.leaders_in(names_in(panel)).first_where(found => found.reaches(name))
  at = lens_of(panel).on_chart(line?.from else name.at.moved(270.0, 3.5))
  every side in 0..6 { center.offset(at, 60.0 * F64(side)).ahead < 16.5 }
    and not (line is some(found) and found.from.distance(found.to) > 34.0)
}

fn badge(sign: Str) -> Spot {
  box = printed.rectangles(sign)[0]
  box.least.toward(box.most, 0.5)
}

// The shape and colors of the sign's number.
fn look(sign: Str) -> Str { between(sign, " rx=", "/>") }

// The words by the first sign in the key that looks like this one.
fn meaning(key: Str, sign: Str) -> Text {
  row = key.split_text("<g class='hop'>")[1..].first_where(known => look(known) == look(sign))
    else panic("the key has no such sign")
  labels(row)[1].words
}

fn check_hop(sign: Str, key: Str, lens: Lens, sheet: Sheet, stroke: Stroke) {
  from = sheet.hexagons[stroke.from].at
  degrees = stroke.degrees else {
    expect meaning(key, sign).ends_with("sat out in an eddy’s eye") and not sign.contains("<path")
    expect lens.on_chart(badge(sign)).distance(from) < 0.6 * sheet.spacing
    return
  }

  expect meaning(key, sign)
    .ends_with(if stroke.move is :arrow { "the current" } else { "the wind" })
  [tail, end] = path_in(sign).map(at => lens.on_chart(at))[..] else panic("no line")
  to = from.moved(degrees, sheet.spacing)
  expect tail.distance(from) < sheet.spacing / 2.0 and tail.offset(end, degrees).right.abs() < 0.2

  effect = target(sheet, stroke)?.effect
  expect sign.contains("#bump") == (effect == :turns_back)
  if effect is some(:floats | :turns_back) { sheet.expect_at_sea([tail, end]) }
  if effect == :turns_back {
    expect sheet.shores.any(shore => shore.points.any(at => at.distance(end) < 2.5))
    expect tail.offset(end, degrees).ahead > 0.0 and not sign.contains("<polygon")
  } else {
    tip = lens.on_chart(spots(between(sign, "points='", "'"))[0])
    expect tip.distance(to) < sheet.spacing / 2.0 and end.offset(tip, degrees).ahead > 0.0
  }
}

// The hexagon is wholly in view, with its name and the mark that it has on the chart.
fn check_hexagon(panel: Str, chart_marks: [printed.Glyph], lens: Lens, hexagon: Hexagon) {
  frame = between(panel, "<clipPath", "/>")
  least = lens.on_chart(Spot { x: 0.0, y: 0.0 })
  most = lens.on_chart(Spot { x: attribute(frame, "width"), y: attribute(frame, "height") })
  for corner in 0..6 {
    expect printed.Bounds { least, most }.has(hexagon.at.moved(30.0 + 60.0 * F64(corner), 19.6))
  }

  marks = glyphs(between(panel, "<g class='marks'>", "</g>"))
  shown = marks.filter(mark => lens.on_chart(mark.at).distance(hexagon.at) < 0.3)
  charted = chart_marks.filter(mark => mark.at == hexagon.at)
  expect shown.map(mark => (mark.name, mark.degrees))
    == charted.map(mark => (mark.name, mark.degrees))
  expect is_named(panel, hexagon.name, hexagon.at)
}

// Discs that cover the marks, and each hop's number, line and head or star. A reef's coral fills
// its hexagon here, so only its crosses count.
fn signs_and_marks(panel: Str) -> List<Disc> {
  marks = between(panel, "<g class='marks'>", "</g>")
  size = if marks.contains("scale(") { printed.number(between(marks, "scale(", ")")) } else { 1.0 }
  var ink = glyphs(marks).flat_map(mark => {
    proofreader.blots(mark, if mark.name == "reef" { size / 2.0 } else { size })
  })

  for sign in each_between(panel, "<g class='hop'>", "</g>") {
    ink.push(Disc { at: badge(sign), radius: 7.1 })
    if sign.contains("<path") { ink += proofreader.stroke(sign) }
    ink += glyphs(sign).flat_map(star => proofreader.blots(star, 0.8))
    for head in each_between(sign, "points='", "'") {
      ink += spots(head).map(at => Disc { at, radius: 0.5 })
    }
  }

  ink
}

// No name or line touches a mark, a hop or another name.
fn check_lettering(panel: Str) {
  names = inscriptions.labels_in(names_in(panel))
  ink = signs_and_marks(panel)
  spoiled = names.filter(name => {
    ink.any(blot => name.ink().gap(blot.at) < blot.radius)
      or names.any(other => other != name and name.ink().distance(other.ink()) < 1.0)
  })

  expect spoiled.map(name => name.words) == []
  for line in inscriptions.leaders_in(names_in(panel)) {
    path = proofreader.along(line.from, line.to)
    expect names.count(name => path.any(at => name.ink().gap(at) < 2.0)) == 1
    expect not ink.any(blot => proofreader.passes(line, blot, 0.4))
  }
}

fn check_rings(panel: Str, lens: Lens, sheet: Sheet, pencil: Pencil, day: Int) {
  morning = sheet.hexagons[if day == 0 { pencil.line[0] } else { pencil.nights[day - 1] }].at
  expect lens.on_chart(circle(between(panel, "class='morning'", "/>")).at).distance(morning) < 0.3
  rings = each_between(panel, "class='night'", "/>").map(ring => lens.on_chart(circle(ring).at))
  expect rings.filter_map(at => sheet.place_at(at)).first() == pencil.nights.get(day)

  is_last = day == pencil.strokes[pencil.strokes.size - 1].day
  expect panel.contains("class='end'") == is_last
  if is_last {
    (corners, stop) =
      (path_in(between(panel, "class='end'", "/>")), sheet.hexagons[pencil.point()].at)
    end = if pencil.exit is some(degrees) { stop.moved(degrees, sheet.spacing) } else { stop }
    expect lens.on_chart(corners[0].toward(corners[3], 0.5)).distance(end) < 0.3
  }
}

pub fn check_close_ups(next: Str, sheet: Sheet, pencil: Pencil) {
  key = between(next, "KEY TO THE CLOSE-UPS", "</svg>")
  chart_marks = glyphs(between(next, "<g id='marks'>", "</g>"))
  for day, panel in panels(next) {
    lens = lens_of(panel)
    expect lens.zoom > 1.1
    check_rings(panel, lens, sheet, pencil, day)
    check_lettering(panel)
    strokes = pencil.strokes.filter(stroke => stroke.day == day)
    signs = each_between(panel, "<g class='hop'>", "</g>")
    expect signs.size == strokes.size
    for i, stroke in strokes {
      expect prose(signs[i]) == "{i + 1}"
      expect signs[..i].all(other => badge(other).distance(badge(signs[i])) > 15.0)
      check_hop(signs[i], key, lens, sheet, stroke)
      check_hexagon(panel, chart_marks, lens, sheet.hexagons[stroke.from])
      if target(sheet, stroke) is some(tried) { check_hexagon(panel, chart_marks, lens, tried) }
    }
  }
}
