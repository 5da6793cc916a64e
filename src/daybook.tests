// Checks each day's panel in a solution against a pencil's strokes on the front page.
import ./printed { between, each_between, glyphs, labels, prose }
import ./reader { Hexagon, Pencil, Sheet, Stroke }
import ./rulebook { Move }

// The hexagon that a stroke was aimed at, unless that's off the chart or it had no aim.
fn target(sheet: Sheet, stroke: Stroke) -> Hexagon? {
  at = sheet.hexagons[stroke.from].at.moved(try stroke.degrees, sheet.spacing)
  sheet.hexagons[try sheet.place_at(at)]
}

fn word(sheet: Sheet, stroke: Stroke) -> Text {
  if stroke.degrees is none { return "eye" }
  hexagon = target(sheet, stroke) else return "lost"
  match hexagon.effect {
    :floats => hexagon.name
    :turns_back => "cliff"
    :ends(fate) => "{hexagon.name} {fate.name}"
  }
}

fn words(sheet: Sheet, strokes: [Stroke], move: Move) -> List<Text> {
  strokes.filter(stroke => stroke.move == move).map(stroke => word(sheet, stroke))
}

fn entry(sheet: Sheet, pencil: Pencil, day: Int) -> Text {
  strokes = pencil.strokes.filter(stroke => stroke.day == day)
  (current, wind) =
    (words(sheet, strokes, :arrow).join(", "), words(sheet, strokes, :wind).join(", "))
  night = pencil.nights.get(day)
    else return if wind == "" { "Current: {current}." } else { "Current: {current}. Wind: {wind}." }

  late = if pencil.fate == :out_of_time and day == pencil.nights.size - 1 {
    " Out of time."
  } else {
    ""
  }

  blown: Text = if wind == "" { "calm" } else { wind }
  "Current: {current}. Wind: {blown}. Night: {sheet.hexagons[night].name}.{late}"
}

pub fn log_in(svg: Str) -> Text { prose(each_between(svg, "<g class='log'>", "</g>").join("")) }

pub fn panels(next: Str) -> List<Str> {
  each_between(next, "<g class='day'>", "<g class='totals'>")
}

pub fn check_log(front: Str, next: Str, sheet: Sheet, pencil: Pencil) {
  expect panels(next).size == pencil.strokes[pencil.strokes.size - 1].day + 1
  weather = each_between(front, "<g class='wind'>", "</g>")
  for day, panel in panels(next) {
    [_, date, force, push] =
      labels(weather[day]).map(label => label.words)[..] else panic("no wind")
    heading = panel.cut_text("</g>").0
    expect prose(heading) == "{date} {force}, {push}"
    expect glyphs(heading).map(gust => gust.degrees)
      == glyphs(weather[day]).map(gust => gust.degrees)
    expect log_in(panel) == "{date}. {entry(sheet, pencil, day)}"
  }

  made = Move.all.map(
    move => words(sheet, pencil.strokes, move).count(hop => hop != "eye" and hop != "cliff")
  )
  expect log_in(between(next, "<g class='totals'>", "</svg>"))
    == "Hops by current: {made[0]}. By wind: {made[1]}. Wasted on cliffs: {pencil.bumps.size}."
}
