// The reader's whole reading of a solution.
import ./atlas
import ./audit
import ./calendar
import ./compass
import ./daybook
import ./inscriptions
import ./printed { between, glyphs, labels, prose }
import ./proofreader
import ./reader { Pencil }
import ./rulebook { Fate }
import ./tracing

table banner_and_picture(fate: Fate) -> (Str, Str) {
  :sprouted    => ("SPROUTS", "seedling")
  :eaten       => ("CRABS", "banquet")
  :wrecked     => ("REEF", "wreck")
  :lost        => ("OFF THE MAP", "brink")
  :out_of_time => ("TIME RUNS OUT", "hourglass")
}

fn check_news(front: Str, next: Str, pencil: Pencil) {
  fate = pencil.fate else panic("every voyage ends")
  days = pencil.nights.size + if fate is :out_of_time { 0 } else { 1 }
  expect labels(next)[0] == labels(front)[0] and next.contains(">SOLUTION<")
  expect between(next, ">No. ", "<") == between(front, ">No. ", "<")
  expect calendar.dateline(next) == calendar.read(front).with_year(days)

  news = between(next, "<g id='news'>", "<clipPath id='frame'>")
  (banner, picture) = banner_and_picture(fate)
  expect prose(between(next, "ONE PENNY", "<g id='news'>")).contains(banner)
  expect glyphs(news).map(glyph => glyph.name) == [picture] and not news.contains("rotate")

  // The stop press's first two sentences. A saint's full stop doesn't end one.
  answer = prose(between(front, ">STOP PRESS<", "</svg>"))
  sentences = answer.replace("St. ", "St.").split_text(". ")[..2].join(". ").replace("St.", "St. ")
  expect sentences.starts_with("The nut took the plume ") and sentences.contains(". On ")
  expect prose(news).contains(" {sentences}. ")

  figure = labels(between(front, ">{audit.row_title(fate)}<", "TAKE A PENCIL"))[0].words
  expect prose(news).contains(", {figure} paper nut")
}

fn check_same_sea(front: Str, next: Str) {
  for id in ["marks", "track", "press-time", "emblems", "halftone", "rose", "references"] {
    expect between(next, "<g id='{id}'", "</g>") == between(front, "<g id='{id}'", "</g>")
  }

  expect between(next, "<path id='shore'", "/>") == between(front, "<path id='shore'", "/>")
  expect names(next) == names(front)

  // The front page has none of the answer's violet, and no log.
  expect not front.contains(inscriptions.violet) and daybook.log_in(front) == ""
}

// All the words on the chart but the answer's, which are violet.
fn names(svg: Str) -> List<Text> {
  lettering = inscriptions.labels(svg).filter(label => label.color != inscriptions.violet)
  lettering.map(label => label.words.replace("Overboard, ", "")).sorted()
}

// Solves the front page with a pencil, and holds the solution up against that.
pub fn compare(front: Str, next: Str) {
  sheet = reader.read_map(front)
  pencil = sheet.follow(sheet.start(), reader.coming_winds(front))
  check_news(front, next, pencil)
  check_same_sea(front, next)
  tracing.check_line(next, sheet, pencil)
  tracing.check_nights(next, sheet, calendar.read(front), pencil)
  daybook.check_log(front, next, sheet, pencil)
  daybook.check_close_ups(next, sheet, pencil)
  places = atlas.read(next, sheet)
  places.check_names_of_land()
  expect places.index() == atlas.read(front, sheet).index()
  compass.check(next, sheet)
  proofreader.check_marks(next, sheet)
  proofreader.check_lines(next)
  proofreader.check_violet_labels(next)
  expect proofreader.red_nights(next) == proofreader.red_nights(front)
}
