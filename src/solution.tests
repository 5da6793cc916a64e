import ./audit
import ./calendar
import ./printed { between, glyphs, labels, prose }
import ./reader { Pencil }
import ./rulebook { Fate }
import ./tracing

table banner_and_picture(fate: Fate) -> (Str, Str) {
  :sprouted    => ("SPROUTS", "seedling")
  :eaten       => ("CRABS", "banquet")
  :wrecked     => ("REEF", "wreck")
  :lost        => ("OFF THE MAP", "brink")
  :out_of_time => ("TIME RUNS OUT", "hourglass")
}

fn check_news(front: Str, next: Str, pencil: Pencil) {
  fate = pencil.fate else panic("every voyage ends")
  days = pencil.nights.size + if fate is :out_of_time { 0 } else { 1 }
  expect labels(next)[0] == labels(front)[0] and next.contains(">SOLUTION<")
  expect between(next, ">No. ", "<") == between(front, ">No. ", "<")
  expect calendar.dateline(next) == calendar.read(front).with_year(days)

  news = between(next, "<g id='news'>", "<clipPath id='frame'>")
  (banner, picture) = banner_and_picture(fate)
  expect prose(between(next, "ONE PENNY", "<g id='news'>")).contains(banner)
  expect glyphs(news).map(glyph => glyph.name) == [picture] and not news.contains("rotate")

  // The stop press's first two sentences. A saint's full stop doesn't end one.
  answer = prose(between(front, ">STOP PRESS<", "</svg>"))
  sentences = answer.replace("St. ", "St.").split_text(". ")[..2].join(". ").replace("St.", "St. ")
  expect sentences.starts_with("The nut took the plume ") and sentences.contains(". On ")
  expect prose(news).contains(" {sentences}. ")

  figure = labels(between(front, ">{audit.row_title(fate)}<", "TAKE A PENCIL"))[0].words
  expect prose(news).contains(", {figure} paper nut")
}

fn check_same_sea(front: Str, next: Str) {
  for id in ["marks", "track", "press-time", "emblems", "halftone", "references"] {
    expect between(next, "<g id='{id}'", "</g>") == between(front, "<g id='{id}'", "</g>")
  }

  expect between(next, "<path id='shore'", "/>") == between(front, "<path id='shore'", "/>")
  expect names(next) == names(front)
}

// All the words on the chart but the answer's, which are violet.
fn names(svg: Str) -> List<Text> {
  lines = between(svg, "<g id='halftone'>", "<g id='marks'>").lines()
  lettering =
    lines.filter(line => not line.contains("fill='#5a1e9e'")).flat_map(line => labels(line))
  lettering.map(label => label.words.replace("Overboard, ", "")).sorted()
}

// Solves the front page with a pencil, and holds the solution up against that.
fn compare(number: u64) -> Text {
  (front, next) = (page.print(number), print(number))
  sheet = reader.read_map(front)
  pencil = sheet.follow(sheet.start(), reader.coming_winds(front))
  check_news(front, next, pencil)
  check_same_sea(front, next)
  tracing.check_line(next, sheet, pencil)
  tracing.check_nights(next, sheet, calendar.read(front), pencil)
  tracing.check_room(next, sheet, pencil)
  next
}

test "the solution is what a reader gets from the front page" {
  set_time_limit(120s)
  _ = compare(u64(each(0..12)))
}

table phrases(number: Int) -> List<Text> {
  7    => [
    "The Doldrum Post",
    "WEDNESDAY, APRIL 19, 1905",
    "The nut took the plume east of Upper Gumption.",
    "On Tuesday, April 18 it struck Dudgeon Ledge (P27), and was wrecked.",
    "1,007 paper nuts were wrecked",
  ]
  33   => ["SUNDAY, FEBRUARY 17, 1907", "Feb 13, Feb 15"]
  19   => ["TUESDAY, DECEMBER 3, 1912"]
  78   => ["TUESDAY, FEBRUARY 18, 1936", "3,595 paper nuts ran out of time", "Feb 12, Feb 15, Feb 17", "Feb 14, Feb 16"]
  117  => ["TUESDAY, FEBRUARY 28, 1911", "574 paper nuts were eaten"]
  216  => ["THURSDAY, JANUARY 6, 1921"]
  else => panic("no phrases")
}

// These have all five fates between them.
test "six solutions have the dates, words and figures that were worked out for them" {
  set_time_limit(120s)
  number = each(7, 33, 19, 78, 117, 216)
  next = compare(u64(number))
  for phrase in phrases(number) { expect prose(next).contains(phrase) }
}
