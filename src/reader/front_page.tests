// The reader's whole reading of a front page. Start here, or in next_page.tests for a solution.
//
// The modules in this folder know a page only by its SVG. They share no code or sizes with the
// program, so that one slip can't change both a page and its check.
import ./atlas { Atlas }
import ./audit
import ./calendar { Calendar }
import ./compass
import ./inscriptions
import ./plumes
import ./printed { Spot, between, glyphs, prose, spots }
import ./proofreader
import ./reader { Nudge, Pencil, Place, Sheet }
import ./rulebook { Fate }

// All that the reader is told, because the page doesn't print it.
pub data Ledger {
  nudges: List<List<Nudge>>,  // What the clerks did to each paper nut on each day.
  places: atlas.Index,        // Where each name truly belongs.
}

table outcome(fate: Fate) -> Str {
  :sprouted    => "and has sprouted."
  :eaten       => "and was eaten."
  :wrecked     => "and was wrecked."
  :lost        => "and was lost."
  :out_of_time => "its time ran out"
}

fn glyph_at(svg: Str, name: Str) -> Spot {
  glyphs(svg).first_where(glyph => glyph.name == name)?.at else panic("no {name}")
}

// The ship is afloat by the launch. It's left out only if there's no open water north or south.
fn check_ship(emblems: Str, sheet: Sheet, launch: Place) {
  is_open = sheet.hexagons[launch].around.map(next => {
    next is some(place) and sheet.hexagons[place].effect == :floats
  })

  ships = glyphs(emblems).filter(glyph => glyph.name == "ship")
  expect ships.size
    == if (is_open[1] and is_open[2]) or (is_open[4] and is_open[5]) { 1 } else { 0 }
  for ship in ships {
    expect sheet.hexagons.find_min_by(hexagon => hexagon.at.distance(ship.at)) == launch
    sheet.expect_at_sea([ship.at.moved(160.0, 10.0), ship.at.moved(20.0, 10.0)])
  }
}

// The printed winds and arrows lead from the launch to the nut, along the red line and past a
// cliff.
fn check_track(page: Str, sheet: Sheet) -> Pencil {
  track = between(page, "<g id='track'>", "</g>")
  emblems = between(page, "<g id='emblems'>", "</g>")
  drawn = spots(between(track, "<path d='", "'"))
  launch = sheet.place_at(drawn[0]) else panic("the track starts in no hexagon")
  check_ship(emblems, sheet, launch)
  expect emblems.contains("#ship") or page.contains(">Overboard")
  past = sheet.follow(launch, reader.past_winds(page))
  line = sheet.centers(past.line)
  expect past.fate == :out_of_time and not past.bumps.is_empty()
  expect line == drawn
  nut = glyph_at(between(page, "<g id='press-time'>", "</g>"), "nut")
  expect line.last() == nut and past.point() == sheet.start()
  sheet.expect_at_sea(line)
  expect Set<Int>.of(past.line).size == past.line.size
  past
}

// The banner is true: the reporting and the map tell of the last cliff that turned the nut back.
fn check_near_miss(page: Str, sheet: Sheet, names: Atlas, dates: Calendar, past: Pencil) {
  (day, place) = past.bumps[past.bumps.size - 1]
  cliff = sheet.hexagons[place].at
  expect day >= past.nights.size - 3
  burst = glyph_at(between(page, "<g id='emblems'>", "</g>"), "burst")
  expect burst.distance(cliff) < sheet.spacing / 2.0

  text = prose(page)
  report = between(
    text,
    " on {dates.weekday(day - past.nights.size)} as the coconut came within ",
    ", found",
  )
  (yards, some(name)) = report.cut_text(" yards of ") else panic("no near miss")
  cry = inscriptions.label(page, "{yards} YARDS!")
  line = inscriptions.leader_of(page, cry)
  expect (line.map(found => found.from.distance(burst)) else cry.ink().gap(burst)) < 29.0
  expect names.place_named(name).centers.has(cliff)
  expect text.cut_text(" — ").0.ends_with(" {name}")
}

fn check_answer(page: Str, sheet: Sheet, names: Atlas, dates: Calendar, pencil: Pencil) {
  winds = reader.coming_winds(page)
  stop_press = between(page, "<g id='stop-press'", "</svg>")
  expect stop_press.starts_with(" transform='rotate(180 ")
  answer = prose(stop_press)
  expect answer.contains(outcome(pencil.fate else panic("every voyage ends")))
  expect stop_press.contains("#seedling") == (pencil.fate == :sprouted)

  // The rest of the page doesn't give it away.
  rest = page.cut_text("<g id='stop-press'").0
  expect not rest.contains("#seedling")
    and Fate.all.all(fate => not prose(rest).contains(outcome(fate)))

  verdict = between(answer, " On ", "Check your pencil")
  end = sheet.hexagons[pencil.point()].name
  expect verdict.contains("({end})") or verdict.contains("from {end},")
  beach_words = ["Sands", "Strand", "Beach", "Cove", "Bay", "Shingle"]
  if pencil.fate is some(:sprouted | :eaten) {
    expect beach_words.any(word => verdict.contains("{word} ("))
  }

  // The beach or reef that it names is the one where the pencil stopped.
  if pencil.fate is some(:sprouted | :eaten | :wrecked) {
    name = between(verdict.replace(" it struck ", " ashore at "), " ashore at ", " (")
    expect names.place_named(name).centers.has(sheet.hexagons[pencil.point()].at)
  }

  if pencil.fate == :out_of_time { names.check_whereabouts(pencil.point(), verdict) }

  expect verdict.starts_with("{dates.full(min(pencil.nights.size, winds.size - 1))} it")
  nights = List.filled_by(pencil.nights.size, day => {
    "{winds[day].date}, {sheet.hexagons[pencil.nights[day]].name}"
  })

  expect between(answer, "it lay at: ", ".") == nights.join("; ")
  lines = printed.labels(stop_press)
  for night in nights { expect lines.any(line => line.words.contains(night)) }
}

// No dot is on land, and the pencil never leaves the plumes.
fn check_plumes(page: Str, sheet: Sheet, pencil: Pencil) {
  dots = printed.dots(page)
  for dot in dots { expect not sheet.is_land(dot.at) }
  heavy = dots.filter(dot => dot.width >= 1.5).map(dot => dot.at)
  for spot in sheet.centers(pencil.line[..pencil.line.size - 1]) {
    expect heavy.any(dot => dot.distance(spot) < sheet.spacing / 2.0)
  }
}

// Solves the page as a person would, and then goes over the clerks' work.
pub fn solve(page: Str, sheet: Sheet, ledger: Ledger) {
  (names, dates) = (atlas.read(page, sheet), calendar.read(page))
  past = check_track(page, sheet)
  check_near_miss(page, sheet, names, dates, past)
  dates.check_days_adrift(page, sheet, past)
  dates.check_days_left(page)
  names.check_names_of_land()
  expect names.index() == ledger.places
  compass.check(page, sheet)
  proofreader.check_marks(page, sheet)
  proofreader.check_lines(page)

  nut = sheet.start()
  winds = reader.coming_winds(page)
  pencil = sheet.follow(nut, winds)
  check_answer(page, sheet, names, dates, pencil)
  expect pencil.nights.size >= 4 and not pencil.line[1..].any(place => past.line.has(place))

  paper_nuts = ledger.nudges.map(nudges => sheet.follow_paper_nut(nut, winds, nudges))
  audit.check_odds(page, paper_nuts)
  audit.check_hope(page, sheet, names, paper_nuts)
  audit.check_fork(page, sheet, names, pencil, paper_nuts)
  plumes.check_dots(page, sheet, paper_nuts)
  check_plumes(page, sheet, pencil)
  sheet.expect_at_sea(sheet.centers(pencil.line[..pencil.line.size - 1]))

  // A reader who skips the weather gets it wrong.
  becalmed = sheet.follow(nut, winds.map(wind => reader.Gust { ..wind, hops: 0 }))
  ends = sheet.centers([becalmed.point(), pencil.point()])
  expect ends[0].distance(ends[1]) > 3.0 * sheet.spacing
}
