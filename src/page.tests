import codec
import random
import sha256
import ./atlas { Atlas }
import ./audit
import ./calendar { Calendar }
import ./compass
import ./edition { Edition }
import ./hex
import ./inscriptions
import ./plumes
import ./printed { Spot, between, glyphs, prose, spots }
import ./proofreader
import ./reader { Nudge, Pencil, Place, Sheet }
import ./rulebook { Fate }
import ./scale

table outcome(fate: Fate) -> Str {
  :sprouted    => "and has sprouted."
  :eaten       => "and was eaten."
  :wrecked     => "and was wrecked."
  :lost        => "and was lost."
  :out_of_time => "its time ran out"
}

fn glyph_at(svg: Str, name: Str) -> Spot {
  glyphs(svg).first_where(glyph => glyph.name == name)?.at else panic("no {name}")
}

// The ship is afloat by the launch. It's left out only if there's no open water north or south.
fn check_ship(emblems: Str, sheet: Sheet, launch: Place) {
  is_open = sheet.hexagons[launch].around.map(next => {
    next is some(place) and sheet.hexagons[place].effect == :floats
  })

  ships = glyphs(emblems).filter(glyph => glyph.name == "ship")
  expect ships.size
    == if (is_open[1] and is_open[2]) or (is_open[4] and is_open[5]) { 1 } else { 0 }
  for ship in ships {
    expect sheet.hexagons.find_min_by(hexagon => hexagon.at.distance(ship.at)) == launch
    sheet.expect_at_sea([ship.at.moved(160.0, 10.0), ship.at.moved(20.0, 10.0)])
  }
}

// The printed winds and arrows lead from the launch to the nut, along the red line and past a
// cliff.
fn check_track(page: Str, sheet: Sheet) -> Pencil {
  track = between(page, "<g id='track'>", "</g>")
  emblems = between(page, "<g id='emblems'>", "</g>")
  drawn = spots(between(track, "<path d='", "'"))
  launch = sheet.place_at(drawn[0]) else panic("the track starts in no hexagon")
  check_ship(emblems, sheet, launch)
  expect emblems.contains("#ship") or page.contains(">Overboard")
  past = sheet.follow(launch, reader.past_winds(page))
  line = sheet.centers(past.line)
  expect past.fate == :out_of_time and not past.bumps.is_empty()
  expect line == drawn
  nut = glyph_at(between(page, "<g id='press-time'>", "</g>"), "nut")
  expect line.last() == nut and past.point() == sheet.start()
  sheet.expect_at_sea(line)
  expect Set<Int>.of(past.line).size == past.line.size
  past
}

// The banner is true: the reporting and the map tell of the last cliff that turned the nut back.
fn check_near_miss(page: Str, sheet: Sheet, names: Atlas, dates: Calendar, past: Pencil) {
  (day, place) = past.bumps[past.bumps.size - 1]
  cliff = sheet.hexagons[place].at
  expect day >= past.nights.size - 3
  burst = glyph_at(between(page, "<g id='emblems'>", "</g>"), "burst")
  expect burst.distance(cliff) < sheet.spacing / 2.0

  text = prose(page)
  report = between(
    text,
    " on {dates.weekday(day - past.nights.size)} as the coconut came within ",
    ", found",
  )
  (yards, some(name)) = report.cut_text(" yards of ") else panic("no near miss")
  cry = inscriptions.label(page, "{yards} YARDS!")
  line = inscriptions.leader_of(page, cry)
  expect (line.map(found => found.from.distance(burst)) else cry.ink().gap(burst)) < 29.0
  expect names.place_named(name).centers.has(cliff)
  expect text.cut_text(" — ").0.ends_with(" {name}")
}

fn check_answer(page: Str, sheet: Sheet, names: Atlas, dates: Calendar, pencil: Pencil) {
  winds = reader.coming_winds(page)
  stop_press = between(page, "<g id='stop-press'", "</svg>")
  expect stop_press.starts_with(" transform='rotate(180 ")
  answer = prose(stop_press)
  expect answer.contains(outcome(pencil.fate else panic("every voyage ends")))
  expect stop_press.contains("#seedling") == (pencil.fate == :sprouted)

  // The rest of the page doesn't give it away.
  rest = page.cut_text("<g id='stop-press'").0
  expect not rest.contains("#seedling")
    and Fate.all.all(fate => not prose(rest).contains(outcome(fate)))

  verdict = between(answer, " On ", "Check your pencil")
  end = sheet.hexagons[pencil.point()].name
  expect verdict.contains("({end})") or verdict.contains("from {end},")
  beach_words = ["Sands", "Strand", "Beach", "Cove", "Bay", "Shingle"]
  if pencil.fate is some(:sprouted | :eaten) {
    expect beach_words.any(word => verdict.contains("{word} ("))
  }

  // The beach or reef that it names is the one where the pencil stopped.
  if pencil.fate is some(:sprouted | :eaten | :wrecked) {
    name = between(verdict.replace(" it struck ", " ashore at "), " ashore at ", " (")
    expect names.place_named(name).centers.has(sheet.hexagons[pencil.point()].at)
  }

  if pencil.fate == :out_of_time { names.check_whereabouts(pencil.point(), verdict) }

  expect verdict.starts_with("{dates.full(min(pencil.nights.size, winds.size - 1))} it")
  nights = List.filled_by(pencil.nights.size, day => {
    "{winds[day].date}, {sheet.hexagons[pencil.nights[day]].name}"
  })

  expect between(answer, "it lay at: ", ".") == nights.join("; ")
  lines = printed.labels(stop_press)
  for night in nights { expect lines.any(line => line.words.contains(night)) }
}

// No dot is on land, and the pencil never leaves the plumes.
fn check_plumes(page: Str, sheet: Sheet, pencil: Pencil) {
  dots = printed.dots(page)
  for dot in dots { expect not sheet.is_land(dot.at) }
  heavy = dots.filter(dot => dot.width >= 1.5).map(dot => dot.at)
  for spot in sheet.centers(pencil.line[..pencil.line.size - 1]) {
    expect heavy.any(dot => dot.distance(spot) < sheet.spacing / 2.0)
  }
}

// The page, what the clerks did to each of its paper nuts, and where each name belongs.
fn print_with_ledger(number: u64) -> (Text, List<List<Nudge>>, atlas.Index) {
  contents = Contents(number)
  issue = contents.issue
  ledger = issue.puzzle.trials.map(trial => {
    trial.luck.map(luck => {
      Nudge {
        wave: luck.wave.map(heading => F64(heading.degrees)),
        is_sheltered: luck.is_sheltered,
      }
    })
  })

  places = Map.of(issue.gazetteer.places, place => {
    (place.name.upper_ascii(), place.cells.map(cell => cell.reference()).sorted())
  })

  (make_up(contents), ledger, places)
}

// Solves an edition as a reader would, and then goes over the clerks' work.
fn solve(number: u64) {
  (page, ledger, places) = print_with_ledger(number)
  sheet = reader.read_map(page)
  (names, dates) = (atlas.read(page, sheet), calendar.read(page))
  past = check_track(page, sheet)
  check_near_miss(page, sheet, names, dates, past)
  dates.check_days_adrift(page, sheet, past)
  dates.check_days_left(page)
  names.check_names_of_land()
  expect names.index() == places
  compass.check(page, sheet)
  proofreader.check_marks(page, sheet)
  proofreader.check_lines(page)

  nut = sheet.start()
  winds = reader.coming_winds(page)
  pencil = sheet.follow(nut, winds)
  check_answer(page, sheet, names, dates, pencil)
  expect pencil.nights.size >= 4 and not pencil.line[1..].any(place => past.line.has(place))

  paper_nuts = ledger.map(nudges => sheet.follow_paper_nut(nut, winds, nudges))
  audit.check_odds(page, paper_nuts)
  audit.check_hope(page, sheet, names, paper_nuts)
  audit.check_fork(page, sheet, names, pencil, paper_nuts)
  plumes.check_dots(page, sheet, paper_nuts)
  check_plumes(page, sheet, pencil)
  sheet.expect_at_sea(sheet.centers(pencil.line[..pencil.line.size - 1]))

  // A reader who skips the weather gets it wrong.
  becalmed = sheet.follow(nut, winds.map(wind => reader.Gust { ..wind, hops: 0 }))
  ends = sheet.centers([becalmed.point(), pencil.point()])
  expect ends[0].distance(ends[1]) > 3.0 * sheet.spacing
}

// setter.tests shows that these editions have every kind of ending between them.
test "a reader with only the page gets the answer in the stop press" {
  set_time_limit(120s)
  solve(u64(each(0..24)))
}

test "no dot falls in a creek that's too narrow for the coastline to show" {
  set_time_limit(120s)
  solve(108)
}

test "a nut that passes an island on a slant isn't said to have gone east of it" {
  set_time_limit(120s)
  solve(each(117, 2741))
}

test "the fork's figures hold when hexagons are exactly level with the island's middle" {
  set_time_limit(120s)
  solve(86)
}

test "a rock's name isn't put against another rock, nor a date halfway between two nights" {
  set_time_limit(120s)
  solve(each(405, 588, 883))
}

test "the launch's date isn't put nearer to another night" {
  set_time_limit(120s)
  solve(each(1044, 1596))
}

test "the ship isn't aground when the nut falls in at the head of a creek" {
  set_time_limit(120s)
  solve(239)
}

test "a launch with no room for the ship is marked Overboard, however crowded it is" {
  set_time_limit(120s)
  number = u64(each(239, 12124))
  solve(number)
  page = print(number)
  expect not page.contains("#ship") and page.contains(">Overboard")
}

test "a long bar in the odds stops short of its figure" {
  set_time_limit(120s)
  solve(550)
}

test "the page says what becomes of a nut in half a hexagon at the chart's side" {
  set_time_limit(120s)
  page = print(44)
  sheet = reader.read_map(page)
  pencil = sheet.follow(sheet.start(), reader.coming_winds(page))
  exit = pencil.exit else panic("this nut is lost")
  expect sheet.is_in_frame(sheet.hexagons[pencil.point()].at.moved(exit, sheet.spacing))
  expect sheet.rules.half_hexagon == :lost
}

test "the page says which numbers a row goes by" {
  set_time_limit(120s)
  expect reader.rows_by_numbers(print(7)).1.has("P")
}

test "each past wind is whole on a line with its date" {
  set_time_limit(120s)
  lines = printed.labels(between(print(7), "THE WEATHER", "STOP PRESS")).map(line => line.words)
  for day in [
    "Apr 5, no hop",
    "Apr 6, 1 hop south-east",
    "Apr 7, 1 hop south-west",
    "Apr 8, 1 hop south-west",
    "Apr 9, 2 hops south-west",
    "Apr 10, 1 hop south-east",
    "Apr 11, 1 hop north-west",
    "Apr 12, no hop",
  ] {
    expect lines.has(day)
  }
}

test "no dot shows between the letters of a name in a plume" {
  set_time_limit(120s)
  page = print(7)
  patches = printed.rectangles(between(page, "<g id='halftone'>", "<g id='track'>"))
  for name in ["Dudgeon Ledge", "the Teacup"] {
    letters = inscriptions.label(page, name).ink()
    under = printed.dots(page).filter(dot => letters.gap(dot.at) < 2.0)
    expect not under.is_empty()
    expect under.count(dot => not patches.any(patch => patch.has(dot.at))) == 0
  }
}

test "an island's name doesn't rub out its coast" {
  set_time_limit(120s)
  page = print(7)
  expect not reader.read_map(page).has_coast_under(inscriptions.label(page, "Isle of Fluster"))
}

test "an island's name doesn't touch a reef" {
  set_time_limit(120s)
  solve(78)
}

table sentence_in_stop_press(number: Int) -> Str {
  506  => "north of St. Tarry. On Wednesday, May 4 its time ran out, still afloat in open sea (A30)."
  8    => "On Sunday, February 21 its time ran out, still afloat in open sea (H1)."
  119  => "On Tuesday, March 23 its time ran out, still afloat off St. Tantrum (T21)."
  16   => "On Friday, August 31 its time ran out, still afloat off the Waltzer (S9)."
  7    => "On Tuesday, April 18 it struck Dudgeon Ledge (P27), and was wrecked."
  else => panic("no sentence")
}

// These nuts end eight, four, three, one and no hops from the nearest place.
test "the stop press names a place only if the nut ends within three hops of it" {
  set_time_limit(120s)
  number = each(506, 8, 119, 16, 7)
  answer = prose(between(print(u64(number)), "<g id='stop-press'", "</svg>"))
  expect answer.contains(sentence_in_stop_press(number))
}

test "the reader finds the place that a nut is said to be off, or none near one in open sea" {
  set_time_limit(120s)
  solve(each(119, 506))
}

// `points` has the rose's letters for some dates' winds, and `current` is the bearing of the four
// arrows that stand around the rose.
data RoseCase { points: List<(Text, Text)>, current: F64? = none, verdict: Text }

table rose_case(number: Int) -> RoseCase {
  1    => RoseCase {
    points: [("NW", "Nov 8")],
    current: 180.0,
    verdict: "On Friday, November 14 it struck Hubbub Shoal (H4), and was wrecked.",
  }
  5    => RoseCase {
    points: [("SW", "Mar 10")],
    current: 300.0,
    verdict: "at Fluster Beach (K23), and has sprouted.",
  }
  42   => RoseCase {
    points: [("SE", "Feb 17"), ("NE", "Feb 18")],
    verdict: "at Scruple Strand (Q20), and has sprouted.",
  }
  else => panic("no case")
}

test "the rose is on X30, and its points are parallel to the weather column's arrows" {
  set_time_limit(120s)
  number = each(1, 5, 42)
  (page, known) = (print(u64(number)), rose_case(number))
  sheet = reader.read_map(page)
  compass.check(page, sheet)
  compass.check_on_x30(page, sheet)
  for (letters, date) in known.points {
    arrow = glyphs(between(between(page, "THE WEATHER", "were:"), ">{date}<", "</g>"))[0]
    expect compass.point_lettered(page, letters).degrees == arrow.degrees
  }

  around = sheet.hexagons.filter(hexagon => ["V30", "X28", "X32", "Z30"].has(hexagon.name))
  if known.current is not none {
    expect around.map(hexagon => hexagon.arrow) == List.filled(4, known.current)
  }

  expect prose(between(page, "<g id='stop-press'", "</svg>")).contains(known.verdict)
}

// On X30 it would hide the answer in 384, the track in 28, a plume in 51, land in 13, the edge of a
// reef in 7, and a night's ring in 11.
test "the rose leaves X30 if it would hide something there" {
  set_time_limit(120s)
  number = u64(each(384, 28, 51, 13, 7, 11))
  solve(number)
  expect compass.center(reader.read_map(print(number))).name != "X30"
}

test "the reader goes by the printed instructions and key, and not by habit" {
  set_time_limit(120s)
  page = print(2)
  winds = reader.coming_winds(page)
  sheet = reader.read_map(page)
  expect sheet.follow(sheet.start(), winds).fate == :sprouted

  // The palm and the crab change places, in the key alone.
  (chart, some(key)) = page.cut_text("TAKE A PENCIL") else panic("no instructions")
  swapped = key.replace("#sand", "#palm").replace("#crabs", "#sand").replace("#palm", "#crabs")
  misprint = reader.read_map("{chart}TAKE A PENCIL{swapped}")
  expect misprint.follow(misprint.start(), winds).fate == :eaten

  expect rulebook.read(
    page.replace("Then hop once", "Then hop twice")
  ) fails rulebook.NotUnderstood { .. }
}

// The slightest change to the search gives many editions another puzzle, so even a tidying can
// break the promise that a number always prints the same page. If a page has to change, say so in
// the commit that changes its fingerprint.
table fingerprint(number: Int) -> Str {
  0    => "46209efe1f93daca"
  2    => "1881f066ccd6fe58"
  4    => "95a0e7fe7629f452"
  else => panic("no fingerprint")
}

test "an edition is the page that it has been before" {
  set_time_limit(120s)
  number = each(0, 2, 4)
  page = print(u64(number))
  expect codec.hex(sha256.sha256(page)[..8]) == fingerprint(number)

  // It's also the page that the tests above solve.
  expect page == print_with_ledger(u64(number)).0
}

// The words and the drawing may be improved, but these change only if a page was untrue.
table puzzle_fingerprint(number: Int) -> Str {
  1    => "484f8c37cb6187fa"
  7    => "41f2815539870837"
  506  => "e0c231d00bdebe25"
  else => panic("no fingerprint")
}

test "an edition keeps its chart, track, forecast, winds, dates and names" {
  set_time_limit(120s)
  number = each(1, 7, 506)
  page = print(u64(number))

  // The page has all of the chart's marks but the seven arrows whose place the rose takes.
  var rng = random.new(u64(number))
  chart = Edition(u64(number), edit rng).puzzle.setup.chart
  marks =
    Html.join(hex.all_cells().filter_map(cell => map.mark(chart.at(cell), scale.locate(cell))))
  plate = reader.read_plate(page)
  expect glyphs(between(page, "<g id='marks'>", "</g>"))
    == glyphs(marks.text()).filter(mark => mark.name != "current" or plate.gap(mark.at) > 0.0)

  drawn = ["track", "halftone"].map(id => "{between(page, "<g id='{id}'>", "</g>")}")
  winds = printed.each_between(page, "<g class='wind'>", "</g>").map(row => prose(row))
  lettering = printed.labels(inscriptions.svg(page))
  names = lettering.map(label => label.words.replace("Overboard, ", "")).sorted()
  facts = "\n{marks.text()}" + drawn.join("") + winds.join(" ") + names.join(" ")
  expect codec.hex(sha256.sha256(facts)[..8]) == puzzle_fingerprint(number)
}
