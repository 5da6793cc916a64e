import ./audit
import ./plumes
import ./printed { Spot, between, glyphs, prose, spots }
import ./reader { Nudge, Pencil, Sheet }
import ./rulebook { Fate }

table outcome(fate: Fate) -> Str {
  :sprouted    => "and has sprouted."
  :eaten       => "and was eaten."
  :wrecked     => "and was wrecked."
  :lost        => "and was lost."
  :out_of_time => "its time ran out"
}

fn glyph_at(svg: Str, name: Str) -> Spot {
  glyphs(svg).first_where(glyph => glyph.name == name)?.at else panic("no {name}")
}

fn expect_at_sea(sheet: Sheet, line: [Spot]) {
  for hop in 1..line.size {
    (a, b) = (line[hop - 1], line[hop])
    for part in [0.0, 0.25, 0.5, 0.75] {
      expect not sheet.is_land(Spot { x: a.x + (b.x - a.x) * part, y: a.y + (b.y - a.y) * part })
    }
  }
}

// The printed winds and arrows lead from the ship to the nut, along the red line and past a cliff.
fn check_track(page: Str, sheet: Sheet) {
  track = between(page, "<g id='track'>", "</g>")
  emblems = between(page, "<g id='emblems'>", "</g>")
  ship = sheet.hexagons.find_min_by(hexagon => hexagon.at.distance(glyph_at(emblems, "ship")))
    else panic("the map has no hexagons")
  past = sheet.follow(ship, reader.past_winds(page))
  line = sheet.centers(past.line)
  expect past.fate == :out_of_time and not past.bumps.is_empty()
  expect line == spots(between(track, "<path d='", "'"))
  expect line.last() == glyph_at(emblems, "nut") and past.point() == sheet.start()
  expect_at_sea(sheet, line)
}

fn check_answer(page: Str, sheet: Sheet, pencil: Pencil) {
  winds = reader.coming_winds(page)
  stop_press = between(page, "<g id='stop-press'", "</svg>")
  expect stop_press.starts_with(" transform='rotate(180 ")
  answer = prose(stop_press)
  expect answer.contains(outcome(pencil.fate else panic("every voyage ends")))
  expect stop_press.contains("#seedling") == (pencil.fate == :sprouted)

  verdict = between(answer, " On ", "Check your pencil")
  end = sheet.hexagons[pencil.point()].name
  expect verdict.contains("({end})") or verdict.contains("from {end},")
  beach_words = ["Sands", "Strand", "Beach", "Cove", "Bay", "Shingle"]
  if pencil.fate is some(:sprouted | :eaten) {
    expect beach_words.any(word => verdict.contains("{word} ("))
  }

  date = verdict.words().list()
  expect "{date[1][..3]} {date[2]}" == winds[min(pencil.nights.size, winds.size - 1)].date
  nights = List.filled_by(pencil.nights.size, day => {
    "{winds[day].date}, {sheet.hexagons[pencil.nights[day]].name}"
  })

  expect between(answer, "it lay at: ", ".") == nights.join("; ")
}

// No dot is on land, and the pencil never leaves the plumes.
fn check_plumes(page: Str, sheet: Sheet, pencil: Pencil) {
  dots = printed.dots(page)
  for dot in dots { expect not sheet.is_land(dot.at) }
  heavy = dots.filter(dot => dot.width >= 1.5).map(dot => dot.at)
  for spot in sheet.centers(pencil.line[..pencil.line.size - 1]) {
    expect heavy.any(dot => dot.distance(spot) < sheet.spacing / 2.0)
  }
}

// The page, and what the clerks did to each of its paper nuts.
fn print_with_ledger(number: u64) -> (Text, List<List<Nudge>>) {
  var rng = random.new(number)
  issue = Edition(number, edit rng)
  ledger = issue.puzzle.trials.map(trial => {
    trial.luck.map(luck => {
      Nudge {
        wave: luck.wave.map(heading => F64(heading.degrees)),
        is_sheltered: luck.is_sheltered,
      }
    })
  })

  (make_up(issue, edit rng), ledger)
}

// Solves an edition as a reader would, and then goes over the clerks' work.
fn solve(number: u64) {
  (page, ledger) = print_with_ledger(number)
  sheet = reader.read_map(page)
  check_track(page, sheet)
  nut = sheet.start()
  winds = reader.coming_winds(page)
  pencil = sheet.follow(nut, winds)
  check_answer(page, sheet, pencil)
  paper_nuts = ledger.map(nudges => sheet.follow_paper_nut(nut, winds, nudges))
  audit.check_odds(page, paper_nuts)
  audit.check_fork(page, sheet, pencil, paper_nuts)
  plumes.check_dots(page, sheet, paper_nuts)
  check_plumes(page, sheet, pencil)
  expect_at_sea(sheet, sheet.centers(pencil.line[..pencil.line.size - 1]))

  // A reader who skips the weather gets it wrong.
  becalmed = sheet.follow(nut, winds.map(wind => reader.Gust { ..wind, hops: 0 }))
  ends = sheet.centers([becalmed.point(), pencil.point()])
  expect ends[0].distance(ends[1]) > 3.0 * sheet.spacing
}

// setter.tests shows that these editions have every kind of ending between them.
test "a reader with only the page gets the answer in the stop press" {
  set_time_limit(120s)
  solve(u64(each(0..24)))
}

test "no dot falls in a creek that's too narrow for the coastline to show" {
  set_time_limit(120s)
  solve(108)
}

test "a nut that passes an island on a slant isn't said to have gone east of it" {
  set_time_limit(120s)
  solve(117)
}

test "the fork's figures hold when hexagons are exactly level with the island's middle" {
  set_time_limit(120s)
  solve(86)
}

test "the reader goes by the printed instructions and key, and not by habit" {
  set_time_limit(120s)
  page = print(2)
  winds = reader.coming_winds(page)
  sheet = reader.read_map(page)
  expect sheet.follow(sheet.start(), winds).fate == :sprouted

  // The palm and the crab change places, in the key alone.
  (chart, some(key)) = page.cut_text("TAKE A PENCIL") else panic("no instructions")
  swapped = key.replace("#sand", "#palm").replace("#crabs", "#sand").replace("#palm", "#crabs")
  misprint = reader.read_map("{chart}TAKE A PENCIL{swapped}")
  expect misprint.follow(misprint.start(), winds).fate == :eaten

  expect rulebook.read(
    page.replace("Then hop once", "Then hop twice")
  ) fails rulebook.NotUnderstood { .. }
}
