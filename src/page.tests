import ./reader { Pencil, Sheet, Spot, between, each_between, glyphs, prose, spots }

table outcome(fate: Str) -> Str {
  "sand"  => "and has sprouted."
  "crabs" => "and was eaten."
  "reef"  => "and was wrecked."
  "lost"  => "and was lost."
  else    => "its time ran out"
}

fn glyph_at(svg: Str, name: Str) -> Spot {
  glyphs(svg).first_where(glyph => glyph.name == name)?.at else panic("no {name}")
}

fn expect_at_sea(sheet: Sheet, line: [Spot]) {
  for hop in 1..line.size {
    (a, b) = (line[hop - 1], line[hop])
    for part in [0.0, 0.25, 0.5, 0.75] {
      expect not sheet.is_land(Spot { x: a.x + (b.x - a.x) * part, y: a.y + (b.y - a.y) * part })
    }
  }
}

// The printed winds and arrows lead from the ship to the nut, along the red line and past a cliff.
fn check_track(page: Str, sheet: Sheet) -> Spot {
  track = between(page, "<g id='track'>", "</g>")
  past = sheet.follow(glyph_at(track, "ship"), reader.past_winds(page))
  expect past.fate == "afloat" and past.bumps > 0
  expect past.line == spots(between(track, "<path d='", "'"))
  expect past.point() == glyph_at(track, "nut")
  expect prose(page).contains("in hexagon {sheet.reference(page, past.point())},")
  expect_at_sea(sheet, past.line)
  past.point()
}

fn check_answer(page: Str, sheet: Sheet, pencil: Pencil) {
  winds = reader.coming_winds(page)
  stop_press = between(page, "<g id='stop-press'", "</svg>")
  expect stop_press.starts_with(" transform='rotate(180 ")
  answer = prose(stop_press)
  expect answer.contains(outcome(pencil.fate))
  expect stop_press.contains("#seedling") == (pencil.fate == "sand")

  verdict = between(answer, " On ", "Check your pencil")
  end = sheet.reference(page, pencil.point())
  expect verdict.contains("({end})") or verdict.contains("from {end},")
  beach_words = ["Sands", "Strand", "Beach", "Cove", "Bay", "Shingle"]
  if pencil.fate is "sand" | "crabs" {
    expect beach_words.any(word => verdict.contains("{word} ("))
  }

  date = verdict.words().list()
  expect "{date[1][..3]} {date[2]}" == winds[min(pencil.nights.size, winds.size - 1)].date
  nights = List.filled_by(pencil.nights.size, day => {
    "{winds[day].date}, {sheet.reference(page, pencil.nights[day])}"
  })

  expect between(answer, "it lay at: ", ".") == nights.join("; ")
}

// No dot is on land, and the pencil never leaves the plumes.
fn check_plumes(page: Str, sheet: Sheet, pencil: Pencil) {
  dots = reader.dots(page)
  for dot in dots { expect not sheet.is_land(dot.at) }
  heavy = dots.filter(dot => dot.width >= 1.5).map(dot => dot.at)
  for spot in pencil.line[..pencil.line.size - 1] {
    expect heavy.any(dot => dot.distance(spot) < sheet.spacing / 2.0)
  }
}

// Solves a page as a reader would, and returns the fate.
fn solve(page: Str) -> Text {
  sheet = reader.read_map(page)
  nut = check_track(page, sheet)
  winds = reader.coming_winds(page)
  pencil = sheet.follow(nut, winds)
  check_answer(page, sheet, pencil)
  check_plumes(page, sheet, pencil)
  expect_at_sea(sheet, pencil.line[..pencil.line.size - 1])

  // A reader who skips the weather gets it wrong.
  becalmed = sheet.follow(nut, winds.map(wind => reader.Gust { ..wind, hops: 0 }))
  expect becalmed.point().distance(pencil.point()) > 3.0 * sheet.spacing
  pencil.fate
}

// setter.tests shows that these editions have every kind of ending between them.
test "a reader with only the page gets the answer in the stop press" {
  set_time_limit(120s)
  _ = solve(print(u64(each(0..24))))
}

test "no dot falls in a creek that's too narrow for the coastline to show" {
  set_time_limit(120s)
  _ = solve(print(108))
}
