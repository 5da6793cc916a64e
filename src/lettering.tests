// The tests of the labels on both pages, by rule. An edition is here because it has the case in its
// test's title, and most of them once got it wrong.
import random
import ./page
import ./pressroom { Specimen, compare, front, next, solve }
import ./reader/atlas
import ./reader/daybook
import ./reader/inscriptions
import ./reader/printed { between }
import ./reader/proofreader { shore_around }
import ./reader/reader { Sheet }
import ./solution

test "the map dates each night of the track, and names each place" {
  set_time_limit(120s)
  var rng = random.new(1)
  issue = Edition(1, edit rng)
  lettering = lay_out(issue, Survey(issue, edit rng)).ink.map(part => part.text()).join("")
  for place in issue.gazetteer.places {
    expect lettering.upper_ascii().contains(">{place.name.upper_ascii()}<")
  }

  expect lettering.contains(">Overboard, {short_date(issue.launch_date())}<")
  for days_ago in 2..=issue.puzzle.track.nights.size + 1 {
    expect lettering.contains("{short_date(issue.coming_date(-days_ago))}<")
  }
}

// Nothing spoils a label, and a label spoils nothing.

fn marks_under(svg: Str, words: Str) -> List<Text> {
  label = inscriptions.label(svg, words)
  proofreader.marks(svg)
    .filter(mark => proofreader.touches_mark(label, mark))
    .map(mark => mark.name)
}

test "no arrow, reef or palm is printed through the answer's words" {
  set_time_limit(120s)
  (number, words) = each((157736, "OUT OF TIME"), (834306, "OUT OF TIME"), (710532, "Apr 3, Apr 4"))
  expect marks_under(solution.print(u64(number)), words) == []
}

test "no palm or crab is printed through an island's name" {
  set_time_limit(120s)
  (number, words) = each((816240, "Great Kerfuffle"), (441442, "Isle of Penance"))
  expect marks_under(page.print(u64(number)), words) == []
}

test "the ending doesn't rub out a rock" {
  set_time_limit(120s)
  Specimen { svg, sheet, .. } = next(510339)
  rock = shore_around(sheet, sheet.center_of("T9"))
  expect not proofreader.touches_land(inscriptions.label(svg, "OUT OF TIME"), rock)
}

test "an island's name doesn't rub out its coast" {
  set_time_limit(120s)
  svg = page.print(7)
  expect not reader.read_map(svg).has_coast_under(inscriptions.label(svg, "Isle of Fluster"))
}

test "an island's name doesn't touch a reef" {
  set_time_limit(120s)
  solve(78)
}

test "no dot shows between the letters of a name in a plume" {
  set_time_limit(120s)
  svg = page.print(7)
  patches = printed.rectangles(between(svg, "<g id='halftone'>", "<g id='track'>"))
  for name in ["Dudgeon Ledge", "the Teacup"] {
    letters = inscriptions.label(svg, name).ink()
    under = printed.dots(svg).filter(dot => letters.gap(dot.at) < 2.0)
    expect not under.is_empty()
    expect under.count(dot => not patches.any(patch => patch.has(dot.at))) == 0
  }
}

test "a crowded night's dates don't cut the answer in two" {
  set_time_limit(120s)
  _ = compare(441)
}

test "two islands' names that make room for the answer don't run together" {
  set_time_limit(120s)
  svg = solution.print(19)
  (west, east) =
    (inscriptions.label(svg, "Upper Kerfuffle"), inscriptions.label(svg, "Old Penance"))
  expect west.ink().distance(east.ink()) > 20.0
}

// Each name is plainly its own place's.

fn hexagons_named(svg: Str, sheet: Sheet, name: Str) -> List<Text> {
  atlas.read(svg, sheet).hexagons_named(name)
}

test "a good beach and a crab beach don't swap names" {
  set_time_limit(120s)
  (number, name, hexagons) = each(
    (538920, "Kerfuffle Strand", "O16 O17"),
    (538920, "Nipper Cove", "O13 P13"),
    (679833, "Remorse Beach", "S11 T10"),
  )

  Specimen { svg, sheet, .. } = front(u64(number))
  expect hexagons_named(svg, sheet, name).join(" ") == hexagons
}

test "the island in the headline has its name, and the rock beside it has only its own" {
  set_time_limit(120s)
  Specimen { svg, sheet, .. } = front(915847)
  island = hexagons_named(svg, sheet, "Isle of Caprice")
  expect island.has("P29") and island.has("S28")
  expect 1 <= hexagons_named(svg, sheet, "Little Bombast").size <= 5
  expect printed.prose(svg).contains("at Hubbub Sands (P18), and has sprouted.")
}

test "a name isn't by another place, on another island or behind another name" {
  set_time_limit(120s)
  (number, name, is_solution) = each(
    (31, "Pique Key", false),
    (166543, "Caprice Rock", false),
    (504306, "Great Brouhaha", false),
    (120, "Jetsam Island", false),
    (6, "Isle of Umbrage", false),
    (117, "Ennui Beach", false),
    (19, "Upper Kerfuffle", true),
  )

  Specimen { svg, sheet, ledger } = if is_solution { next(u64(number)) } else { front(u64(number)) }
  expect hexagons_named(svg, sheet, name) == ledger.places.get(name.upper_ascii())
}

test "a rock's name isn't put against another rock, nor a date halfway between two nights" {
  set_time_limit(120s)
  solve(each(405, 588, 883))
}

test "a close-up's name is in its own hexagon, or tied to it" {
  set_time_limit(120s)
  (number, date, name) = each((60370, "Jul 26", "G22"), (346056, "Dec 11", "M15"))
  Specimen { svg, sheet, .. } = next(u64(number))
  panel = daybook.panels(svg).first_where(day => daybook.log_in(day).starts_with(date))
    else panic("no {date}")
  expect daybook.is_named(panel, name, sheet.center_of(name))
  if number == 60370 {
    expect daybook.log_in(panel) == "Jul 26. Current: H22, I23. Wind: J23, K24. Night: K24."
  }
}

// Each date is plainly its own night's.

test "the launch's date isn't put nearer to another night" {
  set_time_limit(120s)
  solve(each(1044, 1596))
}

test "a launch with no room for the ship is marked Overboard, however crowded it is" {
  set_time_limit(120s)
  number = u64(each(239, 12124))
  solve(number)
  svg = page.print(number)
  expect not svg.contains("#ship") and svg.contains(">Overboard")
}

test "the ending stands clear of an earlier night's ring" {
  set_time_limit(120s)
  Specimen { svg, sheet, .. } = next(811082)
  expect inscriptions.label(svg, "OUT OF TIME").ink().gap(sheet.center_of("L4")) > 20.0
}

// A label's line is whole, wherever there's a clear way for it.

table ties_in_solution(number: Int) -> List<(Text, Text)> {
  276726 => [("Apr 27", "M11"), ("Apr 28", "M10")]
  811082 => [("Apr 26", "L4"), ("OUT OF TIME", "M1")]
  991477 => [("Jul 23", "U21")]
  157736 => [("OUT OF TIME", "P21")]
  510339 => [("OUT OF TIME", "S9")]
  else   => panic("no ties")
}

test "a whole line joins each of these labels to its own hexagon" {
  set_time_limit(120s)
  number = each(276726, 811082, 991477, 157736, 510339)
  Specimen { svg, sheet, .. } = next(u64(number))
  for (words, hexagon) in ties_in_solution(number) {
    label = inscriptions.label(svg, words)
    line = inscriptions.leader_of(svg, label) else panic("{words} has no line")
    expect line.from.distance(sheet.center_of(hexagon)) < 15.5
    expect proofreader.in_the_way(svg, line) == []
  }
}

test "no date's line runs through PRESS TIME" {
  set_time_limit(120s)
  svg = solution.print(919524)
  for line in inscriptions.leaders(svg) { expect proofreader.in_the_way(svg, line) == [] }
}

// In 1028 and 1036 the first night is next to the ship, in 1223 a ring is against the nut, and in
// 1240 and 1259 one is against the near miss's star.
test "a date and its line keep clear of whatever is crowded against its ring" {
  set_time_limit(120s)
  svg = solution.print(each(1028, 1036, 1223, 1240, 1259))
  expect proofreader.red_nights(svg).filter(((_, night)) => night is none) == []
  proofreader.check_lines(svg)
}

test "the line to an eddy at the head of a creek crosses the land, and not the arrows" {
  set_time_limit(120s)
  proofreader.check_lines(solution.print(each(1648, 1924)))
}

// A reef is shut in by the rose in 610390, and the launch by a reef in 329851.
test "a label that no clear line can reach is still printed, clear of the marks, and tied" {
  set_time_limit(120s)
  (number, words) = each((610390, "Malarkey Ledge"), (329851, "Overboard, Apr 15"))
  Specimen { svg, sheet, .. } = front(u64(number))
  expect inscriptions.leader_of(svg, inscriptions.label(svg, words)) is not none
  proofreader.check_marks(svg, sheet)
}
