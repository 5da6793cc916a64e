// Pages on which a reader was once misled by a label, or couldn't read one.
import ./page
import ./pressroom { Specimen, front, next }
import ./reader/atlas
import ./reader/daybook
import ./reader/inscriptions
import ./reader/printed
import ./reader/proofreader { shore_around }
import ./reader/reader { Sheet }
import ./solution

fn marks_under(svg: Str, words: Str) -> List<Text> {
  label = inscriptions.label(svg, words)
  proofreader.marks(svg)
    .filter(mark => proofreader.touches_mark(label, mark))
    .map(mark => mark.name)
}

test "no arrow, reef or palm is printed through the answer's words" {
  set_time_limit(120s)
  (number, words) = each((157736, "OUT OF TIME"), (834306, "OUT OF TIME"), (710532, "Apr 3, Apr 4"))
  expect marks_under(solution.print(u64(number)), words) == []
}

test "no palm or crab is printed through an island's name" {
  set_time_limit(120s)
  (number, words) = each((816240, "Great Kerfuffle"), (441442, "Isle of Penance"))
  expect marks_under(page.print(u64(number)), words) == []
}

test "the ending doesn't rub out a rock" {
  set_time_limit(120s)
  Specimen { svg, sheet, .. } = next(510339)
  rock = shore_around(sheet, sheet.center_of("T9"))
  expect not proofreader.touches_land(inscriptions.label(svg, "OUT OF TIME"), rock)
}

table ties_in_solution(number: Int) -> List<(Text, Text)> {
  276726 => [("Apr 27", "M11"), ("Apr 28", "M10")]
  811082 => [("Apr 26", "L4"), ("OUT OF TIME", "M1")]
  991477 => [("Jul 23", "U21")]
  157736 => [("OUT OF TIME", "P21")]
  510339 => [("OUT OF TIME", "S9")]
  else   => panic("no ties")
}

test "a whole line joins each of these labels to its own hexagon" {
  set_time_limit(120s)
  number = each(276726, 811082, 991477, 157736, 510339)
  Specimen { svg, sheet, .. } = next(u64(number))
  for (words, hexagon) in ties_in_solution(number) {
    label = inscriptions.label(svg, words)
    line = inscriptions.leader_of(svg, label) else panic("{words} has no line")
    expect line.from.distance(sheet.center_of(hexagon)) < 15.5
    expect proofreader.in_the_way(svg, line) == []
  }
}

test "the ending stands clear of an earlier night's ring" {
  set_time_limit(120s)
  Specimen { svg, sheet, .. } = next(811082)
  expect inscriptions.label(svg, "OUT OF TIME").ink().gap(sheet.center_of("L4")) > 20.0
}

test "no date's line runs through PRESS TIME" {
  set_time_limit(120s)
  svg = solution.print(919524)
  for line in inscriptions.leaders(svg) { expect proofreader.in_the_way(svg, line) == [] }
}

fn hexagons_named(svg: Str, sheet: Sheet, name: Str) -> List<Text> {
  atlas.read(svg, sheet).hexagons_named(name)
}

test "a good beach and a crab beach don't swap names" {
  set_time_limit(120s)
  (number, name, hexagons) = each(
    (538920, "Kerfuffle Strand", "O16 O17"),
    (538920, "Nipper Cove", "O13 P13"),
    (679833, "Remorse Beach", "S11 T10"),
  )

  Specimen { svg, sheet, .. } = front(u64(number))
  expect hexagons_named(svg, sheet, name).join(" ") == hexagons
}

test "the island in the headline has its name, and the rock beside it has only its own" {
  set_time_limit(120s)
  Specimen { svg, sheet, .. } = front(915847)
  island = hexagons_named(svg, sheet, "Isle of Caprice")
  expect island.has("P29") and island.has("S28")
  expect 1 <= hexagons_named(svg, sheet, "Little Bombast").size <= 5
  expect printed.prose(svg).contains("at Hubbub Sands (P18), and has sprouted.")
}

test "a name isn't by another place, on another island or behind another name" {
  set_time_limit(120s)
  (number, name, is_solution) = each(
    (31, "Pique Key", false),
    (166543, "Caprice Rock", false),
    (504306, "Great Brouhaha", false),
    (120, "Jetsam Island", false),
    (6, "Isle of Umbrage", false),
    (117, "Ennui Beach", false),
    (19, "Upper Kerfuffle", true),
  )

  Specimen { svg, sheet, ledger } = if is_solution { next(u64(number)) } else { front(u64(number)) }
  expect hexagons_named(svg, sheet, name) == ledger.places.get(name.upper_ascii())
}

test "a close-up's name is in its own hexagon, or tied to it" {
  set_time_limit(120s)
  (number, date, name) = each((60370, "Jul 26", "G22"), (346056, "Dec 11", "M15"))
  Specimen { svg, sheet, .. } = next(u64(number))
  panel = daybook.panels(svg).first_where(day => daybook.log_in(day).starts_with(date))
    else panic("no {date}")
  expect daybook.is_named(panel, name, sheet.center_of(name))
  if number == 60370 {
    expect daybook.log_in(panel) == "Jul 26. Current: H22, I23. Wind: J23, K24. Night: K24."
  }
}

// In 1028 and 1036 the first night is next to the ship, in 1223 a ring is against the nut, and in
// 1240 and 1259 one is against the near miss's star.
test "a date and its line keep clear of whatever is crowded against its ring" {
  set_time_limit(120s)
  svg = solution.print(each(1028, 1036, 1223, 1240, 1259))
  expect proofreader.red_nights(svg).filter(((_, night)) => night is none) == []
  proofreader.check_lines(svg)
}

test "the line to an eddy at the head of a creek crosses the land, and not the arrows" {
  set_time_limit(120s)
  proofreader.check_lines(solution.print(each(1648, 1924)))
}

// A reef is shut in by the rose in 610390, and the launch by a reef in 329851.
test "a label that no clear line can reach is still printed, clear of the marks, and tied" {
  set_time_limit(120s)
  (number, words) = each((610390, "Malarkey Ledge"), (329851, "Overboard, Apr 15"))
  Specimen { svg, sheet, .. } = front(u64(number))
  expect inscriptions.leader_of(svg, inscriptions.label(svg, words)) is not none
  proofreader.check_marks(svg, sheet)
}
