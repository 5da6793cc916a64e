// Pages on which a reader was once misled by a label, or couldn't read one.
import ./landmarks
import ./page
import ./proofreader { center_of, shore_around }
import ./reader { Sheet }
import ./solution

// One of an edition's pages, and the chart as it's read from its front page.
fn front(number: u64) -> (Text, Sheet) {
  svg = page.print(number)
  (svg, reader.read_map(svg))
}

fn next(number: u64) -> (Text, Sheet) { (solution.print(number), front(number).1) }

fn marks_under(svg: Str, words: Str) -> List<Text> {
  label = landmarks.label(svg, words)
  proofreader.marks(svg)
    .filter(mark => proofreader.touches_mark(label, mark))
    .map(mark => mark.name)
}

test "no arrow, reef or palm is printed through the answer's words" {
  set_time_limit(120s)
  (number, words) = each((157736, "OUT OF TIME"), (834306, "OUT OF TIME"), (710532, "Apr 3, Apr 4"))
  expect marks_under(solution.print(u64(number)), words) == []
}

test "no palm or crab is printed through an island's name" {
  set_time_limit(120s)
  (number, words) = each((816240, "Great Kerfuffle"), (441442, "Isle of Penance"))
  expect marks_under(page.print(u64(number)), words) == []
}

test "the ending doesn't rub out a rock" {
  set_time_limit(120s)
  (svg, sheet) = next(510339)
  rock = shore_around(sheet, center_of(sheet, "T9"))
  expect not proofreader.touches_land(landmarks.label(svg, "OUT OF TIME"), rock)
}
