// Checks what a page says of its paper nuts against the same nuts, sailed by pencil on that page.
import ./atlas { Atlas }
import ./landmarks { angle_between, side_bearing }
import ./printed { attribute, between, each_between, labels, number, prose, spots }
import ./reader { Pencil, Sheet }
import ./rulebook { Fate }

pub table row_title(fate: Fate) -> Str {
  :sprouted    => "Sprouted"
  :eaten       => "Eaten by crabs"
  :wrecked     => "Wrecked"
  :lost        => "Off the chart"
  :out_of_time => "Out of time"
}

// Each row of the odds has its title, its bar and its figure, with a space between each.
pub fn check_room_for_bars(odds: Str) {
  cells = labels(odds)
  for row, bar in each_between(odds, "<path ", "/>")[..Fate.all.size] {
    (title, figure) = (cells[2 * row], cells[2 * row + 1])
    start = spots(between(between(odds, ">{title.words}<", "<path "), "translate(", ")"))[0].x
    end = start + spots(between(bar, "d='", "'"))[1].x
    cap = attribute(bar, "stroke-width") / 2.0
    expect title.at.x + title.length / 2.0 + 2.0 < start - cap
    expect end + cap + 2.0 < figure.at.x - figure.length / 2.0
  }
}

pub fn check_odds(page: Str, paper_nuts: [Pencil]) {
  total = paper_nuts.size.with_commas()
  expect prose(page).contains("Our clerks set {total} paper coconuts adrift")
  expect prose(page).contains("simulated coconuts, out of {total}, that")

  odds = between(page, "HOW THE PAPER NUTS FARED</text>", "TAKE A PENCIL")
  check_room_for_bars(odds)
  (cells, bars) = (labels(odds), each_between(odds, "<path ", "/>"))
  for row, fate in Fate.all {
    count = paper_nuts.count(nut => nut.fate == fate)
    expect (cells[2 * row].words, cells[2 * row + 1].words)
      == (row_title(fate), count.with_commas())

    // A bar for all of the nuts would be 64 long, and there's no bar for none.
    length = spots(between(bars[row], "d='", "'"))[1].x
    expect (length - 64.0 * F64(count) / F64(paper_nuts.size)).abs() < 0.06
    expect (attribute(bars[row], "stroke-width") == 0.0) == (count == 0)
  }

  // A good beach is in reach.
  expect 20 * paper_nuts.count(nut => nut.fate == :sprouted) >= paper_nuts.size
}

// Hopes are pinned on the beach where the most paper nuts sprouted.
pub fn check_hope(page: Str, sheet: Sheet, names: Atlas, paper_nuts: [Pencil]) {
  hope = names.place_named(between(prose(page), "Hopes are pinned on ", ", where"))
  expect hope.sort is :sands
  ends = sheet.centers(paper_nuts.map(nut => nut.point()))
  for beach in landmarks.of_sort(sheet, :sands) {
    expect ends.count(end => beach.centers.has(end)) <= ends.count(end => hope.centers.has(end))
  }
}

// The headline, the percentages and the stop press are all true of one island, just ahead of the
// nut.
pub fn check_fork(page: Str, sheet: Sheet, names: Atlas, answer: Pencil, paper_nuts: [Pencil]) {
  text = prose(page)
  (way, some(name)) = between(text, "The nut took the plume ", ". On ").cut_text(" of ")
    else panic("the stop press names no island")
  expect between(text, " — ", " — ").ends_with(" {name}")
  island = names.place_named(name)
  line = sheet.afloat(answer)
  expect island.is_island() and 1.7 < island.distance(line[0]) / sheet.spacing < 4.1

  reach = 7.0 * sheet.spacing
  expect island.is_passed(line, side_bearing(way))
  expect slacks.any(slack => is_named(island.side_taken(line, reach, slack), way))

  // Such as "63 per cent. went north".
  branches = between(text, "from the wind. At {name}, ", ". The real nut").split_text(" and ")
  ways = branches.map(branch => branch.cut_text(" per cent. went ").1 else panic("no way"))
  expect ways.size == 2 and ways.has(way)
  expect angle_between(side_bearing(ways[0]), side_bearing(ways[1])) > 179.0
  readings = paper_nuts.map(nut => {
    wake = sheet.afloat(nut)
    slacks.map(slack => island.side_taken(wake, reach, slack))
  })

  for i, word in ways {
    surely = readings.count(sides => sides.all(side => is_named(side, word)))
    perhaps = readings.count(sides => sides.any(side => is_named(side, word)))
    share = number(branches[i].cut(' ').0)
    expect percent(surely, readings.size) <= share <= percent(perhaps, readings.size)
    expect share >= 25.0
  }
}

// A hexagon that's exactly level with an island's middle may count either way. So each line is read
// both ways, and a figure is exact unless some nut's side hangs on such a hexagon.
const slacks = [-0.15, 0.15]

fn percent(count: Int, total: Int) -> F64 { (100.0 * F64(count) / F64(total)).round() }

// Whether the word is the nearest of eight points of the compass to this bearing.
fn is_named(side: F64?, word: Str) -> Bool {
  side is some(degrees) and angle_between(degrees, side_bearing(word)) < 22.6
}
