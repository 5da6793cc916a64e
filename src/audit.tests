// Checks what a page says of its paper nuts against the same nuts, sailed by pencil on that page.
import ./printed { attribute, between, each_between, labels, prose, spots }
import ./reader { Pencil }
import ./rulebook { Fate }

table row_title(fate: Fate) -> Str {
  :sprouted    => "Sprouted"
  :eaten       => "Eaten by crabs"
  :wrecked     => "Wrecked"
  :lost        => "Off the chart"
  :out_of_time => "Out of time"
}

pub fn check_odds(page: Str, paper_nuts: [Pencil]) {
  total = paper_nuts.size.with_commas()
  expect prose(page).contains("Our clerks set {total} paper coconuts adrift")
  expect prose(page).contains("simulated coconuts, out of {total}, that")

  odds = between(page, "HOW THE PAPER NUTS FARED</text>", "TAKE A PENCIL")
  (cells, bars) = (labels(odds), each_between(odds, "<path ", "/>"))
  for row, fate in Fate.all {
    count = paper_nuts.count(nut => nut.fate == fate)
    expect (cells[2 * row].words, cells[2 * row + 1].words)
      == (row_title(fate), count.with_commas())

    // A bar for all of the nuts would be 80 long, and there's no bar for none.
    length = spots(between(bars[row], "d='", "'"))[1].x
    expect (length - 80.0 * F64(count) / F64(paper_nuts.size)).abs() < 0.06
    expect (attribute(bars[row], "stroke-width") == 0.0) == (count == 0)
  }

  // A good beach is in reach.
  expect 20 * paper_nuts.count(nut => nut.fate == :sprouted) >= paper_nuts.size
}
