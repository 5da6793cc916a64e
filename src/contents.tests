// An edition's number always gives the same pages.
import codec
import markup
import sha256
import ./hex
import ./page
import ./pressroom
import ./reader/inscriptions
import ./reader/printed { between, glyphs, prose }
import ./reader/reader
import ./scale
import ./solution

// The slightest change to the search gives many editions another puzzle, so even a tidying can
// break the promise that a number always prints the same page. If a page has to change, say so in
// the commit that changes its fingerprint.
table fingerprint(number: Int) -> Str {
  0    => "46209efe1f93daca"
  2    => "1881f066ccd6fe58"
  4    => "95a0e7fe7629f452"
  else => panic("no fingerprint")
}

test "an edition is the page that it has been before" {
  set_time_limit(120s)
  number = each(0, 2, 4)
  svg = page.print(u64(number))
  expect codec.hex(sha256.sha256(svg)[..8]) == fingerprint(number)

  // It's also the page that the reader is given.
  expect svg == pressroom.front(u64(number)).svg
}

table solution_fingerprint(number: Int) -> Str {
  0      => "db0990024a38bf49"
  7      => "e3b90be128debc47"
  157736 => "7d953a6b5e56b72e"
  else   => panic("no fingerprint")
}

test "a solution is the page that it has been before" {
  set_time_limit(120s)
  number = each(0, 7, 157736)
  expect codec.hex(sha256.sha256(solution.print(u64(number)))[..8]) == solution_fingerprint(number)
}

// The words and the drawing may be improved, but these change only if a page was untrue.
table puzzle_fingerprint(number: Int) -> Str {
  1    => "484f8c37cb6187fa"
  7    => "41f2815539870837"
  506  => "e0c231d00bdebe25"
  else => panic("no fingerprint")
}

test "an edition keeps its chart, track, forecast, winds, dates and names" {
  set_time_limit(120s)
  number = each(1, 7, 506)
  svg = page.print(u64(number))

  // The page has all of the chart's marks but the seven arrows whose place the rose takes.
  var rng = random.new(u64(number))
  chart = Edition(u64(number), edit rng).puzzle.setup.chart
  marks =
    Html.join(hex.all_cells().filter_map(cell => map.mark(chart.at(cell), scale.locate(cell))))
  plate = reader.read_plate(svg)
  expect glyphs(between(svg, "<g id='marks'>", "</g>"))
    == glyphs(marks.text()).filter(mark => mark.name != "current" or plate.gap(mark.at) > 0.0)

  drawn = ["track", "halftone"].map(id => "{between(svg, "<g id='{id}'>", "</g>")}")
  winds = printed.each_between(svg, "<g class='wind'>", "</g>").map(row => prose(row))
  lettering = printed.labels(inscriptions.svg(svg))
  names = lettering.map(label => label.words.replace("Overboard, ", "")).sorted()
  facts = "\n{marks.text()}" + drawn.join("") + winds.join(" ") + names.join(" ")
  expect codec.hex(sha256.sha256(facts)[..8]) == puzzle_fingerprint(number)
}
