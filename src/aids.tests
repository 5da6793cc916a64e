import random
import ./drift { Force }
import ./hex { Heading }
import ./reader/printed

test "no wind's arrows touch its words, in the largest type or the smallest" {
  set_time_limit(120s)
  var rng = random.new(117)
  issue = Edition(117, edit rng)
  size = each(12.0, 15.6)
  for day in 0..issue.days_left() {
    for toward in Heading.all {
      for force in Force.all {
        check_row(forecast_row(issue, day, Wind { toward, force }, 213.0, size).text())
      }
    }
  }
}

fn check_row(row: Str) {
  for arrow in printed.glyphs(row) {
    // Its tip, its barbs and its tail, as symbols.svg has them.
    for (turn, length) in [(0.0, 8.1), (84.0, 4.5), (-84.0, 4.5), (171.0, 7.3), (-171.0, 7.3)] {
      corner = arrow.at.moved(arrow.degrees + turn, length)
      for words in printed.labels(row) {
        expect (corner.x - words.at.x).abs() > words.length / 2.0 + 3.0
      }
    }
  }
}
