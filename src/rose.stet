// The compass rose, which takes the place of seven hexagons that nobody needs.
import markup
import ./capsule { Capsule, disc }
import ./chart { Chart }
import ./coast { Coast }
import ./drift { Voyage }
import ./edition { Edition }
import ./editor
import ./footprint
import ./forecast { Trial }
import ./hex { Cell, Grid, Heading }
import ./plane { point }
import ./scale { locate }
import ./svg
import ./track
import ./typeset { Style }

pub const radius = 46.5                    // To the outside of the rim.
const head_start = 2.0 * scale.cell_width  // The bottom right corner's, over the other three.
const shore_berth = 2.25                   // The sea that shows between the rim and a coast.
const letter_style = Style { size: 10.0, face: :bold }
const north_style = Style { size: 10.0, face: :bold_italic, color: svg.blue }

pub fn covers(center: Cell, cell: Cell) -> Bool { center.distance(cell) <= 1 }

fn plate(center: Cell) -> Capsule { disc(locate(center), radius) }

// All that's lost under a rose here is arrows that no nut on the page has floated over.
spec fn hides_only_idle_arrows(center: Cell, chart: Chart, past: Voyage, trials: [Trial]) -> Bool {
  every cell: Cell {
    if center.distance(cell) <= 1 {
      chart.at(cell) is :current(_)
        and not past.path.has(cell)
        and trials.count(trial => trial.voyage.path.has(cell)) == 0
    }
  }
}

// Returns the rose's center, or none if the chart has no room for it.
pub fn site(issue: Edition, coast: Coast) -> Cell? {
  claim if result is some(center) {
    hides_only_idle_arrows(
      center, issue.puzzle.setup.chart, issue.puzzle.track, issue.puzzle.trials,
    )
  }

  // The reader's pencil never comes to a hexagon whose arrow is missing.
  claim if result is some(center) {
    every cell in issue.puzzle.answer.path { center.distance(cell) > 1 }
  }

  drawn = issue.puzzle
  find_room(drawn.setup.chart, drawn.track, drawn.trials, coast)
}

// This isn't told the answer, or the rose's place could betray it.
fn find_room(chart: Chart, past: Voyage, trials: [Trial], coast: Coast) -> Cell? {
  claim if result is some(center) { hides_only_idle_arrows(center, chart, past, trials) }

  visitors = forecast.visitors(trials)
  things = ink_to_clear(chart, past, visitors, trials.size, coast)
  for center in sites() {
    if is_idle(center, chart, past, visitors)
        and not things.any(thing => plate(center).touches(thing)) {
      return center
    }
  }

  none
}

// Each center that keeps the plate inside the frame, from the best to the worst.
fn sites() -> List<Cell> {
  hex.all_cells().filter(cell => cell.margin() >= 2).sorted_by(cell => {
    at = locate(cell)
    rest = point(scale.width, scale.height) - at
    min(rest.length(), at.min(rest).length() + head_start)
  })
}

fn is_idle(center: Cell, chart: Chart, past: Voyage, visitors: Grid<Int>) -> Bool {
  claim if result {
    every cell: Cell {
      if center.distance(cell) <= 1 {
        chart.at(cell) is :current(_) and not past.path.has(cell) and visitors.at(cell) == 0
      }
    }
  }

  hex.all_cells().all(cell => {
    not covers(center, cell)
      or (chart.at(cell) is :current(_) and not past.path.has(cell) and visitors.at(cell) == 0)
  })
}

// All that's drawn so wide that the rim could cut it, from outside the seven hexagons.
fn ink_to_clear(
  chart: Chart,
  past: Voyage,
  visitors: Grid<Int>,
  nuts: Size,
  coast: Coast,
) -> List<Capsule> {
  var found = coast.outlines.flat_map(outline => {
    outline.map(at => disc(scale.project(at), footprint.shore_rim + shore_berth))
  })

  for cell in hex.all_cells() {
    // For all that the front page says, the answer could end on any reef or anywhere in a plume.
    // The diamond is its largest mark, and is also wider than a reef.
    if chart.at(cell) is :reef or 100 * visitors.at(cell) >= editor.plume_percent * nuts {
      found.push(disc(locate(cell), footprint.large_diamond_radius + footprint.diamond_rim))
    } else if chart.at(cell) is :eye {
      found.push(disc(locate(cell), footprint.eye_radius))
    }
  }

  found += track.rings(past).map(ring => ring.widened(footprint.ring_rim))
  found + track.ship(chart, past)
}

table initials(heading: Heading) -> Str {
  :east       => "E"
  :south_east => "SE"
  :south_west => "SW"
  :west       => "W"
  :north_west => "NW"
  :north_east => "NE"
}

pub fn draw(center: Cell) -> Html {
  at = locate(center)
  var parts: List<Html> = [
    svg.disc(at, radius, svg.black),
    svg.disc(at, radius - 1.3, svg.paper),
    svg.disc(at, radius - 2.5, svg.black),
    svg.disc(at, radius - 3.0, svg.paper),
    svg.disc(at, 15.5, svg.black),
    svg.disc(at, 15.0, svg.paper),
  ]

  baseline = at + point(0.0, 3.3)
  for heading in Heading.all {
    parts.push(svg.symbol(:compass_point, at, heading.degrees))
    parts.push(letter_style.centered(initials(heading), baseline + plane.step(heading) * 33.5))
  }

  // No hop goes north, so its sign stands apart from the star, in another ink.
  parts.push(svg.symbol(:lily, at - point(0.0, 25.5)))
  parts.push(north_style.centered("N", baseline - point(0.0, 36.5)))
  "<g id='rose'>\n{parts}</g>\n"
}
