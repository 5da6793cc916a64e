// The compass rose, which takes the place of seven hexagons that nobody needs.
import markup
import ./chart { Chart }
import ./coast { Coast }
import ./drift { Voyage }
import ./edition { Edition }
import ./editor
import ./forecast { Trial }
import ./hex { Cell, Grid, Heading }
import ./plane { Point, point }
import ./scale { locate }
import ./svg
import ./track
import ./typeset { Style }

pub const radius = 46.5                    // To the outside of the rim.
const head_start = 2.0 * scale.cell_width  // The bottom right corner's, over the other three.
const letter_style = Style { size: 10.0, face: :bold }
const north_style = Style { size: 10.0, face: :bold_italic, color: svg.blue }

// How far each thing is drawn from its center.
const shore_reach = 3.0
const eye_reach = 11.0
const ship_reach = 13.0
const diamond_reach = 21.3  // The answer's largest mark, which is also wider than a reef.

pub fn covers(center: Cell, cell: Cell) -> Bool { center.distance(cell) <= 1 }

// All that's lost under a rose here is arrows that no nut on the page has floated over.
spec fn hides_only_idle_arrows(center: Cell, chart: Chart, past: Voyage, trials: [Trial]) -> Bool {
  every cell: Cell {
    if center.distance(cell) <= 1 {
      chart.at(cell) is :current(_)
        and not past.path.has(cell)
        and trials.count(trial => trial.voyage.path.has(cell)) == 0
    }
  }
}

// Returns the rose's center, or none if the chart has no room for it.
pub fn site(issue: Edition, coast: Coast) -> Cell? {
  claim if result is some(center) {
    hides_only_idle_arrows(
      center, issue.puzzle.setup.chart, issue.puzzle.track, issue.puzzle.trials,
    )
  }

  // The reader's pencil never comes to a hexagon whose arrow is missing.
  claim if result is some(center) {
    every cell in issue.puzzle.answer.path { center.distance(cell) > 1 }
  }

  drawn = issue.puzzle
  find_room(drawn.setup.chart, drawn.track, drawn.trials, coast)
}

// This isn't told the answer, or the rose's place could betray it.
fn find_room(chart: Chart, past: Voyage, trials: [Trial], coast: Coast) -> Cell? {
  claim if result is some(center) { hides_only_idle_arrows(center, chart, past, trials) }

  visitors = forecast.visitors(trials)
  things = obstacles(chart, past, visitors, trials.size, coast)
  for center in sites() {
    if is_idle(center, chart, past, visitors) and things.all(thing => thing.is_clear_of(center)) {
      return center
    }
  }

  none
}

// Each center that keeps the plate inside the frame, from the best to the worst.
fn sites() -> List<Cell> {
  hex.all_cells().filter(cell => cell.margin() >= 2).sorted_by(cell => {
    at = locate(cell)
    rest = point(scale.width, scale.height) - at
    min(rest.length(), at.min(rest).length() + head_start)
  })
}

fn is_idle(center: Cell, chart: Chart, past: Voyage, visitors: Grid<Int>) -> Bool {
  claim if result {
    every cell: Cell {
      if center.distance(cell) <= 1 {
        chart.at(cell) is :current(_) and not past.path.has(cell) and visitors.at(cell) == 0
      }
    }
  }

  hex.all_cells().all(cell => {
    not covers(center, cell)
      or (chart.at(cell) is :current(_) and not past.path.has(cell) and visitors.at(cell) == 0)
  })
}

// Something that's drawn so wide that the rim could cut it, from outside the seven hexagons.
type Obstacle { at: Point, reach: F64 }

fn Obstacle.is_clear_of(self, center: Cell) -> Bool {
  (@at - locate(center)).length() >= radius + @reach
}

fn obstacles(
  chart: Chart,
  past: Voyage,
  visitors: Grid<Int>,
  nuts: Size,
  coast: Coast,
) -> List<Obstacle> {
  var found = coast.outlines.flat_map(outline => {
    outline.map(at => Obstacle { at: scale.project(at), reach: shore_reach })
  })

  for cell in hex.all_cells() {
    // For all that the front page says, the answer could end on any reef or anywhere in a plume.
    if chart.at(cell) is :reef or 100 * visitors.at(cell) >= editor.plume_percent * nuts {
      found.push(Obstacle { at: locate(cell), reach: diamond_reach })
    } else if chart.at(cell) is :eye {
      found.push(Obstacle { at: locate(cell), reach: eye_reach })
    }
  }

  for night in [past.path[0]] + past.nights {
    found.push(Obstacle { at: locate(night), reach: track.night_radius + 1.0 })
  }

  if track.berth(chart, past.path) is some(at) { found.push(Obstacle { at, reach: ship_reach }) }
  found
}

table initials(heading: Heading) -> Str {
  :east       => "E"
  :south_east => "SE"
  :south_west => "SW"
  :west       => "W"
  :north_west => "NW"
  :north_east => "NE"
}

pub fn draw(center: Cell) -> Html {
  at = locate(center)
  var parts: List<Html> = [
    svg.disc(at, radius, svg.black),
    svg.disc(at, radius - 1.3, svg.paper),
    svg.disc(at, radius - 2.5, svg.black),
    svg.disc(at, radius - 3.0, svg.paper),
    svg.disc(at, 15.5, svg.black),
    svg.disc(at, 15.0, svg.paper),
  ]

  baseline = at + point(0.0, 3.3)
  for heading in Heading.all {
    parts.push(svg.symbol(:compass_point, at, heading.degrees))
    parts.push(letter_style.centered(initials(heading), baseline + plane.step(heading) * 33.5))
  }

  // No hop goes north, so its sign stands apart from the star, in another ink.
  parts.push(svg.symbol(:lily, at - point(0.0, 25.5)))
  parts.push(north_style.centered("N", baseline - point(0.0, 36.5)))
  "<g id='rose'>\n{parts}</g>\n"
}
