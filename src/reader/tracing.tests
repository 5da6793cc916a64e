// Checks the answer that's drawn on a solution's chart against a pencil's line on the front page.
import ./calendar { Calendar }
import ./inscriptions
import ./printed { Spot, between, circles, glyphs, spots }
import ./reader { Pencil, Sheet }

pub fn path_in(svg: Str) -> List<Spot> { spots(between(svg, " d='", "'")) }

pub fn middle_of_diamond(svg: Str) -> Spot {
  corners = path_in(between(svg, "<path class='finish'", "/>"))
  corners[0].toward(corners[2], 0.5)
}

// The spot is where the way from a hexagon of sea to one of land first meets the coast.
pub fn expect_on_shore(sheet: Sheet, at: Spot, sea: Spot, land: Spot) {
  expect sea.offset(at, sea.bearing(land)).right.abs() < 0.3 and at.distance(land) < sheet.spacing
  expect sheet.shores.any(shore => shore.points.any(point => point.distance(at) < 2.5))
  sheet.expect_at_sea([sea, at])
}

pub fn check_line(next: Str, sheet: Sheet, pencil: Pencil) {
  (answer, signs) =
    (between(next, "<g id='answer'>", "</g>"), between(next, "<g id='signs'>", "</g>"))
  line = path_in(answer)
  (last, end) = (line[line.size - 2], line[line.size - 1])
  expect line[..line.size - 1] == sheet.afloat(pencil)
  sheet.expect_at_sea(line)

  // The diamond is at the line's end, but stands back from a palm, a crab or the border.
  stop = sheet.hexagons[pencil.point()].at
  is_crowded = pencil.fate is some(:sprouted | :eaten) and end.distance(stop) < 16.0
  diamond = if is_crowded {
    stop.moved(stop.bearing(last), 16.0)
  } else if pencil.exit is some(degrees) {
    end.moved(degrees, -3.5)
  } else {
    end
  }

  expect middle_of_diamond(signs).distance(diamond) < 0.2

  if pencil.exit is some(degrees) {
    expect [end.x, end.y, sheet.corner.x - end.x, sheet.corner.y - end.y].any(
      gap => gap.abs() < 0.3
    )
    expect last.offset(end, degrees).right.abs() < 0.3 and last.offset(end, degrees).ahead > 16.0
  } else if pencil.fate is some(:sprouted | :eaten) {
    expect_on_shore(sheet, end, last, stop)
  } else {
    expect end == stop
  }

  stars = glyphs(signs)
  expect stars.size == pencil.bumps.size
  for i, (day, cliff) in pencil.bumps {
    // Only the wind drives a nut at a cliff, so it spends that night there.
    expect_on_shore(
      sheet,
      stars[i].at,
      sheet.hexagons[pencil.nights[day]].at,
      sheet.hexagons[cliff].at,
    )
  }
}

// Each night has a ring, and its label has all of that hexagon's dates. The proofreader checks that
// the lines are whole, but doesn't know which ring each should lead to.
pub fn check_nights(next: Str, sheet: Sheet, dates: Calendar, pencil: Pencil) {
  nights = sheet.centers(pencil.nights)
  discs = circles(between(next, "<g id='answer'>", "</g>"))
  expect discs.map(disc => disc.at) == nights.flat_map(night => [night, night])

  for i, night in nights {
    days = List.filled_by(nights.size, day => day).filter(day => nights[day] == night)
    words = days.map(day => dates.short(day)).join(", ")
    line = inscriptions.leader_of(next, inscriptions.label(next, words))
      else panic("{words} has no line")
    expect discs[2 * i].gap(line.from) <= 0.0
  }
}
