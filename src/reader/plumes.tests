// Works out how big each dot of the halftone should be, from the paper nuts' pencil lines. The
// program throws dice for each nut's wandering, and this just blurs the lines, so the two agree
// only roughly. `blur`, `wake_width` and `fresh_share` were fitted to the pages.
import math { tau }
import ./printed { Spot }
import ./reader { Hexagon, Pencil, Sheet }

// The screen's dots are at multiples of this, like the dark squares of a chessboard.
const grid = 3.5
const blur = 11.0         // How far a nut usually wanders from its line.
const wake_width = 5.4    // A line passes through the dots in a band this wide.
const fresh_share = 0.75  // Each time that a nut comes back, fewer of the dots are new to it.

type Site = (Int, Int)

fn site_of(at: Spot) -> Site { (whole(at.x / grid), whole(at.y / grid)) }

fn whole(x: F64) -> Int { x.round().to_int() else panic("no number") }

fn width_for(nuts: F64) -> F64 { 5.8 * (nuts / (nuts + 190.0)).sqrt() }

// A nut's line with its corners rounded off. It stops at the edge of a beach or a reef.
fn course(sheet: Sheet, nut: Pencil) -> List<Spot> {
  var line = sheet.afloat(nut)
  (last, end) = (line[line.size - 1], sheet.hexagons[nut.point()].at)
  if end != last { line.push(last.toward(end, 0.6)) }
  if nut.exit is some(degrees) { line.push(last.moved(degrees, sheet.spacing)) }
  List.filled_by(line.size, i => {
    if i == 0 or i == line.size - 1 { return line[i] }
    line[i].toward(line[i - 1].toward(line[i + 1], 0.5), 1.0 / 3.0)
  })
}

// How many nuts should have drifted through each site.
fn expected_counts(sheet: Sheet, paper_nuts: [Pencil]) -> Map<Site, F64> {
  var lengths = Map<Site, F64>()
  for nut in paper_nuts {
    line = course(sheet, nut)
    for i in 1..line.size {
      laps = nut.line[..i - 1].count(place => place == nut.line[i - 1])
      length = line[i - 1].distance(line[i]) * fresh_share.powi(laps)
      for part in [0.25, 0.75] {
        lengths.get_or_insert(site_of(line[i - 1].toward(line[i], part)), 0.0) += length / 2.0
      }
    }
  }

  var counts = Map<Site, F64>()
  for site, length in lengths { spread(edit counts, site, length * wake_width) }
  counts
}

fn spread(edit counts: Map<Site, F64>, from: Site, amount: F64) {
  (column, row) = from
  for x in column - 9..=column + 9 {
    for y in row - 9..=row + 9 {
      if (x + y) % 2 != 0 { continue }
      away = grid * F64(x - column).hypot(F64(y - row)) / blur
      counts.get_or_insert((x, y), 0.0) += amount * (-away * away / 2.0).exp() / (tau * blur * blur)
    }
  }
}

// The sites on the water of one hexagon.
fn sites_in(sheet: Sheet, hexagon: Hexagon) -> List<Site> {
  is_coastal =
    hexagon.around.any(next => next is some(place) and sheet.hexagons[place].effect != :floats)
  (column, row) = site_of(hexagon.at)
  var sites = List<Site>()
  for x in column - 5..=column + 5 {
    for y in row - 5..=row + 5 {
      at = Spot { x: grid * F64(x), y: grid * F64(y) }
      if (x + y) % 2 != 0 or at.distance(hexagon.at) > sheet.spacing / 2.0 { continue }
      if not (is_coastal and sheet.is_land(at)) { sites.push((x, y)) }
    }
  }

  sites
}

// The mean width of a hexagon's dots, as printed and as it should be.
data Shade { hexagon: Text, actual: F64, expected: F64 }

pub fn check_dots(page: Str, sheet: Sheet, paper_nuts: [Pencil]) {
  widths = Map.of(printed.dots(page), dot => (site_of(dot.at), dot.width))
  counts = expected_counts(sheet, paper_nuts)
  shades = sheet.hexagons.filter(hexagon => hexagon.effect == :floats).map(hexagon => {
    sites = sites_in(sheet, hexagon)
    Shade {
      hexagon: hexagon.name,
      actual: sites.sum(site => widths.get(site) else 0.0) / F64(sites.size),
      expected: sites.sum(site => width_for(counts.get(site) else 0.0)) / F64(sites.size),
    }
  })

  // The widest dot is 5.8. A blur inks too much where no nut can wander, as behind a headland.
  expect shades.filter(shade => not (-1.0 < shade.actual - shade.expected < 0.5)) == []

  // Over a whole plume the errors are small, and cancel out.
  plume = shades.filter(shade => shade.expected > 1.0)
  expect plume.sum(shade => (shade.actual - shade.expected).abs()) / F64(plume.size) < 0.14
  expect 0.975 < plume.sum(shade => shade.actual) / plume.sum(shade => shade.expected) < 1.02
}
