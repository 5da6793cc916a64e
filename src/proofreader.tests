// Looks over the lettering of a printed chart, as a reader would who has only the SVG.
import ./printed { Glyph, Label, Spot, between, glyphs }
import ./reader { Sheet, Shore }

const halo = 2.0  // A label rubs out the ground this far around its letters.

pub data Blot { at: Spot, radius: F64 }

// Discs that cover a mark's ink. A reef's is its coral, and an arrow's go round its outline.
fn blots(mark: Glyph, size: F64 = 1.0) -> List<Blot> {
  radius = match mark.name {
    "current" => return arrow(mark, size)
    "eye" => 11.0
    "crabs" => 12.0
    "sand" => 13.5
    "reef" => 20.0
    else => panic("no such mark")
  }

  [Blot { at: mark.at, radius: radius * size }]
}

fn arrow(mark: Glyph, size: F64) -> List<Blot> {
  [-1.0, 1.0].flat_map(side => {
    [tail, neck, barb, tip] = [(-8.5, 0.8), (2.6, 0.8), (1.6, 3.7), (9.8, 0.0)].map(
      ((ahead, right)) => {
        mark.at.moved(mark.degrees, size * ahead).moved(mark.degrees + 90.0, size * side * right)
      }
    )[..] else panic("an arrow has four corners a side")
    (along(tail, neck) + along(barb, tip)).map(at => Blot { at, radius: 0.1 })
  })
}

// Spots a unit apart or less, from one end to the other.
fn along(from: Spot, to: Spot) -> List<Spot> {
  steps = from.distance(to).floor().to_int() else panic("no length")
  List.filled_by(steps + 2, step => from.toward(to, F64(step) / F64(steps + 1)))
}

pub fn touches_mark(label: Label, mark: Glyph) -> Bool {
  ink = label.ink()
  ink.gap(mark.at) < 30.0 and blots(mark).any(blot => ink.gap(blot.at) < blot.radius)
}

// Whether the label is on the land inside this shore, or rubs out any of the shore itself.
pub fn touches_land(label: Label, shore: Shore) -> Bool {
  ink = label.ink()
  shore.encloses(label.at) or shore.points.any(at => ink.gap(at) < halo)
}

pub fn center_of(sheet: Sheet, name: Str) -> Spot {
  sheet.hexagons.first_where(hexagon => hexagon.name == name)?.at else panic("no hexagon {name}")
}

pub fn shore_around(sheet: Sheet, at: Spot) -> Shore {
  sheet.shores.first_where(shore => shore.encloses(at)) else panic("that's at sea")
}

pub fn marks(page: Str) -> List<Glyph> { glyphs(between(page, "<g id='marks'>", "</g>")) }
