// How far the ink of each mark reaches. If you redraw a mark, change its figures here, and the
// labels, the rose and the close-ups will keep clear of it. The tests' reader has figures of its
// own in reader/, and those have to be changed too.
import ./capsule { Capsule, chain, disc }
import ./chart { Mark }
import ./hex { Heading }
import ./plane { Point }

// These are measured from the drawings in symbols.svg and pictures.svg.
pub const eye_radius = 11.0
pub const palm_radius = 13.5  // A crab is a little smaller, and is given the same room.
pub const ship_radius = 12.5  // At the scale that track.stet draws it.
pub const nut_radius = 19.5
pub const star_radius = 9.0  // The near miss's. A wasted hop's is a little smaller.

// These are measured from what engraving.stet draws.
pub const reef_radius = 20.0  // To the edge of its coral.
pub const shore_rim = 0.75    // Half of the coastline's width.

// A night's ring and the answer's diamond are drawn to these radii, and their ink reaches a rim
// further.
pub const ring_radius = 12.0
pub const ring_rim = 1.0
pub const small_diamond_radius = 7.0
pub const large_diamond_radius = 20.0
pub const diamond_rim = 1.3

// A current's arrow: the shaft, and each side of the head.
pub fn arrow(at: Point, heading: Heading) -> List<Capsule> {
  ahead = plane.step(heading)
  (neck, barb) = (at + ahead * 1.6, ahead.perpendicular() * 3.7)
  chain([at - ahead * 8.5, neck], 1.2) + chain([neck + barb, at + ahead * 9.8, neck - barb], 0.3)
}

// In a close-up, a hop's line stops this far from a mark's center, at the mark's own scale.
pub const hop_berth = 11.0

// The room that a close-up's names leave for a mark. It's measured more roughly than on the chart,
// from `ring`, which is the radius of a night's ring in that close-up.
pub fn in_close_up(mark: Mark, at: Point, ring: F64) -> List<Capsule> {
  match mark {
    :current(heading) =>
      [-0.6, 0.0, 0.5].map(along => { disc(at + plane.step(heading) * (along * ring), ring / 2.0) })
    :sand => [disc(at, ring + 2.5)]  // A palm's fronds spread wider than the other marks.
    :eye | :reef | :crabs => [disc(at, ring + 1.5)]
    :cliff => []
  }
}
