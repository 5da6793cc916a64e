// Finds the places on a printed chart, and says which way a pencil went around one.
import ./printed { Spot }
import ./reader { Hexagon, Place, Sheet }

// Clockwise from the east, 45 degrees apart.
const compass = [
  "east", "south-east", "south", "south-west", "west", "north-west", "north", "north-east",
]

// The bearing of a side of an island.
pub fn side_bearing(word: Str) -> F64 {
  45.0 * F64(compass.find(word) else panic("{word} is no way"))
}

// The angle between two bearings, from 0 to 180 degrees.
pub fn angle_between(a: F64, b: F64) -> F64 { (a - b).to_radians().cos().acos().to_degrees() }

// An island, a rock, a beach, a reef or an eddy's eye, with the centers of its hexagons.
pub data Landmark { sort: Sort, centers: List<Spot> }

// Any smaller piece of land is a rock.
pub fn Landmark.is_island(self) -> Bool { @sort is :land and @centers.size >= 6 }

fn patches(sheet: Sheet, matches: fn(Hexagon) -> Bool) -> List<List<Spot>> {
  var unseen = List.filled_by(sheet.hexagons.size, place => place)
  unseen.retain(place => matches(sheet.hexagons[place]))
  var found = List<List<Spot>>()
  while unseen.pop() is some(first) {
    var patch: List<Place> = [first], next = 0
    while next < patch.size {
      for neighbor in sheet.hexagons[patch[next]].around {
        if neighbor is some(place) and unseen.find(place) is some(i) {
          patch.push(unseen.swap_remove(i))
        }
      }

      next += 1
    }

    found.push(sheet.centers(patch))
  }

  found
}

// What a reader takes a name for, by its last word.
pub type Sort = land | sands | crab_beach | reef | eddy

table sort_of(word: Str) -> Sort {
  "Sands" or "Strand" or "Beach"         => :sands
  "Cove" or "Bay" or "Shingle"           => :crab_beach
  "Reef" or "Shoal" or "Ledge"           => :reef
  "Graters" or "Molars" or "Nutcrackers" => :reef
  "Eddy" or "Whirl" or "Plughole" or "Waltzer" or "Teacup" or "Mangle" => :eddy
  else                                   => :land
}

pub fn sort_named(name: Str) -> Sort { sort_of(name.cut_last(' ').1 else name) }

fn holds(sheet: Sheet, hexagon: Hexagon, sort: Sort) -> Bool {
  match sort {
    :land => sheet.is_land(hexagon.at)
    :sands => hexagon.effect == :ends(:sprouted)
    :crab_beach => hexagon.effect == :ends(:eaten)
    :reef => hexagon.effect == :ends(:wrecked)
    :eddy => hexagon.effect == :floats and hexagon.arrow is none
  }
}

pub fn of_sort(sheet: Sheet, sort: Sort) -> List<Landmark> {
  patches(sheet, hexagon => holds(sheet, hexagon, sort)).map(centers => Landmark { sort, centers })
}

// Counts the hops to the first hexagon that matches, a ring at a time.
pub fn hops_to(sheet: Sheet, from: Place, matches: fn(Hexagon) -> Bool) -> Int {
  var reached = Set<Place>.of([from]), hops = 0
  while not reached.any(place => matches(sheet.hexagons[place])) {
    for place in reached.keys() {
      reached.extend(sheet.hexagons[place].around.filter_map(next => next))
    }

    hops += 1
  }

  hops
}

pub fn Landmark.distance(self, at: Spot) -> F64 {
  nearest = @centers.min_by(center => center.distance(at)) else panic("a landmark has a hexagon")
  nearest.distance(at)
}

pub fn Landmark.middle(self) -> Spot {
  Spot {
    x: @centers.sum(at => at.x) / F64(@centers.size),
    y: @centers.sum(at => at.y) / F64(@centers.size),
  }
}

// Whether a line goes by on this side: at some point, it has the island straight behind it and
// none of the island ahead.
pub fn Landmark.is_passed(self, line: [Spot], side: F64) -> Bool {
  line.any(at => {
    offsets = @centers.map(center => center.offset(at, side))
    in_line = offsets.filter(offset => offset.right.abs() < 18.0)
    not in_line.is_empty() and in_line.all(offset => offset.ahead > 0.0)
  })
}

// The bearing of the side that a line is on whenever it draws level with the island's middle, as
// seen from where it started. That has to be within `reach` of the middle, and always the same.
// Printed positions are rounded, so `slack` moves both limits by a hair.
pub fn Landmark.side_taken(self, line: [Spot], reach: F64, slack: F64) -> F64? {
  middle = @middle()
  ahead = line[0].bearing(middle)
  offsets = line.map(at => middle.offset(at, ahead))
  var sides = List<F64>()
  for hop in 1..line.size {
    if not (offsets[hop - 1].ahead < slack <= offsets[hop].ahead) { continue }
    if offsets[hop].right.abs() > reach - slack { return none }
    sides.push_unique(if offsets[hop].right > 0.0 { ahead + 90.0 } else { ahead - 90.0 })
  }

  if sides.size == 1 { sides[0] } else { none }
}
