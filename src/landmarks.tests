// Finds islands on a printed map by their names, and says which way a pencil went around one.
import ./inscriptions
import ./printed { Label, Spot, between }
import ./reader { Hexagon, Place, Sheet }

// Clockwise from the east, 45 degrees apart.
const compass = [
  "east", "south-east", "south", "south-west", "west", "north-west", "north", "north-east",
]

// The bearing of a side of an island.
pub fn side_bearing(word: Str) -> F64 {
  45.0 * F64(compass.find(word) else panic("{word} is no way"))
}

// The angle between two bearings, from 0 to 180 degrees.
pub fn angle_between(a: F64, b: F64) -> F64 { (a - b).to_radians().cos().acos().to_degrees() }

// The centers of the hexagons of an island, or of a beach, a reef or an eddy's eye.
pub data Island { land: List<Spot> }

fn islands(sheet: Sheet) -> List<Island> { patches(sheet, hexagon => sheet.is_land(hexagon.at)) }

fn patches(sheet: Sheet, matches: fn(Hexagon) -> Bool) -> List<Island> {
  var unseen = List.filled_by(sheet.hexagons.size, place => place)
  unseen.retain(place => matches(sheet.hexagons[place]))
  var found = List<Island>()
  while unseen.pop() is some(first) {
    var patch: List<Place> = [first], next = 0
    while next < patch.size {
      for neighbor in sheet.hexagons[patch[next]].around {
        if neighbor is some(place) and unseen.find(place) is some(i) {
          patch.push(unseen.swap_remove(i))
        }
      }

      next += 1
    }

    found.push(Island { land: sheet.centers(patch) })
  }

  found
}

// The island nearest to this name on the map. Only the larger ones are named in capitals.
pub fn island_named(page: Str, sheet: Sheet, name: Str) -> Island {
  lettering = inscriptions.label(page, name)
  is_large = lettering.words == name.upper_ascii()
  alike = islands(sheet).filter(island => (island.land.size >= 6) == is_large)
  nearest_to(page, lettering, alike)
}

pub fn good_beaches(sheet: Sheet) -> List<Island> {
  patches(sheet, hexagon => hexagon.effect == :ends(:sprouted))
}

// The good beach nearest to this name on the map.
pub fn sands_named(page: Str, sheet: Sheet, name: Str) -> Island {
  nearest_to(page, inscriptions.label(page, name), good_beaches(sheet))
}

// What a reader takes a name for, by its last word.
pub type Sort = land | sands | crab_beach | reef | eddy

table sort_of(word: Str) -> Sort {
  "Sands" or "Strand" or "Beach"         => :sands
  "Cove" or "Bay" or "Shingle"           => :crab_beach
  "Reef" or "Shoal" or "Ledge"           => :reef
  "Graters" or "Molars" or "Nutcrackers" => :reef
  "Eddy" or "Whirl" or "Plughole" or "Waltzer" or "Teacup" or "Mangle" => :eddy
  else                                   => :land
}

pub fn sort_named(name: Str) -> Sort { sort_of(name.cut_last(' ').1 else name) }

fn is_still_water(hexagon: Hexagon) -> Bool { hexagon.effect == :floats and hexagon.arrow is none }

pub fn places(sheet: Sheet, sort: Sort) -> List<Island> {
  match sort {
    :land => islands(sheet)
    :sands => good_beaches(sheet)
    :crab_beach => patches(sheet, hexagon => hexagon.effect == :ends(:eaten))
    :reef => patches(sheet, hexagon => hexagon.effect == :ends(:wrecked))
    :eddy => patches(sheet, hexagon => is_still_water(hexagon))
  }
}

// The place of any sort that has this name on the map.
pub fn place_named(page: Str, sheet: Sheet, name: Str) -> Island {
  if sort_named(name) is :land { return island_named(page, sheet, name) }
  nearest_to(page, inscriptions.label(page, name), places(sheet, sort_named(name)))
}

// Counts the hops to the first hexagon that matches, a ring at a time.
fn hops_to(sheet: Sheet, from: Place, matches: fn(Hexagon) -> Bool) -> Int {
  var reached = Set<Place>.of([from]), hops = 0
  while not reached.any(place => matches(sheet.hexagons[place])) {
    for place in reached.keys() {
      reached.extend(sheet.hexagons[place].around.filter_map(next => next))
    }

    hops += 1
  }

  hops
}

// A nut that's still afloat is off a nearest place if that's within three hops, or else in open
// sea.
pub fn check_whereabouts(page: Str, sheet: Sheet, nut: Place, verdict: Str) {
  least = hops_to(sheet, nut, hexagon => hexagon.arrow is none and hexagon.effect != :unknown)
  words = between(verdict, "still afloat ", " (")
  if least >= 4 {
    expect words == "in open sea"
  } else {
    expect words.starts_with("off ")
    named = place_named(page, sheet, words.trim_prefix("off "))
    expect hops_to(sheet, nut, hexagon => named.land.has(hexagon.at)) == least
  }
}

// Each island and rock has its name, in upright bold black, wholly on it or wholly at sea, and
// clear of the reefs, whose coral reaches 20 from their centers.
pub fn check_names_of_land(page: Str, sheet: Sheet) {
  names = inscriptions.in_color(page, inscriptions.black).filter(name => name.face == "bold normal")
  reefs = sheet.hexagons.filter(hexagon => hexagon.effect == :ends(:wrecked))
  var named = List<Island>()
  for name in names {
    expect not sheet.has_coast_under(name)
    expect reefs.all(reef => name.ink().gap(reef.at) > 28.0)
    island = island_named(page, sheet, name.words)
    if sheet.is_land(name.at) { expect island.distance(name.at) < sheet.spacing }
    named.push_unique(island)
  }

  expect named.size == islands(sheet).size
}

// The place that the label's line leads to, or else the nearest.
fn nearest_to(page: Str, lettering: Label, candidates: [Island]) -> Island {
  end = inscriptions.leader_of(page, lettering)?.from
  candidates.min_by(island => {
    end.map(at => island.distance(at))
      else island.land.map(at => lettering.ink().gap(at)).sorted_by(gap => gap)[0]
  }) else panic("the map has no such place")
}

pub fn Island.distance(self, at: Spot) -> F64 {
  nearest = @land.min_by(land => land.distance(at)) else panic("an island has land")
  nearest.distance(at)
}

pub fn Island.middle(self) -> Spot {
  Spot { x: @land.sum(at => at.x) / F64(@land.size), y: @land.sum(at => at.y) / F64(@land.size) }
}

// Whether a line goes by on this side: at some point, it has the island straight behind it and
// none of the island ahead.
pub fn Island.is_passed(self, line: [Spot], side: F64) -> Bool {
  line.any(at => {
    offsets = @land.map(land => land.offset(at, side))
    in_line = offsets.filter(offset => offset.right.abs() < 18.0)
    not in_line.is_empty() and in_line.all(offset => offset.ahead > 0.0)
  })
}

// The bearing of the side that a line is on whenever it draws level with the island's middle, as
// seen from where it started. That has to be within `reach` of the middle, and always the same.
// Printed positions are rounded, so `slack` moves both limits by a hair.
pub fn Island.side_taken(self, line: [Spot], reach: F64, slack: F64) -> F64? {
  middle = @middle()
  ahead = line[0].bearing(middle)
  offsets = line.map(at => middle.offset(at, ahead))
  var sides = List<F64>()
  for hop in 1..line.size {
    if not (offsets[hop - 1].ahead < slack <= offsets[hop].ahead) { continue }
    if offsets[hop].right.abs() > reach - slack { return none }
    sides.push_unique(if offsets[hop].right > 0.0 { ahead + 90.0 } else { ahead - 90.0 })
  }

  if sides.size == 1 { sides[0] } else { none }
}
