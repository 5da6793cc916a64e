// Learns the rules from the column "Take a pencil", as a reader who has never played would.
import ./printed { between, prose }

pub type Move = arrow | wind
pub type Fate = sprouted | eaten | wrecked | lost | out_of_time

// What a hexagon does to a nut that hops on to it. That's unknown under the compass rose.
pub type Effect = floats | turns_back | ends(Fate) | unknown

pub data Rules {
  start: Text,
  day: List<Move> = [],
  key: Map<Text, Effect> = Map(),  // by the name of each symbol
  other_land: Effect? = none,
  off_chart: Fate? = none,
  half_hexagon: Fate? = none,  // one that the frame cuts in two
  after_last_day: Fate? = none,
}

type Meaning =
  | moves(List<Move>)
  | symbol(Effect)
  | other_land(Effect)
  | edge_or_half(Fate)
  | deadline(Fate)

// All the English that the reader knows. If the page's words change, add what the new ones mean
// to a person, and not what the program does.
const phrases: List<(Text, Meaning)> = [
  ("1 First the current.", :moves([])),
  ("Hop to the next hexagon, the way your arrow points.", :moves([:arrow])),
  ("Then hop once more, by the arrow you find there.", :moves([:arrow])),
  ("2 Then the wind.", :moves([])),
  ("Ignore the arrows, and hop as the weather column says.", :moves([:wind])),
  ("Good beach. Hop on to it, and the nut sprouts.", :symbol(:ends(:sprouted))),
  ("Crab beach. Hop on to it, and the nut is eaten.", :symbol(:ends(:eaten))),
  ("Reef. Hop on to it, and the nut is wrecked.", :symbol(:ends(:wrecked))),
  ("All other land is cliff. The hop is wasted and the nut stays put.", :other_land(:turns_back)),
  ("Eye of an eddy. No current: only the wind can shift it.", :symbol(:floats)),
  (
    "A nut that hops off the chart, or into half a hexagon at its side, is lost.",
    :edge_or_half(:lost),
  ),
  ("One still afloat after the last day’s wind is too late.", :deadline(:out_of_time)),
]

pub type NotUnderstood { pub words: Text }

pub fn read(page: Str) -> Rules {
  // Each of the key's symbols stands before its own words.
  pieces = between(page, "TAKE A PENCIL</text>", "THE WEATHER").split_text("<use href='#")
  opening = prose(pieces[0])
  start = between(opening, "Start at the nut, in hexagon ", ",")
  steps = opening.strip_prefix("Start at the nut, in hexagon {start}, and do two things each day.")
    else fail NotUnderstood { words: opening }

  var rules = Rules { start }
  rules.learn(steps, symbol: "")
  for piece in pieces[1..] { rules.learn(prose(piece), symbol: piece.cut('\'').0) }
  rules
}

fn Rules.learn(edit self, words: Str, symbol: Str) {
  var rest = words.trim()
  while not rest.is_empty() {
    (phrase, meaning) = phrases.first_where(known => rest.starts_with(known.0))
      else fail NotUnderstood { words: rest }
    match meaning {
      :moves(moves) => @day.extend(moves)
      :symbol(effect) => @key[symbol] = effect
      :other_land(effect) => @other_land = effect
      :edge_or_half(fate) => {
        @off_chart = fate
        @half_hexagon = fate
      }
      :deadline(fate) => @after_last_day = fate
    }

    rest = rest.trim_prefix(phrase).trim()
  }
}
