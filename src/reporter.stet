// The breathless reporting. Its figures come from the track and the forecast, and never from the
// answer.
import markup
import random { Rng }
import ./dice { pick }
import ./drift { Fate }
import ./edition { Edition, long_date, weekday }
import ./forecast { Trial }
import ./fork { Side }
import ./gazetteer { Place }
import ./plane { point }
import ./svg
import ./typeset { Column, Style }

pub data Story { headline: Text, byline: Text, paragraphs: List<Text> }

const witnesses: List<Text> = [
  "Mrs. Agatha Pym, a lighthouse keeper",
  "The Rev. Horace Tull, who was looking for puffins",
  "Mr. Tevita Fonua, a pilot of forty years’ standing",
  "Miss Leilani Crake, the postmistress",
  "Col. Basil Thrupp (retd.), who has a telescope",
]

const experts: List<Text> = [
  "Professor Ida Quill",
  "Dr. Anselm Rao",
  "Dame Moana Birtle",
  "Dr. Otto Plimsoll",
]

fn missed_island(issue: Edition) -> Text {
  issue.gazetteer.nearest(issue.near_miss().cliff, [:island, :rock]).name
}

// The good beach on which the most simulated nuts sprouted.
fn best_hope(issue: Edition) -> Place {
  beaches = issue.gazetteer.places.filter(place => place.kind is :sands)
  beaches.max_by(beach => {
    issue.puzzle.trials.count(trial => {
      trial.voyage.ending is :sprouted(cell) and beach.cells.has(cell)
    })
  }) else panic("a good beach is in reach")
}

pub fn deck(issue: Edition, edit rng: Rng) -> Text {
  (missed, ahead) = (missed_island(issue), issue.fork_island().name)
  shock = pick(edit rng, ["Agony off", "Gasps at", "Heartbreak at", "Cruel Scenes off"])
  next = pick(edit rng, ["Seas Divide at {ahead}", "Now for {ahead}", "All Eyes on {ahead}"])
  "{shock} {missed} — {next} — {issue.days_left()} Days to Find a Beach"
}

pub fn caption(issue: Edition) -> Text {
  count = issue.puzzle.trials.size.with_commas()
  "OUR CHART: red, the nut’s track. Arrows, the currents. Each black dot swells with the number of simulated coconuts, out of {count}, that drifted through it."
}

pub fn lead(issue: Edition, edit rng: Rng) -> Story {
  missed_on = weekday(issue.past_date(issue.near_miss().day))
  deadline = issue.coming_date(issue.days_left() - 1)
  crowd = pick(edit rng, [
    "Strong men wept",
    "A band stopped playing",
    "Hats were removed",
    "Two aldermen fainted",
  ])
  quote = pick(edit rng, [
    "I could have reached it with a long rake",
    "It looked at me with all three eyes",
    "I have never seen a braver vegetable",
    "We shouted, but it did not seem to hear",
  ])
  mishap = pick(edit rng, [
    "rolled off the deck of",
    "escaped from the galley of",
    "was bowled clean through the rail of",
    "parted company with",
  ])
  manner = pick(edit rng, [
    "It has no sail, no rudder and no plan.",
    "It has taken no food, and has spoken to nobody.",
    "It has refused all offers of a tow.",
  ])
  vigil = pick(edit rng, [
    "The public is asked to keep calm, and not to make waves.",
    "Schools will stay closed until there is news.",
    "A message of encouragement has been sent by bottle.",
  ])
  Story {
    headline: pick(edit rng, ["SO NEAR!", "A NATION WAITS", "CLIFF SAYS NO", "HUSK HOLDING"]),
    byline: "From Our Man in a Rowing Boat",
    paragraphs: [
      "{crowd} on {missed_on} as the coconut came within {issue.yards} yards of {missed_island(issue)}, found nothing there but cliff, and was carried out to sea again.",
      "{pick(edit rng, witnesses)}, saw it all. “{quote},” our reporter was told.",
      "The nut {mishap} the S.S. {issue.ship} on {long_date(issue.launch_date())}, and has now been {issue.puzzle.track.nights.size} days adrift. {manner}",
      "Botanists who have been rowed out to listen to it say that it must find sand by the night of {weekday(deadline)}, {long_date(deadline)}, or never sprout at all.",
      "Hopes are pinned on {best_hope(issue).name}, where a small hole has been dug in readiness. {vigil}",
    ],
  }
}

fn percent(count: Int, trials: [Trial]) -> Int { (100 * count + trials.size / 2) / trials.size }

pub fn analysis(issue: Edition, edit rng: Rng) -> Story {
  (fork, trials) = (issue.puzzle.setup.fork, issue.puzzle.trials)
  ways = Side.all.map(side => {
    "{percent(fork.takers(trials, side), trials)} per cent. went {fork.compass(side)}"
  })

  quote = pick(edit rng, [
    "Anyone with a pencil could tell you",
    "It is all in the weather",
    "The sea has no secrets, only arithmetic",
  ])
  Story {
    headline: pick(edit rng, ["WHICH WAY?", "EXPERTS SPLIT", "FORK AHEAD"]),
    byline: "By Our Scientific Staff",
    paragraphs: [
      "Our clerks set {trials.size.with_commas()} paper coconuts adrift in the same winds and currents, jostling some with stray waves and sheltering some from the wind. At {issue.fork_island().name}, {ways.join(" and ")}.",
      "The real nut is above being jostled. “{quote},” said {pick(edit rng, experts)}.",
    ],
  }
}

table title(fate: Fate) -> Str {
  :sprouted => "Sprouted"
  :eaten    => "Eaten by crabs"
  :wrecked  => "Wrecked"
  :lost     => "Off the chart"
  :adrift   => "Out of time"
}

pub fn Story.set(self, width: F64, size: F64) -> Column {
  var column = Column(width)
  column.heading(@headline, Style { size: 31.0, face: :bold })
  column.heading(@byline, Style { size: 13.5, face: :italic })
  column.rule()
  for i, paragraph in @paragraphs {
    column.paragraph(paragraph, Style { size }, indent: if i == 0 { 0.0 } else { size })
  }

  column
}

// A bar for all of the nuts. It stops short of the widest figure, in the largest type.
const full_bar = 64.0

// Adds a table of how the simulated nuts ended.
pub fn add_odds(edit column: Column, trials: [Trial], size: F64) {
  column.skip(6.0)
  column.rule()
  column.heading("HOW THE PAPER NUTS FARED", Style { size: 14.0, face: :bold })
  for fate in Fate.all {
    count = forecast.count_with(trials, fate)
    style = Style { size, face: if fate is :sprouted { :bold } else { :roman } }
    bar = svg.lines([point(0.0, 0.0), point(full_bar * F64(count) / F64(trials.size), 0.0)])
    column.add(
      Html.join([
        style.left(title(fate), point(0.0, size)),
        svg.moved(
          point(column.width * 0.49, size * 0.7),
          svg.stroke(bar, svg.black, if count == 0 { 0.0 } else { 6.0 }),
        ),
        style.right(count.with_commas(), point(column.width, size)),
      ]),
      size * 1.2,
    )
  }
}

test "the figures in the paper are the forecast's" {
  set_time_limit(120s)
  var rng = random.new(1)
  issue = Edition(1, edit rng)
  trials = issue.puzzle.trials
  hope = best_hope(issue)
  expect trials.any(trial => trial.voyage.ending is :sprouted(cell) and hope.cells.has(cell))
  expect lead(issue, edit rng).paragraphs.any(paragraph => paragraph.contains(hope.name))

  var column = Column(200.0)
  add_odds(edit column, trials, 14.0)
  sprouted = forecast.count_with(trials, :sprouted).with_commas()
  expect column.placed(point(0.0, 0.0)).text().contains(">{sprouted}</text>")
}
