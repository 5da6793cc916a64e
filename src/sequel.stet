// The next morning's reporting, which tells how the voyage ended.
import ./drift { Fate }
import ./edition { Edition, long_date }
import ./forecast
import ./plane { point }
import ./svg { Symbol }
import ./typeset { Column, Style }
import ./verdict

const picture_width = 170.0
const gutter = 18.0

// `opening` comes before the facts, `scenes` after them, and `moral` after the paper nuts.
pub data Report {
  banner: Str,
  picture: Symbol,
  headline: Str,
  opening: Str,
  scenes: Str,
  moral: Str,
}

pub table report(fate: Fate) -> Report {
  :sprouted => Report {
    banner: "COCONUT LANDS AND SPROUTS!",
    picture: :seedling,
    headline: "IT’S A TREE!",
    opening: "Sand at last! Ring every bell!",
    scenes: "Strangers embraced in the street as the first leaf was sighted. The Mayor has called with a watering can, and is to sit in the shade as soon as there is any.",
    moral: "None of them, say botanists, did it half so beautifully.",
  }
  :eaten    => Report {
    banner: "COCONUT DEVOURED BY CRABS!",
    picture: :banquet,
    headline: "THE WRONG BEACH",
    opening: "Horror on the shingle!",
    scenes: "Cheers died on every lip as the welcoming party was seen to be wearing napkins. Police are seeking some forty suspects, who left the scene sideways.",
    moral: "The crabs are said to have much preferred the original.",
  }
  :wrecked  => Report {
    banner: "COCONUT DASHED UPON REEF!",
    picture: :wreck,
    headline: "CRACK HEARD FOR MILES",
    opening: "Calamity in the surf!",
    scenes: "The lifeboat put out at once, but could save only enough for a small cake. Flags are at half mast, and the Admiralty is to ask who left the reef there.",
    moral: "The clerks say that they did try to warn somebody.",
  }
  :lost     => Report {
    banner: "COCONUT SAILS OFF THE MAP!",
    picture: :brink,
    headline: "OVER THE EDGE",
    opening: "Gone, and without a word!",
    scenes: "Our man rowed after it as far as the margin, where his expenses ran out. Crowds are besieging the Hydrographer’s office, crying out for a larger sheet of paper.",
    moral: "The clerks are still looking under the table.",
  }
  :adrift   => Report {
    banner: "TIME RUNS OUT FOR COCONUT!",
    picture: :hourglass,
    headline: "MIDNIGHT, AND NO SAND",
    opening: "Too late! Too late!",
    scenes: "Thousands stood bareheaded on the quay as the clock struck. A botanist rowed out, knocked twice and shook his head. The nut has not been told, and is carrying on.",
    moral: "They have been dried, and will be used again.",
  }
}

table likewise(fate: Fate, is_one: Bool) -> Str {
  :sprouted | _     => "sprouted"
  :eaten    | true  => "was eaten"
  :eaten    | false => "were eaten"
  :wrecked  | true  => "was wrecked"
  :wrecked  | false => "were wrecked"
  :lost     | _     => "went off the chart"
  :adrift   | _     => "ran out of time"
}

fn fellows(count: Int, fate: Fate) -> Text {
  nuts = if count == 1 { "paper nut" } else { "paper nuts" }
  "{count.with_commas()} {nuts} {likewise(fate, count == 1)}"
}

// Each part of the story has a heading and one paragraph.
fn story(issue: Edition) -> List<(Text, Text)> {
  (fate, trials) = (issue.fate(), issue.puzzle.trials)
  news = report(fate)
  days = issue.puzzle.track.nights.size + issue.ending_day() + 1
  alike = fellows(forecast.count_with(trials, fate), fate)
  [
    (news.headline, "{news.opening} {verdict.sentences(issue)}"),
    ("EXTRAORDINARY SCENES", news.scenes),
    (
      "AFTER {days} DAYS AT SEA",
      "The nut left the S.S. {issue.ship} on {long_date(issue.launch_date())}. Of the {trials.size.with_commas()} that our clerks set adrift, {alike}. {news.moral}",
    ),
  ]
}

// The picture, and then the story's parts side by side, all in one size of type.
pub fn draw(issue: Edition, width: F64, depth: F64) -> Column {
  parts = story(issue)
  pitch = (width - picture_width) / F64(parts.size)
  picture = svg.symbol(report(issue.fate()).picture, point(picture_width / 2.0, 53.0), scale: 0.9)
  typeset.fit(depth, size => {
    var strip = Column(width), deepest = 0.0
    for i, (heading, paragraph) in parts {
      var column = Column(pitch - gutter)
      column.heading(heading, Style { size: 19.0, face: :bold })
      column.paragraph(paragraph, Style { size })
      left = picture_width + gutter + F64(i) * pitch
      rule = svg.stroke("M{svg.number(left - gutter / 2.0)} 0v{depth}", svg.black, 0.7)
      strip.add("{rule}{column.placed(point(left, 0.0))}", 0.0)
      deepest = max(deepest, column.depth)
    }

    strip.add(picture, deepest)
    strip
  })
}

expect fellows(1, :eaten) == "1 paper nut was eaten"
expect fellows(1007, :wrecked) == "1,007 paper nuts were wrecked"
