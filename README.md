# Coconut Still at Sea

This program prints a puzzle, dressed as the front page of an old newspaper. A coconut is adrift in
an invented archipelago, and has a few days left to find a beach. With a pencil, the arrows on the
chart and the weather column, you can work out where it ends up. The answer is upside down in the
stop press, and the next morning's paper has the worked solution.

## Printing an edition
Run these from the top of the project. The first builds the program as tmp/main.

    stet build
    tmp/main --edition 2 --out tmp/page.svg
    tmp/main --edition 2 --solution --out tmp/solution.svg

Open the pages in a browser, or print them on A4. In edition 2, the nut sprouts.

An edition's number is from 0 to 2^64 - 1, and the same number always gives the same pages. If you
leave out `--edition`, you get one at random from 1 to 1,000,000, and its number is under the
masthead. If you leave out `--out`, the page goes to standard output. The exit code is 1 if the page
can't be saved, and 2 for a wrong option, or for `--solution` without `--edition`.

A typical page takes a third to a half of a second. About one in six takes more than a second, and
the slowest that we've seen took nearly ten.

## What's on the pages
The sea is a grid of hexagons. Each day the nut follows two of the currents' arrows, and then the
wind blows it up to two hexagons. A cliff turns it back. It sprouts on a good beach, is eaten on a
crab beach, is wrecked on a reef, and is lost if it leaves the chart.

- The **track** is the red line. It shows the voyage so far, and stops at **press time**.
- The **answer** is the rest of the voyage, which is yours to work out.
- The **paper nuts** are 5,000 simulated coconuts that start where the track stops. They meet the
  same winds and currents, but each has its own **luck**: on any day, a stray wave may move it a
  hexagon, or it may be sheltered from one hop of the wind. The real nut has no luck of either kind.
- The **plumes** are the forecast. They're made of dots, which swell with the number of paper nuts
  that drifted through them.
- The **fork** is an island just ahead of the nut, where the plumes split and go by on both sides.
- The **compass rose** has a point for each of the six ways that a nut can hop.

The solution tells how the voyage ended, and has the same chart with the answer drawn on it. Each
day has a close-up with its hops numbered, and an entry in a log.

## What is proved
The compiler proves these things for every edition. They're about the voyages on the grid. It's
only tested that the pages draw and word them truly, and name the right hexagon as a voyage's end.

- The track, the answer and every paper nut follow the rules above, hop for hop, on one chart. The
  answer and the paper nuts start where the track stops, and meet the same winds.
- No nut floats on land, skips a hexagon or outlasts its days. A nut sprouts only on a good beach
  next to it, and is turned back only by a cliff next to it.
- The solution's log has each day of the voyage, with its wind and the hops that the rules give, and
  comes to the answer that the stop press is written from. Adding up its totals is only tested.
- A dot counts each paper nut that passes through it once, a dot on land counts none, and a dot that
  counts more is never the smaller one. Finding which dots a nut passes through, and which are on
  land, is only tested.
- A nut that runs out of time is said to be off the nearest named place if one is within three hops,
  and otherwise in open sea. Listing the places is only tested.
- The seven hexagons under the compass rose would show only arrows, and no nut floats in them.
  Finding the rose a place is only tested.

The compiler also checks that making a page reads no clock, file or outside random number.

The program searches until it finds a good puzzle, so the next rules are checked on every run. What's
proved is that no puzzle is printed unless it passes.

- At least one paper nut in twenty sprouts in time.
- The track is a week long or more, and a cliff has turned the nut back in the last three days.
- At least a quarter of the paper nuts pass on each side of the fork, and the answer comes to the
  side that the stop press names. Telling the sides apart, and that the fork is an island just
  ahead, are only tested.
- The answer lasts four nights or more, keeps off the track, and floats only where at least 3 in 100
  of the paper nuts do. It ends more than four hexagons from where it would with no wind.

## What is only tested
The tests have a reader of their own, which is code that solves a page from its SVG as you would. It
learns the rules from the printed instructions, and shares no code or sizes with the program. It's
told only the paper nuts' luck and which place has which name. On 42 front pages and 25 solutions,
it checks these things:

- The page is enough. The reader retraces the track and reaches the answer in the stop press, and no
  line or dot is ashore.
- The story's dates, places and figures are true. The reader sails all 5,000 paper nuts to check the
  odds and the fork. It checks the sizes of the dots only roughly.
- The solution's news, log, close-ups and drawn answer agree with the reader's own working, and both
  pages show the same sea.
- Each label is clear of the marks and of other labels, and plainly belongs to its own place.
- The compass rose points the right ways, is near a corner, and cuts into no coast, mark or label.

Two scripts have Chromium draw 15 front pages and 11 solutions, and check from the pixels that a
person could read them. They're skipped if there's no Chromium.

The tests hold fingerprints of three front pages, three solutions and three puzzles, to show that an
edition stays the same. That the search always ends isn't proved. It has ended for each of the many
thousands of editions that have been tried.

## Known limits
None of these changes an answer. The rates come from samples of a thousand editions or more.

| Limit | About how often | An edition that shows it |
|-|-|-|
| The search takes more than three seconds. | 1 in 30 | 116108 takes four to five seconds, and 752894 takes seven. |
| The compass rose hides a few of the faintest dots. | 1 in 50 | 160 |
| An island's name is hemmed in, and crosses or grazes its own coast. | 1 in 140 | The solution of 155395 |
| An island's or a rock's name stands close to a reef. | 1 in 200 | The solution of 742582 |
| A label has no clear way for its line, which crosses a mark. | 1 in 1,000 | In 329851, the launch's line crosses a reef. |
| The compass rose finds no room near a corner, and stands along a side. | Fewer than 1 in 1,000 | 622 |
| The tests' reader expects too much ink by a cliff, and would fail a true page. | 1 in 1,000 | 1849 |

## Working on it
Run `stet prove --thorough`, and then `stet test --thorough --scripts`. NOTES.md has the rules that
a change has to keep. These files in src/ are good places to start:

- drift.stet moves a nut, and rules.stet states the same rules again for the prover.
- setter.stet searches for a puzzle that editor.stet will pass, and contents.stet makes the rest of
  an edition's random choices.
- page.stet and solution.stet make up the two pages, on the sheet that's in broadsheet.stet.
- lettering.stet says what each label names, obstacles.stet what's in its way, and rooms.stet where
  it fits. labels.stet arranges and draws them.
- footprint.stet has the size of each mark, which has to change if the mark is redrawn.
- reader/ is the tests' reader, and pressroom.tests hands it the pages. A rule's tests are beside
  the module that keeps the rule.
