# Coconut Still at Sea

Prints a newspaper's front page as SVG. It charts a newly invented archipelago, the dated track of
one coconut, and a halftone forecast made of 5,000 simulated ones. With a pencil, the current arrows
and the weather column, you can work out where the nut ends up. The answer is upside down in the
stop press.

    stet build                                  # writes tmp/main
    tmp/main --out page.svg                     # an edition at random
    tmp/main --edition 2 > page.svg             # that edition, whose number is under the masthead
    tmp/main --edition 2 --solution > next.svg  # its next paper, with the worked solution

The solution has the news of how the voyage ended, and the same chart with the answer drawn on it.
Each day has a close-up with its hops numbered, and an entry in a log.

The chart has a compass rose, with a point for each of the six ways that a nut can hop. It's on X30
in about half of the editions. In the rest it would hide land, the track, the forecast or the answer
there, so it takes the clear place that's nearest to a corner.

A name or a date stands next to its place, clear of every mark. On a crowded chart it moves further
out, and a thin line ties it there. About one edition in 500 leaves no clear way for some line, which
then crosses a mark: in 329851, the launch's crosses a reef.

Open the page in a browser, or print it on A4. Most editions take a fifth of a second, and a few take
three or four seconds. The exit code is 1 if the page can't be saved, and 2 for a wrong option,
or for `--solution` without `--edition`.

## How the nut moves
The sea is a grid of hexagons. Each day the nut follows two arrows, and then the wind blows it up to
two hexagons. A cliff turns it back, and a beach, a reef or the chart's edge ends its voyage. The
simulated nuts follow the same rules from where it is at press time, except that a stray wave may
jostle one, or shelter it from some of the wind.

src/drift.stet moves the nut, and src/rules.stet states the same rules for the prover.
src/setter.stet searches for a puzzle that src/editor.stet will pass, and src/page.stet makes up the
front page. src/logbook.stet goes over the answer a hop at a time, and src/solution.stet makes up the
next paper. src/rose.stet places and draws the compass rose. src/lettering.stet says what each
label names, and src/labels.stet finds it room.

## How sure it is
**Proved,** of the voyages on the grid. For these rules and the next list's, it's only tested that
the pages draw and word them truly, and that the right hexagon is picked as a voyage's end.
- The track, the answer and every simulated nut go by two arrows and then the wind, hop for hop and
  night for night, on one chart. The answer and the simulated nuts start where the track stops, and
  meet the same winds. Only the simulated nuts are jostled or sheltered.
- Each of them floats only in hexagons of water, and never skips one. A nut sprouts only on a good
  beach next to it, is turned back only by a cliff next to it, and doesn't outlast its days.
- The solution's log has each day of the voyage and no later one, with that day's wind. Its hops are
  those that the rules give, in order, and each is rightly put down to the current or the wind. They
  come to the answer that the stop press is written from. Adding up the totals is only tested.
- A dot of the forecast counts each simulated nut that passes through it once, and counts no other.
  A dot on land counts none. Finding which dots a nut passes through, and which are on land, is only
  tested.
- A dot that counts more nuts is never the smaller one.
- A nut that runs out of time is said to be off the nearest named place, if one is within three
  hops, and otherwise in open sea. Listing the places is only tested.
- The rose's seven hexagons would otherwise show only arrows, and neither the track, the answer nor
  any simulated nut floats in one. Finding it a place, on X30 or near a corner, and keeping its rim
  off what's beside it, are only tested. Dots spread a little beyond their nuts' hexagons, so in
  about one edition in fifty the rose does hide a few of the faintest.

The compiler also checks that making a page reads no clock, file or outside random number.

**Checked on every run,** where the search goes on until a puzzle passes. It's proved that no puzzle
gets through unless:
- At least one of its 5,000 simulated nuts in twenty sprouts in time.
- Its track is a week long or more, and a cliff has turned the nut back in the last three days.
- At least a quarter of the simulated nuts pass on each side of the fork, and the answer comes to
  the side that the stop press names. Telling which side a nut took or a hexagon is on, and that the
  fork is an island just ahead, are only tested.
- The answer lasts four nights or more, keeps off the track, floats only where 3 in 100 of the
  simulated nuts do, and ends more than four hexagons from where it would with no wind.

**Only tested,** on the SVG of 42 editions, by a reader that shares no code with the program:
- That the page is enough. The reader takes its rules from the printed instructions and key, and
  fails on a sentence that it doesn't know. It has to retrace the red track and reach the stop
  press's answer, with no line, ship or dot's center inside the drawn coast.
- That the figures are true. The reader is told each simulated nut's luck, and sails all 5,000 on
  the page. The odds have to match exactly. So do the fork's island, sides and percentages, except
  that a hexagon exactly level with the island's middle may count either way.
- That the dots are the right size for those nuts. This is rough: the mean width in each hexagon has
  to be within about a sixth of the widest dot, and over a whole plume within 2.5%. The
  reader's blur expects too much ink where the nut starts against a cliff, so about one edition in
  a thousand would fail this, such as 1849.
- That the dates, the near miss and the names of the places in the story agree with the map. For a
  nut that runs out of time, the reader counts the hops to its landmark and to the nearest place.
- That the page says which column numbers each row goes by, that no past wind or night is parted
  from its date, and that the launch has the word "Overboard" or the ship.
- That no label touches a mark, a rock, a ring or the track, and that each label's line is whole.
  Each date has to be plainly one ring's, and each name one place's, by standing next to it or by
  its line. The reader is told the places' true names, to compare with what it finds.
- That no island's or rock's name lies across a coast, or comes close to a reef. One that's hemmed
  in may still cross its own coast, so about one edition in 140 would fail this on one of its pages,
  such as 155395. One in a thousand would for a reef, such as solution 742582.
- That there's one rose, whose points aim the way that the winds of their names push the pencil, and
  whose rim touches no coast, mark, ring, ship or label. It has to be within a third of the chart's
  width and height from a corner. About one edition in 600 has no room so near, and would fail
  this, such as 622.

**Only tested,** on 25 solutions, by the same reader, which first solves each one's front page:
- That the log, the totals, the close-ups and the drawn answer are its own pencil's, hop for hop,
  with each night ringed and dated. No hop's line crosses the coast unless it lands on a beach.
- That the date, banner, picture and count of paper nuts suit the ending, and that the story has the
  stop press's sentences.
- That both pages have the same coasts, marks, names, dots, track and rose, and that the front page
  has neither the answer's line nor its log.
- That the labels and their lines pass the front page's checks, keep off the answer, and lead to the
  same places and nights. Each name in a close-up has to be in its hexagon or tied to it, and clear
  of the marks and hops.

**Also only tested:**
- That a person could see it. test/legible.sh has Chromium draw 15 editions, and checks from the
  pixels that no mark, rock, label or line in the columns is hidden, that no label touches a mark or
  has a broken line, that no dot shows inside a label, that the sea nowhere has the color of land,
  and that each arrow's head is in front. The hexagons have to show through the plumes, the nut
  around its arrow, and nothing through the rose. test/legible_solutions.sh does the same for 11
  solutions, with their answers and close-ups. Both are skipped if there's no Chromium.
- That the labels find room. The figures above come from running the reader's checks of the
  lettering once on both pages of 1,000 editions chosen at random.
- That an edition is the same each time. The tests hold the fingerprints of three front pages, and
  of three puzzles, which have to last from one version to the next.
- That the search ends. It has no limit, and it ended for each of editions 0 to 2,999.
