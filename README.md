# Coconut Still at Sea

Prints a newspaper's front page as SVG. It charts a newly invented archipelago, the dated track of
one coconut, and a halftone forecast made of 5,000 simulated ones. With a pencil, the current arrows
and the weather column, you can work out where the nut ends up. The answer is upside down in the
stop press.

    stet build                                 # writes tmp/main
    tmp/main --out page.svg                    # an edition at random
    tmp/main --edition 2 > page.svg            # that edition, whose number is under the masthead

Open the page in a browser, or print it on A4. Most editions take a fifth of a second, and a few take
three or four seconds. The exit code is 1 if the page can't be saved, and 2 for a wrong option.

## How the nut moves
The sea is a grid of hexagons. Each day the nut follows two arrows, and then the wind blows it up to
two hexagons. A cliff turns it back, and a beach, a reef or the chart's edge ends its voyage. The
simulated nuts follow the same rules from where it is at press time, except that a stray wave may
jostle one, or shelter it from some of the wind.

src/drift.stet has those rules. src/setter.stet searches for a puzzle that src/editor.stet will pass,
and src/page.stet makes up the page.

## How sure it is
**Proved,** of the voyages on the grid:
- The track, the answer and every simulated nut come from one chart by one set of rules. The answer
  and the simulated nuts start where the track stops, and meet the same winds.
- Each of them floats only in hexagons of water, and never skips one. A nut sprouts only on a good
  beach next to it, and no voyage outlasts its days.
- Of two counts of nuts, the greater never gets the smaller dot. Counting them is only tested.

**Checked on every run,** where the search goes on until a puzzle passes:
- At least one simulated nut in twenty sprouts in time.
- A cliff has turned the nut back in the last three days. It's now two to four hexagons short of an
  island that at least a quarter of the simulated nuts pass on each side.
- The answer passes that island, stays inside the plumes, and ends somewhere else without the wind.

**Only tested:**
- That the printed page is enough. A reader in the tests, which shares no code with the program,
  follows the printed rules on the SVG of 25 editions. It has to retrace the red track and reach the
  stop press's answer, with no line or dot inside the drawn coast.
- The names, dates and layout, and that an edition is the same each time.
- That the search ends. It has no limit, and it ended for each of editions 0 to 2,499.
