# Notes

## Open questions
None.

## Rules that must always hold
1. If I follow the front page's own instructions, with only what's printed on it, I get the answer
   in the stop press. Nothing else on that page tells the answer.
2. The solution's log, close-ups and drawn answer are, hop for hop, what I get that way, and they
   end as the stop press says. Both pages show the same sea, names and compass rose.
3. The track, the plumes and the answer all come from the same winds and currents, and none of them
   drifts over land, on either page.
4. At press time a good beach is still in reach: one paper nut in twenty sprouts.
5. The track stops just short of a real fork, the nut takes one of the plumes, and I need the
   weather column to tell where it ends.
6. A dot that more paper nuts drifted through is never the smaller one.
7. The same edition number always gives me the same pages. From one version to the next it keeps its
   puzzle (chart, track, winds, forecast and answer), its dates and its names, unless its page was
   untrue. The words and the drawing may be improved.
8. If the stop press says that the nut is off a place, that place is within three hops of it, and
   none is nearer. If it says "in open sea", none is within three.
9. I can read every label, mark and line on both pages, and tell which place, night or hexagon each
   label belongs to. I can see where the track begins, by the word "Overboard" or the ship.
10. Each point of the compass rose aims the way that the wind of that name pushes the nut.

## Other rules that SPEC.md and README.md don't give
The puzzle and its story:
- The nut has 7 to 9 days left. Its track covers 11 days at most, and never crosses itself.
- About two editions in five end with a sprout. In the stop press only those have the seedling, and
  all the others share one picture.
- A nut takes a side of the fork when it draws level with the island's middle, within seven
  hexagons of it, and never tries the other side. So the two percentages needn't add up to 100. A
  hexagon that's exactly level may count either way, as rounding decides.
- A side is named by the nearest of eight points of the compass. If the stop press says east, then
  at some point the nut has some of the island due west of it, and none due east.
- Any island, rock, beach, reef or eddy's eye is a place, and so is the head of a creek that no
  current leaves, which counts as an eye. The hops to a place are counted to its nearest hexagon,
  over land or water.
- The date is invented, from 1904 to 1937.
- No line of type parts a past wind, or a night in the stop press, from its date. A wind's arrows
  never touch its words.

The chart:
- The half hexagons at its sides are off the chart, and the instructions say so.
- The column numbers along the top suit rows A, C, E and so on, and those along the bottom the rest.
  A line under the chart lists the rows for each.
- The track is a pale band, with a ring for each night. The nut looks like a coconut, with its arrow
  on it.
- The ship lies just north or south of the launch. It's left out if neither side is open water.
- Dots give way to the hexagons' sides, the marks, the track, the labels and the rose, so some are
  hidden. None shows between a label's letters.
- The color of land is never put on water.

The labels:
- No label is dropped, and none touches a mark, a rock, the track, the answer, their rings and
  signs, the ship, the rose or another label.
- A label with no line is within half a hexagon of its place, and plainly nearer to it than to any
  that it could be taken for, with no other label between. Islands and rocks are one kind, and so
  are both sorts of beach, and the rings of both colors. The ship counts as part of the launch.
- Any other label is tied to its place by a thin straight line, as the answer's always are. A name's
  line is black, and a date's has the date's color.
- A line never crosses the rose. Wherever there's a clear way, it crosses no label, line, mark or
  ring either. It may cross the track, the answer or land, but an island's or a rock's line crosses
  no other.
- A name lies on no island or rock but its own, or the one that its beach is on. Wherever there's
  room, an island's name is wholly on it or wholly at sea, an island's or a rock's keeps well clear
  of the reefs, and on the solution two islands' names keep well apart on a line. Other labels keep
  off the coast if they can stay close by.
- The launch's date loses its word "Overboard" if that would have to stand far off, but only on a
  page that has the ship.
- In a close-up, a name's middle is inside its hexagon, or else a short line ties it there. It
  touches no mark or hop, though it may lie on the land or the coral that's in its hexagon.

The compass rose:
- It's a round plate of plain paper with a ruled rim, a little under three hexagons wide, in place
  of a hexagon and its six neighbors. Its points, E, SE, SW, W, NW and NE, aim at those neighbors'
  centers. North has the letter N and a small ornament, which isn't a point.
- A place is clear for it if it hides only arrows that no nut has floated over, and its rim clears
  the coasts, reefs, eyes, the track's rings and the ship. It also leaves room for the answer's
  marks anywhere in a plume, so that its place doesn't depend on the answer.
- It's centered on X30 if that's clear. Otherwise it takes the clear place that's nearest to a
  corner, where the bottom right has a start of two hexagons. A chart with no clear place would have
  no rose, and a close-up never has one.

The solution:
- It has the front page's name and number, is marked "SOLUTION", and is dated the day after the
  voyage ended.
- Each fate has its own banner, story and picture. The story has the stop press's sentences on the
  plume and the ending, upright, and the number of paper nuts that met the same fate.
- The answer has its own ink. Each night is ringed and dated, and a hexagon with several nights has
  all of their dates. The other labels may move to make room.
- The answer ends at a mark: on the reef, at the beach's shore, at the chart's edge, or where time
  ran out. On a narrow beach the mark stands just offshore, clear of the palm or the crab.
- A day's close-up has its date and wind, and each hexagon that the nut was in or tried, with its
  mark. It numbers the hops from 1, as the log lists them, so a "cliff" and an "eye" have numbers
  too. No hop hides another. A wasted hop stops at the shore, and one that ends on a beach points at
  its mark.
- An entry in the log reads "Feb 21. Current: S14, S15. Wind: cliff. Night: S15." A hop is the
  hexagon reached, "cliff" if it's wasted, or "eye" if it's a hop of current that's sat out. No wind
  is "Wind: calm."
- A hop that ends the voyage is "L7 sprouted", "H15 eaten", "P27 wrecked" or "lost", and only the
  full stop follows it. If time runs out, the last entry has "Out of time." after its night.
- The totals count the hop that ends a voyage. A "cliff" counts only as wasted, and an "eye" not at
  all.
