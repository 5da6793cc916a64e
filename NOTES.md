# Notes

## Open questions
None.

## Rules that must always hold
1. If I follow the page's own instructions, with only what's printed on it, I get the answer in the
   stop press.
2. Nothing drifts over land: not the track, not the plumes and not the answer, on either page.
3. The track, the plumes and the ending all come from the same winds and currents.
4. At press time a good beach is still in reach: one simulated nut in twenty sprouts.
5. The track stops just short of a real fork, the nut takes one of the plumes, and I need the
   weather column to tell where it ends.
6. A dot that more coconuts drifted through is never the smaller one.
7. The same edition number always gives me the same pages. From one version to the next it keeps its
   puzzle (chart, track, winds, forecast and answer), its dates and its names, unless its page was
   untrue. The words and the drawing may be improved.
8. If the stop press says that the nut is off a place, that place is within three hops of it, and
   none is nearer. If it says "in open sea", none is within three.
9. I can see where the track begins, by the word "Overboard" or the ship.
10. Every label, mark and line on both pages can be read.
11. The solution's log, close-ups and drawn answer are, hop for hop, what I get by following that
    edition's front page, and they end as its stop press says.
12. A number's two pages show the same sea and names.
13. The front page tells the answer only in the stop press.
14. Each point of the compass rose aims the way that the wind of that name pushes the nut.
15. I can tell which place, night or hexagon each label belongs to, on both pages.

## Other rules that a reader would notice
- Every edition has the same banner, and its nut really has been turned back by a cliff.
- The nut has 7 to 9 days left, and its voyage lasts into the fifth at least. Its track covers 7 to
  11 days, and neither the track nor the answer crosses it.
- A nut takes a side of the fork when it draws level with the island's middle, within seven
  hexagons of it, and never tries the other side. So the two percentages needn't add up to 100, and
  a nut that turns back sooner hasn't taken that plume. A hexagon that's exactly level may count
  either way, as rounding decides.
- A side is named by the nearest of eight points of the compass. If the stop press says east, then
  at some point the nut has some of the island due west of it, and none due east.
- Every arrow and other mark can be read, even on the track, which is a pale band with a ring for
  each night. Dots give way to the marks, the track, the labels and the rose's rim, so some are
  partly hidden. No dot shows between the letters of a name or a date.
- The half hexagons at the chart's sides are off the chart, and the instructions say so.
- The column numbers along the top suit rows A, C, E and so on, and those along the bottom the rest.
  A line under the chart lists the rows for each.
- Each past wind has a line of its own, with its date. In the stop press, each night's date stays on
  one line with its hexagon.
- The head of a creek that no current leaves is drawn and named as an eddy's eye.
- The ship lies just north or south of the launch. It's left out if neither side is open water.
- The hexagons' sides show through the plumes. The nut looks like a coconut, with its arrow on it.
- A wind's arrows never touch its words.
- The color of land is never put on water.
- The hops to a place are counted to its nearest hexagon, over land or water. Any island, rock,
  beach, reef or eddy's eye is a place.
- About two editions in five end with a sprout. In the stop press only those have the seedling, and
  all the others share one picture.
- The front page's reporting quotes the track and the forecast, and never the answer.
- The date is invented, from 1904 to 1937, so it doesn't depend on when the page is printed.
- An edition's number is from 0 to 2^64 - 1. One that's chosen at random is from 1 to 1,000,000.

The labels:
- No label touches an arrow, eye, reef, palm, crab or rock, nor the track, the answer, their rings
  and signs, the ship or another label.
- A label with no line is within half a hexagon of its place, and plainly nearer to it than to any
  that it could be taken for, with no other label between. Islands and rocks are one kind, and so
  are both sorts of beach, and the rings of both colors. The ship counts as part of the launch.
- Otherwise it moves further out, on a thin straight line, and is never dropped. A name's line is
  black, and a date's has the date's color. The answer's labels always have one.
- A line crosses no label, line, mark or ring. It may cross the track, the answer or land, but an
  island's or a rock's line crosses no other. Where there's no clear way at all, it crosses a mark.
- The launch's date loses its word "Overboard" if that would have to stand far off, but only on a
  page that has the ship.
- A name lies on no island or rock but its own, and a beach's may lie on its island. An island's
  name is wholly on it or wholly at sea, unless it's hemmed in. Other labels keep off the coast if
  they can stay close by.
- An island's or a rock's name keeps well clear of the reefs, wherever there's room.
- In a close-up, a name's middle is inside its hexagon, or else a short line ties it there. It
  touches no mark or hop, though it may lie on the land or the coral that's in its hexagon.

The compass rose:
- It's a round plate of plain paper with a ruled rim, a little under three hexagons wide. It takes
  the place of a hexagon and its six neighbours, whose arrows and sides don't show.
- Its six points, E, SE, SW, W, NW and NE, aim at those neighbours' centres. North has the letter N
  and a small ornament, which isn't a point.
- It's centred on X30, unless it would hide something there. Its seven hexagons have to be plain
  current, where neither the track nor any simulated nut has been. Its rim has to clear the coasts,
  reefs, eyes, the track's rings and the ship, and leave room for the answer's marks anywhere in a
  plume.
- Otherwise it takes the clear place that's nearest to a corner, and the bottom right has a start of
  two hexagons. That may be along a side. A chart with no clear place would have no rose.
- It may hide the few faint dots that spread under its rim.
- Its place doesn't depend on the answer, and is the same on both pages. The close-ups have none.
- No label, nor a label's line, lies on it.

The solution:
- It has the front page's name and number, is marked "SOLUTION", and is dated the day after the
  voyage ended.
- Each fate has its own banner, story and picture. The story has the stop press's sentences on the
  plume and the ending, upright, and the number of paper nuts that met the same fate.
- The answer is drawn on the front page's chart in its own ink. Each night is ringed and dated, and a
  hexagon with several nights has all of their dates. Labels may move to make room.
- Two islands' names keep well apart on a line, wherever there's room.
- The answer ends at a mark: on the reef, at the beach's shore, at the chart's edge, or where time
  ran out. On a narrow beach the mark stands just offshore, clear of the palm or the crab.
- Each day of the voyage, and no later one, has a close-up with its date, wind and log entry. It
  shows each hexagon that the nut was in or tried, with its mark. No hop hides another.
- An entry reads "Feb 21. Current: S14, S15. Wind: cliff. Night: S15." A hop is the hexagon reached,
  "cliff" if it's wasted, or "eye" if it's a hop of current that's sat out. No wind is "Wind: calm."
- A hop that ends the voyage is "L7 sprouted", "H15 eaten", "P27 wrecked" or "lost", and only the
  full stop follows it. If time runs out, the last entry has "Out of time." after its night.
- A close-up numbers the day's hops from 1, as its entry lists them. So a "cliff" and an "eye" have
  numbers too. A wasted hop stops at the shore, and one that ends on a beach points at its mark.
- The totals count the hop that ends a voyage. A "cliff" counts only as wasted, and an "eye" not at
  all.
