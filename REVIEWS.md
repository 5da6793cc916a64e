# Reviews

## 2027-01-07, after the compass rose
**Tried.** Both pages of 4,005 editions: 0 to 199, five that README.md names, and 3,800 at random up
to 1,000,000. None failed, and the slowest took five or six seconds.
- A separate pencil solved each from its front page's SVG. It agreed every time with the track, the
  stop press, the log and the totals, and never came to a hexagon under the rose.
- Each had a rose (1,837 on X30), the same on both pages, with no label on it.
- I measured the labels against the marks, their own places and each other, and the same for the
  close-ups' names and numbers. I looked at the worst in Chromium.
- Editions 0 to 99 have the same track, dots, answer, dates, names and columns as before the rose.
- Wrong and repeated options, a folder, a link, a full device, and two runs saving one file at once.
  All behaved.

I found no wrong answer. Both bugs are in the lettering, and both are older than the rose.

### Bugs
**1. A label and the chart's marks are printed through each other.** NOTES.md's rule 10 says that
every mark and line on both pages can be read, so each label should stand clear of the marks.
- `--edition 157736 --solution`: the arrows of Q19 and Q20 run along the middle of "OUT OF TIME",
  and strike it out. test/legible.sh fails on this page ("lost in the ink around it").
- `--edition 834306 --solution`: the crosses of the reef at I17 cover the "TI" of "OUT OF TIME", the
  label rubs out much of that reef's color, and I16's arrow crosses the first "T".
- `--edition 710532 --solution`: the palm at N13 covers much of the last figure of "Apr 3, Apr 4".
- `--edition 816240`: the palm at P23 covers the last letter of "GREAT KERFUFFLE".
- `--edition 441442`: the crab at J13 merges with the first letter of "ISLE OF PENANCE".

test/legible.sh passes the last four. A label reaches the middle of a mark in 18 of the 4,005
solutions and 3 of the front pages. Some are milder, such as solution 99.

**2. The name of the island in the headline is printed by another piece of land.** A reader should
be able to find the place that the story names, and README.md says that the story's names agree with
the map.
- `--edition 915847` says "Heartbreak at Isle of Caprice". That's the island from P29 to S28, which
  has no name on it or beside it. "ISLE OF CAPRICE" is between rows V and W, three hexagons away and
  beyond a reef, just under the rock Little Bombast. The rose has moved it nearer to that rock.
- `--edition 504306` says "Heartbreak at Great Brouhaha". That name stands right beside the rock
  Little Gumption, which so has two names. Its own island, around I5, is two hexagons away and
  beyond "PRESS TIME".

The same happens to islands that aren't in the headline, as with "JETSAM ISLAND" in 120 and "ISLE OF
UMBRAGE" in 6. NOTES.md only promises that a name is nearer to its place than to another "of the same
kind", but a rock and an island are drawn alike.

### For the owner to decide
- **May a rock's name lie on another island?** README.md admits that a name may cross a coast. In 31
  ("Pique Key") and 166543 ("Caprice Rock") it's the coast of a different, large island, so the name
  seems to be that of a cape. The other crossing that README.md names, in 785, is harmless.
- **May the rose hide dots?** It already does, though NOTES.md asks this as an open question. In 74
  of the 4,005 editions, a few of the faintest dots are under the plate: 15 in edition 160, and 18 in
  340396. No answer depends on them.
- **Is a rose along a side acceptable?** In 622 it's on J29, in a bend of the track, and hides
  nothing. 920 has it on P30. None of the other 4,003 had it so far from a corner.
