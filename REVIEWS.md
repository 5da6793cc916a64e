# Reviews

## 2027-01-07, after the compass rose
**Tried.** Both pages of 4,005 editions: 0 to 199, five that README.md names, and 3,800 at random up
to 1,000,000. None failed, and the slowest took five or six seconds.
- A separate pencil solved each from its front page's SVG. It agreed every time with the track, the
  stop press, the log and the totals, and never came to a hexagon under the rose.
- Each had a rose (1,837 on X30), the same on both pages, with no label on it.
- I measured the labels against the marks, their own places and each other, and the same for the
  close-ups' names and numbers. I looked at the worst in Chromium.
- Editions 0 to 99 have the same track, dots, answer, dates, names and columns as before the rose.
- Wrong and repeated options, a folder, a link, a full device, and two runs saving one file at once.
  All behaved.

I found no wrong answer. Both bugs are in the lettering, and both are older than the rose.

### Bugs
**1. A label and the chart's marks are printed through each other.** NOTES.md's rule 10 says that
every mark and line on both pages can be read, so each label should stand clear of the marks.
- `--edition 157736 --solution`: the arrows of Q19 and Q20 run along the middle of "OUT OF TIME",
  and strike it out. test/legible.sh fails on this page ("lost in the ink around it").
- `--edition 834306 --solution`: the crosses of the reef at I17 cover the "TI" of "OUT OF TIME", the
  label rubs out much of that reef's color, and I16's arrow crosses the first "T".
- `--edition 710532 --solution`: the palm at N13 covers much of the last figure of "Apr 3, Apr 4".
- `--edition 816240`: the palm at P23 covers the last letter of "GREAT KERFUFFLE".
- `--edition 441442`: the crab at J13 merges with the first letter of "ISLE OF PENANCE".

test/legible.sh passes the last four. A label reaches the middle of a mark in 18 of the 4,005
solutions and 3 of the front pages. Some are milder, such as solution 99.

**2. The name of the island in the headline is printed by another piece of land.** A reader should
be able to find the place that the story names, and README.md says that the story's names agree with
the map.
- `--edition 915847` says "Heartbreak at Isle of Caprice". That's the island from P29 to S28, which
  has no name on it or beside it. "ISLE OF CAPRICE" is between rows V and W, three hexagons away and
  beyond a reef, just under the rock Little Bombast. The rose has moved it nearer to that rock.
- `--edition 504306` says "Heartbreak at Great Brouhaha". That name stands right beside the rock
  Little Gumption, which so has two names. Its own island, around I5, is two hexagons away and
  beyond "PRESS TIME".

The same happens to islands that aren't in the headline, as with "JETSAM ISLAND" in 120 and "ISLE OF
UMBRAGE" in 6. NOTES.md only promises that a name is nearer to its place than to another "of the same
kind", but a rock and an island are drawn alike.

### For the owner to decide
- **May a rock's name lie on another island?** README.md admits that a name may cross a coast. In 31
  ("Pique Key") and 166543 ("Caprice Rock") it's the coast of a different, large island, so the name
  seems to be that of a cape. The other crossing that README.md names, in 785, is harmless.
- **May the rose hide dots?** It already does, though NOTES.md asks this as an open question. In 74
  of the 4,005 editions, a few of the faintest dots are under the plate: 15 in edition 160, and 18 in
  340396. No answer depends on them.
- **Is a rose along a side acceptable?** In 622 it's on J29, in a bend of the track, and hides
  nothing. 920 has it on P30. None of the other 4,003 had it so far from a corner.

## 2027-01-07, a second look
**Tried,** where the review above didn't look:
- 7,380 solutions at random up to 1,000,000. None failed, and each had a rose. I measured the
  answer's stars, diamond and the lines to its labels, the beaches' names, the rocks, the ship and
  the close-ups' signs, and looked at the worst in Chromium.
- The fork in editions 0 to 7,999: which way the nut and the paper nuts really pass the island.
- The tests' own reader on 400 new front pages and 400 new solutions, without its check on names of
  land, whose gaps README.md gives. It failed only on 60260's rose, which is far from a corner, and
  on 60370 (below). test/legible.sh passed 120 new pages.
- 200 editions against two older versions, from before the landmark was mended and before the
  solution. The track, dots, nights, dates and names are the same.
- Both pages print on one sheet of A4 or Letter. The largest edition number fits the masthead.
- Odd numbers and file names, a pipe, broken links, a closed output and a save that's cut short,
  which left the old file whole. A random edition's number gives the same page again.
- The gaps that README.md names in 1849 and in solutions 12 and 967. None changes an answer.

I found no wrong answer or panic. These bugs are in the lettering too, and all are rare.

### Bugs
**1. On the solution's chart, a night seems to have the wrong date or the ending.** Each violet
label is tied to its ring by a line, and another label can rub that line out. Rule 10 says that every
line can be read, and rule 11 that the drawn answer is the pencil's.
- `--edition 276726 --solution`: the nut lay at M11 on Apr 27 and at M10 on Apr 28. "Apr 28" is
  printed right above M11, over the line to "Apr 27", and a stub of that line joins it to M11's ring.
  So both rings seem to be Apr 28's.
- `--edition 811082 --solution`: "OUT OF TIME" touches L4's ring and cuts it off from its date, Apr
  26. Time ran out at M1, two days later. test/legible.sh passes this page.
- `--edition 991477 --solution`: "SPROUTED" stands between U21's ring and its date, Jul 23. The nut
  sprouted at T19.
- `--edition 919524 --solution` has it the other way about: the line to "May 23, May 24" is drawn
  through "PRESS TIME".

A line and another label's letters cross in 34 of the 7,380 solutions.

**2. The good beach that the story names has its name printed by a crab beach.** A name should be by
its own place, and here the two places mean opposite endings.
- `--edition 538920` says "Hopes are pinned on Kerfuffle Strand", which is O16 and O17. That name
  stands against the crabs of P13, on another island. Their own name, "Nipper Cove", is nearer to the
  palms than "Kerfuffle Strand" is, so the two seem to be swapped. The solution is the same.
- `--edition 679833` says "Hopes are pinned on Remorse Beach", which is S11 and T10. That name is
  as near to the crabs of R7 as to its palms.

Only three of the 7,380 had a beach's name nearer to the other kind. This is like the second bug
above: NOTES.md promises nearness only among places "of the same kind", but both kinds of beach are
lettered alike.

**3. A label rubs out a rock.** In `--edition 510339 --solution`, "OUT OF TIME" lies across Little
Pique (T9) and leaves a scrap of it on each side. Rule 10 says that it can be read, as it can on the
front page. The arrows run through the same words, as in the first bug above, and test/legible.sh
fails on one of those.

### For the owner to decide
- **Has a nut that turns back taken a plume?** In 5775 it spends its first four nights in the plume
  north-west of Great Solace, as far as D9, and then goes back and round the other side. The stop
  press says only "south-east". That's by NOTES.md's rule, as it never drew level with the island's
  middle, but a reader could fairly answer "north-west".
- **Should the forecast's sides be as strict as the stop press's?** 218 says that 42 per cent. "went
  south" of Far Muddle, but only 29 per cent. were ever south of it by NOTES.md's rule for the stop
  press. That's the widest gap in the 8,000.
- **May a close-up's name stand outside its hexagon?** In solution 60370, "G22" on Jul 26 is mostly
  outside, and the tests' reader fails it. In 346056, "M15" on Dec 11 is mostly in M14. About one
  solution in forty has a name whose middle is just over the side. The log still gives the hexagons.
