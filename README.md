# Paper Globe Gores

This program draws the pages for a paper globe. You give it a map's coastlines and the diameter of a
ball, and it makes SVG pages that you print, cut out and glue onto that ball. It's meant for teachers,
map hobbyists and model makers.

The pieces that you cut out are called *gores*. A gore is the stretch of the globe between two
meridians. It runs from pole to pole, and is widest at the equator and pointed at both ends, like the
peel of one segment of an orange. Each one is outlined, labeled and filled with its share of the
coast. A gore that's too tall for the paper is cut into *parts*, and a *strip* is one piece of paper,
whether that's a whole gore or a part.

## Running it

From the top of this project, build the program, and then draw the sample Earth for a 100 mm ball:

    stet release -o out/gores
    out/gores samples/earth.txt --diameter 100 --out pages

That saves twelve gores on two A4 pages, `pages/page-1-of-2.svg` and `pages/page-2-of-2.svg`. Open them
in a browser, and follow [Making the globe](#making-the-globe). These commands make a larger globe, one
with Sydney on top, and a colored one with tabs for gluing:

    out/gores samples/earth.txt --diameter 12in --gores 18 --paper letter --out large
    out/gores samples/earth.txt --diameter 8cm --pole -33.9,151.2 --out sydney-on-top
    out/gores samples/earth.txt --diameter 100 --shade --tab 3 > colored.svg

| Option | Meaning |
|-|-|
| `FILE` | This file has the coastlines. Without it, or with `-`, they're read from standard input. |
| `-d`, `--diameter` | This is the ball's diameter, in millimeters unless it ends in `cm` or `in`. It's required. |
| `-n`, `--gores` | This is the number of gores, which is 12 by default. More of them lie flatter on the ball. |
| `--pole LAT,LON` | This place on your map goes at the top of the globe. The usual one is `90,0`. |
| `--shade` | This colors the land and the sea. |
| `--tab LENGTH` | This gives each strip a flap for its neighbor to be glued over. It's written like the diameter, and is from 1 mm to 20 mm. |
| `--paper` | The paper is `a4` (the default), `a3`, `letter` or `tabloid`. |
| `-o`, `--out` | The pages are saved in this folder, one to a file. Without it, one SVG is printed, with the pages one below another. |

The program exits with 1 for a mistake in the coastlines. It exits with 2 for a wrong option, a gore
that's too wide for the paper (counting its tab) or a file that can't be read, and with 3 if the pages
can't be written. A closed pipe, as with `| head`, ends it quietly with 141.

## Writing coastlines

A map is a text file like this one:

    # An island. Repeat the first point to close it.
    10.5 -20
    12, 15.25
    -8 350
    10.5 -20

    19.6 -155.5  # A point by itself is drawn as a dot.

Each line has a latitude and then a longitude, in degrees north and east, with spaces or a comma
between them. A blank line ends a coastline, and `#` starts a comment. A longitude may be negative or
past 360. Points are kept to a thousandth of a degree. Lines may end in LF, CR LF or CR, in any mix, and
any CRs beside an LF count with it as one ending.

A segment is straight on a plain latitude and longitude grid, and goes the short way around. So 170
to -170 crosses the date line, -180 to 180 on one parallel is a dot, and a line all the way around
needs points in between.

**Put a blank line between maps that you join.** Without one, the last coastline of one map runs on
into the first of the next, and the line between them is drawn as coast. samples/earth.txt ends with a
blank line, so `cat samples/earth.txt mine.txt` is safe.

## Land and sea

`--shade` colors all of each strip, beneath its lines and its label: land `#e4dca8` and sea `#e6f3fb`.
Labels and parallels are darker, to show up. What's land is decided on the map as you wrote it, and
`--pole` carries the colors along with the coast.

- A coastline is closed if its last point is its first, give or take whole turns of longitude. A dot
  is closed, and encloses nothing.
- Its inside is what it encloses on the plain latitude and longitude grid. Where it crosses itself,
  stepping over its line still swaps inside and outside.
- One that goes around the globe an odd number of times, like Antarctica, encloses one pole. That's
  the north pole if its highest and lowest latitudes add up to more than 0, and otherwise the south.
- A place inside an odd number of closed coastlines is land, and all else is sea. So lakes, and
  islands in lakes, need no marking, and neither the order nor the direction of coastlines matters.
- An open coastline, such as a river, is drawn but changes no color.

**Where two islands overlap, there's sea.** Join them into one coastline if you want land there. An
island that's given twice, as when two joined maps share it, is sea too.

On a strip with very detailed coast, from about 20,000 points, the land is filled in cells of 0.1 mm,
so that a browser can still open the page. Their edges are hidden under the coast and the outline.

## Messages

Five things may be mistakes, but may be meant. So the program makes the pages as usual, and once
they're all out, it writes a line to standard error for each one that applies, in this order. It still
exits with 0. A run that fails gives only its error.

1. `gores: no coastlines were given, so the globe is blank`

   The input has no points. That makes a blank globe to draw on.

2. `gores: open coastlines aren't shaded: 2, the first on line 4`

   This comes only with `--shade`. It counts the coastlines that aren't closed, and gives the line of
   the first one's first point.

3. `gores: a coastline closes on line 4 and then goes on: is a blank line missing?`

   An open coastline leaves its first point and later comes back to it, give or take whole turns, as
   when two maps are joined with no blank line. The message says where the first such coastline first
   comes back. Only this kind of join is noticed. One that follows a river or a dot isn't, and nor is
   one that leaves the joined coastline closed.

4. `gores: older pages are still in the folder: 2, such as page-1-of-2.svg`

   `--out` removes nothing, so the pages of an earlier globe with another page count stay in the
   folder. The message counts whatever is named `page-`, digits, `-of-`, digits, `.svg` and wasn't
   written by this run, and gives the first such name in byte order. It doesn't come if the folder
   can be written but not listed.

5. `gores: repeated coastlines swap land and sea: 1, the first on line 11`

   This comes only with `--shade`. It counts the closed coastlines of more than one point that repeat
   an earlier one, with the same latitudes and longitudes, once rounded, in the same order. It gives
   the line of the first repeat's first point. A copy that's written any other way, such as backward
   or a whole turn on, isn't noticed, though it swaps land and sea just the same.

## Making the globe

Print at 100%, and check the 50 mm line at the foot of the page. The one long SVG is spaced so that
Chromium puts each page on its own sheet. To print from anything else, or many hundreds of pages, use
`--out`.

Cut along the black outlines. Glue the gores in order from left to right, with the labels upright and
the faint parallels lined up. If a gore is in parts, part 1 is at the north pole. The gores are
sinusoidal, so each parallel is exactly as long as the ball's.

Cutting out takes the captions off, so each strip has a label inside its outline. `7/12` is gore 7 of
12, and `24-2` is part 2 of gore 24. With fewer than 100 gores, a strip that's 10 mm or more across at
its widest has a label with a font size from 2 to 2.5 mm, even if that puts it over a coast. Any other
strip's label may shrink as far as it has to, and may be too small to read.

### With tabs

Without `--tab`, strips only butt against each other. With it, they overlap on bare paper, and the
finished globe has the same size, coast and colors.

- Every strip has a tab along its east edge, the right one as printed. It's LENGTH wide at the
  equator, and narrows with the gore to nothing at the poles.
- Where a gore is in parts, each but the last also has a tab below its cut. It's LENGTH deep, and its
  sides follow the gore's edges.

With `--pole`, these are the new globe's east, equator and poles. Tabs take room, so a globe may need
more pages, and a gore that's already in parts may need more of them.

1. Cut along the dashed line where there's a tab, and along the solid outline everywhere else. Don't
   cut or fold the solid line between a strip and its tab.
2. Glue gore 1 to the ball, but leave its left edge loose, as far in as a tab is wide.
3. Glue each next gore over the tab of the one before, with its left edge on that one's solid line.
   If it's in parts, start with part 1, and glue each next part over the tab above, up to its line.
4. The last gore's tab tucks under gore 1. Then glue gore 1's loose edge down over it.

A tab that's wider than a gore runs on under the gores after it. Then the last few tabs all have to
tuck under the first gores, so it's easier to choose a narrower one.

## What's proved and what's only tested

The proofs start once the coastlines and options are read, and hold for any run that finishes. They
stop at the plan for the pages, which says where each strip goes and which straight pieces of coast it
has. With a moved pole, they're about the coast after it's been moved. These things are proved:

- **Gores.** Every longitude lies between the edges of its gore, and gores share only their edges.
  Their widths add up to the full circle, and each is within 0.001 degrees of an equal share.
- **Parts.** A gore that fits whole stays whole. A taller one's parts run from pole to pole, and are as
  few as fit the paper, counting room for any tab below the tallest. That tab is shorter than the part
  that's glued over it.
- **Coast.** No point is lost, even on an edge, a cut or a pole, and each strip has all of its own coast
  and no other. A segment goes the short way around, with nothing skipped or doubled, and splitting it
  can't crash or loop forever, as long as memory lasts. Its pieces meet at one latitude across a seam,
  and at one longitude across a cut, within 0.0005 degrees of the straight line that was split there.
- **Pages.** Every strip has its own space on exactly one page, in order. The spaces are inside the
  margins and don't overlap, and each has room for its strip at true size, with any tabs.
- **Options.** `--pole` at latitude 90 gives the same plan and land as no `--pole`. `--shade` moves no
  strip and changes no coast, and `--tab` changes no gore's coast or land.
- **Land.** A coastline counts as closed just when its ends match, give or take whole turns, and the
  step that works out the land ignores open ones. A strip's land has a border that never runs past the
  strip's edges or cuts.
- **Messages.** They come only after the step that writes the pages has succeeded. In the map as it's
  written, an open coastline is found to close and go on just when it does, at the first point that
  comes back. The search for repeats finds each one once, in order, and finds nothing else.

The rest is only tested:

- **Input and output.** Tests cover reading coastlines and options, mixed line endings, saving pages,
  finding older pages and open coastlines, and the messages' conditions, words, line numbers and order.
- **A moved pole.** Tests check that places go where they belong, that the short segments follow the
  coast, and that working them out comes to an end.
- **Which places are land.** Generated maps are compared with a plain model, with the pole in place and
  moved, and with coast on seams, cuts and poles. test/shade.py also reads back Chromium's pixels.
- **The paper sizes and all of the drawing.** Tests measure the coast, outlines, colors, labels and tabs
  on the finished SVG, as if it were glued on the ball. They take each character of a label to be as
  wide as a digit of DejaVu Sans.
- **Printing.** test/print.py prints over 70 pages to PDF on each kind of paper, and measures the margins
  and the 50 mm line. Like test/shade.py, it's skipped if Chromium isn't installed. No test runs a
  printer, so still check that line.

Overflow, indexes and ranges that aren't proved safe are checked at run time. The program also checks
that a moved pole gives a real latitude and longitude, and that the land's border closes.

To run the proofs and the tests, use `stet prove --thorough` and `stet test --thorough --scripts`. Each
module's tests are beside it in src/. Those in src/command/ run the whole command, and those in
src/printed/ measure the SVG.
