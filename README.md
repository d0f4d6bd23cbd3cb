# Paper Globe Gores

Draws the gores of a paper globe as SVG pages: strips that you cut out and glue onto a ball. Each
one is outlined, labeled and filled with its share of your coastlines.

Build it with `stet release -o out/gores`. Then:

    out/gores samples/earth.txt --diameter 100 > globe.svg
    out/gores samples/earth.txt --diameter 12in --gores 18 --paper letter --out pages
    out/gores samples/earth.txt --diameter 8cm --pole -33.9,151.2 --out sydney-on-top
    out/gores samples/earth.txt --diameter 100 --shade > colored.svg
    out/gores samples/earth.txt --diameter 100 --tab 3 > with-tabs.svg

| Option | Meaning |
|-|-|
| `FILE` | The coastlines. Without it, or with `-`, they're read from standard input. |
| `-d`, `--diameter` | The ball's diameter, in millimeters unless it ends in `cm` or `in`. Required. |
| `-n`, `--gores` | How many gores, 12 by default. More of them lie flatter on the ball. |
| `--pole LAT,LON` | The place on your map to put at the top of the globe. `90,0` is the usual one. |
| `--shade` | Color the land and the sea. |
| `--tab LENGTH` | Give each strip a flap for its neighbor to be glued over. It's written like the diameter, from 1 mm to 20 mm. |
| `--paper` | `a4` (the default), `a3`, `letter` or `tabloid`. |
| `-o`, `--out` | A folder for the pages, as `page-1-of-2.svg` and so on. Without it, one SVG is printed, with the pages one below another. |

It exits with 1 for a mistake in the coastlines, 2 for a wrong option, a gore that's too wide for the
paper (counting its tab) or a file that can't be read, and 3 if the pages can't be written. A closed
pipe, as with `| head`, ends it quietly with 141.

`--out` removes nothing, so the pages of an earlier globe with another page count stay in the folder.
If anything there is named `page-`, digits, `-of-`, digits, `.svg` and this run didn't write it, the run
still exits with 0, but writes the count and the first such name in byte order to standard error:

    gores: older pages are still in the folder: 2, such as page-1-of-2.svg

It says nothing if the folder can be written but not listed.

## Coastlines

    # An island. Repeat the first point to close it.
    10.5 -20
    12, 15.25
    -8 350
    10.5 -20

    19.6 -155.5  # A point by itself is drawn as a dot.

Each line has a latitude and then a longitude, in degrees north and east, with spaces or a comma
between them. A blank line ends a coastline, and `#` starts a comment. A longitude may be negative or
past 360. Points are kept to a thousandth of a degree. Lines may end in LF, CR LF or CR, in any mix, and
any CRs beside an LF count with it as one ending.

A segment is straight on a plain latitude and longitude grid, and goes the short way around. So 170
to -170 crosses the date line, and a line all the way around needs points in between.

Input with no points makes a blank globe to draw on, and exits with 0. Once its pages are printed or
saved, it writes `gores: no coastlines were given, so the globe is blank` to standard error.

### Joining maps

**Put a blank line between maps.** Without one, the last coastline of one map runs on into the first
of the next, and the line between them is drawn as coast. samples/earth.txt ends with a blank line, so
`cat samples/earth.txt mine.txt` is safe.

If an open coastline leaves its first point and later comes back to it, give or take whole turns, it's
still drawn as written. But once the pages are out, one line goes to standard error, with or without
`--shade`, and the run exits with 0. It says where the first such coastline first comes back:

    gores: a coastline closes on line 4 and then goes on: is a blank line missing?

Only this kind of join is noticed. One that follows a river or a dot isn't, and nor is one that leaves
the joined coastline closed.

## Land and sea

`--shade` colors all of each strip, beneath its lines and its label: land `#e4dca8` and sea `#e6f3fb`.
Labels and parallels are darker, to show up. What's land is decided on the map as you wrote it, and
`--pole` carries the colors along with the coast.

- A coastline is closed if its last point is its first, give or take whole turns of longitude. A dot
  is closed, and encloses nothing.
- Its inside is what it encloses on the plain latitude and longitude grid. Where it crosses itself,
  stepping over its line still swaps inside and outside.
- One that goes around the globe an odd number of times, like Antarctica, encloses one pole. That's
  the north pole if its highest and lowest latitudes add up to more than 0, and otherwise the south.
- A place inside an odd number of closed coastlines is land, and all else is sea. So lakes, and
  islands in lakes, need no marking, and neither the order nor the direction of coastlines matters.

**Where two islands overlap, there's sea.** Join them into one coastline if you want land there.

An open coastline, such as a river, is drawn but changes no color. In case that's a mistake, once the
pages are out `--shade` writes one line to standard error, and exits with 0. It gives their count, and
the line of the first one's first point:

    gores: open coastlines aren't shaded: 2, the first on line 4

**An island that's given twice is sea too,** as when two joined maps share it. So `--shade` counts the
closed coastlines of more than one point that repeat an earlier one, with the same latitudes and
longitudes, once rounded, in the same order. It gives their count, and the line of the first repeat's
first point, in the same way:

    gores: repeated coastlines swap land and sea: 1, the first on line 11

A copy that's written any other way, such as backward or a whole turn on, isn't noticed, though it
swaps land and sea just the same.

On a strip with very detailed coast, from about 20,000 points, the land is filled in cells of 0.1 mm,
so that a browser can still open the page. Their edges are hidden under the coast and the outline.

## Making the globe

Print at 100%, and check the 50 mm line at the foot of the page. The one long SVG is spaced so that
Chromium puts each page on its own sheet. To print from anything else, or many hundreds of pages, use
`--out`.

Cut along the black outlines. Glue the gores in order from left to right, with the labels upright and
the faint parallels lined up. A gore that's too tall for the paper comes in parts, with part 1 at the
north pole. The gores are sinusoidal, so each parallel is exactly as long as the ball's.

Cutting out takes the captions off, so each strip has a label inside its outline. `7/12` is gore 7 of
12, and `24-2` is part 2 of gore 24. With fewer than 100 gores, a strip that's 10 mm or more across at
its widest has a label with a font size from 2 to 2.5 mm, even if that puts it over a coast. Any other
strip's label may shrink as far as it has to, and may be too small to read.

### With tabs

Without `--tab`, strips only butt against each other. With it, they overlap on bare paper, and the
finished globe has the same size, coast and colors.

- Every strip has a tab along its east edge, the right one as printed. It's LENGTH wide at the
  equator, and narrows with the gore to nothing at the poles.
- Where a gore is in parts, each but the last also has a tab below its cut. It's LENGTH deep, and its
  sides follow the gore's edges.

With `--pole`, these are the new globe's east, equator and poles. Tabs take room, so a globe may need
more pages, and a gore that's already in parts may need more of them.

1. Cut along the dashed line where there's a tab, and along the solid outline everywhere else. Don't
   cut or fold the solid line between a strip and its tab.
2. Glue gore 1 to the ball, but leave its left edge loose, as far in as a tab is wide.
3. Glue each next gore over the tab of the one before, with its left edge on that one's solid line.
   If it's in parts, start with part 1, and glue each next part over the tab above, up to its line.
4. The last gore's tab tucks under gore 1. Then glue gore 1's loose edge down over it.

A tab that's wider than a gore runs on under the gores after it. Then the last few tabs all have to
tuck under the first gores, so it's easier to choose a narrower one.

## What's proved

The proofs start once the coastlines and options are read. They stop at the plan for the pages: where
each strip goes, and which straight pieces of coast it has. Drawing that plan is only tested. A strip
is a whole gore, or one part of a tall one.

These hold for any run that finishes, with or without `--shade` and `--tab`. With a moved pole, they're
about the coast after it's been moved. That it moves to the right place is only tested.

Gores
- Every longitude belongs to a gore, and lies between that gore's edges. Gores share only their edges.
- The gores' widths add up to the full circle. Each is within a thousandth of a degree of an equal share.
- A tall gore's parts run from pole to pole, and are as few as fit the paper. With tabs, that counts
  room for a tab below the tallest part. A gore that fits whole stays whole.

Coast
- No point is lost, even on a gore's edge, a cut or a pole.
- A segment goes the short way around, with nothing skipped or doubled. Splitting it among the gores
  can't crash or loop forever, as long as memory lasts.
- Each strip has all of its own coast and no other, so none runs past its edges or its cuts.
- Coast that crosses from one gore to the next meets at the same latitude on both. Coast that crosses
  a cut meets at the same longitude. Either point is within 0.0005 degrees of the straight line that
  was split there.

Pages
- Every strip has its own space on exactly one page, in order. The spaces are inside the margins and
  don't overlap, and each has room for its strip at true size, with any tabs.
- A tab below a cut is shorter than the part that's glued over it.

Options
- `--pole` at latitude 90 gives the same plan, and the same land, as no `--pole`.
- `--shade` moves no strip and changes no coast.
- `--tab` changes no gore's coast or land.

Land
- A coastline counts as closed just when its ends have the same latitude and longitude, give or take
  whole turns. The step that works out the land ignores open ones.
- The border of a strip's land never runs past the strip's edges or its cuts.
- Which places end up colored as land is only tested.

Messages, which are about the map as it's written
- The search for a coastline that closes and goes on finds one just when it's open, leaves its first
  point and comes back to it. It gives the first point that comes back.
- The search for repeats finds each closed coastline of more than one point that's the same as an
  earlier one, once and in order, and finds nothing else.
- A run writes its messages only after the step that writes the pages has succeeded.
- Turning what's found into a message, with its line number, is only tested.

## What's only tested

- Reading coastlines and options, saving every page with `--out`, finding older pages, and the words
  and order of the messages. Messages are compared with a plain model, on generated maps and folders.
- That mixed line endings give the same pages and messages as LFs. The reader is also tried on every
  text of up to six CRs, LFs, spaces, comments and points.
- That the rotation for a moved pole puts places where they belong, that its short segments follow the
  coast, and that working them out comes to an end.
- Which places are land, that a moved pole carries them along, and that colors match across seams
  and cuts.
- The paper sizes, and all of the drawing: that the pages follow the plan, the labels, the shape of the
  tabs, and that tabs are bare.

Tests measure the finished SVG as if it were glued on the ball, with the pole in place and moved, and
with gores whole and in parts. They check that points and whole segments land in their places with no
stray coast, and that coasts meet across seams and cuts. They also check that each outline is at true
size and clear of the others, and the 50 mm line and the `@page` size on each kind of paper. Labels
are checked for their wording, their size, and that they're inside the outline and clear of coast,
taking each character to be as wide as a digit of DejaVu Sans.
Where Chromium is installed, test/print.py prints over 70 pages to PDF on each kind of paper, and
measures every sheet's margins and 50 mm line. No test runs a printer, so still check that line.

Shaded pages of generated maps are compared with a plain model of the rules for land, with coast on
seams, cuts and poles. Tests also check that the colors meet under the coast, stay inside the outline
and move nothing. test/shade.py opens a shaded million points in Chromium, and reads back the pixels.

Tabs are measured on the SVG against the ball's own geometry, on globes from tiny to huge. Tests check
that they're inside the margins and clear of captions and other strips, that they add only dashed
lines, and that a globe that needs another part for them keeps its size, coast and colors.
test/print.py measures their margins on paper too.

Overflow, indexes and ranges that aren't proved safe are checked at run time, and so is that the
rotation gives a real latitude and longitude, and that the land's border closes.
