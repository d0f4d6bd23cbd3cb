# Paper Globe Gores

Draws the gores of a paper globe as SVG pages: strips that you cut out and glue onto a ball. Each
one is outlined, labeled and filled with its share of your coastlines.

Build it with `stet release -o out/gores`. Then:

    out/gores samples/earth.txt --diameter 100 > globe.svg
    out/gores samples/earth.txt --diameter 12in --gores 18 --paper letter --out pages
    out/gores samples/earth.txt --diameter 8cm --pole -33.9,151.2 --out sydney-on-top

| Option | Meaning |
|-|-|
| `FILE` | The coastlines. Without it, or with `-`, they're read from standard input. |
| `-d`, `--diameter` | The ball's diameter, in millimeters unless it ends in `cm` or `in`. Required. |
| `-n`, `--gores` | How many gores, 12 by default. More of them lie flatter on the ball. |
| `--pole LAT,LON` | The place on your map to put at the top of the globe. `90,0` is the usual one. |
| `--paper` | `a4` (the default), `a3`, `letter` or `tabloid`. |
| `-o`, `--out` | A folder for the pages, as `page-1-of-2.svg` and so on. Without it, one SVG is printed, with the pages one below another. |

It exits with 1 for a mistake in the coastlines, 2 for a wrong option, a gore that's too wide for the
paper or a file that can't be read, and 3 if the pages can't be written.

## Coastlines

    # An island. Repeat the first point to close it.
    10.5 -20
    12, 15.25
    -8 350
    10.5 -20

    19.6 -155.5  # A point by itself is drawn as a dot.

Each line has a latitude and then a longitude, in degrees north and east, with spaces or a comma
between them. A blank line ends a coastline, and `#` starts a comment. A longitude may be negative or
past 360. Points are kept to a thousandth of a degree.

A segment is straight on a plain latitude and longitude grid, and goes the short way around. So 170
to -170 crosses the date line, and a line all the way around needs points in between.

## Making the globe

Print at 100%, and check the 50 mm line at the foot of the page. Cut along the black outlines. Glue
the gores in order from left to right, with the labels upright and the faint parallels lined up. A
gore that's too tall for the paper comes in parts, with part 1 at the north pole. The gores are
sinusoidal, so each parallel is exactly as long as the ball's.

## What's proved

All of this is about whole millidegrees and micrometers, before anything is drawn.

- Every longitude maps to a gore index from zero to one less than the count, and lies between that
  gore's edges. Gores overlap only on their edges.
- The widths add up to the full circle, and each is within a millidegree of an equal share.
- Every point (after the pole is moved, if it is) is handed to a gore, and a gore is handed nothing
  that's outside its edges.
- A segment's pieces run from its start to its end, with nothing skipped or doubled. Each split is on
  the edge between two neighboring gores, at one latitude on both sides, and within half a
  millidegree of the straight line.
- A tall gore's parts run from pole to pole, and coast that crosses a cut meets itself there.
- A pole at latitude 90 gives the same layout and pieces as no pole option, and the pages are drawn
  from those alone.
- The spaces kept for gores on a page are inside its margins and don't overlap.

## What's only tested

Reading coastlines and options; the rotation for a moved pole; that each piece of a segment reaches
its gore once, and each gore is on one page; and the drawing itself, including its true size and that
it fits its space. Tests measure the finished SVG to check that points land in their places and that
coasts meet across seams. Overflow and indexes that aren't proved safe are checked at run time.
