# Notes

## Open questions about the spec
None.

## Rules that must always hold
1. No coastline goes missing. Every point lands in exactly one gore, or on the edge that two share.
   Even a negative longitude, or one past 360, has a gore, whose index is from zero up to one less
   than the gore count.
2. Coastlines meet across a seam. A segment that crosses a gore's edge is split on that meridian,
   and both pieces end at the same latitude.
3. The gores close around the ball. Their widths add up to the full circle.
4. With the pole in its usual place, the output is the same as with no pole option.
5. Every gore is printed once with its tabs, at true size, inside the page's margins and clear of the
   others.
6. Every strip has one label, inside its outline, and no two strips of a globe have the same one. On
   a globe of fewer than 100 gores, no strip that's 10 mm wide or more has a label under 2 mm.
7. The map alone decides whether a place is land. No diameter, gore count, paper or pole changes
   that, so the colors match across every seam and cut.
8. `--shade` colors all of each strip and nothing outside its outline, beneath every line and label.
   It moves and resizes nothing, and without it nothing is colored.
9. Tabs neither add to the map nor take from it. They're bare paper, and the finished globe has the
   same size, coast and colors with them as without.
10. However line endings are mixed, a file gives the same pages and messages as with each ending
    written as one LF.
11. A blank globe is never made without a word.
12. No message changes a page.

## Other rules

Numbers
- A coordinate is rounded to the nearest millidegree, a tie going away from zero. A longitude is
  refused if its millidegrees don't fit in 64 bits, which is past about 9e15 degrees.
- A diameter or a tab's length is rounded to a micrometer before it's checked against its limits.

Coastlines
- A segment whose ends are exactly half a turn apart runs east if its second longitude, as written,
  is the larger, and west if not.
- Whether a coastline is closed, leaves its first point or comes back to it is judged once its points
  are rounded. At a pole the longitudes have to match too, so `90 0` doesn't close on `90 50`.
- A closed coastline that goes around the globe an even number of times encloses neither pole.
- Each copy of a coastline after the first counts as a repeat, so three copies are two repeats,
  though their inside is land again. One point that's written twice is a closed coastline of two
  points, so its copy counts too.

Strips
- Gore 1 starts at longitude 0, and the gores run east. Their edges fall on whole millidegrees, so
  widths can differ by one, and there are at most 360,000 gores.
- The parts of a tall gore are bands of equal height, to the millidegree.
- Coast that runs along a gore's edge is drawn once, on the gore to the east. Coast that runs along a
  cut is drawn on both parts.
- `--pole` rotates the map the shortest way, with no twist about the new axis, so latitude 90 is the
  usual place whatever longitude comes with it. The captions, the equator and the parallels are
  those of the new globe, and the footer names a pole that has moved.
- The east tab ends level with its part's cuts, and the tab below is only as wide as the gore, so
  there's a notch between the two.
- A label stands upright, on its strip's center line, in a clear spot near the middle. Spots are a
  24th of the strip apart. To get clear of coast it may shrink to 2 mm, or by a fifth if the strip
  has no room for 2 mm. Failing that, it goes over the coast.

Output
- `--out` makes its folder and replaces pages of the same name. A run that's killed leaves no
  half-written page, but may leave a hidden temporary file there.
- Older pages go by name alone, so a folder or a link counts too. Folders below aren't searched.
