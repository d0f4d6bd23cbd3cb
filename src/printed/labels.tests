// Tests that labels are legible, inside their outlines and clear of coast.
import ../gores
import ../layout { Layout, Paper }
import ../lengths { TabLength, mm }
import ../measure {
  Label, coast_points, crossings, height_of, label_of, outline_of, strips_in, width_of,
}
import ../pages { Booklet, printed, printed_strip }
import ../points { Coastline, Latitude, Point }

// Returns a globe whose last gore, which has the longest labels, is `width` micrometers across and
// has coast down its middle between two latitudes. It's narrower if the first wouldn't fit the
// paper.
fn globe_of(
  paper: Paper,
  count: Int,
  width: Int,
  coast: (Latitude, Latitude),
  tab: TabLength? = none,
) -> Booklet {
  longitude = 360_000 - 180_000 / count
  coastline: Coastline = [
    Point { latitude: coast.0, longitude },
    Point { latitude: coast.1, longitude },
  ]
  girth = min(
    (width * 360_000).ceil_div(gores.width(count, count - 1)),
    (189 * mm - (tab else 0)) * 360_000 / gores.width(count, 0),
  )
  Booklet(Layout(paper, count, (girth * 113).ceil_div(355), tab), none, [coastline])
}

fn part_of_last_gore(booklet: Booklet, part: Int) -> Text {
  printed_strip(booklet, booklet.layout.count - 1, part)
}

fn expect_legible_labels(booklet: Booklet) {
  for part in 0..booklet.layout.parts {
    strip = part_of_last_gore(booklet, part)
    expect label_of(strip).font_size <= 2.5
    if width_of(strip) >= 10.0 { expect label_of(strip).font_size >= 2.0 }
  }
}

// README.md promises a legible label within these. A4 has 190 mm between its margins.
type LegibleGoreCount = Int where 1 <= it <= 99
type LegibleWidth = Int where 10 * mm <= it <= 189 * mm

test "with under 100 gores, a strip that's 10 mm wide has a label of 2 to 2.5 mm" (
  paper: Paper,
  count: LegibleGoreCount,
  width: LegibleWidth,
  coast: (Latitude, Latitude),
) {
  expect_legible_labels(globe_of(paper, count, width, coast))
}

test "a strip that's barely 10 mm wide has a label of 2 mm, even if only its ends are clear" {
  // On the wider gores, it's the parts at the poles that are near 10 mm.
  (paper, width) = (each(Paper.a4, Paper.tabloid), each(10_000, 10_500, 11_600, 14_200, 20_000))
  for count in 1..=99 {
    expect_legible_labels(globe_of(paper, count, width, (-50_000, 50_000)))
  }
}

// A label's ink is sized as digits of DejaVu Sans or Verdana, the widest of the usual fonts. It
// runs from 0.76 of the font size above the baseline to 0.1 below it.
fn Label.half_width(self) -> F64 { 0.32 * @font_size * F64(@text.size) }
fn Label.half_height(self) -> F64 { 0.43 * @font_size }
fn Label.middle(self) -> F64 { @baseline - 0.33 * @font_size }

// The ink has to miss the 0.15 mm line too, but on a sliver it need only be inside to the
// micrometer.
fn expect_label_inside(strip: Str) {
  label = label_of(strip)
  expect label.font_size > 0.0 or width_of(strip) == 0.0

  clearance = if width_of(strip) >= 2.0 { 0.075 } else { -0.001 }
  half_width = label.half_width() + clearance
  half_height = max(label.half_height() + clearance, 0.0)

  // A strip bulges outward, so the corners are the first to leave it.
  for y in [label.middle() - half_height, label.middle() + half_height] {
    edges = crossings(outline_of(strip), y)
    expect edges.size >= 2
    expect edges[0] <= -half_width and half_width <= edges[edges.size - 1]
  }
}

test "the labels of a 4 mm globe in two gores are inside their outlines" {
  dot = Point { latitude: 0, longitude: 0 }
  strips = strips_in(printed(Booklet(Layout(:a4, 2, 4 * mm), none, [[dot]])))
  expect strips.map(strip => copy label_of(strip).text) == ["1/2", "2/2"]
  for strip in strips { expect_label_inside(strip) }
}

// A gore may have many thousands of parts, so this tries those at its ends and in its middle.
fn expect_labels_inside(booklet: Booklet) {
  parts = booklet.layout.parts
  for part in [0, min(1, parts - 1), parts / 2, parts - 1] {
    expect_label_inside(part_of_last_gore(booklet, part))
  }
}

// In millimeters, the largest nearly fills A4. The test tries smaller units too.
type WidthThatFitsA4 = Int where 1 <= it <= 189

test "at any size, the whole label is inside its outline" (
  paper: Paper,
  count: gores.Count,
  width: WidthThatFitsA4,
  coast: (Latitude, Latitude),
) {
  for unit in [1, 10, 100, mm] {
    expect_labels_inside(globe_of(paper, count, width * unit, coast))
  }
}

test "a label that coast drives toward a pole stays inside a small outline" {
  count = each(1, 2, 3, 4, 7, 12, 99, 100, 3600)
  for width in [1, 5, 30, 200, 1000, 2000, 3000, 5000, 7000, 10_000, 15_000, 25_000] {
    for reach in [0, 10_000, 25_000, 40_000, 70_000] {
      expect_labels_inside(globe_of(:a4, count, width, (reach, -reach)))
      expect_labels_inside(globe_of(:a4, count, width, (reach, -90_000)))
    }
  }
}

// In eight gores, these are whole on A4, and wide enough for a label to have a choice of spots.
type WholeGoreDiameter = Int where 40 <= it <= 160
type DegreesFromPole = Int where 0 <= it <= 90
type DegreesIntoFirstGore = Int where 0 <= it < 45

test "a label is clear of coast if its strip has a clear stretch to hold it" (
  diameter: WholeGoreDiameter,
  from_poles: (DegreesFromPole, DegreesFromPole),
  east: (DegreesIntoFirstGore, DegreesIntoFirstGore, DegreesIntoFirstGore),
) {
  coastline: Coastline = [
    Point { latitude: (90 - from_poles.0) * 1000, longitude: east.0 * 1000 },
    Point { latitude: 0, longitude: east.1 * 1000 },
    Point { latitude: (from_poles.1 - 90) * 1000, longitude: east.2 * 1000 },
  ]
  booklet = Booklet(Layout(:a4, 8, diameter * mm), none, [coastline])
  strip = printed_strip(booklet, 0, 0)
  (outline, coast) = (outline_of(strip), coast_points(strip))

  // The stretch is 5 mm wide. It's 3.2 mm long for the label, and a 24th of the strip to spare.
  length = 3.2 + height_of(strip) / 24.0
  has_clear_stretch = List
    .filled_by(100, percent => height_of(strip) * F64(percent) / 100.0)
    .any(top => {
      [top, top + length].all(y => crossings(outline, y).any(x => x >= 2.5))
        and not coast.any(((x, y)) => x.abs() <= 2.5 and top <= y <= top + length)
    })

  label = label_of(strip)
  is_over_coast = coast.any(((x, y)) => {
    x.abs() <= label.half_width() + 0.15
      and (y - label.middle()).abs() <= label.half_height() + 0.15
  })

  expect not (has_clear_stretch and is_over_coast)
}

test "the parts that tabs call for have labels that are legible and inside their outlines" (
  paper: Paper,
  count: LegibleGoreCount,
  width: LegibleWidth,
  coast: (Latitude, Latitude),
  tab: TabLength,
) {
  booklet = globe_of(paper, count, width, coast, tab)
  expect_legible_labels(booklet)
  expect_labels_inside(booklet)
}
