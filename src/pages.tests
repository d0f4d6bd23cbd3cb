// These tests read the finished SVG back, as someone with a ruler would, and turn what's drawn into
// places on the ball. They share no geometry with the program.
import math { pi }
import ./atlas { Corner, Sketch, coastlines_of, is_land, is_on_coast, scattered_places }
import ./gores { FewGores }
import ./layout { Paper }
import ./lengths { TabLength }
import ./measure {
  Ball, Label, Mark, between, coast_points, corners, crossings, distance, drawing_of, extent_of,
  height_of, is_along, is_near, label_of, land_color, land_rings_in, mark_of, offset_of, outline_of,
  pages_in, places_along, position_of, sea_color, strips_in, strokes_in, tabs_of, tipped, to_number,
  width_of,
}
import ./points { Latitude }

fn printed(booklet: Booklet) -> Text { printed_pages(booklet, 0, booklet.layout.page_count()) }

fn printed_pages(booklet: Booklet, first: Int, end: Int) -> Text {
  var svg = List<u8>()
  booklet.write_svg(first, end, bytes => svg.extend(bytes))
  svg.into_text() else panic("the SVG isn't UTF-8")
}

// Returns the strokes of all the coast, where they land once the strips are glued on in the printed
// order.
fn glued_strokes(booklet: Booklet) -> List<List<Mark>> {
  layout = booklet.layout
  mm_per_degree = pi * F64(layout.diameter) / 1000.0 / 360.0

  var glued = List<List<Mark>>()
  for position, strip in strips_in(printed(booklet)) {
    top = 90.0 - 180.0 * F64(position % layout.parts) / F64(layout.parts)
    center = 360.0 * (F64(position / layout.parts) + 0.5) / F64(layout.count)
    for stroke in strokes_in(strip) {
      glued.push(stroke.map(((x, y)) => {
        latitude = top - y / mm_per_degree
        shrinkage = max(latitude.to_radians().cos(), 1e-9)
        Mark { latitude, longitude: center + x / mm_per_degree / shrinkage }
      }))
    }
  }

  glued
}

// Whether two places are within 0.003 degrees, which allows for rounding the edges of gores and
// parts to a millidegree, and the drawing to a micrometer.
fn is_at(mark: Mark, latitude: F64, longitude: F64) -> Bool {
  turns = (mark.longitude - longitude) / 360.0
  sideways = (turns - turns.round()) * 360.0 * latitude.to_radians().cos()
  (mark.latitude - latitude).abs() <= 0.003 and sideways.abs() <= 0.003
}

// A diameter is in millimeters. On A4, these make gores that are whole, or in two or three parts.
type WholeOrCutDiameter = Int where 100 <= it <= 450

// Eight are the fewest that fit A4 at 450 mm. Of the rest, 11, 13 and 14 have unequal widths.
type GoresThatFitA4 = Int where 8 <= it <= 14

// Each point is looked for in all that's drawn, so a long coast would be slow.
type ShortCoast = List<Point> where it.size <= 5

test "every point is drawn at its place on the ball" (
  count: GoresThatFitA4,
  diameter: WholeOrCutDiameter,
  coastline: ShortCoast,
) {
  layout = Layout(:a4, count, diameter * mm)
  marks = glued_strokes(Booklet(layout, none, [coastline])).flat_map(stroke => stroke)

  for point in coastline {
    (latitude, longitude) = (F64(point.latitude) / 1000.0, F64(point.longitude % 360_000) / 1000.0)
    expect marks.any(mark => is_at(mark, latitude, longitude))
  }
}

test "with a moved pole, every point is drawn where the tipped ball has it" (
  count: GoresThatFitA4,
  diameter: WholeOrCutDiameter,
  pole: Point,
  coastline: ShortCoast,
) {
  layout = Layout(:a4, count, diameter * mm)
  marks = glued_strokes(Booklet(layout, pole, [coastline])).flat_map(stroke => stroke)
  for point in coastline {
    place = tipped(pole, mark_of(point))
    expect marks.any(mark => distance(mark, place) <= 0.003)
  }
}

fn expect_drawn_whole(layout: Layout, pole: Point?, start: Point, end: Point) {
  segment = places_along(start, end).map(place => position_of(tipped(pole, place)))
  strokes =
    glued_strokes(Booklet(layout, pole, [[start, end]])).map(stroke => stroke.map(position_of))
  for position in segment { expect strokes.any(stroke => is_along(stroke, position)) }
  for stroke in strokes {
    for position in stroke { expect is_along(segment, position) }
  }
}

test "all of a segment is drawn, and nothing else" (
  count: GoresThatFitA4,
  diameter: WholeOrCutDiameter,
  pole: Point?,
  start: Point,
  end: Point,
) {
  expect_drawn_whole(Layout(:a4, count, diameter * mm), pole, start, end)
}

// A gore this wide can hold a whole segment, and a single gore is its own neighbor.
type WideGores = Int where 1 <= it <= 7

test "a segment is drawn whole on a globe of very few gores" (
  count: WideGores,
  pole: Point?,
  start: Point,
  end: Point,
) {
  expect_drawn_whole(Layout(:a4, count, count * 60 * mm), pole, start, end)
}

test "a segment over or beside a moved pole is drawn whole" {
  pole = Point { latitude: each(-33_900, 0, 66_500), longitude: 151_200 }
  meridian = pole.longitude + each(0, 1, -40, 3000)
  (start, end) = (
    Point { latitude: -80_000, longitude: meridian },
    Point { latitude: 85_000, longitude: meridian },
  )
  expect_drawn_whole(Layout(:a4, 11, 400 * mm), pole, start, end)
}

test "a coast around the world meets itself across every seam" (
  count: GoresThatFitA4,
  latitudes: (Latitude, Latitude, Latitude),
) {
  start = Point { latitude: latitudes.0, longitude: 0 }
  second = Point { latitude: latitudes.1, longitude: 123_456 }
  third = Point { latitude: latitudes.2, longitude: -100_001 }
  svg = printed(Booklet(Layout(:a4, count, 150 * mm), none, [[start, second, third, start]]))

  coasts = strips_in(svg).map(strip => corners(between(strip, `class="coast" d="`, `"`)))
  expect coasts.size == count
  for gore, coast in coasts {
    (east_x, east_y) = coast[coast.size - 1]
    (west_x, west_y) = coasts[(gore + 1) % count][0]
    expect east_y == west_y

    // Both ends are on the outline, which is as wide as the gore's share of that parallel.
    half_width = pi * 150.0 * (east_y / 75.0).sin() / F64(count) / 2.0
    expect (east_x - half_width).abs() <= 0.002 and (west_x + half_width).abs() <= 0.002
  }
}

// Returns the strokes of a gore whose parts have been laid end to end, with y from the north pole.
fn joined_strokes(parts: [Str]) -> List<List<(F64, F64)>> {
  var joined = List<List<(F64, F64)>>(), top = 0.0
  for part in parts {
    for stroke in strokes_in(part) { joined.push(stroke.map(((x, y)) => (x, top + y))) }
    top += height_of(part)
  }

  joined
}

// These take from 2 to 5 parts on A4, where twelve gores are the fewest that fit at 700 mm.
type CutDiameter = Int where 170 <= it <= 700
type GoresToCut = Int where 12 <= it <= 17

fn expect_seams_to_meet(count: Int, diameter: Int, latitudes: (Latitude, Latitude, Latitude)) {
  heights = [latitudes.0, latitudes.1, latitudes.2, latitudes.0]
  ring = List.filled_by(4, at => Point { latitude: heights[at], longitude: 120_000 * at })
  layout = Layout(:a4, count, diameter * mm)
  strips = strips_in(printed(Booklet(layout, none, [ring])))
  expect layout.parts > 1 and strips.size == count * layout.parts

  coasts = strips.chunks(layout.parts).map(parts => joined_strokes(parts))
  mm_per_degree = pi * F64(diameter) / 360.0
  for gore in 0..count {
    // This is where the ring crosses the gore's west edge.
    (leg, along) = (3 * gore / count, F64(3 * gore % count) / F64(count))
    latitude = (F64(heights[leg]) + F64(heights[leg + 1] - heights[leg]) * along) / 1000.0
    y = (90.0 - latitude) * mm_per_degree
    x = 180.0 / F64(count) * latitude.to_radians().cos() * mm_per_degree
    slack = 0.003 * mm_per_degree

    arriving = coasts[(gore + count - 1) % count]
      .map(stroke => stroke[stroke.size - 1])
      .filter(tip => (tip.0 - x).abs() <= slack and (tip.1 - y).abs() <= slack)
    leaving = coasts[gore].map(stroke => stroke[0]).filter(tip => (tip.0 + x).abs() <= slack)

    // The two tips are at the very same height, but for the error in adding up floats.
    expect arriving.any(west => leaving.any(east => (west.1 - east.1).abs() < 1e-9))
  }
}

test "a coast meets itself across every seam of gores that are in parts" (
  count: GoresToCut,
  diameter: CutDiameter,
  latitudes: (Latitude, Latitude, Latitude),
) {
  expect_seams_to_meet(count, diameter, latitudes)
}

test "a coast meets itself where a seam crosses a cut" {
  // The cuts are on the equator at 300 mm, and at 30° north and south at 400 mm.
  latitudes = each((0, 0, 0), (30_000, -30_000, 30_000), (60_000, -60_000, 1), (90_000, 0, -90_000))
  expect_seams_to_meet(12, each(300, 400), latitudes)
}

test "an island has no loose end once it's glued on, wherever the pole is" (
  count: GoresToCut,
  diameter: CutDiameter,
  pole: Point?,
  capes: (Point, Point, Point),
) {
  island: Coastline = [capes.0, capes.1, capes.2, capes.0]
  strokes = glued_strokes(Booklet(Layout(:a4, count, diameter * mm), pole, [island]))
  expect strokes.size > 0
  for at, stroke in strokes {
    (first, last) = (stroke[0], stroke[stroke.size - 1])
    if distance(first, last) <= 0.003 { continue }

    // Coast along a cut is drawn twice, so a tip may meet the middle of another stroke.
    for tip in [first, last] {
      expect (strokes[..at] + strokes[at + 1..]).any(
        other => other.any(mark => distance(mark, tip) <= 0.003)
      )
    }
  }
}

test "the outlines are inside the margins, and add up to the ball's girth" (
  paper: Paper,
  count: GoresThatFitA4,
  diameter: WholeOrCutDiameter,
) {
  layout = Layout(paper, count, diameter * mm)
  var total_height = 0.0
  for strip in strips_in(printed(Booklet(layout, none, []))) {
    (left, top) = corners(between(strip, "translate(", ")").replace(" ", ","))[0]
    for (x, y) in outline_of(strip) {
      expect 10.0 <= left + x + 0.001 and left + x - 0.001 <= F64(paper.width) / 1000.0 - 10.0
      expect 10.0 <= top + y <= F64(paper.height) / 1000.0 - 10.0
    }

    total_height += height_of(strip)
  }

  // Each gore runs from pole to pole, which is half the way around.
  expect (2.0 * total_height / F64(count) - pi * F64(diameter)).abs() <= 0.003
}

// The standard sizes, in millimeters.
table sheet_size(paper: Paper) -> (F64, F64) {
  :a4      => (210.0, 297.0)
  :a3      => (297.0, 420.0)
  :letter  => (215.9, 279.4)
  :tabloid => (279.4, 431.8)
}

// How far down a long picture a browser goes for each sheet, in its pixels of 1/96 inch. These were
// measured in Chromium, and test/print.py checks the outcome there.
table pixels_per_sheet(paper: Paper) -> F64 {
  :a4      => 1123.0
  :a3      => 1588.0
  :letter  => 1056.0
  :tabloid => 1632.0
}

// Where a browser starts a sheet, in millimeters, rounded down to three decimals.
fn sheet_top(paper: Paper, sheet: Int) -> F64 {
  (F64(sheet) * pixels_per_sheet(paper) * 25_400.0 / 96.0).floor() / 1000.0
}

test "a unit is a millimeter, and each page prints on one sheet with no scaling" {
  paper = each(Paper.all)
  (width, height) = sheet_size(paper)
  booklet = Booklet(Layout(paper, 12, 300 * mm), none, [])
  page_count = booklet.layout.page_count()
  expect page_count >= 3

  // The whole booklet is what's printed, and a single page is what --out saves.
  (first, end) = each((0, page_count), (0, 1), (page_count - 1, page_count))
  svg = printed_pages(booklet, first, end)
  total = (sheet_top(paper, end - first - 1) + height).round_to(3)
  expect svg.starts_with(
    `<svg xmlns="http://www.w3.org/2000/svg" `
      + "width=\"{width}mm\" height=\"{total}mm\" viewBox=\"0 0 {width} {total}\" "
      + `preserveAspectRatio="none" `
  )
  expect svg.count("<style>") == 1
  expect between(svg, "<style>", "</style>") == "@page \{ size: {width}mm {height}mm; margin: 0 }"
  for transform in svg.split_text(`transform="`).list()[1..] {
    expect transform.starts_with("translate(") and transform.cut('"').0.count("(") == 1
  }

  pages = pages_in(svg)
  expect pages.size == end - first
  for at, page in pages {
    expect offset_of(page) == (0.0, sheet_top(paper, at))
    expect page.contains(">Page {first + at + 1} of {page_count} ")
  }
}

test "every page has a line that's 50 mm long, inside the margins and below the gores" (
  paper: Paper,
  count: GoresThatFitA4,
  diameter: WholeOrCutDiameter,
) {
  (width, height) = sheet_size(paper)
  for page in pages_in(printed(Booklet(Layout(paper, count, diameter * mm), none, []))) {
    footer = page.cut_text("<g transform").1 else panic("a page has no footer")
    expect footer.contains(">This line is 50 mm at true size<")

    // The line has a tick at each end.
    path = between(footer, `<path d="M`, "/>")
    left = to_number(path.cut(',').0)
    expect path == "{left},-1.5v1.5h50v-1.5\" fill=\"none\" stroke=\"black\" stroke-width=\"0.15\""

    (x, y) = offset_of("transform{footer}")
    expect 10.0 <= x + left and x + left + 50.0 <= width - 9.999 and y <= height - 10.0
    for strip in strips_in(page) { expect offset_of(strip).1 + height_of(strip) + 9.0 < y - 3.0 }
  }
}

// These take up to hundreds of pages, so that an error in the pages' spacing would add up. At
// 1300 mm, 22 gores are the fewest that fit A4.
type GoresForManyPages = Int where 22 <= it <= 40
type DiameterForManyPages = Int where 100 <= it <= 1300

test "however many pages a browser prints, each gore is inside the margins of its own sheet" (
  paper: Paper,
  count: GoresForManyPages,
  diameter: DiameterForManyPages,
) {
  pages = pages_in(printed(Booklet(Layout(paper, count, diameter * mm), none, [])))
  for at, page in pages {
    below_edge = offset_of(page).1 - sheet_top(paper, at)
    for strip in strips_in(page) {
      extent = extent_of(strip)
      expect 9.999 <= below_edge + extent.top
      expect below_edge + extent.bottom <= sheet_size(paper).1 - 10.0
    }
  }
}

// The strips of a page are inside its margins and above its footer, and are over 2 mm apart.
fn expect_room_for_strips(paper: Paper, page: Str) {
  (width, height) = sheet_size(paper)
  extents = strips_in(page).map(strip => extent_of(strip))
  for at, a in extents {
    // The footer takes the last 8 mm above the margin.
    expect 9.999 <= a.left and a.right <= width - 9.999
    expect 10.0 <= a.top and a.bottom <= height - 18.0
    for b in extents[..at] { expect a.left > b.right + 2.0 or a.top > b.bottom + 2.0 }
  }
}

// These go from a single page with rows of strips that are narrower than their captions, to many
// pages with one strip each. At 450 mm, eight gores are the fewest that fit A4.
type GoresToPack = Int where 8 <= it <= 30
type DiameterToPack = Int where 5 <= it <= 450

test "each part of each gore is printed once, under its own name and clear of the others" (
  paper: Paper,
  count: GoresToPack,
  diameter: DiameterToPack,
) {
  layout = Layout(paper, count, diameter * mm)
  var labels = List<Text>(), expected = List<Text>()
  for page in pages_in(printed(Booklet(layout, none, []))) {
    expect_room_for_strips(paper, page)
    for strip in strips_in(page) { labels.push(copy label_of(strip).text) }
  }

  for gore in 1..=count {
    for part in 1..=layout.parts {
      expected.push(if layout.parts == 1 { "{gore}/{count}" } else { "{gore}-{part}" })
    }
  }

  expect labels == expected
}

// Returns a globe whose last gore, which has the longest labels, is `width` micrometers across and
// has coast down its middle between two latitudes. It's narrower if the first wouldn't fit the
// paper.
fn globe_of(
  paper: Paper,
  count: Int,
  width: Int,
  coast: (Latitude, Latitude),
  tab: TabLength? = none,
) -> Booklet {
  longitude = 360_000 - 180_000 / count
  coastline: Coastline = [
    Point { latitude: coast.0, longitude },
    Point { latitude: coast.1, longitude },
  ]
  girth = min(
    (width * 360_000).ceil_div(gores.width(count, count - 1)),
    (189 * mm - (tab else 0)) * 360_000 / gores.width(count, 0),
  )
  Booklet(Layout(paper, count, (girth * 113).ceil_div(355), tab), none, [coastline])
}

fn part_of_last_gore(booklet: Booklet, part: Int) -> Text {
  booklet.draw_cell(Cell { gore: booklet.layout.count - 1, part, left: 0, top: 0 }).text()
}

fn expect_legible_labels(booklet: Booklet) {
  for part in 0..booklet.layout.parts {
    strip = part_of_last_gore(booklet, part)
    expect label_of(strip).font_size <= 2.5
    if width_of(strip) >= 10.0 { expect label_of(strip).font_size >= 2.0 }
  }
}

// README.md promises a legible label within these. A4 has 190 mm between its margins.
type LegibleGoreCount = Int where 1 <= it <= 99
type LegibleWidth = Int where 10 * mm <= it <= 189 * mm

test "with under 100 gores, a strip that's 10 mm wide has a label of 2 to 2.5 mm" (
  paper: Paper,
  count: LegibleGoreCount,
  width: LegibleWidth,
  coast: (Latitude, Latitude),
) {
  expect_legible_labels(globe_of(paper, count, width, coast))
}

test "a strip that's barely 10 mm wide has a label of 2 mm, even if only its ends are clear" {
  // On the wider gores, it's the parts at the poles that are near 10 mm.
  (paper, width) = (each(Paper.a4, Paper.tabloid), each(10_000, 10_500, 11_600, 14_200, 20_000))
  for count in 1..=99 {
    expect_legible_labels(globe_of(paper, count, width, (-50_000, 50_000)))
  }
}

// A label's ink is sized as digits of DejaVu Sans or Verdana, the widest of the usual fonts. It
// runs from 0.76 of the font size above the baseline to 0.1 below it.
fn Label.half_width(self) -> F64 { 0.32 * @font_size * F64(@text.size) }
fn Label.half_height(self) -> F64 { 0.43 * @font_size }
fn Label.middle(self) -> F64 { @baseline - 0.33 * @font_size }

// The ink has to miss the 0.15 mm line too, but on a sliver it need only be inside to the
// micrometer.
fn expect_label_inside(strip: Str) {
  label = label_of(strip)
  expect label.font_size > 0.0 or width_of(strip) == 0.0

  clearance = if width_of(strip) >= 2.0 { 0.075 } else { -0.001 }
  half_width = label.half_width() + clearance
  half_height = max(label.half_height() + clearance, 0.0)

  // A strip bulges outward, so the corners are the first to leave it.
  for y in [label.middle() - half_height, label.middle() + half_height] {
    edges = crossings(outline_of(strip), y)
    expect edges.size >= 2
    expect edges[0] <= -half_width and half_width <= edges[edges.size - 1]
  }
}

test "the labels of a 4 mm globe in two gores are inside their outlines" {
  dot = Point { latitude: 0, longitude: 0 }
  strips = strips_in(printed(Booklet(Layout(:a4, 2, 4 * mm), none, [[dot]])))
  expect strips.map(strip => copy label_of(strip).text) == ["1/2", "2/2"]
  for strip in strips { expect_label_inside(strip) }
}

// A gore may have many thousands of parts, so this tries those at its ends and in its middle.
fn expect_labels_inside(booklet: Booklet) {
  parts = booklet.layout.parts
  for part in [0, min(1, parts - 1), parts / 2, parts - 1] {
    expect_label_inside(part_of_last_gore(booklet, part))
  }
}

// In millimeters, the largest nearly fills A4. The test tries smaller units too.
type WidthThatFitsA4 = Int where 1 <= it <= 189

test "at any size, the whole label is inside its outline" (
  paper: Paper,
  count: gores.Count,
  width: WidthThatFitsA4,
  coast: (Latitude, Latitude),
) {
  for unit in [1, 10, 100, mm] {
    expect_labels_inside(globe_of(paper, count, width * unit, coast))
  }
}

test "a label that coast drives toward a pole stays inside a small outline" {
  count = each(1, 2, 3, 4, 7, 12, 99, 100, 3600)
  for width in [1, 5, 30, 200, 1000, 2000, 3000, 5000, 7000, 10_000, 15_000, 25_000] {
    for reach in [0, 10_000, 25_000, 40_000, 70_000] {
      expect_labels_inside(globe_of(:a4, count, width, (reach, -reach)))
      expect_labels_inside(globe_of(:a4, count, width, (reach, -90_000)))
    }
  }
}

// In eight gores, these are whole on A4, and wide enough for a label to have a choice of spots.
type WholeGoreDiameter = Int where 40 <= it <= 160
type DegreesFromPole = Int where 0 <= it <= 90
type DegreesIntoFirstGore = Int where 0 <= it < 45

test "a label is clear of coast if its strip has a clear stretch to hold it" (
  diameter: WholeGoreDiameter,
  from_poles: (DegreesFromPole, DegreesFromPole),
  east: (DegreesIntoFirstGore, DegreesIntoFirstGore, DegreesIntoFirstGore),
) {
  coastline: Coastline = [
    Point { latitude: (90 - from_poles.0) * 1000, longitude: east.0 * 1000 },
    Point { latitude: 0, longitude: east.1 * 1000 },
    Point { latitude: (from_poles.1 - 90) * 1000, longitude: east.2 * 1000 },
  ]
  booklet = Booklet(Layout(:a4, 8, diameter * mm), none, [coastline])
  strip = booklet.draw_cell(Cell { gore: 0, part: 0, left: 0, top: 0 }).text()
  (outline, coast) = (outline_of(strip), coast_points(strip))

  // The stretch is 5 mm wide. It's 3.2 mm long for the label, and a 24th of the strip to spare.
  length = 3.2 + height_of(strip) / 24.0
  has_clear_stretch = List
    .filled_by(100, percent => height_of(strip) * F64(percent) / 100.0)
    .any(top => {
      [top, top + length].all(y => crossings(outline, y).any(x => x >= 2.5))
        and not coast.any(((x, y)) => x.abs() <= 2.5 and top <= y <= top + length)
    })

  label = label_of(strip)
  is_over_coast = coast.any(((x, y)) => {
    x.abs() <= label.half_width() + 0.15
      and (y - label.middle()).abs() <= label.half_height() + 0.15
  })

  expect not (has_clear_stretch and is_over_coast)
}

test "the outlines and the parallels are as wide as their share of the ball" (
  count: GoresThatFitA4,
  diameter: WholeOrCutDiameter,
) {
  layout = Layout(:a4, count, diameter * mm)
  mm_per_degree = pi * F64(diameter) / 360.0
  for parts in strips_in(printed(Booklet(layout, none, []))).chunks(layout.parts) {
    var top = 0.0, parallels = List<Int>()
    for part in parts {
      var on_edge = outline_of(part)
      for line in part.lines().filter(each_line => each_line.contains(`class="parallel"`)) {
        [west, east] = corners(between(line, ` d="`, `"`)) else panic("a parallel has two ends")
        expect west == (-east.0, east.1)
        on_edge.push(east)
        parallels.push(((top + east.1) / mm_per_degree * 100.0).round().to_int_clamped(0, 18_000))
      }

      for (x, y) in on_edge {
        half_width = 180.0 / F64(count) * ((top + y) / mm_per_degree).to_radians().sin()
        expect (x.abs() / mm_per_degree - half_width).abs() <= 0.002
      }

      top += height_of(part)
    }

    // They're every 15 degrees from the north pole, but for where the gore is cut.
    every_15 = List.filled_by(11, at => 1500 * (at + 1))
    expect parallels.sorted() == every_15.filter(down => down * layout.parts % 18_000 != 0)
  }
}

// At 50 mm of diameter for each gore, they still fit A4 with the widest tab.
type DiameterPerGore = Int where 20 <= it <= 50

// A globe of any shape that's quick to draw. Its gores are in one to five parts.
data Globe { paper: Paper, count: FewGores, size: DiameterPerGore, pole: Corner?, sketch: Sketch }

fn Globe.diameter(self) -> Int { @count * @size }
fn Globe.top(self) -> Point? { @pole.map(corner => corner.point()) }

fn Globe.svg(self, is_shaded: Bool, tab: TabLength? = none) -> Text {
  layout = Layout(@paper, @count, @diameter() * mm, tab)
  printed(Booklet(layout, @top(), coastlines_of(@sketch), is_shaded))
}

fn expect_colors(ball: Ball, pole: Point?, coastlines: [Coastline]) {
  for place in scattered_places(60) {
    expected = if is_land(coastlines, place) { land_color } else { sea_color }
    moved = tipped(pole, place)
    expect ball.color_of(moved) == expected
      or is_on_coast(coastlines, place)
      or ball.is_just_outside(moved)
  }
}

test "the map alone decides the color of a place on the ball" (globe: Globe) {
  strips = strips_in(globe.svg(true)).map(strip => copy strip)
  ball = Ball { strips, count: globe.count, diameter: globe.diameter() }
  expect_colors(ball, globe.top(), coastlines_of(globe.sketch))
}

fn is_fill(line: Str) -> Bool {
  line.contains(`class="sea"`) or line.contains(`class="land"`)
}

test "shading goes under the same drawing, and only darkens its labels and parallels" (
  globe: Globe,
) {
  (plain, shaded) = (globe.svg(false), globe.svg(true))
  expect not plain.contains(land_color) and not plain.contains(sea_color)

  darkened = plain.replace(`fill="#7b8f9c"`, `fill="#17405c"`).replace("#b5cbd9", "#7b8f9c")
  expect shaded.lines().filter(line => not is_fill(line)) == darkened.lines()

  // A strip's first two lines open its groups.
  for strip in strips_in(shaded) {
    lines = strip.lines()
    expect lines[2].contains(`class="sea"`)
    expect lines[2..2 + lines.count(line => is_fill(line))].all(line => is_fill(line))
  }
}

test "the sea fills the outline, and the land ends only under the coast or the outline" (
  globe: Globe,
) {
  for strip in strips_in(globe.svg(true)) {
    expect between(strip, `class="sea" d="`, `"`) == between(strip, `class="outline" d="`, `"`)

    // The outline's steps sag by up to 4 micrometers, and both are rounded to one.
    outline = outline_of(strip)
    drawn = strokes_in(strip) + [outline + [outline[0]]]
    for ring in land_rings_in(strip) {
      for at, (x1, y1) in ring {
        (x2, y2) = ring[(at + 1) % ring.size]
        expect is_near(drawn, (x1 + x2) / 2.0, (y1 + y2) / 2.0, 0.006)
      }
    }
  }
}

test "a very detailed coast is shaded in short paths, with every place its own color" {
  wavy = List.filled_by(30_001, step => Point {
    latitude: -45_000 + 3 * step,
    longitude: 10_000 + (step % 2000 - 1000).abs() * 5,
  })

  coastlines = [wavy + [Point { latitude: 0, longitude: 150_000 }, wavy[0]]]
  strips = strips_in(printed(Booklet(Layout(:a4, 2, 40 * mm), none, coastlines, true)))
    .map(strip => copy strip)
  expect strips[0].lines().all(line => line.size < 20_000)

  ball = Ball { strips, count: 2, diameter: 40 }
  for place in scattered_places(60) {
    expect ball.color_of(place) == if is_land(coastlines, place) { land_color } else { sea_color }
  }
}

// Measures the tabs of a part against the gore's edges, as worked out from the ball's size alone.
fn expect_true_tabs(layout: Layout, gore: Int, part: Int) {
  strip = Booklet(layout, none, []).draw_cell(Cell { gore, part, left: 0, top: 0 }).text()
  (length, radius) = (F64(layout.tab else 0) / 1000.0, F64(layout.diameter) / 2000.0)
  half_width = pi * radius * F64(gores.width(layout.count, gore)) / 360_000.0
  from_pole = pi * F64(part * 180_000 / layout.parts) / 180_000.0
  height = pi * radius * F64((part + 1) * 180_000 / layout.parts) / 180_000.0 - radius * from_pole

  // Each x and y is rounded to a micrometer. A y counts for more where the edge is nearly level.
  slack = 0.001 + 0.0005 * (half_width + length) / radius
  tabs = tabs_of(strip)
  expect tabs.size == if part == layout.parts - 1 { 1 } else { 2 }

  east = tabs[0]
  outer_edge = east[1..east.size - 1]
  for (x, y) in outer_edge {
    expect (x - (half_width + length) * (from_pole + y / radius).sin()).abs() <= slack
  }

  // It starts and ends on the outline's corners, and has a corner level with each of the outline's.
  outline = outline_of(strip)
  east_edge = outline[outline.size / 2..].reversed()
  expect east[0] == east_edge[0] and east[east.size - 1] == east_edge[east_edge.size - 1]
  expect outer_edge.map(corner => corner.1) == east_edge.map(corner => corner.1)

  below = tabs.get(1) else return
  expect below[0] == outline[outline.size / 2 - 1] and below[below.size - 1] == east[east.size - 1]
  west_side = below[..below.size / 2]
  expect below[below.size / 2..] == west_side.reversed().map(((x, y)) => (-x, y))
  expect (west_side[west_side.size - 1].1 - height - length).abs() <= 0.001
  for at in 1..west_side.size {
    ((_, y_before), (x, y)) = (west_side[at - 1], west_side[at])
    expect (x + half_width * (from_pole + y / radius).sin()).abs() <= slack
    expect 0.0 < y - y_before <= radius * 1.0.to_radians() + 0.001
  }
}

// In millimeters, the largest nearly fills A4 along with the widest tab.
type WidthThatFitsWithTab = Int where 1 <= it <= 169

test "at any size, the east tab narrows with its gore, and the one below follows its edges" (
  paper: Paper,
  count: gores.Count,
  few: FewGores,
  width: WidthThatFitsWithTab,
  tab: TabLength,
) {
  for (gore_count, unit) in [(count, 10), (count, mm), (few, 10), (few, mm)] {
    diameter = width * unit * 360_000 / gores.width(gore_count, 0) * 113 / 355
    layout = Layout(paper, gore_count, diameter, tab)
    for part in [0, layout.parts / 2, max(layout.parts - 2, 0), layout.parts - 1] {
      expect_true_tabs(layout, gore_count - 1, part)
    }
  }
}

test "tabs are inside the margins, and clear of captions and of other strips" (
  paper: Paper,
  count: GoresToPack,
  diameter: DiameterToPack,
  tab: TabLength,
) {
  layout = Layout(paper, count, min(diameter, 50 * count) * mm, tab)
  for page in pages_in(printed(Booklet(layout, none, []))) { expect_room_for_strips(paper, page) }
}

test "tabs stay on a page that their strip fills" {
  // These are the widest gore, the tallest whole one, the tallest in two parts and the smallest.
  (count, diameter) = each((1, 54_112), (12, 165_520), (12, 305_570), (12, 305_580), (12, 1))
  layout = Layout(:a4, count, diameter, 20 * mm)
  for page in pages_in(printed(Booklet(layout, none, []))) { expect_room_for_strips(:a4, page) }
}

test "tabs add dashed black lines to a strip, and nothing else" (
  globe: Globe,
  is_shaded: Bool,
  tab: TabLength,
) {
  (plain, tabbed) = (globe.svg(is_shaded), globe.svg(is_shaded, tab))
  expect not plain.contains(`class="tab"`) and not plain.contains("dash")

  (before, after) = (strips_in(plain), strips_in(tabbed))
  for at, strip in after {
    lines = drawing_of(strip)
    expect lines[0].starts_with(`<g fill="none" `)
    for line in lines.filter(each_line => each_line.contains(`class="tab"`)) {
      expect line.replace(between(line, ` d="`, `"`), "")
        == `<path class="tab" d="" stroke="black" stroke-width="0.15" stroke-dasharray="1 0.7"/>`
    }

    // The next test is for a globe that its tabs cut into more parts.
    if before.size == after.size {
      expect lines.filter(line => not line.contains(`class="tab"`)) == drawing_of(before[at])
    }
  }
}

test "a globe that takes one more part with tabs has the same size, coast and colors" (
  pole: Corner?,
  sketch: Sketch,
  start: Point,
  end: Point,
) {
  layout = Layout(:a4, 7, 320 * mm, 20 * mm)
  expect layout.parts == 3 and Layout(:a4, 7, 320 * mm).parts == 2

  top = pole.map(corner => corner.point())
  expect_drawn_whole(layout, top, start, end)

  coastlines = coastlines_of(sketch)
  strips = strips_in(printed(Booklet(layout, top, coastlines, true))).map(strip => copy strip)
  expect (strips[..3].sum(strip => height_of(strip)) - pi * 160.0).abs() <= 0.002
  expect_colors(Ball { strips, count: 7, diameter: 320 }, top, coastlines)
}

test "the parts that tabs call for have labels that are legible and inside their outlines" (
  paper: Paper,
  count: LegibleGoreCount,
  width: LegibleWidth,
  coast: (Latitude, Latitude),
  tab: TabLength,
) {
  booklet = globe_of(paper, count, width, coast, tab)
  expect_legible_labels(booklet)
  expect_labels_inside(booklet)
}
