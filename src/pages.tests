// These tests read the finished SVG back, as someone with a ruler would, and turn what's drawn into
// places on the ball. They share no geometry with the program.
import math { pi }
import ./atlas { Corner, Sketch, coastlines_of, is_land, is_on_coast, scattered_places }
import ./gores { FewGores }
import ./layout { Paper }
import ./lengths { TabLength }
import ./measure {
  Ball, Label, between, coast_points, crossings, drawing_of, height_of, is_near, label_of,
  land_color, land_rings_in, outline_of, pages_in, sea_color, strips_in, strokes_in, tabs_of,
  tipped, width_of,
}
import ./points { Latitude }
import ./printed/coast { expect_drawn_whole }
import ./printed/paper { expect_room_for_strips }
import ./printed/sizes { DiameterToPack, GoresToPack }

pub fn printed(booklet: Booklet) -> Text { printed_pages(booklet, 0, booklet.layout.page_count()) }

pub fn printed_pages(booklet: Booklet, first: Int, end: Int) -> Text {
  var svg = List<u8>()
  booklet.write_svg(first, end, bytes => svg.extend(bytes))
  svg.into_text() else panic("the SVG isn't UTF-8")
}

// Draws one strip alone, which is quick however large its globe is.
pub fn printed_strip(booklet: Booklet, gore: Int, part: Int) -> Text {
  booklet.draw_cell(Cell { gore, part, left: 0, top: 0 }).text()
}

// Returns a globe whose last gore, which has the longest labels, is `width` micrometers across and
// has coast down its middle between two latitudes. It's narrower if the first wouldn't fit the
// paper.
fn globe_of(
  paper: Paper,
  count: Int,
  width: Int,
  coast: (Latitude, Latitude),
  tab: TabLength? = none,
) -> Booklet {
  longitude = 360_000 - 180_000 / count
  coastline: Coastline = [
    Point { latitude: coast.0, longitude },
    Point { latitude: coast.1, longitude },
  ]
  girth = min(
    (width * 360_000).ceil_div(gores.width(count, count - 1)),
    (189 * mm - (tab else 0)) * 360_000 / gores.width(count, 0),
  )
  Booklet(Layout(paper, count, (girth * 113).ceil_div(355), tab), none, [coastline])
}

fn part_of_last_gore(booklet: Booklet, part: Int) -> Text {
  printed_strip(booklet, booklet.layout.count - 1, part)
}

fn expect_legible_labels(booklet: Booklet) {
  for part in 0..booklet.layout.parts {
    strip = part_of_last_gore(booklet, part)
    expect label_of(strip).font_size <= 2.5
    if width_of(strip) >= 10.0 { expect label_of(strip).font_size >= 2.0 }
  }
}

// README.md promises a legible label within these. A4 has 190 mm between its margins.
type LegibleGoreCount = Int where 1 <= it <= 99
type LegibleWidth = Int where 10 * mm <= it <= 189 * mm

test "with under 100 gores, a strip that's 10 mm wide has a label of 2 to 2.5 mm" (
  paper: Paper,
  count: LegibleGoreCount,
  width: LegibleWidth,
  coast: (Latitude, Latitude),
) {
  expect_legible_labels(globe_of(paper, count, width, coast))
}

test "a strip that's barely 10 mm wide has a label of 2 mm, even if only its ends are clear" {
  // On the wider gores, it's the parts at the poles that are near 10 mm.
  (paper, width) = (each(Paper.a4, Paper.tabloid), each(10_000, 10_500, 11_600, 14_200, 20_000))
  for count in 1..=99 {
    expect_legible_labels(globe_of(paper, count, width, (-50_000, 50_000)))
  }
}

// A label's ink is sized as digits of DejaVu Sans or Verdana, the widest of the usual fonts. It
// runs from 0.76 of the font size above the baseline to 0.1 below it.
fn Label.half_width(self) -> F64 { 0.32 * @font_size * F64(@text.size) }
fn Label.half_height(self) -> F64 { 0.43 * @font_size }
fn Label.middle(self) -> F64 { @baseline - 0.33 * @font_size }

// The ink has to miss the 0.15 mm line too, but on a sliver it need only be inside to the
// micrometer.
fn expect_label_inside(strip: Str) {
  label = label_of(strip)
  expect label.font_size > 0.0 or width_of(strip) == 0.0

  clearance = if width_of(strip) >= 2.0 { 0.075 } else { -0.001 }
  half_width = label.half_width() + clearance
  half_height = max(label.half_height() + clearance, 0.0)

  // A strip bulges outward, so the corners are the first to leave it.
  for y in [label.middle() - half_height, label.middle() + half_height] {
    edges = crossings(outline_of(strip), y)
    expect edges.size >= 2
    expect edges[0] <= -half_width and half_width <= edges[edges.size - 1]
  }
}

test "the labels of a 4 mm globe in two gores are inside their outlines" {
  dot = Point { latitude: 0, longitude: 0 }
  strips = strips_in(printed(Booklet(Layout(:a4, 2, 4 * mm), none, [[dot]])))
  expect strips.map(strip => copy label_of(strip).text) == ["1/2", "2/2"]
  for strip in strips { expect_label_inside(strip) }
}

// A gore may have many thousands of parts, so this tries those at its ends and in its middle.
fn expect_labels_inside(booklet: Booklet) {
  parts = booklet.layout.parts
  for part in [0, min(1, parts - 1), parts / 2, parts - 1] {
    expect_label_inside(part_of_last_gore(booklet, part))
  }
}

// In millimeters, the largest nearly fills A4. The test tries smaller units too.
type WidthThatFitsA4 = Int where 1 <= it <= 189

test "at any size, the whole label is inside its outline" (
  paper: Paper,
  count: gores.Count,
  width: WidthThatFitsA4,
  coast: (Latitude, Latitude),
) {
  for unit in [1, 10, 100, mm] {
    expect_labels_inside(globe_of(paper, count, width * unit, coast))
  }
}

test "a label that coast drives toward a pole stays inside a small outline" {
  count = each(1, 2, 3, 4, 7, 12, 99, 100, 3600)
  for width in [1, 5, 30, 200, 1000, 2000, 3000, 5000, 7000, 10_000, 15_000, 25_000] {
    for reach in [0, 10_000, 25_000, 40_000, 70_000] {
      expect_labels_inside(globe_of(:a4, count, width, (reach, -reach)))
      expect_labels_inside(globe_of(:a4, count, width, (reach, -90_000)))
    }
  }
}

// In eight gores, these are whole on A4, and wide enough for a label to have a choice of spots.
type WholeGoreDiameter = Int where 40 <= it <= 160
type DegreesFromPole = Int where 0 <= it <= 90
type DegreesIntoFirstGore = Int where 0 <= it < 45

test "a label is clear of coast if its strip has a clear stretch to hold it" (
  diameter: WholeGoreDiameter,
  from_poles: (DegreesFromPole, DegreesFromPole),
  east: (DegreesIntoFirstGore, DegreesIntoFirstGore, DegreesIntoFirstGore),
) {
  coastline: Coastline = [
    Point { latitude: (90 - from_poles.0) * 1000, longitude: east.0 * 1000 },
    Point { latitude: 0, longitude: east.1 * 1000 },
    Point { latitude: (from_poles.1 - 90) * 1000, longitude: east.2 * 1000 },
  ]
  booklet = Booklet(Layout(:a4, 8, diameter * mm), none, [coastline])
  strip = printed_strip(booklet, 0, 0)
  (outline, coast) = (outline_of(strip), coast_points(strip))

  // The stretch is 5 mm wide. It's 3.2 mm long for the label, and a 24th of the strip to spare.
  length = 3.2 + height_of(strip) / 24.0
  has_clear_stretch = List
    .filled_by(100, percent => height_of(strip) * F64(percent) / 100.0)
    .any(top => {
      [top, top + length].all(y => crossings(outline, y).any(x => x >= 2.5))
        and not coast.any(((x, y)) => x.abs() <= 2.5 and top <= y <= top + length)
    })

  label = label_of(strip)
  is_over_coast = coast.any(((x, y)) => {
    x.abs() <= label.half_width() + 0.15
      and (y - label.middle()).abs() <= label.half_height() + 0.15
  })

  expect not (has_clear_stretch and is_over_coast)
}

// At 50 mm of diameter for each gore, they still fit A4 with the widest tab.
type DiameterPerGore = Int where 20 <= it <= 50

// A globe of any shape that's quick to draw. Its gores are in one to five parts.
data Globe { paper: Paper, count: FewGores, size: DiameterPerGore, pole: Corner?, sketch: Sketch }

fn Globe.diameter(self) -> Int { @count * @size }
fn Globe.top(self) -> Point? { @pole.map(corner => corner.point()) }

fn Globe.svg(self, is_shaded: Bool, tab: TabLength? = none) -> Text {
  layout = Layout(@paper, @count, @diameter() * mm, tab)
  printed(Booklet(layout, @top(), coastlines_of(@sketch), is_shaded))
}

fn expect_colors(ball: Ball, pole: Point?, coastlines: [Coastline]) {
  for place in scattered_places(60) {
    expected = if is_land(coastlines, place) { land_color } else { sea_color }
    moved = tipped(pole, place)
    expect ball.color_of(moved) == expected
      or is_on_coast(coastlines, place)
      or ball.is_just_outside(moved)
  }
}

test "the map alone decides the color of a place on the ball" (globe: Globe) {
  strips = strips_in(globe.svg(true)).map(strip => copy strip)
  ball = Ball { strips, count: globe.count, diameter: globe.diameter() }
  expect_colors(ball, globe.top(), coastlines_of(globe.sketch))
}

fn is_fill(line: Str) -> Bool {
  line.contains(`class="sea"`) or line.contains(`class="land"`)
}

test "shading goes under the same drawing, and only darkens its labels and parallels" (
  globe: Globe,
) {
  (plain, shaded) = (globe.svg(false), globe.svg(true))
  expect not plain.contains(land_color) and not plain.contains(sea_color)

  darkened = plain.replace(`fill="#7b8f9c"`, `fill="#17405c"`).replace("#b5cbd9", "#7b8f9c")
  expect shaded.lines().filter(line => not is_fill(line)) == darkened.lines()

  // A strip's first two lines open its groups.
  for strip in strips_in(shaded) {
    lines = strip.lines()
    expect lines[2].contains(`class="sea"`)
    expect lines[2..2 + lines.count(line => is_fill(line))].all(line => is_fill(line))
  }
}

test "the sea fills the outline, and the land ends only under the coast or the outline" (
  globe: Globe,
) {
  for strip in strips_in(globe.svg(true)) {
    expect between(strip, `class="sea" d="`, `"`) == between(strip, `class="outline" d="`, `"`)

    // The outline's steps sag by up to 4 micrometers, and both are rounded to one.
    outline = outline_of(strip)
    drawn = strokes_in(strip) + [outline + [outline[0]]]
    for ring in land_rings_in(strip) {
      for at, (x1, y1) in ring {
        (x2, y2) = ring[(at + 1) % ring.size]
        expect is_near(drawn, (x1 + x2) / 2.0, (y1 + y2) / 2.0, 0.006)
      }
    }
  }
}

test "a very detailed coast is shaded in short paths, with every place its own color" {
  wavy = List.filled_by(30_001, step => Point {
    latitude: -45_000 + 3 * step,
    longitude: 10_000 + (step % 2000 - 1000).abs() * 5,
  })

  coastlines = [wavy + [Point { latitude: 0, longitude: 150_000 }, wavy[0]]]
  strips = strips_in(printed(Booklet(Layout(:a4, 2, 40 * mm), none, coastlines, true)))
    .map(strip => copy strip)
  expect strips[0].lines().all(line => line.size < 20_000)

  ball = Ball { strips, count: 2, diameter: 40 }
  for place in scattered_places(60) {
    expect ball.color_of(place) == if is_land(coastlines, place) { land_color } else { sea_color }
  }
}

// Measures the tabs of a part against the gore's edges, as worked out from the ball's size alone.
fn expect_true_tabs(layout: Layout, gore: Int, part: Int) {
  strip = printed_strip(Booklet(layout, none, []), gore, part)
  (length, radius) = (F64(layout.tab else 0) / 1000.0, F64(layout.diameter) / 2000.0)
  half_width = pi * radius * F64(gores.width(layout.count, gore)) / 360_000.0
  from_pole = pi * F64(part * 180_000 / layout.parts) / 180_000.0
  height = pi * radius * F64((part + 1) * 180_000 / layout.parts) / 180_000.0 - radius * from_pole

  // Each x and y is rounded to a micrometer. A y counts for more where the edge is nearly level.
  slack = 0.001 + 0.0005 * (half_width + length) / radius
  tabs = tabs_of(strip)
  expect tabs.size == if part == layout.parts - 1 { 1 } else { 2 }

  east = tabs[0]
  outer_edge = east[1..east.size - 1]
  for (x, y) in outer_edge {
    expect (x - (half_width + length) * (from_pole + y / radius).sin()).abs() <= slack
  }

  // It starts and ends on the outline's corners, and has a corner level with each of the outline's.
  outline = outline_of(strip)
  east_edge = outline[outline.size / 2..].reversed()
  expect east[0] == east_edge[0] and east[east.size - 1] == east_edge[east_edge.size - 1]
  expect outer_edge.map(corner => corner.1) == east_edge.map(corner => corner.1)

  below = tabs.get(1) else return
  expect below[0] == outline[outline.size / 2 - 1] and below[below.size - 1] == east[east.size - 1]
  west_side = below[..below.size / 2]
  expect below[below.size / 2..] == west_side.reversed().map(((x, y)) => (-x, y))
  expect (west_side[west_side.size - 1].1 - height - length).abs() <= 0.001
  for at in 1..west_side.size {
    ((_, y_before), (x, y)) = (west_side[at - 1], west_side[at])
    expect (x + half_width * (from_pole + y / radius).sin()).abs() <= slack
    expect 0.0 < y - y_before <= radius * 1.0.to_radians() + 0.001
  }
}

// In millimeters, the largest nearly fills A4 along with the widest tab.
type WidthThatFitsWithTab = Int where 1 <= it <= 169

test "at any size, the east tab narrows with its gore, and the one below follows its edges" (
  paper: Paper,
  count: gores.Count,
  few: FewGores,
  width: WidthThatFitsWithTab,
  tab: TabLength,
) {
  for (gore_count, unit) in [(count, 10), (count, mm), (few, 10), (few, mm)] {
    diameter = width * unit * 360_000 / gores.width(gore_count, 0) * 113 / 355
    layout = Layout(paper, gore_count, diameter, tab)
    for part in [0, layout.parts / 2, max(layout.parts - 2, 0), layout.parts - 1] {
      expect_true_tabs(layout, gore_count - 1, part)
    }
  }
}

test "tabs are inside the margins, and clear of captions and of other strips" (
  paper: Paper,
  count: GoresToPack,
  diameter: DiameterToPack,
  tab: TabLength,
) {
  layout = Layout(paper, count, min(diameter, 50 * count) * mm, tab)
  for page in pages_in(printed(Booklet(layout, none, []))) { expect_room_for_strips(paper, page) }
}

test "tabs stay on a page that their strip fills" {
  // These are the widest gore, the tallest whole one, the tallest in two parts and the smallest.
  (count, diameter) = each((1, 54_112), (12, 165_520), (12, 305_570), (12, 305_580), (12, 1))
  layout = Layout(:a4, count, diameter, 20 * mm)
  for page in pages_in(printed(Booklet(layout, none, []))) { expect_room_for_strips(:a4, page) }
}

test "tabs add dashed black lines to a strip, and nothing else" (
  globe: Globe,
  is_shaded: Bool,
  tab: TabLength,
) {
  (plain, tabbed) = (globe.svg(is_shaded), globe.svg(is_shaded, tab))
  expect not plain.contains(`class="tab"`) and not plain.contains("dash")

  (before, after) = (strips_in(plain), strips_in(tabbed))
  for at, strip in after {
    lines = drawing_of(strip)
    expect lines[0].starts_with(`<g fill="none" `)
    for line in lines.filter(each_line => each_line.contains(`class="tab"`)) {
      expect line.replace(between(line, ` d="`, `"`), "")
        == `<path class="tab" d="" stroke="black" stroke-width="0.15" stroke-dasharray="1 0.7"/>`
    }

    // The next test is for a globe that its tabs cut into more parts.
    if before.size == after.size {
      expect lines.filter(line => not line.contains(`class="tab"`)) == drawing_of(before[at])
    }
  }
}

test "a globe that takes one more part with tabs has the same size, coast and colors" (
  pole: Corner?,
  sketch: Sketch,
  start: Point,
  end: Point,
) {
  layout = Layout(:a4, 7, 320 * mm, 20 * mm)
  expect layout.parts == 3 and Layout(:a4, 7, 320 * mm).parts == 2

  top = pole.map(corner => corner.point())
  expect_drawn_whole(layout, top, start, end)

  coastlines = coastlines_of(sketch)
  strips = strips_in(printed(Booklet(layout, top, coastlines, true))).map(strip => copy strip)
  expect (strips[..3].sum(strip => height_of(strip)) - pi * 160.0).abs() <= 0.002
  expect_colors(Ball { strips, count: 7, diameter: 320 }, top, coastlines)
}

test "the parts that tabs call for have labels that are legible and inside their outlines" (
  paper: Paper,
  count: LegibleGoreCount,
  width: LegibleWidth,
  coast: (Latitude, Latitude),
  tab: TabLength,
) {
  booklet = globe_of(paper, count, width, coast, tab)
  expect_legible_labels(booklet)
  expect_labels_inside(booklet)
}
