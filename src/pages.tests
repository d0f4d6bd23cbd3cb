// These tests read the finished SVG back, as someone with a ruler would, and turn what's drawn into
// places on the ball. They share no geometry with the program.
import math { pi }
import ./layout { Paper }
import ./points { Latitude }

// A place on the ball, in degrees.
data Mark { latitude: F64, longitude: F64 }

fn between(text: Str, opening: Str, closing: Str) -> Text {
  rest = text.cut_text(opening).1 else panic("the SVG has no {opening}")
  rest.cut_text(closing).0
}

fn to_number(text: Str) -> F64 { text.to_float() else panic("{text} isn't a number") }

// Returns the corners of a path that's made of M and L commands, as (x, y).
fn corners(path: Str) -> List<(F64, F64)> {
  commands = path.replace("M", " ").replace("L", " ").replace("Z", "")
  commands.words().map(pair => {
    (x, y) = pair.cut(',')
    (to_number(x), to_number(y else ""))
  })
}

fn printed(booklet: Booklet) -> Text {
  var svg = List<u8>()
  booklet.write_svg(0, booklet.layout.page_count(), bytes => svg.extend(bytes))
  svg.into_text() else panic("the SVG isn't UTF-8")
}

fn strips_in(svg: Str) -> List<Str> { copy svg.split_text(`<g class="gore"`).list()[1..] }

// Returns the corners of a strip's coast, where they land once it's glued on. The strip is the
// one at `position` in the printed order.
fn coast_marks(layout: Layout, position: Int, strip: Str) -> List<Mark> {
  mm_per_degree = pi * F64(layout.diameter) / 1000.0 / 360.0
  top = 90.0 - 180.0 * F64(position % layout.parts) / F64(layout.parts)
  center = 360.0 * (F64(position / layout.parts) + 0.5) / F64(layout.count)

  var marks = List<Mark>()
  for line in strip.lines().filter(each_line => each_line.contains(`class="coast"`)) {
    for (x, y) in corners(between(line, ` d="`, `"`)) {
      latitude = top - y / mm_per_degree
      shrinkage = max(latitude.to_radians().cos(), 1e-9)
      marks.push(Mark { latitude, longitude: center + x / mm_per_degree / shrinkage })
    }
  }

  marks
}

// Whether two places are within 0.003 degrees, which allows for rounding the edges of gores and
// parts to a millidegree, and the drawing to a micrometer.
fn is_at(mark: Mark, latitude: F64, longitude: F64) -> Bool {
  turns = (mark.longitude - longitude) / 360.0
  sideways = (turns - turns.round()) * 360.0 * latitude.to_radians().cos()
  (mark.latitude - latitude).abs() <= 0.003 and sideways.abs() <= 0.003
}

type GoreCount = Int where 8 <= it <= 14
type Millimeters = Int where 100 <= it <= 450
type ShortCoast = List<Point> where it.size <= 5

test "every point is drawn at its place on the ball" (
  count: GoreCount,
  diameter: Millimeters,
  coastline: ShortCoast,
) {
  layout = Layout(:a4, count, diameter * mm)
  svg = printed(Booklet(layout, none, [coastline]))
  var marks = List<Mark>()
  for position, strip in strips_in(svg) { marks.append(coast_marks(layout, position, strip)) }

  for point in coastline {
    (latitude, longitude) = (F64(point.latitude) / 1000.0, F64(point.longitude % 360_000) / 1000.0)
    expect marks.any(mark => is_at(mark, latitude, longitude))
  }
}

test "a coast around the world meets itself across every seam" (
  count: GoreCount,
  latitudes: (Latitude, Latitude, Latitude),
) {
  start = Point { latitude: latitudes.0, longitude: 0 }
  second = Point { latitude: latitudes.1, longitude: 123_456 }
  third = Point { latitude: latitudes.2, longitude: -100_001 }
  svg = printed(Booklet(Layout(:a4, count, 150 * mm), none, [[start, second, third, start]]))

  coasts = strips_in(svg).map(strip => corners(between(strip, `class="coast" d="`, `"`)))
  expect coasts.size == count
  for gore, coast in coasts {
    (east_x, east_y) = coast[coast.size - 1]
    (west_x, west_y) = coasts[(gore + 1) % count][0]
    expect east_y == west_y

    // Both ends are on the outline, which is as wide as the gore's share of that parallel.
    half_width = pi * 150.0 * (east_y / 75.0).sin() / F64(count) / 2.0
    expect (east_x - half_width).abs() <= 0.002 and (west_x + half_width).abs() <= 0.002
  }
}

test "the outlines are inside the margins, and add up to the ball's girth" (
  paper: Paper,
  count: GoreCount,
  diameter: Millimeters,
) {
  layout = Layout(paper, count, diameter * mm)
  var total_height = 0.0
  for strip in strips_in(printed(Booklet(layout, none, []))) {
    (left, top) = corners(between(strip, "translate(", ")").replace(" ", ","))[0]
    outline = corners(between(strip, `class="outline" d="`, `"`))
    for (x, y) in outline {
      expect 10.0 <= left + x + 0.001 and left + x - 0.001 <= F64(paper.width) / 1000.0 - 10.0
      expect 10.0 <= top + y <= F64(paper.height) / 1000.0 - 10.0
    }

    total_height += outline.map(corner => corner.1).max_by(y => y) else 0.0
  }

  // Each gore runs from pole to pole, which is half the way around.
  expect (2.0 * total_height / F64(count) - pi * F64(diameter)).abs() <= 0.003
}
