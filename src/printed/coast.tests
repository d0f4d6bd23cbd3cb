// Tests that the coast lands in its place on the ball, and meets across seams and cuts.
import math { pi }
import ../layout { Layout }
import ../lengths { mm }
import ../measure {
  Mark, between, corners, distance, height_of, is_along, mark_of, places_along, position_of,
  rotated, strips_in, strokes_in,
}
import ../pages { Booklet, printed }
import ../points { Coastline, Latitude, Point }
import ./sizes { GoresThatFitA4, WholeOrCutDiameter }

// Returns the strokes of all the coast, where they land once the strips are glued on in the printed
// order.
fn glued_strokes(booklet: Booklet) -> List<List<Mark>> {
  layout = booklet.layout
  mm_per_degree = pi * F64(layout.diameter) / 1000.0 / 360.0

  var glued = List<List<Mark>>()
  for position, strip in strips_in(printed(booklet)) {
    top = 90.0 - 180.0 * F64(position % layout.parts) / F64(layout.parts)
    center = 360.0 * (F64(position / layout.parts) + 0.5) / F64(layout.count)
    for stroke in strokes_in(strip) {
      glued.push(stroke.map(((x, y)) => {
        latitude = top - y / mm_per_degree
        shrinkage = max(latitude.to_radians().cos(), 1e-9)
        Mark { latitude, longitude: center + x / mm_per_degree / shrinkage }
      }))
    }
  }

  glued
}

// Whether two places are within 0.003 degrees, which allows for rounding the edges of gores and
// parts to a millidegree, and the drawing to a micrometer.
fn is_at(mark: Mark, latitude: F64, longitude: F64) -> Bool {
  turns = (mark.longitude - longitude) / 360.0
  sideways = (turns - turns.round()) * 360.0 * latitude.to_radians().cos()
  (mark.latitude - latitude).abs() <= 0.003 and sideways.abs() <= 0.003
}

// Each point is looked for in all that's drawn, so a long coast would be slow.
type ShortCoast = List<Point> where it.size <= 5

test "every point is drawn at its place on the ball" (
  count: GoresThatFitA4,
  diameter: WholeOrCutDiameter,
  coastline: ShortCoast,
) {
  layout = Layout(:a4, count, diameter * mm)
  marks = glued_strokes(Booklet(layout, none, [coastline])).flat_map(stroke => stroke)

  for point in coastline {
    (latitude, longitude) = (F64(point.latitude) / 1000.0, F64(point.longitude % 360_000) / 1000.0)
    expect marks.any(mark => is_at(mark, latitude, longitude))
  }
}

test "with a moved pole, every point is drawn where the rotated ball has it" (
  count: GoresThatFitA4,
  diameter: WholeOrCutDiameter,
  pole: Point,
  coastline: ShortCoast,
) {
  layout = Layout(:a4, count, diameter * mm)
  marks = glued_strokes(Booklet(layout, pole, [coastline])).flat_map(stroke => stroke)
  for point in coastline {
    place = rotated(pole, mark_of(point))
    expect marks.any(mark => distance(mark, place) <= 0.003)
  }
}

pub fn expect_drawn_whole(layout: Layout, pole: Point?, start: Point, end: Point) {
  segment = places_along(start, end).map(place => position_of(rotated(pole, place)))
  strokes =
    glued_strokes(Booklet(layout, pole, [[start, end]])).map(stroke => stroke.map(position_of))
  for position in segment { expect strokes.any(stroke => is_along(stroke, position)) }
  for stroke in strokes {
    for position in stroke { expect is_along(segment, position) }
  }
}

test "all of a segment is drawn, and nothing else" (
  count: GoresThatFitA4,
  diameter: WholeOrCutDiameter,
  pole: Point?,
  start: Point,
  end: Point,
) {
  expect_drawn_whole(Layout(:a4, count, diameter * mm), pole, start, end)
}

// A gore this wide can hold a whole segment, and a single gore is its own neighbor.
type WideGores = Int where 1 <= it <= 7

test "a segment is drawn whole on a globe of very few gores" (
  count: WideGores,
  pole: Point?,
  start: Point,
  end: Point,
) {
  expect_drawn_whole(Layout(:a4, count, count * 60 * mm), pole, start, end)
}

test "a segment over or beside a moved pole is drawn whole" {
  pole = Point { latitude: each(-33_900, 0, 66_500), longitude: 151_200 }
  meridian = pole.longitude + each(0, 1, -40, 3000)
  (start, end) = (
    Point { latitude: -80_000, longitude: meridian },
    Point { latitude: 85_000, longitude: meridian },
  )
  expect_drawn_whole(Layout(:a4, 11, 400 * mm), pole, start, end)
}

test "a coast around the world meets itself across every seam" (
  count: GoresThatFitA4,
  latitudes: (Latitude, Latitude, Latitude),
) {
  start = Point { latitude: latitudes.0, longitude: 0 }
  second = Point { latitude: latitudes.1, longitude: 123_456 }
  third = Point { latitude: latitudes.2, longitude: -100_001 }
  svg = printed(Booklet(Layout(:a4, count, 150 * mm), none, [[start, second, third, start]]))

  coasts = strips_in(svg).map(strip => corners(between(strip, `class="coast" d="`, `"`)))
  expect coasts.size == count
  for gore, coast in coasts {
    (east_x, east_y) = coast[coast.size - 1]
    (west_x, west_y) = coasts[(gore + 1) % count][0]
    expect east_y == west_y

    // Both ends are on the outline, which is as wide as the gore's share of that parallel.
    half_width = pi * 150.0 * (east_y / 75.0).sin() / F64(count) / 2.0
    expect (east_x - half_width).abs() <= 0.002 and (west_x + half_width).abs() <= 0.002
  }
}

// Returns the strokes of a gore whose parts have been laid end to end, with y from the north pole.
fn joined_strokes(parts: [Str]) -> List<List<(F64, F64)>> {
  var joined = List<List<(F64, F64)>>(), top = 0.0
  for part in parts {
    for stroke in strokes_in(part) { joined.push(stroke.map(((x, y)) => (x, top + y))) }
    top += height_of(part)
  }

  joined
}

// These take from 2 to 5 parts on A4, where twelve gores are the fewest that fit at 700 mm.
type CutDiameter = Int where 170 <= it <= 700
type GoresToCut = Int where 12 <= it <= 17

fn expect_seams_to_meet(count: Int, diameter: Int, latitudes: (Latitude, Latitude, Latitude)) {
  heights = [latitudes.0, latitudes.1, latitudes.2, latitudes.0]
  ring = List.filled_by(4, at => Point { latitude: heights[at], longitude: 120_000 * at })
  layout = Layout(:a4, count, diameter * mm)
  strips = strips_in(printed(Booklet(layout, none, [ring])))
  expect layout.parts > 1 and strips.size == count * layout.parts

  coasts = strips.chunks(layout.parts).map(parts => joined_strokes(parts))
  mm_per_degree = pi * F64(diameter) / 360.0
  for gore in 0..count {
    // This is where the ring crosses the gore's west edge.
    (leg, along) = (3 * gore / count, F64(3 * gore % count) / F64(count))
    latitude = (F64(heights[leg]) + F64(heights[leg + 1] - heights[leg]) * along) / 1000.0
    y = (90.0 - latitude) * mm_per_degree
    x = 180.0 / F64(count) * latitude.to_radians().cos() * mm_per_degree
    slack = 0.003 * mm_per_degree

    arriving = coasts[(gore + count - 1) % count]
      .map(stroke => stroke[stroke.size - 1])
      .filter(tip => (tip.0 - x).abs() <= slack and (tip.1 - y).abs() <= slack)
    leaving = coasts[gore].map(stroke => stroke[0]).filter(tip => (tip.0 + x).abs() <= slack)

    // The two tips are at the very same height, but for the error in adding up floats.
    expect arriving.any(west => leaving.any(east => (west.1 - east.1).abs() < 1e-9))
  }
}

test "a coast meets itself across every seam of gores that are in parts" (
  count: GoresToCut,
  diameter: CutDiameter,
  latitudes: (Latitude, Latitude, Latitude),
) {
  expect_seams_to_meet(count, diameter, latitudes)
}

test "a coast meets itself where a seam crosses a cut" {
  // The cuts are on the equator at 300 mm, and at 30° north and south at 400 mm.
  latitudes = each((0, 0, 0), (30_000, -30_000, 30_000), (60_000, -60_000, 1), (90_000, 0, -90_000))
  expect_seams_to_meet(12, each(300, 400), latitudes)
}

test "an island has no loose end once it's glued on, wherever the pole is" (
  count: GoresToCut,
  diameter: CutDiameter,
  pole: Point?,
  capes: (Point, Point, Point),
) {
  island: Coastline = [capes.0, capes.1, capes.2, capes.0]
  strokes = glued_strokes(Booklet(Layout(:a4, count, diameter * mm), pole, [island]))
  expect strokes.size > 0
  for at, stroke in strokes {
    (first, last) = (stroke[0], stroke[stroke.size - 1])
    if distance(first, last) <= 0.003 { continue }

    // Coast along a cut is drawn twice, so a tip may meet the middle of another stroke.
    for tip in [first, last] {
      expect (strokes[..at] + strokes[at + 1..]).any(
        other => other.any(mark => distance(mark, tip) <= 0.003)
      )
    }
  }
}
