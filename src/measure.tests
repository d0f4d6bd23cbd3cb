// Helps tests to read a finished SVG, and to work with places on the ball. It shares no geometry
// with the program.
import math { pi }
import vectors { Vec3, vec3 }
import ./points { Point }

// A place on the ball, in degrees.
pub data Mark { latitude: F64, longitude: F64 }

pub fn mark_of(point: Point) -> Mark {
  Mark {
    latitude: F64(point.latitude) / 1000.0,
    longitude: F64(point.longitude % 360_000) / 1000.0,
  }
}

// Returns where a place goes when `pole` slides up its own meridian to the top of the ball.
pub fn rotated(pole: Point?, place: Mark) -> Mark {
  top = mark_of(pole else return place)
  from_meridian = position_of(Mark { ..place, longitude: place.longitude - top.longitude })
  angle = (90.0 - top.latitude).to_radians()
  x = from_meridian.x * angle.cos() - from_meridian.z * angle.sin()
  z = from_meridian.x * angle.sin() + from_meridian.z * angle.cos()
  y = from_meridian.y
  Mark {
    latitude: z.atan2((x * x + y * y).sqrt()).to_degrees(),
    longitude: top.longitude + y.atan2(x).to_degrees(),
  }
}

// The ball is 360 around, so that short distances are in degrees.
pub fn position_of(mark: Mark) -> Vec3<F64> {
  (up, around) = (mark.latitude.to_radians(), mark.longitude.to_radians())
  vec3(up.cos() * around.cos(), up.cos() * around.sin(), up.sin()) * (180.0 / pi)
}

pub fn distance(a: Mark, b: Mark) -> F64 { (position_of(a) - position_of(b)).length() }

// Returns places along a segment, at most a degree apart.
pub fn places_along(start: Point, end: Point) -> List<Mark> {
  (from, to) = (mark_of(start), mark_of(end))
  var east = (end.longitude % 360_000 - start.longitude % 360_000).floor_mod(360_000)
  if east > 180_000 or (east == 180_000 and end.longitude < start.longitude) { east -= 360_000 }

  List.filled_by(181, step => Mark {
    latitude: from.latitude + (to.latitude - from.latitude) * F64(step) / 180.0,
    longitude: from.longitude + F64(east) / 1000.0 * F64(step) / 180.0,
  })
}

// Whether a position is within 0.015 degrees of a line. That allows for rounding, and for the sag
// of steps of a degree, which is up to 0.005 in each of the rotating, the drawing and the
// measuring.
pub fn is_along(line: [Vec3<F64>], position: Vec3<F64>) -> Bool {
  for at in 1..line.size {
    (step, offset) = (line[at] - line[at - 1], position - line[at - 1])
    fraction = (offset.dot(step) / max(step.dot(step), 1e-18)).clamp(0.0, 1.0)
    if (offset - step * fraction).length() <= 0.015 { return true }
  }

  false
}

pub fn between(text: Str, opening: Str, closing: Str) -> Text {
  rest = text.cut_text(opening).1 else panic("the SVG has no {opening}")
  rest.cut_text(closing).0
}

pub fn to_number(text: Str) -> F64 { text.to_float() else panic("{text} isn't a number") }

// Returns the corners of a path that's made of M and L commands, as (x, y).
pub fn corners(path: Str) -> List<(F64, F64)> {
  commands = path.replace("M", " ").replace("L", " ").replace("Z", "")
  commands.words().map(pair => {
    (x, y) = pair.cut(',')
    (to_number(x), to_number(y else ""))
  })
}

pub fn pages_in(svg: Str) -> List<Str> { copy svg.split_text(`<g class="page"`).list()[1..] }

pub fn strips_in(svg: Str) -> List<Str> { copy svg.split_text(`<g class="gore"`).list()[1..] }

// Returns how far the first group in some markup is moved. It fails on one that's also scaled.
pub fn offset_of(group: Str) -> (F64, F64) {
  (x, y) = between(group, `transform="translate(`, `)"`).cut(' ')
  (to_number(x), to_number(y else ""))
}

// Returns the lines that draw a strip, without those that place it or give its caption.
pub fn drawing_of(strip: Str) -> List<Text> {
  between(strip, "\n", "</g>").lines().map(line => copy line)
}

pub fn outline_of(strip: Str) -> List<(F64, F64)> {
  corners(between(strip, `class="outline" d="`, `"`))
}

// Returns the corners of each tab's free edges. The one on the east comes first.
pub fn tabs_of(strip: Str) -> List<List<(F64, F64)>> {
  lines = strip.lines().filter(line => line.contains(`class="tab"`))
  lines.map(line => corners(between(line, ` d="`, `"`)))
}

pub fn height_of(strip: Str) -> F64 {
  outline_of(strip).map(corner => corner.1).max_by(y => y) else 0.0
}

pub fn width_of(strip: Str) -> F64 {
  across = outline_of(strip).map(corner => corner.0).sorted_by(x => x)
  (across[across.size - 1] - across[0]).round_to(3)
}

// Returns each x at which an outline reaches a height, from west to east.
pub fn crossings(outline: [(F64, F64)], y: F64) -> List<F64> {
  var found = List<F64>()
  for at, (x1, y1) in outline {
    (x2, y2) = outline[(at + 1) % outline.size]
    if y1 != y2 and min(y1, y2) <= y <= max(y1, y2) {
      found.push(x1 + (x2 - x1) * (y - y1) / (y2 - y1))
    }
  }

  found.sorted_by(x => x)
}

// The upright rectangle around a strip, its tabs and its caption, on their page.
pub data Extent { left: F64, right: F64, top: F64, bottom: F64 }

// A caption is up to 26 mm wide. It has the 9 mm below the outline, and 1 mm below its second line.
pub fn extent_of(strip: Str) -> Extent {
  (x, y) = offset_of(strip)
  drawn = outline_of(strip) + tabs_of(strip).flat_map(tab => tab)
  across = (drawn.map(corner => corner.0) + [-13.0, 13.0]).sorted_by(value => value)
  baselines = strip.split_text(`<text y="`).list()[1..].map(text => to_number(text.cut('"').0))

  // The caption's first line is 2.8 mm high, and isn't on the strip or on a tab.
  expect drawn.all(corner => 0.0 <= corner.1 < baselines[0] - 2.8)
  Extent {
    left: x + across[0],
    right: x + across[across.size - 1],
    top: y,
    bottom: y + max(height_of(strip) + 9.0, baselines[1] + 1.0),
  }
}

// A label's text is centered on its strip.
pub data Label { text: Text, font_size: F64, baseline: F64 }

pub fn label_of(strip: Str) -> Label {
  expect strip.count(`class="label"`) == 1
  element = between(strip, `<text class="label"`, "/text>")
  Label {
    text: between(element, ">", "<"),
    font_size: to_number(between(element, ` font-size="`, `"`)),
    baseline: to_number(between(element, ` y="`, `"`)),
  }
}

// Returns the corners of each stroke of a strip's coast. The pen lifts between strokes.
pub fn strokes_in(strip: Str) -> List<List<(F64, F64)>> {
  var strokes = List<List<(F64, F64)>>()
  for line in strip.lines().filter(each_line => each_line.contains(`class="coast"`)) {
    for stroke in between(line, ` d="M`, `"`).split('M') { strokes.push(corners(stroke)) }
  }

  strokes
}

// Returns points along a strip's coast, at most a twentieth of a degree apart.
pub fn coast_points(strip: Str) -> List<(F64, F64)> {
  var points = List<(F64, F64)>()
  for stroke in strokes_in(strip) {
    for at in 1..stroke.size {
      ((x1, y1), (x2, y2)) = (stroke[at - 1], stroke[at])
      for step in 0..=20 {
        points.push((x1 + (x2 - x1) * F64(step) / 20.0, y1 + (y2 - y1) * F64(step) / 20.0))
      }
    }
  }

  points
}

pub fn land_rings_in(strip: Str) -> List<List<(F64, F64)>> {
  var rings = List<List<(F64, F64)>>()
  for line in strip.lines().filter(each_line => each_line.contains(`class="land"`)) {
    for ring in between(line, ` d="M`, `"`).split('M') { rings.push(corners(ring)) }
  }

  rings
}

// Returns each x at which a closed path passes a height, with 1 if it's going down and -1 if up.
fn passes(path: Str, y: F64) -> List<(F64, Int)> {
  var found = List<(F64, Int)>()
  for stroke in path.split('M') {
    ring = corners(stroke)
    for at, (x1, y1) in ring {
      (x2, y2) = ring[(at + 1) % ring.size]
      if (y1 <= y) == (y2 <= y) { continue }
      found.push((x1 + (x2 - x1) * (y - y1) / (y2 - y1), if y2 > y1 { 1 } else { -1 }))
    }
  }

  found
}

// Returns the color that's filled in at a spot on a strip, as a browser would work it out.
pub fn color_at(strip: Str, x: F64, y: F64) -> Text {
  var color = "white"
  for line in strip.lines() {
    if not (line.starts_with("<path") and line.contains(` fill="#`)) { continue }

    winding = passes(between(line, ` d="`, `"`), y).filter(pass => pass.0 > x).sum(pass => pass.1)
    is_filled = if line.contains(`fill-rule="evenodd"`) { winding % 2 != 0 } else { winding != 0 }
    if is_filled { color = between(line, ` fill="`, `"`) }
  }

  color
}

pub const land_color = "#e4dca8"
pub const sea_color = "#e6f3fb"

pub fn is_all_sea(strip: Str) -> Bool {
  strip.contains("fill=\"{sea_color}\"") and not strip.contains(land_color)
}

pub fn is_all_land(strip: Str) -> Bool {
  middle = height_of(strip) / 2.0

  // These spots are just inside the outline, all the way around, and then further in.
  outline_of(strip).all(
    ((x, y)) => [0.99, 0.5].all(
      scale => color_at(strip, x * scale, middle + (y - middle) * scale) == land_color
    )
  )
}

// The strips of a whole globe, in the printed order. The diameter is in millimeters.
pub data Ball { strips: List<Text>, count: Int, diameter: Int }

// Returns the strip that a place is on once they're glued on, and its x and y there.
fn Ball.locate(self, place: Mark) -> (Int, F64, F64) {
  parts = @strips.size / @count
  (width, height) = (360.0 / F64(@count), 180.0 / F64(parts))
  (east, down) = ((place.longitude + 720.0) % 360.0, 90.0 - place.latitude)
  gore = (east / width).floor().to_int_clamped(0, @count - 1)
  part = (down / height).floor().to_int_clamped(0, parts - 1)

  mm_per_degree = pi * F64(@diameter) / 360.0
  x = (east - (F64(gore) + 0.5) * width) * place.latitude.to_radians().cos()
  y = down - F64(part) * height
  (gore * parts + part, x * mm_per_degree, y * mm_per_degree)
}

pub fn Ball.color_of(self, place: Mark) -> Text {
  (strip, x, y) = @locate(place)
  color_at(@strips[strip], x, y)
}

// Returns the color of a place on the map, on a ball that has `pole` on top. It looks just to the
// northeast, since a place in whole degrees may be on a strip's outline.
pub fn Ball.color_near(self, pole: Point?, latitude: Int, longitude: Int) -> Text {
  @color_of(rotated(pole, Mark { latitude: F64(latitude) + 0.1, longitude: F64(longitude) + 0.1 }))
}

// An outline is rounded and drawn in straight steps, so a place on a seam or a cut can fall up to
// 0.01 mm outside it. That's well within its ink.
pub fn Ball.is_just_outside(self, place: Mark) -> Bool {
  (strip, x, y) = @locate(place)
  outline = outline_of(@strips[strip])
  @color_of(place) == "white" and is_near([outline + [outline[0]]], x, y, 0.01)
}

// Whether a spot is within `reach` millimeters of any of some strokes.
pub fn is_near(strokes: [List<(F64, F64)>], x: F64, y: F64, reach: F64) -> Bool {
  for stroke in strokes {
    for at in 1..stroke.size {
      ((x1, y1), (x2, y2)) = (stroke[at - 1], stroke[at])
      if y < min(y1, y2) - reach or y > max(y1, y2) + reach { continue }

      (across, down) = (x2 - x1, y2 - y1)
      along = ((x - x1) * across + (y - y1) * down) / max(across * across + down * down, 1e-18)
      fraction = along.clamp(0.0, 1.0)
      if (x1 + across * fraction - x).hypot(y1 + down * fraction - y) <= reach { return true }
    }
  }

  false
}
