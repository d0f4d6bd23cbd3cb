// Tests that each place has its own color, and that the colors stay under the drawing.
import ../atlas { Corner, Sketch, coastlines_of, is_land, is_on_coast, scattered_places }
import ../gores { FewGores }
import ../layout { Layout, Paper }
import ../lengths { TabLength, mm }
import ../measure {
  Ball, between, is_near, land_color, land_rings_in, outline_of, rotated, sea_color, strips_in,
  strokes_in,
}
import ../pages { Booklet, printed }
import ../points { Coastline, Point }

// At 50 mm of diameter for each gore, they still fit A4 with the widest tab.
type DiameterPerGore = Int where 20 <= it <= 50

// A globe of any shape that's quick to draw. Its gores are in one to five parts.
pub data Globe {
  paper: Paper,
  count: FewGores,
  size: DiameterPerGore,
  pole: Corner?,
  sketch: Sketch,
}

fn Globe.diameter(self) -> Int { @count * @size }
fn Globe.top(self) -> Point? { @pole.map(corner => corner.point()) }

pub fn Globe.svg(self, is_shaded: Bool, tab: TabLength? = none) -> Text {
  layout = Layout(@paper, @count, @diameter() * mm, tab)
  printed(Booklet(layout, @top(), coastlines_of(@sketch), is_shaded))
}

pub fn expect_colors(ball: Ball, pole: Point?, coastlines: [Coastline]) {
  for place in scattered_places(60) {
    expected = if is_land(coastlines, place) { land_color } else { sea_color }
    moved = rotated(pole, place)
    expect ball.color_of(moved) == expected
      or is_on_coast(coastlines, place)
      or ball.is_just_outside(moved)
  }
}

test "the map alone decides the color of a place on the ball" (globe: Globe) {
  strips = strips_in(globe.svg(true)).map(strip => copy strip)
  ball = Ball { strips, count: globe.count, diameter: globe.diameter() }
  expect_colors(ball, globe.top(), coastlines_of(globe.sketch))
}

fn is_fill(line: Str) -> Bool {
  line.contains(`class="sea"`) or line.contains(`class="land"`)
}

test "shading goes under the same drawing, and only darkens its labels and parallels" (
  globe: Globe,
) {
  (plain, shaded) = (globe.svg(false), globe.svg(true))
  expect not plain.contains(land_color) and not plain.contains(sea_color)

  darkened = plain.replace(`fill="#7b8f9c"`, `fill="#17405c"`).replace("#b5cbd9", "#7b8f9c")
  expect shaded.lines().filter(line => not is_fill(line)) == darkened.lines()

  // A strip's first two lines open its groups.
  for strip in strips_in(shaded) {
    lines = strip.lines()
    expect lines[2].contains(`class="sea"`)
    expect lines[2..2 + lines.count(line => is_fill(line))].all(line => is_fill(line))
  }
}

test "the sea fills the outline, and the land ends only under the coast or the outline" (
  globe: Globe,
) {
  for strip in strips_in(globe.svg(true)) {
    expect between(strip, `class="sea" d="`, `"`) == between(strip, `class="outline" d="`, `"`)

    // The outline's steps sag by up to 4 micrometers, and both are rounded to one.
    outline = outline_of(strip)
    drawn = strokes_in(strip) + [outline + [outline[0]]]
    for ring in land_rings_in(strip) {
      for at, (x1, y1) in ring {
        (x2, y2) = ring[(at + 1) % ring.size]
        expect is_near(drawn, (x1 + x2) / 2.0, (y1 + y2) / 2.0, 0.006)
      }
    }
  }
}

test "a very detailed coast is shaded in short paths, with every place its own color" {
  wavy = List.filled_by(30_001, step => Point {
    latitude: -45_000 + 3 * step,
    longitude: 10_000 + (step % 2000 - 1000).abs() * 5,
  })

  coastlines = [wavy + [Point { latitude: 0, longitude: 150_000 }, wavy[0]]]
  strips = strips_in(printed(Booklet(Layout(:a4, 2, 40 * mm), none, coastlines, true)))
    .map(strip => copy strip)
  expect strips[0].lines().all(line => line.size < 20_000)

  ball = Ball { strips, count: 2, diameter: 40 }
  for place in scattered_places(60) {
    expect ball.color_of(place) == if is_land(coastlines, place) { land_color } else { sea_color }
  }
}
