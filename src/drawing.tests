import sim
import ./atlas { Sketch, coastlines_of }
import ./gores { FewGores }
import ./land { Land }
import ./layout { arc_length }
import ./measure { color_at, corners, is_near, land_rings_in }
import ./points { at }

const whole = Band { north: 90_000, south: -90_000 }

// This globe is 360 mm around, so a degree of latitude is a millimeter.
const second_of_twelve = Strip { count: 12, diameter: 114_592, gore: 1, band: whole, tab: none }

test "a gore is at true size, with north up and east to the right" {
  expect second_of_twelve.move_to(at(90, 30)) == "M0,0"
  expect second_of_twelve.move_to(at(60, 60)) == "M7.5,30"
  expect second_of_twelve.move_to(at(0, 30)) == "M-15,90"
  expect second_of_twelve.move_to(at(-90, 60)) == "M0,180.001"
}

test "the pen lifts only between pieces that don't join" {
  pieces = [
    Piece { gore: 1, start: at(0, 45), end: at(2, 45) },
    Piece { gore: 1, start: at(2, 45), end: at(3, 45) },
    Piece { gore: 1, start: at(0, 50), end: at(0, 50) },
  ]
  expect second_of_twelve.coast_path(pieces) == "M0,90L0,89L0,88L0,87M5,90L5,90"
}

test "an islet is a visible dot, and a coast isn't filled in" {
  islet = Piece { gore: 1, start: at(0, 50), end: at(0, 50) }
  svg = second_of_twelve.draw("2/12", [islet], none).text()

  // A line with no length shows only if its ends are round.
  expect svg.starts_with(`<g fill="none" stroke-linecap="round" `)
  expect svg.contains(`<path class="coast" d="M5,90L5,90" stroke="#17405c" stroke-width="0.3"/>`)
}

test "a coast along an edge bends with the outline" {
  along_edge = Piece { gore: 1, start: at(90, 30), end: at(-90, 30) }
  expect second_of_twelve.outline_path().starts_with(second_of_twelve.coast_path([along_edge]))
}

test "a part is drawn from its own north end, with only its own coast" {
  strip = Strip { ..second_of_twelve, band: Band { north: 0, south: -2000 } }
  expect strip.outline_path() == "M-15,0L-14.998,1L-14.991,2L14.991,2L14.998,1L15,0Z"

  share = [Piece { gore: 1, start: at(50, 45), end: at(-50, 45) }]
  svg = strip.draw("2b", strip.band.trim_share(share), none)
  expect svg.text().contains(`class="coast" d="M0,0L0,1L0,2"`)
}

test "a tab runs from the outline and back to it, and one below a cut is as wide as the gore" {
  strip = Strip { ..second_of_twelve, band: Band { north: 60_000, south: 58_000 } }
  expect strip.outline_path() == "M-7.5,0L-7.726,1L-7.949,2L7.949,2L7.726,1L7.5,0Z"
  expect strip.east_tab_path(2.0) == "M7.5,0L8.5,0L8.756,1L9.009,2L7.949,2"
  expect strip.south_tab_path(2.0) == "M-7.949,2L-8.17,3L-8.388,4L8.388,4L8.17,3L7.949,2"
}

test "a label steps aside for coast, if there's a clear spot" {
  beside = Piece { gore: 1, start: at(-9, 31), end: at(9, 31) }
  across = Piece { gore: 1, start: at(2, 30), end: at(2, 60) }
  all_the_way = Piece { gore: 1, start: at(90, 45), end: at(-90, 45) }
  expect second_of_twelve.label("2/12", [beside], :pale).text().contains(`y="88.75"`)
  expect second_of_twelve.label("2/12", [across], :pale).text().contains(`y="103.75"`)
  expect second_of_twelve.label("2/12", [all_the_way], :pale).text().contains(`y="88.75"`)
}

test "a label finds the clear spot that a long coast leaves" {
  slanting = Piece { gore: 1, start: at(80, 31), end: at(-80, 59) }
  most_of_the_way = Piece { gore: 1, start: at(55, 45), end: at(-55, 45) }
  expect second_of_twelve.label("2/12", [slanting], :pale).text().contains(`y="118.75"`)
  expect second_of_twelve.label("2/12", [most_of_the_way], :pale).text().contains(`y="148.751"`)
}

test "a long coast loses nothing where it goes on in a new path" {
  pieces = List.filled_by(2500, step => Piece {
    gore: 1,
    start: Point { latitude: step, longitude: 45_000 },
    end: Point { latitude: step + 1, longitude: 45_000 },
  })

  svg = second_of_twelve.draw("2/12", pieces, none)
  coasts = svg.text().lines().filter(line => line.contains(`class="coast"`))
  expect coasts.map(coast => coast.count("L")) == [1000, 1000, 500]
}

test "a gore is no larger than the room that the layout keeps for it" (
  count: Count,
  diameter: Length,
  longitude: Int,
) {
  strip = Strip { count, diameter, gore: gores.index_of(count, longitude), band: whole, tab: none }
  (half_width, _) = strip.project(0.0, F64(strip.east()))
  (_, height) = strip.project(F64(-quarter_turn), F64(strip.east()))
  expect 2.0 * half_width * F64(mm) <= F64(arc_length(diameter, gores.width(count, strip.gore)))
  expect height * F64(mm) <= F64(arc_length(diameter, 180_000))
}

type FewParts = Int where 1 <= it <= 3
type SmallGlobe = Int where 1 <= it <= 8 * mm

test "land that's drawn from a grid is in the outline, and differs from its border only under ink" (
  count: FewGores,
  parts: FewParts,
  position: u8,
  diameter: SmallGlobe,
  is_inverted: Bool,
  sketch: Sketch,
) {
  strip = Strip {
    count,
    diameter,
    gore: Int(position) % count,
    band: bands.band_of(parts, Int(position) % parts),
    tab: none,
  }

  var coastlines = coastlines_of(sketch)
  if is_inverted {
    // This runs around the edge of the whole map.
    coastlines.push([
      at(90, 0),
      at(90, 120),
      at(90, 240),
      at(90, 360),
      at(-90, 360),
      at(-90, 240),
      at(-90, 120),
      at(-90, 0),
      at(90, 0),
    ])
  }

  land = Land(count, none, coastlines)
  border = borders.border_of(land, strip.gore, strip.band)
  if border.is_empty() { return }

  exact = land_fill(strip.land_path(border)).text()
  from_grid = strip.land_from_grid(border).map(fill => copy fill.text()).join("")

  // The outline bulges outward, so a shape is inside it if its corners are.
  outline = corners(strip.outline_path())
  whole_strip = land_fill(strip.outline_path()).text()
  for (x, y) in land_rings_in(from_grid).flat_map(ring => ring).filter(_ => Sim.below(20) == 0) {
    expect is_near([outline + [outline[0]]], x, y, 0.002) or color_at(whole_strip, x, y) != "white"
  }

  // These spots are just clear of the thinner ink, which is the outline's.
  rings = land_rings_in(exact)
  edge_spots = rings.flat_map(ring => ring)
  for attempt in 0..40 {
    (x1, y1) = edge_spots[Sim.below(edge_spots.size)]
    (x, y) = (x1 + 0.08 * F64(attempt).cos(), y1 + 0.08 * F64(attempt).sin())
    expect is_near(rings, x, y, 0.075) or color_at(from_grid, x, y) == color_at(exact, x, y)
  }
}
