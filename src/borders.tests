import ./atlas { Corner, Sketch, coastlines_of, is_land, is_on_coast, scattered_places }
import ./bands { band_of }
import ./gores { FewGores }
import ./measure { Mark, rotated }
import ./points { Coastline, at }

// Returns the rings on the strip that's from 30 to 60 degrees east, and from 30 south to 30 north.
fn rings_on_strip(coastlines: [Coastline]) -> List<List<Point>> {
  rings_of(border_of(Land(12, none, coastlines), 1, band_of(3, 1)))
}

fn box(south: Int, west: Int, north: Int, east: Int) -> Coastline {
  [at(north, west), at(south, west), at(south, east), at(north, east), at(north, west)]
}

test "an island within a strip is its own border" {
  expect rings_on_strip([box(0, 40, 10, 50)]) == [box(0, 40, 10, 50)]
}

test "the outline closes an island that it cuts" {
  expect rings_on_strip([box(0, 50, 40, 70)]) == [box(0, 50, 30, 60)]
}

test "a strip that's all land has its outline for a border, even with coast along it" {
  island = each(box(-50, 0, 50, 90), box(-30, 30, 30, 60), box(-30, 30, 90, 90))
  expect rings_on_strip([island]) == [box(-30, 30, 30, 60)]
}

test "land that only touches a strip leaves no border on it" {
  island = each(box(30, 0, 50, 90), box(-50, 40, -30, 50), box(-40, 0, 40, 30), box(0, 60, 9, 70))
  expect rings_on_strip([island, [at(0, 45), at(0, 45)]]).is_empty()
}

// Looks east from a place, where the program looks north.
fn is_inside(rings: [List<Point>], latitude: F64, longitude: F64) -> Bool {
  var crossings = 0
  for ring in rings {
    for index in 1..ring.size {
      (a, b) = (ring[index - 1], ring[index])
      if (F64(a.latitude) <= latitude) == (F64(b.latitude) <= latitude) { continue }

      along = (latitude - F64(a.latitude)) / F64(b.latitude - a.latitude)
      if F64(a.longitude) + F64(b.longitude - a.longitude) * along > longitude { crossings += 1 }
    }
  }

  crossings % 2 == 1
}

type FewParts = Int where 1 <= it <= 6

test "a strip's rings close, and hold its land and nothing else" (
  count: FewGores,
  parts: FewParts,
  pole: Corner?,
  sketch: Sketch,
) {
  (top, coastlines) = (pole.map(corner => corner.point()), coastlines_of(sketch))
  land = Land(count, top, coastlines)
  var rings = List<List<Point>>()
  for gore in 0..count {
    for part in 0..parts {
      rings.append(rings_of(border_of(land, gore, band_of(parts, part))))
    }
  }

  for ring in rings { expect ring.size >= 3 and ring[0] == ring[ring.size - 1] }
  for place in scattered_places(200) {
    Mark { latitude, longitude } = rotated(top, place)
    is_shaded = is_inside(rings, latitude * 1000.0, (longitude + 720.0) % 360.0 * 1000.0)
    expect is_shaded == is_land(coastlines, place) or is_on_coast(coastlines, place)
  }
}
