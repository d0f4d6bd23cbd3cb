import ./atlas { Corner, Sketch, coastlines_of, is_land, is_on_coast, scattered_places }
import ./coast_file
import ./gores { FewGores }
import ./measure { Mark, rotated }
import ./points { at }

test is_closed {
  [at(10, 20)]                             => true
  [at(10, 20), at(0, 0), at(10, 20)]       => true
  [at(10, 20), at(0, 0), at(10, -700)]     => true
  [at(10, -180), at(10, 180)]              => true
  [at(10, 20), at(0, 0), at(11, 20)]       => false
  [at(10, 20), at(0, 0), at(10, 200)]      => false
  [at(90, 0), at(0, 0), at(90, 50)]        => false
  [at(0, 0), at(5, 5), at(0, 0), at(0, 5)] => false
}

const earth: [u8] = embed "../samples/earth.txt"

test "every coastline of the sample Earth is closed" {
  var parser = coast_file.Parser.new()
  for line in earth.split('\n') { parser.add_lines(line) }
  coastlines = parser.finish().coastlines
  expect coastlines.size > 30 and coastlines.all(coastline => is_closed(coastline))
}

// Returns a ring that passes through each latitude in turn, going a third of the way around each
// time.
fn around(latitudes: [Int], step: Int) -> Coastline {
  List.filled_by(latitudes.size + 1, index => at(latitudes[index % latitudes.size], step * index))
}

test "a ring that goes around an odd number of times encloses the pole on its own side" {
  step = each(120, -120)
  expect encloses_north_pole(around([40, 40, 40], step))
  expect encloses_north_pole(around([-50, -50, 51], step))
  expect encloses_north_pole(around([10, 20, 30, 10, 20, 30, 5, 5, 5], step))
  expect not encloses_north_pole(around([0, 0, 0], step))
  expect not encloses_north_pole(around([50, 50, -50], step))
  expect not encloses_north_pole(around([80, 80, 80, 70, 70, 70], step))
}

// Walks down a place's meridian, as Land's comment describes.
fn Land.has(self, place: Mark) -> Bool {
  longitude = ((place.longitude + 720.0) % 360.0) * 1000.0
  steps_over = @shores.flat_map(shore => shore).count(piece => {
    (start, end) = (piece.start, piece.end)
    along = (longitude - F64(start.longitude)) / F64(end.longitude - start.longitude)
    latitude = F64(start.latitude) + F64(end.latitude - start.latitude) * along
    (F64(start.longitude) <= longitude) != (F64(end.longitude) <= longitude)
      and latitude > place.latitude * 1000.0
  })

  @starts_on_land != (steps_over % 2 == 1)
}

test "the land is what's inside an odd number of closed coastlines" (
  count: FewGores,
  sketch: Sketch,
) {
  coastlines = coastlines_of(sketch)
  land = Land(count, none, coastlines)
  for place in scattered_places(100) {
    expect land.has(place) == is_land(coastlines, place) or is_on_coast(coastlines, place)
  }
}

test "neither the order nor the direction of coastlines matters" (count: FewGores, sketch: Sketch) {
  coastlines = coastlines_of(sketch)
  land = Land(count, none, coastlines)
  backward = Land(count, none, coastlines.reversed().map(coastline => coastline.reversed()))
  for place in scattered_places(100) { expect backward.has(place) == land.has(place) }
}

fn expect_land_carried_along(pole: Point, coastlines: [Coastline]) {
  land = Land(5, pole, coastlines)
  for place in scattered_places(40) {
    expect land.has(rotated(pole, place)) == is_land(coastlines, place)
      or is_on_coast(coastlines, place)
  }
}

test "a moved pole carries the land along" (pole: Corner, sketch: Sketch) {
  expect_land_carried_along(pole.point(), coastlines_of(sketch))
}

test "the land is the same with either pole on a coast's point" (sketch: Sketch) {
  coastlines = coastlines_of(sketch)
  for point in coastlines.flat_map(coastline => coastline).first_items(3) {
    opposite = Point { latitude: -point.latitude, longitude: point.longitude % 360_000 + 180_000 }
    for pole in [point, opposite] { expect_land_carried_along(pole, coastlines) }
  }
}

test "the land is the same with the pole on a coast, or a millidegree to either side" {
  island = [at(-40, -50), at(-40, 50), at(40, 50), at(40, -50), at(-40, -50)]
  near = each(at(40, 0), at(40, 50), at(7, -50), at(-40, 180), at(0, 100), at(-90, 0))
  for (north, east) in [(0, 0), (1, 0), (0, 1), (1, 1), (0, -1)] {
    pole = Point { latitude: near.latitude + north, longitude: near.longitude + east }
    expect_land_carried_along(pole, [copy island, around([0, 0, 0], 120)])
  }
}

test "a coast of several stretches is carried along as one" (pole: Corner) {
  wavy = List.filled_by(2501, step => Point {
    latitude: 20_000 + (step % 500 - 250).abs() * 200,
    longitude: step * 144,
  })

  expect_land_carried_along(pole.point(), [wavy])
}
