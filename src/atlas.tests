// A slow, plain model of what's land, written from the rules in README.md, and maps to try it on.
import ./measure { Mark, is_along, places_along, position_of }
import ./points { Coastline, Point }

// Whether a coastline is closed and encloses a place. This lays it out flat, and looks south from
// every copy of the place that's a whole number of turns away.
fn encloses(coastline: [Point], place: Mark) -> Bool {
  var line = List<Point>()
  for at, point in coastline {
    var longitude = point.longitude % 360_000
    if line.last() is some(previous) {
      var east = (longitude - previous.longitude).floor_mod(360_000)
      is_written_westward = point.longitude < coastline[at - 1].longitude
      if east > 180_000 or (east == 180_000 and is_written_westward) { east -= 360_000 }
      longitude = previous.longitude + east
    }

    line.push(Point { ..point, longitude })
  }

  (first, last) = (line[0], line[line.size - 1])
  around = last.longitude - first.longitude
  if first.latitude != last.latitude or around % 360_000 != 0 { return false }

  var crossings = 0
  for at in 1..line.size {
    (a, b) = (line[at - 1], line[at])
    for turn in a.longitude / 360_000 - 3..=a.longitude / 360_000 + 3 {
      longitude = (place.longitude + 360.0 * F64(turn)) * 1000.0
      if (F64(a.longitude) <= longitude) == (F64(b.longitude) <= longitude) { continue }

      along = (longitude - F64(a.longitude)) / F64(b.longitude - a.longitude)
      latitude = F64(a.latitude) + F64(b.latitude - a.latitude) * along
      if latitude < place.latitude * 1000.0 { crossings += 1 }
    }
  }

  latitudes = line.map(point => point.latitude).sorted()
  has_south_pole = around % 720_000 != 0 and latitudes[0] + latitudes[line.size - 1] <= 0
  (crossings % 2 == 1) != has_south_pole
}

pub fn is_land(coastlines: [Coastline], place: Mark) -> Bool {
  coastlines.count(coastline => encloses(coastline, place)) % 2 == 1
}

// Whether a place is so near a coast that rounding could put it on either side.
pub fn is_on_coast(coastlines: [Coastline], place: Mark) -> Bool {
  for coastline in coastlines {
    for at in 1..coastline.size {
      segment = places_along(coastline[at - 1], coastline[at]).map(position_of)
      if is_along(segment, position_of(place)) { return true }
    }
  }

  false
}

// Returns places that are spread over the whole map, in no rows or columns.
pub fn scattered_places(count: Int) -> List<Mark> {
  List.filled_by(count, at => Mark {
    latitude: 90.0 - 180.0 * (F64(at) + 0.437) / F64(count),
    longitude: (F64(at + 1) * 137.50776) % 360.0,
  })
}

// Round numbers put coast on seams, cuts, poles and other coast, and the rest put it anywhere.
type Twelfths = Int where -12 <= it <= 12
type Sixths = Int where -3 <= it <= 3
pub type Corner = round(Sixths, Twelfths) | anywhere(Point)

pub fn Corner.point(self) -> Point {
  match self {
    :round(north, east) => Point { latitude: north * 30_000, longitude: east * 30_000 }
    :anywhere(point) => point
  }
}

type Corners = List<Corner> where it.size <= 5
type Ending = closed | a_turn_east | as_it_falls
pub data Shore { first: Corner, rest: Corners, ending: Ending }
pub type Sketch = List<Shore> where it.size <= 4

pub fn coastlines_of(sketch: [Shore]) -> List<Coastline> {
  sketch.map(shore => {
    first = shore.first.point()
    var coastline: Coastline = [first]
    for corner in shore.rest { coastline.push(corner.point()) }
    match shore.ending {
      :closed => coastline.push(first)
      :a_turn_east =>
        coastline.push(Point { ..first, longitude: first.longitude % 360_000 + 360_000 })
      :as_it_falls => {}
    }

    coastline
  })
}
