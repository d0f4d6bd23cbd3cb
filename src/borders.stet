// Finds the border of the land on one strip: its shores, and the stretches of its outline that
// close them.
import ./bands { Band }
import ./gores { Meridian, edge }
import ./land { Land }
import ./points { Point }
import ./split { Piece }

// A strip as it lies on the plain latitude and longitude grid.
data Frame { gore: Int, west: Meridian, east: Meridian, band: Band }

spec fn Frame.has(self, point: Point) -> Bool {
  @band.has(point) and @west <= point.longitude <= @east
}

spec fn Frame.holds(self, pieces: [Piece]) -> Bool {
  every piece in pieces { @has(piece.start) and @has(piece.end) }
}

// Counterclockwise, ending in the northwest.
fn Frame.corners(self) -> [Point; 4] {
  [
    Point { latitude: @band.south, longitude: @west },
    Point { latitude: @band.south, longitude: @east },
    Point { latitude: @band.north, longitude: @east },
    Point { latitude: @band.north, longitude: @west },
  ]
}

// Returns the side that a point is on, and a number that grows along it. In this order, points go
// counterclockwise around the outline, and the northwest corner is last.
fn Frame.position(self, point: Point) -> (Int, Int)? {
  if point.latitude == @band.north { return (3, -point.longitude) }
  if point.longitude == @east { return (2, point.latitude) }
  if point.latitude == @band.south { return (1, point.longitude) }
  if point.longitude == @west { return (0, -point.latitude) }
  none
}

// A dot divides nothing, and nor does a shore that runs along the outline.
fn Frame.is_divided_by(self, piece: Piece) -> Bool {
  (start, end) = (piece.start, piece.end)
  if start.longitude == end.longitude {
    start.latitude != end.latitude and start.longitude != @west
  } else {
    start.latitude != end.latitude or @band.south < start.latitude < @band.north
  }
}

// Whether a piece reaches into the gore from its west edge, no further south than the strip's top.
fn Frame.is_passed_above(self, piece: Piece) -> Bool {
  tip = if piece.start.longitude == @west { piece.start } else { piece.end }
  piece.start.longitude != piece.end.longitude
    and tip.longitude == @west
    and tip.latitude >= @band.north
}

// Walks around the outline from its northwest corner, and returns the stretches that are on land.
// That changes wherever a shore ends on the outline.
fn Frame.sides_on_land(self, starts_on_land: Bool, shores: [Piece]) -> List<Piece> {
  proved require @west <= @east, @band.south <= @band.north, @holds(shores)
  claim @holds(result)

  var stops = List<Point>()
  for shore in shores {
    invariant every stop in stops { @has(stop) }

    for tip in [shore.start, shore.end] {
      if @position(tip) is not none { stops.push(tip) }
    }
  }

  // The walk has to turn at a corner, and stopping there twice changes nothing.
  for corner in @corners() { stops.append([corner, corner]) }
  stops.sort_by(stop => @position(stop) else panic("a stop is on the outline"))

  var sides = List<Piece>(), is_on_land = starts_on_land, here = @corners()[3]
  for stop in stops {
    invariant @has(here) and @holds(sides)

    if is_on_land and stop != here { sides.push(Piece { gore: @gore, start: here, end: stop }) }
    here = stop
    is_on_land = not is_on_land
  }

  sides
}

// Returns pieces that join up into rings, with the strip's land inside an odd number of them.
pub fn border_of(land: Land, gore: Int, band: Band) -> List<Piece> {
  require 0 <= gore < land.count, band.south < band.north

  // No land reaches past a seam or a cut.
  claim every piece in result {
    every tip in [piece.start, piece.end] {
      band.south <= tip.latitude <= band.north
        and edge(land.count, gore) <= tip.longitude <= edge(land.count, gore + 1)
    }
  }

  frame = Frame { gore, west: edge(land.count, gore), east: edge(land.count, gore + 1), band }
  share = land.shores[gore]
  shores =
    share.filter_map(piece => if frame.is_divided_by(piece) { band.trim(piece) } else { none })
  steps_over = share.count(piece => frame.is_passed_above(piece))
  sides = frame.sides_on_land(land.starts_on_land != (steps_over % 2 == 1), shores)
  shores + sides
}

// Joins a border's pieces end to end, turning some around. Each ring ends at its first point.
pub fn rings_of(border: [Piece]) -> List<List<Point>> {
  // Tips 2n and 2n + 1 are the ends of piece n. Where more than two meet, any pairs will do.
  tips = List.filled_by(2 * border.size, tip => if tip % 2 == 0 {
    border[tip / 2].start
  } else {
    border[tip / 2].end
  })

  var partners = List.filled(tips.size, 0), unpaired = Map<Point, Int>()
  for tip, point in tips {
    if unpaired.swap_remove(point) is some(other) {
      partners[tip] = other
      partners[other] = tip
    } else {
      unpaired[point] = tip
    }
  }

  if not unpaired.is_empty() { panic("a border has no loose ends") }

  var rings = List<List<Point>>(), is_joined = List.filled(border.size, false)
  for first in 0..border.size {
    if is_joined[first] { continue }

    var tip = 2 * first, ring: List<Point> = [border[first].start]
    while not is_joined[tip / 2] {
      is_joined[tip / 2] = true
      ring.push(tips[tip ^ 1])
      tip = partners[tip ^ 1]
    }

    rings.push(ring)
  }

  rings
}
