// Places on the globe, in whole millidegrees.
import ./gores { full_turn }

pub const half_turn = 180_000
pub const quarter_turn = 90_000

pub type Latitude = Int where -quarter_turn <= it <= quarter_turn

pub type Degrees = Decimal(3)

pub fn in_degrees(millidegrees: Int) -> Text {
  Degrees.units(millidegrees).text().without_trailing_zeros()
}

// The longitude may be any number of turns east or west.
pub data Point { latitude: Latitude, longitude: Int }

// A polyline. One that has a single point is an islet.
pub type Coastline = List<Point>

// How far east a segment runs. It's negative for one that runs west.
pub type Run = Int where -half_turn <= it <= half_turn

// A segment goes the short way around. If both ways are as long, it goes the way it was written.
pub fn run_between(start: Point, end: Point) -> Run {
  claim (start.longitude + result - end.longitude).floor_mod(full_turn) == 0
  claim if result.abs() == half_turn { (result > 0) == (end.longitude > start.longitude) }

  east =
    (end.longitude.floor_mod(full_turn) - start.longitude.floor_mod(full_turn)).floor_mod(full_turn)
  is_westward = east > half_turn or (east == half_turn and end.longitude < start.longitude)
  if is_westward { east - full_turn } else { east }
}

pub spec fn is_same_place(a: Point, b: Point) -> Bool {
  a.latitude == b.latitude and a.longitude.floor_mod(full_turn) == b.longitude.floor_mod(full_turn)
}

// Whether two points are the same, give or take whole turns of longitude. Claims say that with
// `is_same_place`, which is written out separately so that it can catch a slip here.
pub fn Point.coincides_with(self, other: Point) -> Bool {
  @latitude == other.latitude
    and @longitude.floor_mod(full_turn) == other.longitude.floor_mod(full_turn)
}
