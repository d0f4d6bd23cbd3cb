// Helps the tests of other modules to write points.

// This takes whole degrees.
pub fn at(latitude: Int, longitude: Int) -> Point {
  Point { latitude: latitude * 1000, longitude: longitude * 1000 }
}

pub fn at_millidegrees(latitude: Latitude, longitude: Int) -> Point {
  Point { latitude, longitude }
}
