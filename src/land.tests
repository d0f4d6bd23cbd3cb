import ./coast_file

fn at(latitude: Int, longitude: Int) -> Point {
  Point { latitude: latitude * 1000, longitude: longitude * 1000 }
}

test is_closed {
  [at(10, 20)]                             => true
  [at(10, 20), at(0, 0), at(10, 20)]       => true
  [at(10, 20), at(0, 0), at(10, -700)]     => true
  [at(10, -180), at(10, 180)]              => true
  [at(10, 20), at(0, 0), at(11, 20)]       => false
  [at(10, 20), at(0, 0), at(10, 200)]      => false
  [at(90, 0), at(0, 0), at(90, 50)]        => false
  [at(0, 0), at(5, 5), at(0, 0), at(0, 5)] => false
}

const earth: [u8] = embed "../samples/earth.txt"

test "every coastline of the sample Earth is closed" {
  var parser = coast_file.Parser.new()
  for line in earth.split('\n') { parser.add_lines(line) }
  coastlines = parser.finish()
  expect coastlines.size > 30 and coastlines.all(coastline => is_closed(coastline))
}
