// Projects points and lines onto a strip. In the sinusoidal projection every parallel is a level
// line of its true length, so the gores close around the ball and equal latitudes meet across a
// seam.
part of drawing

// A straight line on the map is a curve on a gore, so it's drawn in steps of at most one degree.
const max_step = 1000

fn Strip.mm_per_millidegree(self) -> F64 { pi * F64(@diameter) / F64(mm) / F64(full_turn) }
fn Strip.height(self) -> F64 { F64(@band.height()) * @mm_per_millidegree() }
fn Strip.latitude_at(self, y: F64) -> F64 { F64(@band.north) - y / @mm_per_millidegree() }

fn Strip.project(self, latitude: F64, longitude: F64) -> (F64, F64) {
  from_center = longitude - F64(@west() + @east()) / 2.0
  x = from_center * (latitude / 1000.0).to_radians().cos()
  y = F64(@band.north) - latitude
  (x * @mm_per_millidegree(), y * @mm_per_millidegree())
}

fn Strip.half_width_at(self, y: F64) -> F64 { @project(@latitude_at(y), F64(@east())).0 }

fn number(millimeters: F64, decimals: Size = 3) -> Text {
  millimeters.round_to(decimals).to_fixed(decimals).without_trailing_zeros()
}

fn Strip.coordinates(self, latitude: F64, longitude: F64) -> Text {
  (x, y) = @project(latitude, longitude)
  "{number(x)},{number(y)}"
}

fn Strip.move_to(self, point: Point) -> Text {
  "M{@coordinates(F64(point.latitude), F64(point.longitude))}"
}

// A line with no length still takes a step, which makes a dot.
fn step_count(start: Point, end: Point) -> Int {
  length = max((end.latitude - start.latitude).abs(), (end.longitude - start.longitude).abs())
  max(length.ceil_div(max_step), 1)
}

// Passes `visit` the latitude and longitude at the end of each step along a line.
fn each_step(start: Point, end: Point, visit: fn(F64, F64)) {
  rise = end.latitude - start.latitude
  run = end.longitude - start.longitude
  steps = step_count(start, end)
  for step in 1..=steps {
    latitude = F64(start.latitude) + F64(rise * step) / F64(steps)
    longitude = F64(start.longitude) + F64(run * step) / F64(steps)
    visit(latitude, longitude)
  }
}

// Continues a path that's at `start`.
fn Strip.line(self, start: Point, end: Point) -> Text {
  var path = ""
  each_step(start, end, (latitude, longitude) => path.add("L{@coordinates(latitude, longitude)}"))
  path
}

fn Strip.coast_path(self, pieces: [Piece]) -> Text {
  var path = ""
  for at, piece in pieces {
    if at == 0 or pieces[at - 1].end != piece.start { path.add(@move_to(piece.start)) }
    path.add(@line(piece.start, piece.end))
  }

  path
}

fn Strip.outline_path(self) -> Text {
  northwest = Point { latitude: @band.north, longitude: @west() }
  southwest = Point { latitude: @band.south, longitude: @west() }
  southeast = Point { ..southwest, longitude: @east() }
  northeast = Point { ..northwest, longitude: @east() }
  south_end = "L{@coordinates(F64(southeast.latitude), F64(southeast.longitude))}"
  "{@move_to(northwest)}{@line(northwest, southwest)}{south_end}{@line(southeast, northeast)}Z"
}
