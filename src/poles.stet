// Rotates the map so that a chosen place becomes the north pole.
import vectors { Vec3, vec3 }
import extra/space { Quat }
import ./gores { full_turn }
import ./points { Coastline, Latitude, Point, quarter_turn, run_between }

// Rotating bends a straight segment, so it's followed in steps of at most a degree.
const max_step = 1000

// Returns the shortest rotation that takes `pole` to the top of the globe. The axis comes from the
// longitude alone, so that even a half turn, from the south pole, has one answer.
fn rotation_to_top(pole: Point) -> Quat<F64> {
  toward = space.direction_from_degrees(F64(pole.longitude.floor_mod(full_turn)) / 1000.0)
  angle = (F64(quarter_turn - pole.latitude) / 1000.0).to_radians()
  Quat.from_rotation_vector(vec3(toward.y, -toward.x, 0.0) * angle)
}

fn direction_of(latitude: F64, longitude: F64) -> Vec3<F64> {
  up = space.direction_from_degrees(latitude / 1000.0)
  around = space.direction_from_degrees(longitude / 1000.0)
  vec3(up.x * around.x, up.x * around.y, up.y)
}

fn to_millidegrees(radians: F64) -> Int {
  (radians.to_degrees() * 1000.0).round().to_int() else panic("an angle is finite")
}

fn point_toward(direction: Vec3<F64>) -> Point {
  latitude = to_millidegrees(direction.z.atan2(direction.xy().length()))
  Point {
    latitude: Latitude.of(latitude) else panic("a direction is at most a quarter turn from level"),
    longitude: to_millidegrees(space.angle_of(direction.xy())),
  }
}

// A place on the supplied map, in fractions of a millidegree, and where the rotation takes it.
data Sample { latitude: F64, longitude: F64, moved: Point }

fn sample(rotation: Quat<F64>, latitude: F64, longitude: F64) -> Sample {
  moved = point_toward(rotation.rotate(direction_of(latitude, longitude)))
  Sample { latitude, longitude, moved }
}

// A point moves to the same place however many turns east or west the coast took to get to it.
fn sample_at(rotation: Quat<F64>, point: Point) -> Sample {
  sample(rotation, F64(point.latitude), F64(point.longitude.floor_mod(full_turn)))
}

// Adds the points after `start`, up to and including `end`. Close to a new pole, a short step
// sweeps through many meridians, so the steps there get shorter, down to a millidegree.
fn follow(rotation: Quat<F64>, start: Sample, end: Sample, edit moved: Coastline) {
  claim moved.has(end.moved)
  claim every point in old moved { moved.has(point) }

  step = max((end.latitude - start.latitude).abs(), (end.longitude - start.longitude).abs())
  sweep = run_between(start.moved, end.moved).abs()
  if step <= 1.0 or (step <= F64(max_step) and sweep <= max_step) {
    if moved.last() != end.moved { moved.push(end.moved) }
    return
  }

  latitude = (start.latitude + end.latitude) / 2.0
  longitude = (start.longitude + end.longitude) / 2.0
  middle = sample(rotation, latitude, longitude)
  follow(rotation, start, middle, edit moved)
  follow(rotation, middle, end, edit moved)
}

fn move_coastline(rotation: Quat<F64>, coastline: [Point]) -> Coastline {
  claim every point in coastline { result.has(sample_at(rotation, point).moved) }

  var previous = coastline.first() else return []
  var start = sample_at(rotation, previous)
  var moved: Coastline = [start.moved]
  for at in 1..coastline.size {
    invariant every point in coastline[..at] { moved.has(sample_at(rotation, point).moved) }

    point = coastline[at]

    // Longitudes keep counting past a full turn, so that halfway between two is on the segment.
    longitude = start.longitude + F64(run_between(previous, point))
    end = Sample { ..sample_at(rotation, point), longitude }
    follow(rotation, start, end, edit moved)
    previous = point
    start = end
  }

  moved
}

// Returns where a point lies on a globe that has `pole` at its top.
pub fn move_point(pole: Point, point: Point) -> Point {
  sample_at(rotation_to_top(pole), point).moved
}

// Returns the coastlines as they lie on a globe that has `pole` at its top.
pub fn move_pole(pole: Point, coastlines: [Coastline]) -> List<Coastline> {
  claim result.size == coastlines.size
  claim every at, coastline in coastlines {
    every point in coastline {
      if move_point(pole, point) returns place { result[at].has(place) }
    }
  }

  rotation = rotation_to_top(pole)
  coastlines.map(coastline => move_coastline(rotation, coastline))
}
