import ./points { at }

fn radians(millidegrees: Int) -> F64 { (F64(millidegrees % 360_000) / 1000.0).to_radians() }

// The angle between two places in millidegrees, by the haversine formula.
fn distance(a: Point, b: Point) -> F64 {
  rise = ((radians(a.latitude) - radians(b.latitude)) / 2.0).sin()
  run = ((radians(a.longitude) - radians(b.longitude)) / 2.0).sin()
  square = rise * rise + radians(a.latitude).cos() * radians(b.latitude).cos() * run * run
  2000.0 * min(square, 1.0).sqrt().asin().to_degrees()
}

test move_point {
  at(0, 0), at(90, 0)      => at(0, 180)
  at(0, 0), at(-30, 0)     => at(60, 0)
  at(0, 0), at(0, 90)      => at(0, 90)
  at(60, 30), at(0, 30)    => at(30, 30)
  at(60, -690), at(0, 390) => at(30, 30)
  at(-90, 0), at(20, 30)   => at(-20, 150)
  at(-90, 90), at(20, 30)  => at(-20, -30)
}

test "an islet is still one point" (pole: Point, islet: Point) {
  expect move_pole(pole, [[islet]]) == [[move_point(pole, islet)]]
}

test "the chosen place goes to the top" (pole: Point) {
  expect move_point(pole, pole).latitude == 90_000
}

// Each end is rounded by up to half a millidegree each way.
test "places stay as far apart as they were" (pole: Point, a: Point, b: Point) {
  expect (distance(move_point(pole, a), move_point(pole, b)) - distance(a, b)).abs() <= 1.5
}

test "every point of a coast is kept, in order" (pole: Point, coastline: Coastline) {
  moved = move_pole(pole, [coastline])[0]
  var position = 0
  for point in coastline {
    target = move_point(pole, point)
    found = moved[position..].find_where(candidate => distance(candidate, target) <= 1.5)
    expect found is not none
    position += found else 0
  }
}

test "a parallel stays a circle, however close it passes to the new pole" {
  pole = Point {
    latitude: each(-90_000, -41_000, 0, 39_000, 39_990, 40_000, 40_001),
    longitude: 77_777,
  }

  old_pole = move_point(pole, at(90, 0))
  moved = move_pole(pole, [[at(40, 0), at(40, 120), at(40, -120), at(40, 0)]])[0]
  expect distance(moved[0], moved[moved.size - 1]) == 0.0

  // What's drawn is the straight line between each two points, so try the middle of that.
  for index in 1..moved.size {
    (start, end) = (moved[index - 1], moved[index])
    middle = Point {
      latitude: (start.latitude + end.latitude) / 2,
      longitude: start.longitude + run_between(start, end) / 2,
    }

    expect distance(start, end) <= 1002.0
    expect (distance(middle, old_pole) - 50_000.0).abs() <= 10.0
  }
}
