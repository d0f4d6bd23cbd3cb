import ./gores { UpToAHundredGores }
import ./points { at }

// Each point is written as (latitude, longitude), in whole degrees.
fn point(degrees: (Int, Int)) -> Point { at(degrees.0, degrees.1) }

fn piece(gore: Int, start: (Int, Int), end: (Int, Int)) -> Piece {
  Piece { gore, start: point(start), end: point(end) }
}

fn split_in_twelve(start: (Int, Int), end: (Int, Int)) -> List<Piece> {
  split_segment(12, point(start), point(end))
}

test "a segment is split on each edge that it crosses" {
  expect split_in_twelve((0, 20), (50, 70))
    == [piece(0, (0, 20), (10, 30)), piece(1, (10, 30), (40, 60)), piece(2, (40, 60), (50, 70))]
}

test "a segment goes the short way, over the prime meridian or the date line" {
  expect split_in_twelve((0, 10), (20, -10))
    == [piece(0, (0, 10), (10, 0)), piece(11, (10, 360), (20, 350))]
  expect split_in_twelve((0, 170), (20, -170))
    == [piece(5, (0, 170), (10, 180)), piece(6, (10, 180), (20, 190))]
  expect split_in_twelve((0, 725), (20, -350)) == [piece(0, (0, 5), (20, 10))]
}

test "a segment that only touches an edge leaves nothing in the gore beyond it" {
  expect split_in_twelve((0, 30), (5, 60)) == [piece(1, (0, 30), (5, 60))]
  expect split_in_twelve((5, 60), (0, 30)) == [piece(1, (5, 60), (0, 30))]
  expect split_in_twelve((5, 0), (0, -30)) == [piece(11, (5, 360), (0, 330))]
}

test "a segment along an edge goes to the gore on its east" {
  expect split_in_twelve((-90, 30), (90, 30)) == [piece(1, (-90, 30), (90, 30))]
}

test "half a turn goes the way it was written" {
  expect split_segment(2, point((0, 0)), point((9, 180))) == [piece(0, (0, 0), (9, 180))]
  expect split_segment(2, point((0, 0)), point((9, -180))) == [piece(1, (0, 360), (9, 180))]
}

test "a single gore meets itself" {
  expect split_segment(1, point((0, -10)), point((20, 10)))
    == [piece(0, (0, 350), (10, 360)), piece(0, (10, 0), (20, 10))]
}

test "each split is on the straight line between the ends" (
  count: UpToAHundredGores,
  start: Point,
  end: Point,
) {
  pieces = split_segment(count, start, end)
  span = pieces.sum(each_piece => (each_piece.end.longitude - each_piece.start.longitude).abs())
  expect span <= 180_000

  var covered = 0
  for crossing in pieces[..pieces.size - 1] {
    covered += (crossing.end.longitude - crossing.start.longitude).abs()
    exact = F64(start.latitude) + F64(end.latitude - start.latitude) * F64(covered) / F64(span)
    expect (F64(crossing.end.latitude) - exact).abs() <= 0.5
  }
}

test "a border is split at the same places from either end" (
  count: UpToAHundredGores,
  start: Point,
  end: Point,
) {
  backward = split_segment(count, end, start).reversed()
  expect split_segment(count, start, end)
    == backward.map(back => Piece { gore: back.gore, start: back.end, end: back.start })
}
