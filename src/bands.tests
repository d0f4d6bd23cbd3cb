import ./points { at }

fn in_three_parts(start: Point, end: Point) -> List<(Point, Point)?> {
  List.filled_by(3, part => {
    band_of(3, part).trim(Piece { gore: 0, start, end }).map(piece => (piece.start, piece.end))
  })
}

test "a piece is cut on each parallel between two parts" {
  expect in_three_parts(at(-60, 0), at(60, 20))
    == [(at(30, 15), at(60, 20)), (at(-30, 5), at(30, 15)), (at(-60, 0), at(-30, 5))]
}

test "a piece that only touches a cut stays on its own side" {
  expect in_three_parts(at(30, 0), at(-30, 9)) == [none, (at(30, 0), at(-30, 9)), none]
}

test "a piece along a cut is in both parts, and one at a pole is kept" {
  along = (at(30, 0), at(30, 9))
  expect in_three_parts(along.0, along.1) == [along, along, none]
  expect in_three_parts(at(-90, 3), at(-90, 3)) == [none, none, (at(-90, 3), at(-90, 3))]
}

type FewParts = Int where 1 <= it <= 9
type Offset = Int where 0 <= it <= 180_000

test "the parts of a piece join up from its start to its end" (
  parts: FewParts,
  first: (Latitude, Offset),
  last: (Latitude, Offset),
) {
  start = Point { latitude: first.0, longitude: first.1 }
  end = Point { latitude: last.0, longitude: last.1 }
  var trimmed = List
    .filled_by(parts, part => band_of(parts, part))
    .filter_map(band => band.trim(Piece { gore: 0, start, end }))
  if start.latitude < end.latitude { trimmed.reverse() }

  // A piece along a cut is in two parts.
  if start.latitude == end.latitude { trimmed.dedup() }

  var here = start
  for piece in trimmed {
    expect piece.start == here
    expect min(first.1, last.1) <= piece.end.longitude <= max(first.1, last.1)
    here = piece.end
  }

  expect trimmed.size > 0 and here == end
}
