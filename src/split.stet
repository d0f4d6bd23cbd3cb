// Splits coastlines where they cross the edges of gores.
import ./gores { Count, edge, full_turn }
import ./points { Latitude, Point, Run, half_turn, is_same_place, run_between }

// A straight stretch of coast within one gore.
pub data Piece { gore: Int, start: Point, end: Point }
  where 0 <= start.longitude <= full_turn and 0 <= end.longitude <= full_turn

pub spec fn is_inside_its_gore(count: Count, piece: Piece) -> Bool {
  0 <= piece.gore < count
    and edge(count, piece.gore) <= piece.start.longitude <= edge(count, piece.gore + 1)
    and edge(count, piece.gore) <= piece.end.longitude <= edge(count, piece.gore + 1)
}

// Whether `east` is on the west edge of its gore, just across the seam from `west`.
spec fn face_each_other(
  count: Count,
  west_gore: Int,
  west: Point,
  east_gore: Int,
  east: Point,
) -> Bool {
  0 <= west_gore < count
    and east_gore == if west_gore == count - 1 { 0 } else { west_gore + 1 }
    and west.longitude == edge(count, west_gore + 1)
    and east.longitude == edge(count, east_gore)
    and west.latitude == east.latitude
}

// Whether `next` takes up the coast on the edge where `piece` leaves off, at the same latitude.
spec fn meet_at_a_seam(count: Count, piece: Piece, next: Piece) -> Bool {
  face_each_other(count, piece.gore, piece.end, next.gore, next.start)
    or face_each_other(count, next.gore, next.start, piece.gore, piece.end)
}

spec fn total_span(pieces: [Piece]) -> Int {
  pieces.sum(piece => (piece.end.longitude - piece.start.longitude).abs())
}

// Whether `latitude` is within half a millidegree of a straight line, `covered` along its `span`.
spec fn is_on_line(start: Int, end: Int, span: Int, covered: Int, latitude: Int) -> Bool {
  2 * ((latitude - start) * span - (end - start) * covered).abs() <= span
}

// Whether each piece ends on the straight line from `start` to `end`.
spec fn follow_line(pieces: [Piece], start: Point, end: Point, span: Int) -> Bool {
  every at, piece in pieces {
    is_on_line(start.latitude, end.latitude, span, total_span(pieces[..at + 1]), piece.end.latitude)
  }
}

// Returns the latitude of a segment that spans `span` of longitude, `covered` along the way.
// A tie rounds north, so that it doesn't matter which end of the segment comes first.
fn latitude_along(start: Latitude, end: Latitude, span: Run, covered: Run) -> Latitude {
  require 0 < covered < span

  claim is_on_line(start, end, span, covered, result)

  start + (2 * (end - start) * covered + span).floor_div(2 * span)
}

// Returns a segment's pieces, in order from its start to its end.
pub fn split_segment(count: Count, start: Point, end: Point) -> List<Piece> {
  claim result.size > 0
  claim is_same_place(result[0].start, start) and is_same_place(result[result.size - 1].end, end)
  claim every piece in result { is_inside_its_gore(count, piece) }
  claim every at in 1..result.size { meet_at_a_seam(count, result[at - 1], result[at]) }

  // No stretch is skipped or drawn twice.
  claim total_span(result) == run_between(start, end).abs()
  claim follow_line(result, start, end, total_span(result))

  run = run_between(start, end)
  span = run.abs()
  is_westward = run < 0
  direction = if is_westward { -1 } else { 1 }

  // A segment that leaves an edge going west starts in the gore to the west of it.
  meridian = start.longitude.floor_mod(full_turn)
  first_meridian = if is_westward and meridian == 0 { full_turn } else { meridian }
  var gore = gores.index_of(count, if is_westward { first_meridian - 1 } else { first_meridian })
  var here = Point { latitude: start.latitude, longitude: first_meridian }
  var pieces = List<Piece>(), covered = 0

  loop {
    invariant is_inside_its_gore(count, Piece { gore, start: here, end: here })
    invariant (start.longitude + direction * covered - here.longitude).floor_mod(full_turn) == 0
    invariant 0 <= covered <= span and covered == total_span(pieces)
    invariant every piece in pieces { is_inside_its_gore(count, piece) }
    invariant follow_line(pieces, start, end, span)

    exit = edge(count, if is_westward { gore } else { gore + 1 })
    room = (exit - here.longitude).abs()
    if span - covered <= room { break }

    covered += room
    latitude = latitude_along(start.latitude, end.latitude, span, covered)
    pieces.push(Piece { gore, start: here, end: Point { latitude, longitude: exit } })
    gore = (gore + direction).floor_mod(count)
    here = Point { latitude, longitude: edge(count, if is_westward { gore + 1 } else { gore }) }
  }

  last = Point { latitude: end.latitude, longitude: here.longitude + direction * (span - covered) }
  pieces.push(Piece { gore, start: here, end: last })
  pieces
}
