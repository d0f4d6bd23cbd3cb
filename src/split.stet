// Splits coastlines where they cross the edges of gores.
part proofs/split

import ./gores { Count, edge, full_turn }
import ./points { Latitude, Point, Run, half_turn, is_same_place, run_between }

// A straight stretch of coast within one gore.
pub data Piece { gore: Int, start: Point, end: Point }
  where 0 <= start.longitude <= full_turn and 0 <= end.longitude <= full_turn

pub spec fn is_inside_its_gore(count: Count, piece: Piece) -> Bool {
  0 <= piece.gore < count
    and edge(count, piece.gore) <= piece.start.longitude <= edge(count, piece.gore + 1)
    and edge(count, piece.gore) <= piece.end.longitude <= edge(count, piece.gore + 1)
}

// Whether `east` is on the west edge of its gore, just across the seam from `west`.
spec fn face_each_other(
  count: Count,
  west_gore: Int,
  west: Point,
  east_gore: Int,
  east: Point,
) -> Bool {
  0 <= west_gore < count
    and east_gore == if west_gore == count - 1 { 0 } else { west_gore + 1 }
    and west.longitude == edge(count, west_gore + 1)
    and east.longitude == edge(count, east_gore)
    and west.latitude == east.latitude
}

// Whether `next` takes up the coast on the edge where `piece` leaves off, at the same latitude.
spec fn meet_at_a_seam(count: Count, piece: Piece, next: Piece) -> Bool {
  face_each_other(count, piece.gore, piece.end, next.gore, next.start)
    or face_each_other(count, next.gore, next.start, piece.gore, piece.end)
}

spec fn total_span(pieces: [Piece]) -> Int {
  pieces.sum(piece => (piece.end.longitude - piece.start.longitude).abs())
}

// Whether `latitude` is within half a millidegree of a straight line, `covered` along its `span`.
spec fn is_on_line(start: Int, end: Int, span: Int, covered: Int, latitude: Int) -> Bool {
  2 * ((latitude - start) * span - (end - start) * covered).abs() <= span
}

// Whether each piece ends on the straight line from `start` to `end`.
spec fn follow_line(pieces: [Piece], start: Point, end: Point, span: Int) -> Bool {
  every at, piece in pieces {
    is_on_line(start.latitude, end.latitude, span, total_span(pieces[..at + 1]), piece.end.latitude)
  }
}

// How far a segment has to go, in its own direction, to reach a meridian.
pub spec fn distance_to(start: Point, end: Point, meridian: Int) -> Int {
  east = meridian - start.longitude
  (if run_between(start, end) < 0 { -east } else { east }).floor_mod(full_turn)
}

// Whether a point is between a segment's ends, and within half a millidegree of latitude of it.
spec fn is_on_segment(point: Point, start: Point, end: Point) -> Bool {
  span = run_between(start, end).abs()
  covered = distance_to(start, end, point.longitude)
  covered <= span and is_on_line(start.latitude, end.latitude, span, covered, point.latitude)
}

// Whether a piece lies along a segment and runs the same way.
spec fn is_stretch_of(piece: Piece, start: Point, end: Point) -> Bool {
  run = piece.end.longitude - piece.start.longitude
  is_on_segment(piece.start, start, end)
    and is_on_segment(piece.end, start, end)
    and run.sign() == run_between(start, end).sign()
    and distance_to(start, end, piece.start.longitude) + run.abs()
      == distance_to(start, end, piece.end.longitude)
}

// Whether a segment passes over the west edge of a gore, and doesn't just start or end on it.
pub spec fn crosses_west_edge(count: Count, gore: Int, start: Point, end: Point) -> Bool {
  0 <= gore < count
    and 0 < distance_to(start, end, edge(count, gore)) < run_between(start, end).abs()
}

// Whether two pieces of a segment meet on the west edge of `gore`, where the segment crosses it.
pub spec fn meet_at_crossing(
  count: Count,
  gore: Int,
  west: Piece,
  east: Piece,
  start: Point,
  end: Point,
) -> Bool {
  is_westward = run_between(start, end) < 0
  west_tip = if is_westward { west.start } else { west.end }
  east_tip = if is_westward { east.end } else { east.start }
  east.gore == gore
    and face_each_other(count, west.gore, west_tip, gore, east_tip)
    and is_on_segment(east_tip, start, end)
}

// Returns the latitude of a segment that spans `span` of longitude, `covered` along the way.
// A tie rounds north, so that it doesn't matter which end of the segment comes first.
fn latitude_along(start: Latitude, end: Latitude, span: Run, covered: Run) -> Latitude {
  require 0 < covered < span

  claim is_on_line(start, end, span, covered, result)

  start + (2 * (end - start) * covered + span).floor_div(2 * span)
}

// Returns a segment's pieces, in order from its start to its end.
pub fn split_segment(count: Count, start: Point, end: Point) -> List<Piece> {
  claim never panics
  claim terminates
  claim 0 < result.size <= half_turn + 1
  claim is_same_place(result[0].start, start) and is_same_place(result[result.size - 1].end, end)
  claim every piece in result { is_inside_its_gore(count, piece) }
  claim every at in 1..result.size { meet_at_a_seam(count, result[at - 1], result[at]) }

  // No stretch is skipped or drawn twice.
  claim total_span(result) == run_between(start, end).abs()
  claim follow_line(result, start, end, total_span(result))
  claim every piece in result { is_stretch_of(piece, start, end) }

  // A segment that runs north or south is one piece. Along an edge, it's in the gore to the east.
  claim if run_between(start, end) == 0 {
    result.size == 1 and result[0].gore == gores.index_of(count, start.longitude)
  }

  run = run_between(start, end)
  span = run.abs()
  is_westward = run < 0
  direction = if is_westward { -1 } else { 1 }

  // A segment that leaves an edge going west starts in the gore to the west of it.
  meridian = start.longitude.floor_mod(full_turn)
  first_meridian = if is_westward and meridian == 0 { full_turn } else { meridian }
  var gore = gores.index_of(count, if is_westward { first_meridian - 1 } else { first_meridian })
  var here = Point { latitude: start.latitude, longitude: first_meridian }
  var pieces = List<Piece>(), covered = 0

  loop {
    decreases span - covered
    invariant is_inside_its_gore(count, Piece { gore, start: here, end: here })
    invariant (start.longitude + direction * covered - here.longitude).floor_mod(full_turn) == 0
    invariant 0 <= covered <= span and covered == total_span(pieces)
    invariant every piece in pieces { is_inside_its_gore(count, piece) }
    invariant follow_line(pieces, start, end, span)
    invariant pieces.size <= covered and (covered < span or span == 0)
    invariant here.longitude != edge(count, if is_westward { gore } else { gore + 1 })
    invariant distance_to(start, end, here.longitude) == covered and is_on_segment(here, start, end)
    invariant every piece in pieces { is_stretch_of(piece, start, end) }

    exit = edge(count, if is_westward { gore } else { gore + 1 })
    room = (exit - here.longitude).abs()
    if span - covered <= room { break }

    covered += room
    latitude = latitude_along(start.latitude, end.latitude, span, covered)

    // These two steps save the prover a long search.
    prove distance_to(start, end, exit) == covered
    prove is_stretch_of(
      Piece { gore, start: here, end: Point { latitude, longitude: exit } },
      start,
      end,
    )

    pieces.push(Piece { gore, start: here, end: Point { latitude, longitude: exit } })
    gore = (gore + direction).floor_mod(count)
    here = Point { latitude, longitude: edge(count, if is_westward { gore + 1 } else { gore }) }
  }

  last = Point { latitude: end.latitude, longitude: here.longitude + direction * (span - covered) }
  pieces.push(Piece { gore, start: here, end: last })
  pieces
}
