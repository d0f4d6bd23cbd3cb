// Shows that a segment is split at every edge that it crosses.
part of split

// However long a segment is, each edge that it crosses has a piece of it on both sides.
pub proof fn every_crossing_is_split(count: Count, gore: Int, start: Point, end: Point) {
  require crosses_west_edge(count, gore, start, end)
  claim any west in split_segment(count, start, end) {
    any east in split_segment(count, start, end) {
      meet_at_crossing(count, gore, west, east, start, end)
    }
  }

  pieces = split_segment(count, start, end)
  goal = distance_to(start, end, edge(count, gore))
  last = pieces[pieces.size - 1]
  same_place_same_distance(start, end, pieces[0].start, start)
  prove distance_to(start, end, last.end.longitude) == run_between(start, end).abs()

  // The first piece that gets as far as the edge has to stop there, and the next one goes on.
  if pieces.find_where(piece => distance_to(start, end, piece.end.longitude) >= goal) is some(at) {
    piece = pieces[at]
    if at > 0 {
      a_seam_is_one_place(count, pieces[at - 1], piece)
      same_place_same_distance(start, end, pieces[at - 1].end, piece.start)
    }

    a_piece_stops_at_an_edge(count, gore, piece, start, end)
    a_seam_is_a_crossing(count, gore, piece, pieces[at + 1], start, end)
  }
}

proof fn same_place_same_distance(start: Point, end: Point, a: Point, b: Point) {
  require is_same_place(a, b)
  claim distance_to(start, end, a.longitude) == distance_to(start, end, b.longitude)
}

proof fn a_seam_is_one_place(count: Count, piece: Piece, next: Piece) {
  require meet_at_a_seam(count, piece, next)
  claim is_same_place(piece.end, next.start)
}

proof fn a_piece_stops_at_an_edge(count: Count, gore: Int, piece: Piece, start: Point, end: Point) {
  require 0 <= gore < count, is_inside_its_gore(count, piece), is_stretch_of(piece, start, end)
  require distance_to(start, end, piece.start.longitude)
    < distance_to(start, end, edge(count, gore))
    <= distance_to(start, end, piece.end.longitude)
  claim piece.end.longitude.floor_mod(full_turn) == edge(count, gore)
  claim distance_to(start, end, piece.end.longitude) == distance_to(start, end, edge(count, gore))
}

proof fn a_seam_is_a_crossing(
  count: Count,
  gore: Int,
  piece: Piece,
  next: Piece,
  start: Point,
  end: Point,
) {
  require crosses_west_edge(count, gore, start, end), meet_at_a_seam(count, piece, next)
  require is_inside_its_gore(count, piece),
    is_stretch_of(piece, start, end),
    is_stretch_of(next, start, end)
  require piece.end.longitude.floor_mod(full_turn) == edge(count, gore)
  claim if run_between(start, end) < 0 {
    meet_at_crossing(count, gore, next, piece, start, end)
  } else {
    meet_at_crossing(count, gore, piece, next, start, end)
  }
}
