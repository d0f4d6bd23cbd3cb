// Hands each gore its share of the coastlines.
part proofs/shares

import ./gores { Count }
import ./points { Coastline, Point, is_same_place }
import ./split { Piece, crosses_west_edge, is_inside_its_gore, meet_at_crossing, split_segment }

pub spec fn reach(pieces: [Piece], point: Point) -> Bool {
  any piece in pieces {
    is_same_place(piece.start, point) or is_same_place(piece.end, point)
  }
}

// The pieces of each of a coastline's segments, in order.
spec fn pieces_of(count: Count, coastline: [Point]) -> [Piece] {
  if coastline.size == 1 { return split_segment(count, coastline[0], coastline[0]) }
  range_list(1, coastline.size)
    .flat_map(at => split_segment(count, coastline[at - 1], coastline[at]))
}

spec fn all_pieces(count: Count, coastlines: [Coastline]) -> [Piece] {
  coastlines.flat_map(coastline => pieces_of(count, coastline))
}

spec fn have_segment(count: Count, pieces: [Piece], start: Point, end: Point) -> Bool {
  every piece in split_segment(count, start, end) { pieces.has(piece) }
}

// Whether both gores at each edge that a segment crosses have a piece that reaches the crossing.
pub spec fn seams_meet(count: Count, shares: [List<Piece>], start: Point, end: Point) -> Bool {
  opaque
  shares.size == count and every gore in 0..count {
    if crosses_west_edge(count, gore, start, end) {
      any west in shares[if gore == 0 { count - 1 } else { gore - 1 }] {
        any east in shares[gore] { meet_at_crossing(count, gore, west, east, start, end) }
      }
    }
  }
}

// Returns the pieces of all the segments, in order. An islet is one piece with no length.
fn split_coastline(count: Count, coastline: [Point]) -> List<Piece> {
  claim result == pieces_of(count, coastline)
  claim every piece in result { is_inside_its_gore(count, piece) }
  claim every point in coastline { reach(result, point) }
  claim every at in 1..coastline.size {
    have_segment(count, result, coastline[at - 1], coastline[at])
  }

  if coastline is [islet] { return split_segment(count, islet, islet) }

  var pieces = List<Piece>()
  for at in 1..coastline.size {
    pieces.append(split_segment(count, coastline[at - 1], coastline[at]))
  }

  pieces
}

fn split_coastlines(count: Count, coastlines: [Coastline]) -> List<Piece> {
  claim result == all_pieces(count, coastlines)
  claim every piece in result { is_inside_its_gore(count, piece) }
  claim every coastline in coastlines {
    every point in coastline { reach(result, point) }
  }

  claim every coastline in coastlines {
    every at in 1..coastline.size {
      have_segment(count, result, coastline[at - 1], coastline[at])
    }
  }

  var pieces = List<Piece>()
  for coastline in coastlines { pieces.append(split_coastline(count, coastline)) }
  pieces
}

// Returns the pieces that each gore has to show, by the gore's index.
pub fn share_out(count: Count, coastlines: [Coastline]) -> List<List<Piece>> {
  claim never panics
  claim terminates
  claim result.size == count

  // A gore has only what lies between its own edges.
  claim every gore, share in result {
    every piece in share { piece.gore == gore and is_inside_its_gore(count, piece) }
  }

  // Each piece of each segment goes to its gore, once and in order, and nothing else does.
  claim every gore, share in result {
    share == all_pieces(count, coastlines).filter(piece => piece.gore == gore)
  }

  // No point is lost.
  claim every coastline in coastlines {
    every point in coastline {
      any share in result { reach(share, point) }
    }
  }

  // No gore loses its piece of a segment, even one that has none of the coastline's points.
  claim every coastline in coastlines {
    every at in 1..coastline.size { seams_meet(count, result, coastline[at - 1], coastline[at]) }
  }

  pieces = split_coastlines(count, coastlines)
  var shares = List.filled(count, List<Piece>())
  for piece in pieces { shares[piece.gore].push(piece) }

  // These steps save the prover a long search.
  prove are_handed_out(pieces, shares)
  prove every coastline in coastlines {
    every point in coastline {
      any share in shares { reach(share, point) }
    }
  } by {
    a_point_goes_with_its_piece(pieces, shares, point)
  }

  prove every coastline in coastlines {
    every at in 1..coastline.size { seams_meet(count, shares, coastline[at - 1], coastline[at]) }
  } by {
    a_seam_goes_with_its_pieces(count, pieces, shares, coastline[at - 1], coastline[at])
  }

  shares
}
