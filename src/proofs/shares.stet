// Shows that what's true of the list of all pieces is still true once they're handed to the gores.
part of shares

spec fn are_handed_out(pieces: [Piece], shares: [List<Piece>]) -> Bool {
  every piece in pieces {
    0 <= piece.gore < shares.size and shares[piece.gore].has(piece)
  }
}

proof fn a_point_goes_with_its_piece(pieces: [Piece], shares: [List<Piece>], point: Point) {
  require are_handed_out(pieces, shares), reach(pieces, point)
  claim any share in shares { reach(share, point) }
}

proof fn a_seam_goes_with_its_pieces(
  count: Count,
  pieces: [Piece],
  shares: [List<Piece>],
  start: Point,
  end: Point,
) {
  require shares.size == count,
    are_handed_out(pieces, shares),
    have_segment(count, pieces, start, end)
  claim seams_meet(count, shares, start, end)

  prove are_handed_out(split_segment(count, start, end), shares)
  prove every gore in 0..count {
    if crosses_west_edge(count, gore, start, end) {
      any west in shares[if gore == 0 { count - 1 } else { gore - 1 }] {
        any east in shares[gore] { meet_at_crossing(count, gore, west, east, start, end) }
      }
    }
  } by {
    split.every_crossing_is_split(count, gore, start, end)
  }
}
