// Hands each gore its share of the coastlines.
import ./gores { Count }
import ./points { Coastline, Point, is_same_place }
import ./split { Piece, is_inside_its_gore, split_segment }

spec fn reach(pieces: [Piece], point: Point) -> Bool {
  any piece in pieces {
    is_same_place(piece.start, point) or is_same_place(piece.end, point)
  }
}

// Returns the pieces of all the segments, in order. An islet is one piece with no length.
fn split_coastline(count: Count, coastline: [Point]) -> List<Piece> {
  claim every piece in result { is_inside_its_gore(count, piece) }
  claim every point in coastline { reach(result, point) }

  if coastline is [islet] { return split_segment(count, islet, islet) }

  var pieces = List<Piece>()
  for at in 1..coastline.size {
    pieces.append(split_segment(count, coastline[at - 1], coastline[at]))
  }

  pieces
}

fn split_coastlines(count: Count, coastlines: [Coastline]) -> List<Piece> {
  claim every piece in result { is_inside_its_gore(count, piece) }
  claim every coastline in coastlines {
    every point in coastline { reach(result, point) }
  }

  var pieces = List<Piece>()
  for coastline in coastlines { pieces.append(split_coastline(count, coastline)) }
  pieces
}

// Returns the pieces that each gore has to show, by the gore's index.
pub fn share_out(count: Count, coastlines: [Coastline]) -> List<List<Piece>> {
  claim result.size == count

  // A gore has only what lies between its own edges.
  claim every gore, share in result {
    every piece in share { piece.gore == gore and is_inside_its_gore(count, piece) }
  }

  // No point is lost.
  claim every coastline in coastlines {
    every point in coastline {
      any share in result { reach(share, point) }
    }
  }

  pieces = split_coastlines(count, coastlines)
  var shares = List.filled(count, List<Piece>())
  for piece in pieces { shares[piece.gore].push(piece) }
  shares
}
