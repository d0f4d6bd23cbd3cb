// Follows a gore's share through its parts and onto the pages.
part of pages

// Both ends of every piece are printed on its gore. So the pieces that meet across a seam still do,
// wherever the gores are cut into parts.
pub proof fn both_ends_are_printed(booklet: Booklet, gore: Int, piece: Piece) {
  require 0 <= gore < booklet.layout.count, booklet.shares[gore].has(piece)
  claim booklet.prints_on(gore, piece.start) and booklet.prints_on(gore, piece.end)

  parts = booklet.layout.parts
  bands.both_ends_survive(parts, piece)
  prove every part in 0..parts {
    if bands.band_of(parts, part).trim(piece) is some(kept) {
      booklet.prints_on(gore, kept.start) and booklet.prints_on(gore, kept.end)
    }
  } by {
    a_trimmed_piece_is_printed(booklet, gore, part, piece)
  }
}

proof fn a_trimmed_piece_is_printed(booklet: Booklet, gore: Int, part: Int, piece: Piece) {
  require 0 <= gore < booklet.layout.count, 0 <= part < booklet.layout.parts
  require booklet.shares[gore].has(piece)
  claim if bands.band_of(booklet.layout.parts, part).trim(piece) is some(kept) {
    booklet.prints_on(gore, kept.start) and booklet.prints_on(gore, kept.end)
  }

  layout.every_part_is_on_a_page(booklet.layout, gore, part)
  if bands.band_of(booklet.layout.parts, part).trim(piece) is some(kept) {
    prove every page in 0..booklet.layout.page_count() {
      every cell in booklet.layout.cells_on(page) {
        if cell.holds(gore, part) {
          booklet.prints_on(gore, kept.start) and booklet.prints_on(gore, kept.end)
        }
      }
    } by {
      a_cell_is_printed(booklet, page, cell, kept)
    }
  }
}

proof fn a_cell_is_printed(booklet: Booklet, page: Int, cell: Cell, kept: Piece) {
  require 0 <= page < booklet.layout.page_count(), booklet.layout.cells_on(page).has(cell)
  require booklet.coast_in(cell).has(kept)
  claim booklet.prints_on(cell.gore, kept.start) and booklet.prints_on(cell.gore, kept.end)
}

proof fn a_shared_point_is_printed(booklet: Booklet, point: Point) {
  require any share in booklet.shares { reach(share, point) }
  claim booklet.prints(point)

  prove every gore, share in booklet.shares {
    every piece in share {
      booklet.prints_on(gore, piece.start) and booklet.prints_on(gore, piece.end)
    }
  } by {
    both_ends_are_printed(booklet, gore, piece)
  }
}
