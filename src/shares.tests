import ./gores { FewGores }
import ./points { at }

test "each gore gets its own pieces, in the order of the coast" {
  bay: Coastline = [at(0, 80), at(20, 100), at(40, 80)]
  islet: Coastline = [at(-5, -5)]
  shares = share_out(4, [bay, [], islet])

  expect shares[0] == [
    Piece { gore: 0, start: at(0, 80), end: at(10, 90) },
    Piece { gore: 0, start: at(30, 90), end: at(40, 80) },
  ]
  expect shares[1] == [
    Piece { gore: 1, start: at(10, 90), end: at(20, 100) },
    Piece { gore: 1, start: at(20, 100), end: at(30, 90) },
  ]
  expect shares[2].is_empty()
  expect shares[3] == [Piece { gore: 3, start: at(-5, 355), end: at(-5, 355) }]
}

test "the shares are the pieces of every segment, once each" (
  count: FewGores,
  coastlines: List<Coastline>,
) {
  var pieces = List<Piece>()
  for coastline in coastlines {
    for index, point in coastline {
      if coastline.size == 1 { pieces.append(split_segment(count, point, point)) }
      if index > 0 {
        pieces.append(split_segment(count, coastline[index - 1], point))
      }
    }
  }

  for gore, share in share_out(count, coastlines) {
    expect share == pieces.filter(piece => piece.gore == gore)
  }
}
