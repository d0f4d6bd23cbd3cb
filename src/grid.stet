// Works out which cells of a fine grid are inside a border, however tangled it is. All lengths are
// millimeters.

// No spot is more than 0.071 from the center of its cell. So one that gets the wrong color is that
// near a coast or an outline, and under its ink.
pub const cell_size = 0.1

// Each row marks the cells where it goes in or out of the border, and has one more to end in.
pub type Grid { left: F64, rows: List<List<Bool>> }

// Returns how many cells have their centers short of a distance.
fn cells_before(distance: F64) -> Int {
  (distance / cell_size - 0.5).ceil().to_int() else panic("a distance on paper is finite")
}

// The grid covers x from `-half_width` to `half_width`, and y from 0 to `height`.
pub fn Grid.new(half_width: F64, height: F64) -> Grid {
  row = List.filled(cells_before(2.0 * half_width) + 2, false)
  Grid { left: -half_width, rows: List.filled(cells_before(height), row) }
}

// Adds one straight line of the border.
pub fn Grid.add_line(edit self, start: (F64, F64), end: (F64, F64)) {
  ((x1, y1), (x2, y2)) = (start, end)
  for row in cells_before(min(y1, y2))..cells_before(max(y1, y2)) {
    // Rounding may put a row's center a hair past the end of a line that's nearly level.
    along = (((F64(row) + 0.5) * cell_size - y1) / (y2 - y1)).clamp(0.0, 1.0)
    edit is_marked = @rows[row][cells_before(x1 + (x2 - x1) * along - @left)]
    is_marked = not is_marked
  }
}

// Cells that are side by side, and all inside the border.
pub data Span { left: F64, right: F64, top: F64, bottom: F64 }

// Returns each row's spans, from the top down.
pub fn Grid.spans(self) -> List<List<Span>> {
  List.filled_by(@rows.size, row => {
    (top, bottom) = (F64(row) * cell_size, F64(row + 1) * cell_size)
    var spans = List<Span>(), entered: F64? = none
    for column, is_marked in @rows[row] {
      if not is_marked { continue }

      x = @left + F64(column) * cell_size
      if entered.take() is some(left) {
        spans.push(Span { left, right: x, top, bottom })
      } else {
        entered = x
      }
    }

    spans
  })
}
