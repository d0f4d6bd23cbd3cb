// Returns a picture of the cells that are inside some rings, on a grid of eight by four.
fn picture(rings: [List<(F64, F64)>]) -> List<Text> {
  var grid = Grid(0.4, 0.4)
  for ring in rings {
    for at, corner in ring { grid.add_line(corner, ring[(at + 1) % ring.size]) }
  }

  grid.spans().map(spans => {
    centers = List.filled_by(8, column => -0.35 + 0.1 * F64(column))
    centers.map(x => if spans.any(span => span.left < x < span.right) { "#" } else { "." }).join("")
  })
}

const whole: List<(F64, F64)> = [(-0.4, 0.0), (0.4, 0.0), (0.4, 0.4), (-0.4, 0.4)]
const wedge: List<(F64, F64)> = [(-0.4, 0.0), (0.4, 0.0), (-0.4, 0.4)]

test "a cell is inside if its center is, out to the grid's edges" {
  expect picture([whole]) == ["########", "########", "########", "########"]
  expect picture([wedge]) == ["#######.", "#####...", "###.....", "#......."]
}

test "each line swaps inside and outside" {
  expect picture([whole, wedge]) == [".......#", ".....###", "...#####", ".#######"]
  expect picture([wedge, wedge]).all(row => row == "........")
}

test "a corner that's level with a row's centers is counted once" {
  diamond: List<(F64, F64)> = [(0.0, 0.05), (0.2, 0.15), (0.0, 0.25), (-0.2, 0.15)]
  expect picture([diamond]) == ["........", "..####..", "........", "........"]
}
