fn gores_by_page(layout: Layout) -> List<List<Int>> {
  List.filled_by(layout.page_count(), page => layout.cells_on(page).map(cell => cell.gore))
}

test "a 100 mm globe takes two pages of A4" {
  expect gores_by_page(Layout(:a4, 12, 100 * mm)) == [[0, 1, 2, 3, 4, 5], [6, 7, 8, 9, 10, 11]]
}

test "short gores go in rows, on one page" {
  layout = Layout(:a4, 12, 40 * mm)
  expect layout.page_count() == 1

  cells = layout.cells_on(0)
  expect cells[0] == Cell { gore: 0, part: 0, left: 19_500, top: 10_000 }
  expect cells[7] == Cell { gore: 7, part: 0, left: 48_500, top: 84_832 }
}

test "a gore that's too wide is refused, and never shrunk" {
  expect Layout(:a4, 1, 60_478) succeeds
  expect Layout(:a4, 1, 60_479) fails TooWide { gore_width: 190_001 }
}

test "a gore that's too tall is cut into as few parts as fit" {
  expect Layout(:a4, 12, 165 * mm).parts == 1
  expect Layout(:a4, 12, 166 * mm).parts == 2
  expect Layout(:a4, 12, 400 * mm).parts == 3
  expect Layout(:a3, 12, 400 * mm).parts == 2
}

type FewGores = Int where 1 <= it <= 100
type ClassroomGlobe = Int where 1 <= it <= 1000 * mm

test "each part of each gore is on exactly one page" (
  paper: Paper,
  count: FewGores,
  diameter: ClassroomGlobe,
) {
  layout = Layout(paper, count, diameter) catch _ { return }
  var expected = List<(Int, Int)>(), placed = List<(Int, Int)>()
  for gore in 0..count {
    for part in 0..layout.parts { expected.push((gore, part)) }
  }

  for page in 0..layout.page_count() {
    for cell in layout.cells_on(page) { placed.push((cell.gore, cell.part)) }
  }

  expect placed == expected
}
