fn gores_by_page(layout: Layout) -> List<List<Int>> {
  List.filled_by(layout.page_count(), page => layout.cells_on(page).map(cell => cell.gore))
}

test "a 100 mm globe takes two pages of A4" {
  expect gores_by_page(Layout(:a4, 12, 100 * mm)) == [[0, 1, 2, 3, 4, 5], [6, 7, 8, 9, 10, 11]]
}

test "short gores go in rows, on one page" {
  layout = Layout(:a4, 12, 40 * mm)
  expect layout.page_count() == 1

  cells = layout.cells_on(0)
  expect cells[0] == Cell { gore: 0, left: 19_500, top: 10_000 }
  expect cells[7] == Cell { gore: 7, left: 48_500, top: 84_832 }
}

test "a gore that doesn't fit is refused, and never shrunk" {
  expect Layout(:a4, 1, 60_478) succeeds
  expect Layout(:a4, 1, 60_479) fails :too_wide
  expect Layout(:a4, 12, 165 * mm) succeeds
  expect Layout(:a4, 12, 166 * mm) fails :too_tall
}

type FewGores = Int where 1 <= it <= 100
type DeskGlobe = Int where 1 <= it <= 200 * mm

test "each gore is on exactly one page" (paper: Paper, count: FewGores, diameter: DeskGlobe) {
  layout = Layout(paper, count, diameter) catch _ { return }
  expect gores_by_page(layout).flat_map(page => page) == List.filled_by(count, gore => gore)
}
