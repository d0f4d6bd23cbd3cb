import ./gores { UpToAHundredGores }

fn gores_by_page(layout: Layout) -> List<List<Int>> {
  List.filled_by(layout.page_count(), page => layout.cells_on(page).map(cell => cell.gore))
}

test "a 100 mm globe takes two pages of A4" {
  expect gores_by_page(Layout(:a4, 12, 100 * mm)) == [[0, 1, 2, 3, 4, 5], [6, 7, 8, 9, 10, 11]]
}

test "short gores go in rows, on one page" {
  layout = Layout(:a4, 12, 40 * mm)
  expect layout.page_count() == 1

  cells = layout.cells_on(0)
  expect cells[0] == Cell { gore: 0, part: 0, left: 19_500, top: 10_000 }
  expect cells[7] == Cell { gore: 7, part: 0, left: 48_500, top: 84_832 }
}

test "a gore that's too wide is refused, and never shrunk" {
  expect Layout(:a4, 1, 60_478) succeeds
  expect Layout(:a4, 1, 60_479) fails TooWide { gore_width: 190_001 }
}

test "a gore that's too tall is cut into as few parts as fit" {
  expect Layout(:a4, 12, 165 * mm).parts == 1
  expect Layout(:a4, 12, 166 * mm).parts == 2
  expect Layout(:a4, 12, 400 * mm).parts == 3
  expect Layout(:a3, 12, 400 * mm).parts == 2
}

test "a gore is refused if it's too wide with its tab" {
  expect Layout(:a4, 1, 54_112, 20 * mm) succeeds
  expect Layout(:a4, 1, 54_113, 20 * mm) fails TooWide { gore_width: 190_002 }
}

test "a tab below can take one more part, but never cuts a gore that fits whole" {
  expect Layout(:a4, 12, 165 * mm, 20 * mm).parts == 1
  expect Layout(:a4, 12, 330 * mm).parts == 2
  expect Layout(:a4, 12, 330 * mm, 2 * mm).parts == 3
  expect Layout(:a4, 12, 328 * mm, 2 * mm).parts == 2
}

test "a narrow gore's tab takes no more paper until it reaches past the caption" {
  expect Layout(:a4, 12, 70 * mm, 3 * mm).cell_width == 26_000
  expect Layout(:a4, 12, 70 * mm, 20 * mm).cell_width == 13_000 + 9163 + 20_000
}

test "the largest globe has room for a millidegree and the largest tab" {
  paper = each(Paper.all)
  diameter = (paper.usable_width() - 20 * mm) * 360_000 * 113 / 355
  expect Layout(paper, 360_000, diameter, 20 * mm).parts == 180_000
}

type ClassroomGlobe = Int where 1 <= it <= 1000 * mm

test "each part of each gore is on exactly one page" (
  paper: Paper,
  count: UpToAHundredGores,
  diameter: ClassroomGlobe,
  tab: TabLength?,
) {
  layout = Layout(paper, count, diameter, tab) catch _ { return }
  var expected = List<(Int, Int)>(), placed = List<(Int, Int)>()
  for gore in 0..count {
    for part in 0..layout.parts { expected.push((gore, part)) }
  }

  for page in 0..layout.page_count() {
    for cell in layout.cells_on(page) { placed.push((cell.gore, cell.part)) }
  }

  expect placed == expected
}
