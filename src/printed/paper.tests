// Tests that the strips are at true size, and where they lie on the pages and on printed sheets.
import math { pi }
import ../layout { Layout, Paper }
import ../lengths { mm }
import ../measure {
  between, corners, extent_of, height_of, label_of, offset_of, outline_of, pages_in, strips_in,
  to_number,
}
import ../pages { Booklet, printed, printed_pages }
import ./sizes { DiameterToPack, GoresThatFitA4, GoresToPack, WholeOrCutDiameter }

test "the outlines are inside the margins, and add up to the ball's girth" (
  paper: Paper,
  count: GoresThatFitA4,
  diameter: WholeOrCutDiameter,
) {
  layout = Layout(paper, count, diameter * mm)
  var total_height = 0.0
  for strip in strips_in(printed(Booklet(layout, none, []))) {
    (left, top) = corners(between(strip, "translate(", ")").replace(" ", ","))[0]
    for (x, y) in outline_of(strip) {
      expect 10.0 <= left + x + 0.001 and left + x - 0.001 <= F64(paper.width) / 1000.0 - 10.0
      expect 10.0 <= top + y <= F64(paper.height) / 1000.0 - 10.0
    }

    total_height += height_of(strip)
  }

  // Each gore runs from pole to pole, which is half the way around.
  expect (2.0 * total_height / F64(count) - pi * F64(diameter)).abs() <= 0.003
}

// The standard sizes, in millimeters.
table sheet_size(paper: Paper) -> (F64, F64) {
  :a4      => (210.0, 297.0)
  :a3      => (297.0, 420.0)
  :letter  => (215.9, 279.4)
  :tabloid => (279.4, 431.8)
}

// How far down a long picture a browser goes for each sheet, in its pixels of 1/96 inch. These were
// measured in Chromium, and test/print.py checks the outcome there.
table pixels_per_sheet(paper: Paper) -> F64 {
  :a4      => 1123.0
  :a3      => 1588.0
  :letter  => 1056.0
  :tabloid => 1632.0
}

// Where a browser starts a sheet, in millimeters, rounded down to three decimals.
fn sheet_top(paper: Paper, sheet: Int) -> F64 {
  (F64(sheet) * pixels_per_sheet(paper) * 25_400.0 / 96.0).floor() / 1000.0
}

test "a unit is a millimeter, and each page prints on one sheet with no scaling" {
  paper = each(Paper.all)
  (width, height) = sheet_size(paper)
  booklet = Booklet(Layout(paper, 12, 300 * mm), none, [])
  page_count = booklet.layout.page_count()
  expect page_count >= 3

  // The whole booklet is what's printed, and a single page is what --out saves.
  (first, end) = each((0, page_count), (0, 1), (page_count - 1, page_count))
  svg = printed_pages(booklet, first, end)
  total = (sheet_top(paper, end - first - 1) + height).round_to(3)
  expect svg.starts_with(
    `<svg xmlns="http://www.w3.org/2000/svg" `
      + "width=\"{width}mm\" height=\"{total}mm\" viewBox=\"0 0 {width} {total}\" "
      + `preserveAspectRatio="none" `
  )
  expect svg.count("<style>") == 1
  expect between(svg, "<style>", "</style>") == "@page \{ size: {width}mm {height}mm; margin: 0 }"
  for transform in svg.split_text(`transform="`).list()[1..] {
    expect transform.starts_with("translate(") and transform.cut('"').0.count("(") == 1
  }

  pages = pages_in(svg)
  expect pages.size == end - first
  for at, page in pages {
    expect offset_of(page) == (0.0, sheet_top(paper, at))
    expect page.contains(">Page {first + at + 1} of {page_count} ")
  }
}

test "every page has a line that's 50 mm long, inside the margins and below the gores" (
  paper: Paper,
  count: GoresThatFitA4,
  diameter: WholeOrCutDiameter,
) {
  (width, height) = sheet_size(paper)
  for page in pages_in(printed(Booklet(Layout(paper, count, diameter * mm), none, []))) {
    footer = page.cut_text("<g transform").1 else panic("a page has no footer")
    expect footer.contains(">This line is 50 mm at true size<")

    // The line has a tick at each end.
    path = between(footer, `<path d="M`, "/>")
    left = to_number(path.cut(',').0)
    expect path == "{left},-1.5v1.5h50v-1.5\" fill=\"none\" stroke=\"black\" stroke-width=\"0.15\""

    (x, y) = offset_of("transform{footer}")
    expect 10.0 <= x + left and x + left + 50.0 <= width - 9.999 and y <= height - 10.0
    for strip in strips_in(page) { expect offset_of(strip).1 + height_of(strip) + 9.0 < y - 3.0 }
  }
}

// These take up to hundreds of pages, so that an error in the pages' spacing would add up. At
// 1300 mm, 22 gores are the fewest that fit A4.
type GoresForManyPages = Int where 22 <= it <= 40
type DiameterForManyPages = Int where 100 <= it <= 1300

test "however many pages a browser prints, each gore is inside the margins of its own sheet" (
  paper: Paper,
  count: GoresForManyPages,
  diameter: DiameterForManyPages,
) {
  pages = pages_in(printed(Booklet(Layout(paper, count, diameter * mm), none, [])))
  for at, page in pages {
    below_edge = offset_of(page).1 - sheet_top(paper, at)
    for strip in strips_in(page) {
      extent = extent_of(strip)
      expect 9.999 <= below_edge + extent.top
      expect below_edge + extent.bottom <= sheet_size(paper).1 - 10.0
    }
  }
}

// The strips of a page are inside its margins and above its footer, and are over 2 mm apart.
pub fn expect_room_for_strips(paper: Paper, page: Str) {
  (width, height) = sheet_size(paper)
  extents = strips_in(page).map(strip => extent_of(strip))
  for at, a in extents {
    // The footer takes the last 8 mm above the margin.
    expect 9.999 <= a.left and a.right <= width - 9.999
    expect 10.0 <= a.top and a.bottom <= height - 18.0
    for b in extents[..at] { expect a.left > b.right + 2.0 or a.top > b.bottom + 2.0 }
  }
}

test "each part of each gore is printed once, under its own name and clear of the others" (
  paper: Paper,
  count: GoresToPack,
  diameter: DiameterToPack,
) {
  layout = Layout(paper, count, diameter * mm)
  var labels = List<Text>(), expected = List<Text>()
  for page in pages_in(printed(Booklet(layout, none, []))) {
    expect_room_for_strips(paper, page)
    for strip in strips_in(page) { labels.push(copy label_of(strip).text) }
  }

  for gore in 1..=count {
    for part in 1..=layout.parts {
      expected.push(if layout.parts == 1 { "{gore}/{count}" } else { "{gore}-{part}" })
    }
  }

  expect labels == expected
}

test "the outlines and the parallels are as wide as their share of the ball" (
  count: GoresThatFitA4,
  diameter: WholeOrCutDiameter,
) {
  layout = Layout(:a4, count, diameter * mm)
  mm_per_degree = pi * F64(diameter) / 360.0
  for parts in strips_in(printed(Booklet(layout, none, []))).chunks(layout.parts) {
    var top = 0.0, parallels = List<Int>()
    for part in parts {
      var on_edge = outline_of(part)
      for line in part.lines().filter(each_line => each_line.contains(`class="parallel"`)) {
        [west, east] = corners(between(line, ` d="`, `"`)) else panic("a parallel has two ends")
        expect west == (-east.0, east.1)
        on_edge.push(east)
        parallels.push(((top + east.1) / mm_per_degree * 100.0).round().to_int_clamped(0, 18_000))
      }

      for (x, y) in on_edge {
        half_width = 180.0 / F64(count) * ((top + y) / mm_per_degree).to_radians().sin()
        expect (x.abs() / mm_per_degree - half_width).abs() <= 0.002
      }

      top += height_of(part)
    }

    // They're every 15 degrees from the north pole, but for where the gore is cut.
    every_15 = List.filled_by(11, at => 1500 * (at + 1))
    expect parallels.sorted() == every_15.filter(down => down * layout.parts % 18_000 != 0)
  }
}
