// Prints a booklet for the tests in printed/. They read the finished SVG back, as someone with a
// ruler would, and share no geometry with the program.

pub fn printed(booklet: Booklet) -> Text { printed_pages(booklet, 0, booklet.layout.page_count()) }

pub fn printed_pages(booklet: Booklet, first: Int, end: Int) -> Text {
  var svg = List<u8>()
  booklet.write_svg(first, end, bytes => svg.extend(bytes))
  svg.into_text() else panic("the SVG isn't UTF-8")
}

// Draws one strip alone, which is quick however large its globe is.
pub fn printed_strip(booklet: Booklet, gore: Int, part: Int) -> Text {
  booklet.draw_cell(Cell { gore, part, left: 0, top: 0 }).text()
}
