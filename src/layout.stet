// Arranges the gores on pages, in rows of equal cells. All lengths are micrometers.
import ./bands { PartCount }
import ./gores { Count, full_turn }
import ./lengths { Length, TabLength, mm }
import ./points { half_turn }

pub table Paper | width: Int | height: Int {
  a4            | 210 * mm   | 297 * mm
  a3            | 297 * mm   | 420 * mm
  letter        | 215_900    | 279_400
  tabloid       | 279_400    | 431_800
}

pub const margin = 10 * mm
pub const footer_height = 8 * mm
const gap = 3 * mm

// A caption has a strip's name, and below that its meridians. These baselines are measured from the
// caption's top, and it ends a little below the second.
pub const name_baseline = 4500
pub const meridians_baseline = 7800
pub const caption_height = meridians_baseline + 1200
const caption_width = 26 * mm

fn Paper.usable_width(self) -> Int { @width - 2 * margin }
fn Paper.usable_height(self) -> Int { @height - 2 * margin - footer_height }

// Rounds up, and 355/113 is a hair over pi, so that what's drawn is never larger than its cell.
fn circumference(diameter: Length) -> Int { (diameter * 355).ceil_div(113) }

// Returns the length of paper that spans an angle along the equator or a gore's center line.
pub fn arc_length(diameter: Length, millidegrees: gores.Meridian) -> Int {
  // Pi is between these two, which are in hundred-millionths.
  spec under_pi = 314_159_265
  spec over_pi = 314_159_266

  // It's never short of the true length.
  claim result * 360_000 * 100_000_000 >= diameter * millidegrees * over_pi

  // It's over by less than 2 micrometers for rounding up, and a ten-millionth for using 355/113.
  spec ten_millionth = under_pi / 10_000_000
  claim (result - 2) * 360_000 * 100_000_000 < diameter * millidegrees * (under_pi + ten_millionth)

  (circumference(diameter) * millidegrees).ceil_div(full_turn)
}

// Returns how many parts a gore takes if none is longer than `room`.
fn parts_within(room: Int, diameter: Length) -> PartCount {
  // A gore that has to be cut has no part that's very short.
  claim if result > 1 and room > 0 {
    every part in 0..result {
      room < 4 * arc_length(diameter, bands.band_of(result, part).height())
    }
  }

  angle_per_part = room * full_turn / circumference(diameter)
  parts = half_turn.ceil_div(angle_per_part)
  prove if parts > 1 and room > 0 { parts * angle_per_part < full_turn }
  prove if parts > 1 and room > 0 {
    every part in 0..parts { angle_per_part < 4 * bands.band_of(parts, part).height() }
  }

  parts
}

// The width includes any tab.
pub data TooWide { gore_width: Int }

// Each gore is cut into as few parts as fit the page. A cell holds one part and its tabs, above
// its caption.
pub type Layout {
  pub readonly paper: Paper,
  pub readonly count: Count,
  pub readonly diameter: Length,
  pub readonly tab: TabLength?,
  pub readonly parts: PartCount,
  pub readonly cell_width: Int,
  pub readonly cell_height: Int,
  pub readonly center_line: Int,  // of a part and its caption, from the left of their cell
}
  claim 0 < @cell_width <= @paper.usable_width()
  claim 0 < @cell_height <= @paper.usable_height()

pub fn Layout.new(paper: Paper, count: Count, diameter: Length, tab: TabLength? = none) -> Layout {
  claim never panics
  claim if succeeds {
    result.paper == paper
      and result.count == count
      and result.diameter == diameter
      and result.tab == tab
  }

  // Only a gore's width can be too much, and every part of every gore fits in a cell with its tabs.
  spec extra = tab else 0
  claim fails == (arc_length(diameter, gores.width(count, 0)) + extra > paper.width - 2 * margin)
  claim if succeeds {
    every gore in 0..count {
      arc_length(diameter, gores.width(count, gore)) + extra <= result.cell_width
    }
  }

  // It does so where it's drawn, to half a micrometer, with the tab on its right.
  claim if succeeds {
    every gore in 0..count {
      arc_length(diameter, gores.width(count, gore)) <= 2 * result.center_line + 1
        and arc_length(diameter, gores.width(count, gore))
          <= 2 * (result.cell_width - result.center_line - extra)
    }
  }

  claim if succeeds {
    every part in 0..result.parts {
      arc_length(diameter, bands.band_of(result.parts, part).height())
          + caption_height
          + (if part < result.parts - 1 { extra } else { 0 })
        <= result.cell_height
    }
  }

  // A tab below a cut never reaches past the part that covers it, and so never past the pole.
  claim if succeeds {
    every part in 1..result.parts {
      extra < arc_length(diameter, bands.band_of(result.parts, part).height())
    }
  }

  // With one part fewer, the tallest wouldn't fit. A whole gore needs no room for a tab below.
  claim if succeeds and result.parts > 1 {
    arc_length(diameter, half_turn.ceil_div(result.parts - 1))
        + caption_height
        + (if result.parts > 2 { extra } else { 0 })
      > paper.height - 2 * margin - footer_height
  }

  gore_width = arc_length(diameter, full_turn.ceil_div(count))
  tab_beside: Int = tab else 0
  if gore_width + tab_beside > paper.usable_width() {
    fail TooWide { gore_width: gore_width + tab_beside }
  }

  // A gore and its caption share a center line, and the tab is on the gore's right. On each side of
  // that line, the cell goes as far as whichever of them reaches further.
  to_left = max(gore_width / 2, caption_width / 2)
  to_right = max(gore_width.ceil_div(2) + tab_beside, caption_width / 2)

  // A gore that fits whole has no tab below, so it's never cut to make room for one.
  room = paper.usable_height() - caption_height
  is_cut = arc_length(diameter, half_turn) > room
  tab_below = if is_cut { tab_beside } else { 0 }

  // A millidegree and a tab fit in the room, since they fit across the page, the shorter way.
  parts = parts_within(room - tab_below, diameter)
  tallest_part = arc_length(diameter, half_turn.ceil_div(parts))

  // These steps save the prover a long search.
  prove is_cut == (parts > 1)
  prove every part in 0..parts {
    arc_length(diameter, bands.band_of(parts, part).height()) <= tallest_part
  }

  Layout {
    paper,
    count,
    diameter,
    tab,
    parts,
    cell_width: to_left + to_right,
    cell_height: tallest_part + tab_below + caption_height,
    center_line: to_left,
  }
}

fn Layout.columns(self) -> Int { (@paper.usable_width() + gap) / (@cell_width + gap) }
fn Layout.rows(self) -> Int { (@paper.usable_height() + gap) / (@cell_height + gap) }

fn Layout.cells_per_page(self) -> Int {
  claim result >= 1

  @columns() * @rows()
}

fn Layout.cell_count(self) -> Int { @count * @parts }

pub fn Layout.page_count(self) -> Int { @cell_count().ceil_div(@cells_per_page()) }

// A place on a page, measured from its top left corner.
pub data Cell { gore: Int, part: Int, left: Int, top: Int }

spec fn Layout.is_inside_margins(self, cell: Cell) -> Bool {
  margin <= cell.left
    and cell.left + @cell_width <= @paper.width - margin
    and margin <= cell.top
    and cell.top + @cell_height <= @paper.height - margin - footer_height
}

spec fn Layout.are_apart(self, a: Cell, b: Cell) -> Bool {
  (a.left - b.left).abs() > @cell_width or (a.top - b.top).abs() > @cell_height
}

pub spec fn Cell.holds(self, gore: Int, part: Int) -> Bool { @gore == gore and @part == part }

// Returns the cells of a page, which counts from 0, in reading order.
pub fn Layout.cells_on(self, page: Int) -> List<Cell> {
  require 0 <= page < @page_count()
  claim never panics
  claim result.size > 0
  claim every cell in result { 0 <= cell.gore < @count and 0 <= cell.part < @parts }
  claim every cell in result { @is_inside_margins(cell) }
  claim every i, a in result {
    every j, b in result { i == j or @are_apart(a, b) }
  }

  first = page * @cells_per_page()
  columns = @columns()
  spare_width = @paper.usable_width() + gap - columns * (@cell_width + gap)
  List.filled_by(min(@cells_per_page(), @cell_count() - first), place => Cell {
    gore: (first + place) / @parts,
    part: (first + place) % @parts,
    left: margin + spare_width / 2 + place % columns * (@cell_width + gap),
    top: margin + place / columns * (@cell_height + gap),
  })
}

pub proof fn every_part_is_on_a_page(layout: Layout, gore: Int, part: Int) {
  require 0 <= gore < layout.count, 0 <= part < layout.parts
  claim any page in 0..layout.page_count() {
    any cell in layout.cells_on(page) { cell.holds(gore, part) }
  }

  position = gore * layout.parts + part
  cells = layout.cells_on(position / layout.cells_per_page())
  prove cells[position % layout.cells_per_page()].holds(gore, part)
}

// Each cell holds a later gore than those before it, or a later part of the same gore. So no part
// is printed twice, on one page or on two.
pub proof fn parts_come_once_and_in_order(layout: Layout, page: Int, later_page: Int) {
  require 0 <= page <= later_page < layout.page_count()
  claim every i, a in layout.cells_on(page) {
    every j, b in layout.cells_on(later_page) {
      if page < later_page or i < j { a.gore < b.gore or (a.gore == b.gore and a.part < b.part) }
    }
  }
}
