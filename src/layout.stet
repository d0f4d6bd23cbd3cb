// Arranges the gores on pages, in rows of equal cells. All lengths are micrometers.
import ./gores { Count, full_turn }
import ./lengths { Length, mm }

pub table Paper | width: Int | height: Int {
  a4            | 210 * mm   | 297 * mm
  a3            | 297 * mm   | 420 * mm
  letter        | 215_900    | 279_400
  tabloid       | 279_400    | 431_800
}

pub const margin = 10 * mm
pub const footer_height = 8 * mm
pub const caption_height = 9 * mm
const caption_width = 26 * mm
const gap = 3 * mm

fn Paper.usable_width(self) -> Int { @width - 2 * margin }
fn Paper.usable_height(self) -> Int { @height - 2 * margin - footer_height }

// Rounds up, and 355/113 is a hair over pi, so that what's drawn is never larger than its cell.
pub fn circumference(diameter: Length) -> Int { (diameter * 355).ceil_div(113) }

// Returns the length of paper that spans an angle along the equator or a gore's center line.
pub fn arc_length(diameter: Length, millidegrees: gores.Meridian) -> Int {
  (circumference(diameter) * millidegrees).ceil_div(full_turn)
}

pub type Misfit = too_wide | too_tall

// Each cell holds one gore, with its caption below it.
pub type Layout {
  pub readonly paper: Paper,
  pub readonly count: Count,
  pub readonly diameter: Length,
  pub readonly cell_width: Int,
  pub readonly cell_height: Int,
}
  claim 0 < @cell_width <= @paper.usable_width()
  claim 0 < @cell_height <= @paper.usable_height()

pub fn Layout.new(paper: Paper, count: Count, diameter: Length) -> Layout {
  claim if succeeds {
    result.paper == paper and result.count == count and result.diameter == diameter
  }

  // Every gore fits in a cell.
  claim if succeeds {
    every gore in 0..count {
      arc_length(diameter, gores.width(count, gore)) <= result.cell_width
    }
  }

  claim if succeeds {
    arc_length(diameter, full_turn / 2) + caption_height <= result.cell_height
  }

  widest = arc_length(diameter, full_turn.ceil_div(count))
  if widest > paper.usable_width() { fail Misfit.too_wide }

  cell_height = arc_length(diameter, full_turn / 2) + caption_height
  if cell_height > paper.usable_height() { fail Misfit.too_tall }

  Layout { paper, count, diameter, cell_width: max(widest, caption_width), cell_height }
}

fn Layout.columns(self) -> Int { (@paper.usable_width() + gap) / (@cell_width + gap) }
fn Layout.rows(self) -> Int { (@paper.usable_height() + gap) / (@cell_height + gap) }

fn Layout.cells_per_page(self) -> Int {
  claim result >= 1

  @columns() * @rows()
}

pub fn Layout.page_count(self) -> Int { @count.ceil_div(@cells_per_page()) }

// A place on a page, measured from its top left corner.
pub data Cell { gore: Int, left: Int, top: Int }

spec fn Layout.is_inside_margins(self, cell: Cell) -> Bool {
  margin <= cell.left
    and cell.left + @cell_width <= @paper.width - margin
    and margin <= cell.top
    and cell.top + @cell_height <= @paper.height - margin - footer_height
}

spec fn Layout.are_apart(self, a: Cell, b: Cell) -> Bool {
  (a.left - b.left).abs() > @cell_width or (a.top - b.top).abs() > @cell_height
}

// Returns the cells of a page, which counts from 0, in reading order.
pub fn Layout.cells_on(self, page: Int) -> List<Cell> {
  require 0 <= page < @page_count()
  claim result.size > 0
  claim every cell in result { @is_inside_margins(cell) }
  claim every i, a in result {
    every j, b in result { i == j or @are_apart(a, b) }
  }

  first = page * @cells_per_page()
  columns = @columns()
  spare_width = @paper.usable_width() + gap - columns * (@cell_width + gap)
  List.filled_by(min(@cells_per_page(), @count - first), place => Cell {
    gore: first + place,
    left: margin + spare_width / 2 + place % columns * (@cell_width + gap),
    top: margin + place / columns * (@cell_height + gap),
  })
}
