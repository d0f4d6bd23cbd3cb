// Puts the drawn gores on SVG pages, with captions and a footer.
part proofs/pages

import markup
import ./bands
import ./borders { border_of }
import ./drawing { Strip }
import ./gores { Meridian, edge, full_turn }
import ./land { Land }
import ./layout { Cell, Layout, Paper, caption_height, margin, meridians_baseline, name_baseline }
import ./lengths { in_millimeters, inch, mm }
import ./points { Coastline, Point, half_turn, in_degrees, quarter_turn }
import ./poles
import ./shares { reach, seams_meet, share_out }
import ./split { Piece, is_inside_its_gore }

const ruler_length = 50 * mm
const pixels_per_inch = 96

// A globe that's ready to print. The pages depend on nothing else. It has land if it's shaded.
pub type Booklet {
  pub readonly layout: Layout,
  moved_pole: Point?,
  shares: List<List<Piece>>,
  land: Land?,
}
  claim @shares.size == @layout.count
  claim every gore, share in @shares {
    every piece in share {
      piece.gore == gore and is_inside_its_gore(@layout.count, piece)
    }
  }

// Returns the coast that's drawn in a cell.
fn Booklet.coast_in(self, cell: Cell) -> List<Piece> {
  require 0 <= cell.gore < @layout.count, 0 <= cell.part < @layout.parts
  claim never panics

  // A part has its stretch of every piece, even of one that only passes through it.
  claim every piece in @shares[cell.gore] {
    if bands.band_of(@layout.parts, cell.part).trim(piece) is some(kept) { result.has(kept) }
  }

  // It has no other coast.
  claim every kept in result {
    any piece in @shares[cell.gore] { bands.band_of(@layout.parts, cell.part).trim(piece) == kept }
  }

  bands.band_of(@layout.parts, cell.part).trim_share(@shares[cell.gore])
}

// Whether some page has a part of `gore` whose coast reaches `point`.
spec fn Booklet.prints_on(self, gore: Int, point: Point) -> Bool {
  opaque
  any page in 0..@layout.page_count() {
    any cell in @layout.cells_on(page) { cell.gore == gore and reach(@coast_in(cell), point) }
  }
}

spec fn Booklet.prints(self, point: Point) -> Bool {
  any gore in 0..@layout.count { @prints_on(gore, point) }
}

spec fn Booklet.keeps_seams(self, coastlines: [Coastline]) -> Bool {
  every coastline in coastlines {
    every at in 1..coastline.size {
      seams_meet(@layout.count, @shares, coastline[at - 1], coastline[at])
    }
  }
}

// `coastlines` are as they lie on the globe, after any move of the pole.
fn Booklet.of(
  layout: Layout,
  moved_pole: Point?,
  coastlines: [Coastline],
  take land: Land?,
) -> Booklet {
  claim result.layout == layout and result.moved_pole == moved_pole and result.land == old land
  claim every coastline in coastlines {
    every point in coastline { result.prints(point) }
  }

  claim result.keeps_seams(coastlines) and result.shares == share_out(layout.count, coastlines)

  booklet = Booklet { layout, moved_pole, shares: share_out(layout.count, coastlines), land }
  prove every coastline in coastlines {
    every point in coastline { booklet.prints(point) }
  } by {
    a_shared_point_is_printed(booklet, point)
  }

  booklet
}

pub fn Booklet.new(
  layout: Layout,
  pole: Point?,
  coastlines: [Coastline],
  is_shaded: Bool = false,
) -> Booklet {
  claim result.layout == layout and (result.land is not none) == is_shaded

  // No point is lost on the way to the pages, whether or not the pole is moved.
  claim every coastline in coastlines {
    every point in coastline {
      if pole is some(top) and top.latitude < 90_000 {
        if poles.move_point(top, point) returns place { result.prints(place) }
      } else {
        result.prints(point)
      }
    }
  }

  // The gores have their shares of this coast and of nothing else, and it meets across their seams.
  claim if pole is some(top) and top.latitude < 90_000 {
    if poles.move_pole(top, coastlines) returns moved {
      result.keeps_seams(moved) and result.shares == share_out(layout.count, moved)
    }
  } else {
    result.keeps_seams(coastlines) and result.shares == share_out(layout.count, coastlines)
  }

  // Even a rotation by nothing would add points to long segments, so the usual pole skips it.
  moved_pole = if pole?.latitude == quarter_turn { none } else { pole }
  land = if is_shaded { Land(layout.count, moved_pole, coastlines) } else { none }
  moved_coastlines = moved_pole.map(top => poles.move_pole(top, coastlines))
  Booklet.of(layout, moved_pole, moved_coastlines else coastlines, land)
}

pub proof fn the_usual_pole_changes_nothing(
  layout: Layout,
  pole: Point,
  coastlines: [Coastline],
  is_shaded: Bool,
) {
  require pole.latitude == 90_000
  claim if Booklet(layout, none, coastlines, is_shaded) returns usual {
    if Booklet(layout, pole, coastlines, is_shaded) returns chosen { chosen == usual }
  }
}

// Two layouts of as many gores may differ in their tabs and in their parts, but not in the map.
pub proof fn tabs_change_no_coast_or_land(
  plain: Layout,
  tabbed: Layout,
  pole: Point?,
  coastlines: [Coastline],
  is_shaded: Bool,
) {
  require tabbed.count == plain.count
  claim if Booklet(plain, pole, coastlines, is_shaded) returns before {
    if Booklet(tabbed, pole, coastlines, is_shaded) returns after {
      after.shares == before.shares and after.land == before.land
    }
  }
}

fn parallel_name(latitude: Int) -> Text {
  if latitude == 0 { return "0°" }
  if latitude > 0 { "{in_degrees(latitude)}°N" } else { "{in_degrees(-latitude)}°S" }
}

fn meridian_name(meridian: Meridian) -> Text {
  if meridian == 0 or meridian == full_turn { return "0°" }
  if meridian == half_turn { return "180°" }
  if meridian < half_turn {
    "{in_degrees(meridian)}°E"
  } else {
    "{in_degrees(full_turn - meridian)}°W"
  }
}

// A label is short, so that it can be read on a narrow strip.
fn Booklet.label(self, cell: Cell) -> Text {
  gore = cell.gore + 1
  if @layout.parts == 1 { "{gore}/{@layout.count}" } else { "{gore}-{cell.part + 1}" }
}

fn Booklet.draw_cell(self, cell: Cell) -> Html {
  band = bands.band_of(@layout.parts, cell.part)
  strip = Strip {
    count: @layout.count,
    diameter: @layout.diameter,
    gore: cell.gore,
    band,
    tab: @layout.tab,
  }

  border = @land.map(land => border_of(land, cell.gore, band))
  part = if @layout.parts == 1 { "" } else { ", part {cell.part + 1}" }
  west = meridian_name(edge(@layout.count, cell.gore))
  east = meridian_name(edge(@layout.count, cell.gore + 1))
  x = in_millimeters(cell.left + @layout.center_line)
  caption_top = @layout.cell_height - caption_height
  name_y = in_millimeters(caption_top + name_baseline)
  meridians_y = in_millimeters(caption_top + meridians_baseline)
  """
    <g class="gore" transform="translate({x} {in_millimeters(cell.top)})" text-anchor="middle">
    {strip.draw(@label(cell), @coast_in(cell), border)}
    <text y="{name_y}" font-size="2.8">Gore {cell.gore + 1}{part}</text>
    <text y="{meridians_y}" font-size="2.1">{west}–{east}</text>
    </g>

    """
}

fn Booklet.title(self) -> Text {
  size = "{in_millimeters(@layout.diameter)} mm globe, {@layout.count.with_noun("gore", "gores")}"
  pole = @moved_pole else return size
  "{size}, pole at {parallel_name(pole.latitude)} {meridian_name(pole.longitude.floor_mod(full_turn))}"
}

// The ruler shows whether the printer has scaled the page.
fn Booklet.footer(self, page: Int) -> Html {
  baseline = in_millimeters(@layout.paper.height - margin - mm)
  ruler_left = in_millimeters(@layout.paper.width - margin - ruler_length)
  ruler = in_millimeters(ruler_length)
  """
    <g transform="translate(0 {baseline})" font-size="2.8">
    <text x="{in_millimeters(margin)}">Page {page + 1} of {@layout.page_count()} · {@title()}</text>
    <path d="M{ruler_left},-1.5v1.5h{ruler}v-1.5" fill="none" stroke="black" stroke-width="0.15"/>
    <text x="{ruler_left}" dx="2" y="-1" font-size="2.1">This line is {ruler} mm at true size</text>
    </g>

    """
}

// Returns how far down a long SVG the page with `above` others over it starts. A browser prints a
// whole number of its pixels on each sheet, rounding up, so the pages have to be that far apart.
fn page_top(paper: Paper, above: Int) -> Int {
  pixels_per_sheet = (paper.height * pixels_per_inch).ceil_div(inch)
  above * pixels_per_sheet * inch / pixels_per_inch
}

// Passes `add` one SVG document, in which the pages from `first` up to `end` are stacked in order.
pub fn Booklet.write_svg<E>(self, first: Int, end: Int, add: fn([u8]) fails E) {
  require 0 <= first < end <= @layout.page_count()

  width = in_millimeters(@layout.paper.width)
  height = in_millimeters(page_top(@layout.paper, end - first - 1) + @layout.paper.height)

  // A browser rounds the width down a hair, and mustn't shorten the pages to keep the proportions.
  opening: Html = """
    <svg xmlns="http://www.w3.org/2000/svg" width="{width}mm" height="{height}mm" viewBox="0 0 {width} {height}" preserveAspectRatio="none" font-family="sans-serif">
    <title>{@title()}</title>
    <rect width="100%" height="100%" fill="white"/>

    """
  add(opening.xml())

  // Without this, a browser shrinks the page to fit its own margins. An Html can't hold it.
  page_height = in_millimeters(@layout.paper.height)
  add("<style>@page \{ size: {width}mm {page_height}mm; margin: 0 }</style>\n")

  for page in first..end {
    top = in_millimeters(page_top(@layout.paper, page - first))
    cells = @layout.cells_on(page).map(cell => @draw_cell(cell))
    sheet: Html =
      "<g class=\"page\" transform=\"translate(0 {top})\">\n{cells}{@footer(page)}</g>\n"
    add(sheet.xml())
  }

  add("</svg>\n")
}

test meridian_name {
  0       => "0°"
  51_429  => "51.429°E"
  180_000 => "180°"
  330_000 => "30°W"
  360_000 => "0°"
}
