// Draws one gore as SVG, in the sinusoidal projection: every parallel is a level line of its true
// length, so the gores close around the ball and equal latitudes meet across a seam.
import markup
import math { pi }
import ./bands { Band }
import ./borders
import ./gores { Count, edge, full_turn }
import ./grid { Grid, Span }
import ./lengths { Length, TabLength, mm }
import ./points { Point, quarter_turn }
import ./split { Piece, is_inside_its_gore }

// A straight line on the map is a curve on a gore, so it's drawn in steps of at most one degree.
const max_step = 1000

const parallel_spacing = 15_000

// A label's font size, in millimeters. It's under the legible one only if no spot has room for
// that.
const full_font_size = 2.5
const legible_font_size = 2.0

// The box that a label takes up, in font sizes. It has room to spare in any usual sans-serif font.
const character_width = 0.7
const label_height = 1.5

// The lines that a label may stand on, in 24ths of the way down its strip, from the middle outward.
// The even ones come first, since on a whole gore they're the parallels, which then miss the label.
const label_lines = [
  12, 14, 10, 16, 8, 18, 6, 20, 4, 22, 2, 13, 11, 15, 9, 17, 7, 19, 5, 21, 3, 23, 1,
]

// XML readers refuse an attribute of many megabytes, so a detailed coast takes several paths.
const pieces_per_path = 1000

// A border can't be split into paths as a coast is, and a browser is slow to fill a tangled one. So
// the land inside a longer border than this is drawn from a grid, a few rows to a path.
const max_border_steps = 20_000
const rows_per_path = 50

// A browser leaves a pale seam between two paths, unless they overlap by one of its pixels.
const overlapping_rows = 5

const land_color = "#e4dca8"
const sea_color = "#e6f3fb"

// Labels and parallels are darker on a shaded strip, to show up on its colors.
table Ink | label: Str | parallel: Str {
  pale    | "#7b8f9c"  | "#b5cbd9"
  dark    | "#17405c"  | "#7b8f9c"
}

// A gore, or one part of a tall one. It's drawn in millimeters from the middle of its north end,
// with x east and y south.
pub data Strip { count: Count, diameter: Length, gore: Int, band: Band, tab: TabLength? = none }
  where 0 <= gore < count

fn Strip.west(self) -> Int { edge(@count, @gore) }
fn Strip.east(self) -> Int { edge(@count, @gore + 1) }

fn Strip.mm_per_millidegree(self) -> F64 { pi * F64(@diameter) / F64(mm) / F64(full_turn) }
fn Strip.height(self) -> F64 { F64(@band.height()) * @mm_per_millidegree() }
fn Strip.latitude_at(self, y: F64) -> F64 { F64(@band.north) - y / @mm_per_millidegree() }

fn Strip.project(self, latitude: F64, longitude: F64) -> (F64, F64) {
  from_center = longitude - F64(@west() + @east()) / 2.0
  x = from_center * (latitude / 1000.0).to_radians().cos()
  y = F64(@band.north) - latitude
  (x * @mm_per_millidegree(), y * @mm_per_millidegree())
}

fn number(millimeters: F64, decimals: Size = 3) -> Text {
  millimeters.round_to(decimals).to_fixed(decimals).without_trailing_zeros()
}

fn Strip.coordinates(self, latitude: F64, longitude: F64) -> Text {
  (x, y) = @project(latitude, longitude)
  "{number(x)},{number(y)}"
}

fn Strip.move_to(self, point: Point) -> Text {
  "M{@coordinates(F64(point.latitude), F64(point.longitude))}"
}

// A line with no length still takes a step, which makes a dot.
fn step_count(start: Point, end: Point) -> Int {
  length = max((end.latitude - start.latitude).abs(), (end.longitude - start.longitude).abs())
  max(length.ceil_div(max_step), 1)
}

// Passes `visit` the latitude and longitude at the end of each step along a line.
fn each_step(start: Point, end: Point, visit: fn(F64, F64)) {
  rise = end.latitude - start.latitude
  run = end.longitude - start.longitude
  steps = step_count(start, end)
  for step in 1..=steps {
    latitude = F64(start.latitude) + F64(rise * step) / F64(steps)
    longitude = F64(start.longitude) + F64(run * step) / F64(steps)
    visit(latitude, longitude)
  }
}

// Continues a path that's at `start`.
fn Strip.line(self, start: Point, end: Point) -> Text {
  var path = ""
  each_step(start, end, (latitude, longitude) => path.add("L{@coordinates(latitude, longitude)}"))
  path
}

fn Strip.coast_path(self, pieces: [Piece]) -> Text {
  var path = ""
  for at, piece in pieces {
    if at == 0 or pieces[at - 1].end != piece.start { path.add(@move_to(piece.start)) }
    path.add(@line(piece.start, piece.end))
  }

  path
}

fn Strip.outline_path(self) -> Text {
  northwest = Point { latitude: @band.north, longitude: @west() }
  southwest = Point { latitude: @band.south, longitude: @west() }
  southeast = Point { ..southwest, longitude: @east() }
  northeast = Point { ..northwest, longitude: @east() }
  south_end = "L{@coordinates(F64(southeast.latitude), F64(southeast.longitude))}"
  "{@move_to(northwest)}{@line(northwest, southwest)}{south_end}{@line(southeast, northeast)}Z"
}

// Returns the free edges of the tab on the east. It's drawn as if the gore were `width` millimeters
// wider on that side, so it narrows as the gore does.
fn Strip.east_tab_path(self, width: F64) -> Text {
  northeast = Point { latitude: @band.north, longitude: @east() }
  southeast = Point { latitude: @band.south, longitude: @east() }
  outer_edge = F64(@east()) + width / @mm_per_millidegree()
  var path = "{@move_to(northeast)}L{@coordinates(F64(@band.north), outer_edge)}"
  each_step(
    northeast,
    southeast,
    (latitude, _) => path.add("L{@coordinates(latitude, outer_edge)}"),
  )
  "{path}L{@coordinates(F64(@band.south), F64(@east()))}"
}

// Returns the free edges of the tab below a cut. On a very large globe it's under a millidegree
// deep, so its corners can't be Points.
fn Strip.south_tab_path(self, depth: F64) -> Text {
  angle = depth / @mm_per_millidegree()
  steps = (angle / F64(max_step)).ceil().to_int() else panic("a tab's depth is finite")
  latitudes = List.filled_by(steps + 1, step => F64(@band.south) - angle * F64(step) / F64(steps))
  west_side = latitudes.map(latitude => @coordinates(latitude, F64(@west())))
  east_side = latitudes.reversed().map(latitude => @coordinates(latitude, F64(@east())))
  "M{(west_side + east_side).join("L")}"
}

fn Strip.tabs(self) -> List<Html> {
  length = F64(@tab else return []) / F64(mm)
  var paths: List<Text> = [@east_tab_path(length)]
  if @band.south > -quarter_turn { paths.push(@south_tab_path(length)) }

  paths.map(path => """
    <path class="tab" d="{path}" stroke="black" stroke-width="0.15" stroke-dasharray="1 0.7"/>

    """)
}

// The border is drawn in the very steps that the coast is, so the colors meet under it.
fn Strip.land_path(self, border: [Piece]) -> Text {
  var path = ""
  for ring in borders.rings_of(border) {
    path.add(@move_to(ring[0]))
    for at in 1..ring.size { path.add(@line(ring[at - 1], ring[at])) }
    path.add("Z")
  }

  path
}

fn Strip.half_width_at(self, y: F64) -> F64 { @project(@latitude_at(y), F64(@east())).0 }

fn Strip.grid_inside(self, border: [Piece]) -> Grid {
  widest = F64(0.clamp(@band.south, @band.north))
  var grid = Grid(@project(widest, F64(@east())).0, @height())
  for piece in border {
    var here = @project(F64(piece.start.latitude), F64(piece.start.longitude))
    each_step(piece.start, piece.end, (latitude, longitude) => {
      next = @project(latitude, longitude)
      grid.add_line(here, next)
      here = next
    })
  }

  grid
}

// A cell may reach past the outline, so its corners are pulled back to it.
fn Strip.span_path(self, span: Span) -> Text {
  (top, bottom) = (span.top, min(span.bottom, @height()))
  corners = [(span.left, top), (span.right, top), (span.right, bottom), (span.left, bottom)]
  pulled_back = corners.map(((x, y)) => {
    reach = @half_width_at(y).abs()
    "{number(x.clamp(-reach, reach))},{number(y)}"
  })

  "M{pulled_back.join("L")}Z"
}

fn Strip.land_from_grid(self, border: [Piece]) -> List<Html> {
  rows = @grid_inside(border).spans()
  var fills = List<Html>()
  for first in 0..rows.size by rows_per_path {
    var path = ""
    for spans in rows[first..].first_items(rows_per_path + overlapping_rows) {
      for span in spans { path.add(@span_path(span)) }
    }

    if not path.is_empty() { fills.push(land_fill(path)) }
  }

  fills
}

fn land_fill(path: Str) -> Html {
  """
    <path class="land" d="{path}" fill="{land_color}" fill-rule="evenodd"/>

    """
}

// The sea covers the whole strip, and the land lies on it.
fn Strip.shading(self, border: [Piece]) -> List<Html> {
  sea: Html = """
    <path class="sea" d="{@outline_path()}" fill="{sea_color}"/>

    """
  steps = border.sum(piece => step_count(piece.start, piece.end))
  if steps == 0 { return [sea] }
  if steps <= max_border_steps { return [sea, land_fill(@land_path(border))] }
  [sea] + @land_from_grid(border)
}

// The parallels are for lining up neighbors, and the equator stands out.
fn Strip.parallels(self, ink: Ink) -> List<Html> {
  var lines = List<Html>()
  for latitude in -quarter_turn..quarter_turn by parallel_spacing {
    if not (@band.south < latitude < @band.north) { continue }

    west = @coordinates(F64(latitude), F64(@west()))
    east = @coordinates(F64(latitude), F64(@east()))
    color = if latitude == 0 { "#c4705c" } else { ink.parallel }
    lines.push("""
      <path class="parallel" d="M{west}L{east}" stroke="{color}" stroke-width="0.12"/>

      """)
  }

  lines
}

// Where a label could go: centered on the strip, just above the line at `y`.
data LabelSpot { y: F64, font_size: F64, half_width: F64 }

// Returns how far from the center line a label may reach at `y`. That stops short of the outline by
// the line's own thickness, or halfway to it on a sliver.
fn Strip.room_at(self, y: F64) -> F64 {
  if not (0.0 < y < @height()) { return 0.0 }

  to_outline = @half_width_at(y)
  max(to_outline - 0.15, to_outline / 2.0)
}

// A strip bulges outward, so a label that fits at its foot and at its top fits all the way.
fn Strip.label_spot(self, text: Str, y: F64, max_size: F64) -> LabelSpot {
  half_width_per_size = character_width * F64(text.size) / 2.0
  fits_foot = min(max_size, @room_at(y) / half_width_per_size)
  font_size = min(fits_foot, @room_at(y - label_height * fits_foot) / half_width_per_size)
  LabelSpot { y, font_size, half_width: half_width_per_size * font_size }
}

// A short, wide gore has the most room across its middle, where a label takes up to two thirds of
// its height.
fn Strip.centered_label_spot(self, text: Str) -> LabelSpot {
  box_height = min(label_height * full_font_size, @height() * 2.0 / 3.0)
  @label_spot(text, (@height() + box_height) / 2.0, box_height / label_height)
}

// Returns the latitudes that a spot covers, rounded outward.
fn Strip.band_around(self, spot: LabelSpot) -> Band {
  north = @latitude_at(spot.y - label_height * spot.font_size).ceil()
  south = @latitude_at(spot.y).floor()
  Band {
    north: north.to_int_clamped(@band.south, @band.north),
    south: south.to_int_clamped(@band.south, @band.north),
  }
}

fn Strip.is_clear(self, spot: LabelSpot, pieces: [Piece]) -> Bool {
  band = @band_around(spot)
  pieces.all(piece => {
    beside = band.trim(piece) else return true
    (x1, _) = @project(F64(beside.start.latitude), F64(beside.start.longitude))
    (x2, _) = @project(F64(beside.end.latitude), F64(beside.end.longitude))
    min(x1, x2) > spot.half_width or max(x1, x2) < -spot.half_width
  })
}

// Returns the spots where a label would be legible, or else nearly as large as it can be, best
// first.
fn Strip.label_spots(self, text: Str) -> List<LabelSpot> {
  var spots =
    label_lines.map(line => @label_spot(text, @height() * F64(line) / 24.0, full_font_size))
  spots.push(@centered_label_spot(text))

  largest = spots.map(spot => spot.font_size).max_by(size => size) else 0.0
  least = if largest >= legible_font_size { legible_font_size } else { 0.8 * largest }
  spots.retain(spot => spot.font_size >= least)

  // At its least size, the label may fit a gap in the coast that's too small for it otherwise.
  spots + spots.map(spot => @label_spot(text, spot.y, least))
}

// The label stays with the strip once it's cut out, and shows which end is north. Its size comes
// before keeping clear of coast.
fn Strip.label(self, text: Str, pieces: [Piece], ink: Ink = :pale) -> Html {
  spots = @label_spots(text)
  spot = spots.first_where(each_spot => @is_clear(each_spot, pieces)) else spots[0]
  baseline = number(spot.y - spot.font_size / 2.0)

  // On a sliver, rounding to a micrometer could take the label over the outline, or to nothing.
  font_size = number(spot.font_size, decimals: 6)
  """
    <text class="label" y="{baseline}" font-size="{font_size}" fill="{ink.label}">{text}</text>
    """
}

// The strip is shaded if it's given the border of its land.
pub fn Strip.draw(self, label: Str, pieces: [Piece], border: List<Piece>? = none) -> Html {
  // Coast outside the outline would be cut off, or would run into a neighbor.
  proved require every piece in pieces {
    piece.gore == @gore
      and is_inside_its_gore(@count, piece)
      and @band.has(piece.start)
      and @band.has(piece.end)
  }

  ink: Ink = if border is none { :pale } else { :dark }
  fills: List<Html> = if border is some(pieces_around) { @shading(pieces_around) } else { [] }
  coasts: List<Html> = pieces.chunks(pieces_per_path).map(chunk => """
    <path class="coast" d="{@coast_path(chunk)}" stroke="#17405c" stroke-width="0.3"/>

    """)

  """
    <g fill="none" stroke-linecap="round" stroke-linejoin="round">
    {fills}{@parallels(ink)}{@label(label, pieces, ink)}
    {coasts}{@tabs()}<path class="outline" d="{@outline_path()}" stroke="black" stroke-width="0.15"/>
    </g>
    """
}
