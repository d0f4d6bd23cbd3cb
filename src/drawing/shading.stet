// Colors a strip's sea and land. The land is filled from its border, or if that's very long, from a
// grid.
part of drawing

const land_color = "#e4dca8"
const sea_color = "#e6f3fb"

// A border can't be split into paths as a coast is, and a browser is slow to fill a tangled one. So
// the land inside a longer border than this is drawn from a grid.
const max_border_steps = 20_000

// The sea covers the whole strip, and the land lies on it.
fn Strip.shading(self, border: [Piece]) -> List<Html> {
  sea: Html = """
    <path class="sea" d="{@outline_path()}" fill="{sea_color}"/>

    """
  steps = border.sum(piece => step_count(piece.start, piece.end))
  if steps == 0 { return [sea] }
  if steps <= max_border_steps { return [sea, land_fill(@land_path(border))] }
  [sea] + @land_from_grid(border)
}

fn land_fill(path: Str) -> Html {
  """
    <path class="land" d="{path}" fill="{land_color}" fill-rule="evenodd"/>

    """
}

// The border is drawn in the very steps that the coast is, so the colors meet under it.
fn Strip.land_path(self, border: [Piece]) -> Text {
  var path = ""
  for ring in borders.rings_of(border) {
    path.add(@move_to(ring[0]))
    for at in 1..ring.size { path.add(@line(ring[at - 1], ring[at])) }
    path.add("Z")
  }

  path
}

// The land from a grid takes a path for each stretch of this many rows, so that none is long.
const rows_per_path = 50

// A browser leaves a pale seam between two paths, unless they overlap by one of its pixels.
const overlapping_rows = 5

fn Strip.land_from_grid(self, border: [Piece]) -> List<Html> {
  rows = @grid_inside(border).spans()
  var fills = List<Html>()
  for first in 0..rows.size by rows_per_path {
    var path = ""
    for spans in rows[first..].first_items(rows_per_path + overlapping_rows) {
      for span in spans { path.add(@span_path(span)) }
    }

    if not path.is_empty() { fills.push(land_fill(path)) }
  }

  fills
}

fn Strip.grid_inside(self, border: [Piece]) -> Grid {
  widest = F64(0.clamp(@band.south, @band.north))
  var grid = Grid(@project(widest, F64(@east())).0, @height())
  for piece in border {
    var here = @project(F64(piece.start.latitude), F64(piece.start.longitude))
    each_step(piece.start, piece.end, (latitude, longitude) => {
      next = @project(latitude, longitude)
      grid.add_line(here, next)
      here = next
    })
  }

  grid
}

// A cell may reach past the outline, so its corners are pulled back to it.
fn Strip.span_path(self, span: Span) -> Text {
  (top, bottom) = (span.top, min(span.bottom, @height()))
  corners = [(span.left, top), (span.right, top), (span.right, bottom), (span.left, bottom)]
  pulled_back = corners.map(((x, y)) => {
    reach = @half_width_at(y).abs()
    "{number(x.clamp(-reach, reach))},{number(y)}"
  })

  "M{pulled_back.join("L")}Z"
}
