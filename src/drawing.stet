// Draws one strip as SVG. This file stacks its layers, and the files in drawing/ work them out.
part drawing/labels, drawing/lines, drawing/shading, drawing/tabs

import markup
import math { pi }
import ./bands { Band }
import ./borders
import ./gores { Count, edge, full_turn }
import ./grid { Grid, Span }
import ./lengths { Length, TabLength, mm }
import ./points { Point, quarter_turn }
import ./split { Piece, is_inside_its_gore }

// The thickness of the outline and of the dashes around a tab, in millimeters.
const outline_width = 0.15

const parallel_spacing = 15_000

// XML readers refuse an attribute of many megabytes, so a detailed coast takes several paths.
const pieces_per_path = 1000

// Labels and parallels are darker on a shaded strip, to show up on its colors.
table Ink | label: Str | parallel: Str {
  pale    | "#7b8f9c"  | "#b5cbd9"
  dark    | "#17405c"  | "#7b8f9c"
}

// A gore, or one part of a tall one. It's drawn in millimeters from the middle of its north end,
// with x east and y south.
pub data Strip { count: Count, diameter: Length, gore: Int, band: Band, tab: TabLength? }
  where 0 <= gore < count

fn Strip.west(self) -> Int { edge(@count, @gore) }
fn Strip.east(self) -> Int { edge(@count, @gore + 1) }

// The parallels are for lining up neighbors, and the equator stands out.
fn Strip.parallels(self, ink: Ink) -> List<Html> {
  var lines = List<Html>()
  for latitude in -quarter_turn..quarter_turn by parallel_spacing {
    if not (@band.south < latitude < @band.north) { continue }

    west = @coordinates(F64(latitude), F64(@west()))
    east = @coordinates(F64(latitude), F64(@east()))
    color = if latitude == 0 { "#c4705c" } else { ink.parallel }
    lines.push("""
      <path class="parallel" d="M{west}L{east}" stroke="{color}" stroke-width="0.12"/>

      """)
  }

  lines
}

// The strip is shaded if it's given the border of its land.
pub fn Strip.draw(self, label: Str, pieces: [Piece], border: List<Piece>?) -> Html {
  // Coast outside the outline would be cut off, or would run into a neighbor.
  proved require every piece in pieces {
    piece.gore == @gore
      and is_inside_its_gore(@count, piece)
      and @band.has(piece.start)
      and @band.has(piece.end)
  }

  ink: Ink = if border is none { :pale } else { :dark }
  fills: List<Html> = if border is some(pieces_around) { @shading(pieces_around) } else { [] }
  coasts: List<Html> = pieces.chunks(pieces_per_path).map(chunk => """
    <path class="coast" d="{@coast_path(chunk)}" stroke="#17405c" stroke-width="0.3"/>

    """)

  """
    <g fill="none" stroke-linecap="round" stroke-linejoin="round">
    {fills}{@parallels(ink)}{@label(label, pieces, ink)}
    {coasts}{@tabs()}<path class="outline" d="{@outline_path()}" stroke="black" stroke-width="{outline_width}"/>
    </g>
    """
}
