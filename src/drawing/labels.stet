// Finds a spot for a strip's label, and draws it there.
part of drawing

// A label's font size, in millimeters. It's under the legible one only if no spot has room for
// that.
const full_font_size = 2.5
const legible_font_size = 2.0

// A label that can't be legible anywhere may still shrink this far to get clear of coast.
const least_share_of_size = 0.8

// The box that a label takes up, in font sizes. It has room to spare in any usual sans-serif font.
const character_width = 0.7
const label_height = 1.5

// A strip is ruled into this many equal rows. On a whole gore, every other line is a parallel.
const rows_per_strip = 24.0

// The lines that a label may stand on, in rows from the top of its strip, from the middle outward.
// The even ones come first, since a label that stands on a parallel isn't crossed by one.
const label_lines = [
  12, 14, 10, 16, 8, 18, 6, 20, 4, 22, 2, 13, 11, 15, 9, 17, 7, 19, 5, 21, 3, 23, 1,
]

// Where a label could go: centered on the strip, just above the line at `y`.
data LabelSpot { y: F64, font_size: F64, half_width: F64 }

// Returns how far from the center line a label may reach at `y`. That stops short of the outline by
// the line's own thickness, or halfway to it on a sliver.
fn Strip.room_at(self, y: F64) -> F64 {
  if not (0.0 < y < @height()) { return 0.0 }

  to_outline = @half_width_at(y)
  max(to_outline - outline_width, to_outline / 2.0)
}

// A strip bulges outward, so a label that fits at its foot and at its top fits all the way.
fn Strip.label_spot(self, text: Str, y: F64, max_size: F64) -> LabelSpot {
  half_width_per_size = character_width * F64(text.size) / 2.0
  fits_foot = min(max_size, @room_at(y) / half_width_per_size)
  font_size = min(fits_foot, @room_at(y - label_height * fits_foot) / half_width_per_size)
  LabelSpot { y, font_size, half_width: half_width_per_size * font_size }
}

// A short, wide gore has the most room across its middle, where a label takes up to two thirds of
// its height.
fn Strip.centered_label_spot(self, text: Str) -> LabelSpot {
  box_height = min(label_height * full_font_size, @height() * 2.0 / 3.0)
  @label_spot(text, (@height() + box_height) / 2.0, box_height / label_height)
}

// Returns the spots where a label would be legible, or else nearly as large as it can be, best
// first.
fn Strip.label_spots(self, text: Str) -> List<LabelSpot> {
  var spots = label_lines.map(
    line => @label_spot(text, @height() * F64(line) / rows_per_strip, full_font_size)
  )
  spots.push(@centered_label_spot(text))

  largest = spots.map(spot => spot.font_size).max_by(size => size) else 0.0
  least = if largest >= legible_font_size {
    legible_font_size
  } else {
    least_share_of_size * largest
  }

  spots.retain(spot => spot.font_size >= least)

  // At its least size, the label may fit a gap in the coast that's too small for it otherwise.
  spots + spots.map(spot => @label_spot(text, spot.y, least))
}

// Returns the latitudes that a spot covers, rounded outward.
fn Strip.band_around(self, spot: LabelSpot) -> Band {
  north = @latitude_at(spot.y - label_height * spot.font_size).ceil()
  south = @latitude_at(spot.y).floor()
  Band {
    north: north.to_int_clamped(@band.south, @band.north),
    south: south.to_int_clamped(@band.south, @band.north),
  }
}

fn Strip.is_clear(self, spot: LabelSpot, pieces: [Piece]) -> Bool {
  band = @band_around(spot)
  pieces.all(piece => {
    beside = band.trim(piece) else return true
    (x1, _) = @project(F64(beside.start.latitude), F64(beside.start.longitude))
    (x2, _) = @project(F64(beside.end.latitude), F64(beside.end.longitude))
    min(x1, x2) > spot.half_width or max(x1, x2) < -spot.half_width
  })
}

// The label stays with the strip once it's cut out, and shows which end is north. Its size comes
// before keeping clear of coast.
fn Strip.label(self, text: Str, pieces: [Piece], ink: Ink) -> Html {
  spots = @label_spots(text)
  spot = spots.first_where(each_spot => @is_clear(each_spot, pieces)) else spots[0]
  baseline = number(spot.y - spot.font_size / 2.0)

  // On a sliver, rounding to a micrometer could take the label over the outline, or to nothing.
  font_size = number(spot.font_size, decimals: 6)
  """
    <text class="label" y="{baseline}" font-size="{font_size}" fill="{ink.label}">{text}</text>
    """
}
