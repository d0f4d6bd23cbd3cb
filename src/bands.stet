// Cuts a gore that's too tall for a page into parts, each of which is a band of latitude.
import ./points { Latitude, Point, half_turn, quarter_turn }
import ./split { Piece }

// A band has to be at least one millidegree tall.
pub type PartCount = Int where 1 <= it <= half_turn

pub data Band { north: Latitude, south: Latitude }

pub fn Band.height(self) -> Int { @north - @south }

pub spec fn Band.has(self, point: Point) -> Bool { @south <= point.latitude <= @north }

// Returns the latitudes of a part. Part 0 is at the north pole.
pub fn band_of(parts: PartCount, part: Int) -> Band {
  require 0 <= part < parts
  claim 1 <= result.height() <= half_turn.ceil_div(parts)

  Band {
    north: quarter_turn - part * half_turn / parts,
    south: quarter_turn - (part + 1) * half_turn / parts,
  }
}

pub proof fn bands_run_from_pole_to_pole(parts: PartCount) {
  claim band_of(parts, 0).north == 90_000 and band_of(parts, parts - 1).south == -90_000
  claim every part in 1..parts { band_of(parts, part - 1).south == band_of(parts, part).north }
}

// Returns the part that a coast enters as it goes south from a latitude.
spec fn part_south_of(parts: PartCount, latitude: Int) -> Int {
  claim if -quarter_turn < latitude <= quarter_turn {
    0 <= result < parts and band_of(parts, result).south < latitude <= band_of(parts, result).north
  }

  ((quarter_turn - latitude + 1) * parts - 1) / half_turn
}

spec fn is_between(a: Int, value: Int, b: Int) -> Bool { min(a, b) <= value <= max(a, b) }

// Whether a point is between a piece's ends, and within half a millidegree of longitude of it.
pub spec fn is_on_piece(piece: Piece, point: Point) -> Bool {
  run = piece.end.longitude - piece.start.longitude
  rise = piece.end.latitude - piece.start.latitude
  east = point.longitude - piece.start.longitude
  north = point.latitude - piece.start.latitude
  is_between(0, east, run)
    and is_between(0, north, rise)
    and 2 * (east * rise - north * run).abs() <= rise.abs()
}

// Whether a piece has a latitude in common with the band.
spec fn Band.overlaps(self, piece: Piece) -> Bool {
  max(min(piece.start.latitude, piece.end.latitude), @south)
    <= min(max(piece.start.latitude, piece.end.latitude), @north)
}

// Moves one end of a piece along it, as far as it takes to be in the band.
fn Band.pull_in(self, piece: Piece, end: Point) -> Point {
  claim if (end == piece.start or end == piece.end) and @overlaps(piece) {
    result.latitude == end.latitude.clamp(@south, @north) and is_on_piece(piece, result)
  }

  if @south <= end.latitude <= @north { return end }

  // This depends only on the piece and the parallel, so the parts on both sides of a cut agree.
  latitude = if end.latitude > @north { @north } else { @south }
  run = piece.end.longitude - piece.start.longitude
  rise = piece.end.latitude - piece.start.latitude
  covered = run.mul_div((latitude - piece.start.latitude).abs(), rise.abs(), :half_up)
    else panic("a piece that crosses a parallel isn't level")
  Point { latitude, longitude: piece.start.longitude + covered }
}

// Returns what lies in the band of a piece. One that only touches it from outside has nothing
// there.
pub fn Band.trim(self, piece: Piece) -> Piece? {
  claim never panics
  claim if @south <= @north and result is some(kept) {
    kept.gore == piece.gore
      and @has(kept.start)
      and is_on_piece(piece, kept.start)
      and @has(kept.end)
      and is_on_piece(piece, kept.end)
  }

  // Whatever stretch of latitude a piece has in the band is kept whole.
  spec from = max(@south, min(piece.start.latitude, @north))
  spec to = max(@south, min(piece.end.latitude, @north))
  claim if from != to {
    result is some(kept) and kept.start.latitude == from and kept.end.latitude == to
  }

  // A piece that needs no trimming is left as it is, even if it runs along a cut.
  claim if @has(piece.start) and @has(piece.end) { result == piece }

  low = min(piece.start.latitude, piece.end.latitude)
  high = max(piece.start.latitude, piece.end.latitude)
  is_present = if low == high { @south <= low <= @north } else { low < @north and high > @south }
  if not is_present { return none }

  Piece { ..piece, start: @pull_in(piece, piece.start), end: @pull_in(piece, piece.end) }
}

// A piece that crosses the cut between two parts is in both, and they meet at one point on the cut.
pub proof fn parts_meet_at_a_cut(upper: Band, lower: Band, piece: Piece) {
  require upper.north > upper.south, upper.south == lower.north, lower.north > lower.south
  require min(piece.start.latitude, piece.end.latitude) < upper.south
  require max(piece.start.latitude, piece.end.latitude) > upper.south
  claim if upper.trim(piece) returns above {
    if lower.trim(piece) returns below {
      above is some(a)
        and below is some(b)
        and if piece.start.latitude > piece.end.latitude {
          a.end == b.start and a.end.latitude == upper.south
        } else {
          b.end == a.start and b.end.latitude == upper.south
        }
    }
  }
}

// Returns what lies in the band of a gore's share, in the same order.
pub fn Band.trim_share(self, share: [Piece]) -> List<Piece> {
  claim never panics
  claim every piece in share {
    if @trim(piece) is some(kept) { result.has(kept) }
  }

  claim every kept in result {
    any piece in share { @trim(piece) == kept }
  }

  share.filter_map(piece => @trim(piece))
}

// Returns a part that keeps the end of a piece that's at `point`.
spec fn part_with_end(parts: PartCount, point: Point, other_end: Point) -> Int {
  goes_north = other_end.latitude > point.latitude or point.latitude == -quarter_turn
  part_south_of(parts, if goes_north { point.latitude + 1 } else { point.latitude })
}

// Cutting a gore into parts loses neither end of a piece, even if it's on a cut or at a pole.
pub proof fn both_ends_survive(parts: PartCount, piece: Piece) {
  claim any part in 0..parts {
    band_of(parts, part).trim(piece) is some(kept) and kept.start == piece.start
  }

  claim any part in 0..parts {
    band_of(parts, part).trim(piece) is some(kept) and kept.end == piece.end
  }

  prove band_of(parts, part_with_end(parts, piece.start, piece.end)).trim(piece) is some(kept)
    and kept.start == piece.start
  prove band_of(parts, part_with_end(parts, piece.end, piece.start)).trim(piece) is some(kept)
    and kept.end == piece.end
}
