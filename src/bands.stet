// Cuts a gore that's too tall for a page into parts, each of which is a band of latitude.
import ./points { Latitude, Point, half_turn, quarter_turn }
import ./split { Piece }

// A band has to be at least one millidegree tall.
pub type PartCount = Int where 1 <= it <= half_turn

pub data Band { north: Latitude, south: Latitude }

pub fn Band.height(self) -> Int { @north - @south }

// Returns the latitudes of a part. Part 0 is at the north pole.
pub fn band_of(parts: PartCount, part: Int) -> Band {
  require 0 <= part < parts
  claim 1 <= result.height() <= half_turn.ceil_div(parts)

  Band {
    north: quarter_turn - part * half_turn / parts,
    south: quarter_turn - (part + 1) * half_turn / parts,
  }
}

pub proof fn bands_run_from_pole_to_pole(parts: PartCount) {
  claim band_of(parts, 0).north == 90_000 and band_of(parts, parts - 1).south == -90_000
  claim every part in 1..parts { band_of(parts, part - 1).south == band_of(parts, part).north }
}

// Moves one end of a piece along it, as far as it takes to be in the band.
fn Band.pull_in(self, piece: Piece, end: Point) -> Point {
  if @south <= end.latitude <= @north { return end }

  // This depends only on the piece and the parallel, so the parts on both sides of a cut agree.
  latitude = if end.latitude > @north { @north } else { @south }
  run = piece.end.longitude - piece.start.longitude
  rise = piece.end.latitude - piece.start.latitude
  covered = run.mul_div((latitude - piece.start.latitude).abs(), rise.abs(), :half_up)
    else panic("a piece that crosses a parallel isn't level")
  Point { latitude, longitude: piece.start.longitude + covered }
}

// Returns what lies in the band of a piece. One that only touches it from outside has nothing
// there.
pub fn Band.trim(self, piece: Piece) -> Piece? {
  low = min(piece.start.latitude, piece.end.latitude)
  high = max(piece.start.latitude, piece.end.latitude)
  is_present = if low == high { @south <= low <= @north } else { low < @north and high > @south }
  if not is_present { return none }

  Piece { ..piece, start: @pull_in(piece, piece.start), end: @pull_in(piece, piece.end) }
}

// A piece that crosses the cut between two parts is in both, and they meet at one point on the cut.
pub proof fn parts_meet_at_a_cut(upper: Band, lower: Band, piece: Piece) {
  require upper.north > upper.south, upper.south == lower.north, lower.north > lower.south
  require min(piece.start.latitude, piece.end.latitude) < upper.south
  require max(piece.start.latitude, piece.end.latitude) > upper.south
  claim if upper.trim(piece) returns above {
    if lower.trim(piece) returns below {
      above is some(a)
        and below is some(b)
        and if piece.start.latitude > piece.end.latitude {
          a.end == b.start and a.end.latitude == upper.south
        } else {
          b.end == a.start and b.end.latitude == upper.south
        }
    }
  }
}
