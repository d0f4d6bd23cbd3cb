// Decides what's land: a place that's inside an odd number of closed coastlines.
import ./gores { Count, full_turn }
import ./points { Coastline, Point, is_same_place, run_between }
import ./poles
import ./shares { share_out }
import ./split { Piece, is_inside_its_gore }

// Rotating this many segments, however long they are, is off by far less than half the globe's
// area.
const segments_per_stretch = 1000

pub fn is_closed(coastline: [Point]) -> Bool {
  claim result
    == (coastline.size > 0 and is_same_place(coastline[0], coastline[coastline.size - 1]))

  first = coastline.first() else return false
  first.coincides_with(coastline[coastline.size - 1])
}

// Whether a closed coastline goes around the globe an odd number of times, on the north pole's
// side.
fn encloses_north_pole(ring: [Point]) -> Bool {
  var east = 0, highest = ring[0].latitude, lowest = ring[0].latitude
  for at in 1..ring.size {
    east += run_between(ring[at - 1], ring[at])
    highest = max(highest, ring[at].latitude)
    lowest = min(lowest, ring[at].latitude)
  }

  east / full_turn % 2 != 0 and highest + lowest > 0
}

// Returns the area between a path and the south pole, as a fraction of the globe's. It counts
// against the total where the path runs west.
fn area_south_of(path: [Point]) -> F64 {
  var area = 0.0
  for at in 1..path.size {
    (start, end) = (path[at - 1], path[at])
    middle = (F64(start.latitude + end.latitude) / 2000.0).to_radians()
    half_rise = (F64(end.latitude - start.latitude) / 2000.0).to_radians()
    mean_sine = middle.sin() * if half_rise == 0.0 { 1.0 } else { half_rise.sin() / half_rise }
    area += F64(run_between(start, end)) / F64(full_turn) * (1.0 + mean_sine) / 2.0
  }

  area
}

// Returns a path as it lies once `pole` is on top, and how much area that adds to the south of it.
fn rotate_path(pole: Point, path: [Point]) -> (Coastline, F64) {
  moved = poles.move_pole(pole, [copy path])[0]
  (moved, area_south_of(moved) - area_south_of(path))
}

// Adds a closed coastline to `moved`, as it lies once `pole` is on top, and returns whether the old
// and the new north poles are on opposite sides of it.
//
// If the new pole is on the coast, only rounding decides which side it's on, so the map can't be
// asked. But rotating keeps areas, so the area south of a ring changes by one whole globe for each
// time that the pole steps over it.
fn rotate_ring(pole: Point, ring: [Point], edit moved: List<Coastline>) -> Bool {
  var steps_over = 0.0, gain_to_start = 0.0
  for start in 0..ring.size - 1 by segments_per_stretch {
    end = min(start + segments_per_stretch, ring.size - 1)
    (stretch, gain) = rotate_path(pole, ring[start..=end])
    moved.push(stretch)

    // Shortcuts from the first point make each stretch a ring, so that errors can't pile up.
    (_, gain_to_end) = rotate_path(pole, [ring[0], ring[end]])
    steps_over += (gain_to_start + gain - gain_to_end).round()
    gain_to_start = gain_to_end
  }

  steps_over % 2.0 != 0.0
}

// The land of a globe. A walk down any meridian starts on land or at sea, from just beyond latitude
// 90, and changes from one to the other at each piece of shore that it steps over.
pub type Land {
  pub readonly count: Count,
  pub readonly starts_on_land: Bool,
  pub readonly shores: List<List<Piece>>,
}
  claim @shores.size == @count
  claim every gore, share in @shores {
    every piece in share { piece.gore == gore and is_inside_its_gore(@count, piece) }
  }

// The land is decided on the map as written, and then carried along to put `pole` on top.
pub fn Land.new(count: Count, pole: Point?, coastlines: [Coastline]) -> Land {
  rings = coastlines.filter(coastline => is_closed(coastline))
  var starts_on_land = rings.count(ring => encloses_north_pole(ring)) % 2 == 1
  top = pole else return Land { count, starts_on_land, shores: share_out(count, rings) }

  var moved = List<Coastline>()
  for ring in rings {
    if rotate_ring(top, ring, edit moved) { starts_on_land = not starts_on_land }
  }

  Land { count, starts_on_land, shores: share_out(count, moved) }
}

pub proof fn an_open_coastline_changes_no_land(
  count: Count,
  pole: Point?,
  earlier: [Coastline],
  open: Coastline,
  later: [Coastline],
) {
  require earlier.size + later.size < Size.max_items()
  require open.size > 0, not is_same_place(open[0], open[open.size - 1])
  claim if Land(count, pole, earlier + later) returns without {
    if Land(count, pole, earlier + [open] + later) returns including { including == without }
  }
}
