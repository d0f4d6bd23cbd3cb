// Finds the mistakes that come of joining maps, and that would spoil a globe without a word.
import ./land { is_closed }
import ./points { Point, is_same_place }

spec fn has_come_back(coastline: [Point], at: Int) -> Bool {
  0 <= at < coastline.size
    and is_same_place(coastline[0], coastline[at])
    and any away in 0..at { not is_same_place(coastline[0], coastline[away]) }
}

// Returns where an open coastline first comes back to its first point, having left it.
pub fn find_early_close(coastline: [Point]) -> Int? {
  claim (result is none)
    == (is_closed(coastline) or every at in 0..coastline.size { not has_come_back(coastline, at) })
  claim if result is some(first) {
    has_come_back(coastline, first) and every at in 0..first { not has_come_back(coastline, at) }
  }

  if is_closed(coastline) { return none }

  var has_left = false
  for at in 0..coastline.size {
    if not is_closed(coastline[..=at]) { has_left = true } else if has_left { return at }
  }

  none
}
