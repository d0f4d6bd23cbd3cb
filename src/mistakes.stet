// Searches a map for likely mistakes, which could spoil a globe without a word.
import ./land { is_closed }
import ./points { Coastline, Point, is_same_place }

// Returns the indexes of the coastlines that aren't closed.
pub fn find_open(coastlines: [Coastline]) -> List<Int> {
  var open = List<Int>()
  for at, coastline in coastlines {
    if not is_closed(coastline) { open.push(at) }
  }

  open
}

spec fn has_come_back(coastline: [Point], at: Int) -> Bool {
  0 <= at < coastline.size
    and is_same_place(coastline[0], coastline[at])
    and any away in 0..at { not is_same_place(coastline[0], coastline[away]) }
}

// Returns where an open coastline first comes back to its first point, having left it.
pub fn find_early_close(coastline: [Point]) -> Int? {
  claim (result is none)
    == (is_closed(coastline) or every at in 0..coastline.size { not has_come_back(coastline, at) })
  claim if result is some(first) {
    has_come_back(coastline, first) and every at in 0..first { not has_come_back(coastline, at) }
  }

  if is_closed(coastline) { return none }

  var has_left = false
  for at, point in coastline {
    is_at_start = point.coincides_with(coastline[0])
    if is_at_start and has_left { return at }
    if not is_at_start { has_left = true }
  }

  none
}

spec fn is_repeat(coastlines: [Coastline], at: Int) -> Bool {
  0 <= at < coastlines.size
    and coastlines[at].size > 1
    and is_same_place(coastlines[at][0], coastlines[at][coastlines[at].size - 1])
    and any earlier in 0..at { coastlines[earlier] == coastlines[at] }
}

// Returns the indexes of the closed coastlines, other than dots, that are the same as an earlier
// one.
pub fn find_repeats(coastlines: [Coastline]) -> List<Int> {
  claim every at: Int { result.has(at) == is_repeat(coastlines, at) }
  claim every next in 1..result.size { result[next - 1] < result[next] }

  var seen = Set<Coastline>(), repeats = List<Int>()
  for at, coastline in coastlines {
    invariant every ring: Coastline {
      seen.has(ring) == (ring.size > 1 and is_closed(ring) and coastlines[..at].has(ring))
    }

    if coastline.size > 1 and is_closed(coastline) and not seen.add(coastline) { repeats.push(at) }
  }

  repeats
}
