// Decides what's land: a place that's inside an odd number of closed coastlines.
import ./gores { full_turn }
import ./points { Point, is_same_place }

pub fn is_closed(coastline: [Point]) -> Bool {
  claim result
    == (coastline.size > 0 and is_same_place(coastline[0], coastline[coastline.size - 1]))

  first = coastline.first() else return false
  last = coastline[coastline.size - 1]
  first.latitude == last.latitude
    and first.longitude.floor_mod(full_turn) == last.longitude.floor_mod(full_turn)
}
