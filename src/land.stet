// Decides what's land: a place that's inside an odd number of closed coastlines.
import ./gores { Count, full_turn }
import ./points { Coastline, Point, is_same_place, run_between }
import ./shares { share_out }
import ./split { Piece }

pub fn is_closed(coastline: [Point]) -> Bool {
  claim result
    == (coastline.size > 0 and is_same_place(coastline[0], coastline[coastline.size - 1]))

  first = coastline.first() else return false
  last = coastline[coastline.size - 1]
  first.latitude == last.latitude
    and first.longitude.floor_mod(full_turn) == last.longitude.floor_mod(full_turn)
}

// Whether a closed coastline goes around the globe an odd number of times, on the north pole's
// side.
fn encloses_north_pole(ring: [Point]) -> Bool {
  var east = 0, highest = ring[0].latitude, lowest = ring[0].latitude
  for at in 1..ring.size {
    east += run_between(ring[at - 1], ring[at])
    highest = max(highest, ring[at].latitude)
    lowest = min(lowest, ring[at].latitude)
  }

  east / full_turn % 2 != 0 and highest + lowest > 0
}

// The land of a globe. A walk down any meridian starts on land or at sea, from just beyond latitude
// 90, and changes from one to the other at each piece of shore that it steps over.
pub data Land { count: Count, starts_on_land: Bool, shores: List<List<Piece>> }

pub fn Land.new(count: Count, coastlines: [Coastline]) -> Land {
  rings = coastlines.filter(coastline => is_closed(coastline))
  starts_on_land = rings.count(ring => encloses_north_pole(ring)) % 2 == 1
  Land { count, starts_on_land, shores: share_out(count, rings) }
}
