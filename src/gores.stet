// Divides the circle of longitude into gores. All angles are whole millidegrees.

pub const full_turn = 360_000

// A gore has to be at least one millidegree wide.
pub type Count = Int where 1 <= it <= full_turn

// Millidegrees east of the prime meridian. The full turn is the east edge of the last gore.
pub type Meridian = Int where 0 <= it <= full_turn

// Returns the west edge of gore `index`, which is also the east edge of the gore before it.
pub fn edge(count: Count, index: Int) -> Meridian {
  require 0 <= index <= count
  claim if index == 0 { result == 0 }
  claim if index == count { result == full_turn }

  // Rounding up is what makes `index_of`, which rounds down, agree with the edges.
  (index * full_turn + count - 1) / count
}

pub fn width(count: Count, index: Int) -> Int {
  require 0 <= index < count

  // No gore is empty, and each is within a millidegree of an equal share.
  claim result >= 1
  claim (result - 1) * count < full_turn < (result + 1) * count

  edge(count, index + 1) - edge(count, index)
}

// Returns the gore that holds a longitude. An edge counts with the gore to its east.
pub fn index_of(count: Count, longitude: Int) -> Int {
  claim never panics
  claim 0 <= result < count
  claim edge(count, result) <= longitude.floor_mod(full_turn) < edge(count, result + 1)

  longitude.floor_mod(full_turn) * count / full_turn
}

pub proof fn edges_are_in_order(count: Count, a: Int, b: Int) {
  require 0 <= a <= count, 0 <= b <= count
  claim (edge(count, a) - edge(count, b)).sign() == (a - b).sign()
}

// A meridian is in one gore only, unless it's the edge between that gore and the one to its west.
pub proof fn gores_share_only_edges(count: Count, index: Int, meridian: Int) {
  require 0 <= index < count, 0 <= meridian < full_turn
  require edge(count, index) <= meridian <= edge(count, index + 1)
  claim index_of(count, meridian)
    == if meridian == edge(count, index + 1) { index + 1 } else { index }
}

pub proof fn widths_make_a_full_turn(count: Count) { claim total_width(count, count) == full_turn }

// Adds up the widths of the first `gores` gores.
spec fn total_width(count: Count, gores: Int) -> Int {
  claim if 0 <= gores <= count { result == edge(count, gores) }

  if 0 < gores <= count { total_width(count, gores - 1) + width(count, gores - 1) } else { 0 }
}
