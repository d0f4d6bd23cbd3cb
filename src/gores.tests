// The tests of other modules draw their gore counts from these two ranges.

// So few are quick to draw. They include a gore that's its own neighbor, the usual 12, and 7, 11
// and 13, whose widths aren't all the same.
pub type FewGores = Int where 1 <= it <= 13

// This is for tests that draw nothing, and so can afford as many as anyone would cut out.
pub type UpToAHundredGores = Int where 1 <= it <= 100

test index_of {
  12, 0               => 0
  12, 29_999          => 0
  12, 30_000          => 1
  12, 359_999         => 11
  12, 360_000         => 0
  12, 765_000         => 1
  12, -1              => 11
  12, -30_000         => 11
  12, -30_001         => 10
  7, 51_428           => 0
  7, 51_429           => 1
  1, -123_456         => 0
  360_000, -1         => 359_999
  12, Int.max_value() => 1
  12, Int.min_value() => 10
}

test "seven gores share out the millidegrees that don't divide evenly" {
  expect List.filled_by(7, index => width(7, index))
    == [51_429, 51_429, 51_428, 51_429, 51_428, 51_429, 51_428]
}
