test index_of {
  12, 0               => 0
  12, 29_999          => 0
  12, 30_000          => 1
  12, 359_999         => 11
  12, 360_000         => 0
  12, 765_000         => 1
  12, -1              => 11
  12, -30_000         => 11
  12, -30_001         => 10
  7, 51_428           => 0
  7, 51_429           => 1
  1, -123_456         => 0
  360_000, -1         => 359_999
  12, Int.max_value() => 1
  12, Int.min_value() => 10
}

test "seven gores share out the millidegrees that don't divide evenly" {
  expect List.filled_by(7, index => width(7, index))
    == [51_429, 51_429, 51_428, 51_429, 51_428, 51_429, 51_428]
}
