import ./coast_file { parse_point }

fn coast(points: Str) -> Coastline { points.split(';').map(point => parse_point(point)) }

test "a coastline is open unless it ends where it starts, as a dot does" {
  (river, island) = (coast("0 0; 0 20"), coast("0 0; 0 20; 20 20; 0 360"))
  expect find_open([river, island, coast("5 5"), river]) == [0, 3]
}

test "a coastline closes early where it first comes back, if it ends open" {
  expect find_early_close(coast("0 30; 0 0; 0 30; 5 5; 0 30; 6 6")) == 2
  expect find_early_close(coast("0 0; 0 360; 5 5; 0 -720; 6 6")) == 3
  expect find_early_close(coast("90 0; 90 50; 90 0; 6 6")) == 2
  expect find_early_close(coast(each("0 0", "0 0; 0 360; 5 5", "0 0; 5 5; 0 0; 6 6; 0 360")))
    == none
}

test "each exact copy of a closed coastline is a repeat, and no other copy is" {
  island = coast("0 0; 0 20; 20 20; 0 0")
  expect find_repeats([island, coast("5 5"), island, island]) == [2, 3]
  expect find_repeats([island, island.reversed(), coast("0 360; 0 380; 20 380; 0 360")]).is_empty()

  unshaded = coast(each("5 5", "0 0; 0 20"))
  expect find_repeats([unshaded, unshaded]).is_empty()
}
