// Tests the colors of the pages that `--shade` makes.
import server/scenarios
import ../main { with_tool }
import ../measure {
  Ball, color_at, height_of, is_all_land, is_all_sea, land_color, sea_color, strips_in,
}
import ../points { Point }
import ./expected { blank_message }
import ./saved { saved_pages, saved_strips }

const islands = """
  # An islet, an island, and the lake between them.
  -5 -5\n-5 5\n5 5\n5 -5\n-5 -5

  -40 -50\n-40 50\n40 50\n40 -50\n-40 -50

  -20 -20\n20 -20\n20 20\n-20 20\n-20 -20

  """

fn expect_islands(ball: Ball, pole: Point?) {
  expect ball.color_near(pole, 30, 10) == land_color and ball.color_near(pole, 2, -2) == land_color
  expect ball.color_near(pole, 10, 10) == sea_color and ball.color_near(pole, 0, 90) == sea_color
}

test "--shade colors an island, its lake and the lake's islet" with scenarios {
  with_tool(() => {
    strips = saved_strips("-d 100 --shade", islands, page_count: 2)
    expect_islands(Ball { strips, count: 12, diameter: 100 }, none)
  })
}

test "the colors go along with a pole that's moved onto land" with scenarios {
  with_tool(() => {
    strips = saved_strips("-d 100 -n 7 --pole 30,10 --shade", islands, page_count: 2)
    pole = Point { latitude: 30_000, longitude: 10_000 }
    expect_islands(Ball { strips, count: 7, diameter: 100 }, pole)
    for strip in strips {
      expect color_at(strip, 0.0, 0.5) == land_color
      expect color_at(strip, 0.0, height_of(strip) - 0.5) == sea_color
    }
  })
}

test "the colors go along with a pole that's moved onto a corner of the coast" with scenarios {
  with_tool(() => {
    strips = saved_strips("-d 200 -n 24 --pole 40,50 --shade", islands, page_count: 8)
    pole = Point { latitude: 40_000, longitude: 50_000 }
    expect_islands(Ball { strips, count: 24, diameter: 200 }, pole)
  })
}

test "a ring around each pole colors even the parts that have no coast" with scenarios {
  with_tool(() => {
    rings = "40 0\n40 120\n40 240\n40 360\n\n-70 0\n-70 120\n-70 240\n-70 0\n"
    strips = saved_strips("-d 600 -n 24 --shade", rings, page_count: 48)
    expect strips.size == 24 * 4
    for parts in strips.chunks(4) { expect is_all_land(parts[0]) and is_all_sea(parts[2]) }
    expect Ball { strips, count: 24, diameter: 600 }.color_near(none, -80, 10) == land_color
  })
}

test "a coast may close by way of the pole, or cross itself on the date line" with scenarios {
  with_tool(() => {
    cap = "-70 -180\n-70 -60\n-70 60\n-70 180\n-90 180\n-90 -180\n-70 -180\n"
    bow_tie = "10 170\n30 -170\n10 -170\n30 170\n10 170\n"
    strips = saved_strips("-d 100 --shade", "{cap}\n{bow_tie}\n19.6 -155.5\n", page_count: 2)
    ball = Ball { strips, count: 12, diameter: 100 }
    for (latitude, longitude) in [(-80, 10), (20, 172), (20, -172)] {
      expect ball.color_near(none, latitude, longitude) == land_color
    }

    expect ball.color_near(none, 28, 180) == sea_color
      and ball.color_near(none, -60, 10) == sea_color
  })
}

test "the equator encloses the south pole" with scenarios {
  with_tool(() => {
    strips = saved_strips("-d 200 -n 24 --shade", "0 0\n0 -120\n0 -240\n0 -360\n", page_count: 8)
    expect strips.size == 24 * 2
    for parts in strips.chunks(2) { expect is_all_sea(parts[0]) and is_all_land(parts[1]) }
  })
}

test "a blank globe is all sea, and still says that it's blank" with scenarios {
  with_tool(() => {
    options = "-d 100 --pole 10,20 --shade"
    for page in saved_pages(options, "", page_count: 2, stderr: blank_message) {
      strips = strips_in(page)
      expect strips.size == 6 and strips.all(strip => is_all_sea(strip))
    }
  })
}

test "the sample Earth is shaded without a word" with scenarios {
  with_tool(() => {
    ball = Ball {
      strips: saved_strips("earth -d 100 --shade", "", page_count: 2),
      count: 12,
      diameter: 100,
    }

    // Siberia, the Sahara, Brazil and Antarctica, and then the Caspian, the Arctic and the Pacific.
    for (latitude, longitude) in [(60, 100), (20, 10), (-10, -50), (-85, 0)] {
      expect ball.color_near(none, latitude, longitude) == land_color
    }

    for (latitude, longitude) in [(42, 51), (88, 0), (0, -140)] {
      expect ball.color_near(none, latitude, longitude) == sea_color
    }
  })
}
