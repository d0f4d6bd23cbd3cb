// These tests run the real main on a simulated machine.
import server/scenarios { read_file, run_command, start_command, write_file }
import ./command/expected { bad_latitude, blank_message, refused, too_wide }
import ./command/maps { coast, earth, island }
import ./command/saved { saved_pages, saved_strips }
import ./measure {
  Ball, color_at, height_of, is_all_land, is_all_sea, label_of, land_color, outline_of, sea_color,
  strips_in, tabs_of, tipped,
}

// The machine has two maps on its disk, in the files "coast" and "earth".
pub fn with_tool(scene: fn()) {
  scenarios.run(main, autostart: false, files: [("coast", coast)], () => {
    write_file("earth", earth)
    scene()
  })
}

pub fn pole_option(place: Point) -> Text { "--pole {Pole { place }}" }

test "every gore is outlined and labeled, and has its own coast" with scenarios {
  with_tool(() => {
    result = run_command("coast -d 10cm")
    expect result.exit_code == 0 and result.stderr == ""
    expect result.stdout.contains(`width="210mm" height="594.127mm" viewBox="0 0 210 594.127"`)
    expect result.stdout.contains("Page 2 of 2 · 100 mm globe, 12 gores")

    drawn = strips_in(result.stdout)
    expect drawn.size == 12
    expect drawn[1].contains("30°E–60°E")
    for index, gore in drawn {
      expect gore.count(`class="outline"`) == 1
      expect gore.contains(">{index + 1}/12<") and gore.contains(">Gore {index + 1}<")
      expect gore.contains(`class="coast"`) == [0, 1, 11].has(index)
    }
  })
}

test "a tall gore is printed in parts, north first" with scenarios {
  with_tool(() => {
    drawn = strips_in(run_command("coast -d 300").stdout)
    expect drawn.size == 24
    expect drawn[3].contains(">2-2<") and drawn[3].contains(">Gore 2, part 2<")
    for index, part in drawn {
      expect part.contains(`class="coast"`) == [0, 2, 23].has(index)
    }
  })
}

test "the sample Earth's labels are large enough to read" with scenarios {
  with_tool(() => {
    drawn = strips_in(run_command("earth {each("-d 200 -n 24", "-d 300 -n 36", "-d 40")}").stdout)
    expect drawn.size >= 12
    for gore in drawn { expect 2.0 <= label_of(gore).font_size <= 2.5 }
  })
}

test "a part's label is short, and can be read where only the narrow end is clear" with scenarios {
  with_tool(() => {
    saved = saved_strips("-d 200 -n 24", "0 7.5\n55 7.5\n", page_count: 8)
    expect saved.size == 48
    for index, part in saved {
      expect 2.0 <= label_of(part).font_size <= 2.5
      expect part.contains(">{index / 2 + 1}-{index % 2 + 1}<")
    }
  })
}

test "a label doesn't shrink under 2 mm to get away from coast" with scenarios {
  with_tool(() => {
    saved = saved_strips("-d 40", "-40 345\n40 345\n", page_count: 1)
    expect saved.size == 12
    for index, gore in saved {
      expect 2.0 <= label_of(gore).font_size <= 2.5 and gore.contains(">{index + 1}/12<")
    }
  })
}

test "a globe of 4 mm is saved without a word" with scenarios {
  with_tool(() => {
    expect saved_strips("-d 4 -n 2", "0 0\n", page_count: 1).size == 2
  })
}

test "the sample Earth has coast on every gore" with scenarios {
  with_tool(() => {
    drawn = strips_in(run_command("earth -d 100").stdout)
    expect drawn.count(gore => gore.contains(`class="coast"`)) == 12
  })
}

test "the coastlines may come from standard input" with scenarios {
  with_tool(() => {
    expect run_command(each("-d 100", "-d 100 -"), input: coast) == run_command("coast -d 100")
  })
}

test "a segment from -180 to 180 on one parallel is a dot on gore 7" with scenarios {
  with_tool(() => {
    saved = saved_strips("-d 100", "10 -180\n10 180\n", page_count: 2)
    expect saved.size == 12 and saved.count(gore => gore.contains(`class="coast"`)) == 1
    expect saved[6].contains(`class="coast" d="M-12.891,69.813L-12.891,69.813"`)
  })
}

test "the pole in its usual place changes nothing" with scenarios {
  with_tool(() => {
    pole = each("90,0", "90,-123.4", "90.000,725")
    expect run_command("coast -d 100 --pole {pole}") == run_command("coast -d 100")
  })
}

test "a moved pole draws a place where the tipped globe has it" with scenarios {
  with_tool(() => {
    tipped = run_command("-d 100 --pole -90,0", input: "20 40\n").stdout
    expect tipped.contains("12 gores, pole at 90°S 0°")
    expect tipped.replace(", pole at 90°S 0°", "")
      == run_command("-d 100", input: "-20 140\n").stdout
  })
}

test "--pole takes the latitude first, and the footer names it" with scenarios {
  with_tool(() => {
    (pole, name, point, place) = each(
      ("60,30", "60°N 30°E", "0 30", "30 30"),
      ("0,-90", "0° 90°W", "-30 -90", "60 -90"),
      ("-33.9,511.2", "33.9°S 151.2°E", "90 0", "-33.9 -28.8"),
    )
    tipped = run_command("-d 300 --pole {pole}", input: point).stdout
    expect tipped.contains("12 gores, pole at {name}<")
    expect tipped.replace(", pole at {name}", "") == run_command("-d 300", input: place).stdout
  })
}

test "a pole that isn't a place is refused" with scenarios {
  with_tool(() => {
    expect run_command("coast -d 100 --pole {each("91,0", "45", "north,0")}") == refused(
      2,
      "--pole must be a latitude from -90 to 90 and a longitude, such as 66.5,-20 (see --help)",
    )
  })
}

test "a mistake is explained, and nothing is printed" with scenarios {
  with_tool(() => {
    expect run_command("-d 100", input: "1 2\n91 0\n") == bad_latitude(2)
    expect run_command("missing -d 100") == refused(2, `"missing": no such file or folder`)
    expect run_command("coast -d 100 -n 1") == too_wide("314.16")

    result = run_command(each("coast", "coast -d 0", "coast -d 9 -n 0", "coast -d 9 -n 360001"))
    expect result.exit_code == 2 and result.stdout == ""
  })
}

test page_file_name {
  0, 1  => "page-1-of-1.svg"
  8, 12 => "page-09-of-12.svg"
}

test "a reader that goes away ends the tool with 141" with scenarios {
  with_tool(() => {
    process = start_command("coast -d 100")
    process.close_output()
    expect process.wait_for_exit(1m) == 141
  })
}

const islands = """
  # An islet, an island, and the lake between them.
  -5 -5\n-5 5\n5 5\n5 -5\n-5 -5

  -40 -50\n-40 50\n40 50\n40 -50\n-40 -50

  -20 -20\n20 -20\n20 20\n-20 20\n-20 -20

  """

fn expect_islands(ball: Ball, pole: Point?) {
  expect ball.color_near(pole, 30, 10) == land_color and ball.color_near(pole, 2, -2) == land_color
  expect ball.color_near(pole, 10, 10) == sea_color and ball.color_near(pole, 0, 90) == sea_color
}

test "--shade colors an island, its lake and the lake's islet" with scenarios {
  with_tool(() => {
    strips = saved_strips("-d 100 --shade", islands, page_count: 2)
    expect_islands(Ball { strips, count: 12, diameter: 100 }, none)
  })
}

test "the colors go along with a pole that's moved onto land" with scenarios {
  with_tool(() => {
    strips = saved_strips("-d 100 -n 7 --pole 30,10 --shade", islands, page_count: 2)
    pole = Point { latitude: 30_000, longitude: 10_000 }
    expect_islands(Ball { strips, count: 7, diameter: 100 }, pole)
    for strip in strips {
      expect color_at(strip, 0.0, 0.5) == land_color
      expect color_at(strip, 0.0, height_of(strip) - 0.5) == sea_color
    }
  })
}

test "the colors go along with a pole that's moved onto a corner of the coast" with scenarios {
  with_tool(() => {
    strips = saved_strips("-d 200 -n 24 --pole 40,50 --shade", islands, page_count: 8)
    pole = Point { latitude: 40_000, longitude: 50_000 }
    expect_islands(Ball { strips, count: 24, diameter: 200 }, pole)
  })
}

test "a ring around each pole colors even the parts that have no coast" with scenarios {
  with_tool(() => {
    rings = "40 0\n40 120\n40 240\n40 360\n\n-70 0\n-70 120\n-70 240\n-70 0\n"
    strips = saved_strips("-d 600 -n 24 --shade", rings, page_count: 48)
    expect strips.size == 24 * 4
    for parts in strips.chunks(4) { expect is_all_land(parts[0]) and is_all_sea(parts[2]) }
    expect Ball { strips, count: 24, diameter: 600 }.color_near(none, -80, 10) == land_color
  })
}

test "a coast may close by way of the pole, or cross itself on the date line" with scenarios {
  with_tool(() => {
    cap = "-70 -180\n-70 -60\n-70 60\n-70 180\n-90 180\n-90 -180\n-70 -180\n"
    bow_tie = "10 170\n30 -170\n10 -170\n30 170\n10 170\n"
    strips = saved_strips("-d 100 --shade", "{cap}\n{bow_tie}\n19.6 -155.5\n", page_count: 2)
    ball = Ball { strips, count: 12, diameter: 100 }
    for (latitude, longitude) in [(-80, 10), (20, 172), (20, -172)] {
      expect ball.color_near(none, latitude, longitude) == land_color
    }

    expect ball.color_near(none, 28, 180) == sea_color
      and ball.color_near(none, -60, 10) == sea_color
  })
}

test "the equator encloses the south pole" with scenarios {
  with_tool(() => {
    strips = saved_strips("-d 200 -n 24 --shade", "0 0\n0 -120\n0 -240\n0 -360\n", page_count: 8)
    expect strips.size == 24 * 2
    for parts in strips.chunks(2) { expect is_all_sea(parts[0]) and is_all_land(parts[1]) }
  })
}

test "a blank globe is all sea, and still says that it's blank" with scenarios {
  with_tool(() => {
    options = "-d 100 --pole 10,20 --shade"
    for page in saved_pages(options, "", page_count: 2, stderr: blank_message) {
      strips = strips_in(page)
      expect strips.size == 6 and strips.all(strip => is_all_sea(strip))
    }
  })
}

test "the sample Earth is shaded without a word" with scenarios {
  with_tool(() => {
    ball = Ball {
      strips: saved_strips("earth -d 100 --shade", "", page_count: 2),
      count: 12,
      diameter: 100,
    }

    // Siberia, the Sahara, Brazil and Antarctica, and then the Caspian, the Arctic and the Pacific.
    for (latitude, longitude) in [(60, 100), (20, 10), (-10, -50), (-85, 0)] {
      expect ball.color_near(none, latitude, longitude) == land_color
    }

    for (latitude, longitude) in [(42, 51), (88, 0), (0, -140)] {
      expect ball.color_near(none, latitude, longitude) == sea_color
    }
  })
}

// Returns the greatest x among a line's corners at a height.
fn rightmost(line: [(F64, F64)], y: F64) -> F64 {
  level = line.filter(corner => (corner.1 - y).abs() <= 0.001).map(corner => corner.0)
  level.max_by(x => x) else panic("the line has no corner at {y}")
}

// The tab and the outline are each rounded to a micrometer.
fn expect_east_tab(strip: Str, y: F64, width: F64) {
  expect (rightmost(tabs_of(strip)[0], y) - rightmost(outline_of(strip), y) - width).abs() < 0.0011
}

fn expect_tab_below(strip: Str, depth: F64) {
  [_, below] = tabs_of(strip) else panic("the strip hasn't two tabs")
  bottom = below.map(corner => corner.1).max_by(y => y) else 0.0
  expect (bottom - height_of(strip) - depth).abs() < 0.0011
}

// These are for twelve whole gores of a 70 mm globe.
fn expect_whole_tabs(strips: [Str], length: F64) {
  expect strips.size == 12
  for strip in strips {
    height = height_of(strip)
    expect tabs_of(strip).size == 1
    expect 2.0 * rightmost(outline_of(strip), height / 2.0) == 18.326
    for (sixths, share) in [(0.0, 0.0), (1.0, 0.5), (3.0, 1.0), (5.0, 0.5), (6.0, 0.0)] {
      expect_east_tab(strip, height * sixths / 6.0, length * share)
    }
  }
}

test "--tab gives each gore a tab that's widest at the equator" with scenarios {
  with_tool(() => {
    (option, length) = each(("3", 3.0), ("0.125in", 3.175), ("2cm", 20.0))
    page_count = if length == 20.0 { 2 } else { 1 }
    expect_whole_tabs(saved_strips("-d 70 --tab {option}", island, page_count), length)
  })
}

test "a tab is bare beside a colored strip, and follows a moved pole" with scenarios {
  with_tool(() => {
    strips = saved_strips("-d 70 --tab 0.3cm --pole 30,10 --shade", island, page_count: 1)
    expect_whole_tabs(strips, 3.0)
    for strip in strips {
      for (x, y) in outline_of(strip).filter(corner => corner.0 > 1.0) {
        expect color_at(strip, x - 0.1, y) != "white" and color_at(strip, x + 0.1, y) == "white"
      }
    }
  })
}

test "of two parts, only the first has a tab below" with scenarios {
  with_tool(() => {
    strips = saved_strips("-d 200 -n 36 --tab 2", island, page_count: 12)
    expect strips.size == 36 * 2
    for parts in strips.chunks(2) {
      expect_east_tab(parts[0], height_of(parts[0]), 2.0)
      expect_east_tab(parts[1], 0.0, 2.0)
      expect_tab_below(parts[0], 2.0)
      expect tabs_of(parts[1]).size == 1
    }
  })
}

test "of three parts, two have a tab below, and the east tabs match at the cuts" with scenarios {
  with_tool(() => {
    strips = saved_strips("-d 400 -n 72 --tab 2mm --shade", island, page_count: 36)
    expect strips.size == 72 * 3
    for parts in strips.chunks(3) {
      for cut in 0..2 {
        (above, below) = (parts[cut], parts[cut + 1])
        expect_east_tab(above, height_of(above), 1.732)
        expect_east_tab(below, 0.0, 1.732)
        expect_tab_below(above, 2.0)
        expect color_at(above, 0.0, height_of(above) + 0.1) == "white"
      }

      expect tabs_of(parts[2]).size == 1
    }
  })
}

test "a blank globe has tabs too, and still says that it's blank" with scenarios {
  with_tool(() => {
    expect_whole_tabs(saved_strips("-d 70 --tab 1", "", page_count: 1, stderr: blank_message), 1.0)
  })
}

test "a tab that isn't a length from 1 to 20 mm is refused, and nothing is saved" with scenarios {
  with_tool(() => {
    length = each("0.999", "1in", "wide", "20.001", "0", "-3", "NaN")
    expect run_command("-d 70 --tab {length} -o pages", input: island) == refused(
      2,
      "--tab must be a length from 1 mm to 20 mm, such as 3mm, 0.5cm or 0.125in (see --help)",
    )
    expect read_file("pages/page-1-of-1.svg") == none
  })
}

test "a gore that fits the paper only without its tab is refused" with scenarios {
  with_tool(() => {
    expect run_command("coast -d 60 -n 1 --tab 1.5").exit_code == 0
    expect run_command("coast -d 60 -n 1 --tab 2") == refused(
      2,
      "a gore would be 190.496 mm wide with its tab, which doesn't fit a4 paper: use more gores, a narrower --tab or larger paper",
    )
  })
}
