// Tests the tabs that `--tab` adds, and the lengths that it refuses.
import server/scenarios { read_file, run_command }
import ../main { with_tool }
import ../measure { color_at, height_of, outline_of, tabs_of }
import ./expected { blank_message, refused, too_wide_with_tab }
import ./maps { island }
import ./saved { saved_strips }

// Returns the greatest x among a line's corners at a height.
fn rightmost(line: [(F64, F64)], y: F64) -> F64 {
  level = line.filter(corner => (corner.1 - y).abs() <= 0.001).map(corner => corner.0)
  level.max_by(x => x) else panic("the line has no corner at {y}")
}

// The tab and the outline are each rounded to a micrometer.
fn expect_east_tab(strip: Str, y: F64, width: F64) {
  expect (rightmost(tabs_of(strip)[0], y) - rightmost(outline_of(strip), y) - width).abs() < 0.0011
}

fn expect_tab_below(strip: Str, depth: F64) {
  [_, below] = tabs_of(strip) else panic("the strip hasn't two tabs")
  bottom = below.map(corner => corner.1).max_by(y => y) else 0.0
  expect (bottom - height_of(strip) - depth).abs() < 0.0011
}

// These are for twelve whole gores of a 70 mm globe.
fn expect_whole_tabs(strips: [Str], length: F64) {
  expect strips.size == 12
  for strip in strips {
    height = height_of(strip)
    expect tabs_of(strip).size == 1
    expect 2.0 * rightmost(outline_of(strip), height / 2.0) == 18.326
    for (sixths, share) in [(0.0, 0.0), (1.0, 0.5), (3.0, 1.0), (5.0, 0.5), (6.0, 0.0)] {
      expect_east_tab(strip, height * sixths / 6.0, length * share)
    }
  }
}

test "--tab gives each gore a tab that's widest at the equator" with scenarios {
  with_tool(() => {
    (option, length) = each(("3", 3.0), ("0.125in", 3.175), ("2cm", 20.0))
    page_count = if length == 20.0 { 2 } else { 1 }
    expect_whole_tabs(saved_strips("-d 70 --tab {option}", island, page_count), length)
  })
}

test "a tab is bare beside a colored strip, and follows a moved pole" with scenarios {
  with_tool(() => {
    strips = saved_strips("-d 70 --tab 0.3cm --pole 30,10 --shade", island, page_count: 1)
    expect_whole_tabs(strips, 3.0)
    for strip in strips {
      for (x, y) in outline_of(strip).filter(corner => corner.0 > 1.0) {
        expect color_at(strip, x - 0.1, y) != "white" and color_at(strip, x + 0.1, y) == "white"
      }
    }
  })
}

test "of two parts, only the first has a tab below" with scenarios {
  with_tool(() => {
    strips = saved_strips("-d 200 -n 36 --tab 2", island, page_count: 12)
    expect strips.size == 36 * 2
    for parts in strips.chunks(2) {
      expect_east_tab(parts[0], height_of(parts[0]), 2.0)
      expect_east_tab(parts[1], 0.0, 2.0)
      expect_tab_below(parts[0], 2.0)
      expect tabs_of(parts[1]).size == 1
    }
  })
}

test "of three parts, two have a tab below, and the east tabs match at the cuts" with scenarios {
  with_tool(() => {
    strips = saved_strips("-d 400 -n 72 --tab 2mm --shade", island, page_count: 36)
    expect strips.size == 72 * 3
    for parts in strips.chunks(3) {
      for cut in 0..2 {
        (above, below) = (parts[cut], parts[cut + 1])
        expect_east_tab(above, height_of(above), 1.732)
        expect_east_tab(below, 0.0, 1.732)
        expect_tab_below(above, 2.0)
        expect color_at(above, 0.0, height_of(above) + 0.1) == "white"
      }

      expect tabs_of(parts[2]).size == 1
    }
  })
}

test "a blank globe has tabs too, and still says that it's blank" with scenarios {
  with_tool(() => {
    expect_whole_tabs(saved_strips("-d 70 --tab 1", "", page_count: 1, stderr: blank_message), 1.0)
  })
}

test "a tab that isn't a length from 1 to 20 mm is refused, and nothing is saved" with scenarios {
  with_tool(() => {
    length = each("0.999", "1in", "wide", "20.001", "0", "-3", "NaN")
    expect run_command("-d 70 --tab {length} -o pages", input: island) == refused(
      2,
      "--tab must be a length from 1 mm to 20 mm, such as 3mm, 0.5cm or 0.125in (see --help)",
    )
    expect read_file("pages/page-1-of-1.svg") == none
  })
}

test "a gore that fits the paper only without its tab is refused" with scenarios {
  with_tool(() => {
    expect run_command("coast -d 60 -n 1 --tab 1.5").exit_code == 0
    expect run_command("coast -d 60 -n 1 --tab 2") == too_wide_with_tab("190.496")
  })
}
