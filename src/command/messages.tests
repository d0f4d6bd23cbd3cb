// Tests when each of the five messages comes, and in what order. The tests of which names count as
// older pages are in out_folder.tests.
import server/scenarios { CommandResult, run_command, write_file }
import ../main { pole_option, with_tool }
import ../map_text { Line, SmallMaps, joined, text_of }
import ../measure { Ball, is_all_sea, land_color, sea_color, strips_in }
import ../points { Point }
import ./expected {
  bad_latitude, blank_message, early_close_message, expect_incomplete_output, messages_for,
  older_message, open_message, repeat_message, too_wide,
}
import ./maps { earth, my_island, rivers, triangle }
import ./saved { saved_pages, saved_strips }

test "no coastlines make a blank globe, and a line that says so" with scenarios {
  with_tool(() => {
    result = run_command("-d 2in -n 7 --paper letter", input: each("", "\n \r\n", "# 10 20"))
    expect result.exit_code == 0 and result.stderr == blank_message

    svg = result.stdout
    expect svg.contains(`width="215.9mm" height="279.4mm"`)
    expect strips_in(svg).size == 7 and not svg.contains(`class="coast"`)
  })
}

test "a blank globe is saved with one line that says so" with scenarios {
  with_tool(() => {
    write_file("coast.txt", "# Nothing yet.\n\n# 10 20\n")
    options = each("-d 100", "coast.txt -d 100 --pole 10,20")
    for page in saved_pages(options, "", page_count: 2, stderr: blank_message) {
      expect strips_in(page).size == 6 and not page.contains(`class="coast"`)
    }
  })
}

test "a globe is called blank just when no coast is drawn on it" (lines: [Point?], pole: Point?)
    with scenarios {
  with_tool(() => {
    map = lines.map(line => if line is some(place) { Line.point(place) } else { Line.blank })
    input = map.map(line => line.text()).join("\n")
    option = if pole is some(place) { " {pole_option(place)}" } else { "" }
    result = run_command("-d 20 -n 3{option}", input: input)
    expect result.exit_code == 0

    has_coast = result.stdout.contains(`class="coast"`)
    expect result.stderr == if has_coast { messages_for(map, false, []) } else { blank_message }
    expect has_coast == lines.any(line => line != none)
  })
}

test "open coastlines are drawn, change no color, and are counted in one line" with scenarios {
  with_tool(() => {
    stderr = open_message(2, 4)
    for page in saved_pages("-d 100 --shade", rivers, page_count: 2, stderr: stderr) {
      strips = strips_in(page)
      expect strips.size == 6 and strips.all(strip => is_all_sea(strip))
    }

    (plain, shaded) =
      (run_command("-d 100", input: rivers), run_command("-d 100 --shade", input: rivers))
    expect plain.stderr == "" and shaded.stderr == stderr
    expect shaded.stdout.count(`class="coast"`) == 5
  })
}

test "an island that's put after the sample Earth isn't joined to it" with scenarios {
  with_tool(() => {
    write_file("joined", concat([earth, my_island]))
    write_file("apart", concat([earth, "\n", my_island]))
    result = run_command("joined -d 100")
    is_same_globe = result.stdout == run_command("apart -d 100").stdout
    expect is_same_globe and result.exit_code == 0 and result.stderr == ""
  })
}

test "maps with no blank line between them are joined, with a line that says so" with scenarios {
  with_tool(() => {
    strips =
      saved_strips("-d 100", "{triangle}{my_island}", page_count: 2, stderr: early_close_message(4))
    expect strips.size == 12
    for index, strip in strips {
      expect strip.contains(`class="coast"`) == [1, 9, 10, 11, 12].has(index + 1)
    }
  })
}

test "a coastline has to leave its first point before it can come back" with scenarios {
  with_tool(() => {
    input = "5 5\n5 5\n6 6\n\n-70 0\n-70 120\n-70 240\n-70 360\n-70 360\n10 10\n20 20\n"
    expect run_command("-d 100 --shade -o pages", input: input)
      == CommandResult { stderr: open_message(2, 1) + early_close_message(8) }
  })
}

test "two loops from one point are both land, without a word" with scenarios {
  with_tool(() => {
    loops = "0 0\n10 20\n-10 20\n0 0\n# The other loop.\n10 -20\n-10 -20\n0 0\n"
    strips = saved_strips("-d 100 --shade", loops, page_count: 2)
    ball = Ball { strips, count: 12, diameter: 100 }
    expect ball.color_near(none, 0, 15) == land_color
    expect ball.color_near(none, 0, -15) == land_color
  })
}

test "the sample Earth given twice is all sea, with a line that says why" with scenarios {
  with_tool(() => {
    write_file("twice", concat([earth, earth]))

    // Four of the sample's 40 coastlines are dots, and it has 862 lines.
    strips =
      saved_strips("twice -d 100 --shade", "", page_count: 2, stderr: repeat_message(36, 867))
    expect Ball { strips, count: 12, diameter: 100 }.color_near(none, 60, 100) == sea_color
    expect run_command("twice -d 100 -o plain") == CommandResult {}
  })
}

test "a repeated island is counted once it's rounded, and a repeated dot isn't" with scenarios {
  with_tool(() => {
    again = "# The same island.\n0 0\n0 20.0001\n20 20\n0 0\n"
    input = "{triangle}\n19.6 -155.5\n\n19.6 -155.5\n\n{again}"
    strips = saved_strips("-d 100 --shade", input, page_count: 2, stderr: repeat_message(1, 11))
    expect Ball { strips, count: 12, diameter: 100 }.color_near(none, 5, 15) == sea_color
  })
}

test "however maps are joined, the messages are those of a plain model" (
  maps: SmallMaps,
  shade: Bool,
  has_older_page: Bool,
) with scenarios {
  with_tool(() => {
    var options = "-d 20 -n 3", older = List<Str>()
    if shade { options.add(" --shade") }
    if has_older_page {
      write_file("pages/page-2-of-2.svg", "old")
      older.push("page-2-of-2.svg")
      options.add(" -o pages")
    }

    lines = joined(maps)
    result = run_command(options, input: text_of(lines))
    expect result.exit_code == 0
    expect result.stderr == messages_for(lines, shade, older)
  })
}

test "the messages come in order, and only once every page is out" with scenarios {
  with_tool(() => {
    input = "{triangle}\n{triangle}\n{triangle}{my_island}"
    write_file("pages/page-1-of-1.svg", "old")
    stderr = [
      open_message(1, 11),
      early_close_message(14),
      older_message(1, "page-1-of-1.svg"),
      repeat_message(1, 6),
    ].join("")
    expect run_command("-d 100 --shade -o pages", input: input) == CommandResult { stderr }

    // A folder is in the way of the last of three pages.
    write_file("pages/page-3-of-3.svg/mine", "mine")
    expect_incomplete_output(run_command("-d 100 --tab 10 --shade -o pages", input: input))
  })
}

test "a run with no coastlines that fails gives only its own error" with scenarios {
  with_tool(() => {
    expect run_command("-d 2000 -n 6", input: "") == too_wide("1047.198")
    expect_incomplete_output(run_command("-d 100 --out earth", input: ""))
  })
}

test "a run with open coastlines that fails gives only its own error" with scenarios {
  with_tool(() => {
    expect run_command("-d 100 --shade", input: "{rivers}91 0\n") == bad_latitude(11)
    expect_incomplete_output(run_command("-d 100 --shade --out earth", input: rivers))
  })
}
