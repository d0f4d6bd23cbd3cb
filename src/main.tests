// These tests run the real main on a simulated machine. They cover a plain globe, its labels, the
// pole and mistakes. Those in command/ do the same for one subject each.
import server/scenarios { run_command, start_command, write_file }
import ./command/expected { bad_latitude, bad_pole, refused, too_wide }
import ./command/maps { coast, earth, triangle }
import ./command/saved { saved_pages, saved_strips }
import ./measure { label_of, strips_in }

// The machine has two maps on its disk, in the files "coast" and "earth".
pub fn with_tool(scene: fn()) {
  scenarios.run(main, autostart: false, files: [("coast", coast)], () => {
    write_file("earth", earth)
    scene()
  })
}

pub fn pole_option(place: Point) -> Text { "--pole {Pole { place }}" }

test "every gore is outlined and labeled, and has its own coast" with scenarios {
  with_tool(() => {
    result = run_command("coast -d 10cm")
    expect result.exit_code == 0 and result.stderr == ""
    expect result.stdout.contains(`width="210mm" height="594.127mm" viewBox="0 0 210 594.127"`)
    expect result.stdout.contains("Page 2 of 2 · 100 mm globe, 12 gores")

    drawn = strips_in(result.stdout)
    expect drawn.size == 12
    expect drawn[1].contains("30°E–60°E")
    for index, gore in drawn {
      expect gore.count(`class="outline"`) == 1
      expect gore.contains(">{index + 1}/12<") and gore.contains(">Gore {index + 1}<")
      expect gore.contains(`class="coast"`) == [0, 1, 11].has(index)
    }
  })
}

test "a tall gore is printed in parts, north first" with scenarios {
  with_tool(() => {
    drawn = strips_in(run_command("coast -d 300").stdout)
    expect drawn.size == 24
    expect drawn[3].contains(">2-2<") and drawn[3].contains(">Gore 2, part 2<")
    for index, part in drawn {
      expect part.contains(`class="coast"`) == [0, 2, 23].has(index)
    }
  })
}

test "the sample Earth has coast on every gore" with scenarios {
  with_tool(() => {
    drawn = strips_in(run_command("earth -d 100").stdout)
    expect drawn.count(gore => gore.contains(`class="coast"`)) == 12
  })
}

test "the coastlines may come from standard input" with scenarios {
  with_tool(() => {
    expect run_command(each("-d 100", "-d 100 -"), input: coast) == run_command("coast -d 100")
  })
}

test "a segment from -180 to 180 on one parallel is a dot on gore 7" with scenarios {
  with_tool(() => {
    saved = saved_strips("-d 100", "10 -180\n10 180\n", page_count: 2)
    expect saved.size == 12 and saved.count(gore => gore.contains(`class="coast"`)) == 1
    expect saved[6].contains(`class="coast" d="M-12.891,69.813L-12.891,69.813"`)
  })
}

test "a globe of 4 mm is saved without a word" with scenarios {
  with_tool(() => {
    expect saved_strips("-d 4 -n 2", "0 0\n", page_count: 1).size == 2
  })
}

test "the sample Earth's labels are large enough to read" with scenarios {
  with_tool(() => {
    drawn = strips_in(run_command("earth {each("-d 200 -n 24", "-d 300 -n 36", "-d 40")}").stdout)
    expect drawn.size >= 12
    for gore in drawn { expect 2.0 <= label_of(gore).font_size <= 2.5 }
  })
}

test "a part's label is short, and can be read where only the narrow end is clear" with scenarios {
  with_tool(() => {
    saved = saved_strips("-d 200 -n 24", "0 7.5\n55 7.5\n", page_count: 8)
    expect saved.size == 48
    for index, part in saved {
      expect 2.0 <= label_of(part).font_size <= 2.5
      expect part.contains(">{index / 2 + 1}-{index % 2 + 1}<")
    }
  })
}

test "a label doesn't shrink under 2 mm to get away from coast" with scenarios {
  with_tool(() => {
    saved = saved_strips("-d 40", "-40 345\n40 345\n", page_count: 1)
    expect saved.size == 12
    for index, gore in saved {
      expect 2.0 <= label_of(gore).font_size <= 2.5 and gore.contains(">{index + 1}/12<")
    }
  })
}

test "the pole in its usual place changes nothing" with scenarios {
  with_tool(() => {
    pole = each("90,0", "90,-123.4", "90.000,725")
    expect run_command("coast -d 100 --pole {pole}") == run_command("coast -d 100")
  })
}

test "the pole in its usual place saves the same shaded pages, without a word" with scenarios {
  with_tool(() => {
    options = "- -d 8cm --paper a3 --shade"
    expect saved_pages("{options} --pole 90,45", triangle, page_count: 1)
      == saved_pages(options, triangle, page_count: 1)
  })
}

test "a moved pole draws a place where the rotated globe has it" with scenarios {
  with_tool(() => {
    rotated = run_command("-d 100 --pole -90,0", input: "20 40\n").stdout
    expect rotated.contains("12 gores, pole at 90°S 0°")
    expect rotated.replace(", pole at 90°S 0°", "")
      == run_command("-d 100", input: "-20 140\n").stdout
  })
}

test "--pole takes the latitude first, and the footer names it" with scenarios {
  with_tool(() => {
    (pole, name, point, place) = each(
      ("60,30", "60°N 30°E", "0 30", "30 30"),
      ("0,-90", "0° 90°W", "-30 -90", "60 -90"),
      ("-33.9,511.2", "33.9°S 151.2°E", "90 0", "-33.9 -28.8"),
    )
    rotated = run_command("-d 300 --pole {pole}", input: point).stdout
    expect rotated.contains("12 gores, pole at {name}<")
    expect rotated.replace(", pole at {name}", "") == run_command("-d 300", input: place).stdout
  })
}

test "a pole that isn't a place is refused" with scenarios {
  with_tool(() => {
    expect run_command("coast -d 100 --pole {each("91,0", "45", "north,0")}") == bad_pole()
  })
}

test "a mistake is explained, and nothing is printed" with scenarios {
  with_tool(() => {
    expect run_command("-d 100", input: "1 2\n91 0\n") == bad_latitude(2)
    expect run_command("missing -d 100") == refused(2, `"missing": no such file or folder`)
    expect run_command("coast -d 100 -n 1") == too_wide("314.16")

    result = run_command(each("coast", "coast -d 0", "coast -d 9 -n 0", "coast -d 9 -n 360001"))
    expect result.exit_code == 2 and result.stdout == ""
  })
}

test "a reader that goes away ends the tool with 141" with scenarios {
  with_tool(() => {
    process = start_command("coast -d 100")
    process.close_output()
    expect process.wait_for_exit(1m) == 141
  })
}
