// Tests that the command reads LFs and CRs alike, in any mix.
import server/scenarios { read_file, run_command }
import ../main { with_tool }
import ../map_text { SmallMaps, joined, with_lf_endings }
import ../measure { Ball, land_color }
import ./expected { refused }
import ./maps { coast, triangle }
import ./saved { saved_strips }

test "lines that end in a bare CR make the same globe" with scenarios {
  with_tool(() => {
    expect run_command("-d 100", input: coast.replace("\n", "\r")) == run_command("coast -d 100")
  })
}

test "CRs beside an LF don't break a coastline that has bare CRs too" with scenarios {
  with_tool(() => {
    input = each("0 0\r0 20\r\r\n20 20\r0 0\n", "0 0\n\r0 20\r20 20\n\r0 0\n\r")
    strips = saved_strips("-d 100 --shade", input, page_count: 2)
    expect Ball { strips, count: 12, diameter: 100 }.color_near(none, 5, 15) == land_color
    expect strips == saved_strips("-d 100 --shade", triangle, page_count: 2)
  })
}

test "a line of just a space ends a coastline, even between a CR and a CR LF" with scenarios {
  with_tool(() => {
    strips = saved_strips("-d 100", "0 0\n0 20\r \r\n20 20\n", page_count: 2)
    expect strips == saved_strips("-d 100", "0 0\n0 20\n\n20 20\n", page_count: 2)
  })
}

test "a mistake among CRs is put on its own line, and nothing is saved" with scenarios {
  with_tool(() => {
    input = each("\r\rbad\r", "0 0\n\r0 20\rbad\n", "0 0\r\r\n\r \rbad\r")
    expect run_command("-d 100 -o pages", input: input)
      == refused(1, "line 3: expected a latitude and a longitude, such as 51.5 -0.12")
    expect read_file("pages/page-1-of-2.svg") == none
  })
}

table Stray   | text: Str {
  cr          | "\r"
  cr_cr_lf    | "\r\r\n"
  lf          | "\n"
  lf_cr       | "\n\r"
  cr_space_cr | "\r \r"
}

type Strays = List<Stray> where 1 <= it.size <= 8

test "however line endings are mixed, the pages and messages are as with LFs" (
  maps: SmallMaps,
  opening: List<Stray>,
  endings: Strays,
  has_byte_order_mark: Bool,
  has_mistake: Bool,
) with scenarios {
  with_tool(() => {
    var input = if has_byte_order_mark { copy "\u{FEFF}" } else { "" }
    for stray in opening { input.add(stray.text) }
    for at, line in joined(maps) { input.add("{line.text()}{endings[at % endings.size].text}") }
    if has_mistake { input.add("bad\r") }

    mixed = run_command("-d 20 -n 3 --shade", input: input)
    expect mixed.exit_code == if has_mistake { 1 } else { 0 }
    expect mixed == run_command("-d 20 -n 3 --shade", input: with_lf_endings(input))
  })
}
