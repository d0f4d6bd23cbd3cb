// What the command should write to standard error, from README.md: its errors, its five messages,
// and a slow, plain model of when each message comes.
import server/scenarios { CommandResult }
import ../map_text { Line }
import ../points { Point }

pub fn refused(exit_code: u8, message: Str) -> CommandResult {
  CommandResult { exit_code, stderr: "gores: {message}\n" }
}

pub fn bad_latitude(line: Int) -> CommandResult {
  refused(1, "line {line}: the latitude has to be a number of degrees from -90 to 90")
}

pub fn too_wide(millimeters: Str) -> CommandResult {
  refused(
    2,
    "a gore would be {millimeters} mm wide, which doesn't fit a4 paper: use more gores or larger paper",
  )
}

pub fn too_wide_with_tab(millimeters: Str) -> CommandResult {
  refused(
    2,
    "a gore would be {millimeters} mm wide with its tab, which doesn't fit a4 paper: use more gores, a narrower --tab or larger paper",
  )
}

pub fn bad_pole() -> CommandResult {
  refused(
    2,
    "--pole must be a latitude from -90 to 90 and a longitude, such as 66.5,-20 (see --help)",
  )
}

// The rest of the one line is the system's own reason.
pub fn expect_incomplete_output(result: CommandResult) {
  expect result.exit_code == 3 and result.stderr.count("\n") == 1
  expect result.stderr.starts_with("gores: the output is incomplete: ")
}

pub const blank_message = "gores: no coastlines were given, so the globe is blank\n"

pub fn open_message(count: Int, line: Int) -> Text {
  "gores: open coastlines aren't shaded: {count}, the first on line {line}\n"
}

pub fn early_close_message(line: Int) -> Text {
  "gores: a coastline closes on line {line} and then goes on: is a blank line missing?\n"
}

pub fn older_message(count: Int, first: Str) -> Text {
  "gores: older pages are still in the folder: {count}, such as {first}\n"
}

pub fn repeat_message(count: Int, line: Int) -> Text {
  "gores: repeated coastlines swap land and sea: {count}, the first on line {line}\n"
}

// Returns all that a run should say about a map, and about the older pages that have these names.
pub fn messages_for(lines: [Line], is_shaded: Bool, older: [Str]) -> Text {
  coastlines = coastlines_in(lines)
  var messages = if coastlines.is_empty() { copy blank_message } else { "" }
  if is_shaded { messages.add(open_message_for(coastlines)) }
  messages.add(early_close_message_for(coastlines))
  if older.min() is some(first) { messages.add(older_message(older.size, first)) }
  if is_shaded { messages.add(repeat_message_for(coastlines)) }
  messages
}

data Entry { point: Point, line: Int }

fn coastlines_in(lines: [Line]) -> List<List<Entry>> {
  var coastlines: List<List<Entry>> = [[]]
  for at, line in lines {
    match line {
      :point(point) => coastlines[coastlines.size - 1].push(Entry { point, line: at + 1 })
      :comment => {}
      :blank => coastlines.push([])
    }
  }

  coastlines.filter(coastline => not coastline.is_empty())
}

fn is_at_start(coastline: [Entry], at: Int) -> Bool {
  (start, point) = (coastline[0].point, coastline[at].point)
  east = i128(point.longitude) - i128(start.longitude)
  point.latitude == start.latitude and east % 360_000 == 0
}

fn is_open(coastline: [Entry]) -> Bool { not is_at_start(coastline, coastline.size - 1) }

fn open_message_for(coastlines: [List<Entry>]) -> Text {
  open = coastlines.filter(coastline => is_open(coastline))
  first = open.first() else return ""
  open_message(open.size, first[0].line)
}

fn early_close_message_for(coastlines: [List<Entry>]) -> Text {
  for coastline in coastlines.filter(coastline => is_open(coastline)) {
    for back in 0..coastline.size {
      for away in 0..back {
        if is_at_start(coastline, back) and not is_at_start(coastline, away) {
          return early_close_message(coastline[back].line)
        }
      }
    }
  }

  ""
}

fn repeat_message_for(coastlines: [List<Entry>]) -> Text {
  rings = coastlines.filter(coastline => coastline.size > 1 and not is_open(coastline))
  points = rings.map(ring => ring.map(entry => entry.point))
  var repeats = List<Int>()
  for at, ring in rings {
    if points[..at].has(points[at]) { repeats.push(ring[0].line) }
  }

  if repeats.is_empty() { "" } else { repeat_message(repeats.size, repeats[0]) }
}
