// Maps to write as text, and a slow, plain model of what's said about them, from README.md.
import ./points { Point, in_degrees }

pub type Line = point(Point) | comment | blank

pub fn Line.text(self) -> Text {
  match self {
    :point(point) => "{in_degrees(point.latitude)} {in_degrees(point.longitude)}"
    :comment => "# 1 2"
    :blank => ""
  }
}

pub fn text_of(lines: [Line]) -> Text { lines.map(line => "{line.text()}\n").join("") }

// With only four places, a coastline often stays on one or comes back to it.
type Step = Int where 0 <= it <= 1
type Turns = Int where -1 <= it <= 1
pub data Stop { north: Step, east: Step, turns: Turns }

fn Stop.point(self) -> Point {
  Point { latitude: @north * 30_000, longitude: @east * 30_000 + @turns * 360_000 }
}

type Stops = List<Stop> where it.size <= 4
type Gap = nothing | comment | blank
type Likeness = same | backward | a_turn_on
type Copies = List<Likeness> where it.size <= 2
pub data SmallMap { first: Stop, rest: Stops, is_closed: Bool, gap_after: Gap, copies: Copies }
pub type SmallMaps = List<SmallMap> where it.size <= 5

fn SmallMap.lines(self, likeness: Likeness) -> List<Line> {
  var stops: List<Stop> = [@first]
  stops.extend(@rest)
  if @is_closed { stops.push(@first) }
  if likeness == :backward { stops.reverse() }

  east = if likeness == :a_turn_on { 360_000 } else { 0 }
  stops.map(stop => Line.point(Point { ..stop.point(), longitude: stop.point().longitude + east }))
}

// Returns the maps one after another, and then their copies.
pub fn joined(maps: [SmallMap]) -> List<Line> {
  var lines = List<Line>()
  for map in maps {
    lines.append(map.lines(:same))
    match map.gap_after {
      :nothing => {}
      :comment => lines.push(:comment)
      :blank => lines.push(:blank)
    }
  }

  for map in reverse maps {
    for likeness in map.copies {
      lines.push(:blank)
      lines.append(map.lines(likeness))
    }
  }

  lines
}

data Entry { point: Point, line: Int }

fn coastlines_in(lines: [Line]) -> List<List<Entry>> {
  var coastlines: List<List<Entry>> = [[]]
  for at, line in lines {
    match line {
      :point(point) => coastlines[coastlines.size - 1].push(Entry { point, line: at + 1 })
      :comment => {}
      :blank => coastlines.push([])
    }
  }

  coastlines.filter(coastline => not coastline.is_empty())
}

fn is_at_start(coastline: [Entry], at: Int) -> Bool {
  (start, point) = (coastline[0].point, coastline[at].point)
  east = i128(point.longitude) - i128(start.longitude)
  point.latitude == start.latitude and east % 360_000 == 0
}

fn is_open(coastline: [Entry]) -> Bool { not is_at_start(coastline, coastline.size - 1) }

pub fn open_notice_for(lines: [Line]) -> Text {
  open = coastlines_in(lines).filter(coastline => is_open(coastline))
  first = open.first() else return ""
  "gores: open coastlines aren't shaded: {open.size}, the first on line {first[0].line}\n"
}

pub fn join_notice(line: Int) -> Text {
  "gores: a coastline closes on line {line} and then goes on: is a blank line missing?\n"
}

pub fn join_notice_for(lines: [Line]) -> Text {
  for coastline in coastlines_in(lines).filter(coastline => is_open(coastline)) {
    for back in 0..coastline.size {
      for away in 0..back {
        if is_at_start(coastline, back) and not is_at_start(coastline, away) {
          return join_notice(coastline[back].line)
        }
      }
    }
  }

  ""
}

// Writes each line ending as one LF. Any CRs beside an LF count with it as one ending.
pub fn with_lf_endings(text: Str) -> Text {
  var plain = copy text
  while plain.contains("\r\n") or plain.contains("\n\r") {
    plain = plain.replace("\r\n", "\n").replace("\n\r", "\n")
  }

  plain.replace("\r", "\n")
}

pub fn repeat_notice(count: Int, line: Int) -> Text {
  "gores: repeated coastlines swap land and sea: {count}, the first on line {line}\n"
}

pub fn repeat_notice_for(lines: [Line]) -> Text {
  rings = coastlines_in(lines).filter(coastline => coastline.size > 1 and not is_open(coastline))
  points = rings.map(ring => ring.map(entry => entry.point))
  var repeats = List<Int>()
  for at, ring in rings {
    if points[..at].has(points[at]) { repeats.push(ring[0].line) }
  }

  if repeats.is_empty() { "" } else { repeat_notice(repeats.size, repeats[0]) }
}
