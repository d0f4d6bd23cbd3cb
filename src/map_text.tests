// Helps tests to generate maps, and to write them as text.
import ./points { Point, in_degrees }

pub type Line = point(Point) | comment | blank

pub fn Line.text(self) -> Text {
  match self {
    :point(point) => "{in_degrees(point.latitude)} {in_degrees(point.longitude)}"
    :comment => "# 1 2"
    :blank => ""
  }
}

pub fn text_of(lines: [Line]) -> Text { lines.map(line => "{line.text()}\n").join("") }

// With only four places, a coastline often stays on one or comes back to it.
type Step = Int where 0 <= it <= 1
type Turns = Int where -1 <= it <= 1
pub data Stop { north: Step, east: Step, turns: Turns }

fn Stop.point(self) -> Point {
  Point { latitude: @north * 30_000, longitude: @east * 30_000 + @turns * 360_000 }
}

type Stops = List<Stop> where it.size <= 4
type Gap = nothing | comment | blank
type Likeness = same | backward | a_turn_on
type Copies = List<Likeness> where it.size <= 2
pub data SmallMap { first: Stop, rest: Stops, is_closed: Bool, gap_after: Gap, copies: Copies }
pub type SmallMaps = List<SmallMap> where it.size <= 5

fn SmallMap.lines(self, likeness: Likeness) -> List<Line> {
  var stops: List<Stop> = [@first]
  stops.extend(@rest)
  if @is_closed { stops.push(@first) }
  if likeness == :backward { stops.reverse() }

  east = if likeness == :a_turn_on { 360_000 } else { 0 }
  stops.map(stop => Line.point(Point { ..stop.point(), longitude: stop.point().longitude + east }))
}

// Returns the maps one after another, and then their copies.
pub fn joined(maps: [SmallMap]) -> List<Line> {
  var lines = List<Line>()
  for map in maps {
    lines.append(map.lines(:same))
    match map.gap_after {
      :nothing => {}
      :comment => lines.push(:comment)
      :blank => lines.push(:blank)
    }
  }

  for map in reverse maps {
    for likeness in map.copies {
      lines.push(:blank)
      lines.append(map.lines(likeness))
    }
  }

  lines
}

// Writes each line ending as one LF. Any CRs beside an LF count with it as one ending.
pub fn with_lf_endings(text: Str) -> Text {
  var plain = copy text
  while plain.contains("\r\n") or plain.contains("\n\r") {
    plain = plain.replace("\r\n", "\n").replace("\n\r", "\n")
  }

  plain.replace("\r", "\n")
}
