// Reads coastlines from text. Each line is a point, as a latitude and then a longitude in degrees.
// A blank line ends a coastline, and # starts a comment.
import decimal
import ./points { Coastline, Latitude, Point }

pub table Problem | message: Str {
  not_two_numbers | "expected a latitude and a longitude, such as 51.5 -0.12"
  bad_latitude    | "the latitude has to be a number of degrees from -90 to 90"
  bad_longitude   | "the longitude has to be a number of degrees, and under 9e15 east or west"
}

pub data BadLine { number: Int, problem: Problem }

// No Int has more digits than this.
const max_digits = 19

// Reads a number of degrees, rounded to the nearest millidegree. A tie goes away from zero.
fn parse_millidegrees(text: Str) -> Int? {
  number = try decimal.split(text)
  (digits, scale) = number.significant()

  // This many of the digits are whole millidegrees, and the next one decides the rounding.
  whole = digits.size + scale + 3
  if whole < 0 { return 0 }
  if whole > max_digits { return none }

  padded = digits.pad_end(whole + 1, '0')
  truncated: i128 = try "0{padded[..whole]}".to_u64()
  rounded = if padded[whole] >= '5' { truncated + 1 } else { truncated }
  Int.of(if number.is_negative { -rounded } else { rounded })
}

// Reads a latitude and a longitude, with a comma or spaces between them.
pub fn parse_point(text: Str) -> Point {
  numbers = if text.has(',') {
    text.split(',').map(part => part.trim())
  } else {
    text.words().list()
  }

  [first, second] = numbers else fail Problem.not_two_numbers

  angle = parse_millidegrees(first) else fail Problem.bad_latitude
  latitude = Latitude.of(angle) else fail Problem.bad_latitude
  longitude = parse_millidegrees(second) else fail Problem.bad_longitude
  Point { latitude, longitude }
}

// The coastlines of a text, and the line number of each of their points, in order.
pub type CoastFile { pub readonly coastlines: List<Coastline>, point_lines: List<Int> }

// Returns the line number of a coastline's point. Both are given by their indexes.
pub fn CoastFile.line_of(self, coastline: Int, point: Int) -> Int {
  @point_lines[@coastlines[..coastline].sum(earlier => earlier.size) + point]
}

// Collects coastlines a line at a time.
pub type Parser {
  finished: List<Coastline> = [],
  current: Coastline = [],
  point_lines: List<Int> = [],
  line_count: Int = 0,
}

pub fn Parser.new() -> Parser { Parser {} }

// Takes the text up to the next LF, or the end of the file. CRs beside an LF are part of that one
// line ending, and any other CR ends a line. Those at the end of the file make no difference.
pub fn Parser.add_lines(edit self, text: [u8]) {
  follows_lf = @line_count > 0
  lines = if follows_lf { text.trim_chars("\r") } else { text.trim_end_chars("\r") }
  for line in lines.split('\r') { @add_line(line) }
}

fn Parser.add_line(edit self, line: [u8]) {
  @line_count += 1

  // A comment may be in any encoding, so it's dropped before the rest is read as text.
  (content, comment) = line.cut('#')
  if content.trim().is_empty() {
    if comment is none { @end_coastline() }
    return
  }

  point = parse_point(content.utf8_lossy()) catch problem {
    fail BadLine { number: @line_count, problem }
  }

  @point_lines.push(@line_count)
  @current.push(point)
}

fn Parser.end_coastline(edit self) {
  if not @current.is_empty() { @finished.push(replace(edit @current, [])) }
}

pub fn Parser.finish(take self) -> CoastFile {
  @end_coastline()
  CoastFile { coastlines: take @finished, point_lines: take @point_lines }
}
