import ./map_text { with_lf_endings }
import ./points { Degrees, at, at_millidegrees }

fn parse(text: [u8]) -> List<Coastline> { parse_file(text).coastlines }

fn parse_file(text: [u8]) -> CoastFile {
  var parser = Parser.new()
  for line in text.split('\n') { parser.add_lines(line) }
  parser.finish()
}

test parse_point {
  "51.5 -0.12"           => at_millidegrees(51_500, -120)
  " -90,\t+725 "         => at_millidegrees(-90_000, 725_000)
  "1.2344 -1.2346"       => at_millidegrees(1234, -1235)
  "0.0005 -0.0005"       => at_millidegrees(1, -1)
  "90.0000001 1e-05"     => at_millidegrees(90_000, 0)
  "1e-9999 -0e9999"      => at_millidegrees(0, 0)
  "0 9000000000000000.1" => at_millidegrees(0, 9_000_000_000_000_000_100)
}

test "a long number is rounded from all of its digits" {
  expect parse_point("0 9000000000000029.9994") == at_millidegrees(0, 9_000_000_000_000_029_999)
  expect parse_point("0.000499999999999999999 0") == at_millidegrees(0, 0)
}

test "a point that can't be read says why" {
  expect parse_point(each("", "1", "1 2 3", "1,2,3", "51,5 0,1")) fails :not_two_numbers
  expect parse_point(each("90.001 0", "-91 0", "north 0", "NaN 0", ",0")) fails :bad_latitude
  expect parse_point(
    each("0 30E", "0 inf", "0 1e16", "0 1e99999999999", "0,", "0,1 2")
  ) fails :bad_longitude
}

test "a blank line ends a coastline, and a comment doesn't" {
  text = "# Two shores\n\n1 2\n# a cape\n3 4  # a bay\n \n\n5 6"
  expect parse(text) == [[at(1, 2), at(3, 4)], [at(5, 6)]]
  expect parse("").is_empty()
}

test "each point keeps its line" {
  text = "# Two shores\n\n1 2\n# a cape\n3 4\n\n\n# An islet\n5 6\n".replace(
    "\n",
    each(LineEnding.all).text,
  )
  file = parse_file(text)
  expect [file.line_of(0, 0), file.line_of(0, 1), file.line_of(1, 0)] == [3, 5, 9]
}

const samples = embed "../samples/"

test "a sample keeps its coastlines to itself, whatever map comes before or after it" {
  for (_, sample) in samples {
    dot = [at(1, 2)]
    expect parse(concat([sample, "1 2\n"])) == parse(sample) + [dot]
    expect parse(concat(["1 2\n", sample])) == [dot] + parse(sample)
  }
}

test "a comment needn't be UTF-8" {
  expect parse(concat(["1 2 # C", [0xF4], "te"])) == [[at(1, 2)]]
}

test "a mistake is reported with its line" {
  expect parse("# Coast\n1 2\n\n100 2\n") fails BadLine { number: 4, problem: :bad_latitude }
}

test "coastlines read back as they were written" (coastlines: List<Coastline>) {
  var text = ""
  for coastline in coastlines {
    for point in coastline {
      text.add("{Degrees.units(point.latitude)} {Degrees.units(point.longitude)}\n")
    }

    text.add("\n")
  }

  expect parse(text) == coastlines.filter(coastline => not coastline.is_empty())
}

// A CSV writer on Windows often doubles the CR.
table LineEnding | text: Str {
  lf             | "\n"
  cr_lf          | "\r\n"
  cr             | "\r"
  cr_cr_lf       | "\r\r\n"
  lf_cr          | "\n\r"
}

type Remark = plain | comment_above | comment_beside | padded

test "no point or break is lost, whatever the line endings and comments" (
  ending: LineEnding,
  written: List<List<(Point, Remark)>>,
) {
  var lines: List<Text> = ["# Coasts", "0 0", ""], expected: List<Coastline> = [[at(0, 0)]]
  for coastline in written {
    for (point, remark) in coastline {
      numbers = "{Degrees.units(point.latitude)},{Degrees.units(point.longitude)}"
      match remark {
        :plain => lines.push(numbers)
        :comment_above => lines.append(["# 1 2", numbers])
        :comment_beside => lines.push("{numbers}# 1 2")
        :padded => lines.push(" {numbers}\t")
      }
    }

    lines.push("")
    if not coastline.is_empty() { expected.push(coastline.map(entry => entry.0)) }
  }

  text = lines.join(ending.text)
  expect parse(text) == expected

  expect parse("{text}{ending.text}land") fails BadLine {
    number: lines.size + 1,
    problem: :not_two_numbers,
  }
}

type Reading = accepted(CoastFile) | refused(BadLine)

fn reading_of(text: Str) -> Reading {
  file = parse_file(text) catch line { return :refused(line) }
  :accepted(file)
}

// Two points on one line are a mistake, so this has those too.
test "every short text is read just as it is with each ending written as one LF" {
  var texts: List<Text> = [""]
  for _ in 0..6 {
    texts = texts.flat_map(text => ["\r", "\n", " ", "#", "1 2"].map(piece => "{text}{piece}"))
    for text in texts {
      expect (text, reading_of(text)) == (text, reading_of(with_lf_endings(text)))
    }
  }
}

type Digit = Int where 0 <= it <= 9
type Shift = Int where 0 <= it <= 25

test "any longitude is read as the nearest millidegree, however many digits it has" (
  millidegrees: Int,
  further: List<Digit>,
  shift: Shift,
) {
  sign = if millidegrees < 0 { "-" } else { "" }
  digits = "{millidegrees}".trim_prefix("-").pad_start(shift + 3, '0')
  tail = further.map(digit => "{digit}").join("")

  // The decimal point is moved to the left, and an exponent makes up for it.
  point = digits.size - 3 - shift
  exponent = if shift == 0 { "" } else { "e{shift}" }
  text = "{sign}{digits[..point]}.{digits[point..]}{tail}{exponent}"

  is_halfway_or_more = further.first() is some(digit) and digit >= 5
  away = if not is_halfway_or_more { 0 } else if millidegrees < 0 { -1 } else { 1 }
  if millidegrees.checked_add(away) is some(nearest) {
    expect parse_point("0 {text}") == at_millidegrees(0, nearest)
  } else {
    expect parse_point("0 {text}") fails :bad_longitude
  }
}
