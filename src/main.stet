// The command: reads the options and the coastlines, and writes the pages.
import cli
import io
import system
import ./coast_file { BadLine, CoastFile }
import ./gores
import ./joins
import ./land
import ./layout { Layout, Paper }
import ./lengths { Length, TabLength, in_millimeters }
import ./page_files
import ./pages { Booklet }
import ./points { Point, in_degrees }

data Diameter { length: Length }

Diameter is Shown {
  fn text(self) -> Text { in_millimeters(@length) }
}

Diameter is FromText {
  misfit = "must be a length from 0.001 mm to 100 km, such as 120mm, 12cm or 4.75in"
  fn read(text: Str) -> Diameter? { Diameter { length: try lengths.parse(text) } }
}

data Tab { length: TabLength }

Tab is Shown {
  fn text(self) -> Text { in_millimeters(@length) }
}

Tab is FromText {
  misfit = "must be a length from 1 mm to 20 mm, such as 3mm, 0.5cm or 0.125in"
  fn read(text: Str) -> Tab? { Tab { length: try TabLength.of(try lengths.parse(text)) } }
}

data Pole { place: Point }

Pole is Shown {
  fn text(self) -> Text {
    "{in_degrees(@place.latitude)},{in_degrees(@place.longitude)}"
  }
}

Pole is FromText {
  misfit = "must be a latitude from -90 to 90 and a longitude, such as 66.5,-20"
  fn read(text: Str) -> Pole? {
    Pole { place: coast_file.parse_point(text) catch _ { return none } }
  }
}

// Draws the gores of a paper globe as SVG pages.
data Options {
  file: cli.FileOrDash?,  // coastlines: "LAT LON" on each line, and a blank line after each coast
  diameter: Diameter,  // of the ball, in mm unless it ends in cm or in
  gores: gores.Count = 12,  // how many strips go around the ball
  pole: Pole?,  // the place on the map to put at the top of the globe
  shade: Bool,  // color the land and the sea
  tab: Tab?,  // give each strip a flap this wide, from 1 to 20 mm, to glue its neighbor over
  paper: Paper = :a4,  // the size of a page
  out: cli.File?,  // save each page as a file in this folder, instead of printing one long SVG
}

Options is cli.Cli {
  file as "FILE",
  diameter as "-d --diameter LENGTH",
  gores as "-n --gores N",
  pole as "--pole LAT,LON",
  shade as "--shade",
  tab as "--tab LENGTH",
  paper as "--paper",
  out as "-o --out FOLDER"
}

data Failure { exit_code: u8, message: Text }

const bad_coastline: u8 = 1
const bad_options: u8 = 2
const lost_output: u8 = 3

fn plan_layout(options: Options) -> Layout {
  Layout(
    options.paper,
    options.gores,
    options.diameter.length,
    options.tab?.length,
  ) catch too_wide {
    width = in_millimeters(too_wide.gore_width)
    message = if options.tab is none {
      "a gore would be {width} mm wide, which doesn't fit {options.paper.name} paper: use more gores or larger paper"
    } else {
      "a gore would be {width} mm wide with its tab, which doesn't fit {options.paper.name} paper: use more gores, a narrower --tab or larger paper"
    }

    fail Failure { exit_code: bad_options, message }
  }
}

fn read_coastlines(path: Path?) -> CoastFile {
  var parser = coast_file.Parser.new()
  io.reader_or_stdin(path).each_line(text => parser.add_lines(text)) catch e {
    fail match e {
      BadLine(line) => Failure {
        exit_code: bad_coastline,
        message: "line {line.number}: {line.problem.message}",
      }
      io.Error(reason) => Failure { exit_code: bad_options, message: "{reason}" }
    }
  }

  parser.finish()
}

fn write_pages(booklet: Booklet, out: Path?) {
  if out is some(folder) {
    page_files.save(booklet, folder)
  } else {
    io.with_stdout(add => booklet.write_svg(0, booklet.layout.page_count(), add))
  }
}

// An open coastline may be a river, or an island that was meant to be closed.
fn report_open_coastlines(file: CoastFile) {
  first = file.coastlines.find_where(coastline => not land.is_closed(coastline)) else return
  count = file.coastlines.count(coastline => not land.is_closed(coastline))
  line = file.line_of(first, 0)
  io.print_error("gores: open coastlines aren't shaded: {count}, the first on line {line}")
}

// The line that goes on from there may be meant, so it's still drawn.
fn report_early_close(file: CoastFile) {
  for index, coastline in file.coastlines {
    point = joins.find_early_close(coastline) else continue
    line = file.line_of(index, point)
    io.print_error(
      "gores: a coastline closes on line {line} and then goes on: is a blank line missing?"
    )
    return
  }
}

fn report_older_pages(older: [Text]) {
  first = older.min() else return
  io.print_error("gores: older pages are still in the folder: {older.size}, such as {first}")
}

fn report_repeats(file: CoastFile) {
  repeats = joins.find_repeats(file.coastlines)
  first = repeats.first() else return
  line = file.line_of(first, 0)
  io.print_error(
    "gores: repeated coastlines swap land and sea: {repeats.size}, the first on line {line}"
  )
}

fn run(options: Options) {
  // No message comes until all of the pages are out.
  claim before io.print_error(_) { write_pages returned _ }

  plan = plan_layout(options)
  file = read_coastlines(options.file?.path())
  booklet = Booklet(plan, options.pole?.place, file.coastlines, options.shade)
  write_pages(booklet, options.out?.path()) catch e {
    fail Failure { exit_code: lost_output, message: "the output is incomplete: {e}" }
  }

  // A blank globe is good for drawing on, but it may mean that a command before the pipe failed.
  if file.coastlines.is_empty() {
    io.print_error("gores: no coastlines were given, so the globe is blank")
  }

  if options.shade { report_open_coastlines(file) }
  report_early_close(file)
  if options.out is some(folder) {
    report_older_pages(page_files.find_older(booklet, folder.path()))
  }

  if options.shade { report_repeats(file) }
}

fn main() -> u8 {
  options = cli.read<Options>("gores") catch e { return cli.report(e) }
  run(options) catch failure {
    return io.report(failure.exit_code, "gores: {system.unquoted_line(failure.message)}")
  }

  0
}
