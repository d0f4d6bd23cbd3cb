// The command: reads the options and the coastlines, and writes the pages.
import cli
import io
import system
import ./coast_file { BadLine, CoastFile }
import ./gores
import ./layout { Layout, Paper }
import ./lengths { Length, TabLength, in_millimeters }
import ./messages
import ./page_files
import ./pages { Booklet }
import ./points { Point, in_degrees }

data Diameter { length: Length }

Diameter is Shown {
  fn text(self) -> Text { in_millimeters(@length) }
}

Diameter is FromText {
  misfit = "must be a length from 0.001 mm to 100 km, such as 120mm, 12cm or 4.75in"
  fn read(text: Str) -> Diameter? { Diameter { length: try lengths.parse(text) } }
}

data Tab { length: TabLength }

Tab is Shown {
  fn text(self) -> Text { in_millimeters(@length) }
}

Tab is FromText {
  misfit = "must be a length from 1 mm to 20 mm, such as 3mm, 0.5cm or 0.125in"
  fn read(text: Str) -> Tab? { Tab { length: try TabLength.of(try lengths.parse(text)) } }
}

data Pole { place: Point }

Pole is Shown {
  fn text(self) -> Text {
    "{in_degrees(@place.latitude)},{in_degrees(@place.longitude)}"
  }
}

Pole is FromText {
  misfit = "must be a latitude from -90 to 90 and a longitude, such as 66.5,-20"
  fn read(text: Str) -> Pole? {
    Pole { place: coast_file.parse_point(text) catch _ { return none } }
  }
}

// Draws the gores of a paper globe as SVG pages.
data Options {
  file: cli.FileOrDash?,  // coastlines: "LAT LON" on each line, and a blank line after each coast
  diameter: Diameter,  // of the ball, in mm unless it ends in cm or in
  gores: gores.Count = 12,  // how many strips go around the ball
  pole: Pole?,  // the place on the map to put at the top of the globe
  shade: Bool,  // color the land and the sea
  tab: Tab?,  // give each strip a flap this wide, from 1 to 20 mm, to glue its neighbor over
  paper: Paper = :a4,  // the size of a page
  out: cli.File?,  // save each page as a file in this folder, instead of printing one long SVG
}

Options is cli.Cli {
  file as "FILE",
  diameter as "-d --diameter LENGTH",
  gores as "-n --gores N",
  pole as "--pole LAT,LON",
  shade as "--shade",
  tab as "--tab LENGTH",
  paper as "--paper",
  out as "-o --out FOLDER"
}

data Failure { exit_code: u8, message: Text }

const bad_coastline: u8 = 1
const bad_options: u8 = 2
const lost_output: u8 = 3

fn plan_layout(options: Options) -> Layout {
  Layout(
    options.paper,
    options.gores,
    options.diameter.length,
    options.tab?.length,
  ) catch too_wide {
    width = in_millimeters(too_wide.gore_width)
    message = if options.tab is none {
      "a gore would be {width} mm wide, which doesn't fit {options.paper.name} paper: use more gores or larger paper"
    } else {
      "a gore would be {width} mm wide with its tab, which doesn't fit {options.paper.name} paper: use more gores, a narrower --tab or larger paper"
    }

    fail Failure { exit_code: bad_options, message }
  }
}

fn read_coastlines(path: Path?) -> CoastFile {
  var parser = coast_file.Parser.new()
  io.reader_or_stdin(path).each_line(text => parser.add_lines(text)) catch e {
    fail match e {
      BadLine(line) => Failure {
        exit_code: bad_coastline,
        message: "line {line.number}: {line.problem.message}",
      }
      io.Error(reason) => Failure { exit_code: bad_options, message: "{reason}" }
    }
  }

  parser.finish()
}

fn write_pages(booklet: Booklet, out: Path?) {
  if out is some(folder) {
    page_files.save(booklet, folder)
  } else {
    io.with_stdout(add => booklet.write_svg(0, booklet.layout.page_count(), add))
  }
}

fn run(options: Options) {
  // No message comes until all of the pages are out.
  claim before io.print_error(_) { write_pages returned _ }

  plan = plan_layout(options)
  file = read_coastlines(options.file?.path())
  booklet = Booklet(plan, options.pole?.place, file.coastlines, options.shade)
  out = options.out?.path()
  write_pages(booklet, out) catch e {
    fail Failure { exit_code: lost_output, message: "the output is incomplete: {e}" }
  }

  older_pages = if out is some(folder) { page_files.find_older(booklet, folder) } else { [] }
  for message in messages.after_pages(file, options.shade, older_pages) {
    io.print_error("gores: {message}")
  }
}

fn main() -> u8 {
  options = cli.read<Options>("gores") catch e { return cli.report(e) }
  run(options) catch failure {
    return io.report(failure.exit_code, "gores: {system.unquoted_line(failure.message)}")
  }

  0
}
