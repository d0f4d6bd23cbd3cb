// The five messages that a run may give once its pages are out. Each is about something that may
// be a mistake, but may be meant, so none of them changes a page or the exit code.
import ./coast_file { CoastFile }
import ./mistakes

// Returns the messages that apply, in order. `older_pages` are the names of any that another globe
// left in the folder.
pub fn after_pages(file: CoastFile, is_shaded: Bool, older_pages: [Text]) -> List<Text> {
  [
    blank_globe(file),
    if is_shaded { open_coastlines(file) } else { none },
    early_close(file),
    left_in_folder(older_pages),
    if is_shaded { repeats(file) } else { none },
  ].filter_map(message => message)
}

// A blank globe is good for drawing on, but it may mean that a command before the pipe failed.
fn blank_globe(file: CoastFile) -> Text? {
  if not file.coastlines.is_empty() { return none }
  "no coastlines were given, so the globe is blank"
}

// An open coastline may be a river, or an island that was meant to be closed.
fn open_coastlines(file: CoastFile) -> Text? {
  open = mistakes.find_open(file.coastlines)
  line = file.line_of(try open.first(), 0)
  "open coastlines aren't shaded: {open.size}, the first on line {line}"
}

// This comes of joining two maps with no blank line between them.
fn early_close(file: CoastFile) -> Text? {
  for index, coastline in file.coastlines {
    point = mistakes.find_early_close(coastline) else continue
    line = file.line_of(index, point)
    return "a coastline closes on line {line} and then goes on: is a blank line missing?"
  }

  none
}

// Two globes' pages are easily mixed up, since they alternate when they're sorted by name.
fn left_in_folder(older_pages: [Text]) -> Text? {
  first = try older_pages.min()
  "older pages are still in the folder: {older_pages.size}, such as {first}"
}

// This comes of joining two maps that share an island.
fn repeats(file: CoastFile) -> Text? {
  copies = mistakes.find_repeats(file.coastlines)
  line = file.line_of(try copies.first(), 0)
  "repeated coastlines swap land and sea: {copies.size}, the first on line {line}"
}
