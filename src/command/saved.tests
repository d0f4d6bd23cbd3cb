// Helps tests to read back the pages that the command saves.
import server/scenarios { CommandResult, read_file, run_command }
import ../measure { strips_in }

// Returns the pages of a globe that has been saved in a folder, in order.
pub fn pages_in_folder(folder: Str, page_count: Int) -> List<Text> {
  List.filled_by(page_count, page => {
    name = "page-{(page + 1).zero_pad("{page_count}".size)}-of-{page_count}.svg"
    read_file("{folder}/{name}") else panic("{name} is missing")
  })
}

// Runs a command with `-o pages`, and returns what it saves. It has to succeed, and to say just
// `stderr`.
pub fn saved_pages(options: Str, input: Str, page_count: Int, stderr: Str = "") -> List<Text> {
  expect run_command("{options} -o pages", input: input) == CommandResult { stderr }
  pages_in_folder("pages", page_count)
}

// The same, for the strips of all the pages.
pub fn saved_strips(options: Str, input: Str, page_count: Int, stderr: Str = "") -> List<Text> {
  pages = saved_pages(options, input, page_count, stderr)
  pages.flat_map(page => strips_in(page).map(strip => copy strip))
}
