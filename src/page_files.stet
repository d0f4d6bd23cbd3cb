// Names the files of a globe's pages, saves them in a folder, and finds those of other globes
// there.
import io
import ./pages { Booklet }

// The names sort in order. They include the page count, so a globe replaces the pages of an earlier
// one that had as many, and leaves those of any other.
fn page_file_name(page: Int, page_count: Int) -> Text {
  "page-{(page + 1).zero_pad("{page_count}".size)}-of-{page_count}.svg"
}

// Whether a name has the form of a page's, with any digits for its two numbers.
fn is_page_file_name(name: Str) -> Bool {
  numbers = name.strip_prefix("page-")?.strip_suffix(".svg") else return false
  (page, some(count)) = numbers.cut_text("-of-") else return false
  [page, count].all(number => not number.is_empty() and number.bytes.all(byte => byte.is_digit()))
}

pub fn save(booklet: Booklet, folder: Path) {
  page_count = booklet.layout.page_count()
  io.make_folders(folder)
  for page in 0..page_count {
    io.save_with(
      "{folder}/{page_file_name(page, page_count)}",
      fill: add => booklet.write_svg(page, page + 1, add),
    )
  }
}

// Returns the names of the pages in a folder, other than those that `save` gives this booklet's.
pub fn find_older(booklet: Booklet, folder: Path) -> List<Text> {
  // The pages are saved by now, so it's no failure if the folder can't be listed.
  names = io.list_names(folder) catch _ { return [] }
  page_count = booklet.layout.page_count()
  written = Set.of(List.filled_by(page_count, page => page_file_name(page, page_count)))
  names.filter(name => is_page_file_name(name) and not written.has(name))
}

test page_file_name {
  0, 1  => "page-1-of-1.svg"
  8, 12 => "page-09-of-12.svg"
}
