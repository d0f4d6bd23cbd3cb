// Tests what `--out` saves, what it leaves alone, and which older pages it finds.
import file_details
import io
import server/scenarios { CommandResult, read_file, run_command, write_file }
import ../main { with_tool }
import ../measure { strips_in }
import ./expected {
  bad_latitude, bad_pole, expect_incomplete_output, older_message, refused, too_wide_with_tab,
}
import ./maps { coast, my_island, triangle }
import ./saved { pages_in_folder, saved_pages, saved_strips }

test "--out saves each page as an SVG file of its own" with scenarios {
  with_tool(() => {
    expect run_command("coast -d 100 --out globe/pages") == CommandResult {}

    pages = pages_in_folder("globe/pages", 2)
    for page in pages {
      expect page.contains(`width="210mm" height="297mm"`) and page.ends_with("</svg>\n")
      expect page.contains(`class="page" transform="translate(0 0)"`)
      expect strips_in(page).size == 6
    }

    expect strips_in(pages[1])[0] == strips_in(run_command("coast -d 100").stdout)[6]
  })
}

test "the saved pages have every part once, and each sets its own paper size" with scenarios {
  with_tool(() => {
    options = "earth -d 400 -n 8 --paper letter --pole 10,20"
    var saved = List<Text>()
    for index, page in saved_pages(options, "", page_count: 24) {
      expect page.contains("@page \{ size: 215.9mm 279.4mm; margin: 0 }")
      expect page.contains(">Page {index + 1} of 24 ") and page.contains("50 mm at true size")
      for gore in strips_in(page) { saved.push(gore.cut_text("<g transform").0) }
    }

    printed = run_command(options).stdout
    expect saved.size == 8 * 3
    expect saved == strips_in(printed).map(gore => copy gore.cut_text("<g transform").0)
  })
}

test "--out replaces pages of the same name, and removes nothing" with scenarios {
  with_tool(() => {
    for name in ["page-1-of-2.svg", "page-3-of-3.svg"] { write_file(name, "earlier") }
    expect run_command("coast -d 100 --out .")
      == CommandResult { stderr: older_message(1, "page-3-of-3.svg") }
    expect (read_file("page-1-of-2.svg") else "").starts_with("<svg ")
    expect read_file("page-3-of-3.svg") == "earlier" and read_file("coast") == coast
  })
}

test "twelve pages are numbered from 01, and the last replaces the file of its name"
    with scenarios {
  with_tool(() => {
    write_file("coast.txt", "10.5,-20\n12, 15.25  # A cape.\n-8 350\n10.5 , -20\n")
    for name in ["page-12-of-12.svg", "page-18-of-18.svg"] { write_file("pages/{name}", "old") }

    options = "coast.txt --diameter 12in --gores 18 --paper letter --tab 3"
    stderr = older_message(1, "page-18-of-18.svg")
    for page in saved_pages(options, "", page_count: 12, stderr: stderr) {
      expect page.contains(`width="215.9mm" height="279.4mm"`)
    }

    names = io.list_names("pages")
    expect names.size == 13 and names[0] == "page-01-of-12.svg"
  })
}

test "a run that's refused gives its one error, and doesn't make the folder" with scenarios {
  with_tool(() => {
    // The first of these latitudes rounds to 90, and the second to 90.001.
    expect run_command("-d 100 -o pages", input: "90.0004 0\n90.0005 0\n") == bad_latitude(2)
    expect run_command("missing.txt -d 100 -o pages", input: "")
      == refused(2, `"missing.txt": no such file or folder`)
    expect run_command("-d 100 --pole 91,0 -o pages", input: triangle) == bad_pole()
    expect run_command("-d 60 -n 1 --tab 2 -o pages", input: triangle)
      == too_wide_with_tab("190.496")
    expect not io.exists("pages")
  })
}

test "a bad coastline leaves the saved pages alone" with scenarios {
  with_tool(() => {
    write_file("page-1-of-2.svg", "earlier")
    expect run_command("-d 100 --out .", input: "0 0\n1\n").exit_code == 1
    expect read_file("page-1-of-2.svg") == "earlier"
  })
}

test "pages that can't be saved are reported" with scenarios {
  with_tool(() => {
    expect_incomplete_output(run_command("coast -d 100 --out earth"))
  })
}

test "a file that has the folder's name is kept, and only the error is given" with scenarios {
  with_tool(() => {
    write_file("pages", "This is a file.")
    expect_incomplete_output(run_command("-d 100 --shade -o pages", input: "{triangle}{my_island}"))
    expect read_file("pages") == "This is a file."
  })
}

test "a globe that's saved again with tabs says that the first one is still there" with scenarios {
  with_tool(() => {
    for _ in 0..2 {
      expect run_command("earth -d 100 -o pages") == CommandResult {}
    }

    expect run_command("earth -d 100 -o pages --tab 10")
      == CommandResult { stderr: older_message(2, "page-1-of-2.svg") }
  })
}

test "older pages are counted by their names, and no other file is touched" with scenarios {
  with_tool(() => {
    older = ["page-1-of-3.svg", "page-3-of-3.svg", "page-07-of-12.svg"]
    mine = ["page-1.svg", "page-1-of-3.svg.bak"]
    write_file("pages/page-1-of-2.svg", "old")
    for name in older { write_file("pages/{name}", "old") }
    for name in mine { write_file("pages/{name}", "mine") }

    stderr = older_message(3, "page-07-of-12.svg")
    for page in saved_pages("-d 100", "0 0\n0 20\n", page_count: 2, stderr: stderr) {
      expect strips_in(page).size == 6
    }

    for name in older { expect read_file("pages/{name}") == "old" }
    for name in mine { expect read_file("pages/{name}") == "mine" }
  })
}

table PageNumber | digits: Str {
  one            | "1"
  two            | "2"
  ten            | "10"
  zero           | "0"
  padded         | "01"
  huge           | "99999999999999999999"
}

// N and M stand for numbers. Only the first of these is a page's name.
table NameForm | pattern: Str {
  page         | "page-N-of-M.svg"
  capital      | "Page-N-of-M.svg"
  hidden       | ".page-N-of-M.svg"
  backup       | "page-N-of-M.svg.bak"
  doubled      | "page-N-of-M.svg.svg"
  no_extension | "page-N-of-M"
  no_number    | "page--of-M.svg"
  no_count     | "page-N-of-.svg"
  signed       | "page-+N-of-M.svg"
  lettered     | "page-N-of-Mb.svg"
  not_ascii    | "page-N٣-of-M.svg"
  three_parts  | "page-N-of-M-of-M.svg"
}

data FileName { number: PageNumber, count: PageNumber, other_form: NameForm? }

test "whatever is in the folder stays, and each page that wasn't replaced is counted" (
  files: List<FileName>,
  is_two_pages: Bool,
) with scenarios {
  with_tool(() => {
    written = if is_two_pages {
      ["page-1-of-2.svg", "page-2-of-2.svg"].list()
    } else {
      ["page-1-of-1.svg"].list()
    }

    var kept = List<Text>(), older = List<Text>()
    for file in files {
      form = file.other_form else NameForm.page
      name = form.pattern.replace("N", file.number.digits).replace("M", file.count.digits)
      write_file("pages/{name}", "old")
      if written.has(name) { continue }

      kept.push(name)
      if form == :page { older.push_unique(name) }
    }

    stderr = if older.min() is some(first) { older_message(older.size, first) } else { "" }
    options = if is_two_pages { "-d 100" } else { "-d 20 -n 3" }
    pages = saved_pages(options, "0 0\n", written.size, stderr)
    expect pages.all(page => page.starts_with("<svg "))
    for name in kept { expect read_file("pages/{name}") == "old" }
  })
}

test "a folder or a broken link with a page's name is counted too" with scenarios {
  with_tool(() => {
    write_file("pages/page-2-of-3.svg/page-1-of-3.svg", "old")
    file_details.make_symlink("gone", "pages/page-3-of-3.svg")
    expect run_command("coast -d 100 -o pages")
      == CommandResult { stderr: older_message(2, "page-2-of-3.svg") }
  })
}

test "a folder that can be written but not listed is saved to without a word" with scenarios {
  with_tool(() => {
    write_file("pages/page-1-of-3.svg", "old")
    file_details.chmod("pages", 0o300)
    expect io.list_names("pages") fails io.Error { reason: :denied, .. }
    expect saved_strips("coast -d 100", "", page_count: 2).size == 12
  })
}
