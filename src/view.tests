// The screen as a whole. Each feature has its own tests in screens/.
import io
import ./samples { disk_with }
import ./screens/screen { file, start, start_linked }
import /test/keys {
  back, backspace, cut_line, delete, down, end, escape, home, left, next_link, open, page_down,
  page_up, paste, put_back, redo, rename_heading, rename_page, right, undo, up,
}

with Fs, Disk, FileInfo, FileControl = disk_with([])

test "it opens on the note that was changed last" {
  screen = start([("Sleep.md", "Rest well."), ("Diet.md", "Eat."), ("Walks.md", "Go.")])
  expect screen.shows("Sleep") and screen.shows("Rest well.")
}

test "an empty folder gets a first page" {
  expect start([]).shows("Home") and file("Home.md") == ""
}

test "Ctrl-T opens no dialog if there's no heading" {
  var screen = start([("Lab.md", "Intro.\n## Notes")])
  screen.press(rename_heading)
  expect screen.shows("There's no heading") and screen.state.dialog is none
}

test "the panes stay put when the help gets longer" {
  var screen = start_linked()
  border = screen.frame.text().lines().find_where(line => line.contains("Points here"))
  screen.press("{open}Diet\r{next_link}")
  expect screen.frame.text().lines().find_where(line => line.contains("Points here")) == border
  expect screen.shows("follow") and screen.shows("quit")
}

const any_key: List<Text> = [
  "[[",
  "]]",
  "#",
  "|",
  "`",
  "/",
  "s",
  "l",
  " ",
  "é",
  "\u{301}",
  "語",
  "\r",
  "\t",
  escape,
  backspace,
  delete,
  up,
  down,
  right,
  left,
  home,
  end,
  page_up,
  page_down,
  cut_line,
  put_back,
  undo,
  redo,
  next_link,
  back,
  open,
  rename_page,
  rename_heading,
  paste("a\r\n[[Diet]]"),
]

type Presses = List<u8> where it.size <= 60

test "no keys crash it on a screen of any size, and what's shown gets saved" (
  presses: Presses,
  columns: u8,
  rows: u8,
) {
  var screen = start([
    ("Sleep.md", "\u{feff}# Naps\r\n[[Diet|é]]\u{301} `x`"),
    ("Diet.md", "sleep [[Sleep#Naps]]"),
  ])
  screen.session.resize((columns % 100, rows % 30))
  for press in presses { screen.press(any_key[press % any_key.size]) }
  screen.wait(1s)
  expect file(screen.place().0) == screen.text()
}

test "whatever is pressed, a byte-order mark stays first and changes nothing else" (
  presses: Presses,
) {
  mark = "\u{feff}"
  endings = ["", mark].map(prefix => {
    io.remove_tree("notes")
    var screen = start([("Sleep.md", "{prefix}# Naps\r\n[[#Naps]]")])
    for press in presses { screen.press(any_key[press % any_key.size]) }
    screen.text()
  })

  expect endings[1].trim_prefix(mark) == endings[0]
}
