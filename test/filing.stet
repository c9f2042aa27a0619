// Files away a page that has Markdown links to and from 4,000 notes, and kills the program when
// only some have changed.
import io
import ./driver { Driver, check_file }
import ./keys { open, rename_to }

const note_count = 4000
const repaired = "[a](Archive/Index.md)"

// The filing may finish before the kill lands, and then it's tried afresh.
const max_tries = 10

// Notes are repaired in order of their paths.
fn note(number: Int) -> Path { "notes/{number.zero_pad(4)}.md" }

fn index(route: Str) -> Text {
  List.filled_by(note_count, number => "[a]({route}{number.zero_pad(4)}.md)\n").join("")
}

// Returns how many notes had been repaired.
fn kill_during_filing() -> Int {
  io.remove_tree("notes")
  io.make_folders("notes")
  for number in 0..note_count { io.save(note(number), "[a](Index.md)", durable: false) }
  io.save("notes/Index.md", index(""))

  var program = Driver.start()
  program.press("", "Points here")
  program.press("{open}Index\r", "╭ Index")
  program.press("{rename_to}Archive/\r", "8,000 links in 4,001 notes")
  program.kill_after("\r", () => io.read_text(note(0)) == repaired)
  List.filled_by(note_count, number => io.read_text(note(number))).count(text => text == repaired)
}

fn main() {
  var tries = 1
  while kill_during_filing() == note_count {
    if tries == max_tries { panic("it was never killed in time") }
    tries += 1
  }

  var program = Driver.start()
  program.press("", "Points here")
  program.quit()

  check_file("notes/Archive/Index.md", index("../"))
  for number in 0..note_count { check_file(note(number), repaired) }
}
