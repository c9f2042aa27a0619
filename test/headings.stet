// Renames a heading that 4,000 notes link to, and kills the program when only some have changed.
import io
import ./driver { Driver, check_file }
import ./keys { heading_to, open }

const note_count = 4000
const repaired = "[[Lab#Ideas|Lab#Notes]]"

// The rename may finish before the kill lands, and then it's tried afresh.
const max_tries = 10

// Notes are repaired in order of their paths.
fn note(number: Int) -> Path { "notes/Note {number.zero_pad(4)}.md" }

// Returns how many notes had been repaired.
fn kill_during_rename() -> Int {
  io.remove_tree("notes")
  io.make_folders("notes")
  for number in 0..note_count { io.save(note(number), "[[Lab#Notes]]", durable: false) }
  io.save("notes/Lab.md", "## Notes\n## Notes\n")

  var program = Driver.start()
  program.press("", "Points here")
  program.press("{open}Lab\r", "4,000 links")
  program.press("{heading_to}Ideas\r", "4,000 links in 4,000 notes")
  program.kill_after("\r", () => io.read_text(note(0)) == repaired)
  List.filled_by(note_count, number => io.read_text(note(number))).count(text => text == repaired)
}

fn main() {
  var tries = 1
  while kill_during_rename() == note_count {
    if tries == max_tries { panic("it was never killed in time") }
    tries += 1
  }

  var program = Driver.start()
  program.press("", "Points here")
  program.quit()

  check_file("notes/Lab.md", "## Ideas\n## Notes\n")
  for number in 0..note_count { check_file(note(number), repaired) }
}
