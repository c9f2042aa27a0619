// Kills the built program in the middle of a rename, and checks that its next start finishes that.
import error
import io
import ./driver { Driver, check_file }

pub const note_count = 4000

// The rename may finish before the kill lands, and then it's tried afresh.
const max_tries = 10

// Notes are repaired in order of their names.
pub fn note_name(number: Int) -> Text { "{number.zero_pad(4)}.md" }

fn note(number: Int) -> Path { "notes/{note_name(number)}" }

// Each note holds `link` at first, and should end up holding `repaired`. `page` is the file that
// they link to, and holds `text`.
pub data Rename { page: Str, text: Str, link: Str, repaired: Str }

// `preview` presses the keys that lead to the rename's preview.
pub fn Rename.kill_and_finish(self, preview: fn(edit Driver) fails error.Error) {
  var tries = 1
  while @kill_midway(preview) == note_count {
    if tries == max_tries { panic("it was never killed in time") }
    tries += 1
  }

  var program = Driver.start()
  program.press("", "Points here")
  program.quit()
  for number in 0..note_count { check_file(note(number), @repaired) }
}

// Returns how many notes had been repaired.
fn Rename.kill_midway(self, preview: fn(edit Driver) fails error.Error) -> Int {
  io.remove_tree("notes")
  io.make_folders("notes")
  for number in 0..note_count { io.save(note(number), @link, durable: false) }
  io.save("notes/{@page}", @text)

  var program = Driver.start()
  program.press("", "Points here")
  preview(edit program)
  program.kill_after("\r", () => io.read_text(note(0)) == @repaired)
  List.filled_by(note_count, number => io.read_text(note(number))).count(text => text == @repaired)
}
