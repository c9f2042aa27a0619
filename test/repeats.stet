// Opens a page whose title is spelled over and over in a note, so that its mentions overlap.
import io
import ./driver { Driver }

fn main() {
  io.make_folders("notes")
  io.save("notes/0 0.md", "")
  io.save("notes/Data.md", "0 ".repeat(100_000))

  var program = Driver.start()
  program.press("", "Points here")
  program.press("\x0fData\r", "╭ Data")
  program.press_promptly("\x0f0 0\r", "0 links, 1 mention")
  program.quit()
}
