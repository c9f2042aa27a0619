// Renames a page beside a note that's full of things that begin like code, and never end.
import io
import ./driver { Driver, check_file }
import ./keys { open, rename_to }

const count = 100_000

// One long paragraph has a run of backticks of each size, and then no fence is closed.
fn note(link: Str) -> Text {
  runs = List.filled_by(300, size => "a {"`".repeat(size + 1)}\n").join("")
  "{runs}{"and so on\n".repeat(count)}{"```r\n> ~~~r\n".repeat(count / 2)}{link}"
}

fn main() {
  io.make_folders("notes")
  io.save("notes/Sleep.md", "")
  io.save("notes/Data.md", note("[[Sleep]]"))
  io.save("notes/Start.md", "")

  var program = Driver.start()
  program.press("", "Points here")
  program.press("{open}Sleep\r", "1 link,")
  program.press_promptly("{rename_to}Rest\r", "1 link in 1 note")
  program.press("\r", "Renamed to Rest.md")
  program.quit()

  check_file("notes/Data.md", note("[[Rest|Sleep]]"))
}
