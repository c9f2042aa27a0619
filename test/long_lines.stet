// Renames a page and its heading, and files it away, beside very long lines, which are full of
// links or of things that begin like them.
import io
import ./driver { Driver, check_file }
import ./keys { heading_to, open, rename_to }

const count = 20_000

fn note(cell: Str) -> Text {
  decoys = ["[a](", "[a](<", "[a](b \"", "(", " '", "\\", " "].map(decoy => decoy.repeat(count))
  "|{" {cell} |".repeat(count)}\n[a](b{decoys.join("\n[a](b")}"
}

fn main() {
  io.make_folders("notes")
  io.save("notes/Sleep.md", "# Naps")
  io.save("notes/Data.md", note("[a](Sleep.md#naps) [[Sleep#Naps]]"))
  io.save("notes/Start.md", "")

  var program = Driver.start()
  program.press("", "Points here")
  program.press("{open}Sleep\r", "20,000 links")
  program.press_promptly("{rename_to}Rest\r", "40,000 links in 1 note")
  program.press("\r", "Renamed to Rest.md")
  program.press_promptly("{heading_to}Dozes\r", "40,000 links in 1 note")
  program.press("\r", "Renamed to Dozes")
  program.press_promptly("{rename_to}Archive/\r", "20,000 links in 1 note")
  program.press("\r", "Renamed to Archive/Rest.md")
  program.quit()

  check_file("notes/Data.md", note("[a](Archive/Rest.md#dozes) [[Rest#Dozes\\|Sleep#Naps]]"))
}
