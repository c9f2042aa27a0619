// Links two pages and renames one, in the built program. It isn't filed where it couldn't be read.
import io
import ./driver { Driver, check_file }
import ./keys { escape, next_link, paste, rename_to }

fn main() {
  io.make_folders("notes")
  io.save("notes/Diet.md", "")

  var program = Driver.start()
  program.press("", "Diet")
  program.press("Eat, then [[Sleep\r.", "Eat, then Sleep.")
  program.press("{next_link}\r", "Started Sleep.md")
  program.press("{rename_to}Rest\r", "[[Sleep]] → [[Rest|Sleep]]")
  program.press("\rLie down.", "Lie down.")
  too_deep = "{"a".repeat(200)}/".repeat(25)
  program.press("{rename_to}{paste(too_deep)}\r", "Refused")
  program.press(escape, "ctrl+r rename")
  program.quit()

  check_file("notes/Diet.md", "Eat, then [[Rest|Sleep]].")
  check_file("notes/Rest.md", "Lie down.")
}
