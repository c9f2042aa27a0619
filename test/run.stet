// Links two pages and renames one, in the built program. It isn't filed where it couldn't be read.
import io
import ./driver { Driver, check_file }

fn main() {
  io.make_folders("notes")
  io.save("notes/Diet.md", "")

  var program = Driver.start()
  program.press("", "Diet")
  program.press("Eat, then [[Sleep\r.", "Eat, then Sleep.")
  program.press("\x0e\r", "Started Sleep.md")
  program.press("\x12\x15Rest\r", "[[Sleep]] → [[Rest|Sleep]]")
  program.press("\rLie down.", "Lie down.")
  too_deep = "{"a".repeat(200)}/".repeat(25)
  program.press("\x12\x15\x1b[200~{too_deep}\x1b[201~\r", "Refused")
  program.press("\x1b", "ctrl+r rename")
  program.quit()

  check_file("notes/Diet.md", "Eat, then [[Rest|Sleep]].")
  check_file("notes/Rest.md", "Lie down.")
}
