// Links two pages and renames one, in the built program.
import io
import ./driver { Driver, check_file }

fn main() {
  io.make_folders("notes")
  io.save("notes/Diet.md", "")

  var program = Driver.start()
  program.press("", "Diet")
  program.press("Eat, then [[Sleep\r.", "Eat, then Sleep.")
  program.press("\x0e\r", "Started Sleep.md")
  program.press("\x12\x15Rest\r", "[[Sleep]] → [[Rest|Sleep]]")
  program.press("\rLie down.", "Lie down.")
  program.quit()

  check_file("notes/Diet.md", "Eat, then [[Rest|Sleep]].")
  check_file("notes/Rest.md", "Lie down.")
}
