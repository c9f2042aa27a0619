// Types in a page that's full of links to the last headings of a long journal.
import io
import ./driver { Driver }

const heading_count = 4000

fn main() {
  io.make_folders("notes")
  days = List.filled_by(heading_count, day => "Day {day} of the study")
  io.save("notes/Journal.md", days.map(day => "## {day}\nNothing new.\n").join(""))
  io.save("notes/Index.md", days.last_items(100).map(day => " [[Journal#{day}]]").join(""))

  var program = Driver.start()
  program.press("", "Points here")
  program.press("\x0findex\r", "╭ Index")
  program.type_briskly("Typing should keep up with me.")
  program.quit()
}
