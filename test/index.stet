// Types in pages that are full of links to headings, where there are thousands to look through.
import io
import ./driver { Driver }
import ./keys { open }

const heading_count = 4000

// Each page's title, and how its links begin.
const indexes = [("Index", "Journal#"), ("Broken", "Journal#No "), ("Contents", "#")]

fn main() {
  io.make_folders("notes")
  days = List.filled_by(heading_count, day => "Day {day} of the study")
  journal = days.map(day => "## {day}\nNothing new.\n").join("")
  for (title, prefix) in indexes {
    links = days.last_items(100).map(day => " [[{prefix}{day}]]").join("")
    io.save("notes/{title}.md", "{links}\n{journal}")
  }

  io.save("notes/Journal.md", journal)

  var program = Driver.start()
  program.press("", "Points here")
  for (title, _) in indexes {
    program.press("{open}{title}\r", "╭ {title}")
    program.type_briskly("Typing should keep up with me.")
  }

  program.quit()
}
