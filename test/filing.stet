// Files away a page that has Markdown links to and from 4,000 notes, and kills the program when
// only some have changed.
import ./crash { Rename, note_count, note_name }
import ./driver { check_file }
import ./keys { open, rename_to }

fn index(route: Str) -> Text {
  List.filled_by(note_count, number => "[a]({route}{note_name(number)})\n").join("")
}

fn main() {
  text = index("")
  filing = Rename {
    page: "Index.md",
    text,
    link: "[a](Index.md)",
    repaired: "[a](Archive/Index.md)",
  }

  filing.kill_and_finish((edit program) => {
    program.press("{open}Index\r", "╭ Index")
    program.press("{rename_to}Archive/\r", "8,000 links in 4,001 notes")
  })

  check_file("notes/Archive/Index.md", index("../"))
}
