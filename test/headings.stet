// Renames a heading that 4,000 notes link to, and kills the program when only some have changed.
import ./crash { Rename }
import ./driver { check_file }
import ./keys { heading_to, open }

fn main() {
  rename = Rename {
    page: "Lab.md",
    text: "## Notes\n## Notes\n",
    link: "[[Lab#Notes]]",
    repaired: "[[Lab#Ideas|Lab#Notes]]",
  }

  rename.kill_and_finish((edit program) => {
    program.press("{open}Lab\r", "4,000 links")
    program.press("{heading_to}Ideas\r", "4,000 links in 4,000 notes")
  })

  check_file("notes/Lab.md", "## Ideas\n## Notes\n")
}
