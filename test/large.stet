// Uses the built program on 20,000 notes, which is ten a day for over five years. Every note
// mentions one page, and a tenth of them link to its heading.
import io
import ./driver { Driver, check_file }
import ./keys { backspace, ctrl_end, heading_to, open, rename_to }

const note_count = 20_000
const prose = "The second trial ran longer, and its results on memory agreed with the first. "

fn note(number: Int, link: Str) -> Text {
  hub = if number % 10 == 0 { "See {link}." } else { "" }
  "## Method\n{prose}\n\n## Results\n{prose.replace("memory", "recall").repeat(8)}\n"
    + "As in [[Note {number / 2}#Method]]. {hub}\n"
}

fn main() {
  io.make_folders("notes")
  for number in 0..note_count {
    io.save("notes/Note {number}.md", note(number, "[[Memory#Kinds]]"), durable: false)
  }

  io.save("notes/Memory.md", "The hub.\n## Kinds")
  io.save("notes/Journal.md", "Day one.\n" + "{prose}\n".repeat(12_000))

  var program = Driver.start()
  program.press("", "Points here")
  program.press("{open}note 19999\r", "╭ Note 19999")
  program.press("{open}journal\r", "Day one.")
  program.press("One megabyte. ", "One megabyte. Day one.")
  program.press("{open}memory\r", "2,000 links, 32,000 mentions")
  program.press("[[", "Journal")
  program.press("note 777#res\r.", "Note 777#Results.")
  program.press("{rename_to}Remembering\r", "2,000 links in 2,000 notes")
  program.press("\r", "Renamed to Remembering.md")
  program.press("{ctrl_end}x", "2,000 links (2,000 broken)")
  program.press(backspace, "2,000 links, 0 mentions")
  program.press("{heading_to}Sorts\r", "2,000 links in 2,000 notes")
  program.press("\r", "Renamed to Sorts")
  program.press("{rename_to}Archive/2021/\r", "A folder will be made")
  program.press("\r", "Renamed to Archive/2021/Remembering.md")
  program.quit()

  for number in 0..note_count {
    check_file("notes/Note {number}.md", note(number, "[[Remembering#Sorts|Memory#Kinds]]"))
  }
}
