// Renaming a heading.
import file_details
import io
import ../samples { disk_with }
import ./screen { Screen, file, sleep, start }
import /test/keys { down, end, escape, heading_to, open, rename_heading, right, undo }

with Fs, Disk, FileInfo, FileControl = disk_with([])

test "a slash is part of a heading's name, and Ctrl-T offers no folder" {
  var screen = start([("Sleep.md", "## Naps\nShort."), ("Log.md", "[[Sleep]] [[sleep#Naps]]")])
  screen.press(heading_to)
  expect not screen.shows("folder")
  screen.press("Day / night\r\r")
  expect file("Sleep.md") == "## Day / night\nShort."
}

test "Ctrl-T previews a heading's rename, and then updates the links that reach it" {
  log = "[[Sleep#Naps]] [[sleep#naps|a doze]] [[Sleep]] [[Diet#Naps]]"
  var screen = start([("Sleep.md", sleep), ("Diet.md", "## Naps"), ("Log.md", log)])
  before = copy Fs.files
  expect screen.shows("ctrl+t heading")
  screen.press("{down}{down}{heading_to}Dozes\r")
  expect screen.shows("## Naps → ## Dozes") and screen.shows("3 links in 2 notes")
  expect screen.shows("[[#Naps]] → [[#Dozes|#Naps]]") and screen.shows("See #Naps.")
  expect Fs.files == before

  screen.press("\r")
  after = "# Sleep\n## Dozes\nShort. See [[#Dozes|#Naps]].\n### Slow waves ###\nDeep.\n"
  expect screen.shows("Renamed to Dozes, and updated 3 links.")
    and screen.shows("3 links, 0 mentions")
  expect screen.place() == ("Sleep.md", "# Sleep\n## Dozes\n".size)
  screen.press(undo)
  screen.wait(2s)
  expect file("Sleep.md") == after and screen.text() == after and file("Diet.md") == "## Naps"
  expect file("Log.md")
    == "[[Sleep#Dozes|Sleep#Naps]] [[sleep#Dozes|a doze]] [[Sleep]] [[Diet#Naps]]"
}

test "a heading keeps its marks, and renaming it back restores a table's row" {
  log = "| [[Sleep#Slow waves]] |"
  var screen = start([("Sleep.md", sleep), ("Log.md", log)])
  screen.press("{down.repeat(3)}{heading_to}Stage #3\r\r")
  expect file("Sleep.md") == sleep.replace("### Slow waves ###", "### Stage #3 ###")
  expect file("Log.md") == "| [[Sleep#Stage #3\\|Sleep#Slow waves]] |"
  screen.press("{heading_to}Slow waves\r\r")
  expect file("Sleep.md") == sleep and file("Log.md") == log
}

test "a heading's rename previews and repairs the fragments that reach it" {
  may = "[a](../Sleep.md#slow-waves \"Why\") [b](../Sleep.md#Slow%20waves) [c](Sleep.md#slow-waves)"
  var screen = start([("Sleep.md", "{sleep}[d](#slow-waves)"), ("2021/May.md", may)])
  screen.press("{down.repeat(4)}{heading_to}Deep sleep (N3)\r")
  expect screen.shows("3 links in 2 notes")
    and screen.shows("[d](#slow-waves) → [d](#deep-sleep-n3)")
  screen.press("\r")
  expect file("Sleep.md") == "{sleep.replace("Slow waves", "Deep sleep (N3)")}[d](#deep-sleep-n3)"
  expect file("2021/May.md")
    == "[a](../Sleep.md#deep-sleep-n3 \"Why\") [b](../Sleep.md#deep-sleep-n3) [c](Sleep.md#slow-waves)"
}

fn start_lab() -> Screen {
  start([("Lab.md", "Intro.\n## Notes\n## Notes"), ("Log.md", "[[Lab#Notes]]")])
}

test "Ctrl-T says if there's no heading, and only the first of a repeated one takes the links" {
  var screen = start_lab()
  screen.press(rename_heading)
  expect screen.shows("There's no heading")

  (rows, page, log) = each(
    (2, "Intro.\n## Notes\n## Ideas", "[[Lab#Notes]]"),
    (1, "Intro.\n## Ideas\n## Notes", "[[Lab#Ideas|Lab#Notes]]"),
  )

  screen.press("{down.repeat(rows)}{heading_to}Ideas\r\r")
  expect file("Lab.md") == page and file("Log.md") == log
}

test "a heading's rename that's refused or canceled changes nothing, and one of case changes no link" {
  log = "[[Sleep#Dozes]] [[Sleep#Naps]]\n## On [[Sleep]]"
  var screen = start([("Sleep.md", sleep), ("Log.md", log)])
  before = copy Fs.files
  (keys, message) = each(
    ("{heading_to}Dozes\r\r", "Refused: A link in Log.md would"),
    ("{heading_to}slow  WAVES\r\r", "Refused: Another heading"),
    ("{heading_to}a|b\r\r", "Refused: A heading can't have"),
    ("{heading_to} \r\r", "Refused: A heading can't be blank"),
    ("{rename_heading} \r\r", "Refused: That's its name already"),
    ("{open}Log\r{down}{heading_to}On rest\r\r", "Refused: A heading that holds a link"),
    ("{heading_to}Rests\r", "## Naps → ## Rests"),
  )

  screen.press("{down}{keys}")
  expect screen.shows(message)
  screen.press(escape)
  expect Fs.files == before

  screen.press("{open}Sleep\r{down}{heading_to}NAPS\r\r")
  expect file("Sleep.md") == sleep.replace("## Naps", "## NAPS") and file("Log.md") == log
}

test "a heading can't take the anchor of one that a fragment reaches" {
  var screen = start([("Sleep.md", sleep), ("Log.md", "[a](Sleep.md#slow-waves)")])
  screen.press("{down}{heading_to}Slow waves?\r\r")
  expect screen.shows("Refused: A link in Log.md would") and file("Sleep.md") == sleep
  io.remove("notes/Log.md")
  screen.press("\r\r")
  expect file("Sleep.md").contains("## Slow waves?\nShort. See [[#Slow waves?|#Naps]].")
}

test "unsaved text is saved before a heading's rename, and the cursor stays by it" {
  var screen = start([("Sleep.md", "[[#Naps]]\n## Naps\n")])
  screen.press("{down}{down}Or [[#Naps]] {rename_heading} again\r")
  expect file("Sleep.md") == "[[#Naps]]\n## Naps\nOr [[#Naps]] "
  screen.press("\r{undo}!")
  expect screen.text() == "[[#Naps again|#Naps]]\n## Naps again\nOr [[#Naps again|#Naps]] !"
}

test "wherever the cursor is in a section, it's still there after the rename" {
  text = "\u{feff}# Été\r\n[[#Été]] [a](#été)\r\n# Next"
  var screen = start([("Sleep.md", text)])
  name = each("A", "A much longer name")
  screen.press("{right.repeat(each(0..24))}{heading_to}{name}\r\r")
  page = screen.state.app.draft.page
  expect page.outline.heading_names() == [name, "Next"]
  expect page.outline.section_at(screen.place().1) == 0
}

test "if the page changes during a heading's preview, it's shown again for the same heading" {
  var screen = start_lab()
  screen.press("{down}{down}{heading_to}Ideas\r")
  intro = "# Aims\nA longer introduction than before.\n"
  io.save("notes/Lab.md", "{intro}## Notes\n## Notes")
  if each(false, true) { screen.wait(2s) }
  screen.press("\r")
  expect screen.shows("The notes have changed") and not file("Lab.md").contains("Ideas")
  screen.press("\r")
  expect file("Lab.md") == "{intro}## Notes\n## Ideas" and file("Log.md") == "[[Lab#Notes]]"
  expect screen.place() == ("Lab.md", "{intro}## Notes\n".size)
}

test "a heading's preview is shown again if another note gains a link to it" {
  var screen = start_lab()
  screen.press("{down}{heading_to}Ideas\r")
  io.save("notes/Walks.md", "[a](Lab.md#notes)")
  screen.press("\r")
  expect screen.shows("2 links in 2 notes") and file("Log.md") == "[[Lab#Notes]]"
  screen.press("\r")
  expect file("Walks.md") == "[a](Lab.md#ideas)"
}

test "a heading isn't renamed if one of its name has been added or removed since it was chosen" {
  var screen = start_lab()
  screen.press("{down}{heading_to}Ideas\r")
  io.save("notes/Lab.md", "## Notes\n".repeat(each(0, 1, 3)))
  before = copy Fs.files
  screen.press("\r\r")
  expect screen.shows("Refused: Another program has changed") and Fs.files == before
}

test "a heading in a protected page isn't renamed" {
  var screen = start_lab()
  file_details.chmod("notes/Lab.md", 0o444)
  before = copy Fs.files
  screen.press("{down}{heading_to}Ideas\r\r")
  expect screen.shows("Lab.md: access is denied") and Fs.files == before
}

test "while a heading's rename is held up, its page can be edited, and later the rename is finished" {
  var screen =
    start([("Lab.md", "## Notes\n## Notes"), ("Log.md", "[[Lab#Notes]]{" ".repeat(9000)}")])
  Fs.free_bytes = 5000
  screen.press("{heading_to}Ideas\r\r")
  expect screen.shows("Renaming Lab.md#Notes isn't finished")
  screen.press("{down}{end}\rMore.")
  screen.wait(2s)

  Fs.free_bytes = 1 << 20
  if each(true, false) { screen.wait(2s) } else { screen = start([]) }
  expect file("Log.md").trim() == "[[Lab#Ideas|Lab#Notes]]" and not screen.shows("isn't finished")
  expect file("Lab.md") == "## Ideas\n## Notes\nMore."
}
