// Renaming a page within its folder.
import io
import ../model { Model, Sketch }
import ../samples { disk_with }
import ./screen { file, start, start_linked }
import /test/keys { back, cut_to_start, escape, next_link, open, rename_to, undo }

with Fs, Disk, FileInfo, FileControl = disk_with([])

test "a rename is previewed, and then updates the files" {
  var screen = start_linked()
  screen.press("{rename_to} Rest \r")
  expect screen.shows("2 links in 1 note") and screen.shows("[[Sleep]] → [[Rest|Sleep]]")
  expect screen.shows("It helps naps and Sleep.")
  expect io.list_names("notes") == ["Diet.md", "Sleep.md"] and not file("Diet.md").contains("Rest")

  screen.press("\r")
  expect io.list_names("notes") == ["Diet.md", "Rest.md"] and screen.place() == ("Rest.md", 0)
  expect file("Diet.md") == "Eat early. It helps [[Rest#Naps|naps]] and [[Rest|Sleep]]."
  expect screen.shows("2 links, 0 mentions") and screen.shows("Renamed to Rest.md")
}

test "a rename previews and repairs a Markdown link, which the lower pane doesn't list" {
  log = "See [the note](Sleep.md) and [[Sleep]]."
  var screen = start([("Sleep.md", "## Naps"), ("Log.md", log)])
  expect screen.shows("1 link, 0 mentions")
  screen.press("{rename_to}Rest\r")
  expect screen.shows("2 links in 1 note")
  expect screen.shows("[the note](Sleep.md) → [the note](Rest.md)")
  expect io.list_names("notes") == ["Log.md", "Sleep.md"] and file("Log.md") == log

  screen.press("\r")
  expect file("Log.md") == "See [the note](Rest.md) and [[Rest|Sleep]]."
}

test "the preview wraps a change that's too long for its row" {
  var screen = start([
    ("Sleep.md", ""),
    ("Log.md", "[what I wrote about sleep in the first winter](Sleep.md#naps)"),
  ])

  screen.press("{rename_to}Rest\r")
  expect screen.shows("](Sleep.md#naps) →") and screen.shows("](Rest.md#naps)")
}

test "a Markdown link is repaired only if it names the file from its own note's folder" {
  others = "[b](Sleep.md) [c](https://x.example/Sleep.md) `[d](../Sleep.md)`"
  var screen =
    start([("Sleep.md", "## Naps"), ("2021/May.md", "[a](../Sleep.md#naps \"Why\") {others}")])

  screen.press("{rename_to}Rest (2019)\r")
  expect screen.shows("1 link in 1 note")
  screen.press("\r")
  expect file("2021/May.md") == "[a](../Rest%20%282019%29.md#naps \"Why\") {others}"
}

test "a change of case alone repairs Markdown links, and no others" {
  var screen = start([
    ("Sleep debt.txt", "## Naps"),
    ("Log.md", "[a](./Sleep%20debt.txt) [b](<Sleep debt.txt>) [[Sleep debt]]"),
  ])

  screen.press("{rename_to}Sleep Debt\r\r")
  expect file("Log.md") == "[a](./Sleep%20Debt.txt) [b](<Sleep%20Debt.txt>) [[Sleep debt]]"
}

test "a rename is refused if a Markdown link already names the new file" {
  var screen = start([("Sleep.md", "## Naps"), ("Log.md", "[soon](Rest.md)")])
  before = copy Fs.files
  screen.press("{rename_to}Rest\r\r")
  expect screen.shows("Refused: Log.md links to a missing page") and Fs.files == before
}

test "a link in a table's row is followed, and is renamed without adding a column" {
  log = "| [[Sleep\\|zzz]] | [[Sleep#Naps]] |\nSee [[Sleep]]."
  var screen = start([("Log.md", log), ("Sleep.md", "## Naps")])
  screen.press("{next_link}\r")
  expect screen.place() == ("Sleep.md", 0) and io.list_names("notes") == ["Log.md", "Sleep.md"]
  expect screen.shows("3 links")

  screen.press("{rename_to}Rest\r\r")
  expect file("Log.md") == "| [[Rest\\|zzz]] | [[Rest#Naps\\|Sleep#Naps]] |\nSee [[Rest|Sleep]]."
  screen.press("{rename_to}Sleep\r\r")
  expect file("Log.md") == log
}

test "a rename repairs the links that are between two pieces of code" {
  log = """
    - ```sh
      ls
      ```

    See [[Sleep]] and [it](Sleep.md).

    ````
    Open a block with
    ```
    ````

    I ran `make
    all` for [[Sleep]], then `ls`.

    ```sh
    pwd [[Sleep]]
    ```
    """

  var screen = start([("Sleep.md", ""), ("Log.md", log)])
  expect screen.shows("2 links, 0 mentions")
  screen.press("{rename_to}Rest\r\r")
  expect file("Log.md")
    == log
      .replace("See [[Sleep]] and [it](Sleep.md).", "See [[Rest|Sleep]] and [it](Rest.md).")
      .replace("for [[Sleep]], then", "for [[Rest|Sleep]], then")
}

test "a rename repairs the links beside stray backticks, and below a block that's never closed" {
  log = "- it`s late\n- see [[Sleep]]\n- it`s early\n\n```\nnever closed, [[Sleep]]"
  var screen = start([("Sleep.md", ""), ("Log.md", log)])
  screen.press("{rename_to}Rest\r\r")
  expect file("Log.md") == log.replace("[[Sleep]]", "[[Rest|Sleep]]")
}

test "a new title can't end in a backslash" {
  var screen = start_linked()
  before = copy Fs.files
  screen.press("{rename_to}Rest\\\r\r")
  expect screen.shows("Refused: A title can't end in a backslash.") and Fs.files == before
}

test "a title that's too long for a file's name is refused before the preview" {
  var screen = start_linked()
  before = copy Fs.files
  screen.press("{rename_to}{"x".repeat(each(253, 300))}\r")
  expect screen.shows("too long") and not screen.shows("will be updated") and Fs.files == before

  screen.press("{cut_to_start}{"x".repeat(252)}\r\r")
  expect io.list_names("notes") == ["Diet.md", "{"x".repeat(252)}.md"]
}

test "the preview on the screen shows each link that then changes, and no others" (
  sketches: [Sketch; 3],
) {
  before = Model.of(sketches)
  files = before.notes.map(note => (note.path(), note.text()))
  var screen = start(files.map(((path, text)) => (path[..], text[..])))
  screen.session.resize((200, 100))  // It's wide enough that no row wraps.
  screen.press("{rename_to}Fresh\r")
  if not before.allows_rename(0, "Fresh") {
    expect screen.shows("Refused")
    return
  }

  var after = copy before
  after.rename(0, "Fresh")
  rows = screen.frame.text().split_text("│").filter(cell => cell.contains(" → "))
  expect rows.map(row => "{row.trim()}") == after.changes_since(before)

  screen.press("\r")
  for path, text in after.files() { expect file(path) == text }
}

test "a rename that's canceled or refused changes nothing" {
  var screen = start_linked()
  before = copy Fs.files
  screen.press("{rename_to}Rest\r{escape}")
  screen.press("{rename_to}diet\r\r")
  expect screen.shows("Refused: Diet.md has that title.") and Fs.files == before
}

test "a preview that's out of date is shown again" {
  var screen = start_linked()
  screen.press("{rename_to}Rest\r")
  io.save("notes/Walks.md", "Then [[Sleep]].")
  screen.press("\r")
  expect screen.shows("3 links in 2 notes") and io.exists("notes/Sleep.md")
  screen.press("\r")
  expect file("Walks.md") == "Then [[Rest|Sleep]]."
}

test "a title that's taken during the preview is refused" {
  var screen = start_linked()
  screen.press("{rename_to}Rest\r")
  io.save("notes/rest.txt", "")
  screen.press("\r")
  expect screen.shows("rest.txt has that title") and io.exists("notes/Sleep.md")
}

test "a rename repairs unsaved links, which undo can't bring back, and keeps the way back" {
  var screen = start_linked()
  screen.press("{open}Diet\r{next_link}\r[[Sleep]]{rename_to}Rest\r\r{undo}")
  expect screen.text() == "[[Rest|Sleep]]# Naps" and file("Rest.md") == screen.text()
  screen.press("{back}{back}")
  expect screen.place() == ("Rest.md", 0)
}

test "while a rename is held up, an old link can't start a page, and later the rename is finished" {
  var screen = start([("Sleep.md", ""), ("Diet.md", "[[Sleep]]{" ".repeat(9000)}")])
  Fs.free_bytes = 5000
  screen.press("{rename_to}Rest\r\r")
  expect screen.shows("isn't finished")
  screen.press("{open}Diet\r{next_link}\r")
  expect screen.place() == ("Diet.md", 2) and not io.exists("notes/Sleep.md")

  Fs.free_bytes = 1 << 20
  if each(true, false) { screen.wait(2s) } else { screen = start([]) }
  expect file("Diet.md").trim() == "[[Rest|Sleep]]" and not screen.shows("isn't finished")
  expect io.list_names("notes") == ["Diet.md", "Rest.md"]
}
