// A Session runs the view with no terminal, over a folder on a fake disk.
import file_details
import io
import extra/tui
import ./model { Model, Sketch }
import ./samples { disk_with }
import /test/keys {
  alt_backspace, alt_d, back, backspace, ctrl_backspace, ctrl_delete, cut_line, cut_to_start,
  cut_word, delete, down, end, escape, f5, heading_to, home, left, next_link, open, page_down,
  page_up, paste, put_back, redo, rename_heading, rename_page, rename_to, right, save, undo, up,
}

with Fs, Disk, FileInfo, FileControl = disk_with([])

type Screen { state: State, session: ui.Session, frame: tui.Frame }

// Writes the files and starts the program, which opens on the first of them.
fn start(files: [(Str, Str)]) -> Screen {
  for _, (path, text) in reverse files {
    Fs.time += 1_000_000_000
    Fs.write_file("notes/{path}", text)
  }

  size = (80, 24)
  var screen = Screen {
    state: State.new(App.open("notes")),
    session: ui.Session.new(size),
    frame: tui.Frame.new(size),
  }

  screen.press("")
  screen
}

fn Screen.press(edit self, keys: Str) {
  @session.send_keys(keys)
  @frame = @session.render((edit provider) => with ui.View = edit provider { show(edit @state) })
}

fn Screen.wait(edit self, time: Duration) {
  @session.advance(time)
  @press("")
}

fn Screen.shows(self, text: Str) -> Bool { @frame.text().contains(text) }

fn Screen.text(self) -> Text { @state.app.draft.page.text }

// Returns the open page's path and the cursor's position.
fn Screen.place(self) -> (Text, Size) { (@state.app.draft.page.path, @state.app.draft.cursor()) }

fn file(path: Str) -> Text {
  root: Path = "notes"
  io.read_text(root.inside(path) else panic("it's below the folder"))
}

test "it opens on the note that was changed last" {
  screen = start([("Sleep.md", "Rest well."), ("Diet.md", "Eat."), ("Walks.md", "Go.")])
  expect screen.shows("Sleep") and screen.shows("Rest well.")
}

test "an empty folder gets a first page" {
  expect start([]).shows("Home") and file("Home.md") == ""
}

test "keys edit the page" {
  var screen = start([("Sleep.md", "Rest\nwell")])
  screen.press("{down}{end}!\rzzz")
  expect screen.text() == "Rest\nwell!\nzzz" and screen.frame.cursor == (5, 3)
  screen.press(undo)
  expect screen.shows("well!") and not screen.shows("zzz")
}

test "a long page scrolls" {
  var screen = start([("Log.md", List.filled_by(60, day => "day {day}.").join("\n"))])
  screen.press(page_down.repeat(9))
  expect screen.shows("day 59.") and not screen.shows("day 0.")
}

test "a link reads as its wording, in red if it leads nowhere" {
  screen = start([("Diet.md", "See [[Sleep|rest]], [[Fasting]]."), ("Sleep.md", "")])
  expect screen.shows("See rest, Fasting.")
  runs = screen.frame.runs()[1]
  expect runs.any(run => run.text == "rest" and run.style.color is :cyan)
  expect runs.any(run => run.text == "Fasting" and run.style.color is :red)
}

test "what's typed is saved within a second" {
  var screen = start([("Sleep.md", "Rest")])
  screen.press("{end}ing")
  expect screen.shows("Sleep *")
  screen.wait(1s)
  expect file("Sleep.md") == "Resting" and not screen.shows("Sleep *")
}

test "a change from another editor shows up" {
  var screen = start([("Sleep.md", "Rest")])
  io.save("notes/Sleep.md", "Doze off")
  screen.wait(2s)
  expect screen.shows("Doze off")
}

test "if both editors change a page, both versions are kept" {
  var screen = start([("Sleep.md", "Rest"), ("Sleep (copy 1).md", "Older")])
  screen.press("{end}ing")
  io.save("notes/Sleep.md", "Doze")
  screen.wait(1s)
  expect file("Sleep.md") == "Doze" and file("Sleep (copy 2).md") == "Resting"
  expect file("Sleep (copy 1).md") == "Older" and screen.shows("changed by another program")
}

test "if the copy's name is taken while the typing goes on, the text goes to the next one" {
  var screen = start([("Sleep.md", "base")])
  screen.press("ab")
  io.save("notes/Sleep.md", "theirs")
  io.save("notes/Sleep (copy 1).md", "their copy")
  screen.press("cd")
  screen.wait(1s)
  expect screen.place() == ("Sleep (copy 2).md", 4) and file("Sleep (copy 2).md") == "abcdbase"
  expect file("Sleep.md") == "theirs" and file("Sleep (copy 1).md") == "their copy"
}

test "edits to a protected file go to a copy" {
  var screen = start([("Sleep.md", "Rest")])
  file_details.chmod("notes/Sleep.md", 0o444)
  screen.press("{end}ing")
  screen.wait(1s)
  expect file("Sleep.md") == "Rest" and file("Sleep (copy 1).md") == "Resting"
}

test "a save that fails is tried again" {
  var screen = start([("Sleep.md", "Rest")])
  Fs.free_bytes = 0
  screen.press("{end}ing")
  screen.wait(2s)
  expect screen.shows("Not saved") and screen.shows("Resting")
  Fs.free_bytes = 1 << 20
  screen.wait(1s)
  expect file("Sleep.md") == "Resting" and not screen.shows("Not saved")
}

test "Enter follows a link to its heading, and Ctrl-B comes back" {
  var screen = start([("Diet.md", "[[Diet]] [[sleep#Naps|doze]]"), ("Sleep.md", "Rest.\n# Naps")])
  screen.press("x{next_link}{next_link}\r")
  expect screen.place() == ("Sleep.md", 6) and file("Diet.md").starts_with("x")
  screen.press(back)
  expect screen.place() == ("Diet.md", 12)
}

test "Enter beside a link starts a new line" {
  var screen = start([("Diet.md", "[[Sleep]]")])
  screen.press("\r{end}\r")
  expect screen.text() == "\n[[Sleep]]\n"
}

test "following a link to a missing page starts it" {
  var screen = start([("Diet.md", "[[Fasting]] [[Salt#Sources]]")])
  screen.press("{next_link}\r")
  expect screen.place() == ("Fasting.md", 0) and file("Fasting.md") == ""
  screen.press("{back}{next_link}\r")
  expect file("Salt.md") == "## Sources\n" and screen.shows("Started Salt.md")
}

test "a link that can't be followed says why" {
  var screen = start([("Diet.md", "[[../Out]] [[Sleep#Naps]]"), ("Sleep.md", "")])
  screen.press("{next_link}\r")
  expect screen.shows("can't begin with a dot") and io.list_names("notes").size == 2
  screen.press("{next_link}\r")
  expect screen.place() == ("Sleep.md", 0) and screen.shows("no heading called Naps")
}

test "a page that can't be saved isn't left" {
  var screen = start([("Diet.md", "[[Sleep]]"), ("Sleep.md", "")])
  Fs.free_bytes = 0
  screen.press("Eat {next_link}\r")
  expect screen.shows("Eat [[Sleep]]") and screen.shows("Not saved")
}

test "two brackets offer titles and headings" {
  var screen = start([("Diet.md", ""), ("Sleep.md", "# Naps\n# Dreams")])
  screen.press("[[")
  expect screen.shows("Sleep") and ui.highlighted_text(screen.frame).trim() == "Diet"
  screen.press("{down}\r or [[sleep#dr\t.")
  expect screen.text() == "[[Sleep]] or [[Sleep#Dreams]]."
}

test "an offer changes a link's target and keeps its wording" {
  bar = each("|", "\\|")
  var screen = start([("Diet.md", "[[Diet{bar}rest]]"), ("Sleep.md", "")])
  screen.press("{next_link}sl\r.")
  expect screen.text() == "[[Sleep{bar}rest]]."
}

test "an offer fills in a title that has been cleared" {
  (before, after) = each(
    ("See [[Sleep|my rest]] now.", "See [[Diet|my rest]] now."),
    ("See [[Sleep]] now.", "See [[Diet]] now."),
    ("| [[Sleep\\|my rest]] |", "| [[Diet\\|my rest]] |"),
  )

  var screen = start([("Log.md", before), ("Diet.md", ""), ("Sleep.md", "")])
  screen.press("{next_link}{delete.repeat(5)}\r")
  expect screen.text() == after
}

// Types the missing e into a link that begins [[Slep, and accepts the offer in this row.
fn corrected(link: Str, row: Size) -> Screen {
  var screen = start([("Log.md", link), ("Sleep.md", "## Naps")])
  screen.press("{next_link}{right.repeat(3)}e{down.repeat(row)}\r.")
  screen
}

test "correcting a link's title keeps its heading, even if the page lacks that" {
  expect corrected("[[Slep#Naps|a doze]]", 0).text() == "[[Sleep#Naps|a doze]]."

  screen = corrected("[[Slep#Gone\\|a doze]]", 0)
  expect screen.text() == "[[Sleep#Gone\\|a doze]]."
  expect screen.frame.runs()[1].any(run => run.text == "a doze" and run.style.color is :red)
}

test "an offer that names a heading replaces the link's" {
  expect corrected("[[Slep#Gone]]", 1).text() == "[[Sleep#Naps]]."
}

test "Escape closes the offers until the next link" {
  var screen = start([("Diet.md", ""), ("Sleep.md", "")])
  screen.press("[[s{escape}")
  screen.press("l\r[[sl\r")
  expect screen.text() == "[[sl\n[[Sleep]]"
}

test "Ctrl-O opens a page by part of its title" {
  var screen = start([("Diet.md", ""), ("Sleep.md", ""), ("2021/Sleep.txt", ""), ("Walks.md", "")])
  screen.press("{open}slp")
  expect screen.shows("Sleep  2021/") and not screen.shows("Walks")
  screen.press("{down}\rx")
  expect screen.place() == ("Sleep.md", 1)
}

test "Ctrl-O starts a page that isn't there" {
  var screen = start([("Diet.md", "")])
  screen.press("{open}Naps{escape}")
  expect io.list_names("notes") == ["Diet.md"]
  screen.press("{open}Naps\r")
  expect screen.place() == ("Naps.md", 0) and file("Naps.md") == ""
}

test "the lower pane shows the sentences that link here, and Enter goes to one" {
  var screen = start([
    ("Sleep.md", "See [[Sleep]]."),
    ("Diet.md", "Eat early. It helps [[sleep#Naps|naps]]. Or not."),
    ("Walks.md", "[[Diet]] or [[Sleep]]?"),
  ])

  expect screen.shows("2 links")
    and screen.shows("It helps naps.")
    and screen.shows("Diet or Sleep?")
  expect not screen.shows("Eat early") and not screen.shows("Or not")
  screen.press("\t{down}\r")
  expect screen.place() == ("Walks.md", 12) and screen.session.focused_name() == "editor"
}

test "the lower pane keeps up with edits here and elsewhere" {
  var screen = start([("Diet.md", ""), ("Sleep.md", "")])
  screen.press("Get [[sl\r now{next_link}\r")
  expect screen.place() == ("Sleep.md", 0) and screen.shows("Get Sleep now")

  io.save("notes/Walks.md", "Then [[Sleep]].")
  io.remove("notes/Diet.md")
  screen.wait(2s)
  expect screen.shows("Then Sleep.") and not screen.shows("Get Sleep now")
}

const sleep = "# Sleep\n## Naps\nShort. See [[#Naps]].\n### Slow waves ###\nDeep.\n"

// Returns the rows of the lower pane, with each run of spaces as one.
fn Screen.lower_rows(self) -> List<Text> {
  lines = @frame.text().lines().map(line => copy line)
  top = lines.find_where(line => line.contains("Points here")) else panic("it has a lower pane")
  lines[top + 1..].map(line => line.replace("│", "").words().list().join(" "))
}

test "the lower pane shows the links that typing in a heading breaks, even if it can't be saved" {
  log = "[[Sleep#Naps|a doze]]"
  var screen = start([("Sleep.md", sleep), ("Diet.md", "[[Sleep]]"), ("Log.md", log)])
  if each(false, true) { Fs.free_bytes = 0 }
  screen.press("{down}{end}x")
  screen.wait(2s)
  expect screen.shows("2 links (1 broken), 0 mentions") and file("Log.md") == log
  expect screen.lower_rows()[..2] == ["broken Log (no #Naps) a doze", "link Diet Sleep"]

  screen.press(undo)
  screen.wait(2s)
  expect screen.shows("2 links, 0 mentions")
  expect screen.lower_rows()[..2] == ["link Diet Sleep", "link Log a doze"]
}

test "broken links show while the typing goes on, and Enter goes to one" {
  var screen = start([("Sleep.md", sleep), ("Log.md", "To sleep: [[Sleep#Naps]] [a](Sleep.md#b)")])
  screen.press("{down}{end}")
  for _ in 0..8 {
    screen.press("x")
    screen.wait(250ms)
  }

  expect screen.shows("1 link (1 broken), 1 mention")
  screen.press("\t\r")
  expect screen.place() == ("Log.md", 10)
}

test "L turns a mention into a link, and moves on to the next" {
  var screen = start([("Sleep.md", ""), ("Diet.md", "Eat, then sleep. SLEEP well. Sleep!")])
  expect screen.shows("0 links, 3 mentions") and screen.shows("Eat, then sleep.")
  screen.press("\t{down}ll")
  expect file("Diet.md") == "Eat, then sleep. [[SLEEP]] well. [[Sleep]]!"
  expect screen.shows("2 links, 1 mention")
}

test "a file's name isn't a mention" {
  var screen =
    start([("Sleep.md", ""), ("Log.md", "Poor sleep. See data/sleep.csv and sleep.2021.txt.")])
  expect screen.shows("0 links, 1 mention")
  screen.press("\tl")
  expect file("Log.md") == "Poor [[sleep]]. See data/sleep.csv and sleep.2021.txt."
}

test "a mention isn't linked in a file that has changed since it was listed" {
  var screen = start([("Sleep.md", ""), ("Diet.md", "Eat, then sleep.")])
  io.save("notes/Diet.md", "Eat less, then sleep.")
  screen.press("\tl")
  expect file("Diet.md") == "Eat less, then sleep." and screen.shows("has just changed")
}

test "a mention isn't linked if another page has just taken its title, or a longer one" {
  var screen = start([("Sleep.md", ""), ("Diet.md", "Eat, then sleep well.")])
  io.save("notes/{each("SLEEP.txt", "Sleep well.md")}", "")
  screen.press("\tl")
  expect file("Diet.md") == "Eat, then sleep well." and screen.shows("look again")
}

test "a mention isn't linked if joining its lines would turn a link into code" {
  text = "| It`s deep\nsleep, and [[Diet]] isn`t."
  var screen = start([("Deep sleep.md", ""), ("Diet.md", text)])
  screen.press("\tl")
  expect file("Diet.md") == text and screen.shows("can't be linked")
}

fn start_linked() -> Screen {
  start([
    ("Sleep.md", "# Naps"),
    ("Diet.md", "Eat early. It helps [[sleep#Naps|naps]] and [[Sleep]]."),
  ])
}

test "a rename is previewed, and then updates the files" {
  var screen = start_linked()
  screen.press("{rename_to} Rest \r")
  expect screen.shows("2 links in 1 note") and screen.shows("[[Sleep]] → [[Rest|Sleep]]")
  expect screen.shows("It helps naps and Sleep.")
  expect io.list_names("notes") == ["Diet.md", "Sleep.md"] and not file("Diet.md").contains("Rest")

  screen.press("\r")
  expect io.list_names("notes") == ["Diet.md", "Rest.md"] and screen.place() == ("Rest.md", 0)
  expect file("Diet.md") == "Eat early. It helps [[Rest#Naps|naps]] and [[Rest|Sleep]]."
  expect screen.shows("2 links, 0 mentions") and screen.shows("Renamed to Rest.md")
}

test "a rename previews and repairs a Markdown link, which the lower pane doesn't list" {
  log = "See [the note](Sleep.md) and [[Sleep]]."
  var screen = start([("Sleep.md", "## Naps"), ("Log.md", log)])
  expect screen.shows("1 link, 0 mentions")
  screen.press("{rename_to}Rest\r")
  expect screen.shows("2 links in 1 note")
  expect screen.shows("[the note](Sleep.md) → [the note](Rest.md)")
  expect io.list_names("notes") == ["Log.md", "Sleep.md"] and file("Log.md") == log

  screen.press("\r")
  expect file("Log.md") == "See [the note](Rest.md) and [[Rest|Sleep]]."
}

test "the preview wraps a change that's too long for its row" {
  var screen = start([
    ("Sleep.md", ""),
    ("Log.md", "[what I wrote about sleep in the first winter](Sleep.md#naps)"),
  ])

  screen.press("{rename_to}Rest\r")
  expect screen.shows("](Sleep.md#naps) →") and screen.shows("](Rest.md#naps)")
}

test "a Markdown link is repaired only if it names the file from its own note's folder" {
  others = "[b](Sleep.md) [c](https://x.example/Sleep.md) `[d](../Sleep.md)`"
  var screen =
    start([("Sleep.md", "## Naps"), ("2021/May.md", "[a](../Sleep.md#naps \"Why\") {others}")])

  screen.press("{rename_to}Rest (2019)\r")
  expect screen.shows("1 link in 1 note")
  screen.press("\r")
  expect file("2021/May.md") == "[a](../Rest%20%282019%29.md#naps \"Why\") {others}"
}

test "a change of case alone repairs Markdown links, and no others" {
  var screen = start([
    ("Sleep debt.txt", "## Naps"),
    ("Log.md", "[a](./Sleep%20debt.txt) [b](<Sleep debt.txt>) [[Sleep debt]]"),
  ])

  screen.press("{rename_to}Sleep Debt\r\r")
  expect file("Log.md") == "[a](./Sleep%20Debt.txt) [b](<Sleep%20Debt.txt>) [[Sleep debt]]"
}

test "a rename is refused if a Markdown link already names the new file" {
  var screen = start([("Sleep.md", "## Naps"), ("Log.md", "[soon](Rest.md)")])
  before = copy Fs.files
  screen.press("{rename_to}Rest\r\r")
  expect screen.shows("Refused: Log.md links to a missing page") and Fs.files == before
}

test "a link in a table's row is followed, and is renamed without adding a column" {
  log = "| [[Sleep\\|zzz]] | [[Sleep#Naps]] |\nSee [[Sleep]]."
  var screen = start([("Log.md", log), ("Sleep.md", "## Naps")])
  screen.press("{next_link}\r")
  expect screen.place() == ("Sleep.md", 0) and io.list_names("notes") == ["Log.md", "Sleep.md"]
  expect screen.shows("3 links")

  screen.press("{rename_to}Rest\r\r")
  expect file("Log.md") == "| [[Rest\\|zzz]] | [[Rest#Naps\\|Sleep#Naps]] |\nSee [[Rest|Sleep]]."
  screen.press("{rename_to}Sleep\r\r")
  expect file("Log.md") == log
}

test "a rename repairs the links that are between two pieces of code" {
  log = """
    - ```sh
      ls
      ```

    See [[Sleep]] and [it](Sleep.md).

    ````
    Open a block with
    ```
    ````

    I ran `make
    all` for [[Sleep]], then `ls`.

    ```sh
    pwd [[Sleep]]
    ```
    """

  var screen = start([("Sleep.md", ""), ("Log.md", log)])
  expect screen.shows("2 links, 0 mentions")
  screen.press("{rename_to}Rest\r\r")
  expect file("Log.md")
    == log
      .replace("See [[Sleep]] and [it](Sleep.md).", "See [[Rest|Sleep]] and [it](Rest.md).")
      .replace("for [[Sleep]], then", "for [[Rest|Sleep]], then")
}

test "a rename repairs the links beside stray backticks, and below a block that's never closed" {
  log = "- it`s late\n- see [[Sleep]]\n- it`s early\n\n```\nnever closed, [[Sleep]]"
  var screen = start([("Sleep.md", ""), ("Log.md", log)])
  screen.press("{rename_to}Rest\r\r")
  expect file("Log.md") == log.replace("[[Sleep]]", "[[Rest|Sleep]]")
}

test "a new title can't end in a backslash" {
  var screen = start_linked()
  before = copy Fs.files
  screen.press("{rename_to}Rest\\\r\r")
  expect screen.shows("Refused: A title can't end in a backslash.") and Fs.files == before
}

test "a title that's too long for a file's name is refused before the preview" {
  var screen = start_linked()
  before = copy Fs.files
  screen.press("{rename_to}{"x".repeat(each(253, 300))}\r")
  expect screen.shows("too long") and not screen.shows("will be updated") and Fs.files == before

  screen.press("{cut_to_start}{"x".repeat(252)}\r\r")
  expect io.list_names("notes") == ["Diet.md", "{"x".repeat(252)}.md"]
}

test "the preview on the screen shows each link that then changes, and no others" (
  sketches: [Sketch; 3],
) {
  before = Model.of(sketches)
  files = before.notes.map(note => (note.path(), note.text()))
  var screen = start(files.map(((path, text)) => (path[..], text[..])))
  screen.session.resize((200, 100))  // It's wide enough that no row wraps.
  screen.press("{rename_to}Fresh\r")
  if not before.allows_rename(0, "Fresh") {
    expect screen.shows("Refused")
    return
  }

  var after = copy before
  after.rename(0, "Fresh")
  rows = screen.frame.text().split_text("│").filter(cell => cell.contains(" → "))
  expect rows.map(row => "{row.trim()}") == after.changes_since(before)

  screen.press("\r")
  for path, text in after.files() { expect file(path) == text }
}

test "a rename that's canceled or refused changes nothing" {
  var screen = start_linked()
  before = copy Fs.files
  screen.press("{rename_to}Rest\r{escape}")
  screen.press("{rename_to}diet\r\r")
  expect screen.shows("Refused: Diet.md has that title.") and Fs.files == before
}

test "a preview that's out of date is shown again" {
  var screen = start_linked()
  screen.press("{rename_to}Rest\r")
  io.save("notes/Walks.md", "Then [[Sleep]].")
  screen.press("\r")
  expect screen.shows("3 links in 2 notes") and io.exists("notes/Sleep.md")
  screen.press("\r")
  expect file("Walks.md") == "Then [[Rest|Sleep]]."
}

test "a title that's taken during the preview is refused" {
  var screen = start_linked()
  screen.press("{rename_to}Rest\r")
  io.save("notes/rest.txt", "")
  screen.press("\r")
  expect screen.shows("rest.txt has that title") and io.exists("notes/Sleep.md")
}

test "a rename repairs unsaved links, which undo can't bring back, and keeps the way back" {
  var screen = start_linked()
  screen.press("{open}Diet\r{next_link}\r[[Sleep]]{rename_to}Rest\r\r{undo}")
  expect screen.text() == "[[Rest|Sleep]]# Naps" and file("Rest.md") == screen.text()
  screen.press("{back}{back}")
  expect screen.place() == ("Rest.md", 0)
}

test "while a rename is held up, an old link can't start a page, and later the rename is finished" {
  var screen = start([("Sleep.md", ""), ("Diet.md", "[[Sleep]]{" ".repeat(9000)}")])
  Fs.free_bytes = 5000
  screen.press("{rename_to}Rest\r\r")
  expect screen.shows("isn't finished")
  screen.press("{open}Diet\r{next_link}\r")
  expect screen.place() == ("Diet.md", 2) and not io.exists("notes/Sleep.md")

  Fs.free_bytes = 1 << 20
  if each(true, false) { screen.wait(2s) } else { screen = start([]) }
  expect file("Diet.md").trim() == "[[Rest|Sleep]]" and not screen.shows("isn't finished")
  expect io.list_names("notes") == ["Diet.md", "Rest.md"]
}

const naps = "## Naps\nShort."
const naps_log = "[[Sleep]] [[sleep#Naps]]"

// Starts on the page at this path, beside a note that links to it.
fn start_filing(path: Str) -> Screen { start([(path, naps), ("Log.md", naps_log)]) }

// Returns the path of every file, folder and link on the disk.
fn everything() -> List<Text> { io.walk(".", _ => true).map(entry => copy entry.name) }

test "a page is filed in a new folder, which is only made once the preview is accepted" {
  var screen = start_filing("Sleep.md")
  screen.press(rename_to)
  expect screen.shows("A folder can be given")
  screen.press("Archive/\r")
  expect screen.shows("Sleep.md → Archive/Sleep.md") and screen.shows("A folder will be made")
  screen.press(escape)
  expect io.list_names("notes") == ["Log.md", "Sleep.md"]

  screen.press("{rename_to}Archive/\r\r")
  expect io.list_names("notes") == ["Archive", "Log.md"] and file("Archive/Sleep.md") == naps
  expect file("Log.md") == naps_log and screen.shows("2 links, 0 mentions")
  screen.press("{down}Very ")
  screen.wait(1s)
  expect file("Archive/Sleep.md") == "## Naps\nVery Short." and not io.exists("notes/Sleep.md")
}

test "a page is filed under a new title, and keeps its extension" {
  var screen = start_filing("Sleep.txt")
  screen.press("{rename_to}Archive / 2021 / Rest\r\r")
  expect file("Archive/2021/Rest.txt") == naps and io.list_names("notes") == ["Archive", "Log.md"]
  expect file("Log.md") == "[[Rest|Sleep]] [[Rest#Naps|sleep#Naps]]"
}

test "a name with no slash keeps the folder, and a slash alone leaves that empty" {
  var screen = start_filing("2021/Sleep.md")
  screen.press("{rename_to}Rest\r\r")
  expect io.list_names("notes/2021") == ["Rest.md"]
  screen.press("{rename_to}/\r\r")
  expect file("Rest.md") == naps and io.list_names("notes/2021").is_empty()
}

test "a folder is counted from the top, and one that's there isn't made" {
  Fs.write_file("notes/Archive/Diet.md", "")
  var screen = start_filing("2021/Sleep.md")
  screen.press("{rename_to}Archive/Sleep\r")
  expect screen.shows("2021/Sleep.md → Archive/Sleep.md") and not screen.shows("will be made")
  screen.press("\r")
  expect file("Archive/Sleep.md") == naps and io.list_names("notes/2021").is_empty()
}

test "a filing that's refused says why, changes no file and makes no folder" {
  io.make_folders("outside")
  file_details.make_symlink("../outside", "notes/Linked")
  var screen = start_filing("Sleep.md")
  (files, paths) = (copy Fs.files, everything())
  (name, message) = each(
    ("../Sleep", "A folder's name can't begin with a dot."),
    (".old/Sleep", "A folder's name can't begin with a dot."),
    ("a/ .old/", "A folder's name can't begin with a dot."),
    ("a//Sleep", "A folder's name can't be blank."),
    ("Log.md/Sleep", "Log.md is a file or a symbolic link"),
    ("Sleep.md/a/", "Sleep.md is a file or a symbolic link"),
    ("Linked/Sleep", "Linked is a file or a symbolic link"),
    ("/Sleep", "That's its title already."),
    ("/", "That's its title already."),
    ("Archive/log", "Log.md has that title."),
    ("Archive/a#b", "A title can't have any of [ ] | #"),
    ("Archive/..", "A title can't begin with a dot."),
  )

  screen.press("{rename_to}{name}\r\r")
  expect screen.shows("Refused: {message}") and Fs.files == files and everything() == paths
}

test "a filing previews and repairs the Markdown links to the page and from it" {
  var screen = start([("Sleep.md", "[a](Log.md) ![](a.png)"), ("Log.md", "[b](Sleep.md#naps)")])
  screen.press("{rename_to}My old/\r")
  expect screen.shows("3 links in 2 notes") and screen.shows("[](a.png) → [](../a.png)")
  screen.press("\r{undo}")
  expect screen.text() == "[a](../Log.md) ![](../a.png)"
    and file("My old/Sleep.md") == screen.text()
  expect file("Log.md") == "[b](My%20old/Sleep.md#naps)"
}

test "a filing leaves the page's code alone" {
  code = """
    ````markdown
    ```js
    ops[k](a, b)
    ```
    ````

    - ```js
      ops[k](a, b)
      ```

    > ```js
    > ops[k](a, b)
    > ```

    ~~~
    ops[k](a, b)
    ~~~
    """

  var screen = start([("Sleep.md", "{code}\n\n![](plot.png)")])
  screen.press("{rename_to}Archive/\r\r")
  expect file("Archive/Sleep.md") == "{code}\n\n![](../plot.png)"
}

test "the preview is shown again if the folder would have to be made after all" {
  io.make_folders("notes/Archive")
  var screen = start_filing("Sleep.md")
  screen.press("{rename_to}Archive/\r")
  io.remove("notes/Archive")
  screen.press("\r")
  expect screen.shows("A folder will be made") and not io.exists("notes/Archive")
  screen.press("\r")
  expect file("Archive/Sleep.md") == naps
}

test "while a filing is held up, its page can be edited, and later its links are repaired once" {
  padding = " ".repeat(9000)
  var screen = start([("Sleep.md", "[a](Log.md)"), ("Log.md", "[b](Sleep.md){padding}")])
  Fs.free_bytes = 5000
  screen.press("{rename_to}Archive/\r\r")
  expect screen.shows("isn't finished")
  screen.press("{end} [c](Log.md)")
  screen.wait(4s)

  Fs.free_bytes = 1 << 20
  if each(true, false) { screen.wait(2s) } else { screen = start([]) }
  expect file("Log.md").trim() == "[b](Archive/Sleep.md)" and not screen.shows("isn't finished")
  expect file("Archive/Sleep.md") == "[a](../Log.md) [c](Log.md)"
}

test "a slash is part of a heading's name, and Ctrl-T offers no folder" {
  var screen = start_filing("Sleep.md")
  screen.press(heading_to)
  expect not screen.shows("folder")
  screen.press("Day / night\r\r")
  expect file("Sleep.md") == "## Day / night\nShort."
}

test "Ctrl-T previews a heading's rename, and then updates the links that reach it" {
  log = "[[Sleep#Naps]] [[sleep#naps|a doze]] [[Sleep]] [[Diet#Naps]]"
  var screen = start([("Sleep.md", sleep), ("Diet.md", "## Naps"), ("Log.md", log)])
  before = copy Fs.files
  expect screen.shows("ctrl+t heading")
  screen.press("{down}{down}{heading_to}Dozes\r")
  expect screen.shows("## Naps → ## Dozes") and screen.shows("3 links in 2 notes")
  expect screen.shows("[[#Naps]] → [[#Dozes|#Naps]]") and screen.shows("See #Naps.")
  expect Fs.files == before

  screen.press("\r")
  after = "# Sleep\n## Dozes\nShort. See [[#Dozes|#Naps]].\n### Slow waves ###\nDeep.\n"
  expect screen.shows("Renamed to Dozes, and updated 3 links.")
    and screen.shows("3 links, 0 mentions")
  expect screen.place() == ("Sleep.md", "# Sleep\n## Dozes\n".size)
  screen.press(undo)
  screen.wait(2s)
  expect file("Sleep.md") == after and screen.text() == after and file("Diet.md") == "## Naps"
  expect file("Log.md")
    == "[[Sleep#Dozes|Sleep#Naps]] [[sleep#Dozes|a doze]] [[Sleep]] [[Diet#Naps]]"
}

test "a heading keeps its marks, and renaming it back restores a table's row" {
  log = "| [[Sleep#Slow waves]] |"
  var screen = start([("Sleep.md", sleep), ("Log.md", log)])
  screen.press("{down.repeat(3)}{heading_to}Stage #3\r\r")
  expect file("Sleep.md") == sleep.replace("### Slow waves ###", "### Stage #3 ###")
  expect file("Log.md") == "| [[Sleep#Stage #3\\|Sleep#Slow waves]] |"
  screen.press("{heading_to}Slow waves\r\r")
  expect file("Sleep.md") == sleep and file("Log.md") == log
}

test "a heading's rename previews and repairs the fragments that reach it" {
  may = "[a](../Sleep.md#slow-waves \"Why\") [b](../Sleep.md#Slow%20waves) [c](Sleep.md#slow-waves)"
  var screen = start([("Sleep.md", "{sleep}[d](#slow-waves)"), ("2021/May.md", may)])
  screen.press("{down.repeat(4)}{heading_to}Deep sleep (N3)\r")
  expect screen.shows("3 links in 2 notes")
    and screen.shows("[d](#slow-waves) → [d](#deep-sleep-n3)")
  screen.press("\r")
  expect file("Sleep.md") == "{sleep.replace("Slow waves", "Deep sleep (N3)")}[d](#deep-sleep-n3)"
  expect file("2021/May.md")
    == "[a](../Sleep.md#deep-sleep-n3 \"Why\") [b](../Sleep.md#deep-sleep-n3) [c](Sleep.md#slow-waves)"
}

fn start_lab() -> Screen {
  start([("Lab.md", "Intro.\n## Notes\n## Notes"), ("Log.md", "[[Lab#Notes]]")])
}

test "Ctrl-T says if there's no heading, and only the first of a repeated one takes the links" {
  var screen = start_lab()
  screen.press(rename_heading)
  expect screen.shows("There's no heading") and screen.state.dialog is none

  (rows, page, log) = each(
    (2, "Intro.\n## Notes\n## Ideas", "[[Lab#Notes]]"),
    (1, "Intro.\n## Ideas\n## Notes", "[[Lab#Ideas|Lab#Notes]]"),
  )

  screen.press("{down.repeat(rows)}{heading_to}Ideas\r\r")
  expect file("Lab.md") == page and file("Log.md") == log
}

test "a heading's rename that's refused or canceled changes nothing, and one of case changes no link" {
  log = "[[Sleep#Dozes]] [[Sleep#Naps]]\n## On [[Sleep]]"
  var screen = start([("Sleep.md", sleep), ("Log.md", log)])
  before = copy Fs.files
  (keys, message) = each(
    ("{heading_to}Dozes\r\r", "Refused: A link in Log.md would"),
    ("{heading_to}slow  WAVES\r\r", "Refused: Another heading"),
    ("{heading_to}a|b\r\r", "Refused: A heading can't have"),
    ("{heading_to} \r\r", "Refused: A heading can't be blank"),
    ("{rename_heading} \r\r", "Refused: That's its name already"),
    ("{open}Log\r{down}{heading_to}On rest\r\r", "Refused: A heading that holds a link"),
    ("{heading_to}Rests\r", "## Naps → ## Rests"),
  )

  screen.press("{down}{keys}")
  expect screen.shows(message)
  screen.press(escape)
  expect Fs.files == before

  screen.press("{open}Sleep\r{down}{heading_to}NAPS\r\r")
  expect file("Sleep.md") == sleep.replace("## Naps", "## NAPS") and file("Log.md") == log
}

test "a heading can't take the anchor of one that a fragment reaches" {
  var screen = start([("Sleep.md", sleep), ("Log.md", "[a](Sleep.md#slow-waves)")])
  screen.press("{down}{heading_to}Slow waves?\r\r")
  expect screen.shows("Refused: A link in Log.md would") and file("Sleep.md") == sleep
  io.remove("notes/Log.md")
  screen.press("\r\r")
  expect file("Sleep.md").contains("## Slow waves?\nShort. See [[#Slow waves?|#Naps]].")
}

test "unsaved text is saved before a heading's rename, and the cursor stays by it" {
  var screen = start([("Sleep.md", "[[#Naps]]\n## Naps\n")])
  screen.press("{down}{down}Or [[#Naps]] {rename_heading} again\r")
  expect file("Sleep.md") == "[[#Naps]]\n## Naps\nOr [[#Naps]] "
  screen.press("\r{undo}!")
  expect screen.text() == "[[#Naps again|#Naps]]\n## Naps again\nOr [[#Naps again|#Naps]] !"
}

test "wherever the cursor is in a section, it's still there after the rename" {
  text = "\u{feff}# Été\r\n[[#Été]] [a](#été)\r\n# Next"
  var screen = start([("Sleep.md", text)])
  name = each("A", "A much longer name")
  screen.press("{right.repeat(each(0..24))}{heading_to}{name}\r\r")
  page = screen.state.app.draft.page
  expect page.outline.heading_names() == [name, "Next"]
  expect page.outline.section_at(screen.place().1) == 0
}

test "if the page changes during a heading's preview, it's shown again for the same heading" {
  var screen = start_lab()
  screen.press("{down}{down}{heading_to}Ideas\r")
  intro = "# Aims\nA longer introduction than before.\n"
  io.save("notes/Lab.md", "{intro}## Notes\n## Notes")
  if each(false, true) { screen.wait(2s) }
  screen.press("\r")
  expect screen.shows("The notes have changed") and not file("Lab.md").contains("Ideas")
  screen.press("\r")
  expect file("Lab.md") == "{intro}## Notes\n## Ideas" and file("Log.md") == "[[Lab#Notes]]"
  expect screen.place() == ("Lab.md", "{intro}## Notes\n".size)
}

test "a heading's preview is shown again if another note gains a link to it" {
  var screen = start_lab()
  screen.press("{down}{heading_to}Ideas\r")
  io.save("notes/Walks.md", "[a](Lab.md#notes)")
  screen.press("\r")
  expect screen.shows("2 links in 2 notes") and file("Log.md") == "[[Lab#Notes]]"
  screen.press("\r")
  expect file("Walks.md") == "[a](Lab.md#ideas)"
}

test "a heading isn't renamed if one of its name has been added or removed since it was chosen" {
  var screen = start_lab()
  screen.press("{down}{heading_to}Ideas\r")
  io.save("notes/Lab.md", "## Notes\n".repeat(each(0, 1, 3)))
  before = copy Fs.files
  screen.press("\r\r")
  expect screen.shows("Refused: Another program has changed") and Fs.files == before
}

test "a heading in a protected page isn't renamed" {
  var screen = start_lab()
  file_details.chmod("notes/Lab.md", 0o444)
  before = copy Fs.files
  screen.press("{down}{heading_to}Ideas\r\r")
  expect screen.shows("Lab.md: access is denied") and Fs.files == before
}

test "while a heading's rename is held up, its page can be edited, and later the rename is finished" {
  var screen =
    start([("Lab.md", "## Notes\n## Notes"), ("Log.md", "[[Lab#Notes]]{" ".repeat(9000)}")])
  Fs.free_bytes = 5000
  screen.press("{heading_to}Ideas\r\r")
  expect screen.shows("Renaming Lab.md#Notes isn't finished")
  screen.press("{down}{end}\rMore.")
  screen.wait(2s)

  Fs.free_bytes = 1 << 20
  if each(true, false) { screen.wait(2s) } else { screen = start([]) }
  expect file("Log.md").trim() == "[[Lab#Ideas|Lab#Notes]]" and not screen.shows("isn't finished")
  expect file("Lab.md") == "## Ideas\n## Notes\nMore."
}

test "a line that's cut in one page can be put in another" {
  var screen = start([("Sleep.md", "Eat early."), ("Diet.md", "")])
  screen.press("{cut_line}{open}Diet\r{put_back}")
  expect file("Sleep.md") == "" and screen.text() == "Eat early."
}

test "a line that's cut with its line break is put back whole, though a word is deleted first" {
  var screen = start([("Log.md", "First idea.\nSecond idea.\n"), ("Sleep.md", "word\n")])
  deletion = each("{alt_d}", "{end}{alt_backspace}", "{end}{ctrl_backspace}")
  screen.press("{cut_line}{cut_line}{open}Sleep\r{deletion}{put_back}")
  screen.wait(1s)
  expect file("Log.md") == "Second idea.\n" and file("Sleep.md") == "First idea.\n\n"
}

test "words that are cut one after another are put back in order" {
  var screen = start([("Log.md", "one two three")])
  screen.press("{end}{cut_word}{cut_word}")
  expect screen.text() == "one "
  screen.press(put_back)
  expect screen.text() == "one two three"
}

type Detour = open_page | open_read_only | go_back | rename | change_elsewhere | change_in_both

test "whatever happens after a cut, the text can still be put back" (detours: [Detour; 3]) {
  Fs.write_file("notes/Old.txt", [0xe9])
  var screen = start([("Sleep.md", "Eat early"), ("Diet.md", "")])
  screen.press(each(cut_line, "{end}{cut_to_start}"))
  for number, detour in detours {
    match detour {
      :open_page => screen.press("{open}Diet\r")
      :open_read_only => screen.press("{open}Old\rx")
      :go_back => screen.press(back)
      :rename => screen.press("{rename_to}Title {number}\r\r")
      :change_elsewhere | :change_in_both => {
        if detour is :change_in_both { screen.press("x") }
        Fs.write_file("notes/{screen.place().0}", "Changed".repeat(number + 1))
        screen.wait(2s)
      }
    }
  }

  screen.press("{open}Fresh\r{put_back}")
  expect screen.text() == "Eat early"
}

// Keys that aren't cuts in the page, though some remove text and some never reach the editor.
const other_keys: List<Text> = [
  alt_d,
  alt_backspace,
  ctrl_backspace,
  ctrl_delete,
  backspace,
  "é",
  right,
  down,
  undo,
  put_back,
  escape,
  save,
  f5,
  "\t{cut_line}\t",
  "{open}x{cut_to_start}Diet\r",
  "{open}Old\r{cut_line}{back}",
]

type Stroke = to_end | to_start | word | pause | other(u8)

test "Ctrl-Y puts back just what the last run of cuts took out of the page" (strokes: [Stroke; 8]) {
  Fs.write_file("notes/Old.txt", [0xe9])
  text = "one two\nthree café, five\n\nsix\r\nseven"
  var screen = start([("Sleep.md", text), ("Diet.md", text)])
  screen.press("{down}{right.repeat(6)}")

  var before_run = screen.text(), expected = ""
  for stroke in strokes {
    match stroke {
      :to_end => screen.press(cut_line)
      :to_start => screen.press(cut_to_start)
      :word => screen.press(cut_word)
      :pause => screen.wait(2s)
      :other(choice) => {
        screen.press(other_keys[choice % other_keys.size])
        before_run = screen.text()
      }
    }

    // The cursor is at the gap that the run has left.
    (gap, size) = (screen.place().1, before_run.size - screen.text().size)
    if size > 0 { expected = before_run[gap..gap + size] }
  }

  screen.press("{open}Fresh\r{put_back}")
  expect screen.text() == expected.replace("\r\n", "\n")
}

test "the panes stay put when the help gets longer" {
  var screen = start_linked()
  border = screen.frame.text().lines().find_where(line => line.contains("Points here"))
  screen.press("{open}Diet\r{next_link}")
  expect screen.frame.text().lines().find_where(line => line.contains("Points here")) == border
  expect screen.shows("follow") and screen.shows("quit")
}

const any_key: List<Text> = [
  "[[",
  "]]",
  "#",
  "|",
  "`",
  "/",
  "s",
  "l",
  " ",
  "é",
  "\u{301}",
  "語",
  "\r",
  "\t",
  escape,
  backspace,
  delete,
  up,
  down,
  right,
  left,
  home,
  end,
  page_up,
  page_down,
  cut_line,
  put_back,
  undo,
  redo,
  next_link,
  back,
  open,
  rename_page,
  rename_heading,
  paste("a\r\n[[Diet]]"),
]

type Presses = List<u8> where it.size <= 60

test "no keys crash it on a screen of any size, and what's shown gets saved" (
  presses: Presses,
  columns: u8,
  rows: u8,
) {
  var screen = start([
    ("Sleep.md", "\u{feff}# Naps\r\n[[Diet|é]]\u{301} `x`"),
    ("Diet.md", "sleep [[Sleep#Naps]]"),
  ])
  screen.session.resize((columns % 100, rows % 30))
  for press in presses { screen.press(any_key[press % any_key.size]) }
  screen.wait(1s)
  expect file(screen.place().0) == screen.text()
}

test "whatever is pressed, a byte-order mark stays first and changes nothing else" (
  presses: Presses,
) {
  mark = "\u{feff}"
  endings = ["", mark].map(prefix => {
    io.remove_tree("notes")
    var screen = start([("Sleep.md", "{prefix}# Naps\r\n[[#Naps]]")])
    for press in presses { screen.press(any_key[press % any_key.size]) }
    screen.text()
  })

  expect endings[1].trim_prefix(mark) == endings[0]
}
