// The links and mentions that point at the open page.
import io
import ../samples { disk_with }
import ./screen { Screen, file, sleep, start }
import /test/keys { down, end, escape, next_link, undo }

with Fs, Disk, FileInfo, FileControl = disk_with([])

test "the lower pane shows the sentences that link here, and Enter goes to one" {
  var screen = start([
    ("Sleep.md", "See [[Sleep]]."),
    ("Diet.md", "Eat early. It helps [[sleep#Naps|naps]]. Or not."),
    ("Walks.md", "[[Diet]] or [[Sleep]]?"),
  ])

  expect screen.shows("2 links")
    and screen.shows("It helps naps.")
    and screen.shows("Diet or Sleep?")
  expect not screen.shows("Eat early") and not screen.shows("Or not")
  screen.press("\t{down}\r")
  expect screen.place() == ("Walks.md", 12) and screen.session.focused_name() == "editor"
}

test "the lower pane keeps up with edits here and elsewhere" {
  var screen = start([("Diet.md", ""), ("Sleep.md", "")])
  screen.press("Get [[sl\r now{next_link}\r")
  expect screen.place() == ("Sleep.md", 0) and screen.shows("Get Sleep now")

  io.save("notes/Walks.md", "Then [[Sleep]].")
  io.remove("notes/Diet.md")
  screen.wait(2s)
  expect screen.shows("Then Sleep.") and not screen.shows("Get Sleep now")
}

// Returns the rows of the lower pane, with each run of spaces as one.
fn Screen.lower_rows(self) -> List<Text> {
  lines = @frame.text().lines().map(line => copy line)
  top = lines.find_where(line => line.contains("Points here")) else panic("it has a lower pane")
  lines[top + 1..].map(line => line.replace("│", "").words().list().join(" "))
}

test "the lower pane shows the links that typing in a heading breaks, even if it can't be saved" {
  log = "[[Sleep#Naps|a doze]]"
  var screen = start([("Sleep.md", sleep), ("Diet.md", "[[Sleep]]"), ("Log.md", log)])
  if each(false, true) { Fs.free_bytes = 0 }
  screen.press("{down}{end}x")
  screen.wait(2s)
  expect screen.shows("2 links (1 broken), 0 mentions") and file("Log.md") == log
  expect screen.lower_rows()[..2] == ["broken Log (no #Naps) a doze", "link Diet Sleep"]

  screen.press(undo)
  screen.wait(2s)
  expect screen.shows("2 links, 0 mentions")
  expect screen.lower_rows()[..2] == ["link Diet Sleep", "link Log a doze"]
}

test "broken links show while the typing goes on, and Enter goes to one" {
  var screen = start([("Sleep.md", sleep), ("Log.md", "To sleep: [[Sleep#Naps]] [a](Sleep.md#b)")])
  screen.press("{down}{end}")
  for _ in 0..8 {
    screen.press("x")
    screen.wait(250ms)
  }

  expect screen.shows("1 link (1 broken), 1 mention")
  screen.press("\t\r")
  expect screen.place() == ("Log.md", 10)
}

test "L turns a mention into a link, and moves on to the next" {
  var screen = start([("Sleep.md", ""), ("Diet.md", "Eat, then sleep. SLEEP well. Sleep!")])
  expect screen.shows("0 links, 3 mentions") and screen.shows("Eat, then sleep.")
  screen.press("\t{down}ll")
  expect file("Diet.md") == "Eat, then sleep. [[SLEEP]] well. [[Sleep]]!"
  expect screen.shows("2 links, 1 mention")
}

test "a file's name isn't a mention" {
  var screen =
    start([("Sleep.md", ""), ("Log.md", "Poor sleep. See data/sleep.csv and sleep.2021.txt.")])
  expect screen.shows("0 links, 1 mention")
  screen.press("\tl")
  expect file("Log.md") == "Poor [[sleep]]. See data/sleep.csv and sleep.2021.txt."
}

test "a mention isn't linked in a file that has changed since it was listed" {
  var screen = start([("Sleep.md", ""), ("Diet.md", "Eat, then sleep.")])
  io.save("notes/Diet.md", "Eat less, then sleep.")
  screen.press("\tl")
  expect file("Diet.md") == "Eat less, then sleep." and screen.shows("has just changed")
}

test "a mention isn't linked if another page has just taken its title, or a longer one" {
  var screen = start([("Sleep.md", ""), ("Diet.md", "Eat, then sleep well.")])
  io.save("notes/{each("SLEEP.txt", "Sleep well.md")}", "")
  screen.press("\tl")
  expect file("Diet.md") == "Eat, then sleep well." and screen.shows("look again")
}

test "a mention isn't linked if joining its lines would turn a link into code" {
  text = "| It`s deep\nsleep, and [[Diet]] isn`t."
  var screen = start([("Deep sleep.md", ""), ("Diet.md", text)])
  screen.press("\tl")
  expect file("Diet.md") == text and screen.shows("can't be linked")
}

test "a mention in a file that isn't UTF-8 is listed but isn't linked, and Escape leaves the pane" {
  contents = concat(["Poor sleep ", [0xe9]])
  Fs.write_file("notes/Old.txt", contents)
  var screen = start([("Sleep.md", "")])
  expect screen.shows("0 links, 1 mention")
  screen.press("\tl")
  expect screen.shows("Old.txt isn't UTF-8, so it can't be changed.")

  screen.press(escape)
  screen.press("x")
  screen.wait(1s)
  expect file("Sleep.md") == "x" and io.read("notes/Old.txt") == contents
}
