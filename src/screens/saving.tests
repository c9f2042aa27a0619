// Saving, and what other programs do to the files meanwhile.
import file_details
import io
import ../samples { disk_with }
import ./screen { file, start }
import /test/keys { end, redo, save, undo }

with Fs, Disk, FileInfo, FileControl = disk_with([])

test "what's typed is saved within a second" {
  var screen = start([("Sleep.md", "Rest")])
  screen.press("{end}ing")
  expect screen.shows("Sleep *")
  screen.wait(1s)
  expect file("Sleep.md") == "Resting" and not screen.shows("Sleep *")
}

test "Ctrl-S saves at once, whether after typing, an undo or a redo" {
  var screen = start([("Sleep.md", "Rest")])
  screen.press("{end}ing{save}")
  expect file("Sleep.md") == "Resting"
  screen.press("{undo}{save}")
  expect file("Sleep.md") == "Rest"
  screen.press("{redo}{save}")
  expect file("Sleep.md") == "Resting"
}

test "a change from another editor shows up" {
  var screen = start([("Sleep.md", "Rest")])
  io.save("notes/Sleep.md", "Doze off")
  screen.wait(2s)
  expect screen.shows("Doze off")
}

test "if both editors change a page, both versions are kept" {
  var screen = start([("Sleep.md", "Rest"), ("Sleep (copy 1).md", "Older")])
  screen.press("{end}ing")
  io.save("notes/Sleep.md", "Doze")
  screen.wait(1s)
  expect file("Sleep.md") == "Doze" and file("Sleep (copy 2).md") == "Resting"
  expect file("Sleep (copy 1).md") == "Older" and screen.shows("changed by another program")
}

test "if the copy's name is taken while the typing goes on, the text goes to the next one" {
  var screen = start([("Sleep.md", "base")])
  screen.press("ab")
  io.save("notes/Sleep.md", "theirs")
  io.save("notes/Sleep (copy 1).md", "their copy")
  screen.press("cd")
  screen.wait(1s)
  expect screen.place() == ("Sleep (copy 2).md", 4) and file("Sleep (copy 2).md") == "abcdbase"
  expect file("Sleep.md") == "theirs" and file("Sleep (copy 1).md") == "their copy"
}

test "edits to a protected file go to a copy" {
  var screen = start([("Sleep.md", "Rest")])
  file_details.chmod("notes/Sleep.md", 0o444)
  screen.press("{end}ing")
  screen.wait(1s)
  expect file("Sleep.md") == "Rest" and file("Sleep (copy 1).md") == "Resting"
}

test "a save that fails is tried again" {
  var screen = start([("Sleep.md", "Rest")])
  Fs.free_bytes = 0
  screen.press("{end}ing")
  screen.wait(2s)
  expect screen.shows("Not saved") and screen.shows("Resting")
  Fs.free_bytes = 1 << 20
  screen.wait(1s)
  expect file("Sleep.md") == "Resting" and not screen.shows("Not saved")
}
