// Going to another page, by a link or by its title.
import io
import ../samples { disk_with }
import ./screen { file, start }
import /test/keys { back, down, end, escape, next_link, open, right }

with Fs, Disk, FileInfo, FileControl = disk_with([])

test "Enter follows a link to its heading, and Ctrl-B comes back" {
  var screen = start([("Diet.md", "[[Diet]] [[sleep#Naps|doze]]"), ("Sleep.md", "Rest.\n# Naps")])
  screen.press("x{next_link}{next_link}\r")
  expect screen.place() == ("Sleep.md", 6) and file("Diet.md").starts_with("x")
  screen.press(back)
  expect screen.place() == ("Diet.md", 12)
}

test "Enter beside a link starts a new line" {
  var screen = start([("Diet.md", "[[Sleep]]")])
  screen.press("\r{end}\r")
  expect screen.text() == "\n[[Sleep]]\n"
}

test "following a link to a missing page starts it" {
  var screen = start([("Diet.md", "[[Fasting]] [[Salt#Sources]]")])
  screen.press("{next_link}\r")
  expect screen.place() == ("Fasting.md", 0) and file("Fasting.md") == ""
  screen.press("{back}{next_link}\r")
  expect file("Salt.md") == "## Sources\n" and screen.shows("Started Salt.md")
}

test "a link that can't be followed says why" {
  var screen = start([("Diet.md", "[[../Out]] [[Sleep#Naps]]"), ("Sleep.md", "")])
  screen.press("{next_link}\r")
  expect screen.shows("can't begin with a dot") and io.list_names("notes").size == 2
  screen.press("{next_link}\r")
  expect screen.place() == ("Sleep.md", 0) and screen.shows("no heading called Naps")
}

test "a page that can't be saved isn't left" {
  var screen = start([("Diet.md", "[[Sleep]]"), ("Sleep.md", "")])
  Fs.free_bytes = 0
  screen.press("Eat {next_link}\r")
  expect screen.shows("Eat [[Sleep]]") and screen.shows("Not saved")
}

test "Ctrl-O opens a page by part of its title" {
  var screen = start([("Diet.md", ""), ("Sleep.md", ""), ("2021/Sleep.txt", ""), ("Walks.md", "")])
  screen.press("{open}slp")
  expect screen.shows("Sleep  2021/") and not screen.shows("Walks")
  screen.press("{down}\rx")
  expect screen.place() == ("Sleep.md", 1)
}

test "Ctrl-O starts a page that isn't there" {
  var screen = start([("Diet.md", "")])
  screen.press("{open}Naps{escape}")
  expect io.list_names("notes") == ["Diet.md"]
  screen.press("{open}Naps\r")
  expect screen.place() == ("Naps.md", 0) and file("Naps.md") == ""
}

test "Ctrl-B skips a page that has been removed, and goes back to where the cursor was" {
  var screen = start([("Log.md", "abc"), ("Diet.md", ""), ("Sleep.md", "")])
  screen.press("{right}{right}{open}Diet\r{open}Sleep\r")
  io.remove("notes/Diet.md")
  screen.wait(3s)
  screen.press("{back}!")
  screen.wait(1s)
  expect file("Log.md") == "ab!c" and not io.exists("notes/Diet.md")
}
