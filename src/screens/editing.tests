// Typing, scrolling and how a page is drawn.
import ../samples { disk_with }
import ./screen { start }
import /test/keys { down, end, page_down, undo }

with Fs, Disk, FileInfo, FileControl = disk_with([])

test "keys edit the page" {
  var screen = start([("Sleep.md", "Rest\nwell")])
  screen.press("{down}{end}!\rzzz")
  expect screen.text() == "Rest\nwell!\nzzz" and screen.frame.cursor == (5, 3)
  screen.press(undo)
  expect screen.shows("well!") and not screen.shows("zzz")
}

test "a long page scrolls" {
  var screen = start([("Log.md", List.filled_by(60, day => "day {day}.").join("\n"))])
  screen.press(page_down.repeat(9))
  expect screen.shows("day 59.") and not screen.shows("day 0.")
}

test "a link reads as its wording, in red if it leads nowhere" {
  screen = start([("Diet.md", "See [[Sleep|rest]], [[Fasting]]."), ("Sleep.md", "")])
  expect screen.shows("See rest, Fasting.")
  runs = screen.frame.runs()[1]
  expect runs.any(run => run.text == "rest" and run.style.color is :cyan)
  expect runs.any(run => run.text == "Fasting" and run.style.color is :red)
}
