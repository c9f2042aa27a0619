// The titles and headings that are offered as a link is typed.
import extra/term_ui as ui
import ../samples { disk_with }
import ./screen { Screen, start }
import /test/keys { delete, down, escape, next_link, right }

with Fs, Disk, FileInfo, FileControl = disk_with([])

test "two brackets offer titles and headings" {
  var screen = start([("Diet.md", ""), ("Sleep.md", "# Naps\n# Dreams")])
  screen.press("[[")
  expect screen.shows("Sleep") and ui.highlighted_text(screen.frame).trim() == "Diet"
  screen.press("{down}\r or [[sleep#dr\t.")
  expect screen.text() == "[[Sleep]] or [[Sleep#Dreams]]."
}

test "an offer changes a link's target and keeps its wording" {
  bar = each("|", "\\|")
  var screen = start([("Diet.md", "[[Diet{bar}rest]]"), ("Sleep.md", "")])
  screen.press("{next_link}sl\r.")
  expect screen.text() == "[[Sleep{bar}rest]]."
}

test "an offer fills in a title that has been cleared" {
  (before, after) = each(
    ("See [[Sleep|my rest]] now.", "See [[Diet|my rest]] now."),
    ("See [[Sleep]] now.", "See [[Diet]] now."),
    ("| [[Sleep\\|my rest]] |", "| [[Diet\\|my rest]] |"),
  )

  var screen = start([("Log.md", before), ("Diet.md", ""), ("Sleep.md", "")])
  screen.press("{next_link}{delete.repeat(5)}\r")
  expect screen.text() == after
}

// Types the missing e into a link that begins [[Slep, and accepts the offer in this row.
fn corrected(link: Str, row: Size) -> Screen {
  var screen = start([("Log.md", link), ("Sleep.md", "## Naps")])
  screen.press("{next_link}{right.repeat(3)}e{down.repeat(row)}\r.")
  screen
}

test "correcting a link's title keeps its heading, even if the page lacks that" {
  expect corrected("[[Slep#Naps|a doze]]", 0).text() == "[[Sleep#Naps|a doze]]."

  screen = corrected("[[Slep#Gone\\|a doze]]", 0)
  expect screen.text() == "[[Sleep#Gone\\|a doze]]."
  expect screen.frame.runs()[1].any(run => run.text == "a doze" and run.style.color is :red)
}

test "an offer that names a heading replaces the link's" {
  expect corrected("[[Slep#Gone]]", 1).text() == "[[Sleep#Naps]]."
}

test "Escape closes the offers until the next link" {
  var screen = start([("Diet.md", ""), ("Sleep.md", "")])
  screen.press("[[s{escape}")
  screen.press("l\r[[sl\r")
  expect screen.text() == "[[sl\n[[Sleep]]"
}
