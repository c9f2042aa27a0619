// Cutting text, and putting it back.
import ../samples { disk_with }
import ./screen { file, start }
import /test/keys {
  alt_backspace, alt_d, back, backspace, ctrl_backspace, ctrl_delete, cut_line, cut_to_start,
  cut_word, down, end, escape, f5, open, put_back, rename_to, right, save, undo,
}

with Fs, Disk, FileInfo, FileControl = disk_with([])

test "a line that's cut in one page can be put in another" {
  var screen = start([("Sleep.md", "Eat early."), ("Diet.md", "")])
  screen.press("{cut_line}{open}Diet\r{put_back}")
  expect file("Sleep.md") == "" and screen.text() == "Eat early."
}

test "a line that's cut with its line break is put back whole, though a word is deleted first" {
  var screen = start([("Log.md", "First idea.\nSecond idea.\n"), ("Sleep.md", "word\n")])
  deletion = each("{alt_d}", "{end}{alt_backspace}", "{end}{ctrl_backspace}")
  screen.press("{cut_line}{cut_line}{open}Sleep\r{deletion}{put_back}")
  screen.wait(1s)
  expect file("Log.md") == "Second idea.\n" and file("Sleep.md") == "First idea.\n\n"
}

test "words that are cut one after another are put back in order" {
  var screen = start([("Log.md", "one two three")])
  screen.press("{end}{cut_word}{cut_word}")
  expect screen.text() == "one "
  screen.press(put_back)
  expect screen.text() == "one two three"
}

type Detour = open_page | open_read_only | go_back | rename | change_elsewhere | change_in_both

test "whatever happens after a cut, the text can still be put back" (detours: [Detour; 3]) {
  Fs.write_file("notes/Old.txt", [0xe9])
  var screen = start([("Sleep.md", "Eat early"), ("Diet.md", "")])
  screen.press(each(cut_line, "{end}{cut_to_start}"))
  for number, detour in detours {
    match detour {
      :open_page => screen.press("{open}Diet\r")
      :open_read_only => screen.press("{open}Old\rx")
      :go_back => screen.press(back)
      :rename => screen.press("{rename_to}Title {number}\r\r")
      :change_elsewhere | :change_in_both => {
        if detour is :change_in_both { screen.press("x") }
        Fs.write_file("notes/{screen.place().0}", "Changed".repeat(number + 1))
        screen.wait(2s)
      }
    }
  }

  screen.press("{open}Fresh\r{put_back}")
  expect screen.text() == "Eat early"
}

// Keys that aren't cuts in the page, though some remove text and some never reach the editor.
const other_keys: List<Text> = [
  alt_d,
  alt_backspace,
  ctrl_backspace,
  ctrl_delete,
  backspace,
  "é",
  right,
  down,
  undo,
  put_back,
  escape,
  save,
  f5,
  "\t{cut_line}\t",
  "{open}x{cut_to_start}Diet\r",
  "{open}Old\r{cut_line}{back}",
]

type Stroke = to_end | to_start | word | pause | other(u8)

test "Ctrl-Y puts back just what the last run of cuts took out of the page" (strokes: [Stroke; 8]) {
  Fs.write_file("notes/Old.txt", [0xe9])
  text = "one two\nthree café, five\n\nsix\r\nseven"
  var screen = start([("Sleep.md", text), ("Diet.md", text)])
  screen.press("{down}{right.repeat(6)}")

  var before_run = screen.text(), expected = ""
  for stroke in strokes {
    match stroke {
      :to_end => screen.press(cut_line)
      :to_start => screen.press(cut_to_start)
      :word => screen.press(cut_word)
      :pause => screen.wait(2s)
      :other(choice) => {
        screen.press(other_keys[choice % other_keys.size])
        before_run = screen.text()
      }
    }

    // The cursor is at the gap that the run has left.
    (gap, size) = (screen.place().1, before_run.size - screen.text().size)
    if size > 0 { expected = before_run[gap..gap + size] }
  }

  screen.press("{open}Fresh\r{put_back}")
  expect screen.text() == expected.replace("\r\n", "\n")
}
