fn draft_of(text: Str, cursor: Size) -> Draft {
  Draft.new(Frozen.of(Page.new("A.md", text)), cursor)
}

test "Up and Down keep their column past a short line" {
  var draft = draft_of("abcd\nx\nabcd", 3)
  draft.move_by_rows(1, 80)
  expect draft.cursor() == 6
  draft.move_by_rows(1, 80)
  expect draft.cursor() == 10
  draft.move_by_rows(-9, 80)
  expect draft.cursor() == 3
}

test "a note from Windows keeps its line breaks" {
  var draft = draft_of("a\r\nb", 0)
  draft.press(:end, :plain)
  draft.insert("\nx\ry")
  expect draft.page.text == "a\r\nx\r\ny\r\nb"
  draft.press(:delete, :plain)
  expect draft.page.text == "a\r\nx\r\nyb"
}

test "an edit can be undone and redone" {
  var draft = draft_of("", 0)
  draft.insert("[[A]]")
  draft.undo()
  expect draft.page.text == "" and draft.page.outline.links.is_empty()
  draft.redo()
  expect draft.page.text == "[[A]]" and draft.page.outline.links.size == 1
}

test "a read-only page lets the cursor move, and nothing else" {
  var draft = Draft.new(Frozen.of(Page.new("A.md", "abc", is_read_only: true)))
  draft.press(:right, :plain)
  draft.press(:char('x'), :plain)
  draft.redo()
  expect draft.page.text == "abc" and draft.cursor() == 1
}

test "a line that's added at the top of a note from Notepad leaves its first heading alone" {
  var draft = draft_of("\u{feff}# Naps", 0)
  draft.insert("Rest.\n")
  expect draft.page.text == "\u{feff}Rest.\n# Naps"
}

// Characters that matter to where a cut ends, some of which join up with those beside them.
const awkward = ["a", "é", " ", "\t", "\u{a0}", "\n", "\r", "\r\n", "\u{301}", "\u{600}", "🇫", "."]

type Stroke = cut(Cut) | letter | space | left | backspace | undo | redo

test "a cut does what its key does in a dialog's input, and is undone in the same steps" (
  choices: [u8; 10],
  cursor: u8,
  strokes: [Stroke; 10],
) {
  text = choices.map(choice => awkward[choice % awkward.size]).join("")
  var draft = draft_of(text, cursor % (text.size + 1)), input = tui.Editor.with_text(text, [])
  input.set_cursor(draft.cursor())
  for stroke in strokes {
    (key, mods): (tui.Key, tui.Mods) = match stroke {
      :cut(:to_end) => (:char('k'), :ctrl)
      :cut(:to_start) => (:char('u'), :ctrl)
      :cut(:word) => (:char('w'), :ctrl)
      :letter => (:char('x'), :plain)
      :space => (:char(' '), :plain)
      :left => (:left, :plain)
      :backspace => (:backspace, :plain)
      :undo => (:char('_'), :ctrl)
      :redo => (:char('?'), :ctrl)
    }

    if stroke is :cut(cut) { draft.cut(cut) } else { draft.press(key, mods) }
    _ = input.handle_event(:key(key, mods))
    expect draft.page.text == input.text() and draft.cursor() == input.before_cursor.size
  }
}
