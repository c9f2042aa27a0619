fn draft_of(text: Str, cursor: Size) -> Draft {
  Draft.new(Frozen.of(Page.new("A.md", text)), cursor)
}

test "Up and Down keep their column past a short line" {
  var draft = draft_of("abcd\nx\nabcd", 3)
  draft.move_by_rows(1, 80)
  expect draft.cursor() == 6
  draft.move_by_rows(1, 80)
  expect draft.cursor() == 10
  draft.move_by_rows(-9, 80)
  expect draft.cursor() == 3
}

test "a note from Windows keeps its line breaks" {
  var draft = draft_of("a\r\nb", 0)
  draft.press(:end, :plain)
  draft.insert("\nx\ry")
  expect draft.page.text == "a\r\nx\r\ny\r\nb"
  draft.press(:delete, :plain)
  expect draft.page.text == "a\r\nx\r\nyb"
}

test "an edit can be undone and redone" {
  var draft = draft_of("", 0)
  draft.insert("[[A]]")
  draft.undo()
  expect draft.page.text == "" and draft.page.outline.links.is_empty()
  draft.redo()
  expect draft.page.text == "[[A]]" and draft.page.outline.links.size == 1
}

test "a read-only page lets the cursor move, and nothing else" {
  var draft = Draft.new(Frozen.of(Page.new("A.md", "abc", is_read_only: true)))
  draft.press(:right, :plain)
  draft.press(:char('x'), :plain)
  draft.redo()
  expect draft.page.text == "abc" and draft.cursor() == 1
}

test "a line that's added at the top of a note from Notepad leaves its first heading alone" {
  var draft = draft_of("\u{feff}# Naps", 0)
  draft.insert("Rest.\n")
  expect draft.page.text == "\u{feff}Rest.\n# Naps"
}
