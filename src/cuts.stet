// What each cut takes out of the page, and the clipboard that keeps it.
import unicode
import extra/tui { Editor }
import ./outline { Span, line_end, line_start }

pub type Cut = to_end | to_start | word

// Returns the part of the editor's text to take out.
pub fn Cut.span(self, editor: Editor) -> Span {
  (before, after) = (editor.before_cursor, editor.after_cursor)
  cursor = before.size
  match self {
    :to_end => Span { start: cursor, end: cursor + rest_of_line_size(after) }
    :to_start => Span { start: line_start(before, cursor), end: cursor }
    :word => Span { start: last_word_start(before), end: cursor }
  }
}

// At the end of a line this is its line feed, but a CR LF is never taken.
fn rest_of_line_size(after: Str) -> Size {
  if after.starts_with("\n") { 1 } else { unicode.grapheme_start(after, line_end(after, 0)) }
}

// A word goes back to a space, and the space after it goes with it.
fn last_word_start(before: Str) -> Size {
  var start = before.size, is_in_word = false
  while start > 0 {
    previous = unicode.grapheme_start(before, start - 1)
    is_space = before.decode_char(previous) is some((char, _)) and char.is_space()
    if is_space and is_in_word { break }
    (start, is_in_word) = (previous, not is_space)
  }

  start
}

// What the last run of cuts took. Until that run is ended, each cut adds to it.
pub type Clipboard { pub readonly text: Text = "", is_in_run: Bool = false }

pub fn Clipboard.new() -> Clipboard { Clipboard {} }

// Keeps a run in the order that it had in the page. A cut that takes nothing changes nothing.
pub fn Clipboard.add(edit self, cut: Cut, taken: Str) {
  if taken.is_empty() { return }
  if not @is_in_run { @text.clear() }
  match cut {
    :to_end => @text.add(taken)
    :to_start | :word => @text.insert(0, taken)
  }

  @is_in_run = true
}

pub fn Clipboard.end_run(edit self) { @is_in_run = false }
