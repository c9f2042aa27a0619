// The page that's being edited, with its cursor and its undo history.
import extra/tui
import ./completion { Completion }
import ./cuts { Clipboard, Cut }
import ./layout
import ./links { Link }
import ./notebook { Notebook, Page }
import ./outline { Span, byte_order_mark }

pub type Draft {
  // The page as it is now, which may be ahead of its file.
  pub readonly page: Frozen<Page>,
  // The page's byte-order mark, if it has one. It has to stay first, so the editor has the rest.
  mark: Text,
  editor: tui.Editor,
  // Where the first row on the screen begins.
  top: Size = 0,
  // The column that Up and Down aim for, which outlasts a short row.
  goal_column: Int? = none,
  pub completion: Completion? = none,
  // Where the link begins whose offers the user has turned down.
  declined: Size? = none,
  // The editor's own holds only the last thing that it removed, and doesn't outlast the page.
  clipboard: Clipboard = Clipboard.new(),
}

pub fn Draft.new(take page: Frozen<Page>, cursor: Size = 0) -> Draft {
  claim result.page.text == page.text

  mark = if page.text.starts_with(byte_order_mark) { byte_order_mark } else { "" }
  var editor = tui.Editor.with_text(page.text.trim_prefix(mark), [])
  editor.set_cursor(cursor - mark.size)
  Draft { page, mark, editor }
}

// Starts afresh on a page, and keeps only the text that was cut last.
pub fn Draft.open(edit self, take page: Frozen<Page>, cursor: Size) {
  claim @page.text == page.text

  self = Draft { ..Draft.new(page, cursor), clipboard: @clipboard }
}

pub fn Draft.cursor(self) -> Size { @mark.size + @editor.before_cursor.size }

pub fn Draft.move_to(edit self, position: Size) {
  @editor.set_cursor(position - @mark.size)
  @completion = none
  @goal_column = none
}

// Returns the link that the cursor is inside. Just before or after a link doesn't count.
pub fn Draft.link_at_cursor(self) -> Link? {
  @page.outline.links_in(Span { start: @cursor(), end: @cursor() }).first()?.link
}

// Moves into the next link, going round to the first after the last.
pub fn Draft.move_to_next_link(edit self) {
  links = @page.outline.links
  next = links.first_where(placed => placed.span.start >= @cursor()) else links.first()
  if next is some(placed) { @move_to(placed.span.start + "[[".size) }
}

// Moves down by this many rows, or up if it's negative, as far as the text goes.
pub fn Draft.move_by_rows(edit self, count: Int, columns: Size) {
  window = layout.around(@page.value, @cursor(), columns, max(-count, 0), max(count, 0))
  column = @goal_column else window.cursor_column
  row = window.rows[if count < 0 { 0 } else { window.rows.size - 1 }]
  @move_to(layout.position_at(row, column))
  @goal_column = column
}

// Scrolls to the cursor, and returns the rows that are then in view.
pub fn Draft.scroll(edit self, columns: Size, height: Size) -> layout.Window {
  window = layout.visible(@page.value, @cursor(), @top, columns, height)
  @top = window.rows[0][0].at
  window
}

// Replaces part of the text, and leaves the cursor after it.
pub fn Draft.replace(edit self, start: Size, end: Size, text: Str) {
  span = Span { start: start - @mark.size, end: end - @mark.size }
  @change((edit editor) => _ = replace_as_one_step(edit editor, span, text))
}

// Returns what was there. Undo takes this back by itself, apart from any typing before or after it.
fn replace_as_one_step(edit editor: tui.Editor, span: Span, text: Str) -> Text {
  editor.end_undo_step()
  removed = editor.replace(span.start, span.end, text)
  editor.end_undo_step()
  removed
}

// Inserts text whose lines may end in any way, and ends them as the note's own lines do.
pub fn Draft.insert(edit self, text: Str) {
  line_break = if @page.text.contains("\r\n") { "\r\n" } else { "\n" }
  lines = text.replace("\r\n", "\n").replace("\r", "\n").replace("\n", line_break)
  @replace(@cursor(), @cursor(), lines)
}

// Moves part of the text to the clipboard, unless the page is read-only.
pub fn Draft.cut(edit self, cut: Cut) {
  var taken = ""
  @change((edit editor) => taken = replace_as_one_step(edit editor, cut.span(editor), ""))
  if not @page.is_read_only { @clipboard.add(cut, taken) }
}

// Makes the next cut replace the last one.
pub fn Draft.end_cuts(edit self) { @clipboard.end_run() }

pub fn Draft.put_back(edit self) { @insert(@clipboard.text) }

pub fn Draft.undo(edit self) { @change((edit editor) => _ = editor.undo()) }

pub fn Draft.redo(edit self) { @change((edit editor) => _ = editor.redo()) }

// Types, deletes or moves within a line, as a shell's prompt does.
pub fn Draft.press(edit self, key: tui.Key, mods: tui.Mods) {
  @change((edit editor) => _ = editor.handle_event(:key(key, mods)))
}

// Offers titles and headings if a link is being typed at the cursor.
pub fn Draft.offer_links(edit self, book: Notebook) {
  found = Completion.at(book, @page.value, @cursor())
  if found?.replaced.start == @declined { return }
  (@completion, @declined) = (found, none)
}

pub fn Draft.decline_offers(edit self) { @declined = @completion.take()?.replaced.start }

// Finishes the link with the selected offer, and leaves the cursor after it.
pub fn Draft.accept_offer(edit self) {
  completion = @completion.take() else return
  @replace(completion.replaced.start, completion.replaced.end, completion.choice())
  if @page.outline.links_in(Span { start: @cursor(), end: @cursor() }).first() is some(placed) {
    @move_to(placed.span.end)
  }
}

// Every edit goes through here, so that `page` always has the editor's text.
fn Draft.change(edit self, step: fn(edit tui.Editor)) {
  (@goal_column, @completion) = (none, none)
  cursor = @cursor()
  step(edit @editor)
  text = @mark + @editor.text()
  if text == @page.text { return }

  if @page.is_read_only {
    self = Draft { ..Draft.new(@page, cursor), top: @top, clipboard: @clipboard }
  } else {
    @page = Frozen.of(Page.new(@page.path, text))
  }
}
