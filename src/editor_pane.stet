// The upper pane, in which the open page is edited.
import unicode
import extra/term_ui as ui
import extra/tui { Frame, Style }
import ./app { App }
import ./completion { Completion }
import ./cuts { Cut }
import ./draft { Draft }
import ./layout { Window }
import ./notebook { Notebook, Page }
import ./outline { Span }

pub const name = "editor"

const max_offer_rows = 8
const offer_columns = 40

const offer_style = Style { color: :white, background: :blue }
pub const link_style = Style { color: :cyan, underline: true }
pub const missing_link_style = Style { color: :red, underline: true }

pub fn show(edit app: App) {
  ui.panel(title(app), height: :fill, padding: (1, 0), () => {
    ui.control(name, width: :fill, height: :fill, has_focus => ui.with_size((columns, rows) => {
      if app.draft.completion is none {
        link_keys(edit app)
      } else {
        completion_keys(edit app.draft)
      }

      ui.on_event(event => {
        before = copy app.draft.page
        is_handled = handle(edit app.draft, event, columns, rows)
        if app.draft.page != before { app.draft.offer_links(app.folder.book.value) }
        is_handled
      })

      window = app.draft.scroll(columns, rows)
      ui.canvas((edit frame) => {
        draw(edit frame, window, app.draft.page.value, app.folder.book.value)
        if app.draft.completion is some(completion) { draw_offers(edit frame, completion, window) }
        if has_focus { frame.cursor = (window.cursor_column, window.cursor_row) }
      })
    }))

    if ui.is_pressed(:char('z'), mods: :ctrl) { app.draft.undo() }
    if ui.is_pressed(:char('z'), mods: :alt) { app.draft.redo() }
  })
}

fn link_keys(edit app: App) {
  link = app.draft.link_at_cursor()
  if link is some(found) and ui.is_pressed(:enter, help: "follow") {
    app.attempt((edit it) => it.follow(found))
  }

  if ui.is_pressed(:char('n'), mods: :ctrl, help: "next link") { app.draft.move_to_next_link() }
}

fn completion_keys(edit draft: Draft) {
  if edit draft.completion is some(completion) {
    if ui.is_pressed(:down) { completion.select_next(1) }
    if ui.is_pressed(:up) { completion.select_next(-1) }
  }

  if ui.is_pressed(:enter, help: "link") or ui.is_pressed(:tab) { draft.accept_offer() }
  if ui.is_pressed(:escape, help: "close") { draft.decline_offers() }
}

fn title(app: App) -> Text {
  page = app.draft.page
  state = if page.is_read_only {
    " (read-only: not UTF-8)"
  } else if app.has_unsaved_text() {
    " *"
  } else {
    ""
  }

  "{page.title}{state}"
}

// Returns the cut that this key makes in the editor.
fn cut_for(event: tui.Event) -> Cut? {
  match event {
    :key(:char('k'), :ctrl) => :to_end
    :key(:char('u'), :ctrl) => :to_start
    :key(:char('w'), :ctrl) => :word
    else => none
  }
}

// Any other key ends a run of cuts. So this has to be told of every key, even one such as Ctrl-S or
// Tab that never reaches the editor.
pub fn end_cuts_unless_cutting(edit draft: Draft, event: tui.Event) {
  if cut_for(event) is none { draft.end_cuts() }
}

// Returns false for a key that isn't the editor's.
fn handle(edit draft: Draft, event: tui.Event, columns: Size, rows: Size) -> Bool {
  match event {
    _ if cut_for(event) is some(cut) => draft.cut(cut)
    :paste(text) => draft.insert(text)
    :key(:enter, :plain) | :key(:char('j'), :ctrl) => draft.insert("\n")
    :key(:char('y'), :ctrl) => draft.put_back()
    :key(:up, :plain) => draft.move_by_rows(-1, columns)
    :key(:down, :plain) => draft.move_by_rows(1, columns)
    :key(:page_up, :plain) => draft.move_by_rows(-rows, columns)
    :key(:page_down, :plain) => draft.move_by_rows(rows, columns)
    :key(:home, :ctrl) => draft.move_to(0)
    :key(:end, :ctrl) => draft.move_to(draft.page.text.size)
    :key(key, mods) if is_line_editing(key, mods) => draft.press(key, mods)
    else => return false
  }

  true
}

fn is_line_editing(key: tui.Key, mods: tui.Mods) -> Bool {
  match key {
    :char('a' | 'e' | 'h') => mods is :plain | :ctrl
    :char('b' | 'd' | 'f') => mods is :plain | :alt
    :char(_) => mods is :plain
    :left | :right | :home | :end | :backspace | :delete => true
    else => false
  }
}

fn draw(edit frame: Frame, window: Window, page: Page, book: Notebook) {
  // Each link is looked up once, however many cells it fills.
  var link_styles = Map<Span, Style>()
  for y, row in window.rows {
    var x = 0
    for cell in row {
      here = Span { start: cell.at, end: cell.at + 1 }
      style = if page.outline.links_in(here).first() is some(placed) {
        link_styles.get_or_insert_by(placed.span, () => {
          if book.reach(page, placed.link) is :place(..) { link_style } else { missing_link_style }
        })
      } else {
        text_style(page, cell.at)
      }

      frame.put(x, y, cell.text, style)
      x += cell.width
    }
  }
}

fn text_style(page: Page, at: Size) -> Style {
  if page.outline.is_code(at) { return Style { color: :green } }
  Style { bold: page.outline.is_in_heading(at) }
}

// Draws the list under the cursor, or above it if there's more room there.
fn draw_offers(edit frame: Frame, completion: Completion, window: Window) {
  offers = completion.offers.value
  room_above = window.cursor_row
  room_below = frame.rows - window.cursor_row - 1
  height = min(min(offers.size, max_offer_rows), max(room_above, room_below))
  top = if height <= room_below { window.cursor_row + 1 } else { window.cursor_row - height }
  width = min(offer_columns, frame.columns)
  left = min(window.cursor_column, frame.columns - width)
  first = max(completion.selected + 1 - height, 0)
  for y in 0..height {
    offer = offers[first + y]
    label = " {offer.target}{if offer.is_new { " (new)" } else { "" }}"
    style = if first + y == completion.selected {
      Style { reverse: true, bold: true }
    } else {
      offer_style
    }

    frame.put(left, top + y, unicode.fit(label, width), style)
  }
}
