// The upper pane, in which the open page is edited.
import extra/term_ui as ui
import extra/tui { Frame, Style }
import ./app { App }
import ./draft { Draft }
import ./layout { Window }
import ./notebook { Notebook, Page }
import ./outline { Span }

pub const name = "editor"

const link_style = Style { color: :cyan, underline: true }
const missing_link_style = Style { color: :red, underline: true }

pub fn show(edit app: App) {
  ui.panel(title(app), height: :fill, padding: (1, 0), () => {
    ui.control(name, width: :fill, height: :fill, has_focus => ui.with_size((columns, rows) => {
      link = app.draft.link_at_cursor()
      if link is some(found) and ui.is_pressed(:enter, help: "follow") {
        app.attempt((edit it) => it.follow(found))
      }

      ui.on_event(event => handle(edit app.draft, event, columns, rows))
      window = app.draft.scroll(columns, rows)
      ui.canvas((edit frame) => {
        draw(edit frame, window, app.draft.page.value, app.folder.book.value)
        if has_focus { frame.cursor = (window.cursor_column, window.cursor_row) }
      })
    }))

    if ui.is_pressed(:char('n'), mods: :ctrl, help: "next link") { app.draft.move_to_next_link() }
    if ui.is_pressed(:char('z'), mods: :ctrl) { app.draft.undo() }
    if ui.is_pressed(:char('z'), mods: :alt) { app.draft.redo() }
  })
}

fn title(app: App) -> Text {
  page = app.draft.page
  state = if page.is_read_only {
    " (read-only: not UTF-8)"
  } else if app.has_unsaved_text() {
    " *"
  } else {
    ""
  }

  "{page.title}{state}"
}

// Returns false for a key that isn't the editor's.
fn handle(edit draft: Draft, event: tui.Event, columns: Size, rows: Size) -> Bool {
  match event {
    :paste(text) => draft.insert(text)
    :key(:enter, :plain) | :key(:char('j'), :ctrl) => draft.insert("\n")
    :key(:up, :plain) => draft.move_by_rows(-1, columns)
    :key(:down, :plain) => draft.move_by_rows(1, columns)
    :key(:page_up, :plain) => draft.move_by_rows(-rows, columns)
    :key(:page_down, :plain) => draft.move_by_rows(rows, columns)
    :key(:home, :ctrl) => draft.move_to(0)
    :key(:end, :ctrl) => draft.move_to(draft.page.text.size)
    :key(key, mods) if is_line_editing(key, mods) => draft.press(key, mods)
    else => return false
  }

  true
}

fn is_line_editing(key: tui.Key, mods: tui.Mods) -> Bool {
  match key {
    :char('a' | 'e' | 'h' | 'k' | 'u' | 'w' | 'y') => mods is :plain | :ctrl
    :char('b' | 'd' | 'f') => mods is :plain | :alt
    :char(_) => mods is :plain
    :left | :right | :home | :end | :backspace | :delete => true
    else => false
  }
}

fn draw(edit frame: Frame, window: Window, page: Page, book: Notebook) {
  for y, row in window.rows {
    var x = 0
    for cell in row {
      frame.put(x, y, cell.text, style_at(page, cell.at, book))
      x += cell.width
    }
  }
}

fn style_at(page: Page, at: Size, book: Notebook) -> Style {
  here = Span { start: at, end: at + 1 }
  if page.outline.links_in(here).first() is some(placed) {
    exists = book.reach(page, placed.link) is :place(..)
    return if exists { link_style } else { missing_link_style }
  }

  if page.outline.is_code(at) { return Style { color: :green } }
  Style { bold: page.outline.is_in_heading(at) }
}
