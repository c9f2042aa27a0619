// What the screen shows, and what each key does.
import extra/term_ui as ui
import extra/tui { Style }
import ./app { App }
import ./editor_pane

const save_interval = 1s
const sync_interval = 2s

// This runs again after every key or timer, so it changes the state only inside a handler.
pub fn show(edit app: App) {
  ui.intercept_keys(_ => {
    app.notice = ""
    false
  })

  editor_pane.show(edit app)
  if app.can_go_back() and ui.is_pressed(:char('b'), mods: :ctrl, help: "back") {
    app.attempt((edit it) => it.go_back())
  }

  if ui.is_pressed(:char('s'), mods: :ctrl) { app.attempt((edit it) => it.sync()) }
  if ui.is_pressed(:char('q'), mods: :ctrl, help: "quit") { ui.quit() }
  keep_in_step(edit app)

  if app.notice.is_empty() {
    ui.key_help()
  } else {
    ui.text(app.notice, style: Style { color: :yellow })
  }
}

fn keep_in_step(edit app: App) {
  if app.has_unsaved_text() and ui.every("save", save_interval) {
    app.attempt((edit it) => it.save())
  }

  // Looking through a large folder takes a moment, so this starts over whenever the cursor moves.
  if ui.every("sync {app.draft.cursor()}", sync_interval) { app.attempt((edit it) => it.sync()) }
}
