// What the screen shows, and what each key does.
import extra/term_ui as ui
import ./app { App }
import ./editor_pane

// This runs again after every key or timer, so it changes the state only inside a handler.
pub fn show(edit app: App) {
  editor_pane.show(edit app)
  if ui.is_pressed(:char('q'), mods: :ctrl, help: "quit") { ui.quit() }
  ui.key_help()
}
