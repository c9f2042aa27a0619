// What the screen shows, and the keys that work in every pane.
import extra/term_ui as ui
import extra/tui { Style }
import ./app { App }
import ./editor_pane
import ./picker { Picker }
import ./references_pane
import ./rename_dialog { RenameDialog }

const save_interval = 1s
const label_interval = 1s
const sync_interval = 2s

type Dialog = picking(Picker) | renaming(RenameDialog)

pub type State { pub app: App, dialog: Dialog? = none }

pub fn State.new(take app: App) -> State { State { app } }

// This runs again after every key or timer, so it changes the state only inside a handler.
pub fn show(edit state: State) {
  // A notice and a run of cuts each last until the next key, whichever pane or dialog takes that.
  // They share one handler, since each handler costs another pass over the screen for every key.
  ui.intercept_keys(event => {
    state.app.notice = ""
    editor_pane.end_cuts_unless_cutting(edit state.app.draft, event)
    false
  })

  editor_pane.show(edit state.app)
  references_pane.show(edit state.app)
  shortcuts(edit state)
  keep_in_step(edit state.app)
  show_dialog(edit state)
  status_rows(state.app)
}

fn status_rows(app: App) {
  if app.folder.unfinished is some(unfinished) {
    ui.text(
      "Renaming {unfinished.repair.old_name()} isn't finished, and will be tried again.",
      style: ui.theme().error,
    )
  }

  ui.row(() => {
    // The help takes one row or two, so this keeps the panes from jumping as it changes.
    ui.column(width: :fixed(0), height: :fixed(2), () => {})
    ui.column(width: :fill, () => {
      if app.notice.is_empty() {
        ui.key_help()
      } else {
        ui.text(app.notice, style: Style { color: :yellow })
      }
    })
  })
}

fn shortcuts(edit state: State) {
  if ui.is_pressed(:tab, help: "other pane") {
    ui.focus(if ui.has_focus(editor_pane.name) { references_pane.name } else { editor_pane.name })
  }

  if ui.is_pressed(:char('o'), mods: :ctrl, help: "open") {
    state.app.attempt((edit it) => it.sync())
    state.dialog = :picking(Picker.new(state.app.folder.book.value))
  }

  if ui.is_pressed(:char('r'), mods: :ctrl, help: "rename") {
    state.dialog = :renaming(RenameDialog.new(state.app.draft.page.title))
  }

  if ui.is_pressed(:char('t'), mods: :ctrl, help: "heading")
      and state.app.choose_heading() is some(heading) {
    state.dialog = :renaming(RenameDialog.of_heading(heading))
  }

  if state.app.can_go_back() and ui.is_pressed(:char('b'), mods: :ctrl, help: "back") {
    state.app.attempt((edit it) => it.go_back())
  }

  if ui.is_pressed(:char('s'), mods: :ctrl) { state.app.attempt((edit it) => it.sync()) }
  if ui.is_pressed(:char('q'), mods: :ctrl, help: "quit") { ui.quit() }
}

fn keep_in_step(edit app: App) {
  if app.has_unsaved_text() and ui.every("save", save_interval) {
    app.attempt((edit it) => it.save())
  }

  if app.has_stale_labels() and ui.every("label", label_interval) { app.relabel_references() }

  // Looking through a large folder takes a moment, so this starts over whenever the cursor moves.
  if ui.every("sync {app.draft.cursor()}", sync_interval) { app.attempt((edit it) => it.sync()) }
}

fn show_dialog(edit state: State) {
  edit dialog = state.dialog else return
  is_open = match edit dialog {
    :picking(picker) => picker.show(edit state.app)
    :renaming(renaming) => renaming.show(edit state.app)
  }

  if not is_open {
    state.dialog = none
    ui.focus(editor_pane.name)
  }
}
