// notes FOLDER
//
// Edits a folder of notes that link to each other.
import cli
import io
import printf
import screen_io { ScreenIo }
import terminal
import extra/term_ui as ui
import ./app { App }
import ./draft { Draft }
import ./folder
import ./rename_dialog
import ./view

// A file is only written by reading it first, or under a name that's free. The journal of a rename
// is the one file that's replaced or removed outright. A note only ever loses a second name.
claim never uses files except [
  files.read,
  io.lock,
  io.update,
  io.save_new,
  io.sync_parent,
  folder.Folder.move_file,
  folder.Folder.remove_old_name,
  folder.check_writable,
  folder.write_journal,
  folder.remove_journal,
]

// These are all that replace a note, and each has claims on what it writes.
claim never uses io.update except [folder.Folder.save, folder.Folder.repair_file]
claim never uses folder.Folder.save except [App.save, App.write_link, folder.Folder.begin_rename]

// A page's file is only moved, its folder made or its heading renamed from the preview of a rename,
// once that's confirmed.
claim never uses folder.Folder.move_file except [folder.Folder.begin_rename]
claim never uses folder.Folder.remove_old_name except [folder.Folder.finish_rename]
claim never uses folder.Folder.begin_rename except [App.rename]
claim never uses App.rename except [rename_dialog.RenameDialog.confirm]
claim never uses rename_dialog.RenameDialog.confirm except [rename_dialog.RenameDialog.preview]

// A page is only opened in the draft by the steps that see to its unsaved text first.
claim never uses Draft.open except [App.show, App.save]
claim never uses Draft.new except [App.open, Draft.open, Draft.change]

// Edits the .md and .txt notes in FOLDER, and keeps the [[links]] between them working.
data Options { folder: cli.File }

Options is cli.Cli { folder as "FOLDER" }

// How long the program has to finish after a signal such as SIGTERM.
const time_to_stop = 5s

// Takes over the terminal, runs the view until it ends, and then puts the terminal back.
fn run_on_screen(edit state: view.State) -> ui.Ending {
  // The mouse is left to the terminal, so that text can be selected and copied as usual.
  options = ui.Options { uses_mouse: false }
  (ending, received) = terminal.full_screen(time_to_stop, screen => with ScreenIo = screen.io() {
    ui.run(edit state, options, (edit draft, edit provider) => with ui.View = edit provider {
      view.show(edit draft)
    })
  })

  // If a signal stopped the program, it exits by that signal once main has returned.
  if received is some(signal) { Signals.exit_with_signal(signal) }
  ending
}

// If the open page can't be saved, this prints it, so that it isn't lost.
fn save_at_exit(edit app: App) {
  app.notice = ""
  app.save() catch e {
    for line in app.draft.page.text.lines() {
      Console.print(line.split('\t').map(cell => printf.replace_control_chars(cell)).join("\t"))
    }

    fail e
  }

  if not app.notice.is_empty() { io.print_error("notes: {app.notice}") }
}

fn main() -> u8 {
  // Once the editor has run, there's no way out that doesn't try to save the open page.
  claim after ui.run(_, _, _) returned _ { save_at_exit called }

  options = cli.read<Options>("notes") catch e { return cli.report(e) }
  root = options.folder.path()

  // One copy of the program has the folder at a time, or a link that's being typed in one could
  // miss a rename in the other.
  _lock = io.lock("{root}/", 0s) catch e {
    if e.reason is :busy {
      return io.report(1, "notes: that folder is open in another window")
    }

    return io.report(1, "notes: {e}")
  }

  app = App.open(root) catch e { return io.report(1, "notes: {e}") }
  var state = view.State.new(app)
  ending = run_on_screen(edit state) catch e {
    return io.report(1, "notes: can't use the terminal: {e}")
  }

  save_at_exit(edit state.app) catch e {
    return io.report(1, "notes: can't save the open page, so it's printed above: {e}")
  }

  match ending {
    :quit => 0
    :interrupted => 130  // as a shell reports Ctrl-C
  }
}
