// Runs the view with no terminal, over a folder on a fake disk. Each of the other files here uses
// this to test one feature, from the keys to the screen and the files.
import io
import extra/term_ui as ui
import extra/tui
import ../app { App }
import ../samples { disk_with }
import ../view { State }

with Fs, Disk, FileInfo, FileControl = disk_with([])

pub data Screen { state: State, session: ui.Session, frame: tui.Frame }

// Writes the files and starts the program, which opens on the first of them.
pub fn start(files: [(Str, Str)]) -> Screen {
  for _, (path, text) in reverse files {
    Fs.time += 1_000_000_000
    Fs.write_file("notes/{path}", text)
  }

  size = (80, 24)
  var screen = Screen {
    state: State.new(App.open("notes")),
    session: ui.Session.new(size),
    frame: tui.Frame.new(size),
  }

  screen.press("")
  screen
}

pub fn Screen.press(edit self, keys: Str) {
  @session.send_keys(keys)
  @frame =
    @session.render((edit provider) => with ui.View = edit provider { view.show(edit @state) })
}

pub fn Screen.wait(edit self, time: Duration) {
  @session.advance(time)
  @press("")
}

pub fn Screen.shows(self, text: Str) -> Bool { @frame.text().contains(text) }

pub fn Screen.text(self) -> Text { @state.app.draft.page.text }

// Returns the open page's path and the cursor's position.
pub fn Screen.place(self) -> (Text, Size) {
  (@state.app.draft.page.path, @state.app.draft.cursor())
}

pub fn file(path: Str) -> Text {
  root: Path = "notes"
  io.read_text(root.inside(path) else panic("it's below the folder"))
}

pub fn start_linked() -> Screen {
  start([
    ("Sleep.md", "# Naps"),
    ("Diet.md", "Eat early. It helps [[sleep#Naps|naps]] and [[Sleep]]."),
  ])
}

// A page with headings, one of which it links to.
pub const sleep = "# Sleep\n## Naps\nShort. See [[#Naps]].\n### Slow waves ###\nDeep.\n"
