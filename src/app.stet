// The program's state, and what each command does to it. This module knows nothing of the screen.
import ./draft { Draft }
import ./folder { Folder }

// The page that's started in a folder that has no notes.
const first_title = "Home"

pub type App { pub readonly folder: Folder, pub draft: Draft }

// Starts on the page that was changed last.
pub fn App.open(root: Path) -> App {
  var folder = Folder.open(root)
  page = folder.newest_page() else folder.create(first_title, "")
  App { folder, draft: Draft.new(page) }
}
