import file_details
import ./samples { disk_with }

with Fs, Disk, FileInfo, FileControl = disk_with([
  ("Sleep.md", "Rest."),
  ("2021/Diet.txt", "Eat."),
  ("scan.pdf", "%PDF"),
  (".trash/Gone.md", ""),
])

fn paths(folder: Folder) -> List<Text> { folder.book.pages.map(page => page.path) }

test "the notes in a folder and its subfolders are its pages" {
  expect paths(Folder.open("notes")) == ["2021/Diet.txt", "Sleep.md"]
}

test "a refresh finds what was added, changed and removed" {
  var folder = Folder.open("notes")
  expect not folder.refresh()

  io.save("notes/Sleep.md", "Rest more.")
  expect folder.refresh() and folder.book.titled("Sleep")?.text == "Rest more."

  io.rename("notes/Sleep.md", "notes/Naps.md")
  expect folder.refresh() and paths(folder) == ["2021/Diet.txt", "Naps.md"]

  io.remove("notes/Naps.md")
  expect folder.refresh() and paths(folder) == ["2021/Diet.txt"]
}

test "a note that can't be read is listed, and the others still open" {
  file_details.chmod("notes/Sleep.md", 0o000)
  folder = Folder.open("notes")
  expect folder.unreadable == ["Sleep.md"] and paths(folder) == ["2021/Diet.txt"]
}

test "a new page never replaces a file" {
  var folder = Folder.open("notes")
  io.save("notes/Naps.md", "Someone else's.")
  expect folder.create("Naps", "") fails io.Error { reason: :exists, .. }
  expect io.read_text("notes/Naps.md") == "Someone else's."
}
