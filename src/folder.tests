import file_details
import ./samples { disk_with }

with Fs, Disk, FileInfo, FileControl = disk_with([
  ("Sleep.md", "Rest."),
  ("2021/Diet.txt", "Eat."),
  ("scan.pdf", "%PDF"),
  (".trash/Gone.md", ""),
])

fn paths(folder: Folder) -> List<Text> { folder.book.pages.map(page => page.path) }

test "the notes in a folder and its subfolders are its pages" {
  expect paths(Folder.open("notes")) == ["2021/Diet.txt", "Sleep.md"]
}

test "a refresh finds what was added, changed and removed" {
  var folder = Folder.open("notes")
  expect not folder.refresh()

  io.save("notes/Sleep.md", "Rest more.")
  expect folder.refresh() and folder.book.titled("Sleep")?.text == "Rest more."

  io.rename("notes/Sleep.md", "notes/Naps.md")
  expect folder.refresh() and paths(folder) == ["2021/Diet.txt", "Naps.md"]

  io.remove("notes/Naps.md")
  expect folder.refresh() and paths(folder) == ["2021/Diet.txt"]
}

test "a note that can't be read is listed, and the others still open" {
  file_details.chmod("notes/Sleep.md", 0o000)
  folder = Folder.open("notes")
  expect folder.unreadable.map(e => e.unquoted()) == ["notes/Sleep.md: access is denied"]
    and paths(folder) == ["2021/Diet.txt"]
}

test "a copy's title is free, and fits in a file's name" (letter: Char, size: u8) {
  title = "{letter}".repeat(size).first_bytes(252).replace("/", "-").replace("\u{0}", "-")
  var folder = Folder.open("notes")
  (first, second) = (folder.create_copy(title, "a"), folder.create_copy(title, "b"))
  expect first.key != second.key and first.path.size <= 255 and second.path.size <= 255
}

test "a new page never replaces a file" {
  var folder = Folder.open("notes")
  io.save("notes/Naps.md", "Someone else's.")
  expect folder.create("Naps", "") fails io.Error { reason: :exists, .. }
  expect io.read_text("notes/Naps.md") == "Someone else's."
}
