// Notebooks and disks for tests, each made from a list of paths and texts.
import system { FakeDisk }
import ./notebook { Notebook, Page }

pub fn notebook_of(files: [(Str, Str)]) -> Notebook {
  Notebook.new(files.map(((path, text)) => Frozen.of(Page.new(path, text))))
}

// The files go in a folder called notes.
pub fn disk_with(files: [(Str, Str)]) -> FakeDisk {
  var disk = FakeDisk.new()
  disk.folders["notes"] = true
  for (path, text) in files { disk.write_file("notes/{path}", text) }
  disk
}
