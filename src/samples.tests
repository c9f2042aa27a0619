// What several files of tests share: notebooks, disks, and the pieces of generated notes.
import system { FakeDisk }
import ./notebook { Notebook, Page }

pub fn notebook_of(files: [(Str, Str)]) -> Notebook {
  Notebook.new(files.map(((path, text)) => Frozen.of(Page.new(path, text))))
}

// The files go in a folder called notes.
pub fn disk_with(files: [(Str, Str)]) -> FakeDisk {
  var disk = FakeDisk.new()
  disk.folders["notes"] = true
  for (path, text) in files { disk.write_file("notes/{path}", text) }
  disk
}

// Bits of text that matter to the reader of links, for making notes that are seldom well formed.
pub table Mark  | text: Str {
  opening       | "[["
  title         | "Old"
  closing       | "]]"
  line_feed     | "\n"
  link          | "[[Old]]"
  unclosed_link | "[[ old"
  backtick      | "`"
  fence         | "\n```"
  tildes        | "\n~~~"
  quotation     | "\n> "
  item          | "\n- "
  heading       | "\n# "
  hash          | "#"
  bar           | "|"
  escaped_bar   | "\\|"
  backslash     | "\\"
  space         | " "
  left          | "["
  right         | "]"
  line_break    | "\r\n"
  word          | "é"
  target        | "](Old.md)"
  open_target   | "](Old.md"
  parenthesis   | ")"
}

pub type Scribble = [Mark; 24]

pub fn scribbled(marks: [Mark]) -> Text { marks.map(mark => mark.text).join("") }

// One step through the folders in a Markdown link's path.
pub table Step | text: Str {
  up           | "../"
  here         | "./"
  first        | "a/"
  second       | "b%20c/"
  escaped      | "%61%2F"
}

pub type Steps = List<Step> where it.size <= 5

pub fn path_through(steps: [Step], name: Str) -> Text {
  steps.map(step => step.text).join("") + name
}

// How many of a table's bars aren't escaped, and so divide its columns.
pub fn column_count(row: Str) -> Int { row.count("|") - row.count("\\|") }
