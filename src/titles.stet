// A page's title is its file's name, without the folder and the extension.
import unicode

// Returns the text without space at either end, and with each run of space inside as one space.
pub fn tidy(text: Str) -> Text {
  var tidied = "", needs_space = false
  for char in text.chars {
    if char.is_space() {
      needs_space = not tidied.is_empty()
      continue
    }

    if needs_space { tidied.push(' ') }
    needs_space = false
    tidied.push_char(char)
  }

  tidied
}

// Two titles, or two headings, are the same if their keys are. A key ignores case, spacing and the
// way that an accent is encoded.
pub fn key(title: Str) -> Text { unicode.name_key(tidy(title)) }

// These mean something in a link or in a path.
const reserved = ascii_set("[]|#`/")

// The most that common disks allow in a file's name.
const max_name_bytes = 255

// A page that's started here, or saved as a copy, has this extension.
pub const new_extension = ".md"

// What keeps a title from being both a file's name and the target of a link.
pub table Problem | message: Str {
  blank           | "A title can't be blank."
  hidden          | "A title can't begin with a dot."
  reserved        | "A title can't have any of [ ] | # ` / or a control character."
  backslash       | "A title can't end in a backslash."
  too_long        | "That title is too long for a file's name."
}

// Returns why a page whose file has this extension can't be given this title.
pub fn problem(title: Str, extension: Str) -> Problem? {
  claim (result is none) == (is_linkable(title) and title.size + extension.size <= max_name_bytes)

  if spelling_problem(title) is some(found) { return found }
  if title.size + extension.size > max_name_bytes { :too_long } else { none }
}

// Whether a link can name this title. Another program may have given a file one that it can't.
pub fn is_linkable(title: Str) -> Bool { spelling_problem(title) is none }

fn spelling_problem(title: Str) -> Problem? {
  claim if result is none {
    not title.is_empty() and not title.has('/') and title[0] != '.'
  }

  if unicode.trim(title).is_empty() { return :blank }
  if title.starts_with(".") { return :hidden }
  if title.find_in(reserved) is not none or title.has_controls() { return :reserved }
  if unicode.trim(title).ends_with("\\") { return :backslash }
  none
}

// What keeps a folder from holding notes.
pub table FolderProblem | message: Str {
  blank                 | "A folder's name can't be blank."
  hidden                | "A folder's name can't begin with a dot."
  control               | "A folder's name can't have a control character."
  too_long              | "That folder's name is too long."
}

// `folder` is empty or ends in a slash.
pub fn folder_problem(folder: Str) -> FolderProblem? {
  if folder.starts_with("/") or folder.contains("//") { return :blank }
  if is_hidden(folder) { return :hidden }
  if folder.has_controls() { return :control }
  if folder_names(folder).any(name => name.size > max_name_bytes) { return :too_long }
  none
}

// A page's new name. `folder` is empty or ends in a slash, and what's none stays as it is.
pub data NewName { folder: Text?, title: Text? }

// Reads a name such as "Rest", "Archive / 2021 / Rest", "/Rest" or "Archive/".
pub fn NewName.read(typed: Str) -> NewName {
  (_, some(last)) = typed.cut_last('/') else return NewName { folder: none, title: tidy(typed) }
  names = folder_names(unicode.trim(typed).trim_prefix("/"))
  title = tidy(last)
  NewName {
    folder: names.map(name => "{unicode.trim(name)}/").join(""),
    title: if title.is_empty() { none } else { title },
  }
}

// The parts of a path such as "2021/Sleep.md". `folder` is empty or ends in a slash.
pub data FileName { folder: Str, title: Str, extension: Str }

pub fn FileName.of(path: Str) -> FileName {
  (before, after) = path.cut_last('/')
  name = after else before
  (title, _) = name.cut_last('.')
  FileName { folder: path.trim_suffix(name), title, extension: name.trim_prefix(title) }
}

pub fn is_folder(folder: Str) -> Bool { folder.is_empty() or folder[folder.size - 1] == '/' }

// Returns the names of the folders that a path goes through, from the top down.
pub fn folder_names(path: Str) -> List<Text> {
  var names = path.split('/').map(name => copy name)
  _ = names.pop()
  names
}

// Returns the path with this folder and title, and the same extension.
pub fn renamed(path: Str, folder: Str, title: Str) -> Text {
  claim if is_note(path) and is_folder(folder) and not title.has('/') {
    FileName.of(result) == FileName { ..FileName.of(path), folder, title }
  }

  // It's still a note, if what's new in it is fit.
  spec was = FileName.of(path)
  claim if is_note(path)
      and is_folder(folder)
      and (folder == was.folder or folder_problem(folder) is none)
      and (title == was.title or is_linkable(title)) {
    is_note(result) and (path.starts_with("/") or not result.starts_with("/"))
  }

  name = FileName.of(path)
  prove if is_note(path) { name.extension.size > 0 and name.extension[0] == '.' }
  prove if is_note(path) {
    every i in 1..name.extension.size { name.extension[i] != '.' }
  }

  prove not name.extension.has('/')
  prove if is_note(path) {
    name.title.size > 0 and name.title[0] != '.' and not name.title.has('/')
  }

  "{folder}{title}{name.extension}"
}

// Returns the title of a page's copy, which is shortened if its file's name would be too long.
pub fn for_copy(title: Str, number: Int) -> Text {
  suffix = " (copy {number})"
  "{title.first_bytes(max_name_bytes - suffix.size - new_extension.size)}{suffix}"
}

// Whether no name in the path begins with a dot, so none is . or .. either.
spec fn is_visible(path: [u8]) -> Bool {
  every i in 0..path.size { path[i] != '.' or (i > 0 and path[i - 1] != '/') }
}

pub fn is_hidden(path: Str) -> Bool {
  claim result == not is_visible(path)

  prove every i in 1..path.size {
    if path[i - 1] == '/' and path[i] == '.' { appears_at(path, "/.", i - 1) }
  }

  path.starts_with(".") or path.contains("/.")
}

pub fn is_note(path: Str) -> Bool {
  not is_hidden(path) and FileName.of(path).extension.lower_ascii() is ".md" | ".txt"
}

expect key("  Working \t MEMORY ") == key("working memory")
expect key("Caf\u{e9}") == key("cafe\u{301}") and key("Caf\u{e9}") != key("Cafe")
expect FileName.of("a.b/v1.2.md") == FileName { folder: "a.b/", title: "v1.2", extension: ".md" }

test is_note {
  "Sleep.md"        => true
  "2021/Sleep.TXT"  => true
  "Sleep.pdf"       => false
  "md"              => false
  ".md"             => false
  ".trash/Sleep.md" => false
  "2021/.Sleep.md"  => false
}

test NewName.read {
  " Deep  rest "          => NewName { folder: none, title: "Deep rest" }
  ""                      => NewName { folder: none, title: "" }
  "Archive / 2021 / Rest" => NewName { folder: "Archive/2021/", title: "Rest" }
  " / my  Old\u{a0}/ "    => NewName { folder: "my  Old/", title: none }
  "/Rest"                 => NewName { folder: "", title: "Rest" }
  "/"                     => NewName { folder: "", title: none }
  "//Rest"                => NewName { folder: "/", title: "Rest" }
  "a/ /"                  => NewName { folder: "a//", title: none }
}

test folder_problem {
  ""             => none
  "C# [v1.2]/b/" => none
  "/"            => :blank
  "a//"          => :blank
  "../"          => :hidden
  "a/./"         => :hidden
  "a/.old/b/"    => :hidden
  "a\tb/"        => :control
}

test problem {
  "Smith et al. (2019): why?", ".md" => none
  " ", ".md"                         => :blank
  "../up", ".md"                     => :hidden
  "C# notes", ".md"                  => :reserved
  "a\\b", ".md"                      => none
  "a\\ ", ".md"                      => :backslash
  "a/b", ".md"                       => :reserved
  "a\nb", ".md"                      => :reserved
  "a".repeat(252), ".md"             => none
  "a".repeat(252), ".txt"            => :too_long
  "#".repeat(300), ".md"             => :reserved
}
