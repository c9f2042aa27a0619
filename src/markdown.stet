// One Markdown link, which is written as [wording](path) or [wording](<path>), and may have a
// #fragment and a "title" after its path. It isn't followed, but a rename repairs it.
import unicode
import ./outline { Span }
import ./titles { FileName }

const spaces = ascii_set(" \t")

// `span` is the whole link, and `fragment` is what follows its first #.
pub data MarkdownLink { span: Span, path: Span, fragment: Span? }

// Reads the link whose wording is in this span, along with its brackets. `line` is the note's text
// as far as the end of that line.
pub fn MarkdownLink.read(line: [u8], wording: Span) -> MarkdownLink? {
  if line.get(wording.end) != '(' { return none }
  opening = line.skip(wording.end + 1, spaces)
  is_angled = line.get(opening) == '<'
  start = if is_angled { opening + 1 } else { opening }
  end = try if is_angled { angled_end(line, start) } else { bare_end(line, start) }

  path = Span { start, end: start + line[start..end].find_or_end('#') }
  var fragment = if path.end < end { some(Span { start: path.end + 1, end }) } else { none }
  var rest = if is_angled { end + 1 } else { end }
  if line.get(rest) == '#' {
    outside = Span { start: rest + 1, end: try bare_end(line, rest) }
    (fragment, rest) = (fragment else outside, outside.end)
  }

  MarkdownLink {
    span: Span { start: wording.start, end: try link_end(line, rest) },
    path,
    fragment,
  }
}

// A target never runs on into another link.
fn meets_link(rest: [u8]) -> Bool { rest.starts_with("](") or rest.starts_with("[[") }

fn angled_end(line: [u8], start: Size) -> Size? {
  var at = start
  while line.get(at) is some(byte) and not meets_link(line[at..]) {
    if byte == '>' { return at }
    at += 1
  }

  none
}

// A target may have spaces, and parentheses that are in pairs.
fn bare_end(line: [u8], start: Size) -> Size? {
  var at = start, depth = 0
  while line.get(at) is some(byte) and not meets_link(line[at..]) {
    if depth == 0 and link_end(line, at) is not none { return at }
    if byte == '(' { depth += 1 }
    if byte == ')' { depth -= 1 }
    at = max(at + 1, line.skip(at, spaces))
  }

  none
}

// If the target could end here, returns the position after any title and the closing parenthesis.
fn link_end(line: [u8], target_end: Size) -> Size? {
  var at = line.skip(target_end, spaces)
  if at > target_end and line.get(at) is some(quote) and quote is '"' | '\'' {
    at += 1
    while (try line.get(at)) != quote {
      at += if line[at] == '\\' { 2 } else { 1 }
    }

    at = line.skip(at + 1, spaces)
  }

  if line.get(at) == ')' { at + 1 } else { none }
}

// Returns where the file's name is in the note's text, after any folders.
pub fn MarkdownLink.name(self, text: [u8]) -> Span {
  for start in reverse @path.start..@path.end {
    folders = text[@path.start..start]
    if folders.ends_with("/") or folders.last_items(3).equals_no_case_ascii("%2F") {
      return Span { start, end: @path.end }
    }
  }

  @path
}

// Returns the path below the notebook's folder that the link names, given its own note's text and
// path. Returns none if it leads out of that folder, as /a and https://a do.
pub fn MarkdownLink.file(self, text: [u8], source: Str) -> Text? {
  path = try decoded(text[@path.start..@path.end])
  steps = "{FileName.of(source).folder}{path}".split('/').map(step => copy step)
  var folders = List<Text>()
  for step in steps[..steps.size - 1] {
    match step {
      "" => return none
      "." => {}
      ".." => _ = try folders.pop()
      else => folders.push("{step}/")
    }
  }

  folders.join("") + steps[steps.size - 1]
}

pub fn MarkdownLink.written_path(self, text: Str) -> Str { text[@path.start..@path.end] }

pub fn MarkdownLink.written_fragment(self, text: Str) -> Text? {
  @fragment.map(fragment => copy text[fragment.start..fragment.end])
}

// Where a link with a fragment leads: to the first heading in that file that has the anchor.
pub data Target { file: Text, anchor: Text }

// Returns none if the link can't reach a heading. One that has no path is within its own note.
pub fn MarkdownLink.target(self, text: [u8], source: Str) -> Target? {
  fragment = try @fragment
  named = anchor(try decoded(text[fragment.start..fragment.end]))
  if named.is_empty() { return none }
  file = if @path.start == @path.end { copy source } else { try @file(text, source) }
  Target { file, anchor: named }
}

// A fragment names a heading if they have the same anchor.
pub fn anchor(text: Str) -> Text {
  var kept = ""
  for char in unicode.lower(text).replace(" ", "-").chars {
    if char.utf8_size() > 1 or char is 'a'..='z' | '0'..='9' | '-' | '_' { kept.push_char(char) }
  }

  kept
}

// A % that doesn't begin an escape stands for itself.
fn decoded(path: [u8]) -> Text? {
  var bytes = List<u8>(), at = 0
  while at < path.size {
    if path[at] == '%' and path[at..].first_items(3).percent_decode() is some(escaped) {
      bytes.append(escaped)
      at += 3
    } else {
      bytes.push(path[at])
      at += 1
    }
  }

  bytes.into_text()
}

// Returns the name of the file at this path, as a link writes it.
pub fn written_name(path: Str) -> Text {
  name = FileName.of(path)
  encoded("{name.title}{name.extension}")
}

fn encoded(name: Str) -> Text {
  name.char_list()
    .map(char => if char.utf8_size() == 1 { "{char}".percent_encode() } else { "{char}" })
    .join("")
}

// Returns the shortest way that a link in the note at `source` can name the file at `path`.
pub fn path_from(source: Str, path: Str) -> Text {
  route(titles.folder_names(source), titles.folder_names(path)) + written_name(path)
}

fn route(start: [Text], end: [Text]) -> Text {
  var common = 0
  while common < min(start.size, end.size) and start[common] == end[common] { common += 1 }
  "../".repeat(start.size - common) + end[common..].map(name => "{encoded(name)}/").join("")
}

// Returns what a link's path has to become when its note moves, to lead where it did. That needn't
// be in the notebook. It's only the folders at its start that are written afresh.
pub fn rebased(written: Str, from: Str, to: Str) -> Text {
  start = titles.folder_names(to)
  var reached = titles.folder_names(from), rest = written
  while rest.cut('/') is (step, some(after)) and decoded(step) is some(name) {
    if name == ".." {
      _ = reached.pop() else break
    } else if start.get(reached.size) == name and start[..reached.size] == reached {
      reached.push(name)
    } else if name != "." {
      break
    }

    rest = after
  }

  path = route(start, reached) + rest
  is_misread = path.get(0) is none | some(' ' | '\t' | '<') or is_absolute(path)
  if is_misread { "./{path}" } else { path }
}

const scheme_chars =
  ascii_set_where(byte => byte is 'a'..='z' | 'A'..='Z' | '0'..='9' | '+' | '-' | '.')

// Whether a path looks as if it means the same in any folder, as /a, mailto:a and www.a do.
pub fn is_absolute(written: [u8]) -> Bool {
  written.starts_with("/")
    or written.first_items(4).equals_no_case_ascii("www.")
    or (written.get(0) is some('a'..='z' | 'A'..='Z')
      and written.get(written.skip(0, scheme_chars)) == ':')
}
