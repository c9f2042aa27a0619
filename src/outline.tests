import ./samples { Scribble, scribbled }

fn linked_pages(text: Str) -> Text {
  Outline.of(text).links.map(placed => placed.link.page).join(",")
}

fn heading_names(text: Str) -> Text {
  Outline.of(text).headings.map(heading => heading.name).join(",")
}

test linked_pages {
  "[[A]] and [[B#c|d]].\r\n[[Café]]"         => "A,B,Café"
  "[[[A]]] [[B [[C]]"                        => "A,C"
  "[[A] [B]] [[]] [[C\nD]] [[E"              => ""
  "`x[[1]]` [[A]] `` ` [[2]] ``"             => "A"
  "it`s [[A]]\nand it`s [[B]]"               => "B"
  "it`s [[A]]\n\nand it`s [[B]]"             => "A,B"
  "> - `a\n>   [[1]]\nb` [[A]] `c`"          => "A"
  "it`s\n# `[[A]]\nit`s [[B]]\n---\nit`s"    => "A,B"
  "it`s\n| ` [[A]] |\n| ` [[B]] |"           => "A,B"
  "it`s\n` | [[A]]\n--|--\n` | [[B]]\n` | c" => "A,B"
  "```r\nx[[1]]\n```\n[[A]]"                 => "A"
  "```\n[[A]]"                               => "A"
  "```r\n[[A]]\n```r\n\n    [[B]]"           => "A,B"
  "> ~~~\n> [[A]]\n~~~\n[[1]]\n~~~~"         => "A"
  "```x``` [[A]]\n```y``` [[B]]"             => "A,B"
}

test heading_names {
  "# One\r\ntext\n### Two ###\n## C#" => "One,Two,C#"
  "\u{feff}# First"                   => "First"
  "#tag\n####### seven\n# \n#"        => ""
  "```\n# a comment\n```"             => ""
  "# On [[Sleep|rest]] [1] a|`b`"     => "On rest 1 a b"
}

test "a link finds the first heading of that name, whatever its case" {
  outline = Outline.of("text\n# Naps\n# naps\n")
  expect outline.headings[try outline.find_heading("NAPS")].span == Span { start: 5, end: 11 }
  expect outline.find_heading("Nap") is none
}

test "a link reads as its wording" {
  text = "See [[Sleep|rest]], [[Diet#Salt]] and `[[1]]`."
  displayed = Outline.of(text).displayed(text, Span { start: 0, end: text.size })
  expect displayed == "See rest, Diet#Salt and `[[1]]`."
}

test "inline code stays within any row, but a bar is only escaped in a line that begins with one" {
  (rows, escapes_bar) = each(
    (" | ` [[A]]\n | `", true),
    ("> | ` [[A]]\n> | `", false),
    ("` | [[A]]\n--|--\n` | b", false),
  )

  expect Outline.of(rows).links.map(placed => placed.escapes_bar) == [escapes_bar]
}

// The proofs take `Outline.of` on trust, so this is a second reader, written from NOTES.md.
data Reading {
  links: List<PlacedLink> = [],
  headings: List<(Size, Text)> = [],
  code: List<Span> = [],
}

fn run_size(text: [u8], mark: u8) -> Size { text.find_where(byte => byte != mark) else text.size }

fn is_made_of(text: Str, marks: Str) -> Bool { text.bytes.all(byte => marks.bytes.has(byte)) }

// Returns a line without its indentation, > marks and list markers.
fn content(line: Str) -> Text {
  word = line.words().first() else return ""
  if word.starts_with(">") { return content(line.trim_start()[1..]) }
  number = word.strip_suffix(".") else word.strip_suffix(")") else ""
  is_marker = word is "-" | "*" | "+" or number.parse_digits(10) is not none
  if is_marker { content(line.trim_start()[word.size..]) } else { line.trim_start() }
}

fn margin(line: Str) -> Str { line[..line.size - content(line).size] }

fn depth(line: Str) -> Int { margin(line).count(">") }

// Returns the backticks or tildes with which this line could open a block.
fn opening(line: Str) -> Text? {
  rest = content(line)
  size = max(run_size(rest, '`'), run_size(rest, '~'))
  if size < 3 or (rest[0] == '`' and rest.count("`") > size) { none } else { rest[..size] }
}

// Returns how many lines are in the block that the first of these opens.
fn block_size(lines: [Str]) -> Size? {
  marks = try opening(lines[0])
  2 + try lines[1..].find_where(
    line => is_made_of(margin(line), "> \t")
      and depth(line) == depth(lines[0])
      and content(line).starts_with(marks)
      and is_made_of(content(line).trim(), marks)
  )
}

fn is_divider(line: Str) -> Bool {
  rest = content(line)
  is_made_of(rest, "-:| \t\r") and rest.has('|') and rest.has('-')
}

fn is_apart(line: Str) -> Bool {
  level = run_size(content(line), '#')
  is_made_of(content(line), "-=*_ \t\r")
    or opening(line) is not none
    or (1 <= level <= 6 and content(line).get(level) is some(' ' | '\t'))
}

// Returns the lines that follow on from the first, as those of a paragraph or a table do.
fn following(lines: [Str]) -> [Str] {
  if is_apart(lines[0]) { return lines[..1] }
  stop = lines[1..].find_where(
    line => is_apart(line) or not is_made_of(margin(line), "> \t") or depth(line) > depth(lines[0])
  )
  lines[..(stop else lines.size - 1) + 1]
}

fn read_plainly(text: Str) -> Reading {
  lines = text.split('\n').list()
  var reading = Reading {}, number = 0, start = 0
  while number < lines.size {
    block = block_size(lines[number..])
    group = lines[number..number + (block else following(lines[number..]).size)]
    if block is none {
      reading.add_lines(group, start)
    } else {
      reading.code.push(Span { start, end: start + group.join("\n").size })
    }

    number += group.size
    start += group.join("\n").size + 1
  }

  reading
}

// Reads each row by itself, and the lines between two rows together.
fn Reading.add_lines(edit self, lines: [Str], start: Size) {
  var passage = "", at = start
  for number, line in lines {
    passage.add(line)
    is_by_row = lines[number..].first_items(2).any(near => content(near).starts_with("|"))
      or lines.first_items(number + 3).any(other => is_divider(other))
    if is_by_row or number == lines.size - 1 {
      @add_passage(passage, at)
      at += passage.size + 1
      passage.clear()
    } else {
      passage.add("\n")
    }
  }
}

fn Reading.add_passage(edit self, text: [u8], start: Size) {
  var displayed = List<u8>(), at = 0
  while at < text.size {
    if plain_link(text[at..]) is some((link, size)) {
      displayed.extend(link.wording)
      span = Span { start: start + at, end: start + at + size }
      @links.push(PlacedLink { span, link, escapes_bar: text.words().first()?.first() == '|' })
      at += size
    } else {
      size = if text[at] == '`' { code_size(text[at..]) } else { 1 }
      if text[at] == '`' and size > run_size(text[at..], '`') {
        @code.push(Span { start: start + at, end: start + at + size })
      }

      displayed.extend(text[at..at + size])
      at += size
    }
  }

  level = run_size(text, '#')
  if not (1 <= level <= 6 and text.get(level) == ' ') { return }
  var words = displayed[level..].utf8_lossy().words().map(word => copy word)
  if words.size > 1 and words[words.size - 1].bytes.all(byte => byte == '#') { _ = words.pop() }
  kept = words.join(" ").replace("|", " ").bytes.filter(byte => byte is not '[' | ']' | '`')
  name = kept.utf8_lossy().words().list().join(" ")
  if not name.is_empty() { @headings.push((start, name)) }
}

// Returns the link that the text begins with, and its size.
fn plain_link(text: [u8]) -> (Link, Size)? {
  if not text.starts_with("[[") { return none }
  inside = text[2..try text.find_bytes("]]")].utf8_lossy()
  if inside.has('[') or inside.has(']') or inside.has('\r') or inside.has('\n') { return none }

  unescaped = inside.replace("\\|", "|")
  halves = unescaped.split('|').list()
  names = halves[0].split('#').list()
  (page, heading) = (names[0].trim(), "{names[1..].join("#").trim()}")
  if page.is_empty() and heading.is_empty() { return none }
  chosen = halves[1..].join("|")
  wording = if chosen.is_blank() { halves[0].trim() } else { chosen.trim() }
  (Link { page, heading, wording }, inside.size + 4)
}

// Returns the size of the code that the text begins with, or of its backticks if none close it.
fn code_size(text: [u8]) -> Size {
  runs = text.chunks_by(byte => byte == '`').list()
  count = if runs[1..].find_where(run => run == runs[0]) is some(closer) { closer + 2 } else { 1 }
  runs[..count].sum(run => run.size)
}

fn expect_read_plainly(text: Str) {
  (outline, expected) = (Outline.of(text), read_plainly(text))
  expect outline.links == expected.links
  expect outline.code == expected.code
  expect outline.headings.map(heading => (heading.span.start, copy heading.name))
    == expected.headings
}

test "a plain reader finds the same links, headings and code" (marks: Scribble) {
  expect_read_plainly(scribbled(marks))
}

// What a line may begin with.
table Margin | text: Str {
  indented   | " \t"
  quoted     | "> "
  tight      | ">"
  dash       | "- "
  star       | "*\t"
  numbered   | "10. "
  no_marker  | "-"
}

table Content  | text: Str {
  backtick     | "[[A]] ` [[B]]"
  backticks    | "[[A]] `` ` [[B]]"
  fence        | "```"
  longer       | "````  \r"
  named        | "```r"
  inline       | "``` [[A]] ```"
  tildes       | "~~~"
  named_tildes | "~~~~ ` [[A]]"
  heading      | "## ` [[A]]"
  row          | "| ` [[A]] |"
  divider      | ":-- | --"
  rule         | "==="
  blank        | "\r"
}

test "a plain reader finds the same code, whatever each line begins with" (
  margins: [Margin?; 2],
  lines: [(u8, Content); 12],
) {
  // A note has few margins, so that a block is often closed.
  (outer, inner) = (margins[0]?.text else "", margins[1]?.text else "")
  starts = ["", "{outer}", "{outer}{inner}"]
  expect_read_plainly(lines.map(((n, line)) => "{starts[n % starts.size]}{line.text}").join("\n"))
}
