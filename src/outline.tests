import ./samples { Scribble, scribbled }

fn linked_pages(text: Str) -> Text {
  Outline.of(text).links.map(placed => placed.link.page).join(",")
}

fn heading_names(text: Str) -> Text {
  Outline.of(text).headings.map(heading => heading.name).join(",")
}

test linked_pages {
  "[[A]] and [[B#c|d]].\r\n[[Café]]" => "A,B,Café"
  "[[[A]]] [[B [[C]]"                => "A,C"
  "[[A] [B]] [[]] [[C\nD]] [[E"      => ""
  "`x[[1]]` [[A]] `` ` [[2]] ``"     => "A"
  "it`s [[A]]\nand it`s [[B]]"       => "A,B"
  "```r\nx[[1]]\n```\n[[A]]"         => "A"
  "```\n[[A]]"                       => "A"
  "```x``` [[A]]\n```y``` [[B]]"     => "A,B"
}

test heading_names {
  "# One\r\ntext\n### Two ###\n## C#" => "One,Two,C#"
  "\u{feff}# First"                   => "First"
  "#tag\n####### seven\n# \n#"        => ""
  "```\n# a comment\n```"             => ""
  "# On [[Sleep|rest]] [1] a|`b`"     => "On rest 1 a b"
}

test "a link finds the first heading of that name, whatever its case" {
  outline = Outline.of("text\n# Naps\n# naps\n")
  expect outline.headings[try outline.find_heading("NAPS")].span == Span { start: 5, end: 11 }
  expect outline.find_heading("Nap") is none
}

test "a link reads as its wording" {
  text = "See [[Sleep|rest]], [[Diet#Salt]] and `[[1]]`."
  displayed = Outline.of(text).displayed(text, Span { start: 0, end: text.size })
  expect displayed == "See rest, Diet#Salt and `[[1]]`."
}

// The proofs take `Outline.of` on trust, so this is a second reader, written from NOTES.md.
data Reading { links: List<PlacedLink> = [], headings: List<(Size, Text)> = [] }

fn run_size(text: [u8], mark: u8) -> Size { text.find_where(byte => byte != mark) else text.size }

fn read_plainly(text: Str) -> Reading {
  lines = text.split('\n').list()
  var fences = List<Size>()
  for number, line in lines {
    if 3 <= line.count("`") == run_size(line.trim(), '`') { fences.push(number) }
  }

  var reading = Reading {}, start = 0
  for number, line in lines {
    is_code = fences.chunks(2).any(pair => pair is [first, last] and first <= number <= last)
    if not is_code { reading.add_line(line, start) }
    start += line.size + 1
  }

  reading
}

fn Reading.add_line(edit self, line: [u8], start: Size) {
  var displayed = List<u8>(), at = 0
  while at < line.size {
    if plain_link(line[at..]) is some((link, size)) {
      displayed.extend(link.wording)
      span = Span { start: start + at, end: start + at + size }
      @links.push(PlacedLink { span, link, is_in_row: line.words().first()?.first() == '|' })
      at += size
    } else {
      size = if line[at] == '`' { code_size(line[at..]) } else { 1 }
      displayed.extend(line[at..at + size])
      at += size
    }
  }

  level = run_size(line, '#')
  if not (1 <= level <= 6 and line.get(level) == ' ') { return }
  var words = displayed[level..].utf8_lossy().words().map(word => copy word)
  if words.size > 1 and words[words.size - 1].bytes.all(byte => byte == '#') { _ = words.pop() }
  kept = words.join(" ").replace("|", " ").bytes.filter(byte => byte is not '[' | ']' | '`')
  name = kept.utf8_lossy().words().list().join(" ")
  if not name.is_empty() { @headings.push((start, name)) }
}

// Returns the link that the text begins with, and its size.
fn plain_link(text: [u8]) -> (Link, Size)? {
  if not text.starts_with("[[") { return none }
  inside = text[2..try text.find_bytes("]]")].utf8_lossy()
  if inside.has('[') or inside.has(']') or inside.has('\r') { return none }

  unescaped = inside.replace("\\|", "|")
  halves = unescaped.split('|').list()
  names = halves[0].split('#').list()
  (page, heading) = (names[0].trim(), "{names[1..].join("#").trim()}")
  if page.is_empty() and heading.is_empty() { return none }
  chosen = halves[1..].join("|")
  wording = if chosen.is_blank() { halves[0].trim() } else { chosen.trim() }
  (Link { page, heading, wording }, inside.size + 4)
}

// Returns the size of the code that the text begins with, or of its backticks if none close it.
fn code_size(text: [u8]) -> Size {
  runs = text.chunks_by(byte => byte == '`').list()
  count = if runs[1..].find_where(run => run == runs[0]) is some(closer) { closer + 2 } else { 1 }
  runs[..count].sum(run => run.size)
}

test "a plain reader finds the same links and headings" (marks: Scribble) {
  text = scribbled(marks)
  (outline, expected) = (Outline.of(text), read_plainly(text))
  expect outline.links == expected.links
  expect outline.headings.map(heading => (heading.span.start, copy heading.name))
    == expected.headings
}
