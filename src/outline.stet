// Finds the links, headings and code in a note. Positions are byte offsets into its text.
import ./blocks
import ./links { Inside, Link }
import ./markdown { MarkdownLink }
import ./titles

pub data Span { start: Size, end: Size }

pub fn Span.overlaps(self, other: Span) -> Bool { @start < other.end and other.start < @end }

// The span includes the link's brackets. `escapes_bar` says that its line begins with a bar, so one
// that a rename adds has to be escaped. That isn't true of every row that blocks.stet finds, which
// may be in a quotation or a list, or have no bar at its start.
pub data PlacedLink { span: Span, link: Link, escapes_bar: Bool }

// Writes the link to another page. `text` is that of its note.
pub fn PlacedLink.written_to(self, title: Str, text: Str) -> Text {
  @link.written_to(title, @inside(text), @escapes_bar)
}

// Writes the link to another heading of the same page.
pub fn PlacedLink.written_to_heading(self, heading: Str, text: Str) -> Text {
  Link { ..@link, heading }.written_to(@link.page, @inside(text), @escapes_bar)
}

fn PlacedLink.inside(self, text: Str) -> Inside {
  Inside.of(text[@span.start + "[[".size..@span.end - "]]".size])
}

// The span is the heading's line, and `name` is what a link calls it.
pub type Heading { pub readonly span: Span, pub readonly name: Text, pub readonly key: Text }
  claim @key == titles.key(@name)

// Returns the part of its line that's left without its marks and the space beside them.
pub fn Heading.words(self, text: Str) -> Span {
  line = text[@span.start..@span.end]
  start = @span.end - line.trim_start_chars("#").trim_start().size
  Span { start, end: start + without_heading_marks(line).trim_end().size }
}

// Each list is in the order of the text.
pub type Outline {
  pub readonly links: List<PlacedLink> = [],
  pub readonly markdown_links: List<MarkdownLink> = [],
  pub readonly headings: List<Heading> = [],
  // Brackets in code, as in R's x[[1]], aren't links.
  pub readonly code: List<Span> = [],
}

pub const byte_order_mark = "\u{feff}"
const backtick = ascii_set("`")
const markup_start = ascii_set("[]`")
const link_stop = ascii_set("[]\r\n")

// Returns the position of the line feed that ends the line at `at`, or else the end of the text.
pub fn line_end(text: Str, at: Size) -> Size { at + text.bytes[at..].find_or_end('\n') }

pub fn line_start(text: Str, at: Size) -> Size {
  if text.bytes[..at].find_last('\n') is some(line_feed) { line_feed + 1 } else { 0 }
}

pub fn Outline.of(text: Str) -> Outline {
  var outline = Outline {}
  start = if text.starts_with(byte_order_mark) { byte_order_mark.size } else { 0 }
  for block in blocks.split(text, start) {
    if block.is_code {
      outline.code.push(block.span)
    } else {
      outline.read_passage(text[..block.span.end], block.span.start)
    }
  }

  outline
}

// `text` is the note as far as the end of the passage, so inline code can't run past that.
fn Outline.read_passage(edit self, text: Str, start: Size) {
  var at = start
  while at < text.size {
    line = Span { start: at, end: line_end(text, at) }
    @read_line(text, line)
    at = line.end + 1
  }
}

fn Outline.read_line(edit self, text: Str, line: Span) {
  bytes = text.bytes[..line.end]
  escapes_bar = bytes[line.start..].trim_start().starts_with("|")

  // The line may begin inside code that's wrapped.
  var at = max(line.start, @code.last()?.end else 0), open_brackets = List<Size>()
  while at < line.end and bytes[at..].find_in(markup_start) is some(distance) {
    at += distance
    if link_starting(text, at, escapes_bar) is some(placed) {
      at = placed.span.end
      @links.push(placed)
      if not @is_in_target(placed.span.start) { @read_target(bytes, placed.span) }
    } else if bytes[at] != '`' {
      if not is_escaped(bytes, at) and not @is_in_target(at) {
        if bytes[at] == '[' {
          open_brackets.push(at)
        } else if open_brackets.pop() is some(start) {
          @read_target(bytes, Span { start, end: at + 1 })
        }
      }

      at += 1
    } else if inline_code_end(text, at) is some(end) {
      @code.push(Span { start: at, end })
      at = end
    } else {
      at = bytes.skip(at, backtick)
    }
  }

  if is_heading(text[line.start..line.end]) {
    name = heading_name(without_heading_marks(@displayed(text, line)))
    if not name.is_empty() {
      @headings.push(Heading { span: line, key: titles.key(name), name })
    }
  }
}

// Adds a Markdown link, if these brackets have a target after them.
fn Outline.read_target(edit self, line: [u8], brackets: Span) {
  if MarkdownLink.read(line, brackets) is some(link) { @markdown_links.push(link) }
}

// Whether the reader has yet to pass the end of the last Markdown link.
fn Outline.is_in_target(self, at: Size) -> Bool { at < (@markdown_links.last()?.span.end else 0) }

fn is_escaped(text: [u8], at: Size) -> Bool { (at - text[..at].trim_end_chars("\\").size) % 2 == 1 }

fn link_starting(text: Str, start: Size, escapes_bar: Bool) -> PlacedLink? {
  if not text[start..].starts_with("[[") { return none }
  closing = try closing_brackets(text, start + "[[".size)
  link = try Link.read(text[start + "[[".size..closing])
  PlacedLink { span: Span { start, end: closing + "]]".size }, link, escapes_bar }
}

// Given a position after a link's opening brackets, returns that of its closing ones.
pub fn closing_brackets(text: Str, inside: Size) -> Size? {
  stop = inside + try text[inside..].find_in(link_stop)
  if text[stop..].starts_with("]]") { stop } else { none }
}

// Code ends at the next run of as many backticks as it began with.
fn inline_code_end(passage: [u8], start: Size) -> Size? {
  var end = passage.skip(start, backtick)
  size = end - start
  while passage[end..].find('`') is some(distance) {
    run_start = end + distance
    end = passage.skip(run_start, backtick)
    if end - run_start == size { return end }
  }

  none
}

pub fn is_heading(line: Str) -> Bool {
  rest = line.trim_start_chars("#")
  1 <= line.size - rest.size <= 6 and rest.get(0) is some(' ' | '\t')
}

// Turns "## Naps ##" into "Naps", but leaves the end of "# C#" alone.
fn without_heading_marks(line: Str) -> Str {
  name = line.trim_start_chars("#").trim()
  unclosed = name.trim_end_chars("#")
  if unclosed.ends_with(" ") { unclosed } else { name }
}

// Writes a heading's line. A name that ends in # needs closing marks, or it would lose its own.
pub fn heading_line(name: Str) -> Text {
  if name.ends_with("#") { "## {name} ##\n" } else { "## {name}\n" }
}

// Leaves out the characters that a link can't hold.
fn heading_name(wording: Str) -> Text {
  titles.tidy(wording.replace("[", "").replace("]", "").replace("`", "").replace("|", " "))
}

// Returns the links without their positions, which an edit elsewhere would move.
pub fn Outline.bare_links(self) -> List<Link> { @links.map(placed => copy placed.link) }

pub fn Outline.heading_names(self) -> List<Text> { @headings.map(heading => copy heading.name) }

pub fn Outline.anchors(self) -> List<Text> {
  @headings.map(heading => markdown.anchor(heading.name))
}

// A link reaches a heading if this, for the name that it gives, is the key of that heading's name.
pub fn heading_key(name: Str) -> Text { titles.key(heading_name(name)) }

// Which of the headings a link with this name leads to.
pub spec fn Outline.heading_number(self, name: Str) -> Int? {
  @headings.find_where(heading => titles.key(heading.name) == titles.key(heading_name(name)))
}

// Returns the position of the first heading that has this name.
pub fn Outline.find_heading(self, name: Str) -> Size? {
  claim result == @heading_number(name)

  key = heading_key(name)
  @headings.find_where(heading => heading.key == key)
}

// Returns the position of each heading that has this name.
pub fn Outline.namesakes(self, name: Str) -> List<Size> {
  key = heading_key(name)
  var found = List<Size>()
  for number, heading in @headings {
    if heading.key == key { found.push(number) }
  }

  found
}

// Returns the links that overlap the span.
pub fn Outline.links_in(self, span: Span) -> [PlacedLink] {
  rest = @links[@links.partition_point(placed => placed.span.end <= span.start)..]
  rest[..rest.partition_point(placed => placed.span.start < span.end)]
}

// Whether a link of either kind overlaps the span.
pub fn Outline.has_link_in(self, span: Span) -> Bool {
  not @links_in(span).is_empty() or @markdown_links.any(link => link.span.overlaps(span))
}

pub fn Outline.is_code(self, at: Size) -> Bool {
  @code.get(@code.partition_point(span => span.end <= at)) is some(span) and span.start <= at
}

// Returns the number of the nearest heading at or above this position.
pub fn Outline.section_at(self, at: Size) -> Size? {
  @headings.find_last_where(heading => heading.span.start <= at)
}

pub fn Outline.is_in_heading(self, at: Size) -> Bool {
  next = @headings.get(@headings.partition_point(heading => heading.span.end <= at))
  next is some(heading) and heading.span.start <= at
}

// Returns part of the text as it reads, with each link's wording in place of the link. The span
// mustn't begin or end inside a link.
pub fn Outline.displayed(self, text: Str, span: Span) -> Text {
  var displayed = "", at = span.start
  for placed in @links_in(span) {
    displayed.add(text[at..placed.span.start])
    displayed.add(placed.link.wording)
    at = placed.span.end
  }

  displayed + text[at..span.end]
}
