// Divides a note into its blocks of code, and the passages that inline code has to stay within:
// paragraphs, headings, items of lists and rows of tables. How far a sentence runs is another
// matter, which wrapping.stet decides.
import ./outline { Span, is_heading, line_end }

const min_fence_size = 3
pub const digits = ascii_set("0123456789")
const rule_chars = ascii_set("-=*_ \t\r")
const divider_chars = ascii_set("-:| \t\r")

// The span is whole lines, without the last one's line feed.
pub data Block { span: Span, is_code: Bool }

// A run of backticks or tildes that can open a block. It's bare if only space follows it.
data Fence { mark: u8, size: Size, is_bare: Bool }

type Kind =
  | prose
  | row      // It begins with a bar. `add_passages` finds a table's other rows.
  | divider  // It's the line of dashes below a table's first row.
  | fence(Fence)
  | apart  // It's blank, a heading, or a rule such as ---.

// `depth` is the number of its > marks, and `kind` is that of what follows those and any list
// marker.
data Line { span: Span, depth: Size, is_item: Bool, kind: Kind }

fn Line.read(text: Str, span: Span) -> Line {
  var rest = text.bytes[span.start..span.end].trim_start(), depth = 0, is_item = false
  loop {
    if rest.starts_with(">") {
      depth += 1
      rest = rest[1..].trim_start()
    } else if list_marker_size(rest) is some(size) {
      is_item = true
      rest = rest[size..].trim_start()
    } else {
      return Line { span, depth, is_item, kind: kind_of(text[span.end - rest.size..span.end]) }
    }
  }
}

pub fn is_list_marker(word: Str) -> Bool { list_marker_size(word) == word.size }

fn list_marker_size(text: [u8]) -> Size? {
  last = text.skip(0, digits)
  mark = try text.get(last)
  is_marker = if last == 0 { mark is '-' | '*' | '+' } else { mark is '.' | ')' }
  if is_marker and (text.get(last + 1)?.is_space() else true) { last + 1 } else { none }
}

fn kind_of(content: Str) -> Kind {
  if Fence.read(content) is some(fence) { return :fence(fence) }
  if content.skip(0, rule_chars) == content.size or is_heading(content) { return :apart }
  if content.skip(0, divider_chars) == content.size and content.has('|') and content.has('-') {
    return :divider
  }

  if content.starts_with("|") { :row } else { :prose }
}

fn Fence.read(content: [u8]) -> Fence? {
  mark = try content.first()
  if mark is not '`' | '~' { return none }
  size = content.find_where(byte => byte != mark) else content.size
  if size < min_fence_size or (mark == '`' and content[size..].has('`')) { return none }
  Fence { mark, size, is_bare: content[size..].trim().is_empty() }
}

// Whether this line could open a block of code, or end one.
pub fn is_fence(line: Str) -> Bool {
  Line.read(line, Span { start: 0, end: line.size }).kind is :fence(_)
}

// Returns the line's fence, if it has nothing else but > marks and space.
fn Line.closing_fence(self) -> Fence? {
  if @kind is :fence(fence) and fence.is_bare and not @is_item { fence } else { none }
}

fn Line.closes(self, opening: Line) -> Bool {
  opening.kind is :fence(opened)
    and @closing_fence() is some(fence)
    and fence.mark == opened.mark
    and fence.size >= opened.size
    and @depth == opening.depth
}

// Returns the blocks from `start` on, in order. Every line is in one.
pub fn split(text: Str, start: Size) -> List<Block> {
  lines = lines_from(text, start)
  openings = closed_openings(lines)
  var blocks = List<Block>(), first = 0
  while first < lines.size {
    is_code = openings.has(first)
    group = if is_code { leading_code(lines[first..]) } else { leading_prose(lines[first..]) }
    if is_code {
      blocks.push(Block { span: span_of(group), is_code })
    } else {
      add_passages(edit blocks, group)
    }

    first += group.size
  }

  blocks
}

fn lines_from(text: Str, start: Size) -> List<Line> {
  var lines = List<Line>(), at = start
  while at < text.size {
    end = line_end(text, at)
    lines.push(Line.read(text, Span { start: at, end }))
    at = end + 1
  }

  lines
}

// Returns the number of each line that a later one closes. A fence that's never closed makes no
// block, so it can't hide the links below it from a rename. Searching on from each of those would
// be slow in a note that has many.
fn closed_openings(lines: [Line]) -> Set<Size> {
  // The longest closing fence below, for each mark and depth.
  var longest = Map<(u8, Size), Size>(), openings = Set<Size>()
  for number, line in reverse lines {
    :fence(fence) = line.kind else continue
    edit size = longest.get_or_insert((fence.mark, line.depth), 0)
    if size >= fence.size {
      openings.add(number)
    } else if line.closing_fence() is not none {
      size = fence.size
    }
  }

  openings
}

fn leading_code(lines: [Line]) -> [Line] {
  inside = lines[1..].find_where(line => line.closes(lines[0])) else panic("the block is closed")
  lines[..inside + 2]
}

// Returns the first line and those that follow on from it. As in Markdown, they may leave out some
// of its > marks.
fn leading_prose(lines: [Line]) -> [Line] {
  if lines[0].kind is :fence(_) | :apart { return lines[..1] }
  following = lines[1..].find_where(
    line => line.kind is :fence(_) | :apart or line.is_item or line.depth > lines[0].depth
  )
  if following is some(count) { lines[..count + 1] } else { lines }
}

// Each row is a passage of its own. From the line above a divider on, a row needs no bar.
fn add_passages(edit blocks: List<Block>, lines: [Line]) {
  divider = lines.find_where(line => line.kind is :divider)
  var first = 0
  for next in 1..=lines.size {
    is_last = next == lines.size
      or lines[next - 1].kind is :row
      or lines[next].kind is :row
      or (divider is some(number) and next + 1 >= number)
    if is_last {
      blocks.push(Block { span: span_of(lines[first..next]), is_code: false })
      first = next
    }
  }
}

fn span_of(lines: [Line]) -> Span {
  Span { start: lines[0].span.start, end: lines[lines.size - 1].span.end }
}
