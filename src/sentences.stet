// Quotes the sentence around a link or a mention.
import ./blocks { digits }
import ./notebook { Page }
import ./outline { Span, byte_order_mark, line_end, line_start }
import ./wrapping { continues_after }

// How many bytes to quote on each side, from a sentence that goes on and on.
const max_context = 400

const abbreviations =
  Set.of("al cf dr e.g eq fig i.e mr mrs ms pp prof st vol vs".split(' ').map(word => copy word))

// A sentence as it reads, on one line, with `focus` as the part that it was quoted for.
pub data Quote { before: Text, focus: Text, after: Text }

// `span` is a whole link, or text that's outside any link.
pub fn quote(page: Page, span: Span) -> Quote {
  lines = lines_around(page.text, span)
  start = safe_cut(page, max(lines.start, span.start - max_context))
  end = max(safe_cut(page, min(lines.end, span.end + max_context)), span.end)
  before = one_line(page, start, span.start)
  focus = one_line(page, span.start, span.end)
  text = before + focus + one_line(page, span.end, end)

  sentence = sentence_around(text, Span { start: before.size, end: before.size + focus.size })
  opening = if sentence.start == 0 and start > lines.start { "…" } else { "" }
  closing = if sentence.end == text.size and end < lines.end { "…" } else { "" }
  Quote {
    before: opening + text[sentence.start..before.size].trim_start(),
    focus,
    after: text[before.size + focus.size..sentence.end].trim_end() + closing,
  }
}

// Returns the lines that the text runs on over. It stops looking once it's past what would be
// quoted.
fn lines_around(text: Str, span: Span) -> Span {
  var start = line_start(text, span.start), end = line_end(text, span.end)
  while start > 0 and span.start - start <= max_context and continues_after(text, start - 1) {
    start = line_start(text, start - 1)
  }

  while end < text.size and end - span.end <= max_context and continues_after(text, end) {
    end = line_end(text, end + 1)
  }

  Span { start, end }
}

// Moves a position back until it's inside neither a character nor a link.
fn safe_cut(page: Page, at: Size) -> Size {
  var cut = at
  while not page.text.is_boundary(cut) { cut -= 1 }
  page.outline.links_in(Span { start: cut, end: cut }).first()?.span.start else cut
}

// Returns the text as it reads, with each run of space as one space.
fn one_line(page: Page, start: Size, end: Size) -> Text {
  var line = ""
  for char in page.outline.displayed(page.text, Span { start, end })
      .trim_prefix(byte_order_mark).chars {
    if not char.is_space() {
      line.push_char(char)
    } else if not line.ends_with(" ") {
      line.push(' ')
    }
  }

  line
}

// A link's wording may itself look like the end of a sentence, so a stop inside it doesn't count.
fn sentence_around(text: Str, focus: Span) -> Span {
  var start = 0, at = 0
  for char in text.chars {
    stop = at
    at += char.utf8_size()
    if char is not '.' | '!' | '?' | '。' | '！' | '？' { continue }

    end = after_closers(text, at)
    if char is '.' | '!' | '?' and text.get(end) != ' ' { continue }

    // The D in a link to "Vitamin D" isn't an initial.
    if char == '.' and stop != focus.end and ends_in_abbreviation(text[..stop]) { continue }
    if end <= focus.start { start = end } else if end >= focus.end { return Span { start, end } }
  }

  Span { start, end: text.size }
}

// Skips the quotes and brackets that close along with a sentence.
fn after_closers(text: Str, from: Size) -> Size {
  var end = from
  for char in text[from..].chars {
    if char is not '"' | '\'' | ')' | '*' | '_' | '”' | '’' | '»' | '」' { break }
    end += char.utf8_size()
  }

  end
}

// An initial counts too, and so does the number of a list's item.
fn ends_in_abbreviation(text: Str) -> Bool {
  (_, last_word) = text.cut_last(' ')
  word = (last_word else text).trim_start_chars("(").lower_ascii()
  is_initial = word.size == 1 and word[0].is_letter()
  is_initial or abbreviations.has(word) or text.trim_start().trim_start_chars(digits).is_empty()
}
