// Finds titles in a note's plain text, where they could become links.
import unicode
import ./notebook { Notebook, Page }
import ./outline { Span }
import ./sentences
import ./titles

// A place where whole words spell the title that has this key. `length` is in characters.
pub data Mention { span: Span, key: Text, length: Size }

fn Mention.beats(self, other: Mention) -> Bool {
  @length > other.length or (@length == other.length and @span.start < other.span.start)
}

// Where titles overlap, keeps the longest, or the earlier of two that are as long.
pub fn longest(found: [Mention]) -> List<Mention> {
  // A title is never suggested where it overlaps a longer one.
  claim every kept in result {
    found.has(kept) and every other in found {
      if kept.span.overlaps(other.span) { other.length <= kept.length }
    }
  }

  // A title is suggested if it's longer than every other that it overlaps.
  claim every mention in found {
    result.has(mention) or any other in found {
      other != mention and mention.span.overlaps(other.span) and other.length >= mention.length
    }
  }

  // Linking one suggestion never cuts into another that begins elsewhere.
  claim every first in result {
    every second in result {
      if first.span.overlaps(second.span) { first.span.start == second.span.start }
    }
  }

  found.filter(
    mention => not found.any(other => mention.span.overlaps(other.span) and other.beats(mention))
  )
}

// The titles to look for. `beginnings` has each key's first word, its first two, and so on.
pub type Lexicon { keys: Set<Text> = Set(), beginnings: Set<Text> = Set() }

pub fn Lexicon.of(book: Notebook) -> Lexicon {
  var lexicon = Lexicon {}
  for page in book.linkable_pages() {
    lexicon.keys.add(page.key)
    for word in words_in(page.key, Span { start: 0, end: page.key.size }) {
      lexicon.beginnings.add(page.key[..word.end])
    }
  }

  lexicon
}

// Returns the mentions to suggest, in the order of the text.
pub fn Lexicon.mentions_in(self, page: Page) -> List<Mention> {
  // Mentions compete only within a group that's joined by overlaps.
  var suggested = List<Mention>(), group = List<Mention>(), group_end = 0
  for span in plain_spans(page) {
    words = words_in(page.text, span)
    for first, word in words {
      if word.start >= group_end and not group.is_empty() {
        suggested.append(longest(replace(edit group, [])))
      }

      for mention in @titles_starting(page.text, words[first..]) {
        group_end = max(group_end, mention.span.end)
        group.push(mention)
      }
    }
  }

  suggested + longest(group)
}

// Returns each title that the first few of these words spell.
fn Lexicon.titles_starting(self, text: Str, words: [Span]) -> List<Mention> {
  var found = List<Mention>()
  for last, word in words {
    if last > 0 and ends_paragraph(text, Span { start: words[last - 1].end, end: word.start }) {
      break
    }

    span = Span { start: words[0].start, end: word.end }
    key = titles.key(text[span.start..span.end])
    if not @beginnings.has(key) { break }
    if @keys.has(key) { found.push(Mention { span, length: key.char_count(), key }) }
  }

  found
}

fn ends_paragraph(text: Str, gap: Span) -> Bool {
  text[gap.start..gap.end].find('\n') is some(distance)
    and not sentences.continues_after(text, gap.start + distance)
}

// Returns the parts of a page that aren't links, code or addresses.
fn plain_spans(page: Page) -> List<Span> {
  var taken = page.outline.links.map(placed => placed.span) + page.outline.code
  taken.append(addresses(page.text, "://") + addresses(page.text, "]("))
  taken.sort_by_int(span => span.start)

  var plain = List<Span>(), at = 0
  for span in taken {
    if span.start > at { plain.push(Span { start: at, end: span.start }) }
    at = max(at, span.end)
  }

  plain + [Span { start: at, end: page.text.size }]
}

// Returns each unbroken run of text that has this mark of a URL or a Markdown link.
fn addresses(text: Str, mark: Str) -> List<Span> {
  var found = List<Span>(), end = 0
  while text.bytes[end..].find_bytes(mark) is some(distance) {
    var start = end + distance
    end = start
    while start > 0 and not text[start - 1].is_space() { start -= 1 }
    while end < text.size and not text[end].is_space() { end += 1 }
    found.push(Span { start, end })
  }

  found
}

// Splits text into runs of letters and digits, and single characters of any other kind but space.
fn words_in(text: Str, span: Span) -> List<Span> {
  var words = List<Span>(), at = span.start, is_in_word = false
  for char in text[span.start..span.end].chars {
    end = at + char.utf8_size()
    kind = kind_of(char)
    is_attached = words.last()?.end == at and (kind is :mark or (kind is :letter and is_in_word))
    if is_attached {
      words[words.size - 1].end = end
    } else {
      if kind is not :space { words.push(Span { start: at, end }) }
      is_in_word = kind is :letter
    }

    at = end
  }

  words
}

type CharKind = letter | mark | single | space

fn kind_of(char: Char) -> CharKind {
  if char is 'a'..='z' | 'A'..='Z' | '0'..='9' { return :letter }
  if char.is_space() { return :space }
  if unicode.category(char) is :nonspacing_mark | :spacing_mark | :enclosing_mark { return :mark }
  if not (unicode.is_letter(char) or unicode.is_digit(char)) { return :single }

  // These scripts have no spaces between their words, so a title may begin at any character.
  if unicode.script(char) is :han | :hiragana | :katakana | :thai | :lao | :khmer | :myanmar {
    :single
  } else {
    :letter
  }
}

// Returns the text with this mention as a link. A link has to be on one line, so one that was
// wrapped over two joins them.
pub fn linked(text: Str, span: Span) -> Text {
  "{text[..span.start]}[[{titles.tidy(text[span.start..span.end])}]]{text[span.end..]}"
}
