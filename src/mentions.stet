// Finds titles in a note's plain text, where they could become links.
import unicode
import ./addresses
import ./notebook { Notebook, Page }
import ./outline { Span }
import ./titles
import ./wrapping

// A place where whole words spell the title that has this key. `length` is in characters.
pub data Mention { span: Span, key: Text, length: Size }

fn Mention.beats(self, other: Mention) -> Bool {
  @length > other.length or (@length == other.length and @span.start < other.span.start)
}

// The others have to be in the order of the text.
fn Mention.is_beaten(self, others: [Mention]) -> Bool {
  proved require every j in 0..others.size {
    every i in 0..j { others[i].span.start <= others[j].span.start }
  }

  claim result == any other in others { @span.overlaps(other.span) and other.beats(self) }

  for other in others {
    if other.span.start >= @span.end { break }
    if @span.overlaps(other.span) and other.beats(self) { return true }
  }

  false
}

// Whether the mention was found, and each that overlaps it is shorter, or as long and no earlier.
spec fn wins(found: [Mention], mention: Mention) -> Bool {
  found.has(mention) and every other in found {
    if mention.span.start < other.span.end and other.span.start < mention.span.end {
      other.length < mention.length
        or (other.length == mention.length and mention.span.start <= other.span.start)
    }
  }
}

// Where titles overlap, keeps the longest, or the earlier of two that are as long.
fn longest(take found: List<Mention>) -> List<Mention> {
  claim every mention: Mention { result.has(mention) == wins(old found, mention) }

  // Overlaps can chain through a whole note, so each mention is only compared with those near it.
  found.sort_by_int(mention => mention.span.start)
  var kept = List<Mention>(), first = 0
  for number, mention in found {
    // Those before `first` end too soon to overlap this mention, or any later one.
    invariant 0 <= first <= number
    invariant every i in 0..first {
      every j in number..found.size { found[i].span.end <= found[j].span.start }
    }

    invariant every other: Mention {
      kept.has(other) == (found[..number].has(other) and wins(found, other))
    }

    while first < number and found[first].span.end <= mention.span.start { first += 1 }
    if not mention.is_beaten(found[first..]) { kept.push(mention) }
  }

  kept
}

// The titles to look for. `beginnings` has each key's first word, its first two, and so on.
pub type Lexicon { keys: Set<Text> = Set(), beginnings: Set<Text> = Set() }

pub fn Lexicon.of(book: Notebook) -> Lexicon {
  claim every page in book.linkable_pages() { result.keys.has(page.key) }
  claim every key in result.keys {
    any page in book.linkable_pages() { page.key == key }
  }

  var lexicon = Lexicon {}
  for page in book.linkable_pages() {
    lexicon.keys.add(page.key)
    for word in words_in(page.key, Span { start: 0, end: page.key.size }) {
      lexicon.beginnings.add(page.key[..word.end])
    }
  }

  lexicon
}

// Returns the mentions to suggest, in the order of the text.
pub fn Lexicon.mentions_in(self, page: Page) -> List<Mention> {
  // A title is suggested just if nothing that overlaps it, anywhere in the page, beats it, and it
  // isn't followed by a dot and an ASCII letter or digit.
  claim every mention: Mention {
    result.has(mention)
      == (wins(@titles_in(page), mention)
        and not (page.text.get(mention.span.end) == '.'
          and page.text.get(mention.span.end + 1) is some('a'..='z' | 'A'..='Z' | '0'..='9')))
  }

  // A title that's left out here still beats those it overlaps, which are part of the same name.
  longest(@titles_in(page)).filter(mention => not is_extension(page.text, mention.span.end))
}

// Whether a file's name goes on here, as after the first word of sleep.csv or sleep.2021.txt.
fn is_extension(text: [u8], at: Size) -> Bool {
  text.get(at) == '.' and text.get(at + 1) is some(byte) and (byte.is_letter() or byte.is_digit())
}

// Returns every title that the page's plain text spells, including those that overlap.
fn Lexicon.titles_in(self, page: Page) -> List<Mention> {
  claim every mention in result { @is_title_at(page.text, mention) }
  claim every span in plain_spans(page) {
    every mention in @titles_among(page.text, words_in(page.text, span)) { result.has(mention) }
  }

  plain_spans(page).flat_map(span => @titles_among(page.text, words_in(page.text, span)))
}

spec fn Lexicon.is_title_at(self, text: Str, mention: Mention) -> Bool {
  @keys.has(mention.key)
    and mention.key == key_at(text, mention.span)
    and mention.length == mention.key.char_count()
}

fn key_at(text: Str, span: Span) -> Text { titles.key(text[span.start..span.end]) }

fn Lexicon.titles_among(self, text: Str, words: [Span]) -> List<Mention> {
  claim every mention in result { @is_title_at(text, mention) }
  claim every first in 0..words.size {
    every mention in @titles_starting(text, words[first..]) { result.has(mention) }
  }

  var found = List<Mention>()
  for first in 0..words.size { found.append(@titles_starting(text, words[first..])) }
  found
}

// Returns each title that the first few of these words spell.
fn Lexicon.titles_starting(self, text: Str, words: [Span]) -> List<Mention> {
  claim every mention in result { @is_title_at(text, mention) }
  claim every last in 0..words.size {
    if @reads_up_to(text, words, last)
        and @keys.has(key_at(text, Span { start: words[0].start, end: words[last].end })) {
      any mention in result {
        mention.span == Span { start: words[0].start, end: words[last].end }
      }
    }
  }

  var found = List<Mention>()
  for last, word in words {
    if last > 0 and ends_paragraph(text, Span { start: words[last - 1].end, end: word.start }) {
      break
    }

    span = Span { start: words[0].start, end: word.end }
    key = key_at(text, span)
    if not @beginnings.has(key) { break }
    if @keys.has(key) { found.push(Mention { span, length: key.char_count(), key }) }
  }

  found
}

// Whether the words as far as this one are in one paragraph, and each carries on some title.
spec fn Lexicon.reads_up_to(self, text: Str, words: [Span], last: Int) -> Bool {
  last < words.size and every i in 0..last + 1 {
    @beginnings.has(key_at(text, Span { start: words[0].start, end: words[i].end }))
      and (i == 0
        or not ends_paragraph(text, Span { start: words[i - 1].end, end: words[i].start }))
  }
}

fn ends_paragraph(text: Str, gap: Span) -> Bool {
  text[gap.start..gap.end].find('\n') is some(distance)
    and not wrapping.continues_after(text, gap.start + distance)
}

// Returns the parts of a page that aren't links, code or addresses.
fn plain_spans(page: Page) -> List<Span> {
  var taken = page.outline.links.map(placed => placed.span) + page.outline.code
  taken.append(addresses.find(page.text))
  taken.sort_by_int(span => span.start)

  var plain = List<Span>(), at = 0
  for span in taken {
    if span.start > at { plain.push(Span { start: at, end: span.start }) }
    at = max(at, span.end)
  }

  plain + [Span { start: at, end: page.text.size }]
}

// Splits text into runs of letters and digits, and single characters of any other kind but space.
fn words_in(text: Str, span: Span) -> List<Span> {
  var words = List<Span>(), at = span.start, is_in_word = false
  for char in text[span.start..span.end].chars {
    end = at + char.utf8_size()
    kind = kind_of(char)
    is_attached = words.last()?.end == at and (kind is :mark or (kind is :letter and is_in_word))
    if is_attached {
      words[words.size - 1].end = end
    } else {
      if kind is not :space { words.push(Span { start: at, end }) }
      is_in_word = kind is :letter
    }

    at = end
  }

  words
}

type CharKind = letter | mark | single | space

fn kind_of(char: Char) -> CharKind {
  if char is 'a'..='z' | 'A'..='Z' | '0'..='9' { return :letter }
  if char.is_space() { return :space }
  if unicode.category(char) is :nonspacing_mark | :spacing_mark | :enclosing_mark { return :mark }
  if not (unicode.is_letter(char) or unicode.is_digit(char)) { return :single }

  // These scripts have no spaces between their words, so a title may begin at any character.
  if unicode.script(char) is :han | :hiragana | :katakana | :thai | :lao | :khmer | :myanmar {
    :single
  } else {
    :letter
  }
}

// Returns the text with this mention as a link. A link has to be on one line, so one that was
// wrapped over two joins them.
pub fn linked(text: Str, span: Span) -> Text {
  "{text[..span.start]}[[{titles.tidy(text[span.start..span.end])}]]{text[span.end..]}"
}
