// Finds the web and mail addresses in a note, and whatever looks like a Markdown link. No mention
// is suggested in these, since brackets would break them.
import ./outline { Span }

const marks = ascii_set(":.@]")
const letters = ascii_set_where(byte => byte is 'a'..='z' | 'A'..='Z')

pub fn find(text: Str) -> List<Span> {
  var found = List<Span>(), at = 0
  while text.bytes[at..].find_in(marks) is some(distance) {
    at += distance
    earliest = found.last()?.end else 0
    if text[at..].starts_with("](") {
      found.push(link_like_around(text, at, earliest))
    } else if marks_address(text, at) {
      found.push(address_around(text, at, earliest))
    }

    at = max(at + 1, found.last()?.end else 0)
  }

  found
}

// Whether this is the colon of https://a, the dot of www.a or of a.org/b, or the @ of a@b.
fn marks_address(text: [u8], at: Size) -> Bool {
  name_end = text.skip(at + 1, letters)
  match text[at] {
    ':' => text[at..].starts_with("://")
    '.' => text[..at].last_items(3).equals_no_case_ascii("www")
      or (name_end > at + 2 and text.get(name_end) == '/')
    '@' => name_end > at + 1
      and text[..at].last() is some(byte)
      and (byte.is_letter() or byte.is_digit())
    else => false
  }
}

// Its path may be in any script, so it ends only at a space or at full-width punctuation.
fn address_around(text: Str, mark: Size, earliest: Size) -> Span {
  var start = mark, end = mark
  while start > earliest and text[start - 1] is '!'..='~' { start -= 1 }
  for char in text[mark..].chars {
    if char.is_space() or char is '、' | '。' | '，' | '！' | '？' | '）' | '」' { break }
    end += char.utf8_size()
  }

  Span { start, end }
}

// `middle` is the ] of [wording](target). This is a guess, unlike markdown.stet's reading of the
// links that a rename repairs. It takes any `](`, so it covers a link that's wrapped, unclosed or
// escaped. But it goes back only to the nearest `[` and counts every parenthesis, so it can miss
// part of a real link. So can `find`, if an address in the wording runs on over the `](`.
fn link_like_around(text: [u8], middle: Size, earliest: Size) -> Span {
  var start = middle, end = middle + "](".size, depth = 1
  while start > earliest and text[start] is not '[' | '\n' { start -= 1 }
  while depth > 0 and text.get(end) is some(byte) and byte != '\n' {
    if byte == '(' { depth += 1 }
    if byte == ')' { depth -= 1 }
    end += 1
  }

  Span { start, end }
}
