// The pages of a notebook, as they are in their files.
import ./links { Link }
import ./outline { Outline }
import ./titles { FileName }

pub type Page {
  pub readonly path: Text,  // below the notebook's folder
  pub readonly title: Text,
  pub readonly key: Text,
  pub readonly text: Text,
  pub readonly outline: Outline,
  // The text in the form of a key, to tell quickly that it doesn't mention a title.
  pub readonly folded_text: Text,
  // A file that isn't UTF-8 is never written, since its encoding is a guess.
  pub readonly is_read_only: Bool,
}
  // What's worked out from the path and the text is never out of date.
  claim @title == FileName.of(@path).title and @key == titles.key(@title)
  claim @outline == Outline.of(@text)

pub fn Page.new(path: Str, text: Str, is_read_only: Bool = false) -> Page {
  claim result.path == path and result.text == text

  title = FileName.of(path).title
  Page {
    path,
    title,
    key: titles.key(title),
    text,
    outline: Outline.of(text),
    folded_text: titles.key(text),
    is_read_only,
  }
}

pub fn Page.from_file(path: Str, contents: [u8]) -> Page {
  if contents.utf8() is some(text) { return Page.new(path, text) }
  Page.new(path, guess_text(contents), is_read_only: true)
}

// UTF-16 is known by its byte-order mark.
fn guess_text(contents: [u8]) -> Text {
  match contents {
    [0xff, 0xfe, ..] => Text.from_utf16(contents[2..].chunks(2).filter_map(pair => pair.le16(0)))
    [0xfe, 0xff, ..] => Text.from_utf16(contents[2..].chunks(2).filter_map(pair => pair.be16(0)))
    else => utf8_or_windows(contents)
  }
}

// What Windows-1252 has for the bytes from 0x80 to 0x9f. Its others are Latin-1's.
const windows_chars = "€\u{81}‚ƒ„…†‡ˆ‰Š‹Œ\u{8d}Ž\u{8f}\u{90}‘’“”•–—˜™š›œ\u{9d}žŸ".char_list()

// Reads as much as it can as UTF-8, so that one stray byte doesn't garble the links elsewhere.
fn utf8_or_windows(contents: [u8]) -> Text {
  var text = "", at = 0
  while contents.get(at) is some(byte) {
    stray = if byte is 0x80..=0x9f { windows_chars[byte - 0x80] } else { Char(byte) }
    (char, size) = contents.decode_char(at) else (stray, 1)
    text.push_char(char)
    at += size
  }

  text
}

// Whether any of its links names the title that has this key.
pub fn Page.links_to(self, key: Str) -> Bool {
  @outline.links.any(placed => placed.link.names(key))
}

// Returns the file that each of its Markdown links names, if that's below the notebook's folder.
pub fn Page.named_files(self) -> List<Text?> {
  @outline.markdown_links.map(link => link.file(@text, @path))
}

// Whether any of its Markdown links names the file at this path.
pub fn Page.names_file(self, path: Str) -> Bool {
  @outline.markdown_links.any(link => link.file(@text, @path) == path)
}

pub type Notebook {
  pub readonly pages: List<Frozen<Page>>,  // in order of their paths
  // The position in `pages` of the first page that has each key.
  positions: Map<Text, Size>,
}
  claim every j in 0..@pages.size {
    every i in 0..j { @pages[i].path <= @pages[j].path }
  }
  // The index has each page's key and no others, and points at the first page that has it.
  claim every key, position in @positions { position < @pages.size and @pages[position].key == key }
  claim every position, page in @pages {
    @positions.get(page.key) is some(first) and first <= position
  }

pub fn Notebook.new(take pages: List<Frozen<Page>>) -> Notebook {
  claim is_permutation(result.pages, old pages)

  pages.sort_by(page => page.path[..])
  var positions = Map<Text, Size>()
  for position, page in pages {
    invariant every key, first in positions { first < position and pages[first].key == key }

    // A later page never takes a key from an earlier one.
    invariant every i in 0..position { positions.get(pages[i].key) is some(first) and first <= i }

    _ = positions.get_or_insert(page.key, position)
  }

  Notebook { pages, positions }
}

// Returns the page that this title stands for. If several files have it, that's the first by path.
pub fn Notebook.titled(self, title: Str) -> Frozen<Page>? {
  claim result == @pages.first_where(page => page.key == titles.key(title))

  @pages[try @positions.get(titles.key(title))]
}

// Returns the position of the page that a link leads to, given that of the page that holds it.
pub fn Notebook.find_end(self, source: Size, link: Link) -> Size? {
  claim result
    == if link.page.is_empty() {
      some(source)
    } else {
      @pages.find_where(page => page.key == titles.key(link.page))
    }

  if link.page.is_empty() { source } else { @positions.get(titles.key(link.page)) }
}

// Returns the pages that a link can reach.
pub fn Notebook.linkable_pages(self) -> List<Frozen<Page>> {
  @positions.values()
    .map(position => @pages[position])
    .filter(page => titles.is_linkable(page.title))
}

pub fn Notebook.at(self, path: Str) -> Frozen<Page>? {
  claim result == @pages.first_where(page => page.path == path)

  @pages[try @find_file(path)]
}

// Returns the position of the page at this path.
pub fn Notebook.find_file(self, path: Str) -> Size? {
  claim result == @pages.find_where(page => page.path == path)

  position = @pages.partition_point(page => page.path < path)
  if @pages.get(position)?.path == path { position } else { none }
}

// Where a link leads. A place is a page's path and a position in its text.
pub type Destination = place(path: Text, at: Size) | missing_heading(path: Text) | missing_page

// Whether a link in `source` leads to `page`. The pages may be in any order.
pub spec fn leads_to(pages: [Frozen<Page>], source: Page, link: Link, page: Page) -> Bool {
  if link.page.is_empty() { return page.path == source.path }
  page.key == titles.key(link.page)
    and every other in pages { other.key != page.key or page.path <= other.path }
}

// Whether this is the top of the page, or the place of the heading if one is named.
spec fn Destination.is_in(self, page: Page, heading: Str) -> Bool {
  number = page.outline.heading_number(heading)
  match self {
    :place(path, at) if heading.is_empty() => path == page.path and at == 0
    :place(path, at) =>
      path == page.path and number is some(n) and at == page.outline.headings[n].span.start
    :missing_heading(path) => path == page.path and not heading.is_empty() and number is none
    :missing_page => false
  }
}

// `source` is the page that holds the link. It may be newer than the notebook's copy.
pub fn Notebook.reach(self, source: Page, link: Link) -> Destination {
  // A link reaches the first page by path that has its title, and the first heading of its name.
  claim if link.page.is_empty() {
    result.is_in(source, link.heading)
  } else if result is :missing_page {
    every page in @pages { page.key != titles.key(link.page) }
  } else {
    any page in @pages {
      leads_to(@pages, source, link, page.value)
        and result.is_in(if page.path == source.path { source } else { page.value }, link.heading)
    }
  }

  if link.page.is_empty() { return source.find(link.heading) }
  page = @titled(link.page) else return :missing_page
  if page.path == source.path { source.find(link.heading) } else { page.value.find(link.heading) }
}

fn Page.find(self, heading: Str) -> Destination {
  if heading.is_empty() { return :place(@path, 0) }
  number = @outline.find_heading(heading) else return :missing_heading(@path)
  :place(@path, @outline.headings[number].span.start)
}
