// The pages of a notebook, as they are in their files.
import ./links { Link }
import ./outline { Outline }
import ./titles { FileName }

pub type Page {
  pub readonly path: Text,  // below the notebook's folder
  pub readonly title: Text,
  pub readonly key: Text,
  pub readonly text: Text,
  pub readonly outline: Outline,
  // The text in the form of a key, to tell quickly that it doesn't mention a title.
  pub readonly folded_text: Text,
  // A file that isn't UTF-8 is never written, since its encoding is a guess.
  pub readonly is_read_only: Bool,
}

pub fn Page.new(path: Str, text: Str, is_read_only: Bool = false) -> Page {
  title = FileName.of(path).title
  Page {
    path,
    title,
    key: titles.key(title),
    text,
    outline: Outline.of(text),
    folded_text: titles.key(text),
    is_read_only,
  }
}

pub fn Page.from_file(path: Str, contents: [u8]) -> Page {
  if contents.utf8() is some(text) { return Page.new(path, text) }
  Page.new(path, guess_text(contents), is_read_only: true)
}

// Reads UTF-16 if there's a byte-order mark, and otherwise Latin-1.
fn guess_text(contents: [u8]) -> Text {
  match contents {
    [0xff, 0xfe, ..] => Text.from_utf16(contents[2..].chunks(2).filter_map(pair => pair.le16(0)))
    [0xfe, 0xff, ..] => Text.from_utf16(contents[2..].chunks(2).filter_map(pair => pair.be16(0)))
    else => Text.from_latin1(contents)
  }
}

// Whether any of its links names the title that has this key.
pub fn Page.links_to(self, key: Str) -> Bool {
  @outline.links.any(placed => placed.link.names(key))
}

pub type Notebook {
  pub readonly pages: List<Frozen<Page>>,  // in order of their paths
  // The position in `pages` of the first page that has each key.
  positions: Map<Text, Size>,
}

pub fn Notebook.new(take pages: List<Frozen<Page>>) -> Notebook {
  pages.sort_by(page => page.path[..])
  var positions = Map<Text, Size>()
  for position, page in pages { _ = positions.get_or_insert(page.key, position) }
  Notebook { pages, positions }
}

// Returns the page that this title stands for. If several files have it, that's the first by path.
pub fn Notebook.titled(self, title: Str) -> Frozen<Page>? {
  @pages[try @positions.get(titles.key(title))]
}

// Returns the pages that a link can reach.
pub fn Notebook.linkable_pages(self) -> List<Frozen<Page>> {
  @positions.values()
    .map(position => @pages[position])
    .filter(page => titles.problem(page.title) is none)
}

// Returns a title that no page has, for another version of the page with this one.
pub fn Notebook.spare_title(self, title: Str) -> Text {
  var number = 1
  while @titled("{title} (copy {number})") is not none { number += 1 }
  "{title} (copy {number})"
}

pub fn Notebook.at(self, path: Str) -> Frozen<Page>? {
  page = try @pages.get(@pages.partition_point(page => page.path < path))
  if page.path == path { page } else { none }
}

// Where a link leads. A place is a page's path and a position in its text.
pub type Destination = place(path: Text, at: Size) | missing_heading(path: Text) | missing_page

// `source` is the page that holds the link. It may be newer than the notebook's copy.
pub fn Notebook.reach(self, source: Page, link: Link) -> Destination {
  if link.page.is_empty() { return source.find(link.heading) }
  page = @titled(link.page) else return :missing_page
  if page.path == source.path { source.find(link.heading) } else { page.value.find(link.heading) }
}

fn Page.find(self, heading: Str) -> Destination {
  if heading.is_empty() { return :place(@path, 0) }
  found = @outline.heading_named(heading) else return :missing_heading(@path)
  :place(@path, found.span.start)
}
