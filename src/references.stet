// What points at a page from the other pages, and what could.
import ./mentions { Lexicon }
import ./notebook { Notebook, Page }
import ./outline { Span }
import ./titles

pub type Kind = link | mention

// A place in `source` that names the page.
pub data Reference { kind: Kind, source: Frozen<Page>, span: Span }

// Returns the links to this page and then the mentions of it, each in order of their paths.
pub fn to_page(book: Notebook, page: Page) -> List<Reference> {
  // No link reaches a page whose title belongs to another.
  if book.titled(page.title)?.path != page.path { return [] }
  others = book.pages.filter(other => other.path != page.path)

  var found = List<Reference>()
  for source in others {
    for placed in source.outline.links {
      if placed.link.names(page.key) {
        found.push(Reference { kind: :link, source, span: placed.span })
      }
    }
  }

  lexicon = Lexicon.of(book)
  for source in others {
    if not source.folded_text.contains(page.key) { continue }
    for mention in lexicon.mentions_in(source.value) {
      if mention.key == page.key {
        found.push(Reference { kind: :mention, source, span: mention.span })
      }
    }
  }

  found
}

// Returns the text of the mention's note, with the mention as a link to the page. Returns none if
// that would change anything else, as it could where it joins two lines that each have a backtick.
pub fn with_link(book: Notebook, page: Page, mention: Reference) -> Text? {
  claim if result is some(text) {
    gains_link(book, mention.source.value, Page.new(mention.source.path, text), page.path)
  }

  was = mention.source.value
  now = Page.new(was.path, mentions.linked(was.text, mention.span))
  var links = now.outline.bare_links()
  added = links.remove(
    try now.outline.links.find_where(placed => placed.span.start == mention.span.start)
  )
  is_faithful = book.reach(now, added) == :place(page.path, 0)
    and links == was.outline.bare_links()
    and now.outline.heading_names() == was.outline.heading_names()
    and words_of(now) == words_of(was)
  if is_faithful { now.text } else { none }
}

// Whether the note has one more link, which reaches this path. Its other links, its headings and
// its words have to be as they were.
pub spec fn gains_link(book: Notebook, was: Page, now: Page, path: Str) -> Bool {
  now.outline.heading_names() == was.outline.heading_names()
    and words_of(now) == words_of(was)
    and any index, added in now.outline.bare_links() {
      now.outline.bare_links().without(index) == was.outline.bare_links()
        and book.reach(now, added) is :place(reached, 0)
        and reached == path
    }
}

fn words_of(page: Page) -> Text {
  titles.tidy(page.outline.displayed(page.text, Span { start: 0, end: page.text.size }))
}
