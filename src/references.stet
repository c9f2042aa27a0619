// What points at a page from the other pages, and what could.
import ./mentions { Lexicon }
import ./notebook { Notebook, Page }
import ./outline { Span, heading_key }
import ./titles

// A link is broken if it names a heading that the page lacks.
pub type Kind = broken | link | mention

// A place in `source` that names the page.
pub data Reference { kind: Kind, source: Frozen<Page>, span: Span }

// Returns the heading that a broken link names.
pub fn Reference.missing_heading(self) -> Text? {
  if @kind is :broken { @source.outline.links_in(@span)[0].link.heading } else { none }
}

// Returns the broken links to this page, the other links and then the mentions of it, each in order
// of their paths.
pub fn to_page(book: Notebook, page: Page) -> List<Reference> {
  links_to(book, page) + mentions_of(book, page)
}

// Returns what `to_page` found, brought up to date with the page's headings. Mentions don't depend
// on those, and take much longer to find.
pub fn relabeled(found: [Reference], book: Notebook, page: Page) -> List<Reference> {
  links_to(book, page) + found.filter(reference => reference.kind is :mention)
}

// No link reaches a page whose title belongs to another.
fn sources_for(book: Notebook, page: Page) -> List<Frozen<Page>> {
  if book.titled(page.title)?.path != page.path { return [] }
  book.pages.filter(other => other.path != page.path)
}

fn links_to(book: Notebook, page: Page) -> List<Reference> {
  keys = Set.of(page.outline.headings.map(heading => copy heading.key))
  var broken = List<Reference>(), working = List<Reference>()
  for source in sources_for(book, page) {
    for placed in source.outline.links {
      if not placed.link.names(page.key) { continue }
      if placed.link.heading.is_empty() or keys.has(heading_key(placed.link.heading)) {
        working.push(Reference { kind: :link, source, span: placed.span })
      } else {
        broken.push(Reference { kind: :broken, source, span: placed.span })
      }
    }
  }

  broken + working
}

fn mentions_of(book: Notebook, page: Page) -> List<Reference> {
  var found = List<Reference>()
  lexicon = Lexicon.of(book)
  for source in sources_for(book, page) {
    if not source.folded_text.contains(page.key) { continue }
    for mention in lexicon.mentions_in(source.value) {
      if mention.key == page.key {
        found.push(Reference { kind: :mention, source, span: mention.span })
      }
    }
  }

  found
}

// Returns the text of the mention's note, with the mention as a link to the page. Returns none if
// that would change anything else, as it could where it joins two lines that each have a backtick.
pub fn with_link(book: Notebook, page: Page, mention: Reference) -> Text? {
  claim if result is some(text) {
    gains_link(book, mention.source.value, Page.new(mention.source.path, text), page.path)
  }

  was = mention.source.value
  now = Page.new(was.path, mentions.linked(was.text, mention.span))
  var links = now.outline.bare_links()
  added = links.remove(
    try now.outline.links.find_where(placed => placed.span.start == mention.span.start)
  )
  is_faithful = book.reach(now, added) == :place(page.path, 0)
    and links == was.outline.bare_links()
    and now.outline.heading_names() == was.outline.heading_names()
    and words_of(now) == words_of(was)
  if is_faithful { now.text } else { none }
}

// Whether the note has one more link, which reaches this path. Its other links, its headings and
// its words have to be as they were.
pub spec fn gains_link(book: Notebook, was: Page, now: Page, path: Str) -> Bool {
  now.outline.heading_names() == was.outline.heading_names()
    and words_of(now) == words_of(was)
    and any index, added in now.outline.bare_links() {
      now.outline.bare_links().without(index) == was.outline.bare_links()
        and book.reach(now, added) is :place(reached, 0)
        and reached == path
    }
}

fn words_of(page: Page) -> Text {
  titles.tidy(page.outline.displayed(page.text, Span { start: 0, end: page.text.size }))
}
