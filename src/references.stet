// What points at a page from the other pages, and what could.
import ./mentions { Lexicon }
import ./notebook { Notebook, Page }
import ./outline { Span }

pub type Kind = link | mention

// A place in `source` that names the page.
pub data Reference { kind: Kind, source: Frozen<Page>, span: Span }

// Returns the links to this page and then the mentions of it, each in order of their paths.
pub fn to_page(book: Notebook, page: Page) -> List<Reference> {
  // No link reaches a page whose title belongs to another.
  if book.titled(page.title)?.path != page.path { return [] }
  others = book.pages.filter(other => other.path != page.path)

  var found = List<Reference>()
  for source in others {
    for placed in source.outline.links {
      if placed.link.names(page.key) {
        found.push(Reference { kind: :link, source, span: placed.span })
      }
    }
  }

  lexicon = Lexicon.of(book)
  for source in others {
    if not source.folded_text.contains(page.key) { continue }
    for mention in lexicon.mentions_in(source.value) {
      if mention.key == page.key {
        found.push(Reference { kind: :mention, source, span: mention.span })
      }
    }
  }

  found
}
