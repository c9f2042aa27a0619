// What points at a page from the other pages.
import ./notebook { Notebook, Page }
import ./outline { Span }

// A place in `source` that points at the page.
pub data Reference { source: Frozen<Page>, span: Span }

// Returns the links to this page from other pages, in order of their paths.
pub fn to_page(book: Notebook, page: Page) -> List<Reference> {
  var found = List<Reference>()
  for source in book.pages {
    if source.path == page.path { continue }
    for placed in source.outline.links {
      if book.titled(placed.link.page)?.path == page.path {
        found.push(Reference { source, span: placed.span })
      }
    }
  }

  found
}
