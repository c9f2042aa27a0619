// What's proved of a whole notebook, before and after a rename. None of this is compiled.
part of rename

// Whether these could be the pages of a folder: each is a note, with a path of its own.
spec fn is_listing(pages: [Frozen<Page>]) -> Bool {
  (every page in pages { titles.is_note(page.path) }) and every j in 0..pages.size {
    every i in 0..j { pages[i].path != pages[j].path }
  }
}

// A note's text with the changes that the preview lists for it, and no others.
spec fn Plan.previewed(self, source: Page) -> [u8] {
  changed(source.text, @changes.filter(change => change.source.path == source.path))
}

// The journal keeps only the plan's paths and whether it has changes, and `finish_rename` works out
// the repairs again from those. If a note is as it was, its repair is just what the preview listed.
pub proof fn repairs_are_as_previewed(
  book: Notebook,
  page: Page,
  title: Str,
  planned: Plan,
  source: Frozen<Page>,
) {
  require is_listing(book.pages), titles.is_note(page.path), book.pages.has(source)
  require plan(book, page, title) returns found and found == planned
  require every other in book.pages { changes_in(other, page.key, title) returns _ }
  require source.links_to(page.key) returns _

  claim titles.key(FileName.of(planned.from).title) == page.key
  claim FileName.of(planned.to).title == title
  claim if not planned.changes.is_empty() and source.links_to(page.key) {
    repaired(source, page.key, title) is some(text) and text == planned.previewed(source.value)
  } else {
    source.text == planned.previewed(source.value)
  }

  if not planned.changes.is_empty() { changes_by_path(book.pages, source, page.key, title) }
  spec listed = planned.changes.filter(change => change.source.path == source.path)
  prove if planned.changes.is_empty() {
    listed.is_empty()
  } else {
    listed == changes_in(source, page.key, title)
  }

  prove if not source.links_to(page.key) { listed.is_empty() }
  prove if listed.is_empty() { changed(source.text, listed) == source.text }
  prove changed(source.text, listed) == planned.previewed(source.value)
}

proof fn changes_by_path(pages: [Frozen<Page>], source: Frozen<Page>, old_key: Str, title: Str) {
  require is_listing(pages)
  require every page in pages { changes_in(page, old_key, title) returns _ }
  require every page in pages { page.path != source.path or page == source }
  claim pages
      .flat_map(page => changes_in(page, old_key, title))
      .filter(change => change.source.path == source.path)
    == if pages.has(source) { changes_in(source, old_key, title) } else { [] }

  if not pages.is_empty() {
    changes_by_path(pages[..pages.size - 1], source, old_key, title)
  }
}
