// The lemmas behind rename_rules.stet.
part of rename

// Picking a note's changes out of the whole list gives back those that were put in for it.
proof fn changes_by_path(pages: [Frozen<Page>], source: Frozen<Page>, repair: Repair) {
  require is_listing(pages)
  require every page in pages { changes_in(page, repair) returns _ }
  require every page in pages { page.path != source.path or page == source }
  claim pages
      .flat_map(page => changes_in(page, repair))
      .filter(change => change.source.path == source.path)
    == if pages.has(source) { changes_in(source, repair) } else { [] }

  if pages.last() is some(last) {
    spec earlier = pages[..pages.size - 1]
    changes_by_path(earlier, source, repair)

    // Only the last page's changes are new, and they're all picked or all left.
    prove changes_in(last, repair).filter(change => change.source.path == source.path)
      == if last.path == source.path { changes_in(last, repair) } else { [] }

    // No earlier page has its path.
    prove if last.path == source.path {
      not earlier.has(source) and pages.has(source)
    } else {
      earlier.has(source) == pages.has(source)
    }
  }
}

// Where a link leads depends only on the keys, and on the order of the paths that share one.
proof fn end_is_kept(
  book: Notebook,
  page: Frozen<Page>,
  title: Str,
  after: [Frozen<Page>],
  source: Int,
  was: Link,
  now: Link,
  end: Int,
) {
  require is_listing(book.pages), book.pages.has(page), not title.is_empty()
  require after.size == book.pages.size, 0 <= source < after.size, 0 <= end < after.size
  require every other in book.pages { other.path == page.path or other.key != titles.key(title) }
  require every number, other in book.pages {
    if other.path == page.path {
      after[number].key == titles.key(title)
    } else {
      after[number].key == other.key and after[number].path == other.path
    }
  }

  require titles.key(title) == page.key or not was.names(titles.key(title))
  require is_same_link(was, now, repoints_links(book, page.value, title), page.key, title)

  claim leads_to(after, after[source].value, now, after[end].value)
    == leads_to(book.pages, book.pages[source].value, was, book.pages[end].value)

  prove every other in book.pages { other.path != page.path or other.key == page.key }

  if book.pages.first_where(other => other.key == page.key) is some(first) {
    prove book.pages.has(first) and first.key == page.key
    prove every other in book.pages { other.key != page.key or first.path <= other.path }
  }
}

// Which heading a name leads to depends only on the headings' names.
proof fn names_lead_alike(was: Outline, now: Outline) {
  require has_same_headings(was, now)
  claim every name: Text { now.heading_number(name) == was.heading_number(name) }
}
