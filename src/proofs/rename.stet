// The lemmas behind rename_rules.stet.
part of rename

// Picking a note's changes out of the whole list gives back those that were put in for it.
proof fn changes_by_path(pages: [Frozen<Page>], source: Frozen<Page>, repair: PageRepair) {
  require is_listing(pages)
  require every page in pages { repair.changes_in(page) returns _ }
  require every page in pages { page.path != source.path or page == source }
  claim pages
      .flat_map(page => repair.changes_in(page))
      .filter(change => change.source.path == source.path)
    == if pages.has(source) { repair.changes_in(source) } else { [] }

  if pages.last() is some(last) {
    spec earlier = pages[..pages.size - 1]
    changes_by_path(earlier, source, repair)

    // Only the last page's changes are new, and they're all picked or all left.
    prove repair.changes_in(last).filter(change => change.source.path == source.path)
      == if last.path == source.path { repair.changes_in(last) } else { [] }

    // No earlier page has its path.
    prove if last.path == source.path {
      not earlier.has(source) and pages.has(source)
    } else {
      earlier.has(source) == pages.has(source)
    }
  }
}

// Where a link leads depends only on the keys, and on the order of the paths that share one.
proof fn end_is_kept(
  book: Notebook,
  page: Frozen<Page>,
  title: Str,
  to: Str,
  after: [Frozen<Page>],
  source: Int,
  was: Link,
  now: Link,
  end: Int,
) {
  require is_listing(book.pages), book.pages.has(page), title == page.title or not title.is_empty()
  require after.size == book.pages.size, 0 <= source < after.size, 0 <= end < after.size
  require every other in book.pages {
    other.path == page.path
      or (other.path != to and (title == page.title or other.key != titles.key(title)))
  }

  require if title == page.title and was.names(page.key) {
    is_first_of_title(book, page.value, to) == is_first_of_title(book, page.value, page.path)
  }

  require every number, other in book.pages {
    if other.path == page.path {
      after[number].key == titles.key(title) and after[number].path == to
    } else {
      after[number].key == other.key and after[number].path == other.path
    }
  }

  require titles.key(title) == page.key or not was.names(titles.key(title))
  require is_same_link(was, now, repoints_links(book, page.value, title), page.key, title)

  claim leads_to(after, after[source].value, now, after[end].value)
    == leads_to(book.pages, book.pages[source].value, was, book.pages[end].value)

  prove every other in book.pages { other.path != page.path or other.key == page.key }

  // If the page keeps a title that's shared, it's first just if it's ahead of the first namesake.
  if book.pages.find_where(other => other.path != page.path and other.key == page.key)
      is some(rival) {
    spec namesake = book.pages[rival]
    prove every other in book.pages {
      other.path == page.path or other.key != page.key or namesake.path <= other.path
    }

    prove after[rival].path == namesake.path and after[rival].key == page.key
    prove is_first_of_title(book, page.value, to) == (to < namesake.path)
    prove is_first_of_title(book, page.value, page.path) == (page.path < namesake.path)
  }

  // A new title is one that no other page has, and a title that's kept changes no link.
  prove if title != page.title {
    leads_to(after, after[source].value, now, after[end].value)
      == leads_to(book.pages, book.pages[source].value, was, book.pages[end].value)
  }

  prove if title == page.title { now.page == was.page and titles.key(title) == page.key }
}

// Which heading a name leads to depends only on the headings' names.
proof fn names_lead_alike(was: Outline, now: Outline) {
  require has_same_headings(was, now)
  claim every name: Text { now.heading_number(name) == was.heading_number(name) }
}
