// What's proved of a whole notebook, before and after a rename. None of this is compiled.
// A `require` that ends in `returns _` only says that the call doesn't panic or run out of memory.
part of rename

// Whether these could be the pages of a folder: each is a note, with a path of its own.
spec fn is_listing(pages: [Frozen<Page>]) -> Bool {
  (every page in pages { titles.is_note(page.path) }) and every j in 0..pages.size {
    every i in 0..j { pages[i].path != pages[j].path }
  }
}

// A note's text with the changes that the preview lists for it, and no others.
spec fn PagePlan.previewed(self, source: Page) -> [u8] {
  changed(source.text, @changes.filter(change => change.source.path == source.path))
}

// The journal keeps only the plan's `repair`, and `finish_rename` works out the changes again from
// that. If a note is as it was, its repair is just what the preview listed.
pub proof fn repairs_are_as_previewed(
  book: Notebook,
  page: Frozen<Page>,
  folder: Str,
  title: Str,
  planned: PagePlan,
  source: Frozen<Page>,
) {
  require is_listing(book.pages), book.pages.has(page)
  require plan(book, page.value, folder, title) returns found and identical(found, planned)
  require every other in book.pages { planned.repair.changes_in(other) returns _ }
  require every other in book.pages { other.links_to(page.key) returns _ }
  require book.pages.has(source)

  claim titles.key(FileName.of(planned.repair.from).title) == page.key
  claim FileName.of(planned.repair.to).title == title
  claim if planned.repair.repoints and source.links_to(page.key) {
    planned.repair.affects(source.value)
  }

  claim if planned.repair.affects(source.value) {
    repaired(source, :page(planned.repair)) is some(text)
      and text == planned.previewed(source.value)
  } else {
    source.text == planned.previewed(source.value)
  }

  changes_by_path(book.pages, source, planned.repair)
  spec listed = planned.changes.filter(change => change.source.path == source.path)
  prove listed == planned.repair.changes_in(source)
  prove if listed.is_empty() { changed(source.text, listed) == source.text }
  prove changed(source.text, listed) == planned.previewed(source.value)
}

// Whether `after` has the pages that the preview promises, in the order that they had.
spec fn PagePlan.leaves(self, before: [Frozen<Page>], after: [Frozen<Page>]) -> Bool {
  after.size == before.size and every number, was in before {
    after[number].path == (if was.path == @repair.from { @repair.to } else { was.path })
      and after[number].text == @previewed(was.value)
  }
}

// After a rename, each note has the headings that it had, in order, so a name leads to the same
// one of them. If a Markdown link in it is repaired, some may be renamed: see `heading_is_kept`.
// It has the same links too, apart from the new title.
// - The links and headings are those that `Outline.of` finds, which is only tested.
pub proof fn outlines_are_kept(
  book: Notebook,
  page: Frozen<Page>,
  folder: Str,
  title: Str,
  planned: PagePlan,
  after: [Frozen<Page>],
  source: Int,
) {
  require is_listing(book.pages), book.pages.has(page)
  require plan(book, page.value, folder, title) returns found and identical(found, planned)
  require every other in book.pages { planned.repair.changes_in(other) returns _ }
  require every other in book.pages { other.links_to(page.key) returns _ }
  require planned.leaves(book.pages, after)
  require 0 <= source < after.size

  spec was = book.pages[source]
  spec now = after[source]
  claim now.key == if was.path == page.path { titles.key(title) } else { was.key }
  claim now.outline.headings.size == was.outline.headings.size
  claim planned.repair.retargets(was.value) or has_same_headings(was.outline, now.outline)
  claim every name: Text {
    planned.repair.retargets(was.value)
      or now.outline.heading_number(name) == was.outline.heading_number(name)
  }

  claim has_same_links(
    was.outline,
    now.outline,
    repoints_links(book, page.value, title),
    page.key,
    title,
  )

  repairs_are_as_previewed(book, page, folder, title, planned, was)
  prove if planned.repair.affects(was.value) {
    planned.repair.is_faithful(was.value, now.text)
  } else {
    now.outline == was.outline
  }

  if has_same_headings(was.outline, now.outline) { names_lead_alike(was.outline, now.outline) }
  prove if was.links_to(page.key) {
    planned.repair.repoints == repoints_links(book, page.value, title)
  }

  prove has_same_links(was.outline, now.outline, planned.repair.repoints, page.key, title)
}

// After a rename, a link has the wording and names the heading that it did. It leads to the page
// numbered `end` just if it did before, so one that led nowhere still does.
pub proof fn link_is_kept(
  book: Notebook,
  page: Frozen<Page>,
  folder: Str,
  title: Str,
  planned: PagePlan,
  after: [Frozen<Page>],
  source: Size,
  index: Size,
  end: Size,
) {
  require is_listing(book.pages), book.pages.has(page)
  require plan(book, page.value, folder, title) returns found and identical(found, planned)
  require every other in book.pages { planned.repair.changes_in(other) returns _ }
  require every other in book.pages { other.links_to(page.key) returns _ }
  require planned.leaves(book.pages, after)
  require titles.key(title) returns _
  require every other in book.pages { other.links_to(titles.key(title)) returns _ }
  require source < after.size, end < after.size, index < book.pages[source].outline.links.size

  spec was = book.pages[source].outline.links[index].link
  claim after[source].outline.links.get(index)?.link is some(now)
    and now.wording == was.wording
    and now.heading == was.heading
    and leads_to(after, after[source].value, now, after[end].value)
      == leads_to(book.pages, book.pages[source].value, was, book.pages[end].value)

  prove if titles.key(title) != page.key { not book.pages[source].links_to(titles.key(title)) }

  prove if title == page.title { not displaces_namesake(book, page.value, planned.repair.to) }

  outlines_are_kept(book, page, folder, title, planned, after, source)
  spec link = after[source].outline.links[index].link
  end_is_kept(book, page, title, planned.repair.to, after, source, was, link, end)
}

// After a rename, a link's heading is the same one of those in the page that it leads to, even if a
// Markdown link there has renamed some. If there was no such heading, there still isn't.
pub proof fn heading_is_kept(
  book: Notebook,
  page: Frozen<Page>,
  folder: Str,
  title: Str,
  planned: PagePlan,
  after: [Frozen<Page>],
  source: Size,
  index: Size,
  end: Size,
) {
  require is_listing(book.pages), book.pages.has(page)
  require plan(book, page.value, folder, title) returns found and identical(found, planned)
  require every other in book.pages { planned.repair.changes_in(other) returns _ }
  require every other in book.pages { other.links_to(page.key) returns _ }
  require planned.leaves(book.pages, after)
  require every other in book.pages { planned.repair.retargets(other.value) returns _ }
  require source < after.size, end < after.size, index < book.pages[source].outline.links.size
  require outline_after(book.pages[end], planned.repair) returns _

  spec link = book.pages[source].outline.links[index].link
  claim if leads_to(book.pages, book.pages[source].value, link, book.pages[end].value) {
    after[end].outline.heading_number(link.heading)
      == book.pages[end].outline.heading_number(link.heading)
  }

  spec was = book.pages[end]
  outlines_are_kept(book, page, folder, title, planned, after, end)
  repairs_are_as_previewed(book, page, folder, title, planned, was)
  prove not is_misled(book, source, planned.repair)
  if leads_to(book.pages, book.pages[source].value, link, was.value)
      and planned.repair.retargets(was.value) {
    prove book.find_end(source, link) == end

    // If a heading is renamed, the plan has checked this link. Otherwise the names are the same.
    if outline_after(was, planned.repair) is none {
      names_lead_alike(was.outline, after[end].outline)
    }
  }
}

spec fn has_same_headings(was: Outline, now: Outline) -> Bool {
  now.headings.size == was.headings.size
    and every i in 0..was.headings.size { now.headings[i].name == was.headings[i].name }
}

// The links are the same, except that if they're repointed, those to the old title name the new.
spec fn has_same_links(was: Outline, now: Outline, repoints: Bool, key: Str, title: Str) -> Bool {
  now.links.size == was.links.size and every i in 0..was.links.size {
    is_same_link(was.links[i].link, now.links[i].link, repoints, key, title)
  }
}

spec fn is_same_link(was: Link, now: Link, repoints: Bool, key: Str, title: Str) -> Bool {
  now.wording == was.wording
    and now.heading == was.heading
    and now.page == if repoints and was.names(key) { title } else { was.page }
}

// Whether each link of either kind in this note reaches the page and the heading that it did, or
// still reaches none, and each one in double brackets reads as it did. A heading's rename changes
// no path, so `book` finds the pages in `after` too.
spec fn keeps_links(book: Notebook, after: [Frozen<Page>], source: Size) -> Bool {
  are_links_kept(book, after, source)
    and headings_reached(book, after.map(page => page.outline.anchors()), after[source].value)
      == headings_reached(
        book,
        book.pages.map(page => page.outline.anchors()),
        book.pages[source].value,
      )
}

spec fn are_links_kept(book: Notebook, after: [Frozen<Page>], source: Size) -> Bool {
  (was, now) = (book.pages[source].outline.links, after[source].outline.links)
  now.size == was.size and every index, placed in was {
    is_link_kept(book, after, source, placed.link, now[index].link)
  }
}

spec fn is_link_kept(
  book: Notebook,
  after: [Frozen<Page>],
  source: Size,
  was: Link,
  now: Link,
) -> Bool {
  now.wording == was.wording
    and book.find_end(source, now) == book.find_end(source, was)
    and if book.find_end(source, was) is some(end) {
      after[end].outline.heading_number(now.heading)
        == book.pages[end].outline.heading_number(was.heading)
    }
}

spec fn headings_reached(book: Notebook, anchors: [List<Text>], source: Page) -> [(Int, Int)?] {
  source.outline.markdown_links.map(link => heading_reached(book, anchors, source, link))
}

// A fragment reaches the first heading in its file that has its anchor.
spec fn heading_reached(
  book: Notebook,
  anchors: [List<Text>],
  source: Page,
  link: MarkdownLink,
) -> (Int, Int)? {
  target = try link.target(source.text, source.path)
  end = try book.pages.find_where(page => page.path == target.file)
  (end, try anchors[end].find_where(anchor => anchor == target.anchor))
}
