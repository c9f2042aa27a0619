// What a rename has to see to if the page changes folder.
part of rename

pub type Placement = same_folder | filed(OwnLinks)

// Whether a filed page's own Markdown links have yet to be repaired.
pub type OwnLinks = due(Frozen<Targets>) | done

// Each path that has to change, as it's written, and what replaces it.
pub type Targets = Map<Text, Text> where it.size > 0

pub fn OwnLinks.of(take targets: Map<Text, Text>) -> OwnLinks {
  :due(Frozen.of(Targets.of(targets) else return :done))
}

pub fn PageRepair.is_filing(self) -> Bool { @placement is :filed(_) }

pub fn PageRepair.with_own_links_done(self) -> PageRepair {
  PageRepair { ..self, placement: :filed(:done) }
}

// Whether this is the page that changes folder, before its move or after it.
fn PageRepair.is_filed(self, source: Page) -> Bool {
  @is_filing() and (source.path == @from or source.path == @to)
}

// Returns what replaces this path in the filed page, or none if it stays as it is.
fn PageRepair.replacement_for(self, written: Str) -> Text? {
  :filed(:due(targets)) = @placement else return none
  copy try targets.get(written)
}

// Returns each path that has to change in the page's own Markdown links, and what replaces it. No
// replacement is among those paths, so a repair that's made again after a crash changes nothing.
fn own_targets(book: Notebook, page: Page, to: Str) -> Map<Text, Text> {
  claim every _, replacement in result { not result.has(replacement) }

  targets = Map.of_pairs(
    page.outline.markdown_links.filter_map(
      link => (copy link.written_path(page.text), try own_target(book, page, link, to))
    )
  )

  var distinct = copy targets
  for path, target in targets {
    invariant every key, _ in distinct { targets.has(key) }
    invariant every key, replacement in distinct { _rest.has(key) or not targets.has(replacement) }

    var replacement = copy target
    while targets.has(replacement) { replacement = "./{replacement}" }
    distinct[path] = replacement
  }

  distinct
}

// Returns none if the link will do as it is, once its page is at `to`.
fn own_target(book: Notebook, page: Page, link: MarkdownLink, to: Str) -> Text? {
  written = link.written_path(page.text)
  (was, now) = (link.file(page.text, page.path), link.file(page.text, to))
  if was == page.path {
    return if now == to { none } else { markdown.written_name(to) }
  }

  if written.is_empty() or (was is not none and was == now) { return none }

  // A title may have a colon, so what looks like an address may be a note.
  names_note =
    [was, now].any(file => file is some(path) and (path == to or book.at(path) is not none))
  if markdown.is_absolute(written) and not names_note { return none }
  rebased = markdown.rebased(written, page.path, to)
  if rebased == written { none } else { rebased }
}

// Whether the links that name the page's title would reach it, if it were at this path.
spec fn is_first_of_title(book: Notebook, page: Page, path: Str) -> Bool {
  every other in book.pages {
    other.path == page.path or other.key != page.key or path < other.path
  }
}

// Whether links would pass from one page of its title to another, if the page took it to `to`.
spec fn displaces_namesake(book: Notebook, page: Page, to: Str) -> Bool {
  is_first_of_title(book, page, to) != is_first_of_title(book, page, page.path)
    and any source in book.pages { source.links_to(page.key) }
}

fn check_namesakes(book: Notebook, page: Page, to: Str) {
  claim fails == displaces_namesake(book, page, to)

  first =
    book.pages.first_where(other => other.path != page.path and other.key == page.key) else return
  if (to < first.path) != (page.path < first.path)
      and book.pages.any(source => source.links_to(page.key)) {
    fail Refusal.displaced(first.path)
  }
}
