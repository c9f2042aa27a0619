// Works out what a rename would change, or why it can't be made. Nothing here touches a file.
part rename_rules, proofs/rename

import ./links { Link }
import ./notebook { Notebook, Page, leads_to }
import ./outline { Outline, Span }
import ./titles { FileName }

// Each `path` is the note that's in the way.
pub type Refusal =
  | bad_title(titles.Problem)
  | unchanged
  | taken(path: Text)
  | awaited(path: Text)
  | read_only(path: Text)
  | garbled(path: Text)

pub fn Refusal.message(self) -> Text {
  match self {
    :bad_title(problem) => problem.message
    :unchanged => "That's its title already."
    :taken(path) => "{path} has that title."
    :awaited(path) =>
      "{path} links to a missing page of that title, and would reach this one instead."
    :read_only(path) => "{path} links here, but it isn't UTF-8, so it can't be changed."
    :garbled(path) => "A link in {path} can't be changed without changing how the note reads."
  }
}

// A link that has to change, and what it becomes.
pub data Change { source: Frozen<Page>, span: Span, replacement: Text }

// `from` and `to` are the page's paths.
pub data Plan { from: Text, to: Text, changes: List<Change> }

// Returns the paths of the notes whose links change.
pub fn Plan.changed_notes(self) -> Set<Text> {
  Set.of(@changes.map(change => copy change.source.path))
}

// The page stays in its folder and keeps its extension.
pub fn plan(book: Notebook, page: Page, title: Str) -> Plan {
  claim if succeeds {
    every other in book.pages { other.path == page.path or other.key != titles.key(title) }
  }

  // It's refused for these reasons and no others.
  claim fails
    == (titles.problem(title) is not none
      or title == page.title
      or (any other in book.pages { other.path != page.path and other.key == titles.key(title) })
      or (titles.key(title) != page.key and has_link_in_the_way(book, page, title)))

  // Only the title changes in the page's path.
  claim if succeeds and titles.is_note(page.path) {
    result.from == page.path
      and FileName.of(result.to) == FileName { ..FileName.of(page.path), title }
  }

  // It lists every link that reaches the page by a title that will no longer do, and no others.
  claim if succeeds {
    result.changes
      == if repoints_links(book, page, title) {
        book.pages.flat_map(source => changes_in(source, page.key, title))
      } else {
        []
      }
  }

  if titles.problem(title) is some(problem) { fail Refusal.bad_title(problem) }
  if title == page.title { fail Refusal.unchanged }
  key = titles.key(title)
  if book.pages.first_where(other => other.path != page.path and other.key == key) is some(rival) {
    fail Refusal.taken(rival.path)
  }

  changes = if key == page.key { [] } else { changes_for(book, page, title) }
  Plan { from: page.path, to: titles.with_title(page.path, title), changes }
}

spec fn owns_title(book: Notebook, page: Page) -> Bool {
  book.pages.first_where(other => other.key == page.key)?.path == page.path
}

// Whether the links that name the page's title reach it now, and wouldn't under the new one.
spec fn repoints_links(book: Notebook, page: Page, title: Str) -> Bool {
  titles.key(title) != page.key and owns_title(book, page)
}

// Whether a link is waiting for the new title, or reaches the page and can't be repaired.
spec fn has_link_in_the_way(book: Notebook, page: Page, title: Str) -> Bool {
  any source in book.pages {
    source.links_to(titles.key(title))
      or (owns_title(book, page)
        and source.links_to(page.key)
        and (source.is_read_only or repaired(source, page.key, title) is none))
  }
}

fn changes_for(book: Notebook, page: Page, title: Str) -> List<Change> {
  claim fails == has_link_in_the_way(book, page, title)
  claim if succeeds {
    result
      == if owns_title(book, page) {
        book.pages.flat_map(source => changes_in(source, page.key, title))
      } else {
        []
      }
  }

  key = titles.key(title)
  if book.pages.first_where(source => source.links_to(key)) is some(waiting) {
    fail Refusal.awaited(waiting.path)
  }

  // If an earlier file has the same title, the links reach that one.
  if book.titled(page.title)?.path != page.path { return [] }

  for source in book.pages {
    if not source.links_to(page.key) { continue }
    if source.is_read_only { fail Refusal.read_only(source.path) }
    if repaired(source, page.key, title) is none { fail Refusal.garbled(source.path) }
  }

  book.pages.flat_map(source => changes_in(source, page.key, title))
}

// Returns a change for each of this note's links to the old title, in the order of the text.
fn changes_in(source: Frozen<Page>, old_key: Str, title: Str) -> List<Change> {
  claim result.is_empty() == not source.links_to(old_key)
  claim every change in result {
    any placed in source.outline.links { placed.span == change.span }
  }

  source.outline.links
    .filter(placed => placed.link.names(old_key))
    .map(placed => Change { source, span: placed.span, replacement: placed.link.written_to(title) })
}

// Returns a note's text with each link to the old title pointing at the new one. Returns none if
// that would change anything else about the note, as it could where a title has a backtick.
pub fn repaired(source: Frozen<Page>, old_key: Str, title: Str) -> Text? {
  claim if result is some(after) {
    after == changed(source.text, changes_in(source, old_key, title))
      and is_faithful(source.text, after, old_key, title)
  }

  after = with_changes(source.text, changes_in(source, old_key, title))
  if is_faithful(source.text, after, old_key, title) { after } else { none }
}

fn with_changes(text: Str, changes: [Change]) -> Text {
  // Every byte outside the changes is kept.
  claim result == changed(text, changes)

  var after = "", at = 0
  for done, change in changes {
    invariant at == end_of(changes[..done]) and after == changed_so_far(text, changes[..done])

    after.add(text[at..change.span.start])
    after.add(change.replacement)
    at = change.span.end
  }

  after + text[at..]
}

spec fn changed(text: [u8], changes: [Change]) -> [u8] {
  changed_so_far(text, changes) + (text.slice(end_of(changes), text.size) else [])
}

spec fn end_of(changes: [Change]) -> Int { changes.last()?.span.end else 0 }

// The changed text, as far as the end of the last change.
spec fn changed_so_far(text: [u8], changes: [Change]) -> [u8] {
  last = changes.last() else return []
  earlier = changes[..changes.size - 1]
  between = text.slice(end_of(earlier), last.span.start) else []
  changed_so_far(text, earlier) + between + last.replacement
}

// Reads both texts afresh, and checks that they differ only in the page that those links name.
fn is_faithful(before: Str, after: Str, old_key: Str, title: Str) -> Bool {
  claim if result {
    has_same_headings(Outline.of(before), Outline.of(after))
      and has_same_links(Outline.of(before), Outline.of(after), true, old_key, title)
  }

  (was, now) = (Outline.of(before), Outline.of(after))
  expected = was.links.map(placed => Link {
    ..placed.link,
    page: if placed.link.names(old_key) { title } else { placed.link.page },
  })

  now.bare_links() == expected
    and now.heading_names() == was.heading_names()
    and now.displayed(after, Span { start: 0, end: after.size })
      == was.displayed(before, Span { start: 0, end: before.size })
}
