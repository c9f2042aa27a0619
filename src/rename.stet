// Works out what a rename would change, or why it can't be made. Nothing here touches a file.
part rename_heading, rename_rules, proofs/rename

import ./links { Link }
import ./markdown { MarkdownLink }
import ./notebook { Notebook, Page, leads_to }
import ./outline { Heading, Outline, Span, heading_key }
import ./titles { FileName }

// Each `path` is the note that's in the way.
pub type Refusal =
  | bad_title(titles.Problem)
  | unchanged
  | taken(path: Text)
  | awaited(path: Text)
  | read_only(path: Text)
  | garbled(path: Text)
  | misled(path: Text)
  | bad_heading(HeadingProblem)
  | diverted(path: Text)

pub fn Refusal.message(self) -> Text {
  match self {
    :bad_title(problem) => problem.message
    :unchanged => "That's its title already."
    :taken(path) => "{path} has that title."
    :awaited(path) =>
      "{path} links to a missing page of that title, and would reach this one instead."
    :read_only(path) => "{path} links here, but it isn't UTF-8, so it can't be changed."
    :garbled(path) => "A link in {path} can't be changed without changing how the note reads."
    :misled(path) => "{path} links to a heading by a name that has this file's name in it."
    :bad_heading(problem) => problem.message
    :diverted(path) => "A link in {path} would gain, lose or change the heading that it reaches."
  }
}

// What a rename does to links. `from` and `to` are the page's paths, which Markdown links name.
// `repoints` says whether the links in double brackets that name its old title change too.
// If it's a heading that's renamed, the page keeps its path, and `heading` has what changes.
pub data Repair { from: Text, to: Text, repoints: Bool, heading: HeadingRepair? = none }

fn Repair.old_key(self) -> Text { titles.key(FileName.of(@from).title) }

fn Repair.title(self) -> Str { FileName.of(@to).title }

// What the user is told is being renamed, and to what.
pub fn Repair.old_name(self) -> Text {
  if @heading is some(heading) { "{@from}#{heading.from}" } else { @from }
}

pub fn Repair.new_name(self) -> Str { @heading?.to else @to }

pub fn Repair.affects(self, source: Page) -> Bool {
  // The proofs of a page's rename go by this, so they needn't look into a heading's.
  claim if @heading is none {
    result == ((@repoints and source.links_to(@old_key())) or source.names_file(@from))
  }

  if @heading is some(heading) { return heading.affects(source) }
  (@repoints and source.links_to(@old_key())) or source.names_file(@from)
}

// A link that has to change. `span` is the part of it that's replaced, which for a Markdown link is
// just the file's name or the fragment, since its wording may hold other links.
pub data Change { source: Frozen<Page>, link: Span, span: Span, replacement: Text }

// Returns the whole link as it is, and as it will be.
pub fn Change.before_and_after(self) -> (Str, Text) {
  text = @source.text
  after = "{text[@link.start..@span.start]}{@replacement}{text[@span.end..@link.end]}"
  (text[@link.start..@link.end], after)
}

// `changes` has only links. If a heading is renamed, `heading` is the change to its line.
pub data Plan { repair: Repair, changes: List<Change>, heading: Change? = none }

// Returns the paths of the notes whose links change.
pub fn Plan.changed_notes(self) -> Set<Text> {
  Set.of(@changes.map(change => copy change.source.path))
}

// The page stays in its folder and keeps its extension.
pub fn plan(book: Notebook, page: Page, title: Str) -> Plan {
  claim if succeeds {
    every other in book.pages { other.path == page.path or other.key != titles.key(title) }
  }

  // It's refused for these reasons and no others.
  claim fails
    == (titles.problem(title) is not none
      or title == page.title
      or (any other in book.pages { other.path != page.path and other.key == titles.key(title) })
      or has_link_in_the_way(book, page, title))

  // Only the title changes in the page's path.
  claim if succeeds and titles.is_note(page.path) {
    result.repair.from == page.path
      and FileName.of(result.repair.to) == FileName { ..FileName.of(page.path), title }
  }

  // It renames no heading.
  claim if succeeds { result.heading is none and result.repair.heading is none }

  // It lists every link that reaches the page by a name that will no longer do, and no others.
  claim if succeeds {
    result.repair == repair_for(book, page, title)
      and result.repair.repoints
        == (repoints_links(book, page, title)
          and any source in book.pages { source.links_to(page.key) })
      and result.changes == book.pages.flat_map(source => changes_in(source, result.repair))
  }

  if titles.problem(title) is some(problem) { fail Refusal.bad_title(problem) }
  if title == page.title { fail Refusal.unchanged }
  key = titles.key(title)
  if book.pages.first_where(other => other.path != page.path and other.key == key) is some(rival) {
    fail Refusal.taken(rival.path)
  }

  repair = repair_for(book, page, title)
  for source in book.pages {
    if (key != page.key and source.links_to(key)) or source.names_file(repair.to) {
      fail Refusal.awaited(source.path)
    }
  }

  check_repairable(book, repair)
  check_heading_links(book, repair)
  Plan { changes: book.pages.flat_map(source => changes_in(source, repair)), repair }
}

fn repair_for(book: Notebook, page: Page, title: Str) -> Repair {
  claim result.heading is none
  claim result.repoints
    == (repoints_links(book, page, title)
      and any source in book.pages { source.links_to(page.key) })

  // If an earlier file has the same title, the links reach that one.
  repoints = titles.key(title) != page.key
    and book.titled(page.title)?.path == page.path
    and book.pages.any(source => source.links_to(page.key))
  Repair { from: page.path, to: titles.with_title(page.path, title), repoints }
}

// Whether the links that name the page's title reach it now, and wouldn't under the new one.
spec fn repoints_links(book: Notebook, page: Page, title: Str) -> Bool {
  titles.key(title) != page.key
    and book.pages.first_where(other => other.key == page.key)?.path == page.path
}

// Whether a link is waiting for the new title or file, or reaches the page and can't be repaired,
// or wouldn't reach the same heading.
spec fn has_link_in_the_way(book: Notebook, page: Page, title: Str) -> Bool {
  repair = repair_for(book, page, title)
  any number, source in book.pages {
    (titles.key(title) != page.key and source.links_to(titles.key(title)))
      or source.names_file(repair.to)
      or is_beyond_repair(source, repair)
      or is_misled(book, number, repair)
  }
}

spec fn is_beyond_repair(source: Frozen<Page>, repair: Repair) -> Bool {
  repair.affects(source.value) and (source.is_read_only or repaired(source, repair) is none)
}

fn check_repairable(book: Notebook, repair: Repair) {
  claim fails == any source in book.pages { is_beyond_repair(source, repair) }

  for source in book.pages {
    if not repair.affects(source.value) { continue }
    if source.is_read_only { fail Refusal.read_only(source.path) }
    if repaired(source, repair) is none { fail Refusal.garbled(source.path) }
  }
}

// Whether one of this note's links would reach another heading, once its page has been repaired.
spec fn is_misled(book: Notebook, source: Size, repair: Repair) -> Bool {
  any placed in book.pages[source].outline.links {
    book.find_end(source, placed.link) is some(end)
      and outline_after(book.pages[end], repair) is some(now)
      and now.heading_number(placed.link.heading)
        != book.pages[end].outline.heading_number(placed.link.heading)
  }
}

// A Markdown link in a heading is part of that heading's name, so its repair renames the heading.
fn check_heading_links(book: Notebook, repair: Repair) {
  claim fails == any source in 0..book.pages.size { is_misled(book, source, repair) }

  outlines = book.pages.map(page => outline_after(page, repair))
  for number, source in book.pages {
    for placed in source.outline.links {
      end = book.find_end(number, placed.link) else continue
      now = outlines[end] else continue
      heading = placed.link.heading
      if now.find_heading(heading) != book.pages[end].outline.find_heading(heading) {
        fail Refusal.misled(source.path)
      }
    }
  }
}

// Returns the outline that a note will have, if any of its headings will be renamed.
fn outline_after(page: Frozen<Page>, repair: Repair) -> Outline? {
  if not page.names_file(repair.from) { return none }
  now = Outline.of(try repaired(page, repair))
  if now.heading_names() == page.outline.heading_names() { none } else { now }
}

// Returns a change for each of this note's links to what's renamed, in the order of the text.
fn changes_in(source: Frozen<Page>, repair: Repair) -> List<Change> {
  claim result.is_empty() == not repair.affects(source.value)
  claim every change in result { change.source == source }
  claim every change in result {
    (any placed in source.outline.links { placed.span == change.span })
      or any link in source.outline.markdown_links {
        change.span
          == if repair.heading is none { some(link.name(source.text)) } else { link.fragment }
      }
  }

  if not repair.affects(source.value) { return [] }
  changes = if repair.heading is some(heading) {
    heading.link_changes(source) + heading.fragment_changes(source)
  } else {
    title_changes(source, repair) + path_changes(source, repair)
  }

  changes.sorted_by(change => change.span.start)
}

fn title_changes(source: Frozen<Page>, repair: Repair) -> List<Change> {
  claim result.is_empty() == not (repair.repoints and source.links_to(repair.old_key()))
  claim every change in result {
    change.source == source and any placed in source.outline.links { placed.span == change.span }
  }

  if not repair.repoints { return [] }
  old_key = repair.old_key()
  source.outline.links.filter(placed => placed.link.names(old_key)).map(placed => Change {
    source,
    link: placed.span,
    span: placed.span,
    replacement: placed.written_to(repair.title(), source.text),
  })
}

fn path_changes(source: Frozen<Page>, repair: Repair) -> List<Change> {
  claim result.is_empty() == not source.names_file(repair.from)
  claim every change in result {
    change.source == source
      and any link in source.outline.markdown_links { link.name(source.text) == change.span }
  }

  source.links_naming(repair.from).map(link => Change {
    source,
    link: link.span,
    span: link.name(source.text),
    replacement: markdown.written_name(repair.to),
  })
}

// Returns a note's text with each link to the page or the heading pointing at its new name. Returns
// none if that would change anything else about the note, as it could where a title has a backtick.
pub fn repaired(source: Frozen<Page>, repair: Repair) -> Text? {
  claim if result is some(after) {
    after == changed(source.text, changes_in(source, repair))
      and is_faithful(source.value, after, repair)
  }

  after = with_changes(source.text, changes_in(source, repair))
  if is_faithful(source.value, after, repair) { after } else { none }
}

fn with_changes(text: Str, changes: [Change]) -> Text {
  // Every byte outside the changes is kept.
  claim result == changed(text, changes)

  var after = "", at = 0
  for done, change in changes {
    invariant at == end_of(changes[..done]) and after == changed_so_far(text, changes[..done])

    after.add(text[at..change.span.start])
    after.add(change.replacement)
    at = change.span.end
  }

  after + text[at..]
}

spec fn changed(text: [u8], changes: [Change]) -> [u8] {
  changed_so_far(text, changes) + (text.slice(end_of(changes), text.size) else [])
}

spec fn end_of(changes: [Change]) -> Int { changes.last()?.span.end else 0 }

// The changed text, as far as the end of the last change.
spec fn changed_so_far(text: [u8], changes: [Change]) -> [u8] {
  last = changes.last() else return []
  earlier = changes[..changes.size - 1]
  between = text.slice(end_of(earlier), last.span.start) else []
  changed_so_far(text, earlier) + between + last.replacement
}

// Reads the new text afresh, and checks that it differs only in the page or the heading that those
// links name.
fn is_faithful(was: Page, after: Str, repair: Repair) -> Bool {
  claim if result and repair.heading is none {
    Outline.of(after).headings.size == was.outline.headings.size
      and (was.names_file(repair.from) or has_same_headings(was.outline, Outline.of(after)))
      and has_same_links(
        was.outline,
        Outline.of(after),
        repair.repoints,
        repair.old_key(),
        repair.title(),
      )
  }

  now = Page.new(was.path, after)
  if repair.heading is some(heading) { return heading.is_faithful(was, now) }

  old_key = repair.old_key()
  links = was.outline.links.map(placed => Link {
    ..placed.link,
    page: if repair.repoints and placed.link.names(old_key) {
      repair.title()
    } else {
      placed.link.page
    },
  })

  files = was.named_files()
    .map(file => if file == repair.from { some(copy repair.to) } else { copy file })
  now.outline.bare_links() == links
    and now.named_files() == files
    and now.outline.headings.size == was.outline.headings.size
    and (was.names_file(repair.from) or now.outline.heading_names() == was.outline.heading_names())
    and wording_of(now, link => link.name(after)) == wording_of(was, link => link.name(was.text))
}

// Returns a note as it reads, in pieces that leave out this part of each Markdown link.
fn wording_of(page: Page, left_out: fn(MarkdownLink) -> Span?) -> List<Text> {
  var pieces = List<Text>(), at = 0
  for link in page.outline.markdown_links {
    gap = left_out(link) else continue
    pieces.push(page.outline.displayed(page.text, Span { start: at, end: gap.start }))
    at = gap.end
  }

  pieces + [page.outline.displayed(page.text, Span { start: at, end: page.text.size })]
}
