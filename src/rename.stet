// Works out what a rename would change, or why it can't be made. Nothing here touches a file.
// This file has what the kinds of rename share, and each kind has a part of its own.
part rename_page, rename_filing, rename_heading, rename_rules, proofs/rename

import ./links { Link }
import ./markdown { MarkdownLink }
import ./notebook { Notebook, Page, leads_to }
import ./outline { Heading, Outline, Span, heading_key }
import ./titles { FileName }

// Each `path` is the note that's in the way.
pub type Refusal =
  | bad_title(titles.Problem)
  | unchanged
  | taken(path: Text)
  | awaited(path: Text)
  | read_only(path: Text)
  | garbled(path: Text)
  | misled(path: Text)
  | bad_heading(HeadingProblem)
  | diverted(path: Text)
  | bad_folder(titles.FolderProblem)
  | displaced(path: Text)
  | own_links_read_only
  | not_folder(path: Text)
  | respelled_folder(path: Text)

pub fn Refusal.message(self) -> Text {
  match self {
    :bad_title(problem) => problem.message
    :unchanged => "That's its title already."
    :taken(path) => "{path} has that title."
    :awaited(path) =>
      "{path} links to a missing page of that title, and would reach this one instead."
    :read_only(path) => "{path} links here, but it isn't UTF-8, so it can't be changed."
    :garbled(path) => "A link in {path} can't be changed without changing how the note reads."
    :misled(path) => "{path} links to a heading by a name that has this file's name in it."
    :bad_heading(problem) => problem.message
    :diverted(path) => "A link in {path} would gain, lose or change the heading that it reaches."
    :bad_folder(problem) => problem.message
    :not_folder(path) => "{path} is a file or a symbolic link, and not a folder."
    :respelled_folder(path) => "This disk has the folder {path} under another spelling."
    :displaced(path) => "{path} has this title too, and links would then reach the wrong one."
    :own_links_read_only =>
      "This page isn't UTF-8, so its links can't be changed to suit that folder."
  }
}

// What a rename does to links. It holds no note's text, so it can be applied to whatever a note
// holds later.
pub type Repair = page(PageRepair) | heading(HeadingRepair)

// Where the page's file is before the rename, and after it.
pub fn Repair.old_path(self) -> Str {
  match self {
    :page(move) => move.from
    :heading(heading) => heading.path
  }
}

pub fn Repair.new_path(self) -> Str {
  match self {
    :page(move) => move.to
    :heading(heading) => heading.path
  }
}

// What the user is told is being renamed, and to what.
pub fn Repair.old_name(self) -> Text {
  match self {
    :page(move) => move.from
    :heading(heading) => "{heading.path}#{heading.from}"
  }
}

pub fn Repair.new_name(self) -> Str {
  match self {
    :page(move) => move.to
    :heading(heading) => heading.to
  }
}

// Whether any of this note's links has to change.
pub fn Repair.affects(self, source: Page) -> Bool {
  // The proofs of a page's rename go by this, so they needn't look into a heading's.
  claim if self is :page(move) { result == move.affects(source) }

  match self {
    :page(move) => move.affects(source)
    :heading(heading) => heading.affects(source)
  }
}

// Returns a change for each of this note's links to what's renamed, in the order of the text.
fn Repair.changes_in(self, source: Frozen<Page>) -> List<Change> {
  match self {
    :page(move) => move.changes_in(source)
    :heading(heading) => heading.changes_in(source)
  }
}

// Reads the new text afresh, and checks that it differs only in the page or the heading that those
// links name.
fn Repair.is_faithful(self, was: Page, after: Str) -> Bool {
  match self {
    :page(move) => move.is_faithful(was, after)
    :heading(heading) => heading.is_faithful(was, after)
  }
}

// A link that has to change. `span` is the part of it that's replaced, which for a Markdown link is
// just its path, the file's name or the fragment, since its wording may hold other links.
pub data Change { source: Frozen<Page>, link: Span, span: Span, replacement: Text }

// Returns the whole link as it is, and as it will be.
pub fn Change.before_and_after(self) -> (Str, Text) {
  text = @source.text
  after = "{text[@link.start..@span.start]}{@replacement}{text[@span.end..@link.end]}"
  (text[@link.start..@link.end], after)
}

// A rename as it's previewed. `makes_folder` is apart from the rest, since it takes a look at the
// disk.
pub type Plan = page(PagePlan, makes_folder: Bool) | heading(HeadingPlan)

pub fn Plan.repair(self) -> Repair {
  match self {
    :page(planned, _) => :page(planned.repair)
    :heading(planned) => :heading(planned.repair)
  }
}

// Returns the changes to links, note by note.
pub fn Plan.changes(self) -> [Change] {
  match self {
    :page(planned, _) => planned.changes
    :heading(planned) => planned.changes
  }
}

// Returns the paths of the notes whose links change.
pub fn Plan.changed_notes(self) -> Set<Text> {
  Set.of(@changes().map(change => copy change.source.path))
}

spec fn is_beyond_repair(source: Frozen<Page>, repair: Repair) -> Bool {
  repair.affects(source.value) and (source.is_read_only or repaired(source, repair) is none)
}

fn check_repairable(book: Notebook, repair: Repair) {
  claim fails == any source in book.pages { is_beyond_repair(source, repair) }

  for source in book.pages {
    if not repair.affects(source.value) { continue }
    if source.is_read_only and repair is :page(move) and move.is_filed(source.value) {
      fail Refusal.own_links_read_only
    }

    if source.is_read_only { fail Refusal.read_only(source.path) }
    if repaired(source, repair) is none { fail Refusal.garbled(source.path) }
  }
}

// Returns a note's text with each link to the page or the heading pointing at its new name. Returns
// none if that would change anything else about the note, as it could where a title has a backtick.
pub fn repaired(source: Frozen<Page>, repair: Repair) -> Text? {
  claim if result is some(after) {
    after == changed(source.text, repair.changes_in(source))
      and repair.is_faithful(source.value, after)
  }

  after = with_changes(source.text, repair.changes_in(source))
  if repair.is_faithful(source.value, after) { after } else { none }
}

fn with_changes(text: Str, changes: [Change]) -> Text {
  // Every byte outside the changes is kept.
  claim result == changed(text, changes)

  var after = "", at = 0
  for done, change in changes {
    invariant at == end_of(changes[..done]) and after == changed_so_far(text, changes[..done])

    after.add(text[at..change.span.start])
    after.add(change.replacement)
    at = change.span.end
  }

  after + text[at..]
}

spec fn changed(text: [u8], changes: [Change]) -> [u8] {
  changed_so_far(text, changes) + (text.slice(end_of(changes), text.size) else [])
}

spec fn end_of(changes: [Change]) -> Int { changes.last()?.span.end else 0 }

// The changed text, as far as the end of the last change.
spec fn changed_so_far(text: [u8], changes: [Change]) -> [u8] {
  last = changes.last() else return []
  earlier = changes[..changes.size - 1]
  between = text.slice(end_of(earlier), last.span.start) else []
  changed_so_far(text, earlier) + between + last.replacement
}

// Returns a note as it reads, in pieces that leave out this part of each Markdown link.
fn wording_of(page: Page, left_out: fn(MarkdownLink) -> Span?) -> List<Text> {
  var pieces = List<Text>(), at = 0
  for link in page.outline.markdown_links {
    gap = left_out(link) else continue
    pieces.push(page.outline.displayed(page.text, Span { start: at, end: gap.start }))
    at = gap.end
  }

  pieces + [page.outline.displayed(page.text, Span { start: at, end: page.text.size })]
}
