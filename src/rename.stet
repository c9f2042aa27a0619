// Works out what a rename would change, or why it can't be made. Nothing here touches a file.
part rename_page, rename_filing, rename_heading, rename_rules, proofs/rename

import ./links { Link }
import ./markdown { MarkdownLink }
import ./notebook { Notebook, Page, leads_to }
import ./outline { Heading, Outline, Span, heading_key }
import ./titles { FileName }

// Each `path` is the note that's in the way.
pub type Refusal =
  | bad_title(titles.Problem)
  | unchanged
  | taken(path: Text)
  | awaited(path: Text)
  | read_only(path: Text)
  | garbled(path: Text)
  | misled(path: Text)
  | bad_heading(HeadingProblem)
  | diverted(path: Text)
  | bad_folder(titles.FolderProblem)
  | displaced(path: Text)
  | own_links_read_only
  | not_folder(path: Text)
  | respelled_folder(path: Text)

pub fn Refusal.message(self) -> Text {
  match self {
    :bad_title(problem) => problem.message
    :unchanged => "That's its title already."
    :taken(path) => "{path} has that title."
    :awaited(path) =>
      "{path} links to a missing page of that title, and would reach this one instead."
    :read_only(path) => "{path} links here, but it isn't UTF-8, so it can't be changed."
    :garbled(path) => "A link in {path} can't be changed without changing how the note reads."
    :misled(path) => "{path} links to a heading by a name that has this file's name in it."
    :bad_heading(problem) => problem.message
    :diverted(path) => "A link in {path} would gain, lose or change the heading that it reaches."
    :bad_folder(problem) => problem.message
    :not_folder(path) => "{path} is a file or a symbolic link, and not a folder."
    :respelled_folder(path) => "This disk has the folder {path} under another spelling."
    :displaced(path) => "{path} has this title too, and links would then reach the wrong one."
    :own_links_read_only =>
      "This page isn't UTF-8, so its links can't be changed to suit that folder."
  }
}

// What a rename does to links. `from` and `to` are the page's paths, which Markdown links name.
// `repoints` says whether the links in double brackets that name its old title change too.
// If it's a heading that's renamed, the page keeps its path, and `heading` has what changes.
// If the page changes folder, `own_targets` has the paths that change in its own Markdown links.
pub data Repair {
  from: Text,
  to: Text,
  repoints: Bool,
  heading: HeadingRepair? = none,
  own_targets: Map<Text, Text>? = none,
}

fn Repair.old_key(self) -> Text { titles.key(FileName.of(@from).title) }

fn Repair.title(self) -> Str { FileName.of(@to).title }

// What the user is told is being renamed, and to what.
pub fn Repair.old_name(self) -> Text {
  if @heading is some(heading) { "{@from}#{heading.from}" } else { @from }
}

pub fn Repair.new_name(self) -> Str { @heading?.to else @to }

pub fn Repair.affects(self, source: Page) -> Bool {
  // The proofs of a page's rename go by this, so they needn't look into a heading's.
  claim if @heading is none {
    result == ((@repoints and source.links_to(@old_key())) or @retargets(source))
  }

  if @heading is some(heading) { return heading.affects(source) }
  (@repoints and source.links_to(@old_key())) or @retargets(source)
}

// Whether a page's rename changes any of this note's Markdown links.
fn Repair.retargets(self, source: Page) -> Bool {
  source.outline.markdown_links.any(link => @new_target(source, link) is not none)
}

// Returns what a page's rename writes in this Markdown link, or none if it stays as it is.
fn Repair.new_target(self, source: Page, link: MarkdownLink) -> Text? {
  if @is_filed(source) {
    return copy try (try @own_targets).get(link.written_path(source.text))
  }

  if link.file(source.text, source.path) != @from { return none }
  if @is_filing() { markdown.path_from(source.path, @to) } else { markdown.written_name(@to) }
}

// Returns the part of a Markdown link that's written over.
fn Repair.target_span(self, link: MarkdownLink, text: Str) -> Span {
  if @is_filing() { link.path } else { link.name(text) }
}

// Returns the file that this Markdown link should name afterwards.
fn Repair.file_after(self, source: Page, link: MarkdownLink) -> Text? {
  is_own = @is_filed(source)
  if is_own and @new_target(source, link) is none { return link.file(source.text, @to) }
  file = link.file(source.text, if is_own { @from } else { source.path })
  if file == @from { @to } else { file }
}

// A link that has to change. `span` is the part of it that's replaced, which for a Markdown link is
// just its path, the file's name or the fragment, since its wording may hold other links.
pub data Change { source: Frozen<Page>, link: Span, span: Span, replacement: Text }

// Returns the whole link as it is, and as it will be.
pub fn Change.before_and_after(self) -> (Str, Text) {
  text = @source.text
  after = "{text[@link.start..@span.start]}{@replacement}{text[@span.end..@link.end]}"
  (text[@link.start..@link.end], after)
}

// `changes` has only links. If a heading is renamed, `heading` is the change to its line.
// `makes_folder` is for the caller to fill in, since it takes a look at the disk.
pub data Plan {
  repair: Repair,
  changes: List<Change>,
  heading: Change? = none,
  makes_folder: Bool = false,
}

// Returns the paths of the notes whose links change.
pub fn Plan.changed_notes(self) -> Set<Text> {
  Set.of(@changes.map(change => copy change.source.path))
}

spec fn is_beyond_repair(source: Frozen<Page>, repair: Repair) -> Bool {
  repair.affects(source.value) and (source.is_read_only or repaired(source, repair) is none)
}

fn check_repairable(book: Notebook, repair: Repair) {
  claim fails == any source in book.pages { is_beyond_repair(source, repair) }

  for source in book.pages {
    if not repair.affects(source.value) { continue }
    if source.is_read_only and repair.is_filed(source.value) { fail Refusal.own_links_read_only }
    if source.is_read_only { fail Refusal.read_only(source.path) }
    if repaired(source, repair) is none { fail Refusal.garbled(source.path) }
  }
}

// Returns a change for each of this note's links to what's renamed, in the order of the text.
fn changes_in(source: Frozen<Page>, repair: Repair) -> List<Change> {
  claim result.is_empty() == not repair.affects(source.value)
  claim every change in result { change.source == source }
  claim every change in result {
    (any placed in source.outline.links { placed.span == change.span })
      or any link in source.outline.markdown_links {
        change.span
          == if repair.heading is none {
            some(repair.target_span(link, source.text))
          } else {
            link.fragment
          }
      }
  }

  if not repair.affects(source.value) { return [] }
  changes = if repair.heading is some(heading) {
    heading.link_changes(source) + heading.fragment_changes(source)
  } else {
    title_changes(source, repair) + path_changes(source, repair)
  }

  changes.sorted_by(change => change.span.start)
}

// Returns a note's text with each link to the page or the heading pointing at its new name. Returns
// none if that would change anything else about the note, as it could where a title has a backtick.
pub fn repaired(source: Frozen<Page>, repair: Repair) -> Text? {
  claim if result is some(after) {
    after == changed(source.text, changes_in(source, repair))
      and is_faithful(source.value, after, repair)
  }

  after = with_changes(source.text, changes_in(source, repair))
  if is_faithful(source.value, after, repair) { after } else { none }
}

fn with_changes(text: Str, changes: [Change]) -> Text {
  // Every byte outside the changes is kept.
  claim result == changed(text, changes)

  var after = "", at = 0
  for done, change in changes {
    invariant at == end_of(changes[..done]) and after == changed_so_far(text, changes[..done])

    after.add(text[at..change.span.start])
    after.add(change.replacement)
    at = change.span.end
  }

  after + text[at..]
}

spec fn changed(text: [u8], changes: [Change]) -> [u8] {
  changed_so_far(text, changes) + (text.slice(end_of(changes), text.size) else [])
}

spec fn end_of(changes: [Change]) -> Int { changes.last()?.span.end else 0 }

// The changed text, as far as the end of the last change.
spec fn changed_so_far(text: [u8], changes: [Change]) -> [u8] {
  last = changes.last() else return []
  earlier = changes[..changes.size - 1]
  between = text.slice(end_of(earlier), last.span.start) else []
  changed_so_far(text, earlier) + between + last.replacement
}

// Reads the new text afresh, and checks that it differs only in the page or the heading that those
// links name.
fn is_faithful(was: Page, after: Str, repair: Repair) -> Bool {
  claim if result and repair.heading is none {
    Outline.of(after).headings.size == was.outline.headings.size
      and (repair.retargets(was) or has_same_headings(was.outline, Outline.of(after)))
      and has_same_links(
        was.outline,
        Outline.of(after),
        repair.repoints,
        repair.old_key(),
        repair.title(),
      )
  }

  now = Page.new(if repair.is_filed(was) { repair.to } else { was.path }, after)
  if repair.heading is some(heading) { return heading.is_faithful(was, now) }

  old_key = repair.old_key()
  links = was.outline.links.map(placed => Link {
    ..placed.link,
    page: if repair.repoints and placed.link.names(old_key) {
      repair.title()
    } else {
      placed.link.page
    },
  })

  now.outline.bare_links() == links
    and now.named_files() == was.outline.markdown_links.map(link => repair.file_after(was, link))
    and now.outline.headings.size == was.outline.headings.size
    and (repair.retargets(was) or now.outline.heading_names() == was.outline.heading_names())
    and wording_of(now, link => repair.target_span(link, after))
      == wording_of(was, link => repair.target_span(link, was.text))
}

// Returns a note as it reads, in pieces that leave out this part of each Markdown link.
fn wording_of(page: Page, left_out: fn(MarkdownLink) -> Span?) -> List<Text> {
  var pieces = List<Text>(), at = 0
  for link in page.outline.markdown_links {
    gap = left_out(link) else continue
    pieces.push(page.outline.displayed(page.text, Span { start: at, end: gap.start }))
    at = gap.end
  }

  pieces + [page.outline.displayed(page.text, Span { start: at, end: page.text.size })]
}
