// Works out what renaming a heading would change, or why it can't be renamed.
part of rename

// These mean something in a link.
const reserved_in_heading = ascii_set("[]|`")

pub table HeadingProblem | message: Str {
  removed                | "This page's file has been removed."
  changed                | "Another program has changed that heading, so look again."
  read_only              | "This page isn't UTF-8, so it can't be changed."
  holds_link             | "A heading that holds a link can't be renamed."
  blank                  | "A heading can't be blank."
  unchanged              | "That's its name already."
  reserved               | "A heading can't have any of [ ] | ` or a control character."
  backslash              | "A heading can't end in a backslash."
  taken                  | "Another heading in this page has that name."
  misread                | "That wouldn't read back as the heading's name."
}

// The heading that the user has chosen, in its page as it was then.
pub data ChosenHeading { page: Frozen<Page>, number: Size }

pub fn ChosenHeading.name(self) -> Str { @page.outline.headings[@number].name }

// Returns its number in a later version of the page, unless it can't be told from a namesake.
pub fn ChosenHeading.number_in(self, page: Page) -> Size {
  was = @page.outline.namesakes(@name())
  now = page.outline.namesakes(@name())
  if now.size != was.size { fail Refusal.bad_heading(:changed) }
  now[was.count(number => number < @number)]
}

// What renaming a heading in the page at `path` does to links. `from` and `to` are its names.
// The journal saves this as it is.
pub data HeadingRepair {
  path: Text,
  from: Text,
  to: Text,
  // The heading's number, and how many of the page's headings had its name.
  number: Size,
  namesakes: Size,
  // Whether the links that name the page's title reach it, and not an earlier file of that title.
  owns_title: Bool,
  // Whether the links in double brackets that name the heading change.
  repoints: Bool,
  // Whether the fragments that name its anchor change.
  reanchors: Bool,
}

// Whether a heading has the old name. If only the case changes, that has the new name's key too.
pub fn HeadingRepair.is_old(self, heading: Heading) -> Bool {
  heading.key == titles.key(@from) and heading.name != @to
}

pub fn HeadingRepair.is_new(self, heading: Heading) -> Bool {
  heading.key == titles.key(@to) and heading.name != @from
}

// No link named the new heading before, so this takes back just those that were repaired.
pub fn HeadingRepair.reversed(self) -> HeadingRepair {
  HeadingRepair { ..self, from: @to, to: @from }
}

// `changes` has only links, and `line` is the change to the heading itself.
pub data HeadingPlan { repair: HeadingRepair, changes: List<Change>, line: Change }

// Renames the heading that has this number, among those in the page at this path.
pub fn plan_heading(book: Notebook, path: Str, number: Size, name: Str) -> HeadingPlan {
  require if book.at(path) is some(found) { number < found.outline.headings.size }

  // The name is fit and free, and the one change outside links puts it in place of those words.
  claim if succeeds {
    book.at(path) is some(page)
      and heading_problem(page.value, number, name) is none
      and result.line.source == page
      and result.line.span == page.outline.headings[number].words(page.text)
      and result.line.replacement == name
      and result.page_after(page).outline.headings.get(number)?.name == name
  }

  // It lists each change that the repair makes to the notes as they are.
  claim if succeeds {
    result.repair.path == path
      and result.changes == book.pages.flat_map(source => result.repair.changes_in(source))
      and every source in book.pages { not is_beyond_repair(source, :heading(result.repair)) }
  }

  // Every link keeps its page and its heading, or still has none.
  claim if succeeds {
    every source in 0..book.pages.size {
      keeps_links(book, book.pages.map(page => result.page_after(page)), source)
    }
  }

  position = book.find_file(path) else fail Refusal.bad_heading(:removed)
  page = book.pages[position]
  if heading_problem(page.value, number, name) is some(problem) {
    fail Refusal.bad_heading(problem)
  }

  repair = heading_repair_for(book, page.value, number, name)
  check_repairable(book, :heading(repair))
  planned = HeadingPlan {
    changes: book.pages.flat_map(source => repair.changes_in(source)),
    line: line_change(page, number, name),
    repair,
  }

  after = book.pages.map(source => planned.page_after(source))
  headings = after[position].outline.headings
  if headings.size != page.outline.headings.size or headings[number].name != name {
    fail Refusal.bad_heading(:misread)
  }

  check_ends(book, after)
  planned
}

fn heading_problem(page: Page, number: Size, name: Str) -> HeadingProblem? {
  claim if result is none {
    not page.is_read_only and every other, rival in page.outline.headings {
      other == number or titles.key(rival.name) != titles.key(name)
    }
  }

  heading = page.outline.headings[number]
  if page.is_read_only { return :read_only }
  if page.outline.has_link_in(heading.span) { return :holds_link }
  if name.is_empty() { return :blank }
  if name == heading.name { return :unchanged }
  if name.find_in(reserved_in_heading) is not none or name.has_controls() { return :reserved }
  if name.ends_with("\\") { return :backslash }

  key = titles.key(name)
  for other, rival in page.outline.headings {
    if other != number and rival.key == key { return :taken }
  }

  none
}

fn heading_repair_for(book: Notebook, page: Page, number: Size, name: Str) -> HeadingRepair {
  was = page.outline.headings[number]
  HeadingRepair {
    path: page.path,
    from: was.name,
    to: name,
    number,
    namesakes: page.outline.namesakes(was.name).size,
    owns_title: book.titled(page.title)?.path == page.path,
    repoints: titles.key(name) != was.key and page.outline.find_heading(was.name) == number,
    reanchors: takes_fragments(page.outline.anchors(), number, markdown.anchor(name)),
  }
}

// Whether fragments reach this heading by its anchor, and would by a different new one.
fn takes_fragments(anchors: [Text], number: Size, anchor: Str) -> Bool {
  was = anchors[number]
  anchor != was
    and [was[..], anchor].all(named => not named.is_empty() and not anchors[..number].has(named))
}

fn line_change(page: Frozen<Page>, number: Size, name: Str) -> Change {
  heading = page.outline.headings[number]
  Span { start, end } = heading.span
  Change {
    source: page,
    link: Span { start, end: start + page.text[start..end].trim_end().size },
    span: heading.words(page.text),
    replacement: name,
  }
}

// Returns every change to this note in the order of its text, including that of the heading.
fn HeadingPlan.changes_to(self, source: Frozen<Page>) -> List<Change> {
  claim if @line.source.path == source.path {
    is_permutation(result, @repair.changes_in(source) + [@line])
  } else {
    result == @repair.changes_in(source)
  }

  var changes = @repair.changes_in(source)
  if @line.source.path == source.path {
    changes.push(@line)
    changes.sort_by(change => change.span.start)
  }

  changes
}

// Returns a note as a heading's rename leaves it.
pub fn HeadingPlan.page_after(self, source: Frozen<Page>) -> Frozen<Page> {
  claim result.path == source.path and result.text == changed(source.text, @changes_to(source))

  changes = @changes_to(source)
  if changes.is_empty() { return source }
  Frozen.of(Page.new(source.path, with_changes(source.text, changes)))
}

pub fn HeadingPlan.renamed_page(self) -> Frozen<Page> { @page_after(@line.source) }

// Returns where the cursor goes in the renamed heading's page. It stays by the same text, unless
// that's replaced, or a change elsewhere has pushed it out of the section.
pub fn HeadingPlan.cursor_after(self, page: Frozen<Page>, cursor: Size) -> Size {
  number = @repair.number
  is_in_section = page.outline.section_at(cursor) == number
  at = if is_in_section { cursor } else { page.outline.headings[number].span.start }
  var moved = at
  for change in @changes_to(page) {
    if change.span.end <= at {
      moved += change.replacement.size - (change.span.end - change.span.start)
    } else if change.span.start < at {
      moved -= at - change.span.start
    }
  }

  moved
}

// `after` has the notebook's pages as they would be, in the same order.
fn check_ends(book: Notebook, after: [Frozen<Page>]) {
  require after.size == book.pages.size
  claim succeeds == every source in 0..after.size { keeps_links(book, after, source) }

  anchors = book.pages.map(page => page.outline.anchors())
  anchors_after = after.map(page => page.outline.anchors())
  for source, page in book.pages {
    if not keeps_bracket_links(book, after, source)
        or fragment_ends(book, anchors_after, after[source].value)
          != fragment_ends(book, anchors, page.value) {
      fail Refusal.diverted(page.path)
    }
  }
}

fn keeps_bracket_links(book: Notebook, after: [Frozen<Page>], source: Size) -> Bool {
  require after.size == book.pages.size, source < after.size
  claim result == are_links_kept(book, after, source)

  (links, links_after) = (book.pages[source].outline.links, after[source].outline.links)
  if links_after.size != links.size { return false }
  for index, placed in links {
    (was, now) = (placed.link, links_after[index].link)
    end = book.find_end(source, was)
    if now.wording != was.wording or book.find_end(source, now) != end { return false }
    if end is some(page)
        and after[page].outline.find_heading(now.heading)
          != book.pages[page].outline.find_heading(was.heading) {
      return false
    }
  }

  true
}

// Returns the numbers of the page and the heading that each Markdown link reaches. `anchors` has
// those of each page's headings.
fn fragment_ends(book: Notebook, anchors: [List<Text>], source: Page) -> List<(Int, Int)?> {
  require anchors.size == book.pages.size
  claim result == headings_reached(book, anchors, source)

  source.outline.markdown_links.map(link => {
    target = try link.target(source.text, source.path)
    page = try book.find_file(target.file)
    (page, try anchors[page].find(target.anchor))
  })
}

// Whether this link in `source` has to get the new name.
fn HeadingRepair.moves(self, source: Page, link: Link) -> Bool {
  if not @repoints or link.heading.is_empty() { return false }
  reaches_page = if link.page.is_empty() {
    source.path == @path
  } else {
    @owns_title and link.names(titles.key(FileName.of(@path).title))
  }

  reaches_page and heading_key(link.heading) == titles.key(@from)
}

// Returns the link's fragment, if that has to get the new anchor.
fn HeadingRepair.moved_fragment(self, source: Page, link: MarkdownLink) -> Span? {
  if not @reanchors { return none }
  target = try link.target(source.text, source.path)
  if target.file == @path and target.anchor == markdown.anchor(@from) {
    link.fragment
  } else {
    none
  }
}

fn HeadingRepair.moves_fragments(self, source: Page) -> Bool {
  source.outline.markdown_links.any(link => @moved_fragment(source, link) is not none)
}

fn HeadingRepair.affects(self, source: Page) -> Bool {
  source.outline.links.any(placed => @moves(source, placed.link)) or @moves_fragments(source)
}

fn HeadingRepair.changes_in(self, source: Frozen<Page>) -> List<Change> {
  claim result.is_empty() == not @affects(source.value)
  claim every change in result { change.source == source }
  claim every change in result {
    (any placed in source.outline.links { placed.span == change.span })
      or any link in source.outline.markdown_links { link.fragment == change.span }
  }

  if not @affects(source.value) { return [] }
  (@link_changes(source) + @fragment_changes(source)).sorted_by(change => change.span.start)
}

fn HeadingRepair.link_changes(self, source: Frozen<Page>) -> List<Change> {
  source.outline.links.filter(placed => @moves(source.value, placed.link)).map(placed => Change {
    source,
    link: placed.span,
    span: placed.span,
    replacement: placed.written_to_heading(@to, source.text),
  })
}

fn HeadingRepair.fragment_changes(self, source: Frozen<Page>) -> List<Change> {
  source.outline.markdown_links.filter_map(link => Change {
    source,
    link: link.span,
    span: try @moved_fragment(source.value, link),
    replacement: markdown.anchor(@to),
  })
}

// Checks that the note differs only in the heading that those links name. A fragment in a heading
// is part of that heading's name.
fn HeadingRepair.is_faithful(self, was: Page, after: Str) -> Bool {
  now = Page.new(was.path, after)
  links = was.outline.links.map(placed => Link {
    ..placed.link,
    heading: if @moves(was, placed.link) { @to } else { placed.link.heading },
  })

  fragments = was.outline.markdown_links.map(link => if @moved_fragment(was, link) is none {
    link.written_fragment(was.text)
  } else {
    some(markdown.anchor(@to))
  })

  now.outline.bare_links() == links
    and now.outline.markdown_links.map(link => link.written_fragment(now.text)) == fragments
    and now.outline.headings.size == was.outline.headings.size
    and (@moves_fragments(was) or now.outline.heading_names() == was.outline.heading_names())
    and wording_of(now, link => link.fragment) == wording_of(was, link => link.fragment)
}
