// Works out what giving a page another title or folder would change, or why it can't have that.
part of rename

// What renaming a page does to links. `from` and `to` are its paths, which Markdown links name.
// `repoints` says whether the links in double brackets that name its old title change too.
pub data PageRepair { from: Text, to: Text, repoints: Bool, placement: Placement = :same_folder }

pub data PagePlan { repair: PageRepair, changes: List<Change> }

fn PageRepair.old_key(self) -> Text { titles.key(FileName.of(@from).title) }

fn PageRepair.title(self) -> Str { FileName.of(@to).title }

// Gives the page this folder and this title, either of which it may have already.
pub fn plan(book: Notebook, page: Page, folder: Str, title: Str) -> PagePlan {
  require titles.is_folder(folder)

  // No other page has the new path, or the title if that's new.
  claim if succeeds {
    every other in book.pages {
      other.path == page.path
        or (other.path != result.repair.to
          and (title == page.title or other.key != titles.key(title)))
    }
  }

  // It's refused for these reasons and no others.
  claim fails
    == (is_name_refused(book, page, folder, title)
      or has_link_in_the_way(book, page, folder, title))

  // The page is still a note, and it's below the notebook's folder, since no name in a note's path
  // begins with a dot.
  claim if succeeds and titles.is_note(page.path) {
    titles.is_note(result.repair.to)
      and (page.path.starts_with("/") or not result.repair.to.starts_with("/"))
  }

  // If it shares its title, the links that name that don't pass from one page to another.
  claim if succeeds and title == page.title { not displaces_namesake(book, page, result.repair.to) }

  // Only the folder and the title change in the page's path.
  claim if succeeds and titles.is_note(page.path) {
    result.repair.from == page.path
      and FileName.of(result.repair.to) == FileName { ..FileName.of(page.path), folder, title }
  }

  // It lists every link that reaches the page by a name that will no longer do, and no others.
  claim if succeeds {
    identical(result.repair, repair_for(book, page, folder, title))
      and result.repair.repoints
        == (repoints_links(book, page, title)
          and any source in book.pages { source.links_to(page.key) })
      and result.changes == book.pages.flat_map(source => result.repair.changes_in(source))
  }

  check_name(book, page, folder, title)
  key = titles.key(title)
  repair = repair_for(book, page, folder, title)
  for source in book.pages {
    if (key != page.key and source.links_to(key)) or source.names_file(repair.to) {
      fail Refusal.awaited(source.path)
    }
  }

  check_repairable(book, :page(repair))
  check_heading_links(book, repair)
  PagePlan { changes: book.pages.flat_map(source => repair.changes_in(source)), repair }
}

// Whether the new name is unfit, unchanged or taken, or would change which page a title stands for.
spec fn is_name_refused(book: Notebook, page: Page, folder: Str, title: Str) -> Bool {
  was = FileName.of(page.path)
  to = titles.renamed(page.path, folder, title)
  (folder != was.folder and titles.folder_problem(folder) is not none)
    or (title != page.title and titles.problem(title, was.extension) is not none)
    or (title == page.title and folder == was.folder)
    or (any other in book.pages {
      other.path != page.path
        and (other.path == to or (title != page.title and other.key == titles.key(title)))
    })
    or (title == page.title and displaces_namesake(book, page, to))
}

fn check_name(book: Notebook, page: Page, folder: Str, title: Str) {
  claim fails == is_name_refused(book, page, folder, title)

  was = FileName.of(page.path)
  (is_filing, is_retitled) = (folder != was.folder, title != page.title)
  if is_filing and titles.folder_problem(folder) is some(problem) {
    fail Refusal.bad_folder(problem)
  }

  if is_retitled and titles.problem(title, was.extension) is some(problem) {
    fail Refusal.bad_title(problem)
  }

  if not is_filing and not is_retitled { fail Refusal.unchanged }

  (to, key) = (titles.renamed(page.path, folder, title), titles.key(title))
  for other in book.pages {
    if other.path != page.path and (other.path == to or (is_retitled and other.key == key)) {
      fail Refusal.taken(other.path)
    }
  }

  if not is_retitled { check_namesakes(book, page, to) }
}

fn repair_for(book: Notebook, page: Page, folder: Str, title: Str) -> PageRepair {
  claim result.from == page.path and result.to == titles.renamed(page.path, folder, title)
  claim result.repoints
    == (repoints_links(book, page, title)
      and any source in book.pages { source.links_to(page.key) })

  // If an earlier file has the same title, the links reach that one.
  repoints = titles.key(title) != page.key
    and book.titled(page.title)?.path == page.path
    and book.pages.any(source => source.links_to(page.key))
  to = titles.renamed(page.path, folder, title)
  stays = folder == FileName.of(page.path).folder
  placement: Placement = if stays {
    :same_folder
  } else {
    :filed(OwnLinks.of(own_targets(book, page, to)))
  }

  PageRepair { from: page.path, to, repoints, placement }
}

// Whether the links that name the page's title reach it now, and wouldn't under the new one.
spec fn repoints_links(book: Notebook, page: Page, title: Str) -> Bool {
  titles.key(title) != page.key
    and book.pages.first_where(other => other.key == page.key)?.path == page.path
}

// Whether a link is waiting for the new title or file, or reaches the page and can't be repaired,
// or wouldn't reach the same heading.
spec fn has_link_in_the_way(book: Notebook, page: Page, folder: Str, title: Str) -> Bool {
  repair = repair_for(book, page, folder, title)
  any number, source in book.pages {
    (titles.key(title) != page.key and source.links_to(titles.key(title)))
      or source.names_file(repair.to)
      or is_beyond_repair(source, :page(repair))
      or is_misled(book, number, repair)
  }
}

// Whether one of this note's links would reach another heading, once its page has been repaired.
spec fn is_misled(book: Notebook, source: Size, repair: PageRepair) -> Bool {
  any placed in book.pages[source].outline.links {
    book.find_end(source, placed.link) is some(end)
      and outline_after(book.pages[end], repair) is some(now)
      and now.heading_number(placed.link.heading)
        != book.pages[end].outline.heading_number(placed.link.heading)
  }
}

// A Markdown link in a heading is part of that heading's name, so its repair renames the heading.
fn check_heading_links(book: Notebook, repair: PageRepair) {
  claim fails == any source in 0..book.pages.size { is_misled(book, source, repair) }

  outlines = book.pages.map(page => outline_after(page, repair))
  for number, source in book.pages {
    for placed in source.outline.links {
      end = book.find_end(number, placed.link) else continue
      now = outlines[end] else continue
      heading = placed.link.heading
      if now.find_heading(heading) != book.pages[end].outline.find_heading(heading) {
        fail if repair.is_filing() {
          Refusal.diverted(source.path)
        } else {
          Refusal.misled(source.path)
        }
      }
    }
  }
}

// Returns the outline that a note will have, if any of its headings will be renamed.
fn outline_after(page: Frozen<Page>, repair: PageRepair) -> Outline? {
  if not repair.retargets(page.value) { return none }
  now = Outline.of(try repaired(page, :page(repair)))
  if now.heading_names() == page.outline.heading_names() { none } else { now }
}

fn PageRepair.affects(self, source: Page) -> Bool {
  (@repoints and source.links_to(@old_key())) or @retargets(source)
}

// Whether any of this note's Markdown links changes.
fn PageRepair.retargets(self, source: Page) -> Bool {
  source.outline.markdown_links.any(link => @new_target(source, link) is not none)
}

// Returns what's written in this Markdown link, or none if it stays as it is.
fn PageRepair.new_target(self, source: Page, link: MarkdownLink) -> Text? {
  if @is_filed(source) { return @replacement_for(link.written_path(source.text)) }
  if link.file(source.text, source.path) != @from { return none }
  match @placement {
    :same_folder => markdown.written_name(@to)
    :filed(_) => markdown.path_from(source.path, @to)
  }
}

// Returns the part of a Markdown link that's written over.
fn PageRepair.target_span(self, link: MarkdownLink, text: Str) -> Span {
  match @placement {
    :same_folder => link.name(text)
    :filed(_) => link.path
  }
}

// Returns the file that this Markdown link should name afterwards.
fn PageRepair.file_after(self, source: Page, link: MarkdownLink) -> Text? {
  is_own = @is_filed(source)
  if is_own and @new_target(source, link) is none { return link.file(source.text, @to) }
  file = link.file(source.text, if is_own { @from } else { source.path })
  if file == @from { @to } else { file }
}

fn PageRepair.changes_in(self, source: Frozen<Page>) -> List<Change> {
  claim result.is_empty() == not @affects(source.value)
  claim every change in result { change.source == source }
  claim every change in result {
    (any placed in source.outline.links { placed.span == change.span })
      or any link in source.outline.markdown_links {
        @target_span(link, source.text) == change.span
      }
  }

  if not @affects(source.value) { return [] }
  (@title_changes(source) + @path_changes(source)).sorted_by(change => change.span.start)
}

fn PageRepair.title_changes(self, source: Frozen<Page>) -> List<Change> {
  claim result.is_empty() == not (@repoints and source.links_to(@old_key()))
  claim every change in result {
    change.source == source and any placed in source.outline.links { placed.span == change.span }
  }

  if not @repoints { return [] }
  old_key = @old_key()
  source.outline.links.filter(placed => placed.link.names(old_key)).map(placed => Change {
    source,
    link: placed.span,
    span: placed.span,
    replacement: placed.written_to(@title(), source.text),
  })
}

fn PageRepair.path_changes(self, source: Frozen<Page>) -> List<Change> {
  claim result.is_empty() == not @retargets(source.value)
  claim every change in result {
    change.source == source and any link in source.outline.markdown_links {
      @target_span(link, source.text) == change.span
    }
  }

  if not @retargets(source.value) { return [] }
  source.outline.markdown_links.filter_map(link => Change {
    replacement: try @new_target(source.value, link),
    source,
    link: link.span,
    span: @target_span(link, source.text),
  })
}

// Checks that the note differs only in the page that those links name.
fn PageRepair.is_faithful(self, was: Page, after: Str) -> Bool {
  claim if result {
    Outline.of(after).headings.size == was.outline.headings.size
      and (@retargets(was) or has_same_headings(was.outline, Outline.of(after)))
      and has_same_links(was.outline, Outline.of(after), @repoints, @old_key(), @title())
  }

  now = Page.new(if @is_filed(was) { @to } else { was.path }, after)
  old_key = @old_key()
  links = was.outline.links.map(placed => Link {
    ..placed.link,
    page: if @repoints and placed.link.names(old_key) { @title() } else { placed.link.page },
  })

  now.outline.bare_links() == links
    and now.named_files() == was.outline.markdown_links.map(link => @file_after(was, link))
    and now.outline.headings.size == was.outline.headings.size
    and (@retargets(was) or now.outline.heading_names() == was.outline.heading_names())
    and wording_of(now, link => @target_span(link, after))
      == wording_of(was, link => @target_span(link, was.text))
}
