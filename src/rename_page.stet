// Works out what giving a page another title or folder would change, or why it can't have that.
part of rename

// Gives the page this folder and this title, either of which it may have already.
pub fn plan(book: Notebook, page: Page, folder: Str, title: Str) -> Plan {
  require titles.is_folder(folder)

  // No other page has the new path, or the title if that's new.
  claim if succeeds {
    every other in book.pages {
      other.path == page.path
        or (other.path != result.repair.to
          and (title == page.title or other.key != titles.key(title)))
    }
  }

  // It's refused for these reasons and no others.
  claim fails
    == (is_name_refused(book, page, folder, title)
      or has_link_in_the_way(book, page, folder, title))

  // The page is still a note, and it's below the notebook's folder, since no name in a note's path
  // begins with a dot.
  claim if succeeds and titles.is_note(page.path) {
    titles.is_note(result.repair.to)
      and (page.path.starts_with("/") or not result.repair.to.starts_with("/"))
  }

  // If it shares its title, the links that name that don't pass from one page to another.
  claim if succeeds and title == page.title { not displaces_namesake(book, page, result.repair.to) }

  // Only the folder and the title change in the page's path.
  claim if succeeds and titles.is_note(page.path) {
    result.repair.from == page.path
      and FileName.of(result.repair.to) == FileName { ..FileName.of(page.path), folder, title }
  }

  // It renames no heading.
  claim if succeeds { result.heading is none and result.repair.heading is none }

  // It lists every link that reaches the page by a name that will no longer do, and no others.
  claim if succeeds {
    identical(result.repair, repair_for(book, page, folder, title))
      and result.repair.repoints
        == (repoints_links(book, page, title)
          and any source in book.pages { source.links_to(page.key) })
      and result.changes == book.pages.flat_map(source => changes_in(source, result.repair))
  }

  check_name(book, page, folder, title)
  key = titles.key(title)
  repair = repair_for(book, page, folder, title)
  for source in book.pages {
    if (key != page.key and source.links_to(key)) or source.names_file(repair.to) {
      fail Refusal.awaited(source.path)
    }
  }

  check_repairable(book, repair)
  check_heading_links(book, repair)
  Plan { changes: book.pages.flat_map(source => changes_in(source, repair)), repair }
}

// Whether the new name is unfit, unchanged or taken, or would change which page a title stands for.
spec fn is_name_refused(book: Notebook, page: Page, folder: Str, title: Str) -> Bool {
  was = FileName.of(page.path)
  to = titles.renamed(page.path, folder, title)
  (folder != was.folder and titles.folder_problem(folder) is not none)
    or (title != page.title and titles.problem(title, was.extension) is not none)
    or (title == page.title and folder == was.folder)
    or (any other in book.pages {
      other.path != page.path
        and (other.path == to or (title != page.title and other.key == titles.key(title)))
    })
    or (title == page.title and displaces_namesake(book, page, to))
}

fn check_name(book: Notebook, page: Page, folder: Str, title: Str) {
  claim fails == is_name_refused(book, page, folder, title)

  was = FileName.of(page.path)
  (is_filing, is_retitled) = (folder != was.folder, title != page.title)
  if is_filing and titles.folder_problem(folder) is some(problem) {
    fail Refusal.bad_folder(problem)
  }

  if is_retitled and titles.problem(title, was.extension) is some(problem) {
    fail Refusal.bad_title(problem)
  }

  if not is_filing and not is_retitled { fail Refusal.unchanged }

  (to, key) = (titles.renamed(page.path, folder, title), titles.key(title))
  for other in book.pages {
    if other.path != page.path and (other.path == to or (is_retitled and other.key == key)) {
      fail Refusal.taken(other.path)
    }
  }

  if not is_retitled { check_namesakes(book, page, to) }
}

fn repair_for(book: Notebook, page: Page, folder: Str, title: Str) -> Repair {
  claim result.from == page.path and result.to == titles.renamed(page.path, folder, title)
  claim result.heading is none
  claim result.repoints
    == (repoints_links(book, page, title)
      and any source in book.pages { source.links_to(page.key) })

  // If an earlier file has the same title, the links reach that one.
  repoints = titles.key(title) != page.key
    and book.titled(page.title)?.path == page.path
    and book.pages.any(source => source.links_to(page.key))
  to = titles.renamed(page.path, folder, title)
  stays = folder == FileName.of(page.path).folder
  Repair {
    from: page.path,
    own_targets: if stays { none } else { own_targets(book, page, to) },
    to,
    repoints,
  }
}

// Whether the links that name the page's title reach it now, and wouldn't under the new one.
spec fn repoints_links(book: Notebook, page: Page, title: Str) -> Bool {
  titles.key(title) != page.key
    and book.pages.first_where(other => other.key == page.key)?.path == page.path
}

// Whether a link is waiting for the new title or file, or reaches the page and can't be repaired,
// or wouldn't reach the same heading.
spec fn has_link_in_the_way(book: Notebook, page: Page, folder: Str, title: Str) -> Bool {
  repair = repair_for(book, page, folder, title)
  any number, source in book.pages {
    (titles.key(title) != page.key and source.links_to(titles.key(title)))
      or source.names_file(repair.to)
      or is_beyond_repair(source, repair)
      or is_misled(book, number, repair)
  }
}

// Whether one of this note's links would reach another heading, once its page has been repaired.
spec fn is_misled(book: Notebook, source: Size, repair: Repair) -> Bool {
  any placed in book.pages[source].outline.links {
    book.find_end(source, placed.link) is some(end)
      and outline_after(book.pages[end], repair) is some(now)
      and now.heading_number(placed.link.heading)
        != book.pages[end].outline.heading_number(placed.link.heading)
  }
}

// A Markdown link in a heading is part of that heading's name, so its repair renames the heading.
fn check_heading_links(book: Notebook, repair: Repair) {
  claim fails == any source in 0..book.pages.size { is_misled(book, source, repair) }

  outlines = book.pages.map(page => outline_after(page, repair))
  for number, source in book.pages {
    for placed in source.outline.links {
      end = book.find_end(number, placed.link) else continue
      now = outlines[end] else continue
      heading = placed.link.heading
      if now.find_heading(heading) != book.pages[end].outline.find_heading(heading) {
        fail if repair.is_filing() {
          Refusal.diverted(source.path)
        } else {
          Refusal.misled(source.path)
        }
      }
    }
  }
}

// Returns the outline that a note will have, if any of its headings will be renamed.
fn outline_after(page: Frozen<Page>, repair: Repair) -> Outline? {
  if not repair.retargets(page.value) { return none }
  now = Outline.of(try repaired(page, repair))
  if now.heading_names() == page.outline.heading_names() { none } else { now }
}

fn title_changes(source: Frozen<Page>, repair: Repair) -> List<Change> {
  claim result.is_empty() == not (repair.repoints and source.links_to(repair.old_key()))
  claim every change in result {
    change.source == source and any placed in source.outline.links { placed.span == change.span }
  }

  if not repair.repoints { return [] }
  old_key = repair.old_key()
  source.outline.links.filter(placed => placed.link.names(old_key)).map(placed => Change {
    source,
    link: placed.span,
    span: placed.span,
    replacement: placed.written_to(repair.title(), source.text),
  })
}

fn path_changes(source: Frozen<Page>, repair: Repair) -> List<Change> {
  claim result.is_empty() == not repair.retargets(source.value)
  claim every change in result {
    change.source == source and any link in source.outline.markdown_links {
      repair.target_span(link, source.text) == change.span
    }
  }

  if not repair.retargets(source.value) { return [] }
  source.outline.markdown_links.filter_map(link => Change {
    replacement: try repair.new_target(source.value, link),
    source,
    link: link.span,
    span: repair.target_span(link, source.text),
  })
}
