// Makes a rename on disk, in a way that outlasts a crash.
//
// It's recorded in a journal, then the page's file is moved, then the links are repaired, and last
// the journal is removed. Until the file has moved, nothing has changed and the journal is just
// dropped. From then on the rename only goes forward. The journal holds no copy of a note, so each
// repair starts from what the file holds at that moment, and keeps any edit that was made since.
//
// If the page changes folder, its own Markdown links can't be told from repaired ones by where they
// lead. So the journal lists the paths that have to change, until the page has been written.
//
// A heading is renamed in the same way, except that its page is written in place of being moved.
// That's the only write of the heading, so finishing a rename can't change the wrong one. For the
// same reason, if the heading is changed back meanwhile, it's the links that have to follow.
part of folder

// Each write mostly waits for the disk, so several are made at once.
const max_parallel_writes = 16

type Abandoned {}

// Begins a save and abandons it, since replacing a file takes more than the right to write to it.
pub fn check_writable(file: Path) {
  claim never uses files except [io.save_with]
  claim io.save_with.calls.size <= 1

  io.save_with(file, _ => {
    claim fails

    fail Abandoned {}
  }) catch Abandoned(_) {}
}

// Whether the page's file has moved, going by the last refresh. Another program may have
// filed the page elsewhere, moved it back, or saved another file under one of its names.
pub fn Folder.has_moved(self, move: PageRepair, progress: Progress) -> Bool {
  if @has_both_names(move, progress) { return true }

  // If only the case changes, the old title has the new one's key. If only the folder does, other
  // pages may have the title too.
  (old_title, title) = (titles.FileName.of(move.from).title, titles.FileName.of(move.to).title)
  key = titles.key(title)
  renamed = @book.pages.filter(page => if title == old_title {
    page.path == move.to
  } else {
    page.key == key and page.title != old_title
  })

  if @book.at(move.from) is none { return progress.is_confirmed or not renamed.is_empty() }

  renamed.any(
    page => progress.is_confirmed
      or (@stamps.get(page.path)?.inode == progress.inode
        and @stamps.get(move.from)?.inode != progress.inode)
  )
}

// A power cut in the middle of a move between folders can leave the one file in both.
fn Folder.has_both_names(self, move: PageRepair, progress: Progress) -> Bool {
  move.is_filing()
    and not progress.is_confirmed
    and @stamps.get(move.from) is some(stamp)
    and @stamps.get(move.to) == stamp
    and @book.at(move.from)?.text == @book.at(move.to)?.text
}

fn Folder.remove_old_name(self, move: PageRepair) {
  // The file has just been found under its new name too, and that name is durable.
  claim before io.remove(removed, _) {
    @root.inside(move.from) == removed
      and @root.inside(move.to) is some(kept)
      and io.sync_parent(kept) returned _
      and io.is_same_file(removed, kept) returned true
  }

  claim never uses files except [files.read, io.sync_parent, io.remove]

  (from, to) = (@locate(move.from), @locate(move.to))
  io.sync_parent(to)
  if io.is_same_file(from, to) { io.remove(from) }
}

// Returns what has to be done to the links, going by the last refresh, or none if the rename hasn't
// begun.
fn Folder.repair_due(self, unfinished: Unfinished) -> Repair? {
  match unfinished.repair {
    :page(move) => if @has_moved(move, unfinished.progress) { unfinished.repair } else { none }
    :heading(heading) => Repair.heading(try @heading_repair_due(heading, unfinished.progress))
  }
}

// If the heading has been given its old name back, the links are pointed back at that.
fn Folder.heading_repair_due(self, heading: HeadingRepair, progress: Progress) -> HeadingRepair? {
  page = @book.at(heading.path) else @book.titled(titles.FileName.of(heading.path).title)
  headings = page?.outline.headings else []
  has_old = headings.count(other => heading.is_old(other)) >= heading.namesakes
  has_new = headings.any(other => heading.is_new(other))
  if progress.is_confirmed {
    return if has_old and not has_new { heading.reversed() } else { heading }
  }

  // If the page has both, one has been added since, which can only have moved the heading down.
  nearest = headings[min(heading.number, headings.size)..].first_where(
    other => heading.is_old(other) or heading.is_new(other)
  )
  is_nearest = nearest is some(other) and heading.is_new(other)
  if has_new and (not has_old or is_nearest) { heading } else { none }
}

// Whether a folder has to be made, to file a page at this path. It's refused if one can't be.
pub fn Folder.lacks_folder(self, path: Str) -> Bool {
  top = io.Folder.open_to_read(@root)
  var above = ""
  for name in titles.folder_names(path) {
    here = if above.is_empty() { copy name } else { "{above}/{name}" }
    found = top.stat(here) else return true
    if found.kind is not :folder { fail Refusal.not_folder(here) }

    // On a disk that ignores case, the page would turn up at a path that its links don't name.
    if not top.list_names(above).has(name) { fail Refusal.respelled_folder(here) }
    above = here
  }

  false
}

// Fails if the path is too long for the system, which would move a page there but not read it.
pub fn Folder.check_path(self, path: Str) { _ = io.stat(@locate(path)) }

// Follows no symbolic link, even one that has been put in a folder's place since the preview.
fn Folder.move_file(self, move: PageRepair, makes_folder: Bool) {
  claim never uses files except [
    io.Folder.open_to_edit,
    io.Folder.make_folders,
    io.Folder.rename_new,
  ]
  claim before io.Folder.open_to_edit(path) { path == @root }
  claim before io.Folder.rename_new(_, from, to) { from == move.from and to == move.to }

  // It makes the page's new folder, and only if the preview said so.
  claim before io.Folder.make_folders(_, made) {
    makes_folder and made == titles.FileName.of(move.to).folder.trim_suffix("/")
  }

  top = io.Folder.open_to_edit(@root)
  if makes_folder {
    top.make_folders(titles.FileName.of(move.to).folder.trim_suffix("/"))
  }

  top.rename_new(move.from, move.to)
}

// Moves the page's file, or writes its renamed heading. Even if this fails, refresh and call
// `finish_rename` next.
pub fn Folder.begin_rename(edit self, plan: Plan) {
  require @unfinished is none

  // It moves the file that the plan names, once that's recorded.
  claim before Folder.move_file(notes, move, makes_folder) {
    write_journal returned _
      and notes.root == old @root
      and plan is :page(planned, as_previewed)
      and move == planned.repair
      and makes_folder == as_previewed
  }

  // It writes a heading once that's recorded, as planned, and only over the page that was
  // previewed.
  claim before Folder.save(_, page, text) {
    write_journal returned _
      and plan is :heading(planned)
      and page == planned.line.source.value
      and text == planned.page_after(planned.line.source).text
  }

  // It records that plan, and marks the page's own links as done only once they're repaired.
  claim before write_journal(_, recorded) {
    recorded.repair == plan.repair()
      or (plan.repair() is :page(move)
        and recorded.repair == :page(move.with_own_links_done())
        and Folder.repair_file(_, move.to, plan.repair()) returned _)
  }

  // Most of what would stop it halfway can be found out now.
  @check_readable()
  for path in plan.changed_notes() { check_writable(@locate(path)) }

  repair = plan.repair()
  inode = io.stat(@locate(repair.old_path()))?.inode
  @record(repair, Progress { inode })
  match plan {
    :page(planned, makes_folder) => @move_file(planned.repair, makes_folder)
    :heading(planned) => @save(planned.line.source.value, planned.renamed_page().text)
  }

  confirmed = Progress { inode, is_confirmed: true }
  @record(repair, confirmed)
  if repair is :page(move) and move.placement is :filed(:due(_)) {
    @repair_file(move.to, repair)

    // Any link that's added to the page from now on is meant for its new folder.
    @record(:page(move.with_own_links_done()), confirmed)
  }
}

// It's noted first, since a write that fails may still have reached the disk.
fn Folder.record(edit self, repair: Repair, progress: Progress) {
  unfinished = Unfinished { repair, progress }
  @unfinished = unfinished
  write_journal(@root, unfinished)
}

// Repairs the links that the last refresh found. If it fails, it can be called again.
pub fn Folder.finish_rename(edit self) {
  // Once the file has moved, the journal stays until the links have been repaired.
  claim before remove_journal(_) {
    if old @unfinished is some(begun)
        and begun.repair is :page(move)
        and (old self).has_moved(move, begun.progress) {
      Folder.repair_links(_, begun.repair) returned _
    }
  }

  // The same goes for a heading's links, in whichever direction they're due.
  claim before remove_journal(_) {
    if old @unfinished is some(begun) and (old self).repair_due(begun) is some(repair) {
      Folder.repair_links(_, repair) returned _
    }
  }

  claim before Folder.remove_old_name(_, doubled) {
    old @unfinished is some(begun) and (old self).has_both_names(doubled, begun.progress)
  }

  unfinished = copy @unfinished else return
  if unfinished.repair is :page(move) and @has_both_names(move, unfinished.progress) {
    @remove_old_name(move)
  }

  @check_readable()
  if @repair_due(unfinished) is some(repair) {
    @sync_page(repair)
    @repair_links(repair)
    @sync_folders()
  }

  remove_journal(@root)
  @unfinished = none
}

// Makes the page's move or its new heading durable, before any link is changed to suit it.
fn Folder.sync_page(self, repair: Repair) {
  if @book.at(repair.new_path()) is some(page) { io.sync_parent(@locate(page.path)) }
  if repair is :page(move) and move.is_filing() {
    // The old name could come back otherwise, unless its folder has been removed.
    io.sync_parent(@locate(move.from)) catch io.Error { reason: :missing | :not_folder, .. } {}
  }
}

// An earlier try may have repaired a file and been killed before that was durable.
fn Folder.sync_folders(self) {
  var synced = Set<Text>()
  for page in @book.pages {
    if synced.add(titles.FileName.of(page.path).folder) { io.sync_parent(@locate(page.path)) }
  }
}

// A note that can't be read may have a link that would be left behind.
pub fn Folder.check_readable(self) {
  if @unreadable.first() is some(e) { fail e }
}

// A file that can't be written doesn't hold up the others.
fn Folder.repair_links(self, repair: Repair) {
  claim before Folder.repair_file(_, _, made) { made == repair }

  sources =
    @book.pages.filter(page => repair.affects(page.value) and not is_settled(page.value, repair))
  failures = tasks.map(sources, max_parallel_writes, source => {
    var failure: io.Error? = none
    @repair_file(source.path, repair) catch e { failure = e }
    failure
  })

  for failure in failures {
    if failure is some(e) { fail e }
  }
}

// Whether a note's links are right as they are, though they look as if they need repair.
fn is_settled(page: Page, repair: Repair) -> Bool {
  match repair {
    // A file that's saved under a filed page's old path has links that suit the old folder.
    :page(move) => move.is_filing() and page.path == move.from

    // A page's own links change along with its heading. So if it still has a heading of the old
    // name, any link to that name has been written since, and is meant for that one.
    :heading(heading) =>
      page.path == heading.path and page.outline.headings.any(other => heading.is_old(other))
  }
}

fn Folder.repair_file(self, path: Str, repair: Repair) {
  file = @locate(path)
  io.update(file, contents => {
    // What's written is the repair of what the file holds at that moment.
    claim if succeeds {
      contents?.utf8() is some(found)
        and rename.repaired(Frozen.of(Page.new(path, found)), repair) is some(text)
        and result == text.bytes
    }

    bytes = contents else fail io.error(file, :missing)
    text = bytes.utf8() else fail io.error(file, :not_utf8)
    source = Frozen.of(Page.new(path, text))
    (rename.repaired(source, repair) else fail io.error(file, :changed)).into_bytes()
  })
}
