// Makes a rename on disk, in a way that outlasts a crash.
//
// It's recorded in a journal, then the page's file is moved, then the links are repaired, and last
// the journal is removed. Until the file has moved, nothing has changed and the journal is just
// dropped. From then on the rename only goes forward. The journal holds no note's text, so each
// repair starts from what the file holds at that moment, and keeps any edit that was made since.
//
// A heading is renamed in the same way, except that its page is written in place of being moved.
// That's the only write of the heading, so finishing a rename can't change the wrong one. For the
// same reason, if the heading is changed back meanwhile, it's the links that have to follow.
part of folder

// Each write mostly waits for the disk, so several are made at once.
const max_parallel_writes = 16

// `from` and `to` are the page's paths, and `inode` tells its file from others under either name.
// `repairs_links` is about links in double brackets, since Markdown links are always repaired.
pub data Move {
  from: Text,
  to: Text,
  repairs_links: Bool,
  is_confirmed: Bool = false,
  inode: Int? = none,
  heading: HeadingRepair? = none,
}

pub Move is Json { is_saved = true }

pub fn Move.repair(self) -> Repair {
  Repair { from: @from, to: @to, repoints: @repairs_links, heading: @heading }
}

pub data DamagedJournal { reason: json.Error }

DamagedJournal is Shown {
  fn text(self) -> LogLine {
    "the record of a rename, in .rename.json, is damaged: {@reason}"
  }
}

fn journal(root: Path) -> Path { "{root}/.rename.json" }

fn read_journal(root: Path) -> Move? {
  contents = io.read(journal(root)) catch io.Error { reason: :missing, .. } { return none }
  json.decode_saved<Move>(contents) catch reason { fail DamagedJournal { reason } }
}

pub fn write_journal(root: Path, move: Move) {
  claim if succeeds { io.save returned _ }
  claim before io.save(path, _, _) { path == journal(root) }
  claim never uses files except [io.save]

  io.save(journal(root), json.encode(move))
}

pub fn remove_journal(root: Path) {
  claim before io.remove(path, _) { path == journal(root) }
  claim never uses files except [io.remove]

  io.remove(journal(root))
}

type Abandoned {}

// Begins a save and abandons it, since replacing a file takes more than the right to write to it.
pub fn check_writable(file: Path) {
  claim never uses files except [io.save_with]
  claim io.save_with.calls.size <= 1

  io.save_with(file, _ => {
    claim fails

    fail Abandoned {}
  }) catch Abandoned(_) {}
}

// Whether the page's file has moved, going by the last refresh. Another program may have
// filed the page elsewhere, moved it back, or saved another file under one of its names.
pub fn Folder.has_moved(self, move: Move) -> Bool {
  if move.heading is not none { return false }

  // If only the case changes, the old title has the new one's key.
  old_title = titles.FileName.of(move.from).title
  key = titles.key(titles.FileName.of(move.to).title)
  renamed = @book.pages.filter(page => page.key == key and page.title != old_title)
  if @book.at(move.from) is none { return move.is_confirmed or not renamed.is_empty() }

  renamed.any(
    page => move.is_confirmed
      or (@stamps.get(page.path)?.inode == move.inode
        and @stamps.get(move.from)?.inode != move.inode)
  )
}

// Returns what has to be done to the links, going by the last refresh, or none if the rename hasn't
// begun. If a heading has been given its old name back, the links are pointed back at that.
fn Folder.repair_due(self, move: Move) -> Repair? {
  heading = move.heading else return if @has_moved(move) { move.repair() } else { none }
  page = @book.at(heading.path) else @book.titled(titles.FileName.of(heading.path).title)
  headings = page?.outline.headings else []
  has_old = headings.count(other => heading.is_old(other)) >= heading.namesakes
  has_new = headings.any(other => heading.is_new(other))
  if move.is_confirmed {
    return if has_old and not has_new {
      Repair { ..move.repair(), heading: heading.reversed() }
    } else {
      move.repair()
    }
  }

  // If the page has both, one has been added since, which can only have moved the heading down.
  nearest = headings[min(heading.number, headings.size)..].first_where(
    other => heading.is_old(other) or heading.is_new(other)
  )
  is_nearest = nearest is some(other) and heading.is_new(other)
  if has_new and (not has_old or is_nearest) { move.repair() } else { none }
}

// Moves the page's file, or writes its renamed heading. Even if this fails, refresh and call
// `finish_rename` next.
pub fn Folder.begin_rename(edit self, plan: Plan) {
  require @unfinished is none
  claim before io.rename_new(_, _) { write_journal returned _ }

  // It moves the file that the plan names, and records that plan.
  claim before io.rename_new(from, to) {
    (old @root).inside(plan.repair.from) == from and (old @root).inside(plan.repair.to) == to
  }

  // It writes a heading once that's recorded, as planned, and only over the page that was
  // previewed.
  claim before Folder.save(_, page, text) {
    write_journal returned _
      and plan.heading is some(line)
      and page == line.source.value
      and text == plan.page_after(line.source).text
  }

  claim before write_journal(_, move) { move.repair() == plan.repair }

  // Most of what would stop it halfway can be found out now.
  @check_readable()
  for path in plan.changed_notes() { check_writable(@locate(path)) }

  Repair { from, to, repoints, heading, own_targets: _ } = plan.repair
  inode = io.stat(@locate(from))?.inode
  move = Move { from, to, repairs_links: repoints, inode, heading }
  @unfinished = move
  write_journal(@root, move)
  if plan.heading is some(line) {
    @save(line.source.value, plan.page_after(line.source).text)
  } else {
    io.rename_new(@locate(move.from), @locate(move.to))
  }

  confirmed = Move { ..move, is_confirmed: true }
  @unfinished = confirmed
  write_journal(@root, confirmed)
}

// Repairs the links that the last refresh found. If it fails, it can be called again.
pub fn Folder.finish_rename(edit self) {
  // Once the file has moved, the journal stays until the links have been repaired.
  claim before remove_journal(_) {
    if old @unfinished is some(move) and (old self).has_moved(move) {
      Folder.repair_links(_, move.repair()) returned _
    }
  }

  // The same goes for a heading's links, in whichever direction they're due.
  claim before remove_journal(_) {
    if old @unfinished is some(move) and (old self).repair_due(move) is some(repair) {
      Folder.repair_links(_, repair) returned _
    }
  }

  move = copy @unfinished else return
  @check_readable()
  if @repair_due(move) is some(repair) {
    if @book.at(move.to) is some(page) { io.sync_parent(@locate(page.path)) }
    @repair_links(repair)
    @sync_folders()
  }

  remove_journal(@root)
  @unfinished = none
}

// An earlier try may have repaired a file and been killed before that was durable.
fn Folder.sync_folders(self) {
  var synced = Set<Text>()
  for page in @book.pages {
    if synced.add(titles.FileName.of(page.path).folder) { io.sync_parent(@locate(page.path)) }
  }
}

// A note that can't be read may have a link that would be left behind.
pub fn Folder.check_readable(self) {
  if @unreadable.first() is some(e) { fail e }
}

// A file that can't be written doesn't hold up the others.
fn Folder.repair_links(self, repair: Repair) {
  claim before Folder.repair_file(_, _, made) { made == repair }

  sources =
    @book.pages.filter(page => repair.affects(page.value) and not is_settled(page.value, repair))
  failures = tasks.map(sources, max_parallel_writes, source => {
    var failure: io.Error? = none
    @repair_file(source.path, repair) catch e { failure = e }
    failure
  })

  for failure in failures {
    if failure is some(e) { fail e }
  }
}

// A page's own links change along with its heading. So if it still has a heading of the old name,
// any link to that name has been written since, and is meant for that one.
fn is_settled(page: Page, repair: Repair) -> Bool {
  repair.heading is some(heading)
    and page.path == heading.path
    and page.outline.headings.any(other => heading.is_old(other))
}

fn Folder.repair_file(self, path: Str, repair: Repair) {
  file = @locate(path)
  io.update(file, contents => {
    // What's written is the repair of what the file holds at that moment.
    claim if succeeds {
      contents?.utf8() is some(found)
        and rename.repaired(Frozen.of(Page.new(path, found)), repair) is some(text)
        and result == text.bytes
    }

    bytes = contents else fail io.error(file, :missing)
    text = bytes.utf8() else fail io.error(file, :not_utf8)
    source = Frozen.of(Page.new(path, text))
    (rename.repaired(source, repair) else fail io.error(file, :changed)).into_bytes()
  })
}
