// The record of a rename that has begun, which is kept in .rename.json until that's finished.
part of folder

// What's known of how far a rename has got. It's confirmed once the page has been moved or its
// heading written. Until then, `inode` tells the page's file from others under either name.
pub data Progress { inode: Int?, is_confirmed: Bool = false }

pub data Unfinished { repair: Repair, progress: Progress }

// The file's own layout. It stays as earlier versions wrote it, so that their renames still get
// finished, and only this part knows of it.
// - A heading's rename has `heading`, and its page's path as both `from` and `to`.
// - A filing has `own_targets`, which is empty once the page's own links are done.
data JournalFile {
  from: Text,
  to: Text,
  repairs_links: Bool,
  is_confirmed: Bool = false,
  inode: Int? = none,
  heading: HeadingRepair? = none,
  own_targets: Map<Text, Text>? = none,
}

JournalFile is Json { is_saved = true }

fn JournalFile.of(unfinished: Unfinished) -> JournalFile {
  claim result.unfinished() == unfinished

  (repair, progress) = (unfinished.repair, unfinished.progress)
  file = JournalFile {
    from: repair.old_path(),
    to: repair.new_path(),
    repairs_links: false,
    is_confirmed: progress.is_confirmed,
    inode: progress.inode,
  }

  match repair {
    :heading(heading) => JournalFile { ..file, heading }
    :page(move) => JournalFile {
      ..file,
      repairs_links: move.repoints,
      own_targets: match move.placement {
        :same_folder => none
        :filed(:due(targets)) => some(copy targets.value)
        :filed(:done) => some(Map())
      },
    }
  }
}

fn JournalFile.unfinished(self) -> Unfinished {
  Unfinished {
    repair: @repair(),
    progress: Progress { inode: @inode, is_confirmed: @is_confirmed },
  }
}

fn JournalFile.repair(self) -> Repair {
  if @heading is some(heading) { return :heading(heading) }
  placement =
    @own_targets.map(targets => Placement.filed(OwnLinks.of(copy targets))) else :same_folder
  :page(PageRepair { from: @from, to: @to, repoints: @repairs_links, placement })
}

pub data DamagedJournal { reason: json.Error }

DamagedJournal is Shown {
  fn text(self) -> LogLine {
    "the record of a rename, in .rename.json, is damaged: {@reason}"
  }
}

fn journal(root: Path) -> Path { "{root}/.rename.json" }

fn read_journal(root: Path) -> Unfinished? {
  contents = io.read(journal(root)) catch io.Error { reason: :missing, .. } { return none }
  saved = json.decode_saved<JournalFile>(contents) catch reason { fail DamagedJournal { reason } }
  saved.unfinished()
}

pub fn write_journal(root: Path, unfinished: Unfinished) {
  claim if succeeds { io.save returned _ }
  claim before io.save(path, _, _) { path == journal(root) }
  claim never uses files except [io.save]

  io.save(journal(root), json.encode(JournalFile.of(unfinished)))
}

pub fn remove_journal(root: Path) {
  claim before io.remove(path, _) { path == journal(root) }
  claim never uses files except [io.remove]

  io.remove(journal(root))
}
