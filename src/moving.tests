import file_details
import sim
import ./samples { disk_with }

const bystanders = [("Sleep.md", "Rest."), ("2021/Diet.txt", "Eat.")]

with Fs, Disk, FileInfo, FileControl =
  disk_with(bystanders + [("scan.pdf", "%PDF"), (".trash/Gone.md", "")])

// Each kind of rename that's tried, from the page's old path to its new one. It's over within
// `max_changes` changes to the disk. `both` files the page and gives it a new title.
table Trial | from: Str     | to: Str            | max_changes: Int {
  retitling | "Sleep.md"    | "Rest.md"          | 60
  heading   | "Lab.md"      | "Lab.md"           | 80
  filing    | "2021/May.md" | "2021/old/May.md"  | 100
  both      | "2021/May.md" | "2021/old/June.md" | 100
}

const filings = [Trial.filing, Trial.both]

// The page has one heading twice, and it's the first that's renamed.
const lab = "# Lab\n## Notes\n[[#Notes|a]]\n## Notes\n"
const lab_renamed = "# Lab\n## Ideas\n[[#Ideas|a]]\n## Notes\n"
const lab_links = "[[Lab#Notes]] [a](Lab.md#notes)"
const lab_links_repaired = "[[Lab#Ideas|Lab#Notes]] [a](Lab.md#ideas)"

// Once the page is filed, its first link has to lead where its second did.
const may = "[a](Diet.txt) [b](../Diet.txt) [c](May.md) [[May]]"
const may_log = "[a](2021/May.md) [[May]]"

// Each note's text, by its path.
type Notes = Map<Text, Text>

fn sleep_notes(path: Str, page: Str, diet: Str, walks: Str) -> Notes {
  notes_of([(path, page), ("2021/Diet.txt", diet), ("Walks.md", walks)])
}

fn lab_notes(page: Str, links: Str) -> Notes {
  notes_of([("Lab.md", page), ("Log.md", links), ("Walks.md", links)] + bystanders)
}

fn may_notes(path: Str, page: Str, log: Str) -> Notes {
  notes_of([(path, page), ("Log.md", log), ("MAY.txt", "A namesake.")] + bystanders)
}

fn notes_of(files: [(Str, Str)]) -> Notes {
  Map.of(files, ((path, text)) => (copy path, copy text))
}

fn Folder.notes(self) -> Notes {
  Map.of(@book.pages, page => (copy page.path, copy page.text))
}

fn notes_on_disk() -> Notes { Folder.open("notes").notes() }

fn Trial.before(self) -> Notes {
  match self {
    :retitling =>
      sleep_notes(@from, "[[Diet]] [a](Sleep.md) [[Sleep]]", "[[Sleep]]", "[[Sleep|rest]]")
    :heading => lab_notes(lab, lab_links)
    :filing | :both => may_notes(@from, may, may_log)
  }
}

fn Trial.after(self) -> Notes {
  diets = "[a](./../Diet.txt) [b](../../Diet.txt)"
  match self {
    :retitling =>
      sleep_notes(@to, "[[Diet]] [a](Rest.md) [[Rest|Sleep]]", "[[Rest|Sleep]]", "[[Rest|rest]]")
    :heading => lab_notes(lab_renamed, lab_links_repaired)
    :filing => may_notes(@to, "{diets} [c](May.md) [[May]]", "[a]({@to}) [[May]]")
    :both => may_notes(@to, "{diets} [c](June.md) [[June|May]]", "[a]({@to}) [[June|May]]")
  }
}

fn Trial.set_up(self) {
  for path, text in @before() { io.save(file_at(path), text) }
}

fn file_at(path: Str) -> Path {
  root: Path = "notes"
  root.inside(path) else panic("it's below the folder")
}

// Plans to give the page at `from` the path `to`.
fn Folder.plan_move(self, from: Str, to: Str) -> Plan {
  (page, name) = (@book.at(from) else panic("it's there"), titles.FileName.of(to))
  :page(rename.plan(@book.value, page.value, name.folder, name.title), @lacks_folder(to))
}

fn Trial.plan(self, folder: Folder) -> Plan {
  if self is :heading {
    return :heading(rename.plan_heading(folder.book.value, @from, 1, "Ideas"))
  }

  folder.plan_move(@from, @to)
}

// Sets up the notes and begins the rename, which leaves the links in other notes to be repaired.
fn Trial.begin(self) -> Folder {
  @set_up()
  var folder = Folder.open("notes")
  folder.begin_rename(@plan(folder))
  folder
}

// Whether the page has moved, or its heading has changed.
fn Trial.has_begun(self, book: Notebook) -> Bool {
  book.at(@to) is some(page) and (self is not :heading or page.text == lab_renamed)
}

// Opens the folder and finishes any rename, as the program does when it starts.
fn reopened() -> Folder {
  var folder = Folder.open("notes")
  folder.finish_rename()
  Folder.open("notes")
}

test "whatever fails, a rename of any kind is made in full or not at all" {
  trial = each(Trial.all)
  trial.set_up()
  at_first = io.read_text(file_at(trial.from))
  is_reported_done = simulate(() => sim.with_crashes(() => {
    {
      var folder = reopened()
      if folder.book.at(trial.from)?.text == at_first { folder.begin_rename(trial.plan(folder)) }
      _ = folder.refresh()
      folder.finish_rename()
      trial.has_begun(folder.book.value)
    } catch _ {
      false
    }
  }))

  Disk.restart(Sim.below(9))
  folder = reopened()
  expect folder.unfinished is none
  expect folder.notes() == trial.after()
    or (folder.notes() == trial.before() and not is_reported_done)
}

// Makes the rename, with a power cut at each point in turn. Returns whether it had begun by then.
// `seed` decides which changes are lost, of those that weren't yet durable.
fn Trial.cut_short(self, seed: Int = 0) -> Bool {
  @set_up()
  var folder = Folder.open("notes")
  changes = each(0..=@max_changes)
  Disk.power_loss_after = changes
  {
    folder.begin_rename(@plan(folder))
    _ = folder.refresh()
    folder.finish_rename()
  } catch _ {}

  Disk.restart(seed)
  if changes == 0 { expect notes_on_disk() == @before() }
  if changes == @max_changes {
    expect folder.unfinished is none and read_journal("notes") is none
    expect notes_on_disk() == @after()
  }

  @has_begun(Folder.open("notes").book.value)
}

test "a power cut at any point leaves a rename of any kind made in full or not at all" {
  trial = each(Trial.all)
  has_begun = trial.cut_short(each(0..4))
  expect reopened().unfinished is none
  expect notes_on_disk() == if has_begun { trial.after() } else { trial.before() }
}

test "each kind of rename is recorded in the form that earlier versions wrote" {
  (trial, repairs_links, details) = each(
    (Trial.retitling, true, ""),
    (Trial.filing, false, `,"own_targets":{}`),
    (Trial.both, true, `,"own_targets":{}`),
    (
      Trial.heading,
      false,
      `,"heading":{"path":"Lab.md","from":"Notes","to":"Ideas","number":1,"namesakes":2,"owns_title":true,"repoints":true,"reanchors":true}`,
    ),
  )

  trial.set_up()
  inode = try io.stat(file_at(trial.from))?.inode
  var folder = Folder.open("notes")
  folder.begin_rename(trial.plan(folder))
  expect io.read_text(journal("notes"))
    == "\{\"from\":\"{trial.from}\",\"to\":\"{trial.to}\",\"repairs_links\":{repairs_links},\"is_confirmed\":true,\"inode\":{inode}{details}}"
}

// Renaming a page

test "what another editor writes in the middle of a rename is kept" {
  var folder = Trial.retitling.begin()
  io.save("notes/Sleep.md", "From a stale window.")
  _ = folder.refresh()
  io.save("notes/Walks.md", "Then [[Sleep]].")
  folder.finish_rename()
  expect io.read_text("notes/Walks.md") == "Then [[Rest|Sleep]]."
  expect io.read_text("notes/Sleep.md") == "From a stale window."
}

test "a rename never replaces a file that has just taken the name" {
  Trial.retitling.set_up()
  var folder = Folder.open("notes")
  io.save("notes/Rest.md", "Mine.")
  expect folder.begin_rename(Trial.retitling.plan(folder)) fails io.Error { reason: :exists, .. }
  _ = reopened()
  var expected = Trial.retitling.before()
  expected["Rest.md"] = "Mine."
  expect notes_on_disk() == expected
}

test "a rename doesn't begin if a note can't be read, or one that links here can't be written" {
  Trial.retitling.set_up()
  file_details.chmod("notes/Walks.md", each(0o000, 0o444))
  var folder = Folder.open("notes")
  expect folder.begin_rename(Trial.retitling.plan(folder)) fails io.Error { reason: :denied, .. }
  expect folder.unfinished is none and io.exists("notes/Sleep.md")
}

test "a rename doesn't begin if a note with a Markdown link here can't be written" {
  io.save("notes/Walks.md", "[a](Sleep.md)")
  file_details.chmod("notes/Walks.md", 0o444)
  var folder = Folder.open("notes")
  plan = folder.plan_move("Sleep.md", each("Rest.md", "SLEEP.md"))
  expect folder.begin_rename(plan) fails io.Error { reason: :denied, .. }
  expect folder.unfinished is none and io.exists("notes/Sleep.md")
}

test "a rename doesn't begin if a note that links here is in a write-protected subfolder" {
  Trial.retitling.set_up()
  file_details.chmod("notes/2021", 0o555)
  var folder = Folder.open("notes")
  before = copy Fs.files
  expect folder.begin_rename(Trial.retitling.plan(folder)) fails io.Error { reason: :denied, .. }
  expect folder.unfinished is none and Fs.files == before
}

test "a rename can change only the case, on a disk that ignores case too" {
  Fs.ignores_case = each(false, true)
  var folder = Folder.open("notes")
  folder.begin_rename(folder.plan_move("Sleep.md", "SLEEP.md"))
  expect reopened().book.pages.map(page => page.path) == ["2021/Diet.txt", "SLEEP.md"]
}

test "a rename that was cut short is finished, though another editor has saved the old name" {
  has_moved = Trial.retitling.cut_short()
  io.save("notes/Sleep.md", "From a stale window.")
  _ = reopened()
  expect io.read_text("notes/Walks.md")
    == if has_moved { "[[Rest|rest]]" } else { "[[Sleep|rest]]" }
}

test "a rename is finished, though its page has been filed in a subfolder meanwhile" {
  _ = Trial.retitling.begin()
  io.rename("notes/Rest.md", "notes/2021/Rest.md")
  _ = reopened()
  expect io.read_text("notes/Walks.md") == "[[Rest|rest]]"
}

// What another program may do to the page that was being renamed, before this one starts again.
type Meddling = edit_page | file_away | change_extension | take_other_title | copy_to_other_title

fn Meddling.apply(self, title: Str, other_title: Str) {
  page: Path = "notes/{title}.md"
  match self {
    :edit_page => io.save(page, "Edited.")
    :file_away => io.rename(page, "notes/2021/{title}.md")
    :change_extension => io.rename(page, "notes/{title}.txt")
    :take_other_title => io.save("notes/{other_title}.md", "Another page.")
    :copy_to_other_title => io.copy_file(page, "notes/{other_title}.md")
  }
}

test "whatever befalls a page after a power cut, the links end up naming the title that it has" {
  (title, other_title) = if Trial.retitling.cut_short() {
    ("Rest", "Sleep")
  } else {
    ("Sleep", "Rest")
  }

  each(Meddling.all).apply(title, other_title)
  expect reopened().unfinished is none
  expect io.read_text("notes/Walks.md") == "[[{title}|rest]]"
}

// Neither of the last two renames changes a link in double brackets.
table Renaming | folder: Str | title: Str {
  ordinary     | ""          | "Rest"
  case_only    | ""          | "sleep"
  shared_title | "old/"      | "Rest"
}

// What may be done by hand after a power cut, if the file has moved.
type Reaction = nothing | save_old_name | move_back

test "after a power cut in any kind of rename, a Markdown link names the page's file" {
  (renaming, changes, reaction) = (each(Renaming.all), each(0..=60), each(Reaction.all))
  path = "{renaming.folder}Sleep.md"
  Fs.write_file("notes/{path}", "The page.")
  io.save("notes/Walks.md", "[a]({path}) [[Sleep|b]]")
  var folder = Folder.open("notes")
  new_path = "{renaming.folder}{renaming.title}.md"
  plan = folder.plan_move(path, new_path)
  (from, to) = (file_at(path), file_at(new_path))
  Disk.power_loss_after = changes
  folder.begin_rename(plan) catch _ {}
  Disk.restart(0)
  if changes == 60 { expect io.exists(to) }

  if io.exists(to) and reaction is :save_old_name { io.save(from, "From a stale window.") }
  if io.exists(to) and reaction is :move_back { io.rename(to, from) }
  expect reopened().unfinished is none
  (file, title) = if io.exists(to) { (new_path, renaming.title) } else { (path, "Sleep") }
  expect io.read_text("notes/Walks.md")
    == "[a]({file}) [[{if renaming is :ordinary { title } else { "Sleep" }}|b]]"
}

test "a page's rename is finished from a record that has no fields for the other kinds" {
  Trial.retitling.set_up()
  io.rename("notes/Sleep.md", "notes/Rest.md")
  io.save(
    journal("notes"),
    `{"from":"Sleep.md","to":"Rest.md","repairs_links":true,"is_confirmed":true,"inode":7}`,
  )
  _ = reopened()
  expect notes_on_disk() == Trial.retitling.after()
}

// Renaming a heading

// What another program may add above the page's text and below it, before this one starts again.
table Addition   | above: Str   | below: Str {
  prose          | "Intro.\n"   | "More."
  other_headings | "# A\n# B\n" | "# C"
  old_name_above | "# Notes\n"  | ""
  old_name_below | ""           | "# Notes"
  new_name_above | "# Ideas\n"  | ""
  new_name_below | ""           | "# Ideas"
  own_link       | ""           | "[[#Notes]] [a](#notes)"
}

test "whatever is added to the page after a power cut, that's kept, and the links follow the heading" {
  has_begun = Trial.heading.cut_short()
  addition = each(Addition.all)
  edited = addition.above + io.read_text("notes/Lab.md") + addition.below
  io.save("notes/Lab.md", edited)
  expect reopened().unfinished is none
  expect notes_on_disk()
    == lab_notes(edited, if has_begun { lab_links_repaired } else { lab_links })
}

test "a heading's rename is finished, though its page has been filed in a subfolder meanwhile" {
  has_begun = Trial.heading.cut_short()
  io.rename("notes/Lab.md", "notes/2021/Lab.md")
  _ = reopened()
  expect io.read_text("notes/Log.md") == if has_begun { lab_links_repaired } else { lab_links }
}

test "if an old copy of the page is saved in the middle of a rename, the links go back to its heading" {
  _ = Trial.heading.cut_short()
  is_unfinished = read_journal("notes") is not none
  links = io.read_text("notes/Log.md")
  io.save("notes/Lab.md", "{lab}From a stale window.")
  expect reopened().unfinished is none
  expect notes_on_disk()
    == lab_notes("{lab}From a stale window.", if is_unfinished { lab_links } else { links })
}

test "finishing a heading's rename keeps other edits, and doesn't rename another heading in its place" {
  var folder = Trial.heading.begin()
  page = lab_renamed.replace("## Ideas", "## Thoughts")
  io.save("notes/Lab.md", page)
  _ = folder.refresh()
  io.save("notes/Log.md", "Then {lab_links}.")
  folder.finish_rename()
  var expected = lab_notes(page, lab_links_repaired)
  expected["Log.md"] = "Then {lab_links_repaired}."
  expect notes_on_disk() == expected
}

test "a heading isn't renamed if its page has just changed, or if a note can't be read or written" {
  Trial.heading.set_up()
  var folder = Folder.open("notes")
  plan = Trial.heading.plan(folder)
  match each(0..4) {
    0 => io.save("notes/Lab.md", "## Notes\n{lab}")
    1 => file_details.chmod("notes/Lab.md", 0o444)
    2 => file_details.chmod("notes/Log.md", 0o444)
    else => file_details.chmod("notes/Sleep.md", 0o000)
  }

  folder.forget_stamps()
  _ = folder.refresh()
  before = notes_on_disk()
  expect folder.begin_rename(plan) fails io.Error { .. }
  folder.finish_rename() catch io.Error { reason: :denied, .. } {}
  expect folder.unfinished is none and notes_on_disk() == before
}

// Filing a page

test "a link that's added to a filed page after a power cut is kept, and the others are repaired once" {
  filing = each(filings)
  if not filing.cut_short() { return }
  has_both_names = io.exists("notes/2021/May.md")
  added = "[d](Near.md) [e](../../Log.md) "
  io.save(file_at(filing.to), added + io.read_text(file_at(filing.to)))
  expect reopened().unfinished is none

  // Under both names, it can't be told from a copy of a page that hasn't moved.
  var expected = if has_both_names { filing.before() } else { filing.after() }
  expected[filing.to] = added + if has_both_names { may } else { expected[filing.to] }
  expect notes_on_disk() == expected
}

test "a page that hasn't moved is kept, whatever is put at its new path after a crash" {
  Trial.filing.set_up()
  plan = Trial.filing.plan(Folder.open("notes"))
  inode = io.stat("notes/2021/May.md")?.inode
  write_journal("notes", Unfinished { repair: plan.repair(), progress: Progress { inode } })
  io.make_folders("notes/2021/old")
  if each(false, true) {
    file_details.copy_with_times("notes/2021/May.md", "notes/2021/old/May.md")
  } else {
    file_details.make_symlink("../May.md", "notes/2021/old/May.md")
  }

  expect reopened().unfinished is none
  expect io.read_text("notes/2021/May.md") == may and io.read_text("notes/Log.md") == may_log
}

test "a filing is finished, though the old folder has been removed meanwhile" {
  Trial.filing.set_up()
  var folder = Folder.open("notes")
  folder.begin_rename(folder.plan_move("2021/May.md", "Archive/May.md"))
  io.remove_tree("notes/2021")
  expect reopened().unfinished is none
  expect io.read_text("notes/Log.md") == "[a](Archive/May.md) [[May]]"
}

test "once a filed page's links are repaired, one that's added is left, however it's spelled" {
  _ = Trial.filing.begin()
  io.save("notes/2021/old/May.md", may)
  expect reopened().unfinished is none
  expect io.read_text("notes/2021/old/May.md") == may
  expect io.read_text("notes/Log.md") == Trial.filing.after()["Log.md"]
}

test "an old copy that's saved where a filed page was keeps its links, and the filing is finished" {
  filing = each(filings)
  if not filing.cut_short() { return }
  io.save("notes/2021/May.md", may)
  expect reopened().unfinished is none
  var expected = filing.after()
  expected[filing.from] = may
  expect notes_on_disk() == expected
}

test "a filing is dropped if the page is moved back, though it has a namesake" {
  _ = Trial.filing.begin()
  io.rename("notes/2021/old/May.md", "notes/2021/May.md")
  expect reopened().unfinished is none and io.read_text("notes/Log.md") == may_log
}

test "a page isn't filed through a file or a symbolic link, even one that comes after the preview" {
  Trial.filing.set_up()
  Fs.write_file("outside/Keep.md", "")
  if each(false, true) { io.make_folders("notes/2021/old") }
  var folder = Folder.open("notes")
  to = "2021/old/{each("", "deep/")}May.md"
  plan = folder.plan_move("2021/May.md", to)

  io.remove("notes/2021/old")
  match each(0..4) {
    0 => io.save("notes/2021/old", "")
    1 => file_details.make_symlink("../../outside", "notes/2021/old")
    2 => file_details.make_symlink("../.trash", "notes/2021/old")
    else => file_details.make_symlink("nowhere", "notes/2021/old")
  }

  expect folder.plan_move("2021/May.md", to) fails Refusal.not_folder("2021/old")
  expect folder.begin_rename(plan) fails io.Error { .. }
  expect reopened().unfinished is none and io.read_text("notes/2021/May.md") == may
  expect io.list_names("outside") == ["Keep.md"] and io.list_names("notes/.trash") == ["Gone.md"]
}

test "case counts in a folder's name, so another spelling is refused on a disk that ignores it" {
  Trial.filing.set_up()
  io.make_folders("notes/2021/Old")
  Fs.ignores_case = each(false, true)
  folder = Folder.open("notes")
  expect folder.plan_move("2021/May.md", "2021/Old/May.md") is :page(_, false)
  if Fs.ignores_case {
    expect folder.plan_move("2021/May.md", "2021/old/May.md") fails Refusal.respelled_folder(
      "2021/old"
    )
  } else {
    expect folder.plan_move("2021/May.md", "2021/old/May.md") is :page(_, true)
  }
}
