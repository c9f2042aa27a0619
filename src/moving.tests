import file_details
import sim
import ./samples { disk_with }

with Fs, Disk, FileInfo, FileControl = disk_with([
  ("Sleep.md", "Rest."),
  ("2021/Diet.txt", "Eat."),
  ("scan.pdf", "%PDF"),
  (".trash/Gone.md", ""),
])

fn planned(folder: Folder, old_title: Str, title: Str) -> Plan {
  rename.plan(
    folder.book.value,
    (folder.book.titled(old_title) else panic("it's there")).value,
    "",
    title,
  )
}

fn add_links() {
  io.save("notes/Sleep.md", "[[Diet]] [a](Sleep.md) [[Sleep]]")
  io.save("notes/2021/Diet.txt", "[[Sleep]]")
  io.save("notes/Walks.md", "[[Sleep|rest]]")
}

fn texts(folder: Folder) -> Text {
  folder.book.pages.map(page => "{page.path}: {page.text}").join(", ")
}

const before_rename =
  "2021/Diet.txt: [[Sleep]], Sleep.md: [[Diet]] [a](Sleep.md) [[Sleep]], Walks.md: [[Sleep|rest]]"

const after_rename = "2021/Diet.txt: [[Rest|Sleep]], Rest.md: [[Diet]] [a](Rest.md) [[Rest|Sleep]], Walks.md: [[Rest|rest]]"

// Opens the folder and finishes any rename, as the program does when it starts.
fn reopened() -> Folder {
  var folder = Folder.open("notes")
  folder.finish_rename()
  Folder.open("notes")
}

test "whatever fails, a rename is made in full or not at all" {
  add_links()
  is_reported_done = simulate(() => sim.with_crashes(() => {
    {
      var folder = reopened()
      if folder.book.titled("Sleep") is not none {
        folder.begin_rename(planned(folder, "Sleep", "Rest"))
      }

      _ = folder.refresh()
      folder.finish_rename()
      folder.book.titled("Rest") is not none
    } catch _ {
      false
    }
  }))

  Disk.restart(Sim.below(9))
  folder = reopened()
  expect texts(folder) == after_rename or (texts(folder) == before_rename and not is_reported_done)
  expect folder.unfinished is none
}

test "a power cut at any point leaves a rename made in full or not at all" {
  add_links()
  var folder = Folder.open("notes")
  changes_before_cut = each(0..=60)
  Disk.power_loss_after = changes_before_cut
  {
    folder.begin_rename(planned(folder, "Sleep", "Rest"))
    _ = folder.refresh()
    folder.finish_rename()
  } catch _ {}

  Disk.restart(each(0..4))
  found = texts(reopened())
  expect found == before_rename or found == after_rename
  if changes_before_cut == 0 { expect found == before_rename }
  if changes_before_cut == 60 { expect folder.unfinished is none and found == after_rename }
}

test "what another editor writes in the middle of a rename is kept" {
  add_links()
  var folder = Folder.open("notes")
  folder.begin_rename(planned(folder, "Sleep", "Rest"))
  io.save("notes/Sleep.md", "From a stale window.")
  _ = folder.refresh()
  io.save("notes/Walks.md", "Then [[Sleep]].")
  folder.finish_rename()
  expect io.read_text("notes/Walks.md") == "Then [[Rest|Sleep]]."
  expect io.read_text("notes/Sleep.md") == "From a stale window."
}

test "a rename never replaces a file that has just taken the name" {
  add_links()
  var folder = Folder.open("notes")
  io.save("notes/Rest.md", "Mine.")
  expect folder.begin_rename(planned(folder, "Sleep", "Rest")) fails io.Error {
    reason: :exists,
    ..,
  }

  expect texts(reopened()).replace("Rest.md: Mine., ", "") == before_rename
}

test "a rename doesn't begin if a note can't be read, or one that links here can't be written" {
  add_links()
  file_details.chmod("notes/Walks.md", each(0o000, 0o444))
  var folder = Folder.open("notes")
  expect folder.begin_rename(planned(folder, "Sleep", "Rest")) fails io.Error {
    reason: :denied,
    ..,
  }

  expect folder.unfinished is none and io.exists("notes/Sleep.md")
}

test "a rename doesn't begin if a note with a Markdown link here can't be written" {
  io.save("notes/Walks.md", "[a](Sleep.md)")
  file_details.chmod("notes/Walks.md", 0o444)
  var folder = Folder.open("notes")
  plan = planned(folder, "Sleep", each("Rest", "SLEEP"))
  expect folder.begin_rename(plan) fails io.Error { reason: :denied, .. }
  expect folder.unfinished is none and io.exists("notes/Sleep.md")
}

test "a rename doesn't begin if a note that links here is in a write-protected subfolder" {
  add_links()
  file_details.chmod("notes/2021", 0o555)
  var folder = Folder.open("notes")
  before = copy Fs.files
  expect folder.begin_rename(planned(folder, "Sleep", "Rest")) fails io.Error {
    reason: :denied,
    ..,
  }

  expect folder.unfinished is none and Fs.files == before
}

test "a rename can change only the case, on a disk that ignores case too" {
  Fs.ignores_case = each(false, true)
  var folder = Folder.open("notes")
  folder.begin_rename(planned(folder, "Sleep", "SLEEP"))
  expect reopened().book.pages.map(page => page.path) == ["2021/Diet.txt", "SLEEP.md"]
}

// Starts to rename Sleep to Rest, and cuts the power after this many changes to the disk.
fn cut_short(changes: Int) {
  var folder = Folder.open("notes")
  Disk.power_loss_after = changes
  folder.begin_rename(planned(folder, "Sleep", "Rest")) catch _ {}
  Disk.restart(0)
}

test "a rename that was cut short is finished, though another editor has saved the old name" {
  add_links()
  cut_short(each(0..=40))
  has_moved = io.exists("notes/Rest.md")
  io.save("notes/Sleep.md", "From a stale window.")
  _ = reopened()
  expect io.read_text("notes/Walks.md")
    == if has_moved { "[[Rest|rest]]" } else { "[[Sleep|rest]]" }
}

test "a rename is finished, though its page has been filed in a subfolder meanwhile" {
  add_links()
  var folder = Folder.open("notes")
  folder.begin_rename(planned(folder, "Sleep", "Rest"))
  io.rename("notes/Rest.md", "notes/2021/Rest.md")
  _ = reopened()
  expect io.read_text("notes/Walks.md") == "[[Rest|rest]]"
}

// What another program may do to the page that was being renamed, before this one starts again.
type Meddling = edit_page | file_away | change_extension | take_other_title | copy_to_other_title

fn Meddling.apply(self, title: Str, other_title: Str) {
  page: Path = "notes/{title}.md"
  match self {
    :edit_page => io.save(page, "Edited.")
    :file_away => io.rename(page, "notes/2021/{title}.md")
    :change_extension => io.rename(page, "notes/{title}.txt")
    :take_other_title => io.save("notes/{other_title}.md", "Another page.")
    :copy_to_other_title => io.copy_file(page, "notes/{other_title}.md")
  }
}

test "whatever befalls a page after a power cut, the links end up naming the title that it has" {
  add_links()
  changes = each(0..=40)
  cut_short(changes)
  (title, other_title) = if io.exists("notes/Rest.md") {
    ("Rest", "Sleep")
  } else {
    ("Sleep", "Rest")
  }

  if changes == 40 { expect read_journal("notes")?.is_confirmed == true }

  each(Meddling.all).apply(title, other_title)
  expect reopened().unfinished is none
  expect io.read_text("notes/Walks.md") == "[[{title}|rest]]"
}

// Neither of the last two renames changes a link in double brackets.
table Renaming | folder: Str | title: Str {
  ordinary     | ""          | "Rest"
  case_only    | ""          | "sleep"
  shared_title | "old/"      | "Rest"
}

// What may be done by hand after a power cut, if the file has moved.
type Reaction = nothing | save_old_name | move_back

test "after a power cut in any kind of rename, a Markdown link names the page's file" {
  (renaming, changes, reaction) = (each(Renaming.all), each(0..=60), each(Reaction.all))
  path = "{renaming.folder}Sleep.md"
  Fs.write_file("notes/{path}", "The page.")
  io.save("notes/Walks.md", "[a]({path}) [[Sleep|b]]")
  var folder = Folder.open("notes")
  plan = rename.plan(
    folder.book.value,
    (try folder.book.at(path)).value,
    renaming.folder,
    renaming.title,
  )
  (from, to) = (folder.locate(plan.repair.from), folder.locate(plan.repair.to))
  Disk.power_loss_after = changes
  folder.begin_rename(plan) catch _ {}
  Disk.restart(0)
  if changes == 60 { expect io.exists(to) }

  if io.exists(to) and reaction is :save_old_name { io.save(from, "From a stale window.") }
  if io.exists(to) and reaction is :move_back { io.rename(to, from) }
  expect reopened().unfinished is none
  (file, title) = if io.exists(to) {
    (plan.repair.to, renaming.title)
  } else {
    (plan.repair.from, "Sleep")
  }

  expect io.read_text("notes/Walks.md")
    == "[a]({file}) [[{if renaming is :ordinary { title } else { "Sleep" }}|b]]"
}

// The page has one heading twice, and it's the first that's renamed.
const lab = "# Lab\n## Notes\n[[#Notes|a]]\n## Notes\n"
const lab_renamed = "# Lab\n## Ideas\n[[#Ideas|a]]\n## Notes\n"
const lab_links = "[[Lab#Notes]] [a](Lab.md#notes)"
const lab_links_repaired = "[[Lab#Ideas|Lab#Notes]] [a](Lab.md#ideas)"

fn add_lab() {
  io.save("notes/Lab.md", lab)
  for title in ["Log", "Walks"] { io.save("notes/{title}.md", lab_links) }
}

fn lab_files() -> List<Text> {
  ["Lab", "Log", "Walks"].map(title => io.read_text("notes/{title}.md"))
}

fn is_lab(page: Str, links: Str) -> Bool { lab_files() == [copy page, copy links, copy links] }

fn Folder.begin_ideas(edit self) {
  @begin_rename(rename.plan_heading(@book.value, "Lab.md", 1, "Ideas"))
}

fn Folder.rename_to_ideas(edit self) {
  @begin_ideas()
  _ = @refresh()
  @finish_rename()
}

test "whatever fails, a heading is renamed in full or not at all" {
  add_lab()
  is_reported_done = simulate(() => sim.with_crashes(() => {
    {
      var folder = reopened()
      if folder.book.at("Lab.md")?.text == lab { folder.rename_to_ideas() }
      folder.book.at("Lab.md")?.text == lab_renamed
    } catch _ {
      false
    }
  }))

  Disk.restart(Sim.below(9))
  expect reopened().unfinished is none
  expect is_lab(lab_renamed, lab_links_repaired)
    or (is_lab(lab, lab_links) and not is_reported_done)
}

// Renames Notes to Ideas, and cuts the power after this many changes to the disk. Returns whether
// the heading has changed.
fn cut_heading_short(changes: Int, seed: Int = 0) -> Bool {
  add_lab()
  var folder = Folder.open("notes")
  Disk.power_loss_after = changes
  folder.rename_to_ideas() catch _ {}
  Disk.restart(seed)
  if changes == 0 { expect is_lab(lab, lab_links) }
  if changes == 80 {
    expect read_journal("notes") is none and is_lab(lab_renamed, lab_links_repaired)
  }

  io.read_text("notes/Lab.md") == lab_renamed
}

test "a power cut at any point leaves a heading renamed in full or not at all" {
  has_begun = cut_heading_short(each(0..=80), each(0..4))
  expect reopened().unfinished is none
  expect if has_begun { is_lab(lab_renamed, lab_links_repaired) } else { is_lab(lab, lab_links) }
}

// What another program may add above the page's text and below it, before this one starts again.
table Addition   | above: Str   | below: Str {
  prose          | "Intro.\n"   | "More."
  other_headings | "# A\n# B\n" | "# C"
  old_name_above | "# Notes\n"  | ""
  old_name_below | ""           | "# Notes"
  new_name_above | "# Ideas\n"  | ""
  new_name_below | ""           | "# Ideas"
  own_link       | ""           | "[[#Notes]] [a](#notes)"
}

test "whatever is added to the page after a power cut, that's kept, and the links follow the heading" {
  has_begun = cut_heading_short(each(0..=80))
  addition = each(Addition.all)
  edited = addition.above + io.read_text("notes/Lab.md") + addition.below
  io.save("notes/Lab.md", edited)
  expect reopened().unfinished is none
  expect is_lab(edited, if has_begun { lab_links_repaired } else { lab_links })
}

test "a heading's rename is finished, though its page has been filed in a subfolder meanwhile" {
  has_begun = cut_heading_short(each(0..=80))
  io.rename("notes/Lab.md", "notes/2021/Lab.md")
  _ = reopened()
  expect io.read_text("notes/Log.md") == if has_begun { lab_links_repaired } else { lab_links }
}

test "if an old copy of the page is saved in the middle of a rename, the links go back to its heading" {
  _ = cut_heading_short(each(0..=80))
  is_unfinished = read_journal("notes") is not none
  links = io.read_text("notes/Log.md")
  io.save("notes/Lab.md", "{lab}From a stale window.")
  expect reopened().unfinished is none
  expect is_lab("{lab}From a stale window.", if is_unfinished { lab_links } else { links })
}

test "finishing a heading's rename keeps other edits, and doesn't rename another heading in its place" {
  add_lab()
  var folder = Folder.open("notes")
  folder.begin_ideas()
  page = lab_renamed.replace("## Ideas", "## Thoughts")
  io.save("notes/Lab.md", page)
  _ = folder.refresh()
  io.save("notes/Log.md", "Then {lab_links}.")
  folder.finish_rename()
  expect lab_files() == [page, "Then {lab_links_repaired}.", lab_links_repaired]
}

test "a heading isn't renamed if its page has just changed, or if a note can't be read or written" {
  add_lab()
  var folder = Folder.open("notes")
  plan = rename.plan_heading(folder.book.value, "Lab.md", 1, "Ideas")
  match each(0..4) {
    0 => io.save("notes/Lab.md", "## Notes\n{lab}")
    1 => file_details.chmod("notes/Lab.md", 0o444)
    2 => file_details.chmod("notes/Log.md", 0o444)
    else => file_details.chmod("notes/Sleep.md", 0o000)
  }

  folder.forget_stamps()
  _ = folder.refresh()
  before = lab_files()
  expect folder.begin_rename(plan) fails io.Error { .. }
  folder.finish_rename() catch io.Error { reason: :denied, .. } {}
  expect folder.unfinished is none and lab_files() == before
}

test "a page's rename that the last version recorded is finished" {
  add_links()
  io.rename("notes/Sleep.md", "notes/Rest.md")
  io.save(
    journal("notes"),
    `{"from":"Sleep.md","to":"Rest.md","repairs_links":true,"is_confirmed":true,"inode":7}`,
  )
  expect texts(reopened()) == after_rename
}

// Once the page is filed, its first link has to lead where its second did.
const may = "[a](Diet.txt) [b](../Diet.txt) [c](May.md) [[May]]"

// The page has a namesake if it keeps its title.
table Filing | title: Str | page: Str | log: Str {
  only_filed | "May"      | "[a](./../Diet.txt) [b](../../Diet.txt) [c](May.md) [[May]]" | "[a](2021/old/May.md) [[May]]"
  retitled   | "June"     | "[a](./../Diet.txt) [b](../../Diet.txt) [c](June.md) [[June|May]]" | "[a](2021/old/June.md) [[June|May]]"
}

const may_log = "[a](2021/May.md) [[May]]"

fn add_may() {
  io.save("notes/2021/May.md", may)
  io.save("notes/Log.md", may_log)
  io.save("notes/MAY.txt", "A namesake.")
}

fn Folder.plan_filing(self, folder: Str, title: Str) -> Plan {
  page = @book.at("2021/May.md") else panic("it's there")
  plan = rename.plan(@book.value, page.value, folder, title)
  Plan { ..plan, makes_folder: @lacks_folder(plan.repair.to) }
}

fn Folder.file_may(edit self, filing: Filing) {
  @begin_rename(@plan_filing("2021/old/", filing.title))
  _ = @refresh()
  @finish_rename()
}

fn Filing.path(self) -> Path { "notes/2021/old/{@title}.md" }

fn Filing.is_made(self) -> Bool {
  not io.exists("notes/2021/May.md")
    and io.read_text(@path()) == @page
    and io.read_text("notes/Log.md") == @log
}

fn Filing.is_unbegun(self) -> Bool {
  not io.exists(@path())
    and io.read_text("notes/2021/May.md") == may
    and io.read_text("notes/Log.md") == may_log
}

test "whatever fails, a page is filed in full or not at all" {
  add_may()
  filing = each(Filing.all)
  is_reported_done = simulate(() => sim.with_crashes(() => {
    {
      var folder = reopened()
      if folder.book.at("2021/May.md") is not none { folder.file_may(filing) }
      folder.book.at("2021/old/{filing.title}.md") is not none
    } catch _ {
      false
    }
  }))

  Disk.restart(Sim.below(9))
  expect reopened().unfinished is none
  expect filing.is_made() or (filing.is_unbegun() and not is_reported_done)
}

// Files the page, and cuts the power after this many changes to the disk. Returns whether it moved.
fn Filing.cut_short(self, changes: Int, seed: Int = 0) -> Bool {
  add_may()
  var folder = Folder.open("notes")
  Disk.power_loss_after = changes
  folder.file_may(self) catch _ {}
  Disk.restart(seed)
  if changes == 0 { expect @is_unbegun() }
  if changes == 100 { expect read_journal("notes") is none and @is_made() }
  io.exists(@path())
}

test "a power cut at any point leaves a page filed in full or not at all" {
  filing = each(Filing.all)
  has_moved = filing.cut_short(each(0..=100), each(0..4))
  expect reopened().unfinished is none
  expect if has_moved { filing.is_made() } else { filing.is_unbegun() }
}

test "a link that's added to a filed page after a power cut is kept, and the others are repaired once" {
  filing = each(Filing.all)
  if not filing.cut_short(each(0..=100)) { return }
  has_both_names = io.exists("notes/2021/May.md")
  added = "[d](Near.md) [e](../../Log.md) "
  io.save(filing.path(), added + io.read_text(filing.path()))
  expect reopened().unfinished is none
  if has_both_names {
    // It can't be told from a copy of a page that hasn't moved.
    expect io.read_text(filing.path()) == added + may and io.read_text("notes/2021/May.md") == may
    expect io.read_text("notes/Log.md") == may_log
  } else {
    expect io.read_text(filing.path()) == added + filing.page
    expect io.read_text("notes/Log.md") == filing.log
  }
}

test "a page that hasn't moved is kept, whatever is put at its new path after a crash" {
  add_may()
  plan = Folder.open("notes").plan_filing("2021/old/", "May")
  Repair { from, to, own_targets, .. } = plan.repair
  inode = io.stat("notes/2021/May.md")?.inode
  write_journal("notes", Move { from, to, repairs_links: false, inode, own_targets })
  io.make_folders("notes/2021/old")
  if each(false, true) {
    file_details.copy_with_times("notes/2021/May.md", "notes/2021/old/May.md")
  } else {
    file_details.make_symlink("../May.md", "notes/2021/old/May.md")
  }

  expect reopened().unfinished is none
  expect io.read_text("notes/2021/May.md") == may and io.read_text("notes/Log.md") == may_log
}

test "a filing is finished, though the old folder has been removed meanwhile" {
  add_may()
  var folder = Folder.open("notes")
  folder.begin_rename(folder.plan_filing("Archive/", "May"))
  io.remove_tree("notes/2021")
  expect reopened().unfinished is none
  expect io.read_text("notes/Log.md") == "[a](Archive/May.md) [[May]]"
}

test "once a filed page's links are repaired, one that's added is left, however it's spelled" {
  add_may()
  var folder = Folder.open("notes")
  folder.begin_rename(folder.plan_filing("2021/old/", "May"))
  io.save("notes/2021/old/May.md", may)
  expect reopened().unfinished is none
  expect io.read_text("notes/2021/old/May.md") == may
  expect io.read_text("notes/Log.md") == Filing.only_filed.log
}

test "an old copy that's saved where a filed page was keeps its links, and the filing is finished" {
  filing = each(Filing.all)
  if not filing.cut_short(each(0..=100)) { return }
  io.save("notes/2021/May.md", may)
  expect reopened().unfinished is none
  expect io.read_text("notes/2021/May.md") == may
  expect io.read_text(filing.path()) == filing.page and io.read_text("notes/Log.md") == filing.log
}

test "a filing is dropped if the page is moved back, though it has a namesake" {
  add_may()
  var folder = Folder.open("notes")
  folder.begin_rename(folder.plan_filing("2021/old/", "May"))
  io.rename("notes/2021/old/May.md", "notes/2021/May.md")
  expect reopened().unfinished is none and io.read_text("notes/Log.md") == may_log
}

test "a page isn't filed through a file or a symbolic link, even one that comes after the preview" {
  add_may()
  Fs.write_file("outside/Keep.md", "")
  if each(false, true) { io.make_folders("notes/2021/old") }
  var folder = Folder.open("notes")
  place = "2021/old/{each("", "deep/")}"
  plan = folder.plan_filing(place, "May")

  io.remove("notes/2021/old")
  match each(0..4) {
    0 => io.save("notes/2021/old", "")
    1 => file_details.make_symlink("../../outside", "notes/2021/old")
    2 => file_details.make_symlink("../.trash", "notes/2021/old")
    else => file_details.make_symlink("nowhere", "notes/2021/old")
  }

  expect folder.plan_filing(place, "May") fails Refusal.not_folder("2021/old")
  expect folder.begin_rename(plan) fails io.Error { .. }
  expect reopened().unfinished is none and io.read_text("notes/2021/May.md") == may
  expect io.list_names("outside") == ["Keep.md"] and io.list_names("notes/.trash") == ["Gone.md"]
}

test "case counts in a folder's name, so another spelling is refused on a disk that ignores it" {
  add_may()
  io.make_folders("notes/2021/Old")
  Fs.ignores_case = each(false, true)
  folder = Folder.open("notes")
  expect not folder.plan_filing("2021/Old/", "May").makes_folder
  if Fs.ignores_case {
    expect folder.plan_filing("2021/old/", "May") fails Refusal.respelled_folder("2021/old")
  } else {
    expect folder.plan_filing("2021/old/", "May").makes_folder
  }
}
