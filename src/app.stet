// The program's state, and what each command does to it. This module knows nothing of the screen.
import io
import ./draft { Draft }
import ./folder { Folder }
import ./links { Link }
import ./notebook { Page }
import ./outline { heading_line }
import ./references { Reference }
import ./rename { ChosenHeading, HeadingPlan, PagePlan, PageRepair, Plan }
import ./titles

// The page that's started in a folder that has no notes.
const first_title = "Home"

const not_saved = "Not saved"

data Place { path: Text, cursor: Size }

pub type App {
  pub readonly folder: Folder,
  pub draft: Draft,
  // The open page as it was last read or saved.
  saved: Frozen<Page>,
  // What points at the open page.
  pub readonly references: Frozen<List<Reference>> = Frozen.of([]),
  // The headings that the open page had when its broken links were picked out.
  labeled_headings: Frozen<List<Text>> = Frozen.of([]),
  pub selected_reference: Size = 0,
  // The places that the user has left, with the latest last.
  trail: List<Place> = [],
  // A message for the user, which stays until the next key.
  pub notice: Text = "",
}

// Starts on the page that was changed last.
pub fn App.open(root: Path) -> App {
  var folder = Folder.open(root)
  page = folder.newest_page() else folder.create(first_title, "")
  var app = App { folder, draft: Draft.new(page), saved: page }
  app.find_references()
  if app.folder.unfinished is not none { app.attempt((edit it) => it.sync()) }
  if app.folder.unreadable.first() is some(e) { app.notice = "Can't read {e.unquoted()}" }
  app
}

pub fn App.has_unsaved_text(self) -> Bool { @draft.page.text != @saved.text }

// Opens a page in place of the draft, so that has to be saved first.
fn App.show(edit self, take page: Frozen<Page>, cursor: Size) {
  proved require not @has_unsaved_text()
  claim not @has_unsaved_text()

  @draft.open(page, cursor)
  @saved = page
  @selected_reference = 0
  @find_references()
}

fn App.find_references(edit self) {
  @references = Frozen.of(references.to_page(@folder.book.value, @draft.page.value))
  @labeled_headings = Frozen.of(@draft.page.outline.heading_names())
}

// Whether an edit to the headings may have broken or mended a link since the last look.
pub fn App.has_stale_labels(self) -> Bool {
  @draft.page.outline.heading_names() != @labeled_headings.value
}

pub fn App.relabel_references(edit self) {
  @references =
    Frozen.of(references.relabeled(@references.value, @folder.book.value, @draft.page.value))
  @labeled_headings = Frozen.of(@draft.page.outline.heading_names())
}

// Saves the draft. If its file has been changed elsewhere or is protected, the draft becomes a new
// page, so that both versions are kept.
pub fn App.save(edit self) {
  claim if succeeds { not @has_unsaved_text() }
  claim @draft.page.text == old @draft.page.text

  // Text only counts as saved once it has been written, to its own file or to a copy.
  claim if old @has_unsaved_text() and not @has_unsaved_text() {
    (any Folder.save(_, _, text) returned _ { text == old @draft.page.text })
      or any Folder.create(_, _, text) returned _ { text == old @draft.page.text }
  }

  // The only version that it may replace is the one that the user was editing.
  claim before Folder.save(_, replaced, _) { replaced == old @saved.value }

  if not @has_unsaved_text() { return }
  if @notice.starts_with(not_saved) { @notice = "" }
  was_removed = @folder.book.at(@saved.path) is none
  @folder.save(@saved.value, @draft.page.text) catch e {
    if not needs_copy(e) { fail e }
    spare = @folder.create_copy(@saved.title, @draft.page.text)
    why = if e.reason is :denied { "is protected" } else { "was changed by another program" }
    @notice = "{@saved.path} {why}, so your version is now {spare.path}."
    @draft.open(spare, @draft.cursor())
    @find_references()
  }

  if was_removed { @find_references() }
  @saved = @draft.page
}

// Whether a save failed because of what's now at the page's path, and not because of the disk.
fn needs_copy(e: io.Error) -> Bool {
  e.reason is :changed | :denied | :missing | :is_folder | :not_folder | :not_file | :link
    | :invalid
}

// Saves the draft, takes in what other programs have done, and finishes any rename that has begun.
pub fn App.sync(edit self) {
  claim if succeeds { not @has_unsaved_text() }

  @save()
  @catch_up()
  unfinished = copy @folder.unfinished else return
  if unfinished.repair is :page(move) and @folder.has_moved(move, unfinished.progress) {
    @follow_move(move)
  }

  @folder.finish_rename() catch e {
    @catch_up()
    fail e
  }

  @catch_up()
}

// Opening the page afresh also drops its undo history, which could bring back an old link.
fn App.follow_move(edit self, move: PageRepair) {
  proved require not @has_unsaved_text()
  claim not @has_unsaved_text()

  for edit place in @trail {
    if place.path == move.from { place.path = move.to }
  }

  if @saved.path == move.from and @folder.book.at(move.to) is some(page) {
    @show(page, @draft.cursor())
  }
}

fn App.catch_up(edit self) {
  proved require not @has_unsaved_text()
  claim not @has_unsaved_text()

  if not @folder.refresh() { return }
  if @folder.book.at(@saved.path) is some(page) and page != @saved {
    @show(page, @draft.cursor())
  } else {
    @find_references()
  }
}

// Goes to a position in a page, and remembers the way back.
pub fn App.visit(edit self, path: Str, at: Size) {
  @save()
  page = @folder.book.at(path) else return @report("{path} is no longer there.")
  @trail.push(Place { path: @saved.path, cursor: @draft.cursor() })
  if page == @saved { @draft.move_to(at) } else { @show(page, at) }
}

pub fn App.can_go_back(self) -> Bool { not @trail.is_empty() }

pub fn App.go_back(edit self) {
  @save()
  while @trail.pop() is some(place) {
    if @folder.book.at(place.path) is some(page) { return @show(page, place.cursor) }
  }
}

// Goes where the link leads, and starts its page if there's none.
pub fn App.follow(edit self, link: Link) {
  @sync()  // Another program may have just made the page.
  match @folder.book.reach(@draft.page.value, link) {
    :place(path, at) => @visit(path, at)
    :missing_heading(path) => {
      @visit(path, 0)
      @report("This page has no heading called {link.heading}.")
    }
    :missing_page => @start_page(titles.tidy(link.page), link.heading)
  }
}

// Opens the page that has this title, and starts it if there's none.
pub fn App.open_title(edit self, title: Str) {
  @follow(Link { page: title, heading: "", wording: title })
}

fn App.start_page(edit self, title: Str, heading: Str) {
  if titles.problem(title, titles.new_extension) is some(problem) {
    return @report(problem.message)
  }

  if @folder.unreadable_titled(title) is some(e) { fail e }
  page = @folder.create(title, if heading.is_empty() { "" } else { heading_line(heading) })
  @visit(page.path, page.text.size)
  @report("Started {page.path}.")
}

// Turns a mention of the open page into a link, in the file that has it.
pub fn App.link_mention(edit self, mention: Reference) {
  @sync()
  source = mention.source
  if @folder.book.at(source.path) != source {
    return @report("{source.path} has just changed, so look again.")
  }

  if not @references.value.has(mention) {
    return @report("The titles have just changed, so look again.")
  }

  @write_link(mention)
}

fn App.write_link(edit self, mention: Reference) {
  // The new link reaches the open page, and the note keeps its other links, headings and words.
  claim before Folder.save(notes, note, text) {
    references.gains_link(notes.book.value, note, Page.new(note.path, text), old @draft.page.path)
  }

  source = mention.source
  if source.is_read_only {
    return @report("{source.path} isn't UTF-8, so it can't be changed.")
  }

  linked = references.with_link(@folder.book.value, @draft.page.value, mention)
    else return @report("That can't be linked without changing how {source.path} reads.")

  @folder.save(source.value, linked)
  @find_references()
  @report("Linked in {source.path}.")

  // The new link is listed above the mentions, so this moves on to the next of them.
  @selected_reference += 1
}

// Returns the nearest heading at or above the cursor, or says that there's none.
pub fn App.choose_heading(edit self) -> ChosenHeading? {
  number = @draft.page.outline.section_at(@draft.cursor()) else {
    @report("There's no heading at or above the cursor.")
    return none
  }

  ChosenHeading { page: @draft.page, number }
}

// Works out what renaming the open page, or this heading of it, would change, from what the files
// hold now. A page's name may have a folder.
pub fn App.plan_rename(edit self, typed: Str, heading: ChosenHeading? = none) -> Plan {
  claim if succeeds {
    match result {
      :page(planned, _) => heading is none and planned == @page_plan(typed)
      :heading(planned) => heading is some(chosen) and planned == @heading_plan(typed, chosen)
    }
  }

  @folder.forget_stamps()
  @sync()
  @folder.check_readable()
  if heading is some(chosen) { return :heading(@heading_plan(typed, chosen)) }

  planned = @page_plan(typed)
  makes_folder = planned.repair.is_filing() and @folder.lacks_folder(planned.repair.to)
  @folder.check_path(planned.repair.to)
  :page(planned, makes_folder)
}

fn App.page_plan(self, typed: Str) -> PagePlan {
  (page, name) = (@draft.page, titles.NewName.read(typed))
  folder = name.folder else titles.FileName.of(page.path).folder
  rename.plan(@folder.book.value, page.value, folder, name.title else page.title)
}

fn App.heading_plan(self, typed: Str, chosen: ChosenHeading) -> HeadingPlan {
  number = chosen.number_in(@draft.page.value)
  rename.plan_heading(@folder.book.value, @draft.page.path, number, titles.tidy(typed))
}

// Makes the rename that `plan_rename` has just returned.
pub fn App.rename(edit self, plan: Plan) {
  require not @has_unsaved_text()
  claim before Folder.begin_rename(_, begun) { begun == plan }

  // A failure may come after the file has moved or the heading has been written. Then the rename
  // goes on as usual, so the failure is only reported if the page turns out to be as it was.
  var failure: io.Error? = none
  @folder.begin_rename(plan) catch e { failure = e }
  if plan is :heading(planned) { @follow_heading(planned) }
  @sync()
  if failure is some(e) and not @shows_renamed_page(plan) { fail e }

  links = plan.changes().size.with_noun("link", "links")
  @report("Renamed to {plan.repair().new_name()}, and updated {links}.")
}

fn App.shows_renamed_page(self, plan: Plan) -> Bool {
  match plan {
    :page(planned, _) => @saved.path == planned.repair.to
    :heading(planned) => @saved == planned.renamed_page()
  }
}

// Opens the page afresh if its renamed heading has just been written, which drops its undo history.
// This can't be left to `sync`, which doesn't know how far the cursor's text has moved.
fn App.follow_heading(edit self, planned: HeadingPlan) {
  proved require not @has_unsaved_text()
  claim not @has_unsaved_text()

  if @folder.book.at(planned.repair.path) is some(page) and page != @saved {
    @show(page, planned.cursor_after(@saved, @draft.cursor()))
  }
}

// Adds to the notice, so that an earlier message from the same command isn't lost.
fn App.report(edit self, message: Str) { @notice = "{@notice} {message}".trim() }

// Runs a command, and tells the user if the disk stopped it.
pub fn App.attempt(edit self, command: fn(edit App) fails io.Error) {
  command(edit self) catch e {
    @notice = if @has_unsaved_text() { "{not_saved}: {e.unquoted()}" } else { e.unquoted() }
  }
}
