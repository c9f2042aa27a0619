import file_details
import sim
import tasks
import ./model { Model, Shelf, Sketch, Title, Topic }
import ./notebook { Destination }
import ./samples { disk_with }

with Fs, Disk, FileInfo, FileControl = disk_with([])

fn open_with(files: Map<Text, Text>) -> App {
  for path, text in files { Fs.write_file("notes/{path}", text) }
  App.open("notes")
}

// Returns the text of every file in the folder, hidden or not, by its path.
fn files_on_disk() -> Map<Text, Text> {
  entries = io.walk("notes", _ => true).filter(entry => entry.stat.kind is :file)
  Map.of_pairs(entries.map(entry => (copy entry.name, io.read_text(entry.path))))
}

fn destinations(model: Model, source: Size) -> List<Destination> {
  model.ends(source).map(end => match end {
    :top(note) => Destination.place(model.notes[note].path(), 0)
    :heading(note, part) => :place(model.notes[note].path(), model.notes[note].start_of(part))
    :no_heading(note) => :missing_heading(model.notes[note].path())
    :no_page => :missing_page
  })
}

// Makes the changes that a preview lists, and no others.
fn as_previewed(take files: Map<Text, Text>, plan: Plan) -> Map<Text, Text> {
  changes = plan.changes() + if plan is :heading(planned) { [copy planned.line] } else { [] }
  for _, change in reverse changes.sorted_by(each_change => each_change.span.start) {
    edit text = files[change.source.path]
    text = "{text[..change.span.start]}{change.replacement}{text[change.span.end..]}"
  }

  repair = plan.repair()
  files[repair.new_path()] = files.swap_remove(repair.old_path()) else panic("the page has a file")
  files
}

// Checks that the files are as the model has them, and each link reads and leads as it did at
// first.
fn expect_kept(app: App, model: Model, at_first: Model) {
  expect files_on_disk() == model.files()
  book = app.folder.book
  for source, note in model.notes {
    expect model.ends(source) == at_first.ends(source)
    expect model.markdown_ends(source) == at_first.markdown_ends(source)

    page = book.at(note.path()) else panic("it has a file")
    links = page.outline.links.map(placed => copy placed.link)
    expect links.map(link => copy link.wording)
      == at_first.notes[source].links().map(link => copy link.wording)
    expect links.map(link => book.value.reach(page.value, link)) == destinations(model, source)
  }
}

test "a rename writes just what it previewed, and each link keeps its wording and its end" (
  sketches: [Sketch; 4],
  renames: [(u8, Title?); 4],
) {
  at_first = Model.of(sketches)
  var model = copy at_first, app = open_with(model.files())
  for step, (choice, drawn) in renames {
    number = choice % model.notes.size
    typed = if drawn is some(known) { "{known.text}" } else { "Fresh {step}.md" }
    title = typed.replace("  ", " ")
    app.visit(model.notes[number].path(), 0)
    if model.allows_rename(number, title) {
      plan = app.plan_rename(typed)
      expect files_on_disk() == model.files()
      app.rename(plan)
      expect files_on_disk() == as_previewed(model.files(), plan)
      model.rename(number, title)
    } else {
      expect app.plan_rename(typed) fails rename.Refusal(_)
    }

    expect_kept(app, model, at_first)
  }
}

// A filed page's title.
type Retitling = kept | typed_again | known(Title) | fresh

test "a filing writes just what it previewed, and each link keeps its wording and its end" (
  sketches: [Sketch; 4],
  filings: [(u8, Shelf, Retitling); 4],
) {
  at_first = Model.of(sketches)
  var model = copy at_first, app = open_with(model.files())
  for step, (choice, shelf, retitling) in filings {
    number = choice % model.notes.size
    typed = match retitling {
      :kept => ""
      :typed_again => copy model.notes[number].title
      :known(known) => "{known.text}"
      :fresh => "Fresh {step}"
    }

    title = if typed.is_empty() { copy model.notes[number].title } else { typed.replace("  ", " ") }
    app.visit(model.notes[number].path(), 0)
    had_folder = has_folder(shelf)
    if model.allows_rename(number, title, shelf.folder) {
      plan = app.plan_rename("/{shelf.folder}{typed}")
      expect files_on_disk() == model.files()
      expect has_folder(shelf) == had_folder
        and plan is :page(_, makes_folder)
        and makes_folder == not had_folder
      app.rename(plan)
      expect files_on_disk() == as_previewed(model.files(), plan)
      model.rename(number, title, shelf.folder)
      expect app.draft.page.path == model.notes[number].path()
    } else {
      expect app.plan_rename("/{shelf.folder}{typed}") fails rename.Refusal(_)
      expect has_folder(shelf) == had_folder
    }

    expect_kept(app, model, at_first)
  }
}

fn has_folder(shelf: Shelf) -> Bool {
  io.Folder.open_to_read("notes").exists(shelf.folder.trim_suffix("/"))
}

// Bits of text that matter in a folder's name.
table Scrap  | text: Str {
  slash      | "/"
  dot        | "."
  space      | " "
  wide_space | "\u{3000}"
  tab        | "\t"
  nul        | "\u{0}"
  backslash  | "\\"
  letter     | "é"
  escape     | "%2F"
  file       | "Log.md"
  link       | "Linked"
}

test "whatever name it's given, a page is still a note afterwards, and its links still hold" (
  scraps: [Scrap; 5],
  drawn: Text,
) {
  io.make_folders("outside")
  file_details.make_symlink("../outside", "notes/Linked")
  var app = open_with(Map.of_pairs([("Sleep.md", "[a](Log.md)"), ("Log.md", "[a](Sleep.md)")]))
  app.visit("Sleep.md", 0)
  typed = scraps.map(scrap => scrap.text).join("") + each("", "/", "{drawn}/")
  app.rename(app.plan_rename(typed)) catch _ {}

  book = Folder.open("notes").book
  (page, log) = (try book.at(app.draft.page.path), try book.at("Log.md"))
  expect book.pages.size == 2 and io.list_names("outside").is_empty()
  expect page.names_file(log.path) and log.names_file(page.path)
}

test "a name of any length is either refused as too long, or previewed and then given" {
  extension = each(".md", ".txt")
  letter = each("x", "é", "語")
  long = letter.repeat(each(250..=258) / letter.size)
  (typed, path) = each(
    ("{long}", "{long}{extension}"),
    ("a/{long}", "a/{long}{extension}"),
    ("{long}/", "{long}/Sleep{extension}"),
    ("a/{long}/b/", "a/{long}/b/Sleep{extension}"),
  )

  var app = open_with(Map.of_pairs([("Sleep{extension}", "Rest")]))
  is_too_long = path.split('/').any(name => name.size > 255)
  plan = app.plan_rename(typed) catch rename.Refusal(refusal) {
    expect is_too_long and refusal.message().contains("too long")
    return
  }

  app.rename(plan)
  expect files_on_disk() == Map.of_pairs([(path, "Rest")])
}

test "a page isn't renamed to a path that's too long to be read again" {
  path = "{"{"a".repeat(199)}/".repeat(20)}Sleep.md"
  var app = open_with(Map.of_pairs([(path, "Rest")]))
  expect app.plan_rename("x".repeat(200)) fails io.Error { reason: :invalid, .. }
}

test "a title that's too long starts no page, and is said to be" {
  var app = open_with(Map())
  app.open_title("x".repeat(253))
  expect app.notice.contains("too long") and io.list_names("notes") == ["Home.md"]
}

// A new name for a heading: one that the notes may use already, or an odd one.
type Name = known(Topic) | fresh | hashed | no_anchor

test "a heading's rename writes just what it previewed, and each link keeps its wording and its end" (
  sketches: [Sketch; 3],
  renames: [(u8, u8, Name); 8],
) {
  at_first = Model.of(sketches)
  var model = copy at_first, app = open_with(model.files())
  for step, (note_choice, heading_choice, drawn) in renames {
    number = note_choice % model.notes.size
    headings = model.notes[number].headings()
    if headings.is_empty() { continue }
    part = headings[heading_choice % headings.size]
    name = match drawn {
      :known(topic) => "{topic.text}"
      :fresh => "Café ({step})"
      :hashed => "Stage #"
      :no_anchor => "?"
    }

    app.visit(model.notes[number].path(), model.notes[number].start_of(part))
    chosen = try app.choose_heading()
    if model.allows_heading_rename(number, part, name) {
      plan = app.plan_rename(name, chosen)
      expect files_on_disk() == model.files()
      app.rename(plan)
      expect files_on_disk() == as_previewed(model.files(), plan)
      model.rename_heading(number, part, name)
      expect app.draft.cursor() == model.notes[number].start_of(part)
    } else {
      expect app.plan_rename(name, chosen) fails rename.Refusal(_)
    }

    expect_kept(app, model, at_first)
    for source in 0..model.notes.size {
      expect model.fragment_ends(source) == at_first.fragment_ends(source)
    }
  }
}

fn note_texts() -> List<Text> {
  paths = io.list_names("notes").filter(name => not name.starts_with("."))
  paths.map(path => io.read_text("notes/{path}"))
}

test "whatever fails, text that counts as saved is on the disk, and so is another editor's" {
  var app = open_with(Map.of_pairs([("Sleep.md", "Rest")]))
  app.draft.insert("Do ")
  has_rival = each(false, true)
  if has_rival { io.save("notes/Sleep.md", "Doze") }
  simulate(() => app.attempt((edit it) => it.save()))

  Disk.restart(Sim.below(9))
  texts = note_texts().sorted()
  if has_rival {
    expect texts == ["Do Rest", "Doze"] or (texts == ["Doze"] and app.has_unsaved_text())
  } else {
    expect texts == ["Do Rest"] or (texts == ["Rest"] and app.has_unsaved_text())
  }
}

test "if another program adds to the page during a save, both additions are kept" {
  var app = open_with(Map.of_pairs([("Sleep.md", "Rest")]))
  app.draft.insert("Do ")
  _ = simulate(
    only: [],
    () => tasks.all(
      () => app.save(),
      () => io.update("notes/Sleep.md", had => concat([had else [], " now"])),
    ),
  )

  expect note_texts() == ["Do Rest now"] or note_texts() == ["Do Rest", "Rest now"]
}

// What another program puts at a path.
type Intruder = note | unreadable_note | subfolder | pipe | link_outside | link_to_itself

fn Intruder.put(self, folder: Path, name: Str) {
  path: Path = "{folder}/{name}"
  io.make_folders(folder)
  io.remove_tree(path)
  match self {
    :note | :unreadable_note => io.save(path, "Theirs")
    :subfolder => io.make_folders(path)
    :pipe => file_details.make_pipe(path, 0o644)
    :link_outside => file_details.make_symlink("/tmp/Theirs.md", path)
    :link_to_itself => file_details.make_symlink_below(io.Folder.open_to_edit(folder), name, name)
  }

  if self is :unreadable_note { file_details.chmod(path, 0o000) }
}

// What has become of a copy's title since the folder was last read.
type Spare = freed | filled(Intruder) | taken_below(is_readable: Bool)

test "whatever other programs add, the text is saved as the first free copy, and nothing is touched" (
  intruder: Intruder,
  replaces_folder: Bool,
  spares: [Spare; 3],
) {
  for number, spare in spares {
    if spare is :freed { Fs.write_file("notes/Sleep (copy {number + 1}).md", "Older") }
  }

  var app = open_with(Map.of_pairs([("2021/Sleep.md", "Rest")]))
  app.visit("2021/Sleep.md", 0)
  app.draft.insert("Do ")
  if replaces_folder {
    intruder.put("notes", "2021")
  } else {
    intruder.put("notes/2021", "Sleep.md")
  }

  if replaces_folder and intruder is :subfolder { Intruder.note.put("notes/2021", "Sleep.md") }
  for number, spare in spares {
    name = "Sleep (copy {number + 1}).md"
    match spare {
      :freed => io.remove("notes/{name}")
      :filled(other) => other.put("notes", name)
      :taken_below(true) => Intruder.note.put("notes/old", name.upper_ascii())
      :taken_below(false) => Intruder.unreadable_note.put("notes/old", name)
    }
  }

  var expected = copy Fs.files
  path = "Sleep (copy {(spares.find(:freed) else spares.size) + 1}).md"
  expected["notes/{path}"] = copy "Do Rest".bytes
  app.sync()
  expect Fs.files == expected and app.draft.page.path == path
}

type Step =
  | type_here
  | type_elsewhere(u8)
  | visit(u8)
  | rename
  | rename_heading
  | link_mention
  | sync
  | go_back
  | start_page
  | fill_disk
  | free_disk

test "no word is lost or doubled in a note, whichever editor wrote it" (steps: [Step; 16]) {
  var app = open_with(Map.of_pairs([
    ("Sleep.md", "\n# A\n[[Diet]] [[Diet#B]] diet"),
    ("Diet.md", "\n# B\n[[Sleep]] [[Sleep#A]] sleep"),
  ]))
  var words = List<Text>()
  for number, step in steps {
    word = "<{number}>"
    paths = io.list_names("notes").filter(name => not name.starts_with("."))
    match step {
      :type_here => {
        app.draft.move_to(0)
        app.draft.insert(word)
        words.push(word)
      }
      :type_elsewhere(choice) => {
        path = paths[choice % paths.size]
        Fs.write_file("notes/{path}", io.read_text("notes/{path}") + word)
        words.push(word)
      }
      :visit(choice) => app.attempt((edit it) => it.visit(paths[choice % paths.size], 0))
      :rename => app.rename(
        app.plan_rename("Title {number}")
      ) catch io.Error { reason: :full, .. } {}
      :rename_heading => {
        app.draft.move_to(app.draft.page.text.size)
        heading = app.choose_heading() else continue
        app.rename(
          app.plan_rename("Part {number}", heading)
        ) catch io.Error { reason: :full, .. } {}
      }
      :link_mention => if copy app.references.value.last() is some(last) and last.kind is :mention {
        app.attempt((edit it) => it.link_mention(last))
      }
      :sync => app.attempt((edit it) => it.sync())
      :go_back => app.attempt((edit it) => it.go_back())
      :start_page => app.attempt((edit it) => it.open_title("Title {number}"))
      :fill_disk => Fs.free_bytes = 0
      :free_disk => Fs.free_bytes = 1 << 20
    }
  }

  Fs.free_bytes = 1 << 20
  app.save()
  texts = note_texts()
  for word in words { expect texts.map(text => text.count(word)).max() == 1 }
}

test "a rename repairs a link that was added without changing the file's size or time" {
  var app = open_with(Map.of_pairs([("Sleep.md", ""), ("Diet.md", "[[Sheep]]")]))
  app.visit("Sleep.md", 0)
  stamp = try io.stat("notes/Diet.md")
  io.open_to_write("notes/Diet.md").write_at(0, "[[Sleep]]")
  file_details.set_times("notes/Diet.md", stamp.modified, stamp.modified)
  expect io.stat("notes/Diet.md") == stamp

  app.rename(app.plan_rename("Rest"))
  expect io.read_text("notes/Diet.md") == "[[Rest|Sleep]]"
}

test "an edit writes a removed page again, and the links to it are listed again" {
  var app = open_with(Map.of_pairs([("Sleep.md", "Rest"), ("Diet.md", "[[Sleep]]")]))
  app.visit("Sleep.md", 0)
  io.remove("notes/Sleep.md")
  app.sync()
  app.draft.insert("Do ")
  app.sync()
  expect io.read_text("notes/Sleep.md") == "Do Rest" and app.references.size == 1
}

test "both versions of a page are kept even if its name is as long as a file's can be" {
  path = "{"a".repeat(252)}.md"
  var app = open_with(Map.of_pairs([(path, "Rest")]))
  app.draft.insert("Do ")
  Fs.write_file("notes/{path}", "Doze")
  app.save()
  expect note_texts().sorted() == ["Do Rest", "Doze"]
}

test "following a link to a note that can't be read doesn't start a page in its place" {
  Fs.write_file("notes/old/Sleep.md", "Rest.")
  file_details.chmod("notes/old/Sleep.md", 0o000)
  var app = open_with(Map.of_pairs([("Diet.md", "[[Sleep]]")]))
  app.attempt((edit it) => it.open_title("Sleep"))
  expect not io.exists("notes/Sleep.md") and app.notice.contains("old/Sleep.md")
}

test "opening each title while a note can't be read adds no page" (
  sketches: [Sketch; 3],
  choice: u8,
) {
  model = Model.of(sketches)
  var app = open_with(model.files())
  root: Path = "notes"
  locked = try root.inside(model.notes[choice % model.notes.size].path())
  file_details.chmod(locked, 0o000)
  app.folder.forget_stamps()
  for note in model.notes {
    app.attempt((edit it) => it.open_title(titles.FileName.of(note.path()).title.upper_ascii()))
  }

  file_details.chmod(locked, 0o644)
  expect files_on_disk() == model.files()
}

test "a page that's started for a heading that ends in # has that heading" {
  var app = open_with(Map())
  app.follow(try Link.read("Trials#Subject #"))
  expect app.draft.page.outline.heading_names() == ["Subject #"]
}

table Sign | text: Str {
  hash     | "#"
  space    | " "
  tab      | "\t"
  backtick | "`"
  letter   | "é"
}

test "a link that starts a page reaches its heading there" (before: List<Sign>, after: List<Sign>) {
  heading = [before, after].map(signs => signs.map(sign => sign.text).join("")).join("Subject")
  link = try Link.read("Trials#{heading}")
  var app = open_with(Map())
  app.follow(link)
  expect app.folder.book.reach(app.draft.page.value, link) == :place("Trials.md", 0)
}
