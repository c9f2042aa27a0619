import ./model { Model, Sketch, Title }
import ./notebook { Destination }
import ./samples { disk_with }

with Fs, Disk, FileInfo, FileControl = disk_with([])

fn open_with(files: Map<Text, Text>) -> App {
  for path, text in files { Fs.write_file("notes/{path}", text) }
  App.open("notes")
}

// Returns the text of every file in the folder, hidden or not, by its path.
fn files_on_disk() -> Map<Text, Text> {
  entries = io.walk("notes", _ => true).filter(entry => entry.stat.kind is :file)
  Map.of_pairs(entries.map(entry => (copy entry.name, io.read_text(entry.path))))
}

fn destinations(model: Model, source: Size) -> List<Destination> {
  model.ends(source).map(end => match end {
    :top(note) => Destination.place(model.notes[note].path(), 0)
    :heading(note, part) => :place(model.notes[note].path(), model.notes[note].start_of(part))
    :no_heading(note) => :missing_heading(model.notes[note].path())
    :no_page => :missing_page
  })
}

// Makes the changes that a preview lists, and no others.
fn as_previewed(take files: Map<Text, Text>, plan: Plan) -> Map<Text, Text> {
  for _, change in reverse plan.changes {
    edit text = files[change.source.path]
    text = "{text[..change.span.start]}{change.replacement}{text[change.span.end..]}"
  }

  files[plan.to] = files.swap_remove(plan.from) else panic("the page has a file")
  files
}

test "a rename writes just what it previewed, and each link keeps its wording and its end" (
  sketches: [Sketch; 4],
  renames: [(u8, Title?); 4],
) {
  at_first = Model.of(sketches)
  var model = copy at_first, app = open_with(model.files())
  for step, (choice, drawn) in renames {
    number = choice % model.notes.size
    title = if drawn is some(known) { "{known.text}" } else { "Fresh {step}.md" }
    app.visit(model.notes[number].path(), 0)
    if model.allows_rename(number, title) {
      plan = app.plan_rename(title)
      expect files_on_disk() == model.files()
      app.rename(plan)
      expect files_on_disk() == as_previewed(model.files(), plan)
      model.rename(number, title)
    } else {
      expect app.plan_rename(title) fails rename.Refusal(_)
    }

    expect files_on_disk() == model.files()
    book = app.folder.book
    for source, note in model.notes {
      expect model.ends(source) == at_first.ends(source)

      page = try book.at(note.path())
      links = page.outline.links.map(placed => copy placed.link)
      expect links.map(link => copy link.wording)
        == at_first.notes[source].links().map(link => copy link.wording)
      expect links.map(link => book.value.reach(page.value, link)) == destinations(model, source)
    }
  }
}
