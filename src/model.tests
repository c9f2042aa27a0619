// A model of a notebook, written from NOTES.md and README.md. It builds each note from pieces, so
// it knows where the links and headings are without reading any text, and it calls none of the
// program's code.

pub table Title | text: Str {
  sleep         | "Sleep"
  diet          | "Café diet"
  loud          | "SLEEP"
  rest          | "Rest"
  spaced        | "cafe\u{301}  Diet"
  dotted        | "Sleep v1.2"
}

// A heading that holds a link to Sleep also reads as "On Sleep".
pub table Topic | text: Str {
  on_sleep      | "On Sleep"
  naps          | "Naps"
  loud          | "NAPS"
  doubtful      | "Naps?"
}

// By path, "2021/" comes before the notes at the top, and "old/" comes after them.
table Location | folder: Str | extension: Str {
  top          | ""          | ".md"
  early        | "2021/"     | ".md"
  plain        | ""          | ".txt"
  late         | "old/v1.0/" | ".TXT"
}

// A folder that a page is filed in.
pub table Shelf | folder: Str {
  top           | ""
  early         | "2021/"
  within_early  | "2021/My notes/"
  above_late    | "old/"
  late          | "old/v1.0/"
  other_case    | "Old/"
}

// This is all that it takes to compare the titles and topics above.
fn is_same(first: Str, second: Str) -> Bool { folded(first) == folded(second) }

fn folded(name: Str) -> Text {
  name.lower_ascii().replace("e\u{301}", "é").replace("  ", " ")
}

// This is all that it takes for the headings and fragments here.
fn anchor_of(text: Str) -> Text {
  var anchor = text.replace("%20", " ").lower_ascii().replace(" ", "-")
  for mark in "?#%().:/".chars { anchor = anchor.replace("{mark}", "") }
  anchor
}

type Target = page(Title) | section(Title, Topic) | own_section(Topic)

// The file that a Markdown link names, which is that of one of the sketches or may be missing.
type File = sketched(u8) | named(Location, Title)

// What comes before a Markdown link's path and after it, and whether the link is a real one.
table Form | before: Str               | fragment: Str? | after: Str       | is_link: Bool {
  plain    | "[it]("                   | none           | ")"              | true
  dotted   | "[a [b] `c`]("            | "naps"         | ")"              | true
  angled   | "[it]( <"                 | none           | "> 'Why (not)')" | true
  titled   | "[]("                     | "a"            | " \"Sleep.md\")" | true
  rooted   | "[it](/"                  | none           | ")"              | false
  web      | "[it](https://a.example/" | none           | ")"              | false
  longer   | "[it]("                   | none           | ")"              | true
  code     | " `[it]("                 | none           | ")` "            | false
}

// A block's first line and its last, and what each line between them begins with. `decoy` is one of
// those lines, which only looks like the last.
table Fence | opening: Str | margin: Str | decoy: Str | closing: Str {
  plain     | "```"        | ""          | "``"       | "```"
  tildes    | "~~~ `r`"    | ""          | "```"      | "~~~~ \r"
  long      | "````md"     | ""          | "```"      | "````"
  named     | "  ```md"    | ""          | "```js"    | "`````"
  item      | "- ```sh"    | "  "        | "- ```"    | "  ```"
  numbered  | "12) ~~~"    | "\t"        | "> ~~~"    | "\t~~~"
  quoted    | "> ```js"    | "> "        | "> ```"    | ">```"
  nested    | "> > * ```"  | ">>   "     | "~~~"      | "> >   ```"
}

// A backtick that nothing closes, since its paragraph, item, row or line ends there.
table Stray      | text: Str {
  paragraph      | "\n\nit`s\n\n"
  item           | "\n- it`s\n- "
  quotation      | "\n\nit`s\n> "
  row            | "\n| it`s |\n"
  unclosed_block | "\n> > > ~~~ it`s\n"
}

type Piece =
  | link(Target, wording: Title?, is_escaped: Bool)
  | padded_link(Target)
  | markdown(File, Form)
  | fragment(File?, Topic, Form)
  | heading(Topic)
  | closed_heading(Topic)
  | heading_with_link(Title)
  | heading_with_markdown(File, Topic?, is_linked_to: Bool)
  | inline_code(Title, is_wrapped: Bool)
  | fenced_code(Fence, Topic, Title)
  | stray(Stray)
  | word(Title)
  | line
  | row
  | bracket

pub data Sketch { location: Location, title: Title, pieces: [Piece; 8] }

const row_start = "\n  | "

// `bar` is only written if the wording needs it.
pub data ModelLink { title: Text, heading: Text, wording: Text, bar: Text = "|" }

fn ModelLink.of(target: Target, wording: Title? = none) -> ModelLink {
  var link = match target {
    :page(title) => ModelLink { title: title.text, heading: "", wording: "" }
    :section(title, topic) => ModelLink { title: title.text, heading: topic.text, wording: "" }
    :own_section(topic) => ModelLink { title: "", heading: topic.text, wording: "" }
  }

  link.wording = if wording is some(title) { title.text } else { link.target() }
  link
}

fn ModelLink.target(self) -> Text {
  if @heading.is_empty() { @title } else { "{@title}#{@heading}" }
}

fn ModelLink.written(self) -> Text {
  if @wording == @target() { "[[{@target()}]]" } else { "[[{@target()}{@bar}{@wording}]]" }
}

// `route` and `name` are the folders and the file's name as they're written, which may have
// escapes. A link within its own note has no path.
data ModelMarkdown {
  path: Text?,
  before: Text,
  route: Text,
  name: Text,
  fragment: Text?,
  after: Text,
}

fn ModelMarkdown.of(file: File, form: Form, source: Location, sketches: [Sketch]) -> ModelMarkdown {
  (location, title) = match file {
    :sketched(n) => (sketches[n % sketches.size].location, sketches[n % sketches.size].title)
    :named(location, title) => (location, title)
  }

  name = "{title.text}{location.extension}{if form is :longer { "x" } else { "" }}"
  route = if location == source {
    ""
  } else {
    "../".repeat(source.folder.count("/")) + location.folder
  }

  ModelMarkdown {
    path: "{location.folder}{name}",
    before: form.before,
    route: if form is :dotted { "./x/../{route}" } else { route },
    name: if form is :angled { name } else { escaped(name) },
    fragment: form.fragment.map(fragment => copy fragment),
    after: form.after,
  }
}

fn ModelMarkdown.to_heading(self, topic: Topic) -> ModelMarkdown {
  ModelMarkdown { ..self, fragment: escaped(topic.text) }
}

// This is all that it takes for the titles here.
fn escaped(name: Str) -> Text { name.replace(" ", "%20") }

fn ModelMarkdown.written(self) -> Text {
  "{@before}{@route}{@name}{@fragment.map(fragment => "#{fragment}") else ""}{@after}"
}

// Returns the folder that a route leads to from this one, or none if it leaves the notebook.
fn folder_after(folder: Str, route: Str) -> Text? {
  var reached = copy folder
  for step in route.replace("%20", " ").split('/') {
    if step == ".." {
      (above, last) = (try reached.strip_suffix("/")).cut_last('/')
      reached = if last is none { "" } else { "{above}/" }
    } else if step is not "" | "." {
      reached += "{step}/"
    }
  }

  reached
}

fn shortest_route(from: Str, to: Str) -> Text {
  if to.strip_prefix(from) is some(below) { return escaped(below) }
  "../" + shortest_route(folder_after(from, "../") else panic("the top holds every folder"), to)
}

// Returns the link as it has to be once its own note has gone from `was` to `now`.
fn ModelMarkdown.refiled(self, was: Note, now: Note) -> ModelMarkdown {
  path = @path else return self
  wanted = if path == was.path() { now.path() } else { copy path }
  named = folder_after(now.folder, @route).map(folder => folder + @name.replace("%20", " "))
  if named == wanted { return ModelMarkdown { ..self, path: wanted } }
  if path == was.path() {
    return ModelMarkdown { ..self, path: wanted, route: "", name: now.written_name() }
  }

  // A detour through x isn't at the start of the path, so it stays.
  (start, detour) = @route.cut_text("x/")
  end = folder_after(was.folder, start) else panic("it's in the notebook")
  ModelMarkdown {
    ..self,
    route: shortest_route(now.folder, end) + (detour.map(rest => "x/{rest}") else ""),
  }
}

// A stretch of a note's text. It may be a link, or the start of a heading's line.
data Part {
  text: Text,
  link: ModelLink? = none,
  markdown: ModelMarkdown? = none,
  heading: Text? = none,
  // What's before and after a heading's words, if this is its whole line.
  marks: (Text, Text)? = none,
}

fn Part.headed(opening: Str, name: Str, closing: Str) -> Part {
  Part { text: "{opening}{name}{closing}", heading: name, marks: (copy opening, copy closing) }
}

fn Part.linking(link: ModelLink) -> Part { Part { text: link.written(), link } }

fn Part.naming(markdown: ModelMarkdown) -> Part { Part { text: markdown.written(), markdown } }

// A heading's name has all of a Markdown link but its square brackets.
fn heading_on(markdown: ModelMarkdown) -> Text {
  "On {markdown.written().replace("[", "").replace("]", "")}"
}

fn Piece.parts(self, location: Location, sketches: [Sketch]) -> List<Part> {
  match self {
    :link(target, wording, is_escaped) => [
      Part.linking(ModelLink {
        ..ModelLink.of(target, wording),
        bar: if is_escaped { "\\|" } else { "|" },
      }),
    ]
    :padded_link(target) => [
      Part { text: "[[ {ModelLink.of(target).target()} |]]", link: ModelLink.of(target) },
    ]
    :markdown(file, form) => {
      markdown = ModelMarkdown.of(file, form, location, sketches)
      [if form.is_link { Part.naming(markdown) } else { Part { text: markdown.written() } }]
    }
    :fragment(some(file), topic, form) => {
      // What lengthens the file's name would only lengthen a fragment.
      shape = if form is :longer { Form.plain } else { form }
      markdown = ModelMarkdown.of(file, shape, location, sketches).to_heading(topic)
      [if shape.is_link { Part.naming(markdown) } else { Part { text: markdown.written() } }]
    }
    :fragment(none, topic, _) => [
      Part.naming(ModelMarkdown {
        path: none,
        before: "[it](",
        route: "",
        name: "",
        fragment: escaped(topic.text),
        after: ")",
      }),
    ]
    :heading(topic) => [Part { text: "\n" }, Part.headed("# ", topic.text, "\n")]
    :closed_heading(topic) => [Part { text: "\n" }, Part.headed("###  ", topic.text, " ## \r\n")]
    :heading_with_link(title) => [
      Part { text: "\n" },
      Part { text: "## On ", heading: "On {title.text}" },
      Part.linking(ModelLink.of(:page(title))),
      Part { text: " ##\r\n" },
    ]
    :heading_with_markdown(file, topic, is_linked_to) => {
      whole = ModelMarkdown.of(file, :plain, location, sketches)
      markdown = if topic is some(named) { whole.to_heading(named) } else { whole }
      heading = heading_on(markdown)
      [
        Part { text: "\n" },
        Part { text: "## On ", heading },
        Part.naming(markdown),
        Part { text: "\n" },
        Part.linking(ModelLink {
          title: "",
          heading: if is_linked_to { heading } else { "On" },
          wording: "it",
        }),
      ]
    }
    :inline_code(title, false) => [Part { text: " `[[{title.text}]]` " }]
    :inline_code(title, true) => [Part { text: "\n\n`[[{title.text}]]\r\n[it]({title.text}.md)` " }]
    :fenced_code(fence, topic, title) => {
      lines = ["{fence.decoy}", "# {topic.text}", "[[{title.text}]] [it]({title.text}.md)"]
      code = lines.map(line => "{fence.margin}{line}\n").join("")
      [Part { text: "\n{fence.opening}\n{code}{fence.closing}\n" }]
    }
    :stray(stray) => [Part { text: stray.text }]
    :word(title) => [Part { text: "{title.text} " }]
    :line => [Part { text: "\r\n" }]
    :row => [Part { text: row_start }]
    :bracket => [Part { text: "[" }]
  }
}

pub type Note {
  pub readonly folder: Text,
  pub readonly title: Text,
  extension: Text,
  parts: List<Part>,
}

pub fn Note.path(self) -> Text { "{@folder}{@title}{@extension}" }

fn Note.written_name(self) -> Text { escaped(@title + @extension) }

pub fn Note.text(self) -> Text { @parts.map(part => part.text).join("") }

pub fn Note.links(self) -> List<ModelLink> { @parts.filter_map(part => copy part.link) }

fn Note.markdown_links(self) -> List<ModelMarkdown> {
  @parts.filter_map(part => copy part.markdown)
}

// Returns the numbers of the parts that begin a heading.
pub fn Note.headings(self) -> List<Size> {
  List.filled_by(@parts.size, part => Size(part)).filter(part => @parts[part].heading is not none)
}

pub fn Note.start_of(self, part: Size) -> Size { @parts[..part].sum(before => before.text.size) }

fn Note.is_in_row(self, part: Size) -> Bool {
  @parts[..part].last_where(before => before.text.has('\n'))?.text == row_start
}

fn Note.set_link(edit self, part: Size, link: ModelLink) {
  added_bar = if @is_in_row(part) { "\\|" } else { "|" }
  bar = if @parts[part].text.has('|') { link.bar[..] } else { added_bar }
  @parts[part] = Part.linking(ModelLink { ..link, bar })
}

fn Note.set_markdown(edit self, part: Size, link: ModelMarkdown) {
  @parts[part] = Part.naming(link)
  if part > 0 and @parts[part - 1].text == "## On " { @parts[part - 1].heading = heading_on(link) }
}

// Repairs its Markdown links, now that it's in another folder than `was`.
fn Note.refile(edit self, was: Note) {
  now = copy self
  replaced = was.markdown_links()
    .filter(link => link.refiled(was, now).written() != link.written())
    .map(link => link.route + link.name)
  for index, part in was.parts {
    link = part.markdown else continue
    var after = link.refiled(was, now)
    while after.written() != link.written() and replaced.has(after.route + after.name) {
      after.route = "./{after.route}"
    }

    @set_markdown(index, after)
  }
}

// Where a link leads, by the numbers of a note and of one of its parts, which no rename changes.
pub type End = top(note: Size) | heading(note: Size, part: Size) | no_heading(note: Size) | no_page

pub type Model { pub readonly notes: List<Note> = [] }

// If several sketches have one path, only the first is used.
pub fn Model.of(sketches: [Sketch]) -> Model {
  var model = Model {}
  for sketch in sketches {
    parts = sketch.pieces.flat_map(piece => piece.parts(sketch.location, sketches))
    note = Note {
      folder: sketch.location.folder,
      title: sketch.title.text,
      extension: sketch.location.extension,
      parts,
    }

    if model.notes.all(other => other.path() != note.path()) { model.notes.push(note) }
  }

  model
}

// Returns each note's text by its path.
pub fn Model.files(self) -> Map<Text, Text> { Map.of(@notes, note => (note.path(), note.text())) }

// Returns the number of the note that each Markdown link of this one names.
pub fn Model.markdown_ends(self, source: Size) -> List<Size?> {
  @notes[source].markdown_links().map(link => @file_of(source, link))
}

fn Model.file_of(self, source: Size, link: ModelMarkdown) -> Size? {
  if link.path is some(path) { @notes.find_where(note => note.path() == path) } else { source }
}

// Returns the heading that each Markdown link of this note reaches.
pub fn Model.fragment_ends(self, source: Size) -> List<End?> {
  @notes[source].markdown_links().map(link => @fragment_end(source, link))
}

fn Model.fragment_end(self, source: Size, link: ModelMarkdown) -> End? {
  note = try @file_of(source, link)
  anchor = anchor_of(try link.fragment)
  if anchor.is_empty() { return none }
  found = @notes[note].parts.find_where(part => anchor_of(part.heading else "") == anchor)
  End.heading(note, try found)
}

// Returns where each link of this note leads.
pub fn Model.ends(self, source: Size) -> List<End> {
  @notes[source].links().map(link => @end_of(source, link))
}

fn Model.end_of(self, source: Size, link: ModelLink) -> End {
  note = if link.title.is_empty() { source } else { @titled(link.title) else return :no_page }
  if link.heading.is_empty() { return :top(note) }
  found = @notes[note].parts.find_where(part => is_same(part.heading else "", link.heading))
  if found is some(part) { :heading(note, part) } else { :no_heading(note) }
}

fn Model.titled(self, title: Str) -> Size? {
  paths = @notes.filter(note => is_same(note.title, title)).map(note => note.path()).sorted()
  first = try paths.first()
  @notes.find_where(note => note.path() == first)
}

pub fn Model.allows_rename(self, number: Size, title: Str, folder: Str? = none) -> Bool {
  path = @notes[number].path()
  is_taken = @notes.any(note => note.path() != path and is_same(note.title, title))
  is_named = @notes.any(note => note.links().any(link => is_same(link.title, title)))
  if title != @notes[number].title and (is_taken or (is_named and @titled(title) is none)) {
    return false
  }

  var after = copy self
  after.rename(number, title, folder)
  if @files().has(after.notes[number].path()) { return false }
  for source in 0..@notes.size {
    if after.ends(source) != @ends(source) { return false }
    if after.markdown_ends(source) != @markdown_ends(source) { return false }
  }

  true
}

pub fn Model.rename(edit self, number: Size, title: Str, folder: Str? = none) {
  before = copy self
  @notes[number].title = title
  @notes[number].folder = folder else before.notes[number].folder
  page = copy @notes[number]
  is_filed = page.folder != before.notes[number].folder
  is_retitled = not is_same(title, before.notes[number].title)
  if is_filed { @notes[number].refile(before.notes[number]) }
  for edit note in @notes {
    for index, part in copy note.parts {
      if is_retitled and part.link is some(link) and before.titled(link.title) == number {
        note.set_link(index, ModelLink { ..link, title })
      }

      if part.markdown is some(was) and was.path == before.notes[number].path() {
        route = if is_filed { shortest_route(note.folder, page.folder) } else { copy was.route }
        note.set_markdown(index, ModelMarkdown {
          ..was,
          path: page.path(),
          route,
          name: page.written_name(),
        })
      }
    }
  }
}

// `part` begins a heading in the note that has this number.
pub fn Model.allows_heading_rename(self, number: Size, part: Size, name: Str) -> Bool {
  note = @notes[number]
  (_, closing) = note.parts[part].marks else return false
  is_taken =
    note.headings().any(other => other != part and is_same(note.parts[other].heading else "", name))
  is_misread = name.ends_with(" #") and not closing.has('#')
  if note.parts[part].heading == name or is_taken or is_misread { return false }

  var after = copy self
  after.rename_heading(number, part, name)
  for source in 0..@notes.size {
    if after.ends(source) != @ends(source) { return false }
    if after.fragment_ends(source) != @fragment_ends(source) { return false }
  }

  true
}

pub fn Model.rename_heading(edit self, number: Size, part: Size, name: Str) {
  before = copy self
  (opening, closing) = before.notes[number].parts[part].marks else panic("it holds no link")
  was = before.notes[number].parts[part].heading else panic("it's a heading")
  @notes[number].parts[part] = Part.headed(opening, name, closing)
  end = End.heading(number, part)
  for source, note in before.notes {
    for index, other in note.parts {
      if other.link is some(link)
          and before.end_of(source, link) == end
          and not is_same(was, name) {
        @notes[source].set_link(index, ModelLink { ..link, heading: name })
      }

      if other.markdown is some(link)
          and before.fragment_end(source, link) == end
          and anchor_of(was) != anchor_of(name) {
        @notes[source].set_markdown(index, ModelMarkdown { ..link, fragment: anchor_of(name) })
      }
    }
  }
}

// Lists the parts that are written differently now, in order of the paths that their notes had.
pub fn Model.changes_since(self, before: Model) -> List<Text> {
  var changes = List<(Text, Text)>()
  for number, note in before.notes {
    for index, part in note.parts {
      now = @notes[number].parts[index].text
      if now != part.text { changes.push((note.path(), "{part.text} → {now}")) }
    }
  }

  changes.sorted_by(((path, _)) => path[..]).map(((_, change)) => copy change)
}
