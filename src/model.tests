// A model of a notebook, written from NOTES.md. It builds each note from pieces, so it knows where
// the links and headings are without reading any text, and it calls none of the program's code.

pub table Title | text: Str {
  sleep         | "Sleep"
  diet          | "Café diet"
  loud          | "SLEEP"
  rest          | "Rest"
  spaced        | "cafe\u{301}  Diet"
  dotted        | "Sleep v1.2"
}

// A heading that holds a link to Sleep also reads as "On Sleep".
table Topic | text: Str {
  on_sleep  | "On Sleep"
  naps      | "Naps"
  loud      | "NAPS"
}

// By path, "2021/" comes before the notes at the top, and "old/" comes after them.
table Location | folder: Str | extension: Str {
  top          | ""          | ".md"
  early        | "2021/"     | ".md"
  plain        | ""          | ".txt"
  late         | "old/v1.0/" | ".TXT"
}

// This is all that it takes to compare the titles and topics above.
fn is_same(first: Str, second: Str) -> Bool { folded(first) == folded(second) }

fn folded(name: Str) -> Text {
  name.lower_ascii().replace("e\u{301}", "é").replace("  ", " ")
}

type Target = page(Title) | section(Title, Topic) | own_section(Topic)

// The file that a Markdown link names, which is that of one of the sketches or may be missing.
type File = sketched(u8) | named(Location, Title)

// What comes before a Markdown link's path and after it, and whether the link is a real one.
table Form | before: Str               | after: Str         | is_link: Bool {
  plain    | "[it]("                   | ")"                | true
  dotted   | "[a [b] `c`](./x/../"     | "#naps)"           | true
  angled   | "[it]( <"                 | "> 'Why (not)')"   | true
  titled   | "[]("                     | "#a \"Sleep.md\")" | true
  rooted   | "[it](/"                  | ")"                | false
  web      | "[it](https://a.example/" | ")"                | false
  longer   | "[it]("                   | "x)"               | false
  code     | " `[it]("                 | ")` "              | false
}

type Piece =
  | link(Target, wording: Title?, is_escaped: Bool)
  | padded_link(Target)
  | markdown(File, Form)
  | heading(Topic)
  | heading_with_link(Title)
  | heading_with_markdown(File, is_linked_to: Bool)
  | inline_code(Title)
  | fenced_code(Topic, Title)
  | word(Title)
  | line
  | row
  | bracket

pub data Sketch { location: Location, title: Title, pieces: [Piece; 8] }

const row_start = "\n  | "

// `bar` is only written if the wording needs it.
pub data ModelLink { title: Text, heading: Text, wording: Text, bar: Text = "|" }

fn ModelLink.of(target: Target, wording: Title? = none) -> ModelLink {
  var link = match target {
    :page(title) => ModelLink { title: title.text, heading: "", wording: "" }
    :section(title, topic) => ModelLink { title: title.text, heading: topic.text, wording: "" }
    :own_section(topic) => ModelLink { title: "", heading: topic.text, wording: "" }
  }

  link.wording = if wording is some(title) { title.text } else { link.target() }
  link
}

fn ModelLink.target(self) -> Text {
  if @heading.is_empty() { @title } else { "{@title}#{@heading}" }
}

fn ModelLink.written(self) -> Text {
  if @wording == @target() { "[[{@target()}]]" } else { "[[{@target()}{@bar}{@wording}]]" }
}

// `name` is the file's name as it's written, which may have escapes.
data ModelMarkdown { path: Text, before: Text, name: Text, after: Text }

fn ModelMarkdown.of(file: File, form: Form, source: Location, sketches: [Sketch]) -> ModelMarkdown {
  (location, title) = match file {
    :sketched(n) => (sketches[n % sketches.size].location, sketches[n % sketches.size].title)
    :named(location, title) => (location, title)
  }

  name = "{title.text}{location.extension}"
  route = if location == source {
    ""
  } else {
    "../".repeat(source.folder.count("/")) + location.folder
  }

  ModelMarkdown {
    path: "{location.folder}{name}",
    before: "{form.before}{route}",
    name: if form is :angled { name } else { escaped(name) },
    after: form.after,
  }
}

// This is all that it takes for the titles here.
fn escaped(name: Str) -> Text { name.replace(" ", "%20") }

fn ModelMarkdown.written(self) -> Text { "{@before}{@name}{@after}" }

// A stretch of a note's text. It may be a link, or the start of a heading's line.
data Part {
  text: Text,
  link: ModelLink? = none,
  markdown: ModelMarkdown? = none,
  heading: Text? = none,
}

fn Part.linking(link: ModelLink) -> Part { Part { text: link.written(), link } }

fn Part.naming(markdown: ModelMarkdown) -> Part { Part { text: markdown.written(), markdown } }

// A heading's name has all of a Markdown link but its square brackets.
fn heading_on(markdown: ModelMarkdown) -> Text {
  "On {markdown.written().replace("[", "").replace("]", "")}"
}

fn Piece.parts(self, location: Location, sketches: [Sketch]) -> List<Part> {
  match self {
    :link(target, wording, is_escaped) => [
      Part.linking(ModelLink {
        ..ModelLink.of(target, wording),
        bar: if is_escaped { "\\|" } else { "|" },
      }),
    ]
    :padded_link(target) => [
      Part { text: "[[ {ModelLink.of(target).target()} |]]", link: ModelLink.of(target) },
    ]
    :markdown(file, form) => {
      markdown = ModelMarkdown.of(file, form, location, sketches)
      [if form.is_link { Part.naming(markdown) } else { Part { text: markdown.written() } }]
    }
    :heading(topic) => [Part { text: "\n" }, Part { text: "# {topic.text}\n", heading: topic.text }]
    :heading_with_link(title) => [
      Part { text: "\n" },
      Part { text: "## On ", heading: "On {title.text}" },
      Part.linking(ModelLink.of(:page(title))),
      Part { text: " ##\r\n" },
    ]
    :heading_with_markdown(file, is_linked_to) => {
      markdown = ModelMarkdown.of(file, :plain, location, sketches)
      heading = heading_on(markdown)
      [
        Part { text: "\n" },
        Part { text: "## On ", heading },
        Part.naming(markdown),
        Part { text: "\n" },
        Part.linking(ModelLink {
          title: "",
          heading: if is_linked_to { heading } else { "On" },
          wording: "it",
        }),
      ]
    }
    :inline_code(title) => [Part { text: " `[[{title.text}]]` " }]
    :fenced_code(topic, title) => [Part { text: "\n```\n# {topic.text}\n[[{title.text}]]\n```\n" }]
    :word(title) => [Part { text: "{title.text} " }]
    :line => [Part { text: "\r\n" }]
    :row => [Part { text: row_start }]
    :bracket => [Part { text: "[" }]
  }
}

pub type Note { location: Location, title: Text, parts: List<Part> }

pub fn Note.path(self) -> Text { "{@location.folder}{@title}{@location.extension}" }

pub fn Note.text(self) -> Text { @parts.map(part => part.text).join("") }

pub fn Note.links(self) -> List<ModelLink> { @parts.filter_map(part => copy part.link) }

pub fn Note.start_of(self, part: Size) -> Size { @parts[..part].sum(before => before.text.size) }

fn Note.is_in_row(self, part: Size) -> Bool {
  @parts[..part].last_where(before => before.text.has('\n'))?.text == row_start
}

// Where a link leads, by the numbers of a note and of one of its parts, which no rename changes.
pub type End = top(note: Size) | heading(note: Size, part: Size) | no_heading(note: Size) | no_page

pub type Model { pub readonly notes: List<Note> = [] }

// If several sketches have one path, only the first is used.
pub fn Model.of(sketches: [Sketch]) -> Model {
  var model = Model {}
  for sketch in sketches {
    parts = sketch.pieces.flat_map(piece => piece.parts(sketch.location, sketches))
    note = Note { location: sketch.location, title: sketch.title.text, parts }
    if model.notes.all(other => other.path() != note.path()) { model.notes.push(note) }
  }

  model
}

// Returns each note's text by its path.
pub fn Model.files(self) -> Map<Text, Text> { Map.of(@notes, note => (note.path(), note.text())) }

// Returns the number of the note that each Markdown link of this one names.
pub fn Model.markdown_ends(self, source: Size) -> List<Size?> {
  paths = @notes[source].parts.filter_map(part => copy part.markdown?.path)
  paths.map(path => @notes.find_where(note => note.path() == path))
}

// Returns where each link of this note leads.
pub fn Model.ends(self, source: Size) -> List<End> {
  @notes[source].links().map(link => @end_of(source, link))
}

fn Model.end_of(self, source: Size, link: ModelLink) -> End {
  note = if link.title.is_empty() { source } else { @titled(link.title) else return :no_page }
  if link.heading.is_empty() { return :top(note) }
  found = @notes[note].parts.find_where(part => is_same(part.heading else "", link.heading))
  if found is some(part) { :heading(note, part) } else { :no_heading(note) }
}

fn Model.titled(self, title: Str) -> Size? {
  paths = @notes.filter(note => is_same(note.title, title)).map(note => note.path()).sorted()
  first = try paths.first()
  @notes.find_where(note => note.path() == first)
}

pub fn Model.allows_rename(self, number: Size, title: Str) -> Bool {
  path = @notes[number].path()
  is_taken = @notes.any(note => note.path() != path and is_same(note.title, title))
  is_named = @notes.any(note => note.links().any(link => is_same(link.title, title)))
  if title == @notes[number].title or is_taken or (is_named and @titled(title) is none) {
    return false
  }

  var after = copy self
  after.rename(number, title)
  for source in 0..@notes.size {
    if after.ends(source) != @ends(source) { return false }
    if after.markdown_ends(source) != @markdown_ends(source) { return false }
  }

  true
}

pub fn Model.rename(edit self, number: Size, title: Str) {
  before = copy self
  @notes[number].title = title
  (path, name) = (@notes[number].path(), escaped("{title}{@notes[number].location.extension}"))
  is_retitled = not is_same(title, before.notes[number].title)
  for edit note in @notes {
    for index, part in copy note.parts {
      if is_retitled and part.link is some(link) and before.titled(link.title) == number {
        added_bar = if note.is_in_row(index) { "\\|" } else { "|" }
        bar = if part.text.has('|') { link.bar[..] } else { added_bar }
        note.parts[index] = Part.linking(ModelLink { ..link, title, bar })
      }

      if part.markdown is some(was) and was.path == before.notes[number].path() {
        now = ModelMarkdown { ..was, path, name }
        note.parts[index] = Part.naming(now)
        if index > 0 and note.parts[index - 1].text == "## On " {
          note.parts[index - 1].heading = heading_on(now)
        }
      }
    }
  }
}

// Lists the parts that are written differently now, in order of the paths that their notes had.
pub fn Model.changes_since(self, before: Model) -> List<Text> {
  var changes = List<(Text, Text)>()
  for number, note in before.notes {
    for index, part in note.parts {
      now = @notes[number].parts[index].text
      if now != part.text { changes.push((note.path(), "{part.text} → {now}")) }
    }
  }

  changes.sorted_by(((path, _)) => path[..]).map(((_, change)) => copy change)
}
