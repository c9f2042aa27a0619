// Runs generated renames on generated notebooks, and compares the files with a model in which each
// link simply holds the number of the page that it reaches.
import ./outline { Span }
import ./samples { disk_with }

with Fs, Disk, FileInfo, FileControl = disk_with([])

// Names with one number are the same title. The first three are the pages' titles at the start.
table Name | text: Str           | number: Int {
  sleep    | "Sleep"             | 0
  diet     | "Café diet"         | 1
  naps     | "Sleep v1.2"        | 2
  loud     | "SLEEP"             | 0
  spaced   | "cafe\u{301}  Diet" | 1
  rest     | "Rest"              | 3
  walks    | "Walks"             | 4
}

data ModelLink { name: Name, to_heading: Bool, wording: Name? }

type Piece = link(ModelLink) | heading(ModelLink) | code(ModelLink) | word(Name) | line | bracket
type Pieces = List<Piece> where it.size <= 8
type PageNumber = Int where 0 <= it < 3
type Renames = List<(PageNumber, Name)> where it.size <= 4

fn ModelLink.target(self) -> Text { "{@name.text}{if @to_heading { "#End" } else { "" }}" }

fn ModelLink.displayed(self) -> Text {
  if @wording is some(name) { name.text } else { @target() }
}

fn ModelLink.written(self) -> Text {
  if @wording is some(name) { "[[{@target()}|{name.text}]]" } else { "[[{@target()}]]" }
}

fn model_text(pieces: [Piece], show: fn(ModelLink) -> Text) -> Text {
  var text = ""
  for piece in pieces {
    text.add(match piece {
      :link(link) => show(link)
      :heading(link) => "\n## On {show(link)}\n"
      :code(link) => " `{link.written()}` "
      :word(name) => "{name.text} "
      :line => "\r\n"
      :bracket => "["
    })
  }

  text + "\n# End"
}

fn model_links(pieces: [Piece]) -> List<ModelLink> {
  pieces.filter_map(piece => if piece is :link(link) | :heading(link) { link } else { none })
}

test "after any renames, each link reaches what it did and each note reads as it did" (
  pages: [Pieces; 3],
  renames: Renames,
) {
  var names = [Name.sleep, :diet, :naps]
  for number, pieces in pages {
    io.save("notes/{names[number].text}.md", model_text(pieces, link => link.written()))
  }

  all_links = model_links(pages[0] + pages[1] + pages[2])
  var app = App.open("notes")
  for (number, name) in renames {
    is_taken = names.any(other => other != names[number] and other.number == name.number)
    is_awaited = name.number >= 3 and all_links.any(link => link.name.number == name.number)
    app.open_title(names[number].text)
    is_renamed = {
      app.rename(app.plan_rename(name.text))
      true
    } catch rename.Refusal(_) {
      false
    }

    expect is_renamed == not (is_taken or is_awaited or name == names[number])
    if is_renamed { names[number] = name }
  }

  expect io.list_names("notes") == names.map(name => "{name.text}.md").sorted()
  book = Folder.open("notes").book
  for number, pieces in pages {
    page = book.at("{names[number].text}.md") else panic("it was listed")
    whole = Span { start: 0, end: page.text.size }
    expect page.outline.displayed(page.text, whole) == model_text(pieces, link => link.displayed())
    expect page.outline.links.size == model_links(pieces).size
    for index, link in model_links(pieces) {
      reached = book.value.reach(page.value, page.outline.links[index].link)
      if names.get(link.name.number) is some(name) {
        path = "{name.text}.md"
        at = if link.to_heading { io.read("notes/{path}").size - "# End".size } else { 0 }
        expect reached == :place(path, at)
      } else {
        expect reached is :missing_page
      }
    }
  }
}
