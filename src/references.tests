import ./model { Model, Sketch }
import ./samples { Scribble, notebook_of, scribbled }

fn listed(path: Str) -> Text? {
  book = notebook_of([
    ("Diet.md", "Memory needs food. So does WORKING\nmemory."),
    ("Memory.md", "Memory links to [[Memory]].\n# Kinds"),
    ("Working memory.md", "Working memory is a kind of [[memory#Kinds]]."),
    ("old/Memory.md", ""),
  ])

  to_page(book, (try book.at(path)).value)
    .map(found => "{found.kind} in {found.source.title}")
    .join(", ")
}

test listed {
  "Memory.md"         => "link in Working memory, mention in Diet"
  "Working memory.md" => "mention in Diet"
  "old/Memory.md"     => ""
}

test "a link is broken just if it doesn't reach its heading, and those come first" (
  sketches: [Sketch; 4],
) {
  model = Model.of(sketches)
  book = Notebook.new(model.notes.map(note => Frozen.of(Page.new(note.path(), note.text()))))
  by_path = List.filled_by(model.notes.size, n => Size(n)).sorted_by(n => model.notes[n].path())
  for number, note in model.notes {
    var broken = List<Text>(), working = List<Text>()
    for source in by_path.filter(other => other != number) {
      path = model.notes[source].path()
      for index, end in model.ends(source) {
        if end == :no_heading(number) {
          broken.push("{path} lacks {model.notes[source].links()[index].heading}")
        } else if end is :top(reached) | :heading(reached, _) and reached == number {
          working.push(path)
        }
      }
    }

    page = try book.at(note.path())
    found = to_page(book, page.value)
    rows = found.filter(reference => reference.kind is not :mention).map(link => {
      link.source.path + (link.missing_heading().map(heading => " lacks {heading}") else "")
    })

    expect rows == broken + working
    expect relabeled(to_page(book, Page.new(page.path, "")), book, page.value) == found
  }
}

// Spellings with one number are the same word, which has `length` characters.
table Word | text: Str    | number: Int | length: Int {
  short    | "a"          | 0           | 1
  long     | "abé"        | 1           | 3
  loud     | "ABE\u{301}" | 1           | 3
  han      | "東京"       | 2           | 2
}

// A title can only run across the first two.
table Gap     | text: Str                    | is_space: Bool {
  space       | " "                          | true
  wrap        | "\r\n  "                     | true
  paragraph   | "\n\n"                       | false
  item        | "\n- "                       | false
  comma       | ","                          | false
  link        | " [[Elsewhere|a]] "          | false
  code        | " `a` "                      | false
  fenced      | "\n```\na abé\n```\n"        | false
  address     | " https://a.example/a "      | false
  bare_host   | " www.a.example "            | false
  bare_path   | " a.example/a/東京 "         | false
  mail        | " a@a.example "              | false
  markdown    | ",[a a a](<a (a) a.md>),"    | false
  unspaced    | "、https://a.example/東京。" | false
  full_stop   | ". "                         | false
  no_space    | ".é "                        | false
  extension   | ".Csv "                      | false
  version     | ".2 "                        | false
  longer_word | " aa "                       | false
}

type Phrase = List<Word> where 1 <= it.size <= 3

fn numbers(words: [Word]) -> List<Int> { words.map(word => word.number) }

data Spelled { span: Span, numbers: List<Int>, length: Int, names_file: Bool }

test "each run of words that spells a title and has no longer rival is listed, and can be linked" (
  phrases: [Phrase; 5],
  prose: [(Word, Gap?); 12],
) {
  var text = "", spans = List<Span>()
  for (word, gap) in prose {
    spans.push(Span { start: text.size, end: text.size + word.text.size })
    text.add("{word.text}{(gap else :space).text}")
  }

  var runs = List<Spelled>()
  for first in 0..prose.size {
    for last in first..prose.size {
      words = prose[first..last + 1].map(((word, _)) => word)
      if phrases.any(phrase => numbers(phrase) == numbers(words)) {
        span = Span { start: spans[first].start, end: spans[last].end }
        length = words.sum(word => word.length) + last - first
        names_file = prose[last].1 is some(:extension | :version)
        runs.push(Spelled { span, numbers: numbers(words), length, names_file })
      }

      if prose[last].1 is some(gap) and not gap.is_space { break }
    }
  }

  winners = runs.filter(
    run => not run.names_file and runs.all(other => {
      is_apart = other.span.end <= run.span.start or run.span.end <= other.span.start
      is_apart or (-run.length, run.span.start) <= (-other.length, other.span.start)
    })
  )

  names = phrases.map(phrase => phrase.map(word => word.text).join(" "))
  paths = names.map(name => "{name}.md")
  book = notebook_of(paths.map(path => (path[..], "")) + [("Prose.md", text[..])])
  for number, name in names {
    page = try book.titled(name)
    found = to_page(book, page.value)
    expect found.map(reference => reference.span)
      == winners.filter(run => run.numbers == numbers(phrases[number])).map(run => run.span)

    for mention in found {
      Span { start, end } = mention.span
      words = text[start..end].replace(Gap.wrap.text, " ")
      expect with_link(book, page.value, mention) == "{text[..start]}[[{words}]]{text[end..]}"
    }
  }
}

test "a mention that's on one line can be linked, however tangled its note is" (marks: Scribble) {
  book = notebook_of([("Old.md", ""), ("Note.md", scribbled(marks)[..])])
  page = try book.titled("Old")
  for mention in to_page(book, page.value).filter(found => found.kind is :mention) {
    expect with_link(book, page.value, mention) is not none
  }
}

test "a mention isn't linked if the link would reach another page" {
  book = notebook_of([("Sleep.md", ""), ("old/Sleep.md", ""), ("Diet.md", "sleep")])
  mention = to_page(book, (try book.at("Sleep.md")).value)[0]
  expect with_link(book, (try book.at("old/Sleep.md")).value, mention) is none
}
