import ./samples { Mark, Scribble, column_count, notebook_of, scribbled }

// Renames a heading in the first file, and returns each file's text afterwards.
fn renamed(files: [(Str, Str)], number: Size, name: Str) -> List<Text> {
  book = notebook_of(files)
  planned = plan_heading(book, files[0].0, number, name)
  files.map(((path, _)) => copy planned.page_after(book.at(path) else panic("it's listed")).text)
}

fn as_dozes(text: Str) -> Text { renamed([("Sleep.md", text)], 0, "Dozes")[0] }

test as_dozes {
  "## Naps"                                 => "## Dozes"
  "\u{feff}#\t Naps  now \r\nNaps"          => "\u{feff}#\t Dozes \r\nNaps"
  "### `C#` | [1]  ## \n[[#C# 1]]"          => "### Dozes  ## \n[[#Dozes|#C# 1]]"
  "[[ sleep # `NAPS` ]]\n# Naps"            => "[[sleep#Dozes|sleep # `NAPS`]]\n# Dozes"
  "# Naps\n[[#Naps\\|a]] [[#Naps|#Dozes]]"  => "# Dozes\n[[#Dozes\\|a]] [[#Dozes]]"
  "# Naps\n| [[#Naps]] | [[#Naps|a]]"       => "# Dozes\n| [[#Dozes\\|#Naps]] | [[#Dozes|a]]"
  "# Naps\n# On [[#Naps]]\n[[#On #Naps]]"   => "# Dozes\n# On [[#Dozes|#Naps]]\n[[#On #Naps]]"
  "# Naps\n`[[#Naps]]` [[Naps]] [[B#Naps]]" => "# Dozes\n`[[#Naps]]` [[Naps]] [[B#Naps]]"
}

test "links reach the first heading of a name, so only that one takes them along" {
  files = [("Lab.md", "## Notes\n## NOTES"), ("Log.md", "[[Lab#NOTES]] [[#Notes]]")]
  expect renamed(files, 0, "Ideas") == ["## Ideas\n## NOTES", "[[Lab#Ideas|Lab#NOTES]] [[#Notes]]"]
  expect renamed(files, 1, "Ideas") == ["## Notes\n## Ideas", files[1].1]
}

test "a page whose title belongs to another takes along only its links within the page" {
  text = "# Naps\n[[Sleep#Naps]] [[#Naps]]"
  expect renamed([("old/Sleep.md", text), ("Sleep.md", text)], 0, "Dozes")
    == ["# Dozes\n[[Sleep#Naps]] [[#Dozes|#Naps]]", text]
}

test "a change of case alone changes no link" {
  expect renamed([("Sleep.md", "# Naps\n[[#Naps]]")], 0, "NAPS") == ["# NAPS\n[[#Naps]]"]
}

fn problem_with(name: Str) -> HeadingProblem? {
  _ = renamed([("Sleep.md", "## Naps\n## Slow waves")], 0, name) catch :bad_heading(problem) {
    return problem
  }

  none
}

test problem_with {
  "#1: C# and/or .NET" => none
  ""                   => :blank
  "Naps"               => :unchanged
  "a[1"                => :reserved
  "a]"                 => :reserved
  "a|b"                => :reserved
  "`a`"                => :reserved
  "a\u{7}"             => :reserved
  "a\\"                => :backslash
  "slow WAVES"         => :taken
  "Subject #"          => :misread
}

test "a name can end in # if the heading has closing marks" {
  expect renamed([("A.md", "# B #\n[[#B|b]]")], 0, "C #") == ["# C # #\n[[#C #|b]]"]
}

test "a heading isn't renamed if it holds a link, or its page is read-only or removed" {
  line = each("# On [[Sleep]]", "# On [it](https://a.example)")
  expect renamed([("Log.md", line)], 0, "On") fails :bad_heading(:holds_link)

  book = Notebook.new([Frozen.of(Page.from_file("Old.txt", concat(["# Naps\n", [0xe9]])))])
  expect plan_heading(book, "Old.txt", 0, "Dozes") fails :bad_heading(:read_only)
  expect plan_heading(book, "Gone.md", 0, "Dozes") fails :bad_heading(:removed)
}

test "a heading isn't renamed if a link is waiting for the name, or can't be repaired" {
  page = ("Sleep.md", "# Naps")
  expect renamed([page, ("Log.md", "[[sleep#dozes]]")], 0, "Dozes") fails :diverted("Log.md")
  expect renamed([page, ("Log.md", "[a](b '[[Sleep#Naps]]')")], 0, "Al's") fails :garbled("Log.md")

  book = Notebook.new([
    Frozen.of(Page.new(page.0, page.1)),
    Frozen.of(Page.from_file("Old.txt", concat(["[[Sleep#Naps]]", [0xe9]]))),
  ])
  expect plan_heading(book, "Sleep.md", 0, "Dozes") fails :read_only("Old.txt")
}

test "each fragment that reaches the heading gets its new anchor" {
  others = "[c](Sleep.md#naps) [d](#naps) [e](../Sleep.md#naps-1) `[f](../Sleep.md#naps)`"
  after = renamed(
    [
      ("Sleep.md", "# Naps\n# Naps\n[a](#naps) [[1]](<Sleep.md>#NAPS?)"),
      ("2021/May.md", "[on [[Sleep#Naps]]](../Sleep.md#%4Eaps 'Why') {others}"),
    ],
    0,
    "Café (N3)",
  )

  expect after == [
    "# Café (N3)\n# Naps\n[a](#café-n3) [[1]](<Sleep.md>#café-n3)",
    "[on [[Sleep#Café (N3)|Sleep#Naps]]](../Sleep.md#café-n3 'Why') {others}",
  ]
}

test "a fragment goes by the anchor, and a link in double brackets by the name" {
  links = "[[#Naps]] [a](#NAPS)"
  expect renamed([("A.md", "# Naps\n{links}")], 0, "Naps?")
    == ["# Naps?\n[[#Naps?|#Naps]] [a](#NAPS)"]
  expect renamed([("A.md", "# Naps!\n# Naps\n{links}")], 1, "B")
    == ["# Naps!\n# B\n[[#B|#Naps]] [a](#NAPS)"]
  expect renamed([("A.md", "# Maß\n[[#Maß]] [a](#maß)")], 0, "MASS")
    == ["# MASS\n[[#Maß]] [a](#mass)"]
}

test "a heading isn't renamed if a fragment would gain, lose or change its heading" {
  (fragment, name) = each(("dozes", "Dozes"), ("naps", "?"), ("naps", "Up?"), ("down", "Down?"))
  page = ("Sleep.md", "# Up\n# Naps\n# Down")
  expect renamed([page, ("Log.md", "[a](Sleep.md#{fragment})")], 1, name) fails :diverted("Log.md")
  expect renamed([page, ("Log.md", "[a](Sleep.md#up) [b](Sleep.md#)")], 1, name)[0]
    == "# Up\n# {name}\n# Down"
}

test "a fragment in another heading is repaired, unless a link would then reach another heading" {
  page = ("Sleep.md", "# Naps")
  log = ("Log.md", "# On [it](Sleep.md#naps)")
  expect renamed([page, log], 0, "Dozes")[1] == "# On [it](Sleep.md#dozes)"

  link = each(
    "[[Log#On it(Sleep.md#naps)]]",
    "[[Log#On it(Sleep.md#dozes)]]",
    "[a](Log.md#on-itsleepmdnaps)",
    "[a](Log.md#on-itsleepmddozes)",
  )
  expect renamed([page, log, ("Walks.md", link)], 0, "Dozes") fails :diverted("Walks.md")
}

fn to_dozes() -> Repair {
  book = notebook_of([("Sleep.md", "# Naps")])
  :heading(heading_repair_for(book, book.pages[0].value, 0, "Dozes"))
}

test "the check rejects a change to anything but those links' heading" {
  before = Page.new("Log.md", "x [[sleep#Naps]] [[B#Naps]]")
  expect to_dozes().is_faithful(before, "x [[sleep#Dozes|sleep#Naps]] [[B#Naps]]")
  wrong = each(
    "x [[sleep#Naps]] [[B#Naps]]",
    "x [[sleep#Dozes]] [[B#Naps]]",
    "x [[Sleep#Dozes|sleep#Naps]] [[B#Naps]]",
    "x [[sleep#Dozes|sleep#Naps]] [[B#Dozes|B#Naps]]",
    "y [[sleep#Dozes|sleep#Naps]] [[B#Naps]]",
  )
  expect not to_dozes().is_faithful(before, wrong)
}

test "the check rejects a change to anything but a Markdown link's fragment" {
  before = Page.new("Log.md", "[a](Sleep.md#naps 'b') [c](D.md#naps)")
  expect to_dozes().is_faithful(before, "[a](Sleep.md#dozes 'b') [c](D.md#naps)")
  wrong = each(
    "[a](Sleep.md#naps 'b') [c](D.md#naps)",
    "[a](Sleep.md#dozes) [c](D.md#naps)",
    "[x](Sleep.md#dozes 'b') [c](D.md#naps)",
    "[a](Rest.md#dozes 'b') [c](D.md#naps)",
    "[a](Sleep.md#dozes 'b') [c](D.md#dozes)",
  )
  expect not to_dozes().is_faithful(before, wrong)
}

test "a heading's rename never adds a column to a row, whatever its links hold" (
  endings: [[Mark; 2]; 3],
) {
  links = endings.map(marks => "[[#Naps{each("", "|", "\\|")}{scribbled(marks)}]]")
  before = "# Naps\n| {links.join(" | ").replace("\n", "")} |"
  expect column_count(as_dozes(before)) <= column_count(before)
}

test "a repair that would turn code into a link is refused" {
  source = Frozen.of(Page.new("Log.md", "[a](Sleep.md#naps`) [[B]] `"))
  expect repaired(source, to_dozes()) is none
}

test "any note can be repaired, however tangled, unless that would take a backtick out of a link" (
  marks: Scribble,
) {
  text = scribbled(marks).replace("[[Old", "[[Sleep#Naps").replace("Old.md", "Sleep.md#naps")
  source = Frozen.of(Page.new("Log.md", text))
  expect if repaired(source, to_dozes()) is some(after) {
    not to_dozes().affects(Page.new("Log.md", after))
  } else {
    with_changes(text, to_dozes().changes_in(source)).count("`") < text.count("`")
  }
}
