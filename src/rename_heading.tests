import ./samples { Mark, Scribble, notebook_of, scribbled }

// Renames a heading in the first file, and returns each file's text afterwards.
fn renamed(files: [(Str, Str)], number: Size, name: Str) -> List<Text> {
  book = notebook_of(files)
  planned = plan_heading(book, files[0].0, number, name)
  files.map(((path, _)) => copy planned.page_after(book.at(path) else panic("it's listed")).text)
}

fn as_dozes(text: Str) -> Text { renamed([("Sleep.md", text)], 0, "Dozes")[0] }

test as_dozes {
  "## Naps"                                 => "## Dozes"
  "\u{feff}#\t Naps  now \r\nNaps"          => "\u{feff}#\t Dozes \r\nNaps"
  "### `C#` | [1]  ## \n[[#C# 1]]"          => "### Dozes  ## \n[[#Dozes|#C# 1]]"
  "[[ sleep # `NAPS` ]]\n# Naps"            => "[[sleep#Dozes|sleep # `NAPS`]]\n# Dozes"
  "# Naps\n[[#Naps\\|a]] [[#Naps|#Dozes]]"  => "# Dozes\n[[#Dozes\\|a]] [[#Dozes]]"
  "# Naps\n| [[#Naps]] | [[#Naps|a]]"       => "# Dozes\n| [[#Dozes\\|#Naps]] | [[#Dozes|a]]"
  "# Naps\n# On [[#Naps]]\n[[#On #Naps]]"   => "# Dozes\n# On [[#Dozes|#Naps]]\n[[#On #Naps]]"
  "# Naps\n`[[#Naps]]` [[Naps]] [[B#Naps]]" => "# Dozes\n`[[#Naps]]` [[Naps]] [[B#Naps]]"
}

test "links reach the first heading of a name, so only that one takes them along" {
  files = [("Lab.md", "## Notes\n## NOTES"), ("Log.md", "[[Lab#NOTES]] [[#Notes]]")]
  expect renamed(files, 0, "Ideas") == ["## Ideas\n## NOTES", "[[Lab#Ideas|Lab#NOTES]] [[#Notes]]"]
  expect renamed(files, 1, "Ideas") == ["## Notes\n## Ideas", files[1].1]
}

test "a page whose title belongs to another takes along only its links within the page" {
  text = "# Naps\n[[Sleep#Naps]] [[#Naps]]"
  expect renamed([("old/Sleep.md", text), ("Sleep.md", text)], 0, "Dozes")
    == ["# Dozes\n[[Sleep#Naps]] [[#Dozes|#Naps]]", text]
}

test "a change of case alone changes no link" {
  expect renamed([("Sleep.md", "# Naps\n[[#Naps]]")], 0, "NAPS") == ["# NAPS\n[[#Naps]]"]
}

fn problem_with(name: Str) -> HeadingProblem? {
  _ = renamed([("Sleep.md", "## Naps\n## Slow waves")], 0, name) catch :bad_heading(problem) {
    return problem
  }

  none
}

test problem_with {
  "#1: C# and/or .NET" => none
  ""                   => :blank
  "Naps"               => :unchanged
  "a[1"                => :reserved
  "a]"                 => :reserved
  "a|b"                => :reserved
  "`a`"                => :reserved
  "a\u{7}"             => :reserved
  "a\\"                => :backslash
  "slow WAVES"         => :taken
  "Subject #"          => :misread
}

test "a name can end in # if the heading has closing marks" {
  expect renamed([("A.md", "# B #\n[[#B|b]]")], 0, "C #") == ["# C # #\n[[#C #|b]]"]
}

test "a heading isn't renamed if it holds a link, or its page is read-only or removed" {
  line = each("# On [[Sleep]]", "# On [it](https://a.example)")
  expect renamed([("Log.md", line)], 0, "On") fails :bad_heading(:holds_link)

  book = Notebook.new([Frozen.of(Page.from_file("Old.txt", concat(["# Naps\n", [0xe9]])))])
  expect plan_heading(book, "Old.txt", 0, "Dozes") fails :bad_heading(:read_only)
  expect plan_heading(book, "Gone.md", 0, "Dozes") fails :bad_heading(:removed)
}

test "a heading isn't renamed if a link is waiting for the name, or can't be repaired" {
  page = ("Sleep.md", "# Naps")
  expect renamed([page, ("Log.md", "[[sleep#dozes]]")], 0, "Dozes") fails :diverted("Log.md")
  expect renamed([page, ("Log.md", "[a](b '[[Sleep#Naps]]')")], 0, "Al's") fails :garbled("Log.md")

  book = Notebook.new([
    Frozen.of(Page.new(page.0, page.1)),
    Frozen.of(Page.from_file("Old.txt", concat(["[[Sleep#Naps]]", [0xe9]]))),
  ])
  expect plan_heading(book, "Sleep.md", 0, "Dozes") fails :read_only("Old.txt")
}

fn to_dozes() -> Repair {
  book = notebook_of([("Sleep.md", "# Naps")])
  heading_repair_for(book, book.pages[0].value, 0, "Dozes")
}

test "the check rejects a change to anything but those links' heading" {
  before = Page.new("Log.md", "x [[sleep#Naps]] [[B#Naps]]")
  expect is_faithful(before, "x [[sleep#Dozes|sleep#Naps]] [[B#Naps]]", to_dozes())
  wrong = each(
    "x [[sleep#Naps]] [[B#Naps]]",
    "x [[sleep#Dozes]] [[B#Naps]]",
    "x [[Sleep#Dozes|sleep#Naps]] [[B#Naps]]",
    "x [[sleep#Dozes|sleep#Naps]] [[B#Dozes|B#Naps]]",
    "y [[sleep#Dozes|sleep#Naps]] [[B#Naps]]",
  )
  expect not is_faithful(before, wrong, to_dozes())
}

test "a heading's rename never adds a column to a row, whatever its links hold" (
  endings: [[Mark; 2]; 3],
) {
  links = endings.map(marks => "[[#Naps{each("", "|", "\\|")}{scribbled(marks)}]]")
  before = "# Naps\n| {links.join(" | ").replace("\n", "")} |"
  after = as_dozes(before)
  expect after.count("|") - after.count("\\|") <= before.count("|") - before.count("\\|")
}

test "links to a heading can be repaired in any note, however tangled it is" (marks: Scribble) {
  text = scribbled(marks).replace("[[Old", "[[Sleep#Naps")
  after = try repaired(Frozen.of(Page.new("Log.md", text)), to_dozes())
  expect not to_dozes().affects(Page.new("Log.md", after))
}
