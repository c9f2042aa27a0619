import ./samples { Mark, Scribble, column_count, notebook_of, scribbled }

fn note(text: Str) -> Frozen<Page> { Frozen.of(Page.new("Note.md", text)) }

fn renaming(from: Str, to: Str) -> Repair {
  :page(PageRepair { from: "{from}.md", to: "{to}.md", repoints: true })
}

fn with_new_title(text: Str) -> Text? { repaired(note(text), renaming("Old", "New")) }

test with_new_title {
  "a [[Old]], [[ old ]]\r\n"                   => "a [[New|Old]], [[New|old]]\r\n"
  "[[Old#Part]] [[Old#Part|it]]"               => "[[New#Part|Old#Part]] [[New#Part|it]]"
  "[[Old|New]] [[Old#A|New#A]]"                => "[[New]] [[New#A]]"
  "# Old\n## On [[Old]]"                       => "# Old\n## On [[New|Old]]"
  "Old [[Older]] [[B|Old]] [[#Old]] `[[Old]]`" => "Old [[Older]] [[B|Old]] [[#Old]] `[[Old]]`"
  "[[Old\\|a|b\\|c]] [[Old\\|New]]"            => "[[New\\|a|b\\|c]] [[New]]"
  "| [[Old|a]] [[Old|]]\na | [[Old]]"          => "| [[New|a]] [[New|Old]]\na | [[New|Old]]"
  "[[Old#C:\\]] [[Old#C:\\\\|a]]"              => "[[New#C:\\ |Old#C:\\]] [[New#C:\\\\|a]]"
  "[[Old]] [a](Old.md) [[Old]]"                => "[[New|Old]] [a](New.md) [[New|Old]]"
  "[on [[Old]]](Old.md '[[Old]]')"             => "[on [[New|Old]]](New.md '[[New|Old]]')"
  "[Old.md](Old.md/../Old.md#Old.md)"          => "[Old.md](Old.md/../New.md#Old.md)"
  "[a](old.md) [a](Old) [a](Old.md/.)"         => "[a](old.md) [a](Old) [a](Old.md/.)"
}

test "a repair that would turn text into code is refused" {
  expect repaired(note("``` [[a`|b]]\n[[C]]\n```"), renaming("a`", "New")) is none
}

test "the check rejects a change to anything but those links' page" {
  before = Page.new("Note.md", "x [[Old#A]] [[B]]")
  expect renaming("Old", "New").is_faithful(before, "x [[New#A|Old#A]] [[B]]")
  wrong = each(
    "x [[Old#A]] [[B]]",
    "x [[New#A]] [[B]]",
    "x [[New|Old#A]] [[B]]",
    "x [[New#A|Old#A]] [[New|B]]",
    "x [[New#A|Old#A]] B",
    "y [[New#A|Old#A]] [[B]]",
  )
  expect not renaming("Old", "New").is_faithful(before, wrong)
}

test "the check rejects a change to anything but a Markdown link's name for the file" {
  before = Page.new("Note.md", "[a](Old.md#b) [c](D.md)")
  expect renaming("Old", "New").is_faithful(before, "[a](New.md#b) [c](D.md)")
  wrong = each(
    "[a](Old.md#b) [c](D.md)",
    "[a](New.md) [c](D.md)",
    "[x](New.md#b) [c](D.md)",
    "[a](./New.md#b) [c](D.md)",
    "[a](New.md#b) [c](New.md)",
  )
  expect not renaming("Old", "New").is_faithful(before, wrong)
}

fn planned(path: Str, title: Str) -> PagePlan {
  book = notebook_of([
    ("Café.md", "[[Sleep]] [[Fasting]]"),
    ("Sleep.md", "[[sleep#Naps]] [[#Naps]]"),
    ("old/Sleep.txt", ""),
  ])

  plan(book, (book.at(path) else panic("it's in the list")).value, FileName.of(path).folder, title)
}

test "a plan has every link to the page, including its own" {
  found = planned("Sleep.md", "Rest")
  expect found.repair.to == "Rest.md"
  expect found.changes.map(change => "{change.source.title}: {change.replacement}")
    == ["Café: [[Rest|Sleep]]", "Sleep: [[Rest#Naps|sleep#Naps]]"]
}

test "no link changes if only the case does, or if the links reach another page of that title" {
  expect planned("Café.md", "CAFÉ") == PagePlan {
    repair: PageRepair { from: "Café.md", to: "CAFÉ.md", repoints: false },
    changes: [],
  }

  expect planned("old/Sleep.txt", "Rest") == PagePlan {
    repair: PageRepair { from: "old/Sleep.txt", to: "old/Rest.txt", repoints: false },
    changes: [],
  }
}

test "a rename is refused if the title is taken, awaited or unfit" {
  expect planned("Sleep.md", each("Café", "CAFÉ", "cafe\u{301}")) fails :taken("Café.md")
  expect planned("Sleep.md", "SLEEP") fails :taken("old/Sleep.txt")
  expect planned("Sleep.md", "fasting") fails :awaited("Café.md")
  expect planned("Sleep.md", "Sleep") fails :unchanged
  expect planned("Sleep.md", "a|b") fails :bad_title(:reserved)
}

test "a Markdown link in a heading is repaired, unless a link would then reach another heading" {
  (link, is_refused) = each(
    ("[[Log#Naps]] [[Sleep#On it(Sleep.md)]]", false),
    ("[[Log#On it(Sleep.md)]]", true),
    ("[[Log#On it(Rest.md)]]", true),
  )

  book =
    notebook_of([("Log.md", "# On [it](Sleep.md)\n# Naps"), ("Sleep.md", ""), ("Walks.md", link)])
  page = (try book.at("Sleep.md")).value
  if is_refused {
    expect plan(book, page, "", "Rest") fails :misled("Walks.md")
  } else {
    expect plan(book, page, "", "Rest").changes[0].before_and_after().1 == "[it](Rest.md)"
  }
}

test "a rename is refused if it would have to change a file that isn't UTF-8" {
  page = Page.new("Sleep.md", "")
  book = Notebook.new([
    Frozen.of(page),
    Frozen.of(Page.from_file("Old.txt", concat([each("[[Sleep]]", "[a](Sleep.md)"), [0xe9]]))),
  ])
  expect plan(book, page, "", "Rest") fails :read_only("Old.txt")
}

// Plans to rename a page, in a notebook whose other note is a file with these bytes.
fn planned_beside(title: Str, contents: [u8]) -> PagePlan {
  page = Page.new("{title}.md", "")
  book = Notebook.new([Frozen.of(page), Frozen.of(Page.from_file("Old.txt", contents))])

  // No link there may be waiting for the new title.
  var number = 0
  while book.pages.any(other => other.links_to(titles.key("Rest {number}"))) { number += 1 }
  plan(book, page, "", "Rest {number}")
}

test "a link isn't overlooked in a note from Windows, or in one that has a stray byte" {
  expect planned_beside("Ohm’s law", concat(["[[Ohm", [0x92], "s law]]"])) fails :read_only(_)
  expect planned_beside("Café", concat(["[[Café]] ", [0x92]])) fails :read_only(_)
}

table Letter | char: Char | windows_byte: u8 {
  plain      | 'a'        | 0x61
  accented   | 'é'        | 0xe9
  euro       | '€'        | 0x80
  apostrophe | '’'        | 0x92
  dash       | '–'        | 0x96
  ligature   | 'œ'        | 0x9c
  last       | 'Ÿ'        | 0x9f
}

type Encoding = utf8 | windows | utf16_little | utf16_big

test "in any encoding, a link that can't be repaired stops the rename" (
  letters: [Letter; 3],
  encoding: Encoding,
  damage: List<u8>,
) {
  title = letters.map(letter => "x{letter.char}").join("")
  units = "\u{feff}[[{title}]]".char_list().map(char => u16(Int(char)))
  contents = match encoding {
    :utf8 => concat(["[[{title}]]", [0xff]])
    :windows =>
      concat(["[[", letters.flat_map(letter => concat(["x", [letter.windows_byte]])), "]]", [0xff]])
    :utf16_little => units.flat_map(unit => concat([unit.le_bytes()]))
    :utf16_big => units.flat_map(unit => concat([unit.be_bytes()]))
  }

  expect planned_beside(title, contents + damage) fails :read_only("Old.txt")
}

// `plan` refuses a rename if a repair fails its check, so that has to be rare.
test "any note can be repaired, however tangled its brackets and backticks are" (marks: Scribble) {
  title = each("New", "Smith et al. (2019): why?")
  expect repaired(note(scribbled(marks)), renaming("Old", title)) is not none
}

test "a repair never adds a column to a row, whatever its links hold" (insides: [[Mark; 3]; 3]) {
  links = insides.map(marks => "[[Old{each("", "#")}{scribbled(marks)}]]")
  opening = each("|", "\u{feff}|", "text\r\n \t|")
  before = "{opening} {links.join(" | ").replace("\n", "")} |"
  after = try repaired(note(before), renaming("Old", "New"))
  expect column_count(after) <= column_count(before)
}

// Bits of text that matter to the reader of Markdown links.
table Shred   | text: Str {
  opening     | "[a]("
  path        | "Old.md"
  closing     | ")"
  link        | "[[Old]]"
  left        | "["
  right       | "]"
  parenthesis | "("
  less        | "<"
  greater     | ">"
  title       | " '"
  quote       | "'"
  hash        | "#"
  up          | "/../"
  percent     | "%"
  backslash   | "\\"
  backtick    | "`"
  heading     | "\n# é"
}

test "however tangled its Markdown is, a note can be repaired, and renaming back restores it" (
  shreds: [Shred; 12],
) {
  text = shreds.map(shred => shred.text).join("")
  after = note(try repaired(note(text), renaming("Old", "New (é) 100%")))
  expect not after.names_file("Old.md")
  expect repaired(after, renaming("New (é) 100%", "Old")) == text
}
