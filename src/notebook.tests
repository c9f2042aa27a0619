import ./samples { notebook_of }

test "a page is found by its title or its path" {
  book = notebook_of([("b/Sleep.md", "later"), ("a/sleep.txt", "first"), ("Diet.md", "")])
  expect book.titled(" SLEEP")?.text == "first"
  expect book.at("b/Sleep.md")?.text == "later"
  expect book.titled("Dreams") is none and book.at("Sleep.md") is none
}

test "a file in an older encoding can be read but not changed" {
  contents: List<u8> =
    each(['C', 0xe9], [0xff, 0xfe, 'C', 0, 0xe9, 0], [0xfe, 0xff, 0, 'C', 0, 0xe9])
  page = Page.from_file("Old.txt", contents)
  expect page.text == "Cé" and page.is_read_only
}

fn destination(inside: Str) -> Destination? {
  book = notebook_of([("Sleep.md", "Rest.\n# Naps"), ("Diet.md", "")])
  book.reach(Page.new("Diet.md", "\n# Unsaved"), try Link.read(inside))
}

test destination {
  "sleep"        => :place("Sleep.md", 0)
  "Sleep#naps"   => :place("Sleep.md", 6)
  "#Unsaved"     => :place("Diet.md", 1)
  "Diet#Unsaved" => :place("Diet.md", 1)
  "Sleep#Dreams" => :missing_heading("Sleep.md")
  "Dreams#Naps"  => :missing_page
}
