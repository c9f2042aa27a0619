import ./samples { Steps, notebook_of, path_through }

// Plans to give the first of these notes this folder and title.
fn filing(files: [(Str, Str)], folder: Str, title: Str) -> PagePlan {
  book = notebook_of(files)
  plan(book, (book.at(files[0].0) else panic("it's in the list")).value, folder, title)
}

// Returns the text that 2021/Sleep.md is left with in old/2021/.
fn once_filed(text: Str) -> Text? {
  others = [("2021/re:diet.md", ""), ("old/2021/re:walks.md", "")]
  repair = filing([("2021/Sleep.md", text)] + others, "old/2021/", "Sleep").repair
  repaired(Frozen.of(Page.new("2021/Sleep.md", text)), :page(repair))
}

test once_filed {
  "[a](Diet.md#b 'c') ![](<pics/a b.png>)"            => "[a](../../2021/Diet.md#b 'c') ![](<../../2021/pics/a b.png>)"
  "[a](../old/2021/Diet.md) [a](../../Out.md)"        => "[a](Diet.md) [a](../../../Out.md)"
  "[a](Sleep.md) [a](../2021/Sleep.md#b) [a](#b)"     => "[a](Sleep.md) [a](../2021/Sleep.md#b) [a](#b)"
  "[a](https://b/c) [a](mailto:b@c) [a](/b) `[a](b)`" => "[a](https://b/c) [a](mailto:b@c) [a](/b) `[a](b)`"
  "[a](re:diet.md) [a](re:walks.md)"                  => "[a](../../2021/re:diet.md) [a](../../2021/re:walks.md)"
  "[a](../Diet.md) [a](../../Diet.md)"                => "[a](./../../Diet.md) [a](../../../Diet.md)"
}

test "filing a page repairs the Markdown links to it, and leaves those that still reach it" {
  found = filing(
    [
      ("2021/Sleep.md", "[a](../Log.md) [a](./../Log.md) [a](../../Out.md)"),
      ("2021/May.md", "[a](./Sleep.md#b) [[Sleep]]"),
      ("Log.md", "[a](<2021/Sleep.md> 'b')"),
      ("My old/Diet.md", "[a](../2021/Sleep.md)"),
    ],
    "My old/",
    "Sleep",
  )

  expect found.repair.to == "My old/Sleep.md"
  expect found.changes.map(change => change.before_and_after().1)
    == ["[a](../My%20old/Sleep.md#b)", "[a](<My%20old/Sleep.md> 'b')", "[a](Sleep.md)"]
}

test "only a folder or a title that's new has to be fit" {
  expect filing([("C# notes.txt", "")], "a/", "C# notes").repair.to == "a/C# notes.txt"
  expect filing([("a\tb/Sleep.md", "")], "a\tb/", "Rest").repair.to == "a\tb/Rest.md"
  expect filing([("Sleep.md", "")], "../", each("Sleep", "Rest")) fails :bad_folder(:hidden)
  expect filing([("Sleep.md", "")], "a/", "a#b") fails :bad_title(:reserved)
  expect filing([("a/Sleep.md", "")], "a/", "Sleep") fails :unchanged
}

test "a page whose title is shared is filed, unless links would then reach the wrong one" {
  (from, folder, passes_namesake) =
    each(("a/", "b/", false), ("a/", "z/", true), ("z/", "y/", false), ("z/", "a/", true))
  link = each("", "[[sleep]]")
  path = "{from}Sleep.md"
  files = [(path[..], ""), ("m/SLEEP.txt", ""), ("Log.md", link)]
  if passes_namesake and not link.is_empty() {
    expect filing(files, folder, "Sleep") fails :displaced("m/SLEEP.txt")
  } else {
    expect filing(files, folder, "Sleep").changes.is_empty()
  }
}

test "a page isn't filed onto another, or where a Markdown link is waiting" {
  expect filing([("Sleep.md", ""), ("a/Sleep.md", "")], "a/", "Sleep") fails :taken("a/Sleep.md")
  expect filing([("Sleep.md", "[b](a/Sleep.md)")], "a/", "Sleep") fails :awaited("Sleep.md")
}

test "a page isn't filed if a link names one of its headings by a path that would change" {
  files = [("Sleep.md", "# On [it](Diet.md)"), ("Log.md", "[[Sleep#On it(Diet.md)]]")]
  expect filing(files, "a/", "Sleep") fails :diverted("Log.md")
}

test "a page that isn't UTF-8 is filed only if its own links needn't change" {
  target = each("Diet.md", "https://a.example")
  page = Page.from_file("Sleep.md", concat(["[a]({target})", [0xe9]]))
  book = Notebook.new([Frozen.of(page)])
  if target == "Diet.md" {
    expect plan(book, page, "a/", "Sleep") fails :own_links_read_only
  } else {
    expect plan(book, page, "a/", "Sleep").changes.is_empty()
  }
}

test "a filed page's links name the files that they did, however often it's repaired" (
  links: [(Steps, Bool); 6],
) {
  paths =
    links.map(((steps, is_own)) => path_through(steps, if is_own { "Sleep.md" } else { "Diet.md" }))
  (from, folder) = each(("", "a/"), ("a/", ""), ("a/", "a/a/"), ("a/b c/", "b c/a/"))
  page = Page.new("{from}Sleep.md", paths.map(path => "[a]({path})").join(" "))
  repair = filing([(page.path[..], page.text[..])], folder, "Rest").repair

  moved = try repaired(Frozen.of(Page.new(repair.to, page.text)), :page(repair))
  expect moved == repaired(Frozen.of(page), :page(repair))
  after = Page.new(repair.to, moved)
  expect after.named_files() == page.named_files()
    .map(file => if file == page.path { some(copy after.path) } else { copy file })
  expect not repair.affects(after)
}
