import ./samples { notebook_of }

fn listed(path: Str) -> Text? {
  book = notebook_of([
    ("Diet.md", "Memory needs food. So does WORKING\nmemory."),
    ("Memory.md", "Memory links to [[Memory]]."),
    ("Working memory.md", "Working memory is a kind of [[memory#Kinds]]."),
    ("old/Memory.md", ""),
  ])

  to_page(book, (try book.at(path)).value)
    .map(found => "{found.kind} in {found.source.title}")
    .join(", ")
}

test listed {
  "Memory.md"         => "link in Working memory, mention in Diet"
  "Working memory.md" => "mention in Diet"
  "old/Memory.md"     => ""
}
