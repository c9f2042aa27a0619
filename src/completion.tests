import ./samples { notebook_of }

// The cursor is at the ^.
fn completion_of(marked: Str) -> Completion? {
  book = notebook_of([
    ("C# notes.md", "# Records"),
    ("Diet.md", ""),
    ("Sleep.md", "# Sleep\n## Naps\n## Dreams\n## naps"),
    ("old/Sleep.md", "# Hidden"),
  ])

  (before, after) = marked.cut('^')
  Completion.at(
    book,
    Page.new("Diet.md", "# Salt\n{before}{after else ""}"),
    "# Salt\n{before}".size,
  )
}

fn offered(marked: Str) -> Text? {
  offers = (try completion_of(marked)).offers.value
  offers
    .map(offer => if offer.is_new { "new {offer.target}" } else { copy offer.target })
    .join(", ")
}

test offered {
  "[[^"             => "Diet, Sleep"
  "a [[sleep^ b"    => "Sleep, Sleep#Naps, Sleep#Dreams"
  "[[nap^"          => "Sleep#Naps, new nap"
  "[[sleep#^"       => "Sleep#Sleep, Sleep#Naps, Sleep#Dreams"
  "[[sl#dr^"        => "Sleep#Dreams, new sl#dr"
  "[[Sleep # Naps^" => "Sleep#Naps"
  "[[#^"            => "#Salt"
  "[[Diet#^"        => "Diet#Salt"
  "[[Fasting^"      => "new Fasting"
  "[^"              => none
  "[[Sleep]]^"      => none
  "[[Sleep|^"       => none
  "[[\n^"           => none
  "`x[[^`"          => none
}

test "an offer closes the link only if it's open" {
  expect completion_of("[[Di^")?.choice() == "Diet]]"
  closed = try completion_of("[[Di^nner|food]]")
  expect closed.choice() == "Diet" and closed.replaced == Span { start: 9, end: 15 }
}
