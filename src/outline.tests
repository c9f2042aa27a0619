fn linked_pages(text: Str) -> Text {
  Outline.of(text).links.map(placed => placed.link.page).join(",")
}

fn heading_names(text: Str) -> Text {
  Outline.of(text).headings.map(heading => heading.name).join(",")
}

test linked_pages {
  "[[A]] and [[B#c|d]].\r\n[[Café]]" => "A,B,Café"
  "[[[A]]] [[B [[C]]"                => "A,C"
  "[[A] [B]] [[]] [[C\nD]] [[E"      => ""
  "`x[[1]]` [[A]] `` ` [[2]] ``"     => "A"
  "it`s [[A]]\nand it`s [[B]]"       => "A,B"
  "```r\nx[[1]]\n```\n[[A]]"         => "A"
  "```\n[[A]]"                       => "A"
  "```x``` [[A]]\n```y``` [[B]]"     => "A,B"
}

test heading_names {
  "# One\r\ntext\n### Two ###\n## C#" => "One,Two,C#"
  "\u{feff}# First"                   => "First"
  "#tag\n####### seven\n# \n#"        => ""
  "```\n# a comment\n```"             => ""
  "# On [[Sleep|rest]] [1] a|`b`"     => "On rest 1 a b"
}

test "a link finds the first heading of that name, whatever its case" {
  outline = Outline.of("text\n# Naps\n# naps\n")
  expect outline.heading_named("NAPS")?.span == Span { start: 5, end: 11 }
  expect outline.heading_named("Nap") is none
}

test "a link reads as its wording" {
  text = "See [[Sleep|rest]], [[Diet#Salt]] and `[[1]]`."
  displayed = Outline.of(text).displayed(text, Span { start: 0, end: text.size })
  expect displayed == "See rest, Diet#Salt and `[[1]]`."
}
