import ./samples { Scribble, scribbled }

// Quotes the sentence around the first link to X.
fn quoted(text: Str) -> Text? {
  page = Page.new("A.md", text)
  found = quote(page, (try page.outline.links.first_where(placed => placed.link.page == "X")).span)
  "{found.before}<{found.focus}>{found.after}"
}

test quoted {
  "[[X]]"                                        => "<X>"
  "One. Two [[X|it]] and [[Y|why]]! Three."      => "Two <it> and why!"
  "One. It wraps\r\n  over [[X]]\r\nlines. Two." => "It wraps over <X> lines."
  "# Title\nSee [[X]]\n\nNext"                   => "See <X>"
  "\u{feff}# Title\nSee [[X]]"                   => "See <X>"
  "~~~\nls\n~~~\nSee [[X]]\n>```\n>ls\n>```"     => "See <X>"
  "- one\n- two [[X]]\n3. three"                 => "- two <X>"
  "no. J. Lee et al. (p. 3.5) saw [[X]]. ok"     => "J. Lee et al. (p. 3.5) saw <X>."
  "“Stop.” (See [[X]].) Go."                     => "(See <X>.)"
  "12. Read [[X]]. Go."                          => "12. Read <X>."
  "一。二[[X]]三。四。"                          => "二<X>三。"
  "Ask [[X|Dr. Who]] today. Then go."            => "Ask <Dr. Who> today."
}

test "a very long sentence is cut between characters and links" {
  filler = each("é", "語", "[[Y|a b]] ").repeat(500)
  text = try quoted("{filler} [[X]] {filler}")
  expect text.starts_with("…") and text.ends_with("…") and text.contains("<X>")
  expect text.size < 3 * max_context and not text.contains("[") and not text.contains("]")
}

test "a byte-order mark doesn't change what's quoted" (marks: Scribble) {
  text = "{scribbled(marks).trim_start()}".replace("Old", "X")
  expect quoted("\u{feff}{text}") == quoted(text)
}
