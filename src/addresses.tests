import ./outline { Outline }

fn found_in(text: Str) -> Text {
  find(text).map(span => text[span.start..span.end]).join(" + ")
}

test found_in {
  "See WWW.a.org or me@a.org now"            => "WWW.a.org + me@a.org"
  "Sleep/wake, e.g. naps: 1.5/day [1] @home" => ""
  "rest[1](a_(b)), [c](d\nnext"              => "[1](a_(b)) + [c](d"
}

// Returns what's kept from mentions, and the Markdown links that a rename would repair.
fn guessed_and_read(text: Str) -> (Text, Text) {
  links = Outline.of(text).markdown_links.map(link => text[link.span.start..link.span.end])
  (found_in(text), links.join(" + "))
}

test guessed_and_read {
  "See [a](b (c).md) now" => ("[a](b (c).md)", "[a](b (c).md)")
  "[a\nb](c.md)"          => ("\nb](c.md)", "")
  "[a](b.md and so on"    => ("[a](b.md and so on", "")
  "\\[a](b.md)"           => ("[a](b.md)", "")
  "[a [b]](c.md)"         => ("[b]](c.md)", "[a [b]](c.md)")
  "[a](<b).md>)"          => ("[a](<b)", "[a](<b).md>)")
  "[a b@c](d e.md)"       => ("b@c](d", "[a b@c](d e.md)")
}

test "addresses are whole characters, in order and apart" (pieces: [(Text, u8); 6]) {
  joints = ["](", "://", "www.", "a@b", ")", "[", "\n"]
  text = pieces.map(((piece, joint)) => "{piece}{joints[joint % joints.size]}").join("")
  var at = 0
  for span in find(text) {
    expect at <= span.start < span.end
      and text.is_boundary(span.start)
      and text.is_boundary(span.end)
    at = span.end
  }
}
