fn found_in(text: Str) -> Text {
  find(text).map(span => text[span.start..span.end]).join(" + ")
}

test found_in {
  "See WWW.a.org or me@a.org now"            => "WWW.a.org + me@a.org"
  "Sleep/wake, e.g. naps: 1.5/day [1] @home" => ""
  "rest[1](a_(b)), [c](d\nnext"              => "[1](a_(b)) + [c](d"
}

test "addresses are whole characters, in order and apart" (pieces: [(Text, u8); 6]) {
  joints = ["](", "://", "www.", "a@b", ")", "[", "\n"]
  text = pieces.map(((piece, joint)) => "{piece}{joints[joint % joints.size]}").join("")
  var at = 0
  for span in find(text) {
    expect at <= span.start < span.end
      and text.is_boundary(span.start)
      and text.is_boundary(span.end)
    at = span.end
  }
}
