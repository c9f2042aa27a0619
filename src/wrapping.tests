// Which of a sentence and inline code can run over the first line break in a text.
type Runs = both | neither | sentence | code

fn what_runs_on(text: Str) -> Runs {
  line_feed = line_end(text, 0)
  match (continues_after(text, line_feed), blocks.split(text, 0)[0].span.end > line_feed) {
    (true, true) => :both
    (true, false) => :sentence
    (false, true) => :code
    (false, false) => :neither
  }
}

test what_runs_on {
  "a\r\n  b"     => :both
  "- a\nb"       => :both
  "a\n-b"        => :both
  "a\n\nb"       => :neither
  "# a\nb"       => :neither
  "a\n> ```"     => :neither
  "a\n- b"       => :neither
  "a\n12) b"     => :neither
  "a\n> b"       => :neither
  "a\n| b"       => :neither
  "a\n>b"        => :sentence
  "a\n|b"        => :sentence
  "a\n-\tb"      => :sentence
  "a\n---"       => :sentence
  "| a\nb"       => :sentence
  "a | b\n--|--" => :sentence
  "> # a\nb"     => :sentence
  "> a\n> b"     => :code
  "a\n. b"       => :code
  "a\n) b"       => :code
}
