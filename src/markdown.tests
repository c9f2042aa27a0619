import ./outline { Outline }
import ./samples { Steps, path_through }

// Returns the files that the links in 2021/May.md name.
fn files(text: Str) -> Text {
  Outline.of(text).markdown_links.filter_map(link => link.file(text, "2021/May.md")).join(", ")
}

test files {
  "[a](B.md) ![a](./c/../B.md) [](../B.md)"       => "2021/B.md, 2021/B.md, B.md"
  "[a](%2e%2E%2FCaf%C3%a9%20+.md)"                => "Café +.md"
  "[a](../100%.md) [a](../5%%2041.md)"            => "100%.md, 5% 41.md"
  "[a](../C%23.md#a#b) [a](../%ff.md)"            => "C#.md"
  "[a](<../B (.md#c d> 'e') [a](<../C.md>#d)"     => "B (.md, C.md"
  "[a]( ../B (1) 'c' d.md \"e \\\" )\" )"         => "B (1) 'c' d.md"
  "[a](/B.md) [a](//c/../../B.md) [a](%2FB.md)"   => ""
  "[a](https://c/../../B.md) [a](../../B.md)"     => ""
  "[a [b] `]` \\]](../B.md) [[1]](../C.md)"       => "B.md, C.md"
  "[![a](../B.png)](../C.md) [on [[D]]](../D.md)" => "B.png, C.md, D.md"
  "f[1](see [a](../B.md)) \\\\[a](../C.md)"       => "B.md, C.md"
  "[a](../B.md \"[b](../C.md)\")"                 => "B.md"
  "a](B.md) \\[a](B.md) [a] (B.md) [1]: B.md"     => ""
  "[a\nb](B.md) [a](B.md\n) [a](<B.md) [a](B.md"  => ""
  "`[a](B.md)` `[`a](B.md)\n```\n[a](B.md)\n```"  => ""
  "[a]([[B|/../B.md)]]"                           => ""
}

test "a link's name is what follows its folders" {
  text = "[a]({each("", "./", "<../b/", "b%2f")}C%2Emd#d/e>)"
  name = Outline.of(text).markdown_links[0].name(text)
  expect text[name.start..name.end] == "C%2Emd"
}

test anchor {
  "Deep sleep (N3)"   => "deep-sleep-n3"
  "a_b-c  #1: 100%\t" => "a_b-c--1-100"
  "CAFÉ — 東京"       => "café-—-東京"
  "?!"                => ""
}

// Returns where the fragments in 2021/May.md lead.
fn targets(text: Str) -> Text {
  found = Outline.of(text).markdown_links.filter_map(link => link.target(text, "2021/May.md"))
  found.map(target => "{target.file}#{target.anchor}").join(", ")
}

test targets {
  "[a](../B.md#c \"Why\") [a](#d)"         => "B.md#c, 2021/May.md#d"
  "[a](B.md#Slow%20WAVES? ) [a](<#C%>)"    => "2021/B.md#slow-waves, 2021/May.md#c"
  "[a](<B.md#c d> 'e') [a](<C.md>#d)"      => "2021/B.md#c-d, 2021/C.md#d"
  "[a](C%23.md#a#b) [a](<C.md#a>#b)"       => "2021/C#.md#ab, 2021/C.md#a"
  "[a](B.md) [a](B.md#) [a](#?) [a](#%ff)" => ""
  "[a](/B.md#c) [a](https://b/B.md#c)"     => ""
}

test "a fragment that's a text's anchor reads back as that anchor" (drawn: Text) {
  named = anchor("a{drawn}")
  (opening, closing) = each(("", ""), ("<", ">"), ("", " 'b'"))
  expect targets("[a]({opening}#{named}{closing})") == "2021/May.md#{named}"
}

test written_name {
  "a b/Rest (2019).md" => "Rest%20%282019%29.md"
  "Café_1-2~100%.txt"  => "Café_1-2~100%25.txt"
}

test "a link to any name reads back as that name" (drawn: Text) {
  path = "2021/{drawn.replace("/", "")}.md"
  (opening, closing) = each(("", ""), ("<", ">"), ("", "#a 'b'"))
  expect files("[a]({opening}{written_name(path)}{closing})") == path
}

test path_from {
  "Log.md", "Archive/2021/Rest.md" => "Archive/2021/Rest.md"
  "2021/May.md", "Rest.md"         => "../Rest.md"
  "a/b/May.md", "a/b/Rest.md"      => "Rest.md"
  "a/b/c/May.md", "a/B/c/Rest.md"  => "../../B/c/Rest.md"
  "Log.md", "C# (é)|x:/a b.md"     => "C%23%20%28é%29%7Cx%3A/a%20b.md"
}

test "a path from one note to any other reads back as that note's" (drawn: [Text; 3]) {
  names = drawn.map(name => "a{name.replace("/", "")}")
  path = "{each("", "2021/")}{names.join("/")}.md"
  expect files("[a]({path_from("2021/May.md", path)})") == path
}

test rebased {
  "Diet.md", "A.md", "b/c/A.md"           => "../../Diet.md"
  "./my\\_pics/%ff.png", "A.md", "b/A.md" => "../my\\_pics/%ff.png"
  "../out.pdf", "A.md", "b/A.md"          => "../../out.pdf"
  "../../out.pdf", "b/A.md", "A.md"       => "../out.pdf"
  "%62/c/Diet.md", "A.md", "b/d/A.md"     => "../c/Diet.md"
  "b/../Diet.md", "A.md", "b/A.md"        => "../Diet.md"
  "Diet.md", "my old/A.md", "b/A.md"      => "../my%20old/Diet.md"
  "b/", "A.md", "b/A.md"                  => "./"
  "b/re:sleep.md", "A.md", "b/A.md"       => "./re:sleep.md"
  "b/ c.md", "A.md", "b/A.md"             => "./ c.md"
  "b/<c.md", "A.md", "b/A.md"             => "./<c.md"
  "b//c.md", "A.md", "b/A.md"             => ".//c.md"
}

test "a rebased path names the same file, inside the notebook or above it" (steps: Steps) {
  (from, to) = (each("", "a/", "a/b c/", "b c/"), each("", "a/", "a/a/", "b c/a/"))
  written = path_through(steps, "D.md")
  top = each("", "far/enough/down/for/any/path/")
  named = [(written, from), (rebased(written, "{from}A.md", "{to}A.md"), to)].map(
    ((path, folder)) => {
      text = "[a]({path})"
      Outline.of(text).markdown_links[0].file(text, "{top}{folder}A.md")
    }
  )

  expect named[0] == named[1]
}

test is_absolute {
  "https://a.example/b" => true
  "mailto:a@b.example"  => true
  "doi:10.1000/1"       => true
  "WWW.a.example"       => true
  "/a.png"              => true
  "a@2x.png"            => false
  "a/b:c.md"            => false
  "10:30.md"            => false
  "Part one: why.md"    => false
}
