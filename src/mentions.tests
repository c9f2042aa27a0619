import ./samples { notebook_of }

// Returns the text with every suggestion taken. `names` has a comma between titles.
fn all_linked(names: Str, text: Str) -> Text {
  paths = names.split(',').map(title => "{title}.md")
  lexicon = Lexicon.of(notebook_of(paths.map(path => (path[..], ""))))
  var changed = copy text
  for _, mention in reverse lexicon.mentions_in(Page.new("A.md", text)) {
    changed = linked(changed, mention.span)
  }

  changed
}

test all_linked {
  "Art", "art, Art's party, _ART_"                            => "[[art]], [[Art]]'s party, _[[ART]]_"
  "Memory,Working memory", "working memory, memory"           => "[[working memory]], [[memory]]"
  "New York,York Minster", "New York Minster"                 => "New [[York Minster]]"
  "Red fox,Fox den", "red fox den"                            => "[[red fox]] den"
  "Ab cd,Cd éé", "ab cd éé"                                   => "[[ab cd]] éé"
  "Memory,Working memory", "working\r\n  memory"              => "[[working memory]]"
  "Memory,Working memory", "working\n\nmemory"                => "working\n\n[[memory]]"
  "Memory,Working memory", "# Working\nmemory"                => "# Working\n[[memory]]"
  "Art", "[[Art]] [[B|art]] `art` [art](b) https://b.org/art" => "[[Art]] [[B|art]] `art` [art](b) https://b.org/art"
  "Caf\u{e9},Cafe", "cafe\u{301} caf\u{e9}s"                  => "[[cafe\u{301}]] caf\u{e9}s"
  "Art", "www.art.org [on art now](b) [a](<my art.md>)"       => "www.art.org [on art now](b) [a](<my art.md>)"
  "Art", "doi.org/10.1/art/2 art@b.org"                       => "doi.org/10.1/art/2 art@b.org"
  "東京", "東京は[地図](b)とhttps://b.jp、東京に"             => "[[東京]]は[地図](b)とhttps://b.jp、[[東京]]に"
  "C++,C#", "c++ and C#"                                      => "[[c++]] and C#"
  "東京,東京大学", "東京大学は東京に"                         => "[[東京大学]]は[[東京]]に"
}

table Word | text: Str {
  short    | "a"
  medium   | "bb"
  long     | "ccc"
}

type Phrase = List<Word> where 1 <= it.size <= 3
type Phrases = List<Phrase> where 1 <= it.size <= 5
type Prose = List<Word> where it.size <= 20

fn spelled(words: [Word]) -> Text { words.map(word => word.text).join(" ") }

test "the suggestions match a plain search of every run of words" (phrases: Phrases, prose: Prose) {
  var runs = List<(Size, Size, Size)>()
  for start in 0..prose.size {
    for end in start + 1..=prose.size {
      if phrases.any(phrase => phrase == prose[start..end]) {
        runs.push((start, end, spelled(prose[start..end]).size))
      }
    }
  }

  var expected = prose.map(word => copy word.text)
  for (start, end, size) in runs {
    rivals = runs.filter(other => other.0 < end and start < other.1)
    if rivals.any(other => other.2 > size or (other.2 == size and other.0 < start)) { continue }
    expected[start].insert(0, "[[")
    expected[end - 1].add("]]")
  }

  expect all_linked(phrases.map(phrase => spelled(phrase)).join(","), spelled(prose))
    == expected.join(" ")
}
