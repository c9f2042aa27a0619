import ./outline { Outline }
import ./samples { notebook_of }

// The cursor is at the ^.
fn completion_of(marked: Str) -> Completion? {
  book = notebook_of([
    ("C# notes.md", "# Records"),
    ("Diet.md", ""),
    ("Sleep.md", "# Sleep\n## Naps\n## Dreams\n## naps"),
    ("old/Sleep.md", "# Hidden"),
  ])

  (before, after) = marked.cut('^')
  Completion.at(
    book,
    Page.new("Diet.md", "# Salt\n{before}{after else ""}"),
    "# Salt\n{before}".size,
  )
}

fn offered(marked: Str) -> Text? {
  offers = (try completion_of(marked)).offers.value
  offers
    .map(offer => if offer.is_new { "new {offer.target}" } else { copy offer.target })
    .join(", ")
}

test offered {
  "[[^"              => "Diet, Sleep"
  "a [[sleep^ b"     => "Sleep, Sleep#Naps, Sleep#Dreams"
  "[[nap^"           => "Sleep#Naps, new nap"
  "[[sleep#^"        => "Sleep#Sleep, Sleep#Naps, Sleep#Dreams"
  "[[sl#dr^"         => "Sleep#Dreams, new sl#dr"
  "[[Sleep # Naps^"  => "Sleep#Naps"
  "[[#^"             => "#Salt"
  "[[Diet#^"         => "Diet#Salt"
  "[[Fasting^"       => "new Fasting"
  "[^"               => none
  "[[Sleep]]^"       => none
  "[[Sleep|^"        => none
  "[[Sleep#a\\^|b]]" => none
  "[[\n^"            => none
  "`x[[^`"           => none
}

test "an offer closes the link only if it's open" {
  expect completion_of("[[Di^")?.choice() == "Diet]]"
  closed = try completion_of("[[Di^nner|food]]")
  expect closed.choice() == "Diet" and closed.replaced == Span { start: 9, end: 15 }
}

table Word | written: Str  | typed: Str {
  plain    | "Sleep"       | "sLEEP"
  accented | "Cafe\u{301}" | "CAFÉ"
  sharp    | "Straße"      | "STRASSE"
  ligature | "ﬁeld"        | "field"
}

test "however a page or heading is spelled, it's offered first, and not as new" (words: [Word; 2]) {
  name = words.map(word => word.written).join(" ")
  typed = words.map(word => word.typed).join(each(" ", "  ", "\u{a0}", "\u{3000}"))
  book = notebook_of([("{name}.md"[..], "# {name}"[..])])
  hash = each("", "#", " # ")
  text = if hash.is_empty() { "[[{typed}" } else { "[[{typed}{hash}{typed}" }
  offers = (try Completion.at(book, Page.new("A.md", text), text.size)).offers.value
  expect offers[0].target == if hash.is_empty() { name } else { "{name}#{name}" }
  expect offers.all(offer => not offer.is_new)
}

// With the cursor at the ^, accepts the offer of this target, and returns the text.
fn accepting(target: Str, marked: Str) -> Text? {
  book = notebook_of([("Sleep.md", "# Naps\n# C:\\")])
  (before, after) = marked.cut('^')
  text = "{before}{after else ""}"
  var completion = try Completion.at(book, Page.new("Diet.md", text), before.size)
  completion.selected = try completion.offers.value.find_where(offer => offer.target == target)
  "{text[..completion.replaced.start]}{completion.choice()}{text[completion.replaced.end..]}"
}

test "wherever the cursor is in a title, an offer replaces only what it names" {
  title = each("Sleep", "Slee p ")
  heading = each("", "#Naps", "# Gone #2", "#D:\\ ")
  wording = each("", "|a", "\\|a", "|a\\|b #1", "\\|a|b")
  cursor = each(0..=4)
  (target, named) = each(("Sleep", none), ("Sleep#Naps", "Naps"), ("Sleep#C:\\", "C:\\"))
  marked = "[[{title[..cursor]}^{title[cursor..]}{heading}{wording}]]"
  if cursor == 0 and named is not none {
    expect accepting(target, marked) is none  // Headings aren't offered until something is typed.
    return
  }

  text = try accepting(target, marked)
  link = Outline.of(text).links[0].link
  expect link.page == "Sleep" and link.heading == (named else heading.trim_prefix("#").trim())
  expect text.ends_with("{wording}]]")
  if not wording.is_empty() { expect link.wording == wording.replace("\\", "")[1..] }
}

test "however little is left of a link's target, an offer leaves one link and the text around it" {
  (typed, left, target) = each(
    ("", each("", " ", "p", "#", " #Naps"), "Sleep"),
    (each(" ", "S"), "", "Sleep"),
    (each("#", " #"), each("", " "), "#Salt"),
  )

  ending = each("]]", "|]]", "|a]]", "\\|a b]]")
  after = each("", " and [[Diet]]", "]", "\n]]")
  heading = left[left.find_or_end('#')..]
  expect accepting(target, "# Salt\n[[{typed}^{left}{ending}{after}")
    == "# Salt\n[[{target}{heading}{ending}{after}"
}

test "a link that has no closing brackets gets them, whatever follows it" {
  after = each("", " and [[Diet]]", "]", "] ]]", "\n]]", "|a")
  expect accepting("Sleep", "[[{each("", "Sl")}^{after}") == "[[Sleep]]{after}"
}

test "an offer of a new page keeps the link's heading and bar too" {
  rest = "{each("", "#Naps")}{each("", "|a", "\\|a")}]]"
  expect accepting("Sle", "[[Sle^{each("", "p", "p ")}{rest}") == "[[Sle{rest}"
}

test "with the cursor in a link's heading, an offer replaces that" {
  expect accepting("Sleep#Naps", "[[Sleep#N^ope#2|a]]") == "[[Sleep#Naps|a]]"
}
