// One link, which is written as [[Page]], [[Page#Heading]] or [[#Heading]], with |wording before
// its closing brackets if it should read as something else. A table's cell needs that bar as \|.
import ./titles

// `page` is empty for a link within its own page, and `heading` for a link to a whole page.
pub data Link { page: Text, heading: Text, wording: Text }

const plain_bar = "|"
const escaped_bar = "\\|"

// What's between a link's brackets, as it's written, and divided at its first bar if it has one.
pub data Inside { target: Str, bar: Str?, wording: Str }

pub fn Inside.of(text: Str) -> Inside {
  (before, some(wording)) = text.cut('|')
    else return Inside { target: text, bar: none, wording: "" }
  target = before.strip_suffix("\\") else return Inside { target: before, bar: plain_bar, wording }
  Inside { target, bar: escaped_bar, wording }
}

// Returns a target as it has to be written before this bar. A heading may end in a backslash, which
// would become part of a plain one.
pub fn target_before(target: Str, bar: Str?) -> Text {
  if target.ends_with("\\") and bar == plain_bar { "{target} " } else { target }
}

// Reads what's between the brackets. Returns none if that names nothing.
pub fn Link.read(text: Str) -> Link? {
  inside = Inside.of(text)
  (page, heading) = inside.target.cut('#')
  wording = inside.wording.trim().replace(escaped_bar, plain_bar)
  link = Link {
    page: page.trim(),
    heading: (heading else "").trim(),
    wording: if wording.is_empty() { inside.target.trim() } else { wording },
  }

  if link.page.is_empty() and link.heading.is_empty() { none } else { link }
}

// Whether the link names the title that has this key.
pub fn Link.names(self, key: Str) -> Bool { not @page.is_empty() and titles.key(@page) == key }

// Writes the link to another page, with the heading and the wording that it has now. Each bar in
// `was` keeps its spelling.
pub fn Link.written_to(self, title: Str, was: Inside, escapes_bar: Bool) -> Text {
  target = if @heading.is_empty() { "{title}" } else { "{title}#{@heading}" }
  if target == @wording { return "[[{target}]]" }

  bar = was.bar else if escapes_bar { escaped_bar } else { plain_bar }
  wording = if was.wording.is_blank() { was.target } else { was.wording }
  "[[{target_before(target, bar)}{bar}{wording.trim()}]]"
}

test Link.read {
  "Sleep"              => Link { page: "Sleep", heading: "", wording: "Sleep" }
  " Sleep # Naps "     => Link { page: "Sleep", heading: "Naps", wording: "Sleep # Naps" }
  "Sleep#Naps|a doze"  => Link { page: "Sleep", heading: "Naps", wording: "a doze" }
  "#C# notes"          => Link { page: "", heading: "C# notes", wording: "#C# notes" }
  "Sleep|"             => Link { page: "Sleep", heading: "", wording: "Sleep" }
  "Sleep|rest #1 | #2" => Link { page: "Sleep", heading: "", wording: "rest #1 | #2" }
  "Sleep#a\\\\|b\\|c"  => Link { page: "Sleep", heading: "a\\", wording: "b|c" }
  " "                  => none
  "#|rest"             => none
}
