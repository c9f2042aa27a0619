// One link, which is written as [[Page]], [[Page#Heading]] or [[#Heading]], with |wording before
// its closing brackets if it should read as something else.
import ./titles

// `page` is empty for a link within its own page, and `heading` for a link to a whole page.
pub data Link { page: Text, heading: Text, wording: Text }

// Reads what's between the brackets. Returns none if that names nothing.
pub fn Link.read(inside: Str) -> Link? {
  (target, chosen) = inside.cut('|')
  (page, heading) = target.cut('#')
  wording = (chosen else "").trim()
  link = Link {
    page: page.trim(),
    heading: (heading else "").trim(),
    wording: if wording.is_empty() { target.trim() } else { wording },
  }

  if link.page.is_empty() and link.heading.is_empty() { none } else { link }
}

// Whether the link names the title that has this key.
pub fn Link.names(self, key: Str) -> Bool { not @page.is_empty() and titles.key(@page) == key }

// Writes the link to another page, with the heading and the wording that it has now.
pub fn Link.written_to(self, title: Str) -> Text {
  target = if @heading.is_empty() { "{title}" } else { "{title}#{@heading}" }
  if target == @wording { "[[{target}]]" } else { "[[{target}|{@wording}]]" }
}

test Link.read {
  "Sleep"              => Link { page: "Sleep", heading: "", wording: "Sleep" }
  " Sleep # Naps "     => Link { page: "Sleep", heading: "Naps", wording: "Sleep # Naps" }
  "Sleep#Naps|a doze"  => Link { page: "Sleep", heading: "Naps", wording: "a doze" }
  "#C# notes"          => Link { page: "", heading: "C# notes", wording: "#C# notes" }
  "Sleep|"             => Link { page: "Sleep", heading: "", wording: "Sleep" }
  "Sleep|rest #1 | #2" => Link { page: "Sleep", heading: "", wording: "rest #1 | #2" }
  " "                  => none
  "#|rest"             => none
}
