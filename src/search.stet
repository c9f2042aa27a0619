// Finds titles and headings from a few typed letters.
import unicode
import extra/fuzzy
import ./titles

// Returns the positions of the names that match, with the best first. One that's typed in full is
// always the best.
pub fn ranked(names: [Text], query: Str) -> List<Size> {
  key = titles.key(query)
  var positions = Set<Size>()
  for position, name in names {
    if titles.key(name) == key { positions.add(position) }
  }

  positions.extend(
    fuzzy.query(unicode.lower(titles.tidy(query))).best_match_indexes(names, names.size)
  )
  positions.keys()
}

expect ranked(["Walks", "Diet", "Working memory"], "") == [0, 1, 2]
expect ranked(["Walks", "Diet", "Working memory"], "WMem") == [2]
expect ranked(["Cafe", "Café"], "café") == [1, 0]
expect ranked(["Straße"], "STRASSE") == [0]
expect ranked(["Deep sleep"], "deep\u{3000}sl") == [0]
