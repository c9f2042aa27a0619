fn drawn(window: Window) -> Text {
  window.rows.map(row => copy row.map(cell => cell.text).join("").trim_end()).join("/")
}

fn rows_at(text: Str, cursor: Size, columns: Size) -> Text {
  drawn(visible(Page.new("A.md", text), cursor, 0, columns, 9))
}

test rows_at {
  "", 0, 10                        => ""
  "one two three\r\n\r\nx", 0, 8   => "one two/three//x"
  "abcdefghij", 0, 5               => "abcd/efgh/ij"
  " \t\tx", 0, 6                   => "//    x"
  "日本語のノート", 0, 7           => "日本語/のノー/ト"
  "a [[Sleep|rest]] b", 0, 40      => "a rest b"
  "a [[Sleep|rest]] b", 2, 40      => "a [[Sleep|rest]] b"
  "[[A]] [[Sleep|rest]] b", 20, 40 => "A [[Sleep|rest]] b"
}

test "the text scrolls only as far as the cursor needs" {
  page = Page.new("A.md", "a\nb\nc\nd\ne")
  expect drawn(visible(page, 4, 2, 10, 2)) == "b/c"
  expect drawn(visible(page, 8, 2, 10, 2)) == "d/e"
  expect drawn(visible(page, 0, 2, 10, 2)) == "a/b"
}

table Piece | text: Str {
  word      | "word"
  space     | " "
  wide      | "語"
  tab       | "\t"
  line      | "\n"
  windows   | "\r\n"
  link      | "[[Sleep|a good rest]]"
}

type Small = Int where 1 <= it <= 12

test "the cursor is always in view, on the character that it's before" (
  before: List<Piece>,
  after: List<Piece>,
  top: u8,
  extra_columns: Small,
  height: Small,
) {
  start = before.map(piece => piece.text).join("")
  page = Page.new("A.md", start + after.map(piece => piece.text).join(""))
  columns = tab.size + extra_columns
  window = visible(page, start.size, top, columns, height)
  expect window.cursor_row < window.rows.size <= height
  expect window.rows.all(row => row.sum(cell => cell.width) <= columns)
  expect position_at(window.rows[window.cursor_row], window.cursor_column) == start.size
}
