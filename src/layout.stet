// Wraps a note into rows for the screen. A link shows only its wording, unless the cursor is on it.
// Only the lines near the cursor are laid out.
import unicode
import extra/tui
import ./notebook { Page }
import ./outline { Span, line_end, line_start }

const tab = "    "

// A character on the screen. `at` is where the cursor goes if it's moved onto this one.
pub data Cell { at: Size, text: Text, width: Size }

pub type Row = List<Cell> where it.size > 0

// Some rows, one of which holds the cursor.
pub data Window { rows: List<Row>, cursor_row: Size, cursor_column: Int }

// Returns the cursor's row, with up to `above` rows before it and `below` after it.
pub fn around(page: Page, cursor: Size, columns: Size, above: Size, below: Size) -> Window {
  require page.text.is_boundary(cursor)

  var start = line_start(page.text, cursor), end = line_end(page.text, cursor)
  var rows = line_rows(page, start, cursor, columns)
  var cursor_row = rows.find_last_where(row => row[0].at <= cursor) else panic("a line has a row")
  while cursor_row < above and start > 0 {
    start = line_start(page.text, start - 1)
    earlier = line_rows(page, start, cursor, columns)
    cursor_row += earlier.size
    rows = earlier + rows
  }

  while rows.size - cursor_row <= below and end < page.text.size {
    rows.append(line_rows(page, end + 1, cursor, columns))
    end = line_end(page.text, end + 1)
  }

  cursor_column = rows[cursor_row].sum(cell => if cell.at < cursor { cell.width } else { 0 })
  hidden = max(cursor_row - above, 0)
  rows.truncate(cursor_row + below + 1)
  rows.remove_range(0, hidden)
  Window { rows, cursor_row: cursor_row - hidden, cursor_column }
}

// Returns the rows to show. They begin at the one that holds `top`, or as near to that as keeps the
// cursor in view.
pub fn visible(page: Page, cursor: Size, top: Size, columns: Size, height: Size) -> Window {
  require page.text.is_boundary(cursor)

  other_rows = max(height - 1, 0)
  var window = around(page, cursor, columns, other_rows, other_rows)
  hidden = window.rows[1..window.cursor_row + 1].count(row => row[0].at <= top)
  window.rows.remove_range(0, hidden)
  window.rows.truncate(other_rows + 1)
  window.cursor_row -= hidden
  window
}

// Returns the position in the text that's drawn at this column, or else the row's last.
pub fn position_at(row: Row, column: Int) -> Size {
  var end = 0
  for cell in row {
    end += cell.width
    if end > column { return cell.at }
  }

  row[row.size - 1].at
}

fn line_rows(page: Page, start: Size, cursor: Size, columns: Size) -> List<Row> {
  var end = line_end(page.text, start)
  if start < end < page.text.size and page.text[end - 1] == '\r' { end -= 1 }

  var cells = List<Cell>(), at = start
  for placed in page.outline.links_in(Span { start, end }) {
    if placed.span.start <= cursor <= placed.span.end { continue }
    add_cells(edit cells, page.text[at..placed.span.start], offset => at + offset)
    add_cells(edit cells, placed.link.wording, _ => placed.span.start + "[[".size)
    at = placed.span.end
  }

  add_cells(edit cells, page.text[at..end], offset => at + offset)
  cells.push(Cell { at: end, text: " ", width: 1 })  // The cursor can be after the last character.
  wrap(cells, columns)
}

fn add_cells(edit cells: List<Cell>, text: Str, position: fn(Size) -> Size) {
  var offset = 0
  for grapheme in unicode.graphemes(text) {
    shown = if grapheme == "\t" { tab } else { grapheme }
    cells.push(Cell { at: position(offset), text: shown, width: tui.display_width(shown) })
    offset += grapheme.size
  }
}

// Breaks after a space where there is one. The last column is kept for that space.
fn wrap(take cells: List<Cell>, columns: Size) -> List<Row> {
  var rows = List<Row>(), row = List<Cell>(), width = 0
  for cell in take cells {
    room = if cell.text == " " { columns } else { columns - 1 }
    while width + cell.width > room and not row.is_empty() {
      last_space = row.find_last_where(earlier => earlier.text == " ")
      word = row.split_off((last_space else row.size - 1) + 1)
      rows.push(replace(edit row, word))
      width = row.sum(moved => moved.width)
    }

    width += cell.width
    row.push(cell)
  }

  rows.push(row)
  rows
}
