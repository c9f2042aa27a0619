// Tells whether a sentence or a mention runs on over a line break, as in text that's wrapped by
// hand.
//
// This isn't the paragraph of blocks.stet, which says how far inline code can run, and so which
// links a rename repairs. Both stop at a blank line, a heading, a fence and an item of a list. But
// this looks only at the two lines beside the break, and goes by their first words:
// - A word ends only at a space. So `>a`, `|a` and a list marker before a tab begin nothing.
// - Every line that begins with `> ` is a new start, even within one quotation.
// - A `.` or a `)` begins an item even with no number before it.
// - Text runs on over a rule such as `---`, out of a table's row, and between rows that don't begin
//   with a bar. It also runs on from a heading that's in a list or a quotation.
import ./blocks
import ./outline { byte_order_mark, is_heading, line_end, line_start }

pub fn continues_after(text: Str, line_feed: Size) -> Bool {
  above = text[line_start(text, line_feed)..line_feed].trim_prefix(byte_order_mark).trim()
  below = text[line_feed + 1..line_end(text, line_feed + 1)].trim()
  not (stands_alone(above) or stands_alone(below) or starts_afresh(below))
}

fn stands_alone(line: Str) -> Bool { line.is_empty() or is_heading(line) or blocks.is_fence(line) }

fn starts_afresh(line: Str) -> Bool {
  (word, _) = line.cut(' ')
  word is ">" | "|" | "." | ")" or blocks.is_list_marker(word)
}
