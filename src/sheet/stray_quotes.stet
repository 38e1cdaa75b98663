// Two stray quotes, such as ditto marks, make one cell of all that's between them, and so can hide
// a row. But a real cell may have several lines too. These two limits tell them apart by their
// commas.
//
// They count line breaks differently. In a heading, only LF is one. In a row below the headings, so
// is anything that `is_line_ending`.
part of sheet

// A heading that has taken in a row has at least the commas of one with only the columns that are
// needed.
fn may_hold_a_row(heading: Str, needed_columns: Int) -> Bool {
  heading.has('\n') and heading.count(",") >= needed_columns - 1
}

// A row that has taken in another has the commas of at least two: one row's between its cells, and
// the rest inside them, in any number of cells.
fn may_be_several_rows(cells: [Text]) -> Bool {
  cells.sum(cell => cell.count(",")) >= cells.size - 1
    and cells.any(cell => cell.char_list().any(c => is_line_ending(c)))
}

// Only LF and CR LF end a row, but quotes can take in rows that were ended with any of these.
fn is_line_ending(c: Char) -> Bool {
  c is '\n' | '\r' | '\u{b}' | '\u{c}' | '\u{1e}' | '\u{85}' | '\u{2028}' | '\u{2029}'
}

fn took_in_a_row(line: Int) -> BadLine {
  BadLine { line, message: "a quoted cell seems to take in the next row" }
}
