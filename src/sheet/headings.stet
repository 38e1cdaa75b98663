// Reads and checks a file's first row, and finds its columns by name.
part of sheet

// There are no cells if the file is empty. `row_number` is how `csv.with_changes` finds the row.
data Headings { cells: List<Text>, row_number: Size, first_line: Size, last_line: Size }

fn read_headings(text: Str) -> Headings {
  var reader = csv.reader(text, ',')
  _ = reader.next()
  Headings {
    cells: reader.row,
    row_number: reader.row_number,
    first_line: reader.line,
    last_line: reader.line + reader.row.sum(cell => cell.count("\n")),
  }
}

// Refuses headings that may have taken in the rows below them.
fn check_headings(headings: Headings, needed_columns: Int) {
  // A file whose lines end in some other way is all one row.
  if headings.cells.any(heading => heading.char_list().any(c => is_barred_from_headings(c))) {
    fail BadLine {
      line: headings.first_line,
      message: "the headings have a control character or an unusual line ending",
    }
  }

  if headings.cells.any(heading => may_hold_a_row(heading, needed_columns)) {
    fail took_in_a_row(headings.first_line)
  }
}

fn is_barred_from_headings(c: Char) -> Bool {
  c is not '\t' | '\r' | '\n' and (unicode.category(c) == :control or is_line_ending(c))
}

const spaces = ascii_set(" \t")

// A named reader takes two headings that are just spaces for a repeat, before they can be renamed.
// So this takes the headings' spaces out of the text. No line break is touched, so every row stays
// on its line.
fn with_trimmed_headings(text: Str, headings: Headings) -> Text {
  var changes = List<csv.Change>()
  for column, heading in headings.cells {
    changes.push(:set(headings.row_number, column, heading.trim_chars(spaces)))
  }

  // The rows are kept from `with_changes`, which would report a late one's quotes too early.
  end = end_of_line(text, headings.last_line)
  top = csv.with_changes(text[..end], csv.Writer.for_programs(','), changes) catch _ {
    panic("the headings have just been read from this text")
  }

  top + text[end..]
}

// Where the next line begins. Lines count from 1.
fn end_of_line(text: Str, line: Size) -> Size {
  var end = 0
  for _ in 0..line { end += (text[end..].find('\n') else return text.size) + 1 }
  end
}

// Returns a reader that finds each of these columns, whatever the case of its heading.
fn reader_with_columns(text: Str, columns: [Text]) -> csv.Reader {
  var reader = csv.named_reader(text, ',')
  reader.rename_columns(name => name.trim().lower_ascii())
  for column in columns {
    if not reader.names.has(column) {
      fail BadLine { line: 1, message: "there's no column named {column}" }
    }
  }

  reader
}
