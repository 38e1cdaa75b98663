// Reads the CSV files that staff keep in spreadsheets.

import csv
import unicode

// What's wrong with a file, and where.
pub data BadLine { line: Int, message: Text }

// What's wrong with the row that's being handled. It makes the whole file malformed.
pub data BadRow { message: Text }

pub fn listed_twice(name: Str) -> BadRow { BadRow { message: "{name} is listed twice" } }

// The code of a carrier, an airport, a class or a currency. Codes are compared exactly, so one in
// lower case is refused, where it would otherwise quietly match nothing.
pub type Code = Text where is_code(it), "must be capital letters and digits"

pub fn is_code(text: Str) -> Bool {
  not text.is_empty() and text.bytes.all(byte => byte is 'A'..='Z' | '0'..='9')
}

// Passes each row that isn't blank to `handle`. Every one of Row's columns has to be there, so that
// a misspelled heading can't turn a condition off. Other columns are ignored.
pub fn each_row<Row: csv.Csv + Owned>(text: Str, handle: fn(Row) fails BadRow) {
  {
    columns = csv.column_names<Row>()
    var strict = csv.repair(text, ',', csv.Leniency { trim_around_quotes: true })
    (headings, line) = first_row(strict)
    check_headings(headings, columns.size, line)
    strict = with_trimmed_headings(strict, headings, line)

    var reader = csv.named_reader(strict, ',')
    reader.rename_columns(name => name.trim().lower_ascii())
    for column in columns {
      if not reader.names.has(column) {
        fail BadLine { line: 1, message: "there's no column named {column}" }
      }
    }

    while reader.next() {
      if may_be_several_rows(reader.row) { fail quoted_row(reader.line) }
      if reader.row.all(cell => cell.is_blank()) { continue }
      row = reader.decode<Row>(csv.RecordOptions { trim_cells: true })
      handle(row) catch e { fail BadLine { line: reader.line, message: e.message } }
    }
  } catch e {
    fail match e {
      csv.ParseError(bad) => BadLine { line: bad.line, message: "{bad.kind.message()}" }
      csv.RecordError(bad) => BadLine { line: bad.line, message: "{bad.column}: {bad.message}" }
      BadLine(bad) => bad
    }
  }
}

// Returns its cells, if there is one, and its line.
fn first_row(text: Str) -> (List<Text>, Int) {
  var reader = csv.reader(text, ',')
  _ = reader.next()
  (reader.row, reader.line)
}

const spaces = ascii_set(" \t")

// A named reader takes two headings that are just spaces for a repeat, before they can be renamed.
// So this writes the headings again without their spaces, and keeps every row on its line.
fn with_trimmed_headings(text: Str, headings: [Text], line: Int) -> Text {
  var writer = csv.Writer.for_programs(',')
  writer.write_row(headings.map(heading => copy heading.trim_chars(spaces)))
  top = "\n".repeat(line - 1) + writer.take_text()

  var rows = text
  for _ in 0..top.count("\n") { rows = rows.cut('\n').1 else "" }
  top + rows
}

// Refuses headings that may have taken in the rows below them.
fn check_headings(headings: [Text], needed_columns: Int, line: Int) {
  // A file whose lines end in some other way is all one row.
  if headings.any(heading => heading.char_list().any(c => is_barred_from_headings(c))) {
    fail BadLine {
      line,
      message: "the headings have a control character or an unusual line ending",
    }
  }

  // Two stray quotes make one heading of all that's between them. It has a line break, and at least
  // the commas of a row that has only the columns that are needed.
  if headings.any(heading => heading.has('\n') and heading.count(",") >= needed_columns - 1) {
    fail quoted_row(line)
  }
}

fn is_barred_from_headings(c: Char) -> Bool {
  c is not '\t' | '\r' | '\n' and (unicode.category(c) == :control or is_line_ending(c))
}

// Stray quotes, such as ditto marks, can make one row of several. It then has the commas of at
// least two: one row's between its cells, and the rest inside them, in any number of cells.
fn may_be_several_rows(cells: [Text]) -> Bool {
  cells.sum(cell => cell.count(",")) >= cells.size - 1
    and cells.any(cell => cell.char_list().any(c => is_line_ending(c)))
}

// Only LF and CR LF end a row, but quotes can take in rows that were ended with any of these.
fn is_line_ending(c: Char) -> Bool {
  c is '\n' | '\r' | '\u{b}' | '\u{c}' | '\u{1e}' | '\u{85}' | '\u{2028}' | '\u{2029}'
}

fn quoted_row(line: Int) -> BadLine {
  BadLine { line, message: "a quoted cell seems to take in the next row" }
}
