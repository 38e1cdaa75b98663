// Reads the CSV files that staff keep in spreadsheets.

part sheet/headings, sheet/stray_quotes

import csv
import unicode

// What's wrong with a file, and where.
pub data BadLine { line: Int, message: Text }

// What's wrong with the row that's being handled. It makes the whole file malformed.
pub data BadRow { message: Text }

pub fn listed_twice(name: Str) -> BadRow { BadRow { message: "{name} is listed twice" } }

// The code of a carrier, an airport, a class or a currency. Codes are compared exactly, so one in
// lower case is refused, where it would otherwise quietly match nothing.
pub type Code = Text where is_code(it), "must be capital letters and digits"

pub fn is_code(text: Str) -> Bool {
  not text.is_empty() and text.bytes.all(byte => byte is 'A'..='Z' | '0'..='9')
}

// Passes each row that isn't blank to `handle`. Every one of Row's columns has to be there, so that
// a misspelled heading can't turn a condition off. Other columns are ignored.
pub fn each_row<Row: csv.Csv + Owned>(text: Str, handle: fn(Row) fails BadRow) {
  read_rows<Row>(text, handle) catch e {
    fail match e {
      csv.ParseError(bad) => BadLine { line: bad.line, message: "{bad.kind.message()}" }
      csv.RecordError(bad) => BadLine { line: bad.line, message: "{bad.column}: {bad.message}" }
      BadLine(bad) => bad
    }
  }
}

fn read_rows<Row: csv.Csv + Owned>(text: Str, handle: fn(Row) fails BadRow) {
  columns = csv.column_names<Row>()
  var strict = csv.repair(text, ',', csv.Leniency { trim_around_quotes: true })
  headings = read_headings(strict)
  check_headings(headings, columns.size)
  strict = with_trimmed_headings(strict, headings)

  var reader = reader_with_columns(strict, columns)
  while reader.next() {
    if may_be_several_rows(reader.row) { fail took_in_a_row(reader.line) }
    if reader.row.all(cell => cell.is_blank()) { continue }
    row = reader.decode<Row>(csv.RecordOptions { trim_cells: true })
    handle(row) catch e { fail BadLine { line: reader.line, message: e.message } }
  }
}
