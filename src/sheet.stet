// Reads the CSV files that staff keep in spreadsheets.

import csv

// What's wrong with a file, and where.
pub data BadLine { line: Int, message: Text }

// What's wrong with the row that's being handled.
pub data BadRow { message: Text }

// The code of a carrier, an airport, a class or a currency. Codes are compared exactly, so one in
// lower case is refused, where it would otherwise quietly match nothing.
pub type Code = Text where is_code(it), "must be capital letters and digits"

// The name of a ticket, an agreement or a minimum, which is printed as it is.
pub type Id = Text where is_id(it), "must be printable text, and not blank"

pub fn is_code(text: Str) -> Bool {
  not text.is_empty() and text.bytes.all(byte => byte is 'A'..='Z' | '0'..='9')
}

fn is_id(text: Str) -> Bool {
  not text.is_empty() and not text.char_list().any(c => c.is_unsafe_to_print())
}

// Passes each row that isn't blank to `handle`. Every one of Row's columns has to be there, so that
// a misspelled heading can't turn a condition off. Other columns are ignored.
pub fn each_row<Row: csv.Csv + Owned>(text: Str, handle: fn(Row) fails BadRow) {
  {
    var reader = csv.named_reader(text, ',')
    reader.rename_columns(name => name.trim().lower_ascii())
    for column in csv.column_names<Row>() {
      if not reader.names.has(column) {
        fail BadLine { line: 1, message: "there's no column named {column}" }
      }
    }

    while reader.next() {
      if reader.row.all(cell => cell.is_blank()) { continue }
      row = reader.decode<Row>(csv.RecordOptions { trim_cells: true })
      handle(row) catch e { fail BadLine { line: reader.line, message: e.message } }
    }
  } catch e {
    fail match e {
      csv.ParseError(bad) => BadLine { line: bad.line, message: "{bad.kind.message()}" }
      csv.RecordError(bad) => BadLine { line: bad.line, message: "{bad.column}: {bad.message}" }
      BadLine(bad) => bad
    }
  }
}
