// Values and helpers that several modules' tests share.

import unicode
import ./itineraries { Issuer, Listing, NoIssuer, Ticket }
import ./money { Currency }
import ./sheet { BadLine }
import ./tables { Tables }
import ./terms { Terms }

pub fn usd() -> Currency { Currency { code: "USD", decimals: 2, rate: 1 } }
pub fn gbp() -> Currency { Currency { code: "GBP", decimals: 2, rate: 0.7865 } }
pub fn jpy() -> Currency { Currency { code: "JPY", decimals: 0, rate: 150 } }
pub fn kwd() -> Currency { Currency { code: "KWD", decimals: 3, rate: 0.3075 } }

pub const currencies_csv: Str = embed "../example/tables/currencies.csv"
pub const carriers_csv: Str = embed "../example/tables/carriers.csv"
pub const weights_csv: Str = embed "../example/tables/weights.csv"
pub const agreements_csv: Str = embed "../example/tables/agreements.csv"
pub const minimums_csv: Str = embed "../example/tables/minimums.csv"

pub const ticket_header = "ticket,fare,currency,legs\n"
pub const issued_header = "ticket,issuer,fare,currency,legs\n"
pub const term_header = "id,carrier,from,to,class,percent,amount,currency\n"

pub fn example_tables() -> Tables {
  currencies = tables.read_currencies(currencies_csv)
  carriers = tables.read_carriers(carriers_csv, currencies)
  weights = tables.read_weights(weights_csv)
  Tables {
    currencies,
    carriers,
    weights,
    agreements: tables.read_terms(agreements_csv, currencies, carriers, weights),
    minimums: tables.read_terms(minimums_csv, currencies, carriers, weights),
  }
}

// Reads these rows as agreements or minimums, beside the example's other tables.
pub fn terms_in(rows: Str) -> Terms {
  example = example_tables()
  tables.read_terms(term_header + rows, example.currencies, example.carriers, example.weights)
}

// Reads this as a run's only itineraries file.
pub fn read_tickets(text: Str) -> List<Ticket> {
  var reader = itineraries.Reader()
  reader.read_tickets<NoIssuer>(text).map(listing => listing.ticket)
}

pub fn read_with_issuers(text: Str) -> List<Listing<Issuer>> {
  var reader = itineraries.Reader()
  reader.read_tickets<Issuer>(text)
}

// Returns the line and the message that `read` fails with, or "none".
pub fn problem(read: fn() fails BadLine) -> Text {
  read() catch e { return "{e.line}: {e.message}" }
  "none"
}

pub fn ticket_problem(rows: Str) -> Text {
  problem(() => { _ = read_tickets(ticket_header + rows) })
}

pub fn term_problem(rows: Str) -> Text {
  problem(() => { _ = terms_in(rows) })
}

fn chars_where(is_wanted: fn(Char) -> Bool) -> List<Char> {
  var found = List<Char>()
  for code in 0x20..0xe1000 {
    if Char.of(u32(code)) is some(c) and not c.is_unsafe_to_print() and is_wanted(c) {
      found.push(c)
    }
  }

  found
}

// Every space and invisible formatting character that may be printed.
pub fn blank_chars() -> List<Char> {
  chars_where(c => unicode.category(c) is :space_separator | :format or c == '\u{2800}')
}

// All that Unicode calls a dash, and a hyphen bullet and two minus signs that it leaves out.
pub fn dash_chars() -> List<Char> {
  ranges = unicode.property_ranges("Dash") else panic("it's one of Unicode's properties")
  chars_where(c => {
    c is '\u{2043}' | '\u{2d7}' | '\u{2796}'
      or ranges.chunks(2).any(range => range[0] <= Int(c) <= range[1])
  })
}

// Pairs of ids that a reader would take for the same one.
pub fn twin_ids() -> List<(Text, Text)> {
  var twins = List<(Text, Text)>()
  for c in blank_chars() { twins.push(("T1", "T{c}1")) }
  for c in chars_where(c => unicode.category(c) == :dash_punctuation or c == '\u{2212}') {
    twins.push(("T-1", "T{c}1"))
  }

  for c in chars_where(c => '\u{c0}' <= c < '\u{250}' or '\u{ff10}' <= c <= '\u{ff19}') {
    twins.push(("T{c}", unicode.nfkd("T{c}")))
  }

  twins
}

// What ends a line on other machines, besides LF, CR LF and CR.
pub const unusual_line_endings: List<Text> = [
  "\u{85}",
  "\u{2028}",
  "\u{2029}",
  "\u{b}",
  "\u{c}",
  "\u{1e}",
]
