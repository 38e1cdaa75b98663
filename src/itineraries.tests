import ./samples { issued_header, read_tickets, read_with_issuers, ticket_header, ticket_problem }

test "a ticket's legs are read in order, with or without a class" {
  expect read_tickets(ticket_header + "T 1,12.5,USD,FRA-LHR LH;  LGW-JFK BA J\n") == [
    Ticket {
      id: "T 1",
      fare: 12.5,
      currency: "USD",
      flights: [
        Flight { carrier: "LH", from: "FRA", to: "LHR" },
        Flight { carrier: "BA", from: "LGW", to: "JFK", class: "J" },
      ],
    },
  ]
}

test "a ticket can't be listed twice" {
  expect ticket_problem("T,1,USD,FRA-LHR LH\nT,2,USD,LHR-JFK BA") == "3: ticket T is listed twice"
}

test "a character that can't be seen doesn't make a ticket a new one" {
  for twin in ["T 1\u{a0}", "\u{feff}T 1", "T\u{a0}1", "T \u{200b}1", "T\u{ad} 1", "T  1", "T1"] {
    expect ticket_problem("T 1,1,USD,FRA-LHR LH\n{twin},1,USD,FRA-LHR LH")
      == "3: ticket {twin} is listed twice"
  }

  expect ticket_problem("T1,1,USD,FRA-LHR LH\nTe1,1,USD,FRA-LHR LH\nTé1,1,USD,FRA-LHR LH") == "none"
}

test "a pasted hyphen or accent doesn't make a ticket a new one" {
  for (id, twin) in [("220-1001", "220\u{2011}1001"), ("T\u{e9}1", "Te\u{301}1")] {
    expect ticket_problem("{id},1,USD,FRA-LHR LH\n{twin},1,USD,FRA-LHR LH")
      == "3: ticket {twin} is listed twice"
  }
}

test "no ticket is paid twice under ids that look the same" {
  for (id, twin) in samples.twin_ids() {
    expect ticket_problem("{id},1,USD,FRA-LHR LH\n{twin},1,USD,FRA-LHR LH")
      == "3: ticket {twin} is listed twice"
  }
}

test "a ticket number that's written two ways is a repeat" {
  expect ticket_problem("125-2412345678,1,USD,FRA-LHR LH\n1252412345678,1,USD,FRA-LHR LH")
    == "3: ticket 1252412345678 is listed twice"
  expect ticket_problem("ab-1,1,USD,FRA-LHR LH\nT2,1,USD,FRA-LHR LH\nAB1,1,USD,FRA-LHR LH")
    == "4: ticket AB1 is listed twice"
}

// One character of a ticket's number, and the way that it's typed.
data Keystroke { symbol: Symbol, is_small: Bool, before: Filler, after: Filler }

table Symbol | capital: Str | small: Str {
  a          | "A"          | "a"
  z          | "Z"          | "\u{ff5a}"
  accented   | "A\u{301}"   | "\u{e1}"
  slashed    | "\u{d8}"     | "\u{d8}"
  zero       | "0"          | "\u{ff10}"
  dot        | "."          | "."
}

table Filler | typed: Str {
  nothing    | ""
  hyphen     | "-"
  dashes     | "\u{2013}\u{2212}"
  no_break   | "\u{a0}-\u{200b}"
}

fn typed(keys: [Keystroke]) -> Text {
  keys
    .map(key => {
      symbol = if key.is_small { key.symbol.small } else { key.symbol.capital }
      "{key.before.typed}{symbol}{key.after.typed}"
    })
    .join("")
}

test "a ticket is a repeat just if its number is, however that's typed" (
  tickets: List<List<Keystroke>>,
) {
  var rows = "", numbers = List<List<Symbol>>(), ids = List<Text>()
  for keys in tickets.filter(keys => not keys.is_empty()) {
    id = typed(keys)
    rows.add("{id},1,USD,FRA-LHR LH\n")
    first_that_counts = keys.find_where(key => key.symbol != :zero) else keys.size
    number = keys[first_that_counts..].map(key => key.symbol)
    if numbers.has(number) {
      expect ticket_problem(rows) == "{numbers.size + 2}: ticket {id} is listed twice"
      return
    }

    numbers.push(number)
    ids.push(id)
  }

  expect read_tickets(ticket_header + rows).map(ticket => ticket.id) == ids
}

// The ways that a spreadsheet may save a whole number: as it is, padded, or rounded to some digits.
fn saved_forms(number: Int) -> List<Text> {
  digits = "{number}"
  var forms: List<Text> = [digits, number.zero_pad(13), number.zero_pad(20)]
  for kept in 1..=digits.size {
    mantissa = if kept == 1 { "{digits[..1]}" } else { "{digits[..1]}.{digits[1..kept]}" }
    forms.push("{mantissa}E+{(digits.size - 1).zero_pad(2)}")
    forms.push("{mantissa}e+{digits.size - 1}")
  }

  forms
}

test "no ticket is paid twice, however a spreadsheet saves its number" (airline: u8, serial: u32) {
  written = "{Int(airline).zero_pad(3)}-{Int(serial).zero_pad(10)}"
  for saved in saved_forms(Int(airline) * 10_000_000_000 + serial) {
    for (first, second) in [(written, saved), (saved, written)] {
      expect ticket_problem("{first},1,USD,FRA-LHR LH\n{second},1,USD,FRA-LHR LH") != "none"
    }
  }
}

test "only zeros at the start of a ticket's id are ignored, and other marks count" {
  ids: List<Text> = ["00", "T01", "T1", "010", "100", "1", "125-241", "125/241", "0/1", "1.0"]
  rows = ids.map(id => "{id},1,USD,FRA-LHR LH\n").join("")
  expect read_tickets(ticket_header + rows).map(ticket => ticket.id) == ids

  twin = each("0", "0-0", "-0 01", "0t1", "10")
  expect ticket_problem("{rows}{twin},1,USD,FRA-LHR LH") == "12: ticket {twin} is listed twice"
}

test "an id has lost its number just if it ends in E+ and digits" {
  for id in ["1.25241E+12", "1e+5", "E+0", "A+1E+12", "1E+12\u{200b}", "1\u{ff25}+\u{ff11}"] {
    expect ticket_problem("{id},1,USD,FRA-LHR LH") == "2: ticket {id} has lost its number"
  }

  for id in ["1E12", "1E-12", "1E+", "1E+12A", "1E+1.2", "1E+1-2", "1F+12", "+12", "1E++2", "É+1"] {
    expect ticket_problem("{id},1,USD,FRA-LHR LH") == "none"
  }
}

test "no dash makes a ticket a new one, wherever it's put" {
  // The two accents are out of Unicode's order, and a dash between them keeps them so.
  id = "Te\u{301}\u{323}1"
  for dash in samples.dash_chars() {
    expect ticket_problem("{dash},1,USD,FRA-LHR LH") == "2: ticket: must have more than dashes"
    for at in [0, 1, 2, 4, 6, 7] {
      twin = "{id[..at]}{dash}{id[at..]}"
      expect ticket_problem("{id},1,USD,FRA-LHR LH\n{twin},1,USD,FRA-LHR LH")
        == "3: ticket {twin} is listed twice"
    }
  }
}

test "the case of a letter is ignored from A to Z, and no further" {
  for byte in "abcdefghijklmnopqrstuvwxyz".bytes {
    capital = Char(byte - 32)
    expect ticket_problem("{Char(byte)},1,USD,FRA-LHR LH\n{capital},1,USD,FRA-LHR LH")
      == "3: ticket {capital} is listed twice"
  }

  for (small, capital) in [("ø", "Ø"), ("ж", "Ж"), ("ß", "SS")] {
    expect ticket_problem("{small},1,USD,FRA-LHR LH\n{capital},1,USD,FRA-LHR LH") == "none"
  }
}

test "a ticket's id can't be just dashes" {
  id = each("-", "--", "- \u{2014}\u{200b}")
  expect ticket_problem("{id},1,USD,FRA-LHR LH") == "2: ticket: must have more than dashes"
}

test "a ticket is never dropped because of a stray quote or line ending" {
  notes = "ticket,fare,currency,legs,note\n"
  for note in ["\"open\n", "5\" wide\n", "cut\r"] {
    expect read_tickets(
      "{notes}A,1,USD,FRA-LHR LH,{note}B,1,USD,FRA-LHR LH,\n"
    ) fails sheet.BadLine { line: 2, .. }
  }
}

test "a ticket is never dropped because of two ditto marks" {
  rows = "A,1,USD,FRA-LHR LH,group\nB,1,USD,FRA-LHR LH,\"\nC,1,USD,FRA-LHR LH,\"\n"
  expect read_tickets("ticket,fare,currency,legs,note\n{rows}") fails sheet.BadLine { line: 3, .. }
}

test "every row that isn't blank is a ticket, in order" (rows: List<u16?>) {
  var text = copy ticket_header, expected = List<Text>()
  for i, row in rows {
    if row is some(fare) {
      text.add("#{i},{fare},USD,FRA-LHR LH\n")
      expected.push("#{i} {fare}.0000")
    } else {
      text.add(if i % 2 == 0 { ",,,\r\n" } else { "\n" })
    }
  }

  expect read_tickets(text).map(ticket => "{ticket.id} {ticket.fare}") == expected
}

test "a negative fare is refused" {
  expect ticket_problem("T,-1,USD,FRA-LHR LH") == "2: fare: must be at least 0"
}

test "a malformed leg is named" {
  message = "must look like LHR-JFK BA, or with a class LHR-JFK BA J"
  expect ticket_problem("T,1,USD,") == "2: leg 1 {message}"
  for leg in ["", "LHR-JFK", "LHR JFK BA", "LHR- BA", "LHR-JFK-HND BA", "LHR-JFK ba", "A-B C D E"] {
    expect ticket_problem("T,1,USD,FRA-LHR LH;{leg}") == "2: leg 2 {message}"
  }
}

fn issuer_problem(text: Str) -> Text {
  samples.problem(() => { _ = read_with_issuers(text) })
}

test "an issuer is read only if it's asked for" {
  text = "ticket,fare,currency,legs, Issuer\nT,1,USD,FRA-LHR LH, BA \n"
  [ticket] = read_tickets(text) else panic("there's one row")
  expect read_with_issuers(text) == [Listing { ticket, issuer: "BA" }]
}

test "an issuer that's asked for has to be there, and be a code" {
  expect issuer_problem(ticket_header) == "1: there's no column named issuer"

  text = "{issued_header}T,{each("", " ", "ba", "not known")},1,USD,FRA-LHR LH\n"
  expect issuer_problem(text) == "2: issuer: must be capital letters and digits"
  expect read_tickets(text).size == 1
}

test "of a bad issuer and another bad cell, the one in the earlier column is reported" {
  expect issuer_problem("{issued_header}T,ba,-1,USD,FRA-LHR LH")
    == "2: issuer: must be capital letters and digits"
  expect issuer_problem("ticket,fare,currency,legs,issuer\nT,-1,USD,FRA-LHR LH,ba")
    == "2: fare: must be at least 0"
}

test "a ticket is a repeat whoever issued each copy" {
  expect issuer_problem("{issued_header}t-1,LH,1,USD,FRA-LHR LH\nT1,BA,1,USD,FRA-LHR LH")
    == "3: ticket T1 is listed twice"
}

fn expect_repeat_from_earlier_file<I: csv.Csv + Owned + Copy>() {
  var reader = Reader()
  expect reader.read_tickets<I>("{issued_header}ab-1,LH,1,USD,FRA-LHR LH").size == 1
  expect reader.read_tickets<I>("{issued_header}ab-2,LH,1,USD,FRA-LHR LH").size == 1

  twin = each("ab-1", "AB1", "a\u{2011}b 1")
  expect reader.read_tickets<I>(
    "{issued_header}ab-3,BA,1,USD,FRA-LHR LH\n{twin},BA,2,GBP,LHR-JFK BA"
  ) fails sheet.BadLine { line: 3, .. }
}

test "a ticket is a repeat if any earlier file had it" {
  expect_repeat_from_earlier_file<NoIssuer>()
  expect_repeat_from_earlier_file<Issuer>()
}
