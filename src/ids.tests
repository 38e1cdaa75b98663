import server/scenarios { CommandResult, run_command, write_file }
import ./main { bad_input, run_on, to_boston, with_example, write_terms }
import ./samples {
  issued_header, read_tickets, term_problem, terms_in, ticket_header, ticket_problem,
}

// A row for each id, which is all that differs between them.
fn rows_of(ids: [Text]) -> Text { ids.map(id => "{id},1,USD,FRA-LHR LH\n").join("") }

fn id_problem(ids: [Text]) -> Text { ticket_problem(rows_of(ids)) }

fn expect_same_ticket(id: Str, twin: Str) {
  expect id_problem([id, twin]) == "3: ticket {twin} is listed twice"
}

// Ids that read alike.

test "no name looks blank" {
  for c in samples.blank_chars() { expect not is_id("{c}{c}") }
}

test "a character that can't be seen doesn't make a ticket a new one" {
  for twin in ["T 1\u{a0}", "\u{feff}T 1", "T\u{a0}1", "T \u{200b}1", "T\u{ad} 1", "T  1", "T1"] {
    expect_same_ticket("T 1", twin)
  }

  expect id_problem(["T1", "Te1", "Té1"]) == "none"
}

test "a pasted hyphen or accent doesn't make a ticket a new one" {
  for (id, twin) in [("220-1001", "220\u{2011}1001"), ("T\u{e9}1", "Te\u{301}1")] {
    expect_same_ticket(id, twin)
  }
}

test "no ticket is paid twice under ids that look the same" {
  for (id, twin) in samples.twin_ids() { expect_same_ticket(id, twin) }
}

// The ways that a ticket's number may be typed.

test "a ticket number that's written two ways is a repeat" {
  expect_same_ticket("125-2412345678", "1252412345678")
  expect id_problem(["ab-1", "T2", "AB1"]) == "4: ticket AB1 is listed twice"
}

test "no dash makes a ticket a new one, wherever it's put" {
  // The two accents are out of Unicode's order, and a dash between them keeps them so.
  id = "Te\u{301}\u{323}1"
  for dash in samples.dash_chars() {
    expect id_problem(["{dash}"]) == "2: ticket: must have more than dashes"
    for at in [0, 1, 2, 4, 6, 7] {
      twin = "{id[..at]}{dash}{id[at..]}"
      expect_same_ticket(id, twin)
    }
  }
}

test "a ticket's id can't be just dashes" {
  id = each("-", "--", "- \u{2014}\u{200b}")
  expect id_problem([id]) == "2: ticket: must have more than dashes"
}

test "the case of a letter is ignored from A to Z, and no further" {
  for byte in "abcdefghijklmnopqrstuvwxyz".bytes {
    capital = Char(byte - 32)
    expect_same_ticket("{Char(byte)}", "{capital}")
  }

  for (small, capital) in [("ø", "Ø"), ("ж", "Ж"), ("ß", "SS")] {
    expect id_problem([small, capital]) == "none"
  }
}

test "only zeros at the start of a ticket's id are ignored, and other marks count" {
  ids: List<Text> = ["00", "T01", "T1", "010", "100", "1", "125-241", "125/241", "0/1", "1.0"]
  expect read_tickets(ticket_header + rows_of(ids)).map(ticket => ticket.id) == ids

  twin = each("0", "0-0", "-0 01", "0t1", "10")
  expect id_problem(ids + [twin]) == "12: ticket {twin} is listed twice"
}

// One character of a ticket's number, and the way that it's typed.
data Keystroke { symbol: Symbol, is_small: Bool, before: Filler, after: Filler }

table Symbol | capital: Str | small: Str {
  a          | "A"          | "a"
  z          | "Z"          | "\u{ff5a}"
  accented   | "A\u{301}"   | "\u{e1}"
  slashed    | "\u{d8}"     | "\u{d8}"
  zero       | "0"          | "\u{ff10}"
  dot        | "."          | "."
}

table Filler | typed: Str {
  nothing    | ""
  hyphen     | "-"
  dashes     | "\u{2013}\u{2212}"
  no_break   | "\u{a0}-\u{200b}"
}

fn typed(keys: [Keystroke]) -> Text {
  keys
    .map(key => {
      symbol = if key.is_small { key.symbol.small } else { key.symbol.capital }
      "{key.before.typed}{symbol}{key.after.typed}"
    })
    .join("")
}

test "a ticket is a repeat just if its number is, however that's typed" (
  tickets: List<List<Keystroke>>,
) {
  var numbers = List<List<Symbol>>(), ids = List<Text>()
  for keys in tickets.filter(keys => not keys.is_empty()) {
    id = typed(keys)
    ids.push(id)
    first_that_counts = keys.find_where(key => key.symbol != :zero) else keys.size
    number = keys[first_that_counts..].map(key => key.symbol)
    if numbers.has(number) {
      expect id_problem(ids) == "{numbers.size + 2}: ticket {id} is listed twice"
      return
    }

    numbers.push(number)
  }

  expect read_tickets(ticket_header + rows_of(ids)).map(ticket => ticket.id) == ids
}

// The ways that a spreadsheet may save it.

test "an id has lost its number just if it ends in E+ and digits" {
  for id in ["1.25241E+12", "1e+5", "E+0", "A+1E+12", "1E+12\u{200b}", "1\u{ff25}+\u{ff11}"] {
    expect id_problem([id]) == "2: ticket {id} has lost its number"
  }

  for id in ["1E12", "1E-12", "1E+", "1E+12A", "1E+1.2", "1E+1-2", "1F+12", "+12", "1E++2", "É+1"] {
    expect id_problem([id]) == "none"
  }
}

// The ways that a spreadsheet may save a whole number: as it is, padded, or rounded to some digits.
fn saved_forms(number: Int) -> List<Text> {
  digits = "{number}"
  var forms: List<Text> = [digits, number.zero_pad(13), number.zero_pad(20)]
  for kept in 1..=digits.size {
    mantissa = if kept == 1 { "{digits[..1]}" } else { "{digits[..1]}.{digits[1..kept]}" }
    forms.push("{mantissa}E+{(digits.size - 1).zero_pad(2)}")
    forms.push("{mantissa}e+{digits.size - 1}")
  }

  forms
}

test "no ticket is paid twice, however a spreadsheet saves its number" (airline: u8, serial: u32) {
  written = "{Int(airline).zero_pad(3)}-{Int(serial).zero_pad(10)}"
  for saved in saved_forms(Int(airline) * 10_000_000_000 + serial) {
    for (first, second) in [(written, saved), (saved, written)] {
      expect id_problem([first, second]) != "none"
    }
  }
}

// The ids of agreements and minimums.

test "a term's id can be seen, and told from the others" {
  expect term_problem("\u{a0},BA,,,,1,,") == "2: id: must be printable text, and not blank"
  expect term_problem("A,BA,,,,1,,\nA\u{a0},AA,,,,1,,") == "3: A\u{a0} is listed twice"
}

test "no two terms have ids that look the same" {
  for (id, twin) in samples.twin_ids() {
    expect term_problem("{id},BA,,,,1,,\n{twin},AA,,,,1,,") == "3: {twin} is listed twice"
  }
}

test "dashes and capitals tell one term from another" {
  found = terms_in("A-1,BA,,,,1,,\nA1,AA,,,,1,,\na1,JL,,,,1,,\n--,LH,,,,1,,")
  expect found.values().map(term => term.id) == ["A-1", "A1", "a1", "--"]
}

test "a term's id keeps its leading zeros, and may end in E+ and digits" {
  found = terms_in("01,BA,,,,1,,\n1,AA,,,,1,,\n1E+12,JL,,,,1,,")
  expect found.values().map(term => term.id) == ["01", "1", "1E+12"]
}

test "four dashes are dropped from a ticket's id, but aren't a hyphen in a term's" {
  id = "A{each("\u{2053}", "\u{2043}", "\u{2d7}", "\u{2796}")}1"
  expect ticket_key(id) == ticket_key("A1") and reading_key(id) != reading_key("A-1")
}

// These run the whole program.

test "ids that really differ are accepted, and printed as they're written" with scenarios {
  with_example(() => {
    tickets = "ab-1,{to_boston}ab-01,900.00,USD,BOS-JFK AA Y; JFK-LHR BA Y\n"
    agreements = "A-1,BA,LHR,JFK,,,400,GBP\nA1,BA,BOS,LHR,,40,,\na1,AA,,,Q,10,,\n"
    stdout = """
      Ticket ab-1: USD 900.00

        Leg  Term           Stated         USD   Rounding
        1    agreement A-1  GBP 400.00  508.58  -0.002327

        Leg  Route    Carrier  Class  Weight   Share  Basis
        1    LHR-JFK  BA       Y        3451  508.58  agreement A-1
        2    JFK-BOS  AA       Y         187  391.42  187/187 of 391.42
             Total                            900.00

        Carrier   Share    Rate  Currency   Converted   Rounding  Payable
        BA       508.58  0.7865  GBP       399.998170  +0.001830   400.00
        AA       391.42       1  USD       391.420000   0.000000   391.42

      Ticket ab-01: USD 900.00

        Leg  Term               Stated       USD  Rounding
        2    minimum TO-LONDON  USD 20.00  20.00

        Leg  Route    Carrier  Class  Weight   Share  Basis
        1    BOS-JFK  AA       Y         187   46.26  187/3638 of 900.00
        2    JFK-LHR  BA       Y        3451  853.74  3451/3638 of 900.00
             Total                            900.00

        Carrier   Share    Rate  Currency   Converted   Rounding  Payable
        AA        46.26       1  USD        46.260000   0.000000    46.26
        BA       853.74  0.7865  GBP       671.466510  +0.003490   671.47

      Settlement of 2 tickets

        Carrier  Tickets  Currency    Converted   Rounding  Payable
        AA             2  USD        437.680000   0.000000   437.68
        BA             2  GBP       1071.464680  +0.005320  1071.47

      """
    write_terms(agreements, "TO-LONDON,,,LHR,,,20,USD\n")
    expect run_on(ticket_header + tickets) == CommandResult { stdout }
  })
}

test "a ticket that's lost its leading zeros isn't paid again" with scenarios {
  with_example(() => {
    to_boston_by_aa = "AA,900,USD,LHR-JFK BA; JFK-BOS AA\n"
    write_file("aa.csv", "{issued_header}001-2412345678,{to_boston_by_aa}")
    write_file(
      "ba.csv",
      "{issued_header}125-1,BA,900,USD,FRA-LHR LH; LHR-JFK BA\n12412345678,{to_boston_by_aa}",
    )
    expect run_command("aa.csv ba.csv --tables t --clear USD")
      == bad_input("ba.csv: line 3: ticket 12412345678 is listed twice")
  })
}

test "a ticket whose number a spreadsheet has rounded isn't paid again" with scenarios {
  with_example(() => {
    rest = "BA,900,USD,FRA-LHR LH; LHR-JFK BA\n"
    expect run_on("{issued_header}1252412345678,{rest}1.25241E+12,{rest}")
      == bad_input("in.csv: line 3: ticket 1.25241E+12 has lost its number")
  })
}
