import random
import server/scenarios { CommandResult, run_command, write_file }
import ./ids { Id }
import ./main { bad_input, run_on, with_example }
import ./samples { ticket_header }

const quoted_row = "a quoted cell seems to take in the next row"

data Stop { airport: Code, name: Id? }
Stop is csv.Csv

fn stops(text: Str) -> List<Text> {
  var found = List<Text>()
  each_row<Stop>(text, stop => {
    if stop.airport == "XXX" { fail BadRow { message: "no such airport" } }
    found.push("{stop.airport} {stop.name else "-"}")
  })

  found
}

fn stop_problem(text: Str) -> Text {
  samples.problem(() => { _ = stops(text) })
}

test "a spreadsheet's export is read" {
  text = "\u{feff}Note, Name ,AIRPORT\r\nhub,\"Heathrow, London\", LHR \r\n,,\r\n\r\n,,JFK\r\n"
  expect stops(text) == ["LHR Heathrow, London", "JFK -"]
  expect stops("airport,name\n").is_empty()
}

// Writes the rows with spaces or tabs around any cell, and quotes around any or all of them.
fn with_random_spaces(rows: [List<Text>], edit rng: random.Rng) -> Text {
  spaces = ["", "", " ", "  ", "\t"]
  var text = ""
  for row in rows {
    for at, cell in row {
      is_quoted = cell.has(',') or cell.has('"') or cell.has('\n') or rng.below(2) == 0
      written = if is_quoted { "\"{cell.replace("\"", "\"\"")}\"" } else { copy cell }
      if at > 0 { text.add(",") }
      text.add("{spaces[rng.below(spaces.size)]}{written}{spaces[rng.below(spaces.size)]}")
    }

    text.add(if rng.below(2) == 0 { "\n" } else { "\r\n" })
  }

  text
}

test "spaces around any cells change nothing that's read, and no line in a message" {
  rows: List<List<Text>> = [
    ["", "airport", "", "name", "a \"long\"\nnote", "", ""],
    ["", "LHR", "x", "London, \"Heathrow\" , T5", "one\n two", "", ""],
    ["", "", "", "", "", "", ""],
    ["x", "JFK", "", "", "", "", "x"],
  ]
  bad_row: List<Text> = ["", "XXX", "", "", "", "", ""]

  var rng = random.new(2)
  start = each("", "\u{feff}", "\n\r\n")
  for _ in 0..1000 {
    expect stops(start + with_random_spaces(rows, edit rng))
      == ["LHR London, \"Heathrow\" , T5", "JFK -"]

    // The first problem is the one that's given, even if the file has a stray quote further on.
    expect stop_problem("{start}{with_random_spaces(rows + [bad_row], edit rng)}\"")
      == "{7 + start.count("\n")}: no such airport"
  }
}

test "spaces don't excuse a repeated heading, or text beside a quoted cell" {
  expect stop_problem("\nairport,name, \"name\" , , \n") == "2: two columns have the same name"
  for cell in [`"A" "B"`, `"A" B`, `A "B"`] {
    expect stops("airport,name\nLHR, {cell} \n") fails BadLine { line: 2, .. }
  }
}

test "every column has to be there, even if there are no rows" {
  expect stop_problem("airport,nmae\nLHR,Heathrow\n") == "1: there's no column named name"
  expect stop_problem("LHR,Heathrow\n") == "1: there's no column named airport"
  expect stop_problem("") == "1: there's no column named airport"
}

test "a problem gives its line" {
  expect stop_problem("airport,name\nLHR,\n\nXXX,\n") == "4: no such airport"
  expect stop_problem("airport,name\nlhr,\n") == "2: airport: must be capital letters and digits"
  expect stop_problem("airport,name\nLHR\n")
    == "2: a row has a different number of cells than the header"
}

test "a name can't put a line or an escape code in the report" {
  for name in ["\"a\nb\"", "\"a\rb\"", "a\u{1b}[2J"] {
    expect stop_problem("airport,name\nLHR,{name}\n")
      == "2: name: must be printable text, and not blank"
  }
}

test "a ticket is never dropped because of a stray quote or line ending" {
  notes = "ticket,fare,currency,legs,note\n"
  for note in ["\"open\n", "5\" wide\n", "cut\r"] {
    expect samples.read_tickets(
      "{notes}A,1,USD,FRA-LHR LH,{note}B,1,USD,FRA-LHR LH,\n"
    ) fails BadLine { line: 2, .. }
  }
}

test "a ticket is never dropped because of two ditto marks" {
  rows = "A,1,USD,FRA-LHR LH,group\nB,1,USD,FRA-LHR LH,\"\nC,1,USD,FRA-LHR LH,\"\n"
  expect samples.read_tickets("ticket,fare,currency,legs,note\n{rows}") fails BadLine {
    line: 3,
    ..,
  }
}

test "wherever two quotes are put, every row is read or the file is refused" {
  text = "before,airport,name,after\n,LHR,A,\nx,JFK,,x\n,HND,C,\n"
  for second in 0..=text.size {
    for first in 0..=second {
      found = stops("{text[..first]}\"{text[first..second]}\"{text[second..]}") catch _ { continue }
      expect found.size == 3
    }
  }
}

test "whichever notes are ditto marks, every row is read as it's written or the file is refused" {
  ending = each(["\n", "\r\n", "\r"] + samples.unusual_line_endings)
  ditto = each("\"", " \" ")
  for dittos in 0..1 << 12 {
    notes = List.filled_by(12, at => if (dittos >> at) & 1 == 1 { ditto } else { "x" })
    rows = List.filled_by(
      3,
      at => "{notes[4 * at]},A{at},{notes[4 * at + 1..4 * at + 4].join(",")},N{at}",
    )
    found = stops("a,airport,b,c,d,name\n{rows.join(ending)}") catch _ { continue }
    expect found == ["A0 N0", "A1 N1", "A2 N2"]
  }
}

test "however many quotes are put below the headings, every row is read or the file is refused" {
  var rng = random.new(1), accepted = 0
  for _ in 0..20_000 {
    var rows = ",LHR,,,,A\nx,JFK,,x,,\n,HND,,,,C\n"
    for _ in 0..2 * rng.between(2, 5) { rows.insert(rng.below(rows.size + 1), "\"") }

    found = stops("a,airport,b,c,d,name\n{rows}") catch _ { continue }
    expect found.size == 3
    accepted += 1
  }

  expect accepted > 0
}

test "a row of several lines is malformed just if it has the commas of two rows" {
  // The row has three commas of its own, so it takes three more.
  first = each(0..4)
  second = each(0..4)
  ending = each("", "\n", "\r\n")
  row = "LHR,\"{",".repeat(first)}\",\"{ending}{",".repeat(second)}\",A"
  expect stop_problem("airport,a,b,name\nJFK,,,\n{row}\n")
    == if ending != "" and first + second >= 3 { "3: {quoted_row}" } else { "none" }
}

test "a heading is malformed if it has a line break and the commas of the columns that are needed" {
  expect stop_problem("airport,name,a,b,\"c,\nd\"\n") == "1: {quoted_row}"
  expect stop_problem("airport,name,\"a,b,c,d,e\",\"f\ng\"\n") == "none"
}

test "however a file's lines end, every row is read or the file is refused" {
  endings = ["\n", "\r\n", "\r", "\n\r", "\u{0}"] + samples.unusual_line_endings
  after_headings = each(endings)
  after_rows = each(endings)
  rows = ["LHR,A,x", "JFK,B,y", "HND,C,z"][..each(1..=3)]
  text = "airport,name,note{after_headings}{rows.join(after_rows)}{each("", after_rows)}"
  found = stops(text) catch _ { return }
  expect found.size == rows.size
}

test "a heading may have any character but a control character or a line separator" {
  for code in 0..0x3000 {
    c = Char.of(u32(code)) else panic("there are no surrogates here")
    if c == '"' { continue }
    is_refused = c is not '\t' | '\r' | '\n'
      and (code < 0x20 or 0x7f <= code <= 0x9f or code is 0x2028 | 0x2029)
    expected = if is_refused {
      "3: the headings have a control character or an unusual line ending"
    } else {
      "none"
    }

    expect stop_problem("\n\nairport,name,\"{c}\"\n") == expected
    expect stop_problem("airport,name,note\nLHR,A,\"{c}\"\n") == "none"
  }
}

test "a long file with unusual line endings isn't blamed for repeating a heading" {
  ending = each(samples.unusual_line_endings)
  expect stop_problem("airport,name,note{ending}LHR,A,x{ending}JFK,A,x{ending}")
    == "1: the headings have a control character or an unusual line ending"
}

test "a note may have several lines, or many commas" {
  text = "airport,name,\"long\nnote\"\nLHR,A,\"one, two\nthree\"\nJFK,B,\"a, b, c, d\"\n"
  expect stops(text) == ["LHR A", "JFK B"]
}

// These run the whole program.

test "ditto marks in three columns stop the run, and don't lose a ticket" with scenarios {
  with_example(() => {
    text = """
      ticket,agent,office,sold,issuer,fare,currency,legs
      220-1,Meier,FRA,5 Jan,LH,900.00,USD,FRA-LHR LH; LHR-JFK BA
      220-2,",",",LH,1800.00,USD,LHR-JFK BA; JFK-HND JL
      220-3,",",",LH,700.00,USD,FRA-LHR LH; LHR-JFK AA

      """
    expect run_on(text, "--clear USD --ledger") == bad_input("in.csv: line 3: {quoted_row}")
  })
}

test "ditto marks in three columns don't lose an agreement" with scenarios {
  with_example(() => {
    write_file("in.csv", "{ticket_header}T1,900,USD,FRA-LHR LH; LHR-JFK BA\n")
    write_file(
      "t/agreements.csv",
      """
        id,carrier,from,to,class,percent,amount,currency,by,on,ref
        JL-BUSINESS,JL,,,J,60,,,Ann,5 Jan,x
        BA-ALL,BA,,,,30,,,",","
        BA-ATLANTIC,BA,LHR,JFK,,,400,GBP,",","

        """,
    )
    expect run_command("in.csv --tables t") == bad_input("t/agreements.csv: line 3: {quoted_row}")
  })
}

test "a heading of several lines may have one more comma with --clear" with scenarios {
  with_example(() => {
    text = """
      ticket,issuer,fare,currency,legs,"Name
      (last, first, middle, title)"
      T1,LH,900.00,USD,FRA-LHR LH; LHR-JFK BA,Meier

      """
    stdout = """
      ticket,issuer,carrier,fare_currency,share,currency,rounding,payable,bill_currency,bill_rounding,bill,refused
      T1,LH,LH,USD,391.42,EUR,-0.004654,361.55,,,,
      T1,LH,BA,USD,508.58,GBP,+0.001830,400.00,USD,0.000000,508.58,

      """
    expect run_on(text, "--clear USD --ledger") == CommandResult { stdout }
    expect run_on(text) == bad_input("in.csv: line 1: {quoted_row}")
  })
}

test "a file whose lines end in an unusual way stops the run, and doesn't lose its rows"
    with scenarios {
  with_example(() => {
    message = "line 1: the headings have a control character or an unusual line ending"
    write_file("in.csv", "{ticket_header}T0,900,USD,FRA-LHR LH; LHR-JFK BA\n")
    write_file("nel.csv", "ticket,fare,currency,legs,agent\u{85}T1,900,USD,FRA-LHR LH,Meier\u{85}")
    expect run_command("in.csv nel.csv --tables t") == bad_input("nel.csv: {message}")

    write_file(
      "t/agreements.csv",
      "{samples.term_header.trim()},note\u{2028}BA-ATLANTIC,BA,LHR,JFK,,,400,GBP,x\u{2028}",
    )
    expect run_command("in.csv --tables t") == bad_input("t/agreements.csv: {message}")
  })
}

test "spaces beside quoted cells and in blank headings are ignored" with scenarios {
  with_example(() => {
    lines = [
      `ticket, issuer, fare, currency, "legs" , note, , `,
      `T01, LH, 900, USD, "FRA-LHR LH; LHR-JFK BA", "Meier, Ann`,
      `Frankfurt" , , `,
      `T1, BA, 400, GBP,"LHR-JFK BA; JFK-BOS AA" , , , `,
      `0, LH, 100, EUR, FRA-LHR LH, , , `,
      `010, AA, 100, EUR, FRA-LHR LH, , , `,
      `100, AA, 200, EUR, FRA-LHR LH, , , `,
    ]
    stdout = """
      ticket,issuer,carrier,fare_currency,share,currency,rounding,payable,bill_currency,bill_rounding,bill,refused
      T01,LH,LH,USD,391.42,EUR,-0.004654,361.55,,,,
      T01,LH,BA,USD,508.58,GBP,+0.001830,400.00,USD,0.000000,508.58,
      T1,BA,BA,GBP,379.44,GBP,0.000000,379.44,,,,
      T1,BA,AA,GBP,20.56,USD,-0.001132,26.14,USD,-0.001132,26.14,
      0,LH,LH,EUR,100.00,EUR,0.000000,100.00,,,,
      010,AA,LH,EUR,100.00,EUR,0.000000,100.00,USD,-0.000258,108.26,
      100,AA,LH,EUR,200.00,EUR,0.000000,200.00,USD,-0.000515,216.52,

      """
    expect run_on(lines.join("\n") + "\n", "--clear USD --ledger") == CommandResult { stdout }
  })
}

test "a message counts blank lines, and those inside headings and cells" with scenarios {
  with_example(() => {
    lines = [
      "\u{feff}",
      `"Sold`,
      `by" , Ticket,fare,currency,legs, , `,
      `"Meier`,
      `Frankfurt",0ab-1,900,USD,FRA-LHR LH,,`,
      ",,,,,,",
      "",
      "web,AB\u{2043}1,900,USD,FRA-LHR LH,,",
    ]
    expect run_on(lines.join("\r\n") + "\r\n")
      == bad_input("in.csv: line 8: ticket AB\u{2043}1 is listed twice")
  })
}
