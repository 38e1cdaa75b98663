import random
import ./ids { Id }
import ./samples

data Stop { airport: Code, name: Id? }
Stop is csv.Csv

fn stops(text: Str) -> List<Text> {
  var found = List<Text>()
  each_row<Stop>(text, stop => {
    if stop.airport == "XXX" { fail BadRow { message: "no such airport" } }
    found.push("{stop.airport} {stop.name else "-"}")
  })

  found
}

fn stop_problem(text: Str) -> Text {
  samples.problem(() => { _ = stops(text) })
}

test "a spreadsheet's export is read" {
  text = "\u{feff}Note, Name ,AIRPORT\r\nhub,\"Heathrow, London\", LHR \r\n,,\r\n\r\n,,JFK\r\n"
  expect stops(text) == ["LHR Heathrow, London", "JFK -"]
  expect stops("airport,name\n").is_empty()
}

// Writes the rows with spaces or tabs around any cell, and quotes around any or all of them.
fn with_random_spaces(rows: [List<Text>], edit rng: random.Rng) -> Text {
  spaces = ["", "", " ", "  ", "\t"]
  var text = ""
  for row in rows {
    for at, cell in row {
      is_quoted = cell.has(',') or cell.has('"') or cell.has('\n') or rng.below(2) == 0
      written = if is_quoted { "\"{cell.replace("\"", "\"\"")}\"" } else { copy cell }
      if at > 0 { text.add(",") }
      text.add("{spaces[rng.below(spaces.size)]}{written}{spaces[rng.below(spaces.size)]}")
    }

    text.add(if rng.below(2) == 0 { "\n" } else { "\r\n" })
  }

  text
}

test "spaces around any cells change nothing that's read, and no line in a message" {
  rows: List<List<Text>> = [
    ["", "airport", "", "name", "a \"long\"\nnote", "", ""],
    ["", "LHR", "x", "London, \"Heathrow\" , T5", "one\n two", "", ""],
    ["", "", "", "", "", "", ""],
    ["x", "JFK", "", "", "", "", "x"],
  ]
  bad_row: List<Text> = ["", "XXX", "", "", "", "", ""]

  var rng = random.new(2)
  start = each("", "\u{feff}", "\n\r\n")
  for _ in 0..1000 {
    expect stops(start + with_random_spaces(rows, edit rng))
      == ["LHR London, \"Heathrow\" , T5", "JFK -"]

    // The first problem is the one that's given, even if the file has a stray quote further on.
    expect stop_problem("{start}{with_random_spaces(rows + [bad_row], edit rng)}\"")
      == "{7 + start.count("\n")}: no such airport"
  }
}

test "spaces don't excuse a repeated heading, or text beside a quoted cell" {
  expect stop_problem("\nairport,name, \"name\" , , \n") == "2: two columns have the same name"
  for cell in [`"A" "B"`, `"A" B`, `A "B"`] {
    expect stops("airport,name\nLHR, {cell} \n") fails BadLine { line: 2, .. }
  }
}

test "every column has to be there, even if there are no rows" {
  expect stop_problem("airport,nmae\nLHR,Heathrow\n") == "1: there's no column named name"
  expect stop_problem("LHR,Heathrow\n") == "1: there's no column named airport"
  expect stop_problem("") == "1: there's no column named airport"
}

test "a problem gives its line" {
  expect stop_problem("airport,name\nLHR,\n\nXXX,\n") == "4: no such airport"
  expect stop_problem("airport,name\nlhr,\n") == "2: airport: must be capital letters and digits"
  expect stop_problem("airport,name\nLHR\n")
    == "2: a row has a different number of cells than the header"
}

test "a name can't put a line or an escape code in the report" {
  for name in ["\"a\nb\"", "\"a\rb\"", "a\u{1b}[2J"] {
    expect stop_problem("airport,name\nLHR,{name}\n")
      == "2: name: must be printable text, and not blank"
  }
}

test "wherever two quotes are put, every row is read or the file is refused" {
  text = "before,airport,name,after\n,LHR,A,\nx,JFK,,x\n,HND,C,\n"
  for second in 0..=text.size {
    for first in 0..=second {
      found = stops("{text[..first]}\"{text[first..second]}\"{text[second..]}") catch _ { continue }
      expect found.size == 3
    }
  }
}

test "whichever notes are ditto marks, every row is read as it's written or the file is refused" {
  ending = each(["\n", "\r\n", "\r"] + samples.unusual_line_endings)
  ditto = each("\"", " \" ")
  for dittos in 0..1 << 12 {
    notes = List.filled_by(12, at => if (dittos >> at) & 1 == 1 { ditto } else { "x" })
    rows = List.filled_by(
      3,
      at => "{notes[4 * at]},A{at},{notes[4 * at + 1..4 * at + 4].join(",")},N{at}",
    )
    found = stops("a,airport,b,c,d,name\n{rows.join(ending)}") catch _ { continue }
    expect found == ["A0 N0", "A1 N1", "A2 N2"]
  }
}

test "however many quotes are put below the headings, every row is read or the file is refused" {
  var rng = random.new(1), accepted = 0
  for _ in 0..20_000 {
    var rows = ",LHR,,,,A\nx,JFK,,x,,\n,HND,,,,C\n"
    for _ in 0..2 * rng.between(2, 5) { rows.insert(rng.below(rows.size + 1), "\"") }

    found = stops("a,airport,b,c,d,name\n{rows}") catch _ { continue }
    expect found.size == 3
    accepted += 1
  }

  expect accepted > 0
}

test "a row of several lines is malformed just if it has the commas of two rows" {
  // The row has three commas of its own, so it takes three more.
  first = each(0..4)
  second = each(0..4)
  ending = each("", "\n", "\r\n")
  row = "LHR,\"{",".repeat(first)}\",\"{ending}{",".repeat(second)}\",A"
  expect stop_problem("airport,a,b,name\nJFK,,,\n{row}\n")
    == if ending != "" and first + second >= 3 {
      "3: a quoted cell seems to take in the next row"
    } else {
      "none"
    }
}

test "a heading is malformed if it has a line break and the commas of the columns that are needed" {
  expect stop_problem("airport,name,a,b,\"c,\nd\"\n")
    == "1: a quoted cell seems to take in the next row"
  expect stop_problem("airport,name,\"a,b,c,d,e\",\"f\ng\"\n") == "none"
}

test "however a file's lines end, every row is read or the file is refused" {
  endings = ["\n", "\r\n", "\r", "\n\r", "\u{0}"] + samples.unusual_line_endings
  after_headings = each(endings)
  after_rows = each(endings)
  rows = ["LHR,A,x", "JFK,B,y", "HND,C,z"][..each(1..=3)]
  text = "airport,name,note{after_headings}{rows.join(after_rows)}{each("", after_rows)}"
  found = stops(text) catch _ { return }
  expect found.size == rows.size
}

test "a heading may have any character but a control character or a line separator" {
  for code in 0..0x3000 {
    c = Char.of(u32(code)) else panic("there are no surrogates here")
    if c == '"' { continue }
    is_refused = c is not '\t' | '\r' | '\n'
      and (code < 0x20 or 0x7f <= code <= 0x9f or code is 0x2028 | 0x2029)
    expected = if is_refused {
      "3: the headings have a control character or an unusual line ending"
    } else {
      "none"
    }

    expect stop_problem("\n\nairport,name,\"{c}\"\n") == expected
    expect stop_problem("airport,name,note\nLHR,A,\"{c}\"\n") == "none"
  }
}

test "a long file with unusual line endings isn't blamed for repeating a heading" {
  ending = each(samples.unusual_line_endings)
  expect stop_problem("airport,name,note{ending}LHR,A,x{ending}JFK,A,x{ending}")
    == "1: the headings have a control character or an unusual line ending"
}

test "a note may have several lines, or many commas" {
  text = "airport,name,\"long\nnote\"\nLHR,A,\"one, two\nthree\"\nJFK,B,\"a, b, c, d\"\n"
  expect stops(text) == ["LHR A", "JFK B"]
}
