import ./samples

const header = "ticket,fare,currency,legs\n"

fn problem(rows: Str) -> Text {
  _ = read_tickets(header + rows) catch e { return "{e.line}: {e.message}" }
  "none"
}

test "a ticket's legs are read in order, with or without a class" {
  expect read_tickets(header + "T 1,12.5,USD,FRA-LHR LH;  LGW-JFK BA J\n") == [
    Ticket {
      id: "T 1",
      fare: 12.5,
      currency: "USD",
      flights: [
        Flight { carrier: "LH", from: "FRA", to: "LHR" },
        Flight { carrier: "BA", from: "LGW", to: "JFK", class: "J" },
      ],
    },
  ]
}

test "a ticket can't be listed twice" {
  expect problem("T,1,USD,FRA-LHR LH\nT,2,USD,LHR-JFK BA") == "3: ticket T is listed twice"
}

test "a character that can't be seen doesn't make a ticket a new one" {
  for twin in ["T 1\u{a0}", "\u{feff}T 1", "T\u{a0}1", "T \u{200b}1", "T\u{ad} 1", "T  1", "T1"] {
    expect problem("T 1,1,USD,FRA-LHR LH\n{twin},1,USD,FRA-LHR LH")
      == "3: ticket {twin} is listed twice"
  }

  expect problem("T-1,1,USD,FRA-LHR LH\nT1,1,USD,FRA-LHR LH\nTé1,1,USD,FRA-LHR LH") == "none"
}

test "a pasted hyphen or accent doesn't make a ticket a new one" {
  for (id, twin) in [("220-1001", "220\u{2011}1001"), ("T\u{e9}1", "Te\u{301}1")] {
    expect problem("{id},1,USD,FRA-LHR LH\n{twin},1,USD,FRA-LHR LH")
      == "3: ticket {twin} is listed twice"
  }
}

test "no ticket is paid twice under ids that look the same" {
  for (id, twin) in samples.twin_ids() {
    expect problem("{id},1,USD,FRA-LHR LH\n{twin},1,USD,FRA-LHR LH")
      == "3: ticket {twin} is listed twice"
  }
}

test "a ticket number that's written two ways is a repeat" {
  expect problem("125-2412345678,1,USD,FRA-LHR LH\n1252412345678,1,USD,FRA-LHR LH")
    == "3: ticket 1252412345678 is listed twice"
  expect problem("ab-1,1,USD,FRA-LHR LH\nT2,1,USD,FRA-LHR LH\nAB1,1,USD,FRA-LHR LH")
    == "4: ticket AB1 is listed twice"
}

test "a ticket's id can't be just dashes" {
  id = each("-", "--", "- \u{2014}\u{200b}")
  expect problem("{id},1,USD,FRA-LHR LH") == "2: ticket: must have more than dashes"
}

test "a ticket is never dropped because of a stray quote or line ending" {
  notes = "ticket,fare,currency,legs,note\n"
  for note in ["\"open\n", "5\" wide\n", "cut\r"] {
    expect read_tickets(
      "{notes}A,1,USD,FRA-LHR LH,{note}B,1,USD,FRA-LHR LH,\n"
    ) fails sheet.BadLine { line: 2, .. }
  }
}

test "a ticket is never dropped because of two ditto marks" {
  rows = "A,1,USD,FRA-LHR LH,group\nB,1,USD,FRA-LHR LH,\"\nC,1,USD,FRA-LHR LH,\"\n"
  expect read_tickets("ticket,fare,currency,legs,note\n{rows}") fails sheet.BadLine { line: 3, .. }
}

test "every row that isn't blank is a ticket, in order" (rows: List<u16?>) {
  var text = copy header, expected = List<Text>()
  for i, row in rows {
    if row is some(fare) {
      text.add("#{i},{fare},USD,FRA-LHR LH\n")
      expected.push("#{i} {fare}.0000")
    } else {
      text.add(if i % 2 == 0 { ",,,\r\n" } else { "\n" })
    }
  }

  expect read_tickets(text).map(ticket => "{ticket.id} {ticket.fare}") == expected
}

test "a negative fare is refused" {
  expect problem("T,-1,USD,FRA-LHR LH") == "2: fare: must be at least 0"
}

test "a malformed leg is named" {
  message = "must look like LHR-JFK BA, or with a class LHR-JFK BA J"
  expect problem("T,1,USD,") == "2: leg 1 {message}"
  for leg in ["", "LHR-JFK", "LHR JFK BA", "LHR- BA", "LHR-JFK-HND BA", "LHR-JFK ba", "A-B C D E"] {
    expect problem("T,1,USD,FRA-LHR LH;{leg}") == "2: leg 2 {message}"
  }
}
