import ./samples { issued_header, read_tickets, read_with_issuers, ticket_header, ticket_problem }

test "a ticket's legs are read in order, with or without a class" {
  expect read_tickets(ticket_header + "T 1,12.5,USD,FRA-LHR LH;  LGW-JFK BA J\n") == [
    Ticket {
      id: "T 1",
      fare: 12.5,
      currency: "USD",
      flights: [
        Flight { carrier: "LH", from: "FRA", to: "LHR" },
        Flight { carrier: "BA", from: "LGW", to: "JFK", class: "J" },
      ],
    },
  ]
}

test "a ticket can't be listed twice" {
  expect ticket_problem("T,1,USD,FRA-LHR LH\nT,2,USD,LHR-JFK BA") == "3: ticket T is listed twice"
}

test "every row that isn't blank is a ticket, in order" (rows: List<u16?>) {
  var text = copy ticket_header, expected = List<Text>()
  for i, row in rows {
    if row is some(fare) {
      text.add("#{i},{fare},USD,FRA-LHR LH\n")
      expected.push("#{i} {fare}.0000")
    } else {
      text.add(if i % 2 == 0 { ",,,\r\n" } else { "\n" })
    }
  }

  expect read_tickets(text).map(ticket => "{ticket.id} {ticket.fare}") == expected
}

test "a negative fare is refused" {
  expect ticket_problem("T,-1,USD,FRA-LHR LH") == "2: fare: must be at least 0"
}

test "a malformed leg is named" {
  message = "must look like LHR-JFK BA, or with a class LHR-JFK BA J"
  expect ticket_problem("T,1,USD,") == "2: leg 1 {message}"
  for leg in ["", "LHR-JFK", "LHR JFK BA", "LHR- BA", "LHR-JFK-HND BA", "LHR-JFK ba", "A-B C D E"] {
    expect ticket_problem("T,1,USD,FRA-LHR LH;{leg}") == "2: leg 2 {message}"
  }
}

fn issuer_problem(text: Str) -> Text {
  samples.problem(() => { _ = read_with_issuers(text) })
}

test "an issuer is read only if it's asked for" {
  text = "ticket,fare,currency,legs, Issuer\nT,1,USD,FRA-LHR LH, BA \n"
  [ticket] = read_tickets(text) else panic("there's one row")
  expect read_with_issuers(text) == [Listing { ticket, issuer: "BA" }]
}

test "an issuer that's asked for has to be there, and be a code" {
  expect issuer_problem(ticket_header) == "1: there's no column named issuer"

  text = "{issued_header}T,{each("", " ", "ba", "not known")},1,USD,FRA-LHR LH\n"
  expect issuer_problem(text) == "2: issuer: must be capital letters and digits"
  expect read_tickets(text).size == 1
}

test "of a bad issuer and another bad cell, the one in the earlier column is reported" {
  expect issuer_problem("{issued_header}T,ba,-1,USD,FRA-LHR LH")
    == "2: issuer: must be capital letters and digits"
  expect issuer_problem("ticket,fare,currency,legs,issuer\nT,-1,USD,FRA-LHR LH,ba")
    == "2: fare: must be at least 0"
}

test "a ticket is a repeat whoever issued each copy" {
  expect issuer_problem("{issued_header}t-1,LH,1,USD,FRA-LHR LH\nT1,BA,1,USD,FRA-LHR LH")
    == "3: ticket T1 is listed twice"
}

fn expect_repeat_from_earlier_file<I: csv.Csv + Owned + Copy>() {
  var reader = Reader()
  expect reader.read_tickets<I>("{issued_header}ab-1,LH,1,USD,FRA-LHR LH").size == 1
  expect reader.read_tickets<I>("{issued_header}ab-2,LH,1,USD,FRA-LHR LH").size == 1

  twin = each("ab-1", "AB1", "a\u{2011}b 1")
  expect reader.read_tickets<I>(
    "{issued_header}ab-3,BA,1,USD,FRA-LHR LH\n{twin},BA,2,GBP,LHR-JFK BA"
  ) fails sheet.BadLine { line: 3, .. }
}

test "a ticket is a repeat if any earlier file had it" {
  expect_repeat_from_earlier_file<NoIssuer>()
  expect_repeat_from_earlier_file<Issuer>()
}
