const header = "ticket,fare,currency,legs\n"

fn problem(rows: Str) -> Text {
  _ = read_tickets(header + rows) catch e { return "{e.line}: {e.message}" }
  "none"
}

test "a ticket's legs are read in order, with or without a class" {
  expect read_tickets(header + "T 1,12.5,USD,FRA-LHR LH;  LGW-JFK BA J\n") == [
    Ticket {
      id: "T 1",
      fare: 12.5,
      currency: "USD",
      flights: [
        Flight { carrier: "LH", from: "FRA", to: "LHR" },
        Flight { carrier: "BA", from: "LGW", to: "JFK", class: "J" },
      ],
    },
  ]
}

test "a ticket can't be listed twice" {
  expect problem("T,1,USD,FRA-LHR LH\nT,2,USD,LHR-JFK BA") == "3: ticket T is listed twice"
}

test "a negative fare is refused" {
  expect problem("T,-1,USD,FRA-LHR LH") == "2: fare: must be at least 0"
}

test "a malformed leg is named" {
  message = "must look like LHR-JFK BA, or with a class LHR-JFK BA J"
  expect problem("T,1,USD,") == "2: leg 1 {message}"
  for leg in ["", "LHR-JFK", "LHR JFK BA", "LHR- BA", "LHR-JFK-HND BA", "LHR-JFK ba", "A-B C D E"] {
    expect problem("T,1,USD,FRA-LHR LH;{leg}") == "2: leg 2 {message}"
  }
}
