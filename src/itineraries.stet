// Reads the tickets whose fares are to be divided.

import csv
import unicode
import ./money { Figure }
import ./sheet { BadRow, Code, Id, id_key, is_code }
import ./terms { Flight }

pub data Ticket { id: Text, fare: Figure, currency: Text, flights: List<Flight> }
  where flights.size > 0

data TicketRow { ticket: Id, fare: Figure, currency: Code, legs: Text }
TicketRow is csv.Csv

pub fn read_tickets(text: Str) -> List<Ticket> {
  claim if succeeds {
    every i, ticket in result {
      every j in 0..i { ticket_key(result[j].id) != ticket_key(ticket.id) }
    }
  }

  var tickets = List<Ticket>(), seen = Set<Text>()
  sheet.each_row<TicketRow>(text, row => {
    invariant every ticket in tickets { seen.has(ticket_key(ticket.id)) }

    key = ticket_key(row.ticket)
    if key.is_empty() {
      fail BadRow { message: "ticket: must have more than dashes" }
    }

    if not seen.add(key) {
      fail BadRow { message: "ticket {row.ticket} is listed twice" }
    }

    flights = read_flights(row.legs)
    tickets.push(Ticket { id: row.ticket, fare: row.fare, currency: row.currency, flights })
  })

  tickets
}

// `id_key` turns other dashes into '-', but not the swung dash, the hyphen bullet, or the modifier
// and heavy minus signs.
const dashes: [Char; 5] = ['-', '\u{2053}', '\u{2043}', '\u{2d7}', '\u{2796}']

// Two tickets are the same if their keys are. Unlike a term's id, a ticket's number may be typed
// with or without its dashes, and with A to Z in either case.
fn ticket_key(id: Str) -> Text {
  var key = ""
  for c in id_key(id).chars {
    if not dashes.has(c) { key.push_char(c.upper_ascii()) }
  }

  unicode.nfkd(key)  // Accents that a dash kept apart have to be put in order.
}

// Reads legs such as "FRA-LHR LH; LHR-JFK BA J".
fn read_flights(legs: Str) -> List<Flight> {
  var flights = List<Flight>()
  for leg in legs.split(';') {
    flight = read_flight(leg) else fail BadRow {
      message: "leg {flights.size + 1} must look like LHR-JFK BA, or with a class LHR-JFK BA J",
    }

    flights.push(flight)
  }

  flights
}

fn read_flight(leg: Str) -> Flight? {
  words = leg.words().list()
  if not (2 <= words.size <= 3) { return none }
  (from, some(to)) = words[0].cut('-') else return none
  if not (is_code(from) and is_code(to) and words[1..].all(word => is_code(word))) { return none }
  Flight { carrier: words[1], from, to, class: words.get(2) }
}
