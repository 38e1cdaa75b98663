// Reads the tickets whose fares are to be divided.

import csv
import format { Flat }
import ./ids { Id, has_lost_its_number, ticket_key }
import ./money { Figure }
import ./sheet { BadRow, Code, is_code, listed_twice }
import ./terms { Flight }

pub data Ticket { id: Text, fare: Figure, currency: Text, flights: List<Flight> }
  where flights.size > 0

// A ticket as its file lists it. `I` is `Issuer` in a run that clears, and otherwise `NoIssuer`.
pub data Listing<I> { ticket: Ticket, issuer: I }

// The carrier that holds the fare.
pub type Issuer = Code

// A Flat field has its record's columns in place of its own. So this needs none, and a column
// that's named issuer is ignored like any other.
pub type NoIssuer = Flat<NoColumns>

pub data NoColumns {}
NoColumns is csv.Csv

data TicketRow<I> { ticket: Id, issuer: I, fare: Figure, currency: Code, legs: Text }
TicketRow<I: csv.Csv> is csv.Csv

// Reads a run's files one after another, so that no ticket is accepted from two of them.
pub type Reader { pub readonly seen: Set<Text> = Set() }

pub fn Reader.new() -> Reader { Reader {} }

// Returns the tickets in the next file.
pub fn Reader.read_tickets<I: csv.Csv + Owned + Copy>(edit self, text: Str) -> List<Listing<I>> {
  claim if succeeds { has_no_repeats(result) }

  // None of them was seen before, and nothing that was seen is forgotten.
  claim if succeeds {
    every listing in result {
      @seen.has(key_of(listing)) and not (old @seen).has(key_of(listing))
    }
  }

  claim every key in old @seen { @seen.has(key) }

  var listings = List<Listing<I>>()
  sheet.each_row<TicketRow<I>>(text, row => {
    invariant every listing in listings { @seen.has(key_of(listing)) }

    listings.push(Listing { ticket: read_ticket(row, edit @seen), issuer: row.issuer })
  })

  listings
}

pub spec fn key_of<I>(listing: Listing<I>) -> Text { ticket_key(listing.ticket.id) }

pub spec fn has_no_repeats<I>(listings: [Listing<I>]) -> Bool {
  every i, listing in listings {
    every j in 0..i { key_of(listings[j]) != key_of(listing) }
  }
}

// `seen` has the keys of the tickets so far.
fn read_ticket<I>(row: TicketRow<I>, edit seen: Set<Text>) -> Ticket {
  key = ticket_key(row.ticket)
  if key.is_empty() {
    fail BadRow { message: "ticket: must have more than dashes" }
  }

  if has_lost_its_number(row.ticket) {
    fail BadRow { message: "ticket {row.ticket} has lost its number" }
  }

  if not seen.add(key) { fail listed_twice("ticket {row.ticket}") }

  flights = read_flights(row.legs)
  Ticket { id: row.ticket, fare: row.fare, currency: row.currency, flights }
}

// Reads legs such as "FRA-LHR LH; LHR-JFK BA J".
fn read_flights(legs: Str) -> List<Flight> {
  var flights = List<Flight>()
  for leg in legs.split(';') {
    flight = read_flight(leg) else fail BadRow {
      message: "leg {flights.size + 1} must look like LHR-JFK BA, or with a class LHR-JFK BA J",
    }

    flights.push(flight)
  }

  flights
}

fn read_flight(leg: Str) -> Flight? {
  words = leg.words().list()
  if not (2 <= words.size <= 3) { return none }
  (from, some(to)) = words[0].cut('-') else return none
  if not (is_code(from) and is_code(to) and words[1..].all(word => is_code(word))) { return none }
  Flight { carrier: words[1], from, to, class: words.get(2) }
}
