// Takes one ticket from the tables to its settlements, and keeps every step for the report.

import ./division { Weight }
import ./itineraries { Ticket }
import ./money { Amount, Currency }
import ./proration { Leg, Proration }
import ./settlement { Carrier, Earning, Settlement }
import ./sheet { BadRow }
import ./tables { Tables }
import ./terms { Applied, Flight, Terms }

// A flight, and what the tables say about it.
pub data PricedLeg {
  flight: Flight,
  carrier: Carrier,
  weight: Weight,
  minimum: Applied?,
  agreement: Applied?,
}

pub data Working {
  fare: Amount,
  currency: Currency,
  legs: List<PricedLeg>,
  proration: Proration,
  settlements: List<Settlement>,
}

// Fails with the reason if the ticket has to be refused.
pub fn work_out(ticket: Ticket, known: Tables) -> Working fails BadRow {
  claim if succeeds {
    result.proration.shares.size == ticket.flights.size
      and result.proration.shares.sum() == result.fare
      and result.settlements.sum(each => each.share) == result.fare
  }

  claim if succeeds {
    result.legs.size == ticket.flights.size
      and every i, leg in result.legs { result.proration.shares[i] >= (leg.minimum?.amount else 0) }
  }

  currency = tables.find_currency(known.currencies, ticket.currency)
  fare = tables.amount_in(currency, ticket.fare)
  var priced = List<PricedLeg>()
  for flight in ticket.flights {
    carrier = tables.find_carrier(known.carriers, flight.carrier)
    weight = known.weight(flight.from, flight.to)
      else fail BadRow { message: "{flight.route()} isn't in weights.csv" }
    minimum = best_term(known.minimums, flight, fare, currency)

    // A ticket's only leg takes the whole fare, whatever was agreed.
    is_only_leg = ticket.flights.size == 1
    agreement = if is_only_leg { none } else { best_term(known.agreements, flight, fare, currency) }
    priced.push(PricedLeg { flight, carrier, weight, minimum, agreement })
  }

  divided = divide_fare(fare, currency, priced)
  var earnings = List<Earning>()
  for i, share in divided.shares { earnings.push(Earning { carrier: priced[i].carrier, share }) }

  settlements = settlement.settle(currency, earnings) catch e {
    fail BadRow { message: "{e.carrier}'s share is too large to convert" }
  }

  Working { fare, currency, legs: priced, proration: divided, settlements }
}

fn best_term(listed: Terms, flight: Flight, fare: Amount, currency: Currency) -> Applied? {
  scope = try terms.most_specific(listed, flight)
  term = listed.get(scope) else panic("the most specific scope is one of those listed")
  applied = term.apply(fare, currency)
    else fail BadRow { message: "{term.id} is too large to convert to {currency.code}" }
  applied
}

fn divide_fare(fare: Amount, currency: Currency, priced: [PricedLeg]) -> Proration {
  legs = priced.map(leg => Leg {
    weight: leg.weight,
    minimum: leg.minimum?.amount else 0,
    granted: leg.agreement?.amount,
  })

  // No sum that proration works out is larger than this one.
  var most_owed = 0
  for leg in legs {
    most_owed = most_owed.checked_add(leg.with_agreement().floor())
      else fail BadRow { message: "its agreements and minimums are too large to add up" }
  }

  proration.prorate(fare, legs) catch _ {
    minimums = currency.money(legs.sum(leg => leg.minimum))
    fail BadRow {
      message: "its legs' minimums add up to {minimums}, more than the fare of {currency.money(fare)}",
    }
  }
}
