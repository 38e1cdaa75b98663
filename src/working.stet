// Takes one ticket from the tables to its settlements and bills, and keeps every step for the
// report.

part rules

import ./clearing { Billing }
import ./division { Weight }
import ./itineraries { Issuer, Listing, Ticket }
import ./money { Amount, Currency, Direction }
import ./proration { Leg, Proration }
import ./settlement { Carrier, Earning, Settlement }
import ./tables { Tables }
import ./terms { Applied, Flight, Term, Terms }

// A flight, and what the tables say about it.
pub data PricedLeg {
  flight: Flight,
  carrier: Carrier,
  weight: Weight,
  minimum: Applied?,
  agreement: Applied?,
}

pub data Working {
  fare: Amount,
  currency: Currency,
  legs: List<PricedLeg>,
  proration: Proration,
  settlements: List<Settlement>,
}

// A ticket's working, and what its issuer owes for it.
pub data Cleared { work: Working, billing: Billing }

// Why a ticket can't be settled. The run goes on without it.
pub data Refusal { reason: Text }

pub fn work_out(ticket: Ticket, known: Tables) -> Working fails Refusal {
  claim terminates
  claim if is_payable(ticket, known) { succeeds }
  claim if succeeds { has_fare_of(result, ticket, known) }
  claim if succeeds {
    are_priced(result.legs, ticket.flights, known, result.fare, result.currency)
  }

  // So all that `prorate` claims is true of the ticket's own fare and terms.
  claim if succeeds {
    result.proration == proration.prorate(result.fare, terms_of(result.legs))
  }

  claim if succeeds {
    result.proration.shares.size == ticket.flights.size
      and result.proration.shares.sum() == result.fare
      and result.settlements.sum(each => each.share) == result.fare
  }

  claim if succeeds {
    result.legs.size == ticket.flights.size
      and every i, leg in result.legs { result.proration.shares[i] >= (leg.minimum?.amount else 0) }
  }

  claim if succeeds {
    every i, flight in ticket.flights {
      meets_stated_minimum(result.proration.shares[i], result.currency, flight, known)
    }
  }

  claim if succeeds { are_agreements_paid(result) }
  claim if succeeds {
    are_carriers_paid(result.settlements, result.legs, result.proration.shares, result.currency)
  }

  currency = known.currencies.get(ticket.currency)
    else fail Refusal { reason: tables.unknown_currency(ticket.currency) }
  fare = currency.amount_of(ticket.fare)
    else fail Refusal { reason: tables.too_many_decimals(ticket.fare, currency) }
  priced = price_legs(ticket.flights, known, fare, currency)
  proof owed_as_listed(priced, ticket.flights, known, fare, currency)
  divided = divide_fare(fare, currency, priced)
  settlements = pay_carriers(currency, priced, divided.shares)
  Working { fare, currency, legs: priced, proration: divided, settlements }
}

// Works the ticket out, and bills its issuer in the currency `to`.
pub fn clear(listing: Listing<Issuer>, known: Tables, to: Currency) -> Cleared fails Refusal {
  claim terminates
  claim if is_payable(listing.ticket, known) and is_billable(listing, known, to) { succeeds }

  // Clearing changes nothing in the working, so all that `work_out` claims is true of it.
  claim if succeeds { result.work == work_out(listing.ticket, known) }
  claim if succeeds { is_billed(result, listing.issuer, known, to) }
  claim if succeeds {
    work = result.work
    are_carriers_owed(result.billing, work.legs, work.proration.shares, work.currency)
  }

  work = work_out(listing.ticket, known)
  if not known.carriers.has(listing.issuer) {
    fail Refusal { reason: tables.unknown_carrier(listing.issuer) }
  }

  billing = bill_issuer(listing.issuer, work.settlements, work.currency, to)
  proof owed_as_paid(billing, work.settlements, work.legs, work.proration.shares, work.currency)
  Cleared { work, billing }
}

fn price_legs(
  flights: [Flight],
  known: Tables,
  fare: Amount,
  currency: Currency,
) -> List<PricedLeg> {
  claim if every flight in flights { can_price(flight, flights.size, known, fare, currency) } {
    succeeds
  }

  claim if succeeds { are_priced(result, flights, known, fare, currency) }

  // A ticket's only leg takes the whole fare, whatever was agreed.
  is_only_leg = flights.size == 1
  var priced = List<PricedLeg>()
  for at, flight in flights {
    invariant priced.size == at
    invariant every i in 0..at {
      is_priced(priced[i], flights[i], flights.size, known, fare, currency)
    }

    carrier = tables.find_carrier(known.carriers, flight.carrier)
      else fail Refusal { reason: tables.unknown_carrier(flight.carrier) }
    weight = known.weight(flight.from, flight.to)
      else fail Refusal { reason: "{flight.route()} isn't in weights.csv" }

    // A minimum that's rounded down would be worth less than it states.
    minimum = best_term(known.minimums, flight, fare, currency, :up)
    agreement = if is_only_leg {
      none
    } else {
      best_term(known.agreements, flight, fare, currency, :nearest)
    }

    priced.push(PricedLeg { flight, carrier, weight, minimum, agreement })
  }

  priced
}

fn best_term(
  listed: Terms,
  flight: Flight,
  fare: Amount,
  currency: Currency,
  direction: Direction,
) -> Applied? {
  claim succeeds
    == (worth_of(term_for(listed, flight), fare, currency, direction) <= Int.max_value())
  claim if succeeds {
    is_application(result, term_for(listed, flight), fare, currency, direction)
  }

  scope = try terms.most_specific(listed, flight)
  term = listed.get(scope) else panic("the most specific scope is one of those listed")
  applied = term.apply(fare, currency, direction)
    else fail Refusal { reason: "{term.id} is too large to convert to {currency.code}" }
  applied
}

fn divide_fare(fare: Amount, currency: Currency, priced: [PricedLeg]) -> Proration {
  require priced.size > 1 or (priced.size == 1 and priced[0].agreement is none)
  claim if priced.sum(leg => leg.minimum?.amount else 0) <= fare
      and priced.sum(leg => most_for(leg)) <= Int.max_value() {
    succeeds
  }

  claim if succeeds { result == proration.prorate(fare, terms_of(priced)) }

  legs = priced.map(leg => Leg {
    weight: leg.weight,
    minimum: leg.minimum?.amount else 0,
    granted: leg.agreement?.amount,
  })

  prove legs == terms_of(priced)

  // No sum that proration works out is larger than this one.
  var most_owed = 0
  for at, leg in legs {
    invariant most_owed == priced[..at].sum(each => most_for(each))

    most_owed = most_owed.checked_add(leg.with_agreement().floor())
      else fail Refusal { reason: "its agreements and minimums are too large to add up" }
  }

  proration.prorate(fare, legs) catch _ {
    minimums = currency.money(legs.sum(leg => leg.minimum))
    fail Refusal {
      reason: "its legs' minimums add up to {minimums}, more than the fare of {currency.money(fare)}",
    }
  }
}

fn pay_carriers(currency: Currency, priced: [PricedLeg], shares: [Int]) -> List<Settlement> {
  require shares.size == priced.size
  proved require every a in priced {
    every b in priced { a.carrier.code != b.carrier.code or a.carrier == b.carrier }
  }

  claim if every leg in priced {
    money.is_convertible(shares.sum(), currency, leg.carrier.currency)
  } {
    succeeds
  }

  claim if succeeds { result.sum(each => each.share) == shares.sum() }
  claim if succeeds { are_carriers_paid(result, priced, shares, currency) }

  var earnings = List<Earning>()
  for i, share in shares {
    invariant earnings.size == i
    invariant every j in 0..i {
      earnings[j].carrier == priced[j].carrier and earnings[j].share == shares[j]
    }

    invariant earnings.sum(each => each.share) == shares[..i].sum()
    invariant every leg in priced {
      settlement.earned_by(leg.carrier, earnings) == flown_by(leg.carrier.code, priced[..i], shares)
    }

    earnings.push(Earning { carrier: priced[i].carrier, share })
  }

  prove every earning in earnings {
    if money.is_convertible(shares.sum(), currency, earning.carrier.currency) {
      money.is_convertible(
        settlement.earned_by(earning.carrier, earnings),
        currency,
        earning.carrier.currency,
      )
    }
  } by {
    money.less_is_convertible(
      settlement.earned_by(earning.carrier, earnings),
      shares.sum(),
      currency,
      earning.carrier.currency,
    )
  }

  settlement.settle(currency, earnings) catch e {
    fail Refusal { reason: "{e.carrier}'s share is too large to convert" }
  }
}

fn bill_issuer(
  issuer: Text,
  settlements: [Settlement],
  currency: Currency,
  to: Currency,
) -> Billing {
  spec fare = settlements.sum(each => each.share)
  prove every each in settlements {
    if money.is_convertible(fare, currency, to) { money.is_convertible(each.share, currency, to) }
  } by {
    money.less_is_convertible(each.share, fare, currency, to)
  }

  clearing.bill(issuer, settlements, currency, to) catch e {
    fail Refusal { reason: "{e.carrier}'s bill is too large to convert" }
  }
}
