// The terms in which `work_out` and `clear` claim that a ticket's working follows from the tables.
part of working

spec fn has_fare_of(work: Working, ticket: Ticket, known: Tables) -> Bool {
  known.currencies.get(ticket.currency) == work.currency
    and money.is_whole_in(work.currency, ticket.fare)
    and work.fare == money.units_in(work.currency, ticket.fare)
}

spec fn term_for(listed: Terms, flight: Flight) -> Term? {
  scope = terms.most_specific(listed, flight) else return none
  listed.get(scope)
}

spec fn agreement_for(known: Tables, flight: Flight, leg_count: Int) -> Term? {
  if leg_count > 1 { term_for(known.agreements, flight) } else { none }
}

spec fn weight_for(known: Tables, flight: Flight) -> Weight? {
  if known.weights.has((flight.from, flight.to)) {
    known.weights.get((flight.from, flight.to))
  } else {
    known.weights.get((flight.to, flight.from))
  }
}

spec fn is_application(
  applied: Applied?,
  term: Term?,
  fare: Int,
  currency: Currency,
  direction: Direction,
) -> Bool {
  listed = term else return applied is none
  applied is some(found) and terms.is_applied(found, listed, fare, currency, direction)
}

// Whether the leg has its flight's carrier and weight, and its most specific terms.
spec fn is_priced(
  leg: PricedLeg,
  flight: Flight,
  leg_count: Int,
  known: Tables,
  fare: Int,
  currency: Currency,
) -> Bool {
  leg.flight == flight
    and leg.carrier.code == flight.carrier
    and known.carriers.get(flight.carrier) == leg.carrier.currency
    and weight_for(known, flight) == leg.weight
    and is_application(leg.minimum, term_for(known.minimums, flight), fare, currency, :up)
    and is_application(
      leg.agreement,
      agreement_for(known, flight, leg_count),
      fare,
      currency,
      :nearest,
    )
}

spec fn are_priced(
  legs: [PricedLeg],
  flights: [Flight],
  known: Tables,
  fare: Int,
  currency: Currency,
) -> Bool {
  legs.size == flights.size and every i, flight in flights {
    is_priced(legs[i], flight, flights.size, known, fare, currency)
  }
}

spec fn terms_of(legs: [PricedLeg]) -> [Leg] {
  legs.map(leg => Leg {
    weight: leg.weight,
    minimum: if leg.minimum is some(applied) { applied.amount } else { 0 },
    granted: if leg.agreement is some(applied) { applied.amount } else { none },
  })
}

// Whether the share is worth the amount that the flight's minimum states, with no rounding at all.
spec fn meets_stated_minimum(
  share: Int,
  currency: Currency,
  flight: Flight,
  known: Tables,
) -> Bool {
  if term_for(known.minimums, flight) is some(term) and term.value is :fixed(amount, own) {
    money.is_worth_at_least(share, currency, amount, own)
  }
}

// Whether each leg gets what its agreement grants, unless that's shown as set aside. It gets more
// only to reach its minimum, or if every leg has a standing agreement.
spec fn are_agreements_paid(work: Working) -> Bool {
  shares = work.proration.shares
  breaches = work.proration.breaches
  shares.size == work.legs.size and breaches.size == work.legs.size and every i, leg in work.legs {
    if leg.agreement is some(granted) and breaches[i] is none {
      shares[i] >= granted.amount
        and (shares[i] == max(granted.amount, leg.minimum?.amount else 0)
          or every j, other in work.legs { other.agreement is not none and breaches[j] is none })
    }
  }
}

// The shares of the legs that the carrier with this code flew.
spec fn flown_by(code: Text, legs: [PricedLeg], shares: [Int]) -> Int {
  range_list(0, legs.size).sum(i => {
    if legs.get(i)?.carrier.code == code { shares.get(i) else 0 } else { 0 }
  })
}

// Whether each carrier that flew, and no other, is paid once for its own legs, in its own currency.
spec fn are_carriers_paid(
  settlements: [Settlement],
  legs: [PricedLeg],
  shares: [Int],
  currency: Currency,
) -> Bool {
  (every leg in legs { settlements.any(each => each.carrier == leg.carrier) })
    and every i, each in settlements {
      legs.any(leg => leg.carrier == each.carrier)
        and (every j in 0..i { settlements[j].carrier.code != each.carrier.code })
        and each.share == flown_by(each.carrier.code, legs, shares)
        and money.is_conversion_of(each.paid, each.share, currency, each.carrier.currency, :nearest)
    }
}

// Whether the ticket is billed to this issuer, which is known.
spec fn is_billed(cleared: Cleared, issuer: Text, known: Tables, to: Currency) -> Bool {
  work = cleared.work
  known.carriers.has(issuer)
    and clearing.is_billing_of(cleared.billing, issuer, work.settlements, work.currency, to)
}

// Whether each carrier that flew, except the issuer, is owed once for its own legs, and no other
// is.
spec fn are_carriers_owed(
  billing: Billing,
  legs: [PricedLeg],
  shares: [Int],
  currency: Currency,
) -> Bool {
  bills = billing.bills
  (every leg in legs {
    leg.carrier.code == billing.issuer or bills.any(bill => bill.settlement.carrier == leg.carrier)
  })
    and every i, bill in bills {
      code = bill.settlement.carrier.code
      share = flown_by(code, legs, shares)
      code != billing.issuer
        and legs.any(leg => leg.carrier.code == code)
        and (every j in 0..i { bills[j].settlement.carrier.code != code })
        and money.is_conversion_of(bill.billed, share, currency, billing.currency, :nearest)
    }
}

// A ticket that clearing mustn't refuse. Its issuer is known, and its fare would fit in one bill.
spec fn is_billable(listing: Listing<Issuer>, known: Tables, to: Currency) -> Bool {
  ticket = listing.ticket
  known.carriers.has(listing.issuer)
    and known.currencies.get(ticket.currency) is some(currency)
    and money.is_convertible(money.units_in(currency, ticket.fare), currency, to)
}

// A ticket that mustn't be refused. The tables have all that it names, its fare covers its
// minimums, and its amounts fit in 63 bits.
spec fn is_payable(ticket: Ticket, known: Tables) -> Bool {
  currency = known.currencies.get(ticket.currency) else return false
  fare = money.units_in(currency, ticket.fare)
  flights = ticket.flights
  money.is_whole_in(currency, ticket.fare)
    and (every flight in flights { can_price(flight, flights.size, known, fare, currency) })
    and flights.sum(flight => least_due(flight, known, fare, currency)) <= fare
    and flights.sum(flight => most_due(flight, flights.size, known, fare, currency))
      <= Int.max_value()
}

spec fn can_price(
  flight: Flight,
  leg_count: Int,
  known: Tables,
  fare: Int,
  currency: Currency,
) -> Bool {
  known.carriers.get(flight.carrier) is some(own)
    and money.is_convertible(fare, currency, own)
    and weight_for(known, flight) is not none
    and most_due(flight, leg_count, known, fare, currency) <= Int.max_value()
}

spec fn worth_of(term: Term?, fare: Int, currency: Currency, direction: Direction) -> Int {
  if term is some(listed) { terms.worth(listed, fare, currency, direction) } else { 0 }
}

spec fn least_due(flight: Flight, known: Tables, fare: Int, currency: Currency) -> Int {
  worth_of(term_for(known.minimums, flight), fare, currency, :up)
}

spec fn most_due(
  flight: Flight,
  leg_count: Int,
  known: Tables,
  fare: Int,
  currency: Currency,
) -> Int {
  granted = worth_of(agreement_for(known, flight, leg_count), fare, currency, :nearest)
  max(granted, least_due(flight, known, fare, currency))
}

spec fn most_for(leg: PricedLeg) -> Int {
  max(leg.agreement?.amount else 0, leg.minimum?.amount else 0)
}

proof fn owed_as_listed(
  legs: [PricedLeg],
  flights: [Flight],
  known: Tables,
  fare: Int,
  currency: Currency,
) {
  require are_priced(legs, flights, known, fare, currency)
  claim legs.sum(leg => leg.minimum?.amount else 0)
    == flights.sum(flight => least_due(flight, known, fare, currency))
  claim legs.sum(leg => most_for(leg))
    == flights.sum(flight => most_due(flight, flights.size, known, fare, currency))
}

proof fn owed_as_paid(
  billing: Billing,
  settlements: [Settlement],
  legs: [PricedLeg],
  shares: [Int],
  currency: Currency,
) {
  require are_carriers_paid(settlements, legs, shares, currency)
  require clearing.is_billing_of(billing, billing.issuer, settlements, currency, billing.currency)
  claim are_carriers_owed(billing, legs, shares, currency)

  owed = settlements.filter(each => each.carrier.code != billing.issuer)
  prove owed.size == billing.bills.size
  prove every i, bill in billing.bills { bill.settlement == owed[i] }
  prove every i, each in owed {
    every j in 0..i { owed[j].carrier.code != each.carrier.code }
  }

  prove every bill in billing.bills { settlements.has(bill.settlement) }
}
