// Agreements and minimums. Both are terms: an amount or a percentage, for the legs in some scope.

import ./money { Amount, Conversion, Currency, Direction, FourPlaces }

// One leg of an itinerary.
pub data Flight { carrier: Text, from: Text, to: Text, class: Text? = none }

pub fn Flight.route(self) -> Text { "{@from}-{@to}" }

// The conditions that a flight has to meet. A none matches anything.
pub data Scope { carrier: Text? = none, from: Text? = none, to: Text? = none, class: Text? = none }

pub type Percent = FourPlaces where 0 <= it <= 100
pub type Value = fixed(Amount, Currency) | percent(Percent)
pub data Term { id: Text, value: Value }

// No two terms have the same scope, so one of those that cover a flight is the most specific.
pub type Terms = Map<Scope, Term>

pub spec fn covers(scope: Scope, flight: Flight) -> Bool {
  (scope.carrier is none or scope.carrier == flight.carrier)
    and (scope.from is none or scope.from == flight.from)
    and (scope.to is none or scope.to == flight.to)
    and (scope.class is none or scope.class == flight.class)
}

// Whether `scope` is `other`, or wins over it. More conditions beat fewer, and among as many, the
// carrier counts first, then the origin, the destination and the class.
pub spec fn is_as_specific(scope: Scope, other: Scope) -> Bool {
  if condition_count(scope) != condition_count(other) {
    return condition_count(scope) > condition_count(other)
  }

  if (scope.carrier is none) != (other.carrier is none) { return other.carrier is none }
  if (scope.from is none) != (other.from is none) { return other.from is none }
  if (scope.to is none) != (other.to is none) { return other.to is none }
  scope == other
}

spec fn condition_count(scope: Scope) -> Int {
  (if scope.carrier is none { 0 } else { 1 })
    + (if scope.from is none { 0 } else { 1 })
    + (if scope.to is none { 0 } else { 1 })
    + (if scope.class is none { 0 } else { 1 })
}

// The conditions that a scope names, as a bit each.
const by_carrier = 8
const by_from = 4
const by_to = 2
const by_class = 1

// Every set of conditions, most specific first.
const precedence: [u8; 16] = [
  0b1111,
  0b1110, 0b1101, 0b1011, 0b0111,
  0b1100, 0b1010, 0b1001, 0b0110, 0b0101, 0b0011,
  0b1000, 0b0100, 0b0010, 0b0001,
  0b0000,
]

// Returns the scope of the most specific term that covers the flight.
pub fn most_specific(terms: Terms, flight: Flight) -> Scope? {
  claim if result is some(best) { terms.has(best) and covers(best, flight) }
  claim every scope, _ in terms {
    if covers(scope, flight) { result is some(best) and is_as_specific(best, scope) }
  }

  for conditions in precedence {
    if (conditions & by_class) != 0 and flight.class is none { continue }
    scope = Scope {
      carrier: if (conditions & by_carrier) != 0 { flight.carrier } else { none },
      from: if (conditions & by_from) != 0 { flight.from } else { none },
      to: if (conditions & by_to) != 0 { flight.to } else { none },
      class: if (conditions & by_class) != 0 { flight.class } else { none },
    }

    if terms.has(scope) { return scope }
  }

  none
}

// A term as it applies to one fare. `conversion` is present if the term is in another currency.
pub data Applied { term: Term, amount: Amount, conversion: Conversion? = none }

const hundred_percent = 1_000_000  // in a Percent's units

// Works out what the term comes to in the fare's currency. Returns none if that's too large.
// `direction` is only for an amount in another currency.
pub fn Term.apply(self, fare: Amount, currency: Currency, direction: Direction) -> Applied? {
  claim (result is not none) == (worth(self, fare, currency, direction) <= Int.max_value())
  claim if result is some(applied) { is_applied(applied, self, fare, currency, direction) }

  match @value {
    // Rounding down means that percentages that add up to 100 never overdraw the fare.
    :percent(percent) => {
      amount = fare.mul_div(percent.units, hundred_percent, :floor) else never
      Applied { term: self, amount }
    }
    :fixed(amount, own) if own == currency => Applied { term: self, amount }
    :fixed(amount, own) => {
      conversion = try money.convert(amount, own, currency, direction)
      Applied { term: self, amount: conversion.rounded, conversion }
    }
  }
}

// What a term comes to, in the smallest unit of the fare's currency.
pub spec fn worth(term: Term, fare: Int, currency: Currency, direction: Direction) -> Int {
  match term.value {
    :percent(percent) => fare * percent.units / (100 * 10_000)
    :fixed(amount, own) => money.converted(amount, own, currency, direction)
  }
}

// An amount in another currency keeps its conversion, so that its rounding can be shown.
pub spec fn is_applied(
  applied: Applied,
  term: Term,
  fare: Int,
  currency: Currency,
  direction: Direction,
) -> Bool {
  applied.term == term
    and applied.amount == worth(term, fare, currency, direction)
    and if term.value is :fixed(amount, own) and own != currency {
      applied.conversion is some(made)
        and money.is_conversion_of(made, amount, own, currency, direction)
    } else {
      applied.conversion is none
    }
}
