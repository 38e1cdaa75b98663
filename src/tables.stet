// The tables that revenue staff supply. Each is checked in full as it's read.

import csv
import ./division { Weight }
import ./ids { Id, reading_key }
import ./money { Currency, Decimals, Figure, Rate }
import ./settlement { Carrier }
import ./sheet { BadRow, Code, each_row, listed_twice }
import ./terms { Percent, Scope, Term, Terms, Value }

pub type Currencies = Map<Text, Currency>
pub type Carriers = Map<Text, Currency>  // what each carrier is paid in
pub type Weights = Map<(Text, Text), Weight>

pub data Tables {
  currencies: Currencies,
  carriers: Carriers,
  weights: Weights,
  agreements: Terms,
  minimums: Terms,
}

// A route has the same weight both ways, unless the way back is listed too.
pub fn Tables.weight(self, from: Text, to: Text) -> Weight? {
  @weights.get((from, to)) else @weights.get((to, from))
}

data CurrencyRow { currency: Code, decimals: Decimals, rate: Rate }
CurrencyRow is csv.Csv

pub fn read_currencies(text: Str) -> Currencies {
  var currencies = Currencies()
  each_row<CurrencyRow>(text, row => {
    if currencies.has(row.currency) { fail listed_twice(row.currency) }
    currencies[row.currency] = Currency {
      code: row.currency,
      decimals: row.decimals,
      rate: row.rate,
    }
  })

  currencies
}

data CarrierRow { carrier: Code, currency: Code }
CarrierRow is csv.Csv

pub fn read_carriers(text: Str, currencies: Currencies) -> Carriers {
  var carriers = Carriers()
  each_row<CarrierRow>(text, row => {
    if carriers.has(row.carrier) { fail listed_twice(row.carrier) }
    carriers[row.carrier] = currencies.get(row.currency)
      else fail BadRow { message: unknown_currency(row.currency) }
  })

  carriers
}

data WeightRow { from: Code, to: Code, weight: Weight }
WeightRow is csv.Csv

pub fn read_weights(text: Str) -> Weights {
  var weights = Weights()
  each_row<WeightRow>(text, row => {
    if weights.has((row.from, row.to)) { fail listed_twice("{row.from}-{row.to}") }
    weights[(row.from, row.to)] = row.weight
  })

  weights
}

data TermRow {
  id: Id,
  carrier: Code?,
  from: Code?,
  to: Code?,
  class: Code?,
  percent: Percent?,
  amount: Figure?,
  currency: Code?,
}

TermRow is csv.Csv

// Reads the agreements or the minimums.
pub fn read_terms(
  text: Str,
  currencies: Currencies,
  carriers: Carriers,
  weights: Weights,
) -> Terms {
  claim if succeeds { are_airports_listed(result, weights) }

  airports = airports_in(weights)
  var found = Terms(), keys = Set<Text>()
  each_row<TermRow>(text, row => {
    if not keys.add(reading_key(row.id)) { fail listed_twice(row.id) }
    if row.carrier is some(code) and not carriers.has(code) {
      fail BadRow { message: unknown_carrier(code) }
    }

    if row.from is some(code) { check_airport(airports, code) }
    if row.to is some(code) { check_airport(airports, code) }

    scope = Scope { carrier: row.carrier, from: row.from, to: row.to, class: row.class }
    if found.get(scope) is some(other) {
      fail BadRow { message: "{row.id} covers the same legs as {other.id}" }
    }

    found[scope] = Term { id: row.id, value: row.value(currencies) }
  })

  found
}

fn airports_in(weights: Weights) -> Set<Text> {
  claim every airport in result { is_on_a_route(airport, weights) }

  var airports = Set<Text>()
  for (from, to), _ in weights {
    airports.add(from)
    airports.add(to)
  }

  airports
}

fn check_airport(airports: Set<Text>, code: Str) {
  if not airports.has(code) { fail BadRow { message: "{code} isn't in weights.csv" } }
}

fn TermRow.value(self, currencies: Currencies) -> Value {
  match (@percent, @amount, @currency) {
    (some(percent), none, none) => :percent(percent)
    (none, some(figure), some(code)) => {
      currency = currencies.get(code) else fail BadRow { message: unknown_currency(code) }
      amount = currency.amount_of(figure)
        else fail BadRow { message: too_many_decimals(figure, currency) }
      :fixed(amount, currency)
    }
    else => fail BadRow { message: "give either a percent, or an amount and its currency" }
  }
}

pub fn find_carrier(carriers: Carriers, code: Str) -> Carrier? {
  Carrier { code, currency: try carriers.get(code) }
}

// These problems are worded the same way wherever they're found, whether they stop the run or only
// refuse a ticket.

pub fn unknown_currency(code: Str) -> Text { "{code} isn't in currencies.csv" }
pub fn unknown_carrier(code: Str) -> Text { "{code} isn't in carriers.csv" }

pub fn too_many_decimals(figure: Figure, currency: Currency) -> Text {
  "{figure.text().without_trailing_zeros()} has more decimals than {currency.code} does"
}

// Whether every airport that the terms name is at one end of some route.
pub spec fn are_airports_listed(listed: Terms, weights: Weights) -> Bool {
  every scope, _ in listed {
    (if scope.from is some(from) { is_on_a_route(from, weights) })
      and (if scope.to is some(to) { is_on_a_route(to, weights) })
  }
}

spec fn is_on_a_route(airport: Text, weights: Weights) -> Bool {
  any route, _ in weights { route.0 == airport or route.1 == airport }
}
