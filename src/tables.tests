import server/scenarios
import ./main { bad_input, run_on, to_boston, with_example, write_terms }
import ./samples { example_tables, gbp, problem, term_problem, ticket_header }

test "the example's tables are read" {
  example = example_tables()
  expect find_carrier(example.carriers, "BA") == Carrier { code: "BA", currency: gbp() }
  expect example.agreements.get(Scope { carrier: "BA", from: "LHR", to: "JFK" })
    == Term { id: "BA-ATLANTIC", value: :fixed(40_000, gbp()) }
  expect example.agreements.get(Scope { carrier: "JL", class: "J" })?.value == :percent(60)
  expect example.minimums.get(Scope {})?.id == "ANY-LEG"
}

test "a weight holds both ways, unless the way back is listed" {
  weights = read_weights("from,to,weight\nAAA,BBB,5\nAAA,CCC,7\nCCC,AAA,9\n")
  example = Tables { ..example_tables(), weights }
  expect example.weight("BBB", "AAA") == 5
  expect example.weight("AAA", "CCC") == 7 and example.weight("CCC", "AAA") == 9
  expect example.weight("BBB", "CCC") is none
}

fn currency_problem(rows: Str) -> Text {
  problem(() => { _ = read_currencies("currency,decimals,rate\n{rows}") })
}

test "a bad currency is refused" {
  expect currency_problem("USD,2,1\nUSD,2,2") == "3: USD is listed twice"
  expect currency_problem("USD,5,1") == "2: decimals: must be 0 to 4"
  expect currency_problem("USD,2,0") == "2: rate: must be more than 0"
}

fn carrier_problem(rows: Str) -> Text {
  currencies = example_tables().currencies
  problem(() => { _ = read_carriers("carrier,currency\n{rows}", currencies) })
}

test "a bad carrier is refused" {
  expect carrier_problem("BA,GBP\nBA,USD") == "3: BA is listed twice"
  expect carrier_problem("QF,AUD") == "2: AUD isn't in currencies.csv"
}

fn weight_problem(rows: Str) -> Text {
  problem(() => { _ = read_weights("from,to,weight\n{rows}") })
}

test "a bad weight is refused" {
  expect weight_problem("LHR,JFK,1\nLHR,JFK,2") == "3: LHR-JFK is listed twice"
  expect weight_problem("LHR,JFK,0") == "2: weight: must be at least 1"
}

test "a bad agreement or minimum is refused" {
  expect term_problem("A,BA,,,,1,,\nA,AA,,,,1,,") == "3: A is listed twice"
  expect term_problem("A,BA,,,,1,,\nB,BA,,,,,5,USD") == "3: B covers the same legs as A"
  expect term_problem("A,QF,,,,1,,") == "2: QF isn't in carriers.csv"
  expect term_problem("A,,,,,100.01,,") == "2: percent: must be 0 to 100"
  expect term_problem("A,,,,,,-1,USD") == "2: amount: must be at least 0"
  expect term_problem("A,,,,,,1.5,JPY") == "2: 1.5 has more decimals than JPY does"
  for value in [",,", "1,5,USD", "1,,USD", ",5,"] {
    expect term_problem("A,,,,,{value}")
      == "2: give either a percent, or an amount and its currency"
  }
}

test "a term may name any airports that have a weight, and no others" {
  // FRA is only ever a `from` and HND only a `to`, and there's no weight between the two.
  from = each("", "FRA", "HND", "LHR", "JKF")
  to = each("", "FRA", "HND", "LHR", "IMT")
  expected = if from == "JKF" {
    "2: JKF isn't in weights.csv"
  } else if to == "IMT" {
    "2: IMT isn't in weights.csv"
  } else {
    "none"
  }

  expect term_problem("A,,{from},{to},,1,,") == expected
}

// These run the whole program.

test "a mistyped airport stops the run, even if no ticket would use its term" with scenarios {
  with_example(() => {
    write_terms("BA-ALL,BA,,,,30,,\nBA-ATLANTIC,BA,LHR,JKF,,,400,GBP\n")
    expect run_on("{ticket_header}T1,{to_boston}")
      == bad_input("t/agreements.csv: line 3: JKF isn't in weights.csv")

    write_terms(minimums: "FROM-OSAKA,,IMT,,,,20,USD\n")
    expect run_on("{ticket_header}T1,{to_boston}")
      == bad_input("t/minimums.csv: line 2: IMT isn't in weights.csv")
  })
}
