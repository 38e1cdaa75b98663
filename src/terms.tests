import ./samples { gbp, jpy, usd }

fn terms_with(scopes: [Scope]) -> Terms {
  Map.of(scopes, scope => (scope, Term { id: "T", value: :percent(1) }))
}

fn london_to_new_york() -> Flight { Flight { carrier: "BA", from: "LHR", to: "JFK", class: "J" } }

test "a route beats a carrier, and applies in one direction" {
  carrier = Scope { carrier: "BA" }
  route = Scope { from: "LHR", to: "JFK" }
  terms = terms_with([carrier, route])
  expect most_specific(terms, london_to_new_york()) == route
  expect most_specific(terms, Flight { carrier: "BA", from: "JFK", to: "LHR" }) == carrier
  expect most_specific(terms, Flight { carrier: "AA", from: "JFK", to: "LHR" }) is none
}

test "a term for a class doesn't cover a leg that has none" {
  terms = terms_with([Scope { class: "J" }])
  expect most_specific(terms, Flight { ..london_to_new_york(), class: none }) is none
}

test "of any two scopes, the one with more conditions wins, and then the one with earlier ones" {
  var scopes = List<Scope>()
  for carrier in [none, some("BA")] {
    for from in [none, some("LHR")] {
      for to in [none, some("JFK")] {
        for class in [none, some("J")] { scopes.push(Scope { carrier, from, to, class }) }
      }
    }
  }

  // The loops put the earlier conditions last, and the sort keeps that order among equals.
  scopes.sort_by(s => [s.carrier, s.from, s.to, s.class].count(condition => condition is not none))
  for i, stronger in scopes {
    for weaker in scopes[..i] {
      expect most_specific(terms_with([weaker, stronger]), london_to_new_york()) == stronger
      expect most_specific(terms_with([stronger, weaker]), london_to_new_york()) == stronger
    }
  }
}

fn amount_of(value: Value, fare: Amount, direction: Direction = :nearest) -> Amount? {
  Term { id: "T", value }.apply(fare, usd(), direction)?.amount
}

test "a percentage is of the whole fare, rounded down" {
  expect amount_of(:percent(50), 101, each(Direction.all)) == 50
  expect amount_of(:percent(12.3456), 1_000_000) == 123_456
  expect amount_of(:percent(100), Int.max_value()) == Int.max_value()
}

test "a fixed amount is converted to the fare's currency" {
  expect amount_of(:fixed(500, usd()), 100) == 500
  expect amount_of(:fixed(10_000, gbp()), 100) == 12_715
  expect Term { id: "T", value: :fixed(Int.max_value(), usd()) }.apply(1, jpy(), :nearest) is none
}
