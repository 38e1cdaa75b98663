import ./samples { gbp, jpy, usd }

fn earning(code: Str, currency: Currency, share: Amount) -> Earning {
  Earning { carrier: Carrier { code, currency }, share }
}

test "a carrier's legs are added up before they're converted" {
  settlements =
    settle(usd(), [earning("JL", jpy(), 1), earning("AA", usd(), 7), earning("JL", jpy(), 1)])
  expect settlements.map(each => "{each.carrier.code} {each.share} {each.paid.rounded}")
    == ["JL 2 3", "AA 7 7"]
}

test "one carrier's currency never alters another's settlement" (a: u32, b: u32, other: Currency) {
  before = settle(usd(), [earning("BA", gbp(), a), earning("JL", jpy(), b)])
  after = settle(usd(), [earning("BA", gbp(), a), earning("JL", other, b)]) catch e {
    expect e.carrier == "JL"
    return
  }

  expect after[0] == before[0] and after[1].share == b
}

test "a share that's too large to convert names its carrier" {
  expect settle(usd(), [earning("JL", jpy(), Int.max_value())]) fails TooLargeToSettle {
    carrier: "JL",
  }
}

test "totals add up each ticket's payment and its rounding" {
  var totals = Map<Text, Total>()
  add_to_totals(edit totals, settle(usd(), [earning("JL", jpy(), 1), earning("AA", usd(), 7)]))
  add_to_totals(edit totals, settle(usd(), [earning("JL", jpy(), 3)]))
  expect totals.get("JL") == Total { currency: jpy(), tickets: 2, paid: 7, rounding: 10_000 }
  expect totals.get("AA") == Total { currency: usd(), tickets: 1, paid: 7 }
}
