import ./samples { example_tables, terms_in }

fn work(row: Str, known: Tables = example_tables()) -> Working {
  work_out(samples.read_tickets("{samples.ticket_header}T,{row}")[0], known)
}

fn refusal(row: Str, known: Tables = example_tables()) -> Text {
  _ = work(row, known) catch Refusal(e) { return e.reason }
  "none"
}

fn with_agreements(rows: Str) -> Tables {
  Tables { ..example_tables(), agreements: terms_in(rows) }
}

test "three airlines share a fare, under each leg's most specific terms" {
  working = work("1800,USD,FRA-LHR LH; LHR-JFK BA; JFK-HND JL")
  expect working.legs.map(leg => leg.agreement?.term.id else "") == ["", "BA-ATLANTIC", ""]
  expect working.legs.map(leg => leg.minimum?.amount else 0) == [2707, 1500, 1500]
  expect working.proration.shares == [7304, 50_858, 121_838]
  expect working.settlements.map(each => each.carrier.currency.money(each.paid.rounded))
    == ["EUR 67.47", "GBP 400.00", "JPY 184426"]
}

test "a leg whose agreement is set aside goes by weight, and not by a wider agreement" {
  working = work("520,USD,FRA-LHR LH; LHR-JFK BA")
  expect working.proration.shares == [5474, 46_526]
}

test "a ticket's only leg takes the whole fare" {
  working = work("100,USD,LHR-JFK BA")
  expect working.proration.shares == [10_000] and working.legs[0].agreement is none
}

test "a ticket that the tables can't price is refused" {
  expect refusal("100,AUD,LHR-JFK BA") == "AUD isn't in currencies.csv"
  expect refusal("100.001,USD,LHR-JFK BA") == "100.001 has more decimals than USD does"
  expect refusal("100,USD,LHR-JFK QF") == "QF isn't in carriers.csv"
  expect refusal("100,USD,LHR-SYD BA") == "LHR-SYD isn't in weights.csv"
  expect refusal("29.99,USD,MAN-LHR BA; LHR-JFK AA")
    == "its legs' minimums add up to USD 30.00, more than the fare of USD 29.99"
}

test "amounts too large to work with are refused" {
  huge = with_agreements("HUGE,,,,,,400000000000000,USD")
  expect refusal("900000,JPY,{["LHR-JFK BA"; 153].join(";")}", huge)
    == "its agreements and minimums are too large to add up"

  var tiny = with_agreements("HUGE,,,,,,900000000000000,USD")
  dust = Currency { code: "JPY", decimals: 4, rate: 900_000_000 }
  tiny.currencies["JPY"] = dust
  tiny.carriers["JL"] = dust
  expect refusal("1,JPY,LHR-JFK BA; JFK-HND JL", tiny) == "HUGE is too large to convert to JPY"
  expect refusal("9000000,USD,JFK-HND JL", tiny) == "JL's share is too large to convert"
}

test "the largest agreements that add up are set aside without an overflow" {
  huge = with_agreements("HUGE,,,,,,400000000000000,USD")
  working = work("1520000,JPY,{["LHR-JFK BA"; 152].join(";")}", huge)
  expect working.proration.shares.all(share => share == 10_000)
}

// `row` begins with the issuer.
fn cleared(row: Str, to: Currency, known: Tables = example_tables()) -> Cleared {
  text = "{samples.issued_header}T,{row}"
  clear(samples.read_with_issuers(text)[0], known, to)
}

fn bills(row: Str, to: Currency, known: Tables = example_tables()) -> List<Text> {
  result = cleared(row, to, known) catch Refusal(e) { return ["refused: {e.reason}"] }
  result.billing.bills.map(
    each => "{each.settlement.carrier.code} {to.number(each.billed.rounded)}"
  )
}

test "the issuer owes each other carrier once, in the order that they first fly" {
  trip = "1800,USD,FRA-LHR LH; LHR-JFK BA; JFK-HND JL"
  expect bills("LH,{trip}", samples.usd()) == ["BA 508.58", "JL 1218.38"]
  expect bills("AA,{trip}", samples.usd()) == ["LH 73.04", "BA 508.58", "JL 1218.38"]
  expect bills("AA,700,USD,MAN-LHR BA; JFK-BOS AA; JFK-LHR BA", samples.usd()) == ["BA 420.00"]
  expect bills("BA,100,USD,LHR-JFK BA", samples.usd()).is_empty()
}

test "a bill is converted from the share, with a half going up, even if it's for zero" {
  no_minimums = Tables { ..example_tables(), minimums: terms_in("") }
  expect bills("LH,10.00,USD,JFK-BOS AA", samples.gbp(), no_minimums) == ["AA 7.87"]
  expect bills("LH,0,USD,JFK-BOS AA", samples.gbp(), no_minimums) == ["AA 0.00"]

  // JL is paid JPY 1527, which would be GBP 7.93.
  expect bills("LH,10.09,USD,JFK-HND JL", samples.gbp(), no_minimums) == ["JL 7.94"]
}

test "clearing changes nothing else in the working" (fare: u32, to: Currency) {
  trip = "{Int(fare) + 60},USD,FRA-LHR LH; LHR-JFK BA J; JFK-HND JL J"
  result = cleared("{each("LH", "AA")},{trip}", to) catch Refusal(e) {
    expect e.reason.ends_with("bill is too large to convert")
    return
  }

  expect result.work == work(trip)
}

test "an unknown issuer or a bill that's too large is the last reason for a refusal" {
  // A dollar is 10^12 of its smallest units, so 63 bits hold USD 9,223,372.03.
  dust = Currency { code: "XTS", decimals: 4, rate: 100_000_000 }
  expect bills("LH,9223372.03,USD,LHR-JFK BA", dust) == ["BA 922337203000000.0000"]
  expect bills("LH,9223372.04,USD,LHR-JFK BA", dust)
    == ["refused: BA's bill is too large to convert"]
  expect bills("BA,9223372.04,USD,LHR-JFK BA", dust).is_empty()

  expect bills("QF,9223372.04,USD,LHR-JFK BA", dust) == ["refused: QF isn't in carriers.csv"]
  expect bills("QF,100,USD,LHR-SYD BA", dust) == ["refused: LHR-SYD isn't in weights.csv"]

  var known = example_tables()
  known.carriers["JL"] = dust
  expect bills("{each("LH", "QF")},9223372.04,USD,JFK-HND JL", dust, known)
    == ["refused: JL's share is too large to convert"]
}
