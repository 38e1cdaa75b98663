import ./clearing
import ./itineraries { Ticket }
import ./samples { example_tables, terms_in }
import ./settlement
import ./tables { Tables }
import ./terms { Flight, Scope, Term, Value }
import ./money { Figure, Rate }

fn report_with(row: Str, agreements: Str, minimums: Str) -> Text {
  known = Tables {
    ..example_tables(),
    agreements: terms_in(agreements),
    minimums: terms_in(minimums),
  }

  tickets = samples.read_tickets("{samples.ticket_header}T,{row}")
  ticket("T", working.work_out(tickets[0], known))
}

test "a ticket's terms, set-aside agreement, shares and settlements are shown" {
  text = report_with("400,GBP,FRA-LHR LH; LHR-JFK BA J", "BIG,BA,,,,97.5,,", "LOW,LH,,,,,25,EUR")
  expect text == """
    Ticket T: GBP 400.00

      Leg  Term           Stated        GBP   Rounding
      1    minimum LOW    EUR 25.00   21.29  +0.003327
      2    agreement BIG  97.5%      390.00

      Agreement BIG on leg 2 is SET ASIDE:
        leg 1 (FRA-LHR LH) would get GBP 10.00, below its minimum of GBP 21.29 (LOW).

      Leg  Route    Carrier  Class  Weight   Share  Basis
      1    FRA-LHR  LH                 406   42.11  406/3857 of 400.00
      2    LHR-JFK  BA       J        3451  357.89  3451/3857 of 400.00
           Total                            400.00

      Carrier   Share           Rate  Currency   Converted   Rounding  Payable
      LH        42.11  0.9237/0.7865  EUR        49.455826  +0.004174    49.46
      BA       357.89              1  GBP       357.890000   0.000000   357.89


    """
}

const two_legs = "100,USD,FRA-LHR LH; LHR-JFK BA"

test "a ticket with no terms has no table of them" {
  expect report_with(two_legs, "", "").starts_with("Ticket T: USD 100.00\n\n  Leg  Route")
}

test "a minimum is named even where none is listed" {
  expect report_with(two_legs, "A,BA,,,,,101,USD", "")
    .contains("would get USD -1.00, below its minimum of USD 0.00 (no share is negative).")
  expect report_with(two_legs, "A,BA,,,,80,,\nB,LH,,,,30,,", "M,,,,,1,,")
    .contains("(LHR-JFK BA) would get USD 70.00, below its minimum of USD 80.00 (agreement A).")
}

test "each share says where it comes from" {
  expect report_with(two_legs, "", "M,,,,,20,,").contains("20.00  raised to its minimum\n")
  expect report_with(two_legs, "A,LH,,,,5,,", "M,,,,,20,,")
    .contains("20.00  agreement A, raised to its minimum\n")
  expect report_with(two_legs, "A,,,,,50,,", "").contains("50.00  agreement A\n")
  expect report_with(two_legs, "A,,,,,40,,", "")
    .contains("42.11  agreement A, plus 406/3857 of 20.00\n")
}

test "a minimum that's rounded up is the one that an agreement is held to" {
  // EUR 20.00 is USD 21.652.
  expect report_with(two_legs, "A,BA,,,,,78.35,USD", "M,LH,,,,,20,EUR")
    .contains("would get USD 21.65, below its minimum of USD 21.66 (M).")
  expect report_with(two_legs, "A,BA,,,,,78.34,USD", "M,LH,,,,,20,EUR")
    .contains("78.34  agreement A\n")
  expect report_with(two_legs, "A,LH,,,,,20,EUR", "M,LH,,,,,20,EUR")
    .contains("21.66  agreement A, raised to its minimum\n")
}

test "totals are in order of carrier, and say what they leave out" {
  by_carrier: Map<Text, Total> = Map.of_pairs([
    ("JL", Total { currency: samples.jpy(), tickets: 2, paid: 7, rounding: -2500 }),
    ("AA", Total { currency: samples.usd(), tickets: 1, paid: 7 }),
  ])
  expect totals(by_carrier, 2, 1) == """
    Settlement of 2 tickets, leaving out 1 REFUSED

      Carrier  Tickets  Currency  Converted  Rounding  Payable
      AA             1  USD        0.070000  0.000000     0.07
      JL             2  JPY          7.2500   -0.2500        7

    """
  expect totals(Map(), 0, 0) == "Settlement of 0 tickets\n"
}

// The proofs are about calls that return. This looks for an overflow, with each number at the ends
// of its range, and the terms around the size at which their sum stops fitting.
test "the most extreme tickets are reported or refused, and never stop the run" {
  most = Int.max_value()
  rates: List<Rate> = [0.0000000001, 1, 922_337_203.6854775807]
  fares: List<Figure> = [0, 0.0001, 922_337_203_685_477.5807]
  weights: List<(Int, Int)> = [(1, 1), (1, most), (most, most)]
  currency = Currency { code: "XTS", decimals: 4, rate: 1 }
  values: List<Value> = [
    :percent(0),
    :percent(100),
    :fixed(1, samples.jpy()),
    :fixed(most / 3, currency),
    :fixed(most / 2, currency),
    :fixed(most, currency),
    :fixed(most, samples.jpy()),
  ]

  flights: List<Flight> = [
    Flight { carrier: "A", from: "X", to: "Y" },
    Flight { carrier: "B", from: "Y", to: "Z" },
    Flight { carrier: "A", from: "Z", to: "Y" },
  ]

  var settled = 0, set_aside = 0, by_carrier = Map<Text, Total>()
  for rate in rates {
    for fare in fares {
      for (first, second) in weights {
        for granted in values {
          for minimum in values {
            for scope in [Scope {}, Scope { carrier: "A" }] {
              known = Tables {
                currencies: Map.of_pairs([("XTS", currency)]),
                carriers: Map.of_pairs([("A", currency), ("B", Currency { ..currency, rate })]),
                weights: Map.of_pairs([(("X", "Y"), first), (("Y", "Z"), second)]),
                agreements: Map.of_pairs([(scope, Term { id: "G", value: granted })]),
                minimums: Map.of_pairs([
                  (Scope { carrier: "B" }, Term { id: "M", value: minimum }),
                ]),
              }

              work = working.work_out(
                Ticket { id: "T", fare, currency: "XTS", flights },
                known,
              ) catch working.Refusal(_) {
                continue
              }

              settlement.add_to_totals(edit by_carrier, work.settlements)
              settled += 1
              if ticket("T", work).contains("SET ASIDE") { set_aside += 1 }
            }
          }
        }
      }
    }
  }

  // Most are refused, since their minimums exceed the fare. Enough have to get past that.
  expect settled > 400 and set_aside > 100
  expect totals(by_carrier, settled, 0).starts_with("Settlement of {settled} tickets")
}

test "bills are in order of issuer and then carrier" {
  account = statement.Account {
    own: samples.jpy(),
    tickets: 2,
    payable: 15,
    billed: 10,
    rounding: -2500,
  }

  accounts: Accounts =
    Map.of_pairs([(("AB", "C"), account), (("A", "Z"), account), (("A", "BC"), account)])
  expect clearing_statement(accounts, samples.usd()).starts_with("""

    Bills in USD

      Issuer  Owes  Tickets  Currency  Payable  Converted   Rounding   USD
      A       BC          2  JPY            15   0.102500  -0.002500  0.10
      A       Z           2  JPY            15   0.102500  -0.002500  0.10
      AB      C           2  JPY            15   0.102500  -0.002500  0.10

    """)
}

test "bills that only just fit in 63 bits add up to a statement that doesn't" {
  currency = Currency { code: "XTS", decimals: 4, rate: 1 }
  carrier = settlement.Carrier { code: "B", currency }
  settlements =
    settlement.settle(currency, [settlement.Earning { carrier, share: Int.max_value() }])
  var accounts = Accounts()
  for issuer in ["A", "A", "C"] {
    statement.add_bills(edit accounts, clearing.bill(issuer, settlements, currency, currency))
  }

  expect clearing_statement(accounts, currency).ends_with("""
      From  To                    XTS
      A     B   1844674407370955.1614
      C     B    922337203685477.5807

    Balances in XTS

      Carrier                Is owed                   Owes                     Net
      A                       0.0000  1844674407370955.1614  -1844674407370955.1614
      B        2767011611056432.7421                 0.0000  +2767011611056432.7421
      C                       0.0000   922337203685477.5807   -922337203685477.5807
      Total    2767011611056432.7421  2767011611056432.7421                  0.0000

    """)
}
