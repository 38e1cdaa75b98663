import ./clearing
import ./samples { gbp, jpy, usd }
import ./settlement { Carrier, Earning }

test "an account adds up one issuer's bills from one carrier, and isn't rounded again" {
  jl = Carrier { code: "JL", currency: jpy() }
  settlements = settlement.settle(usd(), [Earning { carrier: jl, share: 1000 }])
  var accounts = Accounts()
  for issuer in ["LH", "JL", "BA", "LH"] {
    add_bills(edit accounts, clearing.bill(issuer, settlements, usd(), gbp()))
  }

  // USD 10.00 is GBP 7.865.
  expect accounts == Map.of_pairs([
    (
      ("LH", "JL"),
      Account { own: jpy(), tickets: 2, payable: 3000, billed: 1574, rounding: 10_000 },
    ),
    (("BA", "JL"), Account { own: jpy(), tickets: 1, payable: 1500, billed: 787, rounding: 5000 }),
  ])
}

fn accounts_of(debts: [(Text, Text, i128)]) -> Accounts {
  Map.of(debts, ((issuer, carrier, billed)) => ((issuer, carrier), Account { own: usd(), billed }))
}

test "each pair is netted by itself, even where the debts go round in a circle" {
  accounts = accounts_of([
    ("AA", "BA", 5),
    ("BA", "JL", 5),
    ("JL", "AA", 7),
    ("AA", "JL", 2),
    ("LH", "AA", 3),
    ("AA", "LH", 3),
  ])
  expect transfers(accounts).map(each => "{each.from} {each.to} {each.amount}").sorted()
    == ["AA BA 5", "BA JL 5", "JL AA 5"]
  expect balances(accounts).get("AA") == Balance { is_owed: 10, owes: 10 }
  expect balances(accounts).values().map(each => each.net()) == [0, 0, 0, 0]
}
