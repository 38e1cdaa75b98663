// Adds up a run's bills.

import ./clearing { Bill, Billing }
import ./money { Currency }

// An issuer's code, and the code of a carrier that it owes.
pub type Pair = (Text, Text)

// What one issuer owes one carrier for a whole run. `payable` is in the carrier's `own` currency.
// `billed` is in the clearing currency, and `rounding` in its fine units.
pub data Account {
  own: Currency,
  tickets: Int = 0,
  payable: i128 = 0,
  billed: i128 = 0,
  rounding: i128 = 0,
}

pub type Accounts = Map<Pair, Account>

pub fn add_bills(edit accounts: Accounts, billing: Billing) {
  claim every pair: Pair {
    sums_in(accounts, pair)
      == plus(sums_in(old accounts, pair), sums_of(between(pair, billing.issuer, billing.bills)))
  }

  for at, bill in billing.bills {
    invariant every pair: Pair {
      sums_in(accounts, pair) == plus(
        sums_in(old accounts, pair),
        sums_of(between(pair, billing.issuer, billing.bills[..at])),
      )
    }

    carrier = bill.settlement.carrier
    edit account =
      accounts.get_or_insert((billing.issuer, carrier.code), Account { own: carrier.currency })
    account.tickets += 1
    account.payable += bill.settlement.paid.rounded
    account.billed += bill.billed.rounded
    account.rounding += bill.billed.rounding()
  }
}

// What follows is for claims.

// An Account's figures, with no limit on their size.
pub spec data Sums { tickets: Int, payable: Int, billed: Int, rounding: Int }

spec fn plus(a: Sums, b: Sums) -> Sums {
  Sums {
    tickets: a.tickets + b.tickets,
    payable: a.payable + b.payable,
    billed: a.billed + b.billed,
    rounding: a.rounding + b.rounding,
  }
}

pub spec fn sums_in(accounts: Accounts, pair: Pair) -> Sums {
  account = accounts.get(pair) else return Sums { tickets: 0, payable: 0, billed: 0, rounding: 0 }
  Sums {
    tickets: account.tickets,
    payable: account.payable,
    billed: account.billed,
    rounding: account.rounding,
  }
}

pub spec fn sums_of(bills: [Bill]) -> Sums {
  Sums {
    tickets: bills.size,
    payable: bills.sum(each => each.settlement.paid.rounded),
    billed: bills.sum(each => each.billed.rounded),
    rounding: bills.sum(each => money.rounding_of(each.billed)),
  }
}

// Those of an issuer's bills that belong in this pair's account.
pub spec fn between(pair: Pair, issuer: Text, bills: [Bill]) -> [Bill] {
  bills.filter(each => issuer == pair.0 and each.settlement.carrier.code == pair.1)
}
