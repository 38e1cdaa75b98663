// Adds up a run's bills, and nets them into transfers and balances.

import ./clearing { Bill, Billing }
import ./money { Currency }

// An issuer's code, and the code of a carrier that it owes.
pub type Pair = (Text, Text)

// What one issuer owes one carrier for a whole run. `payable` is in the carrier's `own` currency.
// `billed` is in the clearing currency, and `rounding` in its fine units.
pub data Account {
  own: Currency,
  tickets: Int = 0,
  payable: i128 = 0,
  billed: i128 = 0,
  rounding: i128 = 0,
}

pub type Accounts = Map<Pair, Account>

pub fn add_bills(edit accounts: Accounts, billing: Billing) {
  claim every pair: Pair {
    sums_in(accounts, pair)
      == plus(sums_in(old accounts, pair), sums_of(between(pair, billing.issuer, billing.bills)))
  }

  for at, bill in billing.bills {
    invariant every pair: Pair {
      sums_in(accounts, pair) == plus(
        sums_in(old accounts, pair),
        sums_of(between(pair, billing.issuer, billing.bills[..at])),
      )
    }

    carrier = bill.settlement.carrier
    edit account =
      accounts.get_or_insert((billing.issuer, carrier.code), Account { own: carrier.currency })
    account.tickets += 1
    account.payable += bill.settlement.paid.rounded
    account.billed += bill.billed.rounded
    account.rounding += bill.billed.rounding()
  }
}

pub data Transfer { from: Text, to: Text, amount: i128 }

// Returns a transfer for each pair of carriers that isn't even, in no particular order.
pub fn transfers(accounts: Accounts) -> List<Transfer> {
  // Of each two carriers, the one that owes more pays the difference, and the other pays nothing.
  claim every each in result {
    each.amount > 0 and each.amount == excess(accounts, each.from, each.to)
  }

  claim every pair: Pair {
    result.count(each => (each.from, each.to) == pair)
      == if excess(accounts, pair.0, pair.1) > 0 { 1 } else { 0 }
  }

  // Making them leaves each carrier with exactly its balance.
  claim every code: Text {
    result.sum(each => gain(code, each.from, each.to, each.amount))
      == net_of(code, accounts.entry_list())
  }

  // What the first of each pair owes the second, less what it's owed back.
  var nets = Map<Pair, i128>()
  for (issuer, carrier), account in accounts {
    invariant every pair, _ in nets { pair.0 < pair.1 }
    invariant every pair: Pair {
      if pair.0 < pair.1 {
        (nets.get(pair) else 0)
          == excess(accounts, pair.0, pair.1)
            - (_rest.get(pair)?.billed else 0)
            + (_rest.get((pair.1, pair.0))?.billed else 0)
      }
    }

    invariant every code: Text {
      gain_from_nets(code, nets.entry_list())
        == net_of(code, accounts.entry_list()) - net_of(code, _rest.entry_list())
    }

    if issuer < carrier {
      nets.get_or_insert((issuer, carrier), 0) += account.billed
    } else if carrier < issuer {
      nets.get_or_insert((carrier, issuer), 0) -= account.billed
    }
  }

  var found = List<Transfer>()
  for (first, second), net in nets {
    invariant every each in found {
      each.amount > 0 and each.amount == excess(accounts, each.from, each.to)
    }

    invariant every pair: Pair {
      found.count(each => (each.from, each.to) == pair)
        == if excess(accounts, pair.0, pair.1) > 0
            and not _rest.has(pair)
            and not _rest.has((pair.1, pair.0)) {
              1
            } else {
              0
            }
    }

    invariant every code: Text {
      found.sum(each => gain(code, each.from, each.to, each.amount))
        == gain_from_nets(code, nets.entry_list()) - gain_from_nets(code, _rest.entry_list())
    }

    if net > 0 {
      found.push(Transfer { from: first, to: second, amount: net })
    }

    if net < 0 {
      found.push(Transfer { from: second, to: first, amount: -net })
    }
  }

  found
}

pub data Balance { is_owed: i128 = 0, owes: i128 = 0 }

pub fn Balance.net(self) -> i128 { @is_owed - @owes }

// Returns the balance of each carrier that has an account, on either side.
pub fn balances(accounts: Accounts) -> Map<Text, Balance> {
  claim every pair, _ in accounts { result.has(pair.0) and result.has(pair.1) }
  claim every code, balance in result {
    balance.is_owed == owed_to(code, accounts.entry_list())
      and balance.owes == owed_by(code, accounts.entry_list())
  }

  claim result.values().sum(each => each.is_owed - each.owes) == 0

  var by_carrier = Map<Text, Balance>()
  for (issuer, carrier), account in accounts {
    invariant every code: Text {
      (by_carrier.get(code)?.is_owed else 0)
          == owed_to(code, accounts.entry_list()) - owed_to(code, _rest.entry_list())
        and (by_carrier.get(code)?.owes else 0)
          == owed_by(code, accounts.entry_list()) - owed_by(code, _rest.entry_list())
    }

    invariant by_carrier.values().sum(each => each.is_owed - each.owes) == 0

    by_carrier.get_or_insert(issuer, Balance {}).owes += account.billed
    by_carrier.get_or_insert(carrier, Balance {}).is_owed += account.billed
  }

  by_carrier
}

// What follows is for claims.

spec fn owed_to(code: Text, accounts: [MapEntry<Pair, Account>]) -> Int {
  accounts.sum(each => if each.key.1 == code { each.value.billed } else { 0 })
}

spec fn owed_by(code: Text, accounts: [MapEntry<Pair, Account>]) -> Int {
  accounts.sum(each => if each.key.0 == code { each.value.billed } else { 0 })
}

spec fn net_of(code: Text, accounts: [MapEntry<Pair, Account>]) -> Int {
  owed_to(code, accounts) - owed_by(code, accounts)
}

// How much more `from` owes `to` than it's owed back.
spec fn excess(accounts: Accounts, from: Text, to: Text) -> Int {
  sums_in(accounts, (from, to)).billed - sums_in(accounts, (to, from)).billed
}

// What the carrier with this code gains when `from` pays `to`.
spec fn gain(code: Text, from: Text, to: Text, amount: Int) -> Int {
  (if to == code { amount } else { 0 }) - (if from == code { amount } else { 0 })
}

spec fn gain_from_nets(code: Text, nets: [MapEntry<Pair, i128>]) -> Int {
  nets.sum(each => gain(code, each.key.0, each.key.1, each.value))
}

// An Account's figures, with no limit on their size.
pub spec data Sums { tickets: Int, payable: Int, billed: Int, rounding: Int }

spec fn plus(a: Sums, b: Sums) -> Sums {
  Sums {
    tickets: a.tickets + b.tickets,
    payable: a.payable + b.payable,
    billed: a.billed + b.billed,
    rounding: a.rounding + b.rounding,
  }
}

pub spec fn sums_in(accounts: Accounts, pair: Pair) -> Sums {
  account = accounts.get(pair) else return Sums { tickets: 0, payable: 0, billed: 0, rounding: 0 }
  Sums {
    tickets: account.tickets,
    payable: account.payable,
    billed: account.billed,
    rounding: account.rounding,
  }
}

pub spec fn sums_of(bills: [Bill]) -> Sums {
  Sums {
    tickets: bills.size,
    payable: bills.sum(each => each.settlement.paid.rounded),
    billed: bills.sum(each => each.billed.rounded),
    rounding: bills.sum(each => money.rounding_of(each.billed)),
  }
}

// Those of an issuer's bills that belong in this pair's account.
pub spec fn between(pair: Pair, issuer: Text, bills: [Bill]) -> [Bill] {
  bills.filter(each => issuer == pair.0 and each.settlement.carrier.code == pair.1)
}
