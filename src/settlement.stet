// Turns the legs' shares into what each carrier is paid, in its own currency.

import ./money { Amount, Conversion, Currency }

pub data Carrier { code: Text, currency: Currency }

// A share of a fare, in the fare's currency.
pub data Earning { carrier: Carrier, share: Amount }

// `share` is the sum of the carrier's legs, which is converted just once.
pub data Settlement { carrier: Carrier, share: Amount, paid: Conversion }

pub data TooLargeToSettle { carrier: Text }

// Returns a settlement for each carrier, in the order that they first fly.
pub fn settle(currency: Currency, earnings: [Earning]) -> List<Settlement> {
  claim succeeds == every earning in earnings {
    money.is_convertible(earned_by(earning.carrier, earnings), currency, earning.carrier.currency)
  }

  claim if succeeds {
    result.sum(each => each.share) == earnings.sum(each => each.share)
  }

  // Each carrier that flew is paid once, and no other is.
  claim if succeeds {
    every earning in earnings { result.any(each => each.carrier == earning.carrier) }
  }

  claim if succeeds {
    every i, settlement in result {
      earnings.any(each => each.carrier == settlement.carrier)
        and every j in 0..i { result[j].carrier != settlement.carrier }
    }
  }

  // Nothing but a carrier's own legs and its own rate goes into what it's paid.
  claim if succeeds {
    every settlement in result {
      settlement.share == earned_by(settlement.carrier, earnings)
        and money.is_conversion_of(
          settlement.paid, settlement.share, currency, settlement.carrier.currency, :nearest,
        )
    }
  }

  var settlements = List<Settlement>()
  for total in total_by_carrier(earnings) {
    paid = money.convert(total.share, currency, total.carrier.currency)
      else fail TooLargeToSettle { carrier: total.carrier.code }
    settlements.push(Settlement { carrier: total.carrier, share: total.share, paid })
  }

  settlements
}

pub spec fn earned_by(carrier: Carrier, earnings: [Earning]) -> Int {
  claim 0 <= result <= earnings.sum(each => each.share)

  earnings.sum(earning => if earning.carrier == carrier { earning.share } else { 0 })
}

fn total_by_carrier(earnings: [Earning]) -> List<Earning> {
  claim result.sum(each => each.share) == earnings.sum(each => each.share)
  claim every earning in earnings { result.any(each => each.carrier == earning.carrier) }
  claim every total in result { total.share == earned_by(total.carrier, earnings) }
  claim every i, total in result {
    earnings.any(each => each.carrier == total.carrier)
      and every j in 0..i { result[j].carrier != total.carrier }
  }

  var totals = List<Earning>()
  for at, earning in earnings {
    invariant every j in 0..at { totals.any(each => each.carrier == earnings[j].carrier) }
    invariant every total in totals { total.share == earned_by(total.carrier, earnings[..at]) }
    invariant every total in totals { earnings.any(each => each.carrier == total.carrier) }
    invariant every i in 0..totals.size {
      every j in 0..i { totals[i].carrier != totals[j].carrier }
    }

    if totals.find_where(total => total.carrier == earning.carrier) is some(known) {
      totals[known].share += earning.share
    } else {
      totals.push(earning)
    }
  }

  totals
}

// What a carrier is paid for a whole run. `rounding` is in fine units.
pub data Total { currency: Currency, tickets: Int = 0, paid: i128 = 0, rounding: i128 = 0 }

pub fn add_to_totals(edit totals: Map<Text, Total>, settlements: [Settlement]) {
  claim every code: Text {
    sums_in(totals, code) == plus(sums_in(old totals, code), sums_of(settlements, code))
  }

  for at, settlement in settlements {
    invariant every code: Text {
      sums_in(totals, code) == plus(sums_in(old totals, code), sums_of(settlements[..at], code))
    }

    carrier = settlement.carrier
    edit total = totals.get_or_insert(carrier.code, Total { currency: carrier.currency })
    total.tickets += 1
    total.paid += settlement.paid.rounded
    total.rounding += settlement.paid.rounding()
  }
}

// A Total's figures, with no limit on their size.
pub spec data Sums { tickets: Int, paid: Int, rounding: Int }

pub spec fn plus(a: Sums, b: Sums) -> Sums {
  Sums { tickets: a.tickets + b.tickets, paid: a.paid + b.paid, rounding: a.rounding + b.rounding }
}

// What the totals hold for the carrier with this code.
pub spec fn sums_in(totals: Map<Text, Total>, code: Text) -> Sums {
  total = totals.get(code) else return Sums { tickets: 0, paid: 0, rounding: 0 }
  Sums { tickets: total.tickets, paid: total.paid, rounding: total.rounding }
}

// What the settlements come to for the carrier with this code.
pub spec fn sums_of(settlements: [Settlement], code: Text) -> Sums {
  own = settlements.filter(each => each.carrier.code == code)
  Sums {
    tickets: own.size,
    paid: own.sum(each => each.paid.rounded),
    rounding: own.sum(each => money.rounding_of(each.paid)),
  }
}
