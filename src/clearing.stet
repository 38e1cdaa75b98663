// Works out what a ticket's issuer, which holds its fare, owes the other carriers.

import ./money { Conversion, Currency }
import ./settlement { Settlement }

// `billed` is the settlement's share in the clearing currency.
pub data Bill { settlement: Settlement, billed: Conversion }

// A ticket's bills, and the currency that they're cleared in.
pub data Billing { issuer: Text, currency: Currency, bills: List<Bill> }

pub data TooLargeToBill { carrier: Text }

// Returns a bill for each settlement but the issuer's own. Their shares are in `from`.
pub fn bill(issuer: Text, settlements: [Settlement], from: Currency, to: Currency) -> Billing {
  claim succeeds == every each in settlements {
    each.carrier.code == issuer or money.is_convertible(each.share, from, to)
  }

  claim if succeeds { is_billing_of(result, issuer, settlements, from, to) }

  var bills = List<Bill>()
  for owed in settlements {
    if owed.carrier.code == issuer { continue }
    billed = money.convert(owed.share, from, to)
      else fail TooLargeToBill { carrier: owed.carrier.code }
    bills.push(Bill { settlement: owed, billed })
  }

  Billing { issuer, currency: to, bills }
}

// Whether the bills are for just the other carriers' settlements, in order, and each is converted
// straight from its share.
pub spec fn is_billing_of(
  billing: Billing,
  issuer: Text,
  settlements: [Settlement],
  from: Currency,
  to: Currency,
) -> Bool {
  billing.issuer == issuer
    and billing.currency == to
    and billing.bills.map(each => each.settlement)
      == settlements.filter(each => each.carrier.code != issuer)
    and every each in billing.bills {
      money.is_conversion_of(each.billed, each.settlement.share, from, to, :nearest)
    }
}
