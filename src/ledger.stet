// Writes cleared tickets as CSV, for the accounts.

import csv
import ./report { signed }
import ./working { Cleared }

pub const heading = "ticket,issuer,carrier,fare_currency,share,currency,rounding,payable,bill_currency,bill_rounding,bill,refused\n"

// Returns a row for each carrier that flew.
pub fn ticket(id: Str, cleared: Cleared) -> Text {
  Cleared { work, billing } = cleared
  to = billing.currency
  var rows = ""
  for each in work.settlements {
    own = each.carrier.currency
    payment_cells: List<Text> = [
      id,
      billing.issuer,
      each.carrier.code,
      work.currency.code,
      work.currency.number(each.share),
      own.code,
      signed(own, each.paid.rounding()),
      own.number(each.paid.rounded),
    ]
    bill_cells: List<Text> = match billing.bills.first_where(bill => bill.settlement == each) {
      some(bill) => [to.code, signed(to, bill.billed.rounding()), to.number(bill.billed.rounded)]
      none => ["", "", ""]  // This is the issuer's own row.
    }

    rows.add(row(payment_cells + bill_cells + [""]))
  }

  rows
}

pub fn refused_ticket(id: Str, issuer: Str, reason: Str) -> Text {
  row([id, issuer, "", "", "", "", "", "", "", "", "", reason])
}

// Cells aren't altered for a spreadsheet's sake, since ids and figures have to match the report's.
fn row(cells: [Text]) -> Text {
  var line = ""
  csv.add_exact_row(edit line, cells, ',', :lf)
  line
}
