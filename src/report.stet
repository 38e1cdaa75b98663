// Puts a ticket's working, and a run's totals, into words.

import unicode { Align }
import ./clearing { Billing }
import ./division
import ./money { Currency }
import ./proration { Breach }
import ./settlement { Total }
import ./statement { Accounts, Balance }
import ./terms { Applied }
import ./working { Cleared, Working }

pub fn ticket(id: Str, work: Working) -> Text { ticket_text(id, "", work) }

pub fn cleared_ticket(id: Str, cleared: Cleared) -> Text {
  Cleared { work, billing } = cleared
  var text = ticket_text(id, ", issued by {billing.issuer}", work)
  add_section(edit text, bills_table(billing, work.currency))
  text
}

fn ticket_text(id: Str, issued_by: Str, work: Working) -> Text {
  var text = "Ticket {id}: {work.currency.money(work.fare)}{issued_by}\n\n"
  add_section(edit text, terms_table(work))
  add_section(edit text, set_aside_lines(work))
  add_section(edit text, shares_table(work))
  add_section(edit text, settlements_table(work))
  text
}

// A section is followed by an empty line, unless there's nothing in it.
fn add_section(edit text: Text, section: Str) {
  if section.is_empty() { return }
  text.add(indented(section))
  text.add("\n")
}

pub fn refused_ticket(id: Str, reason: Str) -> Text { "Ticket {id}: REFUSED: {reason}\n\n" }

pub fn totals(by_carrier: Map<Text, Total>, settled: Int, refused: Int) -> Text {
  left_out = if refused > 0 { ", leaving out {refused} REFUSED" } else { "" }
  heading = "Settlement of {settled.with_noun("ticket", "tickets")}{left_out}\n"
  if by_carrier.is_empty() { return heading }

  var rows: List<List<Text>> = [
    ["Carrier", "Tickets", "Currency", "Converted", "Rounding", "Payable"],
  ]
  for entry in by_carrier.entry_list().sorted_by(each => each.key[..]) {
    total = entry.value
    rows.push(
      [entry.key, "{total.tickets}"] + payment_cells(total.currency, total.paid, total.rounding)
    )
  }

  "{heading}\n{indented(unicode.format_table(rows, [:left, :right, :left, :right, :right, :right]))}"
}

// Says who owes whom. It follows the totals.
pub fn clearing_statement(accounts: Accounts, currency: Currency) -> Text {
  if accounts.is_empty() { return "\nNo bills\n" }
  accounts_section(accounts, currency)
    + transfers_section(accounts, currency)
    + balances_section(accounts, currency)
}

fn accounts_section(accounts: Accounts, currency: Currency) -> Text {
  var rows: List<List<Text>> = [
    ["Issuer", "Owes", "Tickets", "Currency", "Payable", "Converted", "Rounding", currency.code],
  ]
  for entry in accounts.entry_list().sorted_by(each => (each.key.0[..], each.key.1[..])) {
    account = entry.value
    cells: List<Text> = [
      entry.key.0,
      entry.key.1,
      "{account.tickets}",
      account.own.code,
      account.own.number(account.payable),
    ]
    rows.push(cells + rounding_cells(currency, account.billed, account.rounding))
  }

  titled_table("Bills", currency, rows, [
    :left,
    :left,
    :right,
    :left,
    :right,
    :right,
    :right,
    :right,
  ])
}

fn transfers_section(accounts: Accounts, currency: Currency) -> Text {
  transfers = statement.transfers(accounts)
  if transfers.is_empty() { return "\nNo transfers\n" }

  var rows: List<List<Text>> = [["From", "To", currency.code]]
  for transfer in transfers.sorted_by(each => (each.from[..], each.to[..])) {
    rows.push([transfer.from, transfer.to, currency.number(transfer.amount)])
  }

  titled_table("Transfers", currency, rows, [:left, :left, :right])
}

fn balances_section(accounts: Accounts, currency: Currency) -> Text {
  var rows: List<List<Text>> = [["Carrier", "Is owed", "Owes", "Net"]], total = Balance {}
  for entry in statement.balances(accounts).entry_list().sorted_by(each => each.key[..]) {
    rows.push(balance_row(entry.key, entry.value, currency))
    total.is_owed += entry.value.is_owed
    total.owes += entry.value.owes
  }

  rows.push(balance_row("Total", total, currency))
  titled_table("Balances", currency, rows, [:left, :right, :right, :right])
}

fn balance_row(name: Str, balance: Balance, currency: Currency) -> List<Text> {
  net = "{if balance.net() > 0 { "+" } else { "" }}{currency.number(balance.net())}"
  [name, currency.number(balance.is_owed), currency.number(balance.owes), net]
}

fn titled_table(title: Str, currency: Currency, rows: [List<Text>], alignments: [Align]) -> Text {
  "\n{title} in {currency.code}\n\n{indented(unicode.format_table(rows, alignments))}"
}

// Lists each leg's agreement and minimum, and what they come to in the fare's currency.
fn terms_table(work: Working) -> Text {
  var rows: List<List<Text>> = [["Leg", "Term", "Stated", work.currency.code, "Rounding"]]
  for i, leg in work.legs {
    if leg.agreement is some(applied) {
      rows.push(term_row(i, "agreement", applied, work.currency))
    }

    if leg.minimum is some(applied) { rows.push(term_row(i, "minimum", applied, work.currency)) }
  }

  if rows.size == 1 { return "" }
  unicode.format_table(rows, [:left, :left, :left, :right, :right])
}

fn term_row(at: Size, kind: Str, applied: Applied, currency: Currency) -> List<Text> {
  stated = match applied.term.value {
    :percent(percent) => "{percent.text().without_trailing_zeros()}%"
    :fixed(amount, own) => own.money(amount)
  }

  var row: List<Text> = [
    "{at + 1}",
    "{kind} {applied.term.id}",
    stated,
    currency.number(applied.amount),
  ]
  if applied.conversion is some(conversion) { row.push(signed(currency, conversion.rounding())) }
  row
}

fn set_aside_lines(work: Working) -> Text {
  var lines = ""
  for i, breach in work.proration.breaches {
    broken = breach else continue
    flight = work.legs[broken.leg].flight
    lines.add("Agreement {agreement_id(work, i)} on leg {i + 1} is SET ASIDE:\n")
    lines.add("  leg {broken.leg + 1} ({flight.route()} {flight.carrier})")
    lines.add(" would get {work.currency.money(broken.would_get)},")
    lines.add(" below its minimum of {work.currency.money(broken.minimum)}")
    lines.add(" ({source_of_minimum(work, broken)}).\n")
  }

  lines
}

fn source_of_minimum(work: Working, breach: Breach) -> Text {
  minimum = work.legs[breach.leg].minimum
  if breach.minimum > (minimum?.amount else 0) {
    return "agreement {agreement_id(work, breach.leg)}"
  }

  minimum?.term.id else "no share is negative"
}

fn agreement_id(work: Working, at: Size) -> Text {
  work.legs[at].agreement?.term.id else panic("only a leg with an agreement has one to name")
}

fn shares_table(work: Working) -> Text {
  currency = work.currency
  rest = division.rest_of(work.fare, work.proration.raised)
  weights = division.sharing_weights(work.proration.raised)
  whole = weights.sum(weight => i128(weight))

  var rows: List<List<Text>> = [["Leg", "Route", "Carrier", "Class", "Weight", "Share", "Basis"]]
  for i, leg in work.legs {
    var basis = fixed_basis(work, i)
    if weights[i] > 0 and (basis.is_empty() or rest > 0) {
      if not basis.is_empty() { basis.add(", plus ") }
      basis.add("{weights[i]}/{whole} of {currency.number(rest)}")
    }

    flight = leg.flight
    share = currency.number(work.proration.shares[i])
    rows.push([
      "{i + 1}",
      flight.route(),
      flight.carrier,
      flight.class else "",
      "{leg.weight}",
      share,
      basis,
    ])
  }

  rows.push(["", "Total", "", "", "", currency.number(work.proration.shares.sum())])
  unicode.format_table(rows, [:left, :left, :left, :left, :right, :right])
}

// Says where a leg's fixed amount comes from. It's empty if the leg has none.
fn fixed_basis(work: Working, at: Size) -> Text {
  fixed = work.proration.raised[at].fixed else return ""
  if work.proration.agreed[at].fixed is none { return "raised to its minimum" }
  agreement = "agreement {agreement_id(work, at)}"
  if work.legs[at].agreement?.amount == fixed {
    agreement
  } else {
    "{agreement}, raised to its minimum"
  }
}

fn settlements_table(work: Working) -> Text {
  var rows: List<List<Text>> = [
    ["Carrier", "Share", "Rate", "Currency", "Converted", "Rounding", "Payable"],
  ]
  for each in work.settlements {
    own = each.carrier.currency
    cells: List<Text> = [
      each.carrier.code,
      work.currency.number(each.share),
      rate(work.currency, own),
    ]
    rows.push(cells + payment_cells(own, each.paid.rounded, each.paid.rounding()))
  }

  unicode.format_table(rows, [:left, :right, :right, :left, :right, :right, :right])
}

// The bills' shares are in `from`.
fn bills_table(billing: Billing, from: Currency) -> Text {
  if billing.bills.is_empty() { return "" }

  to = billing.currency
  var rows: List<List<Text>> = [
    ["Issuer", "Owes", "Share", "Rate", "Converted", "Rounding", to.code],
  ]
  for bill in billing.bills {
    cells: List<Text> = [
      billing.issuer,
      bill.settlement.carrier.code,
      from.number(bill.settlement.share),
      rate(from, to),
    ]
    rows.push(cells + rounding_cells(to, bill.billed.rounded, bill.billed.rounding()))
  }

  unicode.format_table(rows, [:left, :left, :right, :right, :right, :right, :right])
}

fn payment_cells(currency: Currency, paid: i128, rounding: i128) -> List<Text> {
  [currency.code] + rounding_cells(currency, paid, rounding)
}

// The amount before rounding, the rounding and the amount that's paid.
fn rounding_cells(currency: Currency, paid: i128, rounding: i128) -> List<Text> {
  converted = currency.fine_number(money.fine_units(paid) - rounding)
  [converted, signed(currency, rounding), currency.number(paid)]
}

// A cross rate is shown as the quotient that it is, since conversion never rounds it.
fn rate(from: Currency, to: Currency) -> Text {
  if from == to { return "1" }
  to_rate = to.rate.text().without_trailing_zeros()
  if from.rate == 1 { to_rate } else { "{to_rate}/{from.rate.text().without_trailing_zeros()}" }
}

pub fn signed(currency: Currency, fine_units: i128) -> Text {
  "{if fine_units > 0 { "+" } else { "" }}{currency.fine_number(fine_units)}"
}

fn indented(text: Str) -> Text { text.lines().map(line => "  {line}\n").join("") }
