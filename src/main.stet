// prorate ITINERARIES... --tables DIR [--clear CURRENCY [--ledger]]

import cli
import io
import system
import ./itineraries { Ticket }
import ./clearing { Bill }
import ./ledger
import ./loading { BadInput, Batch, load_tables, load_tickets }
import ./money { Currency }
import ./report
import ./settlement { Settlement, Total, sums_in, sums_of }
import ./statement { Accounts, Pair }
import ./tables { Tables }
import ./working { Working, work_out }

// Divides each ticket's fare among the carriers that fly it, and prints their settlements.
data Options {
  itineraries: Files,  // one or more CSV files of tickets, each with its own headings
  tables: cli.File,    // the folder with agreements, carriers, currencies, minimums and weights.csv
  clear: Text?,        // say what each ticket's issuer owes the other carriers, in this currency
  ledger: Bool,        // with --clear, print CSV for the accounts in place of the report
} where clear is not none or not ledger, "--ledger needs --clear"

type Files = List<cli.File> where it.size > 0

Options is cli.Cli {
  itineraries as "ITINERARIES", tables as "--tables DIR", clear as "--clear CURRENCY"
}

const exit_refused = 1
const exit_bad_input = 2
const exit_output_lost = 3

fn clearing_currency(options: Options, known: Tables) -> Currency? {
  code = try options.clear
  tables.find_currency(known.currencies, code) catch e { fail BadInput { message: e.message } }
}

// Prints each ticket and then the totals, or else the ledger. Returns how many tickets were
// refused.
fn print_report(
  batch: Batch,
  known: Tables,
  cleared_in: Currency?,
  as_ledger: Bool,
  print: fn([u8]) fails io.Error,
) -> Int {
  // Each ticket is worked out once, in order, with the tables and the currency that were given.
  claim before work_out(ticket, _, _) { batch.tickets.get(work_out.calls.size) == ticket }
  claim before work_out(_, used, to) { identical(used, known) and to == cleared_in }
  claim if succeeds { work_out.calls.size == batch.tickets.size }

  // It's then shown once, under its own id: with its working, or else as refused.
  claim before report.ticket(id, shown) { not as_ledger and is_next_settled(id, shown) }
  claim before ledger.ticket(id, shown) { as_ledger and is_next_settled(id, shown) }
  claim before report.refused_ticket(id, _) { not as_ledger and is_next_refused(id, batch.tickets) }
  claim before ledger.refused_ticket(id, _, _) { as_ledger and is_next_refused(id, batch.tickets) }
  claim if succeeds {
    shown_count() == batch.tickets.size and result == refused_count()
  }

  // The totals come last, and add up the settlements of just the tickets that weren't refused.
  claim before report.totals(by_carrier, settled, refused) {
    settled == report.ticket.calls.size
      and refused == report.refused_ticket.calls.size
      and shown_count() == batch.tickets.size
      and every code: Text { sums_in(by_carrier, code) == sums_of(settled_so_far(), code) }
  }

  claim if succeeds {
    report.totals.calls.size == if as_ledger { 0 } else { 1 }
  }

  // The statement adds up the bills of those same tickets.
  claim before report.clearing_statement(by_pair, to) {
    cleared_in == to and shown_count() == batch.tickets.size and every pair: Pair {
      statement.sums_in(by_pair, pair) == statement.sums_of(billed_so_far(pair))
    }
  }

  claim if succeeds {
    report.clearing_statement.calls.size == if as_ledger or cleared_in is none { 0 } else { 1 }
  }

  if as_ledger { print(ledger.heading) }

  var totals = Map<Text, Total>(), accounts = Accounts(), refused = 0
  for at, ticket in batch.tickets {
    invariant work_out.calls.size == at and shown_count() == at
    invariant refused == refused_count()
    invariant as_ledger or ledger.ticket.calls.size + ledger.refused_ticket.calls.size == 0
    invariant every code: Text { sums_in(totals, code) == sums_of(settled_so_far(), code) }
    invariant every pair: Pair {
      statement.sums_in(accounts, pair) == statement.sums_of(billed_so_far(pair))
    }

    work = work_out(ticket, known, cleared_in) catch e {
      refused += 1
      if as_ledger {
        print(ledger.refused_ticket(ticket.id, ticket.issuer, e.message))
      } else {
        print(report.refused_ticket(ticket.id, e.message))
      }

      complain("{batch.file_prefix(at)}ticket {ticket.id} is refused: {e.message}")
      continue
    }

    settlement.add_to_totals(edit totals, work.settlements)
    if work.billing is some(billing) { statement.add_bills(edit accounts, billing) }
    print(if as_ledger { ledger.ticket(ticket.id, work) } else { report.ticket(ticket.id, work) })
  }

  if as_ledger { return refused }
  print(report.totals(totals, batch.tickets.size - refused, refused))
  if cleared_in is some(currency) { print(report.clearing_statement(accounts, currency)) }
  refused
}

spec fn refused_count() -> Int {
  report.refused_ticket.calls.size + ledger.refused_ticket.calls.size
}

spec fn shown_count() -> Int {
  report.ticket.calls.size + ledger.ticket.calls.size + refused_count()
}

spec fn is_next_settled(id: Str, shown: Working) -> Bool {
  shown_count() + 1 == work_out.calls.size
    and last work_out(ticket, _, _) returned work
    and id == ticket.id
    and shown == work
}

spec fn is_next_refused(id: Str, tickets: [Ticket]) -> Bool {
  shown_count() + 1 == work_out.calls.size
    and not (last work_out returned _)
    and tickets.get(shown_count())?.id == id
}

spec fn settled_so_far() -> [Settlement] {
  work_out.calls.flat_map(call => if call.result is some(work) { work.settlements } else { [] })
}

spec fn billed_so_far(pair: Pair) -> [Bill] {
  work_out.calls.flat_map(call => {
    if call.result is some(work) and work.billing is some(billing) {
      statement.between(pair, billing.issuer, billing.bills)
    } else {
      []
    }
  })
}

fn complain(message: Str) { Log.line("prorate: {system.unquoted_line(message)}") }

// Every file is read before anything is printed, so that a bad one leaves no partial report.
fn run(options: Options) -> u8 {
  // The report is of just the tickets and tables that were read, and 0 means that it settled them
  // all.
  claim before load_tickets(files, _) { identical(files, options.itineraries) }
  claim before print_report(batch: reported) {
    last load_tickets returned read and reported == read
  }

  claim before print_report(known: used) {
    last load_tables returned loaded and identical(used, loaded)
  }

  claim before print_report(known: used, cleared_in: to) {
    match options.clear {
      some(code) => to is not none and to == used.currencies.get(code)
      none => to is none
    }
  }

  claim print_report.calls.size <= 1
  claim if succeeds and result == 0 { print_report returned 0 and io.with_stdout returned _ }

  known = load_tables(options.tables)
  cleared_in = clearing_currency(options, known)
  batch = load_tickets(options.itineraries, with_issuers: cleared_in is not none)

  var refused = 0
  io.with_stdout(
    print => refused = print_report(batch, known, cleared_in, options.ledger, print)
  ) catch e {
    complain("the report is incomplete: {e.reason}")
    return exit_output_lost
  }

  if refused > 0 { exit_refused } else { 0 }
}

fn main() -> u8 {
  options = cli.read<Options>("prorate") catch e { return cli.report(e) }
  run(options) catch e {
    complain(e.message)
    exit_bad_input
  }
}
