// prorate ITINERARIES... --tables DIR [--clear CURRENCY [--ledger]]

import cli
import csv
import io
import ./itineraries { Issuer, NoIssuer }
import ./loading { BadInput, Batch, load_tables, load_tickets }
import ./money { Currency }
import ./printing { complain, print_cleared_report, print_ledger, print_report }
import ./tables { Tables }

// Divides each ticket's fare among the carriers that fly it, and prints their settlements.
data Options {
  itineraries: Files,  // one or more CSV files of tickets, each with its own headings
  tables: cli.File,    // the folder with agreements, carriers, currencies, minimums and weights.csv
  clear: Text?,        // say what each ticket's issuer owes the other carriers, in this currency
  ledger: Bool,        // with --clear, print CSV for the accounts in place of the report
} where clear is not none or not ledger, "--ledger needs --clear"

type Files = List<cli.File> where it.size > 0

Options is cli.Cli {
  itineraries as "ITINERARIES", tables as "--tables DIR", clear as "--clear CURRENCY"
}

const exit_refused = 1
const exit_bad_input = 2
const exit_output_lost = 3

// What a run prints. The last two hold the currency that it clears in.
type Output = report | cleared_report(Currency) | ledger(Currency)

fn choose_output(options: Options, known: Tables) -> Output {
  code = options.clear else return :report
  currency = known.currencies.get(code)
    else fail BadInput { message: tables.unknown_currency(code) }
  if options.ledger { :ledger(currency) } else { :cleared_report(currency) }
}

// Every file is read before anything is printed, so that a bad one leaves no partial report.
fn run(options: Options) -> u8 {
  // What's printed is what was asked for, of just the tickets and tables that were read.
  claim before load_tickets(named) { identical(named, options.itineraries) }
  claim before print_report(batch, known, _) { were_loaded(batch, known) and options.clear is none }
  claim before print_cleared_report(batch, known, to, _) {
    were_loaded(batch, known) and is_cleared_in(to, options, known) and not options.ledger
  }

  claim before print_ledger(batch, known, to, _) {
    were_loaded(batch, known) and is_cleared_in(to, options, known) and options.ledger
  }

  claim print_report.calls.size + print_cleared_report.calls.size + print_ledger.calls.size <= 1

  // 0 means that it settled them all.
  claim if succeeds and result == 0 {
    (print_report returned 0 or print_cleared_report returned 0 or print_ledger returned 0)
      and io.with_stdout returned _
  }

  known = load_tables(options.tables)
  output = choose_output(options, known)
  files = options.itineraries

  var refused = 0
  io.with_stdout(print => {
    refused = match output {
      :report => print_report(load_tickets<NoIssuer>(files), known, print)
      :cleared_report(to) => print_cleared_report(load_tickets<Issuer>(files), known, to, print)
      :ledger(to) => print_ledger(load_tickets<Issuer>(files), known, to, print)
    }
  }) catch io.Error(e) {
    complain("the report is incomplete: {e.reason}")
    return exit_output_lost
  }

  if refused > 0 { exit_refused } else { 0 }
}

spec fn were_loaded<I: csv.Csv + Owned + Copy + Equal>(batch: Batch<I>, known: Tables) -> Bool {
  last load_tickets<I> returned tickets_read
    and batch == tickets_read
    and last load_tables returned tables_read
    and identical(known, tables_read)
}

spec fn is_cleared_in(currency: Currency, options: Options, known: Tables) -> Bool {
  options.clear is some(code) and known.currencies.get(code) == currency
}

fn main() -> u8 {
  options = cli.read<Options>("prorate") catch e { return cli.report(e) }
  run(options) catch e {
    complain(e.message)
    exit_bad_input
  }
}
