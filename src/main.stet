// prorate ITINERARIES --tables DIR

import cli
import io
import system
import ./itineraries { Ticket }
import ./report
import ./settlement { Total }
import ./sheet { BadLine }
import ./tables { Tables }
import ./working

// Divides each ticket's fare among the carriers that fly it, and prints their settlements.
data Options {
  itineraries: cli.File,  // a CSV file of tickets
  tables: cli.File,  // the folder with agreements, carriers, currencies, minimums and weights.csv
}

Options is cli.Cli { itineraries as "ITINERARIES", tables as "--tables DIR" }

const exit_refused = 1
const exit_bad_input = 2
const exit_output_lost = 3

type BadInput { message: Text }

// `name` is the file's name in messages.
fn load<T: Owned>(path: Path, name: Str, read: fn(Str) -> T fails BadLine) -> T {
  text = io.read_text(path) catch e { fail BadInput { message: "{name}: {e.reason}" } }
  read(text) catch e {
    fail BadInput { message: "{name}: line {e.line}: {e.message}" }
  }
}

fn load_table<T: Owned>(folder: cli.File, file: Str, read: fn(Str) -> T fails BadLine) -> T {
  load("{folder.path()}/{file}", "{folder.text().trim_suffix("/")}/{file}", read)
}

fn load_tables(folder: cli.File) -> Tables {
  currencies = load_table(folder, "currencies.csv", text => tables.read_currencies(text))
  carriers = load_table(folder, "carriers.csv", text => tables.read_carriers(text, currencies))
  weights = load_table(folder, "weights.csv", text => tables.read_weights(text))
  agreements =
    load_table(folder, "agreements.csv", text => tables.read_terms(text, currencies, carriers))
  minimums =
    load_table(folder, "minimums.csv", text => tables.read_terms(text, currencies, carriers))
  Tables { currencies, carriers, weights, agreements, minimums }
}

// Prints each ticket and then the totals. Returns how many tickets were refused.
fn print_report(tickets: [Ticket], known: Tables, print: fn([u8]) fails io.Error) -> Int {
  var totals = Map<Text, Total>(), refused = 0
  for ticket in tickets {
    work = working.work_out(ticket, known) catch e {
      refused += 1
      print(report.refused_ticket(ticket.id, e.message))
      complain("ticket {ticket.id} is refused: {e.message}")
      continue
    }

    settlement.add_to_totals(edit totals, work.settlements)
    print(report.ticket(ticket.id, work))
  }

  print(report.totals(totals, tickets.size - refused, refused))
  refused
}

fn complain(message: Str) { Log.line("prorate: {system.unquoted_line(message)}") }

// Every file is read before anything is printed, so that a bad one leaves no partial report.
fn run(options: Options) -> u8 {
  known = load_tables(options.tables)
  file = options.itineraries
  tickets = load(file.path(), file.text(), text => itineraries.read_tickets(text))

  var refused = 0
  io.with_stdout(print => refused = print_report(tickets, known, print)) catch e {
    complain("the report is incomplete: {e.reason}")
    return exit_output_lost
  }

  if refused > 0 { exit_refused } else { 0 }
}

fn main() -> u8 {
  options = cli.read<Options>("prorate") catch e { return cli.report(e) }
  run(options) catch e {
    complain(e.message)
    exit_bad_input
  }
}
