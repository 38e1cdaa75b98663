// Runs the real main on a simulated machine that holds the example. The tests here are of the
// command as a whole. Those of one subject are beside its module, and import these helpers.

import server/scenarios { CommandResult, run_command, write_file }
import ./samples { ticket_header }

const example_itineraries: Str = embed "../example/itineraries.csv"
const example_report: Str = embed "../example/report.txt"

// The end of a ticket's row.
pub const to_boston = "900.00,USD,LHR-JFK BA Y; JFK-BOS AA Y\n"

pub fn with_files(files: [(Str, [u8])], scene: fn()) {
  scenarios.run(main, autostart: false, files: files, scene)
}

// Runs the scene beside the example's tables, in t/, and its itineraries, in in.csv.
pub fn with_example(scene: fn()) {
  files: [(Str, [u8])] = [
    ("in.csv", example_itineraries),
    ("t/currencies.csv", samples.currencies_csv),
    ("t/carriers.csv", samples.carriers_csv),
    ("t/weights.csv", samples.weights_csv),
    ("t/agreements.csv", samples.agreements_csv),
    ("t/minimums.csv", samples.minimums_csv),
  ]

  with_files(files, scene)
}

// Replaces both tables of terms with just these rows.
pub fn write_terms(agreements: Str = "", minimums: Str = "") {
  write_file("t/agreements.csv", samples.term_header + agreements)
  write_file("t/minimums.csv", samples.term_header + minimums)
}

// Runs the program on this one itineraries file.
pub fn run_on(itineraries: Str, options: Str = "") -> CommandResult {
  write_file("in.csv", itineraries)
  run_command("in.csv --tables t {options}")
}

pub fn bad_input(message: Str) -> CommandResult {
  CommandResult { exit_code: 2, stderr: "prorate: {message}\n" }
}

test "the example prints its report" with scenarios {
  with_example(() => {
    expect run_command("in.csv --tables t") == CommandResult { stdout: example_report }
  })
}

test "a refused ticket is reported, and the others are settled without it" with scenarios {
  with_example(() => {
    result = run_on("{ticket_header}A,100,USD,LHR-JFK AA; JFK-SYD AA\nB,5000,JPY,JFK-HND JL\n")
    expect result.exit_code == 1
    expect result.stderr == "prorate: ticket A is refused: JFK-SYD isn't in weights.csv\n"
    expect result.stdout.starts_with("Ticket A: REFUSED: JFK-SYD isn't in weights.csv\n\nTicket B:")
    expect result.stdout.ends_with("""
      Settlement of 1 ticket, leaving out 1 REFUSED

        Carrier  Tickets  Currency  Converted  Rounding  Payable
        JL             1  JPY       5000.0000    0.0000     5000

      """)
  })
}

test "a file with no tickets settles nothing" with scenarios {
  with_example(() => {
    expect run_on(ticket_header) == CommandResult { stdout: "Settlement of 0 tickets\n" }
  })
}

test "a bad file is named, and nothing is settled" with scenarios {
  with_example(() => {
    expect run_on("{example_itineraries}220-1001,1,USD,LHR-JFK BA\n")
      == bad_input("in.csv: line 5: ticket 220-1001 is listed twice")
    expect run_command("none.csv --tables t") == bad_input("none.csv: no such file or folder")
    expect run_command("in.csv --tables u") == bad_input("u/currencies.csv: no such file or folder")

    write_file("t/minimums.csv", "")
    expect run_command("in.csv --tables t/")
      == bad_input("t/minimums.csv: line 1: there's no column named id")
  })
}

test "the command line needs both the itineraries and the tables" with scenarios {
  with_example(() => {
    expect run_command("in.csv").exit_code == 2
    expect run_command("--tables t").exit_code == 2
    expect run_command("--help").stdout.starts_with("usage: prorate")
  })
}

test "the help shows that several files may be named" with scenarios {
  with_example(() => {
    expect run_command("--help").stdout.starts_with("usage: prorate [options] ITINERARIES...\n")
  })
}

test "a bad table is reported before the clearing currency and the itineraries" with scenarios {
  with_example(() => {
    minimums = "LH-LEG,LH,,,,,25,EUR\nLH-NEW,LH,,,,2,,\n"
    write_file("t/minimums.csv", samples.term_header + minimums)
    expect run_command("none.csv --tables t --clear CHF")
      == bad_input("t/minimums.csv: line 3: LH-NEW covers the same legs as LH-LEG")
  })
}
