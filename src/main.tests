// These tests run the real main on a simulated machine that holds the example.

import server/scenarios { CommandResult, run_command, write_file }
import ./samples

const example_itineraries: Str = embed "../example/itineraries.csv"
const example_report: Str = embed "../example/report.txt"
const header = "ticket,fare,currency,legs\n"

fn with_example(scene: fn()) {
  files: [(Str, [u8])] = [
    ("in.csv", example_itineraries),
    ("t/currencies.csv", samples.currencies_csv),
    ("t/carriers.csv", samples.carriers_csv),
    ("t/weights.csv", samples.weights_csv),
    ("t/agreements.csv", samples.agreements_csv),
    ("t/minimums.csv", samples.minimums_csv),
  ]

  scenarios.run(main, autostart: false, files: files, scene)
}

fn bad_input(message: Str) -> CommandResult {
  CommandResult { exit_code: 2, stderr: "prorate: {message}\n" }
}

test "the example prints its report" with scenarios {
  with_example(() => {
    expect run_command("in.csv --tables t") == CommandResult { stdout: example_report }
  })
}

test "a refused ticket is reported, and the others are settled without it" with scenarios {
  with_example(() => {
    write_file("in.csv", "{header}A,100,USD,LHR-JFK AA; JFK-SYD AA\nB,5000,JPY,JFK-HND JL\n")
    result = run_command("in.csv --tables t")
    expect result.exit_code == 1
    expect result.stderr == "prorate: ticket A is refused: JFK-SYD isn't in weights.csv\n"
    expect result.stdout.starts_with("Ticket A: REFUSED: JFK-SYD isn't in weights.csv\n\nTicket B:")
    expect result.stdout.ends_with("""
      Settlement of 1 ticket, leaving out 1 REFUSED

        Carrier  Tickets  Currency  Converted  Rounding  Payable
        JL             1  JPY       5000.0000    0.0000     5000

      """)
  })
}

test "a file with no tickets settles nothing" with scenarios {
  with_example(() => {
    write_file("in.csv", header)
    expect run_command("in.csv --tables t") == CommandResult { stdout: "Settlement of 0 tickets\n" }
  })
}

test "a bad file is named, and nothing is settled" with scenarios {
  with_example(() => {
    write_file("in.csv", "{example_itineraries}220-1001,1,USD,LHR-JFK BA\n")
    expect run_command("in.csv --tables t")
      == bad_input("in.csv: line 5: ticket 220-1001 is listed twice")
    expect run_command("none.csv --tables t") == bad_input("none.csv: no such file or folder")
    expect run_command("in.csv --tables u") == bad_input("u/currencies.csv: no such file or folder")

    write_file("t/minimums.csv", "")
    expect run_command("in.csv --tables t/")
      == bad_input("t/minimums.csv: line 1: there's no column named id")
  })
}

test "the command line needs both the itineraries and the tables" with scenarios {
  with_example(() => {
    expect run_command("in.csv").exit_code == 2
    expect run_command("--tables t").exit_code == 2
    expect run_command("--help").stdout.starts_with("usage: prorate")
  })
}

// Settles the tickets under just these terms, on a small network. Call it inside `with_example`.
fn settle(tickets: Str, agreements: Str = "", minimums: Str = "") -> CommandResult {
  write_file(
    "t/weights.csv",
    "from,to,weight\nLHR,JFK,3451\nJFK,BOS,187\nJFK,HND,6772\nHND,ITM,251\n",
  )
  write_file("t/agreements.csv", samples.term_header + agreements)
  write_file("t/minimums.csv", samples.term_header + minimums)
  write_file("in.csv", header + tickets)
  run_command("in.csv --tables t")
}

const to_boston = "900.00,USD,LHR-JFK BA Y; JFK-BOS AA Y\n"

test "a mistyped airport stops the run, even if no ticket would use its term" with scenarios {
  with_example(() => {
    expect settle("T1,{to_boston}", "BA-ALL,BA,,,,30,,\nBA-ATLANTIC,BA,LHR,JKF,,,400,GBP\n")
      == bad_input("t/agreements.csv: line 3: JKF isn't in weights.csv")
    expect settle("T1,{to_boston}", minimums: "FROM-OSAKA,,IMT,,,,20,USD\n")
      == bad_input("t/minimums.csv: line 2: IMT isn't in weights.csv")
  })
}

const yen_minimum = "JL-LEG,JL,,,,,2200,JPY\n"

test "a carrier that's raised to a minimum in its own currency is paid at least that"
    with scenarios {
  with_example(() => {
    stdout = """
      Ticket T1: USD 300.00

        Leg  Term            Stated      USD   Rounding
        2    minimum JL-LEG  JPY 2200  14.54  +0.006077

        Leg  Route    Carrier  Class  Weight   Share  Basis
        1    JFK-HND  AA       Y        6772  285.46  6772/6772 of 285.46
        2    HND-ITM  JL       Y         251   14.54  raised to its minimum
             Total                            300.00

        Carrier   Share    Rate  Currency   Converted  Rounding  Payable
        AA       285.46       1  USD       285.460000  0.000000   285.46
        JL        14.54  151.37  JPY        2200.9198   +0.0802     2201

      Settlement of 1 ticket

        Carrier  Tickets  Currency   Converted  Rounding  Payable
        AA             1  USD       285.460000  0.000000   285.46
        JL             1  JPY        2200.9198   +0.0802     2201

      """
    expect settle("T1,300.00,USD,JFK-HND AA Y; HND-ITM JL Y\n", minimums: yen_minimum)
      == CommandResult { stdout }
  })
}
