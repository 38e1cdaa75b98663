// Runs the real main on a simulated machine that holds the example. The tests here are of the
// command as a whole. Those of one subject are beside its module, and import these helpers.

import server/scenarios { CommandResult, run_command, write_file }
import ./samples { issued_header, ticket_header }

const example_itineraries: Str = embed "../example/itineraries.csv"
const example_report: Str = embed "../example/report.txt"

// The end of a ticket's row.
pub const to_boston = "900.00,USD,LHR-JFK BA Y; JFK-BOS AA Y\n"

pub fn with_files(files: [(Str, [u8])], scene: fn()) {
  scenarios.run(main, autostart: false, files: files, scene)
}

// Runs the scene beside the example's tables, in t/, and its itineraries, in in.csv.
pub fn with_example(scene: fn()) {
  files: [(Str, [u8])] = [
    ("in.csv", example_itineraries),
    ("t/currencies.csv", samples.currencies_csv),
    ("t/carriers.csv", samples.carriers_csv),
    ("t/weights.csv", samples.weights_csv),
    ("t/agreements.csv", samples.agreements_csv),
    ("t/minimums.csv", samples.minimums_csv),
  ]

  with_files(files, scene)
}

// Replaces both tables of terms with just these rows.
pub fn write_terms(agreements: Str = "", minimums: Str = "") {
  write_file("t/agreements.csv", samples.term_header + agreements)
  write_file("t/minimums.csv", samples.term_header + minimums)
}

// Runs the program on this one itineraries file.
pub fn run_on(itineraries: Str, options: Str = "") -> CommandResult {
  write_file("in.csv", itineraries)
  run_command("in.csv --tables t {options}")
}

pub fn bad_input(message: Str) -> CommandResult {
  CommandResult { exit_code: 2, stderr: "prorate: {message}\n" }
}

test "the example prints its report" with scenarios {
  with_example(() => {
    expect run_command("in.csv --tables t") == CommandResult { stdout: example_report }
  })
}

test "a refused ticket is reported, and the others are settled without it" with scenarios {
  with_example(() => {
    result = run_on("{ticket_header}A,100,USD,LHR-JFK AA; JFK-SYD AA\nB,5000,JPY,JFK-HND JL\n")
    expect result.exit_code == 1
    expect result.stderr == "prorate: ticket A is refused: JFK-SYD isn't in weights.csv\n"
    expect result.stdout.starts_with("Ticket A: REFUSED: JFK-SYD isn't in weights.csv\n\nTicket B:")
    expect result.stdout.ends_with("""
      Settlement of 1 ticket, leaving out 1 REFUSED

        Carrier  Tickets  Currency  Converted  Rounding  Payable
        JL             1  JPY       5000.0000    0.0000     5000

      """)
  })
}

test "a file with no tickets settles nothing" with scenarios {
  with_example(() => {
    expect run_on(ticket_header) == CommandResult { stdout: "Settlement of 0 tickets\n" }
  })
}

test "a bad file is named, and nothing is settled" with scenarios {
  with_example(() => {
    expect run_on("{example_itineraries}220-1001,1,USD,LHR-JFK BA\n")
      == bad_input("in.csv: line 5: ticket 220-1001 is listed twice")
    expect run_command("none.csv --tables t") == bad_input("none.csv: no such file or folder")
    expect run_command("in.csv --tables u") == bad_input("u/currencies.csv: no such file or folder")

    write_file("t/minimums.csv", "")
    expect run_command("in.csv --tables t/")
      == bad_input("t/minimums.csv: line 1: there's no column named id")
  })
}

test "the command line needs both the itineraries and the tables" with scenarios {
  with_example(() => {
    expect run_command("in.csv").exit_code == 2
    expect run_command("--tables t").exit_code == 2
    expect run_command("--help").stdout.starts_with("usage: prorate")
  })
}

test "a mistyped airport stops the run, even if no ticket would use its term" with scenarios {
  with_example(() => {
    write_terms("BA-ALL,BA,,,,30,,\nBA-ATLANTIC,BA,LHR,JKF,,,400,GBP\n")
    expect run_on("{ticket_header}T1,{to_boston}")
      == bad_input("t/agreements.csv: line 3: JKF isn't in weights.csv")

    write_terms(minimums: "FROM-OSAKA,,IMT,,,,20,USD\n")
    expect run_on("{ticket_header}T1,{to_boston}")
      == bad_input("t/minimums.csv: line 2: IMT isn't in weights.csv")
  })
}

test "ids that really differ are accepted, and printed as they're written" with scenarios {
  with_example(() => {
    tickets = "ab-1,{to_boston}ab-01,900.00,USD,BOS-JFK AA Y; JFK-LHR BA Y\n"
    agreements = "A-1,BA,LHR,JFK,,,400,GBP\nA1,BA,BOS,LHR,,40,,\na1,AA,,,Q,10,,\n"
    stdout = """
      Ticket ab-1: USD 900.00

        Leg  Term           Stated         USD   Rounding
        1    agreement A-1  GBP 400.00  508.58  -0.002327

        Leg  Route    Carrier  Class  Weight   Share  Basis
        1    LHR-JFK  BA       Y        3451  508.58  agreement A-1
        2    JFK-BOS  AA       Y         187  391.42  187/187 of 391.42
             Total                            900.00

        Carrier   Share    Rate  Currency   Converted   Rounding  Payable
        BA       508.58  0.7865  GBP       399.998170  +0.001830   400.00
        AA       391.42       1  USD       391.420000   0.000000   391.42

      Ticket ab-01: USD 900.00

        Leg  Term               Stated       USD  Rounding
        2    minimum TO-LONDON  USD 20.00  20.00

        Leg  Route    Carrier  Class  Weight   Share  Basis
        1    BOS-JFK  AA       Y         187   46.26  187/3638 of 900.00
        2    JFK-LHR  BA       Y        3451  853.74  3451/3638 of 900.00
             Total                            900.00

        Carrier   Share    Rate  Currency   Converted   Rounding  Payable
        AA        46.26       1  USD        46.260000   0.000000    46.26
        BA       853.74  0.7865  GBP       671.466510  +0.003490   671.47

      Settlement of 2 tickets

        Carrier  Tickets  Currency    Converted   Rounding  Payable
        AA             2  USD        437.680000   0.000000   437.68
        BA             2  GBP       1071.464680  +0.005320  1071.47

      """
    write_terms(agreements, "TO-LONDON,,,LHR,,,20,USD\n")
    expect run_on(ticket_header + tickets) == CommandResult { stdout }
  })
}

test "the help shows that several files may be named" with scenarios {
  with_example(() => {
    expect run_command("--help").stdout.starts_with("usage: prorate [options] ITINERARIES...\n")
  })
}

const quoted_row = "a quoted cell seems to take in the next row"

test "ditto marks in three columns stop the run, and don't lose a ticket" with scenarios {
  with_example(() => {
    text = """
      ticket,agent,office,sold,issuer,fare,currency,legs
      220-1,Meier,FRA,5 Jan,LH,900.00,USD,FRA-LHR LH; LHR-JFK BA
      220-2,",",",LH,1800.00,USD,LHR-JFK BA; JFK-HND JL
      220-3,",",",LH,700.00,USD,FRA-LHR LH; LHR-JFK AA

      """
    expect run_on(text, "--clear USD --ledger") == bad_input("in.csv: line 3: {quoted_row}")
  })
}

test "ditto marks in three columns don't lose an agreement" with scenarios {
  with_example(() => {
    write_file("in.csv", "{ticket_header}T1,900,USD,FRA-LHR LH; LHR-JFK BA\n")
    write_file(
      "t/agreements.csv",
      """
        id,carrier,from,to,class,percent,amount,currency,by,on,ref
        JL-BUSINESS,JL,,,J,60,,,Ann,5 Jan,x
        BA-ALL,BA,,,,30,,,",","
        BA-ATLANTIC,BA,LHR,JFK,,,400,GBP,",","

        """,
    )
    expect run_command("in.csv --tables t") == bad_input("t/agreements.csv: line 3: {quoted_row}")
  })
}

test "a ticket that's lost its leading zeros isn't paid again" with scenarios {
  with_example(() => {
    to_boston_by_aa = "AA,900,USD,LHR-JFK BA; JFK-BOS AA\n"
    write_file("aa.csv", "{issued_header}001-2412345678,{to_boston_by_aa}")
    write_file(
      "ba.csv",
      "{issued_header}125-1,BA,900,USD,FRA-LHR LH; LHR-JFK BA\n12412345678,{to_boston_by_aa}",
    )
    expect run_command("aa.csv ba.csv --tables t --clear USD")
      == bad_input("ba.csv: line 3: ticket 12412345678 is listed twice")
  })
}

test "a ticket whose number a spreadsheet has rounded isn't paid again" with scenarios {
  with_example(() => {
    rest = "BA,900,USD,FRA-LHR LH; LHR-JFK BA\n"
    expect run_on("{issued_header}1252412345678,{rest}1.25241E+12,{rest}")
      == bad_input("in.csv: line 3: ticket 1.25241E+12 has lost its number")
  })
}

test "a file whose lines end in an unusual way stops the run, and doesn't lose its rows"
    with scenarios {
  with_example(() => {
    message = "line 1: the headings have a control character or an unusual line ending"
    write_file("in.csv", "{ticket_header}T0,900,USD,FRA-LHR LH; LHR-JFK BA\n")
    write_file("nel.csv", "ticket,fare,currency,legs,agent\u{85}T1,900,USD,FRA-LHR LH,Meier\u{85}")
    expect run_command("in.csv nel.csv --tables t") == bad_input("nel.csv: {message}")

    write_file(
      "t/agreements.csv",
      "{samples.term_header.trim()},note\u{2028}BA-ATLANTIC,BA,LHR,JFK,,,400,GBP,x\u{2028}",
    )
    expect run_command("in.csv --tables t") == bad_input("t/agreements.csv: {message}")
  })
}

test "spaces beside quoted cells and in blank headings are ignored" with scenarios {
  with_example(() => {
    lines = [
      `ticket, issuer, fare, currency, "legs" , note, , `,
      `T01, LH, 900, USD, "FRA-LHR LH; LHR-JFK BA", "Meier, Ann`,
      `Frankfurt" , , `,
      `T1, BA, 400, GBP,"LHR-JFK BA; JFK-BOS AA" , , , `,
      `0, LH, 100, EUR, FRA-LHR LH, , , `,
      `010, AA, 100, EUR, FRA-LHR LH, , , `,
      `100, AA, 200, EUR, FRA-LHR LH, , , `,
    ]
    stdout = """
      ticket,issuer,carrier,fare_currency,share,currency,rounding,payable,bill_currency,bill_rounding,bill,refused
      T01,LH,LH,USD,391.42,EUR,-0.004654,361.55,,,,
      T01,LH,BA,USD,508.58,GBP,+0.001830,400.00,USD,0.000000,508.58,
      T1,BA,BA,GBP,379.44,GBP,0.000000,379.44,,,,
      T1,BA,AA,GBP,20.56,USD,-0.001132,26.14,USD,-0.001132,26.14,
      0,LH,LH,EUR,100.00,EUR,0.000000,100.00,,,,
      010,AA,LH,EUR,100.00,EUR,0.000000,100.00,USD,-0.000258,108.26,
      100,AA,LH,EUR,200.00,EUR,0.000000,200.00,USD,-0.000515,216.52,

      """
    expect run_on(lines.join("\n") + "\n", "--clear USD --ledger") == CommandResult { stdout }
  })
}

test "a heading of several lines may have one more comma with --clear" with scenarios {
  with_example(() => {
    text = """
      ticket,issuer,fare,currency,legs,"Name
      (last, first, middle, title)"
      T1,LH,900.00,USD,FRA-LHR LH; LHR-JFK BA,Meier

      """
    stdout = """
      ticket,issuer,carrier,fare_currency,share,currency,rounding,payable,bill_currency,bill_rounding,bill,refused
      T1,LH,LH,USD,391.42,EUR,-0.004654,361.55,,,,
      T1,LH,BA,USD,508.58,GBP,+0.001830,400.00,USD,0.000000,508.58,

      """
    expect run_on(text, "--clear USD --ledger") == CommandResult { stdout }
    expect run_on(text) == bad_input("in.csv: line 1: {quoted_row}")
  })
}

test "a message counts blank lines, and those inside headings and cells" with scenarios {
  with_example(() => {
    lines = [
      "\u{feff}",
      `"Sold`,
      `by" , Ticket,fare,currency,legs, , `,
      `"Meier`,
      `Frankfurt",0ab-1,900,USD,FRA-LHR LH,,`,
      ",,,,,,",
      "",
      "web,AB\u{2043}1,900,USD,FRA-LHR LH,,",
    ]
    expect run_on(lines.join("\r\n") + "\r\n")
      == bad_input("in.csv: line 8: ticket AB\u{2043}1 is listed twice")
  })
}

test "a bad table is reported before the clearing currency and the itineraries" with scenarios {
  with_example(() => {
    minimums = "LH-LEG,LH,,,,,25,EUR\nLH-NEW,LH,,,,2,,\n"
    write_file("t/minimums.csv", samples.term_header + minimums)
    expect run_command("none.csv --tables t --clear CHF")
      == bad_input("t/minimums.csv: line 3: LH-NEW covers the same legs as LH-LEG")
  })
}
