// Runs the real main on a simulated machine that holds the example. The tests here are of the
// command as a whole. Those of one subject are beside its module, and import these helpers.

import server/scenarios { CommandResult, run_command, write_file }
import ./samples { issued_header, ticket_header }

const example_itineraries: Str = embed "../example/itineraries.csv"
const example_report: Str = embed "../example/report.txt"

// The end of a ticket's row.
pub const to_boston = "900.00,USD,LHR-JFK BA Y; JFK-BOS AA Y\n"

pub fn with_files(files: [(Str, [u8])], scene: fn()) {
  scenarios.run(main, autostart: false, files: files, scene)
}

// Runs the scene beside the example's tables, in t/, and its itineraries, in in.csv.
pub fn with_example(scene: fn()) {
  files: [(Str, [u8])] = [
    ("in.csv", example_itineraries),
    ("t/currencies.csv", samples.currencies_csv),
    ("t/carriers.csv", samples.carriers_csv),
    ("t/weights.csv", samples.weights_csv),
    ("t/agreements.csv", samples.agreements_csv),
    ("t/minimums.csv", samples.minimums_csv),
  ]

  with_files(files, scene)
}

// Replaces both tables of terms with just these rows.
pub fn write_terms(agreements: Str = "", minimums: Str = "") {
  write_file("t/agreements.csv", samples.term_header + agreements)
  write_file("t/minimums.csv", samples.term_header + minimums)
}

// Runs the program on this one itineraries file.
pub fn run_on(itineraries: Str, options: Str = "") -> CommandResult {
  write_file("in.csv", itineraries)
  run_command("in.csv --tables t {options}")
}

pub fn bad_input(message: Str) -> CommandResult {
  CommandResult { exit_code: 2, stderr: "prorate: {message}\n" }
}

test "the example prints its report" with scenarios {
  with_example(() => {
    expect run_command("in.csv --tables t") == CommandResult { stdout: example_report }
  })
}

test "a refused ticket is reported, and the others are settled without it" with scenarios {
  with_example(() => {
    result = run_on("{ticket_header}A,100,USD,LHR-JFK AA; JFK-SYD AA\nB,5000,JPY,JFK-HND JL\n")
    expect result.exit_code == 1
    expect result.stderr == "prorate: ticket A is refused: JFK-SYD isn't in weights.csv\n"
    expect result.stdout.starts_with("Ticket A: REFUSED: JFK-SYD isn't in weights.csv\n\nTicket B:")
    expect result.stdout.ends_with("""
      Settlement of 1 ticket, leaving out 1 REFUSED

        Carrier  Tickets  Currency  Converted  Rounding  Payable
        JL             1  JPY       5000.0000    0.0000     5000

      """)
  })
}

test "a file with no tickets settles nothing" with scenarios {
  with_example(() => {
    expect run_on(ticket_header) == CommandResult { stdout: "Settlement of 0 tickets\n" }
  })
}

test "a bad file is named, and nothing is settled" with scenarios {
  with_example(() => {
    expect run_on("{example_itineraries}220-1001,1,USD,LHR-JFK BA\n")
      == bad_input("in.csv: line 5: ticket 220-1001 is listed twice")
    expect run_command("none.csv --tables t") == bad_input("none.csv: no such file or folder")
    expect run_command("in.csv --tables u") == bad_input("u/currencies.csv: no such file or folder")

    write_file("t/minimums.csv", "")
    expect run_command("in.csv --tables t/")
      == bad_input("t/minimums.csv: line 1: there's no column named id")
  })
}

test "the command line needs both the itineraries and the tables" with scenarios {
  with_example(() => {
    expect run_command("in.csv").exit_code == 2
    expect run_command("--tables t").exit_code == 2
    expect run_command("--help").stdout.starts_with("usage: prorate")
  })
}

test "a mistyped airport stops the run, even if no ticket would use its term" with scenarios {
  with_example(() => {
    write_terms("BA-ALL,BA,,,,30,,\nBA-ATLANTIC,BA,LHR,JKF,,,400,GBP\n")
    expect run_on("{ticket_header}T1,{to_boston}")
      == bad_input("t/agreements.csv: line 3: JKF isn't in weights.csv")

    write_terms(minimums: "FROM-OSAKA,,IMT,,,,20,USD\n")
    expect run_on("{ticket_header}T1,{to_boston}")
      == bad_input("t/minimums.csv: line 2: IMT isn't in weights.csv")
  })
}

test "ids that really differ are accepted, and printed as they're written" with scenarios {
  with_example(() => {
    tickets = "ab-1,{to_boston}ab-01,900.00,USD,BOS-JFK AA Y; JFK-LHR BA Y\n"
    agreements = "A-1,BA,LHR,JFK,,,400,GBP\nA1,BA,BOS,LHR,,40,,\na1,AA,,,Q,10,,\n"
    stdout = """
      Ticket ab-1: USD 900.00

        Leg  Term           Stated         USD   Rounding
        1    agreement A-1  GBP 400.00  508.58  -0.002327

        Leg  Route    Carrier  Class  Weight   Share  Basis
        1    LHR-JFK  BA       Y        3451  508.58  agreement A-1
        2    JFK-BOS  AA       Y         187  391.42  187/187 of 391.42
             Total                            900.00

        Carrier   Share    Rate  Currency   Converted   Rounding  Payable
        BA       508.58  0.7865  GBP       399.998170  +0.001830   400.00
        AA       391.42       1  USD       391.420000   0.000000   391.42

      Ticket ab-01: USD 900.00

        Leg  Term               Stated       USD  Rounding
        2    minimum TO-LONDON  USD 20.00  20.00

        Leg  Route    Carrier  Class  Weight   Share  Basis
        1    BOS-JFK  AA       Y         187   46.26  187/3638 of 900.00
        2    JFK-LHR  BA       Y        3451  853.74  3451/3638 of 900.00
             Total                            900.00

        Carrier   Share    Rate  Currency   Converted   Rounding  Payable
        AA        46.26       1  USD        46.260000   0.000000    46.26
        BA       853.74  0.7865  GBP       671.466510  +0.003490   671.47

      Settlement of 2 tickets

        Carrier  Tickets  Currency    Converted   Rounding  Payable
        AA             2  USD        437.680000   0.000000   437.68
        BA             2  GBP       1071.464680  +0.005320  1071.47

      """
    write_terms(agreements, "TO-LONDON,,,LHR,,,20,USD\n")
    expect run_on(ticket_header + tickets) == CommandResult { stdout }
  })
}

const weights_to_osaka = "{samples.weights_csv}HND,ITM,251\n"
const yen_minimum = "JL-LEG,JL,,,,,2200,JPY\n"

test "a carrier that's raised to a minimum in its own currency is paid at least that"
    with scenarios {
  with_example(() => {
    stdout = """
      Ticket T1: USD 300.00

        Leg  Term            Stated      USD   Rounding
        2    minimum JL-LEG  JPY 2200  14.54  +0.006077

        Leg  Route    Carrier  Class  Weight   Share  Basis
        1    JFK-HND  AA       Y        6772  285.46  6772/6772 of 285.46
        2    HND-ITM  JL       Y         251   14.54  raised to its minimum
             Total                            300.00

        Carrier   Share    Rate  Currency   Converted  Rounding  Payable
        AA       285.46       1  USD       285.460000  0.000000   285.46
        JL        14.54  151.37  JPY        2200.9198   +0.0802     2201

      Settlement of 1 ticket

        Carrier  Tickets  Currency   Converted  Rounding  Payable
        AA             1  USD       285.460000  0.000000   285.46
        JL             1  JPY        2200.9198   +0.0802     2201

      """
    write_file("t/weights.csv", weights_to_osaka)
    write_terms(minimums: yen_minimum)
    expect run_on("{ticket_header}T1,300.00,USD,JFK-HND AA Y; HND-ITM JL Y\n")
      == CommandResult { stdout }
  })
}

test "minimums are rounded up unless they're exact, and agreements to the nearest unit"
    with scenarios {
  with_example(() => {
    tickets = """
      T1,214.54,USD,JFK-HND AA Y; HND-ITM JL Y
      T2,214.53,USD,JFK-HND AA Y; HND-ITM JL Y
      T3,600.00,GBP,LHR-JFK BA Y; JFK-BOS AA Y
      T4,708.58,USD,LHR-JFK BA Y; JFK-BOS AA Y
      """
    stdout = """
      Ticket T1: USD 214.54

        Leg  Term            Stated         USD   Rounding
        1    minimum AA-LEG  USD 200.00  200.00
        2    minimum JL-LEG  JPY 2200     14.54  +0.006077

        Leg  Route    Carrier  Class  Weight   Share  Basis
        1    JFK-HND  AA       Y        6772  200.00  6772/6772 of 200.00
        2    HND-ITM  JL       Y         251   14.54  raised to its minimum
             Total                            214.54

        Carrier   Share    Rate  Currency   Converted  Rounding  Payable
        AA       200.00       1  USD       200.000000  0.000000   200.00
        JL        14.54  151.37  JPY        2200.9198   +0.0802     2201

      Ticket T2: REFUSED: its legs' minimums add up to USD 214.54, more than the fare of USD 214.53

      Ticket T3: GBP 600.00

        Leg  Term                   Stated         GBP  Rounding
        1    agreement BA-ATLANTIC  GBP 400.00  400.00
        2    minimum AA-LEG         USD 200.00  157.30  0.000000

        Leg  Route    Carrier  Class  Weight   Share  Basis
        1    LHR-JFK  BA       Y        3451  400.00  agreement BA-ATLANTIC
        2    JFK-BOS  AA       Y         187  200.00  187/187 of 200.00
             Total                            600.00

        Carrier   Share      Rate  Currency   Converted   Rounding  Payable
        BA       400.00         1  GBP       400.000000   0.000000   400.00
        AA       200.00  1/0.7865  USD       254.291163  -0.001163   254.29

      Ticket T4: USD 708.58

        Leg  Term                   Stated         USD   Rounding
        1    agreement BA-ATLANTIC  GBP 400.00  508.58  -0.002327
        2    minimum AA-LEG         USD 200.00  200.00

        Leg  Route    Carrier  Class  Weight   Share  Basis
        1    LHR-JFK  BA       Y        3451  508.58  agreement BA-ATLANTIC
        2    JFK-BOS  AA       Y         187  200.00  187/187 of 200.00
             Total                            708.58

        Carrier   Share    Rate  Currency   Converted   Rounding  Payable
        BA       508.58  0.7865  GBP       399.998170  +0.001830   400.00
        AA       200.00       1  USD       200.000000   0.000000   200.00

      Settlement of 3 tickets, leaving out 1 REFUSED

        Carrier  Tickets  Currency   Converted   Rounding  Payable
        AA             3  USD       654.291163  -0.001163   654.29
        BA             2  GBP       799.998170  +0.001830   800.00
        JL             1  JPY        2200.9198    +0.0802     2201

      """
    write_file("t/weights.csv", weights_to_osaka)
    write_terms("BA-ATLANTIC,BA,LHR,JFK,,,400,GBP\n", "{yen_minimum}AA-LEG,AA,,,,,200,USD\n")
    result = run_on(ticket_header + tickets)
    expect result.exit_code == 1 and result.stdout == stdout
  })
}

test "the help shows that several files may be named" with scenarios {
  with_example(() => {
    expect run_command("--help").stdout.starts_with("usage: prorate [options] ITINERARIES...\n")
  })
}

const quoted_row = "a quoted cell seems to take in the next row"

test "ditto marks in three columns stop the run, and don't lose a ticket" with scenarios {
  with_example(() => {
    text = """
      ticket,agent,office,sold,issuer,fare,currency,legs
      220-1,Meier,FRA,5 Jan,LH,900.00,USD,FRA-LHR LH; LHR-JFK BA
      220-2,",",",LH,1800.00,USD,LHR-JFK BA; JFK-HND JL
      220-3,",",",LH,700.00,USD,FRA-LHR LH; LHR-JFK AA

      """
    expect run_on(text, "--clear USD --ledger") == bad_input("in.csv: line 3: {quoted_row}")
  })
}

test "ditto marks in three columns don't lose an agreement" with scenarios {
  with_example(() => {
    write_file("in.csv", "{ticket_header}T1,900,USD,FRA-LHR LH; LHR-JFK BA\n")
    write_file(
      "t/agreements.csv",
      """
        id,carrier,from,to,class,percent,amount,currency,by,on,ref
        JL-BUSINESS,JL,,,J,60,,,Ann,5 Jan,x
        BA-ALL,BA,,,,30,,,",","
        BA-ATLANTIC,BA,LHR,JFK,,,400,GBP,",","

        """,
    )
    expect run_command("in.csv --tables t") == bad_input("t/agreements.csv: line 3: {quoted_row}")
  })
}

test "agreements that can only be paid together stand, unless another leg would be short"
    with scenarios {
  with_example(() => {
    agreements = """
      LH-A,LH,,,,,130,USD
      AA-A,AA,,,,,80,USD
      BA-A,BA,,,,85,,
      BA-J,BA,,,J,81,,
      JL-J,JL,,,J,,60,USD

      """
    minimums = """
      LH-MIN,LH,,,,,110,USD
      AA-MIN,AA,,,,,50,USD
      JL-MIN,JL,,,,,35,USD

      """
    tickets = """
      PAIR,1000,USD,FRA-LHR LH; LHR-JFK BA; JFK-BOS AA
      THREE,1000,USD,FRA-LHR LH; LHR-JFK BA J; JFK-BOS AA; LHR-MAN JL J
      STILL-SHORT,1000,USD,FRA-LHR LH; LHR-JFK BA; JFK-BOS AA; LHR-MAN JL Y

      """
    stdout = """
      Ticket PAIR: USD 1000.00

        Leg  Term            Stated         USD  Rounding
        1    agreement LH-A  USD 130.00  130.00
        1    minimum LH-MIN  USD 110.00  110.00
        2    agreement BA-A  85%         850.00
        3    agreement AA-A  USD 80.00    80.00
        3    minimum AA-MIN  USD 50.00    50.00

        Agreement BA-A on leg 2 is SET ASIDE:
          leg 1 (FRA-LHR LH) would get USD 70.00, below its minimum of USD 130.00 (agreement LH-A).

        Leg  Route    Carrier  Class  Weight    Share  Basis
        1    FRA-LHR  LH                 406   130.00  agreement LH-A
        2    LHR-JFK  BA                3451   790.00  3451/3451 of 790.00
        3    JFK-BOS  AA                 187    80.00  agreement AA-A
             Total                            1000.00

        Carrier   Share    Rate  Currency   Converted   Rounding  Payable
        LH       130.00  0.9237  EUR       120.081000  -0.001000   120.08
        BA       790.00  0.7865  GBP       621.335000  +0.005000   621.34
        AA        80.00       1  USD        80.000000   0.000000    80.00

      Ticket THREE: USD 1000.00

        Leg  Term            Stated         USD  Rounding
        1    agreement LH-A  USD 130.00  130.00
        1    minimum LH-MIN  USD 110.00  110.00
        2    agreement BA-J  81%         810.00
        3    agreement AA-A  USD 80.00    80.00
        3    minimum AA-MIN  USD 50.00    50.00
        4    agreement JL-J  USD 60.00    60.00
        4    minimum JL-MIN  USD 35.00    35.00

        Agreement BA-J on leg 2 is SET ASIDE:
          leg 1 (FRA-LHR LH) would get USD 50.00, below its minimum of USD 130.00 (agreement LH-A).

        Leg  Route    Carrier  Class  Weight    Share  Basis
        1    FRA-LHR  LH                 406   130.00  agreement LH-A
        2    LHR-JFK  BA       J        3451   730.00  3451/3451 of 730.00
        3    JFK-BOS  AA                 187    80.00  agreement AA-A
        4    LHR-MAN  JL       J         151    60.00  agreement JL-J
             Total                            1000.00

        Carrier   Share    Rate  Currency   Converted   Rounding  Payable
        LH       130.00  0.9237  EUR       120.081000  -0.001000   120.08
        BA       730.00  0.7865  GBP       574.145000  +0.005000   574.15
        AA        80.00       1  USD        80.000000   0.000000    80.00
        JL        60.00  151.37  JPY        9082.2000    -0.2000     9082

      Ticket STILL-SHORT: USD 1000.00

        Leg  Term            Stated         USD  Rounding
        1    agreement LH-A  USD 130.00  130.00
        1    minimum LH-MIN  USD 110.00  110.00
        2    agreement BA-A  85%         850.00
        3    agreement AA-A  USD 80.00    80.00
        3    minimum AA-MIN  USD 50.00    50.00
        4    minimum JL-MIN  USD 35.00    35.00

        Agreement LH-A on leg 1 is SET ASIDE:
          leg 4 (LHR-MAN JL) would get USD 34.38, below its minimum of USD 35.00 (JL-MIN).
        Agreement BA-A on leg 2 is SET ASIDE:
          leg 1 (FRA-LHR LH) would get USD 81.86, below its minimum of USD 110.00 (LH-MIN).
        Agreement AA-A on leg 3 is SET ASIDE:
          leg 4 (LHR-MAN JL) would get USD 33.96, below its minimum of USD 35.00 (JL-MIN).

        Leg  Route    Carrier  Class  Weight    Share  Basis
        1    FRA-LHR  LH                 406   110.00  raised to its minimum
        2    LHR-JFK  BA                3451   804.79  3451/3602 of 840.00
        3    JFK-BOS  AA                 187    50.00  raised to its minimum
        4    LHR-MAN  JL       Y         151    35.21  151/3602 of 840.00
             Total                            1000.00

        Carrier   Share    Rate  Currency   Converted   Rounding  Payable
        LH       110.00  0.9237  EUR       101.607000  +0.003000   101.61
        BA       804.79  0.7865  GBP       632.967335  +0.002665   632.97
        AA        50.00       1  USD        50.000000   0.000000    50.00
        JL        35.21  151.37  JPY        5329.7377    +0.2623     5330

      Settlement of 3 tickets

        Carrier  Tickets  Currency    Converted   Rounding  Payable
        AA             3  USD        210.000000   0.000000   210.00
        BA             3  GBP       1828.447335  +0.012665  1828.46
        JL             2  JPY        14411.9377    +0.0623    14412
        LH             3  EUR        341.769000  +0.001000   341.77

      """
    write_terms(agreements, minimums)
    expect run_on(ticket_header + tickets) == CommandResult { stdout }
  })
}

test "a ticket that's lost its leading zeros isn't paid again" with scenarios {
  with_example(() => {
    to_boston_by_aa = "AA,900,USD,LHR-JFK BA; JFK-BOS AA\n"
    write_file("aa.csv", "{issued_header}001-2412345678,{to_boston_by_aa}")
    write_file(
      "ba.csv",
      "{issued_header}125-1,BA,900,USD,FRA-LHR LH; LHR-JFK BA\n12412345678,{to_boston_by_aa}",
    )
    expect run_command("aa.csv ba.csv --tables t --clear USD")
      == bad_input("ba.csv: line 3: ticket 12412345678 is listed twice")
  })
}

test "a ticket whose number a spreadsheet has rounded isn't paid again" with scenarios {
  with_example(() => {
    rest = "BA,900,USD,FRA-LHR LH; LHR-JFK BA\n"
    expect run_on("{issued_header}1252412345678,{rest}1.25241E+12,{rest}")
      == bad_input("in.csv: line 3: ticket 1.25241E+12 has lost its number")
  })
}

test "a file whose lines end in an unusual way stops the run, and doesn't lose its rows"
    with scenarios {
  with_example(() => {
    message = "line 1: the headings have a control character or an unusual line ending"
    write_file("in.csv", "{ticket_header}T0,900,USD,FRA-LHR LH; LHR-JFK BA\n")
    write_file("nel.csv", "ticket,fare,currency,legs,agent\u{85}T1,900,USD,FRA-LHR LH,Meier\u{85}")
    expect run_command("in.csv nel.csv --tables t") == bad_input("nel.csv: {message}")

    write_file(
      "t/agreements.csv",
      "{samples.term_header.trim()},note\u{2028}BA-ATLANTIC,BA,LHR,JFK,,,400,GBP,x\u{2028}",
    )
    expect run_command("in.csv --tables t") == bad_input("t/agreements.csv: {message}")
  })
}

test "spaces beside quoted cells and in blank headings are ignored" with scenarios {
  with_example(() => {
    lines = [
      `ticket, issuer, fare, currency, "legs" , note, , `,
      `T01, LH, 900, USD, "FRA-LHR LH; LHR-JFK BA", "Meier, Ann`,
      `Frankfurt" , , `,
      `T1, BA, 400, GBP,"LHR-JFK BA; JFK-BOS AA" , , , `,
      `0, LH, 100, EUR, FRA-LHR LH, , , `,
      `010, AA, 100, EUR, FRA-LHR LH, , , `,
      `100, AA, 200, EUR, FRA-LHR LH, , , `,
    ]
    stdout = """
      ticket,issuer,carrier,fare_currency,share,currency,rounding,payable,bill_currency,bill_rounding,bill,refused
      T01,LH,LH,USD,391.42,EUR,-0.004654,361.55,,,,
      T01,LH,BA,USD,508.58,GBP,+0.001830,400.00,USD,0.000000,508.58,
      T1,BA,BA,GBP,379.44,GBP,0.000000,379.44,,,,
      T1,BA,AA,GBP,20.56,USD,-0.001132,26.14,USD,-0.001132,26.14,
      0,LH,LH,EUR,100.00,EUR,0.000000,100.00,,,,
      010,AA,LH,EUR,100.00,EUR,0.000000,100.00,USD,-0.000258,108.26,
      100,AA,LH,EUR,200.00,EUR,0.000000,200.00,USD,-0.000515,216.52,

      """
    expect run_on(lines.join("\n") + "\n", "--clear USD --ledger") == CommandResult { stdout }
  })
}

test "an agreement is topped up by weight or to its minimum, or is set aside if it overdraws"
    with scenarios {
  with_example(() => {
    agreements = """
      LH-40,LH,,,,40,,
      BA-40,BA,,,,40,,
      AA-LOW,AA,,,,,5,USD
      JL-HIGH,JL,,,,,120,USD

      """
    tickets = """
      ALL,100.00,USD,FRA-LHR LH; LHR-JFK BA
      LOW,100.00,USD,LHR-JFK UA; JFK-BOS AA
      OVER,100.00,USD,LHR-JFK UA; JFK-HND JL

      """
    stdout = """
      Ticket ALL: USD 100.00

        Leg  Term             Stated    USD  Rounding
        1    agreement LH-40  40%     40.00
        2    agreement BA-40  40%     40.00

        Leg  Route    Carrier  Class  Weight   Share  Basis
        1    FRA-LHR  LH                 406   42.11  agreement LH-40, plus 406/3857 of 20.00
        2    LHR-JFK  BA                3451   57.89  agreement BA-40, plus 3451/3857 of 20.00
             Total                            100.00

        Carrier  Share    Rate  Currency  Converted   Rounding  Payable
        LH       42.11  0.9237  EUR       38.897007  +0.002993    38.90
        BA       57.89  0.7865  GBP       45.530485  -0.000485    45.53

      Ticket LOW: USD 100.00

        Leg  Term              Stated       USD  Rounding
        2    agreement AA-LOW  USD 5.00    5.00
        2    minimum AA-MIN    USD 20.00  20.00

        Leg  Route    Carrier  Class  Weight   Share  Basis
        1    LHR-JFK  UA                3451   80.00  3451/3451 of 80.00
        2    JFK-BOS  AA                 187   20.00  agreement AA-LOW, raised to its minimum
             Total                            100.00

        Carrier  Share  Rate  Currency  Converted  Rounding  Payable
        UA       80.00     1  USD       80.000000  0.000000    80.00
        AA       20.00     1  USD       20.000000  0.000000    20.00

      Ticket OVER: USD 100.00

        Leg  Term               Stated         USD  Rounding
        2    agreement JL-HIGH  USD 120.00  120.00

        Agreement JL-HIGH on leg 2 is SET ASIDE:
          leg 1 (LHR-JFK UA) would get USD -20.00, below its minimum of USD 0.00 (no share is negative).

        Leg  Route    Carrier  Class  Weight   Share  Basis
        1    LHR-JFK  UA                3451   33.76  3451/10223 of 100.00
        2    JFK-HND  JL                6772   66.24  6772/10223 of 100.00
             Total                            100.00

        Carrier  Share    Rate  Currency   Converted  Rounding  Payable
        UA       33.76       1  USD        33.760000  0.000000    33.76
        JL       66.24  151.37  JPY       10026.7488   +0.2512    10027

      Settlement of 3 tickets

        Carrier  Tickets  Currency   Converted   Rounding  Payable
        AA             1  USD        20.000000   0.000000    20.00
        BA             1  GBP        45.530485  -0.000485    45.53
        JL             1  JPY       10026.7488    +0.2512    10027
        LH             1  EUR        38.897007  +0.002993    38.90
        UA             2  USD       113.760000   0.000000   113.76

      """
    write_terms(agreements, "AA-MIN,AA,,,,,20,USD\n")
    write_file("t/carriers.csv", "{samples.carriers_csv}UA,USD\n")
    expect run_on(ticket_header + tickets) == CommandResult { stdout }
  })
}

test "each leg has its most specific terms and its own direction's weight" with scenarios {
  with_example(() => {
    weights = """
      from,to,weight
      LHR,JFK,3400
      JFK,LHR,3500
      JFK,BOS,200
      LHR,MAN,200
      FRA,LHR,200

      """
    agreements = """
      BY-CLASS,,,,J,10,,
      BY-TO,,,JFK,,20,,
      BY-FROM,,LHR,,,33.3333,,
      BY-CARRIER,BA,,,,25,,
      ROUTE,,JFK,LHR,,45,,

      """
    minimums = "HIGH,,,,,,30,USD\nAA-LOW,AA,,,,,10,USD\n"
    tickets = """
      OUT,1000.01,USD,MAN-LHR BA J; LHR-JFK AA J; JFK-BOS AA
      BACK,1000.00,USD,BOS-JFK AA J; JFK-LHR BA J; LHR-FRA LH J; FRA-LHR LH
      ODD,100.01,USD,JFK-BOS AA; FRA-LHR LH; MAN-LHR JL

      """
    stdout = """
      Ticket OUT: USD 1000.01

        Leg  Term                  Stated        USD  Rounding
        1    agreement BY-CARRIER  25%        250.00
        1    minimum HIGH          USD 30.00   30.00
        2    agreement BY-FROM     33.3333%   333.33
        2    minimum AA-LOW        USD 10.00   10.00
        3    minimum AA-LOW        USD 10.00   10.00

        Leg  Route    Carrier  Class  Weight    Share  Basis
        1    MAN-LHR  BA       J         200   250.00  agreement BY-CARRIER
        2    LHR-JFK  AA       J        3400   333.33  agreement BY-FROM
        3    JFK-BOS  AA                 200   416.68  200/200 of 416.68
             Total                            1000.01

        Carrier   Share    Rate  Currency   Converted   Rounding  Payable
        BA       250.00  0.7865  GBP       196.625000  +0.005000   196.63
        AA       750.01       1  USD       750.010000   0.000000   750.01

      Ticket BACK: USD 1000.00

        Leg  Term               Stated        USD  Rounding
        1    agreement BY-TO    20%        200.00
        1    minimum AA-LOW     USD 10.00   10.00
        2    agreement ROUTE    45%        450.00
        2    minimum HIGH       USD 30.00   30.00
        3    agreement BY-FROM  33.3333%   333.33
        3    minimum HIGH       USD 30.00   30.00
        4    minimum HIGH       USD 30.00   30.00

        Agreement BY-FROM on leg 3 is SET ASIDE:
          leg 4 (FRA-LHR LH) would get USD 16.67, below its minimum of USD 30.00 (HIGH).

        Leg  Route    Carrier  Class  Weight    Share  Basis
        1    BOS-JFK  AA       J         200   200.00  agreement BY-TO
        2    JFK-LHR  BA       J        3500   450.00  agreement ROUTE
        3    LHR-FRA  LH       J         200   175.00  200/400 of 350.00
        4    FRA-LHR  LH                 200   175.00  200/400 of 350.00
             Total                            1000.00

        Carrier   Share    Rate  Currency   Converted   Rounding  Payable
        AA       200.00       1  USD       200.000000   0.000000   200.00
        BA       450.00  0.7865  GBP       353.925000  +0.005000   353.93
        LH       350.00  0.9237  EUR       323.295000  +0.005000   323.30

      Ticket ODD: USD 100.01

        Leg  Term            Stated       USD  Rounding
        1    minimum AA-LOW  USD 10.00  10.00
        2    minimum HIGH    USD 30.00  30.00
        3    minimum HIGH    USD 30.00  30.00

        Leg  Route    Carrier  Class  Weight   Share  Basis
        1    JFK-BOS  AA                 200   33.34  200/600 of 100.01
        2    FRA-LHR  LH                 200   33.34  200/600 of 100.01
        3    MAN-LHR  JL                 200   33.33  200/600 of 100.01
             Total                            100.01

        Carrier  Share    Rate  Currency  Converted   Rounding  Payable
        AA       33.34       1  USD       33.340000   0.000000    33.34
        LH       33.34  0.9237  EUR       30.796158  +0.003842    30.80
        JL       33.33  151.37  JPY       5045.1621    -0.1621     5045

      Settlement of 3 tickets

        Carrier  Tickets  Currency   Converted   Rounding  Payable
        AA             3  USD       983.350000   0.000000   983.35
        BA             2  GBP       550.550000  +0.010000   550.56
        JL             1  JPY        5045.1621    -0.1621     5045
        LH             2  EUR       354.091158  +0.008842   354.10

      """
    write_file("t/weights.csv", weights)
    write_terms(agreements, minimums)
    expect run_on(ticket_header + tickets) == CommandResult { stdout }
  })
}

test "a heading of several lines may have one more comma with --clear" with scenarios {
  with_example(() => {
    text = """
      ticket,issuer,fare,currency,legs,"Name
      (last, first, middle, title)"
      T1,LH,900.00,USD,FRA-LHR LH; LHR-JFK BA,Meier

      """
    stdout = """
      ticket,issuer,carrier,fare_currency,share,currency,rounding,payable,bill_currency,bill_rounding,bill,refused
      T1,LH,LH,USD,391.42,EUR,-0.004654,361.55,,,,
      T1,LH,BA,USD,508.58,GBP,+0.001830,400.00,USD,0.000000,508.58,

      """
    expect run_on(text, "--clear USD --ledger") == CommandResult { stdout }
    expect run_on(text) == bad_input("in.csv: line 1: {quoted_row}")
  })
}

test "a message counts blank lines, and those inside headings and cells" with scenarios {
  with_example(() => {
    lines = [
      "\u{feff}",
      `"Sold`,
      `by" , Ticket,fare,currency,legs, , `,
      `"Meier`,
      `Frankfurt",0ab-1,900,USD,FRA-LHR LH,,`,
      ",,,,,,",
      "",
      "web,AB\u{2043}1,900,USD,FRA-LHR LH,,",
    ]
    expect run_on(lines.join("\r\n") + "\r\n")
      == bad_input("in.csv: line 8: ticket AB\u{2043}1 is listed twice")
  })
}

test "a bad table is reported before the clearing currency and the itineraries" with scenarios {
  with_example(() => {
    minimums = "LH-LEG,LH,,,,,25,EUR\nLH-NEW,LH,,,,2,,\n"
    write_file("t/minimums.csv", samples.term_header + minimums)
    expect run_command("none.csv --tables t --clear CHF")
      == bad_input("t/minimums.csv: line 3: LH-NEW covers the same legs as LH-LEG")
  })
}
