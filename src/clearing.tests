// These tests run the whole program with --clear, and read its bills and its statement.

import server/scenarios { CommandResult, run_command }
import ./main { bad_input, run_on, to_boston, with_example, write_terms }
import ./samples { issued_header, ticket_header }

const example_issued: Str = embed "../example/issued.csv"
const example_cleared: Str = embed "../example/cleared.txt"

test "the example with issuers prints its bills and its statement" with scenarios {
  with_example(() => {
    expect run_on(example_issued, "--clear USD") == CommandResult { stdout: example_cleared }
  })
}

test "a cleared ticket names its issuer, and ends with its bills" with scenarios {
  with_example(() => {
    write_terms()
    expect run_on("{issued_header}T3,LH,10.09,USD,JFK-HND JL\n", "--clear GBP").stdout
      .starts_with("""
        Ticket T3: USD 10.09, issued by LH

          Leg  Route    Carrier  Class  Weight  Share  Basis
          1    JFK-HND  JL                6772  10.09  6772/6772 of 10.09
               Total                            10.09

          Carrier  Share    Rate  Currency  Converted  Rounding  Payable
          JL       10.09  151.37  JPY       1527.3233   -0.3233     1527

          Issuer  Owes  Share    Rate  Converted   Rounding   GBP
          LH      JL    10.09  0.7865   7.935785  +0.004215  7.94

        Settlement of 1 ticket
        """)
  })
}

test "a bad issuer or clearing currency stops the run" with scenarios {
  with_example(() => {
    expect run_command("in.csv --tables t --clear USD")
      == bad_input("in.csv: line 1: there's no column named issuer")
    expect run_on("{issued_header}T1,BA,{to_boston}T2,,{to_boston}", "--clear USD")
      == bad_input("in.csv: line 3: issuer: must be capital letters and digits")
    expect run_on("{issued_header}T1,BA,{to_boston}", "--clear CHF")
      == bad_input("CHF isn't in currencies.csv")
    expect run_on(issued_header, "--clear usd") == bad_input("usd isn't in currencies.csv")
  })
}

test "without --clear, an issuer column is ignored" with scenarios {
  with_example(() => {
    (first, second) = ("200.00,USD,LHR-JFK BA\n", "157.30,GBP,JFK-LHR AA\n")
    write_terms()
    plain = run_on("{ticket_header}T1,{first}T2,{second}")
    expect plain.exit_code == 0
      and run_on("{issued_header}T1,,{first}T2,not known,{second}") == plain
  })
}

test "an unknown issuer's ticket counts in no total, and an issuer never owes itself"
    with scenarios {
  with_example(() => {
    tickets = """
      T1,QF,900.00,USD,LHR-JFK BA Y; JFK-BOS AA Y
      T2,BA,500.00,GBP,LHR-JFK BA Y
      T3,QF,900.00,USD,LHR-HND JL Y
      """
    stdout = """
      Ticket T1: REFUSED: QF isn't in carriers.csv

      Ticket T2: GBP 500.00, issued by BA

        Leg  Term             Stated       GBP   Rounding
        1    minimum ANY-LEG  USD 15.00  11.80  +0.002500

        Leg  Route    Carrier  Class  Weight   Share  Basis
        1    LHR-JFK  BA       Y        3451  500.00  3451/3451 of 500.00
             Total                            500.00

        Carrier   Share  Rate  Currency   Converted  Rounding  Payable
        BA       500.00     1  GBP       500.000000  0.000000   500.00

      Ticket T3: REFUSED: LHR-HND isn't in weights.csv

      Settlement of 1 ticket, leaving out 2 REFUSED

        Carrier  Tickets  Currency   Converted  Rounding  Payable
        BA             1  GBP       500.000000  0.000000   500.00

      No bills

      """
    stderr = """
      prorate: ticket T1 is refused: QF isn't in carriers.csv
      prorate: ticket T3 is refused: LHR-HND isn't in weights.csv

      """
    expect run_on(issued_header + tickets, "--clear EUR")
      == CommandResult { exit_code: 1, stdout, stderr }
    expect run_on(issued_header, "--clear EUR")
      == CommandResult { stdout: "Settlement of 0 tickets\n\nNo bills\n" }
  })
}

test "the statement adds up bills that were each rounded, and rounds nothing again" with scenarios {
  with_example(() => {
    write_terms()
    tickets = """
      T1,LH,10.00,USD,JFK-BOS AA
      T2,LH,10.00,USD,BOS-JFK AA
      T3,LH,10.09,USD,JFK-HND JL
      """
    stdout = """
      Ticket T1: USD 10.00, issued by LH

        Leg  Route    Carrier  Class  Weight  Share  Basis
        1    JFK-BOS  AA                 187  10.00  187/187 of 10.00
             Total                            10.00

        Carrier  Share  Rate  Currency  Converted  Rounding  Payable
        AA       10.00     1  USD       10.000000  0.000000    10.00

        Issuer  Owes  Share    Rate  Converted   Rounding   GBP
        LH      AA    10.00  0.7865   7.865000  +0.005000  7.87

      Ticket T2: USD 10.00, issued by LH

        Leg  Route    Carrier  Class  Weight  Share  Basis
        1    BOS-JFK  AA                 187  10.00  187/187 of 10.00
             Total                            10.00

        Carrier  Share  Rate  Currency  Converted  Rounding  Payable
        AA       10.00     1  USD       10.000000  0.000000    10.00

        Issuer  Owes  Share    Rate  Converted   Rounding   GBP
        LH      AA    10.00  0.7865   7.865000  +0.005000  7.87

      Ticket T3: USD 10.09, issued by LH

        Leg  Route    Carrier  Class  Weight  Share  Basis
        1    JFK-HND  JL                6772  10.09  6772/6772 of 10.09
             Total                            10.09

        Carrier  Share    Rate  Currency  Converted  Rounding  Payable
        JL       10.09  151.37  JPY       1527.3233   -0.3233     1527

        Issuer  Owes  Share    Rate  Converted   Rounding   GBP
        LH      JL    10.09  0.7865   7.935785  +0.004215  7.94

      Settlement of 3 tickets

        Carrier  Tickets  Currency  Converted  Rounding  Payable
        AA             2  USD       20.000000  0.000000    20.00
        JL             1  JPY       1527.3233   -0.3233     1527

      Bills in GBP

        Issuer  Owes  Tickets  Currency  Payable  Converted   Rounding    GBP
        LH      AA          2  USD         20.00  15.730000  +0.010000  15.74
        LH      JL          1  JPY          1527   7.935785  +0.004215   7.94

      Transfers in GBP

        From  To    GBP
        LH    AA  15.74
        LH    JL   7.94

      Balances in GBP

        Carrier  Is owed   Owes     Net
        AA         15.74   0.00  +15.74
        JL          7.94   0.00   +7.94
        LH          0.00  23.68  -23.68
        Total      23.68  23.68    0.00

      """
    expect run_on(issued_header + tickets, "--clear GBP") == CommandResult { stdout }
  })
}

test "a pair that's even makes no transfer, and a bill for zero is still listed" with scenarios {
  with_example(() => {
    write_terms()
    tickets = """
      T1,AA,200.00,USD,LHR-JFK BA
      T2,BA,157.30,GBP,JFK-LHR AA
      T3,JL,0,JPY,JFK-BOS AA
      """
    stdout = """
      Ticket T1: USD 200.00, issued by AA

        Leg  Route    Carrier  Class  Weight   Share  Basis
        1    LHR-JFK  BA                3451  200.00  3451/3451 of 200.00
             Total                            200.00

        Carrier   Share    Rate  Currency   Converted  Rounding  Payable
        BA       200.00  0.7865  GBP       157.300000  0.000000   157.30

        Issuer  Owes   Share    Rate   Converted  Rounding    JPY
        AA      BA    200.00  151.37  30274.0000    0.0000  30274

      Ticket T2: GBP 157.30, issued by BA

        Leg  Route    Carrier  Class  Weight   Share  Basis
        1    JFK-LHR  AA                3451  157.30  3451/3451 of 157.30
             Total                            157.30

        Carrier   Share      Rate  Currency   Converted  Rounding  Payable
        AA       157.30  1/0.7865  USD       200.000000  0.000000   200.00

        Issuer  Owes   Share           Rate   Converted  Rounding    JPY
        BA      AA    157.30  151.37/0.7865  30274.0000    0.0000  30274

      Ticket T3: JPY 0, issued by JL

        Leg  Route    Carrier  Class  Weight  Share  Basis
        1    JFK-BOS  AA                 187      0  187/187 of 0
             Total                                0

        Carrier  Share      Rate  Currency  Converted  Rounding  Payable
        AA           0  1/151.37  USD        0.000000  0.000000     0.00

        Issuer  Owes  Share  Rate  Converted  Rounding  JPY
        JL      AA        0     1     0.0000    0.0000    0

      Settlement of 3 tickets

        Carrier  Tickets  Currency   Converted  Rounding  Payable
        AA             2  USD       200.000000  0.000000   200.00
        BA             1  GBP       157.300000  0.000000   157.30

      Bills in JPY

        Issuer  Owes  Tickets  Currency  Payable   Converted  Rounding    JPY
        AA      BA          1  GBP        157.30  30274.0000    0.0000  30274
        BA      AA          1  USD        200.00  30274.0000    0.0000  30274
        JL      AA          1  USD          0.00      0.0000    0.0000      0

      No transfers

      Balances in JPY

        Carrier  Is owed   Owes  Net
        AA         30274  30274    0
        BA         30274  30274    0
        JL             0      0    0
        Total      60548  60548    0

      """
    expect run_on(issued_header + tickets, "--clear JPY") == CommandResult { stdout }
  })
}
