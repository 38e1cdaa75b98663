// These tests run the whole program on several airlines' files.

import random
import server/scenarios { CommandResult, run_command, write_file }
import ./main { bad_input, run_on, with_files }
import ./samples { issued_header, ticket_header }

const ba_csv = """
  ticket,issuer,fare,currency,legs
  125-1,BA,400.00,GBP,FRA-LHR LH; LHR-JFK BA
  125-2,BA,1000.00,GBP,JFK-LHR BA J; LHR-HND JL J

  """

const lh_csv = """
  Legs,Currency,Fare,Agent,Issuer,Ticket
  FRA-LHR LH; LHR-JFK BA,EUR,200.00,web,LH,220-1

  """

const jl_csv = """
  issuer,ticket,legs,fare,currency
  JL,131-1,HND-LHR JL; LHR-FRA LH,96000,JPY
  LH,220-9,FRA-LHR LH; LHR-HND JL,640.00,EUR

  """

// Runs the scene beside each airline's own file, and one that has only its headings.
fn with_airlines(scene: fn()) {
  files: [(Str, [u8])] = [
    ("ba.csv", ba_csv),
    ("lh.csv", lh_csv),
    ("jl.csv", jl_csv),
    ("quiet.csv", "fare,currency,legs,ticket,issuer\n"),
    ("t/currencies.csv", "currency,decimals,rate\nUSD,2,1\nGBP,2,0.8\nEUR,2,0.9\nJPY,0,150\n"),
    ("t/carriers.csv", "carrier,currency\nBA,GBP\nJL,JPY\nLH,EUR\n"),
    ("t/weights.csv", "from,to,weight\nFRA,LHR,400\nLHR,JFK,3600\nLHR,HND,6000\n"),
    ("t/agreements.csv", "{samples.term_header}JL-J,JL,,,J,60,,\n"),
    ("t/minimums.csv", "{samples.term_header}LH-LEG,LH,,,,,25,EUR\n"),
  ]

  with_files(files, scene)
}

test "each file has its own headings, and there's one Settlement" with scenarios {
  with_airlines(() => {
    stdout = """
      Ticket 220-1: EUR 200.00

        Leg  Term            Stated       EUR  Rounding
        1    minimum LH-LEG  EUR 25.00  25.00

        Leg  Route    Carrier  Class  Weight   Share  Basis
        1    FRA-LHR  LH                 400   25.00  raised to its minimum
        2    LHR-JFK  BA                3600  175.00  3600/3600 of 175.00
             Total                            200.00

        Carrier   Share     Rate  Currency   Converted   Rounding  Payable
        LH        25.00        1  EUR        25.000000   0.000000    25.00
        BA       175.00  0.8/0.9  GBP       155.555556  +0.004444   155.56

      Ticket 125-1: GBP 400.00

        Leg  Term            Stated       GBP   Rounding
        1    minimum LH-LEG  EUR 25.00  22.23  +0.007778

        Leg  Route    Carrier  Class  Weight   Share  Basis
        1    FRA-LHR  LH                 400   40.00  400/4000 of 400.00
        2    LHR-JFK  BA                3600  360.00  3600/4000 of 400.00
             Total                            400.00

        Carrier   Share     Rate  Currency   Converted  Rounding  Payable
        LH        40.00  0.9/0.8  EUR        45.000000  0.000000    45.00
        BA       360.00        1  GBP       360.000000  0.000000   360.00

      Ticket 125-2: GBP 1000.00

        Leg  Term            Stated     GBP  Rounding
        2    agreement JL-J  60%     600.00

        Leg  Route    Carrier  Class  Weight    Share  Basis
        1    JFK-LHR  BA       J        3600   400.00  3600/3600 of 400.00
        2    LHR-HND  JL       J        6000   600.00  agreement JL-J
             Total                            1000.00

        Carrier   Share     Rate  Currency    Converted  Rounding  Payable
        BA       400.00        1  GBP        400.000000  0.000000   400.00
        JL       600.00  150/0.8  JPY       112500.0000    0.0000   112500

      Settlement of 3 tickets

        Carrier  Tickets  Currency    Converted   Rounding  Payable
        BA             3  GBP        915.555556  +0.004444   915.56
        JL             1  JPY       112500.0000     0.0000   112500
        LH             2  EUR         70.000000   0.000000    70.00

      """
    expect run_command("lh.csv ba.csv --tables t") == CommandResult { stdout }
  })
}

test "there's one statement for all the files, whoever issued their tickets" with scenarios {
  with_airlines(() => {
    stdout = """
      Ticket 125-1: GBP 400.00, issued by BA

        Leg  Term            Stated       GBP   Rounding
        1    minimum LH-LEG  EUR 25.00  22.23  +0.007778

        Leg  Route    Carrier  Class  Weight   Share  Basis
        1    FRA-LHR  LH                 400   40.00  400/4000 of 400.00
        2    LHR-JFK  BA                3600  360.00  3600/4000 of 400.00
             Total                            400.00

        Carrier   Share     Rate  Currency   Converted  Rounding  Payable
        LH        40.00  0.9/0.8  EUR        45.000000  0.000000    45.00
        BA       360.00        1  GBP       360.000000  0.000000   360.00

        Issuer  Owes  Share   Rate  Converted  Rounding    USD
        BA      LH    40.00  1/0.8  50.000000  0.000000  50.00

      Ticket 125-2: GBP 1000.00, issued by BA

        Leg  Term            Stated     GBP  Rounding
        2    agreement JL-J  60%     600.00

        Leg  Route    Carrier  Class  Weight    Share  Basis
        1    JFK-LHR  BA       J        3600   400.00  3600/3600 of 400.00
        2    LHR-HND  JL       J        6000   600.00  agreement JL-J
             Total                            1000.00

        Carrier   Share     Rate  Currency    Converted  Rounding  Payable
        BA       400.00        1  GBP        400.000000  0.000000   400.00
        JL       600.00  150/0.8  JPY       112500.0000    0.0000   112500

        Issuer  Owes   Share   Rate   Converted  Rounding     USD
        BA      JL    600.00  1/0.8  750.000000  0.000000  750.00

      Ticket 220-1: EUR 200.00, issued by LH

        Leg  Term            Stated       EUR  Rounding
        1    minimum LH-LEG  EUR 25.00  25.00

        Leg  Route    Carrier  Class  Weight   Share  Basis
        1    FRA-LHR  LH                 400   25.00  raised to its minimum
        2    LHR-JFK  BA                3600  175.00  3600/3600 of 175.00
             Total                            200.00

        Carrier   Share     Rate  Currency   Converted   Rounding  Payable
        LH        25.00        1  EUR        25.000000   0.000000    25.00
        BA       175.00  0.8/0.9  GBP       155.555556  +0.004444   155.56

        Issuer  Owes   Share   Rate   Converted   Rounding     USD
        LH      BA    175.00  1/0.9  194.444444  -0.004444  194.44

      Ticket 131-1: JPY 96000, issued by JL

        Leg  Term            Stated      JPY  Rounding
        2    minimum LH-LEG  EUR 25.00  4167   +0.3333

        Leg  Route    Carrier  Class  Weight  Share  Basis
        1    HND-LHR  JL                6000  90000  6000/6400 of 96000
        2    LHR-FRA  LH                 400   6000  400/6400 of 96000
             Total                            96000

        Carrier  Share     Rate  Currency   Converted  Rounding  Payable
        JL       90000        1  JPY       90000.0000    0.0000    90000
        LH        6000  0.9/150  EUR        36.000000  0.000000    36.00

        Issuer  Owes  Share   Rate  Converted  Rounding    USD
        JL      LH     6000  1/150  40.000000  0.000000  40.00

      Ticket 220-9: EUR 640.00, issued by LH

        Leg  Term            Stated       EUR  Rounding
        1    minimum LH-LEG  EUR 25.00  25.00

        Leg  Route    Carrier  Class  Weight   Share  Basis
        1    FRA-LHR  LH                 400   40.00  400/6400 of 640.00
        2    LHR-HND  JL                6000  600.00  6000/6400 of 640.00
             Total                            640.00

        Carrier   Share     Rate  Currency    Converted  Rounding  Payable
        LH        40.00        1  EUR         40.000000  0.000000    40.00
        JL       600.00  150/0.9  JPY       100000.0000    0.0000   100000

        Issuer  Owes   Share   Rate   Converted   Rounding     USD
        LH      JL    600.00  1/0.9  666.666667  +0.003333  666.67

      Settlement of 5 tickets

        Carrier  Tickets  Currency    Converted   Rounding  Payable
        BA             3  GBP        915.555556  +0.004444   915.56
        JL             3  JPY       302500.0000     0.0000   302500
        LH             4  EUR        146.000000   0.000000   146.00

      Bills in USD

        Issuer  Owes  Tickets  Currency  Payable   Converted   Rounding     USD
        BA      JL          1  JPY        112500  750.000000   0.000000  750.00
        BA      LH          1  EUR         45.00   50.000000   0.000000   50.00
        JL      LH          1  EUR         36.00   40.000000   0.000000   40.00
        LH      BA          1  GBP        155.56  194.444444  -0.004444  194.44
        LH      JL          1  JPY        100000  666.666667  +0.003333  666.67

      Transfers in USD

        From  To     USD
        BA    JL  750.00
        LH    BA  144.44
        LH    JL  626.67

      Balances in USD

        Carrier  Is owed     Owes       Net
        BA        194.44   800.00   -605.56
        JL       1416.67    40.00  +1376.67
        LH         90.00   861.11   -771.11
        Total    1701.11  1701.11      0.00

      """
    expect run_command("ba.csv quiet.csv lh.csv jl.csv --tables t --clear USD")
      == CommandResult { stdout }
  })
}

test "the ledger has its heading once, and a file needn't end its last line" with scenarios {
  with_airlines(() => {
    write_file("sent/jl.csv", jl_csv.trim_end())
    stdout = """
      ticket,issuer,carrier,fare_currency,share,currency,rounding,payable,bill_currency,bill_rounding,bill,refused
      131-1,JL,JL,JPY,90000,JPY,0.0000,90000,,,,
      131-1,JL,LH,JPY,6000,EUR,0.000000,36.00,USD,0.000000,40.00,
      220-9,LH,LH,EUR,40.00,EUR,0.000000,40.00,,,,
      220-9,LH,JL,EUR,600.00,JPY,0.0000,100000,USD,+0.003333,666.67,
      125-1,BA,LH,GBP,40.00,EUR,0.000000,45.00,USD,0.000000,50.00,
      125-1,BA,BA,GBP,360.00,GBP,0.000000,360.00,,,,
      125-2,BA,BA,GBP,400.00,GBP,0.000000,400.00,,,,
      125-2,BA,JL,GBP,600.00,JPY,0.0000,112500,USD,0.000000,750.00,
      220-1,LH,LH,EUR,25.00,EUR,0.000000,25.00,,,,
      220-1,LH,BA,EUR,175.00,GBP,+0.004444,155.56,USD,-0.004444,194.44,

      """
    expect run_command("sent/jl.csv ba.csv lh.csv --tables t --clear USD --ledger")
      == CommandResult { stdout }
  })
}

test "of several bad files, the one that's named first is reported, by its own lines"
    with scenarios {
  with_airlines(() => {
    write_file("sent/lh.csv", "{lh_csv}FRA-LHR LH,EUR,ninety,desk,LH,220-2\n")
    write_file("jl.csv", jl_csv.replace("96000", "-1"))
    alone = run_command("sent/lh.csv --tables t")
    expect alone.exit_code == 2 and alone.stderr.starts_with("prorate: sent/lh.csv: line 3: fare: ")
    expect run_command("ba.csv sent/lh.csv jl.csv --tables t")
      == CommandResult { exit_code: 2, stderr: alone.stderr }
    expect run_command("ba.csv ./jl.csv none.csv sent/lh.csv --tables t")
      == bad_input("./jl.csv: line 2: fare: must be at least 0")
    expect run_command("ba.csv none.csv jl.csv --tables t --clear USD --ledger")
      == bad_input("none.csv: no such file or folder")
  })
}

test "each file needs its headings, and with --clear its issuer column" with scenarios {
  with_airlines(() => {
    write_file("lh.csv", "{ticket_header}220-1,200.00,EUR,FRA-LHR LH; LHR-JFK BA\n")
    expect run_command("ba.csv lh.csv --tables t").exit_code == 0
    expect run_command("ba.csv lh.csv --tables t --clear USD")
      == bad_input("lh.csv: line 1: there's no column named issuer")

    write_file("lh.csv", "")
    expect run_command("ba.csv lh.csv --tables t")
      == bad_input("lh.csv: line 1: there's no column named ticket")
  })
}

test "a ticket that's in two files stops the run, at the later one" with scenarios {
  with_airlines(() => {
    options = "--tables t {each("", "--clear USD", "--clear USD --ledger")}"
    write_file("jl.csv", "{jl_csv}JL,1251,HND-LHR JL,5000,JPY\n")
    expect run_command("ba.csv lh.csv jl.csv none.csv {options}")
      == bad_input("jl.csv: line 4: ticket 1251 is listed twice")
    expect run_command("jl.csv lh.csv ba.csv {options}")
      == bad_input("ba.csv: line 2: ticket 125-1 is listed twice")
    expect run_command("lh.csv ./lh.csv {options}")
      == bad_input("./lh.csv: line 2: ticket 220-1 is listed twice")
  })
}

test "a refused ticket's message gives its file, and the ledger doesn't" with scenarios {
  with_airlines(() => {
    write_file("lh.csv", "{lh_csv}FRA-LHR LH; LHR-JFK QF,EUR,500.00,desk,LH,220-2\n")
    stdout = """
      ticket,issuer,carrier,fare_currency,share,currency,rounding,payable,bill_currency,bill_rounding,bill,refused
      125-1,BA,LH,GBP,40.00,EUR,0.000000,45.00,USD,0.000000,50.00,
      125-1,BA,BA,GBP,360.00,GBP,0.000000,360.00,,,,
      125-2,BA,BA,GBP,400.00,GBP,0.000000,400.00,,,,
      125-2,BA,JL,GBP,600.00,JPY,0.0000,112500,USD,0.000000,750.00,
      220-1,LH,LH,EUR,25.00,EUR,0.000000,25.00,,,,
      220-1,LH,BA,EUR,175.00,GBP,+0.004444,155.56,USD,-0.004444,194.44,
      220-2,LH,,,,,,,,,,QF isn't in carriers.csv
      131-1,JL,JL,JPY,90000,JPY,0.0000,90000,,,,
      131-1,JL,LH,JPY,6000,EUR,0.000000,36.00,USD,0.000000,40.00,
      220-9,LH,LH,EUR,40.00,EUR,0.000000,40.00,,,,
      220-9,LH,JL,EUR,600.00,JPY,0.0000,100000,USD,+0.003333,666.67,

      """
    stderr = "prorate: lh.csv: ticket 220-2 is refused: QF isn't in carriers.csv\n"
    expect run_command("ba.csv lh.csv jl.csv --tables t --clear USD --ledger")
      == CommandResult { exit_code: 1, stdout, stderr }
  })
}

test "a file with only its headings adds nothing, but counts as a second file" with scenarios {
  with_airlines(() => {
    expect run_command("quiet.csv quiet.csv --tables t")
      == CommandResult { stdout: "Settlement of 0 tickets\n" }

    write_file("sent/qf.csv", "{ticket_header}081-1,1,USD,LHR-JFK QF\n")
    alone = run_command("sent/qf.csv --tables t")
    expect alone.stderr == "prorate: ticket 081-1 is refused: QF isn't in carriers.csv\n"

    stderr = "prorate: sent/qf.csv: ticket 081-1 is refused: QF isn't in carriers.csv\n"
    expect run_command("{each("quiet.csv sent/qf.csv", "sent/qf.csv quiet.csv")} --tables t")
      == CommandResult { ..alone, stderr }
  })
}

table Trip | issuer: Str | currency: Str | legs: Str                    | is_refused: Bool {
  shared   | "LH"        | "EUR"         | "FRA-LHR LH; LHR-JFK BA"     | false
  agreed   | "BA"        | "GBP"         | "JFK-LHR BA J; LHR-HND JL J" | false
  alone    | "BA"        | "USD"         | "LHR-HND JL"                 | false
  unknown  | "JL"        | "USD"         | "LHR-JFK QF"                 | true
}

// One airline's file, whose columns are in the order that `shuffle` seeds.
data Sent { trips: List<Trip>, shuffle: u8 }

test "files give what they would if they were pasted together, and a refusal names its own" (
  first: Sent,
  second: Sent,
  others: List<Sent>,
) with scenarios {
  with_airlines(() => {
    var names = "", pasted = "", stderr = ""
    for number, sent in [first, second] + others {
      var order = [0, 1, 2, 3, 4, 5], rng = random.new(sent.shuffle)
      rng.shuffle(edit order)

      headings = ["ticket", "issuer", "fare", "currency", "legs", "note {number}"]
      var text = order.map(column => headings[column]).join(",")
      for at, trip in sent.trips {
        id = "{number}.{at}"
        cells: List<Text> = [id, trip.issuer, "{100 + at}", trip.currency, trip.legs, "web"]
        text.add("\n{order.map(column => cells[column]).join(",")}")
        pasted.add("{cells[..5].join(",")}\n")
        if trip.is_refused {
          stderr.add("prorate: {number}.csv: ticket {id} is refused: QF isn't in carriers.csv\n")
        }
      }

      write_file("{number}.csv", text)
      names.add("{number}.csv ")
    }

    for options in ["", "--clear USD", "--clear JPY --ledger"] {
      expect run_command("{names}--tables t {options}")
        == CommandResult { ..run_on(issued_header + pasted, options), stderr }
    }
  })
}
