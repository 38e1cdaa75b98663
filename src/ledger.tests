// These tests run the whole program with --ledger.

import server/scenarios { CommandResult }
import ./main { bad_input, run_on, to_boston, with_example }
import ./samples { issued_header }

test "the ledger has a row for each carrier that flew, and one for a refused ticket"
    with scenarios {
  with_example(() => {
    tickets = """
      220-1001,LH,1800.00,USD,FRA-LHR LH Y; LHR-JFK BA Y; JFK-HND JL Y
      "001-3001,2",AA,700.00,USD,BOS-JFK AA Y; JFK-LHR BA Y; LHR-MAN BA Y
      125-2002,BA,20.00,USD,LHR-JFK BA Y; JFK-BOS AA Y
      081-4001,QF,300.00,USD,LHR-JFK BA Y
      """
    stdout = """
      ticket,issuer,carrier,fare_currency,share,currency,rounding,payable,bill_currency,bill_rounding,bill,refused
      220-1001,LH,LH,USD,73.04,EUR,+0.002952,67.47,,,,
      220-1001,LH,BA,USD,508.58,GBP,+0.001830,400.00,USD,0.000000,508.58,
      220-1001,LH,JL,USD,1218.38,JPY,-0.1806,184426,USD,0.000000,1218.38,
      "001-3001,2",AA,AA,USD,280.00,USD,0.000000,280.00,,,,
      "001-3001,2",AA,BA,USD,420.00,GBP,0.000000,330.33,USD,0.000000,420.00,
      125-2002,BA,,,,,,,,,,"its legs' minimums add up to USD 30.00, more than the fare of USD 20.00"
      081-4001,QF,,,,,,,,,,QF isn't in carriers.csv

      """
    stderr = run_on(issued_header + tickets, "--clear USD").stderr
    expect stderr.lines().size == 2
    expect run_on(issued_header + tickets, "--clear USD --ledger")
      == CommandResult { exit_code: 1, stdout, stderr }
  })
}

test "of several reasons to refuse a ticket, the ledger has the first" with scenarios {
  with_example(() => {
    tickets = """
      125-241,QF,100.005,CHF,LHR-SYD QF
      125/241,QF,100.5,JPY,LHR-SYD QF
      1E+1-2,ZZ,100,USD,LHR-SYD QF
      1E12,ZZ,1,USD,LHR-SYD BA; LHR-JFK QF
      T5,ZZ,1,USD,LHR-JFK BA
      T6,AA,100,USD,LHR-JFK BA

      """
    stdout = """
      ticket,issuer,carrier,fare_currency,share,currency,rounding,payable,bill_currency,bill_rounding,bill,refused
      125-241,QF,,,,,,,,,,CHF isn't in currencies.csv
      125/241,QF,,,,,,,,,,100.5 has more decimals than JPY does
      1E+1-2,ZZ,,,,,,,,,,QF isn't in carriers.csv
      1E12,ZZ,,,,,,,,,,LHR-SYD isn't in weights.csv
      T5,ZZ,,,,,,,,,,"its legs' minimums add up to USD 15.00, more than the fare of USD 1.00"
      T6,AA,BA,USD,100.00,GBP,0.000000,78.65,EUR,0.000000,92.37,

      """
    result = run_on(issued_header + tickets, "--clear EUR --ledger")
    expect result.exit_code == 1 and result.stdout == stdout
  })
}

test "the ledger always has its heading, and an id as it's written" with scenarios {
  with_example(() => {
    expect run_on(issued_header, "--clear USD --ledger") == CommandResult { stdout: heading }
    id = each("007", "-1", "é 1", `"say ""when"""`)
    expect run_on("{issued_header}{id},BA,100,USD,JFK-BOS AA", "--clear JPY --ledger").stdout
      == "{heading}{id},BA,AA,USD,100.00,USD,0.000000,100.00,JPY,0.0000,15137,\n"
  })
}

test "a ledger isn't begun without --clear, or if a file is wrong" with scenarios {
  with_example(() => {
    result = run_on("{issued_header}T1,BA,{to_boston}", "--ledger")
    expect result.exit_code == 2 and result.stdout.is_empty()
    expect result.stderr.contains("--ledger needs --clear")
    expect run_on("{issued_header}T1,BA,{to_boston}T2,,{to_boston}", "--clear USD --ledger")
      == bad_input("in.csv: line 3: issuer: must be capital letters and digits")
  })
}
