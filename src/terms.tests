import server/scenarios { CommandResult, write_file }
import ./main { run_on, with_example, write_terms }
import ./samples { gbp, jpy, ticket_header, usd }

fn terms_with(scopes: [Scope]) -> Terms {
  Map.of(scopes, scope => (scope, Term { id: "T", value: :percent(1) }))
}

fn london_to_new_york() -> Flight { Flight { carrier: "BA", from: "LHR", to: "JFK", class: "J" } }

test "a route beats a carrier, and applies in one direction" {
  carrier = Scope { carrier: "BA" }
  route = Scope { from: "LHR", to: "JFK" }
  terms = terms_with([carrier, route])
  expect most_specific(terms, london_to_new_york()) == route
  expect most_specific(terms, Flight { carrier: "BA", from: "JFK", to: "LHR" }) == carrier
  expect most_specific(terms, Flight { carrier: "AA", from: "JFK", to: "LHR" }) is none
}

test "a term for a class doesn't cover a leg that has none" {
  terms = terms_with([Scope { class: "J" }])
  expect most_specific(terms, Flight { ..london_to_new_york(), class: none }) is none
}

test "of any two scopes, the one with more conditions wins, and then the one with earlier ones" {
  var scopes = List<Scope>()
  for carrier in [none, some("BA")] {
    for from in [none, some("LHR")] {
      for to in [none, some("JFK")] {
        for class in [none, some("J")] { scopes.push(Scope { carrier, from, to, class }) }
      }
    }
  }

  // The loops put the earlier conditions last, and the sort keeps that order among equals.
  scopes.sort_by(s => [s.carrier, s.from, s.to, s.class].count(condition => condition is not none))
  for i, stronger in scopes {
    for weaker in scopes[..i] {
      expect most_specific(terms_with([weaker, stronger]), london_to_new_york()) == stronger
      expect most_specific(terms_with([stronger, weaker]), london_to_new_york()) == stronger
    }
  }
}

fn amount_of(value: Value, fare: Amount, direction: Direction = :nearest) -> Amount? {
  Term { id: "T", value }.apply(fare, usd(), direction)?.amount
}

test "a percentage is of the whole fare, rounded down" {
  expect amount_of(:percent(50), 101, each(Direction.all)) == 50
  expect amount_of(:percent(12.3456), 1_000_000) == 123_456
  expect amount_of(:percent(100), Int.max_value()) == Int.max_value()
}

test "a fixed amount is converted to the fare's currency" {
  expect amount_of(:fixed(500, usd()), 100) == 500
  expect amount_of(:fixed(10_000, gbp()), 100) == 12_715
  expect Term { id: "T", value: :fixed(Int.max_value(), usd()) }.apply(1, jpy(), :nearest) is none
}

// These run the whole program.

const weights_to_osaka = "{samples.weights_csv}HND,ITM,251\n"
const yen_minimum = "JL-LEG,JL,,,,,2200,JPY\n"

test "each leg has its most specific terms and its own direction's weight" with scenarios {
  with_example(() => {
    weights = """
      from,to,weight
      LHR,JFK,3400
      JFK,LHR,3500
      JFK,BOS,200
      LHR,MAN,200
      FRA,LHR,200

      """
    agreements = """
      BY-CLASS,,,,J,10,,
      BY-TO,,,JFK,,20,,
      BY-FROM,,LHR,,,33.3333,,
      BY-CARRIER,BA,,,,25,,
      ROUTE,,JFK,LHR,,45,,

      """
    minimums = "HIGH,,,,,,30,USD\nAA-LOW,AA,,,,,10,USD\n"
    tickets = """
      OUT,1000.01,USD,MAN-LHR BA J; LHR-JFK AA J; JFK-BOS AA
      BACK,1000.00,USD,BOS-JFK AA J; JFK-LHR BA J; LHR-FRA LH J; FRA-LHR LH
      ODD,100.01,USD,JFK-BOS AA; FRA-LHR LH; MAN-LHR JL

      """
    stdout = """
      Ticket OUT: USD 1000.01

        Leg  Term                  Stated        USD  Rounding
        1    agreement BY-CARRIER  25%        250.00
        1    minimum HIGH          USD 30.00   30.00
        2    agreement BY-FROM     33.3333%   333.33
        2    minimum AA-LOW        USD 10.00   10.00
        3    minimum AA-LOW        USD 10.00   10.00

        Leg  Route    Carrier  Class  Weight    Share  Basis
        1    MAN-LHR  BA       J         200   250.00  agreement BY-CARRIER
        2    LHR-JFK  AA       J        3400   333.33  agreement BY-FROM
        3    JFK-BOS  AA                 200   416.68  200/200 of 416.68
             Total                            1000.01

        Carrier   Share    Rate  Currency   Converted   Rounding  Payable
        BA       250.00  0.7865  GBP       196.625000  +0.005000   196.63
        AA       750.01       1  USD       750.010000   0.000000   750.01

      Ticket BACK: USD 1000.00

        Leg  Term               Stated        USD  Rounding
        1    agreement BY-TO    20%        200.00
        1    minimum AA-LOW     USD 10.00   10.00
        2    agreement ROUTE    45%        450.00
        2    minimum HIGH       USD 30.00   30.00
        3    agreement BY-FROM  33.3333%   333.33
        3    minimum HIGH       USD 30.00   30.00
        4    minimum HIGH       USD 30.00   30.00

        Agreement BY-FROM on leg 3 is SET ASIDE:
          leg 4 (FRA-LHR LH) would get USD 16.67, below its minimum of USD 30.00 (HIGH).

        Leg  Route    Carrier  Class  Weight    Share  Basis
        1    BOS-JFK  AA       J         200   200.00  agreement BY-TO
        2    JFK-LHR  BA       J        3500   450.00  agreement ROUTE
        3    LHR-FRA  LH       J         200   175.00  200/400 of 350.00
        4    FRA-LHR  LH                 200   175.00  200/400 of 350.00
             Total                            1000.00

        Carrier   Share    Rate  Currency   Converted   Rounding  Payable
        AA       200.00       1  USD       200.000000   0.000000   200.00
        BA       450.00  0.7865  GBP       353.925000  +0.005000   353.93
        LH       350.00  0.9237  EUR       323.295000  +0.005000   323.30

      Ticket ODD: USD 100.01

        Leg  Term            Stated       USD  Rounding
        1    minimum AA-LOW  USD 10.00  10.00
        2    minimum HIGH    USD 30.00  30.00
        3    minimum HIGH    USD 30.00  30.00

        Leg  Route    Carrier  Class  Weight   Share  Basis
        1    JFK-BOS  AA                 200   33.34  200/600 of 100.01
        2    FRA-LHR  LH                 200   33.34  200/600 of 100.01
        3    MAN-LHR  JL                 200   33.33  200/600 of 100.01
             Total                            100.01

        Carrier  Share    Rate  Currency  Converted   Rounding  Payable
        AA       33.34       1  USD       33.340000   0.000000    33.34
        LH       33.34  0.9237  EUR       30.796158  +0.003842    30.80
        JL       33.33  151.37  JPY       5045.1621    -0.1621     5045

      Settlement of 3 tickets

        Carrier  Tickets  Currency   Converted   Rounding  Payable
        AA             3  USD       983.350000   0.000000   983.35
        BA             2  GBP       550.550000  +0.010000   550.56
        JL             1  JPY        5045.1621    -0.1621     5045
        LH             2  EUR       354.091158  +0.008842   354.10

      """
    write_file("t/weights.csv", weights)
    write_terms(agreements, minimums)
    expect run_on(ticket_header + tickets) == CommandResult { stdout }
  })
}

test "a carrier that's raised to a minimum in its own currency is paid at least that"
    with scenarios {
  with_example(() => {
    stdout = """
      Ticket T1: USD 300.00

        Leg  Term            Stated      USD   Rounding
        2    minimum JL-LEG  JPY 2200  14.54  +0.006077

        Leg  Route    Carrier  Class  Weight   Share  Basis
        1    JFK-HND  AA       Y        6772  285.46  6772/6772 of 285.46
        2    HND-ITM  JL       Y         251   14.54  raised to its minimum
             Total                            300.00

        Carrier   Share    Rate  Currency   Converted  Rounding  Payable
        AA       285.46       1  USD       285.460000  0.000000   285.46
        JL        14.54  151.37  JPY        2200.9198   +0.0802     2201

      Settlement of 1 ticket

        Carrier  Tickets  Currency   Converted  Rounding  Payable
        AA             1  USD       285.460000  0.000000   285.46
        JL             1  JPY        2200.9198   +0.0802     2201

      """
    write_file("t/weights.csv", weights_to_osaka)
    write_terms(minimums: yen_minimum)
    expect run_on("{ticket_header}T1,300.00,USD,JFK-HND AA Y; HND-ITM JL Y\n")
      == CommandResult { stdout }
  })
}

test "minimums are rounded up unless they're exact, and agreements to the nearest unit"
    with scenarios {
  with_example(() => {
    tickets = """
      T1,214.54,USD,JFK-HND AA Y; HND-ITM JL Y
      T2,214.53,USD,JFK-HND AA Y; HND-ITM JL Y
      T3,600.00,GBP,LHR-JFK BA Y; JFK-BOS AA Y
      T4,708.58,USD,LHR-JFK BA Y; JFK-BOS AA Y
      """
    stdout = """
      Ticket T1: USD 214.54

        Leg  Term            Stated         USD   Rounding
        1    minimum AA-LEG  USD 200.00  200.00
        2    minimum JL-LEG  JPY 2200     14.54  +0.006077

        Leg  Route    Carrier  Class  Weight   Share  Basis
        1    JFK-HND  AA       Y        6772  200.00  6772/6772 of 200.00
        2    HND-ITM  JL       Y         251   14.54  raised to its minimum
             Total                            214.54

        Carrier   Share    Rate  Currency   Converted  Rounding  Payable
        AA       200.00       1  USD       200.000000  0.000000   200.00
        JL        14.54  151.37  JPY        2200.9198   +0.0802     2201

      Ticket T2: REFUSED: its legs' minimums add up to USD 214.54, more than the fare of USD 214.53

      Ticket T3: GBP 600.00

        Leg  Term                   Stated         GBP  Rounding
        1    agreement BA-ATLANTIC  GBP 400.00  400.00
        2    minimum AA-LEG         USD 200.00  157.30  0.000000

        Leg  Route    Carrier  Class  Weight   Share  Basis
        1    LHR-JFK  BA       Y        3451  400.00  agreement BA-ATLANTIC
        2    JFK-BOS  AA       Y         187  200.00  187/187 of 200.00
             Total                            600.00

        Carrier   Share      Rate  Currency   Converted   Rounding  Payable
        BA       400.00         1  GBP       400.000000   0.000000   400.00
        AA       200.00  1/0.7865  USD       254.291163  -0.001163   254.29

      Ticket T4: USD 708.58

        Leg  Term                   Stated         USD   Rounding
        1    agreement BA-ATLANTIC  GBP 400.00  508.58  -0.002327
        2    minimum AA-LEG         USD 200.00  200.00

        Leg  Route    Carrier  Class  Weight   Share  Basis
        1    LHR-JFK  BA       Y        3451  508.58  agreement BA-ATLANTIC
        2    JFK-BOS  AA       Y         187  200.00  187/187 of 200.00
             Total                            708.58

        Carrier   Share    Rate  Currency   Converted   Rounding  Payable
        BA       508.58  0.7865  GBP       399.998170  +0.001830   400.00
        AA       200.00       1  USD       200.000000   0.000000   200.00

      Settlement of 3 tickets, leaving out 1 REFUSED

        Carrier  Tickets  Currency   Converted   Rounding  Payable
        AA             3  USD       654.291163  -0.001163   654.29
        BA             2  GBP       799.998170  +0.001830   800.00
        JL             1  JPY        2200.9198    +0.0802     2201

      """
    write_file("t/weights.csv", weights_to_osaka)
    write_terms("BA-ATLANTIC,BA,LHR,JFK,,,400,GBP\n", "{yen_minimum}AA-LEG,AA,,,,,200,USD\n")
    result = run_on(ticket_header + tickets)
    expect result.exit_code == 1 and result.stdout == stdout
  })
}
