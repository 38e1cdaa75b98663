import random
import server/scenarios { CommandResult, write_file }
import ./main { run_on, with_example, write_terms }
import ./samples { ticket_header }

fn shares_of(fare: Amount, legs: [Leg]) -> List<Int> { prorate(fare, legs).shares }

test "an agreement is paid, and the rest goes by weight" {
  result = prorate(1000, [Leg { weight: 1, granted: 400 }, Leg { weight: 1 }, Leg { weight: 2 }])
  expect result.shares == [400, 200, 400] and result.breaches == [none, none, none]
}

test "an agreement stands at another leg's minimum, and is set aside one unit past it" {
  others = [Leg { weight: 1, minimum: 200 }, Leg { weight: 1 }]
  expect shares_of(1000, [Leg { weight: 2, granted: 601 }] + others) == [601, 200, 199]

  result = prorate(1000, [Leg { weight: 2, granted: 602 }] + others)
  expect result.shares == [500, 250, 250]
  expect result.breaches == [Breach { leg: 1, minimum: 200, would_get: 199 }, none, none]
}

test "an agreement for more than the fare breaks a minimum of zero" {
  result = prorate(100, [Leg { weight: 1, granted: 150 }, Leg { weight: 1 }])
  expect result.shares == [50, 50]
  expect result.breaches == [Breach { leg: 1, minimum: 0, would_get: -50 }, none]
}

test "of two agreements, only the one that takes more is set aside" {
  result = prorate(900, [
    Leg { weight: 1, granted: 500 },
    Leg { weight: 1, granted: 350 },
    Leg { weight: 1, minimum: 200 },
  ])
  expect result.shares == [275, 350, 275]
  expect result.breaches == [Breach { leg: 2, minimum: 200, would_get: 50 }, none, none]
}

test "of two that take the same, the later one is set aside" {
  agreed = Leg { weight: 1, granted: 400 }
  expect shares_of(900, [agreed, agreed, Leg { weight: 1, minimum: 200 }]) == [400, 250, 250]
}

test "an agreement that's harmless once another has gone is put back" {
  result = prorate(1000, [
    Leg { weight: 1, granted: 200 },
    Leg { weight: 8, granted: 850 },
    Leg { weight: 1, minimum: 80 },
  ])
  expect result.shares == [200, 711, 89]
  expect result.breaches == [none, Breach { leg: 2, minimum: 80, would_get: -50 }, none]
}

test "agreements that only work together both stand" {
  short_hop = Leg { weight: 1, minimum: 100, granted: 150 }
  expect shares_of(1000, [short_hop, Leg { weight: 98 }, short_hop]) == [150, 700, 150]
}

test "two agreements aren't set aside for each other because a third was" {
  first = Leg { weight: 406, minimum: 110, granted: 130 }
  last = Leg { weight: 187, minimum: 50, granted: 80 }
  expect shares_of(1000, [first, Leg { weight: 3451 }, last]) == [130, 790, 80]

  result = prorate(1000, [first, Leg { weight: 3451, granted: 850 }, last])
  expect result.shares == [130, 790, 80]
  expect result.breaches == [none, Breach { leg: 0, minimum: 130, would_get: 70 }, none]
}

test "of two groups that can't both stand, the one that starts at the earlier leg does" {
  // The first and third legs' agreements can stand with the second's or the fourth's.
  legs = [
    Leg { weight: 1, minimum: 100, granted: 150 },
    Leg { weight: 1, minimum: 10, granted: 110 },
    Leg { weight: 1, minimum: 80, granted: 190 },
    Leg { weight: 10, granted: 600 },
    Leg { weight: 5, minimum: 50 },
  ]
  expect shares_of(1000, legs) == [150, 110, 190, 367, 183]
  expect_as_model(1000, legs)
}

test "one group may be put back after another" {
  legs = [
    Leg { weight: 1, minimum: 60, granted: 160 },
    Leg { weight: 2, minimum: 90, granted: 140 },
    Leg { weight: 1, minimum: 30, granted: 170 },
    Leg { weight: 2, minimum: 50, granted: 170 },
    Leg { weight: 20, granted: 800 },
  ]
  expect shares_of(1000, legs) == [160, 140, 170, 170, 360]
  expect_as_model(1000, legs)
}

test "after a group, agreements are put back singly before another group is tried" {
  // The third leg's is harmless alone. The second's needs the fourth's, and then leaves no room for
  // it.
  legs = [
    Leg { weight: 1, minimum: 60, granted: 80 },
    Leg { weight: 1, granted: 150 },
    Leg { weight: 2, granted: 100 },
    Leg { weight: 1, minimum: 20, granted: 90 },
    Leg { weight: 1, minimum: 90, granted: 230 },
    Leg { weight: 20, granted: 300 },
    Leg { weight: 10, minimum: 60 },
  ]
  expect shares_of(1000, legs) == [80, 18, 100, 90, 230, 300, 182]
  expect_as_model(1000, legs)
}

test "an agreement that takes nothing from the others isn't blamed for a short leg" {
  result = prorate(1000, [
    Leg { weight: 1, minimum: 100 },
    Leg { weight: 50, granted: 300 },
    Leg { weight: 49 },
  ])
  expect result.shares == [100, 300, 600] and result.breaches == [none, none, none]
}

test "an agreement that leaves more for a short leg isn't blamed for it" {
  // By weight, the first leg gets 10 without the agreement, and 10.4 with it.
  legs = [Leg { weight: 1, minimum: 100 }, Leg { weight: 50, granted: 480 }, Leg { weight: 49 }]
  expect shares_of(1000, legs) == [100, 480, 420]
  expect shares_of(1000, [legs[0], Leg { weight: 50, granted: 500 }, legs[2]]) == [100, 500, 400]
  expect shares_of(1000, [legs[0], Leg { weight: 50, granted: 501 }, legs[2]]) == [100, 455, 445]
}

// The first leg is short whatever happens. Once it's raised, weight gives the others 455, 218, 227.
fn beside_a_short_hop(granted: Amount) -> List<Leg> {
  [
    Leg { weight: 1, minimum: 100 },
    Leg { weight: 50, granted },
    Leg { weight: 24, minimum: 210 },
    Leg { weight: 25 },
  ]
}

test "an agreement is set aside if it leaves a leg short once another has been raised" {
  expect shares_of(1000, beside_a_short_hop(472)) == [100, 472, 210, 218]

  result = prorate(1000, beside_a_short_hop(473))
  expect result.shares == [100, 455, 218, 227]
  expect result.breaches == [none, Breach { leg: 2, minimum: 210, would_get: 209 }, none, none]
}

test "the minimum that's named is one that's met without the agreement, if there is one" {
  result = prorate(1000, beside_a_short_hop(520))
  expect result.shares == [100, 455, 218, 227]
  expect result.breaches[1] == Breach { leg: 2, minimum: 210, would_get: 186 }
}

test "an agreement isn't let off because a leg was short before another was put back" {
  // The fourth leg is short with neither of the two agreements before it, and isn't with just 340.
  result = prorate(1000, [
    Leg { weight: 300, granted: 0 },
    Leg { weight: 100, granted: 199 },
    Leg { weight: 200, granted: 340 },
    Leg { weight: 100, minimum: 185 },
    Leg { weight: 1, minimum: 100 },
    Leg { weight: 100 },
  ])
  expect result.shares == [0, 187, 340, 187, 100, 186]
  expect result.breaches[1] == Breach { leg: 3, minimum: 185, would_get: 181 }
}

test "a leg doesn't gain by losing its agreement" {
  // The first leg's low agreement makes weight worth 361 to the second, whose plain share is 180.
  result = prorate(1000, [
    Leg { weight: 500, granted: 0 },
    Leg { weight: 200, granted: 210 },
    Leg { weight: 1, minimum: 100 },
    Leg { weight: 299 },
  ])
  expect result.shares == [0, 210, 100, 690] and result.breaches == [none, none, none, none]
}

test "an agreement for less than weight gives way if the minimums can't be paid beside it" {
  others = [Leg { weight: 1, minimum: 600 }, Leg { weight: 49 }]
  expect shares_of(1000, [Leg { weight: 50, granted: 400 }] + others) == [400, 600, 0]

  result = prorate(1000, [Leg { weight: 50, granted: 401 }] + others)
  expect result.shares == [202, 600, 198]
  expect result.breaches == [Breach { leg: 1, minimum: 600, would_get: 12 }, none, none]
}

test "an agreement below its own leg's minimum is raised to it" {
  expect shares_of(1000, [Leg { weight: 1, minimum: 80, granted: 50 }, Leg { weight: 1 }])
    == [80, 920]
}

test "agreements on every leg share what they leave, or give way if they overdraw" {
  expect shares_of(100, [Leg { weight: 1, granted: 50 }, Leg { weight: 3, granted: 10 }])
    == [60, 40]

  result = prorate(100, [Leg { weight: 1, granted: 70 }, Leg { weight: 1, granted: 60 }])
  expect result.shares == [40, 60]
  expect result.breaches == [Breach { leg: 1, minimum: 60, would_get: 30 }, none]
}

test "minimums that exceed the fare are refused" {
  legs = [Leg { weight: 1, minimum: 60 }, Leg { weight: 1, minimum: 41 }]
  expect prorate(100, legs) fails MinimumsExceedFare {}
  expect shares_of(101, legs) == [60, 41]
}

// A plain model, written from SPEC.md and NOTES.md. It calls none of the code that it checks.

// Pays the fixed amounts, and hands out the rest by largest remainder.
fn model_divide(fare: Int, legs: [Leg], fixed: [Int?]) -> List<Int> {
  var shares = fixed.map(amount => amount else 0), sharing = List<Int>()
  for i in 0..legs.size {
    if fixed[i] is none or not fixed.has(none) { sharing.push(i) }
  }

  rest = fare - shares.sum()
  whole = sharing.sum(i => legs[i].weight)
  for i in sharing { shares[i] += rest * legs[i].weight / whole }

  sharing.sort_by(i => -(rest.abs() * legs[i].weight % whole))
  odd_units = (fare - shares.sum()).abs()
  for i in sharing[..odd_units] { shares[i] += rest.sign() }

  shares
}

fn model_short_legs(fare: Int, legs: [Leg], fixed: [Int?]) -> List<Int> {
  shares = model_divide(fare, legs, fixed)
  var short = List<Int>()
  for i, leg in legs {
    if shares[i] < (fixed[i] else leg.minimum) { short.push(i) }
  }

  short.sorted_by(i => shares[i] - legs[i].minimum)
}

fn model_fix_short_legs(fare: Int, legs: [Leg], take fixed: List<Int?>) -> List<Int?> {
  while model_short_legs(fare, legs, fixed).first() is some(short) {
    fixed[short] = legs[short].minimum
  }

  fixed
}

fn model_raise(fare: Int, legs: [Leg], fixed: List<Int?>) -> List<Int> {
  model_divide(fare, legs, model_fix_short_legs(fare, legs, fixed))
}

// Puts agreements back one at a time.
fn model_put_back(fare: Int, legs: [Leg], promised: [Int?], take fixed: List<Int?>) -> List<Int?> {
  positions = List.filled_by(legs.size, i => Int(i))
  for _ in legs {
    paid = model_raise(fare, legs, fixed)
    cheap = positions.first_where(i => fixed[i] != promised[i] and (promised[i] else 0) < paid[i])
    if cheap is some(i) { fixed[i] = promised[i] }
  }

  for _ in legs {
    for i in positions.filter(i => fixed[i] != promised[i]) {
      var raised = model_fix_short_legs(fare, legs, fixed)
      takes_more = (promised[i] else 0) > model_divide(fare, legs, raised)[i]
      raised[i] = promised[i]
      if takes_more and not model_short_legs(fare, legs, raised).is_empty() { continue }

      open_weight = positions.sum(j => if fixed[j] is none { Int(legs[j].weight) } else { 0 })
      rest = fare - fixed.sum(amount => amount else 0)
      is_within_weight = (promised[i] else 0) * open_weight <= rest * legs[i].weight

      fixed[i] = promised[i]
      if model_short_legs(fare, legs, fixed).is_empty() { break }
      if is_within_weight and positions.sum(j => fixed[j] else legs[j].minimum) <= fare { break }
      fixed[i] = none
    }
  }

  fixed
}

// Tries the agreement at `first` with those of the legs that are then short, and so on.
fn model_group(
  fare: Int,
  legs: [Leg],
  promised: [Int?],
  take fixed: List<Int?>,
  first: Int,
) -> List<Int?>? {
  var adding: List<Int> = [first]
  while not adding.is_empty() {
    if adding.any(i => fixed[i] == promised[i]) { return none }
    for i in adding { fixed[i] = promised[i] }
    adding = model_short_legs(fare, legs, fixed)
  }

  if fixed.sum(amount => amount else 0) > fare { return none }
  fixed
}

// Returns the shares, and which legs' agreements are set aside.
fn model(fare: Int, legs: [Leg]) -> (List<Int>, List<Bool>) {
  promised: List<Int?> = legs.map(leg => leg.granted.map(amount => Int(max(amount, leg.minimum))))
  plain = model_raise(fare, legs, List<Int?>.filled(legs.size, none))
  positions = List.filled_by(legs.size, i => Int(i))
  greedy = positions.filter(i => (promised[i] else 0) > plain[i])

  var fixed = copy promised
  for i in greedy.sorted_by(i => (plain[i] - (promised[i] else 0), -i)) {
    if not model_short_legs(fare, legs, fixed).is_empty() { fixed[i] = none }
  }

  loop {
    fixed = model_put_back(fare, legs, promised, fixed)
    set_aside = positions.filter(i => fixed[i] != promised[i])
    groups = set_aside.filter_map(i => model_group(fare, legs, promised, fixed, i))
    fixed = groups.first() else break
  }

  (model_raise(fare, legs, fixed), positions.map(i => fixed[i] != promised[i]))
}

fn expect_as_model(fare: Amount, legs: [Leg]) {
  if legs.sum(leg => leg.minimum) > fare {
    expect prorate(fare, legs) fails MinimumsExceedFare {}
    return
  }

  result = prorate(fare, legs)
  expect (result.shares, result.breaches.map(breach => breach is not none)) == model(fare, legs)
}

test "every small ticket of three legs agrees with the model" {
  var choices = List<Leg>()
  grants: List<Amount?> = [none, 0, 3, 6, 12]
  for weight in [1, 4] {
    for minimum in [0, 2, 4] {
      for granted in grants { choices.push(Leg { weight, minimum, granted }) }
    }
  }

  for a in choices {
    for b in choices {
      for c in choices { expect_as_model(11, [a, b, c]) }
    }
  }
}

// Small numbers, so that agreements and minimums often collide.
data SmallLeg { weight: Weight, minimum: Amount, granted: Amount? }
  where weight <= 20, minimum <= 30, (granted else 0) <= 90

test "longer tickets agree with the model" (spare: u8, small: List<SmallLeg>) {
  if small.size < 2 { return }
  legs = small.map(leg => Leg { weight: leg.weight, minimum: leg.minimum, granted: leg.granted })
  expect_as_model(legs.sum(leg => leg.minimum) + spare, legs)
}

// Draws a fare and legs for which a unit of weight is worth about 1,000. The minimums and most
// agreements are near that too, so that small changes decide which legs are short.
fn close_ticket(edit rng: random.Rng) -> (Amount, List<Leg>) {
  var fare = 0, legs = List<Leg>()
  for _ in 0..rng.between(3, 8) {
    weight = rng.between(1, 30)
    near = weight * rng.between(850, 1200)
    leg = match rng.below(6) {
      0 => Leg { weight }
      1 => Leg { weight, minimum: near }
      2 => Leg { weight: 1, minimum: near }
      3 => Leg { weight, granted: near / 10 }
      else => Leg { weight, granted: near }
    }

    fare += if leg.granted == near / 10 { near / 10 } else { weight * 1000 }
    legs.push(leg)
  }

  (max(fare, legs.sum(leg => leg.minimum)), legs)
}

test "tickets that are close calls agree with the model" {
  var rng = random.new(2)
  for _ in 0..3000 {
    (fare, legs) = close_ticket(edit rng)
    expect_as_model(fare, legs)
  }
}

// This is the spec's harm, and doesn't depend on how the agreements were chosen. It allows for an
// odd unit on each leg.
test "no leg is held at its minimum by an agreement that stands" {
  var rng = random.new(1), compared = 0
  for _ in 0..10_000 {
    (fare, legs) = close_ticket(edit rng)
    result = prorate(fare, legs)
    standing: List<Int?> = result.agreed.map(stake => stake.fixed.map(amount => Int(amount)))
    for i, amount in standing {
      if amount is none { continue }
      var others = copy standing
      others[i] = none
      for j, share_without in model_raise(fare, legs, others) {
        if result.raised[j] == result.agreed[j] { continue }
        expect share_without <= legs[j].minimum + legs.size
        compared += 1
      }
    }
  }

  expect compared > 1000
}

// Draws a ticket whose short hops depend on their agreements, beside long legs that may be granted
// most of the fare.
fn ticket_with_short_hops(edit rng: random.Rng) -> (Amount, List<Leg>) {
  var legs = List<Leg>()
  for _ in 0..rng.between(3, 8) {
    weight = rng.between(1, 8)
    minimum = weight * rng.between(8, 20)
    legs.push(match rng.below(6) {
      0 => Leg { weight, minimum: minimum / 2 }
      1 | 2 => Leg { weight: 5 * weight, granted: rng.between(0, 1000) }
      else => Leg { weight, minimum, granted: minimum + rng.between(-5, 30) }
    })
  }

  (max(10 * legs.sum(leg => leg.weight), legs.sum(leg => leg.minimum)), legs)
}

test "tickets with short hops agree with the model" {
  var rng = random.new(4)
  for _ in 0..5000 {
    (fare, legs) = ticket_with_short_hops(edit rng)
    expect_as_model(fare, legs)
  }
}

// Whether these amounts can be paid, and weight gives each other leg its minimum before rounding.
fn leaves_none_short(fare: Int, legs: [Leg], fixed: [Int?]) -> Bool {
  open = List.filled_by(legs.size, i => Int(i)).filter(i => fixed[i] is none).map(i => legs[i])
  rest = fare - fixed.sum(amount => amount else 0)
  whole = open.sum(leg => leg.weight)
  rest >= 0 and open.all(leg => rest * leg.weight >= leg.minimum * whole)
}

// This tries every set of them, and so doesn't depend on the order in which they're put back.
test "no agreements stay set aside that could stand together" {
  var rng = random.new(3), tried = 0
  for _ in 0..5000 {
    (fare, legs) = ticket_with_short_hops(edit rng)
    result = prorate(fare, legs)
    set_aside = List.filled_by(legs.size, i => Int(i)).filter(i => result.breaches[i] is not none)
    for chosen in 1..1 << set_aside.size {
      var fixed: List<Int?> = result.agreed.map(stake => stake.fixed.map(amount => Int(amount)))
      for bit, i in set_aside {
        if (chosen >> bit) & 1 == 1 { fixed[i] = max(legs[i].granted else 0, legs[i].minimum) }
      }

      expect not leaves_none_short(fare, legs, fixed)
      tried += 1
    }
  }

  expect tried > 10_000
}

// These run the whole program.

test "an agreement is topped up by weight or to its minimum, or is set aside if it overdraws"
    with scenarios {
  with_example(() => {
    agreements = """
      LH-40,LH,,,,40,,
      BA-40,BA,,,,40,,
      AA-LOW,AA,,,,,5,USD
      JL-HIGH,JL,,,,,120,USD

      """
    tickets = """
      ALL,100.00,USD,FRA-LHR LH; LHR-JFK BA
      LOW,100.00,USD,LHR-JFK UA; JFK-BOS AA
      OVER,100.00,USD,LHR-JFK UA; JFK-HND JL

      """
    stdout = """
      Ticket ALL: USD 100.00

        Leg  Term             Stated    USD  Rounding
        1    agreement LH-40  40%     40.00
        2    agreement BA-40  40%     40.00

        Leg  Route    Carrier  Class  Weight   Share  Basis
        1    FRA-LHR  LH                 406   42.11  agreement LH-40, plus 406/3857 of 20.00
        2    LHR-JFK  BA                3451   57.89  agreement BA-40, plus 3451/3857 of 20.00
             Total                            100.00

        Carrier  Share    Rate  Currency  Converted   Rounding  Payable
        LH       42.11  0.9237  EUR       38.897007  +0.002993    38.90
        BA       57.89  0.7865  GBP       45.530485  -0.000485    45.53

      Ticket LOW: USD 100.00

        Leg  Term              Stated       USD  Rounding
        2    agreement AA-LOW  USD 5.00    5.00
        2    minimum AA-MIN    USD 20.00  20.00

        Leg  Route    Carrier  Class  Weight   Share  Basis
        1    LHR-JFK  UA                3451   80.00  3451/3451 of 80.00
        2    JFK-BOS  AA                 187   20.00  agreement AA-LOW, raised to its minimum
             Total                            100.00

        Carrier  Share  Rate  Currency  Converted  Rounding  Payable
        UA       80.00     1  USD       80.000000  0.000000    80.00
        AA       20.00     1  USD       20.000000  0.000000    20.00

      Ticket OVER: USD 100.00

        Leg  Term               Stated         USD  Rounding
        2    agreement JL-HIGH  USD 120.00  120.00

        Agreement JL-HIGH on leg 2 is SET ASIDE:
          leg 1 (LHR-JFK UA) would get USD -20.00, below its minimum of USD 0.00 (no share is negative).

        Leg  Route    Carrier  Class  Weight   Share  Basis
        1    LHR-JFK  UA                3451   33.76  3451/10223 of 100.00
        2    JFK-HND  JL                6772   66.24  6772/10223 of 100.00
             Total                            100.00

        Carrier  Share    Rate  Currency   Converted  Rounding  Payable
        UA       33.76       1  USD        33.760000  0.000000    33.76
        JL       66.24  151.37  JPY       10026.7488   +0.2512    10027

      Settlement of 3 tickets

        Carrier  Tickets  Currency   Converted   Rounding  Payable
        AA             1  USD        20.000000   0.000000    20.00
        BA             1  GBP        45.530485  -0.000485    45.53
        JL             1  JPY       10026.7488    +0.2512    10027
        LH             1  EUR        38.897007  +0.002993    38.90
        UA             2  USD       113.760000   0.000000   113.76

      """
    write_terms(agreements, "AA-MIN,AA,,,,,20,USD\n")
    write_file("t/carriers.csv", "{samples.carriers_csv}UA,USD\n")
    expect run_on(ticket_header + tickets) == CommandResult { stdout }
  })
}

test "agreements that can only be paid together stand, unless another leg would be short"
    with scenarios {
  with_example(() => {
    agreements = """
      LH-A,LH,,,,,130,USD
      AA-A,AA,,,,,80,USD
      BA-A,BA,,,,85,,
      BA-J,BA,,,J,81,,
      JL-J,JL,,,J,,60,USD

      """
    minimums = """
      LH-MIN,LH,,,,,110,USD
      AA-MIN,AA,,,,,50,USD
      JL-MIN,JL,,,,,35,USD

      """
    tickets = """
      PAIR,1000,USD,FRA-LHR LH; LHR-JFK BA; JFK-BOS AA
      THREE,1000,USD,FRA-LHR LH; LHR-JFK BA J; JFK-BOS AA; LHR-MAN JL J
      STILL-SHORT,1000,USD,FRA-LHR LH; LHR-JFK BA; JFK-BOS AA; LHR-MAN JL Y

      """
    stdout = """
      Ticket PAIR: USD 1000.00

        Leg  Term            Stated         USD  Rounding
        1    agreement LH-A  USD 130.00  130.00
        1    minimum LH-MIN  USD 110.00  110.00
        2    agreement BA-A  85%         850.00
        3    agreement AA-A  USD 80.00    80.00
        3    minimum AA-MIN  USD 50.00    50.00

        Agreement BA-A on leg 2 is SET ASIDE:
          leg 1 (FRA-LHR LH) would get USD 70.00, below its minimum of USD 130.00 (agreement LH-A).

        Leg  Route    Carrier  Class  Weight    Share  Basis
        1    FRA-LHR  LH                 406   130.00  agreement LH-A
        2    LHR-JFK  BA                3451   790.00  3451/3451 of 790.00
        3    JFK-BOS  AA                 187    80.00  agreement AA-A
             Total                            1000.00

        Carrier   Share    Rate  Currency   Converted   Rounding  Payable
        LH       130.00  0.9237  EUR       120.081000  -0.001000   120.08
        BA       790.00  0.7865  GBP       621.335000  +0.005000   621.34
        AA        80.00       1  USD        80.000000   0.000000    80.00

      Ticket THREE: USD 1000.00

        Leg  Term            Stated         USD  Rounding
        1    agreement LH-A  USD 130.00  130.00
        1    minimum LH-MIN  USD 110.00  110.00
        2    agreement BA-J  81%         810.00
        3    agreement AA-A  USD 80.00    80.00
        3    minimum AA-MIN  USD 50.00    50.00
        4    agreement JL-J  USD 60.00    60.00
        4    minimum JL-MIN  USD 35.00    35.00

        Agreement BA-J on leg 2 is SET ASIDE:
          leg 1 (FRA-LHR LH) would get USD 50.00, below its minimum of USD 130.00 (agreement LH-A).

        Leg  Route    Carrier  Class  Weight    Share  Basis
        1    FRA-LHR  LH                 406   130.00  agreement LH-A
        2    LHR-JFK  BA       J        3451   730.00  3451/3451 of 730.00
        3    JFK-BOS  AA                 187    80.00  agreement AA-A
        4    LHR-MAN  JL       J         151    60.00  agreement JL-J
             Total                            1000.00

        Carrier   Share    Rate  Currency   Converted   Rounding  Payable
        LH       130.00  0.9237  EUR       120.081000  -0.001000   120.08
        BA       730.00  0.7865  GBP       574.145000  +0.005000   574.15
        AA        80.00       1  USD        80.000000   0.000000    80.00
        JL        60.00  151.37  JPY        9082.2000    -0.2000     9082

      Ticket STILL-SHORT: USD 1000.00

        Leg  Term            Stated         USD  Rounding
        1    agreement LH-A  USD 130.00  130.00
        1    minimum LH-MIN  USD 110.00  110.00
        2    agreement BA-A  85%         850.00
        3    agreement AA-A  USD 80.00    80.00
        3    minimum AA-MIN  USD 50.00    50.00
        4    minimum JL-MIN  USD 35.00    35.00

        Agreement LH-A on leg 1 is SET ASIDE:
          leg 4 (LHR-MAN JL) would get USD 34.38, below its minimum of USD 35.00 (JL-MIN).
        Agreement BA-A on leg 2 is SET ASIDE:
          leg 1 (FRA-LHR LH) would get USD 81.86, below its minimum of USD 110.00 (LH-MIN).
        Agreement AA-A on leg 3 is SET ASIDE:
          leg 4 (LHR-MAN JL) would get USD 33.96, below its minimum of USD 35.00 (JL-MIN).

        Leg  Route    Carrier  Class  Weight    Share  Basis
        1    FRA-LHR  LH                 406   110.00  raised to its minimum
        2    LHR-JFK  BA                3451   804.79  3451/3602 of 840.00
        3    JFK-BOS  AA                 187    50.00  raised to its minimum
        4    LHR-MAN  JL       Y         151    35.21  151/3602 of 840.00
             Total                            1000.00

        Carrier   Share    Rate  Currency   Converted   Rounding  Payable
        LH       110.00  0.9237  EUR       101.607000  +0.003000   101.61
        BA       804.79  0.7865  GBP       632.967335  +0.002665   632.97
        AA        50.00       1  USD        50.000000   0.000000    50.00
        JL        35.21  151.37  JPY        5329.7377    +0.2623     5330

      Settlement of 3 tickets

        Carrier  Tickets  Currency    Converted   Rounding  Payable
        AA             3  USD        210.000000   0.000000   210.00
        BA             3  GBP       1828.447335  +0.012665  1828.46
        JL             2  JPY        14411.9377    +0.0623    14412
        LH             3  EUR        341.769000  +0.001000   341.77

      """
    write_terms(agreements, minimums)
    expect run_on(ticket_header + tickets) == CommandResult { stdout }
  })
}
