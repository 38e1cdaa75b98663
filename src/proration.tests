fn shares_of(fare: Amount, legs: [Leg]) -> List<Int> { prorate(fare, legs).shares }

test "an agreement is paid, and the rest goes by weight" {
  result = prorate(1000, [Leg { weight: 1, granted: 400 }, Leg { weight: 1 }, Leg { weight: 2 }])
  expect result.shares == [400, 200, 400] and result.breaches == [none, none, none]
}

test "an agreement stands at another leg's minimum, and is set aside one unit past it" {
  others = [Leg { weight: 1, minimum: 200 }, Leg { weight: 1 }]
  expect shares_of(1000, [Leg { weight: 2, granted: 601 }] + others) == [601, 200, 199]

  result = prorate(1000, [Leg { weight: 2, granted: 602 }] + others)
  expect result.shares == [500, 250, 250]
  expect result.breaches == [Breach { leg: 1, minimum: 200, would_get: 199 }, none, none]
}

test "an agreement for more than the fare breaks a minimum of zero" {
  result = prorate(100, [Leg { weight: 1, granted: 150 }, Leg { weight: 1 }])
  expect result.shares == [50, 50]
  expect result.breaches == [Breach { leg: 1, minimum: 0, would_get: -50 }, none]
}

test "of two agreements, only the one that takes more is set aside" {
  result = prorate(900, [
    Leg { weight: 1, granted: 500 },
    Leg { weight: 1, granted: 350 },
    Leg { weight: 1, minimum: 200 },
  ])
  expect result.shares == [275, 350, 275]
  expect result.breaches == [Breach { leg: 2, minimum: 200, would_get: 50 }, none, none]
}

test "of two that take the same, the later one is set aside" {
  agreed = Leg { weight: 1, granted: 400 }
  expect shares_of(900, [agreed, agreed, Leg { weight: 1, minimum: 200 }]) == [400, 250, 250]
}

test "an agreement that's harmless once another has gone is restored" {
  result = prorate(1000, [
    Leg { weight: 1, granted: 200 },
    Leg { weight: 8, granted: 850 },
    Leg { weight: 1, minimum: 80 },
  ])
  expect result.shares == [200, 711, 89]
  expect result.breaches == [none, Breach { leg: 2, minimum: 80, would_get: -50 }, none]
}

test "agreements that only work together both stand" {
  short_hop = Leg { weight: 1, minimum: 100, granted: 150 }
  expect shares_of(1000, [short_hop, Leg { weight: 98 }, short_hop]) == [150, 700, 150]
}

test "an agreement that takes nothing from the others isn't blamed for a short leg" {
  result = prorate(1000, [
    Leg { weight: 1, minimum: 100 },
    Leg { weight: 50, granted: 300 },
    Leg { weight: 49 },
  ])
  expect result.shares == [100, 300, 600] and result.breaches == [none, none, none]
}

test "an agreement below its own leg's minimum is raised to it" {
  expect shares_of(1000, [Leg { weight: 1, minimum: 80, granted: 50 }, Leg { weight: 1 }])
    == [80, 920]
}

test "agreements on every leg share what they leave, or give way if they overdraw" {
  expect shares_of(100, [Leg { weight: 1, granted: 50 }, Leg { weight: 3, granted: 10 }])
    == [60, 40]

  result = prorate(100, [Leg { weight: 1, granted: 70 }, Leg { weight: 1, granted: 60 }])
  expect result.shares == [40, 60]
  expect result.breaches == [Breach { leg: 1, minimum: 60, would_get: 30 }, none]
}

test "minimums that exceed the fare are refused" {
  legs = [Leg { weight: 1, minimum: 60 }, Leg { weight: 1, minimum: 41 }]
  expect prorate(100, legs) fails MinimumsExceedFare {}
  expect shares_of(101, legs) == [60, 41]
}
