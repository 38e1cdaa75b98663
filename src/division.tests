fn open(weight: Weight) -> Stake { Stake { weight } }
fn fixed(weight: Weight, amount: Amount) -> Stake { Stake { weight, fixed: amount } }

test "a fare is divided by weight" {
  expect divide(1000, [open(1), open(3), open(6)]) == [100, 300, 600]
  expect divide(0, [open(1), open(3)]) == [0, 0]
  expect divide(7, [open(9)]) == [7]
}

test "odd units go to the largest remainders, and in a tie to the earlier leg" {
  expect divide(10, [open(1), open(2)]) == [3, 7]
  expect divide(101, [open(1), open(1), open(1)]) == [34, 34, 33]
}

test "a fixed amount comes off first" {
  expect divide(1000, [open(1), fixed(50, 200), open(3)]) == [200, 200, 600]
  expect divide(100, [fixed(1, 130), open(1), open(2)]) == [130, -10, -20]
}

test "if every leg is fixed, they all share the rest" {
  expect divide(100, [fixed(1, 50), fixed(3, 10)]) == [60, 40]
}

test "the largest fare and weights don't overflow" {
  most = Int.max_value()
  expect divide(most, [open(most), open(most)]) == [most / 2 + 1, most / 2]
}

fn at_least(weight: Weight, minimum: Amount) -> Stake { Stake { weight, minimum } }

fn divide_raised(fare: Amount, stakes: [Stake]) -> List<Int> {
  divide(fare, raise_to_minimums(fare, stakes))
}

test "a leg is raised to its minimum at the cost of those that go by weight" {
  expect divide_raised(1000, [at_least(1, 200), open(3), open(5), fixed(1, 400)])
    == [200, 150, 250, 400]
}

test "a leg that just meets its minimum isn't raised" {
  stakes = [at_least(1, 100), open(9)]
  expect raise_to_minimums(1000, stakes) == stakes
}

test "raising one leg can leave another short" {
  expect divide_raised(100, [at_least(1, 40), at_least(3, 30), open(6)]) == [40, 30, 30]
}

test "the minimums may take the whole fare" {
  expect divide_raised(100, [at_least(1, 70), at_least(9, 30), open(5)]) == [70, 30, 0]
}
