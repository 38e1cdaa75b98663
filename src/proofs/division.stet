// How fixing one leg's share moves the rate that's paid to the others.
part of division

// `after` is `before`, with the open leg at `at` fixed at `amount`.
pub spec fn is_fixed_at(before: [Stake], after: [Stake], at: Int, amount: Amount) -> Bool {
  0 <= at < before.size
    and before[at].fixed is none
    and after == before.with_item_at(at, Stake { ..before[at], fixed: amount })
}

pub proof fn fixing_takes_out(fare: Int, before: [Stake], after: [Stake], at: Int, amount: Amount) {
  require is_fixed_at(before, after, at, amount)
  claim left_to_divide(fare, after) == left_to_divide(fare, before) - amount
  claim open_weight(after) == open_weight(before) - before[at].weight
}

pub proof fn short_before_rounding(
  fare: Int,
  stakes: [Stake],
  weight: Int,
  share: Int,
  minimum: Int,
) {
  require goes_by_weight(fare, stakes, weight, share), share < minimum
  claim weight_gives_less(fare, stakes, weight, minimum)
}

// Taking `amount` for `weight` out of `rest` for `whole` lowers the rate, if it's above that rate.
proof fn rate_falls(rest: Int, whole: Int, amount: Int, weight: Int, due: Int, other: Int) {
  require 0 < weight <= whole, other > 0
  require rest * weight < amount * whole, rest * other < due * whole
  claim (rest - amount) * other < due * (whole - weight)

  mul_monotonic(rest * other, due * whole, whole - weight)
}

proof fn stays_short(
  fare: Int,
  before: [Stake],
  after: [Stake],
  at: Int,
  amount: Amount,
  weight: Int,
  due: Int,
) {
  require is_fixed_at(before, after, at, amount), weight > 0
  require weight_gives_less(fare, before, before[at].weight, amount)
  require weight_gives_less(fare, before, weight, due)
  claim weight_gives_less(fare, after, weight, due)

  rate_falls(
    left_to_divide(fare, before),
    open_weight(before),
    amount,
    before[at].weight,
    due,
    weight,
  )
}

// The other way: fixing a leg at no more than the rate doesn't lower the rate.
pub proof fn stays_covered(
  fare: Int,
  before: [Stake],
  after: [Stake],
  at: Int,
  amount: Amount,
  weight: Int,
  due: Int,
) {
  require is_fixed_at(before, after, at, amount), weight > 0
  require not weight_gives_less(fare, before, before[at].weight, amount)
  require not weight_gives_less(fare, before, weight, due)
  claim not weight_gives_less(fare, after, weight, due)

  fixing_takes_out(fare, before, after, at, amount)
}

proof fn raising_keeps_others_short(
  fare: Int,
  start: [Stake],
  before: [Stake],
  after: [Stake],
  at: Int,
) {
  require 0 <= at < before.size and is_fixed_at(before, after, at, before[at].minimum)
  require is_raised_where_short(fare, start, before)
  require weight_gives_less(fare, before, before[at].weight, before[at].minimum)
  require is_rate_no_higher(fare, start, before)
  claim is_raised_where_short(fare, start, after) and is_rate_no_higher(fare, start, after)

  prove every weight: Weight {
    every due: Amount {
      if weight_gives_less(fare, before, weight, due) {
        weight_gives_less(fare, after, weight, due)
      }
    }
  } by {
    stays_short(fare, before, after, at, before[at].minimum, weight, due)
  }
}
