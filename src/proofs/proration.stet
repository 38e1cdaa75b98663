// Why an agreement is set aside just when it costs the other legs.
part of proration

proof fn floors_are_covered(stakes: [Stake], shares: [Int]) {
  require shares.size == stakes.size, every i, stake in stakes { stake.floor() <= shares[i] }
  claim covers_floors(shares.sum(), stakes)
}

proof fn cost_is_excess_over_weight(fare: Int, without: [Stake], honored: [Stake], at: Int) {
  require 0 <= at < honored.size and division.is_fixed_at(without, honored, at, honored[at].floor())
  claim costs_the_others(fare, without, honored)
    == (weight_gives_less(fare, without, without[at].weight, honored[at].floor())
      or not covers_floors(fare, honored))

  amount = honored[at].floor()
  division.fixing_takes_out(fare, without, honored, at, amount)
}

proof fn losing_is_no_gain(
  fare: Amount,
  agreed: [Stake],
  raised: [Stake],
  shares: [Int],
  at: Int,
  amount: Amount,
) {
  require 0 <= at < agreed.size and agreed[at].fixed is none and amount >= agreed[at].minimum
  require costs_the_others(fare, agreed, agreed.with_item_at(at, Stake {
    ..agreed[at],
    fixed: amount,
  }))

  require division.is_raised_where_short(fare, agreed, raised)
  require division.is_rate_no_higher(fare, agreed, raised)
  require shares.size == agreed.size and shares.sum() == fare
  require every i, stake in agreed { shares[i] >= stake.floor() }
  require if raised[at].fixed is some(fixed) {
    shares[at] == fixed
  } else {
    division.goes_by_weight(fare, raised, raised[at].weight, shares[at])
  }

  claim shares[at] <= amount

  honored = agreed.with_item_at(at, Stake { ..agreed[at], fixed: amount })
  cost_is_excess_over_weight(fare, agreed, honored, at)
  if shares[at] > amount {
    floors_are_covered(honored, shares)
    prove weight_gives_less(fare, raised, agreed[at].weight, amount)
  }
}

proof fn none_is_far_short(fare: Int, stakes: [Stake], shares: [Int]) {
  require shares.size == stakes.size,
    every i, stake in stakes {
      if stake.fixed is none {
        shares[i] >= stake.minimum
          and division.goes_by_weight(fare, stakes, stake.weight, shares[i])
      }
    }

  claim is_none_far_short(fare, stakes)
}

proof fn putting_back_crowds_none_out(fare: Int, before: [Stake], after: [Stake], at: Int) {
  require 0 <= at < after.size and division.is_fixed_at(before, after, at, after[at].floor())
  require is_none_far_short(fare, after)
    or not weight_gives_less(fare, before, before[at].weight, after[at].floor())
  claim crowds_no_leg_out(fare, before, after)

  if not is_none_far_short(fare, after) {
    amount = after[at].floor()
    prove every stake in after {
      if not weight_gives_less(fare, before, stake.weight, stake.minimum - 1) {
        not weight_gives_less(fare, after, stake.weight, stake.minimum - 1)
      }
    } by {
      division.stays_covered(fare, before, after, at, amount, stake.weight, stake.minimum - 1)
    }

    prove every stake in after {
      if not weight_gives_less(fare, before, stake.weight, stake.floor()) {
        not weight_gives_less(fare, after, stake.weight, stake.floor())
      }
    } by {
      division.stays_covered(fare, before, after, at, amount, stake.weight, stake.floor())
    }
  }
}

// `after` fixes the leg at `at` at less than its share, once the legs in `before` have been raised.
proof fn cheap_is_harmless(
  fare: Amount,
  before: [Stake],
  raised: [Stake],
  shares: [Int],
  after: [Stake],
  at: Int,
) {
  require 0 <= at < after.size and division.is_fixed_at(before, after, at, after[at].floor())
  require division.is_raised_where_short(fare, before, raised)
  require division.is_rate_no_higher(fare, before, raised)
  require shares.size == before.size and shares.sum() == fare
  require every i, stake in before { shares[i] >= stake.floor() }
  require before[at].minimum <= after[at].floor() < shares[at]
  require if raised[at].fixed is some(fixed) {
    shares[at] == fixed
  } else {
    division.goes_by_weight(fare, raised, raised[at].weight, shares[at])
  }

  claim covers_floors(fare, after)
  claim crowds_no_leg_out(fare, before, after)

  prove not weight_gives_less(fare, raised, before[at].weight, after[at].floor())

  putting_back_crowds_none_out(fare, before, after, at)
}
