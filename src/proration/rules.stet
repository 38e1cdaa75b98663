// The terms in which proration's claims are made.
part of proration

// Whether each stake has its leg's weight and minimum, and is fixed at nothing but its agreement.
pub spec fn are_stakes_of(legs: [Leg], stakes: [Stake]) -> Bool {
  stakes.size == legs.size and every i, leg in legs {
    stakes[i].weight == leg.weight
      and stakes[i].minimum == leg.minimum
      and (stakes[i].fixed is none or stakes[i].fixed == promised(leg))
  }
}

spec fn promised(leg: Leg) -> Amount? {
  granted = leg.granted else return none
  if granted < leg.minimum { leg.minimum } else { granted }
}

// Whether every agreement stands that grants no more than its leg's plain share.
spec fn do_modest_agreements_stand(legs: [Leg], plain_shares: [Int], stakes: [Stake]) -> Bool {
  plain_shares.size == legs.size and stakes.size == legs.size and every i, leg in legs {
    if leg.granted is some(granted) and granted <= plain_shares[i] { stakes[i].fixed is not none }
  }
}

// Whether weight leaves no leg short, or else every agreement that stands grants no more than its
// leg's plain share or than its weight is worth.
spec fn is_no_leg_crowded_out(fare: Int, plain_shares: [Int], stakes: [Stake]) -> Bool {
  plain_shares.size == stakes.size
    and (is_none_far_short(fare, stakes) or every i, stake in stakes {
      if stake.fixed is some(fixed) {
        fixed <= plain_shares[i] or not weight_gives_less(fare, stakes, stake.weight, fixed)
      }
    })
}

// Whether no leg is crowded out in `after` if none was in `before`. It's for any plain shares, so
// that putting an agreement back needn't know them.
spec fn crowds_no_leg_out(fare: Int, before: [Stake], after: [Stake]) -> Bool {
  every plain: List<Int> {
    if is_no_leg_crowded_out(fare, plain, before) { is_no_leg_crowded_out(fare, plain, after) }
  }
}

// Whether the leg at `at` has an agreement that's set aside, and honoring it would leave enough for
// every minimum and crowd no leg out.
spec fn can_be_put_back(fare: Int, legs: [Leg], stakes: [Stake], at: Int) -> Bool {
  if not (0 <= at < legs.size and stakes.size == legs.size) { return false }
  after = stakes.with_item_at(at, legs[at].with_agreement())
  after[at] != stakes[at] and covers_floors(fare, after) and crowds_no_leg_out(fare, stakes, after)
}

// It allows for one unit, since a leg may owe its minimum to an odd unit.
spec fn is_none_far_short(fare: Int, stakes: [Stake]) -> Bool {
  every stake in stakes {
    if stake.fixed is none {
      not weight_gives_less(fare, stakes, stake.weight, stake.minimum - 1)
    }
  }
}

spec fn could_no_more_stand(fare: Int, legs: [Leg], stakes: [Stake]) -> Bool {
  every together: List<Stake> {
    if could_stand(fare, legs, stakes, together) { together == stakes }
  }
}

// Whether `together` honors every agreement that `stakes` does, and perhaps others, without
// overdrawing the fare or leaving a leg short before any rounding.
spec fn could_stand(fare: Int, legs: [Leg], stakes: [Stake], together: [Stake]) -> Bool {
  are_stakes_of(legs, together)
    and keeps_agreements(stakes, together)
    and division.left_to_divide(fare, together) >= 0
    and every stake in together {
      if stake.fixed is none {
        not weight_gives_less(fare, together, stake.weight, stake.minimum)
      }
    }
}

// Whether `after` differs from `before` only in legs that weren't fixed.
spec fn keeps_agreements(before: [Stake], after: [Stake]) -> Bool {
  after.size == before.size
    and every i, stake in before { stake.fixed is none or after[i] == stake }
}

pub spec fn are_breaches_real(
  fare: Amount,
  legs: [Leg],
  stakes: [Stake],
  raised: [Stake],
  breaches: [Breach?],
) -> Bool {
  breaches.size == legs.size
    and every i, breach in breaches { is_breach_real(fare, legs, stakes, raised, i, breach) }
}

// Whether the leg at `at` has a breach just if its agreement is set aside, and honoring that
// agreement would cause it. `raised` is `stakes` once its short legs have been raised.
spec fn is_breach_real(
  fare: Amount,
  legs: [Leg],
  stakes: [Stake],
  raised: [Stake],
  at: Int,
  breach: Breach?,
) -> Bool {
  if not (0 <= at < legs.size and stakes.size == legs.size) { return false }
  honored = Stake { ..stakes[at], fixed: promised(legs[at]) }
  match breach {
    none => stakes[at] == honored
    some(named) => stakes[at] != honored
      and (is_breach_after_raising(fare, raised, at, honored, named)
        or (is_breach_before_raising(fare, stakes.with_item_at(at, honored), at, named)
          and costs_the_others(fare, stakes, stakes.with_item_at(at, honored))
          and not leaves_new_leg_short(fare, raised, at, honored)))
  }
}

// Whether the named leg goes by weight in `raised`, and falls below its minimum once the leg at
// `at` is `honored`, which pays that leg more than it had.
spec fn is_breach_after_raising(
  fare: Amount,
  raised: [Stake],
  at: Int,
  honored: Stake,
  named: Breach,
) -> Bool {
  0 <= at < raised.size
    and is_more_than_due(fare, raised, raised[at], honored.floor())
    and named.leg != at
    and named.leg < raised.size
    and raised[named.leg].fixed is none
    and named.would_get < named.minimum
    and named.minimum == raised[named.leg].minimum
    and division.goes_by_weight(
      fare,
      raised.with_item_at(at, honored),
      raised[named.leg].weight,
      named.would_get,
    )
}

// Whether honoring the leg at `at` takes a leg that goes by weight in `raised` below its minimum,
// though every minimum could still be paid. It allows for an odd unit on each of the two legs.
spec fn leaves_new_leg_short(fare: Int, raised: [Stake], at: Int, honored: Stake) -> Bool {
  0 <= at < raised.size
    and is_more_than_due(fare, raised, raised[at], honored.floor() - 1)
    and covers_floors(fare, raised.with_item_at(at, honored))
    and not is_none_far_short(fare, raised.with_item_at(at, honored))
}

spec fn is_more_than_due(fare: Int, stakes: [Stake], stake: Stake, amount: Int) -> Bool {
  fixed = stake.fixed else return weight_gives_less(fare, stakes, stake.weight, amount)
  amount > fixed
}

// Whether every leg that goes by weight gets less in `honored` than in `without`, before any
// rounding, or no division at all could pay `honored` its agreements and minimums.
spec fn costs_the_others(fare: Int, without: [Stake], honored: [Stake]) -> Bool {
  division.left_to_divide(fare, honored) * division.open_weight(without)
      < division.left_to_divide(fare, without) * division.open_weight(honored)
    or not covers_floors(fare, honored)
}

spec fn is_breach_before_raising(fare: Amount, stakes: [Stake], at: Int, breach: Breach) -> Bool {
  breach.leg != at
    and breach.leg < stakes.size
    and breach.would_get < breach.minimum
    and breach.minimum == stakes[breach.leg].floor()
    and breach.would_get
      == if is_all_fixed(stakes) {
        fare - (stakes.sum(stake => stake.floor()) - breach.minimum)
      } else {
        divide(fare, stakes)[breach.leg]
      }
}

// The plain shares are what the same ticket would be paid if it had no agreements.
pub proof fn plain_shares_are_paid_without_agreements(fare: Amount, legs: [Leg], bare: [Leg]) {
  require legs.size > 0, legs.sum(leg => leg.minimum) <= fare
  require bare == legs.map(leg => Leg { ..leg, granted: none })
  claim prorate(fare, bare).shares == divide_plainly(fare, legs)
}
