// Why following the short legs finds a group of agreements whenever there's one that could stand.
//
// An agreement that's still set aside once the others have been put back singly grants more than
// its weight is worth. So any part of a group leaves the other legs more than the whole group does,
// and the only legs that it can leave short are the group's own.
part of proration

// Whether `after` honors more agreements than `stakes`, with no leg short.
spec fn is_sound_group(fare: Int, legs: [Leg], stakes: [Stake], after: [Stake]) -> Bool {
  are_stakes_of(legs, after)
    and keeps_agreements(stakes, after)
    and (any i, stake in stakes { stake.fixed is none and after[i].fixed is not none })
    and covers_floors(fare, after)
    and is_none_far_short(fare, after)
}

spec fn is_findable_group(fare: Int, legs: [Leg], stakes: [Stake], together: [Stake]) -> Bool {
  could_stand(fare, legs, stakes, together) and adds_no_cheap_agreement(fare, stakes, together)
}

spec fn has_no_findable_group(fare: Int, legs: [Leg], stakes: [Stake]) -> Bool {
  every together: List<Stake> {
    if is_findable_group(fare, legs, stakes, together) { together == stakes }
  }
}

// Whether each agreement that `together` adds grants at least what its weight is worth there.
spec fn adds_no_cheap_agreement(fare: Int, stakes: [Stake], together: [Stake]) -> Bool {
  rest = division.left_to_divide(fare, together)
  whole = division.open_weight(together)
  whole == 0 or costs_no_more(stakes, together, rest, whole)
}

// What the leg is paid if `whole` units of weight are worth `rest`, times `whole`.
spec fn cost_at(stake: Stake, rest: Int, whole: Int) -> Int {
  if stake.fixed is some(fixed) { fixed * whole } else { rest * stake.weight }
}

spec fn costs_no_more(less: [Stake], more: [Stake], rest: Int, whole: Int) -> Bool {
  less.size == more.size
    and every i, stake in less { cost_at(stake, rest, whole) <= cost_at(more[i], rest, whole) }
}

spec fn are_short_legs_in(together: [Stake], trial: [Stake], shares: [Int]) -> Bool {
  together.size == trial.size and shares.size == trial.size and every i, stake in trial {
    if shares[i] < stake.floor() { stake.fixed is none and together[i].fixed is not none }
  }
}

proof fn fewer_are_open(before: [Stake], after: [Stake]) {
  require keeps_agreements(before, after)
  claim after.count(stake => stake.fixed is none) <= before.count(stake => stake.fixed is none)
  claim if any i, stake in before { stake.fixed is none and after[i].fixed is not none } {
    after.count(stake => stake.fixed is none) < before.count(stake => stake.fixed is none)
  }
}

proof fn costs_add_up(fare: Int, stakes: [Stake], rest: Int, whole: Int) {
  claim stakes.sum(stake => cost_at(stake, rest, whole))
    == (fare - division.left_to_divide(fare, stakes)) * whole + rest * division.open_weight(stakes)

  if stakes.size > 0 { costs_add_up(fare, stakes[..stakes.size - 1], rest, whole) }
}

proof fn costs_compare(less: [Stake], more: [Stake], rest: Int, whole: Int) {
  require costs_no_more(less, more, rest, whole)
  claim less.sum(stake => cost_at(stake, rest, whole))
    <= more.sum(stake => cost_at(stake, rest, whole))
  claim if any i, stake in less { cost_at(stake, rest, whole) < cost_at(more[i], rest, whole) } {
    less.sum(stake => cost_at(stake, rest, whole)) < more.sum(stake => cost_at(stake, rest, whole))
  }
}

proof fn only_the_group_is_short(
  fare: Amount,
  legs: [Leg],
  stakes: [Stake],
  trial: [Stake],
  shares: [Int],
  together: [Stake],
) {
  require legs.size > 0
    and are_stakes_of(legs, stakes)
    and are_stakes_of(legs, trial)
    and is_findable_group(fare, legs, stakes, together)
  require keeps_agreements(stakes, trial) and keeps_agreements(trial, together)
  require shares.size == trial.size
  require every i, stake in trial {
    if stake.fixed is some(fixed) {
      division.left_to_divide(fare, trial) < 0 or shares[i] >= fixed
    } else {
      division.goes_by_weight(fare, trial, stake.weight, shares[i])
    }
  }

  claim are_short_legs_in(together, trial, shares)

  rest = division.left_to_divide(fare, together)
  whole = division.open_weight(together)
  prove division.left_to_divide(fare, trial) >= rest
  if whole > 0 {
    costs_compare(trial, together, rest, whole)
    costs_add_up(fare, trial, rest, whole)
    costs_add_up(fare, together, rest, whole)

    // Weight is worth at least as much beside a part of the group as beside all of it.
    prove rest * division.open_weight(trial) <= division.left_to_divide(fare, trial) * whole
    prove every i, stake in together {
      if stake.fixed is none {
        not weight_gives_less(fare, trial, stake.weight, stake.minimum)
      }
    }
  }
}

proof fn no_group_is_left(
  fare: Amount,
  legs: [Leg],
  stakes: [Stake],
  raised: [Stake],
  breaches: [Breach?],
) {
  require are_stakes_of(legs, stakes) and has_no_findable_group(fare, legs, stakes)
  require are_breaches_real(fare, legs, stakes, raised, breaches)
  require division.is_raised_where_short(fare, stakes, raised)
  require division.is_rate_no_higher(fare, stakes, raised)
    and division.left_to_divide(fare, raised) >= 0
  claim could_no_more_stand(fare, legs, stakes)

  prove every together: List<Stake> {
    if could_stand(fare, legs, stakes, together) { adds_no_cheap_agreement(fare, stakes, together) }
  } by {
    none_left_is_cheap(fare, legs, stakes, raised, breaches, together)
  }
}

proof fn none_left_is_cheap(
  fare: Amount,
  legs: [Leg],
  stakes: [Stake],
  raised: [Stake],
  breaches: [Breach?],
  together: [Stake],
) {
  require are_stakes_of(legs, stakes) and could_stand(fare, legs, stakes, together)
  require are_breaches_real(fare, legs, stakes, raised, breaches)
  require division.is_raised_where_short(fare, stakes, raised)
  require division.is_rate_no_higher(fare, stakes, raised)
    and division.left_to_divide(fare, raised) >= 0
  claim adds_no_cheap_agreement(fare, stakes, together)

  rest = division.left_to_divide(fare, together)
  whole = division.open_weight(together)
  raised_rest = division.left_to_divide(fare, raised)
  raised_whole = division.open_weight(raised)
  if whole > 0 {
    together_covers_floors(fare, together)
    prove every i, stake in stakes {
      if stake.fixed is none and together[i].fixed is some(fixed) {
        weight_gives_less(fare, raised, stake.weight, fixed)
      }
    } by {
      set_aside_exceeds_weight(fare, legs, stakes, raised, i, breaches[i], together)
    }

    if rest * raised_whole > raised_rest * whole {
      rate_is_no_higher_together(fare, legs, stakes, raised, together)
    }
  }
}

proof fn together_covers_floors(fare: Int, together: [Stake]) {
  require division.open_weight(together) > 0
  require every stake in together {
    if stake.fixed is none {
      not weight_gives_less(fare, together, stake.weight, stake.minimum)
    }
  }

  claim covers_floors(fare, together)

  rest = division.left_to_divide(fare, together)
  whole = division.open_weight(together)
  costs_add_up(fare, together, rest, whole)
  sum_le(together, stake => stake.floor() * whole, stake => cost_at(stake, rest, whole))
}

proof fn set_aside_exceeds_weight(
  fare: Amount,
  legs: [Leg],
  stakes: [Stake],
  raised: [Stake],
  at: Int,
  breach: Breach?,
  together: [Stake],
) {
  require are_stakes_of(legs, stakes) and are_stakes_of(legs, together)
  require keeps_agreements(stakes, together) and covers_floors(fare, together)
  require 0 <= at < legs.size and stakes[at].fixed is none and together[at].fixed is not none
  require is_breach_real(fare, legs, stakes, raised, at, breach)
  require division.is_raised_where_short(fare, stakes, raised)
  require division.is_rate_no_higher(fare, stakes, raised)
  claim weight_gives_less(fare, raised, stakes[at].weight, together[at].floor())

  honored = stakes.with_item_at(at, together[at])
  prove honored.sum(stake => stake.floor()) <= together.sum(stake => stake.floor())
  cost_is_excess_over_weight(fare, stakes, honored, at)
}

// If weight were worth more beside the group than in `raised`, no leg would get less beside it, and
// one would get more, from the same fare.
proof fn rate_is_no_higher_together(
  fare: Int,
  legs: [Leg],
  stakes: [Stake],
  raised: [Stake],
  together: [Stake],
) {
  require are_stakes_of(legs, stakes) and could_stand(fare, legs, stakes, together)
  require division.is_raised_where_short(fare, stakes, raised)
    and division.open_weight(together) > 0
  require division.left_to_divide(fare, raised) >= 0
  require every i, stake in stakes {
    if stake.fixed is none and together[i].fixed is some(fixed) {
      weight_gives_less(fare, raised, stake.weight, fixed)
    }
  }

  claim division.left_to_divide(fare, together) * division.open_weight(raised)
    <= division.left_to_divide(fare, raised) * division.open_weight(together)

  rest = division.left_to_divide(fare, together)
  whole = division.open_weight(together)
  raised_rest = division.left_to_divide(fare, raised)
  raised_whole = division.open_weight(raised)
  both = range_list(0, legs.size)
    .map(i => if together[i].fixed is none { raised[i] } else { together[i] })
  both_rest = division.left_to_divide(fare, both)
  both_whole = division.open_weight(both)
  if raised_whole > 0 {
    costs_compare(raised, both, raised_rest, raised_whole)
    costs_add_up(fare, raised, raised_rest, raised_whole)
    costs_add_up(fare, both, raised_rest, raised_whole)
    prove both_rest * raised_whole <= raised_rest * both_whole
    costs_compare(both, together, rest, whole)
    costs_add_up(fare, both, rest, whole)
    costs_add_up(fare, together, rest, whole)
    prove rest * both_whole <= both_rest * whole
    if both_whole == 0 {
      prove any i, stake in raised { stake.fixed is none }
      prove any i, stake in raised {
        cost_at(stake, raised_rest, raised_whole) < cost_at(both[i], raised_rest, raised_whole)
      }

      prove both_rest * raised_whole < 0
    } else {
      mul_monotonic(both_rest * raised_whole, raised_rest * both_whole, whole)
      mul_monotonic(rest * both_whole, both_rest * whole, raised_whole)
    }
  }
}
