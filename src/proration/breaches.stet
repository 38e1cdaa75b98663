// Decides whether one agreement has to stay set aside, and names the minimum that it would break.
part of proration

// Finds the minimum that would be broken by putting back the agreement of the leg at `at`. `raised`
// is `stakes` once its short legs have been raised. It looks there first, since a leg that's short
// after raising is one that this agreement makes short.
fn find_reason_to_keep_aside(
  fare: Amount,
  legs: [Leg],
  stakes: [Stake],
  raised: [Stake],
  at: Size,
) -> Breach? {
  require legs.size > 1, at < legs.size
  proved require are_stakes_of(legs, stakes) and covers_floors(fare, stakes)
  proved require division.is_raised_where_short(fare, stakes, raised)
  proved require stakes[at].fixed != promised(legs[at])
  claim if result is not none { is_breach_real(fare, legs, stakes, raised, at, result) }
  claim if result is none { can_be_put_back(fare, legs, stakes, at) }

  var trial = copy stakes
  trial[at] = legs[at].with_agreement()
  if find_breach_after_raising(fare, raised, at, trial[at]) is some(breach) { return breach }

  // Failing that, it may add to the shortfall of a leg that's short anyway.
  proof cost_is_excess_over_weight(fare, stakes, trial, at)
  if find_breach_before_raising(fare, trial, at) is some(breach)
      and is_to_blame(fare, stakes, trial, at) {
    return breach
  }

  proof putting_back_crowds_none_out(fare, stakes, trial, at)
  none
}

// A leg may be short whatever becomes of an agreement. So the one at `at` is only blamed if it
// leaves the others less by weight, or too little to pay their minimums. `trial` is `stakes` with
// it.
fn is_to_blame(fare: Amount, stakes: [Stake], trial: [Stake], at: Size) -> Bool {
  require at < stakes.size, at < trial.size, stakes[at].fixed is none
  proved require covers_floors(fare, stakes)

  trial.sum(stake => stake.floor()) > fare
    or division.exceeds_weight(fare, stakes, at, trial[at].floor())
}

// Finds a leg that weight keeps at or above its minimum in `raised`, where the short legs have been
// raised, but doesn't if the leg at `at` takes more than it has there, by becoming `honored`.
fn find_breach_after_raising(fare: Amount, raised: [Stake], at: Size, honored: Stake) -> Breach? {
  require at < raised.size, honored.fixed is not none
  claim if result is some(breach) { is_breach_after_raising(fare, raised, at, honored, breach) }
  claim if result is none { not leaves_new_leg_short(fare, raised, at, honored) }

  paid = divide(fare, raised)
  if honored.floor() <= paid[at] { return none }
  var trial = copy raised
  trial[at] = honored
  if is_all_fixed(trial) or trial.sum(stake => stake.floor()) > fare { return none }

  shares = divide(fare, trial)
  short = try find_short_leg(trial, shares)
  if raised[at].fixed is none {
    proof division.short_before_rounding(fare, raised, raised[at].weight, paid[at], honored.floor())
  }

  Breach { leg: short, minimum: trial[short].minimum, would_get: shares[short] }
}

// Finds the minimum that's broken if the leg at `at` gets its fixed amount.
fn find_breach_before_raising(fare: Amount, stakes: [Stake], at: Size) -> Breach? {
  require stakes.size > 1, at < stakes.size, stakes[at].fixed is not none
  claim if result is some(breach) { is_breach_before_raising(fare, stakes, at, breach) }
  claim if result is none {
    covers_floors(fare, stakes) and is_none_far_short(fare, stakes)
  }

  if is_all_fixed(stakes) {
    rest = division.rest_of(fare, stakes)
    if rest >= 0 { return none }

    // No leg goes by weight, so the overdraft would have to come out of another agreed amount.
    other = if at == 0 { 1 } else { 0 }
    minimum = stakes[other].floor()
    return Breach { leg: other, minimum, would_get: minimum + rest }
  }

  shares = divide(fare, stakes)
  short = find_short_leg(stakes, shares) else return none

  Breach { leg: short, minimum: stakes[short].minimum, would_get: shares[short] }
}
