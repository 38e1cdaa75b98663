// Decides which of a ticket's agreements stand, and gives each leg its share.

part proofs/groups, proofs/proration

import ./division {
  Stake, Weight, covers_floors, divide, find_short_leg, is_all_fixed, weight_gives_less,
}
import ./money { Amount }

// A leg's terms, in the currency of the fare. `granted` is what its agreement gives it.
pub data Leg { weight: Weight, minimum: Amount = 0, granted: Amount? = none }

// The minimum that an agreement would have broken, on the leg at this position.
pub data Breach { leg: Size, minimum: Amount, would_get: Int }

// Each list has an item for each leg.
pub data Proration {
  agreed: List<Stake>,      // fixed where an agreement stands
  breaches: List<Breach?>,  // present where one is set aside
  raised: List<Stake>,      // like `agreed`, and also fixed where a leg is raised to its minimum
  shares: List<Int>,
}

pub data MinimumsExceedFare {}

pub fn Leg.without_agreement(self) -> Stake { Stake { weight: @weight, minimum: @minimum } }

// An agreement that grants less than its own leg's minimum is raised to that.
pub fn Leg.with_agreement(self) -> Stake {
  fixed = @granted.map(granted => max(granted, @minimum))
  Stake { weight: @weight, minimum: @minimum, fixed }
}

// A ticket's only leg takes the whole fare, so it can't have an agreement.
pub fn is_divisible(legs: [Leg]) -> Bool {
  legs.size > 1 or (legs.size == 1 and legs[0].granted is none)
}

pub fn prorate(fare: Amount, legs: [Leg]) -> Proration {
  require is_divisible(legs)
  claim terminates
  claim fails == (legs.sum(leg => leg.minimum) > fare)
  claim if succeeds {
    result.shares.size == legs.size and result.shares.sum() == fare
  }

  claim if succeeds {
    every i, leg in legs { result.shares[i] >= leg.minimum }
  }

  // An agreement is paid unless it's set aside. It only gets more if nobody else is left to take
  // the rest.
  claim if succeeds {
    result.breaches.size == legs.size and are_stakes_of(legs, result.agreed)
  }

  claim if succeeds {
    every i, leg in legs {
      if leg.granted is some(granted) and result.breaches[i] is none {
        result.shares[i] >= granted
          and (result.shares[i] == max(granted, leg.minimum) or is_all_fixed(result.agreed))
      }
    }
  }

  // One that's set aside would break the minimum that it names, beside those that stand. It doesn't
  // name a leg that's short anyway in place of one that it would leave short.
  claim if succeeds {
    are_breaches_real(fare, legs, result.agreed, result.raised, result.breaches)
  }

  // And setting it aside never pays its leg more than it granted.
  claim if succeeds {
    every i, leg in legs {
      if result.breaches[i] is not none {
        leg.granted is some(granted) and result.shares[i] <= granted
      }
    }
  }

  // No agreements stay set aside that could stand together, beside the others.
  claim if succeeds { could_no_more_stand(fare, legs, result.agreed) }

  // One that does the harm isn't left standing, with the short leg raised at the others' cost.
  claim if succeeds {
    is_no_leg_crowded_out(fare, divide_plainly(fare, legs), result.agreed)
  }

  // The shares are those of a division in which nothing else is fixed but the minimums of legs that
  // weight leaves short.
  claim if succeeds {
    division.is_raised_where_short(fare, result.agreed, result.raised)
      and result.shares == divide(fare, result.raised)
  }

  claim if succeeds {
    do_modest_agreements_stand(legs, divide_plainly(fare, legs), result.agreed)
  }

  if legs.sum(leg => leg.minimum) > fare { fail MinimumsExceedFare {} }

  var agreed = set_aside_agreements(fare, legs)
  breaches = restore_agreements(fare, legs, edit agreed)
  raised = division.raise_to_minimums(fare, agreed)
  shares = divide(fare, raised)
  prove every i, breach in breaches {
    if breach is not none { promised(legs[i]) is some(amount) and shares[i] <= amount }
  } by {
    if shares[i] > (promised(legs[i]) else 0) {
      losing_is_no_gain(fare, agreed, raised, shares, i, promised(legs[i]) else 0)
    }
  }

  proof no_group_is_left(fare, legs, agreed, raised, breaches)

  Proration { agreed, breaches, raised, shares }
}

// What each leg would get with no agreements at all.
fn divide_plainly(fare: Amount, legs: [Leg]) -> List<Int> {
  require legs.size > 0
  proved require legs.sum(leg => leg.minimum) <= fare
  claim result.size == legs.size and result.sum() == fare
  claim every i, leg in legs { result[i] >= leg.minimum }

  bare = legs.map(leg => leg.without_agreement())
  divide(fare, division.raise_to_minimums(fare, bare))
}

// Starts with every agreement. While some leg is short, it sets aside the one that grants the most
// beyond what its leg would get with no agreements at all, or the latest of several.
fn set_aside_agreements(fare: Amount, legs: [Leg]) -> List<Stake> {
  require legs.size > 0
  proved require legs.sum(leg => leg.minimum) <= fare
  claim are_stakes_of(legs, result) and covers_floors(fare, result)
  claim do_modest_agreements_stand(legs, divide_plainly(fare, legs), result)
  claim is_no_leg_crowded_out(fare, divide_plainly(fare, legs), result)

  plain_shares = divide_plainly(fare, legs)
  var stakes = legs.map(leg => leg.with_agreement())
  loop {
    invariant are_stakes_of(legs, stakes) and do_modest_agreements_stand(legs, plain_shares, stakes)
    decreases stakes.count(stake => stake.fixed is not none)

    shares = divide(fare, stakes)
    if find_short_leg(stakes, shares) is none {
      proof none_is_far_short(fare, stakes, shares)
      return stakes
    }

    greediest = find_greediest(stakes, plain_shares) else {
      proof floors_are_covered(stakes, plain_shares)
      return stakes
    }

    stakes[greediest].fixed = none
  }
}

fn find_greediest(stakes: [Stake], plain_shares: [Int]) -> Size? {
  require plain_shares.size == stakes.size
  claim if result is some(at) {
    at < stakes.size and stakes[at].fixed is some(fixed) and fixed > plain_shares[at]
  }

  claim if result is none {
    every i, stake in stakes {
      if stake.fixed is some(fixed) { fixed <= plain_shares[i] }
    }
  }

  var greediest: Size? = none, most_excess = 1
  for i, stake in stakes {
    invariant if greediest is none {
      most_excess == 1 and every j in 0..i {
        if stakes[j].fixed is some(fixed) { fixed <= plain_shares[j] }
      }
    }

    fixed = stake.fixed else continue
    if fixed - plain_shares[i] >= most_excess {
      greediest = i
      most_excess = fixed - plain_shares[i]
    }
  }

  greediest
}

// Puts agreements back, singly and then in groups, and returns what each of the others would break.
fn restore_agreements(fare: Amount, legs: [Leg], edit stakes: List<Stake>) -> List<Breach?> {
  require is_divisible(legs)
  proved require are_stakes_of(legs, stakes) and covers_floors(fare, stakes)
  claim are_stakes_of(legs, stakes) and covers_floors(fare, stakes)
  claim are_breaches_real(fare, legs, stakes, division.raise_to_minimums(fare, stakes), result)
  claim has_no_findable_group(fare, legs, stakes)
  claim keeps_agreements(old stakes, stakes)
  claim every plain: List<Int> {
    if is_no_leg_crowded_out(fare, plain, old stakes) { is_no_leg_crowded_out(fare, plain, stakes) }
  }

  loop {
    decreases stakes.count(stake => stake.fixed is none)

    spec before = stakes
    restore_cheap_agreements(fare, legs, edit stakes)
    breaches = restore_harmless_agreements(fare, legs, edit stakes)
    stakes = with_first_group(fare, legs, stakes) else return breaches
    proof fewer_are_open(before, stakes)
  }
}

// Puts back each agreement that grants less than its leg would be paid without it. That leaves more
// for the others, so it has to be done before any leg is taken to be short anyway.
fn restore_cheap_agreements(fare: Amount, legs: [Leg], edit stakes: List<Stake>) {
  require legs.size > 0
  proved require are_stakes_of(legs, stakes) and covers_floors(fare, stakes)
  claim are_stakes_of(legs, stakes) and covers_floors(fare, stakes)
  claim every i, stake in old stakes { stake.fixed is none or stakes[i] == stake }
  claim every plain: List<Int> {
    if is_no_leg_crowded_out(fare, plain, old stakes) { is_no_leg_crowded_out(fare, plain, stakes) }
  }

  loop {
    // Putting an agreement back never overdraws the fare.
    invariant are_stakes_of(legs, stakes) and covers_floors(fare, stakes)
    decreases stakes.count(stake => stake.fixed is none)

    raised = division.raise_to_minimums(fare, stakes)
    shares = divide(fare, raised)
    at = find_cheap_agreement(legs, stakes, shares) else return
    spec before = stakes
    stakes[at] = legs[at].with_agreement()
    proof cheap_is_harmless(fare, before, raised, shares, stakes, at)
  }
}

fn find_cheap_agreement(legs: [Leg], stakes: [Stake], shares: [Int]) -> Size? {
  require stakes.size == legs.size, shares.size == legs.size
  claim if result is some(at) {
    at < legs.size
      and stakes[at].fixed is none
      and promised(legs[at]) is some(amount)
      and amount < shares[at]
  }

  for at, leg in legs {
    amount = leg.with_agreement().fixed else continue
    if stakes[at].fixed is none and amount < shares[at] { return at }
  }

  none
}

// An agreement that was set aside early may be harmless once later ones have gone too. This puts
// those back, earliest first, and returns what each of the others would break.
fn restore_harmless_agreements(
  fare: Amount,
  legs: [Leg],
  edit stakes: List<Stake>,
) -> List<Breach?> {
  require is_divisible(legs)
  proved require are_stakes_of(legs, stakes) and covers_floors(fare, stakes)
  claim are_stakes_of(legs, stakes) and covers_floors(fare, stakes)
  claim are_breaches_real(fare, legs, stakes, division.raise_to_minimums(fare, stakes), result)
  claim every i, stake in old stakes { stake.fixed is none or stakes[i] == stake }
  claim every plain: List<Int> {
    if is_no_leg_crowded_out(fare, plain, old stakes) { is_no_leg_crowded_out(fare, plain, stakes) }
  }

  var breaches = List<Breach?>(), raised = division.raise_to_minimums(fare, stakes)
  while breaches.size < legs.size {
    invariant are_stakes_of(legs, stakes) and covers_floors(fare, stakes)
    invariant raised == division.raise_to_minimums(fare, stakes)
    invariant every i, stake in old stakes { stake.fixed is none or stakes[i] == stake }
    invariant every plain: List<Int> {
      if is_no_leg_crowded_out(fare, plain, old stakes) {
        is_no_leg_crowded_out(fare, plain, stakes)
      }
    }

    invariant every i, breach in breaches { is_breach_real(fare, legs, stakes, raised, i, breach) }

    decreases (stakes.count(stake => stake.fixed is none), legs.size - breaches.size)

    at = breaches.size
    if stakes[at] == legs[at].with_agreement() {
      breaches.push(none)
      continue
    }

    if find_harm(fare, legs, stakes, raised, at) is some(breach) {
      prove is_breach_real(fare, legs, stakes, raised, at, breach)
      breaches.push(breach)
    } else {
      stakes[at] = legs[at].with_agreement()
      raised = division.raise_to_minimums(fare, stakes)
      breaches.clear()  // They were found without this agreement.
    }
  }

  breaches
}

// Agreements that each leave another's leg short may be harmless together. This returns the stakes
// with the first such group put back, if there is one.
fn with_first_group(fare: Amount, legs: [Leg], stakes: [Stake]) -> List<Stake>? {
  proved require are_stakes_of(legs, stakes)
  claim if result is some(restored) { is_sound_group(fare, legs, stakes, restored) }
  claim if result is none { has_no_findable_group(fare, legs, stakes) }

  for at, leg in legs {
    invariant every together: List<Stake> {
      if is_findable_group(fare, legs, stakes, together) {
        every i in 0..at { together[i] == stakes[i] }
      }
    }

    if stakes[at] == leg.with_agreement() { continue }
    if with_group(fare, legs, stakes, at) is some(restored) { return restored }
  }

  none
}

// Puts back the agreement of the leg at `at`, then those of the legs that are short, and so on
// until none is. Returns none if a short leg has no agreement to put back, which includes a leg
// whose agreed amount overdraws the fare.
fn with_group(fare: Amount, legs: [Leg], stakes: [Stake], at: Size) -> List<Stake>? {
  require at < legs.size
  proved require are_stakes_of(legs, stakes) and stakes[at].fixed != promised(legs[at])
  claim if result is some(restored) { is_sound_group(fare, legs, stakes, restored) }
  claim if result is none {
    every together: List<Stake> {
      if is_findable_group(fare, legs, stakes, together) { together[at] == stakes[at] }
    }
  }

  var trial = copy stakes
  trial[at] = legs[at].with_agreement()
  loop {
    invariant are_stakes_of(legs, trial) and keeps_agreements(stakes, trial)
    invariant trial[at].fixed is not none

    // It never strays outside a group that could stand.
    invariant every together: List<Stake> {
      if is_findable_group(fare, legs, stakes, together) and together[at] != stakes[at] {
        keeps_agreements(trial, together)
      }
    }

    decreases trial.count(stake => stake.fixed is none)

    shares = divide(fare, trial)
    if find_short_leg(trial, shares) is none {
      proof none_is_far_short(fare, trial, shares)
      return trial
    }

    prove every together: List<Stake> {
      if is_findable_group(fare, legs, stakes, together) and together[at] != stakes[at] {
        are_short_legs_in(together, trial, shares)
      }
    } by {
      only_the_group_is_short(fare, legs, stakes, trial, shares, together)
    }

    spec before = trial
    trial = try with_short_legs_agreed(legs, trial, shares)
    proof fewer_are_open(before, trial)
  }
}

// Returns none unless each short leg has an agreement that's set aside.
fn with_short_legs_agreed(legs: [Leg], take stakes: List<Stake>, shares: [Int]) -> List<Stake>? {
  require shares.size == legs.size, stakes.size == legs.size
  claim if result is some(after) {
    after.size == legs.size and every i, stake in old stakes {
      if shares[i] < stake.floor() {
        after[i] == legs[i].with_agreement() and after[i] != stake
      } else {
        after[i] == stake
      }
    }
  }

  claim if result is none {
    any i, stake in old stakes {
      shares[i] < stake.floor() and stake == legs[i].with_agreement()
    }
  }

  for i, leg in legs {
    if shares[i] >= stakes[i].floor() { continue }
    if stakes[i] == leg.with_agreement() { return none }
    stakes[i] = leg.with_agreement()
  }

  stakes
}

// Finds the minimum that would be broken by putting back the agreement of the leg at `at`.
fn find_harm(fare: Amount, legs: [Leg], stakes: [Stake], raised: [Stake], at: Size) -> Breach? {
  require legs.size > 1, at < legs.size
  proved require are_stakes_of(legs, stakes) and covers_floors(fare, stakes)
  proved require division.is_raised_where_short(fare, stakes, raised)
  proved require stakes[at].fixed != promised(legs[at])
  claim if result is not none { is_breach_real(fare, legs, stakes, raised, at, result) }
  claim if result is none {
    restored = stakes.with_item_at(at, legs[at].with_agreement())
    covers_floors(fare, restored) and every plain: List<Int> {
      if is_no_leg_crowded_out(fare, plain, stakes) { is_no_leg_crowded_out(fare, plain, restored) }
    }
  }

  var trial = copy stakes
  trial[at] = legs[at].with_agreement()
  if find_new_shortfall(fare, raised, at, trial[at]) is some(breach) { return breach }

  // Failing that, it may add to the shortfall of a leg that's short anyway.
  proof cost_is_excess_over_weight(fare, stakes, trial, at)
  if find_breach(fare, trial, at) is some(breach) and is_to_blame(fare, stakes, trial, at) {
    return breach
  }

  prove every plain: List<Int> {
    if is_no_leg_crowded_out(fare, plain, stakes) { is_no_leg_crowded_out(fare, plain, trial) }
  } by {
    restoring_crowds_none_out(fare, plain, stakes, trial, at)
  }

  none
}

// A leg may be short whatever becomes of an agreement. So the one at `at` is only blamed if it
// leaves the others less by weight, or too little to pay their minimums. `trial` is `stakes` with
// it.
fn is_to_blame(fare: Amount, stakes: [Stake], trial: [Stake], at: Size) -> Bool {
  require at < stakes.size, at < trial.size, stakes[at].fixed is none
  proved require covers_floors(fare, stakes)

  trial.sum(stake => stake.floor()) > fare
    or division.exceeds_weight(fare, stakes, at, trial[at].floor())
}

// Finds a leg that weight keeps at or above its minimum in `raised`, where the short legs have been
// raised, but doesn't if the leg at `at` takes more than it has there, by becoming `honored`.
fn find_new_shortfall(fare: Amount, raised: [Stake], at: Size, honored: Stake) -> Breach? {
  require at < raised.size, honored.fixed is not none
  claim if result is some(breach) { is_new_shortfall(fare, raised, at, honored, breach) }
  claim if result is none { not leaves_new_leg_short(fare, raised, at, honored) }

  paid = divide(fare, raised)
  if honored.floor() <= paid[at] { return none }
  var trial = copy raised
  trial[at] = honored
  if is_all_fixed(trial) or trial.sum(stake => stake.floor()) > fare { return none }

  shares = divide(fare, trial)
  short = try find_short_leg(trial, shares)
  prove trial[short].fixed is none
  prove not is_all_fixed(raised) by { prove raised[short].fixed is none }
  if raised[at].fixed is none {
    proof division.short_before_rounding(fare, raised, raised[at].weight, paid[at], honored.floor())
  }

  Breach { leg: short, minimum: trial[short].minimum, would_get: shares[short] }
}

// Finds the minimum that's broken if the leg at `at` gets its fixed amount.
fn find_breach(fare: Amount, stakes: [Stake], at: Size) -> Breach? {
  require stakes.size > 1, at < stakes.size, stakes[at].fixed is not none
  claim if result is some(breach) { breaks(fare, stakes, at, breach) }
  claim if result is none {
    covers_floors(fare, stakes) and is_none_far_short(fare, stakes)
  }

  if is_all_fixed(stakes) {
    rest = division.rest_of(fare, stakes)
    if rest >= 0 { return none }

    // No leg goes by weight, so the overdraft would have to come out of another agreed amount.
    other = if at == 0 { 1 } else { 0 }
    minimum = stakes[other].floor()
    return Breach { leg: other, minimum, would_get: minimum + rest }
  }

  shares = divide(fare, stakes)
  short = find_short_leg(stakes, shares) else return none

  Breach { leg: short, minimum: stakes[short].minimum, would_get: shares[short] }
}

// Whether each stake has its leg's weight and minimum, and is fixed at nothing but its agreement.
pub spec fn are_stakes_of(legs: [Leg], stakes: [Stake]) -> Bool {
  stakes.size == legs.size and every i, leg in legs {
    stakes[i].weight == leg.weight
      and stakes[i].minimum == leg.minimum
      and (stakes[i].fixed is none or stakes[i].fixed == promised(leg))
  }
}

spec fn promised(leg: Leg) -> Amount? {
  granted = leg.granted else return none
  if granted < leg.minimum { leg.minimum } else { granted }
}

// Whether every agreement stands that grants no more than its leg's plain share.
spec fn do_modest_agreements_stand(legs: [Leg], plain_shares: [Int], stakes: [Stake]) -> Bool {
  plain_shares.size == legs.size and stakes.size == legs.size and every i, leg in legs {
    if leg.granted is some(granted) and granted <= plain_shares[i] { stakes[i].fixed is not none }
  }
}

// Whether weight leaves no leg short, or else every agreement that stands grants no more than its
// leg's plain share or than its weight is worth.
spec fn is_no_leg_crowded_out(fare: Int, plain_shares: [Int], stakes: [Stake]) -> Bool {
  plain_shares.size == stakes.size
    and (is_none_far_short(fare, stakes) or every i, stake in stakes {
      if stake.fixed is some(fixed) {
        fixed <= plain_shares[i] or not weight_gives_less(fare, stakes, stake.weight, fixed)
      }
    })
}

// It allows for one unit, since a leg may owe its minimum to an odd unit.
spec fn is_none_far_short(fare: Int, stakes: [Stake]) -> Bool {
  every stake in stakes {
    if stake.fixed is none {
      not weight_gives_less(fare, stakes, stake.weight, stake.minimum - 1)
    }
  }
}

spec fn could_no_more_stand(fare: Int, legs: [Leg], stakes: [Stake]) -> Bool {
  every together: List<Stake> {
    if could_stand(fare, legs, stakes, together) { together == stakes }
  }
}

// Whether `together` honors every agreement that `stakes` does, and perhaps others, without
// overdrawing the fare or leaving a leg short before any rounding.
spec fn could_stand(fare: Int, legs: [Leg], stakes: [Stake], together: [Stake]) -> Bool {
  are_stakes_of(legs, together)
    and keeps_agreements(stakes, together)
    and division.left_to_divide(fare, together) >= 0
    and every stake in together {
      if stake.fixed is none {
        not weight_gives_less(fare, together, stake.weight, stake.minimum)
      }
    }
}

// Whether `after` differs from `before` only in legs that weren't fixed.
spec fn keeps_agreements(before: [Stake], after: [Stake]) -> Bool {
  after.size == before.size
    and every i, stake in before { stake.fixed is none or after[i] == stake }
}

pub spec fn are_breaches_real(
  fare: Amount,
  legs: [Leg],
  stakes: [Stake],
  raised: [Stake],
  breaches: [Breach?],
) -> Bool {
  breaches.size == legs.size
    and every i, breach in breaches { is_breach_real(fare, legs, stakes, raised, i, breach) }
}

// Whether the leg at `at` has a breach just if its agreement is set aside, and honoring that
// agreement would cause it. `raised` is `stakes` once its short legs have been raised.
spec fn is_breach_real(
  fare: Amount,
  legs: [Leg],
  stakes: [Stake],
  raised: [Stake],
  at: Int,
  breach: Breach?,
) -> Bool {
  if not (0 <= at < legs.size and stakes.size == legs.size) { return false }
  honored = Stake { ..stakes[at], fixed: promised(legs[at]) }
  match breach {
    none => stakes[at] == honored
    some(named) => stakes[at] != honored
      and (is_new_shortfall(fare, raised, at, honored, named)
        or (breaks(fare, stakes.with_item_at(at, honored), at, named)
          and costs_the_others(fare, stakes, stakes.with_item_at(at, honored))
          and not leaves_new_leg_short(fare, raised, at, honored)))
  }
}

// Whether the named leg goes by weight in `raised`, and falls below its minimum once the leg at
// `at` is `honored`, which pays that leg more than it had.
spec fn is_new_shortfall(
  fare: Amount,
  raised: [Stake],
  at: Int,
  honored: Stake,
  named: Breach,
) -> Bool {
  0 <= at < raised.size
    and is_more_than_due(fare, raised, raised[at], honored.floor())
    and named.leg != at
    and named.leg < raised.size
    and raised[named.leg].fixed is none
    and named.would_get < named.minimum
    and named.minimum == raised[named.leg].minimum
    and division.goes_by_weight(
      fare,
      raised.with_item_at(at, honored),
      raised[named.leg].weight,
      named.would_get,
    )
}

// Whether honoring the leg at `at` takes a leg that goes by weight in `raised` below its minimum,
// though every minimum could still be paid. It allows for an odd unit on each of the two legs.
spec fn leaves_new_leg_short(fare: Int, raised: [Stake], at: Int, honored: Stake) -> Bool {
  0 <= at < raised.size
    and is_more_than_due(fare, raised, raised[at], honored.floor() - 1)
    and covers_floors(fare, raised.with_item_at(at, honored))
    and not is_none_far_short(fare, raised.with_item_at(at, honored))
}

spec fn is_more_than_due(fare: Int, stakes: [Stake], stake: Stake, amount: Int) -> Bool {
  fixed = stake.fixed else return weight_gives_less(fare, stakes, stake.weight, amount)
  amount > fixed
}

// Whether every leg that goes by weight gets less in `honored` than in `without`, before any
// rounding, or no division at all could pay `honored` its agreements and minimums.
spec fn costs_the_others(fare: Int, without: [Stake], honored: [Stake]) -> Bool {
  division.left_to_divide(fare, honored) * division.open_weight(without)
      < division.left_to_divide(fare, without) * division.open_weight(honored)
    or not covers_floors(fare, honored)
}

spec fn breaks(fare: Amount, stakes: [Stake], at: Int, breach: Breach) -> Bool {
  breach.leg != at
    and breach.leg < stakes.size
    and breach.would_get < breach.minimum
    and breach.minimum == stakes[breach.leg].floor()
    and breach.would_get
      == if is_all_fixed(stakes) {
        fare - (stakes.sum(stake => stake.floor()) - breach.minimum)
      } else {
        divide(fare, stakes)[breach.leg]
      }
}

// The plain shares are what the same ticket would be paid if it had no agreements.
pub proof fn plain_shares_are_paid_without_agreements(fare: Amount, legs: [Leg], bare: [Leg]) {
  require legs.size > 0, legs.sum(leg => leg.minimum) <= fare
  require bare == legs.map(leg => Leg { ..leg, granted: none })
  claim prorate(fare, bare).shares == divide_plainly(fare, legs)
}
