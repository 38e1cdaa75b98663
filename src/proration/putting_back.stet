// Puts back the agreements that needn't have been set aside.
part of proration

// Puts agreements back, singly and then in groups, and returns what each of the others would break.
fn put_back_agreements(fare: Amount, legs: [Leg], edit stakes: List<Stake>) -> List<Breach?> {
  require is_divisible(legs)
  proved require are_stakes_of(legs, stakes) and covers_floors(fare, stakes)
  claim are_stakes_of(legs, stakes) and covers_floors(fare, stakes)
  claim are_breaches_real(fare, legs, stakes, division.raise_to_minimums(fare, stakes), result)
  claim has_no_findable_group(fare, legs, stakes)
  claim keeps_agreements(old stakes, stakes)
  claim every plain: List<Int> {
    if is_no_leg_crowded_out(fare, plain, old stakes) { is_no_leg_crowded_out(fare, plain, stakes) }
  }

  loop {
    decreases stakes.count(stake => stake.fixed is none)

    spec before = stakes
    put_back_cheap_agreements(fare, legs, edit stakes)
    breaches = put_back_harmless_agreements(fare, legs, edit stakes)
    stakes = with_first_group(fare, legs, stakes) else return breaches
    proof fewer_are_open(before, stakes)
  }
}

// Puts back each agreement that grants less than its leg would be paid without it. That leaves more
// for the others, so it has to be done before any leg is taken to be short anyway.
fn put_back_cheap_agreements(fare: Amount, legs: [Leg], edit stakes: List<Stake>) {
  require legs.size > 0
  proved require are_stakes_of(legs, stakes) and covers_floors(fare, stakes)
  claim are_stakes_of(legs, stakes) and covers_floors(fare, stakes)
  claim every i, stake in old stakes { stake.fixed is none or stakes[i] == stake }
  claim every plain: List<Int> {
    if is_no_leg_crowded_out(fare, plain, old stakes) { is_no_leg_crowded_out(fare, plain, stakes) }
  }

  loop {
    // Putting an agreement back never overdraws the fare.
    invariant are_stakes_of(legs, stakes) and covers_floors(fare, stakes)
    decreases stakes.count(stake => stake.fixed is none)

    raised = division.raise_to_minimums(fare, stakes)
    shares = divide(fare, raised)
    at = find_cheap_agreement(legs, stakes, shares) else return
    spec before = stakes
    stakes[at] = legs[at].with_agreement()
    proof cheap_is_harmless(fare, before, raised, shares, stakes, at)
  }
}

fn find_cheap_agreement(legs: [Leg], stakes: [Stake], shares: [Int]) -> Size? {
  require stakes.size == legs.size, shares.size == legs.size
  claim if result is some(at) {
    at < legs.size
      and stakes[at].fixed is none
      and promised(legs[at]) is some(amount)
      and amount < shares[at]
  }

  for at, leg in legs {
    amount = leg.with_agreement().fixed else continue
    if stakes[at].fixed is none and amount < shares[at] { return at }
  }

  none
}

// An agreement that was set aside early may be harmless once later ones have gone too. This puts
// those back, earliest first, and returns what each of the others would break.
fn put_back_harmless_agreements(
  fare: Amount,
  legs: [Leg],
  edit stakes: List<Stake>,
) -> List<Breach?> {
  require is_divisible(legs)
  proved require are_stakes_of(legs, stakes) and covers_floors(fare, stakes)
  claim are_stakes_of(legs, stakes) and covers_floors(fare, stakes)
  claim are_breaches_real(fare, legs, stakes, division.raise_to_minimums(fare, stakes), result)
  claim every i, stake in old stakes { stake.fixed is none or stakes[i] == stake }
  claim every plain: List<Int> {
    if is_no_leg_crowded_out(fare, plain, old stakes) { is_no_leg_crowded_out(fare, plain, stakes) }
  }

  var breaches = List<Breach?>(), raised = division.raise_to_minimums(fare, stakes)
  while breaches.size < legs.size {
    invariant are_stakes_of(legs, stakes) and covers_floors(fare, stakes)
    invariant raised == division.raise_to_minimums(fare, stakes)
    invariant every i, stake in old stakes { stake.fixed is none or stakes[i] == stake }
    invariant every plain: List<Int> {
      if is_no_leg_crowded_out(fare, plain, old stakes) {
        is_no_leg_crowded_out(fare, plain, stakes)
      }
    }

    invariant every i, breach in breaches { is_breach_real(fare, legs, stakes, raised, i, breach) }

    decreases (stakes.count(stake => stake.fixed is none), legs.size - breaches.size)

    at = breaches.size
    if stakes[at] == legs[at].with_agreement() {
      breaches.push(none)
      continue
    }

    if find_reason_to_keep_aside(fare, legs, stakes, raised, at) is some(breach) {
      prove is_breach_real(fare, legs, stakes, raised, at, breach)
      breaches.push(breach)
    } else {
      stakes[at] = legs[at].with_agreement()
      raised = division.raise_to_minimums(fare, stakes)
      breaches.clear()  // They were found without this agreement.
    }
  }

  breaches
}
