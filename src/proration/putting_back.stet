// Puts back the agreements that needn't have been set aside.
part of proration

// Puts agreements back, singly and then in groups, and returns what each of the others would break.
fn put_back_agreements(fare: Amount, legs: [Leg], edit stakes: List<Stake>) -> List<Breach?> {
  require is_divisible(legs)
  proved require are_stakes_of(legs, stakes) and covers_floors(fare, stakes)
  claim are_stakes_of(legs, stakes) and covers_floors(fare, stakes)
  claim are_breaches_real(fare, legs, stakes, division.raise_to_minimums(fare, stakes), result)
  claim has_no_findable_group(fare, legs, stakes)
  claim keeps_agreements(old stakes, stakes)
  claim crowds_no_leg_out(fare, old stakes, stakes)

  loop {
    decreases stakes.count(stake => stake.fixed is none)

    spec before = stakes
    put_back_cheap_agreements(fare, legs, edit stakes)
    breaches = put_back_harmless_agreements(fare, legs, edit stakes)
    stakes = with_first_group(fare, legs, stakes) else return breaches
    proof fewer_are_open(before, stakes)
  }
}

// Puts back each agreement that grants less than its leg would be paid without it. That leaves more
// for the others, so it has to be done before any leg is taken to be short anyway.
fn put_back_cheap_agreements(fare: Amount, legs: [Leg], edit stakes: List<Stake>) {
  require legs.size > 0
  proved require are_stakes_of(legs, stakes) and covers_floors(fare, stakes)
  claim are_stakes_of(legs, stakes) and covers_floors(fare, stakes)
  claim keeps_agreements(old stakes, stakes)
  claim crowds_no_leg_out(fare, old stakes, stakes)

  loop {
    // Putting an agreement back never overdraws the fare.
    invariant are_stakes_of(legs, stakes) and covers_floors(fare, stakes)
    decreases stakes.count(stake => stake.fixed is none)

    raised = division.raise_to_minimums(fare, stakes)
    shares = divide(fare, raised)
    at = find_cheap_agreement(legs, stakes, shares) else return
    spec before = stakes
    stakes[at] = legs[at].with_agreement()
    proof cheap_is_harmless(fare, before, raised, shares, stakes, at)
  }
}

fn find_cheap_agreement(legs: [Leg], stakes: [Stake], shares: [Int]) -> Size? {
  require stakes.size == legs.size, shares.size == legs.size
  claim if result is some(at) {
    at < legs.size
      and stakes[at].fixed is none
      and promised(legs[at]) is some(amount)
      and amount < shares[at]
  }

  for at, leg in legs {
    amount = leg.with_agreement().fixed else continue
    if stakes[at].fixed is none and amount < shares[at] { return at }
  }

  none
}

// An agreement that was set aside early may be harmless once later ones have gone too. This puts
// those back, earliest first, and returns what each of the others would break.
fn put_back_harmless_agreements(
  fare: Amount,
  legs: [Leg],
  edit stakes: List<Stake>,
) -> List<Breach?> {
  require is_divisible(legs)
  proved require are_stakes_of(legs, stakes) and covers_floors(fare, stakes)
  claim are_stakes_of(legs, stakes) and covers_floors(fare, stakes)
  claim are_breaches_real(fare, legs, stakes, division.raise_to_minimums(fare, stakes), result)
  claim keeps_agreements(old stakes, stakes)
  claim crowds_no_leg_out(fare, old stakes, stakes)

  loop {
    invariant keeps_agreements(old stakes, stakes) and crowds_no_leg_out(fare, old stakes, stakes)
    decreases stakes.count(stake => stake.fixed is none)

    raised = division.raise_to_minimums(fare, stakes)
    breaches = breaches_until_harmless(fare, legs, stakes, raised)
    if breaches.size == legs.size { return breaches }

    // Those breaches were found without this agreement, so they have to be found again.
    harmless = breaches.size
    stakes[harmless] = legs[harmless].with_agreement()
  }
}

// Returns each leg's breach, or none if it has no agreement that's set aside. It stops short of the
// first leg whose agreement could be put back.
fn breaches_until_harmless(
  fare: Amount,
  legs: [Leg],
  stakes: [Stake],
  raised: [Stake],
) -> List<Breach?> {
  require is_divisible(legs)
  proved require are_stakes_of(legs, stakes) and covers_floors(fare, stakes)
  proved require division.is_raised_where_short(fare, stakes, raised)
  claim result.size <= legs.size
  claim every i, breach in result { is_breach_real(fare, legs, stakes, raised, i, breach) }
  claim if result.size < legs.size { can_be_put_back(fare, legs, stakes, result.size) }

  var breaches = List<Breach?>()
  for at, leg in legs {
    invariant breaches.size == at
    invariant every i, breach in breaches { is_breach_real(fare, legs, stakes, raised, i, breach) }

    if stakes[at] == leg.with_agreement() {
      breaches.push(none)
      continue
    }

    breach = find_reason_to_keep_aside(fare, legs, stakes, raised, at) else return breaches
    breaches.push(breach)
  }

  breaches
}
