// Sets agreements aside until the fare can pay every leg's minimum.
part of proration

// What each leg would get with no agreements at all.
fn divide_plainly(fare: Amount, legs: [Leg]) -> List<Int> {
  require legs.size > 0
  proved require legs.sum(leg => leg.minimum) <= fare
  claim result.size == legs.size and result.sum() == fare
  claim every i, leg in legs { result[i] >= leg.minimum }

  bare = legs.map(leg => leg.without_agreement())
  divide(fare, division.raise_to_minimums(fare, bare))
}

// Starts with every agreement, and sets aside the greediest while some leg is short.
fn set_aside_agreements(fare: Amount, legs: [Leg]) -> List<Stake> {
  require legs.size > 0
  proved require legs.sum(leg => leg.minimum) <= fare
  claim are_stakes_of(legs, result) and covers_floors(fare, result)
  claim do_modest_agreements_stand(legs, divide_plainly(fare, legs), result)
  claim is_no_leg_crowded_out(fare, divide_plainly(fare, legs), result)

  plain_shares = divide_plainly(fare, legs)
  var stakes = legs.map(leg => leg.with_agreement())
  loop {
    invariant are_stakes_of(legs, stakes) and do_modest_agreements_stand(legs, plain_shares, stakes)
    decreases stakes.count(stake => stake.fixed is not none)

    shares = divide(fare, stakes)
    if find_short_leg(stakes, shares) is none {
      proof none_is_far_short(fare, stakes, shares)
      return stakes
    }

    greediest = find_greediest(stakes, plain_shares) else {
      proof floors_are_covered(stakes, plain_shares)
      return stakes
    }

    stakes[greediest].fixed = none
  }
}

// Finds the agreement that grants the most beyond its leg's plain share, or the latest of several.
fn find_greediest(stakes: [Stake], plain_shares: [Int]) -> Size? {
  require plain_shares.size == stakes.size
  claim if result is some(at) {
    at < stakes.size and stakes[at].fixed is some(fixed) and fixed > plain_shares[at]
  }

  claim if result is none {
    every i, stake in stakes {
      if stake.fixed is some(fixed) { fixed <= plain_shares[i] }
    }
  }

  var greediest: Size? = none, most_excess = 0
  for i, stake in stakes {
    invariant if greediest is none {
      most_excess == 0 and every j in 0..i {
        if stakes[j].fixed is some(fixed) { fixed <= plain_shares[j] }
      }
    }

    fixed = stake.fixed else continue
    excess = fixed - plain_shares[i]
    if excess <= 0 { continue }  // An agreement for no more than the plain share always stands.
    if excess >= most_excess {
      greediest = i
      most_excess = excess
    }
  }

  greediest
}
