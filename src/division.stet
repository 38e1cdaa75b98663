// Divides a fare among legs: fixed amounts first, and the rest by weight.

part proofs/division

import ./money { Amount }

pub type Weight = Int where it >= 1

// What one leg brings to a division.
pub data Stake { weight: Weight, minimum: Amount = 0, fixed: Amount? = none }

// The least that the leg may get.
pub fn Stake.floor(self) -> Amount {
  claim result == if @fixed is some(fixed) { fixed } else { @minimum }

  @fixed else @minimum
}

type Units = Decimal(0)

// Whether `part` is less than one unit away from `weight / whole` of `amount`.
pub spec fn is_proportional(part: Int, amount: Int, weight: Int, whole: Int) -> Bool {
  (part - 1) * whole < amount * weight < (part + 1) * whole
}

// What the fixed amounts leave of the fare. It's negative if they overdraw it.
pub fn rest_of(fare: Amount, stakes: [Stake]) -> Int {
  claim result == left_to_divide(fare, stakes)

  fare - stakes.sum(stake => stake.fixed else 0)
}

pub fn is_all_fixed(stakes: [Stake]) -> Bool {
  claim result == (open_weight(stakes) == 0)

  stakes.all(stake => stake.fixed is not none)
}

pub spec fn left_to_divide(fare: Int, stakes: [Stake]) -> Int {
  fare - stakes.sum(stake => stake.fixed else 0)
}

// The weight of all the legs that aren't fixed.
pub spec fn open_weight(stakes: [Stake]) -> Int {
  claim result >= 0

  stakes.sum(stake => if stake.fixed is none { Int(stake.weight) } else { 0 })
}

// Whether `weight` is worth less than `amount`, before any rounding, at the rate that's paid to the
// legs that aren't fixed.
pub spec fn weight_gives_less(fare: Int, stakes: [Stake], weight: Int, amount: Int) -> Bool {
  left_to_divide(fare, stakes) * weight < amount * open_weight(stakes)
}

pub spec fn is_rate_no_higher(fare: Int, before: [Stake], after: [Stake]) -> Bool {
  every weight: Weight {
    every amount: Amount {
      if weight_gives_less(fare, before, weight, amount) {
        weight_gives_less(fare, after, weight, amount)
      }
    }
  }
}

// Whether a leg that isn't fixed has its weight's part of what's left, to within one unit.
pub spec fn goes_by_weight(fare: Int, stakes: [Stake], weight: Int, share: Int) -> Bool {
  is_proportional(share, left_to_divide(fare, stakes), weight, open_weight(stakes))
}

// The weights by which the rest is divided. A fixed leg has none, unless every leg is fixed.
pub fn sharing_weights(stakes: [Stake]) -> List<Int> {
  claim result.size == stakes.size
  claim every i, stake in stakes {
    result[i] == if stake.fixed is none or is_all_fixed(stakes) { stake.weight } else { 0 }
  }

  claim if not is_all_fixed(stakes) { result.sum() == open_weight(stakes) }

  do_all_share = is_all_fixed(stakes)
  stakes.map(stake => if stake.fixed is none or do_all_share { Int(stake.weight) } else { 0 })
}

// Returns each leg's share. Odd units go to the largest remainders, and in a tie to the earlier
// leg.
pub fn divide(fare: Amount, stakes: [Stake]) -> List<Int> {
  require stakes.size > 0
  claim result.size == stakes.size and result.sum() == fare
  claim every i, stake in stakes {
    if stake.fixed is some(fixed) and not is_all_fixed(stakes) { result[i] == fixed }
  }

  claim every i, stake in stakes {
    is_proportional(
      result[i] - (stake.fixed else 0),
      rest_of(fare, stakes),
      sharing_weights(stakes)[i],
      sharing_weights(stakes).sum(),
    )
  }

  claim every i, stake in stakes {
    if stake.fixed is none { goes_by_weight(fare, stakes, stake.weight, result[i]) }
  }

  parts = Units.units(rest_of(fare, stakes)).split_by_weights(sharing_weights(stakes))
    else panic("some leg always shares the rest")
  var shares = List<Int>()
  for i, stake in stakes {
    // The fixed amounts and the parts of the rest make up the fare between them.
    invariant shares.sum() == stakes[..i].sum(s => s.fixed else 0) + parts[..i].sum(p => p.units)
    invariant every j in 0..i { shares[j] == (stakes[j].fixed else 0) + parts[j].units }

    shares.push((stake.fixed else 0) + parts[i].units)
  }

  shares
}

pub spec fn covers_floors(fare: Int, stakes: [Stake]) -> Bool {
  stakes.sum(stake => stake.floor()) <= fare
}

// Whether `amount` is more than weight gives the leg at `at`, so that fixing it there would leave
// less for each of the others.
pub fn exceeds_weight(fare: Amount, stakes: [Stake], at: Size, amount: Amount) -> Bool {
  require at < stakes.size, stakes[at].fixed is none
  proved require covers_floors(fare, stakes)
  claim result == weight_gives_less(fare, stakes, stakes[at].weight, amount)

  whole = sharing_weights(stakes).sum(weight => i128(weight))
  part = i128(rest_of(fare, stakes)).mul_div(stakes[at].weight, whole, :floor)
    else panic("a part of the rest is no larger than the rest")
  amount > part
}

// Fixes each leg that weight leaves below its minimum at that minimum. That leaves less for the
// others, so they're looked at again.
pub fn raise_to_minimums(fare: Amount, stakes: [Stake]) -> List<Stake> {
  require stakes.size > 0
  proved require covers_floors(fare, stakes)
  claim terminates
  claim is_raised_where_short(fare, stakes, result)
  claim every i, stake in stakes { divide(fare, result)[i] >= stake.floor() }
  claim is_all_fixed(result) == is_all_fixed(stakes)
  claim is_rate_no_higher(fare, stakes, result)

  var raised = copy stakes
  loop {
    invariant is_raised_where_short(fare, stakes, raised) and covers_floors(fare, raised)
    invariant is_all_fixed(raised) == is_all_fixed(stakes)
    invariant is_rate_no_higher(fare, stakes, raised)
    decreases raised.count(stake => stake.fixed is none)

    short = find_short_leg(raised, divide(fare, raised)) else return raised
    prove raised[short].fixed is none
    spec before = raised
    prove goes_by_weight(fare, raised, raised[short].weight, divide(fare, raised)[short])
    proof short_before_rounding(
      fare,
      raised,
      raised[short].weight,
      divide(fare, raised)[short],
      raised[short].minimum,
    )
    raised[short].fixed = raised[short].minimum
    proof raising_keeps_others_short(fare, stakes, before, raised, short)
  }
}

// Whether `after` differs from `before` only in legs that are fixed at their minimums, each of
// which would get less than that if it went by weight. So a minimum never holds a leg down.
pub spec fn is_raised_where_short(fare: Int, before: [Stake], after: [Stake]) -> Bool {
  after.size == before.size and every i, stake in before {
    after[i] == stake
      or (stake.fixed is none
        and after[i] == Stake { ..stake, fixed: stake.minimum }
        and weight_gives_less(fare, after, stake.weight, stake.minimum))
  }
}

// Finds the leg whose share is furthest below its floor, or the earliest of several.
pub fn find_short_leg(stakes: [Stake], shares: [Int]) -> Size? {
  require shares.size == stakes.size
  claim if result is some(short) {
    short < stakes.size and shares[short] < stakes[short].floor()
  }

  claim if result is none {
    every i, stake in stakes { shares[i] >= stake.floor() }
  }

  var short: Size? = none, worst_gap = 0
  for i, stake in stakes {
    invariant worst_gap >= 0 and (short is none) == (worst_gap == 0)

    gap = stake.floor() - shares[i]
    if gap > worst_gap {
      short = i
      worst_gap = gap
    }
  }

  short
}
