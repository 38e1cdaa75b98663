// Finds agreements that can only be put back together.
part of proration

// Agreements that each leave another's leg short may be harmless together. This returns the stakes
// with the first such group put back, if there is one.
fn with_first_group(fare: Amount, legs: [Leg], stakes: [Stake]) -> List<Stake>? {
  proved require are_stakes_of(legs, stakes)
  claim if result is some(after) { is_sound_group(fare, legs, stakes, after) }
  claim if result is none { has_no_findable_group(fare, legs, stakes) }

  for at, leg in legs {
    invariant every together: List<Stake> {
      if is_findable_group(fare, legs, stakes, together) {
        every i in 0..at { together[i] == stakes[i] }
      }
    }

    if stakes[at] == leg.with_agreement() { continue }
    if with_group(fare, legs, stakes, at) is some(after) { return after }
  }

  none
}

// Puts back the agreement of the leg at `at`, then those of the legs that are short, and so on
// until none is. Returns none if a short leg has no agreement to put back, which includes a leg
// whose agreed amount overdraws the fare.
fn with_group(fare: Amount, legs: [Leg], stakes: [Stake], at: Size) -> List<Stake>? {
  require at < legs.size
  proved require are_stakes_of(legs, stakes) and stakes[at].fixed != promised(legs[at])
  claim if result is some(after) { is_sound_group(fare, legs, stakes, after) }
  claim if result is none {
    every together: List<Stake> {
      if is_findable_group(fare, legs, stakes, together) { together[at] == stakes[at] }
    }
  }

  var trial = copy stakes
  trial[at] = legs[at].with_agreement()
  loop {
    invariant are_stakes_of(legs, trial) and keeps_agreements(stakes, trial)
    invariant trial[at].fixed is not none

    // It never strays outside a group that could stand.
    invariant every together: List<Stake> {
      if is_findable_group(fare, legs, stakes, together) and together[at] != stakes[at] {
        keeps_agreements(trial, together)
      }
    }

    decreases trial.count(stake => stake.fixed is none)

    shares = divide(fare, trial)
    if find_short_leg(trial, shares) is none {
      proof none_is_far_short(fare, trial, shares)
      return trial
    }

    prove every together: List<Stake> {
      if is_findable_group(fare, legs, stakes, together) and together[at] != stakes[at] {
        are_short_legs_in(together, trial, shares)
      }
    } by {
      only_the_group_is_short(fare, legs, stakes, trial, shares, together)
    }

    spec before = trial
    trial = try with_short_legs_agreed(legs, trial, shares)
    proof fewer_are_open(before, trial)
  }
}

// Returns none unless each short leg has an agreement that's set aside.
fn with_short_legs_agreed(legs: [Leg], take stakes: List<Stake>, shares: [Int]) -> List<Stake>? {
  require shares.size == legs.size, stakes.size == legs.size
  claim if result is some(after) {
    after.size == legs.size and every i, stake in old stakes {
      if shares[i] < stake.floor() {
        after[i] == legs[i].with_agreement() and after[i] != stake
      } else {
        after[i] == stake
      }
    }
  }

  claim if result is none {
    any i, stake in old stakes {
      shares[i] < stake.floor() and stake == legs[i].with_agreement()
    }
  }

  for i, leg in legs {
    if shares[i] >= stakes[i].floor() { continue }
    if stakes[i] == leg.with_agreement() { return none }
    stakes[i] = leg.with_agreement()
  }

  stakes
}
