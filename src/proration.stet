// Decides which of a ticket's agreements stand, and gives each leg its share.
//
// A leg is *short* if dividing the fare gives it less than its minimum. `prorate` has these stages:
//
// 1. While some leg is short, set aside the agreement that grants the most beyond its leg's *plain
//    share*, which is what the leg would get with no agreements (proration/setting_aside.stet).
//    Every minimum can then be paid, but an agreement may have gone for harm that another did.
// 2. Put back those that needn't have gone (proration/putting_back.stet), in three ways:
//    a. The cheap ones, which grant less than their legs are now paid. They come first because they
//       leave more for the others, which changes who is short.
//    b. Each one that's harmless by itself, beside those that stand. Any other has a minimum that
//       it would break, which is the one that the report names (proration/breaches.stet).
//    c. A group whose members each leave another's leg short, but which is harmless as a whole
//       (proration/groups.stet). That may make room for others, so stage 2 then starts again.
// 3. Raise each leg that's still short to its minimum, and divide the rest by weight
//    (division.stet).
//
// proration/rules.stet defines the terms of the claims, and proofs/ has their lemmas.

part proration/setting_aside, proration/putting_back, proration/groups, proration/breaches
part proration/rules, proofs/groups, proofs/proration

import ./division {
  Stake, Weight, covers_floors, divide, find_short_leg, is_all_fixed, weight_gives_less,
}
import ./money { Amount }

// A leg's terms, in the currency of the fare. `granted` is what its agreement gives it.
pub data Leg { weight: Weight, minimum: Amount = 0, granted: Amount? = none }

// The minimum that an agreement would have broken, on the leg at this position.
pub data Breach { leg: Size, minimum: Amount, would_get: Int }

// Each list has an item for each leg.
pub data Proration {
  agreed: List<Stake>,      // fixed where an agreement stands
  breaches: List<Breach?>,  // present where one is set aside
  raised: List<Stake>,      // like `agreed`, and also fixed where a leg is raised to its minimum
  shares: List<Int>,
}

pub data MinimumsExceedFare {}

pub fn Leg.without_agreement(self) -> Stake { Stake { weight: @weight, minimum: @minimum } }

// An agreement that grants less than its own leg's minimum is raised to that.
pub fn Leg.with_agreement(self) -> Stake {
  fixed = @granted.map(granted => max(granted, @minimum))
  Stake { weight: @weight, minimum: @minimum, fixed }
}

// A ticket's only leg takes the whole fare, so it can't have an agreement.
pub fn is_divisible(legs: [Leg]) -> Bool {
  legs.size > 1 or (legs.size == 1 and legs[0].granted is none)
}

pub fn prorate(fare: Amount, legs: [Leg]) -> Proration {
  require is_divisible(legs)
  claim terminates
  claim fails == (legs.sum(leg => leg.minimum) > fare)
  claim if succeeds {
    result.shares.size == legs.size and result.shares.sum() == fare
  }

  claim if succeeds {
    every i, leg in legs { result.shares[i] >= leg.minimum }
  }

  // An agreement is paid unless it's set aside. It only gets more if nobody else is left to take
  // the rest.
  claim if succeeds {
    result.breaches.size == legs.size and are_stakes_of(legs, result.agreed)
  }

  claim if succeeds {
    every i, leg in legs {
      if leg.granted is some(granted) and result.breaches[i] is none {
        result.shares[i] >= granted
          and (result.shares[i] == max(granted, leg.minimum) or is_all_fixed(result.agreed))
      }
    }
  }

  // One that's set aside would break the minimum that it names, beside those that stand. It doesn't
  // name a leg that's short anyway in place of one that it would leave short.
  claim if succeeds {
    are_breaches_real(fare, legs, result.agreed, result.raised, result.breaches)
  }

  // And setting it aside never pays its leg more than it granted.
  claim if succeeds {
    every i, leg in legs {
      if result.breaches[i] is not none {
        leg.granted is some(granted) and result.shares[i] <= granted
      }
    }
  }

  // No agreements stay set aside that could stand together, beside the others.
  claim if succeeds { could_no_more_stand(fare, legs, result.agreed) }

  // One that does the harm isn't left standing, with the short leg raised at the others' cost.
  claim if succeeds {
    is_no_leg_crowded_out(fare, divide_plainly(fare, legs), result.agreed)
  }

  // The shares are those of a division in which nothing else is fixed but the minimums of legs that
  // weight leaves short.
  claim if succeeds {
    division.is_raised_where_short(fare, result.agreed, result.raised)
      and result.shares == divide(fare, result.raised)
  }

  claim if succeeds {
    do_modest_agreements_stand(legs, divide_plainly(fare, legs), result.agreed)
  }

  if legs.sum(leg => leg.minimum) > fare { fail MinimumsExceedFare {} }

  var agreed = set_aside_agreements(fare, legs)
  breaches = put_back_agreements(fare, legs, edit agreed)
  raised = division.raise_to_minimums(fare, agreed)
  shares = divide(fare, raised)
  prove every i, breach in breaches {
    if breach is not none { promised(legs[i]) is some(amount) and shares[i] <= amount }
  } by {
    if shares[i] > (promised(legs[i]) else 0) {
      losing_is_no_gain(fare, agreed, raised, shares, i, promised(legs[i]) else 0)
    }
  }

  proof no_group_is_left(fare, legs, agreed, raised, breaches)

  Proration { agreed, breaches, raised, shares }
}
