// What the telescope, as a job leaves it, would put on the motor or the brake at other tilts.
import ./review { Review }
import ./rig { Holder, Rig }
import ./units { Degrees, Torque, exceeds }
import ./worst {
  are_within_tolerances, covers_all_true_weights, force_on, true_torque, worst_torque,
}

// The size of the largest turning force in the worst case, the tilt that has it, and which of the
// motor and the brake couldn't hold it. There's a caution if either couldn't.
pub data Parked { torque: Torque, tilt: Degrees, too_weak: List<Holder> }

const tilt_holders: List<Holder> = [:motor, :brake]

// It's none if a part is left hooked to the hoist, since the tube can't be tilted then.
pub fn as_left(review: Review) -> Parked? {
  claim (result is none)
    == any part in left_at(review, 0).parts { part.place is :shared(_) | :on_hoist(_) }

  // No whole degree has more, and no lower one has as much.
  claim if result is some(parked) {
    parked.torque == worst_torque(review.plan, left_at(review, parked.tilt))
      and every degrees: Degrees {
        force = worst_torque(review.plan, left_at(review, degrees))
        if degrees < parked.tilt { force < parked.torque } else { force <= parked.torque }
      }
  }

  spec entered = review.plan.setup.limits
  claim if result is some(parked) {
    parked.too_weak.has(:motor) == (parked.torque > entered.motor * 1_000_000_000)
      and parked.too_weak.has(:brake) == (parked.torque > entered.brake * 1_000_000_000)
      and not parked.too_weak.has(:pin)
  }

  (plan, left) = (review.plan, review.rehearsal.last_rig())
  if left.parts.any(part => part.is_hooked()) { return none }

  var torque = force_on(plan, Rig { ..left, tilt: 0 }).worst(), tilt: Degrees = 0
  for degrees in 1..=90 {
    force = force_on(plan, Rig { ..copy left, tilt: degrees * 10 }).worst()
    if force > torque { (torque, tilt) = (force, degrees) }
  }

  too_weak = tilt_holders.filter(holder => exceeds(torque, plan.setup.limits.for_holder(holder)))
  Parked { torque, tilt, too_weak }
}

// With nothing on the hoist and no caution, the motor and the brake can each hold the telescope at
// every whole degree, whatever the true weights are.
pub proof fn is_safe_to_tilt(review: Review, errors: [Int], degrees: Degrees) {
  require are_within_tolerances(errors, review.plan)

  spec (left, limits) = (left_at(review, degrees), review.plan.setup.limits)
  claim if as_left(review) returns found
      and every part in left.parts { part.place is :on_telescope | :set_down } {
    force = true_torque(review.plan, left, errors).abs()
    found is some(parked)
      and (parked.too_weak.size > 0 or force <= min(limits.motor, limits.brake) * 1_000_000_000)
  }

  covers_all_true_weights(review.plan, left, errors)
}

// The telescope as the job leaves it, but at this tilt.
spec fn left_at(review: Review, degrees: Degrees) -> Rig {
  Rig { ..review.rehearsal.rig_at(review.plan.end() * 60), tilt: degrees * 10 }
}
