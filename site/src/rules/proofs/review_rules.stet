// The rules that follow from a review's claims, and the terms that those use. None of it runs.
part of review

// Whatever the true weights are, a job with no problems overloads nothing, never has the pin pulled
// on more than the brake can hold, and doesn't end that way.
pub proof fn is_safe_with_any_true_weights(plan: Plan, errors: [Int], second: Int) {
  require are_within_tolerances(errors, plan), 0 <= second <= plan.end() * 60

  spec is_left_to_brake = second == plan.end() * 60 or any clip in plan.clips {
    clip.work == :pull_pin and clip.start * 60 <= second <= clip.end() * 60
  }

  claim if Review.new(plan) returns review and review.findings.size == 0 {
    now = review.rehearsal.rig_at(second)
    can_bear(plan, now, errors)
      and can_bear(plan, review.rehearsal.handover_at(second / 60), errors)
      and if is_left_to_brake {
        true_torque(plan, now, errors).abs() <= plan.setup.limits.brake * 1_000_000_000
      }
  }

  if Review.new(plan) returns review {
    covers_all_true_weights(plan, review.rehearsal.rig_at(second), errors)
    covers_all_true_weights(plan, review.rehearsal.handover_at(second / 60), errors)
  }
}

spec fn can_bear(plan: Plan, rig: Rig, errors: [Int]) -> Bool {
  require rig.parts.size == plan.parts.size, errors.size == plan.parts.size

  limits = plan.setup.limits
  limit = match rig.holder {
    :motor => limits.motor
    :brake => limits.brake
    :pin => limits.pin
  }

  true_torque(plan, rig, errors).abs() <= limit * 1_000_000_000
    and true_hoisted(plan, rig, errors) <= limits.hoist.units
}

// Widening a tolerance never lowers a worst case, or changes where a weight is sent.
pub proof fn widening_only_adds(wide: Plan, narrow: Plan, second: Int) {
  require is_widened(wide, narrow), 0 <= second <= narrow.end() * 60
  claim if Review.new(wide) returns after and Review.new(narrow) returns before {
    after.rehearsal.motions == before.rehearsal.motions
      and after.readings[second].worst_torque >= before.readings[second].worst_torque
      and after.readings[second].worst_hoisted >= before.readings[second].worst_hoisted
  }

  if Review.new(wide) returns after and Review.new(narrow) returns before {
    prove identical(wide.as_entered(), narrow.as_entered())
    prove identical(after.rehearsal, before.rehearsal)
    wider_is_no_better(wide, narrow, before.rehearsal.rig_at(second))
  }
}

// Whatever has the tube in a minute's last second is checked against the worst case at the handover
// that follows.
pub proof fn holds_the_worst_until_the_handover(review: Review, minute: Int) {
  require 0 < minute * 60 <= review.rehearsal.last_second()

  spec handover = review.rehearsal.handover_at(minute)
  claim review.readings[minute * 60 - 1].worst_torque == worst_torque(review.plan, handover)

  holds_until_the_handover(review.rehearsal, minute)
  hung_alike_is_as_bad(review.plan, review.rehearsal.rig_at(minute * 60 - 1), handover)
}

spec fn is_within(plan: Plan, rig: Rig) -> Bool {
  require rig.parts.size == plan.parts.size

  not is_overloaded(plan, rig, :holder(rig.holder)) and not is_overloaded(plan, rig, :hoist)
}

spec fn is_overloaded(plan: Plan, rig: Rig, carrier: Carrier) -> Bool {
  require rig.parts.size == plan.parts.size

  (size, limits) = (worst_torque(plan, rig), plan.setup.limits)
  match carrier {
    :holder(:motor) => rig.holder == :motor and size > limits.motor * 1_000_000_000
    :holder(:brake) => rig.holder == :brake and size > limits.brake * 1_000_000_000
    :holder(:pin) => rig.holder == :pin and size > limits.pin * 1_000_000_000
    :hoist => worst_hoisted(plan, rig) > limits.hoist.units
  }
}

// A handover counts as part of the second that it opens.
spec fn is_overloaded_at(plan: Plan, rehearsal: Rehearsal, carrier: Carrier, second: Size) -> Bool {
  require second <= rehearsal.last_second(), rehearsal.plan.parts.size == plan.parts.size

  is_overloaded(plan, rehearsal.rig_at(second), carrier)
    or (second % 60 == 0 and is_overloaded(plan, rehearsal.handover_at(second / 60), carrier))
}
