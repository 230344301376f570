// Plays a job through, and gathers its loads and its problems.
import ./findings {
  Finding, all_overloads, during, is_listed_at, is_one_overload, is_too_much_for_brake,
  lists_ending, unsafe_endings, unsafe_pulls,
}
import ./loads { Basis, Carrier, Reading, is_reading_of, measure }
import ./plan { Plan }
import ./rehearsal { Rehearsal, holds_until_the_handover }
import ./rig { Holder, Rig }
import ./units { Torque }
import ./worst {
  are_within_tolerances, covers_all_true_weights, hung_alike_is_as_bad, is_widened, true_hoisted,
  true_torque, wider_is_no_better, worst_hoisted, worst_torque,
}

part peaks, proofs/review_rules

// There's a reading for each second, and the findings are in order of time.
pub type Review {
  pub readonly plan: Plan,
  pub readonly rehearsal: Rehearsal,
  pub readonly readings: List<Reading>,
  pub readonly findings: List<Finding>,
}
  // The rehearsal isn't shown the tolerances, so they can't change where a weight is sent.
  claim @rehearsal.plan == @plan.as_entered()
  claim @readings.size == @rehearsal.last_second() + 1
  claim every finding in @findings { 0 <= finding.first <= finding.last < @readings.size }

  // The readings are those of the rehearsal.
  claim every second, reading in @readings { is_reading_of(reading, @plan, @rehearsal, second) }

pub fn Review.new(plan: Plan) -> Review {
  // Pulling the pin is flagged if the imbalance is over the brake's limit in any second of the
  // pull.
  claim every clip in plan.clips {
    every second in clip.start * 60..=(clip.start + clip.minutes) * 60 {
      if clip.work == :pull_pin and is_too_much_for_brake(plan, result.rehearsal.rig_at(second)) {
        any finding in result.findings { finding.problem == :unsafe_pull(clip.id) }
      }
    }
  }

  // A safe pull isn't flagged.
  claim every finding in result.findings {
    if finding.problem is :unsafe_pull(id) {
      any clip in plan.clips {
        clip.id == id
          and clip.work == :pull_pin
          and any second in clip.start * 60..=(clip.start + clip.minutes) * 60 {
            is_too_much_for_brake(plan, result.rehearsal.rig_at(second))
          }
      }
    }
  }

  // A second is overloaded for the motor, the brake, the pin or the hoist just if that's over its
  // own limit then. The overloads that are listed for it cover every such second.
  claim every carrier: Carrier {
    every second in 0..=plan.end() * 60 {
      is_over = is_overloaded_at(plan, result.rehearsal, carrier, second)
      result.readings[second].overloads(carrier, plan.setup.limits) == is_over
        and (not is_over or is_listed_at(result.findings, carrier, second))
    }
  }

  // Each one begins and ends with an overloaded second. It takes in every overload that's less than
  // a minute away, and never goes a whole minute without one.
  claim every finding in result.findings {
    if finding.problem is :overload(carrier) {
      is_one_overload(finding, result.readings, carrier, plan.setup.limits)
    }
  }

  // Nobody is told that a job is clear if it overloads something, even for a second, or only as it
  // starts or as one clip hands over to the next. A clear job leaves no clip out, either.
  claim every second in 0..=plan.end() * 60 {
    result.findings.size > 0 or is_within(plan, result.rehearsal.rig_at(second))
  }

  claim every minute in 0..=plan.end() {
    result.findings.size > 0 or is_within(plan, result.rehearsal.handover_at(minute))
  }

  claim result.findings.size > 0 or is_within(plan, plan.as_entered().first_rig())
  claim every clip in plan.clips {
    (any motion in result.rehearsal.motions { motion.clip == clip })
      or any finding in result.findings { finding.problem is :skipped(id, _) and id == clip.id }
  }

  // Whoever comes after a clear job finds nothing on the hoist, and can pull the pin.
  spec left = result.rehearsal.rig_at(plan.end() * 60)
  claim result.findings.size > 0 or not is_too_much_for_brake(plan, left)
  claim result.findings.size > 0
    or every part in left.parts { part.place is :on_telescope | :set_down }

  // An unsafe ending is listed whatever else is wrong, at the job's last moment. A safe one isn't.
  claim lists_ending(result.findings, plan, left, plan.end() * 60)

  // It's this plan that was rehearsed.
  claim result.plan == plan and identical(result.rehearsal, Rehearsal(plan.as_entered()))

  rehearsal = Rehearsal(plan.as_entered())
  readings = List.filled_by(rehearsal.last_second() + 1, second => measure(plan, rehearsal, second))
  var findings = unsafe_pulls(plan.clips, readings, plan.setup.limits.brake)
  findings += all_overloads(readings, plan.setup.limits)
  findings += rehearsal.skips.map(skip => during(skip.clip, :skipped(skip.clip.id, skip.obstacle)))
  findings += unsafe_endings(plan, rehearsal.last_rig(), rehearsal.last_second())
  findings.sort_by(finding => finding.first)
  Review { plan, rehearsal, readings, findings }
}

// The telescope to draw for a second. That's the handover if it alone is overloaded, since the
// problem could never be seen otherwise.
pub fn Review.rig_to_show(self, second: Size) -> Rig {
  require second < @readings.size
  claim result.exact_torque() == @readings[second].torque
  claim worst_torque(@plan, result) == @readings[second].worst_torque

  // If the motor, brake or pin is overloaded in that second, one is shown overloaded.
  claim every holder: Holder {
    if is_overloaded_at(@plan, @rehearsal, :holder(holder), second) {
      is_overloaded(@plan, result, :holder(result.holder))
    }
  }

  (reading, limits) = (@readings[second], @plan.setup.limits)
  if reading.overloads(:holder(reading.taken_from), limits)
      and not reading.overloads(:holder(reading.holder), limits) {
    return @rehearsal.handover_at(second / 60)
  }

  @rehearsal.rig_at(second)
}
