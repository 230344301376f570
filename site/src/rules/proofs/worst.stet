// What the proofs about the worst case rely on. None of it runs.
part of worst

// What force_on and most_hoisted give, as sums that can't overflow.
pub spec fn worst_torque(plan: Plan, rig: Rig) -> Int {
  opaque

  require rig.parts.size == plan.parts.size

  (entered, parts) = (rig.exact_torque(), plan.parts.size)
  max(entered + most_added(plan, rig, parts), -(entered + least_added(plan, rig, parts)))
}

pub spec fn worst_hoisted(plan: Plan, rig: Rig) -> Int {
  opaque

  require rig.parts.size == plan.parts.size

  heaviest_on_rope(plan, rig, plan.parts.size)
}

// These three add up the first `count` parts.
spec fn least_added(plan: Plan, rig: Rig, count: Int) -> Int {
  require 0 <= count <= plan.parts.size, rig.parts.size == plan.parts.size

  range_list(0, count).sum(at => doubt_of(plan, rig, at).low)
}

spec fn most_added(plan: Plan, rig: Rig, count: Int) -> Int {
  require 0 <= count <= plan.parts.size, rig.parts.size == plan.parts.size

  range_list(0, count).sum(at => doubt_of(plan, rig, at).high)
}

spec fn heaviest_on_rope(plan: Plan, rig: Rig, count: Int) -> Int {
  require 0 <= count <= plan.parts.size, rig.parts.size == plan.parts.size

  range_list(0, count).sum(
    at => on_rope(rig.parts[at].place, plan.parts[at].mass.units + plan.parts[at].tolerance.units)
  )
}

spec fn Lever.adds(self, error: Int) -> Int {
  (error - (@mass.units + error) * @off / 1000 + @mass.units * @off / 1000) * @arm
    - error * @measured_arm
}

spec fn is_range_of(doubt: Doubt, lever: Lever, tolerance: Int) -> Bool {
  (every error in -tolerance..=tolerance { doubt.low <= lever.adds(error) <= doubt.high })
    and (any error in -tolerance..=tolerance { lever.adds(error) == doubt.low })
    and any error in -tolerance..=tolerance { lever.adds(error) == doubt.high }
}

// Bounds that hold near both ends of a tolerance hold all through it.
proof fn is_outdone_near_an_end(lever: Lever, tolerance: Int, error: Int, doubt: Doubt) {
  require error.abs() <= tolerance < lever.mass.units
  require every near in -tolerance..=tolerance {
    near.abs() < tolerance - lever.depth() or doubt.low <= lever.adds(near) <= doubt.high
  }

  claim doubt.low <= lever.adds(error) <= doubt.high

  if error.abs() < tolerance - lever.depth() {
    if lever.depth() == 999 {
      spec (up, down) = ((tolerance - error) / 1000, (tolerance + error) / 1000)
      repeats(lever, error, up)
      repeats(lever, error, -down)
    } else {
      follows_its_drift(lever, -tolerance, error)
      follows_its_drift(lever, error, tolerance)
    }
  }
}

// What's added by another 1,000 tenths.
spec fn Lever.drift(self) -> Int { (1000 - @off) * @arm - 1000 * @measured_arm }

proof fn repeats(lever: Lever, error: Int, times: Int) {
  require lever.mass.units + error >= 0, lever.mass.units + error + times * 1000 >= 0
  claim lever.adds(error + times * 1000) == lever.adds(error) + times * lever.drift()
}

proof fn follows_its_drift(lever: Lever, light: Int, heavy: Int) {
  require lever.mass.units + light >= 0, heavy - light > lever.depth(), lever.depth() != 999
  claim if lever.drift() >= 0 { lever.adds(light) <= lever.adds(heavy) }
  claim if lever.drift() <= 0 { lever.adds(light) >= lever.adds(heavy) }

  spec (mass, off, span) = (lever.mass.units, lever.off, heavy - light)
  spec hoisted = (mass + heavy) * off / 1000 - (mass + light) * off / 1000
  shares_out(mass + light, mass + heavy, off)
  if 0 < off < 1000 and (0 < lever.measured_arm < lever.arm or lever.arm < lever.measured_arm < 0) {
    outweighs_the_zigzag(span, hoisted, off, lever.arm, lever.measured_arm)
  }
}

// The hoist gets its share of the extra weight, to within a tenth of a kilogram.
proof fn shares_out(light: Int, heavy: Int, off: Fraction) {
  require 0 <= light <= heavy

  spec hoisted = heavy * off / 1000 - light * off / 1000
  claim 0 <= hoisted <= heavy - light and (hoisted * 1000 - (heavy - light) * off).abs() < 1000
}

// The sign of `rise` is that of `drift`.
spec fn rises_with_drift(span: Int, hoisted: Int, off: Int, arm: Int, measured: Int) -> Bool {
  rise = (span - hoisted) * (arm - measured) - hoisted * measured
  drift = (1000 - off) * arm - 1000 * measured
  (drift < 0 or rise >= 0) and (drift > 0 or rise <= 0)
}

proof fn outweighs_the_zigzag(span: Int, hoisted: Int, off: Int, arm: Int, measured: Int) {
  require span > 0, (hoisted * 1000 - span * off).abs() < 1000
  require span * ((1000 - off) * arm - 1000 * measured).abs() > 1000 * arm.abs()
  claim rises_with_drift(span, hoisted, off, arm, measured)
}

proof fn adds_to_the_entered_force(plan: Plan, rig: Rig, at: Int, error: Int) {
  require are_same_parts(rig.parts, plan.parts), 0 <= at < plan.parts.size
  claim true_part_torque(plan, rig, at, error)
    == part_torque(rig.parts[at], rig.tilt) + lever_of(plan, rig, at).adds(error)
}

proof fn takes_in_one_more(plan: Plan, rig: Rig, errors: [Int], next: Int) {
  require rig.parts.size == plan.parts.size,
    errors.size == plan.parts.size,
    0 <= next < plan.parts.size
  claim least_added(plan, rig, next + 1)
    == least_added(plan, rig, next) + doubt_of(plan, rig, next).low
  claim most_added(plan, rig, next + 1)
    == most_added(plan, rig, next) + doubt_of(plan, rig, next).high
  claim exact_imbalance(rig.parts[..next + 1], rig.tilt)
    == exact_imbalance(rig.parts[..next], rig.tilt) + part_torque(rig.parts[next], rig.tilt)
  claim range_list(0, next + 1).sum(at => true_part_torque(plan, rig, at, errors[at]))
    == range_list(0, next).sum(at => true_part_torque(plan, rig, at, errors[at]))
      + true_part_torque(plan, rig, next, errors[next])
}

proof fn stays_between_the_ends(plan: Plan, rig: Rig, errors: [Int], count: Int) {
  require are_same_parts(rig.parts, plan.parts), are_within_tolerances(errors, plan)
  require 0 <= count <= plan.parts.size
  decreases count

  spec force = range_list(0, count).sum(at => true_part_torque(plan, rig, at, errors[at]))
  spec entered = exact_imbalance(rig.parts[..count], rig.tilt)
  claim least_added(plan, rig, count) <= force - entered <= most_added(plan, rig, count)
  claim range_list(0, count)
      .sum(at => on_rope(rig.parts[at].place, plan.parts[at].mass.units + errors[at]))
    <= heaviest_on_rope(plan, rig, count)

  if count > 0 {
    stays_between_the_ends(plan, rig, errors, count - 1)
    takes_in_one_more(plan, rig, errors, count - 1)
    prove lever_of(plan, rig, count - 1).adds(errors[count - 1])
      <= doubt_of(plan, rig, count - 1).high
    prove lever_of(plan, rig, count - 1).adds(errors[count - 1])
      >= doubt_of(plan, rig, count - 1).low
    shares_out(
      plan.parts[count - 1].mass.units + errors[count - 1],
      plan.parts[count - 1].mass.units + plan.parts[count - 1].tolerance.units,
      share_off(rig.parts[count - 1].place),
    )
    adds_to_the_entered_force(plan, rig, count - 1, errors[count - 1])
  }
}

// For each part, an error that adds the most turning force, or else the least.
spec fn extreme_errors(plan: Plan, rig: Rig, is_high: Bool) -> [Int] {
  require rig.parts.size == plan.parts.size

  range_list(0, plan.parts.size).map(at => extreme_error(plan, rig, at, is_high))
}

spec fn extreme_error(plan: Plan, rig: Rig, at: Int, is_high: Bool) -> Int {
  require 0 <= at < plan.parts.size, rig.parts.size == plan.parts.size

  (doubt, tolerance) = (doubt_of(plan, rig, at), plan.parts[at].tolerance.units)
  last_that_adds(
    lever_of(plan, rig, at),
    if is_high { doubt.high } else { doubt.low },
    -tolerance,
    tolerance,
  )
}

spec fn last_that_adds(lever: Lever, added: Int, from: Int, to: Int) -> Int {
  require from <= to
  claim from <= result <= to
  claim lever.adds(result) == added or every error in from..=to { lever.adds(error) != added }
  decreases to - from

  if to == from or lever.adds(to) == added {
    to
  } else {
    last_that_adds(lever, added, from, to - 1)
  }
}

proof fn reaches_both_ends(plan: Plan, rig: Rig, count: Int) {
  require are_same_parts(rig.parts, plan.parts), 0 <= count <= plan.parts.size
  decreases count

  spec (low, high) = (extreme_errors(plan, rig, false), extreme_errors(plan, rig, true))
  spec entered = exact_imbalance(rig.parts[..count], rig.tilt)
  claim range_list(0, count).sum(at => true_part_torque(plan, rig, at, low[at]))
    == entered + least_added(plan, rig, count)
  claim range_list(0, count).sum(at => true_part_torque(plan, rig, at, high[at]))
    == entered + most_added(plan, rig, count)

  if count > 0 {
    reaches_both_ends(plan, rig, count - 1)
    takes_in_one_more(plan, rig, low, count - 1)
    takes_in_one_more(plan, rig, high, count - 1)
    adds_to_the_entered_force(plan, rig, count - 1, low[count - 1])
    adds_to_the_entered_force(plan, rig, count - 1, high[count - 1])
  }
}

proof fn has_no_doubt(plan: Plan, rig: Rig, count: Int) {
  require are_same_parts(rig.parts, plan.parts), every part in plan.parts { part.tolerance == 0.0 }
  require 0 <= count <= plan.parts.size
  claim least_added(plan, rig, count) == 0 and most_added(plan, rig, count) == 0
  claim heaviest_on_rope(plan, rig, count) == rig.parts[..count].sum(part => part.load().hoist)
  decreases count

  if count > 0 { has_no_doubt(plan, rig, count - 1) }
}

proof fn has_the_same_doubt(plan: Plan, before: Rig, after: Rig, count: Int) {
  require before.parts.size == plan.parts.size, after.tilt == before.tilt
  require are_hung_alike(before.parts, after.parts), 0 <= count <= plan.parts.size
  claim least_added(plan, after, count) == least_added(plan, before, count)
  claim most_added(plan, after, count) == most_added(plan, before, count)
  claim heaviest_on_rope(plan, after, count) >= heaviest_on_rope(plan, before, count)
  decreases count

  if count > 0 {
    has_the_same_doubt(plan, before, after, count - 1)
    prove lever_of(plan, after, count - 1) == lever_of(plan, before, count - 1)
    prove doubt_of(plan, after, count - 1) == doubt_of(plan, before, count - 1)
  }
}

proof fn has_no_less_doubt(wide: Plan, narrow: Plan, rig: Rig, count: Int) {
  require is_widened(wide, narrow), rig.parts.size == narrow.parts.size
  require 0 <= count <= narrow.parts.size
  claim least_added(wide, rig, count) <= least_added(narrow, rig, count)
  claim most_added(wide, rig, count) >= most_added(narrow, rig, count)
  claim heaviest_on_rope(wide, rig, count) >= heaviest_on_rope(narrow, rig, count)
  decreases count

  if count > 0 {
    spec last = count - 1
    spec mass = narrow.parts[last].mass.units
    has_no_less_doubt(wide, narrow, rig, last)
    prove lever_of(wide, rig, last) == lever_of(narrow, rig, last)

    // The wider range takes in the errors at which the narrower one had its extremes.
    prove doubt_of(wide, rig, last).low <= doubt_of(narrow, rig, last).low
    prove doubt_of(wide, rig, last).high >= doubt_of(narrow, rig, last).high
    shares_out(
      mass + narrow.parts[last].tolerance.units,
      mass + wide.parts[last].tolerance.units,
      share_off(rig.parts[last].place),
    )
  }
}

// What a part's tolerance adds in the direction of the worst case, which is nose down on a tie.
spec fn adds_to_worst(plan: Plan, rig: Rig, at: Int) -> Int {
  require 0 <= at < plan.parts.size, rig.parts.size == plan.parts.size

  is_nose_down =
    worst_torque(plan, rig) == rig.exact_torque() + most_added(plan, rig, plan.parts.size)
  if is_nose_down { doubt_of(plan, rig, at).high } else { -doubt_of(plan, rig, at).low }
}
