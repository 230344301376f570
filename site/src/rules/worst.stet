// How large the loads could be, with each part's true weight anywhere within its tolerance. The
// plan has the tolerances and how each part started, and the rig has those parts at one moment.
import ./part { Part, Place }
import ./plan { Plan }
import ./rig { Rig, are_same_parts }
import ./torque { Arm, are_hung_alike, arm, exact_imbalance, part_torque, same_weights_turn_alike }
import ./units { Fraction, Mass, Torque, whole }

part proofs/worst

// The turning force with the entered weights, and the ends of the range that true ones can give.
pub data Force { entered: Torque, low: Torque, high: Torque }

// The least and the most turning force that one part's error can add.
data Doubt { low: Torque = 0, high: Torque = 0 }

// How one part's weight bears on the tube. `off` is the share that's on the hoist or the floor.
// `measured_arm` is the arm that it had when the starting balance was measured, or else 0.
data Lever { mass: Mass, off: Fraction, arm: Arm, measured_arm: Arm }

// The size of the largest turning force, whichever way it turns.
pub fn Force.worst(self) -> Torque { max(@high, -@low) }

pub fn force_on(plan: Plan, rig: Rig) -> Force {
  require rig.parts.size == plan.parts.size
  claim result.entered == rig.exact_torque() and result.worst() == worst_torque(plan, rig)
  claim result.low <= result.entered <= result.high
  claim result.high == result.entered + most_added(plan, rig, plan.parts.size)

  entered = rig.torque()
  var force = Force { entered, low: entered, high: entered }
  for at in 0..plan.parts.size {
    invariant force.entered == entered and force.low <= entered <= force.high
    invariant force.low == entered + least_added(plan, rig, at)
    invariant force.high == entered + most_added(plan, rig, at)

    doubt = doubt_of(plan, rig, at)
    force.low += doubt.low
    force.high += doubt.high
  }

  force
}

// The most that the hoist could be carrying, in tenths of a kilogram.
pub fn most_hoisted(plan: Plan, rig: Rig) -> Int {
  require rig.parts.size == plan.parts.size
  claim result == worst_hoisted(plan, rig)

  var most = 0
  for at, part in rig.parts {
    if not part.is_hooked() { continue }
    heaviest = plan.parts[at].mass.units + plan.parts[at].tolerance.units
    most += heaviest * share_off(part.place) / whole
  }

  most
}

// Where in the parts list to find the first of those whose tolerance adds most to the worst turning
// force. It's none if no tolerance adds anything.
pub fn part_to_weigh(plan: Plan, rig: Rig) -> Int? {
  require rig.parts.size == plan.parts.size
  claim every at in 0..plan.parts.size {
    added = adds_to_worst(plan, rig, at)
    if result is some(found) {
      0 <= found < plan.parts.size
        and adds_to_worst(plan, rig, found) > 0
        and added + (if at < found { 1 } else { 0 }) <= adds_to_worst(plan, rig, found)
    } else {
      added == 0
    }
  }

  force = force_on(plan, rig)
  var found: Int? = none, most = 0
  for at in 0..plan.parts.size {
    invariant every past in 0..at { 0 <= adds_to_worst(plan, rig, past) <= most }
    invariant if found is some(best) {
      0 <= best < at
        and 0 < most
        and most == adds_to_worst(plan, rig, best)
        and every earlier in 0..best { adds_to_worst(plan, rig, earlier) < most }
    } else {
      most == 0
    }

    doubt = doubt_of(plan, rig, at)
    added = if force.worst() == force.high { doubt.high } else { -doubt.low }
    if added > most { (found, most) = (at, added) }
  }

  found
}

fn doubt_of(plan: Plan, rig: Rig, at: Int) -> Doubt {
  require 0 <= at < plan.parts.size, rig.parts.size == plan.parts.size
  claim is_range_of(result, lever_of(plan, rig, at), plan.parts[at].tolerance.units)
  claim result.low <= 0 <= result.high
  claim never panics

  if plan.parts[at].tolerance == 0.0 { return Doubt {} }
  lever_of(plan, rig, at).doubt(plan.parts[at].tolerance.units)
}

fn lever_of(plan: Plan, rig: Rig, at: Int) -> Lever {
  require 0 <= at < plan.parts.size, rig.parts.size == plan.parts.size

  (start, now) = (plan.parts[at], rig.parts[at])
  was_measured = plan.setup.is_start_measured and start.place == :on_telescope
  Lever {
    mass: start.mass,
    off: share_off(now.place),
    arm: arm(now.position, rig.tilt),
    measured_arm: if was_measured { arm(start.position, rig.tilt) } else { 0 },
  }
}

table share_off(place: Place) -> Fraction {
  :on_telescope             => 0
  :shared(hoisted)          => hoisted
  :on_hoist(_) or :set_down => whole
}

// The turning force that's added if the part is this many tenths of a kilogram heavier than
// entered.
fn Lever.added_by(self, error: Int) -> Torque {
  require error.abs() < @mass.units
  claim result == @adds(error)
  claim never panics

  taken_off = (@mass.units + error) * @off / whole - @mass.units * @off / whole
  (error - taken_off) * @arm - error * @measured_arm
}

fn Lever.doubt(self, tolerance: Int) -> Doubt {
  require 0 <= tolerance < @mass.units
  claim is_range_of(result, self, tolerance)
  claim never panics

  var doubt = Doubt {}
  prove @adds(0) == 0
  for inset in 0..=min(@depth(), tolerance) {
    invariant any error in -tolerance..=tolerance { @adds(error) == doubt.low }
    invariant any error in -tolerance..=tolerance { @adds(error) == doubt.high }
    invariant every error in -tolerance..=tolerance {
      error.abs() <= tolerance - inset or doubt.low <= @adds(error) <= doubt.high
    }

    (heavy, light) = (@added_by(tolerance - inset), @added_by(inset - tolerance))
    doubt.low = min(doubt.low, min(heavy, light))
    doubt.high = max(doubt.high, max(heavy, light))
  }

  prove every error in -tolerance..=tolerance { doubt.low <= @adds(error) <= doubt.high } by {
    is_outdone_near_an_end(self, tolerance, error, doubt)
  }

  doubt
}

// How many tenths of a kilogram the extremes can be from an end of the tolerance.
fn Lever.depth(self) -> Size {
  claim never panics

  // Each extra tenth goes either to the hoist or to the bolts. Those turn the tube opposite ways
  // only for a weight that was slid outward after the balance was measured.
  zigzags = 0 < @off < whole and (0 < @measured_arm < @arm or @arm < @measured_arm < 0)
  if not zigzags { return 0 }

  // The zigzag repeats every 1,000 tenths, and is usually soon outweighed by the drift.
  drift = ((whole - @off) * @arm - whole * @measured_arm).abs()
  if drift <= @arm.abs() { whole - 1 } else { whole * @arm.abs() / drift }
}

// There's an error for each part, in tenths of a kilogram, and none is past that part's tolerance.
pub spec fn are_within_tolerances(errors: [Int], plan: Plan) -> Bool {
  errors.size == plan.parts.size
    and every at in 0..errors.size { errors[at].abs() <= plan.parts[at].tolerance.units }
}

// The turning force if the parts are that much heavier than entered.
pub spec fn true_torque(plan: Plan, rig: Rig, errors: [Int]) -> Int {
  require rig.parts.size == plan.parts.size, errors.size == plan.parts.size

  range_list(0, plan.parts.size).sum(at => true_part_torque(plan, rig, at, errors[at]))
}

// A measured start cancels what the error would add at this tilt, with the part as it started.
spec fn true_part_torque(plan: Plan, rig: Rig, at: Int, error: Int) -> Int {
  require 0 <= at < plan.parts.size, rig.parts.size == plan.parts.size

  (start, now) = (plan.parts[at], rig.parts[at])
  weight = start.mass.units + error
  on_tube = if now.place == :set_down { 0 } else { weight - on_rope(now.place, weight) }
  is_canceled = plan.setup.is_start_measured and start.place == :on_telescope
  on_tube * arm(now.position, rig.tilt)
    - if is_canceled { error * arm(start.position, rig.tilt) } else { 0 }
}

pub spec fn true_hoisted(plan: Plan, rig: Rig, errors: [Int]) -> Int {
  require rig.parts.size == plan.parts.size, errors.size == plan.parts.size

  range_list(0, plan.parts.size)
    .sum(at => on_rope(rig.parts[at].place, plan.parts[at].mass.units + errors[at]))
}

spec fn on_rope(place: Place, weight: Int) -> Int {
  match place {
    :on_telescope | :set_down => 0
    :shared(hoisted) => weight * hoisted / 1000
    :on_hoist(_) => weight
  }
}

// No true weights give more than the worst case.
pub proof fn covers_all_true_weights(plan: Plan, rig: Rig, errors: [Int]) {
  require are_same_parts(rig.parts, plan.parts), are_within_tolerances(errors, plan)
  claim true_torque(plan, rig, errors).abs() <= worst_torque(plan, rig)
  claim true_hoisted(plan, rig, errors) <= worst_hoisted(plan, rig)

  stays_between_the_ends(plan, rig, errors, plan.parts.size)
}

// Some true weights give exactly the worst turning force, and some the hoist's worst load.
pub proof fn can_really_happen(plan: Plan, rig: Rig) {
  require are_same_parts(rig.parts, plan.parts)

  spec (low, high) = (extreme_errors(plan, rig, false), extreme_errors(plan, rig, true))
  spec heavy = plan.parts.map(part => part.tolerance.units)
  claim every errors in [low, high, heavy] { are_within_tolerances(errors, plan) }
  claim worst_torque(plan, rig)
    == max(true_torque(plan, rig, low).abs(), true_torque(plan, rig, high).abs())
  claim worst_hoisted(plan, rig) == true_hoisted(plan, rig, heavy)

  reaches_both_ends(plan, rig, plan.parts.size)
  covers_all_true_weights(plan, rig, low)
  covers_all_true_weights(plan, rig, high)
}

// With every tolerance at 0, the worst case is the load as entered, whether or not the starting
// balance was measured.
pub proof fn adds_nothing_to_exact_weights(plan: Plan, rig: Rig) {
  require are_same_parts(rig.parts, plan.parts), every part in plan.parts { part.tolerance == 0.0 }
  claim worst_torque(plan, rig) == rig.exact_torque().abs()
  claim worst_hoisted(plan, rig) == rig.hoisted()

  has_no_doubt(plan, rig, plan.parts.size)
}

// Handing the tube over changes nothing for the turning force, and takes nothing off the hoist.
pub proof fn hung_alike_is_as_bad(plan: Plan, before: Rig, after: Rig) {
  require before.parts.size == plan.parts.size, after.tilt == before.tilt
  require are_hung_alike(before.parts, after.parts)
  claim worst_torque(plan, after) == worst_torque(plan, before)
  claim worst_hoisted(plan, after) >= worst_hoisted(plan, before)

  same_weights_turn_alike(before.parts, after.parts, before.tilt)
  has_the_same_doubt(plan, before, after, plan.parts.size)
}

// It's the same job, and no part's tolerance is narrower.
pub spec fn is_widened(wide: Plan, narrow: Plan) -> Bool {
  identical(wide.setup, narrow.setup)
    and identical(wide.clips, narrow.clips)
    and wide.parts.size == narrow.parts.size
    and every at, part in narrow.parts {
      wide.parts[at].tolerance >= part.tolerance
        and identical(Part { ..wide.parts[at], tolerance: 0.0 }, Part { ..part, tolerance: 0.0 })
    }
}

pub proof fn wider_is_no_better(wide: Plan, narrow: Plan, rig: Rig) {
  require is_widened(wide, narrow), rig.parts.size == narrow.parts.size
  claim worst_torque(wide, rig) >= worst_torque(narrow, rig)
  claim worst_hoisted(wide, rig) >= worst_hoisted(narrow, rig)

  has_no_less_doubt(wide, narrow, rig, narrow.parts.size)
}
