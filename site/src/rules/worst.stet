// How large the loads could be, with each part's true weight anywhere within its tolerance. The
// plan has the tolerances and how each part started, and the rig has those parts at one moment.
import ./part { Place }
import ./plan { Plan }
import ./rig { Rig }
import ./torque { arm }
import ./units { Fraction, Torque, whole }

// The turning force with the entered weights, and the ends of the range that true ones can give.
pub data Force { entered: Torque, low: Torque, high: Torque }

// The least and the most turning force that one part's error can add.
data Doubt { low: Torque = 0, high: Torque = 0 }

// How one part's weight bears on the tube. `off` is the share that's on the hoist or the floor.
// `measured_arm` is the arm that it had when the starting balance was measured, or else 0.
data Lever { weight: Int, off: Fraction, arm: Torque, measured_arm: Torque }

// The size of the largest turning force, whichever way it turns.
pub fn Force.worst(self) -> Torque { max(@high, -@low) }

pub fn force_on(plan: Plan, rig: Rig) -> Force {
  require rig.parts.size == plan.parts.size

  entered = rig.torque()
  var force = Force { entered, low: entered, high: entered }
  for at in 0..plan.parts.size {
    doubt = doubt_of(plan, rig, at)
    force.low += doubt.low
    force.high += doubt.high
  }

  force
}

// The most that the hoist could be carrying, in tenths of a kilogram.
pub fn most_hoisted(plan: Plan, rig: Rig) -> Int {
  require rig.parts.size == plan.parts.size

  var most = 0
  for at, part in rig.parts {
    heaviest = plan.parts[at].mass.units + plan.parts[at].tolerance.units
    if part.is_hooked() { most += heaviest * share_off(part.place) / whole }
  }

  most
}

// Where in the parts list to find the first of those whose tolerance adds most to the worst turning
// force. It's none if no tolerance adds anything.
pub fn part_to_weigh(plan: Plan, rig: Rig) -> Int? {
  require rig.parts.size == plan.parts.size

  force = force_on(plan, rig)
  var found: Int? = none, most = 0
  for at in 0..plan.parts.size {
    doubt = doubt_of(plan, rig, at)
    added = if force.worst() == force.high { doubt.high } else { -doubt.low }
    if added > most { (found, most) = (at, added) }
  }

  found
}

fn doubt_of(plan: Plan, rig: Rig, at: Int) -> Doubt {
  require 0 <= at < plan.parts.size, rig.parts.size == plan.parts.size

  if plan.parts[at].tolerance == 0.0 { return Doubt {} }
  lever_of(plan, rig, at).doubt(plan.parts[at].tolerance.units)
}

fn lever_of(plan: Plan, rig: Rig, at: Int) -> Lever {
  require 0 <= at < plan.parts.size, rig.parts.size == plan.parts.size

  (start, now) = (plan.parts[at], rig.parts[at])
  was_measured = plan.setup.is_start_measured and start.place == :on_telescope
  Lever {
    weight: start.mass.units,
    off: share_off(now.place),
    arm: arm(now.position, rig.tilt),
    measured_arm: if was_measured { arm(start.position, rig.tilt) } else { 0 },
  }
}

table share_off(place: Place) -> Fraction {
  :on_telescope             => 0
  :shared(hoisted)          => hoisted
  :on_hoist(_) or :set_down => whole
}

// The turning force that's added if the part is this many tenths of a kilogram heavier than
// entered.
fn Lever.added_by(self, error: Int) -> Torque {
  taken_off = (@weight + error) * @off / whole - @weight * @off / whole
  (error - taken_off) * @arm - error * @measured_arm
}

fn Lever.doubt(self, tolerance: Int) -> Doubt {
  var doubt = Doubt {}
  for inset in 0..=min(@depth(), tolerance) {
    (heavy, light) = (@added_by(tolerance - inset), @added_by(inset - tolerance))
    doubt.low = min(doubt.low, min(heavy, light))
    doubt.high = max(doubt.high, max(heavy, light))
  }

  doubt
}

// How many tenths of a kilogram the extremes can be from an end of the tolerance.
fn Lever.depth(self) -> Int {
  // Each extra tenth goes either to the hoist or to the bolts. Those turn the tube opposite ways
  // only for a weight that was slid outward after the balance was measured.
  zigzags = 0 < @off < whole and (0 < @measured_arm < @arm or @arm < @measured_arm < 0)
  if not zigzags { return 0 }

  // The zigzag repeats every 1,000 tenths, and is usually soon outweighed by the drift.
  drift = ((whole - @off) * @arm - whole * @measured_arm).abs()
  if drift <= @arm.abs() { whole - 1 } else { whole * @arm.abs() / drift }
}
