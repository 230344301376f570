// The turning force that gravity puts on the tube, and the totals of where the weight is.
import ./part { Direction, Load, Part, Place, Position }
import ./units { Tilt, Torque, max_reach, upright }

// This is 9.80665 m/s², scaled so that 0.1 kg at 1 mm comes out as a Torque.
const gravity = 980_665.0

type Pull = Int where 0 <= it <= 980_665

// Gravity times the cosine of each Tilt.
const level_pull: List<Pull> = List.filled_by(upright + 1, tilt => {
  (gravity * (F64(tilt) / 10.0).to_radians().cos()).round().to_int_clamped()
})

// The turning force that's added by moving 0.1 kg one millimeter in this direction.
pub fn leverage(direction: Direction, tilt: Tilt) -> Torque {
  // Only distance along a level tube turns it, and only distance across an upright one.
  claim if tilt == 0 {
    result == if direction == :along { 980_665 } else { 0 }
  }

  claim if tilt == upright {
    result == if direction == :along { 0 } else { -980_665 }
  }

  match direction {
    :along => level_pull[tilt]
    :across => -level_pull[upright - tilt]
  }
}

// The turning force of 0.1 kg at some position.
pub type Arm = Torque where it.abs() <= 2 * max_reach * 980_665

pub fn arm(position: Position, tilt: Tilt) -> Arm {
  claim never panics

  position.along * leverage(:along, tilt) + position.across * leverage(:across, tilt)
}

// Only the weight that the telescope carries turns it. The hoist pulls straight up through the
// part's center of mass.
pub fn part_torque(part: Part, tilt: Tilt) -> Torque {
  claim never panics

  part.load().telescope * arm(part.position, tilt)
}

pub fn imbalance(parts: [Part], tilt: Tilt) -> Torque { parts.sum(part => part_torque(part, tilt)) }

// The same, as a sum that can't overflow.
pub spec fn exact_imbalance(parts: [Part], tilt: Tilt) -> Int {
  parts.sum(part => part_torque(part, tilt))
}

pub fn total_load(parts: [Part]) -> Load {
  claim result.telescope + result.hoist + result.floor == parts.sum(part => part.mass.units)
  claim result.hoist == parts.sum(part => part.load().hoist)
  claim result.floor == parts.sum(part => part.load().floor)

  var total = Load {}
  for part in parts {
    load = part.load()
    total.telescope += load.telescope
    total.hoist += load.hoist
    total.floor += load.floor
  }

  total
}

// Each part is where it was, and leans on the telescope as it did. The hoist has no less of it.
pub spec fn are_hung_alike(before: [Part], after: [Part]) -> Bool {
  before.size == after.size and every at in 0..before.size {
    after[at].position == before[at].position
      and (after[at].place == before[at].place
        or takes_no_weight_yet(before[at].place, after[at].place))
      and after[at].load().telescope == before[at].load().telescope
      and after[at].load().hoist >= before[at].load().hoist
  }
}

pub spec fn takes_no_weight_yet(before: Place, after: Place) -> Bool {
  match before {
    :on_telescope => after == :shared(0)
    :shared(_) => after == before
    :on_hoist(_) | :set_down => after is :on_hoist(_)
  }
}

pub proof fn same_weights_turn_alike(before: [Part], after: [Part], tilt: Tilt) {
  require are_hung_alike(before, after)
  claim exact_imbalance(after, tilt) == exact_imbalance(before, tilt)
  claim after.sum(part => part.load().hoist) >= before.sum(part => part.load().hoist)

  if before.size > 0 {
    same_weights_turn_alike(before[..before.size - 1], after[..after.size - 1], tilt)
  }
}

pub spec fn is_bounded_by_both_ends(parts: [Part]) -> Bool {
  every tilt: Tilt {
    exact_imbalance(parts, tilt).abs()
      <= exact_imbalance(parts, 0).abs() + exact_imbalance(parts, upright).abs()
  }
}

// So a tube that balances both level and upright balances at every tilt.
pub proof fn no_tilt_is_worse_than_both_ends(parts: [Part]) {
  claim is_bounded_by_both_ends(parts)

  spec (level, raised) = (exact_imbalance(parts, 0), exact_imbalance(parts, upright))
  prove every tilt: Tilt {
    exact_imbalance(parts, tilt).abs() <= level.abs() + raised.abs()
  } by {
    mixes_both_ends(parts, tilt)
  }
}

proof fn mixes_both_ends(parts: [Part], tilt: Tilt) {
  claim exact_imbalance(parts, tilt) * 980_665
    == exact_imbalance(parts, 0) * leverage(:along, tilt)
      - exact_imbalance(parts, upright) * leverage(:across, tilt)

  if parts.last() is some(last) { mixes_both_ends(parts[..parts.size - 1], tilt) }
}

pub proof fn same_torques_add_up_alike(one: [Part], other: [Part], tilt: Tilt) {
  require one.size == other.size
  require every at in 0..one.size { part_torque(one[at], tilt) == part_torque(other[at], tilt) }
  claim exact_imbalance(one, tilt) == exact_imbalance(other, tilt)

  if one.size > 0 {
    same_torques_add_up_alike(one[..one.size - 1], other[..one.size - 1], tilt)
  }
}
