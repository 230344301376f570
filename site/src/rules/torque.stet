// The turning force that gravity puts on the tube, and the totals of where the weight is.
import ./part { Direction, Load, Part }
import ./units { Tilt, Torque, upright }

// This is 9.80665 m/s², scaled so that 0.1 kg at 1 mm comes out as a Torque.
const gravity = 980_665.0

type Pull = Int where 0 <= it <= 980_665

// Gravity times the cosine of each Tilt.
const level_pull: List<Pull> = List.filled_by(upright + 1, tilt => {
  (gravity * (F64(tilt) / 10.0).to_radians().cos()).round().to_int_clamped()
})

// The turning force that's added by moving 0.1 kg one millimeter in this direction.
pub fn leverage(direction: Direction, tilt: Tilt) -> Torque {
  match direction {
    :along => level_pull[tilt]
    :across => -level_pull[upright - tilt]
  }
}

// Only the weight that the telescope carries turns it. The hoist pulls straight up through the
// part's center of mass.
pub fn part_torque(part: Part, tilt: Tilt) -> Torque {
  claim never panics

  along = part.position.along * leverage(:along, tilt)
  across = part.position.across * leverage(:across, tilt)
  part.load().telescope * (along + across)
}

pub fn imbalance(parts: [Part], tilt: Tilt) -> Torque { parts.sum(part => part_torque(part, tilt)) }

pub fn total_load(parts: [Part]) -> Load {
  claim result.telescope + result.hoist + result.floor == parts.sum(part => part.mass.units)
  claim result.hoist == parts.sum(part => part.load().hoist)
  claim result.floor == parts.sum(part => part.load().floor)

  var total = Load {}
  for part in parts {
    load = part.load()
    total.telescope += load.telescope
    total.hoist += load.hoist
    total.floor += load.floor
  }

  total
}

// Each part is where it was, and leans on the telescope as it did. The hoist has no less of it.
pub spec fn are_hung_alike(before: [Part], after: [Part]) -> Bool {
  before.size == after.size and every at in 0..before.size {
    after[at].position == before[at].position
      and after[at].load().telescope == before[at].load().telescope
      and after[at].load().hoist >= before[at].load().hoist
  }
}

pub proof fn same_weights_turn_alike(before: [Part], after: [Part], tilt: Tilt) {
  require are_hung_alike(before, after)
  claim after.sum(part => part_torque(part, tilt)) == before.sum(part => part_torque(part, tilt))
  claim after.sum(part => part.load().hoist) >= before.sum(part => part.load().hoist)

  if before.size > 0 {
    same_weights_turn_alike(before[..before.size - 1], after[..after.size - 1], tilt)
  }
}
