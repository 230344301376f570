// The loads on the motor, the brake, the pin and the hoist in one second of a job.
import ./plan { Limits, Plan }
import ./rehearsal { Rehearsal, hands_over_its_load }
import ./rig { Holder }
import ./torque { total_load }
import ./units { Torque, exceeds }
import ./worst { force_on, hung_alike_is_as_bad, most_hoisted, worst_hoisted, worst_torque }

// `taken_from` had the same turning force as the second opened. It differs from `holder` when a
// clip starts by taking the tube over. `hoisted` is in tenths of a kilogram. It and `torque`
// are as entered, and `worst_torque` is a size.
pub data Reading {
  torque: Torque,
  worst_torque: Torque,
  holder: Holder,
  taken_from: Holder,
  hoisted: Int,
  worst_hoisted: Int,
}

// Which weights a figure goes by.
pub type Basis = as_entered | at_worst

pub type Carrier = holder(Holder) | hoist

pub const carriers: List<Carrier> = [:holder(:motor), :holder(:brake), :holder(:pin), :hoist]

internal fn measure(plan: Plan, rehearsal: Rehearsal, second: Size) -> Reading {
  require second <= rehearsal.last_second(), rehearsal.plan.parts.size == plan.parts.size
  claim is_reading_of(result, plan, rehearsal, second)

  proof hands_over_its_load(rehearsal, second / 60)
  proof hung_alike_is_as_bad(
    plan,
    rehearsal.handover_at(second / 60),
    rehearsal.rig_at(second / 60 * 60),
  )
  rig = rehearsal.rig_at(second)
  taken_from = if second % 60 == 0 { rehearsal.handover_at(second / 60).holder } else { rig.holder }
  force = force_on(plan, rig)
  Reading {
    torque: force.entered,
    worst_torque: force.worst(),
    holder: rig.holder,
    taken_from,
    hoisted: total_load(rig.parts).hoist,
    worst_hoisted: most_hoisted(plan, rig),
  }
}

pub fn Reading.overloads(self, carrier: Carrier, limits: Limits) -> Bool {
  match carrier {
    :holder(holder) => (holder == @holder or holder == @taken_from)
      and exceeds(@worst_torque, limits.for_holder(holder))
    :hoist => @worst_hoisted > limits.hoist.units
  }
}

internal fn Reading.load_on(self, carrier: Carrier) -> Int {
  if carrier == :hoist { @worst_hoisted } else { @worst_torque }
}

// The size of the turning force.
pub fn Reading.force(self, basis: Basis) -> Torque {
  match basis {
    :as_entered => @torque.abs()
    :at_worst => @worst_torque
  }
}

internal spec fn is_reading_of(
  reading: Reading,
  plan: Plan,
  rehearsal: Rehearsal,
  second: Size,
) -> Bool {
  require second <= rehearsal.last_second(), rehearsal.plan.parts.size == plan.parts.size

  rig = rehearsal.rig_at(second)
  opening = if second % 60 == 0 { rehearsal.handover_at(second / 60) } else { rig }
  reading.torque == rig.exact_torque()
    and reading.holder == rig.holder
    and reading.hoisted == rig.hoisted()
    and reading.torque == opening.exact_torque()
    and reading.taken_from == opening.holder
    and reading.hoisted >= opening.hoisted()
    and reading.worst_torque >= reading.torque.abs()
    and reading.worst_torque == worst_torque(plan, rig)
    and reading.worst_hoisted == worst_hoisted(plan, rig)
    and reading.worst_torque == worst_torque(plan, opening)
    and reading.worst_hoisted >= worst_hoisted(plan, opening)
}
