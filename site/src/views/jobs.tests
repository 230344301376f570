// Jobs on the examples' telescope, which several files of tests start from.
import ../examples { Example }
import ../rules/clip { Work }
import ../rules/edits
import ../rules/plan { Plan }

pub const camera = 2
pub const spectrograph = 3
pub const main_weight = 4

pub fn with_clip(plan: Plan, work: Work, start: Int) -> Plan {
  (longer, _) = edits.inserted(plan, work, start) else panic("there's room")
  longer
}

pub fn mended_swap() -> Plan {
  with_clip(Example.camera_swap.plan(), :balance(:every_tilt), 32)
}

pub fn removal() -> Plan {
  works: List<Work> = [
    :insert_pin,
    :take_weight(camera, 90),
    :unbolt(camera),
    :set_down(camera),
    :balance(:every_tilt),
  ]
  var plan = Example.blank.plan()
  for work in works { plan = with_clip(plan, work, plan.end()) }
  plan
}
