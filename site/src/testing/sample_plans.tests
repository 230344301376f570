// Jobs on the examples' telescope, for the page's tests to start from. It has no tests of its own.
import ../examples { Example }
import ../rules/clip { Work }
import ../rules/edits
import ../rules/part { PartId }
import ../rules/plan { Plan }
import ../rules/units { Tolerance }

// These are ids. Each is one more than the part's place in the list.
pub const camera = 2
pub const spectrograph = 3
pub const main_weight = 4

pub const camera_off: List<Work> = [:take_weight(camera, 90), :unbolt(camera), :set_down(camera)]

pub fn with_clip(plan: Plan, work: Work, start: Int) -> Plan {
  (longer, _) = edits.inserted(plan, work, start) else panic("there's room")
  longer
}

// New job's telescope, with clips that follow one another at their usual lengths.
pub fn new_job(works: [Work]) -> Plan {
  var plan = Example.blank.plan()
  for work in works { plan = with_clip(plan, work, plan.end()) }
  plan
}

// The opening example, with its suggested fix taken.
pub fn mended_swap() -> Plan {
  with_clip(Example.camera_swap.plan(), :balance(:every_tilt), 32)
}

// The camera comes off a pinned tube, which is then balanced.
pub fn removal() -> Plan {
  new_job([:insert_pin] + camera_off + [:balance(:every_tilt)])
}

pub fn uncertain(
  exact: Plan,
  tolerances: [(PartId, Tolerance)],
  is_measured: Bool = false,
) -> Plan {
  var plan = exact
  plan.setup.is_start_measured = is_measured
  for (id, tolerance) in tolerances { plan.parts[id - 1].tolerance = tolerance }
  plan
}
