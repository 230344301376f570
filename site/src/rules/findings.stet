// The problems that a job can have, and how each kind is found.
import ./clip { Clip, ClipId }
import ./loads { Carrier, Reading, carriers }
import ./part { PartId }
import ./plan { Limits, Plan }
import ./rig { Obstacle, Rig }
import ./units { Limit, exceeds }
import ./worst { force_on, worst_torque }

pub type Problem =
  | unsafe_pull(ClipId)
  | overload(Carrier)
  | skipped(ClipId, Obstacle)
  | ends_unbalanced  // The pin is left with more than the brake could take from it.
  | left_on_hoist(PartId)

pub fn Problem.is_ending(self) -> Bool { self is :ends_unbalanced | :left_on_hoist(_) }

// A problem, with the first and the last second in which it's there. An overload may let up for
// some of the seconds between.
pub data Finding { problem: Problem, first: Int, last: Int }

internal fn during(clip: Clip, problem: Problem) -> Finding {
  Finding { problem, first: clip.start * 60, last: clip.end() * 60 }
}

internal fn unsafe_pulls(clips: [Clip], readings: [Reading], brake: Limit) -> List<Finding> {
  claim every clip in clips {
    every second in clip.start * 60..=(clip.start + clip.minutes) * 60 {
      if clip.work == :pull_pin
          and second < readings.size
          and exceeds(readings[second].worst_torque, brake) {
        any finding in result { finding.problem == :unsafe_pull(clip.id) }
      }
    }
  }

  claim every finding in result {
    any clip in clips {
      finding == during(clip, :unsafe_pull(clip.id))
        and clip.work == :pull_pin
        and clip.end() * 60 < readings.size
        and any second in clip.start * 60..=(clip.start + clip.minutes) * 60 {
          exceeds(readings[second].worst_torque, brake)
        }
    }
  }

  var found = List<Finding>()
  for clip in clips {
    if clip.work == :pull_pin and is_ever_over(readings, clip.start * 60, clip.end() * 60, brake) {
      found.push(during(clip, :unsafe_pull(clip.id)))
    }
  }

  found
}

fn is_ever_over(readings: [Reading], first: Size, last: Size, limit: Limit) -> Bool {
  require last < readings.size
  claim result == any second in first..=last { exceeds(readings[second].worst_torque, limit) }

  for second in first..=last {
    if exceeds(readings[second].worst_torque, limit) { return true }
  }

  false
}

internal fn all_overloads(readings: [Reading], limits: Limits) -> List<Finding> {
  claim every carrier: Carrier {
    every second, reading in readings {
      if reading.overloads(carrier, limits) { is_listed_at(result, carrier, second) }
    }
  }

  claim every found in result {
    found.problem is :overload(carrier) and is_one_overload(found, readings, carrier, limits)
  }

  carriers.flat_map(carrier => overloads(readings, carrier, limits))
}

// Overloaded seconds that are less than a minute apart are one finding, since a load that's near
// its limit can read over and under it by turns.
fn overloads(readings: [Reading], carrier: Carrier, limits: Limits) -> List<Finding> {
  claim every second, reading in readings {
    if reading.overloads(carrier, limits) {
      any found in result { found.first <= second <= found.last }
    }
  }

  claim every found in result {
    found.problem == :overload(carrier) and is_one_overload(found, readings, carrier, limits)
  }

  var found = List<Finding>()
  for second, reading in readings {
    // The findings are those for the seconds so far.
    invariant every past in 0..second {
      if readings[past].overloads(carrier, limits) {
        any run in found { run.first <= past <= run.last }
      }
    }

    invariant every run in found {
      run.problem == :overload(carrier)
        and is_one_overload(run, readings[..second], carrier, limits)
    }

    invariant every at in 0..found.size - 1 { found[at].last + 60 <= found[found.size - 1].first }

    if not reading.overloads(carrier, limits) { continue }
    if found.last() is some(latest) and second - latest.last < 60 {
      found[found.size - 1].last = second
    } else {
      found.push(Finding { problem: :overload(carrier), first: second, last: second })
    }
  }

  found
}

// A tube that isn't left pinned is on the brake, where too much is an overload already.
internal fn unsafe_endings(plan: Plan, left: Rig, end: Int) -> List<Finding> {
  require left.parts.size == plan.parts.size
  claim lists_ending(result, plan, left, end)
  claim every finding in result { finding.problem.is_ending() }

  var found = List<Finding>()
  if left.holder == :pin and exceeds(force_on(plan, left).worst(), plan.setup.limits.brake) {
    found.push(Finding { problem: :ends_unbalanced, first: end, last: end })
  }

  hooked = left.parts.filter(part => part.is_hooked())
  found + hooked.map(part => Finding { problem: :left_on_hoist(part.id), first: end, last: end })
}

internal spec fn is_listed_at(findings: [Finding], carrier: Carrier, second: Int) -> Bool {
  any finding in findings {
    finding.problem == :overload(carrier) and finding.first <= second <= finding.last
  }
}

internal spec fn is_one_overload(
  found: Finding,
  readings: [Reading],
  carrier: Carrier,
  limits: Limits,
) -> Bool {
  (first, last) = (found.first, found.last)
  0 <= first <= last < readings.size
    and readings[first].overloads(carrier, limits)
    and readings[last].overloads(carrier, limits)
    and (every second, reading in readings {
      is_near = first - 60 < second < first or last < second < last + 60
      not (is_near and reading.overloads(carrier, limits))
    })
    and every second in first..last {
      any next in second + 1..=last {
        next < second + 60 and readings[next].overloads(carrier, limits)
      }
    }
}

internal spec fn lists_ending(findings: [Finding], plan: Plan, left: Rig, end: Int) -> Bool {
  require left.parts.size == plan.parts.size

  is_unbalanced = left.holder == :pin and is_too_much_for_brake(plan, left)
  (not is_unbalanced or any finding in findings { finding.problem == :ends_unbalanced })
    and (every part in left.parts {
      part.place is :on_telescope | :set_down
        or any finding in findings { finding.problem == :left_on_hoist(part.id) }
    })
    and every finding in findings {
      is_at_end = finding.first == end and finding.last == end
      match finding.problem {
        :ends_unbalanced => is_at_end and is_unbalanced
        :left_on_hoist(id) => is_at_end
          and any part in left.parts { part.id == id and part.place is :shared(_) | :on_hoist(_) }
        else => true
      }
    }
}

internal spec fn is_too_much_for_brake(plan: Plan, rig: Rig) -> Bool {
  require rig.parts.size == plan.parts.size

  worst_torque(plan, rig) > plan.setup.limits.brake * 1_000_000_000
}
