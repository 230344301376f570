// Reads the loads in every second of a job, and finds what's wrong with it in the worst case.
import ./clip { Clip, ClipId }
import ./part { PartId }
import ./plan { Limits, Plan }
import ./rehearsal { Rehearsal, hands_over_its_load, holds_until_the_handover }
import ./rig { Holder, Obstacle, Rig }
import ./torque { total_load }
import ./units { Limit, Torque, exceeds }
import ./worst {
  are_within_tolerances, covers_all_true_weights, force_on, hung_alike_is_as_bad, is_widened,
  most_hoisted, true_hoisted, true_torque, wider_is_no_better, worst_hoisted, worst_torque,
}

// `taken_from` had the same turning force as the second opened. It differs from `holder` when a
// clip starts by taking the tube over. `hoisted` is in tenths of a kilogram. It and `torque`
// are as entered, and `worst_torque` is a size.
pub data Reading {
  torque: Torque,
  worst_torque: Torque,
  holder: Holder,
  taken_from: Holder,
  hoisted: Int,
  worst_hoisted: Int,
}

// Which weights a figure goes by.
pub type Basis = as_entered | at_worst

pub type Carrier = holder(Holder) | hoist

pub type Problem =
  | unsafe_pull(ClipId)
  | overload(Carrier)
  | skipped(ClipId, Obstacle)
  | ends_unbalanced  // The pin is left with more than the brake could take from it.
  | left_on_hoist(PartId)

pub fn Problem.is_ending(self) -> Bool { self is :ends_unbalanced | :left_on_hoist(_) }

// A problem, with the first and the last second in which it's there. An overload may let up for
// some of the seconds between.
pub data Finding { problem: Problem, first: Int, last: Int }

// There's a reading for each second, and the findings are in order of time.
pub type Review {
  pub readonly plan: Plan,
  pub readonly rehearsal: Rehearsal,
  pub readonly readings: List<Reading>,
  pub readonly findings: List<Finding>,
}
  // The rehearsal isn't shown the tolerances, so they can't change where a weight is sent.
  claim @rehearsal.plan == @plan.as_entered()
  claim @readings.size == @rehearsal.last_second() + 1
  claim every finding in @findings { 0 <= finding.first <= finding.last < @readings.size }

  // The readings are those of the rehearsal.
  claim every second, reading in @readings { is_reading_of(reading, @plan, @rehearsal, second) }

pub fn Review.new(plan: Plan) -> Review {
  // Pulling the pin is flagged if the imbalance is over the brake's limit in any second of the
  // pull.
  claim every clip in plan.clips {
    every second in clip.start * 60..=(clip.start + clip.minutes) * 60 {
      if clip.work == :pull_pin and is_too_much_for_brake(plan, result.rehearsal.rig_at(second)) {
        any finding in result.findings { finding.problem == :unsafe_pull(clip.id) }
      }
    }
  }

  // A safe pull isn't flagged.
  claim every finding in result.findings {
    if finding.problem is :unsafe_pull(id) {
      any clip in plan.clips {
        clip.id == id
          and clip.work == :pull_pin
          and any second in clip.start * 60..=(clip.start + clip.minutes) * 60 {
            is_too_much_for_brake(plan, result.rehearsal.rig_at(second))
          }
      }
    }
  }

  // A second is overloaded for the motor, the brake, the pin or the hoist just if that's over its
  // own limit then. The overloads that are listed for it cover every such second.
  claim every carrier: Carrier {
    every second in 0..=plan.end() * 60 {
      is_over = is_overloaded_at(plan, result.rehearsal, carrier, second)
      result.readings[second].overloads(carrier, plan.setup.limits) == is_over
        and (not is_over or is_listed_at(result.findings, carrier, second))
    }
  }

  // Each one begins and ends with an overloaded second. It takes in every overload that's less than
  // a minute away, and never goes a whole minute without one.
  claim every finding in result.findings {
    if finding.problem is :overload(carrier) {
      is_one_overload(finding, result.readings, carrier, plan.setup.limits)
    }
  }

  // Nobody is told that a job is clear if it overloads something, even for a second, or only as it
  // starts or as one clip hands over to the next. A clear job leaves no clip out, either.
  claim every second in 0..=plan.end() * 60 {
    result.findings.size > 0 or is_within(plan, result.rehearsal.rig_at(second))
  }

  claim every minute in 0..=plan.end() {
    result.findings.size > 0 or is_within(plan, result.rehearsal.handover_at(minute))
  }

  claim result.findings.size > 0 or is_within(plan, plan.as_entered().first_rig())
  claim every clip in plan.clips {
    (any motion in result.rehearsal.motions { motion.clip == clip })
      or any finding in result.findings { finding.problem is :skipped(id, _) and id == clip.id }
  }

  // Whoever comes after a clear job finds nothing on the hoist, and can pull the pin.
  spec left = result.rehearsal.rig_at(plan.end() * 60)
  claim result.findings.size > 0 or not is_too_much_for_brake(plan, left)
  claim result.findings.size > 0
    or every part in left.parts { part.place is :on_telescope | :set_down }

  // An unsafe ending is listed whatever else is wrong, at the job's last moment. A safe one isn't.
  claim lists_ending(result.findings, plan, left, plan.end() * 60)

  // It's this plan that was rehearsed.
  claim result.plan == plan and identical(result.rehearsal, Rehearsal(plan.as_entered()))

  rehearsal = Rehearsal(plan.as_entered())
  readings = List.filled_by(rehearsal.last_second() + 1, second => measure(plan, rehearsal, second))
  var findings = unsafe_pulls(plan.clips, readings, plan.setup.limits.brake)
  findings += all_overloads(readings, plan.setup.limits)
  findings += rehearsal.skips.map(skip => during(skip.clip, :skipped(skip.clip.id, skip.obstacle)))
  end = rehearsal.last_second()
  findings += unsafe_endings(plan, rehearsal.rig_at(end), end)
  findings.sort_by(finding => finding.first)
  Review { plan, rehearsal, readings, findings }
}

// Whatever the true weights are, a job with no problems overloads nothing, never has the pin pulled
// on more than the brake can hold, and doesn't end that way.
pub proof fn is_safe_with_any_true_weights(plan: Plan, errors: [Int], second: Int) {
  require are_within_tolerances(errors, plan), 0 <= second <= plan.end() * 60

  spec is_left_to_brake = second == plan.end() * 60 or any clip in plan.clips {
    clip.work == :pull_pin and clip.start * 60 <= second <= clip.end() * 60
  }

  claim if Review.new(plan) returns review and review.findings.size == 0 {
    now = review.rehearsal.rig_at(second)
    can_bear(plan, now, errors)
      and can_bear(plan, review.rehearsal.handover_at(second / 60), errors)
      and if is_left_to_brake {
        true_torque(plan, now, errors).abs() <= plan.setup.limits.brake * 1_000_000_000
      }
  }

  if Review.new(plan) returns review {
    covers_all_true_weights(plan, review.rehearsal.rig_at(second), errors)
    covers_all_true_weights(plan, review.rehearsal.handover_at(second / 60), errors)
  }
}

spec fn can_bear(plan: Plan, rig: Rig, errors: [Int]) -> Bool {
  require rig.parts.size == plan.parts.size, errors.size == plan.parts.size

  limits = plan.setup.limits
  limit = match rig.holder {
    :motor => limits.motor
    :brake => limits.brake
    :pin => limits.pin
  }

  true_torque(plan, rig, errors).abs() <= limit * 1_000_000_000
    and true_hoisted(plan, rig, errors) <= limits.hoist.units
}

// Widening a tolerance never lowers a worst case, or changes where a weight is sent.
pub proof fn widening_only_adds(wide: Plan, narrow: Plan, second: Int) {
  require is_widened(wide, narrow), 0 <= second <= narrow.end() * 60
  claim if Review.new(wide) returns after and Review.new(narrow) returns before {
    after.rehearsal.motions == before.rehearsal.motions
      and after.readings[second].worst_torque >= before.readings[second].worst_torque
      and after.readings[second].worst_hoisted >= before.readings[second].worst_hoisted
  }

  if Review.new(wide) returns after and Review.new(narrow) returns before {
    prove identical(wide.as_entered(), narrow.as_entered())
    prove identical(after.rehearsal, before.rehearsal)
    wider_is_no_better(wide, narrow, before.rehearsal.rig_at(second))
  }
}

// Whatever has the tube in a minute's last second is checked against the worst case at the handover
// that follows.
pub proof fn holds_the_worst_until_the_handover(review: Review, minute: Int) {
  require 0 < minute * 60 <= review.rehearsal.last_second()

  spec handover = review.rehearsal.handover_at(minute)
  claim review.readings[minute * 60 - 1].worst_torque == worst_torque(review.plan, handover)

  holds_until_the_handover(review.rehearsal, minute)
  hung_alike_is_as_bad(review.plan, review.rehearsal.rig_at(minute * 60 - 1), handover)
}

spec fn is_too_much_for_brake(plan: Plan, rig: Rig) -> Bool {
  require rig.parts.size == plan.parts.size

  worst_torque(plan, rig) > plan.setup.limits.brake * 1_000_000_000
}

spec fn lists_ending(findings: [Finding], plan: Plan, left: Rig, end: Int) -> Bool {
  require left.parts.size == plan.parts.size

  is_unbalanced = left.holder == :pin and is_too_much_for_brake(plan, left)
  (not is_unbalanced or any finding in findings { finding.problem == :ends_unbalanced })
    and (every part in left.parts {
      part.place is :on_telescope | :set_down
        or any finding in findings { finding.problem == :left_on_hoist(part.id) }
    })
    and every finding in findings {
      is_at_end = finding.first == end and finding.last == end
      match finding.problem {
        :ends_unbalanced => is_at_end and is_unbalanced
        :left_on_hoist(id) => is_at_end
          and any part in left.parts { part.id == id and part.place is :shared(_) | :on_hoist(_) }
        else => true
      }
    }
}

spec fn is_within(plan: Plan, rig: Rig) -> Bool {
  require rig.parts.size == plan.parts.size

  not is_overloaded(plan, rig, :holder(rig.holder)) and not is_overloaded(plan, rig, :hoist)
}

spec fn is_overloaded(plan: Plan, rig: Rig, carrier: Carrier) -> Bool {
  require rig.parts.size == plan.parts.size

  (size, limits) = (worst_torque(plan, rig), plan.setup.limits)
  match carrier {
    :holder(:motor) => rig.holder == :motor and size > limits.motor * 1_000_000_000
    :holder(:brake) => rig.holder == :brake and size > limits.brake * 1_000_000_000
    :holder(:pin) => rig.holder == :pin and size > limits.pin * 1_000_000_000
    :hoist => worst_hoisted(plan, rig) > limits.hoist.units
  }
}

// A handover counts as part of the second that it opens.
spec fn is_overloaded_at(plan: Plan, rehearsal: Rehearsal, carrier: Carrier, second: Size) -> Bool {
  require second <= rehearsal.last_second(), rehearsal.plan.parts.size == plan.parts.size

  is_overloaded(plan, rehearsal.rig_at(second), carrier)
    or (second % 60 == 0 and is_overloaded(plan, rehearsal.handover_at(second / 60), carrier))
}

spec fn is_listed_at(findings: [Finding], carrier: Carrier, second: Int) -> Bool {
  any finding in findings {
    finding.problem == :overload(carrier) and finding.first <= second <= finding.last
  }
}

spec fn is_one_overload(
  found: Finding,
  readings: [Reading],
  carrier: Carrier,
  limits: Limits,
) -> Bool {
  (first, last) = (found.first, found.last)
  0 <= first <= last < readings.size
    and readings[first].overloads(carrier, limits)
    and readings[last].overloads(carrier, limits)
    and (every second, reading in readings {
      is_near = first - 60 < second < first or last < second < last + 60
      not (is_near and reading.overloads(carrier, limits))
    })
    and every second in first..last {
      any next in second + 1..=last {
        next < second + 60 and readings[next].overloads(carrier, limits)
      }
    }
}

spec fn is_reading_of(reading: Reading, plan: Plan, rehearsal: Rehearsal, second: Size) -> Bool {
  require second <= rehearsal.last_second(), rehearsal.plan.parts.size == plan.parts.size

  rig = rehearsal.rig_at(second)
  opening = if second % 60 == 0 { rehearsal.handover_at(second / 60) } else { rig }
  reading.torque == rig.exact_torque()
    and reading.holder == rig.holder
    and reading.hoisted == rig.hoisted()
    and reading.torque == opening.exact_torque()
    and reading.taken_from == opening.holder
    and reading.hoisted >= opening.hoisted()
    and reading.worst_torque >= reading.torque.abs()
    and reading.worst_torque == worst_torque(plan, rig)
    and reading.worst_hoisted == worst_hoisted(plan, rig)
    and reading.worst_torque == worst_torque(plan, opening)
    and reading.worst_hoisted >= worst_hoisted(plan, opening)
}

fn measure(plan: Plan, rehearsal: Rehearsal, second: Size) -> Reading {
  require second <= rehearsal.last_second(), rehearsal.plan.parts.size == plan.parts.size
  claim is_reading_of(result, plan, rehearsal, second)

  proof hands_over_its_load(rehearsal, second / 60)
  proof hung_alike_is_as_bad(
    plan,
    rehearsal.handover_at(second / 60),
    rehearsal.rig_at(second / 60 * 60),
  )
  rig = rehearsal.rig_at(second)
  taken_from = if second % 60 == 0 { rehearsal.handover_at(second / 60).holder } else { rig.holder }
  force = force_on(plan, rig)
  Reading {
    torque: force.entered,
    worst_torque: force.worst(),
    holder: rig.holder,
    taken_from,
    hoisted: total_load(rig.parts).hoist,
    worst_hoisted: most_hoisted(plan, rig),
  }
}

fn during(clip: Clip, problem: Problem) -> Finding {
  Finding { problem, first: clip.start * 60, last: clip.end() * 60 }
}

// A tube that isn't left pinned is on the brake, where too much is an overload already.
fn unsafe_endings(plan: Plan, left: Rig, end: Int) -> List<Finding> {
  require left.parts.size == plan.parts.size
  claim lists_ending(result, plan, left, end)
  claim every finding in result { finding.problem.is_ending() }

  var found = List<Finding>()
  if left.holder == :pin and exceeds(force_on(plan, left).worst(), plan.setup.limits.brake) {
    found.push(Finding { problem: :ends_unbalanced, first: end, last: end })
  }

  hooked = left.parts.filter(part => part.is_hooked())
  found + hooked.map(part => Finding { problem: :left_on_hoist(part.id), first: end, last: end })
}

fn unsafe_pulls(clips: [Clip], readings: [Reading], brake: Limit) -> List<Finding> {
  claim every clip in clips {
    every second in clip.start * 60..=(clip.start + clip.minutes) * 60 {
      if clip.work == :pull_pin
          and second < readings.size
          and exceeds(readings[second].worst_torque, brake) {
        any finding in result { finding.problem == :unsafe_pull(clip.id) }
      }
    }
  }

  claim every finding in result {
    any clip in clips {
      finding == during(clip, :unsafe_pull(clip.id))
        and clip.work == :pull_pin
        and clip.end() * 60 < readings.size
        and any second in clip.start * 60..=(clip.start + clip.minutes) * 60 {
          exceeds(readings[second].worst_torque, brake)
        }
    }
  }

  var found = List<Finding>()
  for clip in clips {
    if clip.work == :pull_pin and is_ever_over(readings, clip.start * 60, clip.end() * 60, brake) {
      found.push(during(clip, :unsafe_pull(clip.id)))
    }
  }

  found
}

fn is_ever_over(readings: [Reading], first: Size, last: Size, limit: Limit) -> Bool {
  require last < readings.size
  claim result == any second in first..=last { exceeds(readings[second].worst_torque, limit) }

  for second in first..=last {
    if exceeds(readings[second].worst_torque, limit) { return true }
  }

  false
}

pub fn Reading.overloads(self, carrier: Carrier, limits: Limits) -> Bool {
  match carrier {
    :holder(holder) => (holder == @holder or holder == @taken_from)
      and exceeds(@worst_torque, limits.for_holder(holder))
    :hoist => @worst_hoisted > limits.hoist.units
  }
}

fn Reading.load_on(self, carrier: Carrier) -> Int {
  if carrier == :hoist { @worst_hoisted } else { @worst_torque }
}

// The size of the turning force.
pub fn Reading.force(self, basis: Basis) -> Torque {
  match basis {
    :as_entered => @torque.abs()
    :at_worst => @worst_torque
  }
}

fn all_overloads(readings: [Reading], limits: Limits) -> List<Finding> {
  claim every carrier: Carrier {
    every second, reading in readings {
      if reading.overloads(carrier, limits) { is_listed_at(result, carrier, second) }
    }
  }

  claim every found in result {
    found.problem is :overload(carrier) and is_one_overload(found, readings, carrier, limits)
  }

  overloads(readings, :holder(:motor), limits)
    + overloads(readings, :holder(:brake), limits)
    + overloads(readings, :holder(:pin), limits)
    + overloads(readings, :hoist, limits)
}

// Overloaded seconds that are less than a minute apart are one finding, since a load that's near
// its limit can read over and under it by turns.
fn overloads(readings: [Reading], carrier: Carrier, limits: Limits) -> List<Finding> {
  claim every second, reading in readings {
    if reading.overloads(carrier, limits) {
      any found in result { found.first <= second <= found.last }
    }
  }

  claim every found in result {
    found.problem == :overload(carrier) and is_one_overload(found, readings, carrier, limits)
  }

  var found = List<Finding>()
  for second, reading in readings {
    // The findings are those for the seconds so far.
    invariant every past in 0..second {
      if readings[past].overloads(carrier, limits) {
        any run in found { run.first <= past <= run.last }
      }
    }

    invariant every run in found {
      run.problem == :overload(carrier)
        and is_one_overload(run, readings[..second], carrier, limits)
    }

    invariant every at in 0..found.size - 1 { found[at].last + 60 <= found[found.size - 1].first }

    if not reading.overloads(carrier, limits) { continue }
    if found.last() is some(latest) and second - latest.last < 60 {
      found[found.size - 1].last = second
    } else {
      found.push(Finding { problem: :overload(carrier), first: second, last: second })
    }
  }

  found
}

// The telescope to draw for a second. That's the handover if it alone is overloaded, since the
// problem could never be seen otherwise.
pub fn Review.rig_to_show(self, second: Size) -> Rig {
  require second < @readings.size
  claim result.exact_torque() == @readings[second].torque
  claim worst_torque(@plan, result) == @readings[second].worst_torque

  // If the motor, brake or pin is overloaded in that second, one is shown overloaded.
  claim every holder: Holder {
    if is_overloaded_at(@plan, @rehearsal, :holder(holder), second) {
      is_overloaded(@plan, result, :holder(result.holder))
    }
  }

  (reading, limits) = (@readings[second], @plan.setup.limits)
  if reading.overloads(:holder(reading.taken_from), limits)
      and not reading.overloads(:holder(reading.holder), limits) {
    return @rehearsal.handover_at(second / 60)
  }

  @rehearsal.rig_at(second)
}

// The first of these seconds that has the largest turning force.
pub fn Review.peak_second(self, first: Int, last: Int, basis: Basis) -> Int {
  require 0 <= first <= last < @readings.size
  claim first <= result <= last
  claim every second in first..=last {
    @readings[second].force(basis) <= @readings[result].force(basis)
  }

  var peak = first
  for second in first..=last {
    if @readings[second].force(basis) > @readings[peak].force(basis) { peak = second }
  }

  peak
}

pub fn Review.peak(self, first: Int, last: Int, basis: Basis) -> Torque {
  require 0 <= first <= last < @readings.size

  @readings[@peak_second(first, last, basis)].force(basis)
}

// The largest load that's over this one's limit at any time in the job, or 0 if none is.
pub fn Review.worst_overload(self, carrier: Carrier) -> Int {
  spec entered = @plan.setup.limits
  claim every reading in @readings {
    if reading.overloads(carrier, entered) { 0 < reading.load_on(carrier) <= result }
  }

  claim result == 0 or any reading in @readings {
    reading.overloads(carrier, entered) and reading.load_on(carrier) == result
  }

  var worst = 0
  for reading in @readings {
    if reading.overloads(carrier, @plan.setup.limits) {
      worst = max(worst, reading.load_on(carrier))
    }
  }

  worst
}

// The second that shows a finding best.
pub fn Review.worst_second(self, finding: Finding) -> Int {
  require 0 <= finding.first <= finding.last < @readings.size
  claim finding.first <= result <= finding.last
  claim every reading in @readings[finding.first..finding.last + 1] {
    match finding.problem {
      :skipped(_, _) | :left_on_hoist(_) => true
      :unsafe_pull(_) | :overload(:holder(_)) | :ends_unbalanced =>
        reading.worst_torque <= @readings[result].worst_torque
      :overload(:hoist) => reading.worst_hoisted <= @readings[result].worst_hoisted
    }
  }

  match finding.problem {
    :skipped(_, _) | :left_on_hoist(_) => finding.first
    :unsafe_pull(_) | :overload(:holder(_)) | :ends_unbalanced =>
      @peak_second(finding.first, finding.last, :at_worst)
    :overload(:hoist) => {
      var worst = finding.first
      for second in finding.first..=finding.last {
        if @readings[second].worst_hoisted > @readings[worst].worst_hoisted { worst = second }
      }

      worst
    }
  }
}
