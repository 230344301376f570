import ./clip { Work }
import ./findings { Problem }
import ./fixtures { Few, Pick, lopsided_plan, plan_of, plan_with, with_tolerances }
import ./plan { Limits }
import ./units { Degrees, Mass }

fn found(plan: Plan) -> List<(Problem, Int, Int)> {
  Review(plan).findings.map(finding => (finding.problem, finding.first, finding.last))
}

// Many of these jobs stop with the camera still hooked on.
fn camera_left(second: Int) -> (Problem, Int, Int) { (:left_on_hoist(1), second, second) }

test "a balanced job has no findings" {
  expect found(plan_of([])) == []
  lift: List<Work> = [:insert_pin, :take_weight(1, 100), :balance(:every_tilt), :pull_pin]
  expect found(plan_of(lift)) == [camera_left(480)]
  expect found(plan_of(lift + [:unbolt(1), :set_down(1)])) == []
}

test "lifting a camera with no pin overloads the brake from the second it passes the limit" {
  // The limit of 500 N·m is reached at 50.99 kg, which is 61.2 seconds into the lift.
  plan = plan_of([:take_weight(1, 100)])
  expect found(plan) == [(:overload(:holder(:brake)), 62, 120), camera_left(120)]
  expect Review(plan).second_to_show(Review(plan).findings[0]) == 119
}

test "pulling the pin is flagged just over the brake's limit, and not just under it" {
  // With the camera on the hoist, the imbalance is 980.665 N·m.
  var plan = plan_of([:insert_pin, :take_weight(1, 100), :pull_pin])
  plan.setup.limits.brake = 980
  expect found(plan)
    == [(:unsafe_pull(3), 240, 360), (:overload(:holder(:brake)), 240, 360), camera_left(360)]
  plan.setup.limits.brake = 981
  expect found(plan) == [camera_left(360)]
}

test "a pull that starts in balance is flagged if the balance is lost before it ends" {
  plan = plan_with([(:insert_pin, 0, 1), (:pull_pin, 1, 2), (:slide(2, 300), 1, 2)])
  expect found(plan)[0] == (:unsafe_pull(2), 60, 180)
}

test "a tube that's safe upright overloads the motor on the way down" {
  // The weight adds 392 N·m when level, and passes the motor's 200 N·m at 59.3°.
  var plan = plan_of([:slide(2, 200), :tilt(0)])
  plan.setup.first_tilt = 90
  expect found(plan) == [(:overload(:holder(:motor)), 162, 239)]
}

test "the pin and the hoist have limits too" {
  var plan = plan_of([:insert_pin, :take_weight(1, 100), :release(1)])
  plan.setup.limits = Limits { motor: 200, brake: 500, pin: 491, hoist: 75.0 }
  expect found(plan) == [(:overload(:holder(:pin)), 181, 298), (:overload(:hoist), 211, 269)]
}

test "two overloads with a calm between them are two findings" {
  plan = plan_of([:take_weight(1, 100), :release(1), :take_weight(1, 100)])
  brake = Problem.overload(:holder(:brake))
  expect found(plan).map(finding => (finding.0, finding.1))
    == [(brake, 62), (brake, 302), (:left_on_hoist(1), 360)]
}

test "a telescope that's out of balance is flagged before any clip is added" {
  var plan = plan_of([])
  plan.parts = plan.parts[..1]
  expect found(plan) == [(:overload(:holder(:brake)), 0, 0)]
}

test "a clip that can't be done is a finding" {
  expect found(plan_of([:insert_pin, :tilt(40)])) == [(:skipped(2, :pinned), 120, 240)]
}

test "the brake is checked before a tilt that starts the job" {
  // With no camera, the tube puts 980.665 N·m on whatever holds it level.
  var plan = plan_of([:tilt(90)])
  plan.parts = plan.parts[1..]
  plan.setup.limits.motor = 2000
  expect found(plan) == [(:overload(:holder(:brake)), 0, 0)]
}

test "the brake is checked between two tilts that touch" {
  var plan = plan_of([:tilt(0), :tilt(90)])
  plan.parts = plan.parts[1..]
  plan.setup.limits.motor = 2000
  plan.setup.first_tilt = 90
  expect found(plan) == [(:overload(:holder(:brake)), 120, 120)]
}

test "the pin is checked even if it's pulled at once" {
  var plan = plan_of([:pull_pin, :insert_pin, :pull_pin])
  plan.parts = plan.parts[1..]
  plan.setup.limits = Limits { motor: 0, brake: 981, pin: 980, hoist: 1.0 }
  plan.setup.starts_pinned = true
  pin = Problem.overload(:holder(:pin))
  expect found(plan) == [(pin, 0, 0), (pin, 240, 240)]
  plan.setup.limits.pin = 981
  expect found(plan) == []
}

test "the brake isn't blamed for a tilt that goes on while other clips end and begin" {
  // The weight is 400 mm out at minute 1, which is 680 N·m at 30°, and it's back by minute 2.
  var plan = plan_with([(:tilt(90), 0, 3), (:slide(2, 400), 0, 1), (:slide(2, 0), 1, 1)])
  plan.setup.limits.motor = 2000
  expect found(plan) == []
}

test "the brake is checked until the pin is home, while a lift goes on" {
  // The hoist has half of the camera as the pin goes home, which leaves 490.3 N·m.
  var plan = plan_with([(:insert_pin, 0, 1), (:take_weight(1, 100), 0, 2)])
  plan.setup.limits.brake = 490
  ending: List<(Problem, Int, Int)> = [(:ends_unbalanced, 120, 120), camera_left(120)]
  expect found(plan) == [(:overload(:holder(:brake)), 59, 59)] + ending
  plan.setup.limits.brake = 491
  expect found(plan) == ending
}

test "the motor is checked until its tilt ends, while a slide goes on" {
  // The weight is 200 mm out as the tube comes level, which is 392.3 N·m.
  var plan = plan_with([(:tilt(0), 0, 1), (:slide(2, 400), 0, 2)])
  plan.setup.first_tilt = 30
  plan.setup.limits = Limits { motor: 392, brake: 800, pin: 2000, hoist: 150.0 }
  expect found(plan) == [(:overload(:holder(:motor)), 59, 59)]
}

test "a lift in two clips and one slide that keep the balance aren't flagged as the first ends" {
  // Rounding to thousandths of the way leaves under 2 N·m.
  var plan =
    plan_with([(:take_weight(1, 50), 0, 1), (:take_weight(1, 100), 1, 1), (:slide(2, -500), 0, 2)])
  plan.setup.limits.brake = 2
  expect found(plan) == [camera_left(120)]
}

test "a job with no clips ends as it starts" {
  var plan = plan_of([])
  plan.parts = plan.parts[1..]
  plan.setup.starts_pinned = true
  expect found(plan) == [(:ends_unbalanced, 0, 0)]
}

test "a pinned ending goes by the final tilt" {
  // With no camera there's 980.665 N·m when level, 505.1 N·m at 59° and 490.3 N·m at 60°.
  to = each(59, 60)
  var plan = plan_of([:tilt(to), :insert_pin])
  plan.parts = plan.parts[1..]
  plan.setup.first_tilt = 90
  plan.setup.limits.motor = 2000
  expect found(plan).has((:ends_unbalanced, 240, 240)) == (to == 59)
}

test "a job's last moment is the end of its last clip, even one that's left out" {
  expect found(plan_of([:take_weight(1, 1), :pull_pin]))
    == [(:skipped(2, :not_pinned), 120, 240), camera_left(240)]
}

test "a problem's peak goes by the worst case" {
  // As entered, the lift goes from 20 kg·m tail-heavy to 30 nose-heavy. At worst it's 110, then 75.
  var plan = plan_of([:take_weight(1, 50)])
  plan.parts[0].tolerance = 90.0
  plan.parts[1] = plan.parts[1].slid_to(-100)
  review = Review(plan)
  expect found(plan) == [(:overload(:holder(:brake)), 0, 120), camera_left(120)]
  expect review.second_to_show(review.findings[0]) == 0
  expect review.peak_second(0, 120, :as_entered) == 119
}

test "the hoist's worst case is that of the part that it's holding" {
  // The slide keeps the two lifts far enough apart to be two problems.
  var plan = plan_of([
    :insert_pin, :take_weight(1, 100), :unbolt(1), :set_down(1), :slide(2, 0), :pick_up(3),
  ])
  plan.parts[2].tolerance = 49.0
  plan.parts[0].mass = 60.0
  plan.setup.limits.hoist = 55.0
  review = Review(plan)
  peaks = review.findings
    .filter(finding => finding.problem == :overload(:hoist))
    .map(finding => review.readings[review.second_to_show(finding)])
  expect peaks.map(reading => (reading.hoisted, reading.worst_hoisted)) == [(600, 600), (500, 990)]
}

test "wider tolerances never lower a worst case, or change where a weight is sent" (
  picks: List<(Pick, Few, Few)>,
  first_tilt: Degrees,
  widths: [Few; 5],
  is_start_measured: Bool,
) {
  set_time_limit(120s)
  exact = lopsided_plan(picks, first_tilt, false)
  var before = Review(with_tolerances(exact, [0; 5], is_start_measured)), so_far: [Few; 5] = [0; 5]
  for reading in before.readings {
    expect reading.worst_torque == reading.torque.abs() and reading.worst_hoisted == reading.hoisted
  }

  for at, width in widths {
    so_far[at] = width
    after = Review(with_tolerances(exact, so_far, is_start_measured))
    expect after.rehearsal.motions == before.rehearsal.motions
    for second, was in before.readings {
      now = after.readings[second]
      expect now.worst_torque >= was.worst_torque and now.worst_hoisted >= was.worst_hoisted
    }

    before = after
  }
}

test "overloads of one thing are one problem just if they're less than a minute apart" (
  picks: List<(Pick, Few, Few)>,
  first_tilt: Degrees,
  starts_pinned: Bool,
  hoist: Few,
) {
  var plan = lopsided_plan([(2, 0, 0), (3, 0, 0)] + picks, first_tilt, starts_pinned)
  plan.setup.limits.hoist = Mass.units(hoist * 200 + 100)
  review = Review(plan)
  for carrier in Holder.all.map(holder => Carrier.holder(holder)) + [:hoist] {
    // Each has its first second, its last and its largest load.
    var expected = List<(Int, Int, Int)>()
    for second, reading in review.readings {
      if not reading.overloads(carrier, plan.setup.limits) { continue }
      load = reading.load_on(carrier)
      if expected.last() is some((first, last, most)) and second - last < 60 {
        expected[expected.size - 1] = (first, second, max(most, load))
      } else {
        expected.push((second, second, load))
      }
    }

    listed = review.findings.filter(finding => finding.problem == :overload(carrier))
    expect expected == listed.map(finding => {
      (
        finding.first,
        finding.last,
        review.readings[review.second_to_show(finding)].load_on(carrier),
      )
    })
  }
}
