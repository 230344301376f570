import ./fixtures { Few, Pick, counterweight, instrument, lopsided_plan, plan_of, plan_with }
import ./plan { Limits }
import ./units { Degrees }

fn remedy_for(plan: Plan) -> Remedy? { find(Review(plan)) }

test "an unsafe pull is cured by balancing first" {
  slides: List<Slide> = [Slide { part: 2, from: 0, to: -500 }]

  // The camera is still left on the hoist.
  expect remedy_for(plan_of([:insert_pin, :take_weight(1, 100), :pull_pin]))
    == Remedy { work: :balance(:every_tilt), start: 4, slides, problems_left: 1 }
}

test "a lift that overloads the brake is cured by pinning before it starts" {
  // The job then ends pinned out of balance, with the camera still on the hoist.
  remedy = remedy_for(plan_of([:tilt(10), :take_weight(1, 100)]))
  expect remedy == Remedy { work: :insert_pin, start: 2, slides: [], problems_left: 2 }
}

test "a pin isn't offered if it would block a later tilt" {
  expect remedy_for(plan_of([:take_weight(1, 100), :unbolt(1), :set_down(1), :tilt(10)])) is none
}

test "nothing is offered when the rail is too short to help, or nothing is wrong" {
  var plan = plan_of([:insert_pin, :take_weight(1, 100), :pull_pin])
  plan.parts[1] = counterweight(2, 200.0, 100)
  expect remedy_for(plan) is none
  expect remedy_for(plan_of([:tilt(10)])) is none
}

test "taking a suggestion makes the slides and leaves the problems that it said it would" (
  picks: List<(Pick, Few, Few)>,
  first_tilt: Degrees,
  starts_pinned: Bool,
) {
  plan = lopsided_plan(picks, first_tilt, starts_pinned)
  remedy = remedy_for(plan) else return
  (cured, id) = edits.inserted(plan, remedy.work, remedy.start) else panic("it was offered")
  after = Review(cured)
  expect after.findings.size == remedy.problems_left
  expect after.rehearsal.slides_of(id) == remedy.slides
  expect Review(plan).rehearsal.motions
    .all(done => after.rehearsal.motion_of(done.clip.id) is not none)
}

test "a balance that would join two overloads into one larger one isn't offered" {
  // The weight is set 392 N·m tail-heavy, so that the lifts put only 589 N·m on the brake. Balanced
  // first, they would put 981 N·m on it, and it would stay overloaded between them.
  var plan = plan_of([:take_weight(1, 100), :take_weight(1, 60), :take_weight(1, 100)])
  plan.parts[1] = plan.parts[1].slid_to(-200)
  expect remedy_for(plan) == Remedy { work: :insert_pin, start: 0, slides: [], problems_left: 2 }
}

test "a pin that would itself be overloaded isn't offered" {
  var plan = plan_of([:take_weight(1, 100), :take_weight(1, 20), :take_weight(1, 100)])
  plan.setup.limits.pin = 100
  expect remedy_for(plan) is none
}

test "a tilt that leaves too much on the brake is cured by balancing before it" {
  // The weight puts 784.5 N·m on a level tube, which the motor can take and the brake can't.
  var plan = plan_of([:tilt(0)])
  plan.parts[1] = plan.parts[1].slid_to(400)
  plan.setup.first_tilt = 90
  plan.setup.limits.motor = 2000
  slides: List<Slide> = [Slide { part: 2, from: 400, to: 0 }]
  expect remedy_for(plan)
    == Remedy { work: :balance(:every_tilt), start: 0, slides, problems_left: 0 }
}

test "an overloaded hoist doesn't hide the cure for a later pull" {
  var plan = plan_of([:insert_pin, :take_weight(1, 100), :pull_pin])
  plan.setup.limits.hoist = 90.0
  slides: List<Slide> = [Slide { part: 2, from: 0, to: -500 }]
  expect remedy_for(plan)
    == Remedy { work: :balance(:every_tilt), start: 4, slides, problems_left: 2 }
}

test "a job that starts safely, and that balancing first would clear, is offered a fix" (
  first_tilt: Degrees,
  to: Degrees,
  pins: Bool,
  strengths: (Few, Few, Few),
) {
  // The weight is 400 mm out, so the force is 784.5 N·m × the cosine of the tilt.
  var plan = plan_of([if pins { :insert_pin } else { :tilt(to) }])
  plan.parts[1] = plan.parts[1].slid_to(400)
  plan.setup.first_tilt = first_tilt
  (motor, brake, pin) = (strengths.0 * 300, strengths.1 * 300, strengths.2 * 300)
  plan.setup.limits = Limits { motor, brake, pin, hoist: 150.0 }
  if not Review(Plan { ..plan, clips: [] }).findings.is_empty() { return }
  expect Review(plan).findings.is_empty() or remedy_for(plan)?.problems_left == 0
}

test "a cure that only mends the ending is offered, unless another mends an overload" {
  // The weight adds 196 N·m, so the job ends with 589 N·m, or with 392 N·m if it's balanced first.
  // Either way the first lift overloads the brake. A pin would block a tilt, and suits a pull.
  middle = each(Work.tilt(0), :pull_pin)
  var plan = plan_of([:take_weight(1, 100), :release(1), middle, :insert_pin, :take_weight(1, 40)])
  plan.parts[1] = plan.parts[1].slid_to(100)
  expect remedy_for(plan).map(remedy => (remedy.work, remedy.problems_left))
    == (if middle == :pull_pin { Work.insert_pin } else { :balance(:every_tilt) }, 2)
}

const pinned_removal: List<Work> = [:insert_pin, :take_weight(1, 100), :unbolt(1), :set_down(1)]

test "a job that ends pinned out of balance is cured by balancing at its end" {
  slides: List<Slide> = [Slide { part: 2, from: 0, to: -500 }]
  expect remedy_for(plan_of(pinned_removal))
    == Remedy { work: :balance(:every_tilt), start: 8, slides, problems_left: 0 }

  // A clip that's left out and a part that's left on the hoist are still counted.
  expect remedy_for(plan_of(pinned_removal[..3] + [:tilt(10)]))
    == Remedy { work: :balance(:every_tilt), start: 8, slides, problems_left: 2 }
}

test "an ending that only balancing for its own tilt can cure is offered that" {
  // At 45° there's 693 N·m, and the only weight slides along the tube.
  var plan = plan_of([])
  plan.parts = [instrument(1, 100.0, 0, across: 1000), counterweight(2, 200.0, 800)]
  (plan.setup.first_tilt, plan.setup.starts_pinned) = (45, true)
  slides: List<Slide> = [Slide { part: 2, from: 0, to: 500 }]
  expect remedy_for(plan)
    == Remedy { work: :balance(:this_tilt), start: 0, slides, problems_left: 0 }
}

test "a Balance isn't offered at the end if it wouldn't cure it, or something is overloaded" {
  var plan = plan_of(pinned_removal)
  match each(0..3) {
    0 => plan.parts[1] = counterweight(2, 200.0, 100)
    1 => plan.setup.limits.hoist = 90.0
    else => plan.setup.limits.pin = 900
  }

  expect remedy_for(plan) is none
}

test "a Balance is offered at the end only if there's room for it" {
  (clips, end, fits) = each((1, 476, true), (1, 477, false), (119, 119, true), (120, 120, false))
  var plan = plan_with(List.filled_by(clips, at => (Work.slide(2, 400), end - 1 - at, 1)))
  plan.setup.starts_pinned = true
  expect remedy_for(plan)?.start == if fits { end } else { none }
}

test "a pin that only the worst case would overload isn't offered" {
  // The lift puts 981 N·m on the pin as entered, and 1,079 N·m if the tube is 10 kg heavier.
  var plan = plan_of([:take_weight(1, 100)])
  plan.parts[3].tolerance = 10.0
  plan.setup.limits.pin = each(1078, 1079)
  expect remedy_for(plan)?.work
    == if plan.setup.limits.pin == 1079 { Work.insert_pin } else { none }
}
