// What the page says about tilting the telescope that a job leaves behind.
import test_tabs { BrowserTab, css }
import ../examples { Example }
import ../rules/fixtures { Few, Pick, lopsided_plan, with_tolerances }
import ../rules/part { Part, Position }
import ../rules/plan { Plan }
import ../rules/review { Review }
import ../rules/units { Degrees, Limit }
import ../testing/sample_plans { camera, mended_swap, new_job, spectrograph, with_clip }
import ../testing/tab_helpers { open_job }

with test_tabs

// The camera is taken off an upright tube, and the pin is pulled.
fn parked_tube() -> Plan {
  plan = Example.upright_trap.plan()
  Plan { ..plan, clips: plan.clips.filter(clip => clip.work is not :tilt(_)) }
}

// The Plan screen and the sheet both have this caution, or have none if `exceeded` is none.
fn expect_parked(tab: BrowserTab, figure: Str, exceeded: Str?) {
  cautions: List<Text> = if exceeded is some(limits) {
    ["Caution: as it's left, the tube would have up to {figure}. That's over {limits}."]
  } else {
    []
  }

  expect tab.texts(css(".problems .tilt-caution")) == cautions
  tab.click("Job sheet")
  expect tab.texts(css(".sheet-verdict + .tilt-caution")) == cautions
  expect tab.texts(css(".facts section:last-child .any-tilt"))
    == ["Largest force at any tilt: {figure}"]
  tab.click("Plan")
}

const both_limits = "the motor's limit of 400 N·m and the brake's limit of 800 N·m"

test "a clear job that leaves a tube dangerous to tilt has a caution, which isn't a problem" {
  tab = open_job(parked_tube())
  expect_parked(tab, "2,648 N·m at 0°", both_limits)
  expect tab.texts(css(".verdict, .finding, .suggestion")) == ["No problems found"]
  tab.click("Job sheet")
  expect tab.is_visible("No problems were found with the entered weights and limits.")
  expect tab.is_visible("Tilted 90°, with 0 N·m on the brake")
}

test "the opening example has a caution beside its problems, and its fix clears both" {
  tab = open_job(Example.camera_swap.plan())
  expect tab.is_visible("3 problems")
  expect_parked(tab, "942 N·m at 0°", both_limits)
  tab.click("Balance at minute 32")
  expect tab.is_visible("No problems found")
  expect_parked(tab, "0 N·m at 0°", none)
}

test "the caution names just the limits that are exceeded" {
  (motor, brake, exceeded): (Int, Int, Str?) = each(
    (2648, 2648, none),
    (2647, 2648, some("the motor's limit of 2,647 N·m")),
    (2648, 2647, some("the brake's limit of 2,647 N·m")),
  )
  var plan = parked_tube()
  (plan.setup.limits.motor, plan.setup.limits.brake) = (motor, brake)
  expect_parked(open_job(plan), "2,648 N·m at 0°", exceeded)
}

test "a job that ends with a part hooked to the hoist has neither the figure nor the caution" {
  var plan = parked_tube()
  plan.clips = plan.clips[..each(2, 3)]
  tab = open_job(plan)
  expect tab.is_visible("Camera left on the hoist") and tab.count(css(".tilt-caution")) == 0
  tab.click("Job sheet")
  expect tab.count(css(".tilt-caution, .any-tilt")) == 0
}

test "the figure and the caution go by the worst case" {
  var plan = with_clip(parked_tube(), :balance(:every_tilt), 15)
  expect_parked(open_job(plan), "0 N·m at 0°", none)
  plan.parts[camera - 1].tolerance = 30.0
  expect_parked(open_job(plan), "0 N·m at 0°", none)

  // That's 30 kg × 1.5 m × 9.80665, or 441.3 N·m.
  plan.setup.is_start_measured = true
  tab = open_job(plan)
  expect_parked(tab, "442 N·m at 0°", "the motor's limit of 400 N·m")
  expect tab.is_visible("No problems found")
}

test "the tilt is that of the largest force before it's rounded" {
  // The marks leave 1.5 kg·m along and 1.2 across, which is 18.8 N·m at 38.7°.
  var plan = mended_swap()
  plan.setup.mark_spacing = 50
  expect_parked(open_job(plan), "19 N·m at 39°", none)
}

test "a pinned tube has the caution too, which doesn't change the fix that's suggested" {
  var plan =
    new_job([:insert_pin, :pick_up(spectrograph), :bolt_on(spectrograph), :release(spectrograph)])
  plan.setup.first_tilt = 70
  plan.parts[spectrograph - 1].position.across = -1400
  tab = open_job(plan)
  expect tab.is_visible("1 problem")
  expect_parked(tab, "1,707 N·m at 0°", both_limits)
  tab.click("Balance at minute 15")
  expect tab.is_visible("No problems found")
  expect_parked(tab, "3,638 N·m at 0°", both_limits)
}

// The worst force on parts that are each on the telescope or the floor, in floating point.
fn felt_force(plan: Plan, left: [Part], degrees: Int) -> F64 {
  var force = 0.0, doubt = 0.0
  for at, start in plan.parts {
    now = if left[at].place == :set_down { 0.0 } else { per_tenth(left[at].position, degrees) }
    was_measured = plan.setup.is_start_measured and start.place != :set_down
    measured = if was_measured { per_tenth(start.position, degrees) } else { 0.0 }
    force += F64(start.mass.units) * now
    doubt += F64(start.tolerance.units) * (now - measured).abs()
  }

  force.abs() + doubt
}

fn per_tenth(position: Position, degrees: Int) -> F64 {
  angle = F64(degrees).to_radians()
  9.80665 * (F64(position.along) * angle.cos() - F64(position.across) * angle.sin()) / 1e4
}

// The page has gravity's pull at each tilt to six figures.
const slack = 0.01

test "whoever next tilts the telescope has been told of its largest force, and each limit it passes" (
  picks: List<(Pick, Few, Few)>,
  start: (Degrees, Bool, Bool),
  widths: [Few; 5],
  strengths: (Few, Few),
) {
  set_time_limit(120s)
  var plan = with_tolerances(lopsided_plan(picks, start.0, start.1), widths, start.2)
  limits: List<Limit> = [100, 700, 1100, 5000]
  (plan.setup.limits.motor, plan.setup.limits.brake) = (limits[strengths.0], limits[strengths.1])
  left = Review(plan).rehearsal.rig_at(plan.end() * 60).parts
  tab = open_job(plan)
  caution = tab.texts(css(".tilt-caution")).join(" ")
  tab.click("Job sheet")
  expect tab.texts(css(".tilt-caution")).join(" ") == caution
  if left.any(part => part.is_hooked()) {
    expect tab.count(css(".tilt-caution, .any-tilt")) == 0
    return
  }

  felt = List.filled_by(91, degrees => felt_force(plan, left, degrees))
  largest = felt.max() else panic("there are 91 tilts")
  for (holder, limit) in [("motor", limits[strengths.0]), ("brake", limits[strengths.1])] {
    is_named = caution.contains(holder)
    expect if is_named { largest > F64(limit) - slack } else { largest < F64(limit) + slack }
  }

  figure = tab.texts(css(".any-tilt")).join(" ").replace(",", "").replace("°", "")
  [force, degrees] =
    figure.words().list().filter_map(word => word.to_int()) else panic("the sheet gives no figure")
  expect largest - slack < F64(force) < largest + 1.0 + slack
  expect felt[degrees] > largest - slack
}
