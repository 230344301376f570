import test_tabs { css }
import ../examples { Example }
import ../rules/clip { Clip, Length, Percent }
import ../rules/fixtures { counterweight, instrument }
import ../rules/part { Part }
import ../rules/plan { Plan }
import ../rules/units { Millimeters }
import ../testing/sample_plans { camera, camera_off, main_weight, mended_swap, new_job }
import ../testing/tab_helpers { change_setting, clear, column, listed, open_job }

with test_tabs

const ends_pinned = "Ends pinned out of balance"
const too_much = "The imbalance is 2,648 N·m, and the brake holds only 800 N·m."

test "a job that ends pinned with more than the brake can hold has a problem" {
  tab = open_job(new_job([:insert_pin] + camera_off))
  expect listed(tab) == ["1 problem", ends_pinned, "15:00", too_much]
}

test "a part that's left hanging on the hoist is another problem" {
  tab = open_job(new_job([:insert_pin] + camera_off[..2]))
  expect listed(tab) == [
    "2 problems",
    ends_pinned,
    "11:00",
    too_much,
    "Camera left on the hoist",
    "11:00",
    "It's still hooked on when the job ends.",
  ]
}

test "a job may end pinned with just what the brake can hold" {
  var plan = new_job([:insert_pin] + camera_off)
  plan.setup.limits.brake = 2647
  expect open_job(plan).texts(css(".verdict, .finding b")) == ["1 problem", ends_pinned]
  plan.setup.limits.brake = 2648
  expect listed(open_job(plan)) == clear
}

test "a pin is suggested though it trades an overload for an unsafe ending" {
  tab = open_job(new_job(camera_off))
  expect tab.texts(css(".verdict, .finding b")) == ["1 problem", "Brake overloaded"]
  expect tab.texts(css(".suggestion > *")) == ["Insert pin at minute 0", "That leaves 1 problem."]
  tab.click("Insert pin at minute 0")
  expect listed(tab) == ["1 problem", ends_pinned, "15:00", too_much]
}

test "the sheet counts an unsafe ending, and warns of it at the last step" {
  tab = open_job(new_job([:insert_pin] + camera_off[..2]))
  tab.click("Job sheet")
  warnings = [
    "{ends_pinned}. {too_much}",
    "Camera left on the hoist. It's still hooked on when the job ends.",
  ]
  expect tab.texts(css(".sheet-verdict b")) == ["Don't work from this sheet. It has 2 problems."]
  expect tab.texts(css(".sheet-verdict p")) == warnings.map(warning => "At 11:00: {warning}")
  expect tab.texts(css("tr:last-child .step-warning")) == warnings.map(warning => "⚠ {warning}")
  expect tab.count(css(".step-warning")) == 2
}

test "a Balance is suggested at the end of a job that's left pinned out of balance" {
  tab = open_job(new_job([:insert_pin] + camera_off))
  expect tab.texts(css(".suggestion > *"))
    == ["Balance at minute 15", "Main weight to −400 mm. That clears every problem."]
  tab.click("Balance at minute 15")
  expect listed(tab) == clear
}

fn removal_holding(percent: Percent) -> Plan {
  new_job(
    [:insert_pin, :take_weight(camera, percent)]
      + camera_off[1..]
      + [:balance(:every_tilt), :pull_pin]
  )
}

test "a part is unbolted only if the hoist holds 80% of it" {
  expect listed(open_job(removal_holding(80))) == clear
  tab = open_job(removal_holding(each(1, 79)))
  expect tab.texts(css(".verdict, .finding b")) == [
    "3 problems",
    "“Unbolt: Camera” can't be done",
    "“Set down: Camera” can't be done",
    "Camera left on the hoist",
  ]
  expect tab.texts(css(".finding span"))[0]
    == "The hoist has to hold at least 80% of the part, or it would drop onto the rope."
}

// At 45° the structure's two offsets cancel, until a weight has balanced just one of them. That
// leaves 200 kg·m × sin 45° × 9.80665, or 1,386.9 N·m.
fn crossed_job(weights: [Part], minutes: Length) -> Plan {
  var plan = Example.blank.plan()
  plan.setup.first_tilt = 45
  plan.parts = [Part { ..instrument(9, 2000.0, 100, across: 100), role: :structure }] + weights
  plan.clips = [Clip { id: 1, work: :balance(:every_tilt), start: 0, minutes }]
  plan
}

const long_and_cross: List<Part> = [
  Part { ..counterweight(1, 200.0, 1500), name: "Long" },
  Part { ..counterweight(2, 200.0, 1500, direction: :across), name: "Cross" },
]

test "a Balance clip is checked with one weight moved and the other not" {
  tab = open_job(crossed_job(long_and_cross, 2))
  expect tab.texts(css(".verdict, .finding :is(b, span)"))
    == ["1 problem", "Brake overloaded", "It carries up to 1,387 N·m, and its limit is 800 N·m."]
}

test "the moment between two slides is checked exactly, in the shortest clip" {
  weights = [
    Part { ..counterweight(1, 200.0, 600), name: "A" },
    Part { ..counterweight(2, 100.0, 1500), name: "B" },
    Part { ..counterweight(3, 200.0, 1500, direction: :across), name: "C" },
  ]
  var plan = crossed_job(weights, 1)
  plan.setup.limits.brake = 1387
  expect listed(open_job(plan)) == clear
  plan.setup.limits.brake = 1386
  expect listed(open_job(plan)) == [
    "1 problem",
    "Brake overloaded",
    "0:40",
    "It carries up to 1,387 N·m, and its limit is 1,386 N·m.",
  ]
  tab = open_job(plan)
  tab.click("Job sheet")
  expect tab.texts(css(".instruction p"))[0].cut_text("next: ").1
    == "A from 0 mm to −600 mm (0:00 to 0:20); then B from 0 mm to −800 mm (0:20 to 0:40); then C from 0 mm to −1,000 mm (0:40 to 1:00)."
}

test "the side view and the chart show one weight moving at a time" {
  (second, long, cross, force) =
    each((30, -500, 0, "694"), (60, -1000, 0, "1,387"), (90, -1000, -500, "694"))
  tab = open_job(crossed_job(long_and_cross, 2))
  tab.type("Playhead", "{second}")
  expect tab.texts(css(".reading strong, .peak")) == ["{force} N·m", "1,387 N·m"]
  drawn = [1, 2].map(id => tab.attribute(css("[data-part='{id}']"), "transform"))

  // They're drawn just as in a job that starts with them there.
  placed =
    open_job(crossed_job([long_and_cross[0].slid_to(long), long_and_cross[1].slid_to(cross)], 2))
  expect drawn == [1, 2].map(id => placed.attribute(css("[data-part='{id}']"), "transform"))
}

test "a Balance isn't suggested if it would overload the pin between its slides" {
  // The job ends with 417 N·m. Balancing for every tilt would pass through 1,803 N·m.
  var plan = Plan { ..crossed_job(long_and_cross, 2), clips: [] }
  plan.parts[0].position.across = 130
  (plan.setup.starts_pinned, plan.setup.limits.brake) = (true, 400)
  (pin, moves) = each((1803, "Long to −1,000 mm, Cross to −1,300 mm"), (1802, "Long to +300 mm"))
  plan.setup.limits.pin = pin
  expect open_job(plan).texts(css(".suggestion p")) == ["{moves}. That clears every problem."]
}

// Main weight slides back as the hoist takes the camera, which keeps the force all but steady.
fn paced_lift(to: Millimeters) -> Plan {
  clips: List<Clip> = [
    Clip { id: 1, work: :slide(main_weight, 860), start: 0, minutes: 3 },
    Clip { id: 2, work: :take_weight(camera, 80), start: 3, minutes: 10 },
    Clip { id: 3, work: :slide(main_weight, to), start: 3, minutes: 10 },
    Clip { id: 4, work: :release(camera), start: 13, minutes: 4 },
    Clip { id: 5, work: :slide(main_weight, 1400), start: 13, minutes: 4 },
  ]
  Plan { ..Example.blank.plan(), clips }
}

test "a force that creeps past the brake's limit is one problem" {
  tab = open_job(paced_lift(-590))
  load = "It carries up to 812 N·m, and its limit is 800 N·m."
  expect listed(tab) == ["1 problem", "Brake overloaded", "4:58", load]
  expect tab.count(css(".overload")) == 1
  tab.click("Job sheet")
  expect tab.texts(css(".sheet-verdict p")) == ["At 4:58: Brake overloaded. {load}"]
  expect tab.count(css(".step-warning")) == 4
}

test "a force that hovers at the brake's limit is one problem, or none if it's never over" {
  var plan = paced_lift(-580)
  plan.setup.limits.brake = 795
  expect listed(open_job(plan))[..3] == ["1 problem", "Brake overloaded", "3:01"]
  plan.setup.limits.brake = 798
  expect listed(open_job(plan)) == clear
}

test "overloads that are a whole minute apart are two problems" {
  var plan = Example.blank.plan()
  plan.parts[main_weight - 1] = plan.parts[main_weight - 1].slid_to(700)
  plan.setup.limits.motor = 2000
  plan.clips = [Clip { id: 1, work: :tilt(10), start: 0, minutes: 1 }]
  expect open_job(plan).texts(css(".verdict, .finding :is(b, small)"))
    == ["2 problems", "Brake overloaded", "0:00", "Brake overloaded", "1:00"]
}

test "two lifts that touch are one overload of the hoist, which leads to the heavier" {
  tab = open_job(mended_swap())
  change_setting(tab, "Hoist (kg)", "100")
  expect listed(tab) == [
    "1 problem",
    "Hoist overloaded",
    "8:29",
    "It carries up to 180 kg, and its limit is 100 kg.",
  ]
  tab.click(css(".finding"))
  expect tab.texts(css(".gauge.over span, .clock b")) == ["180 kg of 100 kg", "14:59"]
  tab.click("Job sheet")
  expect column(tab, 3).map(work => work.contains("Hoist overloaded"))
    == List.filled_by(11, at => 3 <= at + 1 <= 8)
}
