// Jobs whose weights aren't known exactly, on every screen.
import json
import test_tabs { BrowserTab, css, open_tab }
import ../examples { Example }
import ../rules/edits
import ../rules/clip { Work }
import ../rules/fixtures { instrument }
import ../rules/part { Part, PartId }
import ../rules/plan { Plan }
import ../rules/units { Tolerance }

with test_tabs

const camera = 2
const spectrograph = 3
const main_weight = 4

fn with_clip(plan: Plan, work: Work, start: Int) -> Plan {
  (longer, _) = edits.inserted(plan, work, start) else panic("there's room")
  longer
}

fn mended_swap() -> Plan {
  with_clip(Example.camera_swap.plan(), :balance(:every_tilt), 32)
}

fn removal() -> Plan {
  works: List<Work> = [
    :insert_pin,
    :take_weight(camera, 90),
    :unbolt(camera),
    :set_down(camera),
    :balance(:every_tilt),
  ]
  var plan = Example.blank.plan()
  for work in works { plan = with_clip(plan, work, plan.end()) }
  plan
}

fn open_job(job: Plan, tolerances: [(PartId, Tolerance)], is_measured: Bool = false) -> BrowserTab {
  var plan = job
  plan.setup.is_start_measured = is_measured
  for (id, tolerance) in tolerances { plan.parts[id - 1].tolerance = tolerance }
  tab = open_tab("/")
  tab.store(:local, "telescope-job", json.encode(plan))
  tab
}

fn listed(tab: BrowserTab) -> List<Text> { tab.texts(css(".verdict, .finding > *")) }

const both_instruments: List<(PartId, Tolerance)> = [(camera, 10.0), (spectrograph, 20.0)]
const clear: List<Text> = ["No problems found"]

const motor_problem: List<Text> = [
  "1 problem",
  "Motor overloaded",
  "38:00",
  "It carries up to 432 N·m (0 N·m as entered), and its limit is 400 N·m. The part to weigh is Spectrograph.",
]

test "a measured start puts the camera's error on the motor once the camera is off" {
  expect listed(open_job(mended_swap(), both_instruments)) == clear
  expect listed(open_job(mended_swap(), both_instruments, is_measured: true)) == motor_problem
  expect listed(open_job(mended_swap(), [(camera, 10.0), (spectrograph, 17.0)], is_measured: true))
    == clear
}

test "the pull, the brake and the motor are each checked against the worst case" {
  var plan = mended_swap()
  load = "up to 854 N·m (0 N·m as entered)"
  expect open_job(plan, [(spectrograph, 60.0)]).texts(css(".finding span")) == [
    "The imbalance is {load}, and the brake holds only 800 N·m. The part to weigh is Spectrograph.",
    "It carries {load}, and its limit is 800 N·m. The part to weigh is Spectrograph.",
    "It carries {load}, and its limit is 400 N·m. The part to weigh is Spectrograph.",
  ]
  (plan.setup.limits.motor, plan.setup.limits.brake) = (854, 854)
  expect listed(open_job(plan, [(spectrograph, 60.0)])) == clear
  plan.setup.limits.brake = 853
  expect open_job(plan, [(spectrograph, 60.0)]).texts(css(".finding b"))
    == ["Pin pulled out of balance", "Brake overloaded"]
}

test "the pin is checked against the worst case" {
  var plan = mended_swap()
  plan.setup.limits.pin = 2795
  expect listed(open_job(plan, [(camera, 10.0)], is_measured: true)) == clear
  plan.setup.limits.pin = 2794
  expect open_job(plan, [(camera, 10.0)], is_measured: true).texts(css(".finding span")) == [
    "It carries up to 2,795 N·m (2,648 N·m as entered), and its limit is 2,794 N·m. The part to weigh is Camera.",
  ]
}

test "a suggested fix is judged by the worst case" {
  tab = open_job(Example.camera_swap.plan(), both_instruments, is_measured: true)
  expect listed(tab)[..4] == [
    "3 problems",
    "Pin pulled out of balance",
    "32:00",
    "The imbalance is up to 1,373 N·m (942 N·m as entered), and the brake holds only 800 N·m. The part to weigh is Spectrograph.",
  ]
  expect tab.texts(css(".suggestion p"))
    == ["Main weight to +760 mm, Trim weight to −220 mm. That leaves 1 problem."]
  tab.click("Balance at minute 32")
  expect listed(tab) == motor_problem
}

test "a pinned ending is checked against the worst case" {
  tolerances: List<(PartId, Tolerance)> = [(camera, 10.0), (main_weight, 5.0)]
  var plan = removal()
  plan.setup.limits.brake = 235
  expect listed(open_job(plan, tolerances, is_measured: true)) == [
    "1 problem",
    "Ends pinned out of balance",
    "19:00",
    "The imbalance is up to 236 N·m (0 N·m as entered), and the brake holds only 235 N·m. The part to weigh is Camera.",
  ]
  expect listed(open_job(plan, tolerances)) == clear
  plan.setup.limits.brake = 236
  expect listed(open_job(plan, tolerances, is_measured: true)) == clear
}

test "the hoist is checked against the heaviest weight, whether or not the start was measured" {
  is_measured = each(false, true)
  var plan = removal()
  plan.setup.limits.hoist = 190.0
  expect listed(open_job(plan, [(camera, 10.0)], is_measured: is_measured)) == clear
  expect open_job(plan, [(camera, 10.1)], is_measured: is_measured).texts(css(".finding span"))
    == ["It carries up to 190.1 kg (180 kg as entered), and its limit is 190 kg."]
}

fn seesaw(brake: Int) -> Plan {
  var plan = Example.blank.plan()
  plan.setup.limits.brake = brake
  plan.parts = [
    Part { ..instrument(1, 100.0, 1000), name: "A", tolerance: 5.0 },
    Part { ..instrument(2, 100.0, -1000), name: "B", tolerance: 5.0 },
  ]
  plan
}

test "errors on both sides of the axis add up, and a tie names the first part" {
  expect open_job(seesaw(98), []).texts(css(".finding span")) == [
    "It carries up to 99 N·m (0 N·m as entered), and its limit is 98 N·m. The part to weigh is A.",
  ]
  expect listed(open_job(seesaw(99), [])) == clear
  expect listed(open_job(seesaw(0), [], is_measured: true)) == clear
}

test "a problem reads as it always has if the tolerances don't change its figure" {
  // The tube's 0.1 kg adds less than 0.1 N·m to the 941.4.
  expect listed(open_job(Example.camera_swap.plan(), [(1, 0.1)]))
    == listed(open_job(Example.camera_swap.plan(), [], is_measured: true))
}
