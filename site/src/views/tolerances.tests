// Jobs whose weights aren't known exactly, on every screen.
import test_tabs { BrowserTab, css }
import ../examples { Example }
import ../rules/fixtures { instrument }
import ../rules/part { Part, PartId }
import ../rules/plan { Plan }
import ../rules/units { Tolerance }
import ../testing/sample_plans {
  camera, main_weight, mended_swap, removal, spectrograph, uncertain,
}
import ../testing/tab_helpers { clear, column, listed, open_job, open_parts, open_sheet, peaks }

with test_tabs

const both_instruments: List<(PartId, Tolerance)> = [(camera, 10.0), (spectrograph, 20.0)]

const motor_problem: List<Text> = [
  "1 problem",
  "Motor overloaded",
  "38:00",
  "It carries up to 432 N·m (0 N·m as entered), and its limit is 400 N·m. The part to weigh is Spectrograph.",
]

test "a measured start puts the camera's error on the motor once the camera is off" {
  expect listed(open_job(uncertain(mended_swap(), both_instruments))) == clear
  expect listed(open_job(uncertain(mended_swap(), both_instruments, is_measured: true)))
    == motor_problem
  expect listed(
    open_job(uncertain(mended_swap(), [(camera, 10.0), (spectrograph, 17.0)], is_measured: true))
  ) == clear
}

test "the pull, the brake and the motor are each checked against the worst case" {
  var plan = mended_swap()
  load = "up to 854 N·m (0 N·m as entered)"
  expect open_job(uncertain(plan, [(spectrograph, 60.0)])).texts(css(".finding span")) == [
    "The imbalance is {load}, and the brake holds only 800 N·m. The part to weigh is Spectrograph.",
    "It carries {load}, and its limit is 800 N·m. The part to weigh is Spectrograph.",
    "It carries {load}, and its limit is 400 N·m. The part to weigh is Spectrograph.",
  ]
  (plan.setup.limits.motor, plan.setup.limits.brake) = (854, 854)
  expect listed(open_job(uncertain(plan, [(spectrograph, 60.0)]))) == clear
  plan.setup.limits.brake = 853
  expect open_job(uncertain(plan, [(spectrograph, 60.0)])).texts(css(".finding b"))
    == ["Pin pulled out of balance", "Brake overloaded"]
}

test "the pin is checked against the worst case" {
  var plan = mended_swap()
  plan.setup.limits.pin = 2795
  expect listed(open_job(uncertain(plan, [(camera, 10.0)], is_measured: true))) == clear
  plan.setup.limits.pin = 2794
  expect open_job(uncertain(plan, [(camera, 10.0)], is_measured: true)).texts(css(".finding span"))
    == [
      "It carries up to 2,795 N·m (2,648 N·m as entered), and its limit is 2,794 N·m. The part to weigh is Camera.",
    ]
}

test "a suggested fix is judged by the worst case" {
  tab = open_job(uncertain(Example.camera_swap.plan(), both_instruments, is_measured: true))
  expect listed(tab)[..4] == [
    "3 problems",
    "Pin pulled out of balance",
    "32:00",
    "The imbalance is up to 1,373 N·m (942 N·m as entered), and the brake holds only 800 N·m. The part to weigh is Spectrograph.",
  ]
  expect tab.texts(css(".suggestion p"))
    == ["Main weight to +760 mm, Trim weight to −220 mm. That leaves 1 problem."]
  tab.click("Balance at minute 32")
  expect listed(tab) == motor_problem
}

test "a pinned ending is checked against the worst case" {
  tolerances: List<(PartId, Tolerance)> = [(camera, 10.0), (main_weight, 5.0)]
  var plan = removal()
  plan.setup.limits.brake = 235
  expect listed(open_job(uncertain(plan, tolerances, is_measured: true))) == [
    "1 problem",
    "Ends pinned out of balance",
    "19:00",
    "The imbalance is up to 236 N·m (0 N·m as entered), and the brake holds only 235 N·m. The part to weigh is Camera.",
  ]
  expect listed(open_job(uncertain(plan, tolerances))) == clear
  plan.setup.limits.brake = 236
  tab = open_job(uncertain(plan, tolerances, is_measured: true))
  expect listed(tab) == clear
  tab.click("Job sheet")
  expect tab.is_visible("Slide Main weight from +1,400 mm to −400 mm.")
}

test "the hoist is checked against the heaviest weight, whether or not the start was measured" {
  is_measured = each(false, true)
  var plan = removal()
  plan.setup.limits.hoist = 190.0
  expect listed(open_job(uncertain(plan, [(camera, 10.0)], is_measured: is_measured))) == clear
  expect open_job(uncertain(plan, [(camera, 10.1)], is_measured: is_measured))
      .texts(css(".finding span"))
    == ["It carries up to 190.1 kg (180 kg as entered), and its limit is 190 kg."]
}

fn seesaw(brake: Int) -> Plan {
  var plan = Example.blank.plan()
  plan.setup.limits.brake = brake
  plan.parts = [
    Part { ..instrument(1, 100.0, 1000), name: "A", tolerance: 5.0 },
    Part { ..instrument(2, 100.0, -1000), name: "B", tolerance: 5.0 },
  ]
  plan
}

test "errors on both sides of the axis add up, and a tie names the first part" {
  expect open_job(seesaw(98)).texts(css(".finding span")) == [
    "It carries up to 99 N·m (0 N·m as entered), and its limit is 98 N·m. The part to weigh is A.",
  ]
  expect listed(open_job(seesaw(99))) == clear
  expect listed(open_job(uncertain(seesaw(0), [], is_measured: true))) == clear
}

test "a problem gives one figure and no part to weigh, if the tolerances don't change that figure" {
  // The tube's 0.1 kg adds less than 0.1 N·m to the 941.4.
  expect listed(open_job(uncertain(Example.camera_swap.plan(), [(1, 0.1)])))
    == listed(open_job(uncertain(Example.camera_swap.plan(), [], is_measured: true)))
}

fn under_playhead(tab: BrowserTab, second: Int) -> List<Text> {
  tab.type("Playhead", "{second}")
  tab.texts(css(".reading :is(strong, span, p)"))
}

test "the playhead, the side view and the start's caption give both forces" {
  tab = open_job(uncertain(mended_swap(), both_instruments))
  expect under_playhead(tab, 0) == [
    "113 N·m",
    "at worst",
    "0 N·m as entered",
    "In balance as entered at 40°. The motor has it.",
  ]
  expect tab.texts(css(".force")) == ["113 N·m at worst", "0 N·m as entered"]
  tab.click("Parts and limits")
  expect tab.texts(css("figcaption b"))
    == ["In balance, 0 N·m on the brake as entered, and 113 N·m at worst"]
  tab.click("The starting balance was measured")
  tab.click("Plan")
  expect under_playhead(tab, 0)[..3] == ["0 N·m", "at worst", "0 N·m as entered"]
}

test "the worst case follows each part's error from the start of a job to its end" {
  tab = open_job(uncertain(removal(), [(camera, 10.0), (main_weight, 5.0)]))
  expect [0, 1140].map(second => under_playhead(tab, second)[0]) == ["216 N·m", "20 N·m"]
  expect tab.texts(css(".place"))[3] == "150 kg on telescope"
  expect under_playhead(open_job(seesaw(99)), 0)[..3] == ["99 N·m", "at worst", "0 N·m as entered"]
}

test "the gauges and the colors go by the worst case, in which the tube could swing either way" {
  tab = open_job(uncertain(mended_swap(), both_instruments, is_measured: true))

  // The errors are 44 kg·m along and 1.2 across, which add most at 1.6°.
  tab.click(css(".finding b", text: "Motor overloaded"))
  expect tab.texts(css(".reading.over :is(strong, p)"))
    == ["432 N·m", "0 N·m as entered", "In balance as entered at 2°. The motor may not hold it."]
  expect tab.texts(css(".gauge.over > :is(b, span)")) == ["Motor", "up to 432 of 400 N·m"]
  expect tab.texts(css(".device.over, .force.over")) == ["Motor", "432 N·m at worst"]
  expect tab.count(css(".swing")) == 2 and tab.count(css(".swing.nose-down")) == 1
}

test "the hoist's gauge has the heaviest weight, and “Where the weight is” the entered one" {
  var plan = removal()
  plan.setup.limits.hoist = 190.0
  tab = open_job(uncertain(plan, [(camera, 10.1)], is_measured: each(false, true)))
  tab.type("Playhead", "720")
  expect tab.texts(css(".gauge.over span")) == ["up to 190.1 kg of 190 kg"]
  expect tab.texts(css(".totals dd"))[1] == "180 kg"
  expect tab.texts(css(".place"))[1] == "180 kg on hoist"
}

test "the chart draws both forces to the worst case's scale, and says which is which" {
  tab = open_job(uncertain(mended_swap(), both_instruments, is_measured: true))
  expect tab.texts(css(".legend span"))
    == ["at worst", "2,795 N·m", "as entered", "2,648 N·m", "limit"]

  // The peak is drawn 90 units above the baseline at 99, so 2,648 N·m is 85.3 above it, and 432 is
  // 13.9.
  worst = tab.attribute(css(".chart .tone-pin polyline:not(.entered)"), "points") else ""
  entered = tab.attribute(css(".chart .tone-pin polyline.entered"), "points") else ""
  expect worst.contains(" 900,9.0 ") and worst.ends_with(" 2159,85.1")
  expect entered.contains(" 900,13.7 ") and entered.ends_with(" 2159,99.0")
  expect open_job(uncertain(mended_swap(), [], is_measured: true)).count(css(".entered")) == 0
}

const checked =
  "This job was checked for the worst case, with each weight anywhere within its tolerance."

test "the sheet gives both peaks for each step, and balances by the entered weights" {
  tab = open_sheet(uncertain(mended_swap(), both_instruments))
  expect tab.texts(css("th"))[4..] == ["Peak as entered", "Peak at worst"]
  expect peaks(tab, 5) == "0 0 2,384 2,648 2,648 2,648 2,648 2,648 942 0 0"
  expect peaks(tab, 6) == "148 148 2,398 2,648 2,648 2,648 2,648 2,648 1,226 285 285"
  expect column(tab, 3)[8].contains("Main weight from +1,400 mm to +760 mm")
  expect column(tab, 3)[8].contains("Trim weight from −100 mm to −220 mm")
  expect tab.texts(css(".instruction p"))[2]
    == "Hook on to Camera, and take 90% of its weight (162 kg as entered, but anywhere from 153 kg to 171 kg)."
  expect tab.texts(css(".allowances p")) == [checked]
}

test "with a measured start, the sheet tells the crew to confirm it" {
  tab = open_sheet(
    uncertain(mended_swap(), [(camera, 10.0), (spectrograph, 17.0)], is_measured: true)
  )
  expect peaks(tab, 6) == "0 0 2,516 2,795 2,795 2,795 2,795 2,795 1,331 389 389"
  expect tab.texts(css(".allowances p"))[0] == checked
  expect tab.texts(css(".allowances b")) == ["Before step 1, confirm the starting balance."]
}

test "the sheet shows every tolerance, even a fixed structure's" {
  tab = open_sheet(uncertain(removal(), [(1, 100.0), (camera, 10.5)]))

  // The tube's 100 kg is 37 mm from the axis, which is 36.3 N·m.
  expect tab.texts(css(".facts section:last-child p"))[..4] == [
    "Tilted 0°, with 0 N·m on the pin as entered, and 37 N·m at worst",
    "Tube and mirrors (2,400 kg ± 100 kg): on the telescope",
    "Camera (180 kg ± 10.5 kg): on the floor",
    "Spectrograph (120 kg): on the floor",
  ]
}

test "the sheet gives a part's tolerance at both the start and the end" {
  tab = open_sheet(uncertain(mended_swap(), [(camera, 10.0)]))
  expect tab.texts(css(".facts section:nth-child(2) > *"))[..3] == [
    "At the start",
    "Tilted 40°, with 0 N·m on the brake as entered, and 113 N·m at worst",
    "Camera (180 kg ± 10 kg): on the telescope",
  ]
  expect tab.texts(css(".facts section:last-child > *"))[..3] == [
    "At the end",
    "Tilted 70°, with 0 N·m on the brake as entered, and 0 N·m at worst",
    "Camera (180 kg ± 10 kg): on the floor",
  ]
}

test "with no tolerances, a measured start changes nothing in the plan or on the sheet" {
  plan = each(Example.all).plan()
  (off, on) = (open_job(plan).screen(), open_job(uncertain(plan, [], is_measured: true)))
  expect on.screen() == off
  on.click("Job sheet")
  sheet = on.screen()
  expect on.texts(css("th"))[4..] == ["Peak force"] and not sheet.contains("worst")
  unmeasured = open_job(plan)
  unmeasured.click("Job sheet")
  expect unmeasured.screen() == sheet
}

test "the sheet goes back to one peak when the last tolerance is undone" {
  tab = open_parts()
  tab.click("Change Camera")
  tab.type("Give or take (kg)", "10")
  tab.click("Save part")
  tab.click("Job sheet")
  expect tab.count(css("th")) == 6 and tab.is_visible(checked)
  tab.click("Undo")
  expect tab.texts(css("th"))[4..] == ["Peak force"] and not tab.is_visible(checked)
}
