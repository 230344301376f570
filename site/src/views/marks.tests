// Jobs whose weights are set by marks on their rails, on every screen.
import test_tabs { BrowserTab, css }
import ../examples { Example }
import ../rules/clip { Work }
import ../rules/fixtures { counterweight, instrument }
import ../rules/part { Part }
import ../rules/plan { Plan }
import ../rules/units { Limit, Millimeters }
import ../testing/sample_plans {
  camera, main_weight, mended_swap, new_job, removal, spectrograph, uncertain,
}
import ../testing/tab_helpers { change_setting, clear, column, listed, marks_field, open_job }

with test_tabs

// The spacing is typed in, so that Undo can take it back.
fn open_with_marks(plan: Plan, spacing: Int) -> BrowserTab {
  tab = open_job(plan)
  change_setting(tab, marks_field, "{spacing}")
  tab
}

// Goes to the sheet, and reads how the job ends.
fn ending(tab: BrowserTab) -> List<Text> {
  tab.click("Job sheet")
  tab.texts(css(".facts section:last-child p:not(.any-tilt)"))
}

test "a Balance goes to the marks, the job is checked there, and Undo brings back the millimeters" {
  tab = open_with_marks(mended_swap(), 50)
  expect listed(tab) == clear
  tab.click("Job sheet")
  expect column(tab, 3)[8]
    == "Slide these in order, and finish each before starting the next: Main weight from +1,400 mm to +750 mm (32:00 to 34:00); then Trim weight from −100 mm to −200 mm (34:00 to 36:00)."

  // That leaves 1.5 kg·m along and 1.2 across.
  expect column(tab, 5)[9..] == ["15 N·m", "19 N·m"]
  tab.click("Undo")
  expect ending(tab)[3..]
    == ["Main weight (150 kg): +760 mm along", "Trim weight (60 kg): −220 mm across"]
}

test "a suggested fix uses the marks, and what it leaves is checked against the limits" {
  tab = open_with_marks(Example.camera_swap.plan(), 100)
  expect tab.texts(css(".suggestion p"))
    == ["Main weight to +800 mm, Trim weight to −200 mm. That clears every problem."]
  tab.click("Balance at minute 32")
  tab.click("Job sheet")
  expect column(tab, 5)[9] == "59 N·m"
  change_setting(tab, "Motor (N·m)", "58")
  expect listed(tab) == [
    "1 problem",
    "Motor overloaded",
    "38:00",
    "It carries up to 59 N·m, and its limit is 58 N·m.",
  ]
  change_setting(tab, "Motor (N·m)", "59")
  expect listed(tab) == clear
}

test "the side view's dashed outlines are at the marks" {
  tab = open_with_marks(Example.camera_swap.plan(), 100)
  tab.type("Playhead", "1920")
  expect tab.texts(css(".weight-outline text")) == ["+800 mm"]
  outline = tab.attribute(css(".weight-outline:has(text)"), "transform")
  tab.click("Balance at minute 32")
  expect tab.attribute(css("[data-part='4']"), "transform") == outline
  expect tab.count(css(".weight-outline")) == 0
}

test "a weight that would balance halfway between two marks takes the shorter slide" {
  tab = open_with_marks(removal(), 160)
  expect listed(tab) == clear
  tab.click("Job sheet")
  expect column(tab, 3)[4] == "Slide Main weight from +1,400 mm to −320 mm."
  expect ending(tab)[0] == "Tilted 0°, with 118 N·m on the pin"
  expect ending(tab)[4] == "Trim weight (60 kg): −100 mm across"
}

test "a balanced telescope's weights stay between marks, and a typed Slide isn't rounded" {
  (work, instruction, spot) = each(
    (Work.balance(:every_tilt), "Check the balance. No counterweight is moved.", "+1,400"),
    (Work.slide(main_weight, 1363), "Slide Main weight from +1,400 mm to +1,363 mm.", "+1,363"),
  )
  tab = open_with_marks(new_job([work]), 300)
  tab.click("Job sheet")
  expect column(tab, 3) == [instruction]
  expect ending(tab)[3..]
    == ["Main weight (150 kg): {spot} mm along", "Trim weight (60 kg): −100 mm across"]
}

const light = Part { ..counterweight(2, 20.0, 1000), name: "Light" }
const heavy = Part { ..counterweight(3, 200.0, 1000), name: "Heavy" }

// One Balance, for a structure of 1,000 kg that's this far ahead of the axis.
fn nose_heavy_job(along: Millimeters, weights: [Part], brake: Limit) -> Plan {
  var plan = new_job([:balance(:every_tilt)])
  plan.setup.limits.brake = brake
  plan.parts = [Part { ..instrument(1, 1000.0, along), role: :structure }] + weights
  plan
}

test "a lighter weight makes up what the marks leave of a heavier one's" {
  (spacing, light_spot, heavy_spot) = each((100, "−400", "−500"), (1, "0", "−540"))
  expect ending(open_with_marks(nose_heavy_job(108, [light, heavy], 2000), spacing)) == [
    "Tilted 0°, with 0 N·m on the brake",
    "Light (20 kg): {light_spot} mm along",
    "Heavy (200 kg): {heavy_spot} mm along",
  ]
}

test "the order of the parts list can decide whether a Balance overloads the brake" {
  // It starts with 112 kg·m. Light's slide adds 8, which makes 1,176.8 N·m if it goes first.
  tab = open_with_marks(nose_heavy_job(112, [light, heavy], 1150), 100)
  expect listed(tab) == [
    "1 problem",
    "Brake overloaded",
    "1:20",
    "It carries up to 1,177 N·m, and its limit is 1,150 N·m.",
  ]
  tab.click("Job sheet")
  expect tab.texts(css(".instruction p"))[0].cut_text("next: ").1
    == "Light from 0 mm to +400 mm (0:00 to 2:00); then Heavy from 0 mm to −600 mm (2:00 to 4:00)."

  reordered = open_with_marks(nose_heavy_job(112, [heavy, light], 1150), 100)
  expect listed(reordered) == clear
  expect ending(reordered)[1..] == ["Heavy (200 kg): −600 mm along", "Light (20 kg): +400 mm along"]
}

fn uncertain_swap() -> Plan {
  uncertain(mended_swap(), [(camera, 10.0), (spectrograph, 17.0)], is_measured: true)
}

test "what the marks leave is added to the worst case" {
  expect listed(open_with_marks(uncertain_swap(), 1)) == clear
  expect listed(open_with_marks(uncertain_swap(), 50)) == [
    "1 problem",
    "Motor overloaded",
    "38:00",
    "It carries up to 405 N·m (16 N·m as entered), and its limit is 400 N·m. The part to weigh is Spectrograph.",
  ]
}

test "the sheet gives the spacing only if it's over 1" {
  spacing = each(2, 50)
  tab = open_with_marks(mended_swap(), spacing)
  tab.click("Job sheet")
  expect tab.texts(css(".marks")) == [
    "Rail marks are every {spacing} mm, measured from the tilt axis. Set each weight just where its step says, with no rounding.",
  ]
  tab.click("Undo")
  expect not tab.screen().contains("mark")
}

test "a Balance that only the marks hold back doesn't say that no slide could help" {
  var plan = new_job([:balance(:every_tilt)])
  plan.parts[main_weight - 1].position.along = 1350
  tab = open_with_marks(plan, 300)
  tab.click("Balance: every tilt, minute 0 to 4")
  expect tab.texts(css(".editor .note"))
    == ["As this clip starts, no counterweight can improve the balance by moving to a mark."]
}

test "the playhead says “as entered” just where the tube is in balance and the worst case isn't" {
  (spacing, second, words) = each(
    (1, 2220, "In balance as entered at 0°. The brake has it."),
    (1, 0, "In balance at 40°. The motor has it."),
    (50, 2220, "Tail-heavy at 0°. The brake has it."),
  )
  tab = open_with_marks(uncertain_swap(), spacing)
  tab.type("Playhead", "{second}")
  expect tab.texts(css(".reading p:not(.entered)")) == [words]
}
