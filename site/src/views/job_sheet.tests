import test_tabs { css, open_tab }
import ../examples { Example }
import ../rules/clip { Work }
import ../rules/fixtures { Few, plan_of, plan_with }
import ../rules/plan { Plan }
import ../rules/units { Degrees }
import ../testing/sample_plans { mended_swap }
import ../testing/tab_helpers { column, open_sheet, peaks }

with test_tabs

test "the sheet gives each step in order, with its holder, its peak and the weights' positions" {
  tab = open_tab("/")
  tab.click("Balance at minute 32")
  tab.click("Job sheet")
  expect tab.is_visible("No problems were found with the entered weights and limits.")
  expect column(tab, 2)[7..] == ["28–32", "32–36", "36–38", "38–42"]
  expect column(tab, 3)[2] == "Hook on to Camera, and take 90% of its weight (162 kg)."
  expect column(tab, 3)[8]
    == "Slide these in order, and finish each before starting the next: Main weight from +1,400 mm to +760 mm (32:00 to 34:00); then Trim weight from −100 mm to −220 mm (34:00 to 36:00)."
  expect column(tab, 4).join(" ") == "Motor Brake Pin Pin Pin Pin Pin Pin Pin Brake Motor"
  expect peaks(tab, 5) == "0 0 2,384 2,648 2,648 2,648 2,648 2,648 942 0 0"
  expect tab.texts(css(".facts section:first-child p"))
    == ["Motor: 400 N·m", "Brake: 800 N·m", "Pin: 3,500 N·m", "Hoist: 250 kg"]
  expect tab.texts(css(".facts section:last-child p")) == [
    "Tilted 70°, with 0 N·m on the brake",
    "Camera (180 kg): on the floor",
    "Spectrograph (120 kg): on the telescope",
    "Main weight (150 kg): +760 mm along",
    "Trim weight (60 kg): −220 mm across",
    "Largest force at any tilt: 0 N·m at 0°",
  ]
}

test "an unsafe job's sheet says so at the top, and at just the steps concerned" {
  tab = open_sheet(Example.camera_swap.plan())
  expect tab.is_visible("Don't work from this sheet. It has 3 problems.")
  expect tab.count(css(".step-warning")) == 3
  expect column(tab, 3)[8].contains("Pin pulled out of balance. The imbalance is 942 N·m")
  expect column(tab, 3)[9].contains("Motor overloaded.")
}

test "steps that overlap say so" {
  work = column(open_sheet(Example.no_pin.plan()), 3)
  expect work[1] == "Slide Main weight from +1,400 mm to −400 mm. Keep pace with step 1."
  expect work[2] == "Unbolt Camera, easing all of its weight onto the hoist."
}

test "a counterweight that's left hooked on is listed with its position" {
  tab = open_sheet(plan_of([:slide(2, 100), :take_weight(2, 10)]))
  expect tab.is_visible("Weight 2 (200 kg): +100 mm along, and still hooked to the hoist")
}

test "the sheet has every step of the fullest job" {
  plan = plan_with(List.filled_by(120, at => (Work.tilt(at % 90), at, 1)))
  expect column(open_sheet(plan), 1).size == 120
}

test "an empty job's sheet says what to do" {
  expect open_sheet(plan_of([])).is_visible("There are no steps yet. Add clips on the Plan screen.")
}

// The Main weight is 700 mm short, which is 150 kg × 0.7 m × 9.80665, or 1,029.7 N·m, when level.
fn tail_heavy_job(first_tilt: Degrees, works: [Work]) -> Plan {
  var plan = Plan { ..Example.blank.plan(), clips: plan_of(works).clips }
  plan.parts[3] = plan.parts[3].slid_to(700)
  plan.setup.limits.motor = 2000
  plan.setup.first_tilt = first_tilt
  plan
}

const brake_warning = "Brake overloaded. It carries up to 1,030 N·m, and its limit is 800 N·m."

test "a job that starts on an overloaded brake isn't clear, though the motor takes over at once" {
  tab = open_sheet(tail_heavy_job(0, [:tilt(90)]))
  expect tab.texts(css(".sheet-verdict > *"))
    == ["Don't work from this sheet. It has 1 problem.", "At 0:00: {brake_warning}"]
  expect tab.texts(css(".step-warning")) == ["⚠ {brake_warning}"]
}

test "an overload between two tilts is put on the step that sets the brake, and can be looked at" {
  tab = open_sheet(tail_heavy_job(90, [:tilt(0), :tilt(90)]))
  expect column(tab, 3).map(work => work.contains(brake_warning)) == [true, false]
  tab.click("Plan")
  tab.click(css(".finding b", text: "Brake overloaded"))
  expect tab.texts(css(".reading p, .gauge.over b, .clock b"))
    == ["Tail-heavy at 0°. The brake can't hold it.", "Brake", "2:00"]
}

test "every part has a name of its own, which is the same on every screen" (names: [Few; 4]) {
  var plan = Example.blank.plan()
  for at, pick in names {
    plan.parts[at + 1].name = ["Weight", "weight", "Weight #1", "Camera"][pick]
  }

  tab = open_sheet(plan)
  shown =
    tab.texts(css(".facts section:last-child p"))[1..5].map(line => copy line.cut_text(" (").0)
  expect Set.of(shown.map(name => name.lower_ascii())).size == 4
  tab.click("Plan")
  expect tab.texts(css(".part text")) == shown
  expect tab.texts(css(".ledger span:first-child"))[1..] == shown
  tab.click("Add to Hoist")
  tab.click("Add Take weight")
  expect shown.all(name => tab.count(css("option", text: name)) == 1)
  expect tab.texts(css(".clip small")) == [shown[0]]
  tab.click("Parts and limits")
  expect tab.texts(css("tbody b"))[1..] == shown
}

// Gives what step 9 then calls the two weights.
fn rename_trim_weight(name: Str) -> List<Text> {
  tab = open_sheet(mended_swap())
  tab.click("Parts and limits")
  tab.click("Change Trim weight")
  tab.type("Name", name)
  tab.click("Save part")
  tab.click("Job sheet")
  slides = column(tab, 3)[8].cut_text("next: ").1 else panic("step 9 has two slides")
  slides.split_text("; then ").map(slide => copy slide.cut_text(" from ").0)
}

test "two weights whose names read the same are numbered" {
  names = rename_trim_weight(each("Main  weight", "Main\u{a0}weight", "Main weight\u{200b}"))
  expect names[0] == "Main weight #1" and names[1].ends_with(" #2")
}

test "a weight whose name only begins like another's isn't numbered" {
  expect rename_trim_weight("Main weight B") == ["Main weight", "Main weight B"]
}
