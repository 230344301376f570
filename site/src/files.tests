import test_tabs { BrowserTab, css, open_tab }
import ./rules/clip { Clip }
import ./testing/sample_plans { main_weight }
import ./testing/tab_helpers { clear, column, enter, listed, marks_field, open_parts, saved_job }

with test_tabs

fn open_text(tab: BrowserTab, text: Str) {
  tab.add_file("job.json", "application/json", text.bytes)
  tab.type(css("input[type=file]"), "job.json")
}

test "a saved file opens as the same job in another browser" {
  tab = open_tab("/")
  tab.click("Balance at minute 32")
  tab.click("Save")
  other = open_tab("/", browser: "colleague")
  open_text(other, tab.downloads()[0].text())
  expect other.is_visible("Balance: every tilt, minute 32 to 36")
  expect saved_job(other) == saved_job(tab)
}

test "a file that breaks a rule is refused" {
  good = json.encode(Example.no_pin.plan())
  (from, to) = each(
    (`"along":1400`, `"along":1901`),
    (`"id":3`, `"id":2`),
    (`"minutes":5`, `"minutes":480`),
    (`"place":"set_down"`, `"place":{"on_hoist":0}`),
    ("setup", "junk"),
    (`"mass":180.0,"tolerance":0.0`, `"mass":180.0,"tolerance":180.0`),
    (`"mass":180.0,"tolerance":0.0`, `"mass":180.0,"tolerance":-1.0`),
    (`"mass":180.0,"tolerance":0.0`, `"mass":180.0,"tolerance":0.05`),
    (`"mark_spacing":1`, `"mark_spacing":0`),
    (`"mark_spacing":1`, `"mark_spacing":501`),
    (`"mark_spacing":1`, `"mark_spacing":-10`),
    (`"mark_spacing":1`, `"mark_spacing":2.5`),
    (`"mark_spacing":1`, `"mark_spacing":null`),
    (`"mark_spacing":1`, `"mark_spacing":"50"`),
  )
  expect good.contains(from)
  tab = open_tab("/")
  open_text(tab, good.replace(from, to))
  expect tab.is_visible("That file isn't a job that this page can read.")
    and tab.is_disabled("Undo")
}

test "an example replaces someone's own work only if they agree, and Undo brings that back" {
  tab = open_tab("/")
  tab.click("Balance at minute 32")
  for (answer, clips) in [("Cancel", 11), ("Replace", 0)] {
    tab.click("Examples")
    tab.click("New job")
    tab.click(answer)
    expect tab.count(css(".clip")) == clips
  }

  tab.click("Undo")
  expect tab.count(css(".clip")) == 11
}

test "a safe job can be built from nothing, one clip after another" {
  tab = open_tab("/")
  tab.click("Examples")
  tab.click("New job")
  for (lane, work) in [
    ("Pin", "Insert pin"), ("Hoist", "Take weight"), ("Bolts", "Unbolt"), ("Hoist", "Set down"),
    ("Weights", "Balance"), ("Pin", "Pull pin"), ("Tilt", "Tilt"),
  ] {
    tab.click("Add to {lane}")
    tab.click("Add {work}")
  }

  expect tab.texts(css(".verdict, .reading p, .clock"))
    == ["No problems found", "In balance at 90°. The brake has it.", "25:00 / 25:00"]
}

test "a file whose tube starts on the floor is drawn, and the sheet says where that is" {
  var plan = Example.blank.plan()
  plan.parts[0].place = :set_down
  tab = open_tab("/")
  open_text(tab, json.encode(plan))
  expect tab.count(css(".part")) == 5
  tab.click("Job sheet")
  expect tab.count(css("p", text: "Tube and mirrors (2,400 kg): on the floor")) == 2
}

test "a file with too small a share to unbolt opens, with that share as it was entered" {
  var plan = Example.upright_trap.plan()
  plan.clips[1].work = :take_weight(2, 50)
  tab = open_tab("/")
  open_text(tab, json.encode(plan))
  tab.click("Take weight: Camera, minute 2 to 6")
  expect tab.value("Hoist takes (%)") == "50"
  expect tab.texts(css(".tone-bolts .skipped b")) == ["Unbolt"]
}

test "clips that start in the same minute go in the order of the file" {
  lift = Clip { id: 1, work: :take_weight(main_weight, 10), start: 0, minutes: 4 }
  balance = Clip { id: 2, work: :balance(:every_tilt), start: 0, minutes: 4 }
  release = Clip { id: 3, work: :release(main_weight), start: 4, minutes: 4 }
  var plan = Example.blank.plan()
  plan.parts[main_weight - 1].position.along = 1300
  tab = open_tab("/")
  if each(true, false) {
    open_text(tab, json.encode(Plan { ..plan, clips: [lift, balance, release] }))
    expect listed(tab) == clear
    tab.click("Job sheet")
    expect column(tab, 3)[1]
      == "Check the balance. No counterweight is moved. Keep pace with step 1."
  } else {
    open_text(tab, json.encode(Plan { ..plan, clips: [balance, lift, release] }))
    expect tab.texts(css(".verdict, .finding b")) == [
      "2 problems",
      "“Take weight: Main weight” can't be done",
      "“Release: Main weight” can't be done",
    ]
    tab.click("Job sheet")
    expect column(tab, 3)[0] == "Slide Main weight from +1,300 mm to +1,400 mm."
  }
}

test "a saved file keeps its tolerances and its measured start" {
  tab = open_parts()
  tab.click("The starting balance was measured")
  tab.click("Change Camera")
  tab.type("Give or take (kg)", "10.5")
  tab.click("Save part")
  tab.click("Save")
  other = open_tab("/", browser: "colleague")
  open_text(other, tab.downloads()[0].text())
  other.reload()
  other.click("Parts and limits")
  expect other.is_visible("180 kg ± 10.5 kg")
  expect other.is_checked("The starting balance was measured")
}

test "a file that leaves out the tolerances and the measured start opens with neither" {
  older = json.encode(Example.upright_trap.plan())
    .replace(`"tolerance":0.0,`, "")
    .replace(`,"is_start_measured":false`, "")
  expect not older.contains("tolerance") and not older.contains("measured")
  tab = open_tab("/")
  open_text(tab, older)
  expect tab.texts(css(".finding span")) == [
    "It carries up to 2,489 N·m, and its limit is 400 N·m.",
    "It carries up to 2,489 N·m, and its limit is 800 N·m.",
  ]
  tab.click("Parts and limits")
  expect not tab.is_checked("The starting balance was measured")
}

test "a saved file keeps its marks' spacing, and one that leaves it out opens with 1" {
  tab = open_parts()
  enter(tab, marks_field, "50")
  tab.click("Save")
  other = open_tab("/", browser: "colleague")
  other.click("Parts and limits")
  open_text(other, tab.downloads()[0].text())
  expect other.value(marks_field) == "50"

  older = json.encode(Example.upright_trap.plan()).replace(`,"mark_spacing":1`, "")
  expect not older.contains("mark")
  open_text(other, older)
  other.click("Replace")
  expect other.value(marks_field) == "1"
  other.click("Job sheet")
  expect other.is_visible("Take the camera off while upright")
  expect not other.screen().contains("mark")
}
