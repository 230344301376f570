// The job that README.md takes a newcomer through. If this changes, change that too.
import test_tabs { css, open_tab }
import ./testing/tab_helpers { clear, column, enter, listed }

test "README.md's example goes from the parts to the sheet as it says" with test_tabs {
  tab = open_tab("/")
  for control in ["Examples", "New job", "Parts and limits"] { tab.click(control) }
  enter(tab, "Title", "Take the camera off")
  tab.click("Add part")
  tab.type("Name", "Finder")
  tab.type("Weight (kg)", "10")
  tab.type("Along the tube (mm)", "1500")
  tab.click("Save part")

  // The finder adds 15 kg·m, and taking the camera off adds 270 more.
  expect tab.texts(css("figcaption b")) == ["Nose-heavy, 148 N·m on the brake"]
  tab.click("Plan")
  for (lane, work) in [("Hoist", "Take weight"), ("Bolts", "Unbolt"), ("Hoist", "Set down")] {
    tab.click("Add to {lane}")
    tab.click("Add {work}")
  }

  expect tab.texts(css(".verdict, .finding :is(b, span)"))
    == ["1 problem", "Brake overloaded", "It carries up to 2,795 N·m, and its limit is 800 N·m."]
  tab.click("Insert pin at minute 0")
  expect tab.texts(css(".verdict, .finding b")) == ["1 problem", "Ends pinned out of balance"]
  tab.click("Balance at minute 15")
  expect listed(tab) == clear
  for control in ["Add to Pin", "Add Pull pin", "Job sheet"] { tab.click(control) }

  expect tab.is_visible("No problems were found with the entered weights and limits.")
  expect column(tab, 2) == ["0–2", "2–6", "6–11", "11–15", "15–19", "19–21"]
  expect column(tab, 3) == [
    "Insert the locking pin, and check that it's fully home.",
    "Hook on to Camera, and take 90% of its weight (162 kg).",
    "Unbolt Camera, easing all of its weight onto the hoist.",
    "Lower Camera to the floor, and unhook.",
    "Slide Main weight from +1,400 mm to −500 mm.",
    "With the brake set, pull the locking pin.",
  ]
  expect column(tab, 4) == ["Brake", "Pin", "Pin", "Pin", "Pin", "Brake"]
  expect column(tab, 5) == ["148 N·m", "2,531 N·m", "2,795 N·m", "2,795 N·m", "2,795 N·m", "0 N·m"]
  expect tab.is_enabled("Print")
}
