import test_tabs { BrowserTab, css, open_tab }

with test_tabs

fn enter(tab: BrowserTab, field: Str, text: Str) {
  tab.type(field, text)
  tab.press("enter")
}

test "a Balance clip goes after the work under the playhead, and clears the problems" {
  tab = open_tab("/")
  tab.type("Playhead", "1750")
  tab.click("Add to Weights")
  tab.click("Add Balance")
  expect tab.is_visible("Balance: every tilt, minute 32 to 36")
  expect tab.is_visible("Pull pin, minute 36 to 38")

  // 96 kg·m ÷ 150 kg is 640 mm back from 1,400, and 7.2 kg·m ÷ 60 kg is 120 mm down from −100.
  expect tab.texts(css(".note")) == ["Main weight to +760 mm, Trim weight to −220 mm"]
  expect tab.texts(css(".verdict, .reading strong")) == ["No problems found", "0 N·m"]
}

test "a slide past the end of the rail is flagged, and the weight stays where it is" {
  tab = open_tab("/")
  tab.click("Add to Weights")
  tab.click("Add Slide")
  expect tab.texts(css(".reading strong")) == ["902 N·m"]  // That's 120 kg·m × cos 40°.
  expect tab.attribute(css(".arrow"), "transform") == "scale(-1 1)"
  enter(tab, "To (mm)", "1901")
  expect tab.is_visible("That position is past the end of the rail.")
  expect tab.texts(css(".reading strong")) == ["0 N·m"]
}

test "a clip's settings change the job, and one that's out of range doesn't" {
  tab = open_tab("/")
  tab.click("Take weight: Camera, minute 6 to 10")
  enter(tab, "Hoist takes (%)", "50")
  enter(tab, "Minutes", "2")
  enter(tab, "Start", "7")
  enter(tab, "Minutes", "0")
  tab.type("Playhead", "540")
  expect tab.is_visible("Take weight: Camera, minute 7 to 9")
  expect tab.is_visible("90 kg telescope + 90 kg hoist")
  tab.type("Part", "Trim weight")
  expect tab.is_visible("30 kg telescope + 30 kg hoist")
}

test "deleting the lift flags the unbolting, and Undo and Redo step through that" {
  tab = open_tab("/")
  expect tab.is_disabled("Undo")
  tab.click("Take weight: Camera, minute 6 to 10")
  tab.click("Delete clip")
  expect tab.is_visible("The hoist isn't holding the part, so it would fall.")
  tab.click("Undo")
  expect tab.count(css(".skipped")) == 0
  tab.click("Redo")
  tab.reload()
  expect tab.texts(css(".skipped b")) == ["Set down", "Unbolt"]
}

test "two tabs share the job, and neither can undo the other's work" {
  (first, second) = (open_tab("/"), open_tab("/"))
  first.click("Pull pin, minute 32 to 34")
  enter(first, "Minutes", "1")
  second.click("Pull pin, minute 32 to 33")
  second.click("Delete clip")
  expect first.count(css(".clip")) == 9 and first.count(css(".editor")) == 0
  expect first.is_disabled("Undo")
}

test "a damaged save is reported" {
  tab = open_tab("/")
  tab.store(:local, "telescope-job", "nonsense")
  tab.reload()
  expect tab.is_visible("The saved job couldn't be read, so this is the example.")
}
