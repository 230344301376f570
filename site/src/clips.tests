import test_tabs { BrowserTab, css, open_tab }
import ./testing/tab_helpers { enter }

with test_tabs

test "a Balance clip goes after the work under the playhead, and clears the problems" {
  tab = open_tab("/")
  tab.type("Playhead", "1750")
  tab.click("Add to Weights")
  tab.click("Add Balance")
  expect tab.is_visible("Balance: every tilt, minute 32 to 36")
  expect tab.is_visible("Pull pin, minute 36 to 38")

  // 96 kg·m ÷ 150 kg is 640 mm back from 1,400, and 7.2 kg·m ÷ 60 kg is 120 mm down from −100.
  expect tab.texts(css(".note")) == ["Main weight to +760 mm, Trim weight to −220 mm"]
  expect tab.texts(css(".verdict, .reading strong")) == ["No problems found", "0 N·m"]
}

test "a slide past the end of the rail is flagged, and the weight stays where it is" {
  tab = open_tab("/")
  tab.click("Add to Weights")
  tab.click("Add Slide")
  expect tab.texts(css(".reading strong")) == ["902 N·m"]  // That's 120 kg·m × cos 40°.
  expect tab.attribute(css(".arrow"), "transform") == "scale(-1 1)"
  enter(tab, "To (mm)", "1901")
  expect tab.is_visible("That position is past the end of the rail.")
  expect tab.texts(css(".reading strong")) == ["0 N·m"]
}

test "a clip's settings change the job, and one that's out of range doesn't" {
  tab = open_tab("/")
  tab.click("Take weight: Camera, minute 6 to 10")
  enter(tab, "Hoist takes (%)", "50")
  enter(tab, "Minutes", "2")
  enter(tab, "Start", "7")
  enter(tab, "Minutes", "0")
  tab.type("Playhead", "540")
  expect tab.is_visible("Take weight: Camera, minute 7 to 9")
  expect tab.is_visible("90 kg telescope + 90 kg hoist")
  tab.type("Part", "Trim weight")
  expect tab.is_visible("30 kg telescope + 30 kg hoist")
}

test "deleting the lift flags the unbolting, and Undo and Redo step through that" {
  tab = open_tab("/")
  expect tab.is_disabled("Undo")
  tab.click("Take weight: Camera, minute 6 to 10")
  tab.click("Delete clip")
  expect tab.is_visible(
    "The hoist isn't holding the part, so it would fall. It has to hold at least 80%."
  )
  tab.click("Undo")
  expect tab.count(css(".skipped")) == 0
  tab.click("Redo")
  tab.reload()
  expect tab.texts(css(".skipped b")) == ["Set down", "Unbolt"]
}

test "a damaged save is reported" {
  tab = open_tab("/")
  tab.store(:local, "telescope-job", "nonsense")
  tab.reload()
  expect tab.is_visible("The saved job couldn't be read, so this is the example.")
}

// The timeline is then 1,200 pixels wide, which is 30 for each minute.
fn wide_tab() -> BrowserTab {
  tab = open_tab("/")
  tab.resize(1320, 900)
  tab
}

// Presses this many pixels into a clip, and drags to a point that's measured along the lanes.
fn start_drag(tab: BrowserTab, clip: Str, from: F64, to: F64) {
  tab.point_at(clip, from, 16)
  tab.pointer_down()
  tab.point_at(css(".lane.tone-pin"), to + 20.0, 16)
  tab.point_at(css(".lane.tone-pin"), to, 16)
}

test "a drag shows its effect as it goes, and is one step for Undo" {
  tab = wide_tab()
  start_drag(tab, "Pull pin, minute 32 to 34", 10, 610)
  expect tab.is_visible("The imbalance is 2,648 N·m, and the brake holds only 800 N·m.")
  tab.pointer_up()
  expect tab.is_visible("Pull pin, minute 20 to 22")
  expect tab.bounding_box("Pull pin, minute 20 to 22").x == 704.0
  tab.click("Undo")
  expect tab.is_visible("Pull pin, minute 32 to 34") and tab.is_disabled("Undo")
}

test "Escape calls off a drag" {
  tab = wide_tab()
  start_drag(tab, "Pull pin, minute 32 to 34", 10, 610)
  tab.press("escape")
  tab.pointer_up()
  expect tab.is_visible("Pull pin, minute 32 to 34") and tab.is_disabled("Undo")
}

test "dragging a clip's edge with Shift stretches it and moves the later ones" {
  tab = wide_tab()
  tab.key_down("shift")
  start_drag(tab, "Insert pin, minute 4 to 6", 55, 205)
  tab.pointer_up()
  expect tab.is_visible("Insert pin, minute 4 to 7")
  expect tab.is_visible("Tilt: to 70°, minute 35 to 39")
}

test "the keys move and delete a clip, but not from inside a field" {
  tab = open_tab("/")
  tab.click("Pull pin, minute 32 to 34")
  tab.press("shift+right")
  tab.press("left")
  expect tab.is_visible("Pull pin, minute 32 to 34")
  expect tab.is_visible("Tilt: to 70°, minute 35 to 39")
  tab.press_in("Minutes", "delete")
  expect tab.count(css(".clip")) == 10
  tab.press_in("Pull pin, minute 32 to 34", "delete")
  expect tab.count(css(".clip")) == 9
  tab.press("ctrl+z")
  expect tab.count(css(".clip")) == 10
}

test "the Delete key does nothing on another screen" {
  tab = open_tab("/")
  tab.click("Pull pin, minute 32 to 34")
  tab.click("Job sheet")
  tab.press("delete")
  expect tab.is_disabled("Undo")
}

test "an entry that's left by clicking another clip goes to the clip that it was typed for" {
  tab = open_tab("/")
  tab.click("Tilt: to 0°, minute 0 to 4")
  tab.type("To (degrees)", "10")
  tab.click("Tilt: to 70°, minute 34 to 38")
  expect tab.texts(css(".tone-tilt .clip small")) == ["to 10°", "to 70°"]
}

test "Delete takes the clip that the keys just moved, and not one that was clicked earlier" {
  tab = open_tab("/")
  tab.click("Pull pin, minute 32 to 34")
  tab.press_in("Insert pin, minute 4 to 6", "right")
  tab.press("delete")
  expect tab.texts(css(".tone-pin .clip b")) == ["Pull pin"]
}

test "a key that's pressed on a clip changes that clip alone, and leaves no other selected" {
  (key, after) = each(("left", "minute 3 to 5"), ("right", "minute 5 to 7"), ("delete", ""))
  tab = open_tab("/")
  if each(true, false) { tab.click("Pull pin, minute 32 to 34") }
  tab.press_in("Insert pin, minute 4 to 6", key)
  expect tab.attribute("Pull pin, minute 32 to 34", "aria-pressed") == "false"
  if key == "delete" {
    expect tab.texts(css(".tone-pin .clip b")) == ["Pull pin"]
  } else {
    expect tab.attribute("Insert pin, {after}", "aria-pressed") == "true"
  }
}

test "a Balance clip that starts with a lift says that it goes by how things start" {
  tab = open_tab("/")
  tab.click("Add to Weights")
  tab.click("Add Balance")
  enter(tab, "Start", "10")
  expect tab.is_visible("Take weight: Camera, minute 10 to 14")
  expect tab.texts(css(".note"))
    == ["As this clip starts, no counterweight can improve the balance."]
}

test "a position that's left by clicking another clip is saved, or refused with what's allowed" {
  (text, kept) = each(("−5", "-5"), ("99999", "600"))
  tab = open_tab("/")
  tab.click("Add to Weights")
  tab.click("Add Slide")
  tab.type("To (mm)", text)
  tab.click("Tilt: to 0°, minute 3 to 7")
  expect tab.screen().contains("from −20,000 to 20,000 mm") == (kept == "600")
  tab.click("Slide: Main weight, minute 0 to 3")
  expect tab.value("To (mm)") == kept
}
