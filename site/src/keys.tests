// The keyboard shortcuts, and above all Undo and Redo where a field has the focus.
import test_tabs { BrowserTab, css, open_tab, wait }
import ./testing/tab_helpers { marks_field, open_parts, saved_job, typed_fields }

with test_tabs

// A field's own undo steps depend on just which keys were pressed.
fn retype(tab: BrowserTab, field: Str, text: Str) {
  tab.press_in(field, "end")
  for _ in tab.value(field).chars { tab.press("backspace") }
  for key in text.chars { tab.press("{key}") }
}

test "Ctrl+Z takes a slide back to where it went before" {
  tab = open_tab("/")
  for control in ["Examples", "New job", "Add to Weights", "Add Slide"] { tab.click(control) }
  tab.type("Part", "Trim weight")
  retype(tab, "To (mm)", "+30")
  tab.press("enter")
  tab.press("ctrl+z")
  tab.click("Job sheet")
  expect tab.texts(css(".instruction p")) == ["Slide Trim weight from −100 mm to 0 mm."]
}

test "Ctrl+Z after the Undo button leaves the marks as they were" {
  tab = open_parts()
  retype(tab, marks_field, "50")
  tab.press("enter")
  tab.click("Undo")
  tab.click(marks_field)
  tab.press("ctrl+z")
  tab.click("Job sheet")
  expect tab.texts(css(".marks b")) == []
  tab.click("Redo")
  expect tab.texts(css(".marks b")) == ["Rail marks are every 50 mm,"]
}

// The ways in which the page comes to write over what was typed in a field.
type Rewrite = respelled | refused | undone

// A number field keeps a leading zero as it was typed, and Undo brings back just the number.
fn state(tab: BrowserTab, field: Str) -> (Text, Text?) {
  text = tab.value(field)
  (text.strip_prefix("0") else text, saved_job(tab))
}

test "in every field, the keys for Undo and Redo only bring back a value that was there before" {
  set_time_limit(120s)
  tab = open_tab("/")
  for control in ["Add to Weights", "Add Slide"] { tab.click(control) }
  tab.click(
    each(
      "Parts and limits",
      "Slide: Main weight, minute 0 to 3",
      "Tilt: to 0°, minute 3 to 7",
      "Take weight: Camera, minute 9 to 13",
    )
  )
  rewrite = each(Rewrite.all)
  fields = typed_fields(tab)
  expect fields.size >= 3
  for at, field in fields {
    // It's entered twice, so that Undo has only this field's changes to take back.
    entries: List<Text> = if field.contains("(mm)") { ["120", "345"] } else { ["12", "45"] }
    var held = List<(Text, Text?)>()
    for entry in entries {
      held.push(state(tab, field))
      retype(tab, field, if rewrite == :respelled { "0{entry}" } else { entry })
      tab.press("enter")
    }

    held.push(state(tab, field))
    if rewrite == :undone { tab.click("Undo") }
    if rewrite == :refused {
      retype(tab, field, "")
      tab.press("enter")
    }

    // The browser's undo reaches a field even from another one.
    other = fields[(at + 1) % fields.size]
    for (focus, key) in [
      (other, "ctrl+z"),
      (field, "ctrl+y"),
      (field, "ctrl+shift+z"),
      (field, "ctrl+z"),
    ] {
      tab.press_in(focus, key)
      tab.focus("Help")
      expect held.has(state(tab, field))
    }
  }
}

test "Ctrl+Z takes back an entry that's half typed, and only then a change to the job" {
  field = each("Title", "Brake (N·m)", "Hoist (kg)")
  tab = open_parts()
  tab.click("The pin is in at the start")
  before = state(tab, field)
  retype(tab, field, each("", "7"))
  tab.press("ctrl+z")
  tab.press("enter")
  expect state(tab, field) == before
  tab.press("ctrl+z")
  expect not tab.is_checked("The pin is in at the start")
  tab.press("ctrl+shift+z")
  tab.focus("Help")
  expect state(tab, field) == before
}

test "Ctrl+Shift+Z waits until a half-typed entry has been taken back" {
  (pinned, brake) = ("The pin is in at the start", "Brake (N·m)")
  tab = open_parts()
  tab.click(pinned)
  tab.click("Undo")
  tab.press_in(brake, "end")
  tab.press("7")
  tab.press("ctrl+shift+z")
  expect tab.value(brake) == "8007" and not tab.is_checked(pinned)
  tab.press("ctrl+z")
  expect tab.value(brake) == "800" and not tab.is_checked(pinned)
  tab.press("ctrl+shift+z")
  expect tab.value(brake) == "800" and tab.is_checked(pinned)
}

test "Ctrl+Z takes back a refused entry that a number field still shows, and nothing else" {
  field = "Starting tilt (degrees)"
  tab = open_parts()
  tab.click("The pin is in at the start")
  before = state(tab, field)
  retype(tab, field, each("405", ""))
  tab.press("enter")
  tab.press("ctrl+z")
  expect state(tab, field) == before
  retype(tab, field, "45")
  tab.press("enter")
  tab.press("ctrl+z")
  expect state(tab, field) == before
}

test "a part's form keeps the browser's undo, which can't reach a field behind it" {
  tab = open_parts()
  retype(tab, marks_field, "+50")
  tab.press("enter")
  before = state(tab, marks_field)
  tab.click("Change Camera")
  retype(tab, "Name", "x")
  for _ in 0..4 { tab.press("ctrl+z") }
  expect tab.value("Name") == "Camera"
  tab.click("Cancel")
  expect state(tab, marks_field) == before
}

test "P plays and pauses, but not when it's typed in a field" {
  tab = open_tab("/")
  tab.set_frame_rate(4)
  tab.press("p")
  wait(1s)
  expect tab.is_visible("Pause")
  tab.press("p")
  paused_at = tab.texts(css(".clock b"))
  expect tab.is_visible("Play") and paused_at != ["0:00"]

  // “Pre” comes first, since the last letter of “Prep” could pause what its first had started.
  tab.click("Parts and limits")
  for title in ["Pre", "Prep"] {
    retype(tab, "Title", title)
    tab.press("enter")
    wait(1s)
  }

  tab.click("Plan")
  expect tab.texts(css(".job-title")) == ["Prep"]
  expect tab.is_visible("Play") and tab.texts(css(".clock b")) == paused_at
}
