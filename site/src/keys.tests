// Undo and Redo by key, where a field has the focus.
import test_tabs { BrowserTab, css, open_tab }

with test_tabs

// A field's own undo steps depend on just which keys were pressed.
fn retype(tab: BrowserTab, field: Str, text: Str) {
  tab.press_in(field, "end")
  for _ in tab.value(field).chars { tab.press("backspace") }
  for key in text.chars { tab.press("{key}") }
}

test "Ctrl+Z takes a slide back to where it went before" {
  tab = open_tab("/")
  for control in ["Examples", "New job", "Add to Weights", "Add Slide"] { tab.click(control) }
  tab.type("Part", "Trim weight")
  retype(tab, "To (mm)", "+30")
  tab.press("enter")
  tab.press("ctrl+z")
  tab.click("Job sheet")
  expect tab.texts(css(".instruction p")) == ["Slide Trim weight from −100 mm to 0 mm."]
}

const marks = "Rail marks every (mm)"

test "Ctrl+Z after the Undo button leaves the marks as they were" {
  tab = open_tab("/")
  tab.click("Parts and limits")
  retype(tab, marks, "50")
  tab.press("enter")
  tab.click("Undo")
  tab.click(marks)
  tab.press("ctrl+z")
  tab.click("Job sheet")
  expect tab.texts(css(".marks b")) == []
  tab.click("Redo")
  expect tab.texts(css(".marks b")) == ["Rail marks are every 50 mm,"]
}
