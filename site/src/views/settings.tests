import test_tabs { BrowserTab, css, open_tab }
import ../testing/tab_helpers { enter, marks_field, open_parts, saved_job, typed_fields }

with test_tabs

fn with_entry(field: Str, text: Str) -> BrowserTab {
  tab = open_parts()
  tab.type(field, text)
  tab.click("Plan")
  tab
}

test "pulling the pin is flagged by the brake's entered limit" {
  limit = each(941, 942)
  tab = with_entry("Brake (N·m)", "{limit}")
  expect tab.is_visible("Pin pulled out of balance") == (limit == 941)
}

test "each of the other limits is held against its own load" {
  (field, text, finding) = each(
    ("Motor (N·m)", "900", "It carries up to 942 N·m, and its limit is 900 N·m."),
    ("Pin (N·m)", "2000", "It carries up to 2,648 N·m, and its limit is 2,000 N·m."),
    ("Hoist (kg)", "179.9", "It carries up to 180 kg, and its limit is 179.9 kg."),
  )
  expect with_entry(field, text).is_visible(finding)
}

test "an entry that makes no sense isn't saved" {
  (field, text) = each(
    ("Brake (N·m)", "-1"),
    ("Brake (N·m)", ""),
    ("Title", " "),
    ("Starting tilt (degrees)", "91"),
    ("Diameter (mm)", "0"),
  )
  expect with_entry(field, text).is_disabled("Undo")
}

test "a job that starts pinned can't begin with a tilt" {
  tab = with_entry("Starting tilt (degrees)", "15")
  tab.click("Parts and limits")
  tab.click("The pin is in at the start")
  tab.click("Plan")
  expect tab.texts(css(".reading p")) == ["In balance at 15°. The pin has it."]
  expect tab.is_visible("“Tilt: to 0°” can't be done")
}

fn refusals(tab: BrowserTab) -> Text { tab.texts(css("#notices, .toast")).join(" ") }

test "a bad hoist limit or slide position is refused with what's allowed" {
  (field, text, allowed) =
    each(("Hoist (kg)", "0", "0.1 to 50,000 kg"), ("To (mm)", "99999", "−20,000 to 20,000 mm"))
  tab = open_tab("/")
  tab.click("Add to Weights")
  tab.click("Add Slide")
  if field == "Hoist (kg)" { tab.click("Parts and limits") }
  saved = saved_job(tab)
  enter(tab, field, text)
  expect refusals(tab).contains(allowed)
  tab.click("Job sheet")
  expect saved_job(tab) == saved
}

test "every field that refuses an entry says what it wants, and leaves the job alone" {
  set_time_limit(120s)
  tab = open_tab("/")
  tab.click("Add to Weights")
  tab.click("Add Slide")
  place = each(
    "Parts and limits",
    "Slide: Main weight, minute 0 to 3",
    "Tilt: to 0°, minute 3 to 7",
    "Take weight: Camera, minute 9 to 13",
  )
  tab.click(place)
  fields = typed_fields(tab)
  expect fields.size >= 3
  saved = saved_job(tab)
  for field in fields {
    enter(tab, field, "9".repeat(121))
    expect refusals(tab).contains("{field}: Enter ")
      or refusals(tab).contains("{field}: Value must be ")
    expect saved_job(tab) == saved
  }
}

test "a text field goes back to the job's value after a bad entry, and follows Undo" {
  (field, before, good, bad) = each(
    ("Hoist (kg)", "250.0", "12.5", "heavy"),
    ("To (mm)", "600", "-5", "1.5"),
    ("Title", "Swap the camera for the spectrograph", "Tuesday", " "),
    (marks_field, "1", "50", "fifty"),
  )
  tab = open_tab("/")
  tab.click("Add to Weights")
  tab.click("Add Slide")
  if field != "To (mm)" { tab.click("Parts and limits") }
  for text in [good, bad, ""] {
    enter(tab, field, text)
    expect tab.value(field) == good and tab.is_focused(field)
  }

  expect not tab.screen().contains("isn't valid")
  tab.click("Undo")
  expect tab.value(field) == before
}

test "the starting balance isn't measured at first, and its box follows Undo" {
  box = "The starting balance was measured"
  tab = open_parts()
  expect not tab.is_checked(box)
  tab.click(box)
  expect tab.is_checked(box)
  tab.click("Undo")
  expect not tab.is_checked(box)
}

test "the marks' spacing is a whole number from 1 to 500, and any other entry is told so" {
  tab = open_parts()
  enter(tab, marks_field, each("0", "501", "-10", "−10", "2.5", ""))
  expect refusals(tab).contains("{marks_field}: Enter a whole number from 1 to 500 mm.")
  expect tab.value(marks_field) == "1" and tab.is_disabled("Undo")
  for allowed in ["500", "1"] {
    enter(tab, marks_field, allowed)
    tab.reload()
    tab.click("Parts and limits")
    expect tab.value(marks_field) == allowed
  }
}

test "the tube's sizes are kept after a reload, and change nothing on the sheet" {
  sizes = [("Axis to nose (mm)", "20000"), ("Axis to tail (mm)", "100"), ("Diameter (mm)", "1500")]
  tab = open_tab("/")
  tab.click("Job sheet")
  sheet = tab.texts(css(".paper"))
  tab.click("Parts and limits")
  for (field, text) in sizes { enter(tab, field, text) }
  tab.reload()
  tab.click("Parts and limits")
  for (field, text) in sizes { expect tab.value(field) == text }
  tab.click("Job sheet")
  expect sheet.size == 1 and tab.texts(css(".paper")) == sheet
}

test "a number field takes both ends of its range, and refuses what's just past them" {
  set_time_limit(120s)
  (place, field, low, high) = each(
    ("Parts and limits", "Axis to nose (mm)", 100, 20_000),
    ("Parts and limits", "Axis to tail (mm)", 100, 20_000),
    ("Parts and limits", "Diameter (mm)", 100, 20_000),
    ("Parts and limits", "Motor (N·m)", 0, 10_000_000),
    ("Parts and limits", "Brake (N·m)", 0, 10_000_000),
    ("Parts and limits", "Pin (N·m)", 0, 10_000_000),
    ("Parts and limits", "Starting tilt (degrees)", 0, 90),
    ("Take weight: Camera, minute 6 to 10", "Hoist takes (%)", 1, 100),
    ("Tilt: to 70°, minute 34 to 38", "To (degrees)", 0, 90),
  )
  tab = open_tab("/")
  tab.click(place)
  for (taken, refused) in [(low, low - 1), (high, high + 1)] {
    before = saved_job(tab)
    enter(tab, field, "{taken}")
    saved = saved_job(tab)
    expect tab.value(field) == "{taken}" and saved != before
    enter(tab, field, "{refused}")
    expect refusals(tab).contains("{field}: ") and saved_job(tab) == saved
  }
}
