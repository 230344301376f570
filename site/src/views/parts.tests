import test_tabs { BrowserTab, css }
import ../testing/tab_helpers { column, enter, open_parts }

with test_tabs

test "a new part is listed, and turns the tube" {
  tab = open_parts()
  tab.click("Add part")
  tab.type("Name", "Finder")
  tab.type("Weight (kg)", "12.5")
  tab.type("Along the tube (mm)", "2000")
  tab.type("Across the tube (mm)", "-700")
  tab.click("Save part")
  expect tab.texts(css("tbody tr:last-child td"))[1..4] == ["12.5 kg", "+2,000 mm", "−700 mm"]

  // 12.5 kg × (2 m × cos 40° + 0.7 m × sin 40°) × 9.80665 is 242.96 N·m.
  expect tab.texts(css("figcaption b")) == ["Nose-heavy, 243 N·m on the brake"]
}

test "saving a part as it is changes nothing" {
  tab = open_parts()
  tab.click("Change {each("Tube and mirrors", "Spectrograph", "Trim weight")}")
  tab.click("Save part")
  expect tab.count(css("dialog")) == 0 and tab.is_disabled("Undo")
}

test "a counterweight that's off its rail isn't saved, and Cancel forgets it" {
  tab = open_parts()
  tab.click("Change Main weight")
  tab.type("To (mm)", each("1399", "-700"))
  tab.click("Save part")
  expect tab.is_visible(
    "The rail needs two different ends, with the weight's position between them."
  )
  tab.click("Cancel")
  tab.click("Change Main weight")
  expect tab.value("To (mm)") == "1900"
}

test "a weight that's missing or makes no sense isn't saved" {
  tab = open_parts()
  tab.click("Change Camera")
  tab.type("Weight (kg)", each("", "0", "-5", "heavy", "50001"))
  tab.click("Save part")
  expect tab.count(css(".field-error")) == 1
  tab.click("Cancel")
  expect tab.is_disabled("Undo")
}

test "removing a part removes its clips, and the page works with no parts at all" {
  tab = open_parts()
  tab.click("Remove Camera")
  expect tab.is_visible("Removed Camera and its 3 clips. You can undo that.")
  for name in ["Tube and mirrors", "Spectrograph", "Main weight", "Trim weight"] {
    tab.click("Remove {name}")
  }

  expect tab.is_visible("There are no parts yet. Start with the tube itself.")
  tab.click("Plan")
  expect tab.count(css(".clip")) == 4 and tab.is_disabled("Add to Hoist")
}

test "a form that was left open doesn't undo another tab's change" {
  (first, second) = (open_parts(), open_parts())
  first.click("Change Camera")
  second.click("Remove Camera")
  first.click("Save part")
  expect first.is_visible("Another tab has changed this part. Cancel, and open it again.")
  expect second.count(css("tbody tr")) == 4
}

test "a position that's entered with the page's own minus sign stays behind the axis" {
  tab = open_parts()
  tab.click("Change Camera")
  tab.type("Along the tube (mm)", "−1400")
  tab.click("Save part")
  expect tab.texts(css("tbody tr:nth-child(2) td"))[2] == "−1,400 mm"
}

test "every field for a position reads one back as the page prints it" {
  set_time_limit(120s)
  spot = each(-20_000, -1, 1400)
  printed = figures.offset(spot)
  typed = printed.replace(" mm", "")
  tab = open_parts()
  tab.click("Change Main weight")
  for field in ["Along the tube (mm)", "Across the tube (mm)", "From (mm)"] {
    tab.type(field, typed)
  }

  other_end = figures.offset(-700)
  tab.type("To (mm)", other_end.replace(" mm", ""))
  tab.click("Save part")
  row = tab.texts(css("tbody tr:nth-child(4) td"))
  expect row[2..4] == [printed, printed]
  expect row[0].contains(" {printed}") and row[0].contains(" {other_end}")

  tab.click("Plan")
  tab.click("Add to Weights")
  tab.click("Add Slide")
  enter(tab, "To (mm)", typed)
  tab.reload()
  tab.click(css(".tone-weights .clip"))
  expect tab.value("To (mm)") == "{spot}"
}

fn change_camera(tab: BrowserTab, field: Str, text: Str) {
  tab.click("Change Camera")
  tab.type(field, text)
  tab.click("Save part")
}

test "a tolerance is listed unless it's 0 or blank, and follows Undo" {
  tab = open_parts()
  change_camera(tab, "Give or take (kg)", "179.9")
  expect column(tab, 2) == ["2,400 kg", "180 kg ± 179.9 kg", "120 kg", "150 kg", "60 kg"]
  change_camera(tab, "Give or take (kg)", each("", "0"))
  expect column(tab, 2)[1] == "180 kg"
  tab.click("Undo")
  expect column(tab, 2)[1] == "180 kg ± 179.9 kg"
}

test "a bad tolerance is refused with what's allowed" {
  (text, allowed) = each(
    ("180", "Give or take has to be 0 or more, and less than the part's weight of 180 kg."),
    ("-1", "Enter 0 or more, and less than the part's weight."),
    ("0.05", "Enter a plain number such as 1.5, with at most 1 decimal place."),
  )
  tab = open_parts()
  change_camera(tab, "Give or take (kg)", text)
  expect tab.is_visible(allowed)
  tab.click("Cancel")
  expect tab.is_disabled("Undo")
}

test "a weight that's no more than its tolerance is refused" {
  tab = open_parts()
  change_camera(tab, "Give or take (kg)", "10")
  change_camera(tab, "Weight (kg)", "10")
  expect tab.is_visible(
    "Give or take has to be 0 or more, and less than the part's weight of 10 kg."
  )
  tab.type("Weight (kg)", "10.1")
  tab.click("Save part")
  expect column(tab, 2)[1] == "10.1 kg ± 10 kg"
}
