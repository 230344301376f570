import test_tabs { css, open_tab, wait }

with test_tabs

test "the side view shows the tube at its tilt, with its parts" {
  tab = open_tab("/")
  expect tab.attribute(css(".tube"), "transform") == "translate(320.0 262.0) rotate(-40)"
  expect tab.texts(css(".part text")) == ["Camera", "Spectrograph", "Main weight", "Trim weight"]
  expect tab.texts(css(".holding")) == ["Motor"]
  expect tab.count(css(".arrow")) == 0
  tab.type("Playhead", "120")
  expect tab.attribute(css(".tube"), "transform") == "translate(320.0 262.0) rotate(-20)"
}

test "halfway through the lift, the camera is shared and the pin carries the difference" {
  tab = open_tab("/")
  tab.type("Playhead", "480")

  // The hoist has 45% of 180 kg, and 81 kg × 1.5 m × 9.80665 is 1,191.5 N·m.
  expect tab.texts(css(".reading strong, .reading p"))
    == ["1,192 N·m", "Nose-heavy at 0°. The pin has it."]
  expect tab.texts(css(".gauge span"))
    == ["0 of 400 N·m", "0 of 800 N·m", "1,192 of 3,500 N·m", "81 kg of 250 kg"]
  expect tab.texts(css(".totals dd")) == ["2,709 kg", "81 kg", "120 kg"]
  expect tab.texts(css(".place"))[1..3] == ["99 kg telescope + 81 kg hoist", "120 kg set down"]
  expect tab.texts(css(".holding")) == ["Pin"]
  expect tab.attribute(css(".arrow"), "transform") == "scale(1 1)"
  expect tab.count(css(".swing")) == 0
}

test "once the pin starts to come out, the tube is shown swinging against the brake" {
  tab = open_tab("/")
  tab.type("Playhead", "1920")

  // 180 kg × 1.5 m has been replaced by 120 kg × 1.45 m, which leaves 96 kg·m, or 941.4 N·m.
  expect tab.texts(css(".reading strong, .reading p"))
    == ["942 N·m", "Nose-heavy at 0°. The brake can't hold it."]
  expect tab.texts(css(".gauge.over b, .device.over")) == ["Brake", "Brake"]
  expect tab.count(css(".swing.nose-down")) == 1
  expect tab.attribute(css("[data-part='2']"), "transform") == "translate(56.0 382.0)"
}

test "playing runs two minutes a second, pauses, stops at the end and starts over" {
  tab = open_tab("/")
  tab.set_frame_rate(4)
  tab.click("Play")
  wait(1300ms)
  tab.click("Pause")
  wait(5s)
  expect tab.texts(css(".clock")) == ["2:36 / 38:00"]
  tab.click("Play")
  wait(30s)
  expect tab.texts(css(".clock")) == ["38:00 / 38:00"]
  tab.click("Play")
  expect tab.texts(css(".clock")) == ["0:00 / 38:00"]
}
