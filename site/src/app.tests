import test_tabs { css, open_tab, wait }

with test_tabs

test "the side view shows the tube at its tilt, with its parts" {
  tab = open_tab("/")
  expect tab.attribute(css(".tube"), "transform") == "translate(320.0 262.0) rotate(-40)"
  expect tab.texts(css(".part text")) == ["Camera", "Spectrograph", "Main weight", "Trim weight"]
  expect tab.texts(css(".holding")) == ["Motor"]
  expect tab.count(css(".arrow")) == 0
  tab.type("Playhead", "120")
  expect tab.attribute(css(".tube"), "transform") == "translate(320.0 262.0) rotate(-20)"
}

test "halfway through the lift, the camera is shared and the pin carries the difference" {
  tab = open_tab("/")
  tab.type("Playhead", "480")

  // The hoist has 45% of 180 kg, and 81 kg × 1.5 m × 9.80665 is 1,191.5 N·m.
  expect tab.texts(css(".reading strong, .reading p"))
    == ["1,192 N·m", "Nose-heavy at 0°. The pin has it."]
  expect tab.texts(css(".gauge span"))
    == ["0 of 400 N·m", "0 of 800 N·m", "1,192 of 3,500 N·m", "81 kg of 250 kg"]
  expect tab.texts(css(".totals dd")) == ["2,709 kg", "81 kg", "120 kg"]
  expect tab.texts(css(".place"))[1..3] == ["99 kg telescope + 81 kg hoist", "120 kg set down"]
  expect tab.texts(css(".holding")) == ["Pin"]
  expect tab.attribute(css(".arrow"), "transform") == "scale(1 1)"
  expect tab.count(css(".swing")) == 0
}

test "once the pin starts to come out, the tube is shown swinging against the brake" {
  tab = open_tab("/")
  tab.type("Playhead", "1920")

  // 180 kg × 1.5 m has been replaced by 120 kg × 1.45 m, which leaves 96 kg·m, or 941.4 N·m.
  expect tab.texts(css(".reading strong, .reading p"))
    == ["942 N·m", "Nose-heavy at 0°. The brake can't hold it."]
  expect tab.texts(css(".gauge.over b, .device.over")) == ["Brake", "Brake"]
  expect tab.count(css(".swing.nose-down")) == 1
  expect tab.attribute(css("[data-part='2']"), "transform") == "translate(56.0 382.0)"
}

test "playing runs two minutes a second, pauses, stops at the end and starts over" {
  tab = open_tab("/")
  tab.set_frame_rate(4)
  tab.click("Play")
  wait(1300ms)
  tab.click("Pause")
  wait(5s)
  expect tab.texts(css(".clock")) == ["2:36 / 38:00"]
  tab.click("Play")
  wait(30s)
  expect tab.texts(css(".clock")) == ["38:00 / 38:00"]
  tab.click("Play")
  expect tab.texts(css(".clock")) == ["0:00 / 38:00"]
}

test "the problems are listed with their figures, and each leads to its peak" {
  tab = open_tab("/")
  expect tab.texts(css(".verdict")) == ["3 problems"]
  expect tab.texts(css(".finding > *")) == [
    "Pin pulled out of balance",
    "32:00",
    "The imbalance is 942 N·m, and the brake holds only 800 N·m.",
    "Brake overloaded",
    "32:00",
    "It carries up to 942 N·m, and its limit is 800 N·m.",
    "Motor overloaded",
    "34:00",
    "It carries up to 942 N·m, and its limit is 400 N·m.",
  ]
  expect tab.texts(css(".clip.unsafe b")) == ["Pull pin"]
  tab.click(css(".finding b", text: "Motor overloaded"))
  expect tab.texts(css(".clock b, .gauge.over b")) == ["Motor", "34:00"]
}

test "the chart draws the force, the limits and the overloads to scale" {
  tab = open_tab("/")

  // The peak is 270 kg·m. It's drawn 90 units above the baseline at 99, so 942 N·m is 32 above it.
  expect tab.texts(css(".peak")) == ["2,648 N·m"]
  pinned = tab.attribute(css(".chart .tone-pin polyline"), "points") else ""
  expect pinned.starts_with("360,99.0 ")
    and pinned.contains(" 900,9.0 ")
    and pinned.ends_with(" 1919,67.0")
  expect tab.attribute(css(".chart g:nth-child(4) .limit"), "d") == "M1920 71.8 H2040"
  expect tab.count(css(".overload")) == 2

  // The brake has the tube for the pull's two minutes, and still has it as the tilt begins.
  expect tab.attribute(css(".overload[x='1920']"), "width") == "121"
}

test "dragging across the chart moves the playhead until the button is let go" {
  tab = open_tab("/")
  tab.point_at(css(".chart"), 150, 20)
  tab.pointer_down()
  tab.point_at(css(".chart"), 600, 20)
  tab.pointer_up()
  tab.point_at(css(".chart"), 900, 20)
  expect tab.texts(css(".clock b")) == ["10:00"]
}

test "the suggested counterweight positions are drawn, and do what the suggestion says" {
  tab = open_tab("/")
  tab.type("Playhead", "1920")
  expect tab.texts(css(".weight-outline text")) == ["+760 mm"]
  outline = tab.attribute(css(".weight-outline:has(text)"), "transform")
  expect tab.texts(css(".suggestion p"))
    == ["Main weight to +760 mm, Trim weight to −220 mm. That clears every problem."]
  tab.click("Balance at minute 32")
  expect tab.texts(css(".verdict")) == ["No problems found"]
  expect tab.attribute(css("[data-part='4']"), "transform") == outline
  expect tab.count(css(".suggestion, .weight-outline, .overload, .unsafe")) == 0
}

test "every screen fits a phone, where the timeline scrolls to the playhead" {
  tab = open_tab("/")
  tab.resize(390, 800)
  tab.click(css(".finding b", text: "Motor overloaded"))
  expect 104.0 < tab.bounding_box(css(".playhead")).x < 390.0
  expect tab.texts(css(".force")) == ["942 N·m"]
  for screen in ["Parts and limits", "Job sheet", "Plan"] {
    tab.click(screen)
    expect not tab.overflows_horizontally(css("html"))
  }
}

test "the parts, the rope, the pin and the bars are drawn where the figures say" {
  tab = open_tab("/")

  // The camera is 1,500 mm behind the axis, which is drawn as 118 units, on a tube at 40°.
  expect tab.attribute(css("[data-part='2']"), "transform") == "translate(229.6 337.8)"
  expect tab.attribute(css("[data-part='4']"), "transform") == "translate(365.9 145.4)"
  expect tab.attribute(css(".bolt"), "transform") == "translate(0 48)"
  tab.type("Playhead", "480")
  expect tab.attribute(css(".bolt"), "transform") == "translate(0 22)"
  expect tab.attribute(css(".hoist path"), "transform") == "translate(202.0 262.0)"
  expect (tab.attribute(css(".tone-pin .bar div"), "style") else "").contains("width: 34%")
  expect (tab.attribute(css(".playhead"), "style") else "").contains("left: 20%")
}

test "a problem that builds up leads to its peak, and not to its start" {
  tab = open_tab("/")
  tab.click("Examples")
  tab.click("Take the camera off while upright")
  tab.click(css(".finding b", text: "Motor overloaded"))

  // The missing 270 kg·m × cos 20° × 9.80665 is 2,488.1 N·m, in the tilt's last second.
  expect tab.texts(css(".reading strong, .clock b")) == ["2,489 N·m", "20:59"]
}

test "at 1280×800, the opening example's problems and the words on its clips can be read whole" {
  tab = open_tab("/")
  tab.resize(1280, 800)
  list = tab.bounding_box(css(".problems ul"))
  last = tab.bounding_box(css(".problems li:nth-child(3)"))
  note = tab.bounding_box(css(".suggestion"))
  expect last.y + last.height <= list.y + list.height
  expect note.y + note.height <= tab.bounding_box(css(".timeline")).y

  clip = tab.bounding_box(css(".tone-pin .clip:first-child"))
  words = tab.bounding_box(css(".clip b", text: "Insert pin"))
  expect clip.y <= words.y and words.y + words.height <= clip.y + clip.height
  expect not tab.overflows_horizontally(css(".clip b"))
}
