import test_tabs { css, open_tab }

with test_tabs

test "the side view shows the tube at its tilt, with its parts" {
  tab = open_tab("/")
  expect tab.attribute(css(".tube"), "transform") == "translate(320.0 262.0) rotate(-40)"
  expect tab.texts(css(".part text")) == ["Camera", "Spectrograph", "Main weight", "Trim weight"]
}
