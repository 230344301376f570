import json
import test_tabs { css, open_tab }
import ./rules/clip { Work }
import ./rules/fixtures { counterweight, instrument, plan_with }

with test_tabs

test "the largest job, with the heaviest parts at the longest reach, can be shown and changed" {
  set_time_limit(120s)
  var largest = plan_with(List.filled_by(119, at => (Work.tilt(at % 2 * 90), at * 4, 4)))
  heavy = List.filled_by(23, at => instrument(at, 50_000.0, 20_000, across: -20_000))
  largest.parts = heavy + [counterweight(23, 50_000.0, 20_000)]
  tab = open_tab("/")
  tab.store(:local, "telescope-job", json.encode(largest))

  // That's 23 × 50,000 kg × 20 m × 9.80665.
  expect tab.texts(css(".reading strong")) == ["225,552,950 N·m"]
  tab.click("Add to Weights")
  tab.click("Add Balance")
  expect tab.texts(css(".reading strong, .clock")) == ["215,746,300 N·m", "4:00 / 480:00"]
}

test "clicking and typing at random never breaks the page" {
  set_time_limit(120s)
  tab = open_tab("/")
  tab.run_random_steps(150)
}
