import test_tabs { css, open_tab }
import ./rules/clip { Work }
import ./rules/fixtures { counterweight, instrument, plan_with }
import ./rules/part { Part }
import ./testing/tab_helpers { open_job }

with test_tabs

test "the largest job, with the heaviest parts at the longest reach, can be shown and changed" {
  set_time_limit(120s)
  var largest = plan_with(List.filled_by(119, at => (Work.tilt(at % 2 * 90), at * 4, 4)))
  heavy = List.filled_by(23, at => instrument(at, 50_000.0, 20_000, across: -20_000))
  largest.parts = heavy + [counterweight(23, 50_000.0, 20_000)]
  tab = open_job(largest)

  // That's 23 × 50,000 kg × 20 m × 9.80665.
  expect tab.texts(css(".reading strong")) == ["225,552,950 N·m"]
  tab.click("Add to Weights")
  tab.click("Add Balance")
  expect tab.texts(css(".reading strong, .clock")) == ["215,746,300 N·m", "4:00 / 480:00"]
}

test "so can one with the widest tolerances, whose slid weight is on the hoist all day" {
  set_time_limit(120s)
  var largest = plan_with([(Work.slide(23, 20_000), 0, 1), (:take_weight(23, 99), 1, 479)])
  heavy = List.filled_by(23, at => instrument(at, 50_000.0, 20_000))
  parts = heavy + [counterweight(23, 50_000.0, 20_000).slid_to(1000)]
  largest.parts = parts.map(part => Part { ..part, tolerance: 49_999.9 })
  largest.setup.is_start_measured = true
  tab = open_job(largest)
  tab.type("Playhead", "60")

  // That's 24 × 50,000 kg × 20 m × 9.80665, and at worst 49,999.9 kg × 19 m more.
  expect tab.texts(css(".reading :is(strong, b)")) == ["244,675,899 N·m", "235,359,600 N·m"]
}

test "so can one that balances the most and the heaviest weights all day, by wide marks" {
  set_time_limit(120s)
  works: List<Work> = [
    :slide(0, 19_999), :balance(:this_tilt), :slide(0, -19_999), :balance(:every_tilt),
  ]
  var largest = plan_with(List.filled_by(120, at => (works[at % 4], at * 4, 4)))
  largest.parts = List.filled_by(24, at => counterweight(at, 50_000.0, 20_000).slid_to(19_990))
  largest.setup.mark_spacing = 499
  tab = open_job(largest)
  tab.type("Playhead", "28800")

  // Twelve weights end at −19,960 mm and one at +19,461, and eleven stay at +19,990. That leaves
  // 50,000 kg × 0.169 m × 9.80665.
  expect tab.texts(css(".reading strong")) == ["82,867 N·m"]
}

test "clicking and typing at random never breaks the page" {
  set_time_limit(120s)
  tab = open_tab("/")
  tab.run_random_steps(150)
}
