import ./fixtures { instrument, plan_of }

test "the largest force may be at either end or between them, and a tie goes to the lowest tilt" {
  // The part is the only one, so it has 980.665 N·m for each meter of its arm.
  (along, across, tilt) = each((1000, 1000, 0), (1000, 1001, 90), (-1000, 1000, 45), (0, 0, 0))
  var plan = plan_of([])
  plan.parts = [instrument(1, 100.0, along, across: across)]
  plan.setup.first_tilt = 30
  expect as_left(Review(plan))?.tilt == tilt
}
