import ./fixtures { instrument }

test "100 kg a meter behind the axis lifts the nose, less so as the tube rises" {
  parts = [instrument(1, 100.0, -1000)]
  expect imbalance(parts, 0) == -980_665_000_000
  expect (imbalance(parts, 600) + 490_332_500_000).abs() <= 500_000
  expect imbalance(parts, 900) == 0
}

test "a part on top of the tube pulls it over backward when it points straight up" {
  parts = [instrument(1, 100.0, 0, across: 500)]
  expect imbalance(parts, 0) == 0
  expect imbalance(parts, 900) == -490_332_500_000
}

test "weight on the hoist or the floor doesn't turn the tube" {
  camera = instrument(1, 100.0, 1000)
  parts = [
    Part { ..camera, place: :shared(750) },
    Part { ..camera, place: :on_hoist(0) },
    Part { ..camera, place: :set_down },
  ]
  expect imbalance(parts, 0) == 245_166_250_000
  expect total_load(parts) == Load { telescope: 250, hoist: 1750, floor: 1000 }
}

test "it agrees with weight times level distance, in floating point" (part: Part, tilt: Tilt) {
  angle = (F64(tilt) / 10.0).to_radians()
  meters = (F64(part.position.along) * angle.cos() - F64(part.position.across) * angle.sin()) / 1e3
  newtons = F64(part.load().telescope) / 10.0 * 9.80665

  // The table of cosines is good to a fortieth of a millimeter at the longest reach.
  expect (F64(part_torque(part, tilt)) / 1e9 - newtons * meters).abs() <= newtons * 0.000025
}
