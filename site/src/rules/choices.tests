import ./fixtures { instrument, plan_of }

test "each kind of work is offered on the part that's ready for it" {
  rig = plan_of([]).first_rig()
  expect offers(:hoist, rig) == [:take_weight(1, 90), :set_down(1), :pick_up(3), :release(1)]
  expect offers(:weights, rig) == [:balance(:every_tilt), :slide(2, 0)]
}

test "work that no part suits isn't offered" {
  expect offers(:hoist, Rig { parts: [], tilt: 0 }) == []
  expect offers(:weights, Rig { parts: [instrument(1, 1.0, 0)], tilt: 0 }).size == 1
}

test "an Unbolt is offered on the part that's hooked on, whatever its share" {
  var rig = plan_of([]).first_rig()
  rig.parts[1].place = :shared(each(10, 900))
  expect offers(:bolts, rig)[0] == :unbolt(2)
}
