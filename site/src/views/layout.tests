import ../examples { Example }
import ../rules/fixtures { Few, Pick, jumbled_plan }
import ../rules/rehearsal { Rehearsal }

test "a mounted part stays between the beam and the floor" (drawn: Part, tilt: Tilt) {
  part = Part { ..drawn, place: :on_telescope }
  center = Layout(Plan { ..Example.blank.plan(), parts: [part] }).center(part, tilt)
  expect 0.0 < center.x < width and beam < center.y < floor - 26.0
}

test "a hoisted part travels from its mount to its own place on the floor" {
  plan = Example.camera_swap.plan()
  (layout, camera) = (Layout(plan), plan.parts[1])
  expect layout.center(Part { ..camera, place: :on_hoist(0) }, 0) == layout.center(camera, 0)
  expect layout.center(Part { ..camera, place: :on_hoist(1000) }, 0) == Point { x: 56.0, y: 382.0 }
  expect layout.center(plan.parts[2], 0).x == 144.0
}

test "every part has a place in the picture, all through any job" (picks: List<(Pick, Few, Few)>) {
  plan = jumbled_plan(picks)
  (layout, rehearsal) = (Layout(plan), Rehearsal(plan))
  for second in 0..=rehearsal.last_second() by 30 {
    rig = rehearsal.rig_at(second)
    for part in rig.parts { expect beam < layout.center(part, rig.tilt).y < floor }
  }
}

test "every part has a place in the picture, in any job that a file can hold" (plan: Plan) {
  (layout, rehearsal) = (Layout(plan), Rehearsal(plan))
  for minute in 0..=plan.end() {
    rig = rehearsal.rig_at(minute * 60)
    for part in rig.parts { expect beam < layout.center(part, rig.tilt).y < floor }
  }
}
