import ./fixtures { counterweight, instrument }

fn level_rig() -> Rig {
  spare = Part { ..instrument(3, 50.0, -1000), place: :set_down }
  tube = Part { ..instrument(4, 100.0, 1000), role: :structure }
  Rig { parts: [instrument(1, 100.0, -1000), counterweight(2, 200.0, 800), spare, tube], tilt: 0 }
}

fn motion(work: Work) -> Motion {
  Motion { clip: Clip { id: 1, work, start: 0, minutes: 1 }, slides: [] }
}

fn after(done: [Work]) -> Rig {
  var rig = level_rig()
  for work in done {
    expect rig.obstacle_to(work) is none
    rig.finish(motion(work))
  }

  rig
}

test "a camera comes off and goes back on" {
  works: List<Work> = [
    :take_weight(1, 80), :unbolt(1), :set_down(1), :pick_up(1), :bolt_on(1), :release(1),
  ]
  places = List.filled_by(6, at => after(works[..at + 1]).parts[0].place)
  expect places
    == [:shared(800), :on_hoist(0), :set_down, :on_hoist(0), :shared(1000), :on_telescope]
  expect after(works) == level_rig()
}

test "the rest of the weight passes to the hoist as the bolts come out" {
  var rig = after([:take_weight(1, 80)])
  rig.advance(motion(:unbolt(1)), 15)
  expect rig.parts[0].place == :shared(850)
}

test "the pin holds only while it's fully home" {
  var rig = level_rig()
  rig.advance(motion(:insert_pin), 59)
  expect rig.holder == :brake
  rig.finish(motion(:insert_pin))
  expect rig.holder == :pin
  rig.advance(motion(:pull_pin), 0)
  expect rig.holder == :brake
}

test "nothing can leave a part in midair" {
  expect after([]).obstacle_to(:unbolt(1)) == :would_fall
  expect after([:take_weight(1, 79)]).obstacle_to(:unbolt(1)) == :barely_held
  expect after([:take_weight(1, 100), :unbolt(1)]).obstacle_to(:release(1)) == :not_mounted
  expect after([]).obstacle_to(:bolt_on(3)) == :not_hanging
}

test "work on a part needs it to be in the right place" {
  expect after([:take_weight(1, 100)]).obstacle_to(:set_down(1)) == :not_hanging
  expect after([:take_weight(1, 100)]).obstacle_to(each(:pick_up(3), :take_weight(2, 5)))
    == :hoist_in_use
  expect after([]).obstacle_to(:pick_up(1)) == :not_on_floor
  expect after([]).obstacle_to(:release(1)) == :not_hooked
  expect after([]).obstacle_to(:take_weight(3, 50)) == :not_mounted
  expect after([]).obstacle_to(:take_weight(each(4, 9), 50)) == :no_such_part
}

test "only a free counterweight slides, and only along its rail" {
  expect after([]).obstacle_to(:slide(2, each(-800, 800))) is none
  expect after([]).obstacle_to(:slide(2, each(-801, 801))) == :off_rail
  expect after([]).obstacle_to(:slide(1, 0)) == :no_such_part
  expect after([:take_weight(2, 10)]).obstacle_to(:slide(2, 5)) == :tied_to_hoist
}

test "the tube can't tilt against the pin or the hoist" {
  expect after([:insert_pin]).obstacle_to(each(:tilt(10), :insert_pin)) == :pinned
  expect after([:pick_up(3)]).obstacle_to(:tilt(10)) == :tied_to_hoist
  expect after([]).obstacle_to(:pull_pin) == :not_pinned
}
