import ./fixtures { plan_of, plan_with }

fn times(plan: Plan) -> List<(Int, Int)> {
  plan.clips.map(clip => (Int(clip.start), Int(clip.end())))
}

test "an inserted clip uses up a gap before it pushes anything" {
  plan = plan_with([(:insert_pin, 0, 2), (:pull_pin, 5, 2), (:tilt(9), 8, 2)])
  (longer, id) = inserted(plan, :balance(:every_tilt), 2) else panic("there's room")
  expect id == 4
  expect times(longer) == [(0, 2), (6, 8), (9, 11), (2, 6)]
}

test "nothing is inserted past the end of the shift, or into a full job" {
  late = plan_with([(:insert_pin, 0, 2), (:pull_pin, 477, 2)])
  expect inserted(late, :pull_pin, each(0, 479)) is none
  expect inserted(late, :pull_pin, 478) is not none
  expect inserted(plan_of(List.filled(120, Work.tilt(0))), :pull_pin, 0) is none
}

test "the next break comes after a chain of overlapping clips" {
  plan = plan_with([(:tilt(9), 3, 4), (:slide(2, 0), 0, 4)])
  expect next_break(plan, 0) == 0 and next_break(plan, 1) == 7
}

test "a nudge takes the later clips along only when it's asked to" {
  plan = plan_of([:tilt(9), :insert_pin, :pull_pin])
  nudge = Nudge { clip: 2, grip: :body, minutes: 3 }
  expect times(nudged(plan, nudge)) == [(0, 2), (5, 7), (4, 6)]
  expect times(nudged(plan, Nudge { ..nudge, takes_later: true })) == [(0, 2), (5, 7), (7, 9)]
  stretch = Nudge { ..nudge, grip: :end, takes_later: true }
  expect times(nudged(plan, stretch)) == [(0, 2), (2, 7), (7, 9)]
  expect times(nudged(plan, Nudge { ..stretch, minutes: -9 })) == [(0, 2), (2, 3), (3, 5)]
  expect times(nudged(plan, Nudge { ..stretch, minutes: 999 })) == [(0, 2), (2, 478), (478, 480)]
}

test "no nudge loses a clip or changes its work" (nudge: Nudge) {
  plan = plan_of([:tilt(9), :insert_pin, :pull_pin])
  expect nudged(plan, nudge).clips.map(clip => clip.work) == [:tilt(9), :insert_pin, :pull_pin]
}
