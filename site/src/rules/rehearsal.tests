import ./clip { Lane, Percent }
import ./fixtures { Few, Pick, jumbled_plan, lopsided_plan, plan_of, plan_with }
import ./part { Part, Position, Rail }
import ./torque { total_load }

test "a job with no clips stays as it starts" {
  rehearsal = Rehearsal(plan_of([]))
  expect rehearsal.last_second() == 0
  expect rehearsal.rig_at(each(0, 999)) == plan_of([]).first_rig()
}

test "the motor carries a tilt to its very end, and then the brake holds it" {
  rehearsal = Rehearsal(plan_of([:tilt(60)]))
  rigs = [0, 60, 119, 120].map(second => rehearsal.rig_at(second))
  expect rigs.map(rig => (rig.tilt, rig.holder))
    == [(0, :motor), (300, :motor), (600, :motor), (600, :brake)]
}

test "clips run in the order of their times, and not of the list" {
  rehearsal = Rehearsal(plan_with([(:unbolt(1), 5, 1), (:take_weight(1, 80), 0, 1)]))
  expect rehearsal.skips == []
  expect rehearsal.rig_at(360).parts[0].place == :on_hoist(0)
}

test "a Balance clip works from what's on the telescope when it starts" {
  rehearsal = Rehearsal(plan_of([:take_weight(1, 50), :balance(:every_tilt)]))
  expect rehearsal.slides_of(2) == [Slide { part: 2, from: 0, to: -250 }]
  expect rehearsal.rig_at(180).parts[1].position.along == -125
  expect rehearsal.rig_at(240).torque() == 0
}

test "a weight can slide while the hoist takes a camera, which keeps the tube balanced" {
  rehearsal = Rehearsal(plan_with([(:take_weight(1, 100), 0, 2), (:slide(2, -500), 0, 2)]))
  expect rehearsal.skips == []
  expect rehearsal.rig_at(each(30, 60, 120)).torque() == 0
}

test "a clip that can't be done changes nothing" {
  rehearsal = Rehearsal(plan_of([:unbolt(1)]))
  expect rehearsal.obstacle_to(1) == :would_fall
  expect rehearsal.rig_at(each(60, 120)) == rehearsal.rig_at(0)
}

test "the later of two clashing clips is left out" {
  pairs: List<(Work, Work)> = [
    (:tilt(30), :insert_pin), (:insert_pin, :tilt(30)), (:tilt(30), :pick_up(3)),
    (:take_weight(1, 90), :unbolt(1)), (:slide(2, 9), :take_weight(2, 9)),
  ]
  for (first, second) in pairs {
    rehearsal = Rehearsal(plan_with([(first, 0, 2), (second, 1, 2)]))
    expect rehearsal.skips.map(skip => (skip.clip.id, skip.obstacle)) == [(2, :clash)]
  }
}

test "the hoist can't take a weight that a Balance clip is sliding" {
  plan =
    plan_with([(:slide(2, 100), 0, 1), (:balance(:every_tilt), 1, 2), (:take_weight(2, 9), 2, 1)])
  expect Rehearsal(plan).obstacle_to(3) == :clash
}

test "no job loses weight, jolts the tube or moves it while it's held" (
  picks: List<(Pick, Few, Few)>,
) {
  rehearsal = Rehearsal(jumbled_plan(picks))
  var before = rehearsal.rig_at(0)
  for second in 1..=rehearsal.last_second() {
    rig = rehearsal.rig_at(second)
    load = total_load(rig.parts)
    expect rig.parts.map(part => part.mass.units) == [1000, 2000, 500, 1000]
    expect load.telescope + load.hoist + load.floor == 4500
    expect rig.parts.count(part => part.is_hooked()) <= 1

    // The heaviest part takes a minute to change hands, and its last two seconds pass as one.
    expect (load.telescope - total_load(before.parts).telescope).abs() <= 68
    if rig.tilt != before.tilt {
      expect rig.holder == :motor and rig.pin_depth == 0 and rig.hooked_part() is none
    }

    if rig.holder == :pin { expect rig.pin_depth == 1000 }
    before = rig
  }
}

// A slow model of which clips can be done. It looks back over the earlier clips, and has no Rig.
type Hold = bolts | both(percent: Int) | hoist | floor

fn hold_on(part: Part, finished: [Work]) -> Hold {
  moves = finished.filter(work => work.subject() == part.id and work is not :slide(_, _))
  match moves.last() {
    none => if part.place == :set_down { :floor } else { :bolts }
    some(:take_weight(_, percent)) => :both(percent)
    some(:bolt_on(_)) => :both(100)
    some(:unbolt(_) | :pick_up(_)) => :hoist
    some(:set_down(_)) => :floor
    else => :bolts
  }
}

fn is_ready(plan: Plan, finished: [Work], work: Work) -> Bool {
  last_pin = finished.last_where(done => done.lane == :pin)
  is_pinned = last_pin.map(done => done == :insert_pin) else plan.setup.starts_pinned
  hooked =
    plan.parts.filter(part => hold_on(part, finished) is :both(_) | :hoist).map(part => part.id)
  id = work.subject() else return match work {
    :tilt(_) => not is_pinned and hooked.is_empty()
    :insert_pin => not is_pinned
    :pull_pin => is_pinned
    else => true
  }

  part = plan.part(id) else return false
  hold = hold_on(part, finished)
  part.role != :structure and match work {
    :take_weight(_, _) => hold is :both(_) or (hold == :bolts and hooked.is_empty())
    :unbolt(_) => hold is :both(percent) and percent >= 80
    :release(_) => hold is :both(_)
    :set_down(_) | :bolt_on(_) => hold == :hoist
    :pick_up(_) => hold == :floor and hooked.is_empty()
    :slide(_, to) => hold == :bolts and part.rail() is some(rail) and rail.low <= to <= rail.high
    else => false
  }
}

// Weights can slide during any other kind of work, and the pin can be worked during a lift.
table can_overlap(one: Lane, other: Lane) -> Bool {
  :weights         | :weights         => false
  :weights         | _                => true
  _                | :weights         => true
  :pin             | :hoist or :bolts => true
  :hoist or :bolts | :pin             => true
  _                | _                => false
}

fn expect_just_the_impossible_left_out(plan: Plan) {
  rehearsal = Rehearsal(plan)
  var begun = List<Clip>()
  for clip in plan.clips.sorted_by(clip => clip.start) {
    finished = begun.filter(other => other.end() <= clip.start).map(other => other.work)
    part = clip.work.subject()
    has_room = begun.filter(other => other.end() > clip.start).all(other => {
      has_part = part is not none and other.work.subject() == part
      is_sliding_it = rehearsal.slides_of(other.id).any(slide => part == slide.part)
      can_overlap(other.work.lane, clip.work.lane) and not has_part and not is_sliding_it
    })

    can_be_done = has_room and is_ready(plan, finished, clip.work)
    expect (rehearsal.motion_of(clip.id) is not none) == can_be_done
    if can_be_done { begun.push(clip) }
  }
}

test "a clip is left out just when it can't be done" (
  picks: List<(Pick, Few, Few)>,
  starts_pinned: Bool,
) {
  expect_just_the_impossible_left_out(lopsided_plan(picks, 0, starts_pinned))
}

test "two clips overlap just when they can, wherever the camera and the pin are" {
  works: List<Work> = [
    :take_weight(1, 90), :unbolt(1), :set_down(1), :pick_up(1), :bolt_on(1), :release(1),
    :take_weight(2, 90), :pick_up(3), :slide(2, 100), :balance(:every_tilt), :tilt(30), :insert_pin,
    :pull_pin,
  ]
  var lead_up = plan_of(works[..each(0..4)])
  lead_up.setup.starts_pinned = each(true, false)
  for first in works {
    for second in works {
      pair: List<Clip> = [
        Clip { id: 8, work: first, start: 6, minutes: 2 },
        Clip { id: 9, work: second, start: 7, minutes: 2 },
      ]
      expect_just_the_impossible_left_out(Plan { ..lead_up, clips: lead_up.clips + pair })
    }
  }
}

test "an Unbolt goes by the share that the hoist has then, however it came to have it" (
  lifts: List<(Percent, Few)>,
) {
  works = lifts[..min(lifts.size, 6)].flat_map(((percent, next)) => {
    runs: List<List<Work>> = [
      [],
      [:unbolt(1)],
      [:release(1), :unbolt(1)],
      [:bolt_on(1), :unbolt(1)],
    ]
    [Work.take_weight(1, percent)] + runs[next]
  })

  expect_just_the_impossible_left_out(plan_of(works))
}

// Each weight's best place is 1,000 mm along. Their ids and weights are in no order.
fn weights_from(spots: [Int]) -> List<Part> {
  List.filled_by(spots.size, at => Part {
    id: at * 7 % 24,
    name: "Weight",
    mass: if at % 3 == 1 { 200.0 } else { 50.0 },
    position: Position { along: spots[at], across: 0 },
    role: :counterweight(Rail { direction: :along, low: 1000, high: 2000 }),
  })
}

test "a Balance clip's weights take even turns, in the parts' order, and each arrival is seen" {
  (count, minutes, some_stay) = (each(1..=24), each(1, 2, 7), each(false, true))
  spots = List.filled_by(count, at => if some_stay and at % 4 == 1 { 1000 } else { 2000 })
  plan = Plan { ..plan_with([(:balance(:every_tilt), 3, minutes)]), parts: weights_from(spots) }
  rehearsal = Rehearsal(plan)
  movers = List.filled_by(count, at => at).filter(at => spots[at] == 2000)
  (length, turn) = (minutes * 60, minutes * 60 / movers.size)
  seen = List.filled_by(length + 1, second => {
    parts = rehearsal.rig_at(180 + second).parts
    movers.map(at => Int(parts[at].position.along))
  })

  var began = 0
  for done, _ in movers {
    handed_over = List.filled_by(movers.size, at => if at <= done { 1000 } else { 2000 })
    end = seen.find_last_where(along => along == handed_over)
      else panic("the arrival is never seen")
    expect turn <= end - began <= turn + 1

    // A minute's last second shows how the minute ends.
    for second in began..end {
      gone = (second + (second % 60) / 59 - began) * 1000 / (end - began)
      expect seen[second] == handed_over[..done] + [2000 - gone] + handed_over[done + 1..]
    }

    began = end
  }

  expect began == length
}
