// Parts and plans with round numbers, so that the tests' answers can be worked out by hand.
import ./clip { Clip, Work }
import ./plan { Limits, Plan, Setup }
import ./part { Direction, Part, Position, Rail }
import ./units { Degrees, Mass, Millimeters, Tolerance }

pub fn instrument(id: Int, mass: Mass, along: Millimeters, across: Millimeters = 0) -> Part {
  Part { id, name: "Camera {id}", mass, position: Position { along, across } }
}

// It starts on the axis, in the middle of a rail that runs `reach` each way.
pub fn counterweight(
  id: Int,
  mass: Mass,
  reach: Millimeters,
  direction: Direction = :along,
) -> Part {
  rail = Rail { direction, low: -reach, high: reach }
  Part { ..instrument(id, mass, 0), name: "Weight {id}", role: :counterweight(rail) }
}

// A level tube of 100 kg, a meter ahead of the axis, balances camera 1, which is a meter behind it.
// Part 2 is a counterweight of 200 kg, and part 3 is a spare camera on the floor.
pub fn plan_with(timed: [(Work, Int, Int)]) -> Plan {
  spare = Part { ..instrument(3, 50.0, -1000), place: :set_down }
  tube = Part { ..instrument(4, 100.0, 1000), name: "Tube", role: :structure }
  Plan {
    setup: Setup {
      title: "Test job",
      limits: Limits { motor: 200, brake: 500, pin: 2000, hoist: 150.0 },
    },
    parts: [instrument(1, 100.0, -1000), counterweight(2, 200.0, 800), spare, tube],
    clips: List.filled_by(timed.size, at => Clip {
      id: at + 1,
      work: timed[at].0,
      start: timed[at].1,
      minutes: timed[at].2,
    }),
  }
}

// Each piece of work takes two minutes, and follows the one before.
pub fn plan_of(works: [Work]) -> Plan {
  plan_with(List.filled_by(works.size, at => (works[at], at * 2, 2)))
}

pub type Few = Int where 0 <= it <= 3
pub type Pick = Int where 0 <= it <= 8

// Builds a generated job from short runs of work, which may overlap, so that much of it can be
// done.
pub fn jumbled_plan(picks: [(Pick, Few, Few)]) -> Plan {
  var timed = List<(Work, Int, Int)>(), minute = 0
  for (pick, which, overlap) in picks[..min(picks.size, 8)] {
    part = which + 1
    runs: List<List<Work>> = [
      [:take_weight(part, 80), :unbolt(part), :set_down(part)],
      [:pick_up(part), :bolt_on(part), :release(part)],
      [:take_weight(part, 60)],
      [:release(part)],
      [:slide(2, which * 500 - 600)],
      [:balance(:every_tilt)],
      [:tilt(which * 30)],
      [:insert_pin],
      [:pull_pin],
    ]
    minute = max(minute - overlap / 2, 0)
    for work in runs[pick] {
      timed.push((work, minute, 1))
      minute += 1
    }
  }

  plan_with(timed)
}

// A jumbled job that starts out of balance, at any tilt. Part 5 is a second weight, which slides
// across. Some slides and tilts run on under the next clip.
pub fn lopsided_plan(picks: [(Pick, Few, Few)], first_tilt: Degrees, starts_pinned: Bool) -> Plan {
  var plan = jumbled_plan(picks)
  plan.setup = Setup { ..plan.setup, first_tilt, starts_pinned }
  plan.setup.limits = Limits { motor: 700, brake: 500, pin: 600, hoist: 150.0 }
  plan.parts[0] = instrument(1, 100.0, -1600, across: 300)
  plan.parts = plan.parts + [counterweight(5, 100.0, 900, direction: :across)]
  plan.clips = plan.clips.map(clip => {
    work = if clip.work is :balance(_) and clip.id % 3 == 0 {
      :balance(:this_tilt)
    } else {
      clip.work
    }

    runs_on = work.lane is :weights | :tilt and clip.id % 2 == 0
    Clip { ..clip, work, minutes: if runs_on { 2 } else { 1 } }
  })

  plan
}

// Each of a lopsided plan's parts is given a tolerance of up to 30 kg.
pub fn with_tolerances(exact: Plan, widths: [Few; 5], is_start_measured: Bool) -> Plan {
  var plan = exact
  plan.setup.is_start_measured = is_start_measured
  for at, width in widths {
    plan.parts[at].tolerance = Tolerance.units([0, 1, 47, 300][width])
  }

  plan
}
