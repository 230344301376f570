import ./fixtures { counterweight, instrument, plan_of }
import ./part { Part }
import ./torque { imbalance, total_load }
import ./units { Mass, Millimeters, Tilt, Tolerance, newton_meters }

fn job_with(parts: [Part], is_start_measured: Bool) -> Plan {
  var plan = Plan { ..plan_of([]), parts }
  plan.setup.is_start_measured = is_start_measured
  plan
}

fn worst_with(start: Part, now: Part, is_start_measured: Bool) -> Int {
  newton_meters(
    force_on(job_with([start], is_start_measured), Rig { parts: [now], tilt: 0 }).worst()
  )
}

test "with a measured start, an error counts only for what has changed" {
  // Each 10 kg·m is 98.07 N·m, and the weight starts with 100 kg·m.
  start = Part { ..counterweight(1, 100.0, 2000).slid_to(1000), tolerance: 10.0 }
  (now, unmeasured, measured) = each(
    (start, 1079, 981),
    (start.slid_to(-500), 540, 638),
    (Part { ..start, place: :shared(800) }, 216, 275),
    (Part { ..start, place: :set_down }, 0, 99),
  )
  expect (worst_with(start, now, false), worst_with(start, now, true)) == (unmeasured, measured)
}

test "a part that starts on the floor wasn't in the measured balance" {
  mounted = Part { ..instrument(1, 100.0, 1000), tolerance: 10.0 }
  start = Part { ..mounted, place: :set_down }
  expect (worst_with(start, start, true), worst_with(start, mounted, true)) == (0, 1079)
}

test "the part to weigh is the first of those whose tolerance adds most" {
  (tolerance, wanted): (Tolerance, Int) = each((9.9, 1), (10.0, 1), (10.1, 2))
  plan = job_with(
    [
      Part { ..instrument(1, 100.0, 100), tolerance: 40.0 },
      Part { ..instrument(2, 100.0, 1000), tolerance: 5.0 },
      Part { ..instrument(3, 100.0, -500), tolerance },
    ],
    false,
  )
  expect part_to_weigh(plan, plan.first_rig()) == wanted
  expect part_to_weigh(job_with(plan.parts, true), plan.first_rig()) is none
}

fn off_by(part: Part, error: Int) -> Part {
  Part { ..part, mass: Mass.units(part.mass.units + error), tolerance: 0.0 }
}

// A slow model, which enters each true weight in turn and reads the loads with no tolerances.
fn expect_same_as_trying_every_weight(plan: Plan, rig: Rig) {
  var telescopes: List<(List<Part>, List<Part>)> = [([], [])]
  for at, part in plan.parts {
    var longer = List<(List<Part>, List<Part>)>()
    for error in -part.tolerance.units..=part.tolerance.units {
      for (start, now) in telescopes {
        longer.push((start + [off_by(part, error)], now + [off_by(rig.parts[at], error)]))
      }
    }

    telescopes = longer
  }

  torques = telescopes.map(((start, now)) => {
    surprise = imbalance(start, rig.tilt) - imbalance(plan.parts, rig.tilt)
    imbalance(now, rig.tilt) - if plan.setup.is_start_measured { surprise } else { 0 }
  })

  force = force_on(plan, rig)
  expect force.low == torques.min() and force.high == torques.max()
  expect force.worst() == torques.map(torque => torque.abs()).max()
  expect most_hoisted(plan, rig) == telescopes.map(((_, now)) => total_load(now).hoist).max()
}

type Tenths = Int where 0 <= it <= 4

data Moved {
  tolerance: Tenths,
  starts_on_floor: Bool,
  from: Millimeters,
  to: Millimeters,
  place: Place,
}

test "the worst case is the largest load that any true weights give" (
  moves: [Moved; 3],
  tilt: Tilt,
  is_start_measured: Bool,
) {
  var starts = List<Part>(), rig = Rig { parts: [], tilt }
  for at, moved in moves {
    var part = counterweight(at, 10.3, 20_000, direction: if at == 0 { :across } else { :along })
    part.tolerance = Tolerance.units(moved.tolerance)
    rig.parts.push(Part { ..part.slid_to(moved.to), place: moved.place })
    if moved.starts_on_floor { part.place = :set_down }
    starts.push(part.slid_to(moved.from))
  }

  expect_same_as_trying_every_weight(job_with(starts, is_start_measured), rig)
}

test "that holds too for a slid weight whose worst true weight isn't at an end of its tolerance" {
  (from, to) = each((1400, 1900), (-189, -1900), (1, 1900), (190, 1900), (195, 1900))
  start = Part { ..counterweight(1, 150.0, 1900).slid_to(from), tolerance: each(5.0, 120.0) }
  now = Part { ..start.slid_to(to), place: :shared(each(1, 900, 999)) }
  expect_same_as_trying_every_weight(job_with([start], true), Rig { parts: [now], tilt: 0 })
}

test "the heaviest and least certain parts at the longest reach don't overflow" {
  heavy = Part { ..counterweight(0, 50_000.0, 20_000).slid_to(-20_000), tolerance: 49_999.9 }
  parts = List.filled_by(24, id => Part { ..heavy, id })
  rig = Rig { parts: parts.map(part => part.slid_to(20_000)), tilt: 0 }

  // That's 24 × (50,000 kg × 20 m + 49,999.9 kg × 40 m) × 9.80665.
  expect newton_meters(force_on(job_with(parts, true), rig).worst()) == 706_077_859
}
