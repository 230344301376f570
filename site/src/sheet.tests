// A crew that has only the words on the sheet. It shares no code with the rehearsal.
import ./rules/fixtures {
  Few, Pick, counterweight, instrument, lopsided_plan, plan_of, plan_with, with_tolerances,
}
import ./rules/clip { Work }
import ./rules/part { Direction, Part }
import ./rules/units { Degrees, Spacing }

// Something that the crew changes at an even pace, from one second up to another.
type Dial = tilt | pin | spot(name: Text) | hoisted(name: Text)
data Turn { dial: Dial, to: Int, first: Int, end: Int }

fn number(text: Str) -> Int {
  text.replace("−", "-").replace(",", "").to_int() else panic("{text} isn't a number")
}

fn inside(text: Str, before: Str, after: Str) -> Text {
  rest = text.cut_text(before).1 else panic("{text} has no {before}")
  rest.cut_text(after).0
}

fn seconds_of(step: Step) -> (Int, Int) {
  (number(step.minutes.cut_text("–").0) * 60, number(inside(step.minutes, "–", " ")) * 60)
}

fn second_at(clock: Str) -> Int {
  number(clock.cut(':').0) * 60 + number(inside(clock, ":", " "))
}

// A crew can't keep two weights in step. It goes by the times that it's given, and they have to let
// it finish each slide before the next, and fill the step.
fn read_slides(words: Str, first: Int, end: Int) -> List<Turn> {
  var turns = List<Turn>()
  for move in words.split_text("Weight ").filter(move => move.contains(" from ")) {
    began = turns.last()?.end else first
    times = if move.contains("(") {
      inside(move, "(", ")").split_text(" to ").map(second_at)
    } else {
      [first, end]
    }

    expect times[0] == began
    turns.push(Turn {
      dial: :spot("Weight {move.cut(' ').0}"),
      to: number(inside(move, " to ", " mm")),
      first: began,
      end: times[1],
    })
  }

  expect turns.last()?.end == end
  turns
}

// Unless it's told where, a crew bolts a weight on in the middle of its rail.
fn read_mounting(words: Str, first: Int, end: Int) -> Turn {
  name = inside(words, "Bolt on ", ", with").cut_text(" at ").0
  to = if words.contains(" at ") { number(inside(words, " at ", " mm")) } else { 0 }
  Turn { dial: :spot(name), to, first, end }
}

// Steps that keep pace start together and finish together.
fn paced_seconds(step: Step, rows: [Step]) -> (Int, Int) {
  together = rows.filter(
    row => row == step or step.instruction.contains("Keep pace with step {row.number}.")
  )
  first = together.map(row => seconds_of(row).0).min() else panic("the step is on the sheet")
  end = together.map(row => seconds_of(row).1).max() else panic("the step is on the sheet")
  (first, end)
}

fn read_step(step: Step, rows: [Step]) -> List<Turn> {
  (words, (first, end)) = (step.instruction, paced_seconds(step, rows))
  (dial, to): (Dial, Int) = match words.cut(' ').0 {
    "Slide" => return read_slides(words, first, end)
    "Bolt" if words.starts_with("Bolt on Weight ") => return [read_mounting(words, first, end)]
    "Hook" => (:hoisted(inside(words, "on to ", ",")), number(inside(words, "take ", "%")) * 10)
    "Unbolt" => (:hoisted(inside(words, "Unbolt ", ",")), 1000)
    "Ease" => (:hoisted(inside(words, "Ease ", " onto")), 0)
    "Tilt" => (:tilt, number(inside(words, " to ", "°")) * 10)
    "Insert" => (:pin, 1)
    "With" => (:pin, 0)
    "Lower" | "Lift" | "Bolt" | "Check" | "Leave" => return []
    else => panic("the crew can't follow: {words}")
  }

  [Turn { dial, to, first, end }]
}

// As on the page, work goes in thousandths, and a minute's last second shows how the minute ends.
fn setting(turns: [Turn], dial: Dial, start: Int, second: Int) -> Int {
  var value = start
  now = second + (second % 60) / 59
  for turn in turns.filter(turn => turn.dial == dial and turn.first <= second) {
    done = (now - turn.first) * 1000 / (turn.end - turn.first)
    value = if now >= turn.end { turn.to } else { value + (turn.to - value) * done / 1000 }
  }

  value
}

// The force with the entered weights, and the most that their errors could add to it.
fn felt_force(plan: Plan, turns: [Turn], second: Int) -> (F64, F64) {
  angle = (F64(setting(turns, :tilt, plan.setup.first_tilt * 10, second)) / 10.0).to_radians()
  var force = 0.0, doubt = 0.0
  for part in plan.parts {
    var along = Int(part.position.along), across = Int(part.position.across)
    if part.rail()?.direction == :along { along = setting(turns, :spot(part.name), along, second) }
    if part.rail()?.direction == :across {
      across = setting(turns, :spot(part.name), across, second)
    }

    off = setting(
      turns,
      :hoisted(part.name),
      if part.place == :set_down { 1000 } else { 0 },
      second,
    )
    now = per_kilogram(along, across, angle) * F64(1000 - off) / 1e3
    was_measured = plan.setup.is_start_measured and part.place != :set_down
    at_start = if was_measured {
      per_kilogram(part.position.along, part.position.across, angle)
    } else {
      0.0
    }

    force += F64(part.mass.units) / 10.0 * now
    doubt += F64(part.tolerance.units) / 10.0 * (now - at_start).abs()
  }

  (force.abs(), doubt)
}

fn per_kilogram(along: Int, across: Int, angle: F64) -> F64 {
  9.80665 * (F64(along) * angle.cos() - F64(across) * angle.sin()) / 1e3
}

// What has the tube once the work that starts before `begun` has begun.
fn felt_holder(plan: Plan, turns: [Turn], second: Int, begun: Int) -> Text {
  var is_pinned = plan.setup.starts_pinned
  for turn in turns.filter(turn => turn.first < begun) {
    if turn.dial == :tilt and second < turn.end { return "Motor" }
    if turn.dial == :pin { is_pinned = turn.to == 1 and second >= turn.end }
  }

  if is_pinned { "Pin" } else { "Brake" }
}

// The page rounds a force up, and shares a weight in tenths of a kilogram.
const slack = 2.0

fn expect_sheet_is_true(plan: Plan) {
  review = Review(plan)
  rows = steps(review)
  turns = rows.flat_map(step => read_step(step, rows))
  felt = List.filled_by(plan.end() * 60 + 1, second => felt_force(plan, turns, second))
  forces = felt.map(((entered, doubt)) => entered + doubt)
  for step in rows {
    (first, end) = seconds_of(step)
    peak = felt[first..end].map(((entered, _)) => entered).max() else panic("a step takes time")
    expect (F64(number(step.peak.cut(' ').0)) - peak).abs() <= slack
    worst_peak = forces[first..end].max() else panic("a step takes time")
    expect (F64(number(step.worst_peak.cut(' ').0)) - worst_peak).abs() <= slack
    var held_by = Set<Text>()
    for second in first..end { held_by.add(felt_holder(plan, turns, second, second + 1)) }
    expect step.carried_by == held_by.map(name => name).join(", ")
  }

  limits = plan.setup.limits
  for (name, limit) in [("Motor", limits.motor), ("Brake", limits.brake), ("Pin", limits.pin)] {
    warned = review.findings.filter(finding => words.headline(plan, finding) == "{name} overloaded")
    var last_over = 0
    for second, force in forces {
      has_it = [second, second + 1].any(begun => felt_holder(plan, turns, second, begun) == name)
      if warned.first_where(finding => finding.first <= second <= finding.last) is some(finding) {
        // It may let up between its ends, but the next overload is less than a minute away.
        is_at_an_end = second == finding.first or second == finding.last
        if force > F64(limit) - slack { last_over = second }
        expect has_it and second - last_over < if is_at_an_end { 1 } else { 59 }
      } else {
        expect not has_it or force <= F64(limit) + slack
      }
    }

    // A step carries the warning if the overload comes during it, or as it hands over.
    for step in rows {
      (first, end) = seconds_of(step)
      var largest = if felt_holder(plan, turns, end, end) == name { forces[end] } else { 0.0 }
      for second in first..end {
        if felt_holder(plan, turns, second, second + 1) == name {
          largest = max(largest, forces[second])
        }
      }

      is_warned = step.warnings.any(warning => warning.starts_with("{name} overloaded"))
      expect is_warned or largest <= F64(limit) + slack
    }
  }
}

test "a crew that follows the sheet meets the forces, holders and overloads that it gives" (
  picks: List<(Pick, Few, Few)>,
  first_tilt: Degrees,
  starts_pinned: Bool,
) {
  set_time_limit(120s)
  expect_sheet_is_true(lopsided_plan(picks, first_tilt, starts_pinned))
}

test "a crew with the worst weights that the tolerances allow meets them too" (
  picks: List<(Pick, Few, Few)>,
  first_tilt: Degrees,
  starts_pinned: Bool,
  widths: [Few; 5],
  is_start_measured: Bool,
) {
  set_time_limit(120s)
  exact = lopsided_plan(picks, first_tilt, starts_pinned)
  expect_sheet_is_true(with_tolerances(exact, widths, is_start_measured))
}

test "a crew that sets the weights by their marks finds one for each Balance, and meets them too" (
  picks: List<(Pick, Few, Few)>,
  first_tilt: Degrees,
  spacing: Spacing,
) {
  set_time_limit(120s)
  var plan = lopsided_plan([(5, 0, 0)] + picks, first_tilt, false)
  plan.setup.mark_spacing = spacing
  expect_sheet_is_true(plan)
  rows = steps(Review(plan))
  for at, clip in plan.clips.sorted_by(clip => clip.start) {
    if clip.work is :balance(_) {
      expect read_step(rows[at], rows).all(turn => turn.to % spacing == 0)
    }
  }
}

test "the sheet gives the slides in the order that was checked, with the force between them" {
  // At 45° the two offsets cancel. Either slide alone puts 1,387 N·m on the brake.
  var plan = plan_of([:balance(:every_tilt)])
  plan.setup.first_tilt = 45
  plan.setup.limits.brake = 800
  plan.parts = [
    Part { ..instrument(1, 2000.0, 100, across: 100), role: :structure },
    counterweight(2, 200.0, 1500),
    counterweight(3, 200.0, 1500, direction: :across),
  ]
  expect_sheet_is_true(plan)
  expect steps(Review(plan)).map(step => (step.instruction, step.peak)) == [
    (
      "Slide these in order, and finish each before starting the next: Weight 2 from 0 mm to −1,000 mm (0:00 to 1:00); then Weight 3 from 0 mm to −1,000 mm (1:00 to 2:00).",
      "1,387 N·m",
    ),
  ]
}

test "a clip that was left out of the check isn't given as work, or as a position" {
  plan = plan_with([(:slide(2, 801), 0, 2), (:tilt(30), 0, 2), (:insert_pin, 1, 2)])
  expect steps(Review(plan)).map(step => step.instruction) == [
    "Leave out “Slide: Weight 2”.",
    "Tilt the tube to 30°, and set the brake.",
    "Leave out “Insert pin”.",
  ]
}

test "a counterweight that's bolted on is given the position that was checked" {
  var plan = plan_of([:pick_up(2), :bolt_on(2), :release(2)])
  plan.parts[1] = Part { ..plan.parts[1].slid_to(100), place: :set_down }
  expect steps(Review(plan))[1].instruction
    == "Bolt on Weight 2 at +100 mm along, with the hoist still holding it."
}

type Spot = Int where -800 <= it <= 800

test "a crew puts a counterweight on, or back on, where it was checked" (
  spot: Spot,
  direction: Direction,
  starts_on_floor: Bool,
) {
  set_time_limit(120s)
  off: List<Work> = [:slide(2, -spot), :take_weight(2, 90), :unbolt(2), :set_down(2)]
  on: List<Work> = [:pick_up(2), :bolt_on(2), :release(2)]
  var plan = plan_of(if starts_on_floor { on } else { off + on })
  plan.setup.first_tilt = 30
  plan.parts[1] = counterweight(2, 200.0, 800, direction: direction).slid_to(spot)
  if starts_on_floor { plan.parts[1].place = :set_down }
  expect_sheet_is_true(plan)
}

test "a pin that has to be home early in a lift isn't paced by that lift" {
  // The brake holds the first quarter of the lift, but not the whole of it.
  plan = plan_with([(:insert_pin, 0, 2), (:take_weight(1, 100), 0, 8)])
  expect Review(plan).findings.map(finding => finding.problem)
    == [:ends_unbalanced, :left_on_hoist(1)]
  expect steps(Review(plan))[0].instruction
    == "Insert the locking pin, and check that it's fully home. Step 2 overlaps this one, but keeps to its own minutes."
}

test "two weights with one name are told apart" {
  var plan = plan_of([:slide(2, 400), :slide(5, 400)])
  plan.parts = plan.parts + [Part { ..counterweight(5, 20.0, 800), name: "Weight 2" }]
  expect steps(Review(plan)).map(step => step.instruction)
    == ["Slide Weight 2 #1 from 0 mm to +400 mm.", "Slide Weight 2 #2 from 0 mm to +400 mm."]
}
