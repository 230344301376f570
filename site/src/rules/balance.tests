import ./fixtures { Few, counterweight, instrument }
import ./part { Direction, Role }
import ./units { Mass, newton_meters }

fn after(parts: [Part], slides: [Slide]) -> List<Part> {
  parts.map(part => {
    slide = slides.first_where(slide => slide.part == part.id) else return part
    part.slid_to(slide.to)
  })
}

test "a weight twice as heavy goes half as far the other way" {
  parts = [instrument(1, 100.0, -1000), counterweight(2, 200.0, 800)]
  expect suggest(parts, 0, :every_tilt, 1) == [Slide { part: 2, from: 0, to: 500 }]
}

test "the heavier weight stops at the end of its rail, and the lighter takes the rest" {
  parts = [counterweight(1, 50.0, 900), instrument(2, 100.0, -1000), counterweight(3, 200.0, 400)]
  expect suggest(parts, 0, :every_tilt, 1).map(slide => (slide.part, slide.to))
    == [(1, 400), (3, 400)]
}

test "a weight that's on the hoist or the floor isn't moved" {
  weight = Part {
    ..counterweight(2, 200.0, 800),
    place: each(:shared(10), :on_hoist(0), :set_down),
  }

  expect suggest([instrument(1, 100.0, -1000), weight], 0, :every_tilt, 1) == []
}

test "an upright tube needs only the cross weight, but every tilt needs both" {
  parts = [
    instrument(1, 100.0, -1000, across: 200),
    counterweight(2, 200.0, 800),
    counterweight(3, 50.0, 800, direction: :across),
  ]
  expect suggest(parts, 900, :this_tilt, 1) == [Slide { part: 3, from: 0, to: -400 }]
  balanced = after(parts, suggest(parts, 900, :every_tilt, 1))
  for tilt in 0..=900 { expect imbalance(balanced, tilt) == 0 }
}

test "a weight that's half a millimeter out is left alone" {
  expect suggest([instrument(1, 1.0, 1), counterweight(2, 2.0, 800)], 0, :this_tilt, 1) == []
}

test "what's left is under half a millimeter's worth, or no weight can help" (
  drawn: List<Part>,
  tilt: Tilt,
) {
  parts = List.filled_by(min(drawn.size, 24), at => Part { ..drawn[at], id: at })
  balanced = after(parts, suggest(parts, tilt, :this_tilt, 1))
  left = imbalance(balanced, tilt).abs()
  if balanced.any(part => left * 2 <= effect(part, tilt).abs()) { return }

  for part in balanced.filter(part => part.can_slide()) {
    rail = part.rail() else continue
    from = part.position.toward(rail.direction)
    for to in [rail.low, from - 1, from + 1, rail.high] {
      if not rail.has(to) { continue }
      expect imbalance(after(balanced, [Slide { part: part.id, from, to }]), tilt).abs() >= left
    }
  }
}

test "balancing for every tilt can add to the force at one tilt, if only one direction has a rail" {
  // At 45° the camera's two offsets cancel. Only the one along the tube can be balanced.
  parts = [instrument(1, 100.0, 1000, across: 1000), counterweight(2, 200.0, 800)]
  balanced = after(parts, suggest(parts, 450, :every_tilt, 1))
  expect [0, 450].map(tilt => newton_meters(imbalance(parts, tilt))) == [981, 0]
  expect [0, 450].map(tilt => newton_meters(imbalance(balanced, tilt))) == [0, 694]
  expect suggest(parts, 450, :this_tilt, 1) == []
}

// A weight of 100 kg, and a camera that it would balance from `wanted`.
fn sent_to(
  wanted: Millimeters,
  from: Millimeters,
  ends: (Millimeters, Millimeters),
  spacing: Spacing,
) -> Int? {
  role = Role.counterweight(Rail { direction: :along, low: ends.0, high: ends.1 })
  parts = [instrument(1, 100.0, -wanted), Part { ..instrument(2, 100.0, from), role }]
  suggest(parts, 0, :every_tilt, spacing).first().map(slide => Int(slide.to))
}

test "marks are counted from the axis, and not from the weight or the end of its rail" {
  expect sent_to(763, 13, (-990, 990), 50) == 750
  expect sent_to(-776, 13, (-990, 990), 50) == -800
}

test "halfway between two marks, a weight takes the shorter slide" {
  expect [900, -900].map(from => sent_to(250, from, (-990, 990), 100) else 0) == [300, 200]
  expect [900, -900].map(from => sent_to(-250, from, (-990, 990), 100) else 0) == [-200, -300]
}

test "a weight stays between marks unless the nearest one is better" {
  expect sent_to(120, each(120, 101, 139, 140), (-990, 990), 100) is none
  expect sent_to(120, each(99, 141), (-990, 990), 100) == 100
}

test "a weight stops at its rail's last mark, and isn't brought back to it from beyond" {
  expect sent_to(2000, 0, (-990, 990), 100) == 900
  expect sent_to(-960, 0, (-990, 990), 100) == -900
  expect sent_to(2000, 950, (-990, 990), 100) is none
}

test "a weight whose rail has no mark stays where it is" {
  expect sent_to(each(0, 400, 500), 100, (10, 490), 500) is none
  expect sent_to(each(0, -400, -500), -100, (-490, -10), 500) is none
}

// Moves each weight in turn to where `choose` says, given the imbalance that it finds.
fn modeled(
  parts: [Part],
  tilt: Tilt,
  goal: Goal,
  choose: fn(Part, Rail, Int, Int) -> Int,
) -> List<Part> {
  var now: List<Part> = parts
  tilts: List<Tilt> = if goal == :this_tilt { [tilt] } else { [0, 900] }
  for angle in tilts {
    steps = parts.map(part => {
      rail = part.rail() else return 0
      part.mass.units * leverage(rail.direction, angle)
    })

    for at in List.filled_by(parts.size, at => at).sorted_by(at => (-steps[at].abs(), at)) {
      rail = now[at].rail() else continue
      if steps[at] == 0 or now[at].place != :on_telescope { continue }
      now[at] = now[at].slid_to(choose(now[at], rail, imbalance(now, angle), steps[at]))
    }
  }

  now
}

type Near = Int where -700 <= it <= 700

// The rails are short, and the weights are round numbers, so that ends and ties come up often.
fn telescope(load: (Near, Near), weights: [(Few, Direction, [Near; 3])]) -> List<Part> {
  var parts: List<Part> = [instrument(0, 100.0, load.0, across: load.1)]
  for (size, direction, drawn) in weights[..min(weights.size, 6)] {
    spots = drawn.sorted()
    rail = Rail { direction, low: spots[0], high: max(spots[2], spots[0] + 1) }
    mass = Mass.units([200, 1000, 1000, 2000][size])
    weight = instrument(parts.size, mass, spots[1], across: spots[1])
    parts.push(Part { ..weight, role: :counterweight(rail) })
  }

  parts
}

test "a Balance agrees with trying every mark for each weight in turn" (
  load: (Near, Near),
  weights: List<(Few, Direction, [Near; 3])>,
  tilt: Tilt,
  goal: Goal,
  drawn: Spacing,
) {
  parts = telescope(load, weights)
  for spacing in [drawn, 1, 2, 10, 50] {
    expected = modeled(parts, tilt, goal, (part, rail, excess, step) => {
      from = Int(part.position.toward(rail.direction))
      marks = List
        .filled_by(rail.high - rail.low + 1, at => rail.low + at)
        .filter(spot => spot % spacing == 0)
      by_slide = marks.sorted_by(mark => (mark - from).abs())
      nearest = by_slide.min_by(mark => (excess + (mark - from) * step).abs()) else return from
      if (excess + (nearest - from) * step).abs() < excess.abs() { nearest } else { from }
    })

    expect after(parts, suggest(parts, tilt, goal, spacing)) == expected
  }
}

// The millimeter that's nearest to where the force would cancel. A tie takes the shorter slide.
fn to_the_millimeter(part: Part, rail: Rail, excess: Int, step: Int) -> Int {
  size = (excess.abs() + (step.abs() - 1) / 2) / step.abs()
  part.position.toward(rail.direction) - if (excess < 0) == (step < 0) { size } else { -size }
}

test "with marks every millimeter, each weight goes to the nearest one that its rail allows" (
  drawn: List<Part>,
  load: (Near, Near),
  weights: List<(Few, Direction, [Near; 3])>,
  tilt: Tilt,
  goal: Goal,
) {
  any_size = List.filled_by(min(drawn.size, 24), at => Part { ..drawn[at], id: at })
  for parts in [any_size, telescope(load, weights)] {
    expect after(parts, suggest(parts, tilt, goal, 1))
      == modeled(parts, tilt, goal, to_the_millimeter)
  }
}
