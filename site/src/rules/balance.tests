import ./fixtures { counterweight, instrument }
import ./units { newton_meters }

fn after(parts: [Part], slides: [Slide]) -> List<Part> {
  parts.map(part => {
    slide = slides.first_where(slide => slide.part == part.id) else return part
    part.slid_to(slide.to)
  })
}

test "a weight twice as heavy goes half as far the other way" {
  parts = [instrument(1, 100.0, -1000), counterweight(2, 200.0, 800)]
  expect suggest(parts, 0, :every_tilt) == [Slide { part: 2, from: 0, to: 500 }]
}

test "the heavier weight stops at the end of its rail, and the lighter takes the rest" {
  parts = [counterweight(1, 50.0, 900), instrument(2, 100.0, -1000), counterweight(3, 200.0, 400)]
  expect suggest(parts, 0, :every_tilt).map(slide => (slide.part, slide.to)) == [(1, 400), (3, 400)]
}

test "a weight that's on the hoist or the floor isn't moved" {
  weight = Part {
    ..counterweight(2, 200.0, 800),
    place: each(:shared(10), :on_hoist(0), :set_down),
  }

  expect suggest([instrument(1, 100.0, -1000), weight], 0, :every_tilt) == []
}

test "an upright tube needs only the cross weight, but every tilt needs both" {
  parts = [
    instrument(1, 100.0, -1000, across: 200),
    counterweight(2, 200.0, 800),
    counterweight(3, 50.0, 800, direction: :across),
  ]
  expect suggest(parts, 900, :this_tilt) == [Slide { part: 3, from: 0, to: -400 }]
  balanced = after(parts, suggest(parts, 900, :every_tilt))
  for tilt in 0..=900 { expect imbalance(balanced, tilt) == 0 }
}

test "a weight that's half a millimeter out is left alone" {
  expect suggest([instrument(1, 1.0, 1), counterweight(2, 2.0, 800)], 0, :this_tilt) == []
}

test "what's left is under half a millimeter's worth, or no weight can help" (
  drawn: List<Part>,
  tilt: Tilt,
) {
  parts = List.filled_by(min(drawn.size, 24), at => Part { ..drawn[at], id: at })
  balanced = after(parts, suggest(parts, tilt, :this_tilt))
  left = imbalance(balanced, tilt).abs()
  if balanced.any(part => left * 2 <= effect(part, tilt).abs()) { return }

  for part in balanced.filter(part => part.can_slide()) {
    rail = part.rail() else continue
    from = part.position.toward(rail.direction)
    for to in [rail.low, from - 1, from + 1, rail.high] {
      if not rail.has(to) { continue }
      expect imbalance(after(balanced, [Slide { part: part.id, from, to }]), tilt).abs() >= left
    }
  }
}

test "balancing for every tilt can add to the force at one tilt, if only one direction has a rail" {
  // At 45° the camera's two offsets cancel. Only the one along the tube can be balanced.
  parts = [instrument(1, 100.0, 1000, across: 1000), counterweight(2, 200.0, 800)]
  balanced = after(parts, suggest(parts, 450, :every_tilt))
  expect [0, 450].map(tilt => newton_meters(imbalance(parts, tilt))) == [981, 0]
  expect [0, 450].map(tilt => newton_meters(imbalance(balanced, tilt))) == [0, 694]
  expect suggest(parts, 450, :this_tilt) == []
}
