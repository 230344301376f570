// Works out where the counterweights should go.
import ./part { Part, PartId, have_own_ids }
import ./torque { imbalance, leverage, part_torque }
import ./units { Millimeters, Tilt, Torque, upright }

pub type Goal = every_tilt | this_tilt

pub data Slide { key part: PartId, from: Millimeters, to: Millimeters }

// The moves that balance the tube, or that come as near as the rails allow.
pub fn suggest(parts: [Part], tilt: Tilt, goal: Goal) -> List<Slide> {
  // Only a counterweight that's on the telescope is moved, and never past an end of its rail.
  claim every slide in result {
    any part in parts {
      is_on_rail(slide, part) and starts_at(slide, part) and part.place == :on_telescope
    }
  }

  claim if have_own_ids(parts) { are_distinct(result) }

  balanced = match goal {
    :this_tilt => balanced_at(parts, tilt)

    // A tube that balances both level and upright balances at every tilt. Neither pass disturbs the
    // other, since each rail has leverage in only one of them.
    :every_tilt => balanced_at(balanced_at(parts, 0), upright)
  }

  var slides = List<Slide>()
  for at, part in parts {
    rail = part.rail() else continue
    from = part.position.toward(rail.direction)
    to = balanced[at].position.toward(rail.direction)
    if part.can_slide() and to != from { slides.push(Slide { part: part.id, from, to }) }
  }

  slides
}

// The slide is for this counterweight, and both of its ends are on the rail.
pub spec fn is_on_rail(slide: Slide, part: Part) -> Bool {
  :counterweight(rail) = part.role else return false
  part.id == slide.part
    and rail.low <= slide.from <= rail.high
    and rail.low <= slide.to <= rail.high
}

pub spec fn are_on_rails(slides: [Slide], parts: [Part]) -> Bool {
  every slide in slides {
    any part in parts { is_on_rail(slide, part) }
  }
}

pub spec fn starts_at(slide: Slide, part: Part) -> Bool { spot_of(part) == slide.from }

// Where a counterweight is along its rail.
pub spec fn spot_of(part: Part) -> Int? {
  :counterweight(rail) = part.role else return none
  Int(part.position.toward(rail.direction))
}

// No weight is sent to two places.
pub spec fn are_distinct(slides: [Slide]) -> Bool {
  every one in slides {
    every other in slides { one.part != other.part or one == other }
  }
}

// The weight with the most effect goes first, which leaves the finer ones to trim what's left.
fn balanced_at(parts: [Part], tilt: Tilt) -> List<Part> {
  claim result.size == parts.size
  claim every at in 0..parts.size { result[at].role == parts[at].role }

  // Balancing never leaves the tube worse off at that tilt.
  claim imbalance(result, tilt).abs() <= imbalance(parts, tilt).abs()

  var balanced: List<Part> = parts
  order = List.filled_by(parts.size, at => at).sorted_by(at => -effect(parts[at], tilt).abs())
  for at in order {
    balanced[at] = counteract(balanced[at], imbalance(balanced, tilt), tilt)
  }

  balanced
}

// Slides one part to the millimeter that cancels the most of a turning force.
fn counteract(part: Part, excess: Torque, tilt: Tilt) -> Part {
  claim result.role == part.role
  claim (excess + part_torque(result, tilt) - part_torque(part, tilt)).abs() <= excess.abs()

  rail = part.rail() else return part
  step = effect(part, tilt)
  if step == 0 { return part }

  from = part.position.toward(rail.direction)
  wanted = nearest_quotient(excess, step)
  slid = part.slid_to(from - wanted)

  spec moved = from - slid.position.toward(rail.direction)

  // The turning force changes in proportion to the distance moved.
  prove part_torque(slid, tilt) == part_torque(part, tilt) - moved * step
  proof stopping_short_is_no_worse(excess, step, wanted, moved)
  slid
}

proof fn stopping_short_is_no_worse(excess: Int, step: Int, wanted: Int, moved: Int) {
  require step != 0 and 2 * (excess - wanted * step).abs() <= step.abs()
  require 0 <= moved <= wanted or wanted <= moved <= 0
  claim (excess - moved * step).abs() <= excess.abs()
}

// The turning force that's added by sliding a part one millimeter.
fn effect(part: Part, tilt: Tilt) -> Torque {
  rail = part.rail() else return 0
  if part.can_slide() { part.mass.units * leverage(rail.direction, tilt) } else { 0 }
}

// A tie goes toward zero, so that a balanced weight isn't moved back and forth.
fn nearest_quotient(dividend: Int, divisor: Int) -> Int {
  require divisor != 0
  claim 2 * (dividend - result * divisor).abs() <= divisor.abs()

  size = (dividend.abs() + (divisor.abs() - 1) / 2) / divisor.abs()
  if (dividend < 0) == (divisor < 0) { size } else { -size }
}
