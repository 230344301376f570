// Works out where the counterweights should go.
import ./part { Part, PartId, Rail, have_own_ids }
import ./torque {
  exact_imbalance, imbalance, is_bounded_by_both_ends, leverage, no_tilt_is_worse_than_both_ends,
  part_torque, same_torques_add_up_alike,
}
import ./units { Millimeters, Spacing, Tilt, Torque, upright }

part proofs/balance

pub type Goal = every_tilt | this_tilt

pub data Slide { key part: PartId, from: Millimeters, to: Millimeters }

// The moves that balance the tube, or that come as near as the rails and their marks allow.
pub fn suggest(parts: [Part], tilt: Tilt, goal: Goal, spacing: Spacing) -> List<Slide> {
  // Only a counterweight that's on the telescope is moved, and never past an end of its rail.
  claim every slide in result {
    any part in parts {
      is_on_rail(slide, part) and starts_at(slide, part) and part.place == :on_telescope
    }
  }

  claim result.size <= parts.size and if have_own_ids(parts) { are_in_order(result, parts) }

  // A crew can find every position that a weight is sent to.
  claim end_on_marks(result, spacing)

  // Once the slides are made, the tube is as well balanced as the goal asks.
  claim if have_own_ids(parts) { meets_goal(slid(parts, result), parts, tilt, goal, spacing) }

  balanced = match goal {
    :this_tilt => balanced_at(parts, tilt, spacing)
    :every_tilt => balanced_at_both_ends(parts, spacing)
  }

  slides_between(parts, balanced)
}

fn slides_between(parts: [Part], balanced: [Part]) -> List<Slide> {
  proved require are_slid_from(balanced, parts)
  claim every slide in result {
    any part in parts {
      is_on_rail(slide, part) and starts_at(slide, part) and part.place == :on_telescope
    }
  }

  claim every slide in result {
    any at in 0..parts.size {
      balanced[at] != parts[at] and spot_of(balanced[at]) == slide.to
    }
  }

  claim result.size <= parts.size
  claim if have_own_ids(parts) {
    are_in_order(result, parts) and identical(slid(parts, result), balanced)
  }

  var slides = List<Slide>()
  for at, part in parts {
    invariant every slide in slides {
      any done in 0..at { is_slide_for(slide, parts[done], balanced[done]) }
    }

    invariant every done in 0..at {
      balanced[done] == parts[done]
        or any slide in slides { is_slide_for(slide, parts[done], balanced[done]) }
    }

    rail = part.rail() else continue
    from = part.position.toward(rail.direction)
    to = balanced[at].position.toward(rail.direction)
    if part.can_slide() and to != from { slides.push(Slide { part: part.id, from, to }) }
  }

  prove if have_own_ids(parts) {
    every at in 0..parts.size { after_slides(parts[at], slides) == balanced[at] }
  }

  slides
}

spec fn is_slide_for(slide: Slide, before: Part, after: Part) -> Bool {
  is_on_rail(slide, before)
    and starts_at(slide, before)
    and before.place == :on_telescope
    and spot_of(after) == slide.to
}

// The parts once these slides have been made.
pub spec fn slid(parts: [Part], slides: [Slide]) -> [Part] {
  parts.map(part => after_slides(part, slides))
}

pub spec fn after_slides(part: Part, slides: [Slide]) -> Part {
  slide = slides.first_where(slide => slide.part == part.id) else return part
  part.slid_to(slide.to)
}

// Balancing for every tilt can add to the force at one in between, where two errors had canceled.
// It's left no larger there than what remains level and upright together.
pub spec fn meets_goal(
  after: [Part],
  before: [Part],
  tilt: Tilt,
  goal: Goal,
  spacing: Spacing,
) -> Bool {
  match goal {
    :this_tilt => improves(after, before, tilt, spacing)
    :every_tilt => improves(after, before, 0, spacing)
      and improves(after, before, upright, spacing)
      and is_bounded_by_both_ends(after)
  }
}

// The imbalance is no larger than it was, and every weight has done all that it can about it.
pub spec fn improves(after: [Part], before: [Part], tilt: Tilt, spacing: Spacing) -> Bool {
  left = exact_imbalance(after, tilt)
  left.abs() <= exact_imbalance(before, tilt).abs()
    and every part in after { has_done_its_best(part, left, tilt, spacing) }
}

// What's left is at most half a spacing's worth of this weight, or its rail has no further mark in
// the direction that helps. A part that can't slide, or has no leverage at this tilt, can do
// nothing.
pub spec fn has_done_its_best(part: Part, left: Int, tilt: Tilt, spacing: Spacing) -> Bool {
  :counterweight(rail) = part.role else return true
  per_millimeter = part.mass.units * leverage(rail.direction, tilt)
  if part.place != :on_telescope or per_millimeter == 0 { return true }
  spot = part.position.toward(rail.direction)
  2 * left.abs() <= spacing * per_millimeter.abs() or every mark in rail.low..=rail.high {
    if is_mark(mark, spacing) {
      if (left > 0) == (per_millimeter > 0) { spot <= mark } else { mark <= spot }
    }
  }
}

pub spec fn is_mark(spot: Int, spacing: Spacing) -> Bool { spot % spacing == 0 }

pub spec fn end_on_marks(slides: [Slide], spacing: Spacing) -> Bool {
  every slide in slides { is_mark(slide.to, spacing) }
}

// Each part is as it was, or is a weight that's on a mark.
spec fn are_moved_to_marks(after: [Part], before: [Part], spacing: Spacing) -> Bool {
  after.size == before.size and every at in 0..before.size {
    after[at] == before[at] or (spot_of(after[at]) is some(spot) and is_mark(spot, spacing))
  }
}

// Nothing differs but where a weight that's on the telescope is along its rail.
spec fn is_slid_from(after: Part, before: Part) -> Bool {
  after == before
    or (before.place == :on_telescope
      and before.role is :counterweight(rail)
      and after.id == before.id
      and after.name == before.name
      and after.mass == before.mass
      and after.tolerance == before.tolerance
      and after.role == before.role
      and after.place == before.place
      and after.position
        == before.position.moved(rail.direction, after.position.toward(rail.direction)))
}

spec fn are_slid_from(after: [Part], before: [Part]) -> Bool {
  after.size == before.size and every at in 0..before.size { is_slid_from(after[at], before[at]) }
}

// The slide is for this counterweight, and both of its ends are on the rail.
pub spec fn is_on_rail(slide: Slide, part: Part) -> Bool {
  :counterweight(rail) = part.role else return false
  part.id == slide.part
    and rail.low <= slide.from <= rail.high
    and rail.low <= slide.to <= rail.high
}

pub spec fn are_on_rails(slides: [Slide], parts: [Part]) -> Bool {
  every slide in slides {
    any part in parts { is_on_rail(slide, part) }
  }
}

pub spec fn starts_at(slide: Slide, part: Part) -> Bool { spot_of(part) == slide.from }

// Where a counterweight is along its rail.
pub spec fn spot_of(part: Part) -> Int? {
  :counterweight(rail) = part.role else return none
  Int(part.position.toward(rail.direction))
}

// The slides follow the order of the parts, so no weight has two of them.
pub spec fn are_in_order(slides: [Slide], parts: [Part]) -> Bool {
  every later in 0..slides.size {
    every earlier in 0..later {
      every one in 0..parts.size {
        every other in 0..=one {
          parts[one].id != slides[earlier].part or parts[other].id != slides[later].part
        }
      }
    }
  }
}

// A tube that balances both level and upright balances at every tilt. Neither pass disturbs the
// other, since each rail has leverage in only one of them.
fn balanced_at_both_ends(parts: [Part], spacing: Spacing) -> List<Part> {
  claim are_slid_from(result, parts) and are_moved_to_marks(result, parts, spacing)
  claim meets_goal(result, parts, 0, :every_tilt, spacing)

  level = balanced_at(parts, 0, spacing)
  balanced = balanced_at(level, upright, spacing)
  proof same_torques_add_up_alike(parts, level, upright)
  proof same_torques_add_up_alike(level, balanced, 0)
  proof no_tilt_is_worse_than_both_ends(balanced)
  balanced
}

// The weight with the most effect goes first, which leaves the finer ones to trim what's left.
fn balanced_at(parts: [Part], tilt: Tilt, spacing: Spacing) -> List<Part> {
  claim are_slid_from(result, parts) and are_moved_to_marks(result, parts, spacing)
  claim every at in 0..parts.size { effect(parts[at], tilt) != 0 or result[at] == parts[at] }
  claim improves(result, parts, tilt, spacing)

  var balanced: List<Part> = parts
  order = List.filled_by(parts.size, at => at).sorted_by(at => -effect(parts[at], tilt).abs())
  prove every at in 0..parts.size { order.has(at) }
  for done, at in order {
    invariant are_slid_from(balanced, parts) and are_moved_to_marks(balanced, parts, spacing)
    invariant every other in 0..parts.size {
      effect(parts[other], tilt) != 0 or balanced[other] == parts[other]
    }

    invariant exact_imbalance(balanced, tilt).abs() <= exact_imbalance(parts, tilt).abs()
    invariant every past in order[..done] {
      has_done_its_best(balanced[past], exact_imbalance(balanced, tilt), tilt, spacing)
    }

    spec before = balanced
    excess = imbalance(balanced, tilt)
    balanced[at] = counteract(balanced[at], excess, tilt, spacing)
    spec left = exact_imbalance(balanced, tilt)
    prove left == excess + part_torque(balanced[at], tilt) - part_torque(before[at], tilt)
    prove every past in order[..done] {
      effect(before[at], tilt).abs() <= effect(before[past], tilt).abs()
    }

    prove every past in order[..done] { has_done_its_best(before[past], left, tilt, spacing) } by {
      stays_its_best(before[past], excess, left, effect(before[at], tilt), tilt, spacing)
    }
  }

  balanced
}

// Slides one part to the mark that cancels the most of a turning force.
fn counteract(part: Part, excess: Torque, tilt: Tilt, spacing: Spacing) -> Part {
  spec left = excess + part_torque(result, tilt) - part_torque(part, tilt)
  claim is_slid_from(result, part) and (effect(part, tilt) != 0 or result == part)
  claim left.abs() <= excess.abs() and has_done_its_best(result, left, tilt, spacing)
  claim result == part or (spot_of(result) is some(spot) and is_mark(spot, spacing))

  // It overshoots by half a spacing at the most.
  claim (left > 0) == (excess > 0) or 2 * left.abs() <= spacing * effect(part, tilt).abs()

  // No crew is sent to move a weight for nothing.
  claim result == part or left.abs() < excess.abs()

  // It goes to the best of its marks. If they're a millimeter apart, they make no difference.
  claim if effect(part, tilt) != 0 and part.role is :counterweight(rail) {
    (start, spot) = (part.position.toward(rail.direction), result.position.toward(rail.direction))
    found = Lean { from: start, excess, step: effect(part, tilt) }
    is_best(spot, rail, found, spacing) and (spacing > 1 or spot == nearest_millimeter(rail, found))
  }

  rail = part.rail() else return part
  step = effect(part, tilt)
  if step == 0 { return part }

  lean = Lean { from: part.position.toward(rail.direction), excess, step }
  to = best_spot(rail, lean, spacing)
  trimmed = part.slid_to(to)

  // The turning force changes in proportion to the distance moved.
  prove part_torque(trimmed, tilt) == part_torque(part, tilt) + (to - lean.from) * step
  proof overshoots_by_half_at_most(to, rail, lean, spacing)
  proof stops_short_only_at_the_last_mark(to, rail, lean, spacing)
  proof millimeter_marks_change_nothing(to, rail, lean, spacing)
  trimmed
}

// The turning force is `excess` with a weight at `from`, and each millimeter up its rail adds
// `step`.
data Lean { from: Millimeters, excess: Torque, step: Torque } where step != 0

// It's one of the marks on either side of where the force would cancel, as far as the rail has
// them. A tie goes to the shorter slide, and staying put is the shortest of all.
fn best_spot(rail: Rail, lean: Lean, spacing: Spacing) -> Int {
  require rail.has(lean.from)
  claim is_best(result, rail, lean, spacing)

  Lean { from, excess, step } = lean
  lowest = rail.low.ceil_div(spacing) * spacing
  highest = rail.high.floor_div(spacing) * spacing
  prove every mark in rail.low..=rail.high {
    not is_mark(mark, spacing) or lowest <= mark <= highest
  }

  if lowest > highest { return from }

  ideal = from + (-excess).floor_div(step)
  below = ideal.floor_div(spacing) * spacing
  (lower, upper) = (below.clamp(lowest, highest), (below + spacing).clamp(lowest, highest))
  prove every mark in rail.low..=rail.high {
    not is_mark(mark, spacing) or is_as_good(lower, mark, lean) or is_as_good(upper, mark, lean)
  } by {
    prove not is_mark(mark, spacing) or mark <= below or below + spacing <= mark
    nearer_is_better(lower, mark, ideal, lean)
    nearer_is_better(upper, mark, ideal, lean)
  }

  spots = [from, lower, upper]
  spots.min_by(spot => ((excess + (spot - from) * step).abs(), (spot - from).abs()))
    else panic("there are three spots")
}

// The weight stays put, or goes to a mark that lessens the force. Either way, no mark on its rail
// would leave less, or as much after a shorter slide.
spec fn is_best(spot: Int, rail: Rail, lean: Lean, spacing: Spacing) -> Bool {
  rail.low <= spot <= rail.high
    and (spot == lean.from
      or (is_mark(spot, spacing) and lean.left_at(spot).abs() < lean.excess.abs()))
    and every mark in rail.low..=rail.high {
      not is_mark(mark, spacing) or is_as_good(spot, mark, lean)
    }
}

spec fn is_as_good(spot: Int, other: Int, lean: Lean) -> Bool {
  (here, there) = (lean.left_at(spot).abs(), lean.left_at(other).abs())
  here < there or (here == there and (spot - lean.from).abs() <= (other - lean.from).abs())
}

spec fn Lean.left_at(self, spot: Int) -> Int { @excess + (spot - @from) * @step }

// The millimeter on the rail that's nearest to where the force would cancel.
spec fn nearest_millimeter(rail: Rail, lean: Lean) -> Int {
  max(rail.low, min(lean.from - nearest_quotient(lean.excess, lean.step), rail.high))
}

// A tie goes toward zero.
spec fn nearest_quotient(dividend: Int, divisor: Int) -> Int {
  require divisor != 0
  claim 2 * (dividend - result * divisor).abs() <= divisor.abs()

  size = (dividend.abs() + (divisor.abs() - 1) / 2) / divisor.abs()
  if (dividend < 0) == (divisor < 0) { size } else { -size }
}

// The turning force that's added by sliding a part one millimeter.
fn effect(part: Part, tilt: Tilt) -> Torque {
  rail = part.rail() else return 0
  if part.can_slide() { part.mass.units * leverage(rail.direction, tilt) } else { 0 }
}
