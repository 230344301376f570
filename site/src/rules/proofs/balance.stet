// What the proofs about balancing rely on. None of it runs.
part of balance

// The force cancels at `ideal`, or less than a millimeter above it, and grows on either side.
proof fn nearer_is_better(near: Int, far: Int, ideal: Int, lean: Lean) {
  require lean.left_at(ideal) == 0 or (lean.left_at(ideal) > 0) != (lean.step > 0)
  require lean.left_at(ideal).abs() < lean.step.abs()
  claim if far <= near <= ideal or ideal < near <= far { is_as_good(near, far, lean) }
}

// If it had gone further past, the mark before would have been better.
proof fn overshoots_by_half_at_most(spot: Int, rail: Rail, lean: Lean, spacing: Spacing) {
  require rail.has(lean.from), is_best(spot, rail, lean, spacing)

  spec left = lean.left_at(spot)
  claim (left > 0) == (lean.excess > 0) or 2 * left.abs() <= spacing * lean.step.abs()

  spec back = if spot > lean.from { spot - spacing } else { spot + spacing }
  if (left > 0) != (lean.excess > 0) and 2 * left.abs() > spacing * lean.step.abs() {
    prove is_mark(back, spacing)

    // The weight passed it on the way, so it's on the rail.
    prove rail.low <= back <= rail.high
  }
}

// With over half a spacing's worth left, the next mark would be better, so the rail can't have it.
proof fn stops_short_only_at_the_last_mark(spot: Int, rail: Rail, lean: Lean, spacing: Spacing) {
  require is_best(spot, rail, lean, spacing)

  spec left = lean.left_at(spot)
  spec helps_lower = (left > 0) == (lean.step > 0)
  claim 2 * left.abs() <= spacing * lean.step.abs() or every mark in rail.low..=rail.high {
    if is_mark(mark, spacing) {
      if helps_lower { spot <= mark } else { mark <= spot }
    }
  }

  spec next = if helps_lower {
    (spot - 1).floor_div(spacing) * spacing
  } else {
    (spot + 1).ceil_div(spacing) * spacing
  }

  if 2 * left.abs() > spacing * lean.step.abs() { prove lean.left_at(next).abs() < left.abs() }
}

// A later weight has less effect, so it can't overshoot by enough to give an earlier one more to
// do.
proof fn stays_its_best(
  part: Part,
  excess: Int,
  left: Int,
  later: Int,
  tilt: Tilt,
  spacing: Spacing,
) {
  require has_done_its_best(part, excess, tilt, spacing), later.abs() <= effect(part, tilt).abs()
  require left.abs() <= excess.abs()
  require (left > 0) == (excess > 0) or 2 * left.abs() <= spacing * later.abs()
  claim has_done_its_best(part, left, tilt, spacing)
}

proof fn millimeter_marks_change_nothing(spot: Int, rail: Rail, lean: Lean, spacing: Spacing) {
  require rail.has(lean.from), is_best(spot, rail, lean, spacing)
  claim spacing > 1 or spot == nearest_millimeter(rail, lean)

  if spacing == 1 { prove is_as_good(spot, nearest_millimeter(rail, lean), lean) }
}
