// How clips and problems are described.
import unicode
import ./figures
import ./rules/balance { Slide }
import ./rules/clip { ClipId, Work }
import ./rules/findings { Finding }
import ./rules/parking { Parked }
import ./rules/part { Part, PartId }
import ./rules/plan { Plan }
import ./rules/review { Review }
import ./rules/rig { Rig }
import ./rules/units { newton_meters }
import ./rules/worst { force_on, part_to_weigh }

// Parts whose names read the same are numbered, so that a crew can't take one for another.
pub fn part_name(plan: Plan, id: PartId) -> Text {
  name = plan.part(id)?.name else return "Missing part"
  (key, keys) = (reading_key(name), plan.parts.map(part => reading_key(part.name)))
  if keys.count(other => other == key) == 1 { return name }

  var number = 0
  for at, part in plan.parts {
    if keys[at] != key { continue }
    number += 1
    while keys.has(reading_key("{name} #{number}")) { number += 1 }
    if part.id == id { break }
  }

  "{name} #{number}"
}

// Spaces are left out altogether, since some are so thin that they read as none.
fn reading_key(name: Str) -> Text {
  unicode.name_key(unicode.split_where(name, leaves_no_mark).join(""))
}

// Unicode counts the blank Braille cell and the placeholder for an object as symbols.
fn leaves_no_mark(character: Char) -> Bool {
  character.is_space()
    or unicode.is_default_ignorable(character)
    or unicode.category(character) is :control | :format
    or character is '\u{2800}' | '\u{fffc}'
}

// It's none for a part that has no rail.
pub fn spot_on_rail(part: Part) -> Text? {
  rail = try part.rail()
  "{figures.offset(part.position.toward(rail.direction))} {rail.direction.name}"
}

// What goes after the name of the work, such as the part that it's done to.
pub fn detail(plan: Plan, work: Work) -> Text? {
  match work {
    :tilt(to) => "to {to}°"
    :balance(:every_tilt) => "every tilt"
    :balance(:this_tilt) => "this tilt"
    else => part_name(plan, try work.subject())
  }
}

pub fn title(plan: Plan, work: Work) -> Text {
  if detail(plan, work) is some(more) { "{work.label}: {more}" } else { work.label }
}

pub fn headline(plan: Plan, finding: Finding) -> Text {
  match finding.problem {
    :unsafe_pull(_) => "Pin pulled out of balance"
    :overload(:holder(holder)) => "{holder.label} overloaded"
    :overload(:hoist) => "Hoist overloaded"
    :skipped(id, _) => "“{clip_title(plan, id)}” can't be done"
    :ends_unbalanced => "Ends pinned out of balance"
    :left_on_hoist(id) => "{part_name(plan, id)} left on the hoist"
  }
}

fn clip_title(plan: Plan, id: ClipId) -> Text {
  clip = plan.clip(id) else panic("the finding is from another plan")
  title(plan, clip.work)
}

pub fn explanation(review: Review, finding: Finding) -> Text {
  second = review.second_to_show(finding)
  (reading, limits) = (review.readings[second], review.plan.setup.limits)
  (worst, entered) = (figures.force(reading.worst_torque), figures.force(reading.torque))
  force = with_entered(worst, entered)
  match finding.problem {
    :unsafe_pull(_) | :ends_unbalanced => {
      size = if worst == entered { force } else { "up to {force}" }
      "The imbalance is {size}, and the brake holds only {figures.limit(limits.brake)}."
        + advice(review, second)
    }
    :overload(:holder(holder)) =>
      "It carries up to {force}, and its limit is {figures.limit(limits.for_holder(holder))}."
        + advice(review, second)
    :overload(:hoist) => {
      load =
        with_entered(figures.kilograms(reading.worst_hoisted), figures.kilograms(reading.hoisted))
      "It carries up to {load}, and its limit is {figures.kilograms(limits.hoist.units)}."
    }
    :skipped(_, obstacle) => obstacle.reason
    :left_on_hoist(_) => "It's still hooked on when the job ends."
  }
}

fn with_entered(worst: Str, entered: Str) -> Text {
  if worst == entered { worst } else { "{worst} ({entered} as entered)" }
}

// No part is named if the tolerances add too little to change the figure.
fn advice(review: Review, second: Int) -> Text {
  (plan, reading) = (review.plan, review.readings[second])
  if newton_meters(reading.worst_torque) == newton_meters(reading.torque) { return "" }
  at = part_to_weigh(plan, review.rehearsal.rig_at(second)) else panic("no tolerance adds anything")
  " The part to weigh is {part_name(plan, plan.parts[at].id)}."
}

// The turning force, and what has it.
pub fn holding(plan: Plan, rig: Rig) -> Text {
  force = force_on(plan, rig)
  entered = "{figures.force(force.entered)} on the {rig.holder.name}"
  if not plan.has_tolerances() { return entered }
  "{entered} as entered, and {figures.force(force.worst())} at worst"
}

pub fn largest_force(parked: Parked) -> Text { "{figures.force(parked.torque)} at {parked.tilt}°" }

// It's none if the motor and the brake can each hold the tube at any tilt.
pub fn caution(plan: Plan, parked: Parked) -> Text? {
  if parked.too_weak.is_empty() { return none }
  limits = parked.too_weak.map(
    holder => "the {holder.name}'s limit of {figures.limit(plan.setup.limits.for_holder(holder))}"
  )
  "as it's left, the tube would have up to {largest_force(parked)}. That's over {limits.join(" and ")}."
}

pub fn destinations(plan: Plan, slides: [Slide]) -> Text {
  if slides.is_empty() {
    how = if plan.setup.mark_spacing > 1 { " by moving to a mark" } else { "" }
    return "As this clip starts, no counterweight can improve the balance{how}."
  }

  slides.map(slide => "{part_name(plan, slide.part)} to {figures.offset(slide.to)}").join(", ")
}

pub table purpose(work: Work) -> Str {
  :take_weight(_, _) => "Hook on to a bolted part, and share its weight"
  :set_down(_)       => "Lower an unbolted part to the floor"
  :pick_up(_)        => "Raise a part from the floor to its mount"
  :release(_)        => "Ease a bolted part onto the telescope, and unhook"
  :unbolt(_)         => "Free a part once the hoist holds 80% of it"
  :bolt_on(_)        => "Fasten a part that's hanging at its mount"
  :balance(_)        => "Have the counterweights' positions worked out"
  :slide(_, _)       => "Move one counterweight to a position that you choose"
  :tilt(_)           => "Drive the tube to a new angle"
  :insert_pin        => "Lock the tube"
  :pull_pin          => "Hand the tube back to the brake"
}
