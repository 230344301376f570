// The steps of the draft job sheet. Each instruction is written from the motion that was checked.
import fields
import ./figures
import ./rules/balance { Slide, are_on_rails, is_on_rail }
import ./rules/clip { Clip, Percent }
import ./rules/findings { Finding }
import ./rules/part { Part }
import ./rules/plan { Plan }
import ./rules/rehearsal { Rehearsal, keeps_to_marks }
import ./rules/review { Review }
import ./rules/rig { Motion }
import ./words

pub data Step {
  number: Int,
  minutes: Text,
  instruction: Text,
  carried_by: Text,
  peak: Text,
  worst_peak: Text,
  warnings: List<Text>,
}

pub Step is fields.Fields

pub fn steps(review: Review) -> List<Step> {
  claim result.size == review.plan.clips.size

  plan = review.plan
  clips = plan.clips.sorted_by(clip => clip.start)
  List.filled_by(clips.size, at => {
    clip = clips[at]
    (first, last) = (clip.start * 60, clip.end() * 60 - 1)
    findings = review.findings.filter(finding => concerns(finding, clip, review))
    Step {
      number: at + 1,
      minutes: "{clip.start}–{clip.end()}",
      instruction: if review.rehearsal.motion_of(clip.id) is some(motion) {
        instruction(review, motion) + overlaps(clip, clips, review.rehearsal)
      } else {
        "Leave out “{words.title(plan, clip.work)}”."
      },
      carried_by: holders(review, clip),
      peak: figures.force(review.peak(first, last, :as_entered)),
      worst_peak: figures.force(review.peak(first, last, :at_worst)),
      warnings: findings.map(finding => warning(review, finding)),
    }
  })
}

pub fn warning(review: Review, finding: Finding) -> Text {
  "{words.headline(review.plan, finding)}. {words.explanation(review, finding)}"
}

fn concerns(finding: Finding, clip: Clip, review: Review) -> Bool {
  (first, end) = (clip.start * 60, clip.end() * 60)
  overlaps = finding.first < end and first <= finding.last
  match finding.problem {
    :unsafe_pull(id) | :skipped(id, _) => id == clip.id
    :overload(:hoist) => overlaps
    :ends_unbalanced | :left_on_hoist(_) => finding.first == end

    // A handover belongs to the step that leads up to it, or to the job's first step.
    :overload(:holder(holder)) => {
      is_left_over = finding.last == first and first > 0 and review.readings[first].holder != holder
      is_handed_on = finding.first == end and review.readings[end].taken_from == holder
      (overlaps and not is_left_over) or is_handed_on
    }
  }
}

fn holders(review: Review, clip: Clip) -> Text {
  var names = List<Text>()
  for minute in clip.start..clip.end() {
    name = review.readings[minute * 60].holder.label
    if not names.has(name) { names.push(name) }
  }

  names.join(", ")
}

// The balance may depend on two steps being done together, so the crew has to be told.
fn overlaps(clip: Clip, clips: [Clip], rehearsal: Rehearsal) -> Text {
  var note = ""
  for at, other in clips {
    if other.id == clip.id or rehearsal.motion_of(other.id) is none { continue }
    if other.start == clip.start and other.end() == clip.end() {
      note += " Keep pace with step {at + 1}."
    } else if other.start < clip.end() and clip.start < other.end() {
      note += " Step {at + 1} overlaps this one, but keeps to its own minutes."
    }
  }

  note
}

fn instruction(review: Review, motion: Motion) -> Text {
  // The crew is never given work that wasn't checked.
  proved require review.rehearsal.motions.has(motion)

  (plan, work) = (review.plan, motion.clip.work)
  part = work.subject().map(id => words.part_name(plan, id)) else ""
  match work {
    :take_weight(id, percent) => {
      weight = plan.part(id).map(found => share(found, percent)) else ""
      "Hook on to {part}, and take {percent}% of its weight ({weight})."
    }
    :unbolt(_) => "Unbolt {part}, easing all of its weight onto the hoist."
    :set_down(_) => "Lower {part} to the floor, and unhook."
    :pick_up(_) => "Lift {part} from the floor to its mount."
    :bolt_on(id) => {
      rig = review.rehearsal.handover_at(motion.clip.start)
      bolted = rig.parts.first_where(found => found.id == id) else panic("the part is missing")

      // A counterweight could go anywhere on its rail, so the crew has to be told where.
      spot = words.spot_on_rail(bolted).map(spot => " at {spot}") else ""
      "Bolt on {part}{spot}, with the hoist still holding it."
    }
    :release(_) => "Ease {part} onto the telescope, and unhook."
    :slide(_, _) | :balance(_) => slide_instruction(plan, motion)
    :tilt(to) => "Tilt the tube to {to}°, and set the brake."
    :insert_pin => "Insert the locking pin, and check that it's fully home."
    :pull_pin => "With the brake set, pull the locking pin."
  }
}

// It's a share of the true weight, so a crew that went by the entered one could take too little.
fn share(part: Part, percent: Percent) -> Text {
  entered = figures.kilograms(part.mass.units * percent / 100)
  least = figures.kilograms((part.mass - part.tolerance).units * percent / 100)
  most = figures.kilograms((part.mass + part.tolerance).units * percent / 100)
  if least == most { entered } else { "{entered} as entered, but anywhere from {least} to {most}" }
}

// The weights were checked in this order. Another could throw the tube further out of balance.
fn slide_instruction(plan: Plan, motion: Motion) -> Text {
  proved require are_on_rails(motion.slides, plan.parts)
  proved require keeps_to_marks(motion.slides, motion.clip.work, plan.setup.mark_spacing)

  match motion.slides {
    [] => "Check the balance. No counterweight is moved."
    [only] => "Slide {route(plan, only)}."
    slides => {
      var turns = List<Text>()
      for at, slide in slides {
        (first, end) = (figures.clock(motion.turn(at).first), figures.clock(motion.turn(at).end))
        turns.push("{route(plan, slide)} ({first} to {end})")
      }

      "Slide these in order, and finish each before starting the next: {turns.join("; then ")}."
    }
  }
}

fn route(plan: Plan, slide: Slide) -> Text {
  // Both of the positions that are printed are on the rail that was entered for that weight.
  proved require any part in plan.parts { is_on_rail(slide, part) }

  (from, to) = (figures.offset(slide.from), figures.offset(slide.to))
  "{words.part_name(plan, slide.part)} from {from} to {to}"
}
