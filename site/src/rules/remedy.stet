// Looks for one clip that would make a job safer.
import ./balance { Slide, are_on_rails, end_on_marks }
import ./clip { Minute, Work }
import ./edits
import ./findings { Finding }
import ./loads { Carrier, carriers }
import ./plan { Plan }
import ./review { Review }

pub data Remedy { work: Work, start: Minute, slides: List<Slide>, problems_left: Int }

const balances: List<Work> = [:balance(:every_tilt), :balance(:this_tilt)]
const cures: List<Work> = balances + [:insert_pin]

// Each cure is tried just ahead of the work that causes the first overload. If there's no overload,
// and the job ends pinned out of balance, a Balance is tried at its end.
pub fn find(review: Review) -> Remedy? {
  claim if result is some(remedy) { are_on_rails(remedy.slides, review.plan.parts) }
  claim if result is some(remedy) { end_on_marks(remedy.slides, review.plan.setup.mark_spacing) }
  claim if result is some(remedy) { helps(remedy, review) }

  if review.findings.filter_map(finding => cause_of(finding, review)).first() is some(cause)
      and choose(cures, last_break(review.plan, cause / 60), review) is some(remedy) {
    return remedy
  }

  if review.findings.any(finding => finding.problem is :overload(_)) { return none }
  if not review.findings.any(finding => finding.problem == :ends_unbalanced) { return none }
  choose(balances, review.plan.end(), review)
}

// Taking it leaves as many problems as it says, and makes nothing's peak overload any larger.
spec fn helps(remedy: Remedy, review: Review) -> Bool {
  edits.inserted(review.plan, remedy.work, remedy.start) is some((cured, _))
    and Review(cured).findings.size == remedy.problems_left
    and has_fewer_problems(Review(cured), review)
    and every carrier: Carrier { is_no_worse_for(carrier, Review(cured), review) }
}

// A cure is offered only if a review of the whole job then has a lower tally, and no clip has
// become impossible. Lower isn't enough by itself, since two overloads can join into a larger one.
fn choose(works: [Work], start: Minute, review: Review) -> Remedy? {
  proved require every work in works { work is not :slide(_, _) }
  claim if result is some(remedy) { are_on_rails(remedy.slides, review.plan.parts) }
  claim if result is some(remedy) { end_on_marks(remedy.slides, review.plan.setup.mark_spacing) }
  claim if result is some(remedy) { helps(remedy, review) }

  before = tally(review)

  // A cure that only mends the ending gives way to a later one that mends something else.
  var for_ending: Remedy? = none
  for work in works {
    (cured, id) = edits.inserted(review.plan, work, start) else continue
    after = Review(cured)
    breaks_a_clip =
      after.rehearsal.skips.any(skip => review.rehearsal.obstacle_to(skip.clip.id) is none)
    if tally(after) >= before or breaks_a_clip or adds_strain(after, review) { continue }

    slides = after.rehearsal.slides_of(id)
    remedy = Remedy { work, start, slides, problems_left: after.findings.size }
    if tally(after).0 < before.0 { return remedy }
    if for_ending is none { for_ending = remedy }
  }

  for_ending
}

// Problems with a job's ending rank below the rest, so they count only in the second number.
fn tally(review: Review) -> (Int, Int) {
  (review.findings.count(finding => not finding.problem.is_ending()), review.findings.size)
}

// It has fewer problems apart from its ending, or as many of those and fewer in all.
spec fn has_fewer_problems(after: Review, before: Review) -> Bool {
  now = after.findings.count(found => found.problem is not :ends_unbalanced | :left_on_hoist(_))
  was = before.findings.count(found => found.problem is not :ends_unbalanced | :left_on_hoist(_))
  now < was or (now == was and after.findings.size < before.findings.size)
}

// A second of the work that brings a problem on. It's none if no earlier balance or pin is wanted.
fn cause_of(finding: Finding, review: Review) -> Int? {
  match finding.problem {
    :skipped(_, _) | :overload(:hoist) | :ends_unbalanced | :left_on_hoist(_) => none

    // A holder that's handed too much owes that to the work which has just ended.
    :overload(:holder(holder)) if review.readings[finding.first].taken_from == holder =>
      max(finding.first - 1, 0)
    :overload(:holder(_)) | :unsafe_pull(_) => finding.first
  }
}

fn adds_strain(after: Review, before: Review) -> Bool {
  claim result or every carrier: Carrier { is_no_worse_for(carrier, after, before) }

  carriers.any(carrier => after.peak_overload(carrier) > before.peak_overload(carrier))
}

// If it's overloaded afterward, it was overloaded before, and by at least as much.
spec fn is_no_worse_for(carrier: Carrier, after: Review, before: Review) -> Bool {
  every now in after.readings {
    if now.overloads(carrier, after.plan.setup.limits) {
      any was in before.readings {
        was.overloads(carrier, before.plan.setup.limits) and match carrier {
          :holder(_) => now.worst_torque <= was.worst_torque
          :hoist => now.worst_hoisted <= was.worst_hoisted
        }
      }
    }
  }
}

// The last minute up to this one at which no clip is partway through.
fn last_break(plan: Plan, until: Minute) -> Minute {
  var minute = until
  while plan.clips.first_where(clip => clip.start < minute < clip.end()) is some(running) {
    minute = running.start
  }

  minute
}
