// The rules that every rehearsal keeps, with their proofs. None of it runs.
part of rehearsal

pub spec fn is_listed(clip: Clip, motions: [Motion], skips: [Skip]) -> Bool {
  (any motion in motions { motion.clip == clip }) or any skip in skips { skip.clip == clip }
}

// The motor has the tube during a tilt, when it's free to turn. The pin has it while it's fully
// home and nobody is working on it. The brake has it at all other times.
pub spec fn is_held_rightly(rig: Rig, under_way: [Motion]) -> Bool {
  if any motion in under_way { motion.clip.work is :tilt(_) } {
    rig.holder == :motor and rig.is_free_to_turn()
  } else if any motion in under_way { motion.clip.work is :insert_pin | :pull_pin } {
    rig.holder == :brake
  } else {
    rig.holder == if rig.pin_depth == whole { :pin } else { :brake }
  }
}

// From one second to the next, the tube never moves while it's pinned or hooked to the hoist.
pub proof fn turns_only_when_free(rehearsal: Rehearsal, second: Int) {
  require 0 <= second < rehearsal.last_second()

  spec now = rehearsal.rig_at(second)
  spec next = rehearsal.rig_at(second + 1)
  claim if now.tilt != next.tilt {
    now.holder == :motor
      and now.is_free_to_turn()
      and next.holder == :motor
      and next.is_free_to_turn()
  }

  spec stage = rehearsal.stages[second / 60]
  spec following = rehearsal.stages[(second + 1) / 60]
  prove is_partway(now, stage.settled, stage.running, second)
  prove is_partway(next, following.settled, following.running, second + 1)
  if second % 60 == 59 {
    turns_on_into_next_minute(rehearsal.motions, stage, following, (second + 1) / 60, now, next)
  }
}

// In each of its seconds, a clip is as far along as its progress says, whatever else is going on.
pub proof fn does_each_motion(rehearsal: Rehearsal, motion: Motion, second: Int) {
  require rehearsal.motions.has(motion), motion.clip.start * 60 <= second < motion.clip.end() * 60

  spec start = rehearsal.handover_at(motion.clip.start)
  claim rehearsal.rig_at(second).shows(motion, second, start)

  spec stage = rehearsal.stages[second / 60]
  prove stage.running.has(motion)
  prove rehearsal.rig_at(second).shows(motion, second, stage.settled)
  keeps_its_start(rehearsal, motion, second / 60)
}

// When a clip ends, its work is complete. A tilt has left the tube on the brake, for instance.
pub proof fn finishes_each_motion(rehearsal: Rehearsal, motion: Motion) {
  require rehearsal.motions.has(motion)

  spec start = rehearsal.handover_at(motion.clip.start)
  claim rehearsal.handover_at(motion.clip.end()).shows_finished(motion, start)

  spec end = motion.clip.end()
  spec stage = rehearsal.stages[end - 1]
  spec following = rehearsal.stages[end]
  prove stage.running.has(motion) and stage.is_sound()
  prove following.settled.shows_finished(motion, stage.settled)
  prove every other in following.running {
    if other.clip.start < end {
      stage.running.has(other) and aspect_of(other.clip.work) != aspect_of(motion.clip.work)
    }
  }

  keeps_its_start(rehearsal, motion, end - 1)
}

// Nothing moves in a minute unless some clip is moving it.
pub proof fn does_nothing_else(rehearsal: Rehearsal, aspect: Aspect, second: Int) {
  require 0 <= second < rehearsal.last_second()
  require every motion in rehearsal.motions {
    aspect_of(motion.clip.work) != aspect
      or not (motion.clip.start * 60 <= second < motion.clip.end() * 60)
  }

  spec start = rehearsal.handover_at(second / 60)
  claim rehearsal.rig_at(second).agrees_with(start, aspect)
  claim rehearsal.handover_at(second / 60 + 1).agrees_with(start, aspect)

  spec stage = rehearsal.stages[second / 60]
  spec following = rehearsal.stages[second / 60 + 1]
  prove every motion in stage.running { aspect_of(motion.clip.work) != aspect }
  prove start.agrees_with(stage.settled, aspect)
  prove following.settled.agrees_with(stage.settled, aspect)

  prove rehearsal.handover_at(second / 60 + 1).agrees_with(following.settled, aspect)
}

// Bolts come out only of a part that the hoist already holds by at least 80%.
pub proof fn unbolts_only_what_is_held(rehearsal: Rehearsal, motion: Motion) {
  require rehearsal.motions.has(motion)
  claim every part in rehearsal.handover_at(motion.clip.start).parts {
    if motion.clip.work == :unbolt(part.id) { part.place is :shared(hoisted) and hoisted >= 800 }
  }

  spec stage = rehearsal.stages[motion.clip.start]
  prove stage.running.has(motion) and stage.is_sound()
  keeps_its_start(rehearsal, motion, motion.clip.start)
}

// The clips that start at a handover take over the same turning force, and take nothing off the
// hoist.
pub proof fn hands_over_its_load(rehearsal: Rehearsal, minute: Int) {
  require 0 <= minute * 60 <= rehearsal.last_second()

  spec before = rehearsal.handover_at(minute)
  spec after = rehearsal.rig_at(minute * 60)
  claim after.exact_torque() == before.exact_torque()
  claim after.hoisted() >= before.hoisted()
  claim after.tilt == before.tilt and are_hung_alike(before.parts, after.parts)

  spec stage = rehearsal.stages[minute]
  begins_smoothly(stage, minute, before, after)

  // The parts hang as they did, so they turn the tube as they did.
  same_weights_turn_alike(before.parts, after.parts, before.tilt)
}

// Whatever has the tube in a minute's last second is checked against the force at the handover that
// follows. So a force that's still rising can't get past a holder that's about to let go.
pub proof fn holds_until_the_handover(rehearsal: Rehearsal, minute: Int) {
  require 0 < minute * 60 <= rehearsal.last_second()

  spec before = rehearsal.rig_at(minute * 60 - 1)
  spec after = rehearsal.handover_at(minute)
  claim before.exact_torque() == after.exact_torque()
  claim after.tilt == before.tilt and are_hung_alike(before.parts, after.parts)

  ends_smoothly(rehearsal, minute, :axis)
  ends_smoothly(rehearsal, minute, :positions)
  ends_smoothly(rehearsal, minute, :places)
  same_weights_turn_alike(before.parts, after.parts, before.tilt)
}

// A Balance clip that starts with nothing else going on meets its goal, for the telescope as it is
// then.
pub proof fn balances_what_it_finds(rehearsal: Rehearsal, motion: Motion) {
  require rehearsal.motions.has(motion)
  require every other in rehearsal.motions {
    other == motion or not (other.clip.start <= motion.clip.start < other.clip.end())
  }

  spec spacing = rehearsal.plan.setup.mark_spacing
  claim balances(motion.slides, motion.clip.work, rehearsal.handover_at(motion.clip.start), spacing)

  spec stage = rehearsal.stages[motion.clip.start]
  prove stage.running.has(motion) and every other in stage.running { other == motion }
  prove stage.running[0] == motion and stage.balances_at(motion.clip.start, spacing)
  prove stage.before(motion.clip.start).running.is_empty()
  prove rehearsal.handover_at(motion.clip.start) == stage.settled
}

pub spec fn balances(slides: [Slide], work: Work, rig: Rig, spacing: Spacing) -> Bool {
  :balance(goal) = work else return true
  meets_goal(slid(rig.parts, slides), rig.parts, rig.tilt, goal, spacing)
}

// Only a typed Slide may send a weight between two marks.
pub spec fn keeps_to_marks(slides: [Slide], work: Work, spacing: Spacing) -> Bool {
  work is :slide(_, _) or end_on_marks(slides, spacing)
}

// When a Balance clip ends, each weight is where it began, or on the mark that its slide names.
// That's so whatever else is going on.
pub proof fn leaves_weights_on_marks(rehearsal: Rehearsal, motion: Motion, at: Int) {
  require rehearsal.motions.has(motion), motion.clip.work is :balance(_)
  require 0 <= at < rehearsal.plan.parts.size

  spec before = rehearsal.handover_at(motion.clip.start).parts[at]
  spec after = rehearsal.handover_at(motion.clip.end()).parts[at]
  claim if motion.slides.first_where(slide => slide.part == after.id) is some(slide) {
    spot_of(after) == slide.to and is_mark(slide.to, rehearsal.plan.setup.mark_spacing)
  } else {
    after.position == before.position
  }

  finishes_each_motion(rehearsal, motion)
  if motion.slides.find_where(slide => slide.part == after.id) is some(turn) {
    spec slide = motion.slides[turn]
    prove motion.spot(turn, motion.clip.end() * 60) == slide.to
  }
}

// In every second, and so at the job's start and end, each weight is on the rail that was entered.
pub proof fn keeps_weights_on_their_rails(rehearsal: Rehearsal, second: Int) {
  claim every at, part in rehearsal.rig_at(second).parts {
    if rehearsal.plan.parts[at].role is :counterweight(rail) {
      spot_of(part) is some(spot) and rail.low <= spot <= rail.high
    }
  }
}

// Each of a clip's weights waits where its slide starts, goes at an even pace in its own turn, and
// then stays where its slide ends.
pub proof fn slides_in_its_turn(rehearsal: Rehearsal, motion: Motion, at: Int, second: Int) {
  require rehearsal.motions.has(motion), 0 <= at < motion.slides.size
  require motion.clip.start * 60 <= second < motion.clip.end() * 60

  spec slide = motion.slides[at]
  claim every part in rehearsal.rig_at(second).parts {
    if part.id == slide.part {
      spot_of(part) == between(slide.from, slide.to, motion.turn(at).progress(second))
    }
  }

  spec stage = rehearsal.stages[second / 60]
  prove stage.running.has(motion)
  prove rehearsal.rig_at(second).shows(motion, second, stage.settled)

  // The slides are in the parts' order, so this is the weight's only one.
  slides_in_order(rehearsal, motion)
  prove motion.slides.find_where(other => other.part == slide.part) == at
}

// The turns are taken in the order of the parts list.
pub proof fn slides_in_order(rehearsal: Rehearsal, motion: Motion) {
  require rehearsal.motions.has(motion)
  claim are_in_order(motion.slides, rehearsal.plan.parts)

  spec stage = rehearsal.stages[motion.clip.start]
  prove stage.running.has(motion) and stage.is_sound()
}

// As a turn begins, there's a second in which the earlier weights have all arrived, and the rest
// haven't moved.
pub proof fn pauses_between_slides(rehearsal: Rehearsal, motion: Motion, next: Int, at: Int) {
  require rehearsal.motions.has(motion)
  require 0 <= next < motion.slides.size, 0 <= at < motion.slides.size

  spec slide = motion.slides[at]
  spec second = motion.turn(next).first
  claim motion.clip.start * 60 <= second < motion.clip.end() * 60
  claim every part in rehearsal.rig_at(second).parts {
    if part.id == slide.part {
      spot_of(part) == if at < next { slide.to } else { slide.from }
    }
  }

  if at < next { turns_follow_one_another(motion, at, next) }
  if next < at { turns_follow_one_another(motion, next, at) }
  slides_in_its_turn(rehearsal, motion, at, second)
}

// From one second to the next, at most one weight moves.
pub proof fn moves_one_weight_at_a_time(rehearsal: Rehearsal, second: Int, one: Int, other: Int) {
  require 0 <= second < rehearsal.last_second(), 0 <= one < other < rehearsal.plan.parts.size

  spec now = rehearsal.rig_at(second).parts
  spec next = rehearsal.rig_at(second + 1).parts
  claim now[one].position == next[one].position or now[other].position == next[other].position

  spec stage = rehearsal.stages[second / 60]
  if second % 60 == 59 {
    spec minute = (second + 1) / 60
    ends_smoothly(rehearsal, minute, :positions)
    begins_smoothly(
      rehearsal.stages[minute],
      minute,
      rehearsal.handover_at(minute),
      rehearsal.rig_at(second + 1),
    )
  } else {
    prove is_partway(rehearsal.rig_at(second), stage.settled, stage.running, second)
    prove is_partway(rehearsal.rig_at(second + 1), stage.settled, stage.running, second + 1)
    if stage.running.first_where(motion => aspect_of(motion.clip.work) == :positions)
        is some(motion) {
      moves_one_at_most(motion, stage.settled.parts[one], stage.settled.parts[other], second)
    }
  }
}
