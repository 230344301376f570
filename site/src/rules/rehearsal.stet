// Plays a plan through, so that the telescope can be looked at in any second of the job.
import ./balance {
  Slide, are_in_order, are_on_rails, end_on_marks, is_mark, is_on_rail, meets_goal, slid, spot_of,
  starts_at, suggest,
}
import ./clip { Clip, ClipId, Work, max_minutes }
import ./part { Part, Place, have_own_ids }
import ./plan { Plan, max_parts }
import ./rig {
  Aspect, Motion, Obstacle, Rig, are_same_parts, are_slides_for, aspect_of, position_after,
}
import ./torque { are_hung_alike, same_weights_turn_alike, takes_no_weight_yet }
import ./units { Spacing, between, whole }

part proofs/rehearsal

// One minute of the job: what the finished work has left, and the work that's going on.
data Stage { settled: Rig, running: List<Motion> = [] }

pub data Skip { clip: Clip, obstacle: Obstacle }

pub type Rehearsal {
  pub readonly plan: Plan,
  stages: List<Stage>,
  pub readonly motions: List<Motion>,
  pub readonly skips: List<Skip>,
}
  // Every slide that's made, whether suggested or typed in, is on the rail that was entered.
  claim every motion in @motions { are_on_rails(motion.slides, @plan.parts) }
  claim every motion in @motions {
    keeps_to_marks(motion.slides, motion.clip.work, @plan.setup.mark_spacing)
  }
  claim every motion in @motions { @plan.clips.has(motion.clip) }
  claim every skip in @skips { @plan.clips.has(skip.clip) }
  claim @stages.size == @plan.end() + 1
  claim every stage in @stages { are_same_parts(stage.settled.parts, @plan.parts) }
  claim @stages[0].settled == @plan.first_rig()
  claim every minute, stage in @stages { stage.balances_at(minute, @plan.setup.mark_spacing) }
  claim are_sound(@stages)
  claim are_running(@motions, @stages)

// A clip that can't be done is left out, and the rest of the job goes on without it.
pub fn Rehearsal.new(plan: Plan) -> Rehearsal {
  claim result.plan == plan

  // Each clip is either done, or listed as left out.
  claim every clip in plan.clips { is_listed(clip, result.motions, result.skips) }
  claim result.last_second() == plan.end() * 60

  var stages = List<Stage>(), motions = List<Motion>(), skips = List<Skip>()
  var stage = Stage { settled: plan.first_rig() }
  for minute in 0..=plan.end() {
    invariant stages.size == minute
    invariant are_same_parts(stage.settled.parts, plan.parts)
    invariant every past in stages { are_same_parts(past.settled.parts, plan.parts) }
    invariant stage.is_sound() and are_sound(stages) and are_running(motions, stages)
    invariant if minute == 0 { stage.running.is_empty() } else { stage == stages[minute - 1] }
    invariant every motion in motions { motion.clip.start < minute }
    invariant every motion in motions {
      are_on_rails(motion.slides, plan.parts) and plan.clips.has(motion.clip)
    }

    invariant every motion in motions {
      keeps_to_marks(motion.slides, motion.clip.work, plan.setup.mark_spacing)
    }

    invariant every skip in skips { plan.clips.has(skip.clip) }
    invariant every at, past in stages { past.balances_at(at, plan.setup.mark_spacing) }
    invariant (stages.first() else stage).settled == plan.first_rig()
    invariant every clip in plan.clips { clip.start >= minute or is_listed(clip, motions, skips) }

    stage.finish_work(minute)
    starting = plan.clips.filter(clip => clip.start == minute)
    (begun, left_out) = stage.begin_work(starting, plan.setup.mark_spacing)
    motions += begun
    skips += left_out
    stages.push(stage)
  }

  Rehearsal { plan, stages, motions, skips }
}

pub spec fn is_listed(clip: Clip, motions: [Motion], skips: [Skip]) -> Bool {
  (any motion in motions { motion.clip == clip }) or any skip in skips { skip.clip == clip }
}

pub fn Rehearsal.last_second(self) -> Int { (@stages.size - 1) * 60 }

// After the job's end, the telescope stays as it was left.
pub fn Rehearsal.rig_at(self, second: Int) -> Rig {
  claim are_same_parts(result.parts, @plan.parts)
  claim if 0 <= second <= @last_second() {
    is_held_rightly(
      result,
      @motions.filter(motion => motion.clip.start * 60 <= second < motion.clip.end() * 60),
    )
  }

  @stages[(second / 60).clamp(0, @stages.size - 1)].rig_at(second)
}

// The instant that opens a minute: the clips that end there are done, and the next haven't begun.
// Between two tilts that touch, this is the only time that the brake has the tube.
pub fn Rehearsal.handover_at(self, minute: Int) -> Rig {
  require 0 <= minute * 60 <= @last_second()
  claim is_handover(result, @stages[minute], minute)
  claim if minute == 0 { result == @plan.first_rig() }
  claim are_same_parts(result.parts, @plan.parts)
  claim is_held_rightly(
    result,
    @motions.filter(motion => motion.clip.start < minute < motion.clip.end()),
  )

  handover = @stages[minute].before(minute)
  spec under_way = @motions.filter(motion => motion.clip.start < minute < motion.clip.end())
  prove every motion in handover.running { under_way.has(motion) }
  prove every motion in under_way { handover.running.has(motion) }
  handover.rig_at(minute * 60)
}

// The motor has the tube during a tilt, when it's free to turn. The pin has it while it's fully
// home and nobody is working on it. The brake has it at all other times.
pub spec fn is_held_rightly(rig: Rig, under_way: [Motion]) -> Bool {
  if any motion in under_way { motion.clip.work is :tilt(_) } {
    rig.holder == :motor and rig.is_free_to_turn()
  } else if any motion in under_way { motion.clip.work is :insert_pin | :pull_pin } {
    rig.holder == :brake
  } else {
    rig.holder == if rig.pin_depth == whole { :pin } else { :brake }
  }
}

// From one second to the next, the tube never moves while it's pinned or hooked to the hoist.
pub proof fn turns_only_when_free(rehearsal: Rehearsal, second: Int) {
  require 0 <= second < rehearsal.last_second()

  spec now = rehearsal.rig_at(second)
  spec next = rehearsal.rig_at(second + 1)
  claim if now.tilt != next.tilt {
    now.holder == :motor
      and now.is_free_to_turn()
      and next.holder == :motor
      and next.is_free_to_turn()
  }

  spec stage = rehearsal.stages[second / 60]
  spec following = rehearsal.stages[(second + 1) / 60]
  prove is_partway(now, stage.settled, stage.running, second)
  prove is_partway(next, following.settled, following.running, second + 1)
  if second % 60 == 59 {
    turns_on_into_next_minute(rehearsal.motions, stage, following, (second + 1) / 60, now, next)
  }
}

// In each of its seconds, a clip is as far along as its progress says, whatever else is going on.
pub proof fn does_each_motion(rehearsal: Rehearsal, motion: Motion, second: Int) {
  require rehearsal.motions.has(motion), motion.clip.start * 60 <= second < motion.clip.end() * 60

  spec start = rehearsal.handover_at(motion.clip.start)
  claim rehearsal.rig_at(second).shows(motion, second, start)

  spec stage = rehearsal.stages[second / 60]
  prove stage.running.has(motion)
  prove rehearsal.rig_at(second).shows(motion, second, stage.settled)
  keeps_its_start(rehearsal, motion, second / 60)
}

// When a clip ends, its work is complete. A tilt has left the tube on the brake, for instance.
pub proof fn finishes_each_motion(rehearsal: Rehearsal, motion: Motion) {
  require rehearsal.motions.has(motion)

  spec start = rehearsal.handover_at(motion.clip.start)
  claim rehearsal.handover_at(motion.clip.end()).shows_finished(motion, start)

  spec end = motion.clip.end()
  spec stage = rehearsal.stages[end - 1]
  spec following = rehearsal.stages[end]
  prove stage.running.has(motion) and stage.is_sound()
  prove following.settled.shows_finished(motion, stage.settled)
  prove every other in following.running {
    if other.clip.start < end {
      stage.running.has(other) and aspect_of(other.clip.work) != aspect_of(motion.clip.work)
    }
  }

  keeps_its_start(rehearsal, motion, end - 1)
}

// Nothing moves in a minute unless some clip is moving it.
pub proof fn does_nothing_else(rehearsal: Rehearsal, aspect: Aspect, second: Int) {
  require 0 <= second < rehearsal.last_second()
  require every motion in rehearsal.motions {
    aspect_of(motion.clip.work) != aspect
      or not (motion.clip.start * 60 <= second < motion.clip.end() * 60)
  }

  spec start = rehearsal.handover_at(second / 60)
  claim rehearsal.rig_at(second).agrees_with(start, aspect)
  claim rehearsal.handover_at(second / 60 + 1).agrees_with(start, aspect)

  spec stage = rehearsal.stages[second / 60]
  spec following = rehearsal.stages[second / 60 + 1]
  prove every motion in stage.running { aspect_of(motion.clip.work) != aspect }
  prove start.agrees_with(stage.settled, aspect)
  prove following.settled.agrees_with(stage.settled, aspect)

  prove rehearsal.handover_at(second / 60 + 1).agrees_with(following.settled, aspect)
}

// Bolts come out only of a part that the hoist already holds by at least 80%.
pub proof fn unbolts_only_what_is_held(rehearsal: Rehearsal, motion: Motion) {
  require rehearsal.motions.has(motion)
  claim every part in rehearsal.handover_at(motion.clip.start).parts {
    if motion.clip.work == :unbolt(part.id) { part.place is :shared(hoisted) and hoisted >= 800 }
  }

  spec stage = rehearsal.stages[motion.clip.start]
  prove stage.running.has(motion) and stage.is_sound()
  keeps_its_start(rehearsal, motion, motion.clip.start)
}

// The clips that start at a handover take over the same turning force, and take nothing off the
// hoist.
pub proof fn hands_over_its_load(rehearsal: Rehearsal, minute: Int) {
  require 0 <= minute * 60 <= rehearsal.last_second()

  spec before = rehearsal.handover_at(minute)
  spec after = rehearsal.rig_at(minute * 60)
  claim after.exact_torque() == before.exact_torque()
  claim after.hoisted() >= before.hoisted()
  claim after.tilt == before.tilt and are_hung_alike(before.parts, after.parts)

  spec stage = rehearsal.stages[minute]
  begins_smoothly(stage, minute, before, after)

  // The parts hang as they did, so they turn the tube as they did.
  same_weights_turn_alike(before.parts, after.parts, before.tilt)
}

// Whatever has the tube in a minute's last second is checked against the force at the handover that
// follows. So a force that's still rising can't get past a holder that's about to let go.
pub proof fn holds_until_the_handover(rehearsal: Rehearsal, minute: Int) {
  require 0 < minute * 60 <= rehearsal.last_second()

  spec before = rehearsal.rig_at(minute * 60 - 1)
  spec after = rehearsal.handover_at(minute)
  claim before.exact_torque() == after.exact_torque()
  claim after.tilt == before.tilt and are_hung_alike(before.parts, after.parts)

  ends_smoothly(rehearsal, minute, :axis)
  ends_smoothly(rehearsal, minute, :positions)
  ends_smoothly(rehearsal, minute, :places)
  same_weights_turn_alike(before.parts, after.parts, before.tilt)
}

// A Balance clip that starts with nothing else going on meets its goal, for the telescope as it is
// then.
pub proof fn balances_what_it_finds(rehearsal: Rehearsal, motion: Motion) {
  require rehearsal.motions.has(motion)
  require every other in rehearsal.motions {
    other == motion or not (other.clip.start <= motion.clip.start < other.clip.end())
  }

  spec spacing = rehearsal.plan.setup.mark_spacing
  claim balances(motion.slides, motion.clip.work, rehearsal.handover_at(motion.clip.start), spacing)

  spec stage = rehearsal.stages[motion.clip.start]
  prove stage.running.has(motion) and every other in stage.running { other == motion }
  prove stage.running[0] == motion and stage.balances_at(motion.clip.start, spacing)
  prove stage.before(motion.clip.start).running.is_empty()
  prove rehearsal.handover_at(motion.clip.start) == stage.settled
}

pub spec fn balances(slides: [Slide], work: Work, rig: Rig, spacing: Spacing) -> Bool {
  :balance(goal) = work else return true
  meets_goal(slid(rig.parts, slides), rig.parts, rig.tilt, goal, spacing)
}

// Only a typed Slide may send a weight between two marks.
pub spec fn keeps_to_marks(slides: [Slide], work: Work, spacing: Spacing) -> Bool {
  work is :slide(_, _) or end_on_marks(slides, spacing)
}

// When a Balance clip ends, each weight is where it began, or on the mark that its slide names.
// That's so whatever else is going on.
pub proof fn leaves_weights_on_marks(rehearsal: Rehearsal, motion: Motion, at: Int) {
  require rehearsal.motions.has(motion), motion.clip.work is :balance(_)
  require 0 <= at < rehearsal.plan.parts.size

  spec before = rehearsal.handover_at(motion.clip.start).parts[at]
  spec after = rehearsal.handover_at(motion.clip.end()).parts[at]
  claim if motion.slides.first_where(slide => slide.part == after.id) is some(slide) {
    spot_of(after) == slide.to and is_mark(slide.to, rehearsal.plan.setup.mark_spacing)
  } else {
    after.position == before.position
  }

  finishes_each_motion(rehearsal, motion)
  if motion.slides.find_where(slide => slide.part == after.id) is some(turn) {
    spec slide = motion.slides[turn]
    prove motion.spot(turn, motion.clip.end() * 60) == slide.to
  }
}

// In every second, and so at the job's start and end, each weight is on the rail that was entered.
pub proof fn keeps_weights_on_their_rails(rehearsal: Rehearsal, second: Int) {
  claim every at, part in rehearsal.rig_at(second).parts {
    if rehearsal.plan.parts[at].role is :counterweight(rail) {
      spot_of(part) is some(spot) and rail.low <= spot <= rail.high
    }
  }
}

// Each of a clip's weights waits where its slide starts, goes at an even pace in its own turn, and
// then stays where its slide ends.
pub proof fn slides_in_its_turn(rehearsal: Rehearsal, motion: Motion, at: Int, second: Int) {
  require rehearsal.motions.has(motion), 0 <= at < motion.slides.size
  require motion.clip.start * 60 <= second < motion.clip.end() * 60

  spec slide = motion.slides[at]
  claim every part in rehearsal.rig_at(second).parts {
    if part.id == slide.part {
      spot_of(part) == between(slide.from, slide.to, motion.turn(at).progress(second))
    }
  }

  spec stage = rehearsal.stages[second / 60]
  prove stage.running.has(motion)
  prove rehearsal.rig_at(second).shows(motion, second, stage.settled)

  // The slides are in the parts' order, so this is the weight's only one.
  slides_in_order(rehearsal, motion)
  prove motion.slides.find_where(other => other.part == slide.part) == at
}

// The turns are taken in the order of the parts list.
pub proof fn slides_in_order(rehearsal: Rehearsal, motion: Motion) {
  require rehearsal.motions.has(motion)
  claim are_in_order(motion.slides, rehearsal.plan.parts)

  spec stage = rehearsal.stages[motion.clip.start]
  prove stage.running.has(motion) and stage.is_sound()
}

// As a turn begins, there's a second in which the earlier weights have all arrived, and the rest
// haven't moved.
pub proof fn pauses_between_slides(rehearsal: Rehearsal, motion: Motion, next: Int, at: Int) {
  require rehearsal.motions.has(motion)
  require 0 <= next < motion.slides.size, 0 <= at < motion.slides.size

  spec slide = motion.slides[at]
  spec second = motion.turn(next).first
  claim motion.clip.start * 60 <= second < motion.clip.end() * 60
  claim every part in rehearsal.rig_at(second).parts {
    if part.id == slide.part {
      spot_of(part) == if at < next { slide.to } else { slide.from }
    }
  }

  if at < next { turns_follow_one_another(motion, at, next) }
  if next < at { turns_follow_one_another(motion, next, at) }
  slides_in_its_turn(rehearsal, motion, at, second)
}

// From one second to the next, at most one weight moves.
pub proof fn moves_one_weight_at_a_time(rehearsal: Rehearsal, second: Int, one: Int, other: Int) {
  require 0 <= second < rehearsal.last_second(), 0 <= one < other < rehearsal.plan.parts.size

  spec now = rehearsal.rig_at(second).parts
  spec next = rehearsal.rig_at(second + 1).parts
  claim now[one].position == next[one].position or now[other].position == next[other].position

  spec stage = rehearsal.stages[second / 60]
  if second % 60 == 59 {
    spec minute = (second + 1) / 60
    ends_smoothly(rehearsal, minute, :positions)
    begins_smoothly(
      rehearsal.stages[minute],
      minute,
      rehearsal.handover_at(minute),
      rehearsal.rig_at(second + 1),
    )
  } else {
    prove is_partway(rehearsal.rig_at(second), stage.settled, stage.running, second)
    prove is_partway(rehearsal.rig_at(second + 1), stage.settled, stage.running, second + 1)
    if stage.running.first_where(motion => aspect_of(motion.clip.work) == :positions)
        is some(motion) {
      moves_one_at_most(motion, stage.settled.parts[one], stage.settled.parts[other], second)
    }
  }
}

pub fn Rehearsal.obstacle_to(self, id: ClipId) -> Obstacle? {
  @skips.first_where(skip => skip.clip.id == id)?.obstacle
}

// It's none for a clip that was left out.
pub fn Rehearsal.motion_of(self, id: ClipId) -> Motion? {
  claim (result is none) == every motion in @motions { motion.clip.id != id }
  claim if result is some(motion) { @motions.has(motion) and motion.clip.id == id }

  @motions.first_where(motion => motion.clip.id == id)
}

pub fn Rehearsal.slides_of(self, id: ClipId) -> List<Slide> {
  claim are_on_rails(result, @plan.parts)
  claim end_on_marks(result, @plan.setup.mark_spacing)
    or any clip in @plan.clips { clip.id == id and clip.work is :slide(_, _) }

  @motion_of(id)?.slides else []
}

// The stage without the work that starts at this minute.
fn Stage.before(self, minute: Int) -> Stage {
  Stage { settled: @settled, running: @running.filter(motion => motion.clip.start < minute) }
}

fn Stage.rig_at(self, second: Int) -> Rig {
  proved require @is_sound()
  claim are_same_parts(result.parts, @settled.parts)
  claim is_partway(result, @settled, @running, second)
  claim is_held_rightly(result, @running)
  claim if @running.is_empty() { result == @settled }

  var rig = @settled
  for done, motion in @running {
    invariant are_same_parts(rig.parts, @settled.parts)
    invariant is_partway(rig, @settled, @running[..done], second)
    invariant done > 0 or rig == @settled

    rig.advance(motion, second)
  }

  rig
}

fn Stage.finish_work(edit self, minute: Int) {
  proved require @is_sound()
  claim are_same_parts(@settled.parts, old @settled.parts)
  claim is_finished(@settled, old @settled, old @running, minute)
  claim if (old @running).is_empty() { @settled == old @settled }
  claim @running == (old @running).filter(motion => motion.clip.end() > minute)
  claim @is_sound()

  for done, motion in @running {
    invariant are_same_parts(@settled.parts, old @settled.parts)
    invariant is_finished(@settled, old @settled, @running[..done], minute)
    invariant done > 0 or @settled == old @settled

    if motion.clip.end() == minute { @settled.finish(motion) }
  }

  // The work that goes on was left undisturbed by the work that ended.
  prove every motion in @running {
    if motion.clip.end() > minute {
      @settled.agrees_with(old @settled, aspect_of(motion.clip.work))
    }
  }

  // So it can still be done.
  prove every motion in @running {
    if motion.clip.end() > minute {
      is_ready_for(@settled, motion.clip.work) and can_slide(@settled, motion.slides)
    }
  }

  @running.retain(motion => motion.clip.end() > minute)
}

fn Stage.begin_work(edit self, clips: [Clip], spacing: Spacing) -> (List<Motion>, List<Skip>) {
  proved require @is_sound()
  claim @settled == old @settled and @running == old @running + result.0 and @is_sound()
  claim every motion in result.0 {
    clips.has(motion.clip) and are_on_rails(motion.slides, @settled.parts)
  }

  claim if (old @running).is_empty() and result.0.first() is some(first) {
    balances(first.slides, first.clip.work, @settled, spacing)
  }

  claim every motion in result.0 { keeps_to_marks(motion.slides, motion.clip.work, spacing) }
  claim every skip in result.1 { clips.has(skip.clip) }
  claim every clip in clips { is_listed(clip, result.0, result.1) }

  var begun = List<Motion>(), skips = List<Skip>()
  for clip in clips {
    if @obstacle_to(clip) is some(obstacle) {
      skips.push(Skip { clip, obstacle })
    } else {
      begun.push(@begin(clip, spacing))
    }
  }

  (begun, skips)
}

fn Stage.obstacle_to(self, clip: Clip) -> Obstacle? {
  proved require @is_sound()
  claim if result is none { @has_room_for(clip.work) }

  if @running.any(motion => is_in_the_way(motion, clip.work)) { return :clash }
  @rig_at(clip.start * 60).obstacle_to(clip.work)
}

fn is_in_the_way(motion: Motion, work: Work) -> Bool {
  motion.clip.work.clashes_with(work) or motion.slides.any(slide => work.subject() == slide.part)
}

fn Stage.begin(edit self, clip: Clip, spacing: Spacing) -> Motion {
  proved require @is_sound() and @has_room_for(clip.work)
  claim result.clip == clip and @running == old @running + [result]
  claim @settled == old @settled and @is_sound()
  claim are_on_rails(result.slides, @settled.parts)
    and keeps_to_marks(result.slides, clip.work, spacing)
  claim if (old @running).is_empty() { balances(result.slides, clip.work, @settled, spacing) }

  motion = Motion { clip, slides: slides_for(clip.work, @rig_at(clip.start * 60), spacing) }
  @running.push(motion)
  motion
}

fn slides_for(work: Work, rig: Rig, spacing: Spacing) -> List<Slide> {
  proved require have_own_ids(rig.parts) and rig.parts.size <= max_parts and is_ready_for(rig, work)
  claim can_slide(rig, result) and are_on_rails(result, rig.parts)
  claim are_slides_for(result, work) and balances(result, work, rig, spacing)
  claim keeps_to_marks(result, work, spacing)

  match work {
    :balance(goal) => suggest(rig.parts, rig.tilt, goal, spacing)
    :slide(id, to) => {
      part = rig.parts.first_where(part => part.id == id) else panic("the weight is missing")
      rail = part.rail() else panic("the weight has no rail")
      [Slide { part: id, from: part.position.toward(rail.direction), to }]
    }
    else => []
  }
}
