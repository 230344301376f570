// Plays a plan through, so that the telescope can be looked at in any second of the job.
import ./balance {
  Slide, are_in_order, are_on_rails, end_on_marks, is_mark, is_on_rail, meets_goal, slid, spot_of,
  starts_at, suggest,
}
import ./clip { Clip, ClipId, Work, max_minutes }
import ./part { Part, Place, have_own_ids }
import ./plan { Plan, max_parts }
import ./rig {
  Aspect, Motion, Obstacle, Rig, are_same_parts, are_slides_for, aspect_of, position_after,
}
import ./torque { are_hung_alike, same_weights_turn_alike, takes_no_weight_yet }
import ./units { Spacing, between, whole }

part proofs/rehearsal_rules, proofs/rehearsal

// One minute of the job: what the finished work has left, and the work that's going on.
data Stage { settled: Rig, running: List<Motion> = [] }

pub data Skip { clip: Clip, obstacle: Obstacle }

pub type Rehearsal {
  pub readonly plan: Plan,
  stages: List<Stage>,
  pub readonly motions: List<Motion>,
  pub readonly skips: List<Skip>,
}
  // Every slide that's made, whether suggested or typed in, is on the rail that was entered.
  claim every motion in @motions { are_on_rails(motion.slides, @plan.parts) }
  claim every motion in @motions {
    keeps_to_marks(motion.slides, motion.clip.work, @plan.setup.mark_spacing)
  }
  claim every motion in @motions { @plan.clips.has(motion.clip) }
  claim every skip in @skips { @plan.clips.has(skip.clip) }
  claim @stages.size == @plan.end() + 1
  claim every stage in @stages { are_same_parts(stage.settled.parts, @plan.parts) }
  claim @stages[0].settled == @plan.first_rig()
  claim every minute, stage in @stages { stage.balances_at(minute, @plan.setup.mark_spacing) }
  claim are_sound(@stages)
  claim are_running(@motions, @stages)

// A clip that can't be done is left out, and the rest of the job goes on without it.
pub fn Rehearsal.new(plan: Plan) -> Rehearsal {
  claim result.plan == plan

  // Each clip is either done, or listed as left out.
  claim every clip in plan.clips { is_listed(clip, result.motions, result.skips) }
  claim result.last_second() == plan.end() * 60

  var stages = List<Stage>(), motions = List<Motion>(), skips = List<Skip>()
  var stage = Stage { settled: plan.first_rig() }
  for minute in 0..=plan.end() {
    invariant stages.size == minute
    invariant are_same_parts(stage.settled.parts, plan.parts)
    invariant every past in stages { are_same_parts(past.settled.parts, plan.parts) }
    invariant stage.is_sound() and are_sound(stages) and are_running(motions, stages)
    invariant if minute == 0 { stage.running.is_empty() } else { stage == stages[minute - 1] }
    invariant every motion in motions { motion.clip.start < minute }
    invariant every motion in motions {
      are_on_rails(motion.slides, plan.parts) and plan.clips.has(motion.clip)
    }

    invariant every motion in motions {
      keeps_to_marks(motion.slides, motion.clip.work, plan.setup.mark_spacing)
    }

    invariant every skip in skips { plan.clips.has(skip.clip) }
    invariant every at, past in stages { past.balances_at(at, plan.setup.mark_spacing) }
    invariant (stages.first() else stage).settled == plan.first_rig()
    invariant every clip in plan.clips { clip.start >= minute or is_listed(clip, motions, skips) }

    stage.finish_work(minute)
    starting = plan.clips.filter(clip => clip.start == minute)
    (begun, left_out) = stage.begin_work(starting, plan.setup.mark_spacing)
    motions += begun
    skips += left_out
    stages.push(stage)
  }

  Rehearsal { plan, stages, motions, skips }
}

pub fn Rehearsal.last_second(self) -> Int { (@stages.size - 1) * 60 }

// After the job's end, the telescope stays as it was left.
pub fn Rehearsal.rig_at(self, second: Int) -> Rig {
  claim are_same_parts(result.parts, @plan.parts)
  claim if 0 <= second <= @last_second() {
    is_held_rightly(
      result,
      @motions.filter(motion => motion.clip.start * 60 <= second < motion.clip.end() * 60),
    )
  }

  @stages[(second / 60).clamp(0, @stages.size - 1)].rig_at(second)
}

// The telescope as the job leaves it.
pub fn Rehearsal.last_rig(self) -> Rig { @rig_at(@last_second()) }

// The instant that opens a minute: the clips that end there are done, and the next haven't begun.
// Between two tilts that touch, this is the only time that the brake has the tube.
pub fn Rehearsal.handover_at(self, minute: Int) -> Rig {
  require 0 <= minute * 60 <= @last_second()
  claim is_handover(result, @stages[minute], minute)
  claim if minute == 0 { result == @plan.first_rig() }
  claim are_same_parts(result.parts, @plan.parts)
  claim is_held_rightly(
    result,
    @motions.filter(motion => motion.clip.start < minute < motion.clip.end()),
  )

  handover = @stages[minute].before(minute)
  spec under_way = @motions.filter(motion => motion.clip.start < minute < motion.clip.end())
  prove every motion in handover.running { under_way.has(motion) }
  prove every motion in under_way { handover.running.has(motion) }
  handover.rig_at(minute * 60)
}

pub fn Rehearsal.obstacle_to(self, id: ClipId) -> Obstacle? {
  @skips.first_where(skip => skip.clip.id == id)?.obstacle
}

// It's none for a clip that was left out.
pub fn Rehearsal.motion_of(self, id: ClipId) -> Motion? {
  claim (result is none) == every motion in @motions { motion.clip.id != id }
  claim if result is some(motion) { @motions.has(motion) and motion.clip.id == id }

  @motions.first_where(motion => motion.clip.id == id)
}

pub fn Rehearsal.slides_of(self, id: ClipId) -> List<Slide> {
  claim are_on_rails(result, @plan.parts)
  claim end_on_marks(result, @plan.setup.mark_spacing)
    or any clip in @plan.clips { clip.id == id and clip.work is :slide(_, _) }

  @motion_of(id)?.slides else []
}

// The stage without the work that starts at this minute.
fn Stage.before(self, minute: Int) -> Stage {
  Stage { settled: @settled, running: @running.filter(motion => motion.clip.start < minute) }
}

fn Stage.rig_at(self, second: Int) -> Rig {
  proved require @is_sound()
  claim are_same_parts(result.parts, @settled.parts)
  claim is_partway(result, @settled, @running, second)
  claim is_held_rightly(result, @running)
  claim if @running.is_empty() { result == @settled }

  var rig = @settled
  for done, motion in @running {
    invariant are_same_parts(rig.parts, @settled.parts)
    invariant is_partway(rig, @settled, @running[..done], second)
    invariant done > 0 or rig == @settled

    rig.advance(motion, second)
  }

  rig
}

fn Stage.finish_work(edit self, minute: Int) {
  proved require @is_sound()
  claim are_same_parts(@settled.parts, old @settled.parts)
  claim is_finished(@settled, old @settled, old @running, minute)
  claim if (old @running).is_empty() { @settled == old @settled }
  claim @running == (old @running).filter(motion => motion.clip.end() > minute)
  claim @is_sound()

  for done, motion in @running {
    invariant are_same_parts(@settled.parts, old @settled.parts)
    invariant is_finished(@settled, old @settled, @running[..done], minute)
    invariant done > 0 or @settled == old @settled

    if motion.clip.end() == minute { @settled.finish(motion) }
  }

  // The work that goes on was left undisturbed by the work that ended.
  prove every motion in @running {
    if motion.clip.end() > minute {
      @settled.agrees_with(old @settled, aspect_of(motion.clip.work))
    }
  }

  // So it can still be done.
  prove every motion in @running {
    if motion.clip.end() > minute {
      is_ready_for(@settled, motion.clip.work) and can_slide(@settled, motion.slides)
    }
  }

  @running.retain(motion => motion.clip.end() > minute)
}

fn Stage.begin_work(edit self, clips: [Clip], spacing: Spacing) -> (List<Motion>, List<Skip>) {
  proved require @is_sound()
  claim @settled == old @settled and @running == old @running + result.0 and @is_sound()
  claim every motion in result.0 {
    clips.has(motion.clip) and are_on_rails(motion.slides, @settled.parts)
  }

  claim if (old @running).is_empty() and result.0.first() is some(first) {
    balances(first.slides, first.clip.work, @settled, spacing)
  }

  claim every motion in result.0 { keeps_to_marks(motion.slides, motion.clip.work, spacing) }
  claim every skip in result.1 { clips.has(skip.clip) }
  claim every clip in clips { is_listed(clip, result.0, result.1) }

  var begun = List<Motion>(), skips = List<Skip>()
  for clip in clips {
    if @obstacle_to(clip) is some(obstacle) {
      skips.push(Skip { clip, obstacle })
    } else {
      begun.push(@begin(clip, spacing))
    }
  }

  (begun, skips)
}

fn Stage.obstacle_to(self, clip: Clip) -> Obstacle? {
  proved require @is_sound()
  claim if result is none { @has_room_for(clip.work) }

  if @running.any(motion => is_in_the_way(motion, clip.work)) { return :clash }
  @rig_at(clip.start * 60).obstacle_to(clip.work)
}

fn is_in_the_way(motion: Motion, work: Work) -> Bool {
  motion.clip.work.clashes_with(work) or motion.slides.any(slide => work.subject() == slide.part)
}

fn Stage.begin(edit self, clip: Clip, spacing: Spacing) -> Motion {
  proved require @is_sound() and @has_room_for(clip.work)
  claim result.clip == clip and @running == old @running + [result]
  claim @settled == old @settled and @is_sound()
  claim are_on_rails(result.slides, @settled.parts)
    and keeps_to_marks(result.slides, clip.work, spacing)
  claim if (old @running).is_empty() { balances(result.slides, clip.work, @settled, spacing) }

  motion = Motion { clip, slides: slides_for(clip.work, @rig_at(clip.start * 60), spacing) }
  @running.push(motion)
  motion
}

fn slides_for(work: Work, rig: Rig, spacing: Spacing) -> List<Slide> {
  proved require have_own_ids(rig.parts) and rig.parts.size <= max_parts and is_ready_for(rig, work)
  claim can_slide(rig, result) and are_on_rails(result, rig.parts)
  claim are_slides_for(result, work) and balances(result, work, rig, spacing)
  claim keeps_to_marks(result, work, spacing)

  match work {
    :balance(goal) => suggest(rig.parts, rig.tilt, goal, spacing)
    :slide(id, to) => {
      part = rig.parts.first_where(part => part.id == id) else panic("the weight is missing")
      rail = part.rail() else panic("the weight has no rail")
      [Slide { part: id, from: part.position.toward(rail.direction), to }]
    }
    else => []
  }
}
