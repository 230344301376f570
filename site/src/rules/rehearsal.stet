// Plays a plan through, so that the telescope can be looked at in any second of the job.
import ./balance { Slide, suggest }
import ./clip { Clip, ClipId, Work }
import ./plan { Plan }
import ./rig { Motion, Obstacle, Rig, are_same_parts }

// One minute of the job: what the finished work has left, and the work that's going on.
data Stage { settled: Rig, running: List<Motion> = [] }

pub data Skip { clip: Clip, obstacle: Obstacle }

pub type Rehearsal {
  stages: List<Stage>,
  handovers: List<Rig>,
  pub readonly motions: List<Motion>,
  pub readonly skips: List<Skip>,
}
  claim @stages.size >= 1 and @handovers.size == @stages.size

// A clip that can't be done is left out, and the rest of the job goes on without it.
pub fn Rehearsal.new(plan: Plan) -> Rehearsal {
  claim result.last_second() == plan.end() * 60
  claim every second: Int { are_same_parts(result.rig_at(second).parts, plan.parts) }

  var stages = List<Stage>(), handovers = List<Rig>()
  var motions = List<Motion>(), skips = List<Skip>()
  var stage = Stage { settled: plan.first_rig() }
  for minute in 0..=plan.end() {
    invariant are_same_parts(stage.settled.parts, plan.parts)
    invariant every past in stages { are_same_parts(past.settled.parts, plan.parts) }

    stage.finish_work(minute)
    handovers.push(stage.rig_at(minute * 60))
    for clip in plan.clips.filter(clip => clip.start == minute) {
      if stage.obstacle_to(clip) is some(obstacle) {
        skips.push(Skip { clip, obstacle })
      } else {
        motions.push(stage.begin(clip))
      }
    }

    stages.push(stage)
  }

  Rehearsal { stages, handovers, motions, skips }
}

pub fn Rehearsal.last_second(self) -> Int { (@stages.size - 1) * 60 }

// After the job's end, the telescope stays as it was left.
pub fn Rehearsal.rig_at(self, second: Int) -> Rig {
  @stages[(second / 60).clamp(0, @stages.size - 1)].rig_at(second)
}

// The instant that opens a minute: the clips that end there are done, and the next haven't begun.
// Between two tilts that touch, this is the only time that the brake has the tube.
pub fn Rehearsal.handover_at(self, minute: Int) -> Rig { @handovers[minute] }

pub fn Rehearsal.obstacle_to(self, id: ClipId) -> Obstacle? {
  @skips.first_where(skip => skip.clip.id == id)?.obstacle
}

// It's none for a clip that was left out.
pub fn Rehearsal.motion_of(self, id: ClipId) -> Motion? {
  @motions.first_where(motion => motion.clip.id == id)
}

pub fn Rehearsal.slides_of(self, id: ClipId) -> List<Slide> { @motion_of(id)?.slides else [] }

fn Stage.rig_at(self, second: Int) -> Rig {
  claim are_same_parts(result.parts, @settled.parts)

  var rig = @settled
  for motion in @running { rig.advance(motion, motion.clip.progress(second)) }
  rig
}

fn Stage.finish_work(edit self, minute: Int) {
  claim are_same_parts(@settled.parts, old @settled.parts)

  for motion in @running {
    if motion.clip.end() == minute { @settled.finish(motion) }
  }

  @running.retain(motion => motion.clip.end() > minute)
}

fn Stage.obstacle_to(self, clip: Clip) -> Obstacle? {
  if @running.any(motion => is_in_the_way(motion, clip.work)) { return :clash }
  @rig_at(clip.start * 60).obstacle_to(clip.work)
}

fn is_in_the_way(motion: Motion, work: Work) -> Bool {
  motion.clip.work.clashes_with(work) or motion.slides.any(slide => work.subject() == slide.part)
}

fn Stage.begin(edit self, clip: Clip) -> Motion {
  motion = Motion { clip, slides: slides_for(clip.work, @rig_at(clip.start * 60)) }
  @running.push(motion)
  motion
}

fn slides_for(work: Work, rig: Rig) -> List<Slide> {
  match work {
    :balance(goal) => suggest(rig.parts, rig.tilt, goal)
    :slide(id, to) => {
      part = rig.parts.first_where(part => part.id == id) else panic("the weight is missing")
      rail = part.rail() else panic("the weight has no rail")
      [Slide { part: id, from: part.position.toward(rail.direction), to }]
    }
    else => []
  }
}
