// The changes that a planner can make. Each returns the plan as it would be afterward.
import ./clip { Clip, ClipId, Minute, Work, max_minutes }
import ./part { Part, PartId }
import ./plan { Plan, max_clips, max_parts }

pub type Grip = body | end

// Moves a clip, or just its end, by some minutes. The clips that come after it may go along too.
pub data Nudge { clip: ClipId, grip: Grip, minutes: Int, takes_later: Bool = false }

pub fn unused_id(ids: [Int]) -> Int {
  claim not ids.has(result)

  var id = 1
  while ids.has(id) { id += 1 }
  id
}

// The first minute from this one on at which no clip is partway through.
pub fn next_break(plan: Plan, from: Minute) -> Minute {
  var minute = from
  while plan.clips.first_where(clip => clip.start < minute < clip.end()) is some(running) {
    minute = running.end()
  }

  minute
}

// Later clips are pushed along together, just far enough to make room. It's none if the job is
// full.
pub fn inserted(plan: Plan, work: Work, start: Minute) -> (Plan, ClipId)? {
  claim if result is some((longer, _)) { longer.parts == plan.parts and longer.setup == plan.setup }
  claim if result is some((longer, id)) {
    every clip in longer.clips { clip.id != id or clip.work == work }
  }

  end = start + work.usual_minutes
  later = plan.clips.filter(clip => clip.start >= start)
  delay = max(end - (later.map(clip => Int(clip.start)).min() else end), 0)
  if plan.clips.size == max_clips or end > max_minutes { return none }
  if later.any(clip => clip.end() + delay > max_minutes) { return none }

  id = unused_id(plan.clips.map(clip => clip.id))
  var clips = plan.clips.map(clip => if clip.start >= start { shifted(clip, delay) } else { clip })
  clips.push(Clip { id, work, start, minutes: work.usual_minutes })
  (Plan { ..plan, clips }, id)
}

// The nudge stops short where it would push a clip off either end of the shift.
pub fn nudged(plan: Plan, nudge: Nudge) -> Plan {
  held = plan.clip(nudge.clip) else return plan
  followers = plan.clips.filter(clip => nudge.takes_later and clip.start >= held.end())
  last_end = followers.map(clip => clip.end()).max() else held.end()
  least = if nudge.grip == :body { -held.start } else { 1 - held.minutes }
  minutes = nudge.minutes.clamp(least, max_minutes - last_end)
  moved = match nudge.grip {
    :body => shifted(held, minutes)
    :end => Clip { ..held, minutes: held.minutes + minutes }
  }

  clips = plan.clips.map(clip => {
    if clip == held { moved } else if followers.has(clip) { shifted(clip, minutes) } else { clip }
  })

  Plan { ..plan, clips }
}

fn shifted(clip: Clip, minutes: Int) -> Clip { Clip { ..clip, start: clip.start + minutes } }

pub fn with_work(plan: Plan, id: ClipId, work: Work) -> Plan {
  clips = plan.clips.map(clip => if clip.id == id { Clip { ..clip, work } } else { clip })
  Plan { ..plan, clips }
}

pub fn without_clip(plan: Plan, id: ClipId) -> Plan {
  Plan { ..plan, clips: plan.clips.filter(clip => clip.id != id) }
}

// Replaces the part that has this id, or else adds it. It's none if there's no room for another.
pub fn with_part(plan: Plan, part: Part) -> Plan? {
  if plan.part(part.id) is not none {
    return Plan {
      ..plan,
      parts: plan.parts.map(other => if other.id == part.id { part } else { other }),
    }
  }

  if plan.parts.size == max_parts { return none }
  Plan { ..plan, parts: plan.parts + [part] }
}

// The part's clips go with it, so that they can't pass to a later part with the same id.
pub fn without_part(plan: Plan, id: PartId) -> Plan {
  parts = plan.parts.filter(part => part.id != id)
  Plan { ..plan, parts, clips: plan.clips.filter(clip => clip.work.subject() != id) }
}
