// What the proofs about a rehearsal rely on. None of it runs.
part of rehearsal

// Left alone, the tube is on the pin with that fully home, or on the brake with the pin right out.
spec fn is_at_rest(rig: Rig) -> Bool {
  (rig.holder == :pin and rig.pin_depth == whole) or (rig.holder == :brake and rig.pin_depth == 0)
}

spec fn is_ready_for(rig: Rig, work: Work) -> Bool {
  match work {
    :tilt(_) => rig.holder == :brake and rig.is_free_to_turn()
    :insert_pin => rig.holder == :brake
    :pull_pin => rig.holder == :pin
    :balance(_) => true
    :slide(id, to) => every part in rig.parts {
      if part.id == id {
        part.role is :counterweight(rail) and rail.low <= to <= rail.high
      }
    }
    else => every part in rig.parts {
      if part.id == work.subject() { can_begin(work, part.place) }
    }
  }
}

spec fn can_begin(work: Work, place: Place) -> Bool {
  match work {
    :take_weight(_, _) => place is :on_telescope | :shared(_)
    :unbolt(_) => place is :shared(hoisted) and hoisted >= 800
    :release(_) => place is :shared(_)
    :set_down(_) | :bolt_on(_) => place is :on_hoist(_)
    else => place is :set_down
  }
}

spec fn can_slide(rig: Rig, slides: [Slide]) -> Bool {
  are_in_order(slides, rig.parts) and every slide in slides {
    every part in rig.parts {
      if part.id == slide.part { is_on_rail(slide, part) and starts_at(slide, part) }
    }
  }
}

// No two motions share an aspect, and the hoist is idle during a tilt.
spec fn Stage.is_sound(self) -> Bool {
  opaque
  is_at_rest(@settled)
    and have_own_ids(@settled.parts)
    and @settled.parts.size <= max_parts
    and (every motion in @running { is_ready_for(@settled, motion.clip.work) })
    and (every motion in @running { can_slide(@settled, motion.slides) })
    and every later in 0..@running.size {
      every earlier in 0..later {
        are_apart(@running[earlier].clip.work, @running[later].clip.work)
      }
    }
}

spec fn are_apart(one: Work, other: Work) -> Bool {
  aspect_of(one) != aspect_of(other)
    and not (one is :tilt(_) and aspect_of(other) == :places)
    and not (other is :tilt(_) and aspect_of(one) == :places)
}

spec fn Stage.has_room_for(self, work: Work) -> Bool {
  is_ready_for(@settled, work) and every motion in @running { are_apart(motion.clip.work, work) }
}

spec fn is_partway(rig: Rig, settled: Rig, running: [Motion], second: Int) -> Bool {
  (every motion in running { rig.shows(motion, second, settled) }) and every aspect: Aspect {
    rig.agrees_with(settled, aspect)
      or any motion in running { aspect_of(motion.clip.work) == aspect }
  }
}

spec fn is_handover(rig: Rig, stage: Stage, minute: Size) -> Bool {
  (every motion in stage.running {
    if motion.clip.start < minute { rig.shows(motion, minute * 60, stage.settled) }
  })
    and every aspect: Aspect {
      rig.agrees_with(stage.settled, aspect) or any motion in stage.running {
        motion.clip.start < minute and aspect_of(motion.clip.work) == aspect
      }
    }
}

spec fn is_finished(rig: Rig, settled: Rig, running: [Motion], minute: Int) -> Bool {
  opaque
  (every motion in running {
    if motion.clip.end() == minute { rig.shows_finished(motion, settled) }
  })
    and every aspect: Aspect {
      rig.agrees_with(settled, aspect) or any motion in running {
        motion.clip.end() == minute and aspect_of(motion.clip.work) == aspect
      }
    }
}

// Each minute is sound, and starts from what the one before left.
spec fn are_sound(stages: [Stage]) -> Bool {
  (every stage in stages { stage.is_sound() }) and every minute in 1..stages.size {
    is_finished(
      stages[minute].settled,
      stages[minute - 1].settled,
      stages[minute - 1].running,
      minute,
    )
  }
}

spec fn Stage.runs(self, motions: [Motion], minute: Int) -> Bool {
  (every motion in @running {
    motions.has(motion) and motion.clip.start <= minute < motion.clip.end()
  })
    and every motion in motions {
      if motion.clip.start <= minute < motion.clip.end() { @running.has(motion) }
    }
}

spec fn are_running(motions: [Motion], stages: [Stage]) -> Bool {
  every minute, stage in stages { stage.runs(motions, minute) }
}

// If the tube moves as one minute passes into the next, the same tilt is running in both.
proof fn turns_on_into_next_minute(
  motions: [Motion],
  stage: Stage,
  following: Stage,
  minute: Size,
  now: Rig,
  next: Rig,
) {
  require minute >= 1, stage.is_sound(), following.is_sound()
  require stage.runs(motions, minute - 1), following.runs(motions, minute)
  require is_finished(following.settled, stage.settled, stage.running, minute)
  require is_partway(now, stage.settled, stage.running, minute * 60 - 1)
  require is_partway(next, following.settled, following.running, minute * 60)
  claim now.tilt == next.tilt or any motion in stage.running {
    motion.clip.work is :tilt(_) and following.running.has(motion)
  }
}

// While a motion runs, the finished work leaves its aspect as it was when the motion began.
proof fn keeps_its_start(rehearsal: Rehearsal, motion: Motion, minute: Int) {
  require rehearsal.motions.has(motion), motion.clip.start <= minute < motion.clip.end()
  decreases minute

  spec aspect = aspect_of(motion.clip.work)
  spec stage = rehearsal.stages[minute]
  claim stage.settled.agrees_with(rehearsal.handover_at(motion.clip.start), aspect)

  prove stage.running.has(motion) and stage.is_sound()
  if minute > motion.clip.start {
    keeps_its_start(rehearsal, motion, minute - 1)
    spec past = rehearsal.stages[minute - 1]
    prove past.running.has(motion) and past.is_sound()
    prove is_finished(stage.settled, past.settled, past.running, minute)
    prove stage.settled.agrees_with(past.settled, aspect)
  }
}

proof fn begins_smoothly(stage: Stage, minute: Size, before: Rig, after: Rig) {
  require stage.is_sound(), every motion in stage.running { motion.clip.start <= minute }
  require are_same_parts(before.parts, stage.settled.parts),
    are_same_parts(after.parts, stage.settled.parts)
  require is_handover(before, stage, minute)
  require is_partway(after, stage.settled, stage.running, minute * 60)
  claim after.tilt == before.tilt and are_hung_alike(before.parts, after.parts)

  prove every motion in stage.running {
    if motion.clip.start == minute {
      motion.clip.progress(minute * 60) == 0
        and before.agrees_with(stage.settled, aspect_of(motion.clip.work))
    }
  }

  prove after.tilt == before.tilt
  prove after.agrees_with(before, :positions)

  if stage.running.first_where(
    motion => aspect_of(motion.clip.work) == :places and motion.clip.start == minute
  ) is some(motion) {
    prove is_ready_for(stage.settled, motion.clip.work)
      and after.shows(motion, minute * 60, stage.settled)
    prove before.agrees_with(stage.settled, :places)
    prove every at in 0..after.parts.size {
      after.parts[at].place == before.parts[at].place
        or takes_no_weight_yet(before.parts[at].place, after.parts[at].place)
    }
  } else {
    prove after.agrees_with(before, :places)
  }
}

// A minute's last second differs from the next handover only in what has the tube.
proof fn ends_smoothly(rehearsal: Rehearsal, minute: Int, aspect: Aspect) {
  require 0 < minute * 60 <= rehearsal.last_second()

  spec before = rehearsal.rig_at(minute * 60 - 1)
  spec after = rehearsal.handover_at(minute)
  claim if aspect == :axis { before.tilt == after.tilt } else { before.agrees_with(after, aspect) }

  spec stage = rehearsal.stages[minute - 1]
  spec following = rehearsal.stages[minute]
  prove stage.is_sound() and is_partway(before, stage.settled, stage.running, minute * 60 - 1)
  prove is_finished(following.settled, stage.settled, stage.running, minute)
  prove every other in following.running {
    if other.clip.start < minute { stage.running.has(other) }
  }

  if stage.running.first_where(motion => aspect_of(motion.clip.work) == aspect) is some(motion) {
    prove every other in stage.running { other == motion or aspect_of(other.clip.work) != aspect }
    prove before.shows(motion, minute * 60, stage.settled)
    if motion.clip.end() == minute {
      prove following.settled.shows_finished(motion, stage.settled)
      prove after.agrees_with(following.settled, aspect)
    } else {
      prove following.running.has(motion) and following.settled.agrees_with(stage.settled, aspect)
      prove after.shows(motion, minute * 60, following.settled)
    }
  } else {
    prove after.agrees_with(following.settled, aspect)
  }
}

// Work that began on an idle telescope was worked out from it.
spec fn Stage.balances_at(self, minute: Int, spacing: Spacing) -> Bool {
  first = @running.first() else return true
  first.clip.start != minute or balances(first.slides, first.clip.work, @settled, spacing)
}

// A turn doesn't begin until all of the earlier ones are over.
proof fn turns_follow_one_another(motion: Motion, earlier: Int, later: Int) {
  require 0 <= earlier < later < motion.slides.size
  claim motion.turn(earlier).end <= motion.turn(later).first
}

// A weight moves between two seconds of a minute only if the first of them is in its turn.
proof fn moves_only_in_its_turn(motion: Motion, at: Int, second: Int) {
  require 0 <= at < motion.slides.size, 0 <= second < max_minutes * 60, second % 60 != 59
  claim motion.spot(at, second) == motion.spot(at, second + 1)
    or motion.turn(at).first <= second < motion.turn(at).end
}

proof fn moves_one_at_most(motion: Motion, one: Part, other: Part, second: Int) {
  require one.id != other.id, 0 <= second < max_minutes * 60, second % 60 != 59
  claim position_after(one, motion, second) == position_after(one, motion, second + 1)
    or position_after(other, motion, second) == position_after(other, motion, second + 1)

  if motion.slides.find_where(slide => slide.part == one.id) is some(first)
      and motion.slides.find_where(slide => slide.part == other.id) is some(last) {
    // One weight can move only in its own turn.
    moves_only_in_its_turn(motion, first, second)

    // The same goes for the other, and no second is in two turns.
    moves_only_in_its_turn(motion, last, second)
    turns_follow_one_another(motion, min(first, last), max(first, last))
  }
}
