// The commands that change the clips.
import widgets/toasts
import ./job
import ./playback
import ./rules/clip { ClipId, Minute, Work, max_minutes }
import ./rules/edits { Nudge }
import ./rules/plan { max_clips }

// A new clip goes at the playhead, or after the work that's under it.
pub live next_start = edits.next_break(job.plan, playback.second.ceil_div(60))

// The playhead moves to the new clip's end, so that adding several builds a sequence.
pub fn add(work: Work, start: Minute) {
  (longer, id) = edits.inserted(job.plan, work, start) else {
    toasts.show(
      "There's no room. A job can have {max_clips} clips in {max_minutes} minutes.",
      kind: :error,
    )
    return
  }

  job.commit(longer)
  job.select(id)
  playback.seek((start + work.usual_minutes) * 60)
}

pub fn nudge(change: Nudge) { job.commit(edits.nudged(job.plan, change)) }

pub fn set_work(id: ClipId, work: Work) { job.commit(edits.with_work(job.plan, id, work)) }

pub fn remove(id: ClipId) {
  job.commit(edits.without_clip(job.plan, id))
  job.select(none)
}
