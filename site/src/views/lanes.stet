// The clips, in a lane for each kind of work.
import ../job
import ../rules/clip { Clip, Lane }
import ../words

pub view Lanes(minutes: Int) {
  for lane in Lane.all {
    <div class="track-name">{lane.label}</div>
    <div
      class="lane tone-{lane.name}"
      role="group"
      aria-label="{lane.label} clips"
      style.--minutes="{minutes}"
    >
      for clip in job.plan.clips if clip.work.lane == lane { <ClipButton clip={clip}/> }
    </div>
  }
}

view ClipButton(clip: Clip) {
  live is_skipped = job.review.rehearsal.obstacle_to(clip.id) is not none
  live is_unsafe = job.review.findings.any(finding => finding.problem == :unsafe_pull(clip.id))

  <button
    class="plain clip"
    class.skipped={@is_skipped}
    class.unsafe={@is_unsafe}
    id="clip-{clip.id}"
    aria-label="{words.title(job.plan, clip.work)}, minute {clip.start} to {clip.end()}"
    style.grid-column="{clip.start + 1} / span {clip.minutes}"
  >
    <b>{clip.work.label}</b>
    <small>
      if @is_skipped {
        "⚠ can't be done"
      } else if @is_unsafe {
        "⚠ unsafe"
      } else {
        {words.detail(job.plan, clip.work) else ""}
      }
    </small>
  </button>
}
