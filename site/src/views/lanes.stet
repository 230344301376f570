// The clips, in a lane for each kind of work.
import icons { Icon }
import widgets/menus
import ../clips
import ../job
import ../rules/choices
import ../rules/clip { Clip, Lane }
import ../words

pub view Lanes(minutes: Int) {
  for lane in Lane.all {
    <div class="track-name"><AddMenu lane={lane}/></div>
    <div
      class="lane tone-{lane.name}"
      role="group"
      aria-label="{lane.label} clips"
      style.--minutes="{minutes}"
    >
      for clip in job.plan.clips if clip.work.lane == lane { <ClipButton clip={clip}/> }
    </div>
  }
}

view AddMenu(lane: Lane) {
  live offers = choices.offers(lane, job.review.rehearsal.settled_at(clips.next_start))

  <menus.Menu
    class="plain add tone-{lane.name}"
    aria-label="Add to {lane.label}"
    disabled={@offers.is_empty()}
  >
    view label() { {lane.label} <Icon name={icons.plus}/> }
    for work in @offers key work.label {
      <menus.MenuItem aria-label="Add {work.label}" on.click={clips.add(work)}>
        <span class="offer">{work.label}<small>{words.purpose(work)}</small></span>
      </menus.MenuItem>
    }
  </menus.Menu>
}

view ClipButton(clip: Clip) {
  live is_skipped = job.review.rehearsal.obstacle_to(clip.id) is not none
  live is_unsafe = job.review.findings.any(finding => finding.problem == :unsafe_pull(clip.id))

  <button
    class="plain clip"
    class.skipped={@is_skipped}
    class.unsafe={@is_unsafe}
    id="clip-{clip.id}"
    aria-label="{words.title(job.plan, clip.work)}, minute {clip.start} to {clip.end()}"
    style.grid-column="{clip.start + 1} / span {clip.minutes}"
    aria-pressed={job.selected?.id == clip.id}
    on.click={job.select(clip.id)}
  >
    <b>{clip.work.label}</b>
    <small>
      if @is_skipped {
        "⚠ can't be done"
      } else if @is_unsafe {
        "⚠ unsafe"
      } else {
        {words.detail(job.plan, clip.work) else ""}
      }
    </small>
  </button>
}
