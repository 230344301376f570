// The clips, in a lane for each kind of work.
import icons { Icon }
import page
import extra/sortable/dragging
import widgets/menus
import ../clips
import ../job
import ../rules/choices
import ../rules/clip { Clip, ClipId, Lane }
import ../rules/edits { Grip, Nudge }
import ../words

// Where a press began, and the scale at that time.
data Press { nudge: Nudge, x: F64, minute_width: F64 }

pub view Lanes(minutes: Int) {
  var press: Press? = none
  live drag = dragging.drag<ClipId>(
    on.lift: job.select(value),
    on.follow: follow(),
    on.drop: job.commit(job.plan),
    on.cancel: job.preview(none),
  )

  fn grab(id: ClipId, grip: Grip, event: PointerEvent) {
    lane = page.rect(".lane") else return
    if not @drag.begin(id, event.handle, on_handle: true) { return }
    nudge = Nudge { clip: id, grip, minutes: 0, takes_later: event.shift }
    @press = Press { nudge, x: event.client_x, minute_width: lane.width / F64(minutes) }
  }

  fn follow() {
    held = @press else return
    moved = ((@drag.pointer.x - held.x) / held.minute_width).round().to_int_clamped()
    job.preview(Nudge { ..held.nudge, minutes: moved })
  }

  task cancel_at_escape {
    run while @drag.is_lifted

    await Window.wait_for_key("Escape")
    job.preview(none)
    @drag.stop()
  }

  for lane in Lane.all {
    <div class="track-name"><AddMenu lane={lane}/></div>
    <div
      class="lane tone-{lane.name}"
      role="group"
      aria-label="{lane.label} clips"
      style.--minutes="{minutes}"
    >
      for clip in job.plan.clips if clip.work.lane == lane {
        <ClipButton clip={clip} on.pointerdown={grab(clip.id, grip_at(event), event)}/>
      }
    </div>
  }
}

fn grip_at(event: PointerEvent) -> Grip {
  if event.width - event.x < min(10.0, event.width / 3.0) { :end } else { :body }
}

// These keys select the clip, as a drag does, since the page's Delete key takes the selected one.
fn press_key(id: ClipId, event: KeyEvent) {
  if event.key is "ArrowLeft" | "ArrowRight" | "Delete" { job.select(id) }
  minutes = match event.key {
    "ArrowLeft" => -1
    "ArrowRight" => 1
    else => return
  }

  event.prevent_default()
  clips.nudge(Nudge { clip: id, grip: :body, minutes, takes_later: event.shift })
}

view AddMenu(lane: Lane) {
  live offers = choices.offers(lane, job.review.rehearsal.handover_at(clips.next_start))

  <menus.Menu
    class="plain add tone-{lane.name}"
    aria-label="Add to {lane.label}"
    disabled={@offers.is_empty()}
  >
    view label() { {lane.label} <Icon name={icons.plus}/> }
    for work in @offers key work.label {
      <menus.MenuItem aria-label="Add {work.label}" on.click={clips.add(work, clips.next_start)}>
        <span class="offer">{work.label}<small>{words.purpose(work)}</small></span>
      </menus.MenuItem>
    }
  </menus.Menu>
}

view ClipButton(clip: Clip, ...button) {
  live is_skipped = job.review.rehearsal.obstacle_to(clip.id) is not none
  live is_unsafe = job.review.findings.any(finding => finding.problem == :unsafe_pull(clip.id))

  <button
    class="plain clip"
    class.skipped={@is_skipped}
    class.unsafe={@is_unsafe}
    data-tip="{words.title(job.plan, clip.work)}"
    aria-label="{words.title(job.plan, clip.work)}, minute {clip.start} to {clip.end()}"
    style.grid-column="{clip.start + 1} / span {clip.minutes}"
    aria-pressed={job.selected?.id == clip.id}
    on.click={job.select(clip.id)}
    on.keydown={press_key(clip.id, event)}
    ...
  >
    <b>{clip.work.label}</b>
    <small>
      if @is_skipped {
        "⚠ can't be done"
      } else if @is_unsafe {
        "⚠ unsafe"
      } else {
        {words.detail(job.plan, clip.work) else ""}
      }
    </small>
  </button>
}
