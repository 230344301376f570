// The settings of the selected clip.
import editing { Draft }
import icons { Icon }
import ../clips
import ../figures
import ../job
import ../rules/choices
import ../rules/clip { Clip }
import ../rules/edits { Nudge }
import ../rules/part { PartId }
import ../rules/units { Millimeters }
import ../words
import ./draft_field { DraftField }
import ./number_field { NumberField }

pub view ClipEditor(clip: Clip) {
  <div class="editor tone-{clip.work.lane.name}" role="group" aria-label="Selected clip">
    <b>{clip.work.label}</b>
    if clip.work.subject() is some(id) { <PartPicker clip={clip} chosen={id}/> }
    <Settings clip={clip}/>
    <NumberField
      label="Start"
      range={:minute}
      value={clip.start}
      on.change={clips.nudge(Nudge { clip: clip.id, grip: :body, minutes: value - clip.start })}
    />
    <NumberField
      label="Minutes"
      range={:length}
      value={clip.minutes}
      on.change={clips.nudge(Nudge { clip: clip.id, grip: :end, minutes: value - clip.minutes })}
    />
    <button class="ghost small" on.click={clips.remove(clip.id)}>
      <Icon name={icons.trash}/>"Delete clip"
    </button>
  </div>
}

view PartPicker(clip: Clip, chosen: PartId) {
  fn choose(id: PartId) {
    part = job.plan.part(id) else return
    clips.set_work(clip.id, choices.done_to(clip.work, part))
  }

  <select aria-label="Part" value={chosen} on.change={choose(value)}>
    for part in choices.subjects(clip.work, job.plan.parts) {
      <option value="{part.id}">{words.part_name(job.plan, part.id)}</option>
    }
  </select>
}

view Settings(clip: Clip) {
  match clip.work {
    :take_weight(part, percent) => <NumberField
      label="Hoist takes (%)"
      range={:percent}
      value={percent}
      on.change={clips.set_work(clip.id, :take_weight(part, value))}
    />
    :tilt(to) => <NumberField
      label="To (degrees)"
      range={:degrees}
      value={to}
      on.change={clips.set_work(clip.id, :tilt(value))}
    />
    :slide(part, to) => {
      <Destination to={to} on.enter={clips.set_work(clip.id, :slide(part, value))}/>
      if job.plan.part(part)?.rail() is some(rail) {
        <span class="note">"Rail: {figures.offset(rail.low)} to {figures.offset(rail.high)}"</span>
      }
    }
    :balance(goal) => {
      <select
        aria-label="Balance for"
        value={goal}
        on.change={clips.set_work(clip.id, :balance(value))}
      >
        <option value="every_tilt">"for every tilt"</option>
        <option value="this_tilt">"for this tilt only"</option>
      </select>
      if job.review.rehearsal.obstacle_to(clip.id) is none {
        <span class="note">
          {words.destinations(job.plan, job.review.rehearsal.slides_of(clip.id))}
        </span>
      }
    }
    else => {}
  }
}

// A number field would drop the minus sign that the page prints.
view Destination(to: Millimeters, on.enter: Millimeters) {
  var draft = Draft.of(to)

  <DraftField
    class="long"
    label="To (mm)"
    allowed="a whole number from −20,000 to 20,000 mm"
    saved={to}
    value={edit @draft}
    typed={() => @draft.value()}
    on.show={@draft.set(value)}
    on.enter={on.enter(value)}
  />
}
