// The job's name, the equipment's limits, and how the telescope starts.
import editing { Draft }
import widgets/toasts
import ../job
import ../rules/part { Name }
import ../rules/plan { Limits, Plan, Setup, Tube }
import ./draft_field { DraftField }
import ./number_field { NumberField }

live setup = job.plan.setup

fn save(setup: Setup) { job.commit(Plan { ..job.plan, setup }) }

pub view JobSettings() {
  var spacing = Draft.of(@setup.mark_spacing)
  live title: Text = @setup.title

  fn rename(entered: Str) {
    name = Name.of(entered) else {
      toasts.show("Title: Enter a short name.", kind: :error)
      return
    }

    save(Setup { ..@setup, title: name })
  }

  <section>
    <h2>"Job"</h2>
    <div class="job-fields">
      <label>"Title" <input value={@title} on.change={rename(value)}/></label>
      <NumberField
        label="Starting tilt (degrees)"
        range={:degrees}
        value={@setup.first_tilt}
        on.change={save(Setup { ..@setup, first_tilt: value })}
      />
      // A number field would give only the end of the range that an entry is past, and neither for
      // 2.5.
      <DraftField
        label="Rail marks every (mm)"
        allowed="a whole number from 1 to 500 mm"
        inputmode="numeric"
        saved={@setup.mark_spacing}
        value={edit @spacing}
        typed={() => @spacing.value()}
        on.show={@spacing.set(value)}
        on.enter={save(Setup { ..@setup, mark_spacing: value })}
      />
    </div>
    <label>
      <input
        type="checkbox"
        checked={@setup.starts_pinned}
        on.change={save(Setup { ..@setup, starts_pinned: checked })}
      />
      "The pin is in at the start"
    </label>
    <label>
      <input
        type="checkbox"
        checked={@setup.is_start_measured}
        on.change={save(Setup { ..@setup, is_start_measured: checked })}
      />
      "The starting balance was measured"
    </label>
    <small class="muted">
      "If it was, a part's “give or take” counts toward the turning force only once that part is moved."
    </small>
  </section>
}

pub view LimitSettings() {
  var hoist = Draft.of(@setup.limits.hoist)
  live limits = @setup.limits

  fn change(changed: Limits) { save(Setup { ..@setup, limits: changed }) }

  <section>
    <h2>"Limits"</h2>
    <div class="fields">
      <NumberField
        label="Motor (N·m)"
        range={:limit}
        value={@limits.motor}
        on.change={change(Limits { ..@limits, motor: value })}
      />
      <NumberField
        label="Brake (N·m)"
        range={:limit}
        value={@limits.brake}
        on.change={change(Limits { ..@limits, brake: value })}
      />
      <NumberField
        label="Pin (N·m)"
        range={:limit}
        value={@limits.pin}
        on.change={change(Limits { ..@limits, pin: value })}
      />
      <DraftField
        label="Hoist (kg)"
        allowed="from 0.1 to 50,000 kg, with at most one decimal"
        inputmode="decimal"
        saved={@limits.hoist}
        value={edit @hoist}
        typed={() => @hoist.value()}
        on.show={@hoist.set(value)}
        on.enter={change(Limits { ..@limits, hoist: value })}
      />
    </div>
    <small class="muted">"Enter safe working limits. The page adds no margin of its own."</small>
  </section>
}

pub view TubeSettings() {
  live tube = @setup.tube

  fn change(changed: Tube) { save(Setup { ..@setup, tube: changed }) }

  <section>
    <h2>"Tube"</h2>
    <div class="fields">
      <NumberField
        label="Axis to nose (mm)"
        range={:extent}
        value={@tube.nose}
        on.change={change(Tube { ..@tube, nose: value })}
      />
      <NumberField
        label="Axis to tail (mm)"
        range={:extent}
        value={@tube.tail}
        on.change={change(Tube { ..@tube, tail: value })}
      />
      <NumberField
        label="Diameter (mm)"
        range={:extent}
        value={@tube.diameter}
        on.change={change(Tube { ..@tube, diameter: value })}
      />
    </div>
    <small class="muted">
      "These only shape the drawing. The tube's weight is one of the parts."
    </small>
  </section>
}
