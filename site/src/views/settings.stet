// The job's name, the equipment's limits, and how the telescope starts.
import editing { Draft }
import widgets/toasts
import ../job
import ../rules/part { Name }
import ../rules/plan { Limits, Plan, Setup, Tube }
import ../rules/units { Mass, Spacing }
import ./number_field { NumberField }

live setup = job.plan.setup

fn save(setup: Setup) { job.commit(Plan { ..job.plan, setup }) }

pub view JobSettings() {
  live title: Text = @setup.title

  fn rename(entered: Str) {
    name = Name.of(entered) else {
      toasts.show("Title: Enter a short name.", kind: :error)
      return
    }

    save(Setup { ..@setup, title: name })
  }

  <section>
    <h2>"Job"</h2>
    <div class="job-fields">
      <label>"Title" <input value={@title} on.change={rename(value)}/></label>
      <NumberField
        label="Starting tilt (degrees)"
        range={:degrees}
        value={@setup.first_tilt}
        on.change={save(Setup { ..@setup, first_tilt: value })}
      />
      <MarkSpacing
        spacing={@setup.mark_spacing}
        on.enter={save(Setup { ..@setup, mark_spacing: value })}
      />
    </div>
    <label>
      <input
        type="checkbox"
        checked={@setup.starts_pinned}
        on.change={save(Setup { ..@setup, starts_pinned: checked })}
      />
      "The pin is in at the start"
    </label>
    <label>
      <input
        type="checkbox"
        checked={@setup.is_start_measured}
        on.change={save(Setup { ..@setup, is_start_measured: checked })}
      />
      "The starting balance was measured"
    </label>
    <small class="muted">
      "If it was, a part's “give or take” counts toward the turning force only once that part is moved."
    </small>
  </section>
}

// A number field would give only the end of the range that an entry is past, and neither for 2.5.
view MarkSpacing(spacing: Spacing, on.enter: Spacing) {
  var draft = Draft.of(spacing)

  task follow_job {
    restart on spacing

    @draft.set(spacing)
  }

  fn enter() {
    if @draft.value() is some(entered) { return on.enter(entered) }
    toasts.show("Rail marks every (mm): Enter a whole number from 1 to 500 mm.", kind: :error)
    @draft.set(spacing)
  }

  <label>
    "Rail marks every (mm)"
    <input inputmode="numeric" value={edit @draft} on.change={enter()}/>
  </label>
}

pub view LimitSettings() {
  live limits = @setup.limits

  fn change(changed: Limits) { save(Setup { ..@setup, limits: changed }) }

  <section>
    <h2>"Limits"</h2>
    <div class="fields">
      <NumberField
        label="Motor (N·m)"
        range={:limit}
        value={@limits.motor}
        on.change={change(Limits { ..@limits, motor: value })}
      />
      <NumberField
        label="Brake (N·m)"
        range={:limit}
        value={@limits.brake}
        on.change={change(Limits { ..@limits, brake: value })}
      />
      <NumberField
        label="Pin (N·m)"
        range={:limit}
        value={@limits.pin}
        on.change={change(Limits { ..@limits, pin: value })}
      />
      <HoistLimit limit={@limits.hoist} on.enter={change(Limits { ..@limits, hoist: value })}/>
    </div>
    <small class="muted">"Enter safe working limits. The page adds no margin of its own."</small>
  </section>
}

// A draft hands over a bad entry too. Without one, the page would say only "This isn't valid".
view HoistLimit(limit: Mass, on.enter: Mass) {
  var draft = Draft.of(limit)

  task follow_job {
    restart on limit

    @draft.set(limit)
  }

  fn enter() {
    if @draft.value() is some(entered) { return on.enter(entered) }
    toasts.show("Hoist (kg): Enter from 0.1 to 50,000 kg, with at most one decimal.", kind: :error)
    @draft.set(limit)
  }

  <label>"Hoist (kg)" <input inputmode="decimal" value={edit @draft} on.change={enter()}/></label>
}

pub view TubeSettings() {
  live tube = @setup.tube

  fn change(changed: Tube) { save(Setup { ..@setup, tube: changed }) }

  <section>
    <h2>"Tube"</h2>
    <div class="fields">
      <NumberField
        label="Axis to nose (mm)"
        range={:extent}
        value={@tube.nose}
        on.change={change(Tube { ..@tube, nose: value })}
      />
      <NumberField
        label="Axis to tail (mm)"
        range={:extent}
        value={@tube.tail}
        on.change={change(Tube { ..@tube, tail: value })}
      />
      <NumberField
        label="Diameter (mm)"
        range={:extent}
        value={@tube.diameter}
        on.change={change(Tube { ..@tube, diameter: value })}
      />
    </div>
    <small class="muted">
      "These only shape the drawing. The tube's weight is one of the parts."
    </small>
  </section>
}
