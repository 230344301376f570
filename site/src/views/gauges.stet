// The figures for the moment under the playhead.
import ../figures
import ../job
import ../playback
import ../rules/part { Part }
import ../rules/rig { Holder }
import ../rules/torque { total_load }
import ../rules/units { exceeds, newton_meters }
import ../rules/worst { force_on, most_hoisted }
import ../words

pub view Gauges() {
  live limits = job.plan.setup.limits
  live force = force_on(job.plan, playback.rig)
  live worst = @force.worst()
  live holder_limit = @limits.for_holder(playback.rig.holder)
  live is_over = exceeds(@worst, @holder_limit)
  live hoisted = most_hoisted(job.plan, playback.rig)

  <section class="panel" aria-label="At the playhead">
    <div class="reading" class.over={@is_over}>
      <h2>"Turning force"</h2>
      <strong>{figures.force(@worst)}</strong>
      if job.plan.has_tolerances() {
        <span>" at worst"</span>
        <p class="entered"><b>{figures.force(@force.entered)}</b>" as entered"</p>
      }
      <p>
        {figures.leaning(@force.entered)}
        if @force.entered == 0 and @worst != 0 { " as entered" }
        " at {figures.angle(playback.rig.tilt)}. "
        if exceeds(@force.entered, @holder_limit) {
          "The {playback.rig.holder.name} can't hold it."
        } else if @is_over {
          "The {playback.rig.holder.name} may not hold it."
        } else {
          "The {playback.rig.holder.name} has it."
        }
      </p>
    </div>
    <div class="gauges">
      for holder in Holder.all {
        is_holding = holder == playback.rig.holder
        (load, limit) =
          (if is_holding { newton_meters(@worst) } else { 0 }, @limits.for_holder(holder))
        <Gauge
          class="tone-{holder.name}"
          label={holder.label}
          load={load}
          limit={limit}
          is_idle={not is_holding}
        >
          "{load.with_commas()} of {figures.limit(limit)}"
        </Gauge>
      }
      <Gauge
        class="tone-hoist"
        label="Hoist"
        load={@hoisted}
        limit={@limits.hoist.units}
        is_idle={@hoisted == 0}
      >
        "{figures.kilograms(@hoisted)} of {figures.kilograms(@limits.hoist.units)}"
      </Gauge>
    </div>
    <Ledger parts={playback.rig.parts}/>
  </section>
}

view Gauge(label: Str, load: Int, limit: Int, is_idle: Bool, children: view(), ...div) {
  <div class="gauge" class.idle={is_idle} class.over={load > limit} ...>
    <b>{label}</b>
    <span>
      if job.plan.has_tolerances() and not is_idle { "up to " }
      children()
    </span>
    <div class="bar"><div style.width="{min(load * 100 / max(limit, 1), 100)}%"></div></div>
  </div>
}

view Ledger(parts: [Part]) {
  live total = total_load(parts)

  <div>
    <h2>"Where the weight is"</h2>
    <dl class="totals">
      <div><dt>"Telescope"</dt><dd>{figures.kilograms(@total.telescope)}</dd></div>
      <div><dt>"Hoist"</dt><dd>{figures.kilograms(@total.hoist)}</dd></div>
      <div><dt>"Set down"</dt><dd>{figures.kilograms(@total.floor)}</dd></div>
    </dl>
    <ul class="ledger">
      for part in parts {
        <li>
          <span>{words.part_name(job.plan, part.id)}</span>
          <span class="place">{whereabouts(part)}</span>
        </li>
      }
    </ul>
  </div>
}

fn whereabouts(part: Part) -> Text {
  load = part.load()
  match part.place {
    :on_telescope => "{figures.kilograms(load.telescope)} on telescope"
    :shared(_) =>
      "{figures.kilograms(load.telescope)} telescope + {figures.kilograms(load.hoist)} hoist"
    :on_hoist(_) => "{figures.kilograms(load.hoist)} on hoist"
    :set_down => "{figures.kilograms(load.floor)} set down"
  }
}
