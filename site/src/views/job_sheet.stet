// The draft job sheet, as a page to print.
import icons { Icon }
import extra/data_table
import ../figures
import ../job
import ../rules/parking { Parked }
import ../rules/part { Part }
import ../rules/plan { max_clips }
import ../rules/rig { Rig }
import ../sheet { Step }
import ../words
import ./tilt_caution { TiltCaution }

pub view JobSheet() {
  <article class="paper light">
    <header>
      <div><span class="stamp">"Draft job sheet"</span><h2>{job.plan.setup.title}</h2></div>
      <button class="primary" on.click={Window.print()}><Icon name={icons.printer}/>"Print"</button>
    </header>
    <Verdict/>
    <TiltCaution/>
    <div class="facts">
      <LimitList/>
      <State title="At the start" rig={job.plan.first_rig()}/>
      <State title="At the end" rig={job.review.rehearsal.last_rig()} parked={job.parked}/>
    </div>
    if job.plan.has_tolerances() { <Allowances/> }
    if job.plan.setup.mark_spacing > 1 {
      <p class="marks">
        <b>"Rail marks are every {job.plan.setup.mark_spacing} mm,"</b>
        " measured from the tilt axis. Set each weight just where its step says, with no rounding."
      </p>
    }
    <Steps/>
    <p class="fine">
      "Do each step at an even pace, over the minutes given, since that's how it was checked. Positions are measured from the tilt axis, and plus is toward the nose or the top of a level tube. The figures are for gravity alone, with no wind, friction or jolts. Have an engineer check this draft before anyone works from it."
    </p>
    <footer><span>"Planned by"</span><span>"Checked by"</span><span>"Date"</span></footer>
  </article>
}

view Verdict() {
  live findings = job.review.findings

  <div class="sheet-verdict" class.stop={not @findings.is_empty()}>
    if @findings.is_empty() {
      <b>"No problems were found with the entered weights and limits."</b>
    } else {
      <b>"Don't work from this sheet. It has {@findings.size.with_noun("problem", "problems")}."</b>
      for at, finding in @findings key at {
        <p>"At {figures.clock(finding.first)}: {sheet.warning(job.review, finding)}"</p>
      }
    }
  </div>
}

view Allowances() {
  <div class="allowances">
    <p>
      "This job was checked for the worst case, with each weight anywhere within its tolerance."
    </p>
    if job.plan.setup.is_start_measured {
      <p>
        <b>"Before step 1, confirm the starting balance."</b>
        " The check relies on the telescope, as it starts, having its entered turning force at every tilt."
      </p>
    }
  </div>
}

view LimitList() {
  limits = job.plan.setup.limits

  <section>
    <h3>"Limits"</h3>
    <p>"Motor: {figures.limit(limits.motor)}"</p>
    <p>"Brake: {figures.limit(limits.brake)}"</p>
    <p>"Pin: {figures.limit(limits.pin)}"</p>
    <p>"Hoist: {figures.kilograms(limits.hoist.units)}"</p>
  </section>
}

view State(title: Str, rig: Rig, parked: Parked? = none) {
  <section>
    <h3>{title}</h3>
    <p>"Tilted {figures.angle(rig.tilt)}, with {words.holding(job.plan, rig)}"</p>
    for at, part in rig.parts {
      // A job is played through without its tolerances, so the rig says only where a part is.
      entered = job.plan.parts[at]
      is_exact = entered.tolerance == 0.0
      if entered.role == :structure and is_exact and part.place == :on_telescope { continue }
      weight = figures.give_or_take(entered.mass.units, entered.tolerance.units)
      <p>"{words.part_name(job.plan, part.id)} ({weight}): {whereabouts(part)}"</p>
    }
    if parked is some(left) {
      <p class="any-tilt">"Largest force at any tilt: {words.largest_force(left)}"</p>
    }
  </section>
}

fn whereabouts(part: Part) -> Text {
  match part.place {
    :on_telescope => words.spot_on_rail(part) else "on the telescope"
    :shared(_) => "{words.spot_on_rail(part) else "bolted on"}, and still hooked to the hoist"
    :on_hoist(_) => "still hanging on the hoist"
    :set_down => "on the floor"
  }
}

view Steps() {
  live columns = [
    data_table.column("number", "Step", sortable: false),
    data_table.column("minutes", "Minutes", sortable: false),
    data_table.column("instruction", "Work", sortable: false),
    data_table.column("carried_by", "Held by", sortable: false),
  ] + peak_columns(job.plan.has_tolerances())
  live table = data_table.table(
    sheet.steps(job.review),
    step => "{step.number}",
    @columns,
    query: data_table.Query { page_size: max_clips },
  )

  <data_table.Table
    table={@table}
    label="Steps"
    empty="There are no steps yet. Add clips on the Plan screen."
  >
    view cell(step, field) {
      match field {
        "number" => <span class="tick">"{step.number}"</span>
        "instruction" => <Instruction step={step}/>
        else => "{@table.cell_text(step, field)}"
      }
    }
  </data_table.Table>
}

fn peak_columns(gives_both: Bool) -> List<data_table.Column> {
  if not gives_both {
    return [data_table.column("peak", "Peak force", sortable: false, numeric: true)]
  }

  [
    data_table.column("peak", "Peak as entered", sortable: false, numeric: true),
    data_table.column("worst_peak", "Peak at worst", sortable: false, numeric: true),
  ]
}

view Instruction(step: Step) {
  <div class="instruction">
    <p>{step.instruction}</p>
    for at, warning in step.warnings key at { <p class="step-warning">"⚠ {warning}"</p> }
  </div>
}
