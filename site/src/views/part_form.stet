// The dialog in which a part is added or changed.
import widgets/dialog
import ../figures
import ../job
import ../rules/edits
import ../rules/part { Direction, Name, Part, Position, Rail, Role }
import ../rules/plan { max_parts }
import ../rules/units { Mass, Millimeters, Tolerance }

type Kind = instrument | counterweight | structure

// The form's fields. Those for the rail are there only for a counterweight. A position goes in a
// text field, since a number field drops the minus sign that the page prints.
data Entry {
  name: Name,
  mass: Mass,
  tolerance: Tolerance? = none,
  along: Millimeters,
  across: Millimeters,
  direction: Direction = :along,
  first_end: Millimeters = 0,
  second_end: Millimeters = 0,
  is_set_down: Bool = false,
}

pub view PartForm(part: Part?, on.close) {
  var kind = kind_of(part?.role else :instrument)
  var problem: Text? = none

  fn save(entry: Entry) {
    if part is some(opened) and job.plan.part(opened.id) != opened {
      @problem = "Another tab has changed this part. Cancel, and open it again."
      return
    }

    if entry.tolerance is some(tolerance) and tolerance >= entry.mass {
      weight = figures.kilograms(entry.mass.units)
      @problem = "Give or take has to be 0 or more, and less than the part's weight of {weight}."
      return
    }

    id = part?.id else edits.unused_id(job.plan.parts.map(other => other.id))
    entered = entry.to_part(id, @kind) else {
      @problem = "The rail needs two different ends, with the weight's position between them."
      return
    }

    changed = edits.with_part(job.plan, entered) else {
      @problem = "A telescope can have up to {max_parts} parts."
      return
    }

    job.commit(changed)
    on.close()
  }

  <dialog.AlertDialog aria-label="Part details" on.close={on.close()}>
    // allow(unchecked-edit): save refuses a part that has changed since the form was opened.
    <form
      on.submit={save(form)}
      on.input={@problem = none}
      // The page never writes over these fields, so they can keep the browser's own undo.
      on.beforeinput={event.stop_propagation()}
    >
      <h2>
        if part is none { "Add a part" } else { "Change this part" }
      </h2>
      <div class="fields">
        <label>"Name" <input name="name" value={part?.name else ""} required autofocus/></label>
        <label>
          "Kind"
          <select value={edit @kind}>
            <option value="instrument">"Instrument"</option>
            <option value="counterweight">"Counterweight"</option>
            <option value="structure">"Fixed structure"</option>
          </select>
        </label>
      </div>
      <div class="fields">
        <label>
          "Weight (kg)" <input name="mass" inputmode="decimal" value={part?.mass} required/>
        </label>
        <label>
          "Give or take (kg)" <input name="tolerance" inputmode="decimal" value={part?.tolerance}/>
        </label>
      </div>
      <div class="fields">
        <label>
          "Along the tube (mm)"
          <input name="along" value={part?.position.along} required/>
        </label>
        <label>
          "Across the tube (mm)"
          <input name="across" value={part?.position.across else 0} required/>
        </label>
      </div>
      <small class="muted">
        "Measure from the tilt axis to the part's center of mass, as mounted. Plus is toward the nose, and toward the top of a level tube."
      </small>
      if @kind == :counterweight { <RailFields rail={part?.rail()}/> }
      if @kind != :structure {
        <label>
          <input type="checkbox" name="is_set_down" checked={part?.place == :set_down}/>
          "It starts on the floor"
        </label>
      }
      if @problem is some(message) { <p class="alert danger" role="alert">{message}</p> }
      <footer>
        <button type="button" on.click={on.close()}>"Cancel"</button>
        <button class="primary">"Save part"</button>
      </footer>
    </form>
  </dialog.AlertDialog>
}

view RailFields(rail: Rail?) {
  <div class="fields">
    <label>
      "Rail runs"
      <select name="direction" value={rail?.direction else Direction.along}>
        <option value="along">"along"</option>
        <option value="across">"across"</option>
      </select>
    </label>
    <label>"From (mm)" <input name="first_end" value={rail?.low} required/></label>
    <label>"To (mm)" <input name="second_end" value={rail?.high} required/></label>
  </div>
}

table kind_of(role: Role) -> Kind {
  :instrument       => :instrument
  :counterweight(_) => :counterweight
  :structure        => :structure
}

// It's none for a counterweight that wouldn't be on its rail.
fn Entry.to_part(self, id: Int, kind: Kind) -> Part? {
  position = Position { along: @along, across: @across }
  role: Role = match kind {
    :instrument => :instrument
    :structure => :structure
    :counterweight => {
      if @first_end == @second_end { return none }
      (low, high) = (min(@first_end, @second_end), max(@first_end, @second_end))
      :counterweight(Rail { direction: @direction, low, high })
    }
  }

  if not role.allows(position) { return none }
  part = Part {
    id,
    name: @name.trim(),
    mass: @mass,
    tolerance: @tolerance else 0.0,
    position,
    role,
  }

  if @is_set_down { Part { ..part, place: :set_down } } else { part }
}
