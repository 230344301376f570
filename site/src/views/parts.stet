// The table of the telescope's parts.
import fields
import icons { Icon }
import extra/data_table
import widgets/toasts
import ../figures
import ../job
import ../rules/edits
import ../rules/part { Part, PartId }
import ../rules/plan { Plan }
import ../words
import ./part_form { PartForm }

data Row { id: PartId, name: Text, note: Text, mass: Int, tolerance: Int, along: Int, across: Int }
Row is fields.Fields

type Editing = nothing | new_part | existing(Part)

var editing = Editing.nothing

pub view Parts() {
  live columns = [
    data_table.column("name", "Part"),
    data_table.column("mass", "Weight", numeric: true),
    data_table.column("along", "Along", numeric: true),
    data_table.column("across", "Across", numeric: true),
    data_table.actions_column("Actions", width: 96),
  ]
  live table = data_table.table(
    job.plan.parts.map(part => to_row(job.plan, part)),
    row => "{row.id}",
    @columns,
  )

  <section>
    <header>
      <h2>"Parts"</h2>
      <button class="primary" on.click={@editing = :new_part}>
        <Icon name={icons.plus}/>"Add part"
      </button>
    </header>
    <data_table.Table
      table={@table}
      label="Parts"
      empty="There are no parts yet. Start with the tube itself."
    >
      view cell(row, field) { <Cell row={row} field={field}/> }
    </data_table.Table>
    match @editing {
      :nothing => {}
      :new_part => <PartForm key="new" part={none} on.close={@editing = :nothing}/>
      :existing(part) => <PartForm key={part.id} part={part} on.close={@editing = :nothing}/>
    }
  </section>
}

view Cell(row: Row, field: Str) {
  match field {
    "name" => <div class="two-lines"><b>{row.name}</b><small class="muted">{row.note}</small></div>
    "mass" => "{figures.give_or_take(row.mass, row.tolerance)}"
    "along" => "{figures.offset(row.along)}"
    "across" => "{figures.offset(row.across)}"
    else => <span class="row-buttons">
      <button
        class="ghost icon small"
        aria-label="Change {row.name}"
        data-tip="Change"
        on.click={if job.plan.part(row.id) is some(part) { @editing = :existing(part) }}
      >
        <Icon name={icons.pencil}/>
      </button>
      <button
        class="ghost icon small"
        aria-label="Remove {row.name}"
        data-tip="Remove"
        on.click={if event.click_count < 2 { remove(row) }}
      >
        <Icon name={icons.trash}/>
      </button>
    </span>
  }
}

// A double click's second half is ignored, since by then the next row is under the pointer.
fn remove(row: Row) {
  changed = edits.without_part(job.plan, row.id)
  lost = job.plan.clips.size - changed.clips.size
  clips = if lost == 0 { "" } else { " and its {lost.with_noun("clip", "clips")}" }
  toasts.show("Removed {row.name}{clips}. You can undo that.")
  job.commit(changed)
}

fn to_row(plan: Plan, part: Part) -> Row {
  role: Text = match part.role {
    :structure => "Fixed structure"
    :instrument => "Instrument"
    :counterweight(rail) =>
      "Slides {rail.direction.name}, {figures.offset(rail.low)} to {figures.offset(rail.high)}"
  }

  Row {
    id: part.id,
    name: words.part_name(plan, part.id),
    note: if part.place == :set_down { "{role}, starts on the floor" } else { role },
    mass: part.mass.units,
    tolerance: part.tolerance.units,
    along: part.position.along,
    across: part.position.across,
  }
}
