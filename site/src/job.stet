// The job that's being planned, which is saved in the browser. Other files can change it only by
// calling the functions here.
import storage
import extra/undo
import widgets/toasts
import ./examples { Example }
import ./rules/clip { ClipId }
import ./rules/edits { Nudge }
import ./rules/parking
import ./rules/plan { Plan }
import ./rules/review { Review }

pub const undo_steps = 200

live store =
  storage.slot("telescope-job", Example.camera_swap.plan(), on.outside_change: start_undo_over())

var history = undo.History<Plan>.new(max_steps: undo_steps)
var selected_id: ClipId? = none

// A drag is shown on top of the saved plan, and isn't saved until it's dropped.
var dragged: Nudge? = none

pub live is_dragging = @dragged is not none
pub live saved_end = @store.value.end()

pub live plan = if @dragged is some(nudge) {
  edits.nudged(@store.value, nudge)
} else {
  @store.value
}

pub live review = Review(@plan)
pub live parked = parking.as_left(@review)
pub live selected = if @selected_id is some(id) { @plan.clip(id) } else { none }
pub live can_undo = @history.can_undo()
pub live can_redo = @history.can_redo()
pub live is_unreadable = @store.is_unreadable

// Saves a change as one step for Undo.
pub fn commit(changed: Plan) {
  @dragged = none
  if changed == @store.value { return }
  @history.record(@store.value)
  @store.set(changed)
}

// Undo starts over when another tab changes the job, so that it can't erase that tab's work.
fn start_undo_over() {
  if @history.can_undo() { say_undo_is_lost() }
  @history.clear()
}

// The notice stays until it's dismissed or replaced, since the planner is looking at the other tab.
action say_undo_is_lost() {
  restart if running

  notice = "Another tab changed the job, so this tab's earlier changes can't be undone."
  _ = await toasts.show_with_button(notice, "OK", kind: :warning, duration: 0s)
}

pub fn step_back() {
  var restored = copy @store.value
  if @history.undo(edit restored) { @store.set(restored) }
}

pub fn step_forward() {
  var restored = copy @store.value
  if @history.redo(edit restored) { @store.set(restored) }
}

pub fn preview(nudge: Nudge?) { @dragged = nudge }

pub fn select(id: ClipId?) { @selected_id = id }
