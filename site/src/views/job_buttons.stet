// The buttons that act on the job as a whole.
import icons { Icon }
import ../job

pub view JobButtons() {
  <div class="job-buttons">
    <button
      class="ghost icon"
      aria-label="Undo"
      data-tip="Undo"
      disabled={not job.can_undo}
      on.click={job.step_back()}
    >
      <Icon name={icons.undo_2}/>
    </button>
    <button
      class="ghost icon"
      aria-label="Redo"
      data-tip="Redo"
      disabled={not job.can_redo}
      on.click={job.step_forward()}
    >
      <Icon name={icons.redo_2}/>
    </button>
  </div>
}
