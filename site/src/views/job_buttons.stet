// The buttons that act on the job as a whole.
import icons { Icon }
import uploads
import widgets/menus
import ../examples { Example }
import ../files
import ../job
import ./help { Help }

pub view JobButtons() {
  var shows_help = false

  <div class="job-buttons">
    <button
      class="ghost icon"
      aria-label="Undo"
      data-tip="Undo"
      disabled={not job.can_undo}
      on.click={job.step_back()}
    >
      <Icon name={icons.undo_2}/>
    </button>
    <button
      class="ghost icon"
      aria-label="Redo"
      data-tip="Redo"
      disabled={not job.can_redo}
      on.click={job.step_forward()}
    >
      <Icon name={icons.redo_2}/>
    </button>
    <menus.Menu class="ghost">
      view label() { "Examples" <Icon name={icons.chevron_down}/> }
      for example in Example.all {
        <menus.MenuItem on.click={files.open_example(example)}>{example.title}</menus.MenuItem>
      }
    </menus.Menu>
    <uploads.FileButton
      class="ghost"
      accept=".json"
      multiple={false}
      on.files={for file in value { files.open(file) }}
    >
      "Open"
    </uploads.FileButton>
    <button class="ghost" data-tip="Download this job as a file" on.click={files.download()}>
      "Save"
    </button>
    <button class="ghost icon" aria-label="Help" data-tip="Help" on.click={@shows_help = true}>
      <Icon name={icons.info}/>
    </button>
  </div>
  if @shows_help { <Help on.close={@shows_help = false}/> }
}
