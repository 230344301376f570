// A planner for maintenance on a telescope, which shows when it would be out of balance.
import icons { Icon }
import widgets/shortcuts
import widgets/toasts
import widgets/tooltips
import ./job
import ./keys
import ./playback
import ./views/gauges { Gauges }
import ./views/job_buttons { JobButtons }
import ./views/problems { Problems }
import ./views/scene { Scene }
import ./views/timeline { Timeline }

view Page() {
  var listener = shortcuts.Listener()

  <div
    class="app dark"
    on.keydown={if @listener.press(event, keys.commands) is some(command) { keys.run(command) }}
  >
    <header class="top">
      <h1><Icon name={icons.telescope}/>"Keeping the Telescope Balanced"</h1>
      <JobButtons/>
    </header>
    if job.is_unreadable {
      <p class="alert warning" role="alert">
        "The saved job couldn't be read, so this is the example."
      </p>
    }
    <main><Planner/></main>
    <toasts.ToastList/>
    <tooltips.Tooltips/>
  </div>
}

view Planner() {
  <div class="planner">
    <div class="stage">
      <Problems/>
      <div class="picture"><Scene plan={job.plan} rig={playback.rig}/></div>
      <Gauges/>
    </div>
    <Timeline/>
  </div>
}
