// A planner for maintenance on a telescope, which shows when it would be out of balance.
import icons { Icon }
import widgets/dialog
import widgets/tabs
import widgets/toasts
import widgets/tooltips
import ./figures
import ./job
import ./keys
import ./playback
import ./typing
import ./views/gauges { Gauges }
import ./views/job_buttons { JobButtons }
import ./views/job_sheet { JobSheet }
import ./views/parts { Parts }
import ./views/problems { Problems }
import ./views/scene { Scene }
import ./views/settings { JobSettings, LimitSettings, TubeSettings }
import ./views/timeline { Timeline }
import ./words

table Screen | label: Str {
  telescope  | "Parts and limits"
  planner    | "Plan"
  sheet      | "Job sheet"
}

view Page() {
  var screen = Screen.planner

  // The Delete key mustn't reach a clip that's out of sight.
  fn show(chosen: Screen) {
    @screen = chosen
    job.select(none)
  }

  <div
    class="app dark"
    on.keydown={keys.press(event)}
    on.beforeinput={typing.before_edit(event)}
    on.change={typing.enter()}
    on.focusout={typing.finish()}
    // A field that's removed may not say that it lost the focus.
    on.focusin={typing.finish()}
  >
    <header class="top">
      <h1><Icon name={icons.telescope}/>"Keeping the Telescope Balanced"</h1>
      <tabs.Tabs
        id="screens"
        aria-label="Screens"
        items={Screen.all}
        selected={@screen}
        on.select={show(value)}
      >
        view label(screen) { {screen.label} }
      </tabs.Tabs>
      <JobButtons/>
    </header>
    if job.is_unreadable {
      <p class="alert warning" role="alert">
        "The saved job couldn't be read, so this is the example."
      </p>
    }
    <main>
      <tabs.Panel id="screens">
        match @screen {
          :telescope => <Telescope/>
          :planner => <Planner/>
          :sheet => <JobSheet/>
        }
      </tabs.Panel>
    </main>
    <dialog.ConfirmDialog/>
    <toasts.ToastList/>
    <tooltips.Tooltips/>
  </div>
}

view Telescope() {
  live rig = job.plan.first_rig()

  <div class="telescope">
    <figure>
      <div class="picture"><Scene plan={job.plan} rig={@rig}/></div>
      <figcaption>
        "As the job starts: "
        <b>"{figures.leaning(@rig.torque())}, {words.holding(job.plan, @rig)}"</b>
      </figcaption>
    </figure>
    <div class="entries"><JobSettings/><LimitSettings/><Parts/><TubeSettings/></div>
  </div>
}

view Planner() {
  <div class="planner">
    <div class="stage">
      <Problems/>
      <div class="picture"><Scene plan={job.plan} rig={playback.rig}/></div>
      <Gauges/>
    </div>
    <Timeline/>
  </div>
}
