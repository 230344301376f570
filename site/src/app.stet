// A planner for maintenance on a telescope, which shows when it would be out of balance.
import icons { Icon }
import ./job
import ./playback
import ./views/gauges { Gauges }
import ./views/problems { Problems }
import ./views/scene { Scene }
import ./views/timeline { Timeline }

view Page() {
  <div class="app dark">
    <header class="top">
      <h1><Icon name={icons.telescope}/>"Keeping the Telescope Balanced"</h1>
    </header>
    <main><Planner/></main>
  </div>
}

view Planner() {
  <div class="planner">
    <div class="stage">
      <Problems/>
      <div class="picture"><Scene plan={job.plan} rig={playback.rig}/></div>
      <Gauges/>
    </div>
    <Timeline/>
  </div>
}
