// The timeline: its controls, its ruler and the playhead.
import icons { Icon }
import page
import ../figures
import ../job
import ../playback
import ./chart { Chart }
import ./clip_editor { ClipEditor }
import ./lanes { Lanes }

// This matches --names in timeline.css.
const names_width = 104.0
const margin = 40.0

// The minutes that are shown, which leave some room after the last clip. The scale holds still
// during a drag, unless a clip goes past the edge.
live span = max((job.saved_end + 2).ceil_div(5) * 5, max(job.plan.end(), 20))
live least_width = names_width + F64(@span * 24)

// Where a second of the job is, as a percentage of the timeline's width.
fn percent_along(second: Int) -> F64 { F64(second * 100) / F64(@span * 60) }

pub view Timeline() {
  // A timeline that's too long for the window scrolls to keep the playhead in sight.
  task follow_playhead {
    restart on playback.second

    window_width = F64(Window.size().0)
    if window_width >= @least_width + margin { return }
    ruler = page.rect(".ruler") else return
    offset = ruler.width * F64(playback.second) / F64(@span * 60)
    in_sight = max(min(ruler.x + offset, window_width - margin), names_width)
    Window.scroll("scroller", (names_width + offset - in_sight).round().to_int_clamped(), 0)
  }

  <section class="timeline" aria-label="Timeline">
    <div class="toolbar">
      <Transport/>
      if job.selected is some(clip) {
        <ClipEditor key={clip.id} clip={clip}/>
      } else {
        <p class="hint">
          "Add a clip at the playhead with +. Click one to change it, or drag it or its right edge. Hold Shift to bring the later clips along."
        </p>
      }
    </div>
    <div class="scroller" id="scroller">
      <div class="tracks" style.min-width="{@least_width}px">
        <span class="track-name">"Minutes"</span>
        <Ruler/>
        <Chart minutes={@span}/>
        <Lanes minutes={@span}/>
        <div class="overlay">
          <div class="playhead" style.left="{percent_along(playback.second)}%"></div>
        </div>
      </div>
    </div>
  </section>
}

view Transport() {
  <div class="transport">
    <button
      class="primary"
      disabled={playback.last_second == 0}
      on.click={playback.play_or_pause()}
    >
      if playback.is_playing {
        <Icon name={icons.pause}/> "Pause"
      } else {
        <Icon name={icons.play}/> "Play"
      }
    </button>
    <span class="clock">
      <b>{figures.clock(playback.second)}</b>" / {figures.clock(playback.last_second)}"
    </span>
  </div>
}

// An unseen slider lies over the ruler, so the playhead works by pointer, keys and screen reader.
view Ruler() {
  live step = [1, 2, 5, 10, 20].first_where(step => @span / step <= 25) else 30

  <div class="ruler">
    for tick in 0..@span.ceil_div(@step) {
      <span style.left="{percent_along(tick * @step * 60)}%">"{tick * @step}"</span>
    }
    <input
      type="range"
      aria-label="Playhead"
      aria-valuetext={figures.clock(playback.second)}
      min="0"
      max={playback.last_second}
      style.width="{percent_along(playback.last_second)}%"
      value={playback.second}
      on.input={playback.seek(value)}
    />
  </div>
}
