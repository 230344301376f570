// The size of the turning force through the job, against the limit of whatever carries it.
import ../figures
import ../job
import ../playback
import ../rules/loads { Basis, Reading }
import ../rules/rig { Holder }
import ../rules/units { newton_meters }

const seconds_per_point = 10

// Seconds in a row during which the same thing carries the turning force.
data Stretch { key first: Int, last: Int, holder: Holder }

live limits = job.plan.setup.limits
live peak = job.review.peak(0, playback.last_second, :at_worst)

// The pin's limit may be off the top, since it's often large enough to flatten everything else.
live ceiling = F64(max(max(newton_meters(@peak), @limits.brake), max(@limits.motor, 1))) * 1.1

pub view Chart(minutes: Int) {
  var is_scrubbing = false

  fn scrub(event: PointerEvent) {
    if @is_scrubbing {
      playback.seek((event.x / event.width * F64(minutes * 60)).round().to_int_clamped())
    }
  }

  <div class="track-name legend">
    if job.plan.has_tolerances() {
      <b>"Peak force"</b>
      <span class="key worst">"at worst"</span>
      <span class="peak">{figures.force(@peak)}</span>
      <span class="key entered">"as entered"</span>
      <span class="peak">
        {figures.force(job.review.peak(0, playback.last_second, :as_entered))}
      </span>
    } else {
      <b>"Turning force"</b>
      <span>"peaks at"</span>
      <span class="peak">{figures.force(@peak)}</span>
    }
    <span class="key">"limit"</span>
  </div>
  <svg
    class="chart"
    viewBox="0 0 {minutes * 60} 100"
    preserveAspectRatio="none"
    role="img"
    aria-label="Turning force through the job"
    on.pointerdown={
      @is_scrubbing = event.button == 0
      scrub(event)
    }
    on.pointermove={scrub(event)}
    on.pointerup={@is_scrubbing = false}
    on.pointercancel={@is_scrubbing = false}
  >
    for stretch in stretches(job.review.readings) { <Trace stretch={stretch}/> }
    for at, finding in job.review.findings key at {
      if finding.problem is :overload(_) {
        <rect
          class="overload"
          x={finding.first}
          width={finding.last + 1 - finding.first}
          height="100"
        />
      }
    }
  </svg>
}

view Trace(stretch: Stretch) {
  live line = points(stretch, :at_worst)

  (left, right) = (stretch.first, stretch.last + 1)

  <g class="tone-{stretch.holder.name}">
    <polygon points="{left},100 {@line} {right},100"/>
    <polyline points={@line}/>
    if job.plan.has_tolerances() {
      <polyline class="entered" points={points(stretch, :as_entered)}/>
    }
    <path class="limit" d="M{left} {level(@limits.for_holder(stretch.holder))} H{right}"/>
  </g>
}

fn stretches(readings: [Reading]) -> List<Stretch> {
  var found = List<Stretch>()
  for second, reading in readings {
    if found.last()?.holder == reading.holder {
      found[found.size - 1].last = second
    } else {
      found.push(Stretch { first: second, last: second, holder: reading.holder })
    }
  }

  found
}

// Each point is the highest of the seconds that it stands for, so no peak is smoothed away.
fn points(stretch: Stretch, basis: Basis) -> Text {
  var seconds: List<Int> = [stretch.first]
  for from in stretch.first..=stretch.last by seconds_per_point {
    seconds.push(
      job.review.peak_second(from, min(from + seconds_per_point - 1, stretch.last), basis)
    )
  }

  seconds.push(stretch.last)
  seconds.map(at => "{at},{level(newton_meters(job.review.readings[at].force(basis)))}").join(" ")
}

fn level(force: Int) -> Text { (99.0 - F64(force) / @ceiling * 99.0).to_fixed(1) }
