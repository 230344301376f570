// The list of what's wrong with the job.
import icons { Icon }
import ../clips
import ../figures
import ../job
import ../playback
import ../rules/findings { Finding }
import ../rules/remedy { Remedy }
import ../words
import ./tilt_caution { TiltCaution }

pub view Problems() {
  live findings = job.review.findings
  live cure = if job.is_dragging { none } else { remedy.find(job.review) }

  <section class="panel problems" aria-label="Problems">
    <p class="job-title">{job.plan.setup.title}</p>
    <p class="verdict" class.clear={@findings.is_empty()} role="status">
      if @findings.is_empty() {
        <Icon name={icons.circle_check}/>
        "No problems found"
      } else {
        <Icon name={icons.triangle_alert}/>
        {@findings.size.with_noun("problem", "problems")}
      }
    </p>
    <TiltCaution/>
    if @findings.is_empty() {
      <p class="muted">
        "Every second of the job is within the limits that you entered for the motor, brake, pin and hoist."
        if job.plan.has_tolerances() { " That holds for any weights within their tolerances." }
      </p>
    }
    <ul>
      for at, finding in @findings key at { <li><FindingButton finding={finding}/></li> }
    </ul>
    if @cure is some(cure) { <Suggestion cure={cure}/> }
  </section>
}

view Suggestion(cure: Remedy) {
  <div class="suggestion">
    <button class="small" on.click={clips.add(cure.work, cure.start)}>
      <Icon name={icons.wrench}/>
      "{cure.work.label} at minute {cure.start}"
    </button>
    <p>
      if not cure.slides.is_empty() { "{words.destinations(job.plan, cure.slides)}. " }
      if cure.problems_left == 0 {
        "That clears every problem."
      } else {
        "That leaves {cure.problems_left.with_noun("problem", "problems")}."
      }
    </p>
  </div>
}

view FindingButton(finding: Finding) {
  <button
    class="plain finding"
    class.now={finding.first <= playback.second <= finding.last}
    on.click={playback.seek(job.review.second_to_show(finding))}
  >
    <b>{words.headline(job.plan, finding)}</b>
    <small>{figures.clock(finding.first)}</small>
    <span>{words.explanation(job.review, finding)}</span>
  </button>
}
