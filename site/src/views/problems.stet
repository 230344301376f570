// The list of what's wrong with the job.
import icons { Icon }
import ../figures
import ../job
import ../playback
import ../rules/review { Finding }
import ../words

pub view Problems() {
  live findings = job.review.findings

  <section class="panel problems" aria-label="Problems">
    <div><h2>"Job"</h2><p class="job-title">{job.plan.setup.title}</p></div>
    <p class="verdict" class.clear={@findings.is_empty()} role="status">
      if @findings.is_empty() {
        <Icon name={icons.circle_check}/>
        "No problems found"
      } else {
        <Icon name={icons.triangle_alert}/>
        {@findings.size.with_noun("problem", "problems")}
      }
    </p>
    if @findings.is_empty() {
      <p class="muted">
        "Every second of the job is within the limits that you entered for the motor, brake, pin and hoist."
      </p>
    }
    <ul>
      for at, finding in @findings key at { <li><FindingButton finding={finding}/></li> }
    </ul>
  </section>
}

view FindingButton(finding: Finding) {
  <button
    class="plain finding"
    class.now={finding.first <= playback.second <= finding.last}
    on.click={playback.seek(job.review.worst_second(finding))}
  >
    <b>{words.headline(job.plan, finding)}</b>
    <small>{figures.clock(finding.first)}</small>
    <span>{words.explanation(job.plan, job.review, finding)}</span>
  </button>
}
