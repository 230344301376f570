// The caution for a job that leaves the tube dangerous to tilt.
import ../job
import ../words

pub view TiltCaution() {
  if job.parked is some(parked) and words.caution(job.plan, parked) is some(caution) {
    <p class="tilt-caution" role="status"><b>"Caution:"</b>" {caution}"</p>
  }
}
