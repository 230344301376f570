// The playhead, and the telescope as it is under it.
import ./job

// A minute of the job takes half a second to play.
const speed = 120.0

var position = 0.0
pub var is_playing = false

pub live last_second = job.review.rehearsal.last_second()
pub live second = @position.to_int_clamped(0, @last_second)
pub live rig = job.review.rig_to_show(@second)

pub fn seek(to: Int) {
  @is_playing = false
  @position = F64(to.clamp(0, @last_second))
}

pub fn play_or_pause() {
  if not @is_playing and @second == @last_second { @position = 0.0 }
  @is_playing = not @is_playing
}

task play {
  run while @is_playing

  var last_frame = await Window.next_frame()
  while @second < @last_second {
    now = await Window.next_frame()

    // A hidden tab gets no frames, so the gap is limited.
    @position += min(now - last_frame, 250.0) / 1000.0 * speed
    last_frame = now
  }

  seek(@last_second)
}
