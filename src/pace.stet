// How fast the terminal has been taking frames, which decides what's too fast to see.
import ./time_lapse { TimeLapse }

pub const frame_time = 40ms

// No frame is exactly on time. This much isn't counted, so what's sharp at the full rate stays
// sharp. The picture's `longest_stride` has to leave room for it.
const jitter = 5ms

// If frames were blurred and sharp by turns, the sharp ones could still seem to go backward.
const blur_lasts = 500ms

// When each recent late frame came, and how long the train ran for it, counting the time-lapse.
pub type LateFrames = List<(Duration, Duration)>

pub fn note_frame(edit late: LateFrames, now: Duration, gap: Duration, time_lapse: TimeLapse) {
  late.retain(((time, _)) => now - time < blur_lasts)
  if gap > frame_time + jitter { late.push((now, (gap - jitter) * time_lapse.factor)) }
}

// The time between frames that the picture has to allow for. A key can change the time-lapse after
// the train has moved on, and before that frame is drawn.
pub fn between_frames(late: LateFrames, time_lapse: TimeLapse) -> Duration {
  late.map(((_, run)) => max(run / time_lapse.factor, frame_time)).max() else frame_time
}
