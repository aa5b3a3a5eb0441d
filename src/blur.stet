// Decides what's too fast to see. Like a wagon wheel in a film, a pattern that moves half of its
// length between two frames seems to go backward, so it's blurred instead.
//
// `Pace` keeps track of how fast the terminal takes frames, with the help of `Backlog`. It gives
// each picture an `Exposure`, which says what to blur. Every Duration outside an Exposure is real
// time.
import bytes
import screen_io { ScreenIo }
import ./game { Game }
import ./speed { Speed }
import ./time_lapse { TimeLapse }

pub const frame_time = 40ms

// No frame is exactly on time. This much isn't counted, so what's sharp at the full rate stays
// sharp.
const jitter = 5ms

// How much of its length a pattern may move between frames. It's less than half, to leave room for
// the jitter.
const longest_stride = 0.4

// If frames were blurred and sharp by turns, the sharp ones could still seem to go backward.
const blur_lasts = 500ms

// How long the train runs between the frames that are seen, counting the time-lapse.
pub type Exposure { train_time: Duration }

// Whether a pattern that repeats so many times around an axle is too fast to see.
pub fn Exposure.blurs(self, speed: Speed, repeats: Int) -> Bool {
  speed.turns_in(@train_time).abs() * F64(repeats) > longest_stride
}

// `gap` is the time since the frame before, less the jitter. The time-lapse is the one that the
// train ran at, since a key can change it before the frame is even drawn.
data LateFrame { came_at: Duration, gap: Duration, time_lapse: TimeLapse }

// The gap in which the train would go as far at another time-lapse.
fn LateFrame.gap_at(self, other: TimeLapse) -> Duration { @gap * @time_lapse.factor / other.factor }

// `last_frame_at` and `came_at` count from the start of the program.
pub type Pace { last_frame_at: Duration, late_frames: List<LateFrame> = [] }

// A pace with no late frames so far.
pub fn Pace.new(now: Duration = 0s) -> Pace { Pace { last_frame_at: now } }

pub fn Pace.since_last_frame(self, now: Duration) -> Duration { now - @last_frame_at }

// `backlog` is how long the terminal has kept an earlier frame waiting.
pub fn Pace.note_frame(edit self, now: Duration, backlog: Duration, time_lapse: TimeLapse) {
  // A stuck terminal gets no frame after the one that's waiting. It may take that at any moment,
  // which ends the backlog, and then the next that it gets can be the frame after this one.
  gap_if_stuck = backlog + frame_time
  gap = max(@since_last_frame(now), gap_if_stuck) - jitter

  @last_frame_at = now
  @late_frames.retain(frame => now - frame.came_at < blur_lasts)
  if gap > frame_time {
    @late_frames.push(LateFrame { came_at: now, gap, time_lapse })
  }
}

// Allows for the worst of the recent frames.
pub fn Pace.exposure(self, game: Game) -> Exposure {
  if not game.is_moving() { return Exposure { train_time: 0s } }

  longest_gap = @late_frames.map(frame => frame.gap_at(game.time_lapse)).max() else frame_time
  Exposure { train_time: max(longest_gap, frame_time) * game.time_lapse.factor }
}

// The view keeps its state as bytes. `Pace is Bytes` would do that too, but would put Pace in
// saved/ as if it were part of a save.
pub fn Pace.encode_to(self, edit to: List<u8>) {
  late_frames = @late_frames.map(frame => (frame.came_at, frame.gap, Int(frame.time_lapse)))
  bytes.encode_to((@last_frame_at, late_frames), edit to)
}

pub fn Pace.decode(encoded: [u8]) -> Pace? {
  (last_frame_at, fields) =
    try bytes.try_decode<(Duration, List<(Duration, Duration, Int)>)>(encoded)
  late_frames = fields.map(((came_at, gap, index)) => {
    LateFrame { came_at, gap, time_lapse: TimeLapse.all[index] }
  })

  Pace { last_frame_at, late_frames }
}

// After a terminal has been stuck for half a second, the view's timer runs on without drawing, so
// frames seem to be on time though none is seen. WatchedScreen notices, and tells the Backlog.
pub shared port Backlog = Sending { set_start, age }

pub type Sending { start: MonotonicTime? }

pub fn Sending.new() -> Sending { Sending { start: none } }

fn Sending.set_start(edit self, start: MonotonicTime?) { @start = start }

// How long the terminal has kept the last frame waiting, or 0 if it has taken it.
pub fn Sending.age(self, now: MonotonicTime) -> Duration { now - (@start else now) }

pub data WatchedScreen {}

pub WatchedScreen is ScreenIo {
  forward size, palette, is_full_screen, hold, release, write, read, wait_for_resize, suspend

  fn draw(self, text: Str) -> ScreenIo.draw {
    Backlog.set_start(Clock.monotonic())
    outcome = ScreenIo.draw(text)
    Backlog.set_start(none)
    outcome
  }
}
