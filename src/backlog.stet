// Notices when the terminal is slow to take a frame. After half a second of that, the view's timer
// runs on without drawing, so the view can't tell by itself that its frames aren't being seen.
import screen_io { ScreenIo }

pub shared port Backlog = Sending { set_start, age }

pub type Sending { start: MonotonicTime? }

pub fn Sending.new() -> Sending { Sending { start: none } }

fn Sending.set_start(edit self, start: MonotonicTime?) { @start = start }

// How long the terminal has kept the last frame waiting, or 0 if it has taken it.
pub fn Sending.age(self, now: MonotonicTime) -> Duration { now - (@start else now) }

pub data WatchedScreen {}

pub WatchedScreen is ScreenIo {
  forward size, palette, is_full_screen, hold, release, write, read, wait_for_resize, suspend

  fn draw(self, text: Str) -> ScreenIo.draw {
    Backlog.set_start(Clock.monotonic())
    outcome = ScreenIo.draw(text)
    Backlog.set_start(none)
    outcome
  }
}
