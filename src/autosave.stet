// Saves each change in a task of its own, so that a slow disk doesn't hold up the screen.
import tasks
import ./saver { Saver }
import ./workshop { Workshop }

// This wakes both the saving task and the screen.
pub const news = tasks.Notify.new()

pub shared port Autosave = Outbox {
  post,
  close,
  workshop,
  has_failed,
  has_news,
  take_change,
  report,
  ask_for_save,
  is_idle,
}

pub type Outbox {
  latest: Workshop,
  is_new: Bool = false,
  is_saving: Bool = false,
  is_closed: Bool = false,
  is_failing: Bool,
}

pub fn Outbox.new(take latest: Workshop, is_failing: Bool) -> Outbox {
  Outbox { latest, is_failing }
}

// Posting the same workshop again does nothing.
pub fn Outbox.post(edit self, take workshop: Workshop) {
  if workshop == @latest { return }
  @latest = workshop
  @ask_for_save()
}

fn Outbox.ask_for_save(edit self) {
  @is_new = true
  news.wake_all()
}

pub fn Outbox.close(edit self) {
  @is_closed = true
  news.wake_all()
}

pub fn Outbox.workshop(self) -> Workshop { @latest }

pub fn Outbox.has_failed(self) -> Bool { @is_failing }

fn Outbox.has_news(self) -> Bool { @is_new or @is_closed }

fn Outbox.is_idle(self) -> Bool { not @is_new and not @is_saving }

fn Outbox.take_change(edit self) -> Workshop? {
  @is_saving = replace(edit @is_new, false)
  if @is_saving { @latest } else { none }
}

fn Outbox.report(edit self, is_failing: Bool) {
  (@is_saving, @is_failing) = (false, is_failing)
  news.wake_all()
}

// Waits until all that's been posted is saved, or has failed to be. As on quitting, a save that had
// failed or was removed is tried again.
pub fn catch_up() {
  Autosave.ask_for_save()
  _ = news.wait_until(() => Autosave.is_idle())
}

// Runs until the outbox is closed. Changes that come during a save are saved together after it.
pub fn run(edit saver: Saver) {
  while news.wait_until(() => Autosave.has_news()) and Autosave.take_change() is some(workshop) {
    saver.save(workshop) catch _ {}  // Quitting tries again, and gives the reason.
    Autosave.report(saver.is_behind())
  }
}
