// Saves each change in a task of its own, so that a slow disk doesn't hold up the screen.
import tasks
import ./saver { Saver }
import ./workshop { Workshop }

// This wakes both the saving task and the screen.
pub const news = tasks.Notify.new()

pub shared port Autosave = Outbox {
  post,
  close,
  workshop,
  is_unsaved,
  has_news,
  begin_save,
  end_save,
  ask_for_save,
  is_idle,
}

// A change that's posted during a save makes another one due.
type Progress = idle | due | saving | saving_and_due

// The last three fields are independent. A save that's due is still made after the outbox is
// closed, and `is_unsaved` stays as the last save left it until the next one has ended.
pub type Outbox {
  latest: Workshop,
  progress: Progress = :idle,
  is_closed: Bool = false,
  is_unsaved: Bool,
}

pub fn Outbox.new(take latest: Workshop, is_unsaved: Bool) -> Outbox {
  Outbox { latest, is_unsaved }
}

// Posting the same workshop again does nothing.
pub fn Outbox.post(edit self, take workshop: Workshop) {
  if workshop == @latest { return }
  @latest = workshop
  @ask_for_save()
}

fn Outbox.ask_for_save(edit self) {
  @progress = match @progress {
    :idle | :due => :due
    :saving | :saving_and_due => :saving_and_due
  }

  news.wake_all()
}

pub fn Outbox.close(edit self) {
  @is_closed = true
  news.wake_all()
}

pub fn Outbox.workshop(self) -> Workshop { @latest }

pub fn Outbox.is_unsaved(self) -> Bool { @is_unsaved }

fn Outbox.has_news(self) -> Bool { @progress is :due or @is_closed }

fn Outbox.is_idle(self) -> Bool { @progress is :idle }

fn Outbox.begin_save(edit self) -> Workshop? {
  if @progress is not :due { return none }
  @progress = :saving
  @latest
}

fn Outbox.end_save(edit self, is_unsaved: Bool) {
  @progress = if @progress is :saving_and_due { :due } else { :idle }
  @is_unsaved = is_unsaved
  news.wake_all()
}

// Waits until all that's been posted is saved, or has failed to be. As on quitting, a save that had
// failed or was removed is tried again.
pub fn catch_up() {
  Autosave.ask_for_save()
  _ = news.wait_until(() => Autosave.is_idle())
}

// Runs until the outbox is closed. Changes that come during a save are saved together after it.
pub fn run(edit saver: Saver) {
  while news.wait_until(() => Autosave.has_news()) and Autosave.begin_save() is some(workshop) {
    saver.save(workshop) catch _ {}  // Quitting tries again, and gives the reason.
    Autosave.end_save(saver.is_unsaved())
  }
}
