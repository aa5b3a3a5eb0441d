// The file that holds the save, which only one game may use at a time.
import file_details
import io

// Each write replaces the save, so the lock is on an empty file beside it. The system releases that
// when the game ends, however it ends.
type Lock { held: io.Lock, path: Path, file: io.Stat }

fn Lock.new(save: Path) -> Lock {
  path: Path = "{file_details.resolve_link(save)}.lock"  // A link to the save shares its lock.
  held = io.lock(path, 0s)
  Lock { held, path, file: io.stat(path) else fail io.error(path, :missing) }
}

// A lock keeps nobody out once its file has been removed.
fn Lock.is_in_place(self) -> Bool { io.stat(@path) is some(file) and file.is_same_file(@file) }

// `contents` is what this game last read or wrote, or none if there has been no save. A write can
// fail after it has replaced the file, so that may hold what was `attempted` instead.
pub type SaveFile {
  path: Path,
  lock: Lock?,
  pub readonly contents: List<u8>?,
  attempted: List<u8>? = none,
}

pub data InUse {}

// If the lock can't be made, as in a folder that's read-only, the save can still be read.
pub fn SaveFile.open(take path: Path) -> SaveFile {
  lock = some(Lock(path)) catch e {
    if e.reason is :busy { fail InUse {} }
    none
  }

  SaveFile { path, lock, contents: contents_of(path) }
}

fn contents_of(path: Path) -> List<u8>? {
  file = file_details.open_regular_file(path) catch e {
    if e.reason is :missing | :not_folder { return none }
    fail e
  }

  file.read_all()
}

pub fn SaveFile.is_locked(self) -> Bool { @lock is not none }

pub fn SaveFile.was_removed(self) -> Bool { @contents is not none and io.stat(@path) is none }

// Fails with `changed` if something else has changed the save, though not if it's been removed.
// After a crash, the save has all of the old contents or all of the new.
pub fn SaveFile.write(edit self, contents: [u8]) {
  if not (@lock is some(lock) and lock.is_in_place()) { @lock_late() }
  path = copy @path
  io.update(path, had => {
    if had is some(found) { @adopt_contents(found) }
    @attempted = copy contents
    copy contents
  })

  @contents = @attempted.take()
}

// Whether this game read or wrote what's been found in the save.
fn SaveFile.is_own(self, found: [u8]) -> Bool { @contents == found or @attempted == found }

// Notes what the save really holds, before another attempt is made. Fails unless it's this game's.
fn SaveFile.adopt_contents(edit self, found: [u8]) {
  if not @is_own(found) { fail io.error(@path, :changed) }
  @contents = copy found
}

// While this game had no lock, another may have saved. If so, this fails and lets the lock go, so
// that the other can reopen its save.
fn SaveFile.lock_late(edit self) {
  lock = Lock(@path)
  if contents_of(@path) is some(found) { @adopt_contents(found) }
  @lock = lock
}
