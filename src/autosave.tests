// These run the real main on a fake terminal, which notes what the save holds whenever the game is
// suspended. It resumes at once.
import sockets { FakeSignals }
import system { FakeDisk, FakeEnv, FakeLog, FakeStdin, FakeStdout, OpenFile }
import unix { FakeTerminal, InputMode }
import ./main

with Env = FakeEnv { vars: Map.of_pairs([("HOME", "/here")]) },
  Fs, Disk, FileInfo, FileControl = FakeDisk.new(),
  Log = FakeLog.new(),
  Signals = FakeSignals.new(),
  Stdin = FakeStdin { input: [], stays_open: true },
  Stdout, Console = FakeStdout.new(),
  Terminal = FakeTerminal.new()

// Unlike a scenario's slow disk, this lets the game take keys while it waits, as a real one does.
type SlowDisk { delay: Duration }

SlowDisk is Disk {
  forward open,
    open_like,
    open_to_change,
    open_above,
    save_target,
    draft,
    draft_in_turn,
    draft_like,
    create_to_replace,
    copy_range,
    read_at,
    read_at_yielding,
    write_at,
    sync,
    resize,
    reserve,
    truncate_and_reopen,
    size,
    stat_file,
    lock,
    is_locked,
    sync_parent,
    unlink,
    keep_open,
    free_space,
    close,
    real_path

  fn publish(self, draft: OpenFile, even_if_canceled: Bool, stays_open: Bool) -> Disk.publish {
    _ = tasks.sleep(@delay)
    Disk.publish(draft, even_if_canceled, stays_open)
  }

  fn sync_yielding(self, file: OpenFile, whole: Bool) -> Disk.sync_yielding {
    _ = tasks.sleep(@delay)
    Disk.sync_yielding(file, whole)
  }
}

shared type Shell { saves: List<Workshop?> = [] }

Shell is Terminal {
  forward is_terminal, size, set_exit_sequence, redirect_output, restore_output

  fn set_input_mode(edit self, mode: InputMode) -> Terminal.set_input_mode {
    if mode is :stopped { @saves.push(saved_workshop()) }
    Terminal.set_input_mode(mode)
  }
}

fn saved_workshop() -> Workshop? {
  Workshop.decode(try Fs.files.get(".pegboard-clockwork")) catch e { panic("it's damaged: {e}") }
}

// Returns the exit code, and what a kill would have left at each suspension.
fn play_on_disk(delay: Duration) -> (u8, List<Workshop?>) {
  var shell = Shell {}
  code = with Disk = SlowDisk { delay }, Terminal = edit shell { main.main() }
  (code, shell.saves)
}

test "a win just before Ctrl-Z is saved before the game is suspended, and play goes on after" {
  run_as_written()  // If a key were lost, the program would rightly keep running.
  Stdin.after(1s, " lll ")
  Stdin.after(2s, "g")
  Stdin.after(2050ms, "\x1a")
  Stdin.after(3s, "nq")
  (code, saves) = play_on_disk(100ms)
  [some(save)] = saves else panic("it wasn't suspended once, with a save")
  expect save.puzzles[0].best?.size == 2
  expect code == 0 and saved_workshop()?.open == 1
}
