// These run the whole program on a fake terminal. Time is simulated, so waiting takes no time.
import sockets { FakeSignals }
import system { FakeDisk, FakeEnv, FakeLog, FakeStdin, FakeStdout, OpenFile }
import unix { FakeTerminal, InputMode }
import ./game { Action }
import ./playing { reopened }
import ./workshop { Workshop }

with Env = FakeEnv { vars: Map.of_pairs([("HOME", "/here")]) },
  Fs, Disk, FileInfo, FileControl = FakeDisk.new(),
  Log = FakeLog.new(),
  Signals = FakeSignals.new(),
  Stdin = FakeStdin { input: [], stays_open: true },
  Stdout, Console = FakeStdout.new(),
  Terminal = FakeTerminal.new()

// Starting and ending.

test "q quits, and the terminal is put back" {
  // If the q were lost, the program would rightly keep running.
  run_as_written()
  Stdin.after(1s, "g")
  Stdin.after(2s, "q")
  expect main() == 0 and Terminal.mode is :normal
  expect Stdout.out.contains("About Face")
}

test "Ctrl-C isn't a success" {
  run_as_written()
  Stdin.after(1s, "\x03")
  expect main() == 130
}

test "the terminal is put back after SIGTERM" {
  run_as_written()  // If the signal were lost, the program would rightly keep running.
  Signals.after(1s, :term)
  _ = main()
  expect Terminal.mode is :normal and Signals.exit_signal == :term
}

test "the program says so if there's no terminal" {
  Terminal.attached = false
  expect main() == 1 and Log.lines.any(line => line.contains("can't use the terminal"))
}

// Ctrl-Z.

// Unlike a scenario's slow disk, this lets the game take keys while it waits, as a real one does.
type SlowDisk { delay: Duration }

SlowDisk is Disk {
  forward open,
    open_like,
    open_to_change,
    open_above,
    save_target,
    draft,
    draft_in_turn,
    draft_like,
    create_to_replace,
    copy_range,
    read_at,
    read_at_yielding,
    write_at,
    sync,
    resize,
    reserve,
    truncate_and_reopen,
    size,
    stat_file,
    lock,
    is_locked,
    sync_parent,
    unlink,
    keep_open,
    free_space,
    close,
    real_path

  fn publish(self, draft: OpenFile, even_if_canceled: Bool, stays_open: Bool) -> Disk.publish {
    _ = tasks.sleep(@delay)
    Disk.publish(draft, even_if_canceled, stays_open)
  }

  fn sync_yielding(self, file: OpenFile, whole: Bool) -> Disk.sync_yielding {
    _ = tasks.sleep(@delay)
    Disk.sync_yielding(file, whole)
  }
}

// This notes what the save holds whenever the game is suspended, and resumes it at once.
shared type Shell { saves: List<Game?> = [] }

Shell is Terminal {
  forward is_terminal, size, set_exit_sequence, redirect_output, restore_output

  fn set_input_mode(edit self, mode: InputMode) -> Terminal.set_input_mode {
    if mode is :stopped { @saves.push(saved_game()) }
    Terminal.set_input_mode(mode)
  }
}

fn saved_game() -> Game? {
  reopened(Fs.files.get(".pegboard-clockwork")) catch e { panic("it's damaged: {e}") }
}

// Returns the exit code, and the game that a kill would have left at each suspension.
fn play_on_disk(delay: Duration) -> (u8, List<Game?>) {
  var shell = Shell {}
  code = with Disk = SlowDisk { delay }, Terminal = edit shell { main() }
  (code, shell.saves)
}

test "a win just before Ctrl-Z is saved before the game is suspended, and play goes on after" {
  run_as_written()  // If a key were lost, the program would rightly keep running.
  Stdin.after(1s, " lll ")
  Stdin.after(2s, "g")
  Stdin.after(2050ms, "\x1a")
  Stdin.after(3s, "nq")
  (code, saves) = play_on_disk(100ms)
  [some(save)] = saves else panic("it wasn't suspended once, with a save")
  expect save.puzzle_index == 0 and save.best_size() == 2
  expect code == 0 and saved_game()?.puzzle_index == 1
}

table Move | key: Text | action: Action? {
  set_down | " "       | :set_down
  right    | "l"       | :move(1, 0)
  undo     | "u"       | :undo
  drive    | "g"       | :toggle_drive
  next     | "n"       | :next_puzzle
  suspend  | "\x1a"    | none
}

// A pause is in milliseconds. Without one, a key comes together with the one before it.
test "whenever the game is suspended, the save has every change" (
  moves: List<(Move, u8?)>,
  sync_ms: u8,
  ends_in_help: Bool,
) {
  set_time_limit(120s)
  run_as_written()
  var game = Game.new(), expected = List<Workshop>(), time = 1s
  for (move, pause) in moves.first_items(12) {
    time += 1ms * (pause else 0)
    Stdin.after(time, move.key)
    if move.action is some(action) {
      game.apply(action)
    } else {
      expected.push(game.workshop())
      time += 5s  // What's typed before the game is back isn't meant for it.
    }
  }

  Stdin.after(time, if ends_in_help { "?\x1a" } else { "\x1a" })
  expected.push(game.workshop())
  Stdin.after(time + 5s, "\x03")
  (_, saves) = play_on_disk(1ms * sync_ms)
  expect saves.map(save => (save else Game.new()).workshop()) == expected
}

test "if saving fails, the game is still suspended, and comes back with a warning" {
  run_as_written()
  Fs.free_bytes = 0
  Stdin.after(1s, " \x1a")
  Stdin.after(2s, "q")
  (code, saves) = play_on_disk(100ms)
  expect code == 1 and saves is [none]

  // A screen begins with this.
  screens = Stdout.out.utf8_lossy().split_text("\x1b[?1049h").map(screen => copy screen)
  expect screens.size == 3 and screens[2].contains("not saved")
}

test "Ctrl-Z tries a failed save again" {
  run_as_written()
  Disk.publish.answer_next(:failed(:full))
  Stdin.after(1s, "n")
  Stdin.after(2s, "\x1a")
  Stdin.after(3s, "q")
  (code, saves) = play_on_disk(100ms)
  expect code == 0 and saves.map(save => save?.puzzle_index) == [some(1)]
}

test "Ctrl-Z writes a removed save again, so that a kill then loses nothing" {
  run_as_written()
  Stdin.after(1s, " lll g")
  Stdin.after(2050ms, "\x1a")
  Stdin.after(3s, "q")
  (_, (_, saves)) = tasks.all(
    () => {
      _ = tasks.sleep(2s)
      expect Fs.files.has(".pegboard-clockwork")
      io.remove(".pegboard-clockwork")
    },
    () => play_on_disk(0s),
  )

  [some(save)] = saves else panic("it wasn't suspended once, with a save")
  expect save.progress()[0] and save.best_size() == 2
}
