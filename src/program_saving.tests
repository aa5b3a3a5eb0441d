// Saving and loading in the whole program. These run the real main on a simulated machine, with a
// terminal of 80 by 24.
import file_details
import sim
import extra/tui
import server/scenarios {
  HostProcess, becomes_true, main_host, read_file, read_file_bytes, set_disk_fault, start_command,
  write_file,
}
import ./fixtures
import ./game { Game }
import ./main
import ./playing { reopened }

fn on_machine(scene: fn()) {
  scenarios.run(main.main, autostart: false, settings: ["HOME=/here"], scene: scene)
}

fn screen(app: HostProcess) -> Text {
  var pane = tui.Pane.new(80, 24, 0)
  _ = pane.push(app.terminal_output().bytes)
  pane.frame(0).text()
}

// Types the keys, waits for the screen to show the text, and returns that screen.
fn press(app: HostProcess, keys: Str, expected: Str) -> Text {
  app.type_text(keys)
  expect becomes_true(1s, () => screen(app).contains(expected))
  screen(app)
}

fn start(arguments: Str = "--save my.save") -> HostProcess {
  app = start_command(arguments, has_terminal: true)
  expect becomes_true(1s, () => screen(app).contains("q quit"))
  app
}

fn quit_after(app: HostProcess, keys: Str) {
  app.type_text("{keys}q")
  expect app.wait_for_exit(5s) == 0
}

fn saved_game() -> Game? { reopened(read_file_bytes("my.save")) }

// Returns what the program said, which must be without taking the screen.
fn refusal() -> Text {
  app = start_command("--save my.save", has_terminal: true)
  expect app.wait_for_exit(5s) == 1 and not app.terminal_output().contains("\x1b")
  expect app.stderr().contains("my.save")
  app.stderr()
}

test "the game reopens on its puzzle, with every board, ✓ and best train" with scenarios {
  on_machine(() => {
    quit_after(start(), " lll gn ")
    app = start()
    shown = press(app, "", "2. Go-Between")
    expect [
      "Drive stopped",
      "12 teeth at the back:",
      "12 teeth × 1",
      "24 teeth × 1",
      "✓···········",
    ].all(text => shown.contains(text))
    _ = press(app, "u", "nothing to undo")
    expect press(app, "p", "best 2 gears").contains("18 teeth × 0")
    quit_after(app, "")
  })
}

test "a solved board that was never run comes back without its ✓" with scenarios {
  on_machine(() => {
    quit_after(start(), " lll ")
    app = start()
    shown = press(app, "", "18 teeth × 0")
    expect shown.contains("············") and not shown.contains("best")
    expect press(app, "g", "best 2 gears").contains("✓···········")
    quit_after(app, "")
  })
}

test "a best train outlasts a cleared board" with scenarios {
  on_machine(() => {
    quit_after(start(), " lll gc")
    app = start()
    shown = press(app, "", "18 teeth × 2")
    expect shown.contains("✓···········") and shown.contains("best 2 gears")
    expect press(app, "b", "18 teeth × 0").contains("Drive stopped")
    _ = press(app, "bu", "18 teeth × 2")
    quit_after(app, "")
  })
}

test "a flip can win, and is saved like any other change" with scenarios {
  on_machine(() => {
    first = start()
    won = press(first, " lll\t gf", "Solved!")
    expect won.contains("✓···········") and won.contains("best 2 gears")
    spoiled = press(first, "f", "gets  nothing")
    expect spoiled.contains("Drive running") and spoiled.contains("Tray  front layer")
    quit_after(first, "")

    next = start()
    expect press(next, "lll", "18 teeth at the front: not driven").contains("✓···········")
    _ = press(next, "b", "That looks right.")
    quit_after(next, "")
    expect saved_game()?.board().gears == [fixtures.back(:t18, 4, 4), fixtures.back(:t18, 7, 4)]
  })
}

test "the save is in the home folder, and --no-save neither reads nor writes it" with scenarios {
  on_machine(() => {
    quit_after(start(""), "n")
    expect read_file(".pegboard-clockwork") is not none
    files = main_host().edit_disk(disk => copy disk.files)
    app = start("--no-save")
    expect not press(app, " ", "18 teeth × 1").contains("not saved")
    quit_after(app, "")
    expect main_host().edit_disk(disk => disk.files == files)
  })
}

test "--save with --no-save is a usage error" with scenarios {
  on_machine(() => {
    expect start_command("--save my.save --no-save", has_terminal: true).wait_for_exit(5s) == 2
  })
}

test "a damaged save is named with its trouble, and left as it is" with scenarios {
  on_machine(() => {
    quit_after(start(), " lll gn ")
    whole = read_file("my.save") else panic("there's no save")
    damage: List<(Text, Text)> = [
      (whole.first_bytes(whole.size / 2), "cut short"),
      ("", "empty"),
      ("hello", "damaged"),
      (whole.replace("t12", "t30"), "puzzle 2 has a gear that can't be set down"),
      (whole.replace(`"column":7`, `"column":9`), "best train of puzzle 1 doesn't solve it"),
    ]

    for (damaged, trouble) in damage {
      write_file("my.save", damaged)
      expect refusal().contains(trouble) and read_file("my.save") == damaged
    }
  })
}

test "a second game is refused, but a killed one blocks nothing" with scenarios {
  on_machine(() => {
    first = start()
    _ = press(first, "nnnnn lll jjjh g", "Locked up!")
    expect refusal().contains("in use")
    scenarios.wait(1s)
    first.signal(:kill)
    _ = first.wait_for_exit(1s)

    next = start()
    expect press(next, "", "6. Three's a Crowd").contains("Drive stopped")
    expect press(next, "g", "Locked up!").count("✗") == 3
    quit_after(next, "")
  })
}

test "quitting says so if it can't save" with scenarios {
  on_machine(() => {
    app = start()
    set_disk_fault(:full)
    app.type_text(each(" q", " \x03"))
    expect app.wait_for_exit(5s) == 1 and app.stderr().contains("workshop was not saved")
  })
}

test "play goes on after a failed save, and a later change saves everything" with scenarios {
  on_machine(() => {
    app = start()
    set_disk_fault(each(scenarios.DiskFault.full, :error))
    expect press(app, " ", "not saved").contains("18 teeth × 1")
    set_disk_fault(:ok)
    expect press(app, "lll", "would mesh with 1").contains("not saved")
    app.type_text(" ")
    expect becomes_true(1s, () => not screen(app).contains("not saved"))
    quit_after(app, "")
    expect saved_game()?.board().gears.size == 2
  })
}

test "quitting in any way tries a failed save once more" with scenarios {
  on_machine(() => {
    app = start()
    set_disk_fault(:full)
    _ = press(app, " ", "not saved")
    set_disk_fault(:ok)
    code = each(0, 130, 129, 143)
    match code {
      0 => app.type_text("q")
      130 => app.type_text("\x03")
      129 => app.signal(:hup)
      else => app.signal(:term)
    }

    expect app.wait_for_exit(5s) == code and saved_game()?.board().gears.size == 1
  })
}

test "a game with nowhere to save says so from the start" with scenarios {
  scenarios.run(main.main, autostart: false, settings: ["HOME="], () => {
    app = start(each("", "--save missing/my.save"))
    expect screen(app).contains("not saved")
    expect press(app, " lll g", "Solved!").contains("not saved")
    app.type_text("q")
    expect app.wait_for_exit(5s) == 1 and app.stderr().contains("workshop was not saved")
  })
}

// A gear is set down every 150 ms, which is faster than this disk can save.
test "a kill or a power cut in busy play leaves a whole save, at most a second behind"
    with scenarios {
  set_time_limit(120s)
  on_machine(() => {
    app = start()
    set_disk_fault(:slow(100ms))
    app.type_text("pjjjj")
    for _ in 0..11 {
      scenarios.wait(150ms)
      app.type_text(" l")
    }

    pause = each(0..22) * 50
    scenarios.wait(1ms * pause)
    if each(true, false) { app.signal(:kill) } else { main_host().power_loss() }
    _ = app.wait_for_exit(1s)

    row = List.filled_by(11, column => fixtures.back(:t6, column, 5))
    due = row.count(gear => (10 - gear.peg.column) * 150 + pause >= 1000)
    saved = (saved_game() else Game.new()).board().gears
    expect saved.size >= due and saved == row.first_items(saved.size)
  })
}

test "of two games that start together, just one gets the save" with scenarios {
  simulate(only: [], () => on_machine(() => {
    apps = [0, 1].map(_ => start_command("--save my.save", has_terminal: true))
    scenarios.wait(1m)
    expect apps.count(app => app.exit_code() == 1 and app.stderr().contains("in use")) == 1
    expect apps.count(app => screen(app).contains("About Face")) == 1
  }))
}

test "a backup that's put over the save during play is left alone" with scenarios {
  on_machine(() => {
    quit_after(start("--save backup"), " lll g")
    backup = read_file("backup") else panic("there's no backup")
    app = start()
    write_file("my.save", backup)
    if each(true, false) {
      _ = press(app, "n", "not saved")
      app.type_text("q")
      expect app.wait_for_exit(5s) == 1
      expect ["workshop was not saved", "my.save", "changed"].all(
        text => app.stderr().contains(text)
      )
    } else {
      quit_after(app, "")
    }

    expect read_file("my.save") == backup
    next = start()
    shown = press(next, "", "1. About Face")
    expect shown.contains("✓···········") and shown.contains("best 2 gears")
    quit_after(next, "")
  })
}

test "a save that's removed during play is written again on quitting" with scenarios {
  on_machine(() => {
    app = start()
    _ = press(app, " lll g", "Solved!")
    scenarios.wait(1s)
    scenarios.remove_file("my.save")
    expect read_file("my.save") is none
    quit_after(app, "")

    next = start()
    shown = press(next, "", "best 2 gears")
    expect shown.contains("✓···········") and saved_game()?.board().gears.size == 2
    quit_after(next, "")
  })
}

test "a new game that's quit with no change writes no save" with scenarios {
  on_machine(() => {
    quit_after(start(), "lg")
    expect read_file("my.save") is none
  })
}

// `edit_one_byte` keeps the size, and `break_disk` lets a save get partway.
type Happening = play | replace | empty | edit_one_byte | remove | break_disk(Bool) | mend_disk

test "whatever happens to the save, nobody's work is lost without a word" (
  is_new: Bool,
  happenings: List<Happening>,
  quits_by_key: Bool,
) with scenarios {
  on_machine(() => {
    if not is_new { quit_after(start(), " ") }
    app = start()
    var theirs: Text? = none, open = 0, is_unsaved = false, is_disk_broken = false
    for happening in happenings.first_items(10) {
      match happening {
        :play => {
          app.type_text("n")
          (open, is_unsaved) = (open + 1, theirs is not none or is_disk_broken)
        }
        :replace => theirs = "a backup"
        :empty => theirs = ""
        :edit_one_byte => theirs = read_file("my.save").map(text => text.replace("open", "Open"))
        :remove => {
          theirs = none
          if read_file("my.save") is not none { scenarios.remove_file("my.save") }
        }
        :break_disk(is_late) => {
          set_disk_fault(:error_after(Int(is_late)), optional: true, checks_next_run: false)
          is_disk_broken = true
        }
        :mend_disk => {
          set_disk_fault(:ok)
          is_disk_broken = false
        }
      }

      if happening is :replace | :empty | :edit_one_byte and theirs is some(text) {
        write_file("my.save", text)
      }

      scenarios.wait(1s)
      expect screen(app).contains("not saved") == is_unsaved
      if theirs is not none { expect read_file("my.save") == theirs }
      if happening is :play and not is_unsaved { expect saved_game()?.puzzle_index == open }
    }

    set_disk_fault(:ok)
    app.type_text(if quits_by_key { "q" } else { "\x03" })
    is_refused = is_unsaved and theirs is not none
    expect app.wait_for_exit(5s) == if is_refused { 1 } else if quits_by_key { 0 } else { 130 }
    expect app.stderr().contains("changed") == is_refused
    if theirs is not none or (is_new and open == 0) {
      expect read_file("my.save") == theirs
    } else {
      expect saved_game()?.puzzle_index == open
    }
  })
}

test "a change in the middle of a save is kept, unless it's just before the rename" with scenarios {
  on_machine(() => {
    var lost = List<Int>()
    for operation in 1..=40 {
      app = start("--save {operation}.save")
      _ = press(app, "n", "Go-Between")
      scenarios.wait(1s)
      (_, change) = sim.pause_at_file_operation(
        operation,
        1m,
        () => {
          app.type_text("n")
          scenarios.wait(1s)
        },
        _ => write_file("{operation}.save", "theirs"),
      )

      app.type_text("q")
      _ = app.wait_for_exit(5s)
      if operation == 40 { expect change is none }  // So no operation was left out.
      if change is not none and read_file("{operation}.save") != "theirs" { lost.push(operation) }
    }

    // There are five quick operations from the last look at the save to the rename.
    expect lost.size <= 5 and lost.all(operation => operation - lost[0] < 5)
  })
}

test "a change to the save that comes while a slow disk is syncing is kept" with scenarios {
  on_machine(() => {
    if each(true, false) { quit_after(start(), " ") }
    app = start()
    set_disk_fault(:slow(100ms))
    app.type_text("n")
    scenarios.wait(each(5ms, 50ms, 95ms, 105ms, 195ms))
    write_file("my.save", "theirs")
    _ = press(app, "n", "not saved")
    app.type_text("q")
    expect app.wait_for_exit(5s) == 1 and read_file("my.save") == "theirs"
  })
}

test "a save that failed after its rename isn't taken for something else's" with scenarios {
  on_machine(() => {
    app = start()
    set_disk_fault(:error_after(1), checks_next_run: false)
    _ = press(app, "n", "not saved")
    expect saved_game()?.puzzle_index == 1

    // This one fails before its rename.
    _ = press(app, "n", "Slow Down")
    scenarios.wait(1s)
    expect saved_game()?.puzzle_index == 1

    set_disk_fault(:ok)
    quit_after(app, "n")
    expect saved_game()?.puzzle_index == 3
  })
}

test "saving works again once a changed save has its bytes put back" with scenarios {
  on_machine(() => {
    app = start()
    _ = press(app, "n", "Go-Between")
    scenarios.wait(1s)
    backup = read_file("my.save") else panic("there's no save")
    write_file("my.save", "hello")
    _ = press(app, "n", "not saved")
    expect read_file("my.save") == "hello"

    write_file("my.save", backup)
    app.type_text("n")
    expect becomes_true(1s, () => not screen(app).contains("not saved"))
    quit_after(app, "")
    next = start()
    _ = press(next, "", "4. Over the Fence")
    quit_after(next, "")
  })
}

test "a game saves through a symbolic link, which stays a link" with scenarios {
  on_machine(() => {
    quit_after(start(), "n")
    main_host().edit_disk(disk => with Fs, Disk, FileInfo, FileControl = edit disk {
      file_details.make_symlink("my.save", "link")
    })

    quit_after(start("--save link"), "n")
    main_host().edit_disk(disk => with Fs, Disk, FileInfo, FileControl = edit disk {
      expect file_details.link_target("link") == "my.save".bytes
    })

    next = start()
    _ = press(next, "", "3. Slow Down")
    quit_after(next, "")
  })
}
