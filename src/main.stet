// clockwork
//
// Pegboard Clockwork, a puzzle of gears and clock hands that fills the terminal.
import cli
import error
import io
import json
import screen_io { ScreenIo }
import settings
import system
import tasks
import terminal
import extra/term_ui as ui
import ./autosave { Autosave, Outbox }
import ./blur { Backlog, Sending, WatchedScreen }
import ./game { Game }
import ./save_file
import ./saver { Saver }
import ./view

// Mesh and stack gears so that every clock hand keeps time.
data Options {
  save: cli.File?,  // keep the workshop in this file, and not in ~/.pegboard-clockwork
  no_save: Bool,    // start a new game, and read and write nothing
} where save is none or not no_save, "--save and --no-save can't be used together"

Options is cli.Cli { save as "--save PATH" }

// How long the program has to finish after a signal such as SIGTERM.
const time_to_stop = 5s

// Ctrl-Z stops the saving task too, so the key is held up until that's done, and then passed on.
fn save_before_suspending() {
  ui.intercept_keys(event => {
    if event is :key(:char('z'), :ctrl) { autosave.catch_up() }
    false
  })
}

fn play(take game: Game, screen: terminal.Screen) -> ui.Ending {
  options = ui.Options { uses_mouse: false, uses_alt: false, redraw_on: autosave.news }
  ending = with Backlog = Sending(), ScreenIo = screen.io(), ScreenIo = WatchedScreen {} {
    ui.run(edit game, options, (edit draft, edit provider) => with ui.View = edit provider {
      save_before_suspending()
      view.show(
        edit draft,
        is_unsaved: Autosave.is_unsaved(),
        backlog: Backlog.age(Clock.monotonic()),
      )
      Autosave.post(draft.workshop())
    })
  }

  Autosave.close()
  ending
}

// Takes over the terminal, runs the view until it ends, and then puts the terminal back.
fn run_on_screen(game: Game, edit keeper: Saver) -> ui.Ending {
  (ending, received) = terminal.full_screen(time_to_stop, screen => {
    tasks.all(() => autosave.run(edit keeper), () => play(game, screen)).1
  })

  // If a signal stopped the program, it exits by that signal once main has returned.
  if received is some(signal) { Signals.exit_with_signal(signal) }
  ending
}

fn load(options: Options) -> (Game, Saver) {
  if options.no_save { return saver.without_save() }

  path = options.save?.path()
    else settings.path("HOME/.pegboard-clockwork")
    else return saver.without_home()

  saver.load(path) catch e {
    trouble: LogLine = match e {
      save_file.InUse(_) => "it's in use by another game"
      io.Error(problem) => fail error.other("can't read the save {problem}")
      json.Error(problem) => "it's empty, cut short or damaged: {problem}"
      game.Flaw(flaw) => system.unquoted_line("{flaw}")
    }

    fail error.other("can't open the save {path.display()}: {trouble}")
  }
}

fn run(game: Game, edit keeper: Saver) -> u8 {
  ending = run_on_screen(game, edit keeper) catch e {
    return io.report(1, "clockwork: can't use the terminal: {e}")
  }

  keeper.save(Autosave.workshop()) catch e {
    return io.report(1, "clockwork: your workshop was not saved: {e}")
  }

  match ending {
    :quit => 0
    :interrupted => 130  // as a shell reports Ctrl-C
  }
}

fn main() -> u8 {
  // A save that's refused is never overwritten.
  claim if saver.load failed { result == 1 and io.update never called }

  options = cli.read<Options>("clockwork") catch e { return cli.report(e) }
  var (game, keeper) = load(options) catch e { return io.report(1, "clockwork: {e}") }
  with Autosave = Outbox(game.workshop(), keeper.is_unsaved()) { run(game, edit keeper) }
}
