// clockwork
//
// Pegboard Clockwork, a puzzle of gears and clock hands that fills the terminal.
import cli
import error
import io
import json
import screen_io { ScreenIo }
import settings
import system
import terminal
import extra/term_ui as ui
import ./game { Game }
import ./save_file
import ./saver { Saver }
import ./view

// Mesh and stack gears so that every clock hand keeps time.
data Options {
  save: cli.File?,  // keep the workshop in this file, and not in ~/.pegboard-clockwork
  no_save: Bool,    // start a new game, and read and write nothing
} where save is none or not no_save, "--save and --no-save can't be used together"

Options is cli.Cli { save as "--save PATH" }

// How long the program has to finish after a signal such as SIGTERM.
const time_to_stop = 5s

// Takes over the terminal, runs the view until it ends, and then puts the terminal back.
fn run_on_screen(edit game: Game) -> ui.Ending {
  options = ui.Options { uses_mouse: false, uses_alt: false }
  (ending, received) = terminal.full_screen(time_to_stop, screen => with ScreenIo = screen.io() {
    ui.run(edit game, options, (edit draft, edit provider) => with ui.View = edit provider {
      view.show(edit draft)
    })
  })

  // If a signal stopped the program, it exits by that signal once main has returned.
  if received is some(signal) { Signals.exit_with_signal(signal) }
  ending
}

fn load(options: Options) -> (Game, Saver) {
  if options.no_save { return saver.without_save() }

  path = options.save?.path()
    else settings.path("HOME/.pegboard-clockwork")
    else return saver.without_home()

  saver.load(path) catch e {
    trouble: LogLine = match e {
      save_file.InUse(_) => "it's in use by another game"
      io.Error(problem) => fail error.other("can't read the save {problem}")
      json.Error(problem) => "it's empty, cut short or damaged: {problem}"
      game.Flaw(flaw) => system.unquoted_line("{flaw}")
    }

    fail error.other("can't open the save {path.display()}: {trouble}")
  }
}

fn main() -> u8 {
  options = cli.read<Options>("clockwork") catch e { return cli.report(e) }
  var (game, keeper) = load(options) catch e { return io.report(1, "clockwork: {e}") }
  ending = run_on_screen(edit game) catch e {
    return io.report(1, "clockwork: can't use the terminal: {e}")
  }

  keeper.save(game.workshop()) catch e {
    return io.report(1, "clockwork: your workshop was not saved: {e}")
  }

  match ending {
    :quit => 0
    :interrupted => 130  // as a shell reports Ctrl-C
  }
}
