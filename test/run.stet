// Types into the built program, PROGRAM, on a terminal of its own. It solves the first puzzle and
// the largest, on the smallest screen and on a very large one. Then it kills the game, and finds
// that work again in the next one. It also stops reading the screen, as a slow link would.
import exec
import io
import settings
import tasks
import extra/tui

const tower_clock_keys = "1 lk1 l1 l1 j1 hhjj3 \t1 lljjj5 \t1 lj2 lll4 \t1 llk2 hhkkk4 \t1 l1 ll3 "

// One run of the program. `screen` is a terminal emulator, which shows the output that's been read.
type Run { child: exec.Child, screen: tui.Pane }

fn Run.start(folder: Path, columns: u16, rows: u16) -> Run {
  program = settings.text("PROGRAM") else panic("PROGRAM isn't set")
  save = "{folder.display()}/save"
  options = exec.Start {
    input: :terminal,
    output: :terminal,
    error: :terminal,
    rows,
    columns,
    input_permit: exec.any_input(),
  }

  :started(child) =
    exec.start("{program} --save {exec.any_argument(save)}", options) else panic("it didn't start")
  Run { child, screen: tui.Pane.new(columns, rows, 0) }
}

fn Run.type_keys(self, keys: Str) {
  terminal = Exec.stream(@child, :input) else panic("it has no terminal")
  terminal.add(keys.bytes)
}

// Returns the next piece of output, or none once the program has ended.
fn Run.next_output(self) -> List<u8>? {
  terminal = Exec.stream(@child, :input) else panic("it has no terminal")
  tasks.limit_waits(10s, () => terminal.next())
}

// Reads the program's output until the screen shows `text`.
fn Run.wait_for(edit self, text: Str) {
  while not @screen.frame(0).text().contains(text) {
    output = @next_output() catch _ { none }
    _ = @screen.push(output else panic("it didn't show {text}, but {@screen.frame(0).text()}"))
  }
}

fn Run.press(edit self, keys: Str, expected: Str) {
  @type_keys(keys)
  @wait_for(expected)
}

// Outside a jam, only a hand's dots are bold.
fn Run.shows_hand(self) -> Bool {
  @screen.frame(0).runs().any(row => {
    row.any(run => run.style.bold and run.text.chars.any(symbol => symbol is '⠁'..='⣿'))
  })
}

fn Run.kill(self) {
  _ = Exec.signal(@child, :kill, group: false)
  _ = exec.wait_for_end(@child)
}

fn play_until_killed(folder: Path, columns: u16, rows: u16) {
  var game = Run.start(folder, columns, rows)
  game.wait_for("About Face")
  game.press(" lll g", "Solved!")
  game.press("p{tower_clock_keys}", "That looks right.")
  game.press("g", "running ×10")
  game.wait_for("gets  ↻ cw 1/720 rpm")
  game.wait_for("Solved!")

  // The gear on H has no room at the front, but the one on S has.
  game.press("f", "on its new layer")
  game.press("hhhhhhhkkf", "6 teeth at the front: not driven")
  game.press("f", "Solved!")

  var second = Run.start(folder, 400, 24)
  second.wait_for("in use")
  if not exec.wait_for_end(second.child) is :exited(1) { panic("a second game wasn't refused") }

  // The screen isn't read meanwhile, and that mustn't hold up the save.
  _ = tasks.sleep(1s)
  game.kill()
}

fn come_back(folder: Path, columns: u16, rows: u16) {
  var game = Run.start(folder, columns, rows)
  for text in ["12. Tower Clock", "✓··········✓", "best 17 gears", "That looks right."] {
    game.wait_for(text)
  }

  game.type_keys("q")

  // Read to the end, since it can't end while the terminal's buffer is full.
  while game.next_output() is not none {}
  if not exec.wait_for_end(game.child) is :exited(0) { panic("it didn't end cleanly") }
}

// The hand goes more than half way round between the frames on each side of the stall.
fn stall(folder: Path) {
  var game = Run.start(folder, 80, 24)
  game.wait_for("About Face")
  game.press(" lll g+", "running ×3")
  _ = tasks.sleep(5s)

  resumed = Clock.monotonic()
  for should_show in [true, false, true] {
    while game.shows_hand() != should_show {
      if Clock.monotonic() - resumed > 10s { panic("the hand didn't vanish and come back") }
      _ = game.screen.push(game.next_output() else panic("it ended"))
    }
  }

  game.kill()
}

fn main() {
  io.with_temp_folder(folder => stall(folder))

  sizes: List<(u16, u16)> = [(80, 24), (400, 120)]
  for (columns, rows) in sizes {
    io.with_temp_folder(folder => {
      play_until_killed(folder, columns, rows)
      come_back(folder, columns, rows)
    })
  }
}
