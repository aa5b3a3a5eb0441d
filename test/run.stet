// Types into the built program, PROGRAM, on a terminal of its own. It solves the first puzzle and
// the largest, on the smallest screen and on a very large one. Then it kills the game, and finds
// that work again in the next one. It also stops reading the screen, as a slow link would.
import exec
import io
import net
import settings
import tasks
import extra/tui

const tower_clock_keys = "1 lk1 l1 l1 j1 hhjj3 \t1 lljjj5 \t1 lj2 lll4 \t1 llk2 hhkkk4 \t1 l1 ll3 "

// Plays the program's output on `screen`, which is a terminal emulator, until that shows `text`.
fn wait_for(terminal: net.Conn, edit screen: tui.Pane, text: Str) {
  while not screen.frame(0).text().contains(text) {
    output = tasks.limit_waits(10s, () => terminal.next()) catch _ { none }
    _ = screen.push(output else panic("it didn't show {text}, but {screen.frame(0).text()}"))
  }
}

fn start(folder: Path, columns: u16, rows: u16) -> exec.Child {
  program = settings.text("PROGRAM") else panic("PROGRAM isn't set")
  save = "{folder.display()}/save"
  options = exec.Start {
    input: :terminal,
    output: :terminal,
    error: :terminal,
    rows,
    columns,
    input_permit: exec.any_input(),
  }

  :started(child) =
    exec.start("{program} --save {exec.any_argument(save)}", options) else panic("it didn't start")
  child
}

fn play_until_killed(folder: Path, columns: u16, rows: u16) {
  child = start(folder, columns, rows)
  terminal = Exec.stream(child, :input) else panic("it has no terminal")
  var screen = tui.Pane.new(columns, rows, 0)
  wait_for(terminal, edit screen, "About Face")
  terminal.add(" lll g".bytes)
  wait_for(terminal, edit screen, "Solved!")
  terminal.add("p{tower_clock_keys}".bytes)
  wait_for(terminal, edit screen, "That looks right.")
  terminal.add("g".bytes)
  wait_for(terminal, edit screen, "running ×10")
  wait_for(terminal, edit screen, "gets  ↻ cw 1/720 rpm")
  wait_for(terminal, edit screen, "Solved!")

  // The gear on H has no room at the front, but the one on S has.
  terminal.add("f".bytes)
  wait_for(terminal, edit screen, "on its new layer")
  terminal.add("hhhhhhhkkf".bytes)
  wait_for(terminal, edit screen, "6 teeth at the front: not driven")
  terminal.add("f".bytes)
  wait_for(terminal, edit screen, "Solved!")

  second = start(folder, 400, 24)
  its_terminal = Exec.stream(second, :input) else panic("it has no terminal")
  var its_screen = tui.Pane.new(400, 24, 0)
  wait_for(its_terminal, edit its_screen, "in use")
  if not exec.wait_for_end(second) is :exited(1) { panic("a second game wasn't refused") }

  // The screen isn't read meanwhile, and that mustn't hold up the save.
  _ = tasks.sleep(1s)
  _ = Exec.signal(child, :kill, group: false)
  _ = exec.wait_for_end(child)
}

fn come_back(folder: Path, columns: u16, rows: u16) {
  child = start(folder, columns, rows)
  terminal = Exec.stream(child, :input) else panic("it has no terminal")
  var screen = tui.Pane.new(columns, rows, 0)
  for text in ["12. Tower Clock", "✓··········✓", "best 17 gears", "That looks right."] {
    wait_for(terminal, edit screen, text)
  }

  terminal.add("q".bytes)

  // Read to the end, since it can't end while the terminal's buffer is full.
  while tasks.limit_waits(10s, () => terminal.next()) is not none {}
  if not exec.wait_for_end(child) is :exited(0) { panic("it didn't end cleanly") }
}

// Only a hand's dots are bold.
fn shows_hand(screen: tui.Pane) -> Bool {
  screen.frame(0).runs().any(row => {
    row.any(run => run.style.bold and run.text.chars.any(symbol => symbol is '⠁'..='⣿'))
  })
}

// The hand goes more than half way round between the frames on each side of the stall.
fn stall(folder: Path) {
  child = start(folder, 80, 24)
  terminal = Exec.stream(child, :input) else panic("it has no terminal")
  var screen = tui.Pane.new(80, 24, 0)
  wait_for(terminal, edit screen, "About Face")
  terminal.add(" lll g+".bytes)
  wait_for(terminal, edit screen, "running ×3")
  _ = tasks.sleep(5s)

  resumed = Clock.monotonic()
  for should_show in [true, false, true] {
    while shows_hand(screen) != should_show {
      if Clock.monotonic() - resumed > 10s { panic("the hand didn't vanish and come back") }
      _ = screen.push(terminal.next() else panic("it ended"))
    }
  }

  _ = Exec.signal(child, :kill, group: false)
  _ = exec.wait_for_end(child)
}

fn main() {
  io.with_temp_folder(folder => stall(folder))

  sizes: List<(u16, u16)> = [(80, 24), (400, 120)]
  for (columns, rows) in sizes {
    io.with_temp_folder(folder => {
      play_until_killed(folder, columns, rows)
      come_back(folder, columns, rows)
    })
  }
}
