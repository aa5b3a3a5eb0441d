// Types into the built program, PROGRAM, on a terminal of its own. It solves the first puzzle and
// the largest, on the smallest screen and on a very large one.
import exec
import net
import settings
import tasks
import extra/tui

const tower_clock_keys = "1 lk1 l1 l1 j1 hhjj3 \t1 lljjj5 \t1 lj2 lll4 \t1 llk2 hhkkk4 \t1 l1 ll3 "

// Plays the program's output on `screen`, which is a terminal emulator, until that shows `text`.
fn wait_for(terminal: net.Conn, edit screen: tui.Pane, text: Str) {
  while not screen.frame(0).text().contains(text) {
    output = tasks.limit_waits(10s, () => terminal.next()) catch _ { none }
    _ = screen.push(output else panic("it didn't show {text}, but {screen.frame(0).text()}"))
  }
}

fn play(columns: u16, rows: u16) {
  program = settings.text("PROGRAM") else panic("PROGRAM isn't set")
  options = exec.Start {
    input: :terminal,
    output: :terminal,
    rows,
    columns,
    input_permit: exec.any_input(),
  }

  :started(child) = exec.start("{program} --no-save", options) else panic("it didn't start")
  terminal = Exec.stream(child, :input) else panic("it has no terminal")
  var screen = tui.Pane.new(columns, rows, 0)
  wait_for(terminal, edit screen, "About Face")
  terminal.add(" lll g".bytes)
  wait_for(terminal, edit screen, "Solved!")
  terminal.add("p{tower_clock_keys}".bytes)
  wait_for(terminal, edit screen, "That looks right.")
  terminal.add("g".bytes)
  wait_for(terminal, edit screen, "running ×10")
  wait_for(terminal, edit screen, "gets  ↻ cw 1/720 rpm")
  wait_for(terminal, edit screen, "Solved!")
  terminal.add("q".bytes)

  // Read to the end, since it can't end while the terminal's buffer is full.
  while tasks.limit_waits(10s, () => terminal.next()) is not none {}
  if not exec.wait_for_end(child) is :exited(0) { panic("it didn't end cleanly") }
}

fn main() {
  play(80, 24)
  play(400, 120)
}
