// The page that explains the keys and the rules.
import extra/term_ui as ui
import extra/tui { Style }
import ./palette

const page = """
  ←↑↓→ or hjkl  move among the pegs     g    start or stop the drive
  1 to 5        pick a gear             + -  change the time-lapse
  Space, Enter  set it down, or stack   n p  next or previous puzzle
  x, Backspace  lift a gear off         u    undo
  f             flip a gear or a stack  c    clear the board
  Tab           switch layers           b    bring back the best train
  q             quit

  Carry the motion from the drive, D, to each hand: S, M and H.
  A loop locks up only if it would turn an axle in two ways at once.

  Meshed gears turn opposite ways, and twice the teeth turn half as
  fast. Their teeth glint white where they meet. A green + marks each
  peg where the gear that you hold would mesh.

  Brass gears are at the back, and blue ones in front. Gears mesh only
  on their own layer, and slide past everything on the other. Two on
  one peg, ◉, share an axle. Gray posts block both layers.

  Your work is kept in ~/.pegboard-clockwork. Start with --save PATH to
  keep it elsewhere, or with --no-save to read and write nothing.
  """

// Returns true when the reader closes it. It covers the panel, so it repeats the warning there.
pub fn show(is_unsaved: Bool) -> Bool {
  var is_closed = false
  title = if is_unsaved { "Pegboard Clockwork (not saved)" } else { "Pegboard Clockwork" }
  ui.dialog("help", title, width: :fixed(74), () => {
    ui.text(page)
    ui.label("Esc or ? to go back", style: Style { color: palette.muted }, align: :right)
    is_closed = [tui.Key.escape, :enter, :char('?'), :char('q')].any(key => ui.is_pressed(key))
  })

  is_closed
}
