// The screen's layout, and what each key does.
import extra/term_ui as ui
import extra/tui { Key, Style }
import ./blur { Pace, frame_time }
import ./dots
import ./game { Action, Game, Notice }
import ./geometry { Wheel }
import ./help
import ./palette
import ./panel
import ./picture

const min_columns = panel.width + dots.min_columns
const footer_rows = 2
const min_rows = 1 + dots.min_rows + footer_rows

const bindings: List<(Key, Action)> = [
  (:left, :move(-1, 0)),
  (:right, :move(1, 0)),
  (:up, :move(0, -1)),
  (:down, :move(0, 1)),
  (:char('h'), :move(-1, 0)),
  (:char('l'), :move(1, 0)),
  (:char('k'), :move(0, -1)),
  (:char('j'), :move(0, 1)),
  (:char(' '), :set_down),
  (:enter, :set_down),
  (:char('x'), :lift),
  (:backspace, :lift),
  (:char('f'), :flip),
  (:tab, :switch_layer),
  (:char('u'), :undo),
  (:char('c'), :clear),
  (:char('b'), :recall_best),
  (:char('g'), :toggle_drive),
  (:char('+'), :faster),
  (:char('='), :faster),
  (:char('-'), :slower),
  (:char('n'), :next_puzzle),
  (:char('p'), :previous_puzzle),
  (:char('?'), :toggle_help),
]

const key_summary =
  "←↑↓→ move  1-5 pick  Space set  x lift  Tab layer  g go  n next  ? help  q quit"

// This runs again after every key or timer, so the game changes only inside a handler. `backlog` is
// how long the terminal has kept the last frame waiting.
pub fn show(edit game: Game, is_unsaved: Bool = false, backlog: Duration = 0s) {
  if ui.is_pressed(:char('q')) { ui.quit() }
  ui.with_size((columns, rows) => {
    if columns < min_columns or rows < min_rows {
      if is_unsaved { ui.styled_text([panel.save_warning]) }
      return ui.text(
        "Make the terminal at least {min_columns} by {min_rows} to play, or press q to quit."
      )
    }

    handle_keys(edit game)
    pace = if game.is_moving() { animate(edit game, backlog) } else { Pace() }
    workbench(game, columns, rows, pace, is_unsaved)
    if game.is_help_open and help.show(is_unsaved) { game.apply(:toggle_help) }
  })
}

// A frame can be late, so the train moves on by the time that has really passed.
fn animate(edit game: Game, backlog: Duration) -> Pace {
  now = ui.elapsed()
  update_pace(now, (edit pace) => {
    if ui.every("frame", frame_time) {
      game.pass_time(pace.since_last_frame(now))
      pace.note_frame(now, backlog, game.time_lapse)
    }
  })
}

// Keeps the pace from one frame to the next. A frame that doesn't call this forgets it, so the time
// that the train stands still isn't counted.
fn update_pace(now: Duration, update: fn(edit Pace)) -> Pace {
  var latest = Pace(now)
  ui.with_state("animation", "train", latest, Pace.decode, Pace.encode_to, (edit pace) => {
    update(edit pace)
    latest = pace
  })

  latest
}

fn handle_keys(edit game: Game) {
  for (key, action) in bindings {
    if ui.is_pressed(key) { game.apply(action) }
  }

  for wheel in Wheel.all {
    if ui.is_pressed(:char(panel.wheel_key(wheel))) { game.apply(:pick(wheel)) }
  }
}

fn workbench(game: Game, columns: Int, rows: Int, pace: Pace, is_unsaved: Bool) {
  ui.column(
    height: :fill,
    style: Style { color: palette.text, background: palette.backdrop },
    () => {
      ui.row(height: :fill, () => {
        panel.show(game, rows - footer_rows, is_unsaved)
        ui.column(width: :fill, () => {
          ui.label(game.board().puzzle.brief, style: Style { italic: true }, align: :center)
          ui.canvas((edit frame) => picture.draw(edit frame, game, pace))
        })
      })

      message_line(game, columns)
      ui.label(key_summary, style: Style { color: palette.muted })
    },
  )
}

fn message_line(game: Game, columns: Int) {
  (text, color) = message(game)
  ui.row(() => {
    ui.label(text, style: Style { color })
    ui.spacer()
    if describe_hand(game, columns - text.char_count()) is some(needs) { ui.label(needs) }
  })
}

// The time for a turn of the hand at the cursor. Beside a long message it gives up a word, so that
// neither is cut off.
fn describe_hand(game: Game, room: Int) -> Text? {
  if game.notice is not none or game.status() is :jammed | :solved { return none }

  hand = try game.board().puzzle.hands.first_where(other => other.peg == game.cursor)
  turn = "a turn in {try hand.needs.turn_time()}"
  in_full = "{hand.kind.letter} needs {turn}"
  if in_full.char_count() < room { in_full } else { "{hand.kind.letter}: {turn}" }
}

fn message(game: Game) -> (Text, tui.Color) {
  if game.notice is some(notice) { return (notice_text(notice), palette.refused) }
  match game.status() {
    :jammed => ("Locked up! The red gears would turn an axle in two ways at once.", palette.jam)
    :solved if game.progress().has(false) =>
      ("Solved! Every hand keeps time. Press n for the next puzzle.", palette.good)
    :solved => ("Solved! Every clock in the workshop keeps time.", palette.good)
    :stopped if game.board().is_solved() =>
      ("That looks right. Press g to start the drive.", palette.good)
    :stopped | :turning => (describe_axle(game), palette.text)
  }
}

fn notice_text(notice: Notice) -> Text {
  match notice {
    :flip_refused(:overlaps) => "That gear would run into another on its new layer."
    :refused(reason) | :flip_refused(reason) => reason.message
    :not_in_puzzle => "This puzzle has no gear of that size."
    :nothing_to_lift => "There's no gear to lift. Move to a gear's hub."
    :nothing_to_flip => "There's no gear to flip."
    :nothing_to_undo => "There's nothing to undo."
    :no_best => "Solve this puzzle first."
  }
}

fn describe_axle(game: Game) -> Text {
  gears = game.board().gears.filter(gear => gear.peg == game.cursor)
  if gears.is_empty() { return describe_held_gear(game) }

  stack = gears.map(gear => "{gear.wheel.teeth} teeth at the {gear.layer.name}").join(", ")
  match game.board().motion_at(game.cursor) {
    :turning(speed) => "{stack}: {speed} rpm"
    :not_driven => "{stack}: not driven"
    :jammed => "{stack}: jammed"
  }
}

fn describe_held_gear(game: Game) -> Text {
  gear = game.next_gear()
  if game.board().refusal(gear) is some(reason) { return reason.message }

  partners = game.board().partners(gear)
  outcome = if partners == 0 { "nothing" } else { partners.with_noun("gear", "gears") }
  "Here, {gear.wheel.teeth} teeth at the {gear.layer.name} would mesh with {outcome}."
}
