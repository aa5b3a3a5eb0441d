// The column beside the board, with the drive, each hand and the tray.
import extra/term_ui as ui
import extra/tui { Run, Style }
import ./board { Motion }
import ./game { Game }
import ./geometry { Wheel }
import ./palette
import ./puzzle { Hand }
import ./speed { Speed }

pub const width = 22

const muted = Style { color: palette.muted }

pub const save_warning = Run {
  text: " not saved",
  style: Style { color: palette.refused, bold: true },
}

// The rows that the panel needs besides those for the hands, if the tray has every size.
const other_rows = 12

pub fn show(game: Game, rows: Int, is_unsaved: Bool) {
  puzzle = game.board().puzzle
  is_roomy = rows >= other_rows + 4 * puzzle.hands.size
  ui.column(width: :fixed(width), () => {
    ui.label("{game.puzzle_index + 1}. {puzzle.name}", style: Style { bold: true })
    progress(game, is_unsaved)
    ui.label(if game.best_size() is some(size) { "best {size} gears" } else { "" }, style: muted)
    heading("D", "Drive", drive_state(game))
    speed_row("turns", speed_text(puzzle.drive_speed), Style {})
    for hand in puzzle.hands {
      if is_roomy { ui.label("") }
      hand_card(hand, game.board().motion_at(hand.peg))
    }

    ui.label("")
    tray(game)
  })
}

fn line(take runs: List<Run>) { ui.styled_text(runs, wraps: false) }

fn progress(game: Game, is_unsaved: Bool) {
  var marks = List<Run>()
  for index, is_solved in game.progress() {
    style = Style {
      color: if is_solved { palette.good } else { palette.muted },
      reverse: index == game.puzzle_index,
    }

    marks.push(Run { text: if is_solved { "✓" } else { "·" }, style })
  }

  if is_unsaved { marks.push(save_warning) }
  line(marks)
}

fn drive_state(game: Game) -> Run {
  match game.status() {
    :stopped => Run { text: "stopped", style: muted }
    :turning | :solved => Run {
      text: "running ×{game.time_lapse.factor}",
      style: Style { color: palette.good },
    }
    :jammed => Run { text: "locked up", style: Style { color: palette.jam, bold: true } }
  }
}

fn heading(letter: Str, title: Str, take state: Run) {
  line([
    Run { text: letter, style: Style { bold: true, reverse: true } },
    Run { text: " {title} ", style: Style { bold: true } },
    state,
  ])
}

fn speed_row(label: Str, value: Str, style: Style) {
  line([Run { text: label.pad_end(6), style: muted }, Run { text: value, style }])
}

// A long fraction gives up its unit, so that none of its digits is cut off.
fn speed_text(speed: Speed) -> Text {
  with_unit = "{speed} rpm"
  if with_unit.char_count() < width - 6 { with_unit } else { "{speed}" }
}

fn hand_card(hand: Hand, motion: Motion) {
  is_right = motion is :turning(speed) and hand.is_satisfied(speed)
  style = Style { color: if is_right { palette.good } else { palette.text } }
  gets = match motion {
    :turning(speed) => speed_text(speed)
    :not_driven => "nothing"
    :jammed => "jammed"
  }

  heading(hand.kind.letter, hand.kind.title, Run { text: if is_right { "✓" } else { "" }, style })
  speed_row("needs", speed_text(hand.needs), Style {})
  speed_row("gets", gets, style)
}

fn tray(game: Game) {
  metal = Style { color: palette.metal(game.layer, true) }
  line([
    Run { text: "Tray  ", style: Style { bold: true } },
    Run { text: "{game.layer.name} layer", style: metal },
  ])
  for wheel in Wheel.all {
    if not game.board().puzzle.tray.has(wheel) { continue }
    left = game.board().in_tray(wheel)
    style = Style { ..if left > 0 { metal } else { muted }, reverse: wheel == game.held }
    teeth = "{wheel.teeth}".pad_start(2)
    line([
      Run { text: "{wheel_key(wheel)} ", style: muted },
      Run { text: " {teeth} teeth × {left} ", style },
    ])
  }
}

pub fn wheel_key(wheel: Wheel) -> Char { Char('0' + u8(wheel.radius)) }
