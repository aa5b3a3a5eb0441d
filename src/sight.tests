// Reads a finished frame back as a player sees it. None of the drawing code is used here.
import math { tau }
import extra/tui { Frame, Style }

pub data Cell { column: Int, row: Int, symbol: Char, style: Style }

// Returns the cells that aren't blank, in reading order.
pub fn cells_in(frame: Frame) -> List<Cell> {
  var cells = List<Cell>()
  for row, runs in frame.runs() {
    var column = 0
    for run in runs {
      for symbol in run.text.chars {
        if symbol != ' ' { cells.push(Cell { column, row, symbol, style: run.style }) }
        column += 1
      }
    }
  }

  cells
}

// One dot of a braille character. `x` grows to the right, and `y` downward.
pub data Dot { x: Int, y: Int, ink: Style }

// Braille numbers its dots down the left and then down the right, with the bottom two last.
const dot_places = [(0, 0), (0, 1), (0, 2), (1, 0), (1, 1), (1, 2), (0, 3), (1, 3)]

pub fn dots_in(frame: Frame) -> List<Dot> {
  var dots = List<Dot>()
  for cell in cells_in(frame).filter(cell => cell.symbol is '\u{2800}'..='⣿') {
    for bit, (right, down) in dot_places {
      if (Int(cell.symbol) >> bit) % 2 == 1 {
        dots.push(Dot { x: 2 * cell.column + right, y: 4 * cell.row + down, ink: cell.style })
      }
    }
  }

  dots
}

// The direction of a step on the screen, in turns clockwise from twelve o'clock.
pub fn bearing(right: F64, down: F64) -> F64 { right.atan2(-down) / tau }

expect bearing(1.0, 0.0) == 0.25 and bearing(0.0, -1.0) == 0.0

// How far clockwise a pattern seems to have gone. The eye takes the shortest way.
pub fn seeming_step(from: F64, to: F64) -> F64 { to - from - (to - from).round() }

// How far apart two angles are, the short way round, from 0 up to half a turn.
pub fn angle_between(a: F64, b: F64) -> F64 { (a - b - (a - b).round()).abs() }

// The four diagonal steps, to the right and down.
pub const corners = [(-1, -1), (1, -1), (-1, 1), (1, 1)]
