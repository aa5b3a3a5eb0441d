// Reads a finished frame back as a player sees it. None of the drawing code is used here.
import extra/tui { Frame, Style }

pub data Cell { column: Int, row: Int, symbol: Char, style: Style }

// Returns the cells that aren't blank, in reading order.
pub fn cells_in(frame: Frame) -> List<Cell> {
  var cells = List<Cell>()
  for row, runs in frame.runs() {
    var column = 0
    for run in runs {
      for symbol in run.text.chars {
        if symbol != ' ' { cells.push(Cell { column, row, symbol, style: run.style }) }
        column += 1
      }
    }
  }

  cells
}
