// A grid of cells that is drawn on in the board's own units, and then copied to the screen.
import extra/tui { Color, Frame, Style }
import ./dots { Projection, braille }
import ./geometry { Layer }
import ./palette
import ./pose { Point }

// A cell shows its symbol if it has one, and otherwise its dots. If a gear was the last to paint
// it, `layer` is that gear's.
type Cell {
  dots: u8 = 0,
  symbol: Char? = none,
  ink: Style = Style {},
  background: Color = palette.pegboard,
  layer: Layer? = none,
}

fn Cell.recolor(edit self, layer: Layer, ink: Style) {
  if @layer == layer { @ink = ink }
}

pub type Canvas { projection: Projection, cells: List<Cell> }

pub fn Canvas.new(columns: Size, rows: Size) -> Canvas {
  Canvas { projection: Projection(columns, rows), cells: List.filled(columns * rows, Cell {}) }
}

// The width of a dot, in the board's units.
pub fn Canvas.dot(self) -> F64 { 1.0 / @projection.dots_per_unit() }

pub fn Canvas.room_around(self, point: Point) -> F64 { @projection.room_around(point) }

fn Canvas.cell(self, column: Int, row: Int) -> edit Cell {
  @cells[row * @projection.columns + column]
}

// Draws the points within `reach` of `middle` that the shape covers. A cell has only one color, so
// any dots that it had take this ink too.
pub fn Canvas.paint(
  edit self,
  layer: Layer?,
  middle: Point,
  reach: F64,
  ink: Style,
  covers: fn(Point) -> Bool,
) {
  projection = @projection
  projection.trace(middle, reach, covers, (column, row, dots) => {
    edit cell = @cell(column, row)
    cell = Cell { dots: cell.dots | dots, ink, background: cell.background, layer }
  })
}

// Removes all the dots from each cell that the shape touches. Given a layer, it spares other cells.
pub fn Canvas.erase(
  edit self,
  layer: Layer?,
  middle: Point,
  reach: F64,
  covers: fn(Point) -> Bool,
) {
  projection = @projection
  projection.trace(middle, reach, covers, (column, row, _) => {
    edit cell = @cell(column, row)
    if layer is none or cell.layer == layer { cell.dots = 0 }
  })
}

// Like `paint`, but the shape has its cells to itself.
pub fn Canvas.paint_over(
  edit self,
  middle: Point,
  reach: F64,
  ink: Style,
  covers: fn(Point) -> Bool,
) {
  @erase(none, middle, reach, covers)
  @paint(none, middle, reach, ink, covers)
}

// Changes the cells that are mostly inside a circle.
fn Canvas.edit_circle(edit self, middle: Point, radius: F64, change: fn(edit Cell)) {
  projection = @projection
  projection.trace(
    middle,
    radius,
    _ => true,
    (column, row, dots) => {
      if dots.count_ones() > 4 { change(edit @cell(column, row)) }
    },
  )
}

// Colors the background of a circle.
pub fn Canvas.tint(edit self, middle: Point, radius: F64, color: Color) {
  @edit_circle(middle, radius, (edit cell) => { cell.background = color })
}

// Gives this ink to a layer's cells in a circle. One that's smaller than a cell takes the cell that
// it's in.
pub fn Canvas.recolor(edit self, layer: Layer, middle: Point, radius: F64, ink: Style) {
  (column, row) = @projection.cell_at(middle)
  @cell(column, row).recolor(layer, ink)
  @edit_circle(middle, radius, (edit cell) => cell.recolor(layer, ink))
}

// Centers the text on a point that's well inside the board. A space leaves its cell as it is.
pub fn Canvas.write(edit self, middle: Point, text: Str, ink: Style) {
  (column, row) = @projection.cell_at(middle)
  for offset, symbol in text.char_list() {
    if symbol == ' ' { continue }
    edit cell = @cell(column - text.char_count() / 2 + offset, row)
    (cell.symbol, cell.ink) = (symbol, ink)
  }
}

pub fn Canvas.copy_to(self, edit frame: Frame) {
  for row in 0..@projection.rows {
    for column in 0..@projection.columns {
      cell = @cell(column, row)
      symbol = cell.symbol else if cell.dots == 0 { ' ' } else { braille(cell.dots) }
      frame.put(column, row, "{symbol}", Style { ..cell.ink, background: cell.background })
    }
  }
}
