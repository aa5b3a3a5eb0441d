// A grid of cells that is drawn on in the board's own units, and then copied to the screen.
import extra/tui { Color, Frame, Style }
import ./dots { Projection, braille }
import ./geometry { Layer }
import ./palette
import ./pose { Point }

// How close a cell is to the place where two gears meet, from the farthest to the closest.
pub type Role = plain | near_mesh | mesh | glint

// A cell shows its symbol if it has one, and otherwise its dots. If a gear was the last to paint
// it, `layer` is that gear's.
type Cell {
  dots: u8 = 0,
  symbol: Char? = none,
  ink: Style = Style {},
  background: Color = palette.pegboard,
  layer: Layer? = none,
  role: Role = :plain,
}

fn Cell.glint(edit self, layer: Layer, ink: Style) {
  if @layer == layer and @dots != 0 { (@ink, @role) = (ink, :glint) }
}

fn Cell.draw_over(edit self, dots: u8, ink: Style) {
  self = Cell { dots, ink, background: @background, role: @role }
}

// A cell has only one color, so the teeth in it take this ink. A glint is left as it is.
fn Cell.draw_among_teeth(edit self, dots: u8, ink: Style) {
  if @role is not :glint { (@dots, @symbol, @ink) = (@dots | dots, none, ink) }
}

pub type Canvas { projection: Projection, cells: List<Cell> }

pub fn Canvas.new(columns: Size, rows: Size) -> Canvas {
  Canvas { projection: Projection(columns, rows), cells: List.filled(columns * rows, Cell {}) }
}

// The width of a dot, in the board's units.
pub fn Canvas.dot(self) -> F64 { 1.0 / @projection.dots_per_unit() }

pub fn Canvas.room_around(self, point: Point) -> F64 { @projection.room_around(point) }

fn Canvas.cell(self, column: Int, row: Int) -> edit Cell {
  @cells[row * @projection.columns + column]
}

// Draws the points within `reach` of `middle` that the shape covers. A cell has only one color, so
// any dots that it had take this ink too.
pub fn Canvas.paint(
  edit self,
  layer: Layer,
  middle: Point,
  reach: F64,
  ink: Style,
  covers: fn(Point) -> Bool,
) {
  projection = @projection
  projection.trace(middle, reach, covers, (column, row, dots) => {
    edit cell = @cell(column, row)
    cell = Cell { dots: cell.dots | dots, ink, background: cell.background, layer }
  })
}

// Removes all the dots from each of a layer's cells that the shape touches.
pub fn Canvas.erase(edit self, layer: Layer, middle: Point, reach: F64, covers: fn(Point) -> Bool) {
  projection = @projection
  projection.trace(middle, reach, covers, (column, row, _) => {
    edit cell = @cell(column, row)
    if cell.layer == layer { cell.dots = 0 }
  })
}

// Like `paint`, but the shape has its cells to itself, except that no mesh loses a dot or a glint.
pub fn Canvas.paint_over(
  edit self,
  middle: Point,
  reach: F64,
  ink: Style,
  covers: fn(Point) -> Bool,
) {
  projection = @projection
  projection.trace(middle, reach, covers, (column, row, dots) => {
    edit cell = @cell(column, row)
    match cell.role {
      :plain | :near_mesh => cell.draw_over(dots, ink)
      :mesh | :glint => cell.draw_among_teeth(dots, ink)
    }
  })
}

// Like `paint_over`, but the shape passes behind all that's near a mesh. If that would hide most of
// it, it's drawn among those teeth.
pub fn Canvas.paint_behind_meshes(
  edit self,
  middle: Point,
  reach: F64,
  ink: Style,
  covers: fn(Point) -> Bool,
) {
  var pieces = List<(Int, Int, u8)>()
  @projection.trace(middle, reach, covers, (column, row, dots) => pieces.push((column, row, dots)))
  in_the_clear = pieces.count(((column, row, _)) => @cell(column, row).role is :plain)
  for (column, row, dots) in pieces {
    edit cell = @cell(column, row)
    if cell.role is :plain {
      cell.draw_over(dots, ink)
    } else if 2 * in_the_clear < pieces.size {
      cell.draw_among_teeth(dots, ink)
    }
  }
}

// Gives a role to each cell that a circle touches, unless it has a closer one. That includes blank
// cells, so that what passes behind them doesn't flicker as the teeth turn.
pub fn Canvas.mark(edit self, middle: Point, radius: F64, role: Role) {
  projection = @projection
  projection.trace(
    middle,
    radius,
    _ => true,
    (column, row, _) => {
      edit cell = @cell(column, row)
      if Int(cell.role) < Int(role) { cell.role = role }
    },
  )
}

// Changes the cells that are mostly inside a circle.
fn Canvas.edit_circle(edit self, middle: Point, radius: F64, change: fn(edit Cell)) {
  projection = @projection
  projection.trace(
    middle,
    radius,
    _ => true,
    (column, row, dots) => {
      if dots.count_ones() > 4 { change(edit @cell(column, row)) }
    },
  )
}

// Colors the background of a circle.
pub fn Canvas.tint(edit self, middle: Point, radius: F64, color: Color) {
  @edit_circle(middle, radius, (edit cell) => { cell.background = color })
}

// Makes a layer's cells in a circle glint. One that's smaller than a cell takes the cell that it's
// in.
pub fn Canvas.glint(edit self, layer: Layer, middle: Point, radius: F64, ink: Style) {
  (column, row) = @projection.cell_at(middle)
  @cell(column, row).glint(layer, ink)
  @edit_circle(middle, radius, (edit cell) => cell.glint(layer, ink))
}

// Centers the text on a point that's well inside the board. A space leaves its cell as it is.
pub fn Canvas.write(edit self, middle: Point, text: Str, ink: Style) {
  (column, row) = @projection.cell_at(middle)
  for offset, symbol in text.char_list() {
    if symbol == ' ' { continue }
    edit cell = @cell(column - text.char_count() / 2 + offset, row)
    (cell.symbol, cell.ink) = (symbol, ink)
  }
}

pub fn Canvas.copy_to(self, edit frame: Frame) {
  for row in 0..@projection.rows {
    for column in 0..@projection.columns {
      cell = @cell(column, row)
      symbol = cell.symbol else if cell.dots == 0 { ' ' } else { braille(cell.dots) }
      frame.put(column, row, "{symbol}", Style { ..cell.ink, background: cell.background })
    }
  }
}
