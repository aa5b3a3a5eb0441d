// A grid of cells that is drawn on in the board's own units, and then copied to the screen.
//
// A cell has only one color, and shows a symbol or else its dots. What's drawn later covers what
// was there, in one of three ways:
// - A gear adds its dots to a cell's, and removes any symbol.
// - A hand or an outline does as `landing` says, which depends on how close it is to a mesh.
// - A symbol hides any dots, even a glint.
import extra/tui { Color, Frame, Style }
import ./dots { Projection, braille }
import ./geometry { Layer }
import ./palette
import ./pose { Point }

// How close a cell is to the place where two gears meet.
pub type Zone = clear | near_mesh | mesh | glint

// A line that's drawn across the gears. An outline is crowded if most of it is near a mesh.
type Overlay = hand | outline | crowded_outline

// Whether an overlay takes a cell for itself, adds its dots and its color to the teeth there, or
// leaves the cell as it is.
type Landing = over | among_teeth | behind

table landing(zone: Zone, overlay: Overlay) -> Landing {
  :clear              | _                => :over
  :near_mesh          | :hand            => :over
  :mesh               | :hand            => :among_teeth
  :near_mesh or :mesh | :outline         => :behind
  :near_mesh or :mesh | :crowded_outline => :among_teeth
  :glint              | _                => :behind
}

// If a gear was the last to paint a cell, `layer` is that gear's.
type Cell {
  dots: u8 = 0,
  symbol: Char? = none,
  ink: Style = Style {},
  background: Color = palette.pegboard,
  layer: Layer? = none,
  zone: Zone = :clear,
}

fn Cell.glint(edit self, layer: Layer, ink: Style) {
  if @layer == layer and @dots != 0 { (@ink, @zone) = (ink, :glint) }
}

fn Cell.draw_overlay(edit self, overlay: Overlay, dots: u8, ink: Style) {
  match landing(@zone, overlay) {
    :over => self = Cell { dots, ink, background: @background, zone: @zone }
    :among_teeth => (@dots, @symbol, @ink) = (@dots | dots, none, ink)
    :behind => {}
  }
}

pub type Canvas { projection: Projection, cells: List<Cell> }

pub fn Canvas.new(columns: Size, rows: Size) -> Canvas {
  Canvas { projection: Projection(columns, rows), cells: List.filled(columns * rows, Cell {}) }
}

// The width of a dot, in the board's units.
pub fn Canvas.dot(self) -> F64 { 1.0 / @projection.dots_per_unit() }

pub fn Canvas.room_around(self, point: Point) -> F64 { @projection.room_around(point) }

fn Canvas.cell(self, column: Int, row: Int) -> edit Cell {
  @cells[row * @projection.columns + column]
}

// Changes each cell that a shape touches, given its dots there. Here and below, a shape is the
// points within `reach` of `middle` for which `covers` is true.
fn Canvas.edit_shape(
  edit self,
  middle: Point,
  reach: F64,
  covers: fn(Point) -> Bool,
  change: fn(edit Cell, u8),
) {
  projection = @projection  // The closure edits self, so this can't be borrowed from it meanwhile.
  projection.trace(
    middle,
    reach,
    covers,
    (column, row, dots) => change(edit @cell(column, row), dots),
  )
}

// Changes the cells that are mostly inside a circle.
fn Canvas.edit_circle(edit self, middle: Point, radius: F64, change: fn(edit Cell)) {
  @edit_shape(
    middle,
    radius,
    _ => true,
    (edit cell, dots) => {
      if dots.count_ones() > 4 { change(edit cell) }
    },
  )
}

// Colors the background of a circle.
pub fn Canvas.tint(edit self, middle: Point, radius: F64, color: Color) {
  @edit_circle(middle, radius, (edit cell) => { cell.background = color })
}

// Removes all the dots from each of a layer's cells that the shape touches.
pub fn Canvas.erase(edit self, layer: Layer, middle: Point, reach: F64, covers: fn(Point) -> Bool) {
  @edit_shape(middle, reach, covers, (edit cell, _) => {
    if cell.layer == layer { cell.dots = 0 }
  })
}

pub fn Canvas.paint_gear(
  edit self,
  layer: Layer,
  middle: Point,
  reach: F64,
  ink: Style,
  covers: fn(Point) -> Bool,
) {
  @edit_shape(middle, reach, covers, (edit cell, dots) => {
    cell = Cell { dots: cell.dots | dots, ink, background: cell.background, layer }
  })
}

// Puts each cell that a circle touches in a zone, whichever it was in before. That includes blank
// cells, so that what passes behind them doesn't flicker as the teeth turn.
pub fn Canvas.set_zone(edit self, middle: Point, radius: F64, zone: Zone) {
  @edit_shape(middle, radius, _ => true, (edit cell, _) => { cell.zone = zone })
}

// Makes a layer's cells in a circle glint. One that's smaller than a cell takes the cell that it's
// in.
pub fn Canvas.glint(edit self, layer: Layer, middle: Point, radius: F64, ink: Style) {
  (column, row) = @projection.cell_at(middle)
  @cell(column, row).glint(layer, ink)
  @edit_circle(middle, radius, (edit cell) => cell.glint(layer, ink))
}

pub fn Canvas.paint_hand(
  edit self,
  middle: Point,
  reach: F64,
  ink: Style,
  covers: fn(Point) -> Bool,
) {
  @edit_shape(middle, reach, covers, (edit cell, dots) => cell.draw_overlay(:hand, dots, ink))
}

pub fn Canvas.paint_outline(
  edit self,
  middle: Point,
  reach: F64,
  ink: Style,
  covers: fn(Point) -> Bool,
) {
  var pieces = List<(Int, Int, u8)>()
  @projection.trace(middle, reach, covers, (column, row, dots) => pieces.push((column, row, dots)))
  in_the_clear = pieces.count(((column, row, _)) => @cell(column, row).zone is :clear)
  overlay: Overlay = if 2 * in_the_clear < pieces.size { :crowded_outline } else { :outline }
  for (column, row, dots) in pieces { @cell(column, row).draw_overlay(overlay, dots, ink) }
}

// Centers the text on a point that's well inside the board, or `shift` columns to the right of it.
pub fn Canvas.write(edit self, middle: Point, text: Str, ink: Style, shift: Int = 0) {
  (column, row) = @projection.cell_at(middle)
  for offset, symbol in text.char_list() {
    edit cell = @cell(column + shift - text.char_count() / 2 + offset, row)
    (cell.symbol, cell.ink) = (symbol, ink)
  }
}

pub fn Canvas.copy_to(self, edit frame: Frame) {
  for row in 0..@projection.rows {
    for column in 0..@projection.columns {
      cell = @cell(column, row)
      style = Style { ..cell.ink, background: cell.background }
      if cell.symbol is none and cell.dots == 0 {
        frame.put(column, row, " ", style)  // Most cells are blank, and need no text built.
      } else {
        frame.put(column, row, "{cell.symbol else braille(cell.dots)}", style)
      }
    }
  }
}
