// Drawing with braille characters, each of which is a grid of 2 by 4 dots that are about square.
import ./geometry
import ./pose { Point }

// Where the board is among the cells of the screen. `row_pitch` is the dots from one row of pegs to
// the next, and `left` and `top` are the first peg's place in dots.
pub type Projection {
  pub readonly columns: Size,
  pub readonly rows: Size,
  row_pitch: F64,
  left: F64,
  top: F64,
}

// A cell is a little more than twice as tall as it's wide in most fonts, which this ratio suits.
const unit_per_row_pitch = 9.0 / 16.0

// The board's size in row pitches, with room for the teeth of its outermost gears.
const board_width = (F64(2 * geometry.columns - 1) + 2.66) * unit_per_row_pitch
const board_height = F64(geometry.rows - 1) + 1.5

// In any less, the teeth would be too small to see.
pub const min_columns = 58
pub const min_rows = 21

// Makes the board as large as will fit, and centers it.
pub fn Projection.new(columns: Size, rows: Size) -> Projection {
  (width, height) = (F64(2 * columns), F64(4 * rows))
  row_pitch = (min(width / board_width, height / board_height) / 2.0).floor() * 2.0
  left = (width - F64(2 * geometry.columns - 1) * unit_per_row_pitch * row_pitch) / 2.0
  top = (height - F64(geometry.rows - 1) * row_pitch) / 2.0

  // This keeps each row of pegs within a dot of the middle of its cells, where a hub is written.
  inset = if row_pitch % 4.0 == 0.0 { 2.0 } else { 3.0 }
  Projection { columns, rows, row_pitch, left, top: (top / 4.0).floor() * 4.0 + inset }
}

// The dots in one of the board's units, from side to side.
pub fn Projection.dots_per_unit(self) -> F64 { @row_pitch * unit_per_row_pitch }

fn Projection.dots_per_unit_down(self) -> F64 { @row_pitch / 3.0.sqrt() }

// How far this point is from the nearest edge of the picture, in the board's units.
pub fn Projection.room_around(self, point: Point) -> F64 {
  x = @left / @dots_per_unit() + point.x
  y = @top / @dots_per_unit_down() + point.y
  width = F64(2 * @columns) / @dots_per_unit()
  height = F64(4 * @rows) / @dots_per_unit_down()
  min(min(x, width - x), min(y, height - y))
}

// Returns the dot that holds this point, or the nearest one on the screen.
pub fn Projection.dot_at(self, point: Point) -> (Int, Int) {
  x = (@left + point.x * @dots_per_unit()).floor().to_int_clamped(0, 2 * @columns - 1)
  y = (@top + point.y * @dots_per_unit_down()).floor().to_int_clamped(0, 4 * @rows - 1)
  (x, y)
}

pub fn Projection.cell_at(self, point: Point) -> (Int, Int) {
  (x, y) = @dot_at(point)
  (x / 2, y / 4)
}

pub fn Projection.middle_of_dot(self, x: Int, y: Int) -> Point {
  Point {
    x: (F64(x) + 0.5 - @left) / @dots_per_unit(),
    y: (F64(y) + 0.5 - @top) / @dots_per_unit_down(),
  }
}

// Unicode's bit for each dot of a braille character, by row and then column.
const dot_bits: [[u8; 2]; 4] = [[0x01, 0x08], [0x02, 0x10], [0x04, 0x20], [0x40, 0x80]]

// Calls `paint` for each cell that has some of a shape, with its column, its row and those dots.
// The shape is the points within `reach` of `middle` for which `covers` is true.
pub fn Projection.trace(
  self,
  middle: Point,
  reach: F64,
  covers: fn(Point) -> Bool,
  paint: fn(Int, Int, u8),
) {
  (left, top) = @cell_at(Point { x: middle.x - reach, y: middle.y - reach })
  (right, bottom) = @cell_at(Point { x: middle.x + reach, y: middle.y + reach })
  for row in top..=bottom {
    for column in left..=right {
      var dots: u8 = 0
      for y, bits in dot_bits {
        for x, bit in bits {
          point = @middle_of_dot(2 * column + x, 4 * row + y)
          if middle.distance_to(point) <= reach and covers(point) { dots |= bit }
        }
      }

      if dots != 0 { paint(column, row, dots) }
    }
  }
}

pub fn braille(dots: u8) -> Char {
  Char.of(0x2800 + u32(dots)) else panic("braille has a character for any dots")
}
