// Helpers that the tests share.
import ./geometry { Column, Gear, Peg, Row, Wheel }

pub fn at(column: Column, row: Row) -> Peg { Peg { column, row } }

pub fn back(wheel: Wheel, column: Column, row: Row) -> Gear {
  Gear { peg: at(column, row), layer: :back, wheel }
}

pub fn front(wheel: Wheel, column: Column, row: Row) -> Gear {
  Gear { peg: at(column, row), layer: :front, wheel }
}
