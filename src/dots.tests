import ./geometry { all_pegs }
import ./pose { center }

expect braille(0x01 | 0x80) == '⢁'

test "every peg has a cell of its own, with room beside it, at any size" (wider: u8, taller: u8) {
  projection = Projection(min_columns + wider, min_rows + taller)
  cells = all_pegs().map(peg => projection.cell_at(center(peg)))
  expect Set.of(cells).size == cells.size
  expect cells.all(
    ((column, row)) => 1 < column < projection.columns - 2 and 0 < row < projection.rows - 1
  )
}

test "a traced circle has the area of a circle" {
  projection = Projection(200, 80)
  var count = 0
  projection.trace(
    Point { x: 11.0, y: 8.0 },
    3.0,
    _ => true,
    (_, _, dots) => { count += dots.count_ones() },
  )
  area = F64(count) / projection.dots_per_unit() / projection.dots_per_unit_down()
  expect 28.0 < area < 28.6
}
