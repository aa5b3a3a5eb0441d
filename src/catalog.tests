import ./board { Board }
import ./solutions { solutions }

test "every puzzle can be solved with its tray, and isn't solved until the last gear" {
  expect solutions.size == puzzles.size
  index = each(0..puzzles.size)
  var board = Board(puzzles[index])
  for gear in solutions[index] {
    expect not board.is_solved()
    board.set_down(gear)
  }

  expect board.is_solved()
}

test "the last puzzle is a real clock" {
  needs = puzzles[puzzles.size - 1].hands.map(hand => (hand.kind, hand.needs))
  expect needs == [(:second, Speed(1)), (:minute, Speed(1, 60)), (:hour, Speed(1, 12 * 60))]
}
