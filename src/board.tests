import ./fixtures { at, back, front }
import ./speed { Speed }

fn board_with(gears: [Gear]) -> Board {
  var board = Board(
    Puzzle.from_map(
      "Sample",
      "",
      Speed(3),
      [(:second, Speed(-1))],
      [(:t6, 5), (:t12, 1), (:t18, 1)],
      """
        . . . . . . . . . . . .
         . . . . . . . . . . . .
        . . . . . . . . . . . .
         . . . . . . . . . . . .
        . . D . . . S . . . # .
         . . . . . . . . . . . .
        . . . . . . . . . . . .
         . . . . . . . . . . . .
        . . . . . . . . . . . .
         . . . . . . . . . . . .
        """,
    )
  )
  for gear in gears { board.set_down(gear) }
  board
}

fn refusal_beside_drive(gear: Gear) -> Refusal? { board_with([back(:t6, 2, 4)]).refusal(gear) }

test refusal_beside_drive {
  back(:t6, 3, 4)   => none
  front(:t18, 2, 4) => none
  back(:t6, 2, 4)   => :peg_taken
  back(:t30, 5, 4)  => :none_left
  front(:t6, 10, 4) => :hits_post
  back(:t12, 9, 4)  => :hits_post
  back(:t12, 5, 0)  => :over_edge
  back(:t18, 3, 4)  => :overlaps
  back(:t12, 4, 4)  => :grazes
}

test "a gear leaves the tray when it's set down, and returns when it's lifted" {
  var board = board_with([back(:t18, 6, 4)])
  expect board.in_tray(:t18) == 0
  expect board.set_down(front(:t18, 6, 4)) fails :none_left
  board.lift(back(:t18, 6, 4))
  expect board.in_tray(:t18) == 1 and board.gears.is_empty()
}

test "any arrangement that meets the goal solves the puzzle" {
  straight = [back(:t6, 2, 4), back(:t6, 3, 4), back(:t6, 4, 4), back(:t18, 6, 4)]
  layered = [front(:t6, 2, 4), front(:t18, 4, 4), back(:t6, 4, 4), back(:t6, 5, 4), back(:t6, 6, 4)]
  expect board_with(straight).is_solved() and board_with(layered).is_solved()
  expect board_with(straight[..] + [front(:t12, 6, 4), back(:t6, 0, 9)]).is_solved()
}

test "the wrong speed, the wrong direction, a gap or a jam doesn't" {
  right_speed = [
    back(:t6, 2, 4),
    back(:t6, 2, 3),
    back(:t6, 3, 3),
    back(:t6, 4, 4),
    back(:t18, 6, 4),
  ]
  expect board_with(right_speed).speeds() is some(speeds) and speeds[at(6, 4)] == Speed(1)
  expect not board_with(right_speed).is_solved()
  expect not board_with([back(:t6, 2, 4), back(:t6, 3, 4), back(:t18, 6, 4)]).is_solved()
  expect not board_with([2, 3, 4, 5, 6].map(column => back(:t6, column, 4))).is_solved()

  jammed = [back(:t6, 2, 4), back(:t6, 3, 4), back(:t6, 4, 4), back(:t18, 6, 4), back(:t6, 2, 5)]
  expect board_with(jammed).speeds() is none and not board_with(jammed).is_solved()
}

test "only a loop that the drive reaches is blamed, whichever gear was set down first" {
  loop_of_three = [back(:t6, 6, 4), back(:t6, 7, 4), back(:t6, 6, 5)]
  expect board_with(loop_of_three).offending_gears().is_empty()

  driven = [back(:t6, 2, 4), back(:t6, 3, 4), back(:t6, 2, 5)]
  expect board_with([back(:t6, 6, 4)] + driven[..]).offending_gears() == Set.of(driven)
}

test "a gear's partners are all those that it would mesh with" {
  board = board_with([back(:t6, 2, 4), back(:t6, 4, 4), front(:t6, 3, 3)])
  expect board.partners(back(:t6, 3, 4)) == 2 and board.partners(front(:t6, 3, 4)) == 1
}
