import ./fixtures { back, front }
import ./game { Action, Game }
import ./playing { after, game_with }
import ./solutions { solutions }

test "a saved game reopens as n would open it, with nothing to undo" (
  puzzle: u8,
  actions: List<Action>,
) {
  index = puzzle % solutions.size
  left = after(game_with(index + 1, solutions[index]), actions)
  var resumed = Game.resume(Workshop.decode(left.workshop().encode()))
  var expected = after(left, [:previous_puzzle, :next_puzzle])
  expect not resumed.is_running and resumed.progress() == expected.progress()
  expect (resumed.puzzle_index, resumed.cursor, resumed.layer, resumed.held, resumed.time_lapse)
    == (expected.puzzle_index, expected.cursor, expected.layer, expected.held, expected.time_lapse)

  for _ in solutions {
    expect resumed.board().gears == expected.board().gears
    expect after(resumed, [:undo]).notice == :nothing_to_undo
    expect after(resumed, [:clear, :recall_best]).board().gears
      == after(expected, [:clear, :recall_best]).board().gears

    resumed.apply(:next_puzzle)
    expected.apply(:next_puzzle)
  }
}

test "a board and a smaller best train are both kept" {
  left = after(game_with(10, solutions[9] + [back(:t6, 11, 0)]), [:toggle_drive, :lift, :undo])
  resumed = Game.resume(Workshop.decode(left.workshop().encode()))
  expect resumed.board().gears.size == 12
  expect after(resumed, [:recall_best]).board().gears == solutions[9]
}

// Puzzle 4 has posts, and four gears of 6 teeth, two of 12 and one of 18.
fn trouble_in_puzzle_4(take gears: List<Gear>, take best: List<Gear>?) -> Text {
  var workshop = Game.new().workshop()
  workshop.puzzles[3] = Work { gears, best }
  _ = Game.resume(workshop) catch e { return "{e}" }
  "none"
}

test "a board that play would refuse is refused, and so is such a best train" {
  (gear, reason) = each(
    (back(:t6, 2, 6), "already has a gear"),
    (front(:t18, 2, 6), "no more of those"),
    (front(:t30, 3, 4), "no more of those"),
    (front(:t6, 6, 4), "post is in the way"),
    (front(:t12, 0, 0), "over the edge"),
    (back(:t6, 9, 6), "run into another"),
    (back(:t12, 4, 6), "graze"),
  )

  gears = [back(:t6, 2, 6), back(:t18, 8, 6), gear]
  for trouble in [trouble_in_puzzle_4(gears, none), trouble_in_puzzle_4([], gears)] {
    expect trouble.contains("puzzle 4") and trouble.contains(reason)
  }
}

test "a best train has to solve its puzzle" {
  expect trouble_in_puzzle_4([], solutions[3]) == "none"
  expect trouble_in_puzzle_4(solutions[3], solutions[3].first_items(each(0, 6)))
    == "the best train of puzzle 4 doesn't solve it"
}

test "a save has to have every puzzle, and one of them open" {
  (open, count) = each((0, 0), (0, 11), (0, 13), (12, 12))
  workshop = Workshop { open, puzzles: List.filled(count, Work { gears: [], best: none }) }
  expect Game.resume(workshop) fails :wrong_puzzles
}

fn first_puzzle_won() -> Text {
  after(game_with(1, solutions[0]), [:toggle_drive]).workshop().encode()
}

test "a save that's cut short anywhere can't be read" {
  saved = first_puzzle_won()
  for size in 0..saved.size {
    expect Workshop.decode(saved.bytes[..size]) fails json.Error { .. }
  }
}

test "a save with any digit changed is refused, or has legal gears and a best train that wins" {
  saved = first_puzzle_won()
  digit = u8(each(0..10)) + '0'
  for at, byte in saved.bytes {
    if not byte.is_digit() { continue }
    var edited = copy saved.bytes
    edited[at] = digit
    game = Game.resume(Workshop.decode(edited)) catch _ { continue }

    // This builds the board again by playing, and fails if that refuses a gear.
    _ = game_with(game.puzzle_index + 1, game.board().gears)
    if game.puzzle_index == 0 {
      expect after(game, [:recall_best, :toggle_drive]).status() == :solved
    }
  }
}
