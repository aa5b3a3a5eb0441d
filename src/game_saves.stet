// Turns a game into the workshop that's saved, and checks a loaded one before it becomes a game.
part of game

import ./workshop { Work, Workshop }

// Why a saved workshop couldn't have come from play. A puzzle's number counts from 1.
pub type Flaw = wrong_puzzles | refused_gear(number: Int, reason: Refusal) | false_best(number: Int)

pub Flaw is Shown {
  fn text(self) -> Text {
    match self {
      :wrong_puzzles => "its puzzles aren't those of this game"
      :refused_gear(number, reason) =>
        "puzzle {number} has a gear that can't be set down. {reason.message}"
      :false_best(number) => "the best train of puzzle {number} doesn't solve it"
    }
  }
}

pub fn Game.workshop(self) -> Workshop {
  claim @holds(result)

  puzzles = @benches.map(bench => Work { gears: bench.board.gears, best: bench.best?.gears })
  Workshop { open: @puzzle_index, puzzles }
}

pub fn Game.resume(workshop: Workshop, puzzles: [Puzzle] = catalog.puzzles) -> Game {
  claim if succeeds {
    result.holds(workshop) and result.benches.size == puzzles.size
  }

  claim if succeeds { not result.is_running and result.angles.is_empty() }
  claim if succeeds {
    every index, bench in result.benches {
      identical(bench.board.puzzle, puzzles[index]) and bench.history.is_empty()
    }
  }

  if workshop.puzzles.size != puzzles.size or workshop.open >= puzzles.size {
    fail Flaw.wrong_puzzles
  }

  var benches = List<Bench>()
  for index, work in workshop.puzzles {
    benches.push(Bench.resume(puzzles[index], work, index + 1))
  }

  open(benches, workshop.open)
}

fn Bench.resume(puzzle: Puzzle, work: Work, number: Int) -> Bench {
  claim if succeeds {
    result.holds(work) and identical(result.board.puzzle, puzzle) and result.history.is_empty()
  }

  board = Board.build(puzzle, work.gears) catch reason { fail Flaw.refused_gear(number, reason) }
  gears = work.best else return Bench { board }
  best = Board.build(puzzle, gears) catch reason { fail Flaw.refused_gear(number, reason) }
  if not best.is_solved() { fail Flaw.false_best(number) }
  Bench { board, best }
}
