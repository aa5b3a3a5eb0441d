// The terms that the game's claims are written in. None of this runs, and the code in game.stet
// mustn't share it, or one slip would change both.
part of game

// No puzzle is ever lost or altered, none loses its ✓, and no best train grows.
spec fn keeps_progress(before: [Bench], after: [Bench]) -> Bool {
  after.size == before.size and every index, bench in before {
    identical(after[index].board.puzzle, bench.board.puzzle)
      and if bench.best is some(earlier) {
        after[index].best is some(best) and best.gears.size <= earlier.gears.size
      }
  }
}

spec fn Game.would_mesh(self, gear: Gear) -> Bool {
  @board().refusal(gear) is none and any other in @board().gears { fit(gear, other) is :meshed }
}

// Saves.

spec fn Bench.holds(self, work: Work) -> Bool {
  @board.gears == work.gears
    and if @best is some(best) { work.best == best.gears } else { work.best is none }
}

spec fn Game.holds(self, workshop: Workshop) -> Bool {
  @puzzle_index == workshop.open
    and @benches.size == workshop.puzzles.size
    and every index, bench in @benches { bench.holds(workshop.puzzles[index]) }
}

// Actions.

// The gears that an action leaves on this puzzle's board.
spec fn Game.gears_after(self, action: Action) -> [Gear] {
  gears = @board().gears
  match action {
    :set_down if @board().refusal(@next_gear()) is none => gears + [@next_gear()]
    :lift => gears.filter(gear => not @would_lift(gear))
    :flip if @board().can_flip(@cursor) and not @board().is_flip_of(@board(), @cursor) =>
      @board().gears_flipped(@cursor)
    :clear => []
    :undo if @bench().history.last() is some(earlier) => earlier.gears
    :recall_best if @bench().best is some(best) => if @board().has_same_gears(best) {
      gears
    } else {
      best.gears
    }
    else => gears
  }
}

spec fn Game.has_gear_here(self) -> Bool {
  any gear in @board().gears { gear.peg == @cursor and gear.layer == @layer }
}

// From a stack, only the gear on this layer is lifted.
spec fn Game.would_lift(self, gear: Gear) -> Bool {
  gear.peg == @cursor and (gear.layer == @layer or not @has_gear_here())
}

// The working layer follows only a lone gear.
spec fn Game.layer_after_flip(self) -> Layer {
  if not @board().can_flip(@cursor) { return @layer }
  match (@board().gear_at(@cursor, :back), @board().gear_at(@cursor, :front)) {
    (some(_), none) => :front
    (none, some(_)) => :back
    else => @layer
  }
}

// Undo steps back through the history, and each other change to the board adds a step to it.
spec fn keeps_history(before: Bench, after: Bench, action: Action) -> Bool {
  if action is :undo and not before.history.is_empty() {
    identical(after.history + [after.board], before.history)
  } else if after.board.gears != before.board.gears {
    identical(after.history, before.history + [before.board])
  } else {
    identical(after.history, before.history)
  }
}

// The drive starts only when it's asked to, and stops at a change of puzzle too.
spec fn Game.is_running_after(self, action: Action) -> Bool {
  match action {
    :toggle_drive => not @is_running
    :next_puzzle | :previous_puzzle => false
    else => @is_running
  }
}

spec fn Game.puzzle_after(self, action: Action) -> Int {
  match action {
    :next_puzzle => if @puzzle_index == @benches.size - 1 { 0 } else { @puzzle_index + 1 }
    :previous_puzzle => if @puzzle_index == 0 { @benches.size - 1 } else { @puzzle_index - 1 }
    else => @puzzle_index
  }
}

// Whether the drive is running this puzzle's solved board.
spec fn Game.is_winning(self, index: Int) -> Bool {
  index == @puzzle_index and @is_running and @board().is_solved()
}

// A ✓ is earned when the drive runs a solved board, and in no other way.
spec fn earns_tick_only_by_winning(before: Game, after: Game) -> Bool {
  every index, bench in after.benches {
    (bench.best is not none) == (before.benches[index].best is not none or after.is_winning(index))
  }
}

// That board becomes the best, unless the best so far is as small. Nothing else changes a best.
spec fn keeps_smallest_train(before: Game, after: Game) -> Bool {
  every index, bench in before.benches {
    if after.is_winning(index)
        and not (bench.best is some(best) and best.gears.size <= after.board().gears.size) {
      identical(after.benches[index].best, some(after.board()))
    } else {
      identical(after.benches[index].best, bench.best)
    }
  }
}

// An action changes no puzzle but the open one.
spec fn leaves_other_puzzles(before: Game, after: Game) -> Bool {
  every index, bench in before.benches {
    index == before.puzzle_index or identical(after.benches[index], bench)
  }
}

// No action turns an axle, but a puzzle opens with its hands at twelve.
spec fn turns_no_axle(before: Game, after: Game, action: Action) -> Bool {
  if action is :next_puzzle | :previous_puzzle {
    after.angles.is_empty()
  } else {
    identical(after.angles, before.angles)
  }
}

spec fn keeps_tray(before: Game, after: Game) -> Bool {
  every wheel: Wheel {
    after.board().in_tray(wheel) == before.board().in_tray(wheel)
  }
}

// The gears on every peg but the cursor's are as they were.
spec fn leaves_other_pegs(before: Game, after: Game) -> Bool {
  every gear: Gear {
    if gear.peg != before.cursor {
      after.board().gears.has(gear) == before.board().gears.has(gear)
    }
  }
}

// Undo gives back the board from before any action that changed it, and the history too, so the
// next undo goes back another step. This is only here for its claim.
pub fn undo_takes_back(game: Game, action: Action) -> ProofOnly<Bool> {
  claim result

  var played = copy game
  played.apply(action)
  has_changed = played.benches[game.puzzle_index].board.gears != game.board().gears
  played.apply(:undo)
  proof_only(
    if has_changed and action is not :undo {
      identical(played.board(), game.board())
        and identical(
          played.benches[game.puzzle_index].history,
          game.benches[game.puzzle_index].history,
        )
    }
  )
}
