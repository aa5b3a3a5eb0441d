// The terms that the game's claims are written in. None of this runs, and the code in game.stet
// mustn't share it, or one slip would change both.
part of game

// No puzzle is ever lost or altered, none loses its ✓, and no best train grows.
spec fn keeps_progress(before: [Bench], after: [Bench]) -> Bool {
  after.size == before.size and every index, bench in before {
    identical(after[index].board.puzzle, bench.board.puzzle)
      and if bench.best is some(earlier) {
        after[index].best is some(best) and best.gears.size <= earlier.gears.size
      }
  }
}

spec fn Game.would_mesh(self, gear: Gear) -> Bool {
  @board().refusal(gear) is none and any other in @board().gears { fit(gear, other) is :meshed }
}

// Saves.

spec fn Bench.holds(self, work: Work) -> Bool {
  @board.gears == work.gears
    and if @best is some(best) { work.best == best.gears } else { work.best is none }
}

spec fn Game.holds(self, workshop: Workshop) -> Bool {
  @puzzle_index == workshop.open
    and @benches.size == workshop.puzzles.size
    and every index, bench in @benches { bench.holds(workshop.puzzles[index]) }
}

// Actions.

// The gears that an action leaves on this puzzle's board.
spec fn Game.gears_after(self, action: Action) -> [Gear] {
  gears = @board().gears
  match action {
    :set_down if @board().refusal(@next_gear()) is none => gears + [@next_gear()]
    :lift => gears.filter(gear => not @would_lift(gear))
    :flip if @board().can_flip(@cursor) and not @board().is_flip_of(@board(), @cursor) =>
      @board().gears_flipped(@cursor)
    :clear => []
    :undo if @benches[@puzzle_index].history.last() is some(earlier) => earlier.gears
    :recall_best if @benches[@puzzle_index].best is some(best) => if @board().has_same_gears(best) {
      gears
    } else {
      best.gears
    }
    else => gears
  }
}

spec fn Game.has_gear_here(self) -> Bool {
  any gear in @board().gears { gear.peg == @cursor and gear.layer == @layer }
}

// From a stack, only the gear on this layer is lifted.
spec fn Game.would_lift(self, gear: Gear) -> Bool {
  gear.peg == @cursor and (gear.layer == @layer or not @has_gear_here())
}

spec fn Game.layer_after_flip(self) -> Layer {
  if not @board().can_flip(@cursor) { return @layer }
  match (@board().gear_at(@cursor, :back), @board().gear_at(@cursor, :front)) {
    (some(_), none) => :front
    (none, some(_)) => :back
    else => @layer
  }
}

// Undo steps back through the history, and each other change to the board adds a step to it.
spec fn keeps_history(before: Bench, after: Bench, action: Action) -> Bool {
  if action is :undo and not before.history.is_empty() {
    identical(after.history + [after.board], before.history)
  } else if after.board.gears != before.board.gears {
    identical(after.history, before.history + [before.board])
  } else {
    identical(after.history, before.history)
  }
}

// Undo gives back the board from before any action that changed it, and the history too, so the
// next undo goes back another step. This is only here for its claim.
pub fn undo_takes_back(game: Game, action: Action) -> ProofOnly<Bool> {
  claim result

  var played = copy game
  played.apply(action)
  has_changed = played.benches[game.puzzle_index].board.gears != game.board().gears
  played.apply(:undo)
  proof_only(
    if has_changed and action is not :undo {
      identical(played.board(), game.board())
        and identical(
          played.benches[game.puzzle_index].history,
          game.benches[game.puzzle_index].history,
        )
    }
  )
}
