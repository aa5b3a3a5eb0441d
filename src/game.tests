import ./catalog { puzzles }
import ./fixtures { at, back, front, playable_train }
import ./playing { after, bare_game_with, game_with, running, with_cursor_on, working_on }
import ./solutions { solutions }

test "a puzzle counts as solved once the drive has run it" {
  built = game_with(1, solutions[0])
  expect built.status() == :stopped and not built.progress()[0]
  expect after(built, [:toggle_drive]).status() == :solved

  taken_apart = after(built, [:toggle_drive, :lift])
  expect taken_apart.status() == :turning and taken_apart.progress().count(solved => solved) == 1
}

test "a ✓ outlasts the board that earned it" {
  solved = after(game_with(1, solutions[0]), [:toggle_drive])
  changed = after(solved, [each(Action.undo, :lift, :clear, :toggle_drive, :next_puzzle)])
  expect changed.status() != :solved and changed.progress() == solved.progress()
}

test "a second gear on a peg is stacked, and a third is refused" {
  stacked = after(game_with(5, []), [:pick(:t30), :set_down, :pick(:t6), :set_down])
  expect stacked.board().gears == [back(:t30, 2, 4), front(:t6, 2, 4)] and stacked.layer == :front

  refused = after(stacked, [:set_down])
  expect refused.notice == :refused(:peg_taken) and refused.board().gears.size == 2
  expect after(refused, [:move(1, 0)]).notice is none
}

test "lifting takes this layer's gear first, and holds it" {
  stacked = game_with(5, [back(:t30, 2, 4), front(:t6, 2, 4)])
  expect after(stacked, [:lift]).board().gears == [back(:t30, 2, 4)]
  expect after(stacked, [:lift, :lift, :set_down]).board().gears == [back(:t30, 2, 4)]
  expect after(stacked, [:lift, :lift, :lift]).notice == :nothing_to_lift
}

test "a jam lasts until a gear is lifted from its loop" {
  jammed =
    after(game_with(6, [back(:t18, 3, 3), back(:t18, 6, 3), back(:t18, 5, 6)]), [:toggle_drive])
  expect jammed.status() == :jammed and after(jammed, [:lift]).status() == :turning
}

test "each change can be undone" {
  cleared = after(game_with(2, solutions[1]), [:lift, :clear, :clear])
  expect cleared.board().gears.is_empty()
  expect after(cleared, [:undo, :undo]).board().gears == solutions[1]
  expect after(game_with(2, []), [:undo]).notice == :nothing_to_undo
}

test "each puzzle keeps its gears while another is open" {
  away = after(game_with(1, solutions[0]), [:toggle_drive, :previous_puzzle])
  expect away.puzzle_index == puzzles.size - 1 and away.status() == :stopped
  expect after(away, [:next_puzzle]).board().gears == solutions[0]
}

test "the cursor stops at the edge" {
  expect after(game_with(12, []), [:move(-1, 0), :move(0, -1), :move(0, -1)]).cursor == at(0, 0)
}

test "the clock runs at the time-lapse, and only while the train turns" {
  var game = game_with(12, [back(:t6, 0, 1), back(:t6, 1, 0)])
  game.pass_time(1s)
  drive = at(0, 1)  // It turns once a minute.
  expect game.angle(drive) == 0.0

  game.apply(:toggle_drive)
  game.pass_time(1s)
  game.apply(:faster)
  game.pass_time(1s)
  turned = game.angle(drive)
  expect turned == 10.0 / 60.0 + 30.0 / 60.0 and game.angle(at(1, 0)) == -turned
  expect game.angle(at(2, 0)) == 0.0

  game = after(game, [:move(-1, 0), :set_down])
  game.pass_time(1s)
  expect game.status() == :jammed and game.angle(drive) == turned
}

test "a size that the puzzle doesn't have can't be picked" {
  game = after(game_with(1, []), [:pick(:t6)])
  expect game.held == :t18 and game.notice == :not_in_puzzle
}

test "the marked pegs are the ones where the held gear would mesh" {
  game = game_with(4, [back(:t6, 4, 6)])
  expect game.meshing_pegs() == [at(3, 5), at(4, 5), at(3, 6), at(5, 6), at(3, 7), at(4, 7)]

  // The posts leave no room for a larger one on the right.
  expect after(game, [:pick(:t12)]).meshing_pegs() == [at(4, 4), at(2, 5), at(2, 7), at(4, 8)]
  expect after(game, [:switch_layer]).meshing_pegs().is_empty()
}

test "there's no outline of a gear that has run out" {
  game = after(game_with(3, []), [:pick(:t12), :set_down, :move(1, 0)])
  expect game.preview() is none and after(game, [:pick(:t6)]).preview() == back(:t6, 3, 4)
}

test "each puzzle starts at the least time-lapse that turns its drive or a hand at 5 rpm" {
  factors = puzzles.map(puzzle => Game.new([puzzle]).time_lapse.factor)
  expect factors == [1, 1, 1, 3, 1, 1, 10, 1, 300, 3, 10, 10]
}

test "a smaller train becomes the best only once the drive runs it" {
  won = after(game_with(10, solutions[9] + [back(:t6, 11, 0)]), [:toggle_drive])
  expect won.best_size() == 12

  trimmed = after(won, [:toggle_drive, :lift])
  expect trimmed.best_size() == 12 and after(trimmed, [:toggle_drive]).best_size() == 11
  expect after(trimmed, [:next_puzzle]).best_size() is none
}

test "a tie keeps the earlier train" {
  won = after(game_with(1, solutions[0]), [:toggle_drive, :clear])
  tied = after(won, playing.actions_to_build(won, [front(:t18, 4, 4), front(:t18, 7, 4)]))
  expect tied.status() == :solved and after(tied, [:recall_best]).board().gears == solutions[0]
}

test "the best train comes back as one change, and leaves the drive as it is" {
  drive = List.filled(each(1, 2), Action.toggle_drive)
  changed = after(game_with(5, solutions[4]), drive + [Action.undo, :undo, :undo])
  recalled = after(changed, [:recall_best, :recall_best])
  expect recalled.board().gears == solutions[4] and recalled.is_running == changed.is_running
  expect after(recalled, [:undo]).board().gears == changed.board().gears
}

test "a board that's the best train, built in another order, isn't replaced" {
  won = after(game_with(1, solutions[0]), [:toggle_drive, :clear])
  rebuilt = after(won, playing.actions_to_build(won, solutions[0].reversed()))
  expect after(rebuilt, [:recall_best, :undo]).board().gears == [back(:t18, 7, 4)]
}

test "a flip is refused whole if a gear wouldn't fit on its new layer" {
  (gears, reason): (List<Gear>, Refusal) = each(
    ([front(:t18, 3, 4), back(:t6, 4, 4)], :overlaps),
    ([back(:t6, 2, 4), front(:t12, 4, 4)], :grazes),
    ([back(:t6, 3, 4), back(:t6, 4, 4), front(:t18, 4, 4)], :overlaps),
    ([front(:t6, 2, 4), front(:t6, 4, 4), back(:t12, 4, 4)], :grazes),
  )

  game = working_on(bare_game_with(gears), each(Layer.all))
  expect after(game, [:flip]) == Game { ..game, notice: :flip_refused(reason) }
}

test "a flip gives the board that could be built with that peg's layers traded" (
  seed: u64,
  choice: u8,
  layer: Layer,
) {
  gears = playable_train(seed)
  peg = gears[choice % gears.size].peg
  traded = gears.map(gear => {
    is_in_front = (gear.layer is :front) != (gear.peg == peg)
    Gear { ..gear, layer: if is_in_front { :front } else { :back } }
  })

  game = with_cursor_on(working_on(running(gears), layer), peg)
  expected = Board.build(game.board().puzzle, traded) catch _ { game.board() }
  expect Set.of(after(game, [:flip]).board().gears) == Set.of(expected.gears)
}
