// The state of play, and what the tinkerer can do to it. This knows nothing about the screen.
part game_saves, game_specs

import ./board { Board, Refusal }
import ./catalog
import ./geometry { Gear, Layer, Peg, Wheel, all_pegs, fit }
import ./puzzle { Puzzle }
import ./time_lapse { TimeLapse }

pub type Step = Int where -1 <= it <= 1

pub type Action =
  | move(Step, Step)  // right, and down
  | pick(Wheel)
  | set_down
  | lift
  | flip
  | switch_layer
  | undo
  | clear
  | recall_best
  | toggle_drive
  | faster
  | slower
  | next_puzzle
  | previous_puzzle
  | toggle_help

// Why the last action did nothing.
pub type Notice =
  | refused(Refusal)
  | flip_refused(Refusal)
  | not_in_puzzle
  | nothing_to_lift
  | nothing_to_flip
  | nothing_to_undo
  | no_best

pub type Status = stopped | turning | jammed | solved

// One puzzle's work, which is kept while the tinkerer tries another.
// It has its ✓ if it has a best train.
type Bench { board: Board, history: List<Board> = [], best: Board? = none }
  // Undo can't bring in another puzzle's tray or goal.
  claim every earlier in @history { identical(earlier.puzzle, @board.puzzle) }
  claim if @best is some(best) { identical(best.puzzle, @board.puzzle) and best.is_solved() }

// A tie keeps the earlier train.
fn Bench.keep_if_best(edit self) {
  proved require @board.is_solved()

  is_smallest = @best.map(best => @board.gears.size < best.gears.size) else true
  if is_smallest { @best = @board }
}

pub type Game {
  benches: List<Bench>,
  pub readonly puzzle_index: Size = 0,
  pub readonly cursor: Peg,
  pub readonly layer: Layer = :back,
  pub readonly held: Wheel,
  pub readonly is_running: Bool = false,
  pub readonly time_lapse: TimeLapse,
  angles: Map<Peg, F64> = Map(),  // of the axles that have turned since this puzzle was opened
  pub readonly is_help_open: Bool = false,
  pub readonly notice: Notice? = none,
} where puzzle_index < benches.size
  claim every method { keeps_progress(old @benches, @benches) }

pub fn Game.new(puzzles: [Puzzle] = catalog.puzzles) -> Game {
  require not puzzles.is_empty()
  claim result.puzzle_index == 0 and not result.is_running and result.angles.is_empty()
  claim result.benches.size == puzzles.size
  claim every index, bench in result.benches {
    identical(bench.board.puzzle, puzzles[index])
      and bench.board.gears.is_empty()
      and bench.history.is_empty()
      and bench.best is none
  }

  open(puzzles.map(puzzle => Bench { board: Board(puzzle) }), 0)
}

fn open(take benches: List<Bench>, puzzle_index: Size) -> Game {
  puzzle = benches[puzzle_index].board.puzzle
  time_lapse = TimeLapse.suited_to(puzzle)
  Game { benches, puzzle_index, cursor: puzzle.drive, held: puzzle.tray[0], time_lapse }
}

// The open puzzle's bench. It's lent only to read, since Game's claim couldn't cover an edit.
fn Game.bench(self) -> read Bench { @benches[@puzzle_index] }

pub fn Game.board(self) -> read Board { @bench().board }

// How far the axle on this peg has turned, in turns clockwise.
pub fn Game.angle(self, peg: Peg) -> F64 { @angles.get(peg) else 0.0 }

// How many gears the open puzzle's best train has.
pub fn Game.best_size(self) -> Int? { @bench().best.map(best => best.gears.size) }

// Whether each puzzle has its ✓.
pub fn Game.progress(self) -> List<Bool> {
  claim result.size == @benches.size
  claim every index, bench in @benches { result[index] == (bench.best is not none) }

  @benches.map(bench => bench.best is not none)
}

pub fn Game.status(self) -> Status {
  claim (result is :solved) == (@is_running and @board().is_solved())
  claim (result is :stopped) == not @is_running
  claim (result is :jammed) == (@is_running and @board().speeds() is none)

  if not @is_running { return :stopped }
  if @board().speeds() is none { return :jammed }
  if @board().is_solved() { :solved } else { :turning }
}

// The gear that `set_down` would try. If this layer is taken at the cursor, that's a stack.
pub fn Game.next_gear(self) -> Gear {
  claim result.peg == @cursor and result.wheel == @held
  claim (result.layer != @layer) == @has_gear_here()

  is_taken = @board().gear_at(@cursor, @layer) is not none
  Gear { peg: @cursor, layer: if is_taken { @layer.other() } else { @layer }, wheel: @held }
}

// The gear to show in outline. There's none if the tray has run out of the held size, or if that
// size is at the cursor, so that a gear can be seen right after it's set down.
pub fn Game.preview(self) -> Gear? {
  is_under_cursor = @board().gears.any(gear => gear.peg == @cursor and gear.wheel == @held)
  if is_under_cursor or @board().in_tray(@held) == 0 { none } else { @next_gear() }
}

// The pegs where the held gear could be set down on this layer, and would mesh.
pub fn Game.meshing_pegs(self) -> List<Peg> {
  claim every peg: Peg {
    result.has(peg) == @would_mesh(Gear { peg, layer: @layer, wheel: @held })
  }

  all_pegs().filter(peg => {
    gear = Gear { peg, layer: @layer, wheel: @held }
    @board().partners(gear) > 0 and @board().refusal(gear) is none
  })
}

pub fn Game.apply(edit self, action: Action) {
  claim @benches[old @puzzle_index].board.gears == (old self).gears_after(action)
  claim keeps_history((old self).bench(), @benches[old @puzzle_index], action)
  claim @is_running == (old self).is_running_after(action)
  claim @puzzle_index == (old self).puzzle_after(action)
  claim earns_tick_only_by_winning(old self, self)
  claim keeps_smallest_train(old self, self)
  claim leaves_other_puzzles(old self, self)
  claim turns_no_axle(old self, self, action)

  claim if action is :flip { keeps_tray(old self, self) }
  claim if action is :flip { leaves_other_pegs(old self, self) }
  claim if action is :flip {
    @cursor == old @cursor and @held == old @held and @layer == (old self).layer_after_flip()
  }

  @notice = none
  @perform(action)

  // Any action can win, since gears can be moved while the drive runs.
  if @status() is :solved { @benches[@puzzle_index].keep_if_best() }
}

fn Game.perform(edit self, action: Action) {
  match action {
    :move(right, down) => @cursor = @cursor.step(right, down) else @cursor
    :pick(wheel) => @pick(wheel)
    :set_down => @set_down()
    :lift => @lift()
    :flip => @flip()
    :switch_layer => @layer = @layer.other()
    :undo => @undo()
    :clear => @clear()
    :recall_best => @recall_best()
    :toggle_drive => @is_running = not @is_running
    :faster => @time_lapse = @time_lapse.faster()
    :slower => @time_lapse = @time_lapse.slower()
    :toggle_help => @is_help_open = not @is_help_open
    :next_puzzle => self = open(@benches, (@puzzle_index + 1) % @benches.size)
    :previous_puzzle => self = open(@benches, (@puzzle_index - 1).floor_mod(@benches.size))
  }
}

pub fn Game.is_moving(self) -> Bool { @status() is :turning | :solved }

pub fn Game.pass_time(edit self, real_time: Duration) {
  // Time changes nothing but the animation, so neither does the time-lapse.
  claim identical(self, Game { ..old self, angles: @angles })
  claim every peg: Peg {
    if @is_running and @board().speeds() is some(speeds) and speeds.get(peg) is some(speed) {
      identical(@angle(peg), (old self).angle(peg) + speed.turns_in(real_time * @time_lapse.factor))
    } else {
      identical(@angle(peg), (old self).angle(peg))
    }
  }

  if @is_running and @board().speeds() is some(speeds) {
    for peg, speed in speeds {
      @angles[peg] = @angle(peg) + speed.turns_in(real_time * @time_lapse.factor)
    }
  }
}

fn Game.pick(edit self, wheel: Wheel) {
  if @board().puzzle.tray.has(wheel) { @held = wheel } else { @notice = :not_in_puzzle }
}

fn Game.set_down(edit self) {
  gear = @next_gear()
  var board = copy @board()
  board.set_down(gear) catch reason {
    @notice = :refused(reason)
    return
  }

  @change_to(board)
  @layer = gear.layer
}

// The lifted gear stays in hand, ready to go down on the same layer somewhere else.
fn Game.lift(edit self) {
  claim @board().gears == (old self).gears_after(:lift)

  var board = copy @board()
  gear = board.gear_at(@cursor, @layer) else board.gear_at(@cursor, @layer.other()) else {
    @notice = :nothing_to_lift
    return
  }

  board.lift(gear)
  @change_to(board)
  (@held, @layer) = (gear.wheel, gear.layer)
}

// The working layer follows a lone gear, and stays as it is for a stack.
fn Game.flip(edit self) {
  claim @board().gears == (old self).gears_after(:flip)
  claim @layer == (old self).layer_after_flip()
  claim keeps_history((old self).bench(), @bench(), :flip)
  claim every wheel: Wheel { @board().in_tray(wheel) == (old self).board().in_tray(wheel) }

  (front, back) = (@board().gear_at(@cursor, :front), @board().gear_at(@cursor, :back))
  gear = front else back else {
    @notice = :nothing_to_flip
    return
  }

  board = @board().flipped(@cursor) catch reason {
    @notice = :flip_refused(reason)
    return
  }

  is_stack = front is not none and back is not none
  if not is_stack { @layer = gear.flipped().layer }
  if not @board().has_same_gears(board) { @change_to(board) }
}

fn Game.clear(edit self) {
  if @board().gears.is_empty() {
    @notice = :nothing_to_lift
  } else {
    @change_to(Board(@board().puzzle))
  }
}

fn Game.recall_best(edit self) {
  best = @bench().best else {
    @notice = :no_best
    return
  }

  if not @board().has_same_gears(best) { @change_to(best) }
}

fn Game.change_to(edit self, take board: Board) {
  proved require identical(board.puzzle, @board().puzzle)

  edit bench = @benches[@puzzle_index]
  bench.history.push(replace(edit bench.board, board))
}

fn Game.undo(edit self) {
  edit bench = @benches[@puzzle_index]
  if bench.history.pop() is some(earlier) {
    bench.board = earlier
  } else {
    @notice = :nothing_to_undo
  }
}
