// The state of play, and what the tinkerer can do to it. This knows nothing about the screen.
part game_saves, game_specs

import ./board { Board, Refusal }
import ./catalog
import ./geometry { Gear, Layer, Peg, Wheel, all_pegs, fit }
import ./puzzle { Puzzle }
import ./time_lapse { TimeLapse }

pub type Step = Int where -1 <= it <= 1

pub type Action =
  | move(Step, Step)  // right, and down
  | pick(Wheel)
  | set_down
  | lift
  | flip
  | switch_layer
  | undo
  | clear
  | recall_best
  | toggle_drive
  | faster
  | slower
  | next_puzzle
  | previous_puzzle
  | toggle_help

// Why the last action did nothing.
pub type Notice =
  | refused(Refusal)
  | flip_refused(Refusal)
  | not_in_puzzle
  | nothing_to_lift
  | nothing_to_flip
  | nothing_to_undo
  | no_best

pub type Status = stopped | turning | jammed | solved

// One puzzle's work, which is kept while the tinkerer tries another.
// It has its ✓ if it has a best train.
type Bench { board: Board, history: List<Board> = [], best: Board? = none }
  // Undo can't bring in another puzzle's tray or goal.
  claim every earlier in @history { identical(earlier.puzzle, @board.puzzle) }
  claim if @best is some(best) { identical(best.puzzle, @board.puzzle) and best.is_solved() }

pub type Game {
  benches: List<Bench>,
  pub readonly puzzle_index: Size = 0,
  pub readonly cursor: Peg,
  pub readonly layer: Layer = :back,
  pub readonly held: Wheel,
  pub readonly is_running: Bool = false,
  pub readonly time_lapse: TimeLapse,
  angles: Map<Peg, F64> = Map(),  // of the axles that have turned since this puzzle was opened
  pub readonly is_help_open: Bool = false,
  pub readonly notice: Notice? = none,
} where puzzle_index < benches.size
  claim every method { keeps_progress(old @benches, @benches) }

pub fn Game.new(puzzles: [Puzzle] = catalog.puzzles) -> Game {
  require not puzzles.is_empty()
  claim result.puzzle_index == 0 and not result.is_running and result.angles.is_empty()
  claim result.benches.size == puzzles.size
  claim every index, bench in result.benches {
    identical(bench.board.puzzle, puzzles[index])
      and bench.board.gears.is_empty()
      and bench.history.is_empty()
      and bench.best is none
  }

  open(puzzles.map(puzzle => Bench { board: Board(puzzle) }), 0)
}

fn open(take benches: List<Bench>, puzzle_index: Size) -> Game {
  puzzle = benches[puzzle_index].board.puzzle
  time_lapse = TimeLapse.suited_to(puzzle)
  Game { benches, puzzle_index, cursor: puzzle.drive, held: puzzle.tray[0], time_lapse }
}

pub fn Game.board(self) -> read Board { @benches[@puzzle_index].board }

// How far the axle on this peg has turned, in turns clockwise.
pub fn Game.angle(self, peg: Peg) -> F64 { @angles.get(peg) else 0.0 }

// How many gears the open puzzle's best train has.
pub fn Game.best_size(self) -> Int? { @benches[@puzzle_index].best.map(best => best.gears.size) }

// Whether each puzzle has its ✓.
pub fn Game.progress(self) -> List<Bool> {
  claim result.size == @benches.size
  claim every index, bench in @benches { result[index] == (bench.best is not none) }

  @benches.map(bench => bench.best is not none)
}

pub fn Game.status(self) -> Status {
  claim (result is :solved) == (@is_running and @board().is_solved())
  claim (result is :stopped) == not @is_running
  claim (result is :jammed) == (@is_running and @board().speeds() is none)

  if not @is_running { return :stopped }
  if @board().speeds() is none { return :jammed }
  if @board().is_solved() { :solved } else { :turning }
}

// The gear that `set_down` would try. If this layer is taken at the cursor, that's a stack.
pub fn Game.next_gear(self) -> Gear {
  claim result.peg == @cursor and result.wheel == @held
  claim (result.layer != @layer) == @has_gear_here()

  is_taken = @board().gear_at(@cursor, @layer) is not none
  Gear { peg: @cursor, layer: if is_taken { @layer.other() } else { @layer }, wheel: @held }
}

// The gear to show in outline. There's none right after one is set down, so that it can be seen.
pub fn Game.preview(self) -> Gear? {
  is_under_cursor = @board().gears.any(gear => gear.peg == @cursor and gear.wheel == @held)
  if is_under_cursor or @board().in_tray(@held) == 0 { none } else { @next_gear() }
}

// The pegs where the held gear could be set down on this layer, and would mesh.
pub fn Game.meshing_pegs(self) -> List<Peg> {
  claim every peg: Peg {
    result.has(peg) == @would_mesh(Gear { peg, layer: @layer, wheel: @held })
  }

  all_pegs().filter(peg => {
    gear = Gear { peg, layer: @layer, wheel: @held }
    @board().partners(gear) > 0 and @board().refusal(gear) is none
  })
}

pub fn Game.apply(edit self, action: Action) {
  // A ✓ is earned when the drive runs a solved board, and in no other way.
  claim every index, bench in @benches {
    (bench.best is not none)
      == ((old @benches)[index].best is not none
        or (index == @puzzle_index and @is_running and @board().is_solved()))
  }

  // That board becomes the best, unless the best so far is as small. Nothing else changes a best.
  claim every index, bench in old @benches {
    if index == @puzzle_index
        and @is_running
        and @board().is_solved()
        and not (bench.best is some(best) and best.gears.size <= @board().gears.size) {
      identical(@benches[index].best, some(@board()))
    } else {
      identical(@benches[index].best, bench.best)
    }
  }

  // An action changes no puzzle but the open one.
  claim every index, bench in old @benches {
    index == old @puzzle_index or identical(@benches[index], bench)
  }

  claim @benches[old @puzzle_index].board.gears == (old self).gears_after(action)
  claim keeps_history((old @benches)[old @puzzle_index], @benches[old @puzzle_index], action)

  // The drive starts only when it's asked to, and stops at a change of puzzle too.
  claim @is_running == match action {
    :toggle_drive => not old @is_running
    :next_puzzle | :previous_puzzle => false
    else => old @is_running
  }

  claim @puzzle_index == match action {
    :next_puzzle => if old @puzzle_index == @benches.size - 1 { 0 } else { old @puzzle_index + 1 }
    :previous_puzzle => if old @puzzle_index == 0 {
      @benches.size - 1
    } else {
      old @puzzle_index - 1
    }
    else => old @puzzle_index
  }

  // A flip never changes the tray, or the gears on any other peg.
  claim if action is :flip {
    every wheel: Wheel { @board().in_tray(wheel) == (old self).board().in_tray(wheel) }
  }

  claim every gear: Gear {
    if action is :flip and gear.peg != old @cursor {
      @board().gears.has(gear) == (old self).board().gears.has(gear)
    }
  }

  // It leaves the cursor and the held size, and the working layer follows only a lone gear.
  claim if action is :flip {
    @cursor == old @cursor and @held == old @held and @layer == (old self).layer_after_flip()
  }

  // No action turns an axle, but a puzzle opens with its hands at twelve.
  claim if action is :next_puzzle | :previous_puzzle {
    @angles.is_empty()
  } else {
    identical(@angles, old @angles)
  }

  @notice = none
  match action {
    :move(right, down) => @cursor = @cursor.step(right, down) else @cursor
    :pick(wheel) => @pick(wheel)
    :set_down => @set_down()
    :lift => @lift()
    :flip => @flip()
    :switch_layer => @layer = @layer.other()
    :undo => @undo()
    :clear => @clear()
    :recall_best => @recall_best()
    :toggle_drive => @is_running = not @is_running
    :faster => @time_lapse = @time_lapse.faster()
    :slower => @time_lapse = @time_lapse.slower()
    :toggle_help => @is_help_open = not @is_help_open
    :next_puzzle => self = open(@benches, (@puzzle_index + 1) % @benches.size)
    :previous_puzzle => self = open(@benches, (@puzzle_index - 1).floor_mod(@benches.size))
  }

  if @status() is :solved {
    edit bench = @benches[@puzzle_index]
    is_smallest = bench.best.map(best => bench.board.gears.size < best.gears.size) else true
    if is_smallest { bench.best = bench.board }
  }
}

pub fn Game.is_moving(self) -> Bool { @status() is :turning | :solved }

pub fn Game.pass_time(edit self, real_time: Duration) {
  // Time changes nothing but the animation, so neither does the time-lapse.
  claim identical(self, Game { ..old self, angles: @angles })
  claim every peg: Peg {
    if @is_running and @board().speeds() is some(speeds) and speeds.get(peg) is some(speed) {
      identical(@angle(peg), (old self).angle(peg) + speed.turns_in(real_time * @time_lapse.factor))
    } else {
      identical(@angle(peg), (old self).angle(peg))
    }
  }

  if @is_running and @board().speeds() is some(speeds) {
    for peg, speed in speeds {
      @angles[peg] = @angle(peg) + speed.turns_in(real_time * @time_lapse.factor)
    }
  }
}

fn Game.pick(edit self, wheel: Wheel) {
  if @board().puzzle.tray.has(wheel) { @held = wheel } else { @notice = :not_in_puzzle }
}

fn Game.set_down(edit self) {
  gear = @next_gear()
  var board = copy @board()
  board.set_down(gear) catch reason {
    @notice = :refused(reason)
    return
  }

  @change_to(board)
  @layer = gear.layer
}

// The lifted gear stays in hand, ready to go down on the same layer somewhere else.
fn Game.lift(edit self) {
  claim @board().gears == (old self).gears_after(:lift)

  var board = copy @board()
  gear = board.gear_at(@cursor, @layer) else board.gear_at(@cursor, @layer.other()) else {
    @notice = :nothing_to_lift
    return
  }

  board.lift(gear)
  @change_to(board)
  (@held, @layer) = (gear.wheel, gear.layer)
}

// The working layer follows a lone gear, and stays as it is for a stack.
fn Game.flip(edit self) {
  claim @board().gears == (old self).gears_after(:flip)
  claim @layer == (old self).layer_after_flip()
  claim keeps_history((old @benches)[@puzzle_index], @benches[@puzzle_index], :flip)
  claim every wheel: Wheel { @board().in_tray(wheel) == (old self).board().in_tray(wheel) }

  (front, back) = (@board().gear_at(@cursor, :front), @board().gear_at(@cursor, :back))
  if front is none and back is none {
    @notice = :nothing_to_flip
    return
  }

  board = @board().flipped(@cursor) catch reason {
    @notice = :flip_refused(reason)
    return
  }

  if back is none { @layer = :back }
  if front is none { @layer = :front }
  if not @board().has_same_gears(board) { @change_to(board) }
}

fn Game.clear(edit self) {
  if @board().gears.is_empty() {
    @notice = :nothing_to_lift
  } else {
    @change_to(Board(@board().puzzle))
  }
}

fn Game.recall_best(edit self) {
  best = @benches[@puzzle_index].best else {
    @notice = :no_best
    return
  }

  if not @board().has_same_gears(best) { @change_to(best) }
}

fn Game.change_to(edit self, take board: Board) {
  proved require identical(board.puzzle, @board().puzzle)

  edit bench = @benches[@puzzle_index]
  bench.history.push(replace(edit bench.board, board))
}

fn Game.undo(edit self) {
  edit bench = @benches[@puzzle_index]
  if bench.history.pop() is some(earlier) {
    bench.board = earlier
  } else {
    @notice = :nothing_to_undo
  }
}
