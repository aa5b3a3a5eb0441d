// Helpers that play the game for the tests.
import ./game { Action, Game }
import ./geometry { Gear, Layer, Peg, Wheel }
import ./puzzle { Hand, Puzzle }
import ./speed { Speed }
import ./workshop { Workshop }

fn moves(from: Peg, to: Peg) -> List<Action> {
  (right, down) = (to.column - from.column, to.row - from.row)
  var actions = List<Action>()
  actions.grow_by(right.abs(), :move(right.sign(), 0))
  actions.grow_by(down.abs(), :move(0, down.sign()))
  actions
}

// The actions that set these gears down, wherever the game's cursor is.
pub fn actions_to_build(game: Game, gears: [Gear]) -> List<Action> {
  var actions = List<Action>(), cursor = game.cursor, layer = game.layer
  for gear in gears {
    actions.extend(moves(cursor, gear.peg))
    if gear.layer != layer { actions.push(:switch_layer) }
    actions.extend([:pick(gear.wheel), :set_down])
    (cursor, layer) = (gear.peg, gear.layer)
  }

  actions
}

// `number` counts from 1, as the screen does.
pub fn game_with(number: Int, gears: [Gear]) -> Game {
  var game = Game.new()
  for _ in 1..number { game.apply(:next_puzzle) }
  with_gears(game, gears)
}

// A board that has nothing but these gears and hands, with the drive under the first gear. The tray
// is left empty but for the spares, so without those no guides are drawn.
pub fn bare_game_with(gears: [Gear], hands: [Hand] = [], spares: [Wheel] = []) -> Game {
  puzzle = Puzzle {
    name: "Bare",
    brief: "",
    drive: gears[0].peg,
    drive_speed: Speed(6),
    hands,
    posts: [],
    tray: gears.map(gear => gear.wheel) + spares,
  }

  with_gears(Game.new([puzzle]), gears)
}

pub fn running(gears: [Gear]) -> Game { after(bare_game_with(gears), [:toggle_drive]) }

fn with_gears(take game: Game, gears: [Gear]) -> Game {
  for action in actions_to_build(game, gears) { game.apply(action) }
  expect game.board().gears == gears
  game
}

pub fn after(take game: Game, actions: [Action]) -> Game {
  for action in actions { game.apply(action) }
  game
}

pub fn with_cursor_on(game: Game, peg: Peg) -> Game { after(game, moves(game.cursor, peg)) }

pub fn working_on(game: Game, layer: Layer) -> Game {
  if game.layer == layer { game } else { after(game, [:switch_layer]) }
}

// The game once its clock has run for about this many more seconds, whatever the time-lapse.
pub fn later(take game: Game, seconds: F64) -> Game {
  micros = (1e6 * seconds / F64(game.time_lapse.factor)).to_int() else panic("that's too long")
  game.pass_time(1us * micros)
  game
}

// The game that a save opens, or none if there's no save. This fails if the save is refused.
pub fn reopened(save: [u8]?) -> Game? { Game.resume(Workshop.decode(try save)) }
