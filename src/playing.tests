// Helpers that play the game for the tests.
import ./game { Action, Game }
import ./geometry { Gear }

// The actions that set these gears down, wherever the game's cursor is.
pub fn actions_to_build(game: Game, gears: [Gear]) -> List<Action> {
  var actions = List<Action>(), cursor = game.cursor, layer = game.layer
  for gear in gears {
    (right, down) = (gear.peg.column - cursor.column, gear.peg.row - cursor.row)
    actions.grow_by(right.abs(), :move(right.sign(), 0))
    actions.grow_by(down.abs(), :move(0, down.sign()))
    if gear.layer != layer { actions.push(:switch_layer) }
    actions.extend([:pick(gear.wheel), :set_down])
    (cursor, layer) = (gear.peg, gear.layer)
  }

  actions
}

// `number` counts from 1, as the screen does.
pub fn game_with(number: Int, gears: [Gear]) -> Game {
  var game = Game.new()
  for _ in 1..number { game.apply(:next_puzzle) }
  for action in actions_to_build(game, gears) { game.apply(action) }
  expect game.board().gears == gears
  game
}
