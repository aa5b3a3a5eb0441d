// A Session runs the view with no terminal.
import ./catalog { puzzles }
import ./playing { actions_to_build }
import ./solutions { solutions }

type Player { game: Game = Game.new(), session: ui.Session = ui.Session.new((80, 24)) }

fn Player.look(edit self) -> Text {
  edit game = @game
  @session.render((edit provider) => with ui.View = edit provider { show(edit game) }).text()
}

fn Player.press(edit self, keys: Str) -> Text {
  _ = @look()
  @session.send_keys(keys)
  @look()
}

fn screen_after(keys: Str) -> Text {
  var player = Player {}
  player.press(keys)
}

fn key_for(action: Action) -> Key {
  if action is :pick(wheel) { return :char(panel.wheel_key(wheel)) }
  (bindings.first_where(binding => binding.1 == action) else panic("an action has no key")).0
}

test "each hand shows what it needs beside what it gets" {
  expect screen_after("").contains("needs ↺ ccw 6 rpm")
    and screen_after("").contains("gets  nothing")
  expect screen_after("nnnn1 lll5 1 ll3 ").contains("gets  ↻ cw 1 rpm")

  too_fast = screen_after("nnnn1 ll3 5 lll1 ")
  expect too_fast.contains("needs ↻ cw 1 rpm") and too_fast.contains("gets  ↻ cw 25 rpm")
  expect not too_fast.contains("✓")
  expect screen_after(" lll ").contains("gets  ↺ ccw 6 rpm")
    and screen_after(" lll ").contains("Second hand ✓")
}

test "every puzzle can be solved from the keyboard, and no text is cut off at 80 by 24" {
  set_time_limit(120s)
  var player = Player {}
  for gears in solutions {
    expect not player.look().contains("…")
    for action in actions_to_build(player.game, gears) {
      player.session.send_event(:key(key_for(action), :plain))
    }

    expect player.look().contains("Press g to start the drive.")

    screen = player.press("g")
    expect screen.contains("Solved!") and not screen.contains("…")
    _ = player.press("n")
  }

  expect player.press("g").contains("Every clock in the workshop")
    and player.look().contains("✓".repeat(puzzles.size))
}

test "a jam is explained" {
  screen = screen_after("nnnnn lll jjjh g")
  expect screen.contains("Locked up!")
    and screen.contains("gets  jammed")
    and screen.count("✗") == 3
}

test "a refusal is explained, and the cursor's axle is described" {
  expect screen_after(" l ").contains("would run into another")
  expect screen_after("nnnn5 1 ")
    .contains("30 teeth at the back, 6 teeth at the front: ↻ cw 15 rpm")
}

test "a terminal that's too small says so, and takes no moves" {
  var player = Player { session: ui.Session.new(each((79, 24), (80, 23))) }
  expect player.press(" ").contains("at least 80 by 24") and player.game.board().gears.is_empty()
  player.session.resize((80, 24))
  expect player.press(" ").contains("18 teeth × 1")
}

test "a screen of any size can be drawn" (columns: u8, rows: u8) {
  var player = Player {
    game: playing.game_with(12, solutions[11]),
    session: ui.Session.new((Int(columns), Int(rows))),
  }

  _ = player.press("gq")
  expect player.session.has_quit()
}

test "the picture moves while the drive turns, and rests when it's stopped or jammed" {
  (keys, should_move) = each((" lll g", true), (" lll gg", false), ("nnnnn lll jjjh g", false))
  var player = Player {}
  before = player.press(keys)
  for _ in 0..5 {
    player.session.advance(frame_time)
    _ = player.look()
  }

  expect (player.look() != before) == should_move
  expect (player.session.next_timeout() is not none) == should_move
}

test "an empty peg says what the held gear would do there" {
  expect screen_after(" lll").contains("Here, 18 teeth at the back would mesh with 1 gear.")
  expect screen_after(" llll").contains("would mesh with nothing.")
  expect screen_after("kkkk").contains("would hang over the edge")
}

test "the help fits on the screen, and keeps keys from the board until it's closed" {
  var player = Player {}
  screen = player.press("? ")
  expect screen.contains("two ways at once")
    and screen.contains("to go back")
    and not screen.contains("…")
  expect player.game.board().gears.is_empty()
  expect not player.press(each("?", "q", "\r")).contains("to go back")
    and not player.session.has_quit()
}

test "no keys can make the screen fail, or lose a gear" (choices: List<u8>) {
  set_time_limit(120s)
  var player = Player { game: playing.game_with(11, solutions[10]) }
  for choice in choices.first_items(20) {
    _ = player.look()
    events = player.session.active_events()
    player.session.send_event(events[choice % events.size])
    board = player.game.board()
    expect Wheel.all.sum(wheel => board.in_tray(wheel)) + board.gears.size == board.puzzle.tray.size
  }
}

test "a key that does nothing says why, and so does an idle gear" {
  expect screen_after("1").contains("no gear of that size")
  expect screen_after("u").contains("nothing to undo")
  expect screen_after("l ").contains("18 teeth at the back: not driven")
}
