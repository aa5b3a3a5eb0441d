// What each key does, and what the screen then says.
import ./catalog { puzzles }
import ./fixtures { at, back, front }
import ./geometry { Gear, Peg }
import ./player { Player, screen_after, shown_time_lapse }
import ./playing { actions_to_build, after, game_with, with_cursor_on }
import ./sight { cells_in }
import ./solutions { solutions }

// The keys.

// The way that the cursor goes on the screen, to the right and down, when a key is pressed twice.
// Once wouldn't go straight up or down, since the rows are staggered.
fn cursor_heading(key: Str) -> (Int, Int) {
  var player = Player {}
  before = player.snapshot().find('[')
  _ = player.press(key.repeat(2))
  after = player.snapshot().find('[')
  ((after.column - before.column).sign(), (after.row - before.row).sign())
}

// These are what a terminal sends for the arrow keys.
test cursor_heading {
  "\x1b[A" => (0, -1)
  "\x1b[B" => (0, 1)
  "\x1b[C" => (1, 0)
  "\x1b[D" => (-1, 0)
  "k"      => (0, -1)
  "j"      => (0, 1)
  "l"      => (1, 0)
  "h"      => (-1, 0)
}

fn game_after(keys: Str) -> Game {
  var player = Player {}
  _ = player.press(keys)
  player.game
}

// The keys are written out as README.md gives them, and aren't looked up in `bindings`.
fn gears_after(keys: Str) -> List<Gear> { game_after(keys).board().gears }

test gears_after {
  " "            => [back(:t18, 4, 4)]
  "\r"           => [back(:t18, 4, 4)]
  "\t "          => [front(:t18, 4, 4)]
  "\t\t "        => [back(:t18, 4, 4)]
  " lll x"       => [back(:t18, 4, 4)]
  " lll hhh\x7f" => [back(:t18, 7, 4)]
  " lll hhhu"    => [back(:t18, 4, 4)]
  " lll c"       => []
  " lll gcb"     => [back(:t18, 4, 4), back(:t18, 7, 4)]
  " lll cb"      => []
  " lll cu"      => [back(:t18, 4, 4), back(:t18, 7, 4)]
}

test "the digits pick the gears, from the smallest to the largest" {
  held = ["1", "2", "3", "4", "5"].map(key => game_after("p{key}").held.teeth)
  expect held == [6, 12, 18, 24, 30]
}

test "a gear that's lifted from the other layer is held, ready to go back there" {
  var player = Player {}
  expect player.press("nnnn5 \t1").contains("front layer")
  expect player.press("x").contains("back layer")
  expect ui.highlighted_text(player.frame()).contains("30 teeth × 1")
  expect player.press(" ").lines()[22].trim_end() == "30 teeth at the back: ↻ cw 15 rpm"
}

test "n and p wrap around" {
  expect screen_after("n").contains("2. Go-Between")
  expect screen_after("p").contains("12. Tower Clock")
  expect screen_after("pn").contains("1. About Face")
}

test "each puzzle has its own changes to undo" {
  var player = Player {}
  screen = player.press(" nu")
  expect screen.contains("2. Go-Between") and screen.contains("There's nothing to undo.")
  expect player.press("p").contains("18 teeth × 1")
  expect player.press("u").contains("18 teeth × 2")
}

test "+ and - change the time-lapse that the panel shows" {
  shown = ["g", "g+", "g==", "g++-", "g-"].filter_map(keys => shown_time_lapse(screen_after(keys)))
  expect shown == [1, 3, 10, 3, 1]
}

test "the time-lapse stops at ×3000, and starts afresh when a puzzle is opened" {
  var player = Player {}
  shown = ["g++++++++", "-", "npg"].filter_map(keys => shown_time_lapse(player.press(keys)))
  expect shown == [3000, 1000, 1]
}

fn key_for(action: Action) -> Key {
  if action is :pick(wheel) { return :char(panel.wheel_key(wheel)) }
  (bindings.first_where(binding => binding.1 == action) else panic("an action has no key")).0
}

test "every puzzle can be solved from the keyboard, and no text is cut off at 80 by 24" {
  set_time_limit(120s)
  var player = Player {}
  for gears in solutions {
    expect not player.look().contains("…")
    for action in actions_to_build(player.game, gears) {
      player.session.send_event(:key(key_for(action), :plain))
    }

    expect player.look().contains("Press g to start the drive.")

    screen = player.press("g")
    expect screen.contains("Solved!") and not screen.contains("…")
    expect screen.contains("best {gears.size} gears")
    _ = player.press("n")
  }

  expect player.press("g").contains("Every clock in the workshop")
    and player.look().contains("✓".repeat(puzzles.size))
}

test "no keys can make the screen fail, or lose a gear" (choices: List<u8>) {
  set_time_limit(120s)
  var player = Player { game: game_with(11, solutions[10]) }
  for choice in choices.first_items(20) {
    _ = player.look()
    events = player.session.active_events()
    player.session.send_event(events[choice % events.size])
    board = player.game.board()
    expect Wheel.all.sum(wheel => board.in_tray(wheel)) + board.gears.size == board.puzzle.tray.size
  }
}

// Flips.

// What the panel says that each hand gets, from the top.
fn Player.hands_get(edit self) -> List<Text> {
  @panel_lines().filter_map(line => line.strip_prefix("gets  ").map(rest => copy rest))
}

test "f flips a lone gear, and u takes that back, with the tray empty throughout" {
  var player = Player {}
  expect player.press(" lll\t ").contains("18 teeth × 0") and player.hands_get() == ["nothing"]

  flipped = player.press("f")
  expect player.hands_get() == ["↺ ccw 6 rpm"] and flipped.contains("Tray  back layer")
  expect flipped.lines()[22].starts_with("That looks right.")
  expect flipped.contains("············") and flipped.contains("18 teeth × 0")

  expect player.press("u").contains("18 teeth × 0") and player.hands_get() == ["nothing"]
  expect player.game.board().gears == [back(:t18, 4, 4), front(:t18, 7, 4)]
}

test "the working layer follows a lone gear, whichever it was before" {
  (once, twice) = (game_after(" \tf"), game_after(" \tff"))
  expect once.board().gears == [front(:t18, 4, 4)] and once.layer == :front
  expect twice.board().gears == [back(:t18, 4, 4)] and twice.layer == :back
}

test "a stack is turned over as one change, and the working layer and the held size stay" {
  var player = Player {}
  expect player.press("nnnn5 1 ").contains("30 teeth at the back, 6 teeth at the front")
  expect player.press("f").contains("6 teeth at the back, 30 teeth at the front")
  expect player.game.layer == :front and player.game.held == :t6
  expect player.press("u").contains("30 teeth at the back, 6 teeth at the front")
}

test "flipping a bare peg, or a stack of one size, leaves nothing more to undo" {
  expect screen_after("f").contains("There's no gear to flip.")
  expect screen_after("fu").contains("nothing to undo")
  expect gears_after("f  fu") == [back(:t18, 4, 4)]
  expect screen_after("f  fu").contains("18 teeth × 1")
  expect gears_after("\t  fu") == [front(:t18, 4, 4)]
}

test "a flip frees the running train, and another locks it up" {
  var player = Player {}
  expect player.press("nnnnn lll jjjh g").contains("Locked up!")

  freed = player.press("f")
  expect freed.contains("Drive running") and player.hands_get() == ["↺ ccw 6 rpm", "nothing"]
  expect not cells_in(player.frame()).any(cell => cell.style.color == palette.jam)
  player.wait(200ms)
  expect player.look() != freed

  locked = player.press("f")
  expect locked.contains("Locked up!") and locked.count("✗") == 3
}

test "a flip that's refused says why" {
  expect screen_after(" l\t f").contains("That gear would run into another on its new layer.")
  expect screen_after("nn1 ll\t2 f").contains("Its teeth would graze another gear's")
}

// The message below the board.

test "a refusal is explained, and the cursor's axle is described" {
  expect screen_after(" l ").contains("would run into another")
  expect screen_after("nnnn5 1 ")
    .contains("30 teeth at the back, 6 teeth at the front: ↻ cw 15 rpm")
}

test "an empty peg says what the held gear would do there" {
  expect screen_after(" lll").contains("Here, 18 teeth at the back would mesh with 1 gear.")
  expect screen_after(" llll").contains("would mesh with nothing.")
  expect screen_after("kkkk").contains("would hang over the edge")
}

test "a key that does nothing says why, and so does an idle gear" {
  expect screen_after("1").contains("no gear of that size")
  expect screen_after("b").contains("Solve this puzzle first.")
  expect screen_after("u").contains("nothing to undo")
  expect screen_after("l ").contains("18 teeth at the back: not driven")
  expect screen_after("nnnnn lll jjjh ").contains("18 teeth at the back: jammed")
}

fn message_at(game: Game, peg: Peg) -> Text {
  var player = Player { game: with_cursor_on(game, peg) }
  copy player.look().lines()[22]
}

test "the cursor on a hand also shows the time for the turn that it needs" {
  (number, peg, needs) = each(
    (12, at(10, 3), "H needs a turn in 12 h"),
    (12, at(7, 7), "M needs a turn in 1 h"),
    (12, at(3, 1), "S needs a turn in 1 min"),
    (8, at(2, 2), "S needs a turn in 20/3 s"),
    (8, at(8, 4), "M needs a turn in 15 s"),
  )

  line = message_at(game_with(number, []), peg)
  expect line.starts_with("Here, 6 teeth at the back would mesh with nothing.")
  expect line.ends_with(needs)
}

test "the time for a hand's turn gives way to a refusal, a jam or a win" {
  expect ["lll", "lll ", " lll "].all(keys => screen_after(keys).contains("a turn in 10 s"))
  expect not screen_after(each("", "ll l ", "lllb", " lll g", "nnnnn lll jjjh g"))
    .contains("a turn")
}

test "the time for a hand's turn fits beside a stack's speed" {
  train = [back(:t12, 5, 7), back(:t6, 7, 6), back(:t18, 8, 4), front(:t12, 8, 4)]
  expect message_at(game_with(8, train), at(8, 4))
    == "18 teeth at the back, 12 teeth at the front: ↻ cw 4 rpm   M needs a turn in 15 s"

  stacked = game_with(8, solutions[7].first_items(4) + [front(:t12, 2, 2)])
  expect message_at(stacked, at(2, 2))
    == "12 teeth at the back, 12 teeth at the front: ↺ ccw 9 rpm     S: a turn in 20/3 s"
}

// The help, and screens of other sizes.

test "the help fits on the screen, and keeps keys from the board until it's closed" {
  var player = Player {}
  screen = player.press("? ")
  expect screen.contains("two ways at once")
    and screen.contains("b    bring back the best train")
    and screen.contains("f             flip a gear or a stack")
    and screen.contains("--save PATH")
    and screen.contains("--no-save")
    and screen.contains("to go back")
    and not screen.contains("…")
  expect player.game.board().gears.is_empty()
  expect not player.press(each("?", "q", "\r")).contains("to go back")
    and not player.session.has_quit()
}

test "Esc closes the help, and the game goes on" {
  var player = Player {}
  expect player.press("?").contains("to go back")
  expect not player.press("\x1b").contains("to go back") and not player.session.has_quit()
  expect player.press(" ").contains("18 teeth × 1")
}

test "a terminal that's too small says so, and takes no moves" {
  var player = Player { session: ui.Session.new(each((79, 24), (80, 23))) }
  expect player.press(" ").contains("at least 80 by 24") and player.game.board().gears.is_empty()
  player.session.resize((80, 24))
  expect player.press(" ").contains("18 teeth × 1")
}

test "a screen of any size can be drawn" (columns: u8, rows: u8) {
  var player = Player {
    game: game_with(12, solutions[11]),
    session: ui.Session.new((Int(columns), Int(rows))),
  }

  _ = player.press("gq")
  expect player.session.has_quit()
}

test "a failed save is shown whatever else is on the screen" {
  var player = Player { is_unsaved: true, session: ui.Session.new(each((80, 24), (40, 10))) }
  screen = player.press(each("p", "?", "u", " lll g", "nnnnn lll jjjh g"))
  expect screen.contains("not saved") and not screen.contains("…")
}
