import ./catalog { puzzles }
import ./fixtures { at, back, front, playable_train }
import ./geometry { Gear, Peg, fit }
import ./player { Player, screen_after, shown_time_lapse }
import ./playing { actions_to_build, after, bare_game_with, game_with, with_cursor_on }
import ./puzzle { Hand, HandKind }
import ./sight { cells_in }
import ./solutions { solutions }
import ./speed { Speed }

fn key_for(action: Action) -> Key {
  if action is :pick(wheel) { return :char(panel.wheel_key(wheel)) }
  (bindings.first_where(binding => binding.1 == action) else panic("an action has no key")).0
}

// The way that the cursor goes on the screen, to the right and down, when a key is pressed twice.
// Once wouldn't go straight up or down, since the rows are staggered.
fn cursor_heading(key: Str) -> (Int, Int) {
  var player = Player {}
  before = player.snapshot().find('[')
  _ = player.press(key.repeat(2))
  after = player.snapshot().find('[')
  ((after.column - before.column).sign(), (after.row - before.row).sign())
}

// These are what a terminal sends for the arrow keys.
test cursor_heading {
  "\x1b[A" => (0, -1)
  "\x1b[B" => (0, 1)
  "\x1b[C" => (1, 0)
  "\x1b[D" => (-1, 0)
  "k"      => (0, -1)
  "j"      => (0, 1)
  "l"      => (1, 0)
  "h"      => (-1, 0)
}

fn game_after(keys: Str) -> Game {
  var player = Player {}
  _ = player.press(keys)
  player.game
}

// The keys are written out as README.md gives them, and aren't looked up in `bindings`.
fn gears_after(keys: Str) -> List<Gear> { game_after(keys).board().gears }

test gears_after {
  " "            => [back(:t18, 4, 4)]
  "\r"           => [back(:t18, 4, 4)]
  "\t "          => [front(:t18, 4, 4)]
  "\t\t "        => [back(:t18, 4, 4)]
  " lll x"       => [back(:t18, 4, 4)]
  " lll hhh\x7f" => [back(:t18, 7, 4)]
  " lll hhhu"    => [back(:t18, 4, 4)]
  " lll c"       => []
  " lll gcb"     => [back(:t18, 4, 4), back(:t18, 7, 4)]
  " lll cb"      => []
  " lll cu"      => [back(:t18, 4, 4), back(:t18, 7, 4)]
}

test "the digits pick the gears, from the smallest to the largest" {
  held = ["1", "2", "3", "4", "5"].map(key => game_after("p{key}").held.teeth)
  expect held == [6, 12, 18, 24, 30]
}

test "n and p wrap around" {
  expect screen_after("n").contains("2. Go-Between")
  expect screen_after("p").contains("12. Tower Clock")
  expect screen_after("pn").contains("1. About Face")
}

test "+ and - change the time-lapse that the panel shows" {
  shown = ["g", "g+", "g==", "g++-", "g-"].filter_map(keys => shown_time_lapse(screen_after(keys)))
  expect shown == [1, 3, 10, 3, 1]
}

test "each hand shows what it needs beside what it gets" {
  expect screen_after("").contains("needs ↺ ccw 6 rpm")
    and screen_after("").contains("gets  nothing")
  expect screen_after("nnnn1 lll5 1 ll3 ").contains("gets  ↻ cw 1 rpm")

  too_fast = screen_after("nnnn1 ll3 5 lll1 ")
  expect too_fast.contains("needs ↻ cw 1 rpm") and too_fast.contains("gets  ↻ cw 25 rpm")
  expect not too_fast.contains("✓")
  expect screen_after(" lll ").contains("gets  ↺ ccw 6 rpm")
    and screen_after(" lll ").contains("Second hand ✓")
}

fn in_words(speed: Speed) -> Text {
  way = if speed.turns < 0 { "↺ ccw" } else { "↻ cw" }
  size = speed.turns.abs()
  if speed.minutes == 1 { "{way} {size}" } else { "{way} {size}/{speed.minutes}" }
}

// The pegs that a chain of meshes joins to the drive.
fn joined_to_drive(gears: [Gear], drive: Peg) -> Set<Peg> {
  var joined = Set.of([drive])
  for _ in gears {
    for gear in gears {
      if gears.any(other => joined.has(other.peg) and fit(gear, other) is :meshed) {
        joined.add(gear.peg)
      }
    }
  }

  joined
}

// The hands are on the last three gears, and the cursor is on the last, which may be a stray one.
// Many of the gears turn at 6 rpm, one way or the other.
test "the panel and the message tell the truth about any train" (
  seed: u64,
  stray: Gear?,
  is_running: Bool,
) {
  var gears = playable_train(seed)
  if stray is some(gear)
      and gear.is_within_edge()
      and gears.all(other => fit(gear, other) is :apart) {
    gears.push(gear)
  }

  joined = joined_to_drive(gears, gears[0].peg)
  var hands = List<Hand>()
  for index, gear in gears.last_items(3) {
    hands.push(Hand { kind: HandKind.all[index], peg: gear.peg, needs: Speed([-6, 6, 2][index]) })
  }

  var player = Player { game: bare_game_with(gears, hands.first_items(1 + Int(seed % 3))) }
  screen = player.press(if is_running { "g" } else { "" })
  (lines, board) = (player.panel_lines(), player.game.board())
  speeds = board.speeds()
  for hand in board.puzzle.hands {
    top = lines.find_where(line => line.contains(hand.kind.title)) else panic("a hand isn't shown")
    speed = speeds?.get(hand.peg)
    gets = speed.map(turning => in_words(turning))
      else if joined.has(hand.peg) { "jammed" } else { "nothing" }
    expect lines[top].ends_with("✓") == (speed == hand.needs)
    expect lines[top + 1] == "needs {in_words(hand.needs)} rpm"
    expect lines[top + 2].trim_suffix(" rpm") == "gets  {gets}"
  }

  state = if not is_running {
    "stopped"
  } else if speeds is none {
    "locked up"
  } else {
    "running ×1"
  }

  expect lines[3..5] == ["D Drive {state}", "turns ↻ cw 6 rpm"]
  expect screen.contains("Locked up!") == (is_running and speeds is none)
  expect screen.contains("Solved!") == (is_running and board.is_solved())
  expect screen.contains("That looks right") == (not is_running and board.is_solved())
  if not is_running and not board.is_solved() {
    is_joined = joined.has(player.game.cursor)
    expect screen.contains(": not driven") == not is_joined
    expect screen.contains(": jammed") == (is_joined and speeds is none)
  }
}

test "one right hand of two isn't called a solution" {
  expect not screen_after("nnnnn lll ").contains("looks right")
  expect not screen_after("nnnnn lll g").contains("Solved!")
  expect screen_after("nnnnn lll ").count("✓") == 1
}

test "the tray shows the layer, the held gear and how many of each size are left" {
  var player = Player {}
  _ = player.press("nnnn5 1 3")
  tray = player.panel_lines().filter(line => line.contains("layer") or line.contains("teeth ×"))
  expect tray == ["Tray  front layer", "1   6 teeth × 1", "3  18 teeth × 1", "5  30 teeth × 0"]
  expect ui.highlighted_text(player.frame()).contains("18 teeth")
  expect ui.highlighted_text(player.frame()).count("teeth") == 1
}

test "the row of puzzles marks those that are solved, and the open one" {
  var player = Player {}
  _ = player.press(" lll gunn")
  expect player.panel_lines()[1] == "✓···········"
  marked = cells_in(player.frame()).filter(cell => cell.row == 1 and cell.style.reverse)
  expect marked.map(cell => cell.column) == [2]
}

test "every puzzle can be solved from the keyboard, and no text is cut off at 80 by 24" {
  set_time_limit(120s)
  var player = Player {}
  for gears in solutions {
    expect not player.look().contains("…")
    for action in actions_to_build(player.game, gears) {
      player.session.send_event(:key(key_for(action), :plain))
    }

    expect player.look().contains("Press g to start the drive.")

    screen = player.press("g")
    expect screen.contains("Solved!") and not screen.contains("…")
    expect screen.contains("best {gears.size} gears")
    _ = player.press("n")
  }

  expect player.press("g").contains("Every clock in the workshop")
    and player.look().contains("✓".repeat(puzzles.size))
}

test "a refusal is explained, and the cursor's axle is described" {
  expect screen_after(" l ").contains("would run into another")
  expect screen_after("nnnn5 1 ")
    .contains("30 teeth at the back, 6 teeth at the front: ↻ cw 15 rpm")
}

test "a terminal that's too small says so, and takes no moves" {
  var player = Player { session: ui.Session.new(each((79, 24), (80, 23))) }
  expect player.press(" ").contains("at least 80 by 24") and player.game.board().gears.is_empty()
  player.session.resize((80, 24))
  expect player.press(" ").contains("18 teeth × 1")
}

test "a screen of any size can be drawn" (columns: u8, rows: u8) {
  var player = Player {
    game: game_with(12, solutions[11]),
    session: ui.Session.new((Int(columns), Int(rows))),
  }

  _ = player.press("gq")
  expect player.session.has_quit()
}

test "an empty peg says what the held gear would do there" {
  expect screen_after(" lll").contains("Here, 18 teeth at the back would mesh with 1 gear.")
  expect screen_after(" llll").contains("would mesh with nothing.")
  expect screen_after("kkkk").contains("would hang over the edge")
}

test "the help fits on the screen, and keeps keys from the board until it's closed" {
  var player = Player {}
  screen = player.press("? ")
  expect screen.contains("two ways at once")
    and screen.contains("b    bring back the best train")
    and screen.contains("f             flip a gear or a stack")
    and screen.contains("--save PATH")
    and screen.contains("--no-save")
    and screen.contains("to go back")
    and not screen.contains("…")
  expect player.game.board().gears.is_empty()
  expect not player.press(each("?", "q", "\r")).contains("to go back")
    and not player.session.has_quit()
}

test "no keys can make the screen fail, or lose a gear" (choices: List<u8>) {
  set_time_limit(120s)
  var player = Player { game: game_with(11, solutions[10]) }
  for choice in choices.first_items(20) {
    _ = player.look()
    events = player.session.active_events()
    player.session.send_event(events[choice % events.size])
    board = player.game.board()
    expect Wheel.all.sum(wheel => board.in_tray(wheel)) + board.gears.size == board.puzzle.tray.size
  }
}

test "a key that does nothing says why, and so does an idle gear" {
  expect screen_after("1").contains("no gear of that size")
  expect screen_after("b").contains("Solve this puzzle first.")
  expect screen_after("u").contains("nothing to undo")
  expect screen_after("l ").contains("18 teeth at the back: not driven")
  expect screen_after("nnnnn lll jjjh ").contains("18 teeth at the back: jammed")
}

test "the panel shows the best train, which counts idle gears and never grows" {
  var player = Player { game: game_with(10, solutions[9] + [back(:t6, 11, 0)]) }
  expect not player.look().contains("best")
  expect player.press("g").contains("best 12 gears")
  expect player.press("x").contains("best 11 gears")
  expect player.press("u").contains("best 11 gears") and player.game.board().gears.size == 12
  expect player.press("c").contains("best 11 gears")
}

test "a failed save is shown whatever else is on the screen" {
  var player = Player { is_unsaved: true, session: ui.Session.new(each((80, 24), (40, 10))) }
  screen = player.press(each("p", "?", "u", " lll g", "nnnnn lll jjjh g"))
  expect screen.contains("not saved") and not screen.contains("…")
}

fn message_at(game: Game, peg: Peg) -> Text {
  var player = Player { game: with_cursor_on(game, peg) }
  copy player.look().lines()[22]
}

test "the cursor on a hand also shows the time for the turn that it needs" {
  (number, peg, needs) = each(
    (12, at(10, 3), "H needs a turn in 12 h"),
    (12, at(7, 7), "M needs a turn in 1 h"),
    (12, at(3, 1), "S needs a turn in 1 min"),
    (8, at(2, 2), "S needs a turn in 20/3 s"),
    (8, at(8, 4), "M needs a turn in 15 s"),
  )

  line = message_at(game_with(number, []), peg)
  expect line.starts_with("Here, 6 teeth at the back would mesh with nothing.")
  expect line.ends_with(needs)
}

test "that time gives way to a refusal, a jam or a win" {
  expect ["lll", "lll ", " lll "].all(keys => screen_after(keys).contains("a turn in 10 s"))
  expect not screen_after(each("", "ll l ", "lllb", " lll g", "nnnnn lll jjjh g"))
    .contains("a turn")
}

test "that time fits beside a stack's speed" {
  train = [back(:t12, 5, 7), back(:t6, 7, 6), back(:t18, 8, 4), front(:t12, 8, 4)]
  expect message_at(game_with(8, train), at(8, 4))
    == "18 teeth at the back, 12 teeth at the front: ↻ cw 4 rpm   M needs a turn in 15 s"

  stacked = game_with(8, solutions[7].first_items(4) + [front(:t12, 2, 2)])
  expect message_at(stacked, at(2, 2))
    == "12 teeth at the back, 12 teeth at the front: ↺ ccw 9 rpm     S: a turn in 20/3 s"
}

// What the panel says that each hand gets, from the top.
fn Player.hands_get(edit self) -> List<Text> {
  @panel_lines().filter_map(line => line.strip_prefix("gets  ").map(rest => copy rest))
}

test "f flips a lone gear, and u takes that back, with the tray empty throughout" {
  var player = Player {}
  expect player.press(" lll\t ").contains("18 teeth × 0") and player.hands_get() == ["nothing"]

  flipped = player.press("f")
  expect player.hands_get() == ["↺ ccw 6 rpm"] and flipped.contains("Tray  back layer")
  expect flipped.lines()[22].starts_with("That looks right.")
  expect flipped.contains("············") and flipped.contains("18 teeth × 0")

  expect player.press("u").contains("18 teeth × 0") and player.hands_get() == ["nothing"]
  expect player.game.board().gears == [back(:t18, 4, 4), front(:t18, 7, 4)]
}

test "the working layer follows a lone gear, whichever it was before" {
  (once, twice) = (game_after(" \tf"), game_after(" \tff"))
  expect once.board().gears == [front(:t18, 4, 4)] and once.layer == :front
  expect twice.board().gears == [back(:t18, 4, 4)] and twice.layer == :back
}

test "a stack is turned over as one change, and the working layer and the held size stay" {
  var player = Player {}
  expect player.press("nnnn5 1 ").contains("30 teeth at the back, 6 teeth at the front")
  expect player.press("f").contains("6 teeth at the back, 30 teeth at the front")
  expect player.game.layer == :front and player.game.held == :t6
  expect player.press("u").contains("30 teeth at the back, 6 teeth at the front")
}

test "flipping a bare peg, or a stack of one size, leaves nothing more to undo" {
  expect screen_after("f").contains("There's no gear to flip.")
  expect screen_after("fu").contains("nothing to undo")
  expect gears_after("f  fu") == [back(:t18, 4, 4)]
  expect screen_after("f  fu").contains("18 teeth × 1")
  expect gears_after("\t  fu") == [front(:t18, 4, 4)]
}

test "a flip frees the running train, and another locks it up" {
  var player = Player {}
  expect player.press("nnnnn lll jjjh g").contains("Locked up!")

  freed = player.press("f")
  expect freed.contains("Drive running") and player.hands_get() == ["↺ ccw 6 rpm", "nothing"]
  expect not cells_in(player.frame()).any(cell => cell.style.color == palette.jam)
  player.wait(200ms)
  expect player.look() != freed

  locked = player.press("f")
  expect locked.contains("Locked up!") and locked.count("✗") == 3
}

test "a flip that's refused says why" {
  expect screen_after(" l\t f").contains("That gear would run into another on its new layer.")
  expect screen_after("nn1 ll\t2 f").contains("Its teeth would graze another gear's")
}

test "Esc closes the help, and the game goes on" {
  var player = Player {}
  expect player.press("?").contains("to go back")
  expect not player.press("\x1b").contains("to go back") and not player.session.has_quit()
  expect player.press(" ").contains("18 teeth × 1")
}

test "the time-lapse stops at ×3000, and starts afresh when a puzzle is opened" {
  var player = Player {}
  shown = ["g++++++++", "-", "npg"].filter_map(keys => shown_time_lapse(player.press(keys)))
  expect shown == [3000, 1000, 1]
}

test "each puzzle has its own changes to undo" {
  var player = Player {}
  screen = player.press(" nu")
  expect screen.contains("2. Go-Between") and screen.contains("There's nothing to undo.")
  expect player.press("p").contains("18 teeth × 1")
  expect player.press("u").contains("18 teeth × 2")
}

test "a gear that's lifted from the other layer is held, ready to go back there" {
  var player = Player {}
  expect player.press("nnnn5 \t1").contains("front layer")
  expect player.press("x").contains("back layer")
  expect ui.highlighted_text(player.frame()).contains("30 teeth × 1")
  expect player.press(" ").lines()[22].trim_end() == "30 teeth at the back: ↻ cw 15 rpm"
}
