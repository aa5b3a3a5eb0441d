// What the panel says of the drive, the hands, the tray and the puzzles.
import ./fixtures { back, playable_train }
import ./geometry { Gear, Peg, fit }
import ./player { Player, screen_after }
import ./playing { bare_game_with, game_with }
import ./puzzle { HandKind }
import ./sight { cells_in }
import ./solutions { solutions }

test speed_text {
  Speed(-1, 720)    => "↺ ccw 1/720 rpm"
  Speed(-125, 1728) => "↺ ccw 125/1728"
}

test "each hand shows what it needs beside what it gets" {
  expect screen_after("").contains("needs ↺ ccw 6 rpm")
    and screen_after("").contains("gets  nothing")
  expect screen_after("nnnn1 lll5 1 ll3 ").contains("gets  ↻ cw 1 rpm")

  too_fast = screen_after("nnnn1 ll3 5 lll1 ")
  expect too_fast.contains("needs ↻ cw 1 rpm") and too_fast.contains("gets  ↻ cw 25 rpm")
  expect not too_fast.contains("✓")
  expect screen_after(" lll ").contains("gets  ↺ ccw 6 rpm")
    and screen_after(" lll ").contains("Second hand ✓")
}

test "one right hand of two isn't called a solution" {
  expect not screen_after("nnnnn lll ").contains("looks right")
  expect not screen_after("nnnnn lll g").contains("Solved!")
  expect screen_after("nnnnn lll ").count("✓") == 1
}

fn in_words(speed: Speed) -> Text {
  way = if speed.turns < 0 { "↺ ccw" } else { "↻ cw" }
  size = speed.turns.abs()
  if speed.minutes == 1 { "{way} {size}" } else { "{way} {size}/{speed.minutes}" }
}

// The pegs that a chain of meshes joins to the drive.
fn joined_to_drive(gears: [Gear], drive: Peg) -> Set<Peg> {
  var joined = Set.of([drive])
  for _ in gears {
    for gear in gears {
      if gears.any(other => joined.has(other.peg) and fit(gear, other) is :meshed) {
        joined.add(gear.peg)
      }
    }
  }

  joined
}

// The hands are on the last three gears, and the cursor is on the last, which may be a stray one.
// Many of the gears turn at 6 rpm, one way or the other.
test "the panel and the message tell the truth about any train" (
  seed: u64,
  stray: Gear?,
  is_running: Bool,
) {
  var gears = playable_train(seed)
  if stray is some(gear)
      and gear.is_within_edge()
      and gears.all(other => fit(gear, other) is :apart) {
    gears.push(gear)
  }

  joined = joined_to_drive(gears, gears[0].peg)
  var hands = List<Hand>()
  for index, gear in gears.last_items(3) {
    hands.push(Hand { kind: HandKind.all[index], peg: gear.peg, needs: Speed([-6, 6, 2][index]) })
  }

  var player = Player { game: bare_game_with(gears, hands.first_items(1 + Int(seed % 3))) }
  screen = player.press(if is_running { "g" } else { "" })
  (lines, board) = (player.panel_lines(), player.game.board())
  speeds = board.speeds()
  for hand in board.puzzle.hands {
    top = lines.find_where(line => line.contains(hand.kind.title)) else panic("a hand isn't shown")
    speed = speeds?.get(hand.peg)
    gets = speed.map(turning => in_words(turning))
      else if joined.has(hand.peg) { "jammed" } else { "nothing" }
    expect lines[top].ends_with("✓") == (speed == hand.needs)
    expect lines[top + 1] == "needs {in_words(hand.needs)} rpm"
    expect lines[top + 2].trim_suffix(" rpm") == "gets  {gets}"
  }

  state = if not is_running {
    "stopped"
  } else if speeds is none {
    "locked up"
  } else {
    "running ×1"
  }

  expect lines[3..5] == ["D Drive {state}", "turns ↻ cw 6 rpm"]
  expect screen.contains("Locked up!") == (is_running and speeds is none)
  expect screen.contains("Solved!") == (is_running and board.is_solved())
  expect screen.contains("That looks right") == (not is_running and board.is_solved())
  if not is_running and not board.is_solved() {
    is_joined = joined.has(player.game.cursor)
    expect screen.contains(": not driven") == not is_joined
    expect screen.contains(": jammed") == (is_joined and speeds is none)
  }
}

test "the tray shows the layer, the held gear and how many of each size are left" {
  var player = Player {}
  _ = player.press("nnnn5 1 3")
  tray = player.panel_lines().filter(line => line.contains("layer") or line.contains("teeth ×"))
  expect tray == ["Tray  front layer", "1   6 teeth × 1", "3  18 teeth × 1", "5  30 teeth × 0"]
  expect ui.highlighted_text(player.frame()).contains("18 teeth")
  expect ui.highlighted_text(player.frame()).count("teeth") == 1
}

test "the row of puzzles marks those that are solved, and the open one" {
  var player = Player {}
  _ = player.press(" lll gunn")
  expect player.panel_lines()[1] == "✓···········"
  marked = cells_in(player.frame()).filter(cell => cell.row == 1 and cell.style.reverse)
  expect marked.map(cell => cell.column) == [2]
}

test "the panel shows the best train, which counts idle gears and never grows" {
  var player = Player { game: game_with(10, solutions[9] + [back(:t6, 11, 0)]) }
  expect not player.look().contains("best")
  expect player.press("g").contains("best 12 gears")
  expect player.press("x").contains("best 11 gears")
  expect player.press("u").contains("best 11 gears") and player.game.board().gears.size == 12
  expect player.press("c").contains("best 11 gears")
}
