// Each gear and hand is drawn turning as its axle does, and nothing else turns it. blur.tests has
// those that are too fast to see.
import ./blur { frame_time }
import ./fixtures { at, back, front, playable_train }
import ./game { Game }
import ./geometry { Peg, Wheel }
import ./palette
import ./player { Delay, Player, shown_time_lapse }
import ./playing { after, bare_game_with, game_with, later, running, with_cursor_on, working_on }
import ./pose { center }
import ./puzzle { Hand, HandKind }
import ./sight { angle_between }
import ./snapshot { Snapshot, colors_of, phase, terminals }
import ./solutions { solutions }
import ./speed { Speed }

// Gears.

fn turns_a_second(game: Game, peg: Peg) -> F64 {
  speed = (game.board().speeds() else panic("it's jammed"))[peg]
  F64(speed.turns) / F64(speed.minutes) / 60.0
}

// A quarter of a tooth shows the direction, and a thousand more would show a slight error in speed.
test "each gear's teeth are drawn turning at its axle's speed" {
  (gears, size) = (each(solutions), each((80, 24), (120, 40)))
  for gear in gears {
    game = working_on(running(gears), gear.layer)
    rate = turns_a_second(game, gear.peg) * F64(gear.wheel.teeth)
    start = Snapshot(game, size).tooth_phase(gear)
    for teeth in [0.25, 1000.25] {
      moved = Snapshot(later(game, teeth / rate.abs()), size).tooth_phase(gear) - start
      expect angle_between(moved, if rate > 0.0 { 0.25 } else { -0.25 }) < 0.08
    }
  }
}

// The eye follows the spokes, since the teeth all look alike.
test "a gear's spokes turn with it" {
  (gear, size) = (
    back(each(Wheel.t12, :t18, :t24, :t30), 5, 4),
    each((100, 30), (120, 40), (160, 50), (240, 70)),
  )
  phases = [0.0, 0.5].map(seconds => {
    phase(Snapshot(later(running([gear]), seconds), size).spokes_of(gear), gear.peg, 3)
  })

  // At 6 rpm, that's a twentieth of a turn.
  expect angle_between(phases[1] - phases[0], 3.0 / 20.0) < 0.03
}

test "the arrow on a hub points the way that its axle turns" {
  // The drive turns clockwise. The last gear is idle.
  train = [back(:t6, 1, 4), back(:t18, 3, 4), front(:t12, 3, 4), front(:t12, 5, 4), back(:t6, 9, 4)]
  hubs = [at(3, 4), at(5, 4), at(9, 4)]
  size = each(terminals)
  expect hubs.filter_map(peg => Snapshot(running(train), size).symbol_at(center(peg)))
    == ['↺', '↻', '●']
  expect hubs.filter_map(peg => Snapshot(bare_game_with(train), size).symbol_at(center(peg)))
    == ['◉', '●', '●']
}

// The cursor is put in a corner, so that the outline of a lifted gear covers nothing.
fn pose_of(game: Game) -> Snapshot { Snapshot(with_cursor_on(game, at(0, 0)), (120, 40)) }

// The spokes show how far a gear has turned. It may have to shift a little, to mesh.
test "a gear shifts by less than a tooth when another is lifted" (ms: u16) {
  gears = [back(:t6, 4, 4), back(:t6, 5, 4), back(:t30, 8, 4)]
  game = later(running(gears), F64(ms) / 1000.0)
  lifted = after(with_cursor_on(game, each(at(4, 4), at(5, 4))), [:lift])
  phases = [game, lifted].map(moment => phase(pose_of(moment).spokes_of(gears[2]), at(8, 4), 3))
  expect angle_between(phases[0], phases[1]) < 3.0 / 30.0 + 0.02
}

// Hands.

// Teeth that a hand crosses at a mesh take its color, so its angle is measured with the gears
// cleared away. With them there, it has the same dots, but for those behind a glint or a label.
test "each hand is drawn turning at the speed that it needs, from twelve o'clock" {
  (index, size) = (each(0..solutions.size), each((80, 24), (120, 40)))
  game = after(game_with(index + 1, solutions[index]), [:toggle_drive])
  for hand in game.board().puzzle.hands {
    seconds_a_turn = 60.0 * F64(hand.needs.minutes) / F64(hand.needs.turns.abs())
    for turns in [0.0, 0.3, 100.1] {
      turned = later(game, turns * seconds_a_turn)
      needle = Snapshot(after(turned, [:clear]), size)
        .needle(hand.peg)
        .filter(mark => mark.distance_from(hand.peg) < 1.5)
      expect colors_of(needle) == [palette.wrong_hand]
      expect angle_between(phase(needle, hand.peg, 1), turns * F64(hand.needs.turns.sign())) < 0.03

      solved = Snapshot(turned, size)
      green = solved.marks_in(palette.good)
      expect green.any(mark => mark.distance_from(hand.peg) < 3.0)
      for mark in needle {
        expect green.any(dot => dot.place == mark.place)
          or solved.glints().any(dot => dot.cell() == mark.cell())
          or (solved.symbol_at(mark.place) is some(symbol) and symbol.is_digit())
      }
    }
  }
}

test "a wrong hand is pink, and is drawn turning at the speed that it gets" {
  gears = [back(:t6, 3, 4), back(:t18, 5, 4)]  // The hand gets 2 rpm, counterclockwise.
  needs = each(Speed(2), Speed(-3))
  game = bare_game_with(gears, [Hand { kind: each(HandKind.all), peg: at(5, 4), needs }])
  snapshot = Snapshot(later(after(game, [:toggle_drive]), 6.0), (120, 40))
  expect snapshot.marks_in(palette.good).is_empty()
  expect colors_of(snapshot.hands()) == [palette.wrong_hand]
  expect angle_between(snapshot.hand_angle(at(5, 4)), -0.2) < 0.03
}

test "a hand that the drive doesn't reach stands still, and so does all of a jammed train" {
  hands = [Hand { kind: :second, peg: at(6, 4), needs: Speed(6) }]
  gears = each(
    [back(:t6, 0, 0), back(:t18, 6, 4), back(:t18, 9, 4)],
    [back(:t6, 6, 4), back(:t6, 7, 4), back(:t6, 6, 5)],
  )

  game = after(bare_game_with(gears, hands), [:toggle_drive])
  marks = [0.0, 1.3].map(seconds => {
    Snapshot(later(game, seconds), (80, 24)).marks.filter(mark => mark.place.x > 4.0)
  })

  expect not marks[0].is_empty() and marks[0] == marks[1]
}

test "a hand stays where it is when the drive is stopped and its gear is lifted" {
  run = later(after(game_with(1, solutions[0]), [:toggle_drive]), 2.5)
  snapshot = Snapshot(after(run, [:toggle_drive, :lift]), (120, 40))
  expect colors_of(snapshot.hands()) == [palette.wrong_hand]
  expect angle_between(snapshot.hand_angle(at(7, 4)), -0.25) < 0.03
}

type Turn = wait | lift(u8) | flip(u8) | undo | clear | toggle_drive | faster

test "only time turns a hand, and by just its speed then" (seed: u64, turns: List<Turn>) {
  gears = playable_train(seed)
  peg = gears[gears.size / 2].peg
  var game = bare_game_with(gears, [Hand { kind: :minute, peg, needs: Speed(6) }]), angle = 0.0
  game.apply(:toggle_drive)
  for turn in [Turn.wait] + turns.first_items(8) {
    game = match turn {
      :wait => {
        if game.is_running and game.board().speeds()?.get(peg) is some(speed) {
          angle += 1.7 / 60.0 * F64(speed.turns) / F64(speed.minutes)
        }

        later(game, 1.7)
      }
      :lift(index) => after(with_cursor_on(game, gears[index % gears.size].peg), [:lift])
      :flip(index) => after(with_cursor_on(game, gears[index % gears.size].peg), [:flip])
      :undo => after(game, [:undo])
      :clear => after(game, [:clear])
      :toggle_drive => after(game, [:toggle_drive])
      :faster => after(game, [:faster])
    }

    // The drive is stopped for the measurement, since the hand may be too fast to see.
    stopped = if game.is_running { after(game, [:toggle_drive]) } else { game }
    expect angle_between(pose_of(stopped).hand_angle(peg), angle) < 0.03
  }
}

// The whole screen, by the clock on the wall.

test "the picture moves while the drive turns, and rests when it's stopped or jammed" {
  (keys, should_move) = each((" lll g", true), (" lll gg", false), ("nnnnn lll jjjh g", false))
  var player = Player {}
  before = player.press(keys)
  for _ in 0..5 {
    player.session.advance(frame_time)
    _ = player.look()
  }

  expect (player.look() != before) == should_move
  expect (player.session.next_timeout() is not none) == should_move
}

// The way that the only hand points from its letter. It has to be green.
fn Player.green_hand_angle(edit self) -> F64 {
  (snapshot, peg) = (@snapshot(), @game.board().puzzle.hands[0].peg)
  expect snapshot.symbol_at(center(peg)) == 'S' and colors_of(snapshot.hands()) == [palette.good]
  snapshot.hand_angle(peg)
}

test "a hand turns as the panel says, by the clock on the wall" {
  (keys, gets, rpm) =
    each((" lll g+", "↺ ccw 6 rpm", -6.0), ("nn1 ll3 llll5 g++", "↻ cw 1 rpm", 1.0))

  var player = Player {}
  screen = player.press(keys)
  expect screen.contains("gets  {gets}")
  time_lapse = shown_time_lapse(screen) else panic("the panel shows no time-lapse")
  for seconds in [0.0, 1.0, 2.0] {
    turns = rpm * F64(time_lapse) * seconds / 60.0
    expect angle_between(player.green_hand_angle(), turns) < 0.02
    player.wait(1s)
  }
}

test "a hand keeps time on a terminal that shows only ten frames a second" {
  var player = Player {}
  expect player.press(" lll g").contains("running ×1")
  for _ in 0..25 {
    player.session.advance(100ms)
    _ = player.frame()
  }

  // At 6 rpm counterclockwise, that's a quarter of a turn.
  expect angle_between(player.green_hand_angle(), -0.25) < 0.02
}

type Beat = late_frame(Delay) | start_or_stop | triple_speed | real_time

test "a hand shows the time that the drive has run, however late the frames are" (
  beats: List<Beat>,
) {
  var player = Player {}, screen = player.press(" lll g"), turns = 0.0
  for beat in beats.first_items(12) {
    screen = match beat {
      :late_frame(ms) => {
        turns += -6.0 * F64(shown_time_lapse(screen) else 0) * F64(ms) / 60_000.0
        player.session.advance(1ms * ms)
        player.look()
      }
      :start_or_stop => player.press("g")
      :triple_speed => player.press("--+")
      :real_time => player.press("--")
    }

    expect angle_between(player.green_hand_angle(), turns) < 0.02
  }
}
