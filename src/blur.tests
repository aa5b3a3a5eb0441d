// Nothing is seen turning backward, at any frame rate, and what's slow enough to follow is sharp.
import ./fixtures { back, front }
import ./game { Action }
import ./geometry { Gear, Peg, Wheel, all_pegs, fit }
import ./palette
import ./player { Delay, Player }
import ./playing { after, bare_game_with, game_with, later }
import ./puzzle { Hand }
import ./sight { angle_between, seeming_step }
import ./snapshot { Mark, Snapshot, colors_of, has_pattern, phase }
import ./solutions { solutions }

// Frames that are on time.

// Between two frames, the eye takes a pattern to have gone the shortest way. `turns` is how far its
// axle has really gone.
fn expect_no_false_motion(frames: [List<Mark>], peg: Peg, count: Int, turns: F64) {
  repeats = turns * F64(count)
  if has_pattern(frames[0], peg, count) {
    moved = seeming_step(phase(frames[0], peg, count), phase(frames[1], peg, count))
    expect (moved - repeats).abs() < 0.09
  } else {
    expect repeats.abs() > 0.3
  }
}

test "teeth, spokes and hands are seen to move as their axle does, or are too fast to see" {
  (driver, driven, lapse) = (each(Wheel.all), each(Wheel.t6, :t18, :t30), each(TimeLapse.all))
  gear = back(driven, 3, 4)
  drive = all_pegs()
      .map(peg => Gear { peg, layer: :back, wheel: driver })
      .first_where(other => { other.is_within_edge() and fit(gear, other) is :meshed })
    else panic("any two sizes can mesh")

  seconds = frame_time.float_seconds() * F64(lapse.factor)
  turns = -0.1 * seconds * F64(driver.teeth) / F64(driven.teeth)  // The drive does 6 rpm.
  start = List.filled(Int(lapse), Action.faster) + [Action.toggle_drive]
  game = after(bare_game_with([drive, gear]), start)
  frames = [0.0, seconds].map(time => Snapshot(later(game, time), (160, 50)))
  expect_no_false_motion(frames.map(frame => frame.teeth_of(gear)), gear.peg, driven.teeth, turns)
  if driven is not :t6 {
    spokes = frames.map(frame => frame.spokes_of(gear))
    expect_no_false_motion(spokes, gear.peg, 3, turns)
  }

  hands = [Hand { kind: :second, peg: gear.peg, needs: Speed(1, 7) }]
  clock = after(bare_game_with([drive, gear], hands), start)
  needles = [0.0, seconds].map(time => Snapshot(later(clock, time), (160, 50)).needle(gear.peg))
  expect needles.all(needle => needle.all(mark => mark.ink.color == palette.wrong_hand))
  expect_no_false_motion(needles, gear.peg, 1, turns)
}

test "a fast gear doesn't seem to turn backward, in puzzle 5 built the wrong way round" {
  large = front(:t30, 4, 4)
  game = game_with(5, [back(:t18, 2, 4), back(:t6, 4, 4), large, front(:t6, 7, 4)])
  running_game = after(game, [:toggle_drive])
  teeth = [0.0, frame_time.float_seconds()].map(
    seconds => Snapshot(later(running_game, seconds), (120, 40)).teeth_of(large)
  )

  // It turns counterclockwise.
  moved = phase(teeth[1], large.peg, 30) - phase(teeth[0], large.peg, 30)
  expect not has_pattern(teeth[0], large.peg, 30) or angle_between(moved, -0.25) < 0.25
}

test "nothing is blurred while the drive is stopped" {
  game = game_with(1, solutions[0])
  fastest = after(game, List.filled(7, Action.faster))
  expect Snapshot(fastest, (80, 24)).text == Snapshot(game, (80, 24)).text
}

// A gear is blurred if it moves more than 0.4 of a tooth in a frame.
test "no gear of a solution turns too fast for the frames, at the puzzle's own time-lapse" {
  index = each(0..solutions.size)
  game = game_with(index + 1, solutions[index])
  speeds = game.board().speeds() else panic("a solution jammed")
  for gear in solutions[index] {
    speed = speeds[gear.peg]
    teeth = speed.turns.abs() * gear.wheel.teeth * game.time_lapse.factor
    expect frame_time * 5 * teeth < 2m * speed.minutes
  }
}

// Frames that are late.

test "a pace that the view keeps as bytes reads back the same" (pace: Pace) {
  var encoded = List<u8>()
  pace.encode_to(edit encoded)
  expect Pace.decode(encoded) == pace
}

// Where the teeth of puzzle 3's drive are in each frame, or none where they're blurred.
fn teeth_in_frames(gaps: [Duration]) -> List<F64?> {
  var player = Player {}
  expect player.press("nn2 ++g").contains("turns ↻ cw 5 rpm")
  gear = back(:t12, 2, 4)
  List.filled_by(25, index => {
    player.session.advance(gaps[index % gaps.size])
    teeth = player.snapshot().teeth_of(gear)
    if has_pattern(teeth, gear.peg, 12) { some(phase(teeth, gear.peg, 12)) } else { none }
  })
}

test "teeth that are sharp at the full rate go clockwise or blur on a slower terminal" {
  expect teeth_in_frames([frame_time]).all(teeth => teeth is not none)

  cases: List<List<Duration>> = [
    [frame_time],
    [52ms],
    [55ms],
    [59ms],
    [frame_time, 55ms],
    [55ms, frame_time],
  ]
  sharp = teeth_in_frames(each(cases)).filter_map(teeth => teeth)
  for index in 1..sharp.size { expect seeming_step(sharp[index - 1], sharp[index]) > 0.0 }
}

test "a hand that would seem to go backward on a slow terminal isn't drawn until that catches up" {
  var player = Player {}
  expect player.press(" lll g+++").contains("running ×30")
  is_drawn = ([frame_time, 200ms][..] + List.filled(13, frame_time)).map(delay => {
    player.session.advance(delay)
    colors_of(player.snapshot().hands()).has(palette.good)
  })

  // It's back half a second after the late frame.
  expect is_drawn == [true][..] + List.filled(13, false) + [true]
}

// The hand takes 10/3 s for a turn. Only the last of these frames would reach the terminal.
test "a hand vanishes once a stuck terminal would miss too much of its turn" {
  var player = Player {}
  expect player.press(" lll g+").contains("running ×3")
  for _ in 0..50 {
    player.session.advance(frame_time)
    is_drawn = colors_of(player.snapshot().hands()).has(palette.good)
    player.backlog += frame_time
    expect is_drawn == (player.backlog < 1340ms)
  }
}

table Pattern | count: Int | wheel: Wheel {
  few_teeth   | 6          | :t6
  many_teeth  | 30         | :t30
  spokes      | 3          | :t24
  hand        | 1          | :t6
}

fn Pattern.phase_in(self, snapshot: Snapshot, gear: Gear) -> F64? {
  marks = match self {
    :few_teeth | :many_teeth => snapshot.teeth_of(gear)
    :spokes => snapshot.spokes_of(gear)
    :hand => snapshot.hands()
  }

  if has_pattern(marks, gear.peg, @count) { phase(marks, gear.peg, @count) } else { none }
}

type Lateness = Int where 0 <= it <= 30  // in milliseconds
type Gap = on_time | a_little_late(Lateness) | late(Delay) | late_and_slower(Lateness)

// The drive turns clockwise. The eye follows a pattern across a short blur, but not a long one.
test "nothing is seen turning backward, however the frames come" (gaps: List<Gap>) {
  set_time_limit(120s)
  (pattern, keys) = each(
    (Pattern.few_teeth, "++"),
    (Pattern.many_teeth, ""),
    (Pattern.many_teeth, "+"),
    (Pattern.spokes, "+++"),
    (Pattern.hand, "+++"),
    (Pattern.hand, "++++"),
  )

  gear = back(pattern.wheel, 5, 4)
  hand = Hand { kind: :second, peg: gear.peg, needs: Speed(6) }
  var player = Player { game: bare_game_with([gear], if pattern is :hand { [hand] } else { [] }) }
  _ = player.press("{keys}kkkkg")
  var last_seen = pattern.phase_in(player.snapshot(), gear), blurred_for = 0s
  for gap in (gaps.first_items(6) + gaps.first_items(6)) {
    time = match gap {
      :on_time => frame_time
      :a_little_late(ms) | :late_and_slower(ms) => frame_time + 1ms * ms
      :late(ms) => 1ms * ms
    }

    player.session.advance(time)
    if gap is :late_and_slower(_) { player.session.send_keys("-") }
    seen = pattern.phase_in(player.snapshot(), gear) else {
      blurred_for += time
      continue
    }

    // The dots are coarse, so a pattern that hardly moves can seem to slip a little.
    if last_seen is some(before) and (blurred_for == 0s or blurred_for + time < 500ms) {
      expect seeming_step(before, seen) > -0.05
    }

    (last_seen, blurred_for) = (seen, 0s)
  }
}
