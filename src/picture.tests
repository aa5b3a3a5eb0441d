// Everything on the board can be seen and read. meshes.tests, motion.tests, blur.tests and
// jam.tests each have one more rule about the picture.
import math
import ./catalog { puzzles }
import ./dots { Projection, min_columns, min_rows }
import ./fixtures { at, back, front }
import ./geometry { Layer, Wheel, fit }
import ./player { Player }
import ./playing {
  actions_to_build, after, bare_game_with, game_with, later, running, with_cursor_on, working_on,
}
import ./puzzle { HandKind }
import ./sight { angle_between, corners }
import ./snapshot { Snapshot, phase, small_terminals, terminals }
import ./solutions { solutions }
import ./speed { Speed }

// Every dot that the gear's teeth pass through as it turns, on the smallest screen. meshes.tests
// uses this, which has to be here to reach the private GearShape.
pub fn swept_dots(gear: Gear) -> List<(Int, Int)> {
  (projection, hub) = (Projection(min_columns, min_rows), center(gear.peg))
  (reach, dot) = (F64(gear.wheel.radius) + tooth_depth, 1.0 / projection.dots_per_unit())
  shapes = [0.0, 0.33, 0.67].map(step => GearShape(gear, step / F64(gear.wheel.teeth), dot))
  var swept = List<(Int, Int)>()
  projection.trace(
    hub,
    reach,
    point => {
      if shapes.any(shape => shape.covers(point)) { swept.push(projection.dot_at(point)) }
      false
    },
    (_, _, _) => {},
  )
  swept
}

// What's written on a peg and on each side of it.
fn written_at(snapshot: Snapshot, peg: Peg) -> List<Char> {
  (column, row) = snapshot.projection.cell_at(center(peg))
  snapshot.cells
    .filter(cell => cell.row == row and (cell.column - column).abs() <= 1)
    .map(cell => cell.symbol)
}

// Gears.

test "a gear has as many teeth as its label says" {
  (gear, size) = (back(each(Wheel.t12, :t18, :t24, :t30), 5, 4), each(terminals))
  snapshot = Snapshot(bare_game_with([gear]), size)
  digits = snapshot.cells.filter(cell => cell.symbol.is_digit()).map(cell => "{cell.symbol}")
  label = digits.join("").to_int() else panic("it has no label")

  // Only the true count finds the teeth all in step, with one of them at twelve o'clock.
  tips = snapshot.teeth_of(gear)
  best = [6, 12, 18, 24, 30].max_by(count => {
    tips.sum(mark => (math.tau * mark.bearing_from(gear.peg) * F64(count)).cos())
  })

  expect label == gear.wheel.teeth and best == label
}

test "neighbors that turn opposite ways have different shades" {
  (drive, driven) = (back(:t18, 3, 4), back(:t18, 6, 4))
  snapshot = Snapshot(running([drive, driven]), (120, 40))
  expect snapshot.tooth_inks(drive) == [(palette.metal(:back, true), false)]
  expect snapshot.tooth_inks(driven) == [(palette.metal(:back, false), false)]
}

test "each layer, each direction and a jam has a color of its own" {
  metals = Layer.all.flat_map(layer => [true, false].map(way => palette.metal(layer, way)))
  expect Set.of(metals + [palette.jam, palette.glint, palette.good, palette.wrong_hand]).size == 8
}

// Pegs, and what's written on the board.

fn pegs_shown(snapshot: Snapshot) -> List<Peg> {
  all_pegs().filter(peg => snapshot.symbol_at(center(peg)) == '•')
}

test "a gear on the working layer hides the pegs under it, and not those around it" (ms: u16) {
  gear = Gear { peg: at(5, 4), layer: each(Layer.all), wheel: each(Wheel.all) }
  shown = pegs_shown(Snapshot(later(running([gear]), F64(ms) / 1000.0), each((80, 24), (120, 40))))
  for peg in all_pegs() {
    height = center(gear.peg).distance_to(center(peg)) - F64(gear.wheel.radius)
    if height < 0.3 { expect not shown.has(peg) }
    if height > 0.9 { expect shown.has(peg) }
  }
}

test "pegs still show through a gear on the other layer" {
  game = working_on(bare_game_with([back(:t30, 5, 4)]), :front)
  expect pegs_shown(Snapshot(game, each(terminals))).has(at(5, 6))
}

test "the drive, the hands, the posts, the stacks and the cursor are all shown" {
  text = Snapshot(game_with(12, solutions[11]), (80, 24)).text
  expect ["D", "S", "M", "[H]", "◉", "24"].all(mark => text.contains(mark))
  expect text.count("▐█▌") == 10
}

test "the drive, each hand and each post is shown on its own peg" {
  snapshot = Snapshot(game_with(1 + each(0..solutions.size), []), each(terminals))
  puzzle = snapshot.game.board().puzzle
  expect snapshot.symbol_at(center(puzzle.drive)) == 'D'
  expect puzzle.posts.all(post => snapshot.symbol_at(center(post)) == '█')
  for hand in puzzle.hands {
    expect snapshot.symbol_at(center(hand.peg)) == hand.kind.letter.char_list()[0]
  }
}

test "a hub, a letter and the cursor still show under a gear" {
  hands = [Hand { kind: :hour, peg: at(6, 4), needs: Speed(1) }]
  game = with_cursor_on(bare_game_with([back(:t30, 5, 4), front(:t6, 4, 4)], hands), at(5, 6))
  snapshot = Snapshot(working_on(game, :back), each(terminals))
  expect [4, 5, 6].filter_map(column => snapshot.symbol_at(center(at(column, 4))))
    == ['●', 'D', 'H']
  expect written_at(snapshot, at(5, 6)) == ['[', ']']
}

// Part of a solution has gears on both layers, and some left in the tray.
test "every +, letter and label can be read, wherever the cursor is" (
  count: u8,
  held: Wheel,
  layer: Layer,
  cursor: Peg,
) {
  index = each(0..solutions.size)
  gears = solutions[index].first_items(count % solutions[index].size)
  game =
    with_cursor_on(working_on(after(game_with(index + 1, gears), [:pick(held)]), layer), cursor)
  snapshot = Snapshot(game, each(small_terminals))

  // The cursor's peg is left out, since its bracket covers a + that's beside a hub or a letter.
  marked = all_pegs().filter(peg => peg != cursor and written_at(snapshot, peg).has('+'))
  expect marked == game.meshing_pegs().filter(peg => peg != cursor)

  puzzle = game.board().puzzle
  expect written_at(snapshot, puzzle.drive).has('D')
  expect puzzle.hands.all(
    hand => written_at(snapshot, hand.peg).has(hand.kind.letter.char_list()[0])
  )

  digits = snapshot.cells.filter(cell => cell.symbol.is_digit()).map(cell => cell.symbol)
  labeled = gears.filter(gear => gear.layer == layer and gear.wheel is not :t6)
  expect digits.sorted() == labeled.flat_map(gear => "{gear.wheel.teeth}".char_list()).sorted()
}

test "the peg that solves the first puzzle has a green +" {
  snapshot = Snapshot(game_with(1, [back(:t18, 4, 4)]), each(terminals))
  expect written_at(snapshot, at(7, 4)).has('+')
}

test "the cursor doesn't turn a label of 30 into 0" {
  game = with_cursor_on(game_with(5, [back(:t30, 2, 4)]), at(2, 6))
  expect Snapshot(game, (80, 24)).text.contains("30")
}

// The held gear's outline.

test "the held gear's outline is where its rim would be" {
  (wheel, size) = (each(Wheel.t6, :t12, :t18, :t30), each(terminals))
  snapshot = Snapshot(after(game_with(3, []), [:pick(wheel)]), size)
  outline = snapshot.marks_in(palette.outline)
  expect not outline.is_empty()
  expect outline.all(mark => mark.height_over(back(wheel, 2, 4)).abs() < 0.15)
}

test "the held gear's outline says whether it would mesh or be refused" {
  var game = game_with(1, [back(:t18, 4, 4)])
  var colors = List<(Bool, Bool)>()
  for _ in 0..5 {
    snapshot = Snapshot(game, (80, 24))
    is_green = snapshot.cells.any(cell => cell.style.color == palette.good and cell.symbol != '+')
    colors.push((is_green, snapshot.has_color(palette.refused)))
    game.apply(:move(1, 0))
  }

  expect colors == [(false, false), (false, true), (false, true), (true, false), (false, false)]
}

// There's no outline until the only gear is back in the tray. The hand turns with the drive.
test "the held gear's outline hides no dot of a hand" {
  (kind, seconds, cursor) = each(
    (HandKind.second, 0.0, at(5, 4)),
    (HandKind.minute, 2.5, at(8, 4)),
    (HandKind.hour, 6.0, at(3, 8)),
  )

  (gear, size) = (back(each(Wheel.all), 5, 4), each((80, 24), (120, 40)))
  clock = bare_game_with([gear], [Hand { kind, peg: gear.peg, needs: Speed(1) }])
  turned = later(after(clock, [:toggle_drive, :switch_layer]), seconds)
  plain = with_cursor_on(turned, cursor)
  outlined = after(plain, [:clear])
  expect plain.preview() is none and outlined.preview() is not none

  needles = [plain, outlined].map(game => {
    needle = Snapshot(game, size).hands()
    needle.map(mark => (mark.x, mark.y, mark.ink.color))
  })

  expect not needles[0].is_empty() and needles[1] == needles[0]
}

// Hands.

// A hand that's cut off is shorter in some directions than in others. Each is on the drive here, so
// that it turns, and the cursor is out of its way.
test "every hand of every puzzle has its whole length all the way round" {
  size = each((80, 24), (100, 30), (80, 63), (222, 24))
  for hand in each(puzzles).hands {
    clock = bare_game_with([Gear { peg: hand.peg, layer: :back, wheel: :t6 }], [hand])
    game = after(with_cursor_on(clock, at(11, 9)), [:toggle_drive])
    lengths = List.filled_by(8, eighth => {
      needle = Snapshot(later(game, 1.25 * F64(eighth)), size).hands()
      needle.map(mark => mark.distance_from(hand.peg)).max() else panic("it's hidden")
    })

    expect lengths.all(length => length > 1.1 and (length - lengths[0]).abs() < 0.3)
  }
}

// The hand is turned first, since so many gears would jam.
test "every hand of every puzzle is seen all the way round, with meshes on every side" {
  size = each((80, 24), (100, 30))
  for hand in each(puzzles).hands {
    axle = Gear { peg: hand.peg, layer: :back, wheel: :t6 }
    ring = all_pegs().map(peg => Gear { ..axle, peg }).filter(gear => fit(axle, gear) is :meshed)
    clock = bare_game_with([axle], [hand], ring.map(gear => gear.wheel))
    for step in 0..36 {
      turned = after(later(after(clock, [:toggle_drive]), F64(step) / 3.6), [:toggle_drive])
      game = with_cursor_on(after(turned, actions_to_build(turned, ring)), at(11, 9))
      needle = Snapshot(game, size).hands()
      expect not needle.is_empty()
      expect angle_between(phase(needle, hand.peg, 1), F64(step) / 36.0) < 0.125
    }
  }
}

test "puzzle 11's second hand shows at twelve, with the cursor and the outline around it" {
  var player = Player {}
  expect player.press("ppjjjjhh").contains("[S]")
  snapshot = player.snapshot()
  hub = snapshot.find('S')
  needle = snapshot.hand_near(hub)
  expect needle.size >= 3 and needle.all(((right, down)) => right == 0 and down < 0)

  outline = snapshot.marks_in(palette.outline).map(mark => mark.offset_from(hub))
  expect corners.all(corner => outline.has(corner))
}
