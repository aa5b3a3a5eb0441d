// Gears that look meshed are meshed, and gears that look apart are apart.
import colors { ColorSupport }
import extra/tui { Color, Style }
import ./blur { frame_time }
import ./fixtures { at, back, front, playable_train }
import ./game { Action, Game }
import ./geometry { Gear, Layer, Peg, Wheel, all_pegs, fit }
import ./palette
import ./picture { swept_dots }
import ./player { Player }
import ./playing { after, bare_game_with, game_with, later, running, with_cursor_on, working_on }
import ./pose { center }
import ./puzzle { Hand, HandKind }
import ./sight { Cell, angle_between, corners }
import ./snapshot {
  Mark, Snapshot, TerminalSize, colors_of, small_terminals, steps_across, steps_between, terminals,
}
import ./solutions { solutions }
import ./speed { Speed }
import ./train

fn gap_between(a: Gear, b: Gear) -> F64 {
  center(a.peg).distance_to(center(b.peg)) - F64(a.wheel.radius + b.wheel.radius)
}

// A pair of gears for each two sizes, and each way that they can lie with their rims close.
fn close_pairs(first_layer: Layer, second_layer: Layer) -> List<(Gear, Gear)> {
  gears = all_pegs()
    .flat_map(peg => Wheel.all.map(wheel => Gear { peg, layer: first_layer, wheel }))
    .filter(gear => gear.is_within_edge())

  var pairs = Map<(Wheel, Wheel, Int, Int), (Gear, Gear)>()
  for a in gears {
    for b in gears.filter(gear => -0.5 < gap_between(a, gear) < 1.8) {
      way = (a.wheel, b.wheel, b.peg.x() - a.peg.x(), b.peg.row - a.peg.row)
      pairs[way] = (a, Gear { ..b, layer: second_layer })
    }
  }

  pairs.values()
}

const pairs_on_one_layer = close_pairs(:back, :back).filter(((a, b)) => fit(a, b) is not :grazing)

type Columns = Int where 80 <= it <= 400
type Rows = Int where 24 <= it <= 120

// Two gears on one layer.

fn comes_within(steps: Int, first: Set<(Int, Int)>, second: [(Int, Int)]) -> Bool {
  for (x, y) in second {
    for right in -steps..=steps {
      for down in -steps..=steps {
        if first.has((x + right, y + down)) { return true }
      }
    }
  }

  false
}

test "the paths of meshed teeth touch, and others have at least two blank dots between them" {
  first = back(each(Wheel.all), 3 + each(0, 1), 4)
  wheel = each(Wheel.all)
  first_dots = Set.of(swept_dots(first))
  for peg in all_pegs() {
    second = Gear { peg, layer: :back, wheel }
    is_near =
      center(peg).distance_to(center(first.peg)) < F64(first.wheel.radius + wheel.radius + 3)
    if not is_near or not second.is_within_edge() { continue }
    match fit(first, second) {
      :meshed => expect comes_within(1, first_dots, swept_dots(second))
      :apart => expect not comes_within(2, first_dots, swept_dots(second))
      :overlapping | :grazing => {}  // The board refuses these.
    }
  }
}

// Where one gear has the middle of a tooth toward the other, that has the middle of a gap.
fn is_interlocked(snapshot: Snapshot, a: Gear, b: Gear) -> Bool {
  teeth_past_contact = [(a, b), (b, a)].sum(((gear, other)) => {
    contact = center(gear.peg).angle_to(center(other.peg))
    snapshot.tooth_phase(gear) - contact * F64(gear.wheel.teeth)
  })

  angle_between(teeth_past_contact, 0.5) < 0.08
}

// Whether they're meshed is judged by what they do, which is whether the first turns the second.
fn expect_to_look_as_they_behave(a: Gear, b: Gear, seconds: F64, size: TerminalSize) {
  snapshot = Snapshot(later(running([a, b]), seconds), size)
  steps = snapshot.steps_between_teeth(a, b)
  glints = snapshot.glints()
  if snapshot.game.board().speeds() is some(speeds) and speeds.has(b.peg) {
    // In the loosest mesh, a tooth can sit in a gap with a blank dot on each side.
    expect steps <= 2 and is_interlocked(snapshot, a, b)
    expect not glints.is_empty()
    expect glints.all(mark => max(mark.height_over(a), mark.height_over(b)) < 1.3)
  } else {
    expect steps > 2 and glints.is_empty()
  }
}

test "two gears meet, interlock and glint in the picture exactly if one turns the other" {
  set_time_limit(120s)
  size = each(terminals)
  for index, (a, b) in pairs_on_one_layer {
    expect_to_look_as_they_behave(a, b, 0.1 * F64(index), size)
  }
}

test "two gears look meshed exactly if one turns the other, at any size and any moment" (
  pair: u16,
  ms: u32,
  columns: Columns,
  rows: Rows,
) {
  (a, b) = pairs_on_one_layer[pair % pairs_on_one_layer.size]
  expect_to_look_as_they_behave(a, b, F64(ms) / 1000.0, (columns, rows))
}

test "teeth glint on a large screen even when the point of contact falls between them" {
  expect_to_look_as_they_behave(back(:t6, 9, 7), back(:t12, 11, 8), 2647.128, (232, 77))
}

test "the loosest mesh still looks meshed at its loosest moment" {
  expect_to_look_as_they_behave(back(:t12, 10, 7), back(:t6, 10, 9), 0.054, (95, 30))
}

test "blurred gears still look meshed only if they are" {
  size = each((80, 24), (100, 30))
  for (a, b) in pairs_on_one_layer {
    snapshot = Snapshot(after(running([a, b]), List.filled(7, Action.faster)), size)
    steps = snapshot.steps_between_teeth(a, b)
    is_meshed = fit(a, b) is :meshed
    expect (steps <= 2) == is_meshed and snapshot.glints().is_empty() != is_meshed
  }
}

test "a tooth faces a gap at each mesh in the picture of each solution" {
  (gears, size, seconds) = (each(solutions), each((80, 24), (120, 40)), each(0.0, 12.3))
  for layer in Layer.all {
    snapshot = Snapshot(later(working_on(running(gears), layer), seconds), size)
    for mesh in train.find_meshes(gears.filter(gear => gear.layer == layer)) {
      expect is_interlocked(snapshot, mesh.from, mesh.to)
    }
  }
}

// No angles give these four a gap for each tooth, so some teeth are drawn overlapping.
test "a ring whose teeth can't all interlock still turns, and glints at each mesh" {
  ring = [back(:t6, 5, 4), back(:t12, 5, 2), back(:t6, 6, 3), back(:t24, 7, 6)]
  snapshot = Snapshot(running(ring), each(terminals))
  expect snapshot.game.is_moving()
  for index, gear in ring {
    next = ring[(index + 1) % ring.size]
    expect snapshot.glints().any(mark => max(mark.height_over(gear), mark.height_over(next)) < 0.7)
  }
}

// Two layers.

// `top` is on the layer that's being worked on. A cell has only one color, so the dots of `under`
// are told by their absence from a picture of `top` alone.
fn expect_to_look_apart(top: Gear, under: Gear, seconds: F64, size: TerminalSize) {
  alone = Snapshot(later(running([top]), seconds), size)
  game = with_cursor_on(working_on(running([top, under]), top.layer), top.peg)
  both = Snapshot(later(game, seconds), size)
  own_dots = alone.dots()
  added = both.marks.filter(mark => not own_dots.has((mark.x, mark.y)))
  expect steps_between(alone.teeth_of(top), added.filter(mark => mark.height_over(top) < 1.5)) > 1
  expect both.glints().is_empty()

  // Neither gear is simply left out.
  expect angle_between(both.tooth_phase(top), alone.tooth_phase(top)) < 0.08
  if gap_between(top, under) > -0.5 { expect added.any(mark => mark.ink.dim) }
}

const pairs_on_two_layers = close_pairs(:back, :front).filter(((a, b)) => gap_between(a, b) < 1.0)

test "a gear on the other layer never touches the teeth of one on this layer, or glints" {
  set_time_limit(120s)
  size = each(small_terminals)
  for index, (a, b) in pairs_on_two_layers {
    (top, under) = if index % 2 == 0 { (a, b) } else { (b, a) }
    expect_to_look_apart(top, under, 0.1 * F64(index), size)
  }
}

test "any two gears on different layers look apart, at any size and any moment" (
  top: Gear,
  under: Gear,
  ms: u32,
  columns: Columns,
  rows: Rows,
) {
  if top.is_within_edge() and under.is_within_edge() {
    other = Gear { ..under, layer: top.layer.other() }
    expect_to_look_apart(top, other, F64(ms) / 1000.0, (columns, rows))
  }
}

test "a red gear on the other layer never touches the teeth of one on this layer" (over: Gear) {
  ring = [back(:t18, 3, 3), back(:t18, 6, 3), back(:t18, 5, 6)]
  if not over.is_within_edge() { return }
  gear = Gear { ..over, layer: :front }
  marks = Snapshot(running(ring[..] + [gear]), each((80, 24), (120, 40))).marks
  red_teeth = marks.filter(mark => {
    mark.ink.color == palette.jam and ring.any(red => mark.height_over(red).abs() < 0.3)
  })

  expect steps_between(
    red_teeth,
    marks.filter(mark => mark.ink.color == palette.metal(:front, false)),
  ) > 1
}

test "with the drive stopped, a mesh has one glint, and the same gears on two layers have none" {
  glints = [back(:t30, 5, 4), front(:t30, 5, 4)].map(second => {
    snapshot = Snapshot(game_with(3, [back(:t6, 2, 4), second]), (80, 24))
    snapshot.cells.count(cell => {
      Style { ..cell.style, background: :usual, dim: false } == Style { color: palette.glint }
    })
  })

  expect glints == [1, 0]
}

test "a mesh on the other layer glints too, but dimly" {
  game = working_on(running([back(:t18, 3, 4), back(:t18, 6, 4)]), :front)
  glints = Snapshot(game, each(terminals)).glints()
  expect not glints.is_empty() and glints.all(mark => mark.ink.dim)
}

// The outline or a hand in the way.

// Each mesh of `plain` has its dots in `covered`, as far as `reach`, and the two glint alike. A dot
// may be lost under a symbol that only `covered` has, such as a green +.
fn expect_same_meshes(plain: Snapshot, covered: Snapshot, reach: F64) {
  written = covered.cells.filter(cell => cell.symbol is not '\u{2800}'..='⣿')
  hidden = Set.of(written.map(cell => (cell.column, cell.row)))
  dots = covered.dots()
  for mesh in plain.game.board().meshes() {
    for mark in plain.dots_between(mesh.from, mesh.to, reach) {
      expect dots.has((mark.x, mark.y)) or hidden.has(mark.cell())
    }
  }

  expect covered.glints() == plain.glints().filter(mark => not hidden.has(mark.cell()))
}

// `plain` is the same game with nothing left to hold.
fn expect_outline_to_spare_meshes(plain: Game, holding: Game, size: TerminalSize) {
  snapshot = Snapshot(holding, size)
  expect_same_meshes(Snapshot(plain, size), snapshot, reach: 0.8)

  gear = holding.preview() else return
  inks = [palette.outline, palette.good, palette.refused]
  outline =
    snapshot.marks.filter(mark => inks.has(mark.ink.color) and mark.height_over(gear).abs() < 0.15)
  expect outline.size >= 6 * gear.wheel.radius
}

// The train may be stopped, turning or jammed. The cursor is on or near one of its gears.
test "the outline is seen, and leaves every mesh its teeth and its glint" (
  seed: u64,
  held: Wheel,
  layer: Layer,
  place: u8,
  ms: u16?,
) {
  gears = playable_train(seed)
  near = all_pegs().filter(peg => {
    gears.any(gear => center(gear.peg).distance_to(center(peg)) < F64(held.radius) + 2.5)
  })

  // A solved board has no outline, and one with no hands is solved.
  hands = [Hand { kind: :hour, peg: at(11, 9), needs: Speed(1, 7) }]
  games = [bare_game_with(gears, hands), bare_game_with(gears, hands, [held])].map(built => {
    game = with_cursor_on(working_on(after(built, [:pick(held)]), layer), near[place % near.size])
    if ms is some(time) { later(after(game, [:toggle_drive]), F64(time) / 1000.0) } else { game }
  })

  expect_outline_to_spare_meshes(games[0], games[1], each(small_terminals))
}

test "the outline is seen in the thickest crowd of meshes, and spoils none" {
  crowd = all_pegs()
    .filter(peg => center(peg).distance_to(center(at(5, 4))) < 3.5)
    .map(peg => Gear { peg, layer: :back, wheel: :t6 })

  (held, size) = (each(Wheel.t12, :t18), each(small_terminals))
  games = [bare_game_with(crowd), bare_game_with(crowd, spares: [held])].map(
    game => with_cursor_on(after(game, [:pick(held)]), at(5, 4))
  )
  expect_outline_to_spare_meshes(games[0], games[1], size)
}

// Whether a dot is within a column of a letter, in the two rows above it.
fn is_just_above(mark: Mark, letter: Cell) -> Bool {
  (right, down) = mark.offset_from(letter)
  right.abs() <= 1 and -2 <= down <= -1
}

test "two gears still meet and glint where the outline of a third crosses their mesh" {
  var player = Player {}
  _ = player.press("nnn \x1b[A\x1b[A2 ")
  plain = player.snapshot()
  _ = player.press("3")
  crossed = player.snapshot()
  teeth =
    [plain, crossed].map(seen => seen.marks.filter(mark => is_just_above(mark, seen.find('D'))))
  expect teeth[1] == teeth[0]
  expect not plain.glints().is_empty() and crossed.glints() == plain.glints()

  cursor = crossed.find('[')
  outline = crossed.marks_in(palette.outline).map(mark => mark.offset_from(cursor))
  expect corners.all(
    corner => outline.any(((right, down)) => (right.sign(), down.sign()) == corner)
  )

  expect player.press("g").lines()[22].ends_with("↺ ccw 3/2 rpm")
  for _ in 0..25 {
    player.wait(frame_time)
    expect not player.snapshot().glints().is_empty()
  }
}

// A hand can reach the meshes of its own gear, and others on either layer. It's stopped for the
// picture, since it may be too fast to see.
test "a hand is seen, and leaves every mesh its teeth and its glint" (
  seed: u64,
  kind: HandKind,
  layer: Layer,
  place: u8,
  ms: u16,
) {
  gears = playable_train(seed)
  pegs = gears.map(gear => gear.peg).filter(peg => 1 <= peg.column <= 10 and 1 <= peg.row <= 8)
  hand = Hand { kind, peg: pegs[place % pegs.size], needs: Speed(-6) }
  size = each(small_terminals)
  snapshots = [bare_game_with(gears), bare_game_with(gears, [hand])].map(built => {
    game = after(with_cursor_on(working_on(built, layer), at(11, 0)), [:toggle_drive])
    Snapshot(after(later(game, F64(ms) / 1000.0), [:toggle_drive]), size)
  })

  expect_same_meshes(snapshots[0], snapshots[1], reach: 0.35)
  expect not snapshots[1].hands().is_empty()
}

// The hand is on the first gear, and points at the second or just past it. Its own dots don't
// count.
test "meshed gears still meet where a hand crosses between them" {
  set_time_limit(120s)
  (kind, size) = (each(HandKind.second, :hour), each(small_terminals))
  for index, (a, b) in pairs_on_one_layer.filter(((a, b)) => fit(a, b) is :meshed) {
    turns = 1.0 + center(a.peg).angle_to(center(b.peg)) + 0.01 * F64(index % 9 - 4)
    clock = bare_game_with([a, b], [Hand { kind, peg: a.peg, needs: Speed(1) }])
    snapshots = [running([a, b]), after(clock, [:toggle_drive])].map(
      game => Snapshot(later(game, 10.0 * turns), size)
    )

    dots = snapshots[1].dots()
    teeth = snapshots[0].dots_between(a, b, 1.5).filter(mark => dots.has((mark.x, mark.y)))
    expect steps_across(teeth, a, b) <= 2
    expect not snapshots[1].glints().is_empty()
  }
}

fn Snapshot.has_hand_at_twelve(self, letter: Char) -> Bool {
  needle = @hand_near(@find(letter))
  needle.any(((_, down)) => down < -1)
    and needle.all(((right, down)) => right.abs() <= 1 and down <= 0)
}

test "a hand that joins two gears that are apart doesn't have the color of a glint" {
  var player = Player {}
  _ = player.press("ppjjjlllll1 kk ")
  expect player.game.board().gears == [back(:t6, 7, 7), back(:t6, 7, 5)]
  expect player.snapshot().has_hand_at_twelve('H')
  expect player.snapshot().glints().is_empty()
}

test "a mesh still glints where a hand crosses it" {
  var player = Player {}
  _ = player.press("pppkkkllllllll1 kk2 ")
  expect player.game.board().gears == [back(:t6, 8, 5), back(:t12, 8, 3)]
  expect player.snapshot().has_hand_at_twelve('M')

  (hub, glints) = (player.snapshot().find('M'), player.snapshot().glints())
  expect not glints.is_empty()
  expect glints.all(mark => is_just_above(mark, hub))
}

// What a terminal is sent for this color. With few colors, different ones can come out the same.
fn as_shown(color: Color, terminal: ColorSupport) -> Text {
  tui.format_runs([tui.Run { text: "x", style: Style { color } }], terminal)
}

test "only a mesh has the color of a glint, with any hand or outline, on any terminal" (
  seed: u64,
  hand: HandKind,
  hub: Peg,
  held: Wheel,
  cursor: Peg,
  is_running: Bool,
) {
  gears = playable_train(seed)
  built = bare_game_with(gears, [Hand { kind: hand, peg: hub, needs: Speed(-6) }], [held])
  game = with_cursor_on(after(built, [:pick(held)]), cursor)
  snapshot = Snapshot(if is_running { after(game, [:toggle_drive]) } else { game }, (80, 24))
  meshes = game.board().meshes()
  far_from_meshes = snapshot.marks.filter(mark => {
    meshes.all(mesh => max(mark.height_over(mesh.from), mark.height_over(mesh.to)) > 1.3)
  })

  for color in colors_of(far_from_meshes) {
    for terminal in [ColorSupport.ansi16, :ansi256, :true_color] {
      expect as_shown(color, terminal) != as_shown(palette.glint, terminal)
    }
  }
}
