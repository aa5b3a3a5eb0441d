// A jam is shown on the gears that are to blame, and on no others. train.tests checks which those
// are.
import ./fixtures { at, back, front, playable_train }
import ./geometry { Gear, Layer, Wheel, fit }
import ./palette
import ./player { screen_after }
import ./playing { after, game_with, running, working_on }
import ./pose { center }
import ./sight { angle_between }
import ./snapshot { Snapshot, TerminalSize, terminals }

test "gears are red only while they jam the running drive" {
  var game = game_with(4, [back(:t6, 2, 6), back(:t6, 3, 6), back(:t6, 4, 6), back(:t6, 3, 7)])
  expect not Snapshot(game, (80, 24)).has_color(palette.jam)

  game.apply(:toggle_drive)
  jammed = Snapshot(game, (80, 24))
  expect jammed.has_color(palette.jam) and jammed.text.count("✗") == 3
  expect jammed.has_color(palette.metal(:back, false))
}

test "a jamming gear is bright red on either layer, and the others keep their layer's color" {
  // The two routes between the first two pegs have different ratios.
  jamming = [back(:t6, 3, 4), back(:t30, 6, 4), front(:t24, 3, 4), front(:t12, 6, 4)]
  (working, size) = (each(Layer.all), each((120, 40), (160, 50), (240, 70)))
  idle = [back(:t6, 11, 0), front(:t6, 11, 9)]
  snapshot = Snapshot(working_on(running(jamming[..] + idle), working), size)
  for gear in [jamming[1], jamming[2]] {
    expect snapshot.tooth_inks(gear) == [(palette.jam, false)]
    expect snapshot.marks.any(mark => {
      mark.height_over(gear) < -0.5 and mark.ink.background == palette.jam_face
    })
  }

  for gear in idle {
    expect snapshot.tooth_inks(gear) == [(palette.metal(gear.layer, false), gear.layer != working)]
  }
}

test "the red in the picture is on the gears that are to blame" (seed: u64, working: Layer) {
  gears = playable_train(seed)
  snapshot = Snapshot(working_on(running(gears), working), (120, 40))
  blamed = snapshot.game.board().offending_gears()
  for mark in snapshot.marks {
    // These are the gears that may have a dot in this cell.
    near = gears.filter(gear => mark.height_over(gear) < 0.9)
    if near.all(gear => blamed.has(gear)) { expect mark.ink.color == palette.jam }
    if not near.any(gear => blamed.has(gear)) { expect mark.ink.color != palette.jam }
  }

  crossed = gears.filter(gear => snapshot.symbol_at(center(gear.peg).toward(0.0, 0.8)) == '✗')
  expect Set.of(crossed.map(gear => gear.peg)) == Set.of(blamed.map(gear => gear.peg))
}

// A random train, with idle gears of one size strewn over it on one layer.
fn covered_train(seed: u64, wheel: Wheel, layer: Layer) -> List<Gear> {
  var gears = playable_train(seed)
  for peg in gears.map(gear => gear.peg) {
    cover = Gear { peg, layer, wheel }
    if cover.is_within_edge() and gears.all(other => fit(cover, other) is :apart) {
      gears.push(cover)
    }
  }

  gears
}

// This asks for red in each quarter of the rim, since a gear that's hidden has no wrong color. On a
// small screen, the glint of one of the gear's own meshes can fill a quarter, and the margin of a
// red gear on the layer being worked on can clear one.
fn expect_red_all_round(gears: [Gear], working: Layer, size: TerminalSize) {
  snapshot = Snapshot(working_on(running(gears), working), size)
  blamed = snapshot.game.board().offending_gears()
  for gear in blamed {
    red_above = blamed.filter(top => top.layer == working and gear.layer != working)
    partners = gears.filter(other => fit(gear, other) is :meshed)
    lit = snapshot.marks.filter(mark => {
      is_glint =
        mark.ink.color == palette.glint and partners.any(other => mark.height_over(other) < 1.3)
      mark.height_over(gear).abs() < 0.5 and (mark.ink.color == palette.jam or is_glint)
    })

    for quarter in [0.0, 0.25, 0.5, 0.75] {
      place = center(gear.peg).toward(quarter, F64(gear.wheel.radius))
      heights = red_above.map(top => center(top.peg).distance_to(place) - F64(top.wheel.radius))
      if heights.any(height => height.abs() < 1.2) { continue }
      expect lit.any(mark => angle_between(mark.bearing_from(gear.peg), quarter) < 0.125)
    }
  }
}

test "each gear that's to blame is red all the way round" (
  seed: u64,
  cover: Wheel,
  working: Layer,
) {
  expect_red_all_round(covered_train(seed, cover, working), working, each((80, 24), (120, 40)))
}

test "a small gear that jams is red all round, but for its glints and the red gears over it" {
  gears = each(covered_train(8399104, :t6, :front), covered_train(109, :t30, :front))
  expect_red_all_round(gears, :front, (80, 24))
}

test "a jamming gear is red under a blameless one of its own size" {
  ring = [back(:t18, 3, 3), back(:t18, 6, 3), back(:t18, 5, 6)]
  game = after(game_with(6, ring[..] + [front(:t18, 5, 6)]), [:toggle_drive])
  lower_teeth = Snapshot(game, each(terminals))
    .teeth_of(ring[2])
    .filter(mark => { mark.place.y > center(at(5, 6)).y })

  expect not lower_teeth.is_empty() and lower_teeth.all(mark => mark.ink.color == palette.jam)
}

test "the label of a blameless gear isn't written on a red one" {
  ring = [back(:t6, 5, 4), back(:t6, 6, 4), back(:t6, 5, 5)]
  snapshot = Snapshot(running(ring[..] + [front(:t12, 5, 5)]), (80, 24))
  expect not snapshot.cells.any(cell => cell.symbol.is_digit())
  expect_red_all_round(covered_train(32806, :t12, :front), :front, (80, 24))
}

test "a jam is explained" {
  screen = screen_after("nnnnn lll jjjh g")
  expect screen.contains("Locked up!")
    and screen.contains("gets  jammed")
    and screen.count("✗") == 3
}

test "a jam isn't blamed for a hand or a gear that the train doesn't reach" {
  screen = screen_after("nnn l hj kkkkk ")
  expect screen.contains("gets  nothing") and screen.contains("6 teeth at the back: not driven")
  expect screen_after("nnn l hj g").contains("Locked up!")
}
