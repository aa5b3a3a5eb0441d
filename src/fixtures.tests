// Pegs, gears and random trains for the tests.
import random
import ./geometry { Column, Gear, Layer, Peg, Row, Wheel, all_pegs, fit }

pub fn at(column: Column, row: Row) -> Peg { Peg { column, row } }

pub fn back(wheel: Wheel, column: Column, row: Row) -> Gear {
  Gear { peg: at(column, row), layer: :back, wheel }
}

pub fn front(wheel: Wheel, column: Column, row: Row) -> Gear {
  Gear { peg: at(column, row), layer: :front, wheel }
}

// Each gear goes where it meshes with an earlier one, or is stacked on one. They're mostly small,
// so that they close many loops.
pub fn random_train(seed: u64) -> List<Gear> {
  var rng = random.new(seed), gears: List<Gear> = [back(:t6, 5, 4)]
  for _ in 0..2 + rng.below(10) {
    wheel = Wheel.all[max(rng.below(10) - 5, 0)]
    layer = Layer.all[rng.below(2)]
    choices = all_pegs().map(peg => Gear { peg, layer, wheel }).filter(gear => {
      gears.all(other => fit(gear, other) is :meshed | :apart)
        and gears.any(other => other.peg == gear.peg or fit(gear, other) is :meshed)
    })

    if rng.choice(choices) is some(gear) { gears.push(gear) }
  }

  gears
}

// A random train without the gears that a board would refuse for hanging over its edge.
pub fn playable_train(seed: u64) -> List<Gear> {
  random_train(seed).filter(gear => gear.is_within_edge())
}
