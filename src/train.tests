import ./fixtures { at, back, front }

// The drive is on the first gear's peg, and turns clockwise once a minute.
fn speeds_of(gears: [Gear]) -> Speeds? { turn(find_meshes(gears), gears[0].peg, Speed(1)) }

fn last_speed(gears: [Gear]) -> Speed? { (try speeds_of(gears)).get(gears[gears.size - 1].peg) }

test "a mesh reverses the direction, and changes the speed by the ratio of the teeth" {
  expect last_speed([back(:t6, 2, 4), back(:t18, 4, 4)]) == Speed(-1, 3)
  expect last_speed([back(:t24, 2, 4), back(:t12, 5, 4)]) == Speed(-2)
}

test "an idler changes only the direction" {
  expect last_speed([back(:t6, 1, 4), back(:t30, 4, 4), back(:t6, 7, 4)]) == Speed(1)
}

test "a stack multiplies the ratios" {
  gears = [back(:t6, 2, 4), back(:t18, 4, 4), front(:t6, 4, 4), front(:t30, 7, 4)]
  expect last_speed(gears) == Speed(1, 15)
}

test "motion doesn't cross a gap, or pass between layers without an axle" {
  speeds = speeds_of([back(:t6, 2, 4), each(back(:t6, 4, 4), front(:t6, 3, 4))])
  expect speeds is some(turning) and turning.keys() == [at(2, 4)]
}

test "a loop of three jams, and a loop of six turns" {
  expect speeds_of([back(:t6, 4, 4), back(:t6, 5, 4), back(:t6, 4, 5)]) is none

  ring = [(3, 4), (3, 3), (4, 3), (5, 4), (4, 5), (3, 5)].map(((x, y)) => back(:t6, x, y))
  expect find_meshes(ring).size == 12 and last_speed(ring) == Speed(-1)
}

test "two routes jam only if their ratios differ" {
  route = [back(:t6, 2, 4), back(:t18, 4, 4)]
  expect last_speed(route + [front(:t6, 2, 4), front(:t18, 4, 4)]) == Speed(-1, 3)
  expect speeds_of(route + [front(:t12, 2, 4), front(:t12, 4, 4)]) is none
}

test "a loop that the drive doesn't reach jams nothing" {
  gears = [back(:t6, 0, 0), back(:t6, 4, 4), back(:t6, 5, 4), back(:t6, 4, 5), back(:t6, 1, 0)]
  expect last_speed(gears) == Speed(-1)
}
