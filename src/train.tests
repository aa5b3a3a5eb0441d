import ./fixtures { at, back, front, random_train }

// The drive is on the first gear's peg, and turns clockwise once a minute.
fn speeds_of(gears: [Gear]) -> Speeds? { turn(find_meshes(gears), gears[0].peg, Speed(1)) }

fn last_speed(gears: [Gear]) -> Speed? { (try speeds_of(gears)).get(gears[gears.size - 1].peg) }

test "a mesh reverses the direction, and changes the speed by the ratio of the teeth" {
  expect last_speed([back(:t6, 2, 4), back(:t18, 4, 4)]) == Speed(-1, 3)
  expect last_speed([back(:t24, 2, 4), back(:t12, 5, 4)]) == Speed(-2)
}

test "an idler changes only the direction" {
  expect last_speed([back(:t6, 1, 4), back(:t30, 4, 4), back(:t6, 7, 4)]) == Speed(1)
}

test "a stack multiplies the ratios" {
  gears = [back(:t6, 2, 4), back(:t18, 4, 4), front(:t6, 4, 4), front(:t30, 7, 4)]
  expect last_speed(gears) == Speed(1, 15)
}

test "motion doesn't cross a gap, or pass between layers without an axle" {
  speeds = speeds_of([back(:t6, 2, 4), each(back(:t6, 4, 4), front(:t6, 3, 4))])
  expect speeds is some(turning) and turning.keys() == [at(2, 4)]
}

test "a loop of three jams, and a loop of six turns" {
  expect speeds_of([back(:t6, 4, 4), back(:t6, 5, 4), back(:t6, 4, 5)]) is none

  ring = [(3, 4), (3, 3), (4, 3), (5, 4), (4, 5), (3, 5)].map(((x, y)) => back(:t6, x, y))
  expect find_meshes(ring).size == 12 and last_speed(ring) == Speed(-1)
}

test "two routes jam only if their ratios differ" {
  route = [back(:t6, 2, 4), back(:t18, 4, 4)]
  expect last_speed(route + [front(:t6, 2, 4), front(:t18, 4, 4)]) == Speed(-1, 3)
  expect speeds_of(route + [front(:t12, 2, 4), front(:t12, 4, 4)]) is none
}

test "a loop that the drive doesn't reach jams nothing" {
  gears = [back(:t6, 0, 0), back(:t6, 4, 4), back(:t6, 5, 4), back(:t6, 4, 5), back(:t6, 1, 0)]
  expect last_speed(gears) == Speed(-1)
}

fn offenders_among(gears: [Gear]) -> Set<Gear> { offending_gears(find_meshes(gears), gears[0].peg) }

test "only the gears in the loop are blamed" {
  lead_in = [back(:t6, 2, 4), back(:t6, 3, 4)]
  triangle = [back(:t6, 4, 4), back(:t6, 4, 3), back(:t6, 5, 4)]
  hangers_on = [back(:t6, 6, 4), front(:t6, 5, 4), front(:t6, 5, 5)]
  undriven = [back(:t6, 8, 8), back(:t6, 9, 8), back(:t6, 8, 9)]
  expect offenders_among(lead_in[..] + triangle + hangers_on + undriven) == Set.of(triangle)
}

test "a sound loop that shares only an axle with a jammed one isn't blamed" {
  sound = [back(:t6, 3, 4), front(:t6, 3, 4), back(:t6, 4, 4), front(:t6, 4, 4)]
  jammed = [back(:t6, 4, 4), back(:t6, 4, 3), back(:t6, 5, 4)]
  expect offenders_among(sound + jammed[1..]) == Set.of(jammed)
}

// A plain model, which walks every route that passes no axle twice, and multiplies the teeth.
type Model { speeds: List<(Peg, Int, Int)> = [], blamed: Set<Gear> = Set() }

// `route` has each pair of gears that has been crossed from `start`.
fn Model.walk(edit self, gears: [Gear], start: Peg, route: [(Gear, Gear)]) {
  var here = start, turns = 1, minutes = 1
  for (from, to) in route {
    (here, turns, minutes) = (to.peg, -turns * from.wheel.teeth / 6, minutes * to.wheel.teeth / 6)
  }

  if here == start and not route.is_empty() {
    if turns != minutes {
      for (from, to) in route { @blamed.extend([from, to]) }
    }

    return
  }

  @speeds.push((here, turns, minutes))
  for from in gears.filter(gear => gear.peg == here) {
    for to in gears {
      is_new = route.all(step => step.1.peg != to.peg)
      if is_new and fit(from, to) is :meshed { @walk(gears, start, route + [(from, to)]) }
    }
  }
}

test "speeds, jams and blame agree with a walk along every route" (seed: u64) {
  gears = random_train(seed)
  var from_drive = Model {}, from_anywhere = Model {}
  from_drive.walk(gears, gears[0].peg, [])
  for gear in gears { from_anywhere.walk(gears, gear.peg, []) }

  expect offenders_among(gears) == from_anywhere.blamed
  if speeds_of(gears) is some(speeds) {
    expect from_anywhere.blamed.is_empty()
    expect from_drive.speeds.all(((peg, turns, minutes)) => speeds[peg] == Speed(turns, minutes))
  } else {
    expect not from_anywhere.blamed.is_empty()
  }
}
