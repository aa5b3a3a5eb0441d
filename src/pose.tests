import ./fixtures { at }
import ./solutions { solutions }
import ./speed { Speed }

test "a clockwise axle points right after a quarter of a turn" {
  tip = center(at(0, 0)).toward(Speed(1).turns_in(15s), 2.0)
  expect tip.distance_to(center(at(1, 0))) < 0.000001
}

test "a tooth always faces a gap, however long the train has run" (ms: u32) {
  for gears in solutions {
    meshes = train.find_meshes(gears)
    speeds = train.turn(meshes, gears[0].peg, Speed(1)) else panic("a solution jammed")
    angles = gear_angles(gears, meshes, peg => speeds[peg].turns_in(Duration.from_ms(ms)))
    for mesh in meshes {
      distances = [(mesh.from, mesh.to), (mesh.to, mesh.from)].map(((gear, other)) => {
        distance_from_tooth(gear, angles[gear], center(gear.peg).angle_to(center(other.peg)))
      })

      expect (distances[0] + distances[1] - 0.5).abs() < 0.000001
    }
  }
}

test "a gear keeps its place on its axle, however long the train has run" (ms: u32) {
  for gears in solutions {
    meshes = train.find_meshes(gears)
    speeds = train.turn(meshes, gears[0].peg, Speed(1)) else panic("a solution jammed")
    rest = gear_angles(gears, meshes, _ => 0.0)
    for gear, angle in gear_angles(gears, meshes, peg => speeds[peg].turns_in(1ms * ms)) {
      expect (angle - rest[gear] - speeds[gear.peg].turns_in(1ms * ms)).abs() < 0.000001
    }
  }
}
