import ./fixtures { at }
import ./solutions { solutions }

test "a clockwise axle points right after a quarter of a turn" {
  speeds = Map.of_pairs([(at(0, 0), Speed(1))])
  tip = center(at(0, 0)).toward(axle_angle(at(0, 0), speeds, 15s), 2.0)
  expect tip.distance_to(center(at(1, 0))) < 0.000001
  expect axle_angle(at(1, 0), speeds, 15s) == 0.0
}

test "a tooth always faces a gap, however long the train has run" (ms: u32) {
  for gears in solutions {
    meshes = train.find_meshes(gears)
    speeds = train.turn(meshes, gears[0].peg, Speed(1)) else panic("a solution jammed")
    rest = resting_angles(gears, meshes)
    for mesh in meshes {
      distances = [(mesh.from, mesh.to), (mesh.to, mesh.from)].map(((gear, other)) => {
        angle = rest[gear] + axle_angle(gear.peg, speeds, Duration.from_ms(ms))
        distance_from_tooth(gear, angle, center(gear.peg).angle_to(center(other.peg)))
      })

      expect (distances[0] + distances[1] - 0.5).abs() < 0.000001
    }
  }
}
