// How motion spreads from the drive through meshed gears.
import ./geometry { Gear, Peg, fit }
import ./speed { Speed, are_equal, equality_carries_over, roll_together, rolling_is_forced }

// One gear's teeth push another's. Each pair of meshed gears has a Mesh in both directions.
pub data Mesh { from: Gear, to: Gear }

// The speed of each axle that turns.
pub type Speeds = Map<Peg, Speed>

pub fn find_meshes(gears: [Gear]) -> List<Mesh> {
  claim every mesh: Mesh {
    result.has(mesh)
      == (gears.has(mesh.from) and gears.has(mesh.to) and fit(mesh.from, mesh.to) is :meshed)
  }

  gears
    .flat_map(from => gears.map(to => Mesh { from, to }))
    .filter(mesh => fit(mesh.from, mesh.to) is :meshed)
}

// The law of a gear train: the drive turns at its own speed, and each gear that turns rolls
// together with every gear that it meshes with. An axle has one speed, whatever is stacked on it.
pub spec fn is_possible(speeds: Speeds, meshes: [Mesh], drive: Peg, drive_speed: Speed) -> Bool {
  speeds.get(drive) is some(speed) and are_equal(speed, drive_speed) and every mesh in meshes {
    if speeds.get(mesh.from.peg) is some(pusher) {
      speeds.get(mesh.to.peg) is some(pushed)
        and roll_together(pusher, mesh.from.wheel.teeth, pushed, mesh.to.wheel.teeth)
    }
  }
}

// Each axle that turns in `speeds` turns the same way in `other`.
pub spec fn agrees_with(speeds: Speeds, other: Speeds) -> Bool {
  every peg, speed in speeds { other.get(peg) is some(same) and are_equal(speed, same) }
}

fn Mesh.pass_on(self, speed: Speed) -> Speed {
  claim every same: Speed, other: Speed {
    if are_equal(speed, same) {
      roll_together(same, @from.wheel.teeth, other, @to.wheel.teeth) == are_equal(result, other)
    }
  } by {
    rolling_is_forced(speed, same, @from.wheel.teeth, result, other, @to.wheel.teeth)
  }

  speed.through(@from.wheel.teeth, @to.wheel.teeth)
}

// Gives each axle that the drive reaches the speed that comes by the first route to it.
fn spread(meshes: [Mesh], drive: Peg, drive_speed: Speed) -> Speeds {
  claim result.get(drive) == drive_speed
  claim every mesh in meshes {
    if result.has(mesh.from.peg) { result.has(mesh.to.peg) }
  }

  claim every other: Speeds {
    if is_possible(other, meshes, drive, drive_speed) { agrees_with(result, other) }
  }

  var speeds = Speeds()
  speeds[drive] = drive_speed
  while meshes.first_where(m => speeds.has(m.from.peg) and not speeds.has(m.to.peg)) is some(mesh) {
    invariant every other: Speeds {
      if is_possible(other, meshes, drive, drive_speed) { agrees_with(speeds, other) }
    }

    speeds[mesh.to.peg] = mesh.pass_on(speeds[mesh.from.peg])
  }

  speeds
}

// Whether this mesh pushes an axle at some other speed than the one that it has.
fn Mesh.fights(self, speeds: Speeds) -> Bool {
  pusher = speeds.get(@from.peg) else return false
  not @pass_on(pusher).equals(speeds[@to.peg])
}

// Returns the speeds of the axles that the drive turns, or none if the train jams.
pub fn turn(meshes: [Mesh], drive: Peg, drive_speed: Speed) -> Speeds? {
  claim if result is some(speeds) { is_possible(speeds, meshes, drive, drive_speed) }

  // It jams only if the axles have no way to turn, and no axle turns unless it's forced to.
  claim every other: Speeds {
    if is_possible(other, meshes, drive, drive_speed) {
      result is some(speeds) and agrees_with(speeds, other)
    }
  }

  speeds = spread(meshes, drive, drive_speed)
  if meshes.any(mesh => mesh.fights(speeds)) { none } else { speeds }
}

// Whether a chain of meshes joins this peg to the drive, even if the train jams.
pub fn reaches(meshes: [Mesh], drive: Peg, peg: Peg) -> Bool {
  spread(meshes, drive, Speed(1)).has(peg)
}

fn Mesh.touches(self, peg: Peg) -> Bool { @from.peg == peg or @to.peg == peg }

// Returns `mesh` and the meshes that share a loop with it. Those are the ones that stay connected
// to it whichever single axle is taken away.
fn loops_through(mesh: Mesh, meshes: [Mesh]) -> List<Mesh> {
  var kept = copy meshes
  for axle in Set.of(meshes.map(m => m.from.peg)) {
    start = if mesh.from.peg == axle { mesh.to.peg } else { mesh.from.peg }
    connected = spread(kept.filter(m => not m.touches(axle)), start, Speed(1))
    kept.retain(m => connected.has(m.from.peg) or connected.has(m.to.peg))
  }

  kept
}

// Returns the gears that are in a loop that jams the drive. A gear that only leads to such a loop,
// or hangs off it, isn't to blame.
pub fn offending_gears(meshes: [Mesh], drive: Peg) -> Set<Gear> {
  driven = spread(meshes, drive, Speed(1))
  var unjudged = meshes.filter(mesh => driven.has(mesh.from.peg)), offenders = Set<Gear>()
  while unjudged.first() is some(mesh) {
    // If one of these loops jams, each of their meshes is in some loop that does.
    loops = loops_through(mesh, unjudged)
    if turn(loops, mesh.from.peg, Speed(1)) is none { offenders.extend(loops.map(m => m.from)) }
    unjudged.retain(m => not loops.has(m))
  }

  offenders
}
