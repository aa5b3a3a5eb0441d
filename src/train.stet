// How motion spreads from the drive through meshed gears.
import ./geometry { Gear, Peg, fit }
import ./speed { Speed }

// One gear's teeth push another's. Each pair of meshed gears has a Mesh in both directions.
pub data Mesh { from: Gear, to: Gear }

// The speed of each axle that turns.
pub type Speeds = Map<Peg, Speed>

pub fn find_meshes(gears: [Gear]) -> List<Mesh> {
  var meshes = List<Mesh>()
  for from in gears {
    for to in gears {
      if fit(from, to) is :meshed { meshes.push(Mesh { from, to }) }
    }
  }

  meshes
}

fn Mesh.pass_on(self, speed: Speed) -> Speed { speed.through(@from.wheel.teeth, @to.wheel.teeth) }

// Gives each axle that the drive reaches the speed that comes by the first route to it.
fn spread(meshes: [Mesh], drive: Peg, drive_speed: Speed) -> Speeds {
  var speeds = Speeds()
  speeds[drive] = drive_speed
  while meshes.first_where(m => speeds.has(m.from.peg) and not speeds.has(m.to.peg)) is some(mesh) {
    speeds[mesh.to.peg] = mesh.pass_on(speeds[mesh.from.peg])
  }

  speeds
}

// Whether this mesh pushes an axle at some other speed than the one that it has.
fn Mesh.fights(self, speeds: Speeds) -> Bool {
  pusher = speeds.get(@from.peg) else return false
  not @pass_on(pusher).equals(speeds[@to.peg])
}

// Returns the speeds of the axles that the drive turns, or none if the train jams.
pub fn turn(meshes: [Mesh], drive: Peg, drive_speed: Speed) -> Speeds? {
  speeds = spread(meshes, drive, drive_speed)
  if meshes.any(mesh => mesh.fights(speeds)) { none } else { speeds }
}
