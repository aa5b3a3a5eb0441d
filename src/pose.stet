// The angle at which each gear is drawn. Floats are for the picture only, and decide nothing.
//
// An angle is in turns, clockwise from twelve o'clock. A gear at angle 0 has a tooth at the top.
import math { tau }
import ./geometry { Gear, Peg }
import ./speed { Speed }
import ./train { Mesh, Speeds }

// A place on the board, in geometry's units, with y growing downward.
pub data Point { x: F64, y: F64 }

pub fn center(peg: Peg) -> Point { Point { x: F64(peg.x()), y: F64(peg.row) * 3.0.sqrt() } }

// This runs for every dot of every frame, and `hypot` is several times slower.
pub fn Point.distance_to(self, other: Point) -> F64 {
  (right, down) = (other.x - @x, other.y - @y)
  (right * right + down * down).sqrt()
}

pub fn Point.angle_to(self, other: Point) -> F64 { (other.x - @x).atan2(@y - other.y) / tau }

pub fn Point.toward(self, angle: F64, distance: F64) -> Point {
  Point { x: @x + distance * (angle * tau).sin(), y: @y - distance * (angle * tau).cos() }
}

// A straight line out from a hub, such as a spoke or a hand. `heading` is one unit long.
pub type Ray { start: Point, heading: Point, half_width: F64 }

pub fn Ray.new(start: Point, angle: F64, width: F64) -> Ray {
  Ray { start, heading: Point { x: 0.0, y: 0.0 }.toward(angle, 1.0), half_width: width / 2.0 }
}

pub fn Ray.covers(self, point: Point) -> Bool {
  (right, down) = (point.x - @start.x, point.y - @start.y)
  along = right * @heading.x + down * @heading.y
  along >= 0.0 and (right * @heading.y - down * @heading.x).abs() < @half_width
}

// How far the axle on this peg has turned once the clock has run for `time`.
pub fn axle_angle(peg: Peg, speeds: Speeds, time: Duration) -> F64 {
  speed = speeds.get(peg) else return 0.0
  time.float_seconds() / 60.0 * F64(speed.turns) / F64(speed.minutes)
}

// The angle at which `mesh.to` has a gap facing each tooth of `mesh.from`.
fn interlocking_angle(mesh: Mesh, from_angle: F64) -> F64 {
  contact = center(mesh.from.peg).angle_to(center(mesh.to.peg))
  teeth_to_contact = (contact - from_angle) * F64(mesh.from.wheel.teeth)
  contact + 0.5 + (teeth_to_contact - 0.5) / F64(mesh.to.wheel.teeth)
}

// Returns each gear's angle before the drive starts. Gears that interlock then will stay that way.
pub fn resting_angles(gears: [Gear], meshes: [Mesh]) -> Map<Gear, F64> {
  var angles = Map<Gear, F64>()
  for gear in gears {
    if not angles.has(gear) { angles[gear] = 0.0 }
    while meshes.first_where(m => angles.has(m.from) and not angles.has(m.to)) is some(mesh) {
      angles[mesh.to] = interlocking_angle(mesh, angles[mesh.from])
    }
  }

  angles
}

// How far round from the middle of a tooth this direction is, from 0 up to 0.5 in mid-gap.
pub fn distance_from_tooth(gear: Gear, gear_angle: F64, direction: F64) -> F64 {
  teeth = (direction - gear_angle) * F64(gear.wheel.teeth)
  (teeth - teeth.round()).abs()
}
