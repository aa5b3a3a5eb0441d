// The angle at which each gear is drawn. Floats are for the picture only, and decide nothing.
//
// An angle is in turns, clockwise from twelve o'clock. A gear at angle 0 has a tooth at the top.
import math { tau }
import ./geometry { Gear, Peg }
import ./train { Mesh }

// A place on the board, in geometry's units, with y growing downward.
pub data Point { x: F64, y: F64 }

pub fn center(peg: Peg) -> Point { Point { x: F64(peg.x()), y: F64(peg.row) * 3.0.sqrt() } }

// This runs for every dot of every frame, and `hypot` is several times slower.
pub fn Point.distance_to(self, other: Point) -> F64 {
  (right, down) = (other.x - @x, other.y - @y)
  (right * right + down * down).sqrt()
}

pub fn Point.angle_to(self, other: Point) -> F64 { (other.x - @x).atan2(@y - other.y) / tau }

pub fn Point.toward(self, angle: F64, distance: F64) -> Point {
  Point { x: @x + distance * (angle * tau).sin(), y: @y - distance * (angle * tau).cos() }
}

// A straight line out from a hub, such as a spoke or a hand. `heading` is one unit long.
pub type Ray { start: Point, heading: Point, half_width: F64 }

pub fn Ray.new(start: Point, angle: F64, width: F64) -> Ray {
  Ray { start, heading: Point { x: 0.0, y: 0.0 }.toward(angle, 1.0), half_width: width / 2.0 }
}

pub fn Ray.covers(self, point: Point) -> Bool {
  (right, down) = (point.x - @start.x, point.y - @start.y)
  along = right * @heading.x + down * @heading.y
  along >= 0.0 and (right * @heading.y - down * @heading.x).abs() < @half_width
}

// The angle nearest to `axle_angle` at which `mesh.to` has a gap facing each tooth of `mesh.from`.
fn interlocking_angle(mesh: Mesh, from_angle: F64, axle_angle: F64) -> F64 {
  contact = center(mesh.from.peg).angle_to(center(mesh.to.peg))
  teeth_to_contact = (contact - from_angle) * F64(mesh.from.wheel.teeth)
  teeth = F64(mesh.to.wheel.teeth)
  shift = (contact + 0.5 - axle_angle) * teeth + teeth_to_contact - 0.5

  // A shift is often exactly half a tooth. Without this bias, the way that it rounds would flicker.
  axle_angle + (shift - (shift + 0.1).round()) / teeth
}

// Each gear is at its axle's angle, but for a shift of less than a tooth that lets it mesh.
pub fn gear_angles(gears: [Gear], meshes: [Mesh], axle_angle: fn(Peg) -> F64) -> Map<Gear, F64> {
  var angles = Map<Gear, F64>()
  for gear in gears {
    if not angles.has(gear) { angles[gear] = axle_angle(gear.peg) }
    while meshes.first_where(m => angles.has(m.from) and not angles.has(m.to)) is some(mesh) {
      angles[mesh.to] = interlocking_angle(mesh, angles[mesh.from], axle_angle(mesh.to.peg))
    }
  }

  angles
}

// How far round from the middle of a tooth this direction is, from 0 up to 0.5 in mid-gap.
pub fn distance_from_tooth(gear: Gear, gear_angle: F64, direction: F64) -> F64 {
  teeth = (direction - gear_angle) * F64(gear.wheel.teeth)
  (teeth - teeth.round()).abs()
}
