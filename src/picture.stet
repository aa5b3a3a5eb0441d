// Draws the pegboard and everything on it.
import extra/tui { Frame, Style }
import ./blur { Exposure, Pace }
import ./canvas { Canvas }
import ./game { Game, Status }
import ./geometry { Gear, Peg, all_pegs }
import ./palette
import ./pose { Point, Ray, center }
import ./puzzle { Hand }
import ./train { Mesh, Speeds }

// How far a tooth reaches past a gear's radius, and a gap inside it.
const tooth_depth = 0.32

// Half of a tooth's width, as a share of the distance from one tooth to the next.
const half_tooth = 0.23

// The distance from one tooth to the next, near enough.
const tooth_pitch = 1.0

const spoke_count = 3

// What one picture is drawn from.
type Scene {
  game: read Game,
  status: Status,
  exposure: Exposure,
  meshes: List<Mesh>,
  speeds: Speeds,
  angles: Map<Gear, F64>,
  offenders: Set<Gear>,
}

fn Scene.new(game: Game, pace: Pace) -> Scene {
  board = game.board()
  (meshes, status) = (board.meshes(), game.status())
  Scene {
    game,
    status,
    exposure: pace.exposure(game),
    meshes,
    speeds: board.speeds() else Speeds(),
    angles: pose.gear_angles(board.gears, meshes, peg => game.angle(peg)),
    offenders: if status is :jammed { board.offending_gears() } else { Set() },
  }
}

// This goes from the bottom up. Each thing covers those before it, in the ways that canvas.stet
// gives.
pub fn draw(edit frame: Frame, game: Game, pace: Pace) {
  scene = Scene(game, pace)
  has_guides = scene.status is not :solved
  var canvas = Canvas(frame.columns, frame.rows)
  scene.draw_pegs(edit canvas)
  scene.draw_gears(edit canvas)
  scene.draw_meshes(edit canvas)

  // The outline goes under the hands, since it could hide the whole of a short one.
  if has_guides { scene.draw_outline(edit canvas) }
  for hand in game.board().puzzle.hands { scene.draw_hand(edit canvas, hand) }

  // The rest are symbols, which hide any dots under them.
  if has_guides { scene.draw_meshing_pegs(edit canvas) }
  scene.draw_tooth_counts(edit canvas)
  scene.draw_hubs(edit canvas)
  scene.draw_crosses(edit canvas)
  scene.draw_posts(edit canvas)
  scene.draw_letters(edit canvas)
  scene.draw_cursor(edit canvas)
  canvas.copy_to(edit frame)
}

// A gear on the layer that's being worked on hides the pegs that its teeth can reach.
fn Scene.draw_pegs(self, edit canvas: Canvas) {
  covers = @game.board().gears.filter(gear => gear.layer == @game.layer)
  for place in all_pegs().map(center) {
    is_hidden = covers.any(gear => {
      center(gear.peg).distance_to(place) <= F64(gear.wheel.radius) + tooth_depth
    })

    if not is_hidden { canvas.write(place, "•", Style { color: palette.peg }) }
  }
}

// Whether a pattern that repeats so many times around the axle on this peg is too fast to see.
fn Scene.is_blurred(self, peg: Peg, repeats: Int) -> Bool {
  @speeds.get(peg) is some(speed) and @exposure.blurs(speed, repeats)
}

fn Scene.ink(self, gear: Gear) -> Style {
  if @offenders.has(gear) { return Style { color: palette.jam, bold: true } }
  is_clockwise = @speeds.get(gear.peg) is some(speed) and speed.is_clockwise()
  Style { color: palette.metal(gear.layer, is_clockwise), dim: gear.layer != @game.layer }
}

// The layer that's being worked on is drawn over the other, whichever of them is in front, and the
// gears that jam are drawn over all the rest.
fn Scene.draw_gears(self, edit canvas: Canvas) {
  gears = @game.board().gears.sorted_by(gear => (@offenders.has(gear), gear.layer == @game.layer))
  for gear in gears { @draw_gear(edit canvas, gear) }
}

fn Scene.draw_gear(self, edit canvas: Canvas, gear: Gear) {
  (hub, radius) = (center(gear.peg), F64(gear.wheel.radius))

  // A margin around these teeth keeps them from seeming to mesh with the other layer. It's more
  // than a dot's diagonal, so that they can't even touch at a corner.
  margin = tooth_depth + 1.5 * canvas.dot()
  canvas.erase(
    gear.layer.other(),
    hub,
    radius + margin,
    point => hub.distance_to(point) > radius - margin,
  )

  face = if @offenders.has(gear) { palette.jam_face } else { palette.face(gear.layer) }
  canvas.tint(hub, radius - tooth_depth, face)

  shape = GearShape(
    gear,
    @angles[gear],
    canvas.dot(),
    has_blurred_teeth: @is_blurred(gear.peg, gear.wheel.teeth),
    has_blurred_spokes: @is_blurred(gear.peg, spoke_count),
  )

  canvas.paint_gear(gear.layer, hub, radius + tooth_depth, @ink(gear), point => shape.covers(point))
}

// A gear's teeth, rim and spokes at one moment. `dot` is the width of a dot.
type GearShape {
  gear: Gear,
  hub: Point,
  angle: F64,
  dot: F64,
  spokes: List<Ray>,
  has_blurred_teeth: Bool,
}

// Blurred teeth become a solid band, and blurred spokes vanish.
fn GearShape.new(
  gear: Gear,
  angle: F64,
  dot: F64,
  has_blurred_teeth: Bool = false,
  has_blurred_spokes: Bool = false,
) -> GearShape {
  hub = center(gear.peg)
  spokes = List.filled_by(if has_blurred_spokes { 0 } else { spoke_count }, index => {
    Ray(hub, angle + F64(index) / F64(spoke_count), 1.1 * dot)
  })

  GearShape { gear, hub, angle, dot, spokes, has_blurred_teeth }
}

// The point has to be within the reach of the teeth.
fn GearShape.covers(self, point: Point) -> Bool {
  distance = @hub.distance_to(point)
  root = F64(@gear.wheel.radius) - tooth_depth
  if distance > root {
    return @has_blurred_teeth
      or pose.distance_from_tooth(@gear, @angle, @hub.angle_to(point)) < half_tooth
  }

  @gear.wheel is :t6 or distance > root - 1.2 * @dot or @spokes.any(spoke => spoke.covers(point))
}

// The zones go from the widest to the narrowest, so a cell that's near two meshes gets the closer.
fn Scene.draw_meshes(self, edit canvas: Canvas) {
  contacts = @meshes.map(contact)
  for place in contacts { canvas.set_zone(place, tooth_pitch, :near_mesh) }
  for place in contacts { canvas.set_zone(place, tooth_pitch / 2.0, :mesh) }

  // A glint is a circle, since on a large screen a single cell could fall between the teeth.
  for index, mesh in @meshes {
    if @offenders.has(mesh.from) { continue }
    ink = Style { color: palette.glint, dim: mesh.from.layer != @game.layer }
    canvas.glint(mesh.from.layer, contacts[index], tooth_depth, ink)
  }
}

fn contact(mesh: Mesh) -> Point {
  (from, to) = (center(mesh.from.peg), center(mesh.to.peg))
  share = F64(mesh.from.wheel.radius) / F64(mesh.from.wheel.radius + mesh.to.wheel.radius)
  from.toward(from.angle_to(to), share * from.distance_to(to))
}

// The held gear is only a thin circle, with no teeth that could look meshed.
fn Scene.draw_outline(self, edit canvas: Canvas) {
  gear = @game.preview() else return
  (hub, radius, dot) = (center(gear.peg), F64(gear.wheel.radius), canvas.dot())
  color = if @game.board().refusal(gear) is not none {
    palette.refused
  } else if @game.board().partners(gear) > 0 {
    palette.good
  } else {
    palette.outline
  }

  canvas.paint_outline(
    hub,
    radius + dot / 2.0,
    Style { color },
    point => hub.distance_to(point) > radius - dot / 2.0,
  )
}

fn Scene.hand_ink(self, hand: Hand) -> Style {
  is_right = hand.is_satisfied(@speeds.get(hand.peg))
  Style { color: if is_right { palette.good } else { palette.wrong_hand }, bold: true }
}

fn Scene.draw_hand(self, edit canvas: Canvas, hand: Hand) {
  if @is_blurred(hand.peg, repeats: 1) { return }

  (hub, angle) = (center(hand.peg), @game.angle(hand.peg))
  (full_length, dots_wide) = match hand.kind {
    :second => (2.9, 1.2)
    :minute => (2.9, 2.0)
    :hour => (2.2, 2.6)
  }

  // A hand near the edge is shorter, so that it fits all the way round.
  length = min(full_length, canvas.room_around(hub))
  needle = Ray(hub, angle, dots_wide * canvas.dot())
  canvas.paint_hand(hub, length, @hand_ink(hand), point => needle.covers(point))
}

// A + goes on its peg, or just to the right of a letter or a hub.
fn Scene.draw_meshing_pegs(self, edit canvas: Canvas) {
  for peg in @game.meshing_pegs() {
    shift = if @has_symbol(peg) { 1 } else { 0 }
    canvas.write(center(peg), "+", Style { color: palette.good, bold: true }, shift)
  }
}

// Whether a letter or a hub will be written on this peg.
fn Scene.has_symbol(self, peg: Peg) -> Bool {
  board = @game.board()
  peg == board.puzzle.drive
    or board.puzzle.hands.any(hand => hand.peg == peg)
    or board.gears.any(gear => gear.peg == peg)
}

fn Scene.draw_tooth_counts(self, edit canvas: Canvas) {
  for gear in @game.board().gears {
    // In a jam, a blameless gear's label could fall on a red gear, and pass for that one's.
    is_on_top = gear.layer == @game.layer and (@offenders.is_empty() or @offenders.has(gear))
    if is_on_top and gear.wheel is not :t6 {
      // These distances fall between the rows of pegs, where the cursor and the hubs are written.
      below_hub = center(gear.peg).toward(0.5, (F64(gear.wheel.radius) - 1.8).clamp(0.8, 2.6))
      canvas.write(below_hub, "{gear.wheel.teeth}", @ink(gear))
    }
  }
}

fn Scene.draw_hubs(self, edit canvas: Canvas) {
  for gear in @game.board().gears {
    canvas.write(center(gear.peg), @hub_symbol(gear.peg), Style { color: palette.text })
  }
}

// The arrow shows which way an axle turns, even if it's too slow or too fast to watch.
fn Scene.hub_symbol(self, peg: Peg) -> Str {
  if @game.is_running and @speeds.get(peg) is some(speed) { return speed.arrow() }
  if @game.board().gears.count(gear => gear.peg == peg) > 1 { "◉" } else { "●" }
}

// A ✗ marks a jam even where the hub has a letter, or the terminal has no colors.
fn Scene.draw_crosses(self, edit canvas: Canvas) {
  for gear in @offenders {
    canvas.write(center(gear.peg).toward(0.0, 0.8), "✗", @ink(gear))
  }
}

fn Scene.draw_posts(self, edit canvas: Canvas) {
  for post in @game.board().puzzle.posts {
    canvas.write(center(post), "▐█▌", Style { color: palette.post })
  }
}

fn Scene.draw_letters(self, edit canvas: Canvas) {
  puzzle = @game.board().puzzle
  drive_ink = Style { color: palette.drive, bold: true, reverse: true }
  canvas.write(center(puzzle.drive), "D", drive_ink)
  for hand in puzzle.hands {
    canvas.write(center(hand.peg), hand.kind.letter, Style { ..@hand_ink(hand), reverse: true })
  }
}

// The brackets go on each side of the peg, and leave what's on it to be seen.
fn Scene.draw_cursor(self, edit canvas: Canvas) {
  ink = Style { color: palette.cursor, bold: true }
  canvas.write(center(@game.cursor), "[", ink, shift: -1)
  canvas.write(center(@game.cursor), "]", ink, shift: 1)
}
