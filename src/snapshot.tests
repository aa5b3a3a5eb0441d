// Measures the gears in a finished picture. It knows where each peg is on the screen, but nothing
// of the shapes and angles that were drawn.
import math { tau }
import extra/tui { Color, Frame, Style }
import ./blur { Pace }
import ./dots { Projection }
import ./game { Game }
import ./geometry { Gear, Peg }
import ./palette
import ./panel
import ./picture
import ./pose { Point, center }
import ./sight { Cell, bearing, cells_in, dots_in }

// A terminal's columns and rows.
pub type TerminalSize = (Int, Int)

// Each of these draws the board at a different scale.
pub const terminals: List<TerminalSize> = [(80, 24), (100, 30), (120, 40), (160, 50), (240, 70)]
pub const small_terminals: List<TerminalSize> = [(80, 24), (100, 30), (120, 40)]

// The board is to the right of the panel, between the brief and the two rows of the footer.
pub fn blank_board(terminal: TerminalSize) -> Frame {
  (columns, rows) = terminal
  Frame.new((columns - panel.width, rows - 3))
}

// A dot, and its place on the board.
pub data Mark { x: Int, y: Int, place: Point, ink: Style }

pub data Snapshot {
  game: Game,
  text: Text,
  projection: Projection,
  cells: List<Cell>,
  marks: List<Mark>,
}

// The picture on a terminal that keeps up with the frames.
pub fn Snapshot.new(take game: Game, terminal: TerminalSize) -> Snapshot {
  var frame = blank_board(terminal)
  picture.draw(edit frame, game, Pace())
  Snapshot.of(game, frame)
}

// The frame has just the board.
pub fn Snapshot.of(take game: Game, frame: Frame) -> Snapshot {
  projection = Projection(frame.columns, frame.rows)
  marks = dots_in(frame).map(dot => {
    Mark { x: dot.x, y: dot.y, place: projection.middle_of_dot(dot.x, dot.y), ink: dot.ink }
  })

  Snapshot { game, text: frame.text(), projection, cells: cells_in(frame), marks }
}

pub fn Snapshot.dots(self) -> Set<(Int, Int)> { Set.of(@marks.map(mark => (mark.x, mark.y))) }

pub fn Snapshot.symbol_at(self, place: Point) -> Char? {
  (column, row) = @projection.cell_at(place)
  @cells.first_where(cell => cell.column == column and cell.row == row)?.symbol
}

// Finds a letter, or a bracket of the cursor.
pub fn Snapshot.find(self, symbol: Char) -> Cell {
  found = @cells.filter(cell => cell.symbol == symbol and cell.style.bold)
  expect found.size == 1
  found[0]
}

// Whether any dot or symbol has this color.
pub fn Snapshot.has_color(self, color: Color) -> Bool {
  @cells.any(cell => cell.style.color == color)
}

pub fn Snapshot.marks_in(self, color: Color) -> List<Mark> {
  @marks.filter(mark => mark.ink.color == color)
}

pub fn Snapshot.glints(self) -> List<Mark> { @marks_in(palette.glint) }

// The dots of every hand. No others are bold, but for those of a gear that jams.
pub fn Snapshot.hands(self) -> List<Mark> {
  @marks.filter(mark => mark.ink.bold and mark.ink.color != palette.jam)
}

// The dots of the hands that are far enough from this peg to have a clear direction from it.
pub fn Snapshot.needle(self, peg: Peg) -> List<Mark> {
  @hands().filter(mark => mark.distance_from(peg) > 0.5)
}

// The way that the only hand points, in turns clockwise from twelve o'clock.
pub fn Snapshot.hand_angle(self, peg: Peg) -> F64 { phase(@needle(peg), peg, 1) }

// The offset from a hand's letter of each of its dots. Other hands are more than three columns
// away.
pub fn Snapshot.hand_near(self, letter: Cell) -> List<(Int, Int)> {
  near = @hands().filter(mark => mark.offset_from(letter).0.abs() <= 3)
  expect colors_of(near) == [letter.style.color]
  near.map(mark => mark.offset_from(letter))
}

pub fn colors_of(marks: [Mark]) -> List<Color> { Set.of(marks.map(mark => mark.ink.color)).keys() }

// The column and row of the character that has this dot.
pub fn Mark.cell(self) -> (Int, Int) { (@x / 2, @y / 4) }

// How many columns to the right of a cell this is, and how many rows below it.
pub fn Mark.offset_from(self, cell: Cell) -> (Int, Int) {
  (@x / 2 - cell.column, @y / 4 - cell.row)
}

pub fn Mark.distance_from(self, peg: Peg) -> F64 { center(peg).distance_to(@place) }

// How far outside the gear's rim this is. That's negative inside it.
pub fn Mark.height_over(self, gear: Gear) -> F64 {
  @distance_from(gear.peg) - F64(gear.wheel.radius)
}

pub fn Mark.bearing_from(self, peg: Peg) -> F64 {
  bearing(@place.x - center(peg).x, @place.y - center(peg).y)
}

// The dots of a gear's teeth, if it's on the layer that's being worked on. This leaves out the
// places that another gear's teeth can reach.
pub fn Snapshot.teeth_of(self, gear: Gear) -> List<Mark> {
  others = @game.board().gears.filter(other => other != gear and other.layer == gear.layer)
  @marks.filter(mark => {
    mark.height_over(gear).abs() < 0.3 and others.all(other => mark.height_over(other) > 0.35)
  })
}

// Each color of a gear's teeth, and whether it's dim, away from cells that another gear may share.
pub fn Snapshot.tooth_inks(self, gear: Gear) -> List<(Color, Bool)> {
  others = @game.board().gears.filter(other => other != gear)
  teeth = @marks.filter(mark => {
    mark.height_over(gear).abs() < 0.3 and others.all(other => mark.height_over(other) > 0.9)
  })

  Set.of(teeth.map(mark => (mark.ink.color, mark.ink.dim))).keys()
}

// The dots that are well inside a gear's rim.
pub fn Snapshot.spokes_of(self, gear: Gear) -> List<Mark> {
  @marks.filter(mark => mark.height_over(gear) < -0.7)
}

// The dots within `reach` of the place where two gears' rims come closest.
pub fn Snapshot.dots_between(self, a: Gear, b: Gear, reach: F64) -> List<Mark> {
  (from, to) = (center(a.peg), center(b.peg))
  halfway = (from.distance_to(to) + F64(a.wheel.radius - b.wheel.radius)) / 2.0
  middle = from.toward(from.angle_to(to), halfway)
  @marks.filter(mark => middle.distance_to(mark.place) < reach)
}

// Where a pattern that repeats `count` times around a peg has got to, as a share of one repeat. At
// 0, one of them is at twelve o'clock.
pub fn phase(marks: [Mark], peg: Peg, count: Int) -> F64 {
  expect not marks.is_empty()
  angles = marks.map(mark => tau * mark.bearing_from(peg) * F64(count))
  angles.sum(angle => angle.sin()).atan2(angles.sum(angle => angle.cos())) / tau
}

// Whether a pattern that repeats `count` times around a peg stands out, so that the eye can follow
// it.
pub fn has_pattern(marks: [Mark], peg: Peg, count: Int) -> Bool {
  angles = marks.map(mark => tau * mark.bearing_from(peg) * F64(count))
  angles.sum(angle => angle.sin()).hypot(angles.sum(angle => angle.cos())) > 0.3 * F64(marks.size)
}

pub fn Snapshot.tooth_phase(self, gear: Gear) -> F64 {
  phase(@teeth_of(gear), gear.peg, gear.wheel.teeth)
}

// The fewest steps from a dot of one group to a dot of the other, where a step may be diagonal. At
// 1 they touch, and at 2 there's one blank dot between them.
pub fn steps_between(first: [Mark], second: [Mark]) -> Int {
  var least = Int.max_value()
  for a in first {
    for b in second {
      least = min(least, max((a.x - b.x).abs(), (a.y - b.y).abs()))
    }
  }

  least
}

// The steps across the gap between two gears, if each dot belongs to the one whose rim is nearer.
pub fn steps_across(marks: [Mark], a: Gear, b: Gear) -> Int {
  steps_between(
    marks.filter(mark => mark.height_over(a) < mark.height_over(b)),
    marks.filter(mark => mark.height_over(a) >= mark.height_over(b)),
  )
}

pub fn Snapshot.steps_between_teeth(self, a: Gear, b: Gear) -> Int {
  steps_across(@marks.filter(mark => [a, b].all(gear => -0.5 < mark.height_over(gear) < 2.0)), a, b)
}
