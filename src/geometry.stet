// Where the pegs are, and how two gears on them fit together.
//
// The pegs form a triangular grid, in which each odd row is shifted right by half a peg. Lengths
// are in units of the smallest gear's radius, so neighboring pegs are 2 units apart, and rows are
// √3. Comparing the squares of lengths keeps everything in whole numbers.

pub const columns = 12
pub const rows = 10

pub type Column = Int where 0 <= it < columns
pub type Row = Int where 0 <= it < rows
pub data Peg { column: Column, row: Row }

pub type Radius = Int where 1 <= it <= 5
pub type Teeth = Int where 6 <= it <= 30

// The kinds of gear. Their teeth are all the same size, so any two kinds can mesh.
pub table Wheel | teeth: Teeth | radius: Radius {
  t6            | 6            | 1
  t12           | 12           | 2
  t18           | 18           | 3
  t24           | 24           | 4
  t30           | 30           | 5
}

claim every wheel: Wheel { wheel.teeth == 6 * wheel.radius }

pub type Layer = back | front

// A wheel that has been set down. Two gears on one peg share an axle, and turn together.
pub data Gear { peg: Peg, layer: Layer, wheel: Wheel }

// `grazing` is too far apart to mesh, but so close that the gears would look as if they did.
pub type Fit = overlapping | meshed | grazing | apart

pub fn Layer.other(self) -> Layer {
  if self is :back { :front } else { :back }
}

pub fn Gear.flipped(self) -> Gear {
  claim result.peg == @peg and result.wheel == @wheel and result.layer != @layer

  Gear { ..self, layer: @layer.other() }
}

// How far the peg is to the right of the first one.
pub fn Peg.x(self) -> Int { 2 * @column + @row % 2 }

// Returns none past the edge of the board.
pub fn Peg.step(self, right: Int, down: Int) -> Peg? {
  claim if result is some(peg) {
    peg.column == @column + right and peg.row == @row + down
  } else {
    not (0 <= @column + right < columns and 0 <= @row + down < rows)
  }

  Peg { column: try Column.of(@column + right), row: try Row.of(@row + down) }
}

pub fn all_pegs() -> List<Peg> {
  claim every peg: Peg { result.has(peg) }

  var pegs = List<Peg>()
  for row in 0..rows {
    for column in 0..columns { pegs.push(Peg { column, row }) }
  }

  pegs
}

fn squared(length: Int) -> Int { length * length }

fn distance_squared(a: Peg, b: Peg) -> Int { squared(a.x() - b.x()) + 3 * squared(a.row - b.row) }

// Teeth have depth, so gears mesh if their rims are within half a unit of touching. From 1¼ units
// on, there's a clear gap between their teeth.
pub fn fit(a: Gear, b: Gear) -> Fit {
  // Motion can pass between the layers only along an axle.
  claim if a.layer != b.layer { result is :apart }

  if a.layer != b.layer { return :apart }

  // These are in quarters of a unit.
  distance = 16 * distance_squared(a.peg, b.peg)
  touching = 4 * (a.wheel.radius + b.wheel.radius)
  if distance < squared(touching - 2) { return :overlapping }
  if distance <= squared(touching + 2) { return :meshed }
  if distance < squared(touching + 5) { :grazing } else { :apart }
}

// No gear pushes another without being pushed back, whichever was set down first.
pub proof fn fit_is_mutual(a: Gear, b: Gear) { claim fit(a, b) == fit(b, a) }

// A post stands on a blocked peg, through both layers, and is half a unit in radius.
pub fn Gear.hits_post(self, post: Peg) -> Bool {
  4 * distance_squared(@peg, post) < squared(2 * @wheel.radius + 1)
}

// The board's edge is one unit beyond its outermost pegs.
pub fn Gear.is_within_edge(self) -> Bool {
  reach = @wheel.radius - 1
  rows_to_edge = min(@peg.row, rows - 1 - @peg.row)
  reach <= @peg.x() <= 2 * columns - 1 - reach and squared(reach) <= 3 * squared(rows_to_edge)
}
