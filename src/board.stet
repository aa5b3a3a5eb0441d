// A puzzle and the gears that have been set down on it. Every change to those goes through here.
part proofs/board

import ./geometry { Gear, Layer, Peg, Wheel, fit }
import ./puzzle { Hand, Puzzle }
import ./speed { Speed, are_equal }
import ./train { Mesh, Speeds, agrees_with, is_possible }

pub table Refusal | message: Str {
  none_left       | "There are no more of those in the tray."
  peg_taken       | "This peg already has a gear on this layer."
  hits_post       | "A post is in the way."
  over_edge       | "That gear would hang over the edge."
  overlaps        | "That gear would run into another on this layer."
  grazes          | "Its teeth would graze another gear's, without meshing."
}

// What the drive does to one axle.
pub type Motion = turning(Speed) | not_driven | jammed

pub type Board { pub readonly puzzle: Puzzle, pub readonly gears: List<Gear> = [] }
  // Every gear came from the tray.
  claim every wheel: Wheel {
    @gears.count(gear => gear.wheel == wheel) <= @puzzle.tray.count(kind => kind == wheel)
  }
  claim every gear in @gears { has_room(gear, @puzzle.posts) }
  // Any two gears are either meshed or plainly apart.
  claim every a in @gears {
    every b in @gears { a == b or get_along(a, b) }
  }
  claim every gear in @gears { @gears.count(other => other == gear) == 1 }

spec fn has_room(gear: Gear, posts: [Peg]) -> Bool {
  gear.is_within_edge() and every post in posts { not gear.hits_post(post) }
}

spec fn get_along(a: Gear, b: Gear) -> Bool { fit(a, b) is :meshed | :apart }

pub fn Board.new(take puzzle: Puzzle) -> Board { Board { puzzle } }

// Sets the gears down in turn, and fails as play would.
pub fn Board.build(take puzzle: Puzzle, gears: [Gear]) -> Board {
  claim if succeeds {
    result.gears == gears and identical(result.puzzle, old puzzle)
  }

  var board = Board(puzzle)
  for gear in gears { board.set_down(gear) }
  board
}

// The tray isn't stored. It holds whatever isn't on the board.
pub fn Board.in_tray(self, wheel: Wheel) -> Int {
  claim result >= 0
  claim result + @gears.count(gear => gear.wheel == wheel)
    == @puzzle.tray.count(kind => kind == wheel)

  @puzzle.tray.count(kind => kind == wheel) - @gears.count(gear => gear.wheel == wheel)
}

pub fn Board.gear_at(self, peg: Peg, layer: Layer) -> Gear? {
  // A peg holds at most one gear on each layer.
  claim every gear in @gears {
    (gear.peg == peg and gear.layer == layer) == (result == gear)
  }

  claim if result is some(gear) { @gears.has(gear) }

  @gears.first_where(gear => gear.peg == peg and gear.layer == layer)
}

// The order in which they were set down doesn't matter.
pub fn Board.has_same_gears(self, other: Board) -> Bool {
  claim result == every gear: Gear { @gears.has(gear) == other.gears.has(gear) }

  @gears.all(gear => other.gears.has(gear)) and other.gears.all(gear => @gears.has(gear))
}

// Returns why this gear can't be set down, or none if it can.
pub fn Board.refusal(self, gear: Gear) -> Refusal? {
  claim (result is none)
    == (@in_tray(gear.wheel) > 0
      and has_room(gear, @puzzle.posts)
      and every other in @gears { get_along(gear, other) })

  if @gear_at(gear.peg, gear.layer) is not none { return :peg_taken }
  if @in_tray(gear.wheel) == 0 { return :none_left }
  if @puzzle.posts.any(post => gear.hits_post(post)) { return :hits_post }
  if not gear.is_within_edge() { return :over_edge }
  if @gears.any(other => fit(gear, other) is :overlapping) { return :overlaps }
  if @gears.any(other => fit(gear, other) is :grazing) { return :grazes }
  none
}

// How many gears this one would mesh with.
pub fn Board.partners(self, gear: Gear) -> Int {
  @gears.count(other => fit(gear, other) is :meshed)
}

pub fn Board.set_down(edit self, gear: Gear) {
  claim succeeds == ((old self).refusal(gear) is none)
  claim @gears == if succeeds { old @gears + [gear] } else { old @gears }
  claim @puzzle == old @puzzle

  if @refusal(gear) is some(reason) { fail reason }
  @gears.push(gear)
}

pub fn Board.lift(edit self, gear: Gear) {
  claim @gears == (old @gears).filter(other => other != gear)
  claim @puzzle == old @puzzle

  @gears.retain(other => other != gear)
}

fn Board.clear_peg(edit self, peg: Peg) {
  claim @gears == (old @gears).filter(gear => gear.peg != peg)
  claim identical(@puzzle, old @puzzle)

  prove every gear: Gear {
    @gears.filter(other => other.peg != peg).count(other => other == gear)
      <= @gears.count(other => other == gear)
  } by {
    filter_adds_none(@gears, other => other.peg != peg, gear)
  }

  @gears.retain(gear => gear.peg != peg)
}

// Whether the gears on this peg, on their other layers, would get along with those on other pegs.
pub spec fn Board.can_flip(self, peg: Peg) -> Bool {
  every gear in @gears {
    every other in @gears {
      if gear.peg == peg and other.peg != peg { get_along(gear.flipped(), other) }
    }
  }
}

// The gears on this peg have traded layers, and the rest are as they were.
pub spec fn Board.is_flip_of(self, before: Board, peg: Peg) -> Bool {
  every gear: Gear {
    @gears.has(gear) == before.gears.has(if gear.peg == peg { gear.flipped() } else { gear })
  }
}

// A flipped gear comes last, as if it had just been set down, and a stack is listed from the back.
pub spec fn Board.gears_flipped(self, peg: Peg) -> [Gear] {
  @gears.filter(gear => gear.peg != peg) + @flipped_from(peg, :front) + @flipped_from(peg, :back)
}

spec fn Board.flipped_from(self, peg: Peg, layer: Layer) -> [Gear] {
  if @gear_at(peg, layer) is some(gear) { [gear.flipped()] } else { [] }
}

// The board with each gear on this peg moved to its other layer. Fails if one wouldn't fit there.
pub fn Board.flipped(self, peg: Peg) -> Board {
  claim succeeds == @can_flip(peg)
  claim if succeeds { result.gears == @gears_flipped(peg) }
  claim if succeeds {
    result.is_flip_of(self, peg) and identical(result.puzzle, @puzzle)
  }

  claim if succeeds {
    every wheel: Wheel { result.in_tray(wheel) == @in_tray(wheel) }
  }

  (front, back) = (@gear_at(peg, :front), @gear_at(peg, :back))
  var board = copy self

  // Both come off first, so that neither is in the other's way.
  board.clear_peg(peg)
  prove every wheel: Wheel {
    @gears.count(gear => gear.wheel == wheel)
      == board.gears.count(gear => gear.wheel == wheel)
        + (if front?.wheel == wheel { 1 } else { 0 })
        + (if back?.wheel == wheel { 1 } else { 0 })
  } by {
    count_around_peg(@gears, peg, front, back, wheel)
  }

  prove if front is some(gear) and @can_flip(peg) {
    every other in board.gears { get_along(gear.flipped(), other) }
  }

  if front is some(gear) { board.set_down(gear.flipped()) }
  prove if back is some(gear) and @can_flip(peg) {
    every other in board.gears { get_along(gear.flipped(), other) }
  }

  if back is some(gear) { board.set_down(gear.flipped()) }
  prove every gear: Gear {
    board.gears.has(gear)
      == if gear.peg == peg {
        front == gear.flipped() or back == gear.flipped()
      } else {
        @gears.has(gear)
      }
  }

  board
}

pub fn Board.meshes(self) -> List<Mesh> { train.find_meshes(@gears) }

// Whether these gears let the axles turn at these speeds.
spec fn Board.allows(self, speeds: Speeds) -> Bool {
  is_possible(speeds, train.find_meshes(@gears), @puzzle.drive, @puzzle.drive_speed)
}

// Returns none if the train jams.
pub fn Board.speeds(self) -> Speeds? {
  claim if result is some(speeds) { @allows(speeds) }
  claim every other: Speeds {
    if @allows(other) { result is some(speeds) and agrees_with(speeds, other) }
  }

  train.turn(@meshes(), @puzzle.drive, @puzzle.drive_speed)
}

pub fn Board.motion_at(self, peg: Peg) -> Motion {
  if @speeds() is some(speeds) {
    if speeds.get(peg) is some(speed) { :turning(speed) } else { :not_driven }
  } else if train.reaches(@meshes(), @puzzle.drive, peg) {
    :jammed
  } else {
    :not_driven
  }
}

pub fn Board.offending_gears(self) -> Set<Gear> { train.offending_gears(@meshes(), @puzzle.drive) }

spec fn meets_goal(speeds: Speeds, hands: [Hand]) -> Bool {
  every hand in hands {
    speeds.get(hand.peg) is some(speed) and are_equal(speed, hand.needs)
  }
}

pub fn Board.is_solved(self) -> Bool {
  spec can_turn = any speeds: Speeds { @allows(speeds) }
  spec must_meet_goal = every speeds: Speeds {
    if @allows(speeds) { meets_goal(speeds, @puzzle.hands) }
  }

  claim result == (can_turn and must_meet_goal)

  speeds = @speeds() else return false
  @puzzle.hands.all(hand => hand.is_satisfied(speeds.get(hand.peg)))
}
