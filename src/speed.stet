// Speeds, as exact fractions.
import ./geometry { Teeth }

pub type Positive = Int where it > 0

// So many turns in so many minutes, in lowest terms. Clockwise turns are positive.
pub type Speed { pub readonly turns: Int, pub readonly minutes: Positive }

pub fn Speed.new(turns: Int, minutes: Positive = 1) -> Speed {
  claim result.turns * minutes == turns * result.minutes

  common = turns.gcd(minutes)
  Speed { turns: turns / common, minutes: minutes / common }
}

pub fn Speed.is_clockwise(self) -> Bool { @turns > 0 }

pub fn Speed.arrow(self) -> Str {
  if @is_clockwise() { "↻" } else { "↺" }
}

// How far an axle turns in this time. Floats are for the picture only, and decide nothing.
pub fn Speed.turns_in(self, time: Duration) -> F64 {
  time.float_seconds() / 60.0 * F64(@turns) / F64(@minutes)
}

// The exact time for one turn, in the largest unit that's whole. It's none if nothing turns.
pub fn Speed.turn_time(self) -> Text? {
  turns = @turns.abs()
  if turns == 0 { return none }

  seconds = 60 * @minutes
  for (unit, length) in [("h", 3600), ("min", 60), ("s", 1)] {
    if seconds % (turns * length) == 0 { return "{seconds / (turns * length)} {unit}" }
  }

  common = seconds.gcd(turns)
  "{seconds / common}/{turns / common} s"
}

// Meshed gears pass the same number of teeth each minute, in opposite directions.
pub spec fn roll_together(a: Speed, a_teeth: Int, b: Speed, b_teeth: Int) -> Bool {
  a.turns * a_teeth * b.minutes == -b.turns * b_teeth * a.minutes
}

pub spec fn are_equal(a: Speed, b: Speed) -> Bool { a.turns * b.minutes == b.turns * a.minutes }

pub fn Speed.equals(self, other: Speed) -> Bool {
  claim result == are_equal(self, other)

  @turns * other.minutes == other.turns * @minutes
}

// Returns the speed that a gear at this speed gives to one that it meshes with.
pub fn Speed.through(self, driver: Teeth, driven: Teeth) -> Speed {
  claim roll_together(self, driver, result, driven)

  Speed(-@turns * driver, @minutes * driven)
}

// One gear's speed leaves just one speed for a gear that it meshes with.
pub proof fn rolling_is_forced(
  a: Speed,
  same: Speed,
  a_teeth: Teeth,
  b: Speed,
  other: Speed,
  b_teeth: Teeth,
) {
  require are_equal(a, same), roll_together(a, a_teeth, b, b_teeth)
  claim roll_together(same, a_teeth, other, b_teeth) == are_equal(b, other)

  // An equal speed rolls with the same partner.
  prove roll_together(same, a_teeth, b, b_teeth)

  // Put the equation for `other` over one denominator.
  scaling_keeps_order(
    same.turns * a_teeth * other.minutes,
    -other.turns * b_teeth * same.minutes,
    b.minutes,
  )

  // Put the one for `b` over the same, so that their left sides match.
  multiply_both_sides(
    same.turns * a_teeth * b.minutes,
    -b.turns * b_teeth * same.minutes,
    other.minutes,
  )

  // What's left is the two partners' speeds, times a positive factor that cancels.
  scaling_keeps_order(b.turns * other.minutes, other.turns * b.minutes, b_teeth * same.minutes)
}

pub proof fn equality_carries_over(a: Speed, b: Speed, c: Speed) {
  require are_equal(a, c), are_equal(b, c)
  claim are_equal(a, b)
}

pub Speed is Shown {
  fn text(self) -> Text {
    direction = if @is_clockwise() { "cw" } else { "ccw" }
    fraction = if @minutes == 1 { "" } else { "/{@minutes}" }
    "{@arrow()} {direction} {@turns.abs()}{fraction}"
  }
}

expect Speed(1).through(6, 30) == Speed(-1, 5)
expect Speed(-2, 3).through(18, 12) == Speed(1)
expect "{Speed(-60)}" == "↺ ccw 60" and "{Speed(2, 1440)}" == "↻ cw 1/720"
expect Speed(-3, 2).turns_in(30s) == -0.75

test "a turn's time is exact, in the largest unit that's whole" {
  speeds = [(1, 720), (-1, 60), (1, 90), (1, 1), (2, 3), (6, 1), (-9, 1), (120, 1)]
  expect speeds.filter_map(((turns, minutes)) => Speed(turns, minutes).turn_time())
    == ["12 h", "1 h", "90 min", "1 min", "90 s", "10 s", "20/3 s", "1/2 s"]
  expect Speed(0).turn_time() is none
}
