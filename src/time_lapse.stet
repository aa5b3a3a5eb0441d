// An hour hand is no fun to watch, so the picture can run faster than real time.
import ./puzzle { Puzzle }

pub table TimeLapse | factor: Int {
  x1                | 1
  x3                | 3
  x10               | 10
  x30               | 30
  x100              | 100
  x300              | 300
  x1000             | 1000
  x3000             | 3000
}

const lively_rpm = 5

// The least time-lapse at which the drive, or one of the hands, will look lively, or else the
// greatest.
pub fn TimeLapse.suited_to(puzzle: Puzzle) -> TimeLapse {
  speeds = puzzle.hands.map(hand => hand.needs) + [puzzle.drive_speed]
  TimeLapse.all.first_where(lapse => {
    speeds.any(speed => speed.turns.abs() * lapse.factor >= lively_rpm * speed.minutes)
  }) else :x3000
}

pub fn TimeLapse.faster(self) -> TimeLapse { TimeLapse.all.get(Int(self) + 1) else self }
pub fn TimeLapse.slower(self) -> TimeLapse { TimeLapse.all.get(Int(self) - 1) else self }

expect TimeLapse.x3.faster() == :x10 and TimeLapse.x3000.faster() == :x3000
expect TimeLapse.x3.slower() == :x1 and TimeLapse.x1.slower() == :x1
