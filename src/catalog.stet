// The puzzles, from easiest to hardest. solutions.tests has a solution to each.
import ./puzzle { Puzzle }
import ./speed { Speed }

pub const puzzles: List<Puzzle> = [
  Puzzle.from_map(
    name: "About Face",
    brief: "Meshed gears turn opposite ways. Set one on D, one on S.",
    drive_speed: Speed(6),
    needs: [(:second, Speed(-6))],
    tray: [(:t18, 2)],
    map: """
      . . . . . . . . . . . .
       . . . . . . . . . . . .
      . . . . . . . . . . . .
       . . . . . . . . . . . .
      . . . . D . . S . . . .
       . . . . . . . . . . . .
      . . . . . . . . . . . .
       . . . . . . . . . . . .
      . . . . . . . . . . . .
       . . . . . . . . . . . .
      """,
  ),
  Puzzle.from_map(
    name: "Go-Between",
    brief: "An idler changes the direction, but not the speed.",
    drive_speed: Speed(6),
    needs: [(:second, Speed(6))],
    tray: [(:t12, 2), (:t24, 1)],
    map: """
      . . . . . . . . . . . .
       . . . . . . . . . . . .
      . . . . . . . . . . . .
       . . . . . . . . . . . .
      . . D . . . . . S . . .
       . . . . . . . . . . . .
      . . . . . . . . . . . .
       . . . . . . . . . . . .
      . . . . . . . . . . . .
       . . . . . . . . . . . .
      """,
  ),
  Puzzle.from_map(
    name: "Slow Down",
    brief: "Five times the teeth turn a fifth as fast.",
    drive_speed: Speed(5),
    needs: [(:second, Speed(1))],
    tray: [(:t6, 1), (:t12, 1), (:t18, 1), (:t30, 1)],
    map: """
      . . . . . . . . . . . .
       . . . . . . . . . . . .
      . . . . . . . . . . . .
       . . . . . . . . . . . .
      . . D . . . . . S . . .
       . . . . . . . . . . . .
      . . . . . . . . . . . .
       . . . . . . . . . . . .
      . . . . . . . . . . . .
       . . . . . . . . . . . .
      """,
  ),
  Puzzle.from_map(
    name: "Over the Fence",
    brief: "No gear may touch a post. Count the reversals as you go.",
    drive_speed: Speed(3),
    needs: [(:second, Speed(1))],
    tray: [(:t6, 4), (:t12, 2), (:t18, 1)],
    map: """
      . . . . . . . . . . . .
       . . . . . . . . . . . .
      . . . . . . . . . . . .
       . . . . . . . . . . . .
      . . . . . . # . . . . .
       . . . . . # . . . . . .
      . . D . . . # . S . . .
       . . . . . # . . . . . .
      . . . . . . # . . . . .
       . . . . . # . . . . . .
      """,
  ),
  Puzzle.from_map(
    name: "Two Deep",
    brief: "15 is 5 × 3. Two gears on one peg share its axle.",
    drive_speed: Speed(15),
    needs: [(:second, Speed(1))],
    tray: [(:t6, 2), (:t18, 1), (:t30, 1)],
    map: """
      . . . . . . . . . . . .
       . . . . . . . . . . . .
      . . . . . . . . . . . .
       . . . . . . . . . . . .
      . . D . . . . S . . . .
       . . . . . . . . . . . .
      . . . . . . . . . . . .
       . . . . . . . . . . . .
      . . . . . . . . . . . .
       . . . . . . . . . . . .
      """,
  ),
  Puzzle.from_map(
    name: "Three's a Crowd",
    brief: "Three in a ring lock up, but the two layers never touch.",
    drive_speed: Speed(6),
    needs: [(:second, Speed(-6)), (:minute, Speed(-6))],
    tray: [(:t18, 4)],
    map: """
      . . . . . . . . . . . .
       . . . . . . . . . . . .
      . . . . . . . . . . . .
       . . . D . . S . . . . .
      . . . . . . . . . . . .
       . . . . . . . . . . . .
      . . . . . M . . . . . .
       . . . . . . . . . . . .
      . . . . . . . . . . . .
       . . . . . . . . . . . .
      """,
  ),
  Puzzle.from_map(
    name: "Hurry Up",
    brief: "The drive is too slow. Let large gears push small ones.",
    drive_speed: Speed(1, 8),
    needs: [(:second, Speed(1))],
    tray: [(:t6, 3), (:t12, 2), (:t24, 1)],
    map: """
      . . . . . . # . . . . .
       . . . # . . # . . . . .
      . . . . . . . . . S . .
       . . . . . . . . . . . .
      . . . . . . . . . . . .
       . . D . . . . # # . . .
      . . . . . . . . . . . .
       . . . . . . . . . . . .
      . . . . . . . . . . . .
       . . . . . . . . . . . .
      """,
  ),
  Puzzle.from_map(
    name: "Fork",
    brief: "One drive, two hands, and a ratio for each.",
    drive_speed: Speed(6),
    needs: [(:second, Speed(-9)), (:minute, Speed(4))],
    tray: [(:t6, 2), (:t12, 3), (:t18, 2)],
    map: """
      . . . . . . . . . . . .
       . . . . . # . . . . . .
      . . S . . . # . . . . .
       . . . . . # . . . . . .
      . . . . . . . . M . . .
       . . . . . . . . . . . .
      . . . . . . . . . . . .
       . . # . . D . . . # . .
      . . . . . . . . . . . .
       . . . . . . . . . . . .
      """,
  ),
  Puzzle.from_map(
    name: "Motion Work",
    brief: "The minute hand turns twelve times to the hour hand's one.",
    drive_speed: Speed(-1, 30),
    needs: [(:minute, Speed(1, 60)), (:hour, Speed(1, 720))],
    tray: [(:t6, 4), (:t12, 1), (:t18, 1), (:t24, 1)],
    map: """
      . . . . . . . . . . . .
       . . . . . . # # . . . .
      . . . . . . . . . . . .
       . . . M . . . . . . . .
      . # . . . . . . . . . .
       . . . . . . . H . . . .
      . . . . . . . . . . . .
       . D . . . . . . . . # .
      . . . . . . . . . . . .
       . . # # . . . . . . . .
      """,
  ),
  Puzzle.from_map(
    name: "Sixty to One",
    brief: "60 is 3 × 4 × 5. Idlers make room between the stacks.",
    drive_speed: Speed(2),
    needs: [(:second, Speed(1)), (:minute, Speed(1, 60))],
    tray: [(:t6, 8), (:t12, 1), (:t18, 1), (:t24, 1), (:t30, 1)],
    map: """
      . . . . . # . . . . . .
       . . . . # . . . . . . .
      . S . . . . . . . . . .
       . . . . . . . . . . . .
      . . . . . . . . . . . .
       . . . . . . . . M . . .
      . . . . . . . . . . . .
       . . . . . . . . . . . .
      D . . # . . . . . . . .
       . . . # . . . . . . . .
      """,
  ),
  Puzzle.from_map(
    name: "Mantel Clock",
    brief: "Gear up for the seconds, and down for minutes and hours.",
    drive_speed: Speed(1, 5),
    needs: [(:second, Speed(1)), (:minute, Speed(1, 60)), (:hour, Speed(1, 720))],
    tray: [(:t6, 11), (:t12, 1), (:t18, 2), (:t24, 2), (:t30, 1)],
    map: """
      . . . . # . . . . . . .
       . . . . . . . . . . . .
      . . . . . . . . . . . .
       . . . . . . . . . . . .
      . . D . . . . . . . M .
       . . . . . . . . . . . .
      . . . . . . . . . . . .
       . . . . . . . H . . . .
      S . . . # . . . . . . .
       . . . # . . . . . . . .
      """,
  ),
  Puzzle.from_map(
    name: "Tower Clock",
    brief: "Seconds, minutes and hours, all from one corner.",
    drive_speed: Speed(1),
    needs: [(:second, Speed(1)), (:minute, Speed(1, 60)), (:hour, Speed(1, 720))],
    tray: [(:t6, 11), (:t12, 2), (:t18, 2), (:t24, 2), (:t30, 1)],
    map: """
      . . . . # . . . . . # .
       D . . S # . . . . . . .
      . . . . # . . . . . . .
       . . . . . . . . . . H .
      . . . . . . . . . . . .
       . . . . . . . . . . . .
      . . . . . . . . . . . .
       . . . . . . . M . . . #
      # . . . . . . . . . # .
       # # . . . . . . . . # .
      """,
  ),
]
