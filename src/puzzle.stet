// What a puzzle gives the tinkerer, and what it asks for.
import ./geometry { Peg, Wheel, all_pegs }
import ./speed { Speed }

pub table HandKind | letter: Str | title: Str {
  second           | "S"         | "Second hand"
  minute           | "M"         | "Minute hand"
  hour             | "H"         | "Hour hand"
}

pub data Hand { kind: HandKind, peg: Peg, needs: Speed }

// `speed` is what the hand gets, or none if its axle doesn't turn.
pub fn Hand.is_satisfied(self, speed: Speed?) -> Bool {
  speed is some(gets) and gets.equals(@needs)
}

pub data Puzzle {
  name: Text,
  brief: Text,
  drive: Peg,
  drive_speed: Speed,
  hands: List<Hand>,
  posts: List<Peg>,
  tray: List<Wheel>,
}

// `map` has a word for each peg: D for the drive, a hand's letter, # for a post, or else a dot.
pub fn Puzzle.from_map(
  name: Str,
  brief: Str,
  drive_speed: Speed,
  needs: [(HandKind, Speed)],
  tray: [(Wheel, Size)],
  map: Str,
) -> Puzzle {
  marks = map.lines().flat_map(line => line.words().list())
  pegs = all_pegs()
  if marks.size != pegs.size { panic("a map needs one mark for each peg") }

  var posts = List<Peg>()
  for index, mark in marks {
    if mark == "#" { posts.push(pegs[index]) }
  }

  drive = pegs[marks.find("D") else panic("a map needs a drive")]
  hands = needs.map(((kind, speed)) => {
    peg = pegs[marks.find(kind.letter) else panic("a map needs each of its hands")]
    Hand { kind, peg, needs: speed }
  })

  wheels = tray.flat_map(((wheel, count)) => List.filled(count, wheel))
  Puzzle { name, brief, drive, drive_speed, hands, posts, tray: wheels }
}
