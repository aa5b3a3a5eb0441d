// Lemmas about counting gears, for the proof of a flip.
part of board

proof fn filter_adds_none(gears: [Gear], keeps: fn(Gear) -> Bool, gear: Gear) {
  claim gears.filter(keeps).count(other => other == gear) <= gears.count(other => other == gear)

  if not gears.is_empty() { filter_adds_none(gears[..gears.size - 1], keeps, gear) }
}

// The gears of a size are those on other pegs, and those at the front and the back of this one.
proof fn count_around_peg(gears: [Gear], peg: Peg, front: Gear?, back: Gear?, wheel: Wheel) {
  require every gear in gears {
    (gear.peg == peg) == (front == gear or back == gear) and not (front == gear and back == gear)
  }

  claim gears.count(gear => gear.wheel == wheel)
    == gears.filter(gear => gear.peg != peg).count(gear => gear.wheel == wheel)
      + (if front is some(one) and one.wheel == wheel {
        gears.count(gear => gear == one)
      } else {
        0
      })
      + (if back is some(one) and one.wheel == wheel {
        gears.count(gear => gear == one)
      } else {
        0
      })

  if not gears.is_empty() {
    count_around_peg(gears[..gears.size - 1], peg, front, back, wheel)
  }
}
