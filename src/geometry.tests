import ./fixtures { at, back }

test fit {
  back(:t6, 4, 4), back(:t6, 4, 4)   => :overlapping
  back(:t6, 4, 4), back(:t6, 5, 4)   => :meshed
  back(:t6, 4, 4), back(:t6, 3, 5)   => :meshed
  back(:t6, 4, 4), back(:t6, 5, 5)   => :apart
  back(:t6, 4, 4), back(:t12, 5, 4)  => :overlapping
  back(:t6, 4, 4), back(:t12, 5, 5)  => :meshed
  back(:t6, 4, 4), back(:t12, 6, 4)  => :grazing
  back(:t12, 4, 4), back(:t12, 5, 5) => :overlapping
  back(:t6, 4, 4), back(:t30, 7, 4)  => :meshed
}

test "gears on different layers never touch" (a: Gear, b: Gear) {
  expect fit(a, Gear { ..b, layer: a.layer.other() }) == :apart
}

// How far a peg is to the right of the first one, and below it.
fn place(peg: Peg) -> (F64, F64) {
  (2.0 * F64(peg.column) + F64(peg.row % 2), 3.0.sqrt() * F64(peg.row))
}

test "a gear hits a post exactly if a ruler says that they overlap" {
  (wheel, post) = (each(Wheel.all), each(at(0, 0), at(6, 5), at(11, 9)))
  for peg in all_pegs() {
    distance = (place(peg).0 - place(post).0).hypot(place(peg).1 - place(post).1)
    expect back(wheel, peg.column, peg.row).hits_post(post)
      == (distance < F64(wheel.teeth) / 6.0 + 0.5)
  }
}

test "a gear is within the edge exactly if a ruler says that its rim is" {
  wheel = each(Wheel.all)
  (right, bottom) = place(at(11, 9))
  for peg in all_pegs() {
    (x, y) = place(peg)
    to_edge = 1.0 + min(min(x, right - x), min(y, bottom - y))
    expect back(wheel, peg.column, peg.row).is_within_edge() == (F64(wheel.teeth) / 6.0 <= to_edge)
  }
}

test "the fit agrees with a ruler" {
  for a in [at(0, 0), at(6, 5)] {
    for b in all_pegs() {
      across = 2.0 * F64(a.column - b.column) + F64(a.row % 2 - b.row % 2)
      down = 3.0.sqrt() * F64(a.row - b.row)
      for first in Wheel.all {
        for second in Wheel.all {
          gap = (across * across + down * down).sqrt() - F64(first.teeth + second.teeth) / 6.0
          expect match fit(back(first, a.column, a.row), back(second, b.column, b.row)) {
            :overlapping => gap < -0.5
            :meshed => -0.5 < gap < 0.5
            :grazing => 0.5 < gap < 1.25
            :apart => 1.25 < gap
          }
        }
      }
    }
  }
}

test "any two kinds of gear can mesh" {
  first = back(each(Wheel.all), 3, 4)
  wheel = each(Wheel.all)
  expect all_pegs().any(peg => {
    second = Gear { peg, layer: :back, wheel }
    second.is_within_edge() and fit(first, second) == :meshed
  })
}

test "a post stops only a gear that reaches it" {
  post = at(4, 4)
  expect back(:t6, 4, 4).hits_post(post) and not back(:t6, 5, 4).hits_post(post)
  expect back(:t18, 5, 5).hits_post(post) and not back(:t18, 6, 4).hits_post(post)
}

test "the smallest gear fits on every peg, and a larger one needs room" {
  expect all_pegs().all(peg => back(:t6, peg.column, peg.row).is_within_edge())
  expect back(:t30, 2, 4).is_within_edge() and back(:t30, 9, 3).is_within_edge()
  expect not each(back(:t30, 1, 3), back(:t30, 10, 4), back(:t30, 5, 2), back(:t30, 5, 7))
    .is_within_edge()
}

test "a step stops at the edge" {
  corner = at(11, 0)
  expect corner.step(-1, 1) == at(10, 1)
  expect corner.step(1, 0) is none and corner.step(0, -1) is none
}
