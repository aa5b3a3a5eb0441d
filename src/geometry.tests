import ./fixtures { at, back }

test fit {
  back(:t6, 4, 4), back(:t6, 4, 4)   => :overlapping
  back(:t6, 4, 4), back(:t6, 5, 4)   => :meshed
  back(:t6, 4, 4), back(:t6, 3, 5)   => :meshed
  back(:t6, 4, 4), back(:t6, 5, 5)   => :apart
  back(:t6, 4, 4), back(:t12, 5, 4)  => :overlapping
  back(:t6, 4, 4), back(:t12, 5, 5)  => :meshed
  back(:t6, 4, 4), back(:t12, 6, 4)  => :grazing
  back(:t12, 4, 4), back(:t12, 5, 5) => :overlapping
  back(:t6, 4, 4), back(:t30, 7, 4)  => :meshed
}

test "gears on different layers never touch" (a: Gear, b: Gear) {
  expect fit(a, Gear { ..b, layer: a.layer.other() }) == :apart
}

test "the fit agrees with a ruler" {
  for a in [at(0, 0), at(6, 5)] {
    for b in all_pegs() {
      across = 2.0 * F64(a.column - b.column) + F64(a.row % 2 - b.row % 2)
      down = 3.0.sqrt() * F64(a.row - b.row)
      for first in Wheel.all {
        for second in Wheel.all {
          gap = (across * across + down * down).sqrt() - F64(first.teeth + second.teeth) / 6.0
          expect match fit(back(first, a.column, a.row), back(second, b.column, b.row)) {
            :overlapping => gap < -0.5
            :meshed => -0.5 < gap < 0.5
            :grazing => 0.5 < gap < 1.25
            :apart => 1.25 < gap
          }
        }
      }
    }
  }
}

test "any two kinds of gear can mesh" {
  first = back(each(Wheel.all), 3, 4)
  wheel = each(Wheel.all)
  expect all_pegs().any(peg => {
    second = Gear { peg, layer: :back, wheel }
    second.is_within_edge() and fit(first, second) == :meshed
  })
}

test "a post stops only a gear that reaches it" {
  post = at(4, 4)
  expect back(:t6, 4, 4).hits_post(post) and not back(:t6, 5, 4).hits_post(post)
  expect back(:t18, 5, 5).hits_post(post) and not back(:t18, 6, 4).hits_post(post)
}

test "the smallest gear fits on every peg, and a larger one needs room" {
  expect all_pegs().all(peg => back(:t6, peg.column, peg.row).is_within_edge())
  expect back(:t30, 2, 4).is_within_edge() and back(:t30, 9, 3).is_within_edge()
  expect not each(back(:t30, 1, 3), back(:t30, 10, 4), back(:t30, 5, 2), back(:t30, 5, 7))
    .is_within_edge()
}

test "a step stops at the edge" {
  corner = at(11, 0)
  expect corner.step(-1, 1) == at(10, 1)
  expect corner.step(1, 0) is none and corner.step(0, -1) is none
}
