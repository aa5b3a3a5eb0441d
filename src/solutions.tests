// A solution to each puzzle in the catalog, in the same order.
import ./fixtures { back, front }
import ./geometry { Gear }

pub const solutions: List<List<Gear>> = [
  [back(:t18, 4, 4), back(:t18, 7, 4)],
  [back(:t12, 2, 4), back(:t24, 5, 4), back(:t12, 8, 4)],
  [back(:t6, 2, 4), back(:t18, 4, 4), back(:t30, 8, 4)],
  [
    back(:t6, 2, 6),
    back(:t12, 2, 4),
    back(:t6, 3, 3),
    back(:t12, 5, 2),
    back(:t6, 6, 3),
    back(:t6, 7, 4),
    back(:t18, 8, 6),
  ],
  [back(:t6, 2, 4), back(:t30, 5, 4), front(:t6, 5, 4), front(:t18, 7, 4)],
  [back(:t18, 3, 3), back(:t18, 6, 3), front(:t18, 3, 3), front(:t18, 5, 6)],
  [
    back(:t24, 2, 5),
    back(:t6, 4, 3),
    front(:t12, 4, 3),
    front(:t6, 6, 4),
    front(:t12, 7, 3),
    front(:t6, 9, 2),
  ],
  [
    back(:t18, 5, 7),
    back(:t6, 4, 5),
    back(:t12, 3, 4),
    back(:t12, 2, 2),
    front(:t12, 5, 7),
    front(:t6, 7, 6),
    front(:t18, 8, 4),
  ],
  [
    back(:t6, 1, 7),
    back(:t12, 3, 6),
    front(:t6, 3, 6),
    front(:t24, 5, 5),
    front(:t6, 3, 3),
    back(:t6, 5, 5),
    back(:t18, 7, 5),
  ],
  [
    back(:t6, 0, 8),
    back(:t12, 1, 7),
    front(:t6, 1, 7),
    front(:t6, 1, 6),
    front(:t18, 2, 4),
    front(:t6, 1, 2),
    back(:t6, 2, 4),
    back(:t6, 3, 4),
    back(:t30, 6, 4),
    front(:t6, 6, 4),
    front(:t24, 8, 5),
  ],
  [
    back(:t30, 2, 4),
    back(:t6, 0, 7),
    back(:t6, 0, 8),
    front(:t6, 2, 4),
    front(:t12, 3, 3),
    front(:t18, 6, 4),
    back(:t6, 6, 4),
    back(:t24, 8, 2),
    front(:t6, 8, 2),
    front(:t6, 8, 3),
    front(:t6, 9, 3),
    front(:t6, 10, 4),
    front(:t24, 9, 7),
    back(:t6, 9, 7),
    back(:t18, 7, 7),
  ],
  [
    back(:t6, 0, 1),
    back(:t6, 1, 0),
    back(:t6, 2, 0),
    back(:t6, 3, 0),
    back(:t6, 3, 1),
    back(:t18, 1, 3),
    front(:t6, 1, 3),
    front(:t30, 3, 6),
    back(:t6, 3, 6),
    back(:t12, 4, 7),
    back(:t24, 7, 7),
    front(:t6, 7, 7),
    front(:t12, 9, 6),
    front(:t24, 7, 3),
    back(:t6, 7, 3),
    back(:t6, 8, 3),
    back(:t18, 10, 3),
  ],
]
