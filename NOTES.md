# Notes

## Open questions about the spec
- Should solved puzzles be remembered between runs? The spec doesn't ask for it, so the program touches no file. Every puzzle is open from the start instead.
- Does a contradictory loop jam if the drive doesn't reach it? Nothing forces its axles to turn, so here it doesn't.

## Rules that must always hold
1. Every axle turns at exactly the speed, and in the direction, that the tooth counts give.
2. My train locks up only when a loop would force an axle to turn in two ways at once, and the red gears are the ones in such a loop.
3. Gears that look meshed are meshed, and gears that look apart are apart.
4. Any arrangement that gives every hand what it needs wins, and no other does.
5. Every puzzle can be solved with its tray.
6. I never lose a gear or gain one: each is in the tray or on the board.
