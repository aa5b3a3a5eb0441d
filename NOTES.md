# Notes

## Open questions about the spec
- Should solved puzzles be remembered between runs? The spec doesn't ask for it, so the program touches no file. Every puzzle is open from the start instead.
- Does a contradictory loop jam if the drive doesn't reach it? Nothing forces its axles to turn, so here it doesn't.

## Rules that must always hold
1. Every axle turns at exactly the speed, and in the direction, that the tooth counts give.
2. My train locks up only when a loop would force an axle to turn in two ways at once, and the red gears are the ones in such a loop.
3. Gears that look meshed are meshed, and gears that look apart are apart.
4. Any arrangement that gives every hand what it needs wins, and no other does.
5. Every puzzle can be solved with its tray.
6. I never lose a gear or gain one: each is in the tray or on the board.

## Other rules that a player would notice
- Two gears on a layer mesh if their rims are within half of the smallest gear's radius of touching. A near miss, with a gap of less than 1¼ of that radius, is refused, since it would look meshed.
- A gear may pass over or under any axle, the drive's and the hands' included, unless that has a gear on the same layer. Only posts block both layers.
- The drive and the hands start bare, and take gears from the tray like any other peg.
- Gears may be left in the tray, or left idle on the board.
- A hand shows what it would get even while the drive is stopped. The red gears and the win wait for the drive to start.
- Gears can be moved while the drive runs.
- Every gear in any loop that jams is red, even if it's also in a loop that doesn't.
- Stacking a gear, or lifting one, switches to that gear's layer. A lifted gear stays in hand.
- Each puzzle keeps its gears, its undo history and its ✓ until the program ends. `n` and `p` wrap around, and stop the drive.
- The time-lapse changes only the animation. Each puzzle starts at the least one that makes its drive or a hand turn five times a minute.
- A terminal smaller than 80 by 24 shows a request for more room, and takes no moves.
