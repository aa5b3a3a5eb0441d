# Notes

## Open questions about the spec
- Should solved puzzles be remembered between runs? The spec doesn't ask for it, so the program touches no file. Every puzzle is open from the start instead.
- Does a contradictory loop jam if the drive doesn't reach it? Nothing forces its axles to turn, so here it doesn't.
- Should a ring of gears be refused if its teeth can't all fall into gaps, as real ones would be? The spec lets a loop jam only over its speeds, so here it turns, and its teeth are drawn overlapping at one mesh. About 1 random train in 200 that turns has such a ring.
- Should an axle block a gear on the other layer, as a real shaft would? Here a gear passes over or under it. Blocking would need the puzzles to be checked again.
- Should the layer being worked on be allowed to hide a gear on the other? Here it does, most of all in a stack of two of one size, and Tab shows it. The alternative is to draw the layers offset or side by side.

## Rules that must always hold
1. Every axle turns at exactly the speed, and in the direction, that the tooth counts give.
2. My train locks up only when a loop would force an axle to turn in two ways at once, and the red gears are the ones in such a loop.
3. Gears that look meshed are meshed, and gears that look apart are apart.
4. Any arrangement that gives every hand what it needs wins, and no other does.
5. Every puzzle can be solved with its tray.
6. I never lose a gear or gain one: each is in the tray or on the board.
7. What I see is what the train does. Each gear and hand is drawn turning its axle's way, at its speed times the time-lapse that the panel shows, unless it's too fast to see. Nothing else turns a hand.
8. Undo gives me back the board that I had, and nothing that I do in one puzzle changes another.
9. A puzzle gets its ✓ only when the drive runs a solved board, and never loses it.

## Other rules that a player would notice
- Two gears on a layer mesh if their rims are within half of the smallest gear's radius of touching. A near miss, with a gap of less than 1¼ of that radius, is refused, since it would look meshed.
- A gear may pass over or under any axle, the drive's and the hands' included, unless that has a gear on the same layer. Only posts block both layers.
- The drive and the hands start bare, and take gears from the tray like any other peg.
- Gears may be left in the tray, or left idle on the board.
- A hand shows what it would get even while the drive is stopped. The red gears and the win wait for the drive to start.
- Gears can be moved while the drive runs. That leaves each hand where it is, and shifts other gears by less than a tooth, to mesh.
- In a jam, a hand or a gear is called jammed only if the drive reaches it.
- Every gear in any loop that jams is red, even if it's also in a loop that doesn't.
- Stacking a gear, or lifting one, switches to that gear's layer. A lifted gear stays in hand.
- Each puzzle keeps its gears, its undo history and its ✓ until the program ends. `n` and `p` wrap around, stop the drive and put the hands back to twelve.
- The time-lapse changes only the animation. Each puzzle starts at the least one that makes its drive or a hand turn five times a minute.
- The animation has 25 frames a second. If the terminal can't keep up, frames are skipped, and the hands still keep time.
- Whatever is too fast for the frames, and so would seem to turn backward, is blurred: teeth become a solid band, and spokes and hands vanish. The arrow on a hub, and the panel, still give the direction.
- The layer being worked on is drawn over the other, with a blank margin around its teeth. That can hide a gear or a mesh on the other layer. Red gears are drawn over all the rest, so they can hide one on either layer. In a jam, only red gears show their number of teeth, and two red gears don't glint where they mesh.
- A terminal smaller than 80 by 24 shows a request for more room, and takes no moves.
