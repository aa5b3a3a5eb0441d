# Notes

## Rules that must always hold
1. Every axle turns at exactly the speed, and in the direction, that the tooth counts give.
2. My train locks up only when a loop would force an axle to turn in two ways at once, and the red gears are all those in such a loop.
3. Gears that look meshed are meshed, and gears that look apart are apart, even under the outline or a hand.
4. Any arrangement that gives every hand what it needs wins, and no other does.
5. Every puzzle can be solved with its tray.
6. I never lose a gear or gain one: each is in the tray or on the board. `f` never changes the tray, or the gears on any other peg.
7. What I see is what the train does. Each gear and hand is drawn turning its axle's way, at its speed times the time-lapse that the panel shows, unless it's too fast to see. Nothing else turns a hand, and nothing is seen turning backward, at any frame rate.
8. One `u` gives me back the board from before one change, such as a whole flip. Nothing that I do in one puzzle changes another.
9. A puzzle gets its ✓ only when the drive runs a solved board, and never loses it. It has a best train exactly when it has its ✓. That train solves it from its tray, and never grows.
10. I get back exactly the boards, ✓s and best trains that I left. Even a kill leaves a whole save, at most a second behind.
11. No save, however damaged or edited, gives me a board that I couldn't have built. My game never overwrites a save that it has refused, or that something else has changed.

## Other rules that a player would notice
### Gears
- Two gears on a layer mesh if their rims are within half of the smallest gear's radius of touching. A near miss, with a gap of less than 1¼ of that radius, is refused, since it would look meshed.
- A gear may pass over or under any axle, the drive's and the hands' included, unless that has a gear on the same layer.
- The drive and the hands start bare. Gears may be left in the tray, or left idle on the board.
- A loop that the drive doesn't reach doesn't jam. In a jam, a hand or a gear is called jammed only if the drive reaches it.
- A hand shows what it would get even while the drive is stopped. The red gears and the win wait for the drive to start.
- Gears can be moved while the drive runs. That shifts other gears by less than a tooth, to mesh.
- Stacking a gear, or lifting one, switches to that gear's layer. A lifted gear stays in hand.

### Puzzles
- Each puzzle keeps its undo history until the program ends. `n` and `p` wrap around, stop the drive and put the hands back to twelve. A saved game reopens as `n` would open its puzzle.
- For the best train, idle gears count, a stack is two, and a tie keeps the earlier train. `b` does nothing if the board has the same gears in the same places, in whatever order they were set down.
- The time-lapse changes only the animation. Each puzzle starts at the least one that makes its drive or a hand turn five times a minute.

### Saving
- A game that changes nothing doesn't write the save, unless it had one and that was removed.
- If there's no home folder, or the save's lock can't be made, "not saved" shows from the start. A missing folder isn't created.
- A save counts as changed by something else only if its bytes differ. Saving works again if they're put back, or the file is removed.
- Ctrl-Z waits for the disk however long it takes, and the screen stands still meanwhile.
- Ctrl-C and signals save as `q` does. If that fails, they say so, and Ctrl-C exits 1.

### The screen
- The layer being worked on is drawn over the other, with a blank margin around its teeth. That can hide a gear or a mesh on the other layer. Red gears are drawn over all the rest, so they can hide one on either layer. In a jam, only red gears show their number of teeth.
- A bare peg is hidden if it's within reach of the teeth of a gear on the working layer.
- The held gear's outline is gray where it would fit without meshing. It passes behind the hands, and behind each mesh for about a tooth all round it. If meshes would hide most of the outline, it gives its color to the teeth that it crosses instead, but never to a glint.
- A hand passes behind a glint. The other teeth that it crosses within half a tooth of a mesh stay, and take its color.
- A hand that would cross the edge of the picture is drawn shorter, at one length all the way round.
- The time for a hand's turn gives way to a key's refusal, a jam or a win, but is shown beside any other message.
- The animation has 25 frames a second. If the terminal can't keep up, frames are skipped, and what a late frame blurs stays blurred for half a second.
- A terminal smaller than 80 by 24 shows a request for more room, and takes no moves.
