# Notes

## Open questions about the spec
None.

## Rules that must always hold
1. Every axle turns at exactly the speed, and in the direction, that the tooth counts give.
2. My train locks up only when a loop would force an axle to turn in two ways at once, and the red gears are the ones in such a loop.
3. Gears that look meshed are meshed, and gears that look apart are apart.
4. Any arrangement that gives every hand what it needs wins, and no other does.
5. Every puzzle can be solved with its tray.
6. I never lose a gear or gain one: each is in the tray or on the board.
7. What I see is what the train does. Each gear and hand is drawn turning its axle's way, at its speed times the time-lapse that the panel shows, unless it's too fast to see. Nothing else turns a hand.
8. Undo gives me back the board that I had, and nothing that I do in one puzzle changes another.
9. A puzzle gets its ✓ only when the drive runs a solved board, and never loses it.
10. I get back exactly the boards, ✓s and best trains that I left. Even a kill leaves a whole save, at most a second behind.
11. A puzzle has a best train exactly when it has its ✓. That train solves it from its tray, and never grows.
12. No save, however damaged or edited, gives me a board that I couldn't have built, or is overwritten after being refused.
13. `f` never changes the tray, or the gears on any other peg.
14. One `u` takes back a whole flip.
15. Neither the outline nor a hand makes meshed gears look apart, or gears that are apart glint.
16. My game never overwrites a save that something else has changed.
17. Nothing is seen turning backward, at any frame rate.

## Other rules that a player would notice
- Two gears on a layer mesh if their rims are within half of the smallest gear's radius of touching. A near miss, with a gap of less than 1¼ of that radius, is refused, since it would look meshed.
- A gear may pass over or under any axle, the drive's and the hands' included, unless that has a gear on the same layer. Only posts block both layers.
- The drive and the hands start bare, and take gears from the tray like any other peg.
- A loop that the drive doesn't reach doesn't jam. A ring whose speeds agree turns, even if its teeth have to be drawn overlapping at one mesh.
- Gears may be left in the tray, or left idle on the board.
- A hand shows what it would get even while the drive is stopped. The red gears and the win wait for the drive to start.
- Gears can be moved while the drive runs. That leaves each hand where it is, and shifts other gears by less than a tooth, to mesh.
- In a jam, a hand or a gear is called jammed only if the drive reaches it.
- Every gear in any loop that jams is red, even if it's also in a loop that doesn't.
- A flip that would make a gear overlap or graze another is refused whole, with its reason, and changes nothing, not even the working layer.
- Undo leaves the working layer alone.
- A letter, a hub or the cursor may cover a glint, a `+` or the mark of a stack.
- Stacking a gear, or lifting one, switches to that gear's layer. A lifted gear stays in hand.
- Each puzzle keeps its undo history until the program ends. `n` and `p` wrap around, stop the drive and put the hands back to twelve. A saved game reopens as `n` would open its puzzle, with nothing to undo.
- A solved board becomes the best when the drive runs it, if there's none yet or it has fewer gears. Idle gears count, a stack is two, and a tie keeps the earlier train.
- For `b`, the board is already the best train if it has the same gears in the same places, in whatever order they were set down.
- Only a change to the gears, a best train or the open puzzle is saved. A game in which none of those changes doesn't write the save, unless it had one and that was removed.
- A failed save is tried again only at the next change, at Ctrl-Z or on quitting, so a kill loses whatever is shown as "not saved".
- If there's no home folder, or the save's lock can't be made, "not saved" shows from the start, and quitting exits 1 unless it can save by then. A missing folder isn't created.
- A save counts as changed by something else only if its bytes differ. Saving works again if they're put back, or the file is removed.
- If something else changes the save and the game changes nothing after that, quitting leaves it alone and exits 0, even if the game had saved work there.
- Ctrl-Z waits for the disk however long it takes, and the screen stands still meanwhile. It writes a removed save again, as quitting does.
- Ctrl-C and signals save as `q` does. If that fails, they say so, and Ctrl-C exits 1.
- The time for a hand's turn is at the right of the message line. It gives way to a key's refusal, a jam or a win, but is shown beside "That looks right" and beside a warning that the held gear wouldn't fit.
- A hand that would cross the edge of the picture is drawn shorter, at one length all the way round. Puzzle 11's second hand has about half its length at 80 by 24.
- The held gear's outline is gray where it would fit without meshing, and never hides a hand. Where they cross, the hand is drawn over it.
- The outline passes behind each mesh, for about a tooth all round it. If that would hide most of the outline, it gives its color to the teeth that it crosses instead, but never to a glint. A green `+` may cover a glint on the other layer.
- A hand passes behind a glint. The other teeth that it crosses within half a tooth of a mesh stay, and take its color.
- A bare peg is hidden if it's within reach of the teeth of a gear on the working layer.
- The time-lapse changes only the animation. Each puzzle starts at the least one that makes its drive or a hand turn five times a minute.
- The animation has 25 frames a second. If the terminal can't keep up, frames are skipped, and the hands still keep time.
- Whatever is too fast for the frames, and so would seem to turn backward, is blurred: teeth become a solid band, and spokes and hands vanish. The arrow on a hub, and the panel, still give the direction. What a late frame blurs stays blurred for half a second.
- The layer being worked on is drawn over the other, with a blank margin around its teeth. That can hide a gear or a mesh on the other layer. Red gears are drawn over all the rest, so they can hide one on either layer. In a jam, only red gears show their number of teeth, and two red gears don't glint where they mesh.
- A terminal smaller than 80 by 24 shows a request for more room, and takes no moves.
