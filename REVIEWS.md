# Reviews

## 2027-01-07, of 5f12b84
One small bug, in the animation. I found no wrong speed, jam or win, and no panic.

### Bug: at 17 to 19 frames a second, a gear can be drawn turning backward
- **Input.** In a new game at 80 by 24, press `n`, `n`, `2`, Space, `+`, `+` and `g`. That runs a gear of 12 teeth on puzzle 3's drive, at ×10. Let the terminal take a frame every 55 ms, as a slow link might. In a test, that's a `Session` that advances 55 ms between frames.
- **Right answer.** The teeth are seen to go clockwise, as the panel's "↻ cw 5 rpm" says, or they're blurred. NOTES.md asks for that in rule 7, and in "Whatever is too fast for the frames, and so would seem to turn backward, is blurred".
- **What it did.** The teeth stayed sharp, and stepped 0.45 of a tooth counterclockwise in each of 58 frames in a row. They also go backward at 52 and 59 ms. They're right at 40 and 45 ms, and blurred at 60, 70 and 99. The built program shows it too, on a terminal that reads a frame every 52 ms. There the frames come unevenly, so the gear flickers among forward, backward and blurred, and 7 steps of 40 were backward.

### For the owner to decide
I saw each of these. None plainly breaks a rule, and some are deliberate.
1. **A save that's replaced during a game is overwritten, with no warning.** Start a game, move a backup that has a ✓ over its save, and press `n`. The backup's ✓ and best train are gone, and quitting exits 0. NOTES.md protects such a save only from a game that has lost its lock.
2. **A save that's removed during a game isn't written again on quitting.** Solve puzzle 1, remove the save, and press `q`. It exits 0 without showing "not saved", and there's no save. NOTES.md says that only a change is saved.
3. **A white hand can make two gears look meshed.** In puzzle 11 at 80 by 24, set 6 teeth on H, and 6 teeth two rows above it. They're apart, but the hand fills the gap in the color of a glint. In puzzle 10, with 6 teeth on M and 12 two rows above, the hand covers a real mesh in the same way. The tests of rule 3 measure such gaps on boards with no hands.
4. **`u` after a flip leaves the working layer where the flip put it.** After Space, `f` and `u`, the gear is at the back and the working layer is the front. Undo is like that after any change, but the ticket says that one `u` takes back "a whole flip".
5. **A flip that wouldn't fit is refused.** That's the open question in NOTES.md. In puzzle 1, Space, → twice, Tab, Space and `f` gives the reason, as it says.

### What I tried
- 7,800 random moves in the built program, on all twelve puzzles, against a separate model with measured distances and exact fractions. They included 651 flips, 408 refused flips, 649 jammed screens and 88 new best trains. What each hand gets, the number of axles marked ✗, the tray, the layer, the best train and the final save all agreed.
- Saves that were doubled, edited, reformatted or another program's JSON. Saves reached by links, including a dangling one and a loop, and a folder, a pipe, a device or an odd name as the save. No home folder, a removed lock with a second game, five signals, a closed terminal, and the program piped into itself.
- Resizing from 1 by 1 to 500 by 24 and 80 by 200 while the drive ran, a screen of 600 by 170, keys while the help was open, pasted text, unknown keys, fewer colors, and 6,000 flips in one puzzle.
- Not tried: a save or folder that the player may not write, since I ran as root.
