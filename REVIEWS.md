# Reviews

## 2027-01-07, of 5f12b84
One small bug, in the animation. I found no wrong speed, jam or win, and no panic.

### Bug: at 17 to 19 frames a second, a gear can be drawn turning backward
- **Input.** In a new game at 80 by 24, press `n`, `n`, `2`, Space, `+`, `+` and `g`. That runs a gear of 12 teeth on puzzle 3's drive, at ×10. Let the terminal take a frame every 55 ms, as a slow link might. In a test, that's a `Session` that advances 55 ms between frames.
- **Right answer.** The teeth are seen to go clockwise, as the panel's "↻ cw 5 rpm" says, or they're blurred. NOTES.md asks for that in rule 7, and in "Whatever is too fast for the frames, and so would seem to turn backward, is blurred".
- **What it did.** The teeth stayed sharp, and stepped 0.45 of a tooth counterclockwise in each of 58 frames in a row. They also go backward at 52 and 59 ms. They're right at 40 and 45 ms, and blurred at 60, 70 and 99. The built program shows it too, on a terminal that reads a frame every 52 ms. There the frames come unevenly, so the gear flickers among forward, backward and blurred, and 7 steps of 40 were backward.

### For the owner to decide
I saw each of these. None plainly breaks a rule, and some are deliberate.
1. **A save that's replaced during a game is overwritten, with no warning.** Start a game, move a backup that has a ✓ over its save, and press `n`. The backup's ✓ and best train are gone, and quitting exits 0. NOTES.md protects such a save only from a game that has lost its lock.
2. **A save that's removed during a game isn't written again on quitting.** Solve puzzle 1, remove the save, and press `q`. It exits 0 without showing "not saved", and there's no save. NOTES.md says that only a change is saved.
3. **A white hand can make two gears look meshed.** In puzzle 11 at 80 by 24, set 6 teeth on H, and 6 teeth two rows above it. They're apart, but the hand fills the gap in the color of a glint. In puzzle 10, with 6 teeth on M and 12 two rows above, the hand covers a real mesh in the same way. The tests of rule 3 measure such gaps on boards with no hands.
4. **`u` after a flip leaves the working layer where the flip put it.** After Space, `f` and `u`, the gear is at the back and the working layer is the front. Undo is like that after any change, but the ticket says that one `u` takes back "a whole flip".
5. **A flip that wouldn't fit is refused.** That's the open question in NOTES.md. In puzzle 1, Space, → twice, Tab, Space and `f` gives the reason, as it says.

### What I tried
- 7,800 random moves in the built program, on all twelve puzzles, against a separate model with measured distances and exact fractions. They included 651 flips, 408 refused flips, 649 jammed screens and 88 new best trains. What each hand gets, the number of axles marked ✗, the tray, the layer, the best train and the final save all agreed.
- Saves that were doubled, edited, reformatted or another program's JSON. Saves reached by links, including a dangling one and a loop, and a folder, a pipe, a device or an odd name as the save. No home folder, a removed lock with a second game, five signals, a closed terminal, and the program piped into itself.
- Resizing from 1 by 1 to 500 by 24 and 80 by 200 while the drive ran, a screen of 600 by 170, keys while the help was open, pasted text, unknown keys, fewer colors, and 6,000 flips in one puzzle.
- Not tried: a save or folder that the player may not write, since I ran as root.

## 2027-01-07, second review, of a6e51d9
Two small bugs, both seen in the built program. I found no wrong jam, red gear or save in ordinary play, and no panic.

### Bug: the held gear's outline can make meshed gears look apart
- **Input.** In a new game at 80 by 24, press `n` three times, Space, ↑ twice, `2` and Space. That meshes 12 teeth with the 6 on puzzle 4's drive, and they glint. Now press `3`.
- **Right answer.** The two still look meshed. NOTES.md's rule 3 says that gears that look apart are apart, and README.md says that meshed teeth glint unless both are red. NOTES.md lets only other gears hide a mesh.
- **What it did.** The teeth where they meet were wiped out, with the glint. Four rows of dots lay between the gears, blank but for the thin outline, while the message said "↺ ccw 3/2 rpm". The glint stayed away with the drive running. It's common: on partly built solutions at 80 by 24, 984 choices of cursor and held gear near the train took away a glint 104 times. This input keeps its glint at 100 by 30, but others lose theirs there too.

### Bug: a game that's suspended during a save stays behind, and a kill then loses the change
- **Input.** Run the game from a shell, on a disk that takes 100 ms for each sync (I used `strace -e inject=fsync,fdatasync:delay_exit=100000`). Press Space, → three times and Space, and wait. Press `g`, and Ctrl-Z 50 ms later. Wait three seconds, and run `kill -9 %1`.
- **Right answer.** The save has puzzle 1's ✓ and best train. Rule 10 says that a kill leaves it at most a second behind, and README.md excuses only a disk that takes over half a second.
- **What it did.** It showed "Solved!", and the save had neither, before the kill or after. This is rare. Nothing was lost with half a second between the keys. On a fast disk, it happened only when both keys came together, and then `fg`, a plain `kill` or closing the terminal still saved the win.

### For the owner to decide
I saw each of these. All are deliberate, at least in part.
1. **A stack of two equal gears on D, S, M or H looks like one gear.** The letter takes the place of `◉`, and the working layer hides the other gear and its meshes. Puzzle 6 is solved with such a stack. Set gears at the back on D and S, and at the front on D and M: S turns, with nothing to be seen that drives it until Tab is pressed.
2. **The cursor can hide a green `+`, with no outline to stand in for it.** In puzzle 6, set a gear at the front on D and one at the back on M, and press Tab with the cursor on M. The held gear would mesh there, but nothing says so. The test of `+` leaves out the cursor's peg because "the outline is green there instead".
3. **A letter or a hub can cover a glint.** In puzzle 8, 12 teeth at the back on each side of D mesh right under its letter, and don't glint.
4. **What `b` or `c` replaces is gone for good on quitting.** Solve puzzle 1, start a different train, press `b` and `q`, and start again: "There's nothing to undo." NOTES.md says so, but README.md says only that `u` takes `b` back.

### What I tried
- 4,200 screens of random trains in the built program, on all twelve puzzles, from 80 by 24 to about 160 by 50, with 970 of them jammed. Against a separate model, each ✗ was on the right peg, and so was each `+` but those under the cursor. No hand was hidden at twelve. Of 4,819 meshes on the working layer, 24 had no glint, for the reasons above.
- File permissions, which the last review left out, by running the game without root's right to ignore them. A read-only or unreadable save or folder, a lock that it may not open, a save or folder made writable during play, and a limit on file size. Each was refused or shown as "not saved", exited 1 unless it was mended, and left the save whole.
- Ctrl-Z followed by `fg`, `bg`, a second game, a kill or a closed terminal. Keys sent in one burst around `q`, `?`, Esc and Ctrl-C. Hard links, a lock file with contents, and `-`, an empty name, a trailing slash and very long names for `--save`.
- Speed: the last puzzle keeps 25 frames a second at 320 by 90, and at 80 by 24 with 4,000 changes to undo.
