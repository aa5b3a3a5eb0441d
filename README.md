# Pegboard Clockwork
Pegboard Clockwork is a puzzle for the terminal. You mesh and stack a tray of gears so that every clock hand turns at the right speed and in the right direction. The twelve boards go from a simple reversal to seconds, minutes and hours routed around posts.

## Solve the first puzzle
You need a terminal of at least 80 by 24 whose font has braille characters, and the board grows with it. These commands build the game and start a trial that saves nothing.

    stet build
    tmp/main --no-save

`D` is the drive, which turns clockwise at 6 rpm. `S` is a hand, and the panel says that it needs 6 rpm the other way.

1. Press Space to set a gear on `D`.
2. Press → three times to reach `S`. The line below the board says "Here, 18 teeth at the back would mesh with 1 gear."
3. Press Space to set the second gear, and `g` to start the drive. The line says "Solved! Every hand keeps time. Press n for the next puzzle."

Press `q` to quit, and run `tmp/main` by itself to play a game that's kept.

| Key | What it does |
|-|-|
| Arrows, or `h` `j` `k` `l` | Move among the pegs |
| `1` to `5` | Pick a gear of 6, 12, 18, 24 or 30 teeth |
| Space or Enter | Set it down, or stack it on the gear that's there |
| `x` or Backspace | Lift a gear off |
| `f` | Flip a gear or a stack between the layers, or change nothing if it wouldn't fit |
| Tab | Switch between the back layer and the front |
| `g` | Start or stop the drive |
| `+` `-` | Change the time-lapse, to watch a slow hand |
| `u`, `c` | Undo the last change to the gears, or clear the board |
| `b` | Bring back your best train, the smallest that has won this puzzle |
| `n`, `p` | Open the next puzzle, or the previous one |
| `?`, `q` | Show the help, or quit |

## Read the board
The hands `S`, `M` and `H` are pink until they get what they need, and then green. With the cursor on one, you also see how long its turn should take. Brass gears are at the back and blue ones in front, and the layer that you're not working on is dim. Gears mesh only on their own layer, and glint white where they do, unless both are red in a jam. `◉` is two gears on one axle, and a gray block is a post that no gear may touch. A green `+` marks each peg where the gear that you hold would mesh.

Teeth that are too fast for your terminal blur into a band, and spokes and hands vanish, but the arrow on a hub still gives the direction. The picture has these limits:
- A letter, a hub or the cursor may cover a glint, a `+` or a `◉`, and a `+` may cover a glint on the other layer.
- A ring of gears whose speeds agree turns even if its teeth have to be drawn overlapping.
- If a key stops the train or moves a gear just as a late frame is drawn, that one frame can be sharp. The game also can't know of frames that a terminal takes and doesn't show.

## Saving
Each puzzle's gears, ✓ and best train are saved as they change, and so is which puzzle is open. The save is `.pegboard-clockwork` in your home folder, or the file that `--save PATH` names. An empty `.lock` file stays beside it, and blocks nothing once its game has ended.

- If the save is damaged, or another game is using it, the program says so, leaves it alone and exits with 1.
- If saving fails, play goes on with "not saved" on the screen, and a kill would lose that work. The next change, Ctrl-Z and quitting each try again, as they do if the save is removed. Quitting exits with 1 if it still can't save.
- If something else changes the save, the game leaves it alone, and your next change fails to save. With no further change, quitting exits with 0, even if the game had saved work there. An outside change in the instant before the game replaces the file is lost.
- Ctrl-Z saves before it suspends the game, and suspends it even if that fails. A stop sent from outside, as by `kill -STOP` or `kill -TSTP`, doesn't wait for the save.
- A disk that takes over half a second for one save can leave it more than a second behind.

## What's proved
The proofs are about the game's rules and state, and not its keys or its screen. They take on trust the geometry that says when gears mesh, overlap, graze or touch a post or the edge. A fraction that overflows stops the move, and never gives a wrong answer.

- **Motion.** The speeds follow exactly from the tooth counts, and no axle turns unless it's forced to. A board jams exactly when its axles can't turn together, and is solved exactly when it turns and gives every hand what it needs. While the train runs, time turns each axle by its speed times the time-lapse, and changes nothing else. No action moves an axle, except that a change of puzzle puts it back to twelve.
- **Gears.** Each gear is in the tray or on the board. A gear in the tray is refused exactly when it wouldn't fit. Two gears fit the same way from either side, and never touch across layers. The pegs chosen for a `+` are exactly those where the held gear would fit and mesh on this layer.
- **Actions.** Each action changes the gears just as the table above says, and undo takes back one change at a time. A flip leaves the tray and the other pegs alone, and the working layer follows only a lone gear. The drive starts only when it's asked to, and stops when it's asked to or the puzzle changes. Next and previous go one puzzle along. No action changes a goal, a tray's supply or a puzzle that isn't open.
- **Progress.** A puzzle earns its ✓ exactly when the drive runs its solved board, and never loses it. Its best train solves it, and is replaced exactly when a smaller one wins.
- **Saves.** The text of a save has exactly the game's gears, best trains and open puzzle, and reads back the same. A restored game has just those, with the drive stopped and nothing to undo, and each board could have been built from its tray. A run that refuses a save exits with 1, and never saves.

## What's only tested
- The geometry is compared with measured distances, and the blame for a jam with a walk around every loop of random trains.
- Every puzzle is solved from its tray, key by key. The other keys, the panel and the messages are tested too.
- The picture is measured from its dots, on terminals of up to 400 by 120. Gears look meshed only if they are, everything turns as the train does, nothing seems to turn backward, the right gears are red, and each mark can be read. That also covers measuring the time, and working out an angle from it.
- That your work comes back isn't proved from end to end. Tests check that a good save is accepted and a damaged one refused. They run the whole program with kills, power cuts, signals, Ctrl-Z, a bad disk, a second game and outside changes to the save.

## The code
`.ci/run` runs the proofs and the tests. NOTES.md has the rules that must always hold.

| In src/ | What it has |
|-|-|
| geometry, speed, train | How gears fit, exact fractions, and how motion spreads or jams |
| puzzle, catalog, board, proofs/board | The puzzles, the gears set down on one, and lemmas for a flip |
| game, game_saves, game_specs | Play, the checking of a loaded save, and the terms of their claims |
| workshop, save_file, saver, autosave | What's saved, its file and lock, loading and saving, and the task that saves during play |
| pose, dots, canvas, palette, picture | The drawing of the board |
| time_lapse, blur | How fast the picture runs, and what's too fast to see |
| panel, help, view, main | The rest of the screen, the keys and the terminal |

A module's tests are beside it, and meshes.tests, motion.tests and jam.tests each cover one rule about the picture. main.tests and program_saving.tests run the whole program, and test/run.stet runs the built one. Among the helpers, fixtures and solutions have gears, playing sets up games, player presses keys, and sight and snapshot measure the screen.
