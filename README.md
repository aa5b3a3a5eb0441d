# Pegboard Clockwork
A puzzle for the terminal. Mesh and stack a tray of gears so that every clock hand turns at the right speed and in the right direction. The twelve boards go from a simple reversal to seconds, minutes and hours routed around blocked pegs.

    stet build
    tmp/main

It needs a terminal of at least 80 by 24 whose font has braille characters, and the board grows with the terminal. To solve the first puzzle, press Space, → three times, Space and `g`.

| Key | What it does |
|-|-|
| Arrows, or `h` `j` `k` `l` | Move among the pegs |
| `1` to `5` | Pick a gear of 6, 12, 18, 24 or 30 teeth |
| Space or Enter | Set it down, or stack it on the gear that's there |
| `x` or Backspace | Lift a gear off |
| `f` | Flip a gear to the other layer, or turn a stack over, if it fits that way |
| Tab | Switch between the back layer and the front |
| `g` | Start or stop the drive |
| `+` `-` | Change the time-lapse, to watch a slow hand |
| `u`, `c` | Undo, clear the board |
| `b` | Bring back your best train for this puzzle |
| `n`, `p` | Next puzzle, previous puzzle |
| `?`, `q` | Help, quit |

`D` is the drive, and `S`, `M` and `H` are the hands. Brass gears are at the back and blue ones in front, and the layer that you're not working on is dim. Gears mesh only on their own layer, and their teeth glint white where they do, unless both are red in a jam. A hand is pink until it gets what it needs, and then green. `◉` is a stack of two on one axle, and a gray block is a post that no gear may touch. A green `+`, on a peg or beside its letter or hub, marks each one where the gear that you hold would mesh. Teeth that are too fast for your terminal's frames blur into a band, and spokes and hands that are too fast vanish, but the arrow on a hub still gives the direction. A letter, a hub or the cursor may cover a glint, a `+` or a `◉`, and a `+` may cover a glint on the other layer. With the cursor on a hand, the line below the board gives the time that its turn should take.

## Your workshop
Each puzzle's gears, ✓ and best train are saved as they change, and so is which puzzle is open. The best train is the one with the fewest gears that has won. `b` puts it back on the board, and `u` takes that back.

| Option | What it does |
|-|-|
| `--save PATH` | Keep the workshop there, and not in `.pegboard-clockwork` in your home folder |
| `--no-save` | Start a new game, and read and write nothing |

If the save is damaged, or another game is using it, the program says so, leaves it alone and exits with 1. If saving fails, play goes on, and the screen shows "not saved" until a later change is saved. A kill loses what's shown as "not saved". Ctrl-Z and quitting try once more, and quitting exits with 1 if that fails too. An empty file whose name ends in `.lock` stays beside the save, and blocks nothing once its game has ended.

If something else changes the save during play, the game leaves it alone and plays on. It shows "not saved" from your next change, and quitting then gives the reason and exits with 1. With no further change, quitting exits with 0, even if the game had saved work there. A save that's removed is written again at the next change, at Ctrl-Z or on quitting. The game looks just before it replaces the file, so a change in the instant between the two can't be noticed, and is lost.

Ctrl-Z saves every change before it gives you your shell back. If that fails, the game is still suspended, and shows "not saved" when you come back. A stop that's sent from outside the game, as by `kill -STOP` or `kill -TSTP`, doesn't wait, so the save can be behind until the game goes on.

## What's proved
The proofs are about the game's rules and state. None is about which key does what, or about anything that's shown on the screen. They also take on trust the geometry that says when gears mesh, overlap, graze or touch a post or the edge, which is only tested.

These hold for any gears on any board, unless a fraction overflows, which stops the move and never gives a wrong answer.
- The speeds that a board works out are exact. The drive has its own speed, and any two meshed gears that it turns pass the same number of teeth a minute, in opposite directions. No axle turns unless it's forced to.
- A board jams only when its axles have no way to turn together, and always then.
- A board is solved exactly when its train can turn and gives every hand what it needs, however the gears are arranged.
- A board never has more gears of a size than its tray gave, and the rest are in the tray.
- No gear overlaps or grazes another on its layer, touches a post or hangs over the edge, and a gear that's in the tray is refused for no other reason.

These hold for any action in any state of the game.
- Setting down adds just the held gear at the cursor, unless the board refuses it. Lifting takes off just the gear at the cursor, or from a stack, the one on the layer being worked on. Clearing takes them all. `b` replaces them with the best train, unless there's none or it's already on the board. Nothing else but a flip or undo changes the gears.
- A flip moves each gear at the cursor to its other layer, unless one would overlap or graze a gear there, and then it moves none. It never changes the tray, the gears on any other peg, the cursor or the held size. The working layer follows a lone gear that's flipped, and otherwise stays.
- Undo puts the gears back as they were before the last change to them, and the next undo goes back another step. A whole flip is one change, and a flip that leaves the same gears isn't a change.
- No action changes a puzzle's tray or goal, or anything of a puzzle that isn't open.
- In a new game, a puzzle starts without its ✓. It earns it exactly when the drive runs its solved board, and never loses it.
- A puzzle has a best train exactly when it has its ✓. That train solves it from its tray, and is replaced exactly when the drive runs a solved board with fewer gears.
- The drive is stopped at first, starts only when it's asked to, and stops when it's asked to or the puzzle changes. Next and previous go one puzzle along, and wrap around.
- While the drive runs unjammed, each axle turns by its own speed times the time-lapse. Nothing else moves it, except that a change of puzzle puts it back to twelve. Time passing changes nothing else. Measuring the time, and working out an angle from it, are only tested.
- The pegs chosen for a green `+` are exactly those where the held gear could be set down on this layer and would mesh.

These hold for any save.
- The text that's made for a save has exactly the game's gears, best trains and open puzzle, and reads back the same.
- A game that's restored from a save has exactly what the save holds, with the drive stopped and nothing to undo. Each of its boards could have been built from the tray, and each best train solves its puzzle.
- A run that refuses a save exits with 1, and never saves.

That your work comes back isn't proved from end to end. It's only tested that the save is written and found again, that a good one is accepted, and that a damaged one is refused and not taken for a new game.

## What's only tested
- The geometry that those proofs rest on, which says when gears mesh, overlap, graze or touch a post or the edge. Each is compared with measured distances, for every size of gear. It's proved only that two gears fit the same way from either side, and never across layers.
- That gears look as they behave. This is measured from the dots of the finished picture, for each way that two gears can lie close together with no hand over them, at several scales, and at random sizes up to 400 by 120.
  - Meshed gears that aren't red have at most one blank dot between them, a tooth faces a gap, and they glint. Other gears on the layer have at least two blank dots between them, and don't glint.
  - A gear on the other layer never touches the teeth of one on this layer.
  - A tooth faces a gap at each mesh of each solution. In a ring on one layer, that isn't always possible, and the ring still turns.
- That the outline and the hands leave each mesh its teeth and its glint, and can still be seen. Pictures of random trains are compared with and without them. Neither has the color of a glint, even with 16 colors.
- That the picture turns as the train does. Teeth and hands are measured against the exact speeds in each solution, and spokes and hub arrows on samples. A hand is also timed on the whole screen, against the speed and the time-lapse that the panel shows, with frames up to a second apart. Moving a gear makes no hand jump.
- That whatever would seem to turn backward is blurred. Teeth, spokes and hands are followed on the whole screen, with random gaps of 40 ms to a second between frames, and a script leaves the built program's terminal stuck for longer. The game can't know of frames that a terminal takes and doesn't show. And if a key stops the train or moves a gear just as a late frame is drawn, that one frame can be sharp where it would have been blurred.
- Which gears are to blame for a jam. That's compared with a walk around every loop of random trains, and the red in the picture is compared with it, on both layers and under other gears.
- That each green `+`, letter and label can be read in the picture, while each solution is being built.
- That the panel and the message below the board give the true speeds and state, for random trains.
- That every puzzle can be solved with its tray. The tests play a solution to each, key by key.
- That a save which came from play is accepted, and that a damaged one is refused with its name and its trouble.
- That changes reach the disk. The real `main` runs on a simulated machine with kills, power cuts, signals, a full, failing or slow disk, and a second game. A script also kills the built program. A disk that takes over half a second for one save can leave it more than a second behind.
- That a save which something else has changed is left alone, and a removed one is written again, in random mixes of those with play and a failing disk, and with a change at each step of a save.
- That the save has every change when Ctrl-Z suspends the game, for random keys on a fake terminal and a slow disk.
- The time shown for a hand's turn, that every hand fits all the way round, that the held gear's outline hides none of a hand, and which pegs a gear hides.
- The keys, as a terminal sends them, and how they move the cursor and choose the held gear, the layer and the time-lapse, apart from what's proved of a flip.

## The code
| In src/ | What it has |
|-|-|
| geometry, speed, train | The pegs and how gears fit, exact fractions, and how motion spreads or jams |
| puzzle, catalog, board | What a puzzle is, the twelve of them, and the gears set down on one |
| proofs/board | Lemmas for the proof of a flip |
| game, time_lapse | The state of play, and each action |
| workshop, save_file, saver, autosave | What's saved, its file and lock, loading and saving it, and the task that saves during play |
| pose, dots, canvas, palette, picture | The drawing of the board |
| blur | How fast the terminal takes frames, which decides what's blurred |
| panel, help, view, main | The rest of the screen, the keys and the terminal |

The tests share a few helpers: fixtures and solutions have gears, playing sets up games, sight reads a frame back as cells and dots, and snapshot measures the gears in those.
