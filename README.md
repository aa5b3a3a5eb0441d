# Pegboard Clockwork
A puzzle for the terminal. Mesh and stack a tray of gears so that every clock hand turns at the right speed and in the right direction. The twelve boards go from a simple reversal to seconds, minutes and hours routed around blocked pegs.

    stet build
    tmp/main

It needs a terminal of at least 80 by 24 whose font has braille characters, and the board grows with the terminal. To solve the first puzzle, press Space, → three times, Space and `g`.

| Key | What it does |
|-|-|
| Arrows, or `h` `j` `k` `l` | Move among the pegs |
| `1` to `5` | Pick a gear of 6, 12, 18, 24 or 30 teeth |
| Space or Enter | Set it down, or stack it on the gear that's there |
| `x` or Backspace | Lift a gear off |
| Tab | Switch between the back layer and the front |
| `g` | Start or stop the drive |
| `+` `-` | Change the time-lapse, to watch a slow hand |
| `u`, `c` | Undo, clear the board |
| `n`, `p` | Next puzzle, previous puzzle |
| `?`, `q` | Help, quit |

`D` is the drive, and `S`, `M` and `H` are the hands. Brass gears are at the back and blue ones in front, and the layer that you're not working on is dim. Gears mesh only on their own layer, and their teeth glint white where they do. `◉` is a stack of two on one axle, and a gray block is a post that no gear may touch. A green `+` marks each peg where the gear that you hold would mesh.

## What's proved
These hold for any gears on any board, unless a fraction overflows, which stops the move and never gives a wrong answer.
- The speeds that a board works out are exact. The drive has its own speed, and any two meshed gears that it turns pass the same number of teeth a minute, in opposite directions. No axle turns unless it's forced to.
- A board jams only when its axles have no way to turn together, and always then.
- A board is solved exactly when its train can turn and gives every hand what it needs, however the gears are arranged.
- A board never has more gears of a size than its tray gave, and the rest are in the tray.
- No gear overlaps or grazes another on its layer, touches a post or hangs over the edge, and a gear that's in the tray is refused for no other reason.

## What's only tested
- The geometry that those proofs rest on, which says when gears mesh, overlap, graze or touch a post or the edge. The first three are compared with measured distances for every pair of sizes.
- That gears look as they behave. On the smallest screen, the teeth of meshed gears touch, and other gears on the layer have blank dots between them. A tooth faces a gap at each mesh of each puzzle's solution.
- Which gears are lit red. That's compared with a walk around every loop of random trains.
- That every puzzle can be solved with its tray. The tests play a solution to each, key by key.
- The keys, undo, the animation and all that the screen shows.

## The code
| In src/ | What it has |
|-|-|
| geometry, speed, train | The pegs and how gears fit, exact fractions, and how motion spreads or jams |
| puzzle, catalog, board | What a puzzle is, the twelve of them, and the gears set down on one |
| game, time_lapse | The state of play, and each action |
| pose, dots, canvas, palette, picture | The drawing of the board |
| panel, help, view, main | The rest of the screen, the keys and the terminal |
