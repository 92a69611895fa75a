# Rolling Paint Cube

This is a puzzle for the terminal, short enough to finish between two train stops. You roll a cube that lifts and lays down paint, and try to make the floor match a pattern in as few moves as you can.

```text
 Rolling Paint Cube                           Level 1   Moves 0   Par 4
 h hint  s par route  Tab move start
 Floor                                  Pattern
┌───────────┬───────────┬───────────┐  ┌───┬───┬───┐
│  ╔═════╗  │ ● ● ● ● ● │           │  │   │   │ ● │
│  ║     ║  │ ● ● ● ● ● │           │  ├───┼───┼───┤
│  ║     ║  │ ● ● ● ● ● │           │  │   │   │   │
│  ╚═════╝  │ ● ● ● ● ● │           │  ├───┼───┼───┤
├───────────┼───────────┼───────────┤  │ ● │   │   │
│           │           │           │  └───┴───┴───┘
│           │           │           │
│           │           │           │   Cube, unfolded
│           │           │           │          ┌───────┐
├───────────┼───────────┼───────────┤          │↑      │
│ ● ● ● ● ● │           │           │  ┌───────┼───────┼───────┬───────┐
│ ● ● ● ● ● │           │           │  │←      │base   │→      │top    │
│ ● ● ● ● ● │           │           │  └───────┼───────┼───────┴───────┘
│ ● ● ● ● ● │           │           │          │↓      │
└───────────┴───────────┴───────────┘          └───────┘

             The face that lands swaps paint with its tile.
         ←↑↓→ roll  u undo  r restart  n new  1-9 level  q quit
```

The cube is the box with double lines, seen from above. Each arrow key tips it onto the next tile, and the face that lands swaps paint with that tile. You win when the floor matches the pattern, wherever the cube ends up. Par is the fewest moves that it can be done in.

On this screen, → lifts the yellow paint beside the cube. Then ↓ and → carry it along, and ↑ lays it in the top right corner, which wins in par.

## Your first game
You need the Stet toolchain, and a UTF-8 terminal of at least 80×14 or 54×22. Build the game and start it:

    stet build
    tmp/main

The deals are random, so your floor will probably differ from the one above. These steps work on any first deal:

1. Press h. The line under the pictures names an arrow, as in `Hint: roll →. 4 moves to go.`
2. Press the arrow that your hint names, and watch where the paint goes.
3. Do both three more times. The line now says `Solved in 4 moves, which is par, with 4 hints.`
4. Press Enter for level 2, and try that one on your own. Press q when you want to quit.

## Reading the cube
The paints are ▲ red, ≈ blue and ● yellow, so the game plays as well without color. To let you plan, the cube is also shown unfolded around its base. Each arrow marks the face that its key will bring down:

            ┌───────┐
            │↑    ▲ │      Press ↑, and the red paint lands.
    ┌───────┼───────┼───────┬───────┐
    │←      │base   │→      │top  ● │
    └───────┼───────┼───────┴───────┘
            │↓      │      Roll twice the same way, and the yellow does.
            └───────┘

## The keys
| Key | What it does |
|-|-|
| ← ↑ ↓ → | Roll the cube |
| u or Backspace | Undo a move |
| r | Restart this puzzle |
| Tab | Move the start to the next bare tile, while Moves is 0 |
| h | Give a hint |
| s | Open the par route, or go back to your own game |
| n | Deal another at this level |
| p | Bring back the previous puzzle, as you left it |
| Enter | Go on to the next level, once the floor is finished |
| 1 to 9 | Choose a level |
| q | Quit |

## More about play
**Levels.** They go from one color on a 3×3 floor with a par of 4, to three colors on a 4×4 floor with a par of 13 or 14. A deal never gives the puzzle that it replaces, even in other paints, but it may give that puzzle mirrored or turned, or one from earlier.

**Help.** A par route is any route that wins in par. If your moves begin one, h names the next roll, and otherwise it says how many moves to undo. Pressing s shows a whole par route from the start, and leaves your own game alone. There, Space steps forward, u or Backspace steps back, and r returns to move 0. Each hint counts as help, and so does the route once you step forward. A win says what help you had with that puzzle, and is "Perfect!" only with none.

**Choosing the start.** Tab goes around the bare tiles in reading order. The tile that you choose is that puzzle's start from then on, and par, the hints and the route are worked out from it. So par may be lower or higher than the level's, and a win in that par can still be "Perfect!".

**The line.** Each deal sets the puzzle in hand aside, at the front of a line of up to nine that lasts until you quit. Pressing p brings back the one at the front and puts the one in hand at the back, so pressing it again and again visits them all.

If the line is full, a deal drops the puzzle nearest its back that isn't in progress. A puzzle is in progress when your Moves is above 0 and your floor isn't finished, whatever help you've had or start you've chosen. If all nine are in progress, the one at the back is dropped, and that game is lost.

**The terminal.** The floor grows to fill a larger window. Whether the pictures show depends only on the window's size and the floor's. While the window is too small for them, the arrows, undo, restart, Tab, h, s and Space do nothing, and the other keys work as usual.

A terminal sends some keys, such as the arrows, as several bytes. If those arrive more than about 50 ms apart, as on a poor remote connection, the key may be lost or taken for another.

## What's proved
`stet prove --thorough` proves the rules below. Each is about an action that has finished, and a key's name stands for its action.

- **Rolling.** The faces turn as a real cube's do, and a roll swaps just the paint of the landing face and its tile. A roll is refused only at the edge or after a win. Undo takes back one move, and restart all of them.
- **Winning.** You win exactly when the floor matches the pattern. The win is "Perfect!" exactly when it's in par, with no help before it.
- **Par.** Every puzzle starts unsolved, and can be solved from each bare tile. Par is the true fewest moves from the start.
- **Dealing.** A new puzzle has its level's size and par, a symmetric pattern, and just that pattern's paints on its floor. It's never the one that it replaces, even in other paints.
- **Tab.** It moves the start to the next bare tile, only while Moves is 0. It changes no paint, and is neither a move nor help.
- **The line.** It keeps and drops puzzles as described above, and p never loses, repeats or changes one.
- **Help.** The route wins in par, and so does following the hints, with the fewest undos. Each hint is counted once, and the route from its first step. Neither changes your floor, cube or moves.
- **The window.** The pictures get places that don't overlap, inside the space left for them. Without such places you can't roll, undo, restart, move the start or get help. Working out that space, and finding places whenever the pictures fit, are only tested.

## What's only tested
`stet test --thorough --scripts` tests the rest.

- **The keys and the screen.** No proof says which key sets off which action, or what's drawn. Tests play generated games, and compare the screen with a separate, plain model after each key. Others try windows of many sizes, the exit codes, and that the terminal is put back.
- **Finding a puzzle or a hint.** A deal gives up after 60 patterns, and the tests expect at least a third of each level's patterns to give a new puzzle. They also check a puzzle's number of colors, that each run deals fresh puzzles, and that the search for a hint ends.
- **Speed.** test/run.stet plays the built program, and fails if a deal, a hint or Tab averages over 250 ms. Measured by hand at level 9, the slowest of 1,000 deals took under 0.1 s, of 16,000 hints about 55 ms, and of 120,000 Tabs about 0.3 s. Tab took 3 ms on average, and under 60 ms 999 times in 1,000.
- **Internal errors.** Rolling, undo, restart and p are proved never to stop on one, but the other actions and the drawing aren't. Any index or sum there that isn't proved safe is checked on every call. A failed check puts the game back as it was before that key, or ends the program if it's in the first deal.
