# Rolling Paint Cube

A puzzle for the terminal. Roll a cube that lifts and lays down paint, and make the floor match the pattern in as few moves as you can.

    stet build
    tmp/main

It needs a UTF-8 terminal of at least 80×14 or 54×22. The floor grows to fill a larger one. Whether the pictures show depends only on the window's size and the floor's. While the window is too small for them, the arrows, undo, restart, Tab, h, s and Space do nothing.

## How to play
Each arrow key tips the cube onto the next tile, and the face that lands swaps paint with that tile. You win when the floor matches the pattern, wherever the cube ends up. Par is the fewest moves that it can be done in.

| Key | What it does |
|-|-|
| ← ↑ ↓ → | Roll the cube |
| u or Backspace | Undo a move |
| r | Restart this puzzle |
| Tab | Move the start to the next bare tile, while Moves is 0 |
| h | Give a hint |
| s | Open the par route, or go back to your own game |
| n | Deal another at this level |
| p | Bring back the previous puzzle, as you left it |
| Enter | Go on to the next level, once the floor is finished |
| 1 to 9 | Choose a level |
| q | Quit |

A terminal sends some keys, such as the arrows, as several bytes. If those arrive more than about 50 ms apart, as on a poor remote connection, the key may be lost or taken for another.

Tab goes through the bare tiles in reading order, and changes no paint. The tile that you choose is that puzzle's start from then on, and par, the hints and the route are worked out from it. Any help that you've had with the puzzle still counts.

Each deal sets the puzzle in hand aside, at the front of a line of up to nine. If the line was full, it drops the puzzle nearest its back that isn't in progress. A puzzle is in progress when your Moves is above 0 and your floor isn't finished, whatever help you've had or start you've chosen. If all nine are in progress, the one at the back is dropped, and that game is lost.

p brings back the puzzle at the front of the line and puts the one in hand at the back, so pressing it again and again visits them all. The line lasts until you quit.

A par route is any route that wins in par. If your moves begin one, h names the next roll, and otherwise it says how many moves to undo. s shows a whole par route from the start and leaves your own game alone: Space steps forward, u or Backspace steps back, and r returns to move 0. A win says what help you had with that puzzle, and is "Perfect!" only with none. The route counts as help once you step forward.

The paints are ▲ red, ≈ blue and ● yellow, so the game plays as well without color. On the floor, the cube is the box with double lines, seen from above. Beside it, it's unfolded around its base, and each arrow marks the face that its key will bring down:

            ┌───────┐
            │↑    ▲ │      Press ↑, and the red paint lands.
    ┌───────┼───────┼───────┬───────┐
    │←      │base   │→      │top  ● │
    └───────┼───────┼───────┴───────┘
            │↓      │      Roll twice the same way, and the yellow does.
            └───────┘

The levels go from one color on a 3×3 floor with a par of 4, to three colors on a 4×4 floor with a par of 13 or 14. From another start, par may be lower or higher. A deal never gives the puzzle that it replaces, even in other paints, but it may give that puzzle mirrored or turned, or one from earlier.

## What's proved
The proofs are about the game's rules, and three gaps apply to them all:
- A key's name below stands for its action. That the key sets off that action is only tested.
- What's drawn on the screen is only tested, including the par, the moves and a hint's words.
- A rule holds when its action finishes. Rolling, undo, restart and p are proved never to panic (stop on an internal error). For the other actions, that's only tested, and so is all speed.

The cube (src/cube.stet, src/board.stet, src/game.stet):
- The faces turn as a real cube's do.
- A roll swaps the paint of the landing face and its tile, and changes no other paint. No paint is made or lost.
- A roll is refused only at the floor's edge, or once you've won.
- The floor and the cube are always what your counted moves have made of the puzzle. Undo takes back just the last move, and restart all of them.
- You win exactly when the floor matches the pattern.

Puzzles and par (src/search.stet, src/puzzle.stet, src/deal.stet, src/app.stet):
- Every puzzle can be solved in par, can't be solved in fewer moves, and isn't solved already. The cube starts clean on a bare tile.
- A newly dealt puzzle has its level's size and a par in its level's range. Its pattern is symmetric, and its floor has just the pattern's paints.
- A deal never gives both the floor and the pattern that it replaces, even with the paints renamed, wherever the cube starts.
- A deal can't run forever. That it finds a puzzle before it gives up is only tested.
- Play starts at level 1. Enter works only on a finished floor with the route closed. It deals the next level, or level 9 again.

Choosing the start (src/floor.stet, src/puzzle.stet, src/game.stet):
- Tab sets the cube on the next bare tile in reading order, and makes that the start. It does nothing while Moves is above 0 or the route is open.
- Tab changes no paint, and counts as neither a move nor help.
- A puzzle can be solved from every bare tile, and par is the true fewest moves from the one that you choose. The search for that par can't run forever.

The line (src/app.stet):
- The line starts empty, and never has more than nine puzzles. A deal puts the puzzle in hand at its front, and the rest keep their order.
- A deal drops a puzzle only from a full line, and then just one: the one nearest the back that isn't in progress, or the one at the back if all nine are.
- p brings back the puzzle at the front as you left it, with its level, start, par, moves and help, but with no hint showing and the route closed.
- p puts the puzzle in hand at the back. It never loses, repeats or changes a puzzle.

Hints and the route (src/hint.stet, src/game.stet, src/view.stet):
- A hint names the first of ← ↑ ↓ → that keeps to a par route, with the moves to go. If you've left every par route, it gives the fewest undos that get back on one. That the search for a hint ends is only tested.
- Doing as each hint says wins in exactly par, and only the first hint can be to undo.
- A hint is never out of date. It goes when a move is made or taken back, or when Tab takes the cube to another tile.
- The route wins in par, and is the one that following the hints from the start gives. Each step of it has the floor and the cube that its moves so far would leave.
- Hints and the route never change your own floor, cube or moves.
- Each hint is counted once, and the route counts from the first step forward. A newly dealt puzzle has no help, and rolling, undo and restart keep the count.
- A win is judged by all the help before it, and by none after. Its message begins with "Perfect!" exactly when you won in par with no help.

The window (src/layout.stet, src/view.stet):
- The three pictures are given places that don't overlap, inside the space that's left for them. Working out that space from the window, the header and the help is only tested.
- You can't roll, undo, restart, move the start, get a hint or step the route forward unless places have been found for the pictures. That they're found just when your puzzle shows in the window is only tested.

## What's only tested
- That a deal finds a puzzle, with its level's number of colors. It gives up after 60 patterns, and the tests expect at least a third of each level's patterns to give a new puzzle. So a level whose par is out of reach fails the tests.
- That a deal takes no wait. test/run.stet plays 50 puzzles in the built program by reading its screen, and fails if a deal averages over 250 ms. Measured by hand, the slowest of 1,000 deals at level 9 took under 0.1 s.
- That a hint takes no wait. The same script follows the hints back from over 1,000 moves at level 9, with the same limit. Measured by hand, the slowest of 16,000 hints there, from all the starts, took about 55 ms.
- That Tab takes no wait. The script tries every start of ten level 9 puzzles, with the same limit. Measured by hand at level 9, Tab takes 3 ms on average, and under 60 ms for 999 starts in 1,000. The slowest of 120,000 took about 0.3 s.
- All that's drawn. src/reader.tests reads a screen by its lines, marks and colors alone. It reads back all 4,096 cubes on each tile of the smallest 4×4 floor and unfolded, and a few on larger tiles.
- The keys. After each key of a generated game, the pictures, the header and the status line are compared with a separate, plain model (src/model.tests), in five sizes of window, and with the keys sent in the ways that different terminals send them. Those games include Tab, p, h, s and Space, with the line and the help kept separately. Rolls, and par and hints for short routes, are compared with that model too.
- That the pictures fit in 80×14 and 54×22, that a window that's too small says so, that the pictures need the same room in play, on the route and after a win, that h, s and the route's keys are named, that Tab is named just while it works, and that p is named while there's a puzzle to bring back.
- That paused keys aren't kept for later, that the others still work, and that keys which arrive together, or right after a resize, are each judged in their turn.
- That each run deals fresh puzzles, the exit codes, and that the terminal is put back.

## What's checked as it runs
Dealing, Tab, hints and drawing aren't proved never to panic. Their indexes and sums that aren't proved safe are checked on every call. A panic there puts the game back as it was before that key, or ends the program if it's in the first deal.
