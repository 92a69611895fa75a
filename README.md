# Rolling Paint Cube

A puzzle for the terminal. Roll a cube that lifts and lays down paint, and make the floor match the pattern in as few moves as you can.

    stet build
    tmp/main

It needs a UTF-8 terminal of at least 80×14 or 54×22. The floor grows to fill a larger one. While the window is too small to show the puzzle, the arrows, undo, restart, Tab, h, s and Space do nothing.

## How to play
Each arrow key tips the cube onto the next tile, and the face that lands swaps paint with that tile. You win when the floor matches the pattern, wherever the cube ends up. Par is the fewest moves that it can be done in.

| Key | What it does |
|-|-|
| ← ↑ ↓ → | Roll the cube |
| u or Backspace | Undo a move |
| r | Restart this puzzle |
| Tab | Move the start to the next bare tile, while Moves is 0 |
| h | Give a hint |
| s | Open the par route, or go back to your own game |
| n | Deal another at this level |
| p | Bring back the previous puzzle, as you left it |
| Enter | Go on to the next level, once the floor is finished |
| 1 to 9 | Choose a level |
| q | Quit |

Tab goes through the bare tiles in reading order, and changes no paint. The tile that you choose is that puzzle's start from then on, and par, the hints and the route are worked out from it. Any help that you've had with the puzzle still counts.

Each deal sets the puzzle in hand aside, at the front of a line of up to nine, and a full line drops the one at its back. p brings back the one at the front and puts the one in hand at the back, so pressing it again and again visits them all. The line lasts until you quit.

A par route is any route that wins in par. If your moves begin one, h names the next roll, and otherwise it says how many moves to undo. s shows a whole par route from the start and leaves your own game alone: Space steps forward, u or Backspace steps back, and r returns to move 0. A win says what help you had with that puzzle, and is "Perfect!" only with none. The route counts as help once you step forward.

The paints are ▲ red, ≈ blue and ● yellow, so the game plays as well without color. On the floor, the cube is the box with double lines, seen from above. Beside it, it's unfolded around its base, and each arrow marks the face that its key will bring down:

            ┌───────┐
            │↑    ▲ │      Press ↑, and the red paint lands.
    ┌───────┼───────┼───────┬───────┐
    │←      │base   │→      │top  ● │
    └───────┼───────┼───────┴───────┘
            │↓      │      Roll twice the same way, and the yellow does.
            └───────┘

The levels go from one color on a 3×3 floor with a par of 4, to three colors on a 4×4 floor with a par of 13 or 14. From another start, par may be lower or higher.

## What's proved
- The faces turn as a rigid cube's do in space (src/cube.stet).
- A roll is refused only at the floor's edge, or once you've won. It swaps the paint of the landing face and its tile, and changes no other paint. No paint is made or lost (src/board.stet, src/game.stet).
- Every puzzle that's dealt can be solved in par, can't be solved in fewer moves by any route, and isn't solved already (src/search.stet, src/puzzle.stet).
- As dealt, it has its level's size and a par in its level's range, and it differs in its floor or its pattern from the puzzle that it replaces. The pattern is symmetric, the floor has just the pattern's paints, and the cube starts clean on a bare tile (src/deal.stet).
- A deal can't run forever. It ends with a puzzle or with a panic, and the proof doesn't say which, or how soon.
- The step that Tab takes sets the cube on the next bare tile in reading order, and makes that the start. It does nothing while a move stands or the route is open. It changes no paint, no move and no count of help, and a hint goes just when the cube changes tile. The cube always starts clean on a bare tile (src/floor.stet, src/game.stet, src/puzzle.stet).
- A puzzle can be solved from every bare tile, and its par is the true fewest moves from the one that you choose. The search for that par always ends, and never comes back empty (src/puzzle.stet, src/board.stet). That it ends without a panic is only tested.
- The board is always what the counted moves make of the puzzle, and it's won exactly when the floor is the pattern. Undo takes back just the last move, and restart all of them. Rolling, undoing and restarting never panic (src/game.stet).
- Play starts at level 1. The step that Enter takes does nothing until the floor is finished, or while the route is open. Otherwise it goes on to the next level, or to another puzzle of the last (src/app.stet).
- The line starts empty, and never has more than nine puzzles. A deal puts the puzzle in hand at its front, and loses only the one at the back of a full line (src/app.stet).
- The step that p takes brings back the puzzle at the front, exactly as it was left, with its level, its moves, its help and its true par, but with no hint showing and the route closed. It puts the one in hand at the back. It never loses, repeats or changes a puzzle, and never panics (src/app.stet).
- A hint names the first of ← ↑ ↓ → that keeps to a par route, with the moves to go, or else the fewest undos that get back on one. Doing as each hint says takes at most one round of undos, and finishes the floor exactly at par (src/hint.stet). That the search for a hint ends without a panic is only tested, as is the hint's wording.
- A hint that's showing is right for the moves as they stand, and goes when a move is made or taken back (src/game.stet).
- The route wins in par, and is the one that following the hints from the start gives. The board that's chosen for the pictures is that route's at its move while it's open, and your own otherwise (src/hint.stet, src/game.stet).
- Asking for a hint, and opening, stepping through or closing the route, never change your floor, your cube or your moves (src/game.stet).
- Each hint is counted once, and the route counts from the first step forward. Rolling, undoing and restarting keep the count, and a newly dealt puzzle has no help. A win is judged by all the help before it, and by none after (src/game.stet, src/app.stet).
- The screen's code rolls, undoes, restarts, moves the start, gives a hint or steps the route forward only after it has found places for the pictures (src/view.stet). That it looks for them in the real window, for the puzzle in hand, and finds them just when the pictures show, is only tested.
- The message for a win begins with "Perfect!" exactly when no route is shorter and there was no help before the win (src/view.stet). The rest of its words, and that it reaches the screen, are only tested.
- In a window of any size, the places chosen for the three pictures are inside it and don't overlap (src/layout.stet). That places are found, and that the drawing keeps to them, is only tested.

The proofs stop at the state of play. None says which key does what, or what's drawn.

## What's only tested
- That a deal finds a puzzle, with its level's number of colors. It gives up after 60 patterns, and the tests expect at least a third of each level's patterns to give a puzzle. So a level whose par is out of reach fails the tests.
- That a deal takes no wait. test/run.stet plays 50 puzzles in the built program by reading its screen, and fails if a deal averages over 250 ms. Measured by hand, the slowest of 1,000 deals at level 9 took under 0.1 s.
- That a hint takes no wait. The same script follows the hints back from over 1,000 moves at level 9, with the same limit. Measured by hand, the slowest of 16,000 hints there, from all the starts, took about 55 ms.
- That Tab takes no wait. The script tries every start of ten level 9 puzzles, with the same limit. Measured by hand at level 9, Tab takes 3 ms on average, and under 60 ms for 999 starts in 1,000. The slowest of 120,000 took about 0.3 s.
- All that's drawn. src/reader.tests reads a screen by its lines, marks and colors alone. It reads back all 4,096 cubes on each tile of the smallest 4×4 floor and unfolded, and a few on larger tiles.
- The keys. After each key of a generated game, the pictures, the header and the status line are compared with a separate, plain model (src/model.tests), in five sizes of window, and with the keys sent in the ways that different terminals send them. Those games include Tab, p, h, s and Space, with the line and the help kept separately. Rolls, and par and hints for short routes, are compared with that model too.
- That the pictures fit in 80×14 and 54×22, that a window that's too small says so, that neither a win nor the route hides the pictures, that h, s and the route's keys are named, that Tab is named just while it works, and that p is named while there's a puzzle to bring back.
- That paused keys aren't kept for later, that the others still work, and that keys which arrive together, or right after a resize, are each judged in their turn.
- That each run deals fresh puzzles, the exit codes, and that the terminal is put back.

## What's checked as it runs
Dealing, Tab, hints and drawing aren't proved never to panic. Their indexes and sums that aren't proved safe are checked on every call. A panic there puts the game back as it was before that key, or ends the program if it's in the first deal.
