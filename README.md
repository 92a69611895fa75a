# Rolling Paint Cube

A puzzle for the terminal. Roll a cube that lifts and lays down paint, and make the floor match the pattern in as few moves as you can.

    stet build
    tmp/main

It needs a UTF-8 terminal of at least 80×14 or 54×22. The floor grows to fill a larger one.

## How to play
Each arrow key tips the cube onto the next tile, and the face that lands swaps paint with that tile. You win when the floor matches the pattern, wherever the cube ends up. Par is the fewest moves that it can be done in.

| Key | What it does |
|-|-|
| ← ↑ ↓ → | Roll the cube |
| u or Backspace | Undo a move |
| r | Restart this puzzle |
| n | Deal another at this level |
| Enter | Go on to the next level, once the floor is finished |
| 1 to 9 | Choose a level |
| q | Quit |

The paints are ▲ red, ≈ blue and ● yellow, so the game plays as well without color. On the floor, the cube is the box with double lines, seen from above. Beside it, it's unfolded around its base, and each arrow marks the face that its key will bring down:

            ┌───────┐
            │↑    ▲ │      Press ↑, and the red paint lands.
    ┌───────┼───────┼───────┬───────┐
    │←      │base   │→      │top  ● │
    └───────┼───────┼───────┴───────┘
            │↓      │      Roll twice the same way, and the yellow does.
            └───────┘

The levels go from one color on a 3×3 floor with a par of 4, to three colors on a 4×4 floor with a par of 13 or 14.

## What's proved
- The faces turn as a rigid cube's do in space (src/cube.stet).
- A roll is refused only at the floor's edge, or once you've won. It swaps the paint of the landing face and its tile, and changes no other paint. No paint is made or lost (src/board.stet, src/game.stet).
- Every puzzle that's dealt can be solved in par, can't be solved in fewer moves by any route, and isn't solved already. Its par is in its level's range (src/search.stet, src/puzzle.stet, src/deal.stet).
- The board is always what the counted moves make of the puzzle, and it's won exactly when the floor is the pattern. Undo takes back just the last move, and restart all of them (src/game.stet).

## What's only tested
- That a deal finishes, and does so without a wait. It tries random floors until one has the right par. Of 2,000 deals at level 9, the slowest took 36 ms.
- The keys, the progression, and all that's drawn, including the move count and par as they're shown.
- That nothing panics. Indexes and sums that aren't proved safe are checked as it runs.

The tests also compare rolls and par with a separate, plain model (src/model.tests), and test/run.stet plays 50 puzzles in the built program by reading its screen.
