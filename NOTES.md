# Notes

## Open questions
None.

## Rules that must always hold
1. The faces turn exactly as a real cube's would.
2. A roll swaps the paint of the landing face and its tile, and changes no other paint. So a painted face and a painted tile trade paints. No paint is ever made or lost.
3. Every puzzle that I'm dealt can be solved, and isn't solved already.
4. Par is the true fewest moves: it can be reached, and it can't be beaten.
5. I win as soon as the floor matches the pattern, by any route, wherever the cube is and whatever it carries.
6. Undo takes back exactly my last move, and restart gives me the same puzzle as it was dealt.
7. The screen shows the floor, the pattern and all six faces as they really are, and I can tell the paints apart without color.
8. A puzzle that I bring back is exactly as I left it, and its par is still the true fewest moves.
9. p never loses, repeats or changes a puzzle in the line, and a deal loses only the one at the back of a full line.
10. No move is made or taken back while the window is too small to show the puzzle.

## Other rules
- A puzzle starts with a clean cube on a bare tile. Its floor has just the paints that the pattern needs, and the pattern is symmetric.
- The tile under the cube counts toward the pattern like any other.
- A bump against the edge isn't a move. An undone move comes off the count, with no penalty.
- The arrows do nothing on a finished floor, but undo and restart still work, for another try at par.
- Dealing never gives the very puzzle that it replaces. It may by chance give one that's like a puzzle in the line, and then both are kept.
- A deal asks for no confirmation, and undo stays within one puzzle. Each deal puts the puzzle in hand, played or not, at the front of a line of up to nine. If that makes ten, the one at the back is dropped.
- p brings back the puzzle at the front of the line, with its level and its moves, and puts the one in hand at the back. With an empty line it does nothing. n and Enter go by the level of the puzzle in hand.
- While the line has a puzzle in it, the row under the header names p, so that it takes no room from the pictures or the help.
- A finished floor says "Perfect!" only for a win in par, and otherwise how many moves over par it took.
- After level 9, Enter deals another level 9.
- Letter keys work in either case. Ctrl-H counts as Backspace, since some terminals send it for that key.
- Nothing is saved: each run starts at level 1 with fresh puzzles and an empty line.
- A window that's too small shows a message in place of the pictures, over the header and the help if it has to. The game is kept.
- While that message shows, the arrows, undo and restart do nothing, and aren't kept for later. n, the digits, Enter, p, q and Ctrl-C work as usual.
- Each key is judged by the puzzle in hand when its turn comes, even when several arrive together.
- Winning never hides the pictures. In a narrow window, the help on a finished floor leaves out the keys 1 to 9, which still work.
- The exit code is 0 after q, 130 after Ctrl-C, and 1 if there's no terminal.
