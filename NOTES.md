# Notes

## Open questions
- **What happens when a painted face lands on a painted tile?** The spec says that the face "swaps its paint with that tile", and also that "everything else rides along". Here the two paints trade places, and "everything else" is read as the other five faces.
- **Should a puzzle that's replaced by mistake be recoverable?** n or a digit drops the puzzle and its moves at once, and undo doesn't bring them back. The number pad's arrows are digits when Num Lock is on, so its ↑ jumps to level 8. The alternatives are to let undo take back a deal, or to ask first once a move has been made.
- **Should the keys work while the window is too small?** They do, so the cube can be rolled unseen, but a digit can also go back to a level that fits. The alternative is to pause the arrows.

## Rules that must always hold
1. The faces turn exactly as a real cube's would.
2. A roll swaps the paint of the landing face and its tile, and changes no other paint. No paint is ever made or lost.
3. Every puzzle that I'm dealt can be solved, and isn't solved already.
4. Par is the true fewest moves: it can be reached, and it can't be beaten.
5. I win as soon as the floor matches the pattern, by any route, wherever the cube is and whatever it carries.
6. Undo takes back exactly my last move, and restart gives me the same puzzle as it was dealt.
7. The screen shows the floor, the pattern and all six faces as they really are, and I can tell the paints apart without color.

## Other rules
- A puzzle starts with a clean cube on a bare tile. Its floor has just the paints that the pattern needs, and the pattern is symmetric.
- The tile under the cube counts toward the pattern like any other.
- A bump against the edge isn't a move. An undone move comes off the count, with no penalty.
- The arrows do nothing on a finished floor, but undo and restart still work, for another try at par.
- Dealing never gives the very puzzle that it replaces. It asks for no confirmation, and can't be undone.
- A finished floor says "Perfect!" only for a win in par, and otherwise how many moves over par it took.
- After level 9, Enter deals another level 9.
- Letter keys work in either case. Ctrl-H counts as Backspace, since some terminals send it for that key.
- Nothing is saved: each run starts at level 1 with fresh puzzles.
- A window that's too small shows a message in place of the pictures, over the header and the help if it has to. The game is kept, and the keys still work.
- Winning never hides the pictures. In a narrow window, the help on a finished floor leaves out the keys 1 to 9, which still work.
- The exit code is 0 after q, 130 after Ctrl-C, and 1 if there's no terminal.
