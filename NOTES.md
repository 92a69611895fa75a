# Notes

## Open questions
None.

## Rules that must always hold
1. The faces turn exactly as a real cube's would.
2. A roll swaps the paint of the landing face and its tile, and changes no other paint. So a painted face and a painted tile trade paints. No paint is ever made or lost.
3. Every puzzle that I'm dealt can be solved, from any start that I choose, and isn't solved already. It's never the puzzle that it replaces, even in other paints.
4. Par is the true fewest moves from the puzzle's start: it can be reached, and it can't be beaten.
5. I win as soon as the floor matches the pattern, by any route, wherever the cube is and whatever it carries.
6. In my own game, undo takes back exactly my last move, and restart gives me the floor as it was dealt, with the cube on the puzzle's start.
7. The screen shows the floor, the pattern and all six faces as they really are, in my own game or at the open route's move, and I can tell the paints apart without color.
8. p never loses, repeats or changes a puzzle: each comes back exactly as I left it, with no hint showing and the route closed. A deal drops at most one puzzle, only from a full line, and one in progress only if all nine in the line were.
9. No move is made or taken back while the window is too small to show the puzzle. While the window and the puzzle in hand stay the same, no key makes the pictures come or go.
10. Doing as each hint says, from any unfinished position, always wins in exactly par, and never takes back a move that I could have kept.
11. Asking for a hint or watching the route never changes my floor, my cube or my moves.
12. I'm told "Perfect!" exactly when I win in par with no help on that puzzle before the win.
13. The cube always starts clean on a bare tile. Tab never changes any paint, and never shifts the cube once I've made a move that I haven't taken back.

## Other rules
### Moves and wins
- The tile under the cube counts toward the pattern like any other.
- A bump against the edge isn't a move. An undone move comes off the count, with no penalty.
- Undo and restart still work on a finished floor, for another try at par.
- A win's message says whether it was par or how many moves over. After help it ends with the number of hints, or with "route shown" whatever the hints. "1 move" and "1 hint" are in the singular.

### Changing puzzles
- Nothing is saved: each run starts at level 1. After level 9, Enter deals another level 9.
- A deal asks for no confirmation, and undo stays within one puzzle.
- Rule 3 compares the patterns and the floors as they were dealt, wherever the cube starts. "Other paints" means one renaming for both floor and pattern, which keeps different paints different and bare tiles bare. A mirrored or turned puzzle is refused only if it's also such a renaming.
- A puzzle comes back from the line with its level, which n and Enter then go by. With an empty line, p does nothing.

### Hints and the route
- A hint to roll names the first of ← ↑ ↓ → that keeps to a par route, and the moves to go. A hint to undo goes by my moves, even if the board looks as it did earlier. Neither takes a wait, however many moves I've made.
- A hint stays until a move is made or taken back, Tab takes the cube to another tile, the puzzle leaves my hand, or I open the route.
- h does nothing, and isn't counted, while a hint is showing or the floor is finished.
- s opens the route that following the hints from the start would give, always at move 0, and on a finished floor too. The header keeps my own moves. Stepping stops at each end, and the last move isn't a win.
- While the route is open, the arrows, Tab, h and Enter do nothing. n, a digit, or a p that has a puzzle to bring back closes it, and my own game goes into the line. Space does nothing at other times.
- Help stays with its puzzle through undo, restart, Tab and the line. A newly dealt puzzle has none, even if one just like it is still in the line. Watching the route after a win doesn't change that win's message, but counts for any later win.

### The screen and the keys
- The status line never wraps. At 54 columns, a win's message is whole up to 9,999 moves and 9,999 hints, and may end in an ellipsis beyond that.
- The row under the header names h during play, s during play and on a finished floor, and p while the line has a puzzle in it.
- The bottom row names Space, u, r and s while the route is open. On a finished floor it leaves out the keys 1 to 9 if they don't fit, though they still work.
- Tab is named just while it works: under the header from 54 columns, and last at the bottom in a narrower window.
- A window that's too small shows a message in place of the pictures, over the header and the key names if it has to. The game is kept, with any hint or open route, and the keys that do nothing there aren't kept for later.
- Each key is judged by the puzzle in hand when its turn comes, even when several arrive together.
- Letter keys work in either case. Ctrl-H counts as Backspace, since some terminals send it for that key.
- The exit code is 0 after q, 130 after Ctrl-C, and 1 if there's no terminal.
