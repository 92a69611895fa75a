# Notes

## Open questions
None.

## Rules that must always hold
1. The faces turn exactly as a real cube's would.
2. A roll swaps the paint of the landing face and its tile, and changes no other paint. So a painted face and a painted tile trade paints. No paint is ever made or lost.
3. Every puzzle that I'm dealt can be solved, from any start that I choose, and isn't solved already.
4. Par is the true fewest moves from the puzzle's start: it can be reached, and it can't be beaten.
5. I win as soon as the floor matches the pattern, by any route, wherever the cube is and whatever it carries.
6. In my own game, undo takes back exactly my last move, and restart gives me the floor as it was dealt, with the cube on the puzzle's start.
7. The screen shows the floor, the pattern and all six faces as they really are, in my own game or at the open route's move, and I can tell the paints apart without color.
8. A puzzle that I bring back is exactly as I left it, with no hint showing and the route closed, and its par is still the true fewest moves.
9. p never loses, repeats or changes a puzzle in the line. A deal drops at most one puzzle, only from a full line, and one in progress only if all nine in the line were.
10. No move is made or taken back while the window is too small to show the puzzle.
11. Doing as each hint says, from any unfinished position, always wins in exactly par, and never takes back a move that I could have kept.
12. Asking for a hint or watching the route never changes my floor, my cube or my moves.
13. I'm told "Perfect!" exactly when I win in par with no help on that puzzle before the win.
14. Tab never changes any paint, and the cube always starts clean on a bare tile.
15. Tab never shifts the cube once I've made a move that I haven't taken back.
16. A deal never gives the puzzle that it replaces, even in other paints.
17. While the window and the puzzle in hand stay the same, no key makes the pictures come or go.

## Other rules
- A puzzle's floor has just the paints that the pattern needs, and the pattern is symmetric.
- While Moves is 0, Tab sets the cube down on the next bare tile in reading order, and the first follows the last. That tile becomes the puzzle's start, through undo, restart and the line. It takes no wait at any level.
- Par, the hints and the route are those of the start that I've chosen. So Tab can take par outside the range that its level deals, and a win in that par with no help is still "Perfect!".
- Tab isn't a roll, a deal or help. The level, the pattern, the line and the help that I've had stay as they are.
- The tile under the cube counts toward the pattern like any other.
- A bump against the edge isn't a move. An undone move comes off the count, with no penalty.
- The arrows do nothing on a finished floor, but undo and restart still work, for another try at par.
- Dealing never gives the floor and pattern that it replaces, wherever the cube starts, even with the paints renamed. That goes by the floor as it was dealt. A renaming is the same in the floor and the pattern, keeps different paints different, and leaves bare tiles bare.
- A deal may by chance give the last puzzle mirrored or turned, unless that's also a renaming. It may also give one that's like an earlier puzzle, which stays in the line and passes on none of its help.
- A deal asks for no confirmation, and undo stays within one puzzle. Each deal puts the puzzle in hand, played or not, at the front of a line of up to nine. If that makes ten, one of the other nine is dropped: the one nearest the back that isn't in progress, or the one at the back if they all are. The rest keep their order.
- A puzzle is in progress when my own Moves is above 0 and my floor isn't finished. Help or a chosen start doesn't make it so.
- p brings back the puzzle at the front of the line, with its level and its moves, and puts the one in hand at the back. With an empty line it does nothing. n and Enter go by the level of the puzzle in hand.
- A par route is any route that wins in par from the puzzle's start. If my moves begin one, h names the first of ← ↑ ↓ → that keeps to one, and the moves to go. Otherwise it gives the fewest undos that get back on one, even if the board looks as it did earlier. It takes no wait, however many moves I've made.
- A hint stays until a move is made or taken back, Tab takes the cube to another tile, the puzzle leaves my hand, or I open the route. So a bump leaves it, and so do undo and restart with no move to take back, and p with an empty line.
- Each hint counts against its puzzle. h does nothing, and isn't counted, while a hint is showing or the floor is finished.
- s opens the route that following the hints from the start would give, always at move 0, and on a finished floor too. The header keeps my own moves. Stepping stops at each end, and the last move isn't a win.
- While the route is open, the arrows, Tab, h and Enter do nothing. n, a digit, or a p that has a puzzle to bring back closes it, and my own game goes into the line. Space does nothing at other times.
- The route counts as shown only once I step forward.
- Help stays with its puzzle through undo, restart, Tab and the line, and a newly dealt puzzle has none. Watching the route after a win doesn't change that win's message, but counts for any later win.
- A win's message says whether it was par or how many moves over. After help it ends with the number of hints, or with "route shown" whatever the hints. "1 move" and "1 hint" are in the singular.
- The status line never wraps, as that would take a row from the pictures. At 54 columns, a win's message is whole up to 9,999 moves and 9,999 hints, and may end in an ellipsis beyond that.
- The row under the header names h during play, s during play and on a finished floor, and p while the line has a puzzle in it, so that they take no room from the pictures or the help. While the route is open, the help names Space, u, r and s.
- Tab is named just while it works, and takes no room from the pictures. From 54 columns it's in the row under the header. In a narrower window it ends the help at the bottom, which has wrapped there anyway.
- After level 9, Enter deals another level 9.
- Letter keys work in either case. Ctrl-H counts as Backspace, since some terminals send it for that key.
- Nothing is saved: each run starts at level 1 with fresh puzzles and an empty line.
- A window that's too small shows a message in place of the pictures, over the header and the help if it has to. The game is kept.
- While that message shows, the arrows, undo, restart, Tab, h, s and Space do nothing, and aren't kept for later. A hint stays, and an open route keeps its place. n, the digits, Enter, p, q and Ctrl-C work as usual.
- Each key is judged by the puzzle in hand when its turn comes, even when several arrive together.
- Whether the pictures show depends only on the window's size and the floor's size. A window that's too small to roll in has the message for the route and a win too.
- In a narrow window, the help on a finished floor leaves out the keys 1 to 9, which still work.
- The exit code is 0 after q, 130 after Ctrl-C, and 1 if there's no terminal.
