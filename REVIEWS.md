# Reviews

## 2027-01-06, at c9fa0bd
No bug found.

### What I tried
All of it was in the built program, on a terminal, by reading the screen.
- About 90,000 random keys and resizes over all nine levels, with 2,600 deals and 2,500 wins. Some were sent one by one and some in bursts, in windows up to 220×70 and behind the "Enlarge" message. The pictures, the header, the status line and the names of Tab and p always agreed with a model that I wrote separately.
- Par, the hints and the route for about 4,000 starts, dealt or chosen with Tab, against my own breadth-first search for every par route.
- 460 sizes of window around the smallest, each with a 3×3, a 4×3 and a 4×4 floor. Wherever the pictures showed, every key's name was whole. It also runs at 0×0, 1×1 and 3000×1000.
- A game of 20,000 moves, and then u, h, s and p, which each answered at once. Of 300 deals and 2,100 Tabs at level 9, the slowest took 0.03 s and 0.12 s.
- Esc, Alt and function keys, pasted text, invalid UTF-8, Ctrl-Z and `fg`, signals, a closed terminal, no terminal, and NO_COLOR.
- In a scratch copy, a panic put into a deal and into the drawing. The game went back to before that key, as README.md says.

### For the owner to decide
These follow NOTES.md, so they aren't bugs, but each could surprise a player.
1. **With a full line, p and then n loses the puzzle that I was just playing.** Press 1 nine times and then 9, make some moves, and press p and n. The level 9 game is gone, while nine untouched puzzles are kept. Nothing on the screen says that the line is full, or that a puzzle was dropped. Should a deal drop an untouched puzzle first?
2. **Tab can make a level much easier.** Of 60 level 9 deals, 20 had a start with a par under that level's 13, and the lowest was 9. A win from there is still "Perfect!", and Enter goes on as usual. Should it be so?
3. **Just under 54 columns, closing the route can hide the pictures.** Press 9 and s, and shrink the window to 52×22. The route still shows. Press s, and it's "Enlarge the window to play." Nothing is lost, and README.md asks for 54×22.
